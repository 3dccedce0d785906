# The glue needs only Python's standard library.
