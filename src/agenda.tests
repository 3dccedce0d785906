fn terms(names: [Str]) -> List<Term> { names.map(name => Term { name, power: 1 }) }

test "a definition is handed out once, when the last of its units is known" {
  var agenda = Agenda.new([terms(["a", "b", "a"]), terms([]), terms(["c"])])
  expect [agenda.next(), agenda.next()] == [1, none]

  agenda.mark_known("a")
  agenda.mark_known("a")
  expect agenda.next() is none

  agenda.mark_known("b")
  expect [agenda.next(), agenda.next()] == [0, none]
}
