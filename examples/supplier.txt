# This supplier's gallon is the imperial one.
unit gal = 4.54609 L
