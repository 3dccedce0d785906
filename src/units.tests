import random
import scan
import ./rational { Rational }
import ./tokens
import ./worksheets { worksheet_of }
import ./world { Addition, Additions, World }

fn units_of(text: Str) -> Units { Units.new(worksheet_of(text).definitions) }

fn unit(text: Str) -> Unit {
  var input = scan.new(text)
  tokens.read_unit(edit input)
}

fn Units.in_base_units(self, text: Str) -> Text {
  measure = @measure(unit(text))
  "{measure.size.text()} {measure.dimension.text()}"
}

fn withheld_by(text: Str) -> Text { units_of(text).withheld.keys().sorted().join(" ") }

test "definitions may come in any order" {
  units = units_of("unit gal = 231 in^3\nunit min = 60 s\nunit in = 0.0254 m\nbase USD")
  expect units.problems.is_empty()
  expect units.in_base_units("gal/min") == "157725491/2500000000000 m^3/s"
  expect units.in_base_units("USD/in") == "5000/127 USD/m"
  expect units.measure(unit("m/ft")) fails Unavailable.unknown("ft")
}

test "a unit whose chains disagree is withheld, with all that rests on it" {
  units = units_of("unit ft = 0.3048 m\nunit yd = 3 ft\nunit yd = 0.9 m\nunit mi = 1760 yd")
  expect units.measure(unit("yd")) fails Unavailable.withheld("yd")
  expect units.measure(unit("s/mi")) fails Unavailable.withheld("mi")
  expect units.in_base_units("ft") == "381/1250 m"
}

test withheld_by {
  "unit a = 2 m\nunit a = 2.0 m\nbase m"                       => ""
  "unit a = 12 b\nunit b = 1/12 a\nunit b = 2 m"               => ""
  "unit a = 12 b\nunit b = 1/10 a\nunit b = 2 m"               => "a b"
  "unit a = 1 m\nunit a = 1.0000000000000000000000001 m"       => "a"
  "unit a = 1 m\nunit a = 1 s"                                 => "a"
  "unit a = 1 m\nunit a = 2 a"                                 => "a"
  "base a\nunit a = 1 m"                                       => "a"
  "unit ft = 0.3048 m\nunit m = 3.28 ft"                       => "ft m"
  "unit a = 1 m\nunit a = 2 m\nunit b = 1 m\nunit b = 1 a"     => "a b"
  "unit a = 1 m\nunit a = 2 typo"                              => "a"
  "unit a = m^9000000000\nunit b = a^9000000000\nunit c = 2 b" => "b c"
}

test "a definition that can't be worked out says why" {
  units = units_of("unit a = 2 typo\nunit b = 2 c\nunit c = 1/2 b")
  expect units.problems.map(problem => problem.fault)
    == [:undefined("typo"), :ungrounded("c"), :ungrounded("b")]
}

// The model's units are lengths of 2^n metres, so it needs no fractions.
type Name = m | a | b | c
type Doublings = Int where -1 <= it <= 1
data Rule { name: Name, doublings: Doublings, of: Name }

// Follows every chain of up to eight rules, which is enough to reach a circle and go round it.
fn sizes_by_every_chain(rules: [Rule]) -> List<Set<Int>> {
  var sizes = Name.all.map(_ => Set<Int>())
  sizes[Int(Name.m)].add(0)
  for _ in 0..8 {
    for rule in rules {
      for size in sizes[Int(rule.of)].keys() { sizes[Int(rule.name)].add(size + rule.doublings) }
    }
  }

  sizes
}

test "a unit is given just when all of its chains agree" (rules: List<Rule>) {
  lines = rules.map(rule => "unit {rule.name} = {["0.5", "1", "2"][rule.doublings + 1]} {rule.of}")
  units = units_of(lines.join("\n"))
  sizes = sizes_by_every_chain(rules)

  var is_sound = sizes.map(found => found.size == 1)
  for _ in Name.all {
    for rule in rules {
      if not is_sound[Int(rule.of)] { is_sound[Int(rule.name)] = false }
    }
  }

  for name in Name.all {
    if not is_sound[Int(name)] {
      expect units.measure(unit(name.name)) fails
      continue
    }

    size = sizes[Int(name)].keys()[0]
    expect units.in_base_units(name.name)
      == if size < 0 { "1/{2.pow(-size)} m" } else { "{2.pow(size)} m" }
  }
}

test "compound units, new dimensions and scales are given just when their definitions agree" (
  additions: Additions,
  seed: u64,
) {
  var rng = random.new(seed)
  drawn = World([Addition.multiple, :scale] + additions, edit rng)
  units = units_of(drawn.text())
  doubtful = drawn.doubtful_names()
  expect units.withheld == doubtful

  for truth in drawn.units.filter(each => not doubtful.has(each.text())) {
    measure = units.measure(unit(truth.text()))
    expect Rational.parse(measure.size.text()) == truth.size
    expect measure.zero.map(zero => Rational.parse(zero.text())) == truth.zero
  }
}

type Power = Int where -2 <= it <= 2
type Layers = List<(Power, Power)> where it.size <= 5

// Each unit is made of the two before it, so many routes lead to the first ones.
test "a chain's factors multiply out to its size" (layers: Layers, outer: Power) {
  var lines: List<Text> = ["unit u0 = 2 m", "unit u1 = 1/3 s"]
  for at, (near, far) in layers {
    lines.push("unit u{at + 2} = {at + 5}/7 u{at + 1}^{near}*u{at}^{far}")
  }

  chain = units_of(lines.reversed().join("\n")).chain(unit("u1^{outer}/u{layers.size + 1}"))
  var total = Fraction.whole(1)
  for link in chain.links {
    total = Arithmetic.multiply(total, Arithmetic.power(link.factor, link.power))
  }

  expect total == chain.measure.size
  expect Set.of(chain.links.map(link => link.line.place)).size == chain.links.size
}

test "a unit may be a multiple of a degree, but not of a temperature" {
  units = units_of("unit R = 5/9 K\nunit mK = 0.001 delta K")
  expect units.problems.map(problem => problem.fault) == [:multiple_of_scale("K")]
  expect units.measure(unit("mK")).zero is none and units.measure(unit("K")).zero is not none
}
