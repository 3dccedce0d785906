// Reads the chains of factors back from a report's text, and checks them as a supplier would.
import random
import scan
import ./rational { Rational }
import ./tokens
import ./worksheets { halves, report_blocks }
import ./world { Addition, Additions, Powers, Statement, World, combined }

pub data PrintedLink { factor: Rational, power: Int, statement: Statement }

pub data PrintedChain {
  unit: Text,
  size: Rational,
  bases: Powers,
  zero: Rational?,
  links: List<PrintedLink> = [],
}

pub fn chains_in(block: Str, drawn: World) -> List<PrintedChain> {
  var chains = List<PrintedChain>()
  for line in block.lines() {
    if line.strip_prefix("  1 ") is some(equation) { chains.push(read_equation(equation)) }
    if line.strip_prefix("    ") is some(link) {
      chains[chains.size - 1].links.push(read_link(link, drawn))
    }
  }

  chains
}

// Reads "gal = 0.003785411784 m^3" or "delta degC = 1 delta K, and 0 degC = 273.15 K".
fn read_equation(text: Str) -> PrintedChain {
  (first, second) = text.cut_text(", and 0 ")
  (unit, amount) = halves(first.cut_text(" (about").0, " = ")
  (size, bases) = amount.cut(' ')
  var chain = PrintedChain {
    unit,
    size: Rational.parse(size),
    bases: powers_in(bases else "1"),
    zero: none,
  }

  if second is some(origin) {
    (scale, kelvins) = halves(origin, " = ")
    expect unit == "delta {scale}"
    chain.unit = scale
    chain.zero = Rational.parse(halves(kelvins, " K").0)
  }

  chain
}

fn powers_in(unit: Str) -> Powers {
  var input = scan.new(unit), powers = Map<Text, Int>()
  for term in tokens.read_unit(edit input).terms {
    powers.get_or_insert(term.name, 0) += term.power
  }

  combined(Map(), powers, 1)
}

// Reads "/ (5/9)^2  units:3: unit R = 5/9 delta K", and looks up the line that it cites.
fn read_link(text: Str, drawn: World) -> PrintedLink {
  (step, citation) = halves(text, "  ")
  (operator, operand) = halves(step, " ")
  (base, exponent) = operand.cut('^')
  size = (exponent else "1").to_int() else panic("not an exponent")
  expect operator is "*" | "/"
  expect base.starts_with("(") or not base.has('/')

  (place, quoted) = halves(citation.trim(), ": ")
  statement = match place.strip_prefix("units:")?.to_int() {
    some(number) => drawn.statements[number - 1]
    none => Statement { text: quoted, name: halves(citation, "built in: base ").1 }
  }

  expect quoted == statement.text
  factor = Rational.parse(base.trim_prefix("(").trim_suffix(")"))
  PrintedLink { factor, power: if operator == "*" { size } else { -size }, statement }
}

// Each factor is that of the line it cites, the factors multiply out to the printed size, the units
// cancel down to the printed ones, and a scale's lines lead to its printed zero.
pub fn PrintedChain.expect_convincing(self) {
  var size = Rational(1), zero = Rational(0), powers = powers_in(@unit)
  for link in @links {
    cited = link.statement
    expect link.factor == cited.factor
    size = size.times(link.factor.to_the(link.power))
    zero = zero.times(cited.factor).plus(cited.offset)
    if not cited.text.starts_with("base ") {
      powers.get_or_insert(cited.name, 0) -= link.power
      powers = combined(powers, cited.of.named_powers(), link.power)
    }
  }

  expect size == @size
  expect powers == @bases
  expect @zero is none or @zero == zero
}

test "a disagreement prints two chains that each hold up, and that differ" (
  before: Additions,
  slip: world.Slip,
  after: Additions,
  seed: u64,
) {
  var rng = random.new(seed)
  drawn =
    World([Addition.multiple, :scale] + before + [Addition.restatement(slip)] + after, edit rng)
  blocks = report_blocks(drawn)

  disagreements = blocks.filter(block => block.contains(" is withheld: two chains disagree\n"))
  expect not disagreements.is_empty()
  for block in disagreements {
    chains = chains_in(block, drawn)
    expect chains.size == 2
    for chain in chains {
      expect block.starts_with("Unit {chain.unit} is")
        and chain.links[0].statement.name == chain.unit
      chain.expect_convincing()
    }

    (first, second) = (chains[0], chains[1])
    expect (first.size, first.bases, first.zero) != (second.size, second.bases, second.zero)
    expect (first.links + second.links).any(link => link.statement.is_wrong)
  }

  expect Set.of(blocks.flat_map(block => withheld_in(block))) == drawn.doubtful_names()
}

fn withheld_in(block: Str) -> List<Text> {
  if block.strip_prefix("Unit ") is some(rest) { return [halves(rest, " is withheld").0] }
  halves(block, "units above: ").1.trim().split_text(", ").map(name => "{name}")
}
