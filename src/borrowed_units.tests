// Gives a figure with no unit a tolerance in each kind of drawn unit, and reads what's printed.
import random
import ./worksheets { report_blocks }
import ./world { Additions, World }

const two_things = "x is withheld: this tolerance could mean two things; give the figure a unit, or the tolerance as a plain number"

// What's said about a formula, above its working.
fn figures_for(formula: Str, drawn: World) -> Text {
  block = report_blocks(drawn, "x = {formula}").last() else panic("nothing was printed")
  block.cut_text("\n  sheet:").0
}

test "a figure takes its tolerance's unit just if it couldn't be meant as a plain number" (
  additions: Additions,
  seed: u64,
) {
  var rng = random.new(seed)
  drawn = World(additions, edit rng)
  product = drawn.any_product(edit rng)
  unit = [product, product.padded_to(Map()), drawn.any_scale(edit rng)][rng.below(3)]
  is_usable = unit.terms.all(((name, _)) => not drawn.doubtful_names().has(name))

  for form in ["+- 2UNIT", "+- 0UNIT", "[+2UNIT, -1UNIT]", "[+2UNIT, -0]", "[+2, -1UNIT]"] {
    rest = "{form.replace("UNIT", unit.suffix())} -> {unit.text()}"
    with_unit = figures_for("9e15{unit.suffix()} {rest}", drawn)
    expect with_unit.starts_with("x = ") == is_usable

    could_be_plain = is_usable and unit.bases.is_empty() and not unit.terms.is_empty()
    expect figures_for("9e15 {rest}", drawn) == if could_be_plain { two_things } else { with_unit }
  }
}
