// Gives a calculation the name of each unit of a drawn world, and reads what's printed about it.
import random
import ./worksheets { report_blocks }
import ./world { Additions, World }

const passes_for_unit = "is withheld: a unit has this name and dimension; rename it, or write unit before it if it's a definition"

// The first line of what's said about each calculation.
fn headlines(drawn: World, sheet: Str) -> List<Text> {
  report_blocks(drawn, sheet)
    .filter(block => block.contains("  sheet:"))
    .map(block => "{block.cut('\n').0}")
}

test "a name matters just if a usable unit has both it and the calculation's dimension" (
  additions: Additions,
  seed: u64,
) {
  var rng = random.new(seed)
  drawn = World(additions, edit rng)
  doubtful = drawn.doubtful_names()
  for named in drawn.units {
    name = named.text()
    alike = drawn.any_product(edit rng).padded_to(named.bases)
    unit = [named, alike, drawn.any_product(edit rng), drawn.any_scale(edit rng)][rng.below(4)]
    request = ["", " -> {unit.text()}", " -> {name}", " -> cd", " -> unknown"][rng.below(5)]

    // The last line uses the unit itself, so its answer is the same whatever NAME is.
    sheet = """
      NAME = 9e15{unit.suffix()}{request}
      user = NAME -> {unit.text()}
      plain = 9e15 {name} -> {name}
      """
    with_free_name = headlines(drawn, sheet).map(line => line.replace("NAME", name))
    found = headlines(drawn, sheet.replace("NAME", name))

    is_usable = not doubtful.has(name) and unit.terms.all(((term, _)) => not doubtful.has(term))
    if is_usable and unit.bases == named.bases {
      expect found
        == ["{name} {passes_for_unit}", "user is withheld: it uses {name}, which is withheld"]
          + with_free_name.last_items(1)
    } else {
      expect found == with_free_name
    }
  }
}
