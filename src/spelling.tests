// Letters that can be typed with several codes.
import random
import scan
import server/scenarios { run_command, write_file }
import ./main { expect_answers, expect_unreadable, with_tool }
import ./tokens
import ./worksheets { first_line, report_text }

test "a micrometre is the same unit with the micro sign as with Greek mu" {
  expect first_line("unit \u{b5}m = 1e-6 m\nunit \u{3bc}m = 0.001 m\nx = 5.0 \u{b5}m -> m")
    == "Unit \u{3bc}m is withheld: two chains disagree"
}

test "names that differ in case or in an accent are different units" {
  expect first_line("unit mA = 0.001 A\nunit MA = 1e6 A\nunit \u{c5} = 1e-10 m") == ""
}

test "an accent may be typed as a code of its own, and is quoted as it was typed" with scenarios {
  sheet = """
    unit \u{c5} = 1e-10 m
    x = 5 A\u{30a} -> m
    dure\u{301}e = exact 3 s
    y = 2 * dur\u{e9}e -> s
    """
  expect_answers(sheet, """
    x = 5e-10 m
      before rounding: 5e-10 m, give or take 5.0e-11 m
      sheet:2: x = 5 A\u{30a} -> m
      1 A\u{30a} = 1e-10 m
        * (1e-10)  sheet:1: unit \u{c5} = 1e-10 m

    y = 6 s exactly
      sheet:3: dure\u{301}e = exact 3 s
      sheet:4: y = 2 * dur\u{e9}e -> s

    """)
}

test "the micro sign and mu are one unit in a tolerance's brackets" with scenarios {
  with_tool(() => {
    write_file("sheet", "unit \u{b5}m = 1e-6 m\nx = 25 [+2 \u{b5}m, -1 \u{3bc}m] -> m\n")
    result = run_command("sheet")
    expect result.stderr == "" and result.stdout.starts_with("x = 0.000025 m\n")
  })
}

test "a name can't have a bar over an x" with scenarios {
  expect_unreadable(
    "x = 5.0 m -> m\nx\u{304} = x / 2 -> m\n",
    "sheet:2:1: expected `NAME =`, or a line that begins with unit, scale or base, or a check",
  )
}

// The micro sign and mu, and each two letters that Unicode says are the same, such as its two ohms.
fn twin_letters() -> List<(Text, Text)> {
  var twins: List<(Text, Text)> = [("\u{b5}", "\u{3bc}")]
  for code in 0x80..0x2200 {
    letter = Char.of(u32(code)) else continue
    twin = unicode.nfc("{letter}")
    if twin != "{letter}" and twin.chars.all(char => unicode.is_letter(char)) {
      twins.push(("{letter}", twin))
    }
  }

  twins
}

test "how a letter was typed never matters, wherever a name is written" {
  (one, other) = each(twin_letters())
  (a, b) = each(("{one}x", "{other}x"), ("x{other}", "x{one}"))
  expect first_line("unit {a} = 2 m\nunit {b} = 3 m").ends_with("two chains disagree")
  expect first_line("base {a}\nunit u = 2 {b}\nx = exact 6 {b} -> u") == "x = 3 u exactly"
  expect first_line("scale {a}: 0 = 1 K, 1 = 2 K\nscale T: 0 = 1 {a}, 1 = 2 {b}") == ""
  expect first_line("{a} = 2\nx = {b} -> 1") == "x = 2 exactly"
  expect first_line("{a} = 2\n{b} = 3").contains("a calculation above it is also named")
}

const sample_letters: List<List<Text>> = [
  ["\u{3bc}", "\u{b5}"],
  ["\u{c5}", "\u{212b}", "A\u{30a}"],
  ["\u{1ec7}", "e\u{323}\u{302}", "e\u{302}\u{323}", "\u{ea}\u{323}"],
  ["\u{958}", "\u{915}\u{93c}"],
]

// What's said of a worksheet, but for the lines and chains, which are quoted as they were typed.
fn findings(text: Str) -> List<Text> {
  report = report_text(text) catch e { return e.messages.map(_ => "it can't be read") }
  report.lines()
    .filter(line => not ["  sheet:", "  1 ", "    "].any(start => line.starts_with(start)))
    .map(line => unicode.nfkc(line))
}

test "each use of a letter may be typed its own way, on every kind of line" (seed: u64) {
  var rng = random.new(seed)
  ways = sample_letters[rng.below(sample_letters.size)]
  lines = [
    "unit ? = 3 m",
    "base ?b\nunit ?u = 2 ?b/?\nx = exact 6 ?b/? -> ?u",
    "scale ?t: 0 = 1 K, 1 = 2 K\nscale T: 0 = 1 ?t, 1 = 2 ?t\nx = 5 delta ?t -> delta T",
    "?x = 5? + 2 ?\ncheck ?x <= 8 ?",
    "? = 5 ?",
    "? = 5\nx = ? * 2 m/?",
    "x = 25 ? +- 2 ? -> ?, 0 places",
    "x = 25 [+2 ?, -1 ?] -> m",
    "x = 25 [+2 (?/s)^2, -1 (?/s)^2] -> m^2/s^2",
    "x = 25 [+2 ?, -1 (?)] -> m",
    "x = 25 ? [+2, -1 ?] -> m",
    "x = 25 m [+2, -1 ?] -> m",
  ]
  sheet = "unit ? = 2 m\n{lines[rng.below(lines.size)]}"

  var mixed = ""
  for char in sheet.chars {
    mixed.add(if char == '?' { ways[rng.below(ways.size)] } else { "{char}" })
  }

  expect findings(mixed) == findings(sheet.replace("?", ways[0]))
}

fn name_and_rest(text: Str) -> (Text, Text) {
  var input = scan.new(text)
  (tokens.eat_name(edit input), input.rest)
}

fn all_chars() -> List<Char> {
  List.filled_by(0x110000, code => u32(code)).filter_map(code => Char.of(code))
}

// Has it whole, in pieces, with any of its first pieces joined, and with its last two swapped where
// Unicode says that their order doesn't matter.
fn spellings_of(letter: Char) -> List<Text> {
  pieces = unicode.nfd("{letter}").chars.map(piece => "{piece}")
  var orders: List<List<Text>> = [pieces]
  if pieces.size > 2 { orders.push([pieces[0]] + pieces[1..].reversed()) }

  var spellings: List<Text> = ["{letter}"]
  for order in orders {
    for joined in 0..=order.size {
      spellings.push(unicode.nfc(order[..joined].join("")) + order[joined..].join(""))
    }
  }

  spellings.filter(spelling => unicode.nfd(spelling) == pieces.join(""))
}

test "every letter in Unicode makes the same name, whichever codes it's typed with" {
  for letter in all_chars() {
    if not unicode.is_letter(letter) or unicode.nfd("{letter}") == "{letter}" { continue }

    (name, rest) = name_and_rest("{letter}_1{letter}{letter}/s")
    expect rest == "/s"
    for typed in spellings_of(letter) {
      expect name_and_rest("{typed}_1{typed}{letter}/s") == (name, rest)
    }
  }
}

test "a mark is only part of a name if it's a way to type a letter" {
  chars = all_chars()
  letters = Set.of(chars.filter(char => unicode.is_letter(char)).map(char => unicode.nfd("{char}")))
  marks = chars.filter(char => unicode.category(char).label.starts_with("M"))
  for before in ["x", "e", "\u{ea}", "\u{915}", "\u{5e9}", "\u{fb49}", "\u{b92}", "x1", "_", "°"] {
    for mark in marks {
      is_whole = name_and_rest("{before}{mark}").1 == ""
      expect is_whole == letters.has(unicode.nfd("{before}{mark}"))
    }
  }
}
