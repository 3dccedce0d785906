import scan

fn last_place_and_rest(text: Str) -> (Int, Text) {
  var input = scan.new(text)
  (read_number(edit input).last_place, input.rest)
}

test last_place_and_rest {
  "1200 m"  => (0, " m")
  "12.50"   => (-2, "")
  ".5"      => (-1, "")
  "1.2e3"   => (2, "")
  "1.20E-3" => (-5, "")
  "5eV"     => (0, "eV")
}

fn terms_and_rest(text: Str) -> (Text, Text) {
  var input = scan.new(text)
  (read_unit(edit input).terms.map(term => "{term.name}:{term.power}").join(" "), input.rest)
}

test terms_and_rest {
  "1"           => ("", "")
  "1/s"         => ("s:-1", "")
  "kg*m/s^2"    => ("kg:1 m:1 s:-2", "")
  "J/(kg*°C)"   => ("J:1 kg:-1 °C:-1", "")
  "1/(µm/s)^-2" => ("\u{3bc}m:2 s:-2", "")
  "m/s * time"  => ("m:1 s:-1", " * time")
  "m/2"         => ("m:1", "/2")
}

fn name_and_rest(text: Str) -> (Text, Text) {
  var input = scan.new(text)
  (eat_name(edit input), input.rest)
}

fn all_chars() -> List<Char> {
  List.filled_by(0x110000, code => u32(code)).filter_map(code => Char.of(code))
}

// Has it whole, in pieces, with any of its first pieces joined, and with its last two swapped where
// Unicode says that their order doesn't matter.
fn spellings_of(letter: Char) -> List<Text> {
  pieces = unicode.nfd("{letter}").chars.map(piece => "{piece}")
  var orders: List<List<Text>> = [pieces]
  if pieces.size > 2 { orders.push([pieces[0]] + pieces[1..].reversed()) }

  var spellings: List<Text> = ["{letter}"]
  for order in orders {
    for joined in 0..=order.size {
      spellings.push(unicode.nfc(order[..joined].join("")) + order[joined..].join(""))
    }
  }

  spellings.filter(spelling => unicode.nfd(spelling) == pieces.join(""))
}

test "every letter in Unicode makes the same name, whichever codes it's typed with" {
  for letter in all_chars() {
    if not unicode.is_letter(letter) or unicode.nfd("{letter}") == "{letter}" { continue }

    (name, rest) = name_and_rest("{letter}_1{letter}{letter}/s")
    expect rest == "/s"
    for typed in spellings_of(letter) {
      expect name_and_rest("{typed}_1{typed}{letter}/s") == (name, rest)
    }
  }
}

test "a mark is only part of a name if it's a way to type a letter" {
  chars = all_chars()
  letters = Set.of(chars.filter(char => unicode.is_letter(char)).map(char => unicode.nfd("{char}")))
  marks = chars.filter(char => unicode.category(char).label.starts_with("M"))
  for before in ["x", "e", "\u{ea}", "\u{915}", "\u{5e9}", "\u{fb49}", "\u{b92}", "x1", "_", "°"] {
    for mark in marks {
      is_whole = name_and_rest("{before}{mark}").1 == ""
      expect is_whole == letters.has(unicode.nfd("{before}{mark}"))
    }
  }
}
