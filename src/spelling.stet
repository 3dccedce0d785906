// Gives each letter one spelling, whichever of Unicode's codes it was typed with.
import scan { Scanner }
import unicode

// Some letters can be typed in several ways, such as the ohm sign and omega, the micro sign and mu,
// or é and e with an accent. Each gets one of them here, or one unit could be defined twice
// unnoticed.
pub fn normalized(typed: Str) -> Text { unicode.nfc(typed.replace("\u{b5}", "\u{3bc}")) }

// Passes the next character, and any accents after it that make one letter with it. Other marks are
// left, so the line can't be read.
pub fn skip_letter(edit input: Scanner) {
  start = input.offset()
  _ = input.next()

  var ahead = copy input
  has_marks = not ahead.eat_chars_while(each => is_mark(each)).is_empty()
  if has_marks and is_one_letter(ahead.text_since(start)) { input = ahead }
}

fn is_mark(char: Char) -> Bool { unicode.category(char) is :nonspacing_mark | :spacing_mark }

fn is_one_letter(typed: Str) -> Bool {
  letter = normalized(typed)
  letter.char_count() == 1 or split_letters.has(letter)
}

// Some Indian, Tibetan and Hebrew letters have a code of their own, but are normalized into pieces.
const split_letters: Set<Text> = find_split_letters()

// The two ranges are the blocks from Devanagari to Tibetan, and Hebrew's presentation forms.
fn find_split_letters() -> Set<Text> {
  var found = Set<Text>()
  for (first, last) in [(0x900, 0xfff), (0xfb1d, 0xfb4f)] {
    for code in first..=last {
      if Char.of(u32(code)) is some(char) and unicode.is_letter(char) {
        letter = normalized("{char}")
        if letter.char_count() > 1 { found.add(letter) }
      }
    }
  }

  found
}
