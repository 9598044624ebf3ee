// These tests take their letters from Unicode's tables, and not from the names that we thought of.

fn all_letters() -> List<Char> {
  List
    .filled_by(0x20000, code => u32(code))
    .filter_map(code => Char.of(code))
    .filter(char => unicode.is_upper(char) or unicode.is_lower(char))
    .filter(char => unicode.category(char) != :nonspacing_mark)  // One mark counts as lower case.
}

test "every letter matches its capital and its small form" {
  for letter in all_letters() {
    text = "{letter}"
    expect key(unicode.upper(text)) == key(text) and key(unicode.lower(text)) == key(text)
  }
}

test "an accent tells two letters apart, unless they're Greek or it's the dot of an i" {
  accent = each("\u{300}", "\u{301}", "\u{307}", "\u{308}", "\u{313}", "\u{327}", "\u{342}")
  before = each("", "α", "i")
  for letter in all_letters() {
    // Unicode also has forms of i with other accents, and in ligatures.
    is_i = "iI\u{131}\u{130}".contains("{letter}")
    if accent == "\u{307}" and not is_i and unicode.nfd(unicode.fold_full("{letter}")).has('i') {
      continue
    }

    is_greek = unicode.script(letter) == :greek or letter == '\u{b5}'  // The micro sign is a mu.
    expect (key(unicode.nfc("{before}{letter}{accent}")) == key("{before}{letter}"))
      == (is_greek or (is_i and accent == "\u{307}"))
  }
}

test "the letters of the Latin, Greek and Cyrillic alphabets all stay apart" {
  letters =
    "abcdefghijklmnopqrstuvwxyzçğöşüżαβγδεζηθικλμνξοπρστυφχψωабвгдеёжзиіїйклмнопрстуфхцчшщъыьэюя"
  expect Set.of(letters.char_list().map(letter => key("{letter}"))).size == letters.char_count()
}
