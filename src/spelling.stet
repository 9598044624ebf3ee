// Decides when two cells of the lists say the same thing.
import unicode

// Texts have the same key if a person would read them alike. Answers are pasted from forms and
// phones, which change spaces and punctuation, and add marks that can't be seen. Letters that only
// resemble each other stay apart, or one child's yes might count for another.
pub fn key(text: Str) -> Text {
  var visible = ""
  for char in text.chars {
    if not unicode.is_default_ignorable(char) { visible.push_char(char) }
  }

  // In this form, each accent is a character of its own, after the one that it's on.
  var plain = "", base: Char = ' '
  for char in unicode.nfd(unicode.name_key(visible)).chars {
    if unicode.category(char) != :nonspacing_mark {
      base = plain_form(char)
      plain.push_char(base)
    } else if accent_counts(char, base) {
      plain.push_char(char)
    }
  }

  unicode.nfc(unicode.words(plain).join(" "))
}

fn plain_form(char: Char) -> Char {
  match char {
    '\u{2018}' | '\u{2019}' | '\u{2bc}' | '`' | '\u{b4}' | '\u{2bb}' | '\u{2032}' | '\u{ff07}' =>
      '\''
    '\u{2010}'..='\u{2014}' | '\u{ff0d}' => '-'
    'ı' => 'i'
    else => char
  }
}

// Greek drops its accents in capitals, and Turkish keeps the dot on a capital i.
fn accent_counts(accent: Char, base: Char) -> Bool {
  unicode.script(base) != :greek and not (base == 'i' and accent == '\u{307}')
}
