// Decides when two cells of the lists say the same thing.
import unicode

// Texts have the same key if a person would read them alike. Answers are pasted from forms and
// phones, which change spaces and punctuation, and add marks that can't be seen. Letters that only
// resemble each other stay apart, or one child's yes might count for another.
pub fn key(text: Str) -> Text {
  var visible = ""
  for char in text.chars {
    if not unicode.is_default_ignorable(char) { visible.push_char(plain_form(char)) }
  }

  unicode.name_key(unicode.words(visible).join(" "))
}

fn plain_form(char: Char) -> Char {
  match char {
    '\u{2018}' | '\u{2019}' | '\u{2bc}' => '\''
    '\u{2010}'..='\u{2014}' => '-'
    else => char
  }
}
