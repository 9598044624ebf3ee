// However words are typed or pasted, what a person would read as the same is the same.
import random
import unicode

const invisibles: List<Text> = [
  "\u{feff}",
  "\u{200b}",
  "\u{200e}",
  "\u{202a}",
  "\u{2060}",
  "\u{ad}",
]

const spaces: List<Text> = [" ", "  ", "\u{a0}", "\u{202f}", "\u{3000}", "\t", " \n"]

const apostrophes: List<Text> = [
  "'",
  "\u{2018}",
  "\u{2019}",
  "\u{2bc}",
  "`",
  "\u{b4}",
  "\u{2bb}",
  "\u{2032}",
  "\u{ff07}",
]

const hyphens: List<Text> = ["-", "\u{2010}", "\u{2011}", "\u{2013}", "\u{2014}", "\u{ff0d}"]
const accented: List<Text> = ["\u{eb}", "\u{cb}", "e\u{308}", "e\u{200b}\u{308}"]
const latin_is: List<Text> = ["i", "I", "\u{131}", "\u{130}", "i\u{307}", "I\u{200b}\u{307}"]
const iotas: List<Text> = ["ι", "Ι", "ί", "Ί", "ϊ", "ΐ", "ἰ", "ῖ", "ι\u{200b}\u{301}"]
const sigmas: List<Text> = ["ς", "σ", "Σ"]

// No two of these read the same.
const names: List<Text> = [
  "Jo Ann",
  "Joann",
  "Jo-Ann",
  "Jo Anne",
  "D'Arcy",
  "Darcy",
  "Zo\u{eb}",
  "Zoe",
  "Nikos",
  "N\u{ed}kos",
  "Νικος",
  "Νικο",
]

// Returns a quoted cell that reads as `text` does.
fn retype(text: Str, edit rng: random.Rng) -> Text {
  var typed = ""
  for char in text.chars {
    ways = match char {
      ' ' => spaces
      '\'' => apostrophes
      '-' => hyphens
      '\u{eb}' => accented
      'i' => latin_is
      'ι' => iotas
      'ς' => sigmas
      else => ["{char}", unicode.upper("{char}")]
    }

    if rng.below(4) == 0 { typed.add(invisibles[rng.below(invisibles.size)]) }
    typed.add(ways[rng.below(ways.size)])
  }

  "\"{typed}\""
}

test "an answer counts for the child whose name it reads as, and no other" (seed: u64) {
  var rng = random.new(seed)
  for pictured in names {
    for answering in names {
      list = "file,game,children,rating\na.jpg,,{retype(pictured, edit rng)},3"
      only_yes = Season.parse(list, "child,permission\n{retype(answering, edit rng)},yes")
      expect only_yes.may_share(only_yes.pictures[0]) == (answering == pictured)

      rows = "{retype(pictured, edit rng)},yes\n{retype(answering, edit rng)},no"
      later_no = Season.parse(list, "child,permission\n{rows}")
      expect later_no.may_share(later_no.pictures[0]) == (answering != pictured)
    }
  }
}

test "headings, games and bursts are matched as they read" (seed: u64) {
  var rng = random.new(seed)
  var list = "file,game,children,rating,burst,{retype("pinned", edit rng)}\n"
  for file in ["a.jpg", "b.jpg"] {
    game = retype("St Mary's", edit rng)
    list.add("{file},{game},Ann,3,{retype("home-run trot", edit rng)},yes\n")
  }

  [first, second] = Season.parse(list, "child,permission").pictures else panic("two rows")
  expect first.is_pinned and first.game == second.game and first.burst == second.burst
}
