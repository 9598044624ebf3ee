// The season's list of pictures.
import unicode
import ./bursts
import ./permissions { Child }
import ./sheet
import ./spelling
import ./typos { Typos }

pub const layout = sheet.Layout {
  file: "pictures.csv",
  required: ["file", "game", "children", "rating"],
  optional: ["pinned", "burst", "taken"],
}

pub type Stars = Int where 0 <= it <= 5

pub data Picture {
  file: Text,              // the original's path in the season's folder
  game: Text = "",         // spelled as in the first row of that game
  burst: Int = 0,          // shared by the shots of one burst
  children: List<Child>?,  // none if nobody has listed who is in it
  stars: Stars = 0,
  is_pinned: Bool = false,
}

// The album is one flat folder, and cameras reuse names, so a copy's name includes its folders.
pub fn Picture.copy_name(self) -> Text { @file.replace("/", "-") }

pub spec fn is_in(child: Child, picture: Picture) -> Bool {
  picture.children is some(children) and any each in children { each.key == child.key }
}

pub fn Picture.shows(self, child: Child) -> Bool {
  @children is some(children) and children.any(each => each.key == child.key)
}

// Whether this is the name of a file that a person doesn't see, or that a file manager leaves.
pub fn is_housekeeping(name: Str) -> Bool {
  name.starts_with(".") or name == "Thumbs.db" or name == "desktop.ini"
}

// No two of these would be one file in the album, even on a disk that ignores case.
pub spec fn have_own_names(pictures: [Picture]) -> Bool {
  every second in 0..pictures.size {
    every first in 0..second {
      unicode.name_key(pictures[first].copy_name())
        != unicode.name_key(pictures[second].copy_name())
    }
  }
}

pub fn read_pictures(rows: [sheet.Row], edit typos: Typos) -> List<Picture> {
  claim if succeeds { result.size == rows.size and have_own_names(result) }

  shots = read_shots(rows, edit typos)
  burst_numbers = bursts.number(shots)
  var pictures = List<Picture>(), line_of_name = Map<Text, Int>()
  for at, row in rows {
    invariant every each in pictures { line_of_name.has(unicode.name_key(each.copy_name())) }

    picture = Picture {
      file: read_file(row),
      game: shots[at].game,
      burst: burst_numbers[at],
      children: read_children(row.cell("children")),
      stars: typos.read_rating(row),
      is_pinned: typos.read_pinned(row),
    }

    // Two rows for one file might disagree about who is in it. Case is ignored, as many disks do.
    name = picture.copy_name()
    key = unicode.name_key(name)
    if line_of_name.get(key) is some(line) {
      fail row.problem("the picture on line {line} would also be copied as \"{name}\"")
    }

    line_of_name[key] = row.line
    pictures.push(picture)
  }

  pictures
}

fn read_shots(rows: [sheet.Row], edit typos: Typos) -> List<bursts.Shot> {
  var spellings = Map<Text, Text>()
  rows.map(row => bursts.Shot {
    game: spellings.get_or_insert(spelling.key(row.cell("game")), row.cell("game")),
    label: spelling.key(row.cell("burst")),
    taken: typos.read_taken(row),
  })
}

fn read_file(row: sheet.Row) -> Text {
  file = row.cell("file").trim_prefix("./")
  if file.has(0) or file.split('/').any(name => name.is_empty() or is_housekeeping(name)) {
    fail row.problem("\"{file}\" isn't the path of a picture inside the season's folder")
  }

  file
}

// A blank cell may just be unfinished, so a picture without children has to say "nobody".
fn read_children(cell: Str) -> List<Child>? {
  if cell.equals_no_case_ascii("nobody") { return List<Child>() }
  children = permissions.children_in(cell)
  if children.is_empty() { none } else { children }
}
