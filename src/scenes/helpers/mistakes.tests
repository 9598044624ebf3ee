// Mistakes in the lists.
import server/scenarios { write_file }
import ./kids { Kid, Said }
import ./seasons { short_list }

// Mistakes that say nothing about permission, in the order in which they're reported.
pub table Typo | column: Str | cell: Str | message: Str {
  taken        | "taken"     | "noon"    | `taken must look like 2026-05-02 10:15:03, and not "noon"`
  rating       | "rating"    | "4.5"     | `the rating must be a whole number from 0 to 5, and not "4.5"`
  pinned       | "pinned"    | "maybe"   | `pinned must be yes, no or blank, and not "maybe"`
  guest        | "guest"     | "sis"     | `guest must be yes, no or blank, and not "sis"`
}

pub fn Typo.message_at(self, line: Int) -> Text {
  file = if self == :guest { "permissions.csv" } else { "pictures.csv" }
  "{file}, line {line}: {@message}"
}

// Spoils the rating of d.jpg, in some of the short list's rows.
pub fn mistyped_rows(rows: Str) -> Text { rows.replace("Ann,2", "Ann,{Typo.rating.cell}") }

pub fn mistype_rating() { write_file("season/pictures.csv", mistyped_rows(short_list)) }

// In the short list, d.jpg is on line 5.
pub fn rating_message(line: Int = 5) -> Text { Typo.rating.message_at(line) }

// Mistakes that leave it unclear who is in a picture, or what a family said. Each is a last row.
pub table Blunder | file: Str         | row: Str {
  same_file       | "pictures.csv"    | "a.jpg,Owls,Bo,,,"
  outside         | "pictures.csv"    | "../e.jpg,Owls,Bo,,,"
  spilled_name    | "pictures.csv"    | "e.jpg,Owls,Ann,,,,Bo"
  open_quote      | "pictures.csv"    | "e.jpg,Owls,\"Bo,,,"
  no_name         | "permissions.csv" | ",no,"
  spilled_no      | "permissions.csv" | "Ann,yes,,no"
}

// Rewrites the short season's lists, with the typos in this kid's rows.
pub fn write_lists(said: [Said; 3], typos: [Typo], mistyped: Kid, blunder: Blunder?) {
  var lists = Map<Text, Text>()
  lists["pictures.csv"] = "file,game,children,rating,pinned,taken\n"
  lists["permissions.csv"] = "child,permission,guest\n"
  for kid in Kid.all {
    cells = [Typo.rating, Typo.pinned, Typo.taken, Typo.guest].map(
      typo => if kid == mistyped and typos.has(typo) { typo.cell } else { "" }
    )
    lists["pictures.csv"].add("{kid.file()},,{kid.text},{cells[..3].join(",")}\n")
    lists["permissions.csv"].add("{kid.text},{said[Int(kid)].text},{cells[3]}\n")
  }

  if blunder is some(made) { lists[made.file].add(made.row) }
  for file, text in lists { write_file("season/{file}", text) }
}
