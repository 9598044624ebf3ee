// What the commands say, for the messages that several files expect.

pub const unmatched_message = `vetoes.csv, line 2: no listed picture is called "x.jpg"`

pub const public_message = "this album's audience is public, so use a new folder for team"
pub const team_message = "this album's audience is team, so use a new folder for public"

pub const originals_message =
  "pictures.csv has originals in the album's folder. Move them out, or delete their rows"

pub const stuck_message = "move out of the album what lacks permission"
pub const stranger_message = "move out of the album what fair-album didn't put there"

pub fn lost_original_message(file: Str) -> Text {
  "{file} is in the album, but its original is missing or empty. Put it back, or delete its row"
}

pub fn twins_message(first: Str, second: Str) -> Text {
  "a picture needs just one row, with all its children, but {first} is the same as {second}"
}

pub fn unchecked_message(files: [Text]) -> Text {
  causes = files.map(file => "{file} can't be read")
  "a pick may be the same as a picture that lacks permission, since {causes.join(", ")}"
}

pub fn out_of_date_message(name: Str) -> Text {
  "{name} is out of date, and may show someone who was cropped out"
}

pub const summary_without_bo = """
  Album: 3 pictures, from 3 usable of 4 listed.
  Fair share: 1 picture each. Nobody is short.

  Child  In album  Short by  Usable  Listed  Note
  Ann           2         0       2       2
  Bo            0         -       0       1  family said no
  Cy            1         0       1       1

  Game  In album
  Owls         1
  Cubs         2

  """
