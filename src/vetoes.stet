// The pictures that families have asked to leave out.
import unicode
import ./audience { Audience, says_team }
import ./pictures { Picture }
import ./problem { Problem }
import ./sheet

pub const layout = sheet.Layout { file: "vetoes.csv", required: ["file"], optional: ["allow"] }

// `burst` is that of the picture that the veto names, or none if it names no listed picture. A shot
// that's alone is a burst of one.
pub data Veto { burst: Int?, allows_team: Bool }

pub fn Veto.covers(self, picture: Picture, audience: Audience) -> Bool {
  @burst == picture.burst and not (@allows_team and audience == :team)
}

// Returns a veto for each row.
pub fn read_vetoes(rows: [sheet.Row], listed: [Picture]) -> List<Veto> {
  claim result.size == rows.size

  // A veto has the burst of a picture whose path or copy's name it gives, if there is one.
  claim every at in 0..rows.size {
    if result[at].burst is some(burst) {
      any picture in listed {
        picture.burst == burst and is_called(picture, key_of(rows[at]))
      }
    } else {
      every picture in listed { not is_called(picture, key_of(rows[at])) }
    }
  }

  var bursts = Map<Text, Int>()
  for at, picture in listed {
    invariant every key, burst in bursts {
      any done in listed[..at] { done.burst == burst and is_called(done, key) }
    }

    bursts[unicode.name_key(picture.file)] = picture.burst
    bursts[unicode.name_key(picture.copy_name())] = picture.burst
  }

  rows.map(row => Veto {
    burst: bursts.get(key_of(row)),
    allows_team: says_team(row.cell("allow")),
  })
}

fn key_of(row: sheet.Row) -> Text { unicode.name_key(row.cell("file").trim_prefix("./")) }

spec fn is_called(picture: Picture, key: Str) -> Bool {
  key == unicode.name_key(picture.file) or key == unicode.name_key(picture.copy_name())
}

// A veto that names no picture may be a typo for one that's in the album.
pub fn first_unmatched(rows: [sheet.Row], vetoes: [Veto]) -> Problem? {
  require vetoes.size == rows.size

  row = rows[try vetoes.find_where(veto => veto.burst is none)]
  row.problem("no listed picture is called \"{row.cell("file")}\"")
}
