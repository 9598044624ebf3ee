// The pictures that families have asked to leave out.
import unicode
import ./audience { Audience, says_team }
import ./pictures { Picture }
import ./problem { Problem }
import ./sheet

pub const layout = sheet.Layout { file: "vetoes.csv", required: ["file"], optional: ["allow"] }

// `key` is a picture's path or its copy's name, by `unicode.name_key`.
pub data Veto { key: Text, allows_team: Bool }

pub fn read_vetoes(rows: [sheet.Row]) -> List<Veto> { rows.map(row => read_veto(row)) }

fn read_veto(row: sheet.Row) -> Veto {
  Veto {
    key: unicode.name_key(row.cell("file").trim_prefix("./")),
    allows_team: says_team(row.cell("allow")),
  }
}

pub spec fn Veto.names(self, picture: Picture) -> Bool {
  @key == unicode.name_key(picture.file) or @key == unicode.name_key(picture.copy_name())
}

// A veto for this audience names one of the burst's shots.
pub spec fn is_covered(burst: Int, vetoes: [Veto], listed: [Picture], audience: Audience) -> Bool {
  any picture in listed {
    picture.burst == burst and any veto in vetoes {
      veto.names(picture) and (audience == :public or not veto.allows_team)
    }
  }
}

// A picture that's in no burst has a number of its own, so this covers those too.
pub fn covered_bursts(vetoes: [Veto], listed: [Picture], audience: Audience) -> Set<Int> {
  claim every burst: Int {
    result.has(burst) == is_covered(burst, vetoes, listed, audience)
  }

  in_force = vetoes.filter(veto => not (veto.allows_team and audience == :team))
  keys = Set.of(in_force.map(veto => veto.key))
  named = listed.filter(picture => keys_of(picture).any(key => keys.has(key)))
  Set.of(named.map(picture => picture.burst))
}

// A veto that names no picture may be a typo for one that's in the album.
pub fn first_unmatched(rows: [sheet.Row], listed: [Picture]) -> Problem? {
  keys = Set.of(listed.flat_map(picture => keys_of(picture)))
  row = try rows.first_where(each => not keys.has(read_veto(each).key))
  row.problem("no listed picture is called \"{row.cell("file")}\"")
}

fn keys_of(picture: Picture) -> List<Text> {
  [unicode.name_key(picture.file), unicode.name_key(picture.copy_name())]
}
