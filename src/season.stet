// The lists together, and the rule about which pictures may be shared.
import ./audience { Audience }
import ./permissions { Reply }
import ./pictures { Picture }
import ./problem { Problem }
import ./sheet { Sheet }
import ./typos { Typos }
import ./vetoes { Veto }

pub type Season {
  pub readonly pictures: List<Picture>,
  pub readonly replies: List<Reply>,
  pub readonly vetoes: List<Veto>,
  pub readonly audience: Audience,          // of the album that's being made
  pub readonly unused_columns: List<Text>,  // reported, in case one is a misspelled heading

  // The first typo, or else a veto that names no picture. With either, the lists will do for a
  // withdrawal, but not for choosing an album.
  pub readonly mistake: Problem?,
}
  claim pictures.have_own_names(@pictures)

  // A veto that names no picture never goes unnoticed.
  claim @mistake is not none or every veto in @vetoes { veto.burst is not none }

// Fails if a mistake leaves it unclear who is in a picture or what a family said. The result is for
// the public, which is the stricter audience.
pub fn Season.parse(pictures_csv: [u8], permissions_csv: [u8], vetoes_csv: [u8]? = none) -> Season {
  picture_sheet = sheet.parse(pictures.layout, pictures_csv)
  reply_sheet = sheet.parse(permissions.layout, permissions_csv)
  veto_sheet = if vetoes_csv is some(csv) { sheet.parse(vetoes.layout, csv) } else { Sheet.empty() }

  var typos = Typos()
  listed = pictures.read_pictures(picture_sheet.rows, edit typos)
  replies = permissions.read_replies(reply_sheet.rows, edit typos)
  asked = vetoes.read_vetoes(veto_sheet.rows, listed)
  unmatched = vetoes.first_unmatched(veto_sheet.rows, asked)
  Season {
    pictures: listed,
    replies,
    vetoes: asked,
    audience: :public,
    unused_columns: picture_sheet.unused_columns
      + reply_sheet.unused_columns
      + veto_sheet.unused_columns,
    mistake: typos.first else unmatched,
  }
}

pub fn Season.for_audience(take self, audience: Audience) -> Season {
  // The claims on a fill call this too, so they wouldn't notice if it lost something.
  claim result.audience == audience and result.mistake == old @mistake
  claim result.pictures == old @pictures
    and result.replies == old @replies
    and result.vetoes == old @vetoes

  Season { ..self, audience }
}

// We know who is in the picture, each of their families has said yes, and no veto covers it.
pub spec fn is_permitted(season: Season, picture: Picture) -> Bool {
  picture.children is some(children)
    and every child in children {
      permissions.has_said_yes(season.replies, child, season.audience)
    }
    and every veto in season.vetoes {
      if veto.burst == picture.burst { veto.allows_team and season.audience == :team }
    }
}

pub fn Season.may_share(self, picture: Picture) -> Bool {
  claim result == is_permitted(self, picture)

  @has_every_yes(picture) and not @is_vetoed(picture)
}

// A veto covers the picture, or it names a child without permission. That's less than lacking
// permission, since a blank list of children keeps out its own row, and says nothing against the
// same picture in another.
pub fn Season.forbids(self, picture: Picture) -> Bool {
  claim if picture.children is none {
    result == @is_vetoed(picture)
  } else {
    result == not is_permitted(self, picture)
  }

  @is_vetoed(picture) or (picture.children is not none and not @has_every_yes(picture))
}

pub fn Season.is_vetoed(self, picture: Picture) -> Bool {
  @vetoes.any(veto => veto.covers(picture, @audience))
}

// Whether the picture has permission, vetoes aside.
pub fn Season.has_every_yes(self, picture: Picture) -> Bool {
  children = picture.children else return false
  children.all(child => permissions.answer_for(@replies, child, @audience) == :yes)
}
