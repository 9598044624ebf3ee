// The two lists together, and the rule about which pictures may be shared.
import ./audience { Audience }
import ./permissions { Reply }
import ./pictures { Picture }
import ./problem { Problem }
import ./sheet { Sheet }

pub type Season {
  pub readonly pictures: List<Picture>,
  pub readonly replies: List<Reply>,
  pub readonly audience: Audience,          // of the album that's being made
  pub readonly unused_columns: List<Text>,  // reported, in case one is a misspelled heading

  // A bad cell that says nothing about permission. With one, the lists were read without the
  // columns of that kind, so they'll do for a withdrawal, but not for choosing an album.
  pub readonly mistake: Problem?,
}
  claim pictures.have_own_names(@pictures)

// The result is for the public, which is the stricter audience.
pub fn Season.parse(pictures_csv: [u8], permissions_csv: [u8]) -> Season {
  picture_sheet = sheet.parse(pictures.layout, pictures_csv)
  reply_sheet = sheet.parse(permissions.layout, permissions_csv)
  read(picture_sheet, reply_sheet, mistake: none) catch mistake {
    read(
      picture_sheet.without(["rating", "pinned", "taken"]),
      reply_sheet.without(["guest"]),
      mistake,
    )
  }
}

fn read(picture_sheet: Sheet, reply_sheet: Sheet, take mistake: Problem?) -> Season {
  Season {
    pictures: pictures.read_pictures(picture_sheet.rows),
    replies: permissions.read_replies(reply_sheet.rows),
    audience: :public,
    unused_columns: picture_sheet.unused_columns + reply_sheet.unused_columns,
    mistake,
  }
}

pub fn Season.for_audience(take self, audience: Audience) -> Season { Season { ..self, audience } }

// We know who is in the picture, and each of their families has said yes.
pub spec fn is_permitted(season: Season, picture: Picture) -> Bool {
  picture.children is some(children) and every child in children {
    permissions.has_said_yes(season.replies, child, season.audience)
  }
}

pub fn Season.may_share(self, picture: Picture) -> Bool {
  claim result == is_permitted(self, picture)

  children = picture.children else return false
  children.all(child => permissions.answer_for(@replies, child, @audience) == :yes)
}
