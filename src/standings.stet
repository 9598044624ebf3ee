// How each child fares in an album.
import ./album { Album }
import ./balance
import ./permissions { Answer, Child }
import ./pictures { Picture, is_in }
import ./season { Season }

pub data Standing {
  child: Child,
  answer: Answer,
  is_player: Bool,
  in_album: Size,
  usable: Size,
  rated_too_low: Size,
  listed: Size,
  shortfall: Int,
}

pub fn fair_share(album: Album) -> Int {
  balance.fair_share(
    album.size,
    permissions.players(album.season.replies, album.season.audience).size,
  )
}

// Has a row for each child in either list, so that a misspelled name shows up as unanswered.
pub fn of_album(album: Album) -> List<Standing> {
  // Each count is the number of the album's pictures that the child is in.
  claim every standing in result {
    standing.in_album == album.pictures.count(picture => is_in(standing.child, picture))
  }

  // A shortfall is what a player lacks of the share.
  claim every standing in result {
    standing.shortfall
      == if permissions.is_player(album.season.replies, standing.child, album.season.audience) {
        max(album.share() - standing.in_album, 0)
      } else {
        0
      }
  }

  // Nobody on the permission list is left out.
  claim every reply in album.season.replies {
    any standing in result { standing.child.key == reply.child.key }
  }

  players = permissions.players(album.season.replies, album.season.audience)
  share = fair_share(album)
  everyone(album.season).map(child => {
    is_player = players.any(player => player.key == child.key)
    in_album = count_showing(child, album.pictures)
    Standing {
      child,
      answer: permissions.answer_for(album.season.replies, child, album.season.audience),
      is_player,
      in_album,
      usable: count_showing(child, album.usable),
      rated_too_low: count_showing(child, album.rated_too_low),
      listed: count_showing(child, album.season.pictures),
      shortfall: if is_player { max(share - in_album, 0) } else { 0 },
    }
  })
}

fn count_showing(child: Child, pictures: [Picture]) -> Size {
  claim result == pictures.count(picture => is_in(child, picture))

  pictures.count(picture => picture.shows(child))
}

fn everyone(season: Season) -> List<Child> {
  claim every reply in season.replies {
    any child in result { child.key == reply.child.key }
  }

  var found = List<Child>()
  for reply in season.replies { add_once(edit found, reply.child) }
  for picture in season.pictures {
    children = picture.children else continue
    for child in children { add_once(edit found, child) }
  }

  found
}

fn add_once(edit found: List<Child>, child: Child) {
  if not found.any(each => each.key == child.key) { found.push(child) }
}
