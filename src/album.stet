// Plans which pictures the album will hold.
part proofs/album

import ./balance { Candidate }
import ./permissions { Child, Reply }
import ./pictures { Picture, Stars, have_own_names, is_in }
import ./problem { Problem }
import ./search
import ./season { Season, is_permitted }
import ./shares { count_in }
import ./vetoes { Veto }

pub type AlbumSize = Int where it >= 1

pub type Album {
  pub readonly season: Season,
  pub readonly size: AlbumSize,  // as asked for. There may be too few pictures, or too many pins.
  pub readonly min_rating: Stars,
  pub readonly usable: List<Picture>,
  pub readonly rated_too_low: List<Picture>,  // would be usable but for the minimum
  pub readonly pictures: List<Picture>,
  pub readonly gave_up: Bool,  // a player is short, and not every way to make room was tried
}
  // A picture appears only if every child in it has permission.
  claim every picture in @pictures { is_permitted(@season, picture) }

  // Only a pin may be rated below the minimum.
  claim every picture in @pictures { picture.stars >= @min_rating or picture.is_pinned }

  // Each is a listed picture, and will be a file of its own.
  claim every picture in @pictures { @season.pictures.has(picture) }
  claim have_own_names(@pictures)

// A child who is for the team only is never shown to the public, whatever else the family said.
pub proof fn team_only_stays_in_team(album: Album, picture: Picture, reply: Reply) {
  require album.pictures.has(picture), album.season.replies.has(reply)
  claim if reply.answer == :team_only and is_in(reply.child, picture) {
    album.season.audience == :team
  }
}

// A vetoed burst is only ever shown to the team, and only if each of its vetoes allows that.
pub proof fn vetoed_stays_out(album: Album, picture: Picture, veto: Veto) {
  require album.pictures.has(picture), album.season.vetoes.has(veto)
  claim if veto.burst == picture.burst { veto.allows_team and album.season.audience == :team }
}

spec fn Album.players(self) -> [Child] { permissions.players(@season.replies, @season.audience) }

pub spec fn Album.share(self) -> Int { shares.share_of(@size, @players()) }

spec fn Album.leaves_anyone_short(self) -> Bool {
  shares.is_anyone_short(@pictures, @usable, @players(), @share())
}

// `missing` has the files that are listed but are missing or empty. `earlier` has the names of the
// copies in the album that is being revised.
pub fn plan(
  season: Season,
  missing: Set<Text>,
  size: AlbumSize,
  earlier: [Text] = [],
  min_rating: Stars = 0,
) -> Album {
  claim fails == any picture in season.pictures {
    picture.is_pinned and is_permitted(season, picture) and missing.has(picture.file)
  }

  claim if succeeds {
    result.season == season and result.size == size and result.min_rating == min_rating
  }

  // Pinned pictures stay unless permission forbids them.
  claim if succeeds {
    every picture in season.pictures {
      if picture.is_pinned and is_permitted(season, picture) { result.pictures.has(picture) }
    }
  }

  // No picture is made up, or used twice.
  claim if succeeds {
    every picture in result.pictures {
      result.pictures.count(each => each == picture)
        <= season.pictures.count(each => each == picture)
    }
  }

  // A picture with permission and a file is usable, unless it's below the minimum and not pinned.
  claim if succeeds {
    result.usable
      == season.pictures
        .filter(each => is_permitted(season, each) and not missing.has(each.file))
        .filter(each => each.stars >= min_rating or each.is_pinned)
  }

  claim if succeeds {
    result.rated_too_low
      == season.pictures
        .filter(each => is_permitted(season, each) and not missing.has(each.file))
        .filter(each => each.stars < min_rating and not each.is_pinned)
  }

  // The album has the size that was asked for, unless there are too few pictures or too many pins.
  claim if succeeds {
    result.pictures.size
      == max(min(size, result.usable.size), result.usable.count(each => each.is_pinned))
  }

  // A player goes short only in a full album that has no picture to spare.
  claim if succeeds and result.leaves_anyone_short() {
    result.pictures.size >= size
      and shares.are_all_needed(result.pictures, result.players(), result.share())
  }

  // Without pins, nobody does if there's a place for each player.
  claim if succeeds
      and result.players().size <= size
      and not result.usable.any(each => each.is_pinned) {
    not result.leaves_anyone_short()
  }

  // With pins, nobody does if there's a place for each pin, and for the rest of each share.
  claim if succeeds
      and shares.places_for_all(result.usable, result.players(), result.share()) <= size {
    not result.leaves_anyone_short()
  }

  for picture in season.pictures {
    if picture.is_pinned and season.may_share(picture) and missing.has(picture.file) {
      fail Problem { message: "{picture.file} is pinned, but its file is missing or empty" }
    }
  }

  available = season.pictures.filter(each => season.may_share(each) and not missing.has(each.file))
  usable = available.filter(each => not is_rated_too_low(each, min_rating))
  rated_too_low = available.filter(each => is_rated_too_low(each, min_rating))

  // Without this step, the proof about names only just passes.
  prove have_own_names(usable) by {
    filter_keeps_own_names(
      season.pictures,
      each => season.may_share(each) and not missing.has(each.file),
    )
    filter_keeps_own_names(available, each => not is_rated_too_low(each, min_rating))
  }

  prove every picture in usable { available.has(picture) }
  prove every picture in usable { is_permitted(season, picture) }

  players = permissions.players(season.replies, season.audience)
  candidates = describe(usable, players, Set.of(earlier))
  choice = search.choose(candidates, players.size, min(size, usable.size))
  chosen = keep_picked(usable, choice.picks)
  prove every picture in chosen { usable.has(picture) }
  prove every picture in chosen { not is_rated_too_low(picture, min_rating) }
  proof shares.shares_fit_without_pins(usable, players, size)
  proof search_is_fair(usable, players, candidates, choice.picks, chosen, size)
  Album {
    season,
    size,
    min_rating,
    pictures: chosen,
    usable,
    rated_too_low,
    gave_up: choice.gave_up,
  }
}

// A pin is the volunteer's own pick, which only permission can overrule.
fn is_rated_too_low(picture: Picture, min_rating: Stars) -> Bool {
  picture.stars < min_rating and not picture.is_pinned
}

spec fn stand_for(candidates: [Candidate], usable: [Picture], players: [Child]) -> Bool {
  candidates.size == usable.size and every at in 0..usable.size {
    candidates[at].is_pinned == usable[at].is_pinned and every player in 0..players.size {
      candidates[at].players.any(each => each == player) == is_in(players[player], usable[at])
    }
  }
}

spec fn picked(usable: [Picture], picks: [Bool]) -> [Picture] {
  if usable.size == 0 or picks.size != usable.size { return [] }
  last = usable.size - 1
  picked(usable[..last], picks[..last]) + if picks[last] { [usable[last]] } else { [] }
}

fn describe(usable: [Picture], players: [Child], earlier: Set<Text>) -> List<Candidate> {
  claim stand_for(result, usable, players)
  claim result.count(each => each.is_pinned) == usable.count(each => each.is_pinned)

  everyone = List.filled_by(players.size, player => Size(player))
  var games = Map<Text, Size>(), bursts = Map<Int, Size>(), candidates = List<Candidate>()
  for picture in usable {
    candidates.push(Candidate {
      players: everyone.filter(player => picture.shows(players[player])),
      game: games.get_or_insert(picture.game, games.size),
      burst: bursts.get_or_insert(picture.burst, bursts.size),
      stars: picture.stars,
      is_pinned: picture.is_pinned,
      was_picked: earlier.has(picture.copy_name()),
    })
  }

  candidates
}

fn keep_picked(usable: [Picture], picks: [Bool]) -> List<Picture> {
  require picks.size == usable.size
  claim if have_own_names(usable) { have_own_names(result) }
  claim result == picked(usable, picks)
  claim result.size == search.count_picked(picks)
  claim every at in 0..usable.size {
    if picks[at] { result.has(usable[at]) }
  }

  claim every picture: Picture {
    result.count(each => each == picture) <= usable.count(each => each == picture)
  }

  var kept = List<Picture>()
  for at, picture in usable {
    // This keeps the proof about names short.
    invariant every each in kept {
      any earlier in 0..at { usable[earlier] == each }
    }

    if picks[at] { kept.push(picture) }
  }

  kept
}
