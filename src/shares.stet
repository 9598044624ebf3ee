// What a fair share means, for claims. None of this is built into the program.
import ./permissions { Child }
import ./pictures { Picture, is_in }

pub spec fn count_in(pictures: [Picture], child: Child) -> Int {
  pictures.count(picture => is_in(child, picture))
}

pub spec fn share_of(size: Int, players: [Child]) -> Int { max(size / max(players.size, 1), 1) }

// A player lacks a share, though there's another picture of them to use.
pub spec fn is_anyone_short(
  chosen: [Picture],
  usable: [Picture],
  players: [Child],
  share: Int,
) -> Bool {
  any player in players {
    count_in(chosen, player) < min(share, count_in(usable, player))
  }
}

// Each picture is a pin, or shows a player who would lack a share without it.
pub spec fn are_all_needed(chosen: [Picture], players: [Child], share: Int) -> Bool {
  every picture in chosen {
    picture.is_pinned
      or any player in players { is_in(player, picture) and count_in(chosen, player) <= share }
  }
}

// The pins, and a place for each picture that a player needs besides.
pub spec fn places_for_all(pictures: [Picture], players: [Child], share: Int) -> Int {
  pins = pictures.filter(picture => picture.is_pinned)
  pins.size + players.sum(player => max(share - count_in(pins, player), 0))
}

pub proof fn shares_fit_without_pins(pictures: [Picture], players: [Child], size: Int) {
  claim if players.size <= size and not pictures.any(picture => picture.is_pinned) {
    places_for_all(pictures, players, share_of(size, players)) <= size
  }

  if not pictures.any(picture => picture.is_pinned) {
    share = share_of(size, players)
    pins = pictures.filter(picture => picture.is_pinned)
    sum_bounds(players, player => max(share - count_in(pins, player), 0), 0, share)
  }
}

// An album of needed pictures that leaves someone short is too small to have a place for all.
pub proof fn short_means_too_small(chosen: [Picture], players: [Child], share: Int) {
  require are_all_needed(chosen, players, share)
  require any player in players { count_in(chosen, player) < share }
  claim chosen.size < places_for_all(chosen, players, share)

  pins = chosen.filter(picture => picture.is_pinned)
  prove chosen.size == pins.size + chosen.count(picture => not picture.is_pinned)
  prove chosen.count(picture => not picture.is_pinned)
    == chosen.count(picture => is_held_by(picture, chosen, players, share))
  held_pictures(chosen, players, share)
  prove every player in players {
    places_held(chosen, player, share) <= max(share - count_in(pins, player), 0)
  } by {
    pins_and_others(chosen, player)
  }

  if players.find_where(player => count_in(chosen, player) < share) is some(at) {
    pins_and_others(chosen, players[at])
    sum_without(players, at, player => places_held(chosen, player, share))
    sum_without(players, at, player => max(share - count_in(pins, player), 0))
    sum_le(
      players.without(at),
      player => places_held(chosen, player, share),
      player => max(share - count_in(pins, player), 0),
    )
  }
}

spec fn holds(player: Child, picture: Picture, chosen: [Picture], share: Int) -> Bool {
  not picture.is_pinned and is_in(player, picture) and count_in(chosen, player) <= share
}

spec fn is_held_by(picture: Picture, chosen: [Picture], players: [Child], share: Int) -> Bool {
  any player in players { holds(player, picture, chosen, share) }
}

spec fn places_held(chosen: [Picture], player: Child, share: Int) -> Int {
  chosen.count(picture => holds(player, picture, chosen, share))
}

proof fn pins_and_others(chosen: [Picture], player: Child) {
  claim count_in(chosen, player)
    == count_in(chosen.filter(picture => picture.is_pinned), player)
      + chosen.count(picture => not picture.is_pinned and is_in(player, picture))
}

proof fn held_pictures(chosen: [Picture], players: [Child], share: Int) {
  claim chosen.count(picture => is_held_by(picture, chosen, players, share))
    <= players.sum(player => places_held(chosen, player, share))

  if players.last() is some(last) {
    rest = players[..players.size - 1]
    held_pictures(chosen, rest, share)
  }
}
