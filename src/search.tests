fn picked(candidates: [Candidate], player_count: Size, size: Size) -> List<Int> {
  picks = choose(candidates, player_count, size).picks
  List.filled_by(picks.size, at => Int(at)).filter(at => picks[at])
}

// Puts each picture in a burst of its own.
fn apart(candidates: [Candidate]) -> List<Candidate> {
  List.filled_by(candidates.size, at => Candidate { ..candidates[at], burst: at })
}

fn solo(player: Size, stars: Int, game: Size = 0, burst: Size = 0) -> Candidate {
  Candidate { players: [player], stars, game, burst }
}

test "a player with poor pictures gets as many as the star" {
  season =
    apart([solo(0, 5), solo(0, 5), solo(0, 5), solo(0, 5), solo(1, 1), solo(1, 0), solo(1, 2)])
  expect picked(season, 2, 4) == [0, 1, 4, 6]
}

test "picks are spread across games" {
  season = apart([solo(0, 5), solo(0, 5), solo(0, 5), solo(0, 4, game: 1), solo(0, 4, game: 2)])
  expect picked(season, 1, 3) == [0, 3, 4]
}

test "a burst gives its best shot, and a second only when nothing else is left" {
  season = [solo(0, 4), solo(0, 5), solo(0, 3), solo(0, 1, burst: 1)]
  expect picked(season, 1, 2) == [1, 3]
  expect picked(season, 1, 3) == [0, 1, 3]
}

test "pins count toward a player's share, and stay even if there's no room" {
  pin = Candidate { players: [0], is_pinned: true }
  season = apart([solo(0, 5), pin, pin, solo(1, 1), solo(1, 1)])
  expect picked(season, 2, 4) == [1, 2, 3, 4]
  expect picked(season, 2, 1) == [1, 2]
}

test "a first pick is swapped out if it keeps a player from appearing" {
  groups: List<List<Size>> = [[0, 1, 3, 4], [0, 1, 2], [3, 4, 5]]
  expect picked(apart(groups.map(players => Candidate { players })), 6, 2) == [1, 2]
}

// The best picture shows 0 and 1, and no single swap gets from there to the two that show everyone.
fn needing_two_swaps() -> List<Candidate> {
  apart([
    Candidate { players: [0, 1], stars: 5 },
    Candidate { players: [0, 2], stars: 1 },
    Candidate { players: [1, 3], stars: 1 },
    solo(2, 5),
  ])
}

test "several picks are replaced at once, if that makes room for a player" {
  expect choose(needing_two_swaps(), 4, 2)
    == Choice { picks: [false, true, true, false], gave_up: false }
}

test "a search that runs out of budget says so, and still fills the album" {
  expect choose(needing_two_swaps(), 4, 2, budget: 1)
    == Choice { picks: [true, false, false, true], gave_up: true }
}

test "an empty season, or one with no players, is no trouble" {
  expect picked([], each(0, 3), 5) == []
  expect picked(apart([Candidate { players: [] }, Candidate { players: [], stars: 1 }]), 0, 1)
    == [1]
}

type Few = Int where 0 <= it <= 5
type AlbumSize = Int where 1 <= it <= 14
data Drawn { shows: [Bool; 4], game: Few, burst: Few, stars: Few, pin: Few, was_picked: Bool }

fn season_of(drawn: [Drawn], pinned_from: Few = 5) -> List<Candidate> {
  everyone: List<Size> = [0, 1, 2, 3]
  drawn.map(each => Candidate {
    players: everyone.filter(player => each.shows[player]),
    game: each.game,
    burst: each.burst,
    stars: each.stars,
    is_pinned: each.pin >= pinned_from,
    was_picked: each.was_picked,
  })
}

fn count_of(player: Size, candidates: [Candidate]) -> Int {
  candidates.count(each => each.players.has(player))
}

test "without pins, everyone gets a share or all their pictures" (
  drawn: List<Drawn>,
  size: AlbumSize,
) {
  season = season_of(drawn).map(each => Candidate { ..each, is_pinned: false })
  album = picked(season, 4, size).map(at => season[at])
  for player in 0..4 {
    expect count_of(player, album) >= min(size / 4, count_of(player, season))
  }
}

test "a player goes short only if every other pick is needed" (
  drawn: List<Drawn>,
  size: AlbumSize,
) {
  season = season_of(drawn, pinned_from: each(5, 1))
  album = picked(season, 4, size).map(at => season[at])
  share = max(size / 4, 1)
  for player in 0..4 {
    if count_of(player, album) >= min(share, count_of(player, season)) { continue }
    expect album.all(
      pick => pick.is_pinned or pick.players.any(each => count_of(each, album) <= share)
    )
  }
}

test "a burst is repeated only for a share, or if no other is left" (
  drawn: List<Drawn>,
  size: AlbumSize,
) {
  // A drawn season seldom forces a repeat, so also add one where player 3 has a single burst.
  others = List.filled_by(15, at => solo(at % 3, 3, burst: 7 + at))
  season = season_of(drawn) + each([], others + List.filled(3, solo(3, 3, burst: 6)))
  album = picked(season, 4, size).map(at => season[at])
  if season.all(each => album.any(pick => pick.burst == each.burst)) { return }
  for pick in album {
    if pick.is_pinned or album.count(each => each.burst == pick.burst) == 1 { continue }
    expect pick.players.any(each => count_of(each, album) <= max(size / 4, 1))
  }
}

test "a revision keeps a poor picture, but gives one up for a player who is short" {
  kept = Candidate { players: [0], was_picked: true }
  expect picked(apart([solo(0, 5), kept, kept]), 1, 2) == [1, 2]
  expect picked(apart([solo(0, 5), kept, kept, solo(1, 0)]), 2, 2) == [2, 3]
}

test "a late yes is brought level with the others, beyond a bare share" {
  kept = List.filled(4, Candidate { players: [0], stars: 5, was_picked: true })
  pin = Candidate { players: [0, 1], is_pinned: true }
  season = apart([pin, pin, pin] + kept + List.filled(4, solo(1, 0)))
  expect picked(season, 2, 7).count(at => season[at].players.has(1)) == 5
}

fn after_picking(season: [Candidate], picks: [Bool]) -> List<Candidate> {
  List.filled_by(season.size, at => Candidate { ..season[at], was_picked: picks[at] })
}

test "a revision with nothing new changes nothing" (drawn: List<Drawn>, size: AlbumSize) {
  season = season_of(drawn)
  picks = choose(season, 4, size).picks
  expect choose(after_picking(season, picks), 4, size).picks == picks
}
