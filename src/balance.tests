fn of_players(players: [Size], burst: Size = 0, game: Size = 0, stars: Int = 3) -> Candidate {
  Candidate { players: copy players, burst, game, stars }
}

// Three players are owed two pictures each.
fn is_better(album: [Candidate], first: Candidate, second: Candidate) -> Bool {
  var tally = Tally(album + [first, second], 3, 6)
  for candidate in album { tally.add(candidate) }
  tally.cost_of_adding(first) < tally.cost_of_adding(second)
}

test "a share is the size divided among the players, and at least one" {
  expect [fair_share(60, 12), fair_share(59, 12), fair_share(5, 12), fair_share(5, 0)]
    == [5, 4, 1, 0]
}

test "a player who is missing comes before any number who are merely behind" {
  expect is_better([of_players([0, 1])], of_players([2], stars: 0), of_players([0, 1], burst: 1))
}

test "a share is worth a second shot from a burst, but stars and games aren't" {
  album = [of_players([0, 1]), of_players([0], burst: 1)]
  expect is_better(album, of_players([1]), of_players([0], burst: 2))
  expect is_better(album, of_players([1], burst: 2, stars: 0), of_players([1], game: 1, stars: 5))
}

test "beyond their shares, players and games are evened out" {
  team = [of_players([0, 1, 2]), of_players([0, 1, 2]), of_players([0])]
  expect is_better(team, of_players([1], burst: 1), of_players([0], burst: 1, stars: 4))
  expect is_better(team, of_players([1], burst: 1, game: 1), of_players([1], burst: 1, stars: 5))
  expect is_better(team, of_players([1], burst: 1, stars: 4), of_players([2], burst: 1))
  expect is_better(team, of_players([0], burst: 1, stars: 0), of_players([], burst: 1, stars: 5))
}

type Few = Int where 0 <= it <= 2
data Drawn { shows: [Bool; 3], game: Few, burst: Few, stars: Few }

// The totals that a Cost is the change in, worked out from nothing.
fn totals(album: [Candidate]) -> List<Int> {
  counts = [0, 1, 2].map(player => album.count(each => each.players.has(player)))
  extras = counts.map(count => max(count - 2, 0))
  games = [0, 1, 2].map(game => album.count(each => each.game == game))
  bursts = [0, 1, 2].map(burst => album.count(each => each.burst == burst))
  [
    counts.count(count => count == 0),
    counts.sum(count => max(2 - count, 0).pow(2)),
    bursts.sum(n => n * (n - 1) / 2),
    album.count(each => each.players.is_empty()),
    evenness_weight * extras.sum(n => (3 * n - extras.sum()).pow(2)) / 3
      + 3 * (games.sum(n => n * n) - album.sum(each => each.stars)),
  ]
}

test "a cost is the change in the album's totals, and removing undoes adding" (drawn: List<Drawn>) {
  album = drawn.map(each => {
    everyone: List<Size> = [0, 1, 2]
    of_players(everyone.filter(player => each.shows[player]), each.burst, each.game, each.stars)
  })

  var tally = Tally(album, 3, 6)
  for at, candidate in album {
    cost = tally.cost_of_adding(candidate)
    (before, after) = (totals(album[..at]), totals(album[..at + 1]))
    expect List.filled_by(5, i => after[i] - before[i]) == [
      cost.unseen_players,
      cost.squared_shortfalls,
      cost.burst_pairs,
      cost.without_players,
      cost.blend,
    ]
    tally.add(candidate)
  }

  for candidate in album { tally.remove(candidate) }
  expect tally == Tally(album, 3, 6)
}
