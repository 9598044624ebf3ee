// Says how much one more picture would help or hurt an album.

// A picture that may go in the album. Its players, game and burst are numbered from 0.
pub data Candidate {
  players: List<Size>,
  game: Size = 0,
  burst: Size = 0,
  stars: Int = 0,
  is_pinned: Bool = false,
  was_picked: Bool = false,  // it's in the album that is being revised
} where every player in players { players.count(each => each == player) == 1 }

// More than any rating, so that a revision never replaces a picture just for a better one.
const stars_for_staying = 6

// Closing a gap of two pictures between players is worth twice this many stars. That has to beat
// staying and the best rating together, or a late yes would get a bare share and no more.
const evenness_weight = 6

// What adding a picture would change. Lower is better, and each field outranks all those after it.
//
// Each is the exact change in a total over the whole album, such as a sum of squares. The search
// relies on that to end, since a swap for a cheaper picture then always makes a better album.
pub data Cost {
  unseen_players: Int,
  squared_shortfalls: Int,  // squared, so that whoever is furthest behind comes first
  burst_pairs: Int,
  without_players: Int,
  blend: Int,  // uneven players and uneven games, weighed against stars
}

pub Cost is Ordered

pub spec fn Cost.helps_a_share(self) -> Bool { @squared_shortfalls < 0 }

// Only a picture that helps a share can show a player for the first time, so it outranks any other.
pub spec fn Cost.is_consistent(self) -> Bool {
  @unseen_players <= 0 and @squared_shortfalls <= 0 and (@unseen_players == 0 or @helps_a_share())
}

// The number of pictures that each player is owed. It's rounded down so that everyone's fits.
pub fn fair_share(album_size: Int, player_count: Size) -> Int {
  claim if player_count > album_size > 0 { result == 1 }
  claim if album_size >= player_count > 0 {
    result * player_count <= album_size < (result + 1) * player_count
  }

  if player_count == 0 { 0 } else { max(album_size / player_count, 1) }
}

// What the album holds so far.
pub type Tally {
  pub readonly share: Int,
  pub readonly by_player: List<Int>,
  by_game: List<Int>,
  by_burst: List<Int>,
  extras: Int = 0,  // all players' appearances beyond their share
}
  claim @share >= 1 or @by_player.is_empty()

pub spec fn Tally.is_short_of_any(self, candidate: Candidate) -> Bool {
  any player in candidate.players { player < @by_player.size and @by_player[player] < @share }
}

pub spec fn Tally.differs_by(self, before: Tally, candidate: Candidate, step: Int) -> Bool {
  @share == before.share
    and @by_player.size == before.by_player.size
    and every player in 0..@by_player.size {
      @by_player[player]
        == before.by_player[player] + if candidate.players.has(player) { step } else { 0 }
    }
}

pub fn Tally.new(candidates: [Candidate], player_count: Size, album_size: Size) -> Tally {
  Tally {
    share: fair_share(album_size, player_count),
    by_player: List.filled(player_count, 0),
    by_game: List.filled(candidates.map(each => each.game + 1).max() else 0, 0),
    by_burst: List.filled(candidates.map(each => each.burst + 1).max() else 0, 0),
  }
}

pub fn Tally.add(edit self, candidate: Candidate) {
  claim @differs_by(old self, candidate, 1)

  for player in candidate.players {
    if @by_player[player] >= @share { @extras += 1 }
    @by_player[player] += 1
  }

  @by_game[candidate.game] += 1
  @by_burst[candidate.burst] += 1
}

pub fn Tally.remove(edit self, candidate: Candidate) {
  claim @differs_by(old self, candidate, -1)

  for player in candidate.players {
    @by_player[player] -= 1
    if @by_player[player] >= @share { @extras -= 1 }
  }

  @by_game[candidate.game] -= 1
  @by_burst[candidate.burst] -= 1
}

pub fn Tally.cost_of_adding(self, candidate: Candidate) -> Cost {
  claim result.is_consistent() and result.helps_a_share() == @is_short_of_any(candidate)

  var unseen_players = 0, squared_shortfalls = 0, squared_extras = 0, extras = 0
  for player in candidate.players {
    count = @by_player[player]
    if count == 0 { unseen_players -= 1 }
    if count < @share {
      squared_shortfalls += square_growth(@share - count, -1)
    } else {
      squared_extras += square_growth(count - @share, 1)
      extras += 1
    }
  }

  // Unevenness is the squared distance of each player's extras from their mean, so a team picture
  // adds none. The blend is multiplied by the number of players, to keep that mean whole.
  scale = max(@by_player.size, 1)
  uneven_players = scale * squared_extras - square_growth(@extras, extras)
  uneven_games = square_growth(@by_game[candidate.game], 1)
  merit = candidate.stars + if candidate.was_picked { stars_for_staying } else { 0 }
  Cost {
    unseen_players,
    squared_shortfalls,
    burst_pairs: @by_burst[candidate.burst],
    without_players: Int(candidate.players.is_empty()),
    blend: evenness_weight * uneven_players + scale * (uneven_games - merit),
  }
}

fn square_growth(n: Int, step: Int) -> Int { step * (2 * n + step) }
