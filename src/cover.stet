// Looks through every combination for a few pictures that give each player what they need. That can
// take exponential time, so it works to a budget.

// A picture that may be used. It lists no player twice.
pub data Option { id: Size, players: List<Size> }

pub type Outcome = found(ids: List<Size>) | impossible | gave_up

// Finds at most `room` options in which each player appears at least `needs[player]` times, with a
// preference for the earlier ones. `budget` is about the number of options that it may look at.
pub fn find(options: [Option], needs: [Int], room: Size, edit budget: Int) -> Outcome {
  claim if result is :found(ids) { ids.size <= room }

  if needs.all(need => need <= 0) { return :found([]) }
  if room == 0 { return :impossible }

  budget -= options.size
  var left = useful(options, needs)
  loop {
    budget -= left.size + needs.size
    if budget < 0 { return :gave_up }
    at = next_to_try(left, needs, room) else return :impossible
    tried = left.remove(at)

    var still_needed = copy needs
    for player in tried.players { still_needed[player] -= 1 }
    match find(left, still_needed, room - 1, edit budget) {
      :found(ids) => return :found(ids + [tried.id])
      :gave_up => return :gave_up

      // An option with just some of the same players could do no better.
      :impossible => left.retain(each => not each.players.all(player => tried.players.has(player)))
    }
  }
}

// Leaves out the players who need nothing, and more pictures of one group than any of them needs.
fn useful(options: [Option], needs: [Int]) -> List<Option> {
  var kept = List<Option>(), seen = Map<List<Size>, Int>()
  for option in options {
    players = option.players.filter(player => needs[player] > 0)
    most = players.map(player => needs[player]).max() else continue
    edit count = seen.get_or_insert(players, 0)
    count += 1
    if count <= most { kept.push(Option { id: option.id, players }) }
  }

  kept
}

// One place in the album, in units that divide evenly among up to 16 players.
const place = 720_720

// Returns the fullest picture of the player with the fewest to spare, or none if it's hopeless.
fn next_to_try(options: [Option], needs: [Int], room: Size) -> Size? {
  var supply = List.filled(needs.size, 0), fullest = List.filled(needs.size, (0, Size(0)))
  for at, option in options {
    for player in option.players {
      supply[player] += 1
      if option.players.size > fullest[player].0 { fullest[player] = (option.players.size, at) }
    }
  }

  var least_room: i128 = 0, scarcest: (Int, Size)? = none
  for player, need in needs {
    if need <= 0 { continue }
    if need > min(room, supply[player]) { return none }

    // At best, each appearance shares its place with the rest of the player's fullest picture.
    (sharers, at) = fullest[player]
    least_room += i128(need) * (place / sharers)
    spare = supply[player] - need
    if scarcest is some((fewest, _)) and fewest <= spare { continue }
    scarcest = (spare, at)
  }

  if least_room > i128(room) * place { none } else { scarcest?.1 }
}
