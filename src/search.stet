// Chooses an album's pictures. It takes the pins, adds the most helpful picture until the album is
// full, and then swaps pictures until no single swap would make it better. If that leaves a player
// short, it looks for other pictures that would make room for them, and starts again from those.
import ./balance { Candidate, Cost, Tally }
import ./cover { Option, Outcome }

type Pool = earlier_picks | all

// It's a count and not a time, so that the same lists always give the same picks.
const default_budget = 5_000_000

pub data Choice {
  picks: List<Bool>,  // whether each candidate is picked
  gave_up: Bool,      // there were too many ways to make room for a player to try them all
}

// A tie goes to the earlier candidate.
pub fn choose(
  candidates: [Candidate],
  player_count: Size,
  size: Size,
  budget: Int = default_budget,
) -> Choice {
  claim has_pins(candidates, result.picks)
  claim count_picked(result.picks)
    == max(min(size, candidates.size), candidates.count(each => each.is_pinned))

  claim wastes_no_place(
    candidates,
    result.picks,
    player_count,
    balance.fair_share(size, player_count),
  )

  // Each round leaves the players less short than the last, so this ends.
  var picks = build_on([], candidates, player_count, size)
  loop {
    match make_room(candidates, picks, player_count, size, budget) {
      :found(start) => picks = build_on(start, candidates, player_count, size)
      :impossible => return Choice { picks, gave_up: false }
      :gave_up => return Choice { picks, gave_up: true }
    }
  }
}

// Makes an album from the pins and the candidates at `start`, which a swap may then replace.
fn build_on(start: [Size], candidates: [Candidate], player_count: Size, size: Size) -> List<Bool> {
  proved require start.size <= max(size - candidates.count(each => each.is_pinned), 0)
  claim has_pins(candidates, result)
  claim count_picked(result)
    == max(min(size, candidates.size), candidates.count(each => each.is_pinned))

  claim wastes_no_place(candidates, result, player_count, balance.fair_share(size, player_count))

  var picks = candidates.map(each => each.is_pinned), tally = Tally(candidates, player_count, size)
  spec pins = candidates.count(each => each.is_pinned)
  for done, at in start {
    invariant has_pins(candidates, picks) and pins <= count_picked(picks) <= pins + done

    picks[at] = true
  }

  for at, candidate in candidates {
    invariant tally.share == balance.fair_share(size, player_count)
      and tally.by_player.size == player_count
    invariant is_tally_of(tally, candidates[..at], picks[..at])

    if picks[at] { tally.add(candidate) }
  }

  // A revision starts from the old album, so that it changes only what it has a reason to.
  fill_up(candidates, edit picks, edit tally, size, :earlier_picks)
  fill_up(candidates, edit picks, edit tally, size, :all)
  while swap_each_pick(candidates, edit picks, edit tally) {}

  picks
}

// Looks for pictures that, with the pins, give a player who is short one more than `picks` does,
// and take nothing from anyone's share.
fn make_room(
  candidates: [Candidate],
  picks: [Bool],
  player_count: Size,
  size: Size,
  budget: Int,
) -> Outcome {
  claim if result is :found(start) {
    start.size <= max(size - candidates.count(each => each.is_pinned), 0)
  }

  share = balance.fair_share(size, player_count)
  shown = count_players(candidates, player_count, at => picks[at])
  pinned = count_players(candidates, player_count, at => candidates[at].is_pinned)
  usable = count_players(candidates, player_count, _ => true)
  everyone = List.filled_by(player_count, player => Size(player))
  short = everyone.filter(player => shown[player] < min(share, usable[player]))
  if short.is_empty() { return :impossible }

  // The present picks come first, so that as many as possible stay.
  options = List
    .filled_by(candidates.size, id => Option { id, players: candidates[id].players })
    .filter(option => not candidates[option.id].is_pinned)
    .sorted_by(option => not picks[option.id])
  room = max(size - candidates.count(each => each.is_pinned), 0)

  var outcome = Outcome.impossible
  for player in short.sorted_by(each => shown[each]) {
    var needs = everyone.map(each => min(shown[each], share) - pinned[each])
    needs[player] += 1
    var allowance = budget / short.size
    match cover.find(options, needs, room, edit allowance) {
      :found(start) => return :found(start)
      :gave_up => outcome = :gave_up
      :impossible => {}
    }
  }

  outcome
}

// Counts each player's appearances in some of the candidates, which are named by position.
fn count_players(
  candidates: [Candidate],
  player_count: Size,
  is_counted: fn(Size) -> Bool,
) -> List<Int> {
  var counts = List.filled(player_count, 0)
  for at, candidate in candidates {
    if not is_counted(at) { continue }
    for player in candidate.players { counts[player] += 1 }
  }

  counts
}

pub spec fn count_picked(picks: [Bool]) -> Int { picks.count(is_picked => is_picked) }

pub spec fn has_pins(candidates: [Candidate], picks: [Bool]) -> Bool {
  picks.size == candidates.size and every at in 0..candidates.size {
    if candidates[at].is_pinned { picks[at] }
  }
}

pub spec fn appearances(candidates: [Candidate], picks: [Bool], player: Int) -> Int {
  range_list(0, min(candidates.size, picks.size))
    .count(at => picks[at] and candidates[at].players.any(each => each == player))
}

// If an unused picture shows a player who is short, each pick is a pin or part of someone's share.
pub spec fn wastes_no_place(
  candidates: [Candidate],
  picks: [Bool],
  player_count: Size,
  share: Int,
) -> Bool {
  picks.size == candidates.size and every at in 0..picks.size {
    if picks[at]
        and not candidates[at].is_pinned
        and is_any_wanted(candidates, picks, player_count, share) {
      shows_any_below(share + 1, candidates[at], candidates, picks, player_count)
    }
  }
}

pub spec fn is_any_wanted(
  candidates: [Candidate],
  picks: [Bool],
  player_count: Size,
  share: Int,
) -> Bool {
  any at in 0..min(candidates.size, picks.size) {
    not picks[at] and shows_any_below(share, candidates[at], candidates, picks, player_count)
  }
}

pub spec fn shows_any_below(
  limit: Int,
  candidate: Candidate,
  candidates: [Candidate],
  picks: [Bool],
  player_count: Size,
) -> Bool {
  any player in candidate.players {
    player < player_count and appearances(candidates, picks, player) < limit
  }
}

spec fn is_tally_of(tally: Tally, candidates: [Candidate], picks: [Bool]) -> Bool {
  every player in 0..tally.by_player.size {
    tally.by_player[player] == appearances(candidates, picks, player)
  }
}

proof fn one_pick_changes(candidates: [Candidate], picks: [Bool], at: Size, is_picked: Bool) {
  require at < picks.size, picks.size == candidates.size
  claim every player: Size {
    appearances(candidates, picks.with_item_at(at, is_picked), player)
      == appearances(candidates, picks, player)
        + if candidates[at].players.has(player) { Int(is_picked) - Int(picks[at]) } else { 0 }
  }
}

// Adds the best pictures from the pool, until the album has this size or the pool runs out.
fn fill_up(
  candidates: [Candidate],
  edit picks: List<Bool>,
  edit tally: Tally,
  size: Size,
  pool: Pool,
) {
  proved require has_pins(candidates, picks), is_tally_of(tally, candidates, picks)
  claim has_pins(candidates, picks) and is_tally_of(tally, candidates, picks)
  claim tally.share == (old tally).share and tally.by_player.size == (old tally).by_player.size
  claim count_picked(old picks) <= count_picked(picks) <= max(size, count_picked(old picks))
  claim if pool == :all { count_picked(picks) >= min(size, picks.size) }

  var count = picks.count(is_picked => is_picked)
  while count < size {
    invariant count == count_picked(picks) and count_picked(old picks) <= count

    (best, _) = cheapest(candidates, picks, tally, pool) else return
    proof one_pick_changes(candidates, picks, best, true)
    picks[best] = true
    tally.add(candidates[best])
    count += 1
  }
}

// Replaces each unpinned pick that another picture would improve on. Returns whether there was one.
fn swap_each_pick(candidates: [Candidate], edit picks: List<Bool>, edit tally: Tally) -> Bool {
  proved require has_pins(candidates, picks), is_tally_of(tally, candidates, picks)
  claim has_pins(candidates, picks) and is_tally_of(tally, candidates, picks)
  claim tally.share == (old tally).share and tally.by_player.size == (old tally).by_player.size
  claim count_picked(picks) == count_picked(old picks)
  claim result or wastes_no_place(candidates, picks, tally.by_player.size, tally.share)

  var has_swapped = false
  for at, candidate in candidates {
    invariant has_pins(candidates, picks) and is_tally_of(tally, candidates, picks)
    invariant has_swapped or every done in 0..at {
      if picks[done]
          and not candidates[done].is_pinned
          and is_any_wanted(candidates, picks, tally.by_player.size, tally.share) {
        shows_any_below(tally.share + 1, candidates[done], candidates, picks, tally.by_player.size)
      }
    }

    if candidate.is_pinned or not picks[at] { continue }
    tally.remove(candidate)
    if cheapest(candidates, picks, tally, :all) is some((best, cost))
        and cost < tally.cost_of_adding(candidate) {
      proof one_pick_changes(candidates, picks, at, false)
      picks[at] = false
      proof one_pick_changes(candidates, picks, best, true)
      picks[best] = true
      tally.add(candidates[best])
      has_swapped = true
    } else {
      tally.add(candidate)
    }
  }

  has_swapped
}

// Finds the best picture to add, of those in the pool that aren't picked.
fn cheapest(candidates: [Candidate], picks: [Bool], tally: Tally, pool: Pool) -> (Size, Cost)? {
  require picks.size == candidates.size
  claim if result is some((at, _)) { at < picks.size and not picks[at] }
  claim if result is none and pool == :all { not picks.has(false) }
  claim if result is some((_, cost)) { cost.is_consistent() }
  claim every at in 0..picks.size {
    if pool == :all and not picks[at] and tally.is_short_of_any(candidates[at]) {
      result is some((_, cost)) and cost.helps_a_share()
    }
  }

  var best: (Size, Cost)? = none
  for at, candidate in candidates {
    if picks[at] or (pool == :earlier_picks and not candidate.was_picked) { continue }
    cost = tally.cost_of_adding(candidate)
    if best is some((_, lowest)) and lowest <= cost { continue }
    best = (at, cost)
  }

  best
}
