// Chooses an album's pictures. It takes the pins, adds the most helpful picture until the album is
// full, and then swaps pictures until no single swap would make it better.
import ./balance { Candidate, Cost, Tally }

type Pool = earlier_picks | all

// Returns whether each candidate is picked. A tie goes to the earlier one.
pub fn choose(candidates: [Candidate], player_count: Size, size: Size) -> List<Bool> {
  claim has_pins(candidates, result)
  claim count_picked(result)
    == max(min(size, candidates.size), candidates.count(each => each.is_pinned))

  var picks = candidates.map(each => each.is_pinned), tally = Tally(candidates, player_count, size)
  for candidate in candidates {
    if candidate.is_pinned { tally.add(candidate) }
  }

  // A revision starts from the old album, so that it changes only what it has a reason to.
  fill_up(candidates, edit picks, edit tally, size, :earlier_picks)
  fill_up(candidates, edit picks, edit tally, size, :all)
  while swap_each_pick(candidates, edit picks, edit tally) {}

  picks
}

pub spec fn count_picked(picks: [Bool]) -> Int { picks.count(is_picked => is_picked) }

pub spec fn has_pins(candidates: [Candidate], picks: [Bool]) -> Bool {
  picks.size == candidates.size and every at in 0..candidates.size {
    if candidates[at].is_pinned { picks[at] }
  }
}

// Adds the best pictures from the pool, until the album has this size or the pool runs out.
fn fill_up(
  candidates: [Candidate],
  edit picks: List<Bool>,
  edit tally: Tally,
  size: Size,
  pool: Pool,
) {
  proved require has_pins(candidates, picks)
  claim has_pins(candidates, picks)
  claim count_picked(old picks) <= count_picked(picks) <= max(size, count_picked(old picks))
  claim if pool == :all { count_picked(picks) >= min(size, picks.size) }

  var count = picks.count(is_picked => is_picked)
  while count < size {
    invariant count == count_picked(picks) and count_picked(old picks) <= count

    (best, _) = cheapest(candidates, picks, tally, pool) else return
    picks[best] = true
    tally.add(candidates[best])
    count += 1
  }
}

// Replaces each unpinned pick that another picture would improve on. Returns whether there was one.
fn swap_each_pick(candidates: [Candidate], edit picks: List<Bool>, edit tally: Tally) -> Bool {
  proved require has_pins(candidates, picks)
  claim has_pins(candidates, picks)
  claim count_picked(picks) == count_picked(old picks)

  var has_swapped = false
  for at, candidate in candidates {
    if candidate.is_pinned or not picks[at] { continue }
    tally.remove(candidate)
    if cheapest(candidates, picks, tally, :all) is some((best, cost))
        and cost < tally.cost_of_adding(candidate) {
      picks[at] = false
      picks[best] = true
      tally.add(candidates[best])
      has_swapped = true
    } else {
      tally.add(candidate)
    }
  }

  has_swapped
}

// Finds the best picture to add, of those in the pool that aren't picked.
fn cheapest(candidates: [Candidate], picks: [Bool], tally: Tally, pool: Pool) -> (Size, Cost)? {
  require picks.size == candidates.size
  claim if result is some((at, _)) { at < picks.size and not picks[at] }
  claim if result is none and pool == :all { not picks.has(false) }

  var best: (Size, Cost)? = none
  for at, candidate in candidates {
    if picks[at] or (pool == :earlier_picks and not candidate.was_picked) { continue }
    cost = tally.cost_of_adding(candidate)
    if best is some((_, lowest)) and lowest <= cost { continue }
    best = (at, cost)
  }

  best
}
