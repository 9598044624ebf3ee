import random

fn options_of(groups: [List<Size>]) -> List<Option> {
  List.filled_by(groups.size, id => Option { id, players: groups[id] })
}

fn search(groups: [List<Size>], needs: [Int], room: Size, budget: Int = 1_000_000) -> Outcome {
  var left = budget
  find(options_of(groups), needs, room, edit left)
}

test "it backs out of a full picture that leads nowhere" {
  groups: List<List<Size>> = [[0, 1, 3, 4], [0, 1, 2], [3, 4, 5], [2], [5], [2], [5]]
  expect search(groups, [1; 6], 2) is :found(ids) and ids.sorted() == [1, 2]
  expect search(groups, [1; 6], 1) == :impossible
}

test "giving up isn't mistaken for there being no answer" {
  expect search([[0], [1]], [1, 1], 2, budget: each(0, 8)) == :gave_up
}

type Need = Int where 0 <= it <= 3

fn meets(groups: [List<Size>], needs: [Need]) -> Bool {
  List
    .filled_by(needs.size, player => Size(player))
    .all(player => groups.count(group => group.has(player)) >= needs[player])
}

test "it agrees with trying every subset" (seed: u64, needs: [Need; 5]) {
  var rng = random.new(seed)
  everyone: List<Size> = [0, 1, 2, 3, 4]
  groups = List.filled_by(9, _ => everyone.filter(_ => rng.below(5) < 2))
  ids = List.filled_by(groups.size, id => Size(id))

  var fewest = Int.max_value()
  for subset in 0..1 << groups.size {
    chosen = ids.filter(id => ((subset >> id) & 1) == 1).map(id => groups[id])
    if chosen.size < fewest and meets(chosen, needs) { fewest = chosen.size }
  }

  for room in 0..=groups.size {
    outcome = search(groups, needs.map(need => Int(need)), room)
    if room < fewest {
      expect outcome == :impossible
    } else {
      expect outcome is :found(found)
        and Set.of(found).size == found.size <= room
        and meets(found.map(id => groups[id]), needs)
    }
  }
}
