fn shot(game: Str, label: Str = "", second: Int? = none) -> Shot {
  Shot { game, label, taken: second.map(n => Moment.epoch() + 1s * n) }
}

test "a label makes a burst within its game" {
  shots = [shot("a", "x"), shot("b", "x"), shot("a"), shot("a"), shot("a", "x"), shot("a", "y")]
  expect number(shots) == [0, 1, 2, 3, 0, 5]
}

test "a burst lasts until a pause of over two seconds, however the list is ordered" {
  shots = [4, 7, 0, 2, 7].map(second => shot("a", second: second))
  expect number(shots) == [2, 1, 2, 2, 1]
}

test "times don't join two games, or override a label" {
  expect number([shot("a", second: 0), shot("b", second: 0), shot("a", "x", 0)]) == [0, 1, 2]
}

test "a time may be written as a camera or a person would" {
  text = each("1970-01-02 00:00:03", "1970:01:02 00:00:03", "1970-01-02T00:00:03.000")
  expect read_time(text) == Moment.epoch() + 24h + 3s
  expect read_time(each("2026-05-02", "2026-05-02 10:15", "5/2/2026 10:15:03", "T")) is none
}
