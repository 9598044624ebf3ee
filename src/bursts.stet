// Finds the shots that were taken in one burst, and so look alike.
import time

const longest_pause = 2s

pub data Shot { game: Text, label: Text, taken: Moment? }

// Gives each shot a number, which it shares with just the others in its burst. Within a game, a
// burst is the shots with one label, or else a run of unlabeled shots with no long pause in it.
pub fn number(shots: [Shot]) -> List<Int> {
  claim result.size == shots.size

  var bursts = List.filled_by(shots.size, at => Int(at))
  var labeled = Map<(Text, Text), Int>(), timed = List<(Text, Moment, Int)>()
  for at, shot in shots {
    if not shot.label.is_empty() {
      bursts[at] = labeled.get_or_insert((shot.game, shot.label), at)
    } else if shot.taken is some(taken) {
      timed.push((shot.game, taken, at))
    }
  }

  timed.sort()
  for next in 1..timed.size {
    (earlier_game, earlier_time, earlier) = timed[next - 1]
    (game, taken, at) = timed[next]
    if game == earlier_game and taken - earlier_time <= longest_pause {
      bursts[at] = bursts[earlier]
    }
  }

  bursts
}

// Reads "2026-05-02 10:15:03", or a camera's "2026:05:02 10:15:03". Only the gaps between times
// matter, so there's no time zone.
pub fn read_time(text: Str) -> Moment? {
  (date_text, time_text) = text.cut(if text.has('T') { 'T' } else { ' ' })
  clock = try time_text

  // Without seconds, a whole minute's shots would pass for one burst.
  if clock.count(":") != 2 { return none }
  date = try time.Date.parse(date_text.replace(":", "-"))
  date.at(try time.TimeOfDay.parse(clock))
}
