// Reads the only cells whose mistakes are forgiven: taken, rating, pinned and guest. None of them
// says who is in a picture or what a family answered, so a typo in one mustn't hold up a family's
// no. Such a cell counts as blank, and its typo stops a fill only after the withdrawals.
//
// Any other mistake that keeps a list from being read fails at once, and so changes nothing.
import ./bursts
import ./pictures { Stars }
import ./problem { Problem }
import ./sheet { Row }

pub type Typos { pub readonly first: Problem? = none }

pub fn Typos.new() -> Typos { Typos {} }

// Only the bad time is lost, so a veto still finds the rest of its burst.
pub fn Typos.read_taken(edit self, row: Row) -> Moment? {
  text = row.cell("taken")
  if text.is_empty() { return none }
  if bursts.read_time(text) is some(taken) { return taken }
  @note(row.problem("taken must look like 2026-05-02 10:15:03, and not \"{text}\""))
  none
}

pub fn Typos.read_rating(edit self, row: Row) -> Stars {
  text = row.cell("rating")
  if text.is_empty() { return 0 }
  if text.to_int() is some(number) and Stars.of(number) is some(stars) { return stars }
  @note(row.problem("the rating must be a whole number from 0 to 5, and not \"{text}\""))
  0
}

pub fn Typos.read_pinned(edit self, row: Row) -> Bool { @read_flag(row, "pinned") }

pub fn Typos.read_guest(edit self, row: Row) -> Bool { @read_flag(row, "guest") }

fn Typos.read_flag(edit self, row: Row, column: Str) -> Bool {
  row.flag(column) catch typo {
    @note(typo)
    false
  }
}

fn Typos.note(edit self, take typo: Problem) {
  if @first is none { @first = typo }
}
