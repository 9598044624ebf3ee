// Who an album is shared with.
import ./spelling

pub type Audience = public | team

// Whether a cell of a list says that something is for the team only.
pub fn says_team(cell: Str) -> Bool { spelling.key(cell) is "team" | "team only" }
