// What became of a file in the album that lacks permission.
pub data Withdrawal { name: Text, fate: Fate }

pub type Fate =
  | removed
  | kept_as(path: Text)  // It was edited, so it was moved to this path in the season's folder.
  | stuck(reason: Text)  // It couldn't be taken out.

pub fn Withdrawal.is_stuck(self) -> Bool { @fate is :stuck(_) }
