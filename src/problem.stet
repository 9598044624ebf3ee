// A reason to stop that the user can put right, worded for them.
pub data Problem { message: Text }
