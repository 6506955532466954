// Which way a recovery takes a stopped run: `resume` goes onward, and `undo` goes back.
pub type Direction = onward | back
