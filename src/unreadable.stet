// The failure that all the readers of people's text share.

// `reason` is worded for the report, and may quote what a sender wrote.
pub data Unreadable { reason: Text }

pub fn unreadable(reason: Str) -> Unreadable { Unreadable { reason } }
