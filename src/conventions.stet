// What the curve and the options settle about how the mail and the edits are read.
import ./amount { Amount }
import ./dates

// `unit` and `highest_target` are the curve's.
pub data Conventions { unit: Text, highest_target: Amount, date_order: dates.Order? = none }
