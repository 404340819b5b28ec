// What an operator reported for one day.
import time { DayNumber }
import ./amount { Amount }

// Rainfall is only shown, so it keeps the unit that it came in. That's "" if it had none.
pub type Rain = trace | depth(Amount, Text)

pub data Reading {
  day: DayNumber,
  storage: Amount,
  rain: Rain? = none,
  sender: Text = "",
  received: Moment = Moment.epoch(),
}
