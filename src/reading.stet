// What an operator reported for one day, or the hydrologist entered.
import time { DayNumber }
import ./amount { Amount }

// Rainfall is only shown, so it keeps the unit that it came in. That's "" if it had none.
pub type Rain = trace | depth(Amount, Text)

pub type Source = typed | sheet | entered

// One that was entered has no use for `sender` or `received`.
pub data Reading {
  day: DayNumber,
  storage: Amount,
  rain: Rain? = none,
  sender: Text = "",
  received: Moment = Moment.epoch(),
  source: Source = :typed,
}

// Whether the reading wasn't typed, or its day ended less than 300 days before it was received.
pub spec fn is_believable(reading: Reading) -> Bool {
  reading.source != :typed or reading.received.ms() < (reading.day + 1 + 300) * 86_400_000
}

// An older day is likelier to have a wrong year, as when "March 2 2000" is meant as 8 pm.
pub const max_typed_age_days = 300

pub fn Reading.is_too_old(self) -> Bool {
  claim result == not is_believable(self)

  day_received = @received.ms().floor_div(24h.ms())
  @source == :typed and day_received - @day > max_typed_age_days
}
