// Turns one reading a day into an unbroken record, by filling short gaps and marking long ones.
import time { DayNumber }
import ./amount { Amount, interpolate, is_between, is_on_line }
import ./reading { Reading }

const max_filled_days = 3

// A day that has a storage, or all the days of a gap that's too long to fill.
pub type Period =
  | measured(Reading)
  | interpolated(DayNumber, Amount)
  | gap(first: DayNumber, last: DayNumber)

pub fn Period.first_day(self) -> DayNumber {
  match self {
    :measured(reading) => reading.day
    :interpolated(day, _) | :gap(day, _) => day
  }
}

pub fn Period.last_day(self) -> DayNumber {
  match self {
    :measured(reading) => reading.day
    :interpolated(day, _) | :gap(_, day) => day
  }
}

pub fn Period.storage(self) -> Amount? {
  match self {
    :measured(reading) => reading.storage
    :interpolated(_, storage) => storage
    :gap(_, _) => none
  }
}

pub spec fn is_in_day_order(readings: [Reading]) -> Bool {
  every i in 1..readings.size { readings[i - 1].day < readings[i].day }
}

pub spec fn is_chronological(periods: [Period]) -> Bool {
  every j in 0..periods.size {
    every i in 0..j { periods[i].first_day() < periods[j].first_day() }
  }
}

// Each period begins on the day after the one before it ends.
pub spec fn is_unbroken(periods: [Period]) -> Bool {
  every i in 1..periods.size { periods[i].first_day() == periods[i - 1].last_day() + 1 }
}

// Whether the spec allows this period for days that are missing between two neighboring readings.
spec fn may_stand_between(period: Period, before: Reading, after: Reading) -> Bool {
  missing = after.day - before.day - 1
  match period {
    :measured(_) => false
    :gap(first, last) => missing > 3 and first == before.day + 1 and last == after.day - 1
    :interpolated(day, storage) => missing <= 3
      and before.day < day < after.day
      and is_between(storage, before.storage, after.storage)
      and is_on_line(storage, before.storage, after.storage, day - before.day, missing + 1)
  }
}

// Accounts for every day from the first reading to the last.
pub fn fill(readings: [Reading]) -> List<Period> {
  proved require is_in_day_order(readings)
  claim is_unbroken(result)
  claim is_chronological(result)
  claim every reading in readings { result.has(:measured(reading)) }
  claim every period in result {
    if period is :measured(reading) {
      readings.has(reading)
    } else {
      any i in 1..readings.size { may_stand_between(period, readings[i - 1], readings[i]) }
    }
  }

  var periods = List<Period>()
  for at, reading in readings {
    invariant if at == 0 {
      periods.is_empty()
    } else {
      periods.last() == :measured(readings[at - 1])
    }

    if at > 0 { periods.append(missing_between(readings[at - 1], reading)) }
    periods.push(:measured(reading))
  }

  periods
}

fn missing_between(before: Reading, after: Reading) -> List<Period> {
  require before.day < after.day
  claim every period in result { may_stand_between(period, before, after) }
  claim is_unbroken(result)
  claim result.is_empty() == (after.day == before.day + 1)
  claim if result.size > 0 {
    result[0].first_day() == before.day + 1 and result[result.size - 1].last_day() == after.day - 1
  }

  missing = after.day - before.day - 1
  if missing > max_filled_days { return [:gap(before.day + 1, after.day - 1)] }

  var periods = List<Period>()
  for step in 1..missing + 1 {
    storage = interpolate(before.storage, after.storage, step, missing + 1)
    periods.push(:interpolated(before.day + step, storage))
  }

  periods
}
