// Turns one reading a day into an unbroken record, by filling short gaps and marking long ones.
import time { DayNumber }
import ./amount { Amount, interpolate, is_between, is_on_line }
import ./reading { Reading }

const max_filled_days = 3

pub type Entry =
  | measured(Reading)
  | interpolated(DayNumber, Amount)
  | gap(first: DayNumber, last: DayNumber)

pub fn Entry.first_day(self) -> DayNumber {
  match self {
    :measured(reading) => reading.day
    :interpolated(day, _) | :gap(day, _) => day
  }
}

pub fn Entry.last_day(self) -> DayNumber {
  match self {
    :measured(reading) => reading.day
    :interpolated(day, _) | :gap(_, day) => day
  }
}

pub fn Entry.storage(self) -> Amount? {
  match self {
    :measured(reading) => reading.storage
    :interpolated(_, storage) => storage
    :gap(_, _) => none
  }
}

pub spec fn is_in_day_order(readings: [Reading]) -> Bool {
  every i in 1..readings.size { readings[i - 1].day < readings[i].day }
}

pub spec fn is_chronological(entries: [Entry]) -> Bool {
  every j in 0..entries.size {
    every i in 0..j { entries[i].first_day() < entries[j].first_day() }
  }
}

// Each entry begins on the day after the one before it ends.
pub spec fn is_unbroken(entries: [Entry]) -> Bool {
  every i in 1..entries.size { entries[i].first_day() == entries[i - 1].last_day() + 1 }
}

// Whether the spec allows this entry for days that are missing between two neighboring readings.
spec fn may_stand_between(entry: Entry, before: Reading, after: Reading) -> Bool {
  missing = after.day - before.day - 1
  match entry {
    :measured(_) => false
    :gap(first, last) => missing > 3 and first == before.day + 1 and last == after.day - 1
    :interpolated(day, storage) => missing <= 3
      and before.day < day < after.day
      and is_between(storage, before.storage, after.storage)
      and is_on_line(storage, before.storage, after.storage, day - before.day, missing + 1)
  }
}

// Accounts for every day from the first reading to the last.
pub fn fill(readings: [Reading]) -> List<Entry> {
  proved require is_in_day_order(readings)
  claim is_unbroken(result)
  claim is_chronological(result)
  claim every reading in readings { result.has(:measured(reading)) }
  claim every entry in result {
    if entry is :measured(reading) {
      readings.has(reading)
    } else {
      any i in 1..readings.size { may_stand_between(entry, readings[i - 1], readings[i]) }
    }
  }

  var entries = List<Entry>()
  for at, reading in readings {
    invariant if at == 0 {
      entries.is_empty()
    } else {
      entries.last() == :measured(readings[at - 1])
    }

    if at > 0 { entries.append(missing_between(readings[at - 1], reading)) }
    entries.push(:measured(reading))
  }

  entries
}

fn missing_between(before: Reading, after: Reading) -> List<Entry> {
  require before.day < after.day
  claim every entry in result { may_stand_between(entry, before, after) }
  claim is_unbroken(result)
  claim result.is_empty() == (after.day == before.day + 1)
  claim if result.size > 0 {
    result[0].first_day() == before.day + 1 and result[result.size - 1].last_day() == after.day - 1
  }

  missing = after.day - before.day - 1
  if missing > max_filled_days { return [:gap(before.day + 1, after.day - 1)] }

  var entries = List<Entry>()
  for step in 1..missing + 1 {
    storage = interpolate(before.storage, after.storage, step, missing + 1)
    entries.push(:interpolated(before.day + step, storage))
  }

  entries
}
