// Settles which reading counts when several were sent for the same day.
import time { DayNumber }
import ./amount { Amount }
import ./reading { Rain, Reading }
import ./series { is_in_day_order }

// Whether no reading for the same day was received later than `readings[at]`, and none that comes
// before it in the mailbox was received at the same moment.
spec fn stands(readings: [Reading], at: Int) -> Bool {
  0 <= at < readings.size and every i, other in readings {
    if other.day == readings[at].day {
      other.received < readings[at].received
        or (other.received == readings[at].received and i >= at)
    }
  }
}

// Returns the reading that counts for each day. `readings` are in the mailbox's order.
pub fn settle(readings: [Reading]) -> List<Reading> {
  claim is_in_day_order(result)
  claim every reading in readings { result.any(kept => kept.day == reading.day) }
  claim every kept in result {
    any at in 0..readings.size { kept == readings[at] and stands(readings, at) }
  }

  // However the mailbox is sorted, a correction is never undone by older mail.
  claim every kept in result {
    every other in readings {
      if other.day == kept.day { other.received <= kept.received }
    }
  }

  standing = find_standing(readings)
  standing.keys().sorted().map(day => readings[standing[day]])
}

// Maps each day to the position of the reading that counts for it.
fn find_standing(readings: [Reading]) -> Map<DayNumber, Size> {
  claim every reading in readings { result.has(reading.day) }
  claim every day, at in result { stands(readings, at) and readings[at].day == day }

  var standing = Map<DayNumber, Size>()
  for at, reading in readings {
    invariant every done in readings[..at] { standing.has(done.day) }
    invariant every day, kept in standing {
      stands(readings[..at], kept) and readings[kept].day == day
    }

    if standing.get(reading.day) is some(kept) and reading.received <= readings[kept].received {
      continue
    }

    standing[reading.day] = at
  }

  standing
}

// A reading that doesn't count, beside the one that does.
pub data Duplicate { dropped: Reading, kept: Reading }

// Lists the readings that `settle` dropped, by day and then by receipt. It leaves out plain
// repeats, since a sheet for the month so far repeats every earlier day.
pub fn duplicates(readings: [Reading], settled: [Reading]) -> List<Duplicate> {
  by_day = Map.of(settled, kept => (kept.day, kept))
  var seen = Set<(DayNumber, Amount, Rain?)>(), found = List<Duplicate>()
  for kept in settled { seen.add((kept.day, kept.storage, kept.rain)) }
  for reading in readings.sorted_by(reading => (reading.day, reading.received)) {
    if seen.add((reading.day, reading.storage, reading.rain)) {
      found.push(Duplicate { dropped: reading, kept: by_day[reading.day] })
    }
  }

  found
}
