// Settles which reading counts when several were sent for the same day.
import time { DayNumber }
import ./amount { Amount }
import ./reading { Rain, Reading }
import ./series { is_in_day_order }

// Whether no reading for the same day was received later than `readings[at]`, and none that comes
// before it in the mailbox was received at the same moment.
spec fn stands(readings: [Reading], at: Int) -> Bool {
  0 <= at < readings.size and every i, other in readings {
    if other.day == readings[at].day {
      other.received < readings[at].received
        or (other.received == readings[at].received and i >= at)
    }
  }
}

// Returns the reading that counts for each day. `readings` are in the mailbox's order.
pub fn settle(readings: [Reading]) -> List<Reading> {
  claim is_in_day_order(result)
  claim every reading in readings { result.any(kept => kept.day == reading.day) }
  claim every kept in result {
    any at in 0..readings.size { kept == readings[at] and stands(readings, at) }
  }

  // However the mailbox is sorted, a correction is never undone by older mail.
  claim every kept in result {
    every other in readings {
      if other.day == kept.day { other.received <= kept.received }
    }
  }

  standing = find_standing(readings)
  standing.keys().sorted().map(day => readings[standing[day]])
}

// Maps each day to the position of the reading that counts for it.
fn find_standing(readings: [Reading]) -> Map<DayNumber, Size> {
  claim every reading in readings { result.has(reading.day) }
  claim every day, at in result { stands(readings, at) and readings[at].day == day }

  var standing = Map<DayNumber, Size>()
  for at, reading in readings {
    invariant every done in readings[..at] { standing.has(done.day) }
    invariant every day, kept in standing {
      stands(readings[..at], kept) and readings[kept].day == day
    }

    if standing.get(reading.day) is some(kept) and reading.received <= readings[kept].received {
      continue
    }

    standing[reading.day] = at
  }

  standing
}

// A reading that doesn't count, beside the one that does and that it differs from.
pub data Conflict { dropped: Reading, kept: Reading }

spec fn says_the_same(a: Reading, b: Reading) -> Bool {
  a.day == b.day and a.storage == b.storage and a.rain == b.rain
}

spec fn is_conflict(listed: Conflict, readings: [Reading], settled: [Reading]) -> Bool {
  readings.has(listed.dropped)
    and settled.has(listed.kept)
    and listed.dropped.day == listed.kept.day
    and not says_the_same(listed.dropped, listed.kept)
}

spec fn has_no_repeats(found: [Conflict]) -> Bool {
  every j in 0..found.size {
    every i in 0..j { not says_the_same(found[i].dropped, found[j].dropped) }
  }
}

// Lists the readings that `settle` dropped, by day and then by receipt. It leaves out plain
// repeats, since a sheet for the month so far repeats every earlier day.
pub fn conflicts(readings: [Reading], settled: [Reading]) -> List<Conflict> {
  proved require every reading in readings { settled.any(kept => kept.day == reading.day) }
  claim every reading in readings {
    settled.any(kept => says_the_same(kept, reading))
      or result.any(listed => says_the_same(listed.dropped, reading))
  }

  claim every listed in result { is_conflict(listed, readings, settled) }
  claim has_no_repeats(result)

  by_day = Map.of(settled, kept => (kept.day, kept))

  // So a conflict is shown beside the reading that was kept for its own day.
  prove every day, kept in by_day { kept.day == day and settled.has(kept) }

  sorted = readings.sorted_by(reading => (reading.day, reading.received))
  prove every reading in sorted { readings.has(reading) }
  prove every reading in readings { sorted.has(reading) }
  var seen = Set.of(settled.map(kept => figures(kept))), found = List<Conflict>()
  for at, reading in sorted {
    invariant every kept in settled { seen.has(figures(kept)) }
    invariant every done in sorted[..at] { seen.has(figures(done)) }
    invariant every listed in found { seen.has(figures(listed.dropped)) }
    invariant every listed in found { is_conflict(listed, readings, settled) }
    invariant has_no_repeats(found)
    invariant every key in seen {
      settled.any(kept => figures(kept) == key)
        or found.any(listed => figures(listed.dropped) == key)
    }

    if seen.add(figures(reading)) {
      found.push(Conflict { dropped: reading, kept: by_day[reading.day] })
    }
  }

  found
}

fn figures(reading: Reading) -> (DayNumber, Amount, Rain?) {
  (reading.day, reading.storage, reading.rain)
}
