// Finds the spells that storage spent below the lower band.
import time { Date, DayNumber }
import ./curve { Curve, MonthDay }
import ./series { Entry }

// A run of days, which includes both ends.
pub data Spell { first: DayNumber, last: DayNumber }

// Storage that's exactly on the band isn't below it, and nothing is known about a gap.
pub fn is_low(entry: Entry, curve: Curve) -> Bool {
  storage = entry.storage() else return false
  storage < curve.band_on(MonthDay.of_date(Date.from_day_number(entry.first_day()))).lower
}

spec fn covers(spells: [Spell], day: Int) -> Bool {
  spells.any(spell => spell.first <= day <= spell.last)
}

pub fn low_spells(entries: [Entry], curve: Curve) -> List<Spell> {
  claim every entry in entries {
    if is_low(entry, curve) { covers(result, entry.first_day()) }
  }

  claim every day: Int {
    if covers(result, day) {
      entries.any(entry => entry.first_day() == day and is_low(entry, curve))
    }
  }

  runs(entries.filter(entry => is_low(entry, curve)).map(entry => entry.first_day()))
}

fn runs(days: [DayNumber]) -> List<Spell> {
  claim every day: Int { covers(result, day) == days.any(each => each == day) }

  var spells = List<Spell>()
  for day in days {
    invariant every spell in spells { spell.first <= spell.last }

    if spells.last() is some(spell) and spell.last + 1 == day {
      spells[spells.size - 1].last = day
    } else {
      spells.push(Spell { first: day, last: day })
    }
  }

  spells
}
