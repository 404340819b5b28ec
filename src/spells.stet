// Finds the spells that storage spent below the lower band.
import time { Date, DayNumber }
import ./amount { Amount }
import ./curve { Curve, MonthDay }
import ./series { Period, is_chronological }

// A run of days, which includes both ends.
pub data Spell { first: DayNumber, last: DayNumber }

spec fn is_under_lower_band(day: DayNumber, storage: Amount, curve: Curve) -> Bool {
  date = Date.from_day_number(day)
  storage < curve.band_on(MonthDay { month: date.month, day: date.day }).lower
}

// Storage that's exactly on the band isn't below it, and nothing is known about a gap.
pub fn is_low(period: Period, curve: Curve) -> Bool {
  claim result == match period {
    :measured(reading) => is_under_lower_band(reading.day, reading.storage, curve)
    :interpolated(day, storage) => is_under_lower_band(day, storage, curve)
    :gap(_, _) => false
  }

  // Whatever the date, there's no alarm if the storage reaches the band's highest point, and there
  // always is one if it's under the band's lowest.
  claim if period.storage() is some(level) {
    curve.points.any(point => (level < point.band.lower) == result)
  }

  storage = period.storage() else return false
  storage < curve.band_on(MonthDay.of_date(Date.from_day_number(period.first_day()))).lower
}

spec fn covers(spells: [Spell], day: Int) -> Bool {
  spells.any(spell => spell.first <= day <= spell.last)
}

// Whether the spells are in order, and a day parts each from the next, so that none could be
// longer.
spec fn are_apart(spells: [Spell]) -> Bool {
  spells.all(spell => spell.first <= spell.last)
    and every i in 1..spells.size { spells[i - 1].last + 1 < spells[i].first }
}

pub spec fn total_days(spells: [Spell]) -> Int { spells.sum(spell => spell.last - spell.first + 1) }

pub fn low_spells(periods: [Period], curve: Curve) -> List<Spell> {
  proved require is_chronological(periods)
  claim every period in periods {
    if is_low(period, curve) { covers(result, period.first_day()) }
  }

  claim every day: Int {
    if covers(result, day) {
      periods.any(period => period.first_day() == day and is_low(period, curve))
    }
  }

  claim are_apart(result)
  claim total_days(result) == periods.count(period => is_low(period, curve))

  runs(low_days(periods, curve))
}

spec fn is_rising(days: [DayNumber]) -> Bool {
  every i in 1..days.size { days[i - 1] < days[i] }
}

fn low_days(periods: [Period], curve: Curve) -> List<DayNumber> {
  proved require is_chronological(periods)
  claim is_rising(result)
  claim result.size == periods.count(period => is_low(period, curve))
  claim every period in periods {
    if is_low(period, curve) { result.has(period.first_day()) }
  }

  claim every day in result {
    periods.any(period => period.first_day() == day and is_low(period, curve))
  }

  low = periods.filter(period => is_low(period, curve))
  days = low.map(period => period.first_day())
  prove every i, day in days {
    periods.has(low[i]) and is_low(low[i], curve) and low[i].first_day() == day
  }

  days
}

fn runs(days: [DayNumber]) -> List<Spell> {
  proved require is_rising(days)
  claim every day: Int { covers(result, day) == days.any(each => each == day) }
  claim are_apart(result)
  claim total_days(result) == days.size

  var spells = List<Spell>()
  for at, day in days {
    invariant are_apart(spells) and total_days(spells) == at
    invariant if at == 0 { spells.is_empty() } else { spells.last()?.last == days[at - 1] }

    if spells.last() is some(spell) and spell.last + 1 == day {
      spells[spells.size - 1].last = day
    } else {
      spells.push(Spell { first: day, last: day })
    }
  }

  spells
}
