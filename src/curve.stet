// The seasonal rule curve, which gives a target and a lower band for every day of the year.
import time { Date }
import ./amount { Amount, interpolate, is_between }

// Every year is laid out as a leap year. So a point may be on 29 February, and a day of the year
// has the same target in all years.
const leap_year = 2000
const days_in_year = 366
const days_before_month = [0, 31, 60, 91, 121, 152, 182, 213, 244, 274, 305, 335]

pub data MonthDay { month: time.Month, day: time.Day }
  where @day <= time.days_in_month(leap_year, @month)

pub fn MonthDay.of(month: Int, day: Int) -> MonthDay? {
  MonthDay.of_date(try Date.of(leap_year, month, day))
}

pub fn MonthDay.of_date(date: Date) -> MonthDay { MonthDay { month: date.month, day: date.day } }

MonthDay is Shown {
  fn text(self) -> Text { "{@month.zero_pad(2)}-{@day.zero_pad(2)}" }
}

// Counts from 0 for 1 January.
fn MonthDay.position(self) -> Int { days_before_month[@month - 1] + @day - 1 }

pub data Band { target: Amount, lower: Amount }
pub data Point { on: MonthDay, band: Band }

pub type Curve { pub readonly points: List<Point> }
  where points.size > 0,
    every i in 1..points.size { points[i - 1].on.position() < points[i].on.position() }

pub type Error = no_points | repeated_day(MonthDay)

// The points may be in any order.
pub fn Curve.new(points: [Point]) -> Curve {
  claim if succeeds { is_permutation(result.points, points) }

  if points.is_empty() { fail Error.no_points }
  sorted = points.sorted_by(point => point.on.position())
  for i in 1..sorted.size {
    if sorted[i - 1].on.position() == sorted[i].on.position() {
      fail Error.repeated_day(sorted[i].on)
    }
  }

  Curve { points: sorted }
}

spec fn is_earlier(a: MonthDay, b: MonthDay) -> Bool {
  a.month < b.month or (a.month == b.month and a.day < b.day)
}

// Whether `points[i]` and the point after it are those on either side of `day`. The last point is
// followed by the first, in the next year.
spec fn surround(points: [Point], i: Int, day: MonthDay) -> Bool {
  0 <= i < points.size
    and if i == points.size - 1 {
      not is_earlier(day, points[i].on) or is_earlier(day, points[0].on)
    } else {
      not is_earlier(day, points[i].on) and is_earlier(day, points[i + 1].on)
    }
}

spec fn band_is_between(band: Band, a: Band, b: Band) -> Bool {
  is_between(band.target, a.target, b.target) and is_between(band.lower, a.lower, b.lower)
}

pub fn Curve.band_on(self, day: MonthDay) -> Band {
  claim any i in 0..@points.size {
    surround(@points, i, day)
      and band_is_between(
        result,
        @points[i].band,
        @points[if i == @points.size - 1 { 0 } else { i + 1 }].band,
      )
  }

  claim every point in @points {
    if point.on == day { result == point.band }
  }

  passed = @points.partition_point(point => point.on.position() <= day.position())
  at = if passed == 0 { @points.size - 1 } else { passed - 1 }
  before = @points[at]
  after = @points[if at == @points.size - 1 { 0 } else { at + 1 }]

  step = days_from(before.on, day)
  steps = if @points.size == 1 { days_in_year } else { days_from(before.on, after.on) }
  Band {
    target: interpolate(before.band.target, after.band.target, step, steps),
    lower: interpolate(before.band.lower, after.band.lower, step, steps),
  }
}

// Counts forward, into the next year if need be.
fn days_from(start: MonthDay, end: MonthDay) -> Int {
  days = end.position() - start.position()
  if days < 0 { days + days_in_year } else { days }
}
