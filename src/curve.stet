// The seasonal rule curve, which gives a target and a lower band for every day of the year.
import time { Date }
import ./amount { Amount, interpolate, is_between, is_on_line }

// Every year is laid out as a leap year. So a point may be on 29 February, and a day of the year
// has the same target in all years.
const leap_year = 2000
const days_in_year = 366
const days_before_month = [0, 31, 60, 91, 121, 152, 182, 213, 244, 274, 305, 335]

pub data MonthDay { month: time.Month, day: time.Day }
  where @day <= time.days_in_month(leap_year, @month)

pub fn MonthDay.of(month: Int, day: Int) -> MonthDay? {
  MonthDay.of_date(try Date.of(leap_year, month, day))
}

pub fn MonthDay.of_date(date: Date) -> MonthDay { MonthDay { month: date.month, day: date.day } }

MonthDay is Shown {
  fn text(self) -> Text { "{@month.zero_pad(2)}-{@day.zero_pad(2)}" }
}

// Counts from 0 for 1 January.
fn MonthDay.position(self) -> Int {
  claim result == day_of_leap_year(self) - 1

  days_before_month[@month - 1] + @day - 1
}

pub data Band { target: Amount, lower: Amount }
pub data Point { on: MonthDay, band: Band }

pub type Curve { pub readonly points: List<Point> }
  where points.size > 0,
    every i in 1..points.size { points[i - 1].on.position() < points[i].on.position() }

pub type Error = no_points | repeated_day(MonthDay)

spec fn repeats_a_day(points: [Point]) -> Bool {
  any j in 0..points.size {
    any i in 0..j { points[i].on == points[j].on }
  }
}

// The points may be in any order.
pub fn Curve.new(points: [Point]) -> Curve {
  claim if succeeds { is_permutation(result.points, points) }
  claim fails == (points.is_empty() or repeats_a_day(points))

  if points.is_empty() { fail Error.no_points }
  sorted = points.sorted_by(point => point.on.position())
  for i in 1..sorted.size {
    if sorted[i - 1].on.position() == sorted[i].on.position() {
      fail Error.repeated_day(sorted[i].on)
    }
  }

  Curve { points: sorted }
}

pub fn Curve.highest_target(self) -> Amount {
  @points.map(point => point.band.target).max() else panic("a curve has a point")
}

spec fn is_earlier(a: MonthDay, b: MonthDay) -> Bool {
  a.month < b.month or (a.month == b.month and a.day < b.day)
}

// Whether `points[i]` and the point after it are those on either side of `day`. The last point is
// followed by the first, in the next year.
spec fn surround(points: [Point], i: Int, day: MonthDay) -> Bool {
  0 <= i < points.size
    and if i == points.size - 1 {
      not is_earlier(day, points[i].on) or is_earlier(day, points[0].on)
    } else {
      not is_earlier(day, points[i].on) and is_earlier(day, points[i + 1].on)
    }
}

spec fn band_is_between(band: Band, a: Band, b: Band) -> Bool {
  is_between(band.target, a.target, b.target) and is_between(band.lower, a.lower, b.lower)
}

// Counts by the calendar's months, so that a slip in `days_before_month` would show.
spec fn day_of_leap_year(day: MonthDay) -> Int {
  opaque
  range_list(1, 13)
      .sum(month => if month < day.month { time.days_in_month(2000, month) } else { 0 })
    + day.day
}

spec fn days_until(start: MonthDay, end: MonthDay) -> Int {
  day_of_leap_year(end) - day_of_leap_year(start) + if is_earlier(end, start) { 366 } else { 0 }
}

// Whether `band` is on the straight lines from `a` to `b`. A lone point is a year from itself.
spec fn band_is_on_line(band: Band, day: MonthDay, a: Point, b: Point) -> Bool {
  (step, steps) = (days_until(a.on, day), if a.on == b.on { 366 } else { days_until(a.on, b.on) })
  is_on_line(band.target, a.band.target, b.band.target, step, steps)
    and is_on_line(band.lower, a.band.lower, b.band.lower, step, steps)
}

pub fn Curve.band_on(self, day: MonthDay) -> Band {
  claim any i in 0..@points.size {
    surround(@points, i, day)
      and band_is_between(
        result,
        @points[i].band,
        @points[if i == @points.size - 1 { 0 } else { i + 1 }].band,
      )
  }

  claim every i, point in @points {
    if surround(@points, i, day) {
      band_is_on_line(result, day, point, @points[if i == @points.size - 1 { 0 } else { i + 1 }])
    }
  }

  claim every point in @points {
    if point.on == day { result == point.band }
  }

  at = @last_point_by(day)
  band_between(@points[at], @points[if at == @points.size - 1 { 0 } else { at + 1 }], day)
}

// Finds the last point that isn't after `day`, which may be in the year before.
fn Curve.last_point_by(self, day: MonthDay) -> Size {
  claim surround(@points, result, day)
  claim every i in 0..@points.size {
    if surround(@points, i, day) or @points[i].on == day { i == result }
  }

  prove every i in 0..@points.size {
    is_earlier(day, @points[i].on) == (day.position() < @points[i].on.position())
  }

  passed = @points.partition_point(point => point.on.position() <= day.position())
  if passed == 0 { @points.size - 1 } else { passed - 1 }
}

fn band_between(before: Point, after: Point, day: MonthDay) -> Band {
  claim band_is_between(result, before.band, after.band)
  claim band_is_on_line(result, day, before, after)
  claim if day == before.on { result == before.band }

  step = days_from(before.on, day)
  steps = if before.on == after.on { days_in_year } else { days_from(before.on, after.on) }
  Band {
    target: interpolate(before.band.target, after.band.target, step, steps),
    lower: interpolate(before.band.lower, after.band.lower, step, steps),
  }
}

// Counts forward, into the next year if need be.
fn days_from(start: MonthDay, end: MonthDay) -> Int {
  claim result == days_until(start, end)
  claim (result == 0) == (start == end)

  days = end.position() - start.position()
  if days < 0 { days + days_in_year } else { days }
}
