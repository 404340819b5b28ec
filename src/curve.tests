fn day(month: Int, day_of_month: Int) -> MonthDay {
  MonthDay.of(month, day_of_month) else panic("that's a day of the year")
}

fn point(month: Int, day_of_month: Int, target: Amount, lower: Amount = 0) -> Point {
  Point { on: day(month, day_of_month), band: Band { target, lower } }
}

test "29 February lies between its neighbors" {
  curve = Curve([point(2, 28, 100, 50), point(3, 1, 200, 70)])
  expect curve.band_on(day(2, 29)) == Band { target: 150, lower: 60 }
}

test "29 February may be a point" {
  curve = Curve([point(2, 27, 100), point(2, 29, 300), point(3, 2, 200)])
  expect curve.band_on(day(2, 28)).target == 200
  expect curve.band_on(day(3, 1)).target == 250
}

test "the curve runs on through the new year" {
  curve = Curve([point(12, 27, 100), point(6, 1, 900), point(1, 6, 200)])
  expect curve.band_on(day(12, 31)).target == 140
  expect curve.band_on(day(1, 1)).target == 150
}

test "one point makes a flat curve" (on: MonthDay) {
  expect Curve([point(7, 4, 100, 80)]).band_on(on) == Band { target: 100, lower: 80 }
}

test "positions agree with the calendar" {
  date = time.date(Moment.from_seconds(946_684_800 + each(0..366) * 86_400))
  expect MonthDay.of_date(date).position() == date.day_of_year() - 1
}

test "a curve needs a point, and only one on each day" {
  expect Curve([]) fails :no_points
  expect Curve([point(3, 1, 1), point(1, 1, 2), point(3, 1, 3)]) fails :repeated_day(MonthDay {
    month: 3,
    day: 1,
  })

  expect MonthDay.of(2, 30) is none
}

test "any curve has a band for every day" (first: Point, others: [Point], on: MonthDay) {
  var points = [first] + others
  points.sort_by(point => (point.on.month, point.on.day))
  points.dedup_by(point => point.on)

  targets = points.map(point => point.band.target)
  target = Curve(points).band_on(on).target
  expect targets.any(other => other <= target) and targets.any(other => other >= target)
}
