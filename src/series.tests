fn on(day: DayNumber, storage: Amount) -> Reading { Reading { day, storage } }

test "three missing days are filled along a straight line" {
  expect fill([on(10, 100), on(14, 80)]) == [
    :measured(on(10, 100)),
    :interpolated(11, 95),
    :interpolated(12, 90),
    :interpolated(13, 85),
    :measured(on(14, 80)),
  ]
}

test "four missing days stay empty" {
  expect fill([on(10, 100), on(15, 80)])
    == [:measured(on(10, 100)), :gap(11, 14), :measured(on(15, 80))]
}

test "a gap of thousands of years is one period" {
  expect fill([on(-719_528, 1), on(2_932_896, 2)])[1] == :gap(-719_527, 2_932_895)
}

test "nothing is made up before the first reading or after the last" {
  expect fill([]).is_empty()
  expect fill([on(10, 100)]) == [:measured(on(10, 100))]
  expect fill([on(10, 100), on(11, 90)]).size == 2
}
