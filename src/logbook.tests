fn sent(day: DayNumber, storage: Amount, second: Int) -> Reading {
  Reading { day, storage, received: Moment.from_seconds(second) }
}

test "a correction wins wherever it stands in the mailbox" {
  (original, correction) = (sent(1, 100, 10), sent(1, 110, 20))
  expect settle([original, correction]) == [correction]
  expect settle([correction, original]) == [correction]
}

test "of two that were received together, the first stays" {
  expect settle([sent(1, 100, 10), sent(1, 110, 10)]) == [sent(1, 100, 10)]
}

test "days come out in order" {
  expect settle([sent(3, 1, 10), sent(-1, 2, 20), sent(2, 3, 30)]).map(r => r.day) == [-1, 2, 3]
  expect settle([]).is_empty()
}

test "each figure that was overruled is listed once" {
  readings = [sent(1, 110, 40), sent(1, 100, 20), sent(1, 100, 10), sent(1, 110, 30), sent(2, 5, 1)]
  expect conflicts(readings, settle(readings))
    == [Conflict { dropped: sent(1, 100, 10), kept: sent(1, 110, 40) }]
}

test "a correction of just the rainfall is listed too" {
  readings = [sent(1, 100, 10), Reading { ..sent(1, 100, 20), rain: :trace }]
  expect conflicts(readings, settle(readings))
    == [Conflict { dropped: readings[0], kept: readings[1] }]
}
