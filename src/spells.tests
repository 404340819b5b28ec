import ./amount { Amount }
import ./curve { Band, Point }
import ./reading { Reading }
import ./series { fill }

// The lower band is 80 all year.
fn spells_of(storages: [(DayNumber, Amount)]) -> List<(DayNumber, DayNumber)> {
  flat = Curve([Point { on: MonthDay { month: 1, day: 1 }, band: Band { target: 100, lower: 80 } }])
  periods = fill(storages.map(((day, storage)) => Reading { day, storage }))
  low_spells(periods, flat).map(spell => (spell.first, spell.last))
}

expect spells_of([]).is_empty()

test "storage that's on the band isn't below it" {
  expect spells_of([(1, 80), (2, 79.999), (3, 80), (4, 0)]) == [(2, 2), (4, 4)]
}

test "interpolated days count" { expect spells_of([(1, 90), (5, 50), (6, 60)]) == [(3, 6)] }

test "a long gap isn't counted, and splits a spell" {
  expect spells_of([(1, 70), (6, 70), (7, 70)]) == [(1, 1), (6, 7)]
}
