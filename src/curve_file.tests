import ./amount { Thousandths }
import ./curve { MonthDay }

fn refusal(text: Str) -> Text {
  _ = parse(text, none) catch e { return e.reason }
  "accepted"
}

test "a curve as a spreadsheet saves it" {
  file = parse(
    each(
      "date,target (af),lower\n01-01,1000,800\n07-01,2000,1500\n",
      "\u{feff}Pine Lake,,,\r\n,,,\r\nLower band,Day,Note,Target_AF\r\n\"1,500\",1-Jul,dry,2000\r\n800,1-Jan,,1000\r\n",
      "date\ttarget (af)\tlower\nJan 1\t1,000\t800\nJul 1\t2,000\t1,500",
      "date;target (af);lower\n01-01;1000;800\n07-01;2000;1500\n",
    ),
    none,
  )
  expect file.unit == "af"
  expect file.curve.points == [
    Point { on: MonthDay { month: 1, day: 1 }, band: Band { target: 1000, lower: 800 } },
    Point { on: MonthDay { month: 7, day: 1 }, band: Band { target: 2000, lower: 1500 } },
  ]
}

test "mistakes in the headings" {
  expect refusal("") == `no row has the headings "date" and "target"`
  expect refusal("date,target (af)\n01-01,5") == `it has no "lower" column`
  expect refusal("date,target (af),lower,lower band") == `it has two "lower" columns`
  expect refusal("date,target,lower\n01-01,5,4").contains("name the unit")
  expect refusal("date,target (af),lower (%)\n01-01,5,4").contains(`is in "%"`)
  expect refusal("date;target (af);lower\n01-01;1.500;800").contains("thousands or a fraction")
}

test "mistakes in the rows" {
  top = "date,target (af),lower\n"
  expect refusal(top) == "it has no points"
  expect refusal(top + "01-01,5,4\n1 Jan,6,4") == "it has two points for 01-01"
  expect refusal(top + "01-01,5,4\n\n02-01,5,6") == "row 4: the lower band is above the target"
  expect refusal(top + "02-30,5,4").starts_with(`row 2: "02-30" isn't a day of the year`)
  expect refusal(top + "01-01,5").starts_with(`row 2: the storage "" isn't a number`)
  expect refusal(top + "01-01,1,000,800").starts_with("row 2: it has more cells")
  expect refusal(top + "01-01,\"5,4").starts_with("it isn't valid CSV")
}

test "the lower band may reach the target" {
  expect refusal("date,target (af),lower\n01-01,5,5") == "accepted"
  expect refusal("date,target (af),lower\n01-01,5,5.001")
    == "row 2: the lower band is above the target"
}

test "the curve's days follow --dates" {
  text = "date,target (af),lower\n3/4,5,4"
  expect parse(text, :month_first).curve.points[0].on == MonthDay { month: 3, day: 4 }
  expect parse(text, :day_first).curve.points[0].on == MonthDay { month: 4, day: 3 }
}

// The band of a curve that has one point, or none if that point's row is refused.
fn only_band(text: Str) -> Band? {
  file = parse(text, none) catch e {
    expect e.reason.starts_with("row 2: ")
    return none
  }

  file.curve.points[0].band
}

// From 100,100 on, the halves of a target can pass for a small reservoir's target and lower band.
type Grouped = Int where 1_000 <= it < 100_100

test "a point is read whole or refused, with or without its quotes" (a: Grouped, b: Grouped) {
  (target, lower) = (max(a, b), min(a, b))
  for spare in ["", ",", ",note", ",upper,note"] {
    for ending in ["", ".5", " af"] {
      written = [target, lower].map(figure => "{figure.with_commas()}{ending}")
      fraction = if ending == ".5" { 500 } else { 0 }
      meant = Band {
        target: Thousandths.units(1000 * target + fraction),
        lower: Thousandths.units(1000 * lower + fraction),
      }

      for is_quoted in [[true, true], [true, false], [false, true], [false, false]] {
        cells = [0, 1].map(at => if is_quoted[at] { "\"{written[at]}\"" } else { written[at] })
        expect only_band("date,target (af),lower{spare}\n01-01,{cells.join(",")}")
          == if is_quoted.has(false) { none } else { some(meant) }
      }
    }
  }
}

test "a lower band is only doubted if the next cell makes a figure of up to the target" {
  top = "date,target (af),lower,note\n01-01,12500,"
  for cells in ["1,000", "12,500", "11,800.5", "11,800 af"] {
    expect refusal(top + cells) == "row 2: \"{cells}\" may be one number, so put it in quotes"
  }

  for cells in [
    "12,500.001", "800,990", "11,80", "11,8000", "11,800 ML", "0,500", "9.5,800", "11,",
  ] {
    expect refusal(top + cells) == "accepted"
  }
}

test "a leading 0 is only doubted in three digits, and nothing is doubted without commas" {
  top = "date,target (af),lower,note\n01-01,"
  expect refusal(top + each("0,0", "0.25,0.1", "0950,05", "950,800,050")) == "accepted"

  row = each("050,40", "950,050", "12500,11,800")
  expect refusal(top + row).starts_with("row 2: ")
  expect refusal((top + row).replace(",", each(";", "\t"))) == "accepted"
}
