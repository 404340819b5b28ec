import ./unreadable { Unreadable }

const march_4 = Date { year: 2027, month: 3, day: 4 }

test "the ways to write a date" {
  text = each(
    "2027-03-04",
    "2027/3/4",
    "4 March 2027",
    "4-Mar-2027",
    "Thursday, March 4th, 2027.",
    "2027-03-04 08:00",
    "2027-03-04T08:00:00Z",
    "Thu Mar 4 2027 at 7:30 am",
  )
  expect parse(text, each(none, Order.month_first, Order.day_first)) == march_4
}

test "a day and a month aren't guessed" {
  expect parse("3/4/2027", none) fails Unreadable {
    reason: `"3/4/2027" could mean 2027-03-04 or 2027-04-03 (see --dates)`,
  }

  expect parse("3/4/2027", :month_first) == march_4
  expect parse("4.3.2027", :day_first) == march_4
  expect "{parse(each("3/14/2027", "14/3/2027"), none)}" == "2027-03-14"
  expect "{parse("3/3/2027", none)}" == "2027-03-03"
  expect parse("14/3/2027", :month_first) fails Unreadable { .. }
}

test "what isn't one date is refused" {
  text = each(
    "",
    "Monday",
    "today",
    "2027-02-29",
    "4 March",
    "3/4/27",
    "2027-03-04 to 2027-03-05",
    "Friday 4 March 2027",
  )
  expect parse(text, :month_first) fails Unreadable { .. }
}

test "any date is read back" (date: Date) { expect parse("{date}", none) == date }

test "a date in a subject" {
  expect find("Re: Gauge 2, 2027-03-04 (corrected)", none) == march_4
  expect find(each("Gauge 2", "Gauge 1204, 3/14"), none) is none
  expect find("2027-03-04 and 2027-03-05", none) fails Unreadable { .. }
}

test "days of the year" {
  expect "{parse_month_day(each("02-29", "2-29", "29 Feb", "29-Feb", "February 29"), none)}"
    == "02-29"
  expect parse_month_day(each("03-04", "3–4"), :day_first) fails Unreadable { .. }
  expect "{parse_month_day("4/3", :day_first)}" == "03-04"
  expect "{parse_month_day("3/4", :month_first)}" == "03-04"
  expect parse_month_day(each("3/4", "02-30", "2027-03-04", ""), none) fails Unreadable { .. }
}

test "talk of another day" {
  expect mentions_another_day(
    each(
      "Yesterday's",
      "for Wednesday",
      "March 3",
      "3rd Mar",
      "for the 3rd.",
      "for 3/3",
      "3.1.27-3.3.27",
      "2027-03-03",
      "4 April",
    ),
    march_4,
  )
  expect not mentions_another_day(
    each(
      "Thursday",
      "March 4",
      "3/4",
      "2027-03-04",
      "the 4th",
      "it may rain",
      "call 555-123-4567",
      "Storage: 12.3",
      "2.5-3 turns, or 1.5-2.5",
      "pumps 1-2, 1-2-300 or 1,2,3",
      "logger 10.0.0.1",
    ),
    march_4,
  )
}

// Days of February 2027, which is the month before `march_4`.
type February = Int where 1 <= it <= 28

test "a day is noticed whatever punctuation is around it or in it" (day: February) {
  date = Date { year: 2027, month: 2, day }
  for (before, after) in [
    ("", "’s"),
    ("“", "”"),
    ("gauge—", "—sorry"),
    ("gauge:", ":ok"),
    ("•", "…"),
  ] {
    for mention in ["yesterday", "Monday", "Feb {day}", "{day} Feb", "2/{day}", "2.{day}.27"] {
      expect mentions_another_day("{before}{mention}{after}", march_4)
    }

    expect find("{before}{date}{after}", none) == date
    expect not mentions_another_day("{before}Thursday, March 4{after}", march_4)
  }

  for mark in ["–", "‑", "−", "\u{200e}-\u{200e}"] {
    expect mentions_another_day("2{mark}{day}{mark}27", march_4)
    expect parse("2027{mark}02{mark}{day}", none) == date
    expect parse_month_day("02{mark}{day}", none) == MonthDay.of_date(date)
    if day == 2 or day > 12 {
      expect parse_month_day("02{mark}{day}", :day_first) == MonthDay.of_date(date)
    } else {
      expect parse_month_day("02{mark}{day}", :day_first) fails Unreadable { .. }
    }
  }

  for space in ["\u{a0}", "\u{2009}", "\u{202f}"] {
    expect parse("{day}{space}Feb{space}2027{space}8:00{space}AM", none) == date
  }
}

test "a day's name is noticed without its apostrophe, but not inside another word" {
  expect mentions_another_day(each("yesterdays", "Mondays"), march_4)
  expect not mentions_another_day(each("Thursdays", "Thurs", "Monçon", "Sunbury", "thus"), march_4)
}

// Whoever passes --dates day-first may have written the curve that way, or month first as README.md
// shows it. Neither may get a day that they didn't mean.
test "a dashed day of the year is read unless it could be meant for another" {
  for month in 1..=12 {
    for day in 1..=time.days_in_month(2000, month) {
      meant = MonthDay { month, day }
      for order in [none, some(Order.month_first)] {
        expect parse_month_day("{meant}", order) == meant
      }

      [month_first, day_first] = ["{meant}", "{day}-{month}"].map(text => {
        some(parse_month_day(text, :day_first)) catch _ { none }
      }) else panic("there are two ways")

      expect day_first is none or day_first == meant
      expect month_first == if day > 12 or day == month { some(meant) } else { none }
    }
  }
}
