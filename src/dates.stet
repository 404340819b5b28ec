// Reads dates as operators type them, and never guesses between a day and a month.
import time { Date }
import unicode
import ./curve { MonthDay }
import ./unreadable { unreadable }

// How to read 3/4/2027.
pub type Order = month_first | day_first

const weekday_names: [Str; 7] = [
  "monday", "tuesday", "wednesday", "thursday", "friday", "saturday", "sunday",
]

const separators = ascii_set_where(c => c is not '0'..='9' | 'a'..='z' | ':')

type Word = year(Int) | small(Int) | month(Int) | weekday(Int) | clock_time | other(Text)

// A short dash may join a date's numbers, as in 2027–03–01. A long one only comes between words.
fn is_short_dash(c: Char) -> Bool { c is '-' | '\u{2010}'..='\u{2013}' | '\u{2212}' }
fn is_long_dash(c: Char) -> Bool { c is '\u{2014}' | '\u{2015}' }

// Returns the text in lowercase, with "-" for any short dash and a space for the other marks that
// ASCII lacks. A colon is only kept between digits, where it's part of a time.
fn plain(text: Str) -> Text {
  chars = text.lower_ascii().char_list().filter(c => not unicode.is_default_ignorable(c))
  var simplified = ""
  for at, c in chars {
    simplified.push_char(match c {
      _ if is_short_dash(c) => '-'
      ':' if not [at - 1, at + 1].all(i => chars.get(i) is some('0'..='9')) => ' '
      else => if c.utf8_size() == 1 or unicode.is_letter(c) { c } else { ' ' }
    })
  }

  simplified
}

fn words_of(text: Str) -> List<Word> {
  simplified = plain(text)
  var words = List<Word>()
  for word in simplified.split_in(separators) {
    // In 2027-03-01T08:00, only a letter parts the day from the time.
    if word.cut('t') is (day, some(clock)) and clock.has(':') and day.to_int() is not none {
      words.append([classify(day), :clock_time])
    } else if word != "" {
      words.push(classify(word))
    }
  }

  words
}

fn classify(word: Str) -> Word {
  digits = if word.last_bytes(2) is "st" | "nd" | "rd" | "th" {
    word[..word.size - 2]
  } else {
    word
  }

  if digits.size <= 4 and digits.to_int() is some(number) {
    if word.size == 4 and digits.size == 4 { return :year(number) }
    if digits.size <= 2 { return :small(number) }
  }

  if word[0].is_digit() and word.has(':') { return :clock_time }
  if word.size >= 3 {
    if time.month_names.find_where(name => name.lower_ascii().starts_with(word)) is some(at) {
      return :month(at + 1)
    }

    if weekday_names.find_where(name => name.starts_with(word) or word.strip_suffix("s") == name)
        is some(at) {
      return :weekday(at + 1)
    }
  }

  :other(word)
}

// Returns the dates that three words could mean, which is none if they aren't a date.
fn meanings(words: [Word], order: Order?) -> List<Date> {
  candidates: List<Date?> = match words {
    [:year(y), :small(m) | :month(m), :small(d)] => [Date.of(y, m, d)]
    [:small(d), :month(m), :year(y)] | [:month(m), :small(d), :year(y)] => [Date.of(y, m, d)]
    [:small(a), :small(b), :year(y)] => match order {
      some(:month_first) => [Date.of(y, a, b)]
      some(:day_first) => [Date.of(y, b, a)]
      none => [Date.of(y, a, b), Date.of(y, b, a)]
    }
    else => []
  }

  candidates.filter_map(date => date)
}

// Returns none if there are no meanings, and fails if they differ.
fn only_meaning(dates: [Date], text: Str) -> Date? {
  first = try dates.first()
  if dates.first_where(date => date != first) is some(second) {
    hint = if first.day == second.month and first.month == second.day {
      " (see --dates)"
    } else {
      ""
    }

    fail unreadable("\"{text}\" could mean {first} or {second}{hint}")
  }

  first
}

// Reads a date with its year. A weekday may come before it, and a time of day after it.
pub fn parse(text: Str, order: Order?) -> Date {
  all = words_of(text)
  words = if all.first() is some(:weekday(_)) { all[1..] } else { all[..] }
  is_just_a_date = match words.last_items(max(words.size - 3, 0)) {
    [] | [:clock_time, ..] | [:other("at"), :clock_time, ..] => true
    else => false
  }

  if not is_just_a_date
      or only_meaning(meanings(words.first_items(3), order), text) is not some(date)
      or has_another_date(words, date) {
    fail unreadable("\"{text}\" isn't a date such as 2027-03-01")
  }

  if all[0] is :weekday(weekday) and weekday != date.weekday() {
    fail unreadable("the weekday in \"{text}\" doesn't fit the date")
  }

  date
}

// The 0800 in "March 2 0800" isn't a year.
const earliest_year = 1900

pub fn check_year(date: Date) {
  if date.year < earliest_year {
    fail unreadable("{date} is before {earliest_year}, so its year may be a time of day")
  }
}

// Whether any three words in a row are a whole date that can't be `date`.
fn has_another_date(words: [Word], date: Date) -> Bool {
  for end in 3..=words.size {
    whole = meanings(words[end - 3..end], none)
    if whole.size > 0 and not whole.has(date) { return true }
  }

  false
}

// Finds a date with its year among other words, as in a subject line.
pub fn find(text: Str, order: Order?) -> Date? {
  words = words_of(text)
  var dates = List<Date>()
  for end in 3..=words.size { dates.append(meanings(words[end - 3..end], order)) }

  only_meaning(dates.filter(date => date.year >= earliest_subject_year), text)
}

// The 1204 in "Gauge 1204, 3/14" isn't a year.
const earliest_subject_year = 1970

// Leaves out the 2 of "Dam 2 - March 2027" and of "Gauge #2 March 2027", which isn't a day.
pub fn without_dam_numbers(subject: Str) -> Text {
  // This test is only for speed.
  if not subject.bytes.any(byte => byte.is_digit()) { return subject }

  // Words take turns with the marks that are between them. `words_of` won't do, since it drops the
  // marks that decide here, and a complaint about the subject has to quote the rest as it was
  // typed.
  var runs = subject.char_list()
    .filter(c => not unicode.is_default_ignorable(c))
    .chunks_by(c => c is '0'..='9' or unicode.is_letter(c))
    .map(run => Text.from_chars(run))
  for month_at in 2..runs.size {
    if not begins_with_month_and_year(runs[month_at..]) { continue }

    // Once the 2 of "Dams 1, 2 - March 2027" is gone, the 1 is before the month.
    var at = month_at - 2, is_parted = false
    while at >= 0 and ends_with_bare_number(runs[..at + 1]) {
      is_parted = is_parted or parts_number_from_month(runs[at + 1])
      follows_hash = at > 0 and unicode.trim(runs[at - 1]).ends_with("#")
      if not is_parted and not follows_hash { break }

      runs[at] = ""
      at -= 2
    }
  }

  runs.join("")
}

fn begins_with_month_and_year(runs: [Text]) -> Bool {
  [name, marks, number, ..] = runs else return false
  space = marks.trim_prefix(".")
  number.size == 4
    and space != ""
    and unicode.trim(space) == ""
    and words_of("{name} {number}") is [:month(_), :year(year)]
    and year >= earliest_subject_year
}

// "2nd" isn't bare, and nor is the last number of 2027-03-02, 3/2 or 8:30.
fn ends_with_bare_number(runs: [Text]) -> Bool {
  number = runs[runs.size - 1]
  is_joined = runs.last_items(3) is [before, mark, _]
    and before.bytes.last() is some('0'..='9')
    and (mark == ":" or plain(mark) is "-" | "/" | ".")
  number.size <= 2 and number.parse_digits(10) is not none and not is_joined
}

fn parts_number_from_month(marks: Str) -> Bool {
  pieces = unicode.split_where(marks, c => c.is_space())
  marks.find_in(ascii_set(",:()")) is not none
    or (pieces.size > 2 and pieces[1..pieces.size - 1].any(is_dash))
}

// With a space on each side, a dash of any length parts them. `plain` would lose a long one.
fn is_dash(mark: Str) -> Bool {
  mark != "" and mark.chars.all(c => is_short_dash(c) or is_long_dash(c))
}

// Reads a day of the year, such as 03-01 (month first), "1 Mar" or "March 1".
pub fn parse_month_day(text: Str, order: Order?) -> MonthDay {
  has_dash = plain(text).has('-')
  day = match words_of(text) {
    [:month(m), :small(d)] | [:small(d), :month(m)] => MonthDay.of(m, d)
    [:small(d), :small(m)] if order == :day_first and not has_dash => MonthDay.of(m, d)
    [:small(a), :small(b)] if order == :day_first and a != b and 1 <= a <= 12 and 1 <= b <= 12 => {
      choices = "{b} {short_month_name(a)} or {a} {short_month_name(b)}"
      fail unreadable("\"{text}\" could mean {choices}, so use the month's name")
    }
    [:small(m), :small(d)] if order == :month_first or has_dash => MonthDay.of(m, d)
    else => none
  }

  day else fail unreadable("\"{text}\" isn't a day of the year such as 03-01 or 1 Mar")
}

fn short_month_name(month: time.Month) -> Text { time.month_names[month - 1].first_bytes(3) }

// Whether the text seems to speak of a day other than `date`. It errs toward yes.
pub fn mentions_another_day(text: Str, date: Date) -> Bool {
  words = words_of(text)
  for at, word in words {
    if word is :other("yesterday" | "yesterdays") { return true }
    if word is :weekday(weekday) and weekday != date.weekday() { return true }
    if word is :month(month) {
      days = words[max(at - 1, 0)..min(at + 2, words.size)].filter_map(small_number)
      if days.size > 0 and not (month == date.month and days.has(date.day)) { return true }
    }
  }

  has_another_date(words, date)
    or plain(text).words().any(word => is_another_short_date(word, date))
}

// Only a slash, a third number or an ending tells 3/1, 3-1-26 and 3rd from other numbers.
fn is_another_short_date(word: Str, date: Date) -> Bool {
  match words_of(word) {
    [:small(a), :small(b), ..] if word.has('/') or has_three_short_numbers(word) =>
      (a, b) != (date.month, date.day) and (b, a) != (date.month, date.day)
    [:small(day)] if word.bytes.any(byte => byte.is_letter()) => day != date.day
    else => false
  }
}

const not_digit_or_dash = ascii_set_where(c => c is not '0'..='9' | '-')
const not_digit_or_point = ascii_set_where(c => c is not '0'..='9' | '.')

// Exactly three have to be joined by the same mark, so that 2.5-3 and 10.0.0.1 aren't dates.
fn has_three_short_numbers(word: Str) -> Bool {
  dashed = word.split_in(not_digit_or_dash).map(run => run.trim_chars("-").split('-').list())
  pointed = word.split_in(not_digit_or_point).map(run => run.trim_chars(".").split('.').list())
  (dashed + pointed).any(run => run.size == 3 and run.all(number => 1 <= number.size <= 2))
}

fn small_number(word: Word) -> Int? {
  if word is :small(number) { number } else { none }
}
