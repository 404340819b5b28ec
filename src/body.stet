// Finds the figures that an operator typed into a message, on lines such as "Storage: 1,200 af".
import unicode
import ./label { Kind }
import ./record { Field, Record }
import ./unreadable { unreadable }

// A message may cover several days. Each has its date and storage in the order of the first.
pub fn records(text: Str) -> List<Record> {
  fields = text.lines().flat_map(line => fields_on(line))
  leader = first_besides_rain(fields)
  var found = List<Record>()
  for at, (kind, field) in fields {
    if at == 0 or begins_next_day(fields, at, leader, found[found.size - 1]) {
      found.push(Record {})
    }

    edit record = found[found.size - 1]
    earlier = match kind {
      :date => replace(edit record.date, field)
      :storage => replace(edit record.storage, field)
      :rain => replace(edit record.rain, field)
      :target | :lower => panic("parse_field leaves out the curve's labels")
    }

    if earlier is not none {
      reason = "the text has two \"{kind.name}\" lines for one reading"
      if kind is not :rain { fail unreadable(reason) }
      record.rain_doubt = reason
    }
  }

  if found.size > 1 and found.any(record => record.date is none) {
    fail unreadable("the text has several readings, and doesn't give a date for each")
  }

  found
}

fn first_besides_rain(fields: [(Kind, Field)]) -> Kind? {
  fields.first_where(field => field.0 is not :rain).map(field => field.0)
}

// Only dates and storages tell the days apart, so a rainfall too many or too few can't lose one.
// A rainfall between two days is the later one's if the text began with a rainfall.
fn begins_next_day(fields: [(Kind, Field)], at: Size, leader: Kind?, current: Record) -> Bool {
  may_begin = if fields[at].0 is :rain {
    fields[0].0 is :rain and fields[at - 1].0 is not :rain
  } else {
    fields[at].0 == leader
  }

  may_begin and match first_besides_rain(fields[at..]) {
    some(:date) => current.date is not none
    some(:storage) => current.storage is not none
    else => false
  }
}

// A `rain_remark` begins with a word for rain, but isn't the day's rain, as in "Rain (YTD): 12".
type Clause = field(Kind, Field) | rain_remark(Text) | prose

// A line that begins with a figure may have more, after commas or semicolons. Any other is prose.
fn fields_on(line: Str) -> List<(Kind, Field)> {
  clauses = clauses_on(line)
  is_prose = match clauses[0] {
    :field(_, _) => false
    :rain_remark(remark) => not has_figure(remark)
    :prose => true
  }

  if is_prose { return [] }
  clauses.filter_map(clause => if clause is :field(kind, field) { (kind, field) } else { none })
}

// Whether the text seems to give a rainfall without a label for the day's rain.
pub fn has_unlabeled_rain(text: Str) -> Bool {
  text.lines().any(
    line => label.may_mention_rain(line) and clauses_on(line).any(clause => {
      clause is :rain_remark(remark) and remark.find_in(digits) is not none
    })
  )
}

// Puts a word in place of the fraction in "Rain: 1/2 in", which would be taken for a short date.
pub fn without_rain_fractions(text: Str) -> Text {
  if not text.has('/') or not label.may_mention_rain(text) { return text }

  var kept = ""
  for at, line in text.replace("\u{a0}", " ").lines() {
    if at > 0 { kept.push('\n') }
    for piece in pieces_of(line) {
      kept.add(without_rain_fraction(piece.text))
      kept.add(piece.mark)
    }
  }

  kept
}

fn without_rain_fraction(clause: Str) -> Text {
  (head, some(tail)) = clause.cut('/') else return clause
  start = head.bytes.find_last_where(byte => not byte.is_digit()) else return clause
  end = tail.bytes.skip(0, digits)
  if head.bytes[start + 1..].to_int() is some(numerator)
      and tail[..end].to_int() is some(denominator)
      and begins_with_inches(tail[end..], numerator < denominator)
      and clauses_on(clause)[0] is :field(:rain, _) {
    return "{head[..start + 1]} fraction {tail[end..]}"
  }

  clause
}

// "In" is a unit in "1/2 in overnight", but not in "3/4 in the evening" or "3/1 in town".
fn begins_with_inches(text: Str, is_proper_fraction: Bool) -> Bool {
  lowercase = text.trim_chars(ascii_set(" \t*-")).lower_ascii()
  (unit, rest) = unicode.split_prefix_where(lowercase, unicode.is_letter)
  (next_word, _) = unicode.split_prefix_where(rest.trim_start(), unicode.is_letter)
  match unit {
    "inch" | "inches" => true
    "in" => next_word == "" or (is_proper_fraction and next_word != "the")
    else => lowercase.starts_with("\"") or lowercase.starts_with("”")
  }
}

// `mark` is what ends the piece, so that the line can be put back as it was. The last has none.
data Piece { text: Str, mark: Str }

// Splits a line wherever a clause may begin, which is after a semicolon, or a comma and a space.
// It goes a piece at a time, since most prose is given up after its first.
type Pieces { line: Str, start: Size = 0 }

Pieces is Iterator {
  fn next(edit self) -> Piece? {
    if @start > @line.size { return none }

    start = @start
    for at in start..@line.size {
      size = match @line[at] {
        ';' => 1
        ',' if @line.get(at + 1) == ' ' => 2
        else => continue
      }

      @start = at + size
      return Piece { text: @line[start..at], mark: @line[at..at + size] }
    }

    @start = @line.size + 1
    Piece { text: @line[start..], mark: "" }
  }
}

fn pieces_of(line: Str) -> Pieces { Pieces { line } }

// A piece goes with what's before it, unless it begins a new clause.
fn clauses_on(line: Str) -> List<Clause> {
  // `without_label_notes` only knows commas, and a complaint quotes a line's last semicolon as one.
  plain = line.replace(";", ", ").replace("*", "").replace("\u{a0}", " ")
  unbulleted = plain.trim().trim_prefix("- ").trim_prefix("•")
  tidied = without_label_notes(unbulleted)
  var clauses = List<Clause>()
  for Piece { text: piece, .. } in pieces_of(tidied) {
    if parse_field(piece) is some((kind, field)) {
      clauses.push(:field(kind, field))
    } else if label.begins_with_rain(piece) {
      clauses.push(:rain_remark(piece))
    } else if clauses.is_empty() {
      clauses.push(:prose)
      if not label.may_mention_rain(line) { break }
    } else {
      match edit clauses[clauses.size - 1] {
        :field(_, field) => field.value.add(", {piece.trim()}")
        :rain_remark(remark) => remark.add(", {piece}")
        :prose => {}
      }
    }
  }

  clauses
}

// Empties the parentheses in "Rain (24h)" and "Date (mmm d, yyyy)", so that nothing in them is
// taken for the start of the figure or of another clause.
fn without_label_notes(line: Str) -> Text {
  if not line.has('(') { return line }

  pieces = line.split('(').list()
  var kept = Text(pieces[0])
  for at in 1..pieces.size {
    name = pieces[at - 1].cut_last(',').1 else pieces[at - 1]
    if pieces[at].cut(')') is (note, some(rest)) and label.ignores_note(name, note) {
      kept.add("(){rest}")
    } else {
      kept.add("({pieces[at]}")
    }
  }

  kept
}

fn has_figure(remark: Str) -> Bool {
  remark.find_in(digits) is not none
    or remark.find_in(ascii_set(":=")) is not none
    or remark.words().any(is_figure_in_words)
}

fn is_figure_in_words(word: Str) -> Bool {
  word.lower_ascii().trim_suffix(".") is "none" | "nil" | "trace"
}

const digits = ascii_set("0123456789")

// The label ends at a colon or an equals sign, or else where a figure begins.
fn parse_field(clause: Str) -> (Kind, Field)? {
  if clause.find_in(ascii_set(":=")) is some(at)
      and labeled(clause[..at], clause[at + 1..]) is some(field) {
    return field
  }

  if find_leading_point(clause) is some(at) and labeled(clause[..at], clause[at..]) is some(field) {
    return field
  }

  // The 3 in "Storage (m3) 7" is part of the label.
  if clause.lower_ascii().replace("m3", "m_").find_in(digits) is some(at)
      and labeled(clause[..at], clause[at..]) is some(field) {
    return field
  }

  if clause.find_in(digits) is some(at) { return labeled(clause[..at], clause[at..]) }

  (name, last_word) = clause.trim().cut_last(' ')
  value = try last_word
  if is_figure_in_words(value) { labeled(name, value) } else { none }
}

// Finds the first figure that follows a space and begins with a point, as in "Rain .25".
fn find_leading_point(clause: Str) -> Size? {
  for at in 1..clause.size - 1 {
    if clause[at] == '.' and clause[at - 1].is_space() and clause[at + 1].is_digit() { return at }
  }

  none
}

fn labeled(name: Str, value: Str) -> (Kind, Field)? {
  named = try label.parse(name)

  // "Day 3 of the drawdown" isn't a date.
  if named.kind is :target | :lower or name.trim().equals_no_case_ascii("day") { return none }

  // A pattern has been taken out by now, so this is a note such as "(last inspection)".
  if named.kind is :date and name.has('(') and named.unit != "" { return none }
  (named.kind, Field { value: unicode.trim(value), unit: named.unit })
}
