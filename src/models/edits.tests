// A slow model of the edits. It shares no code with the program.
import random
import server/scenarios
import ../helpers { mail, run }

// There are few days, figures, senders and times, so that edits often match, repeat and overlap.
// A `storage` of 0 is a message without one.
data Mailed { sender: Text, hour: Int, day: Int, storage: Int, rain: Text }

type Verb = strike | enter | dismiss

// Every cell is filled in, whether or not the verb uses it.
data EditRow { verb: Verb, cells: Mailed }

fn draw_mailed(edit rng: random.Rng, storages: [Int]) -> Mailed {
  Mailed {
    sender: ["bob", "ann"][rng.below(2)],
    hour: 1 + rng.below(2),
    day: [1, 3, 7][rng.below(3)],
    storage: storages[rng.below(storages.size)],
    rain: ["", "", "1", "wet"][rng.below(4)],
  }
}

fn Mailed.text(self) -> Text {
  text = if @storage == 0 {
    "Hello"
  } else {
    "Date: 2026-03-0{@day}\nStorage: {@storage}\nRain: {@rain}"
  }

  mail("09 0{@hour}:00", text, sender: @sender)
}

fn Mailed.time(self) -> Text { "2026-03-09T0{@hour}:00:00Z" }

fn Mailed.origin(self) -> Text { "{@sender}@dam.example received {@time()}" }

fn Mailed.figures(self) -> Text {
  if @rain == "1" { "{@storage}, rain 1" } else { "{@storage}" }
}

fn Mailed.is_listed(self) -> Bool { @storage == 0 or @rain == "wet" }

fn EditRow.matches(self, mail: Mailed) -> Bool {
  match @verb {
    :strike => (mail.day, mail.storage) == (@cells.day, @cells.storage)
    :enter => false
    :dismiss => mail.is_listed() and mail.origin() == @cells.origin()
  }
}

fn EditRow.effect(self, mails: [Mailed]) -> Text {
  matched = mails.filter(mail => @matches(mail))
  senders = ["ann", "bob"].filter(name => matched.any(mail => mail.sender == name))
  reading = "{@cells.storage} for 2026-03-0{@cells.day}"
  match @verb {
    :enter => "entered {reading}"
    _ if matched.is_empty() => "matches nothing"
    :strike => "struck {reading} from {senders.map(name => "{name}@dam.example").join(", ")}"
    :dismiss => "dismissed {@cells.origin()}"
  }
}

fn is_hit(mail: Mailed, verb: Verb, rows: [EditRow]) -> Bool {
  rows.any(row => row.verb == verb and row.matches(mail))
}

// The table's rows for measured days, and the two lines of each conflict.
fn model_days(mails: [Mailed], rows: [EditRow]) -> (List<Text>, List<Text>) {
  var measured = List<Text>(), conflicts = List<Text>()
  for day in 1..=7 {
    left =
      mails.filter(mail => mail.day == day and mail.storage > 0 and not is_hit(mail, :strike, rows))
    entry =
      rows.first_where(row => row.verb == :enter and row.cells.day == day).map(row => row.cells)
    kept = entry else left.sorted_by(mail => -mail.hour).first() else continue
    rain = if kept.rain == "1" { " 1" } else { "" }
    notes = if entry is none { "BELOW BAND" } else { "BELOW BAND, entered" }
    difference = (kept.storage - 12_000).with_commas()
    measured.push("2026-03-0{day} {kept.storage}.0 12,000.0 11,000.0 {difference}.0{rain} {notes}")

    var seen = Set.of([kept.figures()])
    for mail in left.sorted_by(mail => mail.hour) {
      if not seen.add(mail.figures()) { continue }

      (origin, verdict) = if entry is not none {
        (Text("entered"), "overruled")
      } else {
        (kept.origin(), if mail.hour < kept.hour { "replaced" } else { "not later" })
      }

      conflicts.push("2026-03-0{day} kept {kept.figures()} {origin}")
      conflicts.push("{verdict} {mail.figures()} {mail.origin()}")
    }
  }

  (measured, conflicts)
}

fn model_listings(mails: [Mailed]) -> List<Text> {
  mails.flat_map(mail => {
    reason = if mail.storage == 0 {
      "no storage figure was found"
    } else {
      `the rainfall "wet" isn't a number such as 1,234.5, from 0 to a trillion (the storage was read)`
    }

    ["{mail.origin()} \"Gauge\"", Text(reason)]
  })
}

// The exit code, and the lines of each section without their padding.
fn run_drawn(mails: [Mailed], rows: [EditRow]) -> (Int, List<List<Text>>) {
  var sheet = "action,date,storage,rain,sender,received\n"
  for row in rows {
    Mailed { day, storage, rain, sender, .. } = row.cells
    sheet.add(
      "{row.verb.name},2026-03-0{day},{storage},{rain},{sender}@dam.example,{row.cells.time()}\n"
    )
  }

  result = run(mails.map(mail => mail.text()).join(""), edits: sheet)
  sections = result.stdout.split_text("\n\n")
    .map(section => { section.lines().map(line => line.words().list().join(" ")) })

  (result.exit_code, sections)
}

test "any edits, in any order, give the model's report" (seed: u64) with scenarios {
  var rng = random.new(seed), rows = List<EditRow>()
  mails = List.filled_by(rng.below(12), _ => draw_mailed(edit rng, [0, 5, 5, 6, 6, 7]))
  for _ in 0..rng.below(7) {
    row = EditRow { verb: Verb.all[rng.below(3)], cells: draw_mailed(edit rng, [5, 6]) }
    is_repeat = rows.any(other => other.verb == :enter and other.cells.day == row.cells.day)
    if row.verb != :enter or not (is_repeat or row.cells.rain == "wet") { rows.push(row) }
  }

  (measured, conflicts) = model_days(mails, rows)
  dismissed = mails.filter(mail => is_hit(mail, :dismiss, rows))
  unread = mails.filter(mail => mail.is_listed() and not is_hit(mail, :dismiss, rows))
  effects = List.filled_by(rows.size, at => "row {at + 2}: {rows[at].effect(mails)}")
  is_clean =
    mails.size > 0 and unread.is_empty() and not effects.any(line => line.ends_with("nothing"))
  (exit_code, sections) = run_drawn(mails, rows)
  expect exit_code == if is_clean { 0 } else { 1 }
  expect sections[0].filter(row => row.contains("BELOW") and not row.ends_with("interpolated"))
    == measured
  expect sections[3..] == [
    ["Conflicting readings: {conflicts.size / 2}"] + conflicts,
    ["Messages that couldn't be read in full: {unread.size} of {mails.size}"]
      + model_listings(unread),
    ["Dismissed messages: {dismissed.size}"] + model_listings(dismissed),
    ["Edits: {rows.size}"] + effects,
  ]

  // The record is as if the struck readings had never been sent.
  unstruck = mails.filter(mail => not is_hit(mail, :strike, rows))
  expect run_drawn(unstruck, rows).1[..4] == sections[..4]

  rng.shuffle(edit rows)
  (shuffled_code, shuffled) = run_drawn(mails, rows)
  expect shuffled_code == exit_code and shuffled[..6] == sections[..6]
}
