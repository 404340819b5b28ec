// What came of reading one message: its readings, and the reasons for whatever couldn't be read.
import time { Date, DayNumber }
import ./reading { Reading, max_typed_age_days }
import ./record { Found }

// The typed reading of a reply that names no day. It's dated the day that the reply was sent, and
// `replies.settle` decides whether it counts. `answers` has the IDs in the In-Reply-To header.
pub data UndatedReply { found: Found, answers: List<Text> }

// `sender` is as the report prints it, since that's how an edit names it.
// `too_old` has the day of each typed reading that was listed for its age.
pub data Outcome {
  sender: Text,
  subject: Text,
  received: Moment?,
  id: Text? = none,
  readings: List<Reading> = [],
  problems: List<Text> = [],
  too_old: List<DayNumber> = [],
  held: UndatedReply? = none,
}

pub spec fn has_something_to_show(outcome: Outcome) -> Bool {
  outcome.readings.size > 0 or outcome.problems.size > 0
}

// The age is judged last, so that a reading with another fault is listed for that.
pub fn Outcome.add(edit self, found: Found) {
  if found.reading.is_too_old() {
    @too_old.push(found.reading.day)
    @problems.push(age_complaint(found.reading.day))
  } else {
    @readings.push(found.reading)
    if found.rain_problem is some(problem) { @problems.push(problem) }
  }
}

pub fn age_complaint(day: DayNumber) -> Text {
  "{Date.from_day_number(day)} is over {max_typed_age_days} days before the message was received"
    + ", so ask for it in a sheet"
}
