// Makes a reading of what an operator wrote for one day, whether it was typed or is in a sheet.
import time { Date }
import ./conventions { Conventions }
import ./dates
import ./figures
import ./reading { Rain, Reading, Source }
import ./unreadable { unreadable }

// `unit` comes from the label, and is "" if that has none.
pub data Field { value: Text, unit: Text = "" }

// The fields for one day, as they were written. `rain_doubt` is a reason not to use `rain`.
pub data Record {
  date: Field? = none,
  storage: Field? = none,
  rain: Field? = none,
  rain_doubt: Text? = none,
}

// Who sent the message that a record is in, and when it was received.
pub data Origin { sender: Text, received: Moment }

// A problem with the rainfall doesn't cost the day its storage.
pub data Found { reading: Reading, rain_problem: Text? = none }

// No time zone is further ahead of UTC than this.
const max_zone_offset = 14h

pub fn Record.read_figures(
  self,
  date: Date,
  source: Source,
  origin: Origin,
  conventions: Conventions,
) -> Found {
  claim if succeeds { result.reading.source == source }

  if date > time.date(origin.received + max_zone_offset) {
    fail unreadable("{date} hadn't begun when the message was received")
  }

  dates.check_year(date)
  figure = @storage else fail unreadable("there's no storage figure for {date}")
  storage = figures.parse_storage(figure.value, figure.unit, conventions.unit)
  var rain: Rain? = none, rain_problem: Text? = none
  if @rain_doubt is some(reason) {
    rain_problem = rain_complaint(reason)
  } else if @rain is some(field) {
    rain = figures.parse_rain(field.value, field.unit) catch e {
      rain_problem = rain_complaint(e.reason)
      none
    }
  }

  Origin { sender, received } = origin
  Found {
    reading: Reading { day: date.day_number(), storage, rain, sender, received, source },
    rain_problem,
  }
}

pub const unlabeled_rain = "its rainfall isn't in a form that's read"

pub fn rain_complaint(reason: Str) -> Text { "{reason} (the storage was read)" }
