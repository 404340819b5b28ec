// The hydrologist's corrections, which apply once all the mail has been read.
import time { DayNumber }
import unicode
import ./amount { Amount }
import ./logbook
import ./outcome { Outcome }
import ./reading { Rain, Reading }
import ./series { is_in_day_order }

pub type Action =
  | strike(day: DayNumber, storage: Amount)
  | enter(day: DayNumber, storage: Amount, rain: Rain?)
  | dismiss(sender: Text, received: Moment?)

// `row` is the number that a spreadsheet shows beside it.
pub data Decision { row: Size, action: Action, note: Text = "" }

pub data SecondEntry { day: DayNumber }

pub spec fn orders(decisions: [Decision], action: Action) -> Bool {
  decisions.any(decision => decision.action == action)
}

spec fn is_struck(reading: Reading, decisions: [Decision]) -> Bool {
  orders(decisions, :strike(reading.day, reading.storage))
}

spec fn is_entered(reading: Reading, decisions: [Decision]) -> Bool {
  orders(decisions, :enter(reading.day, reading.storage, reading.rain))
    and reading == Reading {
      day: reading.day,
      storage: reading.storage,
      rain: reading.rain,
      source: :entered,
    }
}

spec fn has_entry(day: DayNumber, decisions: [Decision]) -> Bool {
  decisions.any(decision => decision.action is :enter(entered, _, _) and entered == day)
}

// `actions` and `entries` index the decisions, so that a long sheet doesn't slow a large mailbox.
// `is_given` is false without --edits. The report then has no sections for them.
pub type Edits {
  pub readonly is_given: Bool,
  pub readonly decisions: List<Decision>,
  actions: Set<Action>,
  entries: Map<DayNumber, Reading>,
}
  claim @is_given or @decisions.is_empty()
  claim every action: Action { @actions.has(action) == orders(@decisions, action) }
  claim every day, entry in @entries { entry.day == day and is_entered(entry, @decisions) }
  claim every decision in @decisions {
    if decision.action is :enter(day, storage, rain) {
      @entries.get(day) == Reading { day, storage, rain, source: :entered }
    }
  }

pub fn Edits.new(is_given: Bool) -> Edits {
  Edits { is_given, decisions: [], actions: Set(), entries: Map() }
}

pub fn Edits.add(edit self, decision: Decision) {
  require @is_given
  claim fails == (decision.action is :enter(day, _, _) and has_entry(day, old @decisions))
  claim @decisions == if succeeds { old @decisions + [decision] } else { old @decisions }

  if decision.action is :enter(day, storage, rain) {
    if @entries.has(day) { fail SecondEntry { day } }
    @entries[day] = Reading { day, storage, rain, source: :entered }
  }

  @actions.add(decision.action)
  @decisions.push(decision)
}

fn Edits.strikes(self, reading: Reading) -> Bool {
  claim result == is_struck(reading, @decisions)

  @actions.has(:strike(reading.day, reading.storage))
}

pub fn Edits.unstruck(self, mailed: [Reading]) -> List<Reading> {
  claim result == mailed.filter(reading => not is_struck(reading, @decisions))

  mailed.filter(reading => not @strikes(reading))
}

// Whether `record` has just the entries, and what's `settled` for the other days.
spec fn is_record(record: [Reading], settled: [Reading], decisions: [Decision]) -> Bool {
  is_in_day_order(record) and every reading: Reading {
    record.has(reading)
      == (is_entered(reading, decisions)
        or (settled.has(reading) and not has_entry(reading.day, decisions)))
  }
}

// Returns the reading that counts for each day. `mailed` is in the mailbox's order.
pub fn Edits.settle(self, mailed: [Reading]) -> List<Reading> {
  claim is_record(result, logbook.settle(@unstruck(mailed)), @decisions)

  // An entry always counts.
  claim every decision in @decisions {
    if decision.action is :enter(day, storage, rain) {
      result.has(Reading { day, storage, rain, source: :entered })
    }
  }

  // A day is only missing if all its mail was struck.
  claim every reading in mailed {
    is_struck(reading, @decisions) or result.any(kept => kept.day == reading.day)
  }

  // Any other reading that counts is the latest of its day's that weren't struck.
  claim every kept in result {
    is_entered(kept, @decisions)
      or (mailed.has(kept) and not is_struck(kept, @decisions) and every other in mailed {
        if other.day == kept.day {
          is_struck(other, @decisions) or other.received <= kept.received
        }
      })
  }

  settled = logbook.settle(@unstruck(mailed))
  @with_entries(settled)
}

fn Edits.with_entries(self, settled: [Reading]) -> List<Reading> {
  proved require is_in_day_order(settled)
  claim is_record(result, settled, @decisions)
  claim every reading in settled { result.any(kept => kept.day == reading.day) }

  prove every day: DayNumber { has_entry(day, @decisions) == @entries.has(day) }
  prove every reading: Reading {
    is_entered(reading, @decisions) == (@entries.get(reading.day) == reading)
  }

  if @entries.is_empty() { return settled }

  var by_day = @entries
  for at, reading in settled {
    invariant every day, entry in @entries { by_day.get(day) == entry }
    invariant every done in settled[..at] { @entries.has(done.day) or by_day.get(done.day) == done }
    invariant every day, kept in by_day {
      kept.day == day and (@entries.has(day) or settled[..at].has(kept))
    }

    if not @entries.has(reading.day) { by_day[reading.day] = reading }
  }

  record = by_day.keys().sorted().map(day => by_day[day])
  prove every _, kept in by_day { record.has(kept) }
  prove every kept in record { by_day.get(kept.day) == kept }
  record
}

// Mailboxes that differ only in struck readings give the same record.
pub proof fn struck_mail_is_ignored(edits: Edits, a: [Reading], b: [Reading]) {
  require a.filter(reading => not is_struck(reading, edits.decisions))
    == b.filter(reading => not is_struck(reading, edits.decisions))
  claim if edits.settle(a) returns from_a {
    if edits.settle(b) returns from_b { from_a == from_b }
  }
}

// The order of the rows, and any repeats, change neither the record nor what's set aside.
pub proof fn order_is_ignored(a: Edits, b: Edits, mailed: [Reading], outcome: Outcome) {
  require every action: Action { orders(a.decisions, action) == orders(b.decisions, action) }
  claim a.dismisses(outcome) == b.dismisses(outcome)
  claim a.unstruck(mailed) == b.unstruck(mailed)
  claim if a.settle(mailed) returns by_a {
    if b.settle(mailed) returns by_b { by_a == by_b }
  }

  prove a.unstruck(mailed) == b.unstruck(mailed)
  prove every day: DayNumber { has_entry(day, a.decisions) == has_entry(day, b.decisions) }

  if a.settle(mailed) returns by_a {
    if b.settle(mailed) returns by_b { same_days(by_a, by_b) }
  }
}

proof fn same_days(a: [Reading], b: [Reading]) {
  require is_in_day_order(a), is_in_day_order(b)
  require every reading: Reading { a.has(reading) == b.has(reading) }
  claim a == b

  same_members_sorted(a, b, (x, y) => x.day < y.day)
}

// The sender is trimmed, as a sheet's cells are.
pub fn dismissal_of(outcome: Outcome) -> Action {
  :dismiss(unicode.trim(outcome.sender), outcome.received)
}

pub fn Edits.dismisses(self, outcome: Outcome) -> Bool {
  claim result == (outcome.problems.size > 0 and orders(@decisions, dismissal_of(outcome)))

  outcome.problems.size > 0 and @actions.has(dismissal_of(outcome))
}

pub fn Edits.leaves_unread(self, outcome: Outcome) -> Bool {
  outcome.problems.size > 0 and not @dismisses(outcome)
}

// Whether `action` strikes one of the message's readings, or dismisses it from the list.
pub spec fn applies_to(action: Action, outcome: Outcome) -> Bool {
  (outcome.problems.size > 0 and action == dismissal_of(outcome))
    or outcome.readings.any(reading => action == :strike(reading.day, reading.storage))
}

// Maps each action that matches any mail to the senders of that mail.
pub fn Edits.matches(self, outcomes: [Outcome]) -> Map<Action, Set<Text>> {
  claim every decision in @decisions {
    result.has(decision.action) == outcomes.any(outcome => applies_to(decision.action, outcome))
  }

  var senders = Map<Action, Set<Text>>()
  for at, outcome in outcomes {
    invariant every decision in @decisions {
      senders.has(decision.action) == outcomes[..at].any(done => applies_to(decision.action, done))
    }

    if @dismisses(outcome) {
      senders.get_or_insert(dismissal_of(outcome), Set()).add(outcome.sender)
    }

    for place, reading in outcome.readings {
      invariant every decision in @decisions {
        senders.has(decision.action)
          == (outcomes[..at].any(done => applies_to(decision.action, done))
            or (outcome.problems.size > 0 and decision.action == dismissal_of(outcome))
            or outcome.readings[..place].any(
              done => decision.action == :strike(done.day, done.storage)
            ))
      }

      if @strikes(reading) {
        senders.get_or_insert(:strike(reading.day, reading.storage), Set()).add(outcome.sender)
      }
    }
  }

  senders
}

// An entry needs nothing to match.
pub fn Edits.all_match(self, outcomes: [Outcome]) -> Bool {
  claim result == every decision in @decisions {
    decision.action is :enter(_, _, _)
      or outcomes.any(outcome => applies_to(decision.action, outcome))
  }

  matches = @matches(outcomes)
  @decisions.all(decision => decision.action is :enter(_, _, _) or matches.has(decision.action))
}
