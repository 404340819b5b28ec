// The hydrologist's corrections, which apply once all the mail has been read.
import time { DayNumber }
import unicode
import ./amount { Amount }
import ./logbook
import ./message { Outcome }
import ./reading { Rain, Reading }

pub type Action =
  | strike(day: DayNumber, storage: Amount)
  | enter(day: DayNumber, storage: Amount, rain: Rain?)
  | dismiss(sender: Text, received: Moment?)

// `row` is the number that a spreadsheet shows beside it.
pub data Decision { row: Size, action: Action, note: Text = "" }

pub data SecondEntry { day: DayNumber }

// `actions` and `entries` index the decisions, so that a long sheet doesn't slow a large mailbox.
pub type Edits {
  pub readonly decisions: List<Decision>,
  actions: Set<Action>,
  entries: Map<DayNumber, Reading>,
}

pub fn Edits.new() -> Edits { Edits { decisions: [], actions: Set(), entries: Map() } }

pub fn or_empty(given: Edits?) -> Edits { given else Edits.new() }

pub fn Edits.add(edit self, decision: Decision) {
  if decision.action is :enter(day, storage, rain) {
    if @entries.has(day) { fail SecondEntry { day } }
    @entries[day] = Reading { day, storage, rain, source: :entered }
  }

  @actions.add(decision.action)
  @decisions.push(decision)
}

fn Edits.strikes(self, reading: Reading) -> Bool {
  @actions.has(:strike(reading.day, reading.storage))
}

pub fn Edits.unstruck(self, mailed: [Reading]) -> List<Reading> {
  mailed.filter(reading => not @strikes(reading))
}

// Returns the reading that counts for each day. `mailed` is in the mailbox's order.
pub fn Edits.settle(self, mailed: [Reading]) -> List<Reading> {
  unopposed = @unstruck(mailed).filter(reading => not @entries.has(reading.day))
  logbook.settle(unopposed + @entries.values())
}

// The sender is as the report prints it and a cell would hold it, since that's all there is to
// copy.
fn dismissal_of(outcome: Outcome) -> Action {
  :dismiss(unicode.trim(unicode.format_table([[outcome.sender]], [])), outcome.received)
}

pub fn Edits.dismisses(self, outcome: Outcome) -> Bool {
  outcome.problems.size > 0 and @actions.has(dismissal_of(outcome))
}

pub fn Edits.leaves_unread(self, outcome: Outcome) -> Bool {
  outcome.problems.size > 0 and not @dismisses(outcome)
}

// Maps each action that matches any mail to the senders of that mail.
pub fn Edits.matches(self, outcomes: [Outcome]) -> Map<Action, Set<Text>> {
  var senders = Map<Action, Set<Text>>()
  for outcome in outcomes {
    if @dismisses(outcome) {
      senders.get_or_insert(dismissal_of(outcome), Set()).add(outcome.sender)
    }

    for reading in outcome.readings {
      if @strikes(reading) {
        senders.get_or_insert(:strike(reading.day, reading.storage), Set()).add(outcome.sender)
      }
    }
  }

  senders
}

// An entry needs nothing to match.
pub fn Edits.all_match(self, outcomes: [Outcome]) -> Bool {
  matches = @matches(outcomes)
  @decisions.all(decision => decision.action is :enter(_, _, _) or matches.has(decision.action))
}
