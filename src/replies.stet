// Settles whether a reply that names no day counts for the day that it was sent.
part proofs/replies

import ./outcome { Outcome, UndatedReply, age_complaint, has_something_to_show }
import ./reading { is_believable }
import ./threads { answered_first, answers, ends_within, thread_ends }

const reason = "it's a reply that names no day, so ask for it with a Date line"

spec fn answers_known_mail(reply: UndatedReply, mailbox: [Outcome]) -> Bool {
  reply.answers.size > 0 and every id in reply.answers { mailbox.any(other => other.id == id) }
}

// Whether `other` gave a reading for the reply's day, and for no other day. A reply that's too old
// is never used, and is told so if nothing else is wrong. So for it, those that were too old count.
spec fn agrees(reply: UndatedReply, other: Outcome) -> Bool {
  own = reply.found.reading
  (other.readings.size > 0 or (own.is_too_old() and other.too_old.size > 0))
    and (every reading in other.readings { reading.day == own.day })
    and (not own.is_too_old() or every day in other.too_old { day == own.day })
}

// Whether all that `reply` answers is in the mailbox, and agrees with it once that's `settled`.
spec fn is_borne_out(reply: UndatedReply, mailbox: [Outcome], settled: [Outcome]) -> Bool {
  settled.size == mailbox.size
    and answers_known_mail(reply, mailbox)
    and every i, other in mailbox {
      if answers(reply, other) { agrees(reply, settled[i]) }
    }
}

spec fn is_same_mail(before: Outcome, after: Outcome) -> Bool {
  after.sender == before.sender
    and after.subject == before.subject
    and after.received == before.received
    and after.id == before.id
    and after.held is none
}

// Whether `after` has the same readings as `before`, and the reason if one was held back.
spec fn is_listed(before: Outcome, after: Outcome) -> Bool {
  is_same_mail(before, after)
    and after.readings == before.readings
    and after.too_old == before.too_old
    and after.problems
      == if before.held is none { before.problems } else { before.problems + [reason] }
}

// Whether `after` has gained the reading that was held back, and any complaint about its rainfall.
// If that reading is too old, it has gained just that reason.
spec fn is_used(before: Outcome, after: Outcome) -> Bool {
  reply = before.held else return false
  reading = reply.found.reading
  is_same_mail(before, after)
    and if reading.is_too_old() {
      after.readings == before.readings
        and after.too_old == before.too_old + [reading.day]
        and after.problems == before.problems + [age_complaint(reading.day)]
    } else {
      after.readings == before.readings + [reading]
        and after.too_old == before.too_old
        and after.problems == match reply.found.rain_problem {
          some(problem) => before.problems + [problem]
          none => before.problems
        }
    }
}

// Uses or lists each reading that `message.read` held back. `outcomes` is the whole mailbox.
pub fn settle(outcomes: [Outcome]) -> List<Outcome> {
  claim result.size == outcomes.size
  claim every at, outcome in outcomes {
    is_listed(outcome, result[at])
      or (outcome.held is some(reply)
        and is_used(outcome, result[at])
        and is_borne_out(reply, outcomes, result))
  }

  claim every at, outcome in outcomes {
    if outcome.held is some(reply)
        and thread_ends(outcome, outcomes)
        and is_borne_out(reply, outcomes, result) {
      is_used(outcome, result[at])
    }
  }

  claim every at, outcome in outcomes {
    if has_something_to_show(outcome) or outcome.held is not none {
      has_something_to_show(result[at])
    }
  }

  claim every at, outcome in outcomes {
    if outcome.readings.all(is_believable) { result[at].readings.all(is_believable) }
  }

  // Each reply is listed until it's found to count. One that's `waiting` may still gain a reading,
  // so it bears out no other. So a reply is never wrongly used, whatever `order` is.
  by_id = positions_by_id(outcomes)
  order = answered_first(outcomes)
  var settled = all_listed(outcomes), waiting = Set.of(order)
  for place, at in order {
    invariant settled.size == outcomes.size
    invariant every done, outcome in outcomes {
      is_listed(outcome, settled[done])
        or (outcome.held is some(reply)
          and is_used(outcome, settled[done])
          and answers_known_mail(reply, outcomes)
          and every i, other in outcomes {
            if answers(reply, other) { not waiting.has(i) and agrees(reply, settled[i]) }
          })
    }

    invariant every i in waiting { order[place..].has(i) }
    invariant every done in order {
      if not waiting.has(done) and outcomes[done].held is some(reply) {
        (every i in waiting { not answers(reply, outcomes[i]) })
          and (is_used(outcomes[done], settled[done]) or not is_borne_out(reply, outcomes, settled))
      }
    }

    prove if outcomes[at].held is some(reply) {
      every i in waiting { not answers(reply, outcomes[i]) }
    }

    if outcomes[at].held is some(reply)
        and waiting.has(at)
        and counts(reply, settled, by_id, waiting) {
      settled[at] = used(outcomes[at], reply)
    }

    _ = waiting.swap_remove(at)
  }

  settled
}

// A message is settled the same way wherever it stands, and however the others are arranged.
pub proof fn order_is_ignored(a: [Outcome], b: [Outcome], in_a: Size, in_b: Size) {
  require is_permutation(a, b), in_a < a.size, in_b < b.size, a[in_a] == b[in_b]
  require thread_ends(a[in_a], a)
  claim if settle(a) returns settled_a {
    if settle(b) returns settled_b { settled_a[in_a] == settled_b[in_b] }
  }

  if settle(a) returns settled_a {
    if settle(b) returns settled_b { settle_alike(a, b, settled_a, settled_b, in_a, in_b, a.size) }
  }
}

fn all_listed(take outcomes: List<Outcome>) -> List<Outcome> {
  claim result.size == (old outcomes).size
  claim every at, outcome in old outcomes { is_listed(outcome, result[at]) }

  for edit outcome in outcomes {
    if outcome.held.take() is not none { outcome.problems.push(reason) }
  }

  outcomes
}

fn used(take outcome: Outcome, reply: UndatedReply) -> Outcome {
  outcome.held = none
  outcome.add(reply.found)
  outcome
}

// If the reply names several IDs, or several messages have one, they all have to agree.
fn counts(
  reply: UndatedReply,
  settled: [Outcome],
  by_id: Map<Text, List<Size>>,
  waiting: Set<Size>,
) -> Bool {
  reply.answers.size > 0 and reply.answers.all(id => {
    by_id.get(id) is some(answered)
      and answered.all(at => not waiting.has(at) and bears_out(settled[at], reply))
  })
}

fn bears_out(outcome: Outcome, reply: UndatedReply) -> Bool {
  claim result == agrees(reply, outcome)

  own = reply.found.reading
  too_old = if own.is_too_old() { outcome.too_old[..] } else { [] }
  outcome.readings.size + too_old.size > 0
    and outcome.readings.all(reading => reading.day == own.day)
    and too_old.all(day => day == own.day)
}

fn positions_by_id(outcomes: [Outcome]) -> Map<Text, List<Size>> {
  claim every id, positions in result {
    positions.size > 0 and every at in positions { at < outcomes.size and outcomes[at].id == id }
  }

  claim every at, outcome in outcomes {
    if outcome.id is some(id) { result.has(id) and result[id].has(at) }
  }

  var by_id = Map<Text, List<Size>>()
  for at, outcome in outcomes {
    if outcome.id is some(id) { by_id.get_or_insert(id, []).push(at) }
  }

  by_id
}
