// The lemmas behind `order_is_ignored`.
part of replies

// What `settle` claims.
spec fn follows_rule(mailbox: [Outcome], settled: [Outcome]) -> Bool {
  settled.size == mailbox.size and every at, outcome in mailbox {
    if thread_ends(outcome, mailbox) {
      if outcome.held is some(reply) and is_borne_out(reply, mailbox, settled) {
        is_used(outcome, settled[at])
      } else {
        is_listed(outcome, settled[at])
      }
    }
  }
}

spec fn has_same_mail(a: [Outcome], b: [Outcome]) -> Bool {
  a.size == b.size and a.all(outcome => b.has(outcome)) and b.all(outcome => a.has(outcome))
}

proof fn still_ends(outcome: Outcome, a: [Outcome], b: [Outcome], steps: Int, more: Int) {
  require has_same_mail(a, b), steps <= more
  decreases steps
  claim if ends_within(outcome, a, steps) { ends_within(outcome, b, more) }

  if steps > 0 {
    prove every other in b {
      if ends_within(other, a, steps - 1) { ends_within(other, b, more - 1) }
    } by {
      still_ends(other, a, b, steps - 1, more - 1)
    }
  }
}

// By induction on how far back the thread goes.
proof fn settle_alike(
  a: [Outcome],
  b: [Outcome],
  settled_a: [Outcome],
  settled_b: [Outcome],
  in_a: Int,
  in_b: Int,
  steps: Int,
) {
  require has_same_mail(a, b), follows_rule(a, settled_a), follows_rule(b, settled_b)
  require 0 <= in_a < a.size, 0 <= in_b < b.size, a[in_a] == b[in_b]
  require steps <= a.size, ends_within(a[in_a], a, steps)
  decreases steps
  claim settled_a[in_a] == settled_b[in_b]

  still_ends(a[in_a], a, a, steps, a.size)
  still_ends(a[in_a], a, b, steps, b.size)
  if a[in_a].held is some(reply) {
    prove every i in 0..a.size {
      every j in 0..b.size {
        if a[i] == b[j] and answers(reply, a[i]) { settled_a[i] == settled_b[j] }
      }
    } by {
      settle_alike(a, b, settled_a, settled_b, i, j, steps - 1)
    }

    prove is_borne_out(reply, a, settled_a) == is_borne_out(reply, b, settled_b)
  }
}
