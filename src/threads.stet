// Orders the replies that name no day, so that each can be judged after those that it answers.
import graph
import ./outcome { Outcome, UndatedReply }

pub spec fn answers(reply: UndatedReply, other: Outcome) -> Bool {
  other.id is some(id) and reply.answers.has(id)
}

// Whether every way back from `outcome`, by what's answered, passes at most `steps` held replies.
pub spec fn ends_within(outcome: Outcome, mailbox: [Outcome], steps: Int) -> Bool {
  decreases steps

  reply = outcome.held else return true
  steps > 0 and every other in mailbox {
    if answers(reply, other) { ends_within(other, mailbox, steps - 1) }
  }
}

// Whether `outcome` neither is in a loop of held replies nor leads to one. Without a loop, no way
// back is longer than the mailbox.
pub spec fn thread_ends(outcome: Outcome, mailbox: [Outcome]) -> Bool {
  ends_within(outcome, mailbox, mailbox.size)
}

// Whether `order` only has held replies, and none of them answers itself or a later one.
pub spec fn is_answered_first(order: [Size], outcomes: [Outcome]) -> Bool {
  order.all(at => at < outcomes.size) and every j, at in order {
    outcomes[at].held is some(reply)
      and every k in j..order.size { not answers(reply, outcomes[order[k]]) }
  }
}

// A reply leads to the IDs that it answers, and an ID to the held replies that have it.
type Node = reply(Size) | id(Text)

// Lists the position of each held reply after those that it answers. It leaves out any in a loop.
pub fn answered_first(outcomes: [Outcome]) -> List<Size> {
  claim is_answered_first(result, outcomes)
  claim every at, outcome in outcomes {
    if outcome.held is not none and thread_ends(outcome, outcomes) { result.has(at) }
  }

  var nodes = List<Node>(), edges = List<(Node, Node)>()
  for at, outcome in outcomes {
    reply = outcome.held else continue
    nodes.push(:reply(at))
    for id in reply.answers { edges.push((:reply(at), :id(id))) }
    if outcome.id is some(id) { edges.push((:id(id), :reply(at))) }
  }

  order = graph.strongly_connected_components(nodes, edges).filter_map(group => {
    if group is [:reply(at)] { at } else { none }
  })

  // The library has no claims about its components, so what's needed of them is checked.
  if not (puts_answered_first(order, outcomes) and leaves_out_only_loops(order, outcomes)) {
    panic("each component comes after those that it leads to, and only a loop joins nodes in one")
  }

  order
}

fn puts_answered_first(order: [Size], outcomes: [Outcome]) -> Bool {
  claim if result { is_answered_first(order, outcomes) }

  var later_ids = Set<Text>()
  for place, at in reverse order {
    invariant every later in order[place..] {
      if outcomes[later].id is some(id) { later_ids.has(id) }
    }

    reply = outcomes[at].held else return false
    if outcomes[at].id is some(id) { later_ids.add(id) }
    if reply.answers.any(id => later_ids.has(id)) { return false }
  }

  true
}

spec fn is_left_out(at: Int, order: [Size], outcomes: [Outcome]) -> Bool {
  0 <= at < outcomes.size and outcomes[at].held is not none and not order.has(at)
}

spec fn each_left_out_answers_another(order: [Size], outcomes: [Outcome]) -> Bool {
  every at, outcome in outcomes {
    if outcome.held is some(reply) and not order.has(at) {
      any i in 0..outcomes.size {
        is_left_out(i, order, outcomes) and answers(reply, outcomes[i])
      }
    }
  }
}

// If each held reply that's left out answers another, following them never comes to an end.
fn leaves_out_only_loops(order: [Size], outcomes: [Outcome]) -> Bool {
  claim every at, outcome in outcomes {
    if result and is_left_out(at, order, outcomes) { not thread_ends(outcome, outcomes) }
  } by {
    never_ends(at, order, outcomes, outcomes.size)
  }

  placed = Set.of(order)
  var ids = Set<Text>()
  for at, outcome in outcomes {
    invariant every id in ids {
      any i in 0..outcomes.size { is_left_out(i, order, outcomes) and outcomes[i].id == id }
    }

    if outcome.held is not none and not placed.has(at) and outcome.id is some(id) { ids.add(id) }
  }

  every at, outcome in outcomes {
    placed.has(at) or outcome.held is not some(reply) or reply.answers.any(id => ids.has(id))
  }
}

proof fn never_ends(at: Int, order: [Size], outcomes: [Outcome], steps: Int) {
  require each_left_out_answers_another(order, outcomes)
  decreases steps
  claim if is_left_out(at, order, outcomes) { not ends_within(outcomes[at], outcomes, steps) }

  if steps > 0 {
    prove every i in 0..outcomes.size {
      if is_left_out(i, order, outcomes) { not ends_within(outcomes[i], outcomes, steps - 1) }
    } by {
      never_ends(i, order, outcomes, steps - 1)
    }
  }
}
