import ./reading { Reading }
import ./record { Found }

fn reply(id: Str, answered: [Text]) -> Outcome {
  held = UndatedReply {
    found: Found { reading: Reading { day: 0, storage: 1 } },
    answers: answered,
  }

  Outcome { sender: "", subject: "", received: none, id, held }
}

test "a loop is left out, and a reply to it isn't" {
  outcomes = [reply("d", ["c"]), reply("c", ["a"]), reply("a", ["b"]), reply("b", ["a"])]
  expect answered_first(outcomes) == [1, 0]
  expect answered_first([reply("a", ["a"])]).is_empty()
}

test "the checks refuse a wrong order" {
  outcomes = [reply("b", ["a"]), reply("a", [])]
  expect not puts_answered_first([0, 1], outcomes)
  expect not leaves_out_only_loops([1], outcomes)
}

test "the checks pass for any three replies, whichever of them answer which" {
  subsets: List<List<Text>> = [
    [],
    ["a"],
    ["b"],
    ["c"],
    ["a", "b"],
    ["a", "c"],
    ["b", "c"],
    ["a", "b", "c"],
  ]
  outcomes = [
    reply("a", subsets[each(0..8)]),
    reply("b", subsets[each(0..8)]),
    reply(each("a", "c"), subsets[each(0..8)]),
  ]
  order = answered_first(outcomes)
  for at, outcome in outcomes {
    expect order.has(at) == not leads_to(outcome, outcome, outcomes, 3)
  }
}

fn leads_to(start: Outcome, goal: Outcome, all: [Outcome], steps: Int) -> Bool {
  steps > 0 and start.held is some(held) and all.any(other => {
    other.id is some(id)
      and held.answers.has(id)
      and (other == goal or leads_to(other, goal, all, steps - 1))
  })
}
