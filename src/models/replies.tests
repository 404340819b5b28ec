// A slow model of the rule for replies that name no day. It shares no code with the program.
import random
import server/scenarios
import ../helpers { mail, run }

// Where a drawn message gives the day of its typed reading, if it has one.
type Typed = nothing | undated | date_line(Int) | in_subject(Int)

// `number` sets its sender, its figures and its receipt time. Days are in March 2026.
data Drawn {
  number: Int,
  id: Int?,
  answers: List<Int>,
  says_re: Bool,
  sent: Int,
  typed: Typed,
  sheet_days: List<Int>,
}

// With few days and ids, there are chains, loops, shared ids and answers to missing messages.
fn draw(edit rng: random.Rng, number: Int) -> Drawn {
  answers = List.filled_by([0, 0, 1, 1, 1, 1, 1, 2][rng.below(8)], _ => rng.below(7))
  Drawn {
    number,
    id: [some(number), number, number, number, number, rng.below(6), none][rng.below(7)],
    answers,
    says_re: rng.below(if answers.is_empty() { 5 } else { 2 }) == 0,
    sent: draw_day(edit rng),
    typed: match rng.below(8) {
      0 => :nothing
      1 => :date_line(draw_day(edit rng))
      2 => :in_subject(draw_day(edit rng))
      else => :undated
    },
    sheet_days: List.filled_by([0, 0, 0, 1, 1, 2][rng.below(6)], _ => draw_day(edit rng)),
  }
}

fn draw_day(edit rng: random.Rng) -> Int { [1, 1, 2][rng.below(3)] }

fn Drawn.text(self) -> Text {
  var headers = ""
  if @id is some(id) { headers.add("Message-ID: <{id}@id>\n") }
  if @answers.size > 0 {
    headers.add("In-Reply-To:{@answers.map(id => " <{id}@id>").join("\n")}\n")
  }

  headers.add("Subject: {if @says_re { "rE: " } else { "" }}Gauge")
  if @typed is :in_subject(day) { headers.add(" 2026-03-0{day}") }

  typed = match @typed {
    :nothing => "Hello"
    :undated | :in_subject(_) => "Storage: 5,10{@number}"
    :date_line(day) => "Date: 2026-03-0{day}\nStorage: 5,10{@number}"
  }

  rows = @sheet_days.map(day => "2026-03-0{day},520{@number}").join("\n")
  sent = "{@sent} Mar 2026 08:00 +0000"
  mail(
    "03 08:0{@number}",
    typed,
    headers,
    sender: "{@number}",
    sent: sent,
    sheet: "date,storage\n{rows}",
  )
}

// From here to the test is the model.
fn Drawn.is_undated_reply(self) -> Bool { @typed == :undated and (@says_re or @answers.size > 0) }

fn Drawn.leads_to(self, goal: Drawn, all: [Drawn], steps: Int) -> Bool {
  steps > 0 and @is_undated_reply() and all.any(other => {
    other.id is some(id)
      and @answers.has(id)
      and (other == goal or other.leads_to(goal, all, steps - 1))
  })
}

fn Drawn.typed_day(self, all: [Drawn]) -> Int? {
  match @typed {
    :nothing => none
    :date_line(day) | :in_subject(day) => day
    :undated if not @is_undated_reply() => @sent
    :undated if @answers.is_empty() or @leads_to(self, all, all.size) => none
    :undated => {
      for id in @answers {
        answered = all.filter(other => other.id == id)
        if answered.is_empty() or answered.any(other => other.days(all) != Set.of([@sent])) {
          return none
        }
      }

      @sent
    }
  }
}

fn Drawn.days(self, all: [Drawn]) -> Set<Int> {
  var days = Set.of(@sheet_days)
  if @typed_day(all) is some(day) { days.add(day) }
  days
}

test "any threads, in any order, put each reading on the model's day" (seed: u64) with scenarios {
  var rng = random.new(seed), drawn = List.filled_by(6, number => draw(edit rng, number))
  printed = run(drawn.map(mail => mail.text()).join("")).stdout
  for day in [1, 2] {
    row = printed.lines().first_where(line => line.starts_with("2026-03-0{day}"))
    storage = drawn.last_where(mail => mail.days(drawn).has(day)).map(mail => {
      "{if mail.sheet_days.has(day) { "5,20" } else { "5,10" }}{mail.number}.0"
    })

    expect row.map(line => Text(line.words().list()[1])) == storage
  }

  for mail in drawn {
    is_used = mail.typed_day(drawn) is not none
    expect printed.contains("5,10{mail.number}") == is_used

    listing = printed.cut_text("\n  {mail.number}@dam.example").1
    reason = listing.map(text => Text(text.lines()[1].trim()))
    expect reason
      == if mail.is_undated_reply() and not is_used {
        some("it's a reply that names no day, so ask for it with a Date line")
      } else if mail.days(drawn).is_empty() {
        some("no storage figure was found")
      } else {
        none
      }
  }

  // Only the listing at the end follows the mailbox's order.
  rng.shuffle(edit drawn)
  shuffled = run(drawn.map(mail => mail.text()).join("")).stdout
  expect shuffled.lines().sorted() == printed.lines().sorted()
}
