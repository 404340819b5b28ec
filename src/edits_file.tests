import server/scenarios { CommandResult, run_command }
import ./helpers { acre_feet, mail, refused, run, with_files }

// 2026-03-04
const day = 20_516

fn actions(text: Str) -> List<Action> {
  parse(text, acre_feet).decisions.map(decision => decision.action)
}

fn refusal(text: Str) -> Text {
  _ = parse(text, acre_feet) catch e { return e.reason }
  "accepted"
}

test "edits as a spreadsheet saves them" {
  text = each(
    "action,date,storage\nstrike,2026-03-04,1170",
    "\u{feff}Storage (AF),Who,ACTION,Date\r\n\"1,170\",me, Strike ,4 March 2026\r\n",
    "action\tday\tstorage\nSTRIKE\t2026-03-04\t1,170.0 af",
    "action;date;storage;note\nstrike;2026-03-04;1170;1,170 was a slip",
    "action,Day,date,Corrected storage,storage (af)\nstrike,Wed,2026-03-04,11700,1170",
  )
  expect actions(text) == [:strike(day, 1170)]
}

test "rows are numbered as a spreadsheet would" {
  text =
    "Pine Lake\n\naction,date,storage,Note\nstrike,2026-03-04,1,\"a\nb\"\n,,,\nstrike,2026-03-04,2"
  expect parse(text, acre_feet).decisions == [
    Decision { row: 4, action: :strike(day, 1), note: "a\nb" },
    Decision { row: 6, action: :strike(day, 2) },
  ]
}

test "only the action's heading is needed" {
  expect actions(each("action", "note,action\n")).is_empty()
  expect refusal(each("", "date,storage\n2026-03-04,5")) == `no row has the heading "action"`
  expect refusal("action,storage\nstrike,5") == "row 2: it has no date"
  expect refusal("action,date\nstrike,2026-03-04") == "row 2: it has no storage"
}

test "mistakes in the sheet as a whole" {
  expect refusal("action,Action") == `it has two "action" columns`
  expect refusal("action,storage,storage (af)") == `it has two "storage" columns`
  expect refusal("action,date\nstrike,\"2026").starts_with("it isn't valid CSV")
  expect refusal("Strike,2026-03-04,5\naction,date,storage") == "row 1: it's above the headings"
}

test "a mistake in a date or a storage names its row" {
  (cells, reason) = each(
    (",5", "it has no date"),
    ("2026-03-04,", "it has no storage"),
    ("soon,5", `"soon" isn't a date`),
    ("3/4/2026,5", `"3/4/2026" could mean`),
    ("Monday 2026-03-04,5", "the weekday"),
    ("1899-12-31,5", "1899-12-31 is before 1900"),
    ("2026-03-04,-5", `the storage "-5" isn't a number`),
    ("2026-03-04,78%", `the storage "78%" is in "%"`),
    ("2026-03-04,1,170", `"1,170" may be one number`),
    ("2026-03-04,5,a,b", "it has more cells"),
  )
  text = "action,date,storage,note\nstrike,1900-01-01,5\n{each("strike", "enter")},{cells}"
  expect refusal(text).starts_with("row 3: {reason}")
}

test "a storage follows its heading's unit and the sheet's separator" {
  expect refusal("action,date,storage (ML)\nstrike,2026-03-04,5").contains(`is in "ML"`)
  expect refusal("action;date;storage\nstrike;2026-03-04;1.170").contains("thousands or a fraction")
}

test "each row needs an action that's known" {
  expect refusal("action,note\n,to do") == "row 2: it has no action"
  expect refusal("action\ndelete").starts_with(`row 2: the action "delete" isn't strike`)
}

test "an entry may have a rainfall, which a strike ignores" {
  top = "action,date,storage,Rainfall (mm)\n"
  (cell, rain) = each(
    ("", none),
    ("2", some(Rain.depth(2, "mm"))),
    ("0.2 in", some(Rain.depth(0.2, "in"))),
    ("T", some(Rain.trace)),
  )
  expect actions("{top}Enter,2026-03-04,5,{cell}") == [:enter(day, 5, rain)]
  expect actions("{top}strike,2026-03-04,5,wet") == [:strike(day, 5)]
  expect refusal("{top}enter,2026-03-04,5,wet").starts_with(`row 2: the rainfall "wet"`)
}

test "a day has one entry at most, however it's written" {
  text =
    "action,date,storage\nenter,2026-03-04,5\nenter,2026-03-05,5\nenter,4 Mar 2026,{each(5, 6)}"
  expect refusal(text) == "row 4: it's a second entry for 2026-03-04"
}

test "a dismissal needs a sender, and a time that's empty or can be read" {
  top = "action,Sender,RECEIVED\n"
  expect actions("{top}Dismiss,a@b,{each("1970-01-01T00:01:00Z", "1970-01-01T01:01:00+01:00")}")
    == [:dismiss("a@b", Moment.from_seconds(60))]
  expect actions(each("{top}dismiss,a@b,", "action,sender\ndismiss,a@b")) == [:dismiss("a@b", none)]
  expect refusal("{top}dismiss,,2026-03-04T08:00:00Z") == "row 2: it has no sender"

  when = each("noon", "2026-03-04", "2026-03-04T08:00:00", "2026-02-30T08:00:00Z")
  expect refusal("{top}dismiss,a@b,{when}")
    == "row 2: \"{when}\" isn't a time such as 2027-03-01T08:00:00Z"
}

test "the cells that an action doesn't use are ignored" {
  text = """
    action,date,storage,rain,sender,received
    dismiss,soon,11,710,a@b,
    dismiss,,,wet,a@b,
    strike,2026-03-04,5,wet,,noon
    enter,2026-03-04,5,,,noon
    """
  expect actions(text)
    == [:dismiss("a@b", none), :dismiss("a@b", none), :strike(day, 5), :enter(day, 5, none)]
}

test "edits that can't be used refuse the run" with scenarios {
  with_files("", () => {
    expect run_command("mail curve --edits x") == refused(`"x": no such file or folder`)
    expect run_command("mail curve --edits curve")
      == refused(`"curve": no row has the heading "action"`)
  })
}

test "an edit above the headings refuses the run" with scenarios {
  sheet = "strike,2026-03-01,17110\naction,date,storage\n"
  expect run(mail("01 16:00", "Storage: 17,110"), edits: sheet)
    == refused(`"edits": row 1: it's above the headings`)
}

test "a note is decoded as a sheet is, and can't write to the terminal" with scenarios {
  text = "action,date,storage,note\nstrike,2026-03-01,5,\"é\n\u{1b}c\"\n"
  windows = text.char_list().map(c => u8(Int(c)))
  utf16 = [u8(0xff), 0xfe] + windows.flat_map(byte => [byte, 0])
  expect run("", edits: each(copy text.bytes, windows, utf16)).stdout
    .ends_with("Edits: 1\n  row 2: matches nothing (é\u{fffd}\u{fffd}c)\n")
}

test "a rain column that isn't the day's is ignored in the edits" with scenarios {
  expected = """
    Storage against the rule curve (af)
    Date         Storage    Target     Lower  Vs target  Rain  Notes
    2026-03-01  11,710.0  12,000.0  11,000.0     -290.0
    2026-03-02  11,700.0  12,000.0  11,000.0     -300.0        entered

    Days below the lower band: 0 of 2

    Gaps too long to fill: 0

    Conflicting readings: 0

    Messages that couldn't be read in full: 0 of 1

    Dismissed messages: 0

    Edits: 1
      row 2: entered 11,700 for 2026-03-02

    """
  sheet = "action,date,storage,Rain (cm)\nenter,2026-03-02,11700,2\n"
  expect run(mail("01 16:00", "Storage: 11,710"), edits: sheet)
    == CommandResult { exit_code: 0, stdout: expected }
}
