// rulecurve MAILBOX CURVE [--dates month-first|day-first] [--edits FILE] [--csv]
//
// Reads the files and prints the report. No other module touches the outside world.
import cli
import io
import system
import extra/mbox
import extra/mime
import ./conventions { Conventions }
import ./curve_file { CurveFile }
import ./dates
import ./edits { Edits }
import ./edits_file
import ./envelope
import ./message
import ./outcome { Outcome, has_something_to_show }
import ./reading { is_believable }
import ./replies
import ./report
import ./unreadable { Unreadable, unreadable }

// Compares the storage in operators' gauge emails with a seasonal rule curve.
data Options {
  mailbox: cli.File,    // the exported mailbox, in mbox format
  curve: cli.File,      // a CSV file with the columns date, target (UNIT) and lower
  dates: dates.Order?,  // how to read a date such as 3/4/2027
  edits: cli.File?,     // a CSV file of corrections, with a row for each
  csv: Bool,            // print a CSV sheet with a row for each day, in place of the report
}

Options is cli.Cli {
  mailbox as "MAILBOX", curve as "CURVE", dates as "--dates", edits as "--edits", csv as "--csv"
}

// This is how an attached sheet that names no character set is decoded.
fn decoded_text(file: cli.File) -> Text {
  mime.decode_web_page_lossy(io.read(file.path()), "text/csv")
}

// An `io.Error` names its file. This does the same for a mistake in one.
fn mistake_in(file: cli.File, reason: Str) -> Unreadable {
  unreadable("\"{file.text()}\": {reason}")
}

fn read_curve(options: Options) -> CurveFile {
  text = decoded_text(options.curve)
  curve_file.parse(text, options.dates) catch e { fail mistake_in(options.curve, e.reason) }
}

fn read_edits(options: Options, conventions: Conventions) -> Edits {
  file = options.edits else return Edits.new(is_given: false)
  text = decoded_text(file)
  edits_file.parse(text, conventions) catch e { fail mistake_in(file, e.reason) }
}

// How much of the file has been fetched, and whether that stops in the middle of a line. The
// library doesn't say, and a message's bytes can't show it if its separator is what was cut.
data Fetched { bytes: Int = 0, is_mid_line: Bool = false }

// `envelope` has a reader too, so the claims below name this function to mean the file's.
fn next_mail(
  edit reader: mbox.Reader,
  edit file: io.Reader,
  edit fetched: Fetched,
) -> mbox.Message? {
  claim mbox.Reader.next.calls.size <= 1
  claim if succeeds { last mbox.Reader.next returned mail and mail == result }

  reader.next(() => {
    chunk = try file.next()
    fetched.bytes += chunk.size
    if chunk.last() is some(byte) { fetched.is_mid_line = byte != '\n' }
    chunk
  })
}

fn read_mailbox(path: Path, conventions: Conventions) -> List<Outcome> {
  claim if succeeds {
    result.all(outcome => has_something_to_show(outcome) and outcome.held is none)
  }

  claim if succeeds { result.all(outcome => outcome.readings.all(is_believable)) }

  // It reads to the end of the file, and gives an outcome for all but a server's own record.
  claim if succeeds { last next_mail returned none }
  claim after next_mail returned some(mail) {
    envelope.is_folder_data(mail) returned true or message.read(mail, conventions, _) called
  }

  // Nothing but the settling of replies comes between reading the messages and the result.
  claim if succeeds {
    last replies.settle(read) returned settled
      and settled == result
      and read.size == message.read.calls.size
      and result.size == read.size
      and every at, call in message.read.calls { call.result == read[at] }
  }

  var file = io.reader(path), reader = mbox.Reader.new(), fetched = Fetched {}
  var outcomes = List<Outcome>()
  reader.max_message_bytes = system.no_limit
  while next_mail(edit reader, edit file, edit fetched) is some(mail) {
    invariant outcomes.size == message.read.calls.size
    invariant every at, call in message.read.calls { call.result == outcomes[at] }

    is_cut_off = fetched.is_mid_line and reader.offset() == fetched.bytes
    if not envelope.is_folder_data(mail) {
      outcomes.push(message.read(mail, conventions, is_cut_off))
    }
  }

  replies.settle(outcomes)
}

fn read_files(options: Options) -> (List<Outcome>, CurveFile, Edits) {
  claim if succeeds {
    result.0.all(outcome => has_something_to_show(outcome) and outcome.held is none)
  }

  file = read_curve(options)
  conventions = Conventions {
    unit: file.unit,
    highest_target: file.curve.highest_target(),
    date_order: options.dates,
  }

  edits = read_edits(options, conventions)
  outcomes = read_mailbox(options.mailbox.path(), conventions) catch e {
    if e is io.Error(cause) { fail cause }
    fail mistake_in(options.mailbox, "{e}")
  }

  (outcomes, file, edits)
}

fn report_error(exit_code: u8, text: Str) -> u8 {
  io.report(exit_code, "rulecurve: {system.unquoted_line(text)}")
}

spec fn is_what_was_read(outcomes: [Outcome], file: CurveFile, edits: Edits) -> Bool {
  last read_mailbox returned all
    and all == outcomes
    and last read_curve returned curve
    and curve == file
    and last read_edits returned parsed
    and identical(parsed, edits)
}

spec fn is_all_clear(outcomes: [Outcome], edits: Edits) -> Bool {
  outcomes.size > 0
    and outcomes.all(outcome => outcome.problems.is_empty() or edits.dismisses(outcome))
    and edits.all_match(outcomes)
}

fn main() -> u8 {
  // Apart from --help, an exit code of 0 or 1 means that the whole report or sheet was printed.
  claim if result <= 1 {
    cli.read<Options> failed _ or any cli.read<Options> returned chosen {
      if chosen.csv {
        any report.csv_text(_, _, _) returned text { io.printed() == text }
      } else {
        any report.text(_, _, _) returned text { io.printed() == text }
      }
    }
  }

  // What the sheet has no place for goes to standard error.
  claim after report.csv_text(outcomes, _, edits) returned _ {
    result > 1 or any report.csv_notices(all, same) returned notices {
      all == outcomes
        and identical(same, edits)
        and if notices is some(shown) { io.print_error(shown.trim_suffix("\n")) called }
    }
  }

  // Files that can be used aren't refused.
  claim cli.read<Options> failed _
    or read_curve failed _
    or read_edits failed _
    or read_mailbox failed _
    or report.text called
    or report.csv_text called

  claim before read_mailbox(_, conventions) {
    last read_curve returned file and conventions.unit == file.unit
  }

  claim before report.text(outcomes, file, edits) { is_what_was_read(outcomes, file, edits) }
  claim before report.csv_text(outcomes, file, edits) { is_what_was_read(outcomes, file, edits) }

  claim every report.text(outcomes, _, edits) returned _ {
    if result <= 1 { (result == 0) == is_all_clear(outcomes, edits) }
  }

  claim every report.csv_text(outcomes, _, edits) returned _ {
    if result <= 1 { (result == 0) == is_all_clear(outcomes, edits) }
  }

  options = cli.read<Options>("rulecurve") catch e { return cli.report(e) }
  (outcomes, file, edits) = read_files(options) catch e {
    return match e {
      io.Error(cause) => report_error(2, "{cause}")
      Unreadable(cause) => report_error(2, cause.reason)
    }
  }

  printed = if options.csv {
    report.csv_text(outcomes, file, edits)
  } else {
    report.text(outcomes, file, edits)
  }

  io.with_stdout(add => add(printed)) catch e {
    return report_error(3, "the report is incomplete: {e}")
  }

  if options.csv and report.csv_notices(outcomes, edits) is some(notices) {
    io.print_error(notices.trim_suffix("\n"))
  }

  has_unread = outcomes.any(outcome => edits.leaves_unread(outcome))
  if outcomes.is_empty() or has_unread or not edits.all_match(outcomes) { 1 } else { 0 }
}
