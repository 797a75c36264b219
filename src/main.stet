// brigade TABLES HISTORY [--at TIME] [--json]
//
// Reads the two files, passes them to the library in brigade/, and prints its report.
import cli
import io
import json
import system
import time
import ./brigade/history
import ./brigade/readiness { Report }
import ./brigade/tables
import ./display

// Says which mine rescuers can go underground, and when the brigade could field another team.
// Exits with 0 if the brigade has its minimum of teams, and with 1 if it doesn't.
data Options {
  tables: cli.File,
  history: cli.FileOrDash,
  at: time.Timestamp?,  // report as of this time, such as 2027-01-09T08:00:00Z, instead of now
  json: Bool,           // print the report as JSON
}

Options is cli.Cli { tables as "TABLES", history as "HISTORY" }

fn assess(options: Options) -> Report {
  // A report on the present never leaves out an outing, a stand-down or a failed check.
  claim if succeeds and options.at is none {
    last Clock.now returned now
      and result.at == now
      and last history.parse returned records
      and every record in records { record.at() <= now or not record.must_be_counted() }
  }

  brigade = tables.parse(io.read(options.tables.path()))
  records = history.parse(io.reader_or_stdin(options.history.path()).read_all())
  if options.at is some(at) {
    readiness.assess(brigade, records, at.moment())
  } else {
    readiness.assess_present(brigade, records, Clock.now())
  }
}

// Prints the message on standard error, with any control characters escaped, and returns the code.
fn report_error(exit_code: u8, message: Str) -> u8 {
  io.report(exit_code, "brigade: {system.unquoted_line(message)}")
}

fn main() -> u8 {
  options = cli.read<Options>("brigade") catch e { return cli.report(e) }
  report = assess(options) catch e {
    return report_error(2, match e {
      tables.TablesError(problem) => "{options.tables.text()}: {problem}"
      history.HistoryError(problem) if problem.problem is :dated_ahead(_, _) =>
        "{options.history.text()}: {problem}. Mend it, or use --at to report on another time."
      history.HistoryError(problem) => "{options.history.text()}: {problem}"
      io.Error(problem) => problem.unquoted()
    })
  }

  output = if options.json { json.pretty(json.encode(report)) + "\n" } else { display.text(report) }
  io.write_stdout(output) catch e {
    return report_error(3, "the output is incomplete: {e.text()}")
  }

  if report.minimum is :met(_) { 0 } else { 1 }
}
