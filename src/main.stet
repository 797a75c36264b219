// brigade TABLES HISTORY [--at TIME] [--json]
//   [--rota LENGTH --wear LENGTH --celsius N [--turnaround LENGTH]]
//
// Reads the two files, passes them to the library in brigade/, and prints its report or its rota.
import cli
import io
import json
import system
import time
import ./brigade/history
import ./brigade/incidents { Incident }
import ./brigade/readiness { Report }
import ./brigade/relief { Rota }
import ./brigade/tables { Celsius }
import ./display

// Says which mine rescuers can go underground, and when the brigade could field another team.
// Exits with 0 if the brigade has its minimum of teams, and with 1 if it doesn't.
// With --rota, it plans relief crews instead, and exits with 1 if their cover breaks.
data Options {
  tables: cli.File,
  history: cli.FileOrDash,
  at: time.Timestamp?,    // report as of this time, such as 2027-01-09T08:00:00Z, instead of now
  json: Bool,             // print the report or the rota as JSON
  rota: Duration?,        // plan a rota for this long, such as 48h (needs --wear and --celsius)
  wear: Duration?,        // how long each of the rota's crews is out
  celsius: Celsius?,      // how hot it is for the rota's crews
  turnaround: Duration?,  // suppose that each used set has a full service this long afterward
}

Options is cli.Cli {
  tables as "TABLES",
  history as "HISTORY",
  rota as "--rota LENGTH",
  wear as "--wear LENGTH",
  turnaround as "--turnaround LENGTH"
}

data MissingOptions { given: Text, missing: List<Text> }

// Returns none if the options ask for the report.
fn Options.incident(self) -> Incident? {
  if @rota is some(rota) and @wear is some(wear) and @celsius is some(celsius) {
    incident = Incident { rota, wear, celsius, turnaround: @turnaround }
    incident.check()
    return incident
  }

  var given = List<Text>(), missing = List<Text>()
  if @rota is none { missing.push("--rota") } else { given.push("--rota") }
  if @wear is none { missing.push("--wear") } else { given.push("--wear") }
  if @celsius is none { missing.push("--celsius") } else { given.push("--celsius") }
  if @turnaround is not none { given.push("--turnaround") }
  fail MissingOptions { given: try given.first(), missing }
}

type Answer = report(Report) | rota(Rota)

spec fn Answer.at(self) -> Moment {
  match self {
    :report(report) => report.at
    :rota(rota) => rota.at
  }
}

// Reads the files, and returns the incident's rota, or the report if there's no incident.
fn answer(options: Options, incident: Incident?) -> Answer {
  // A report or a rota on the present never leaves out an outing, a stand-down or a failed check,
  // and a rota never supposes that a call-out is shorter or cooler than its line says.
  claim if succeeds and options.at is none {
    last Clock.now returned now
      and result.at() == now
      and last history.parse returned records
      and history.has_no_bad_news_ahead(records, now)
      and if incident is some(asked) {
        every record in records { asked.does_justice_to(record, now) }
      } else {
        true
      }
  }

  brigade = tables.parse(io.read(options.tables.path()))
  records = history.parse(io.reader_or_stdin(options.history.path()).read_all())

  // The clock is read after the files. A history can be slow to arrive, as it is down a pipe, and a
  // record that's made in the meantime would otherwise seem to be dated ahead.
  match (incident, options.at) {
    (none, none) => :report(readiness.assess_present(brigade, records, Clock.now()))
    (none, some(at)) => :report(readiness.assess(brigade, records, at.moment()))
    (some(asked), none) => :rota(relief.plan_present(brigade, records, Clock.now(), asked))
    (some(asked), some(at)) => :rota(relief.plan(brigade, records, at.moment(), asked))
  }
}

fn Answer.output(self, as_json: Bool) -> Text {
  match self {
    :report(report) => if as_json { json_text(report) } else { display.text(report) }
    :rota(rota) => if as_json { json_text(rota) } else { display.rota_text(rota) }
  }
}

fn Answer.exit_code(self) -> u8 {
  match self {
    :report(report) => if report.minimum is :met(_) { 0 } else { 1 }
    :rota(rota) => if rota.breaks_at is none { 0 } else { 1 }
  }
}

fn json_text<T: json.Json>(value: T) -> Text { json.pretty(json.encode(value)) + "\n" }

// Prints the message on standard error, with any control characters escaped, and returns the code.
fn report_error(exit_code: u8, message: Str) -> u8 {
  io.report(exit_code, "brigade: {system.unquoted_line(message)}")
}

fn main() -> u8 {
  options = cli.read<Options>("brigade") catch e { return cli.report(e) }
  found = answer(options, options.incident()) catch e {
    return report_error(2, match e {
      MissingOptions(problem) => "{problem.given} needs {problem.missing.join(" and ")}"
      incidents.IncidentError(problem) => problem.text_with_prefix("--")
      tables.TablesError(problem) => "{options.tables.text()}: {problem}"
      history.HistoryError(problem) if problem.problem is :dated_ahead(_, _) =>
        "{options.history.text()}: {problem}. Mend it, or use --at to report on another time."
      history.HistoryError(problem) => "{options.history.text()}: {problem}"
      io.Error(problem) => problem.unquoted()
    })
  }

  io.write_stdout(found.output(options.json)) catch e {
    return report_error(3, "the output is incomplete: {e.text()}")
  }

  found.exit_code()
}
