// These tests run the real main on a simulated machine, with the brigade in demo/.
import server/scenarios { CommandResult, move_clock, run_command, start_command, write_file }
import ./brigade/tables { Name, Practice, Span, Tables }

const demo_tables: Str = embed "../demo/tables.json"
pub const demo_history: Str = embed "../demo/history.jsonl"
const demo_report: Str = embed "../demo/report.txt"

pub const present = "2027-01-09T08:00:00Z"

pub fn present_moment() -> Moment { time.parse(present) else panic("that's a time") }

// Runs the scene at `present`, on a machine that has the demo's tables in t and its history in h.
pub fn with_tool(scene: fn()) {
  scenarios.run(main, autostart: false, files: [("t", demo_tables), ("h", demo_history)], () => {
    move_clock(present_moment() - Clock.now())
    scene()
  })
}

pub fn refusal(message: Str) -> CommandResult {
  CommandResult { exit_code: 2, stderr: "brigade: {message}\n" }
}

test "the exit code says whether the minimum is met" with scenarios {
  with_tool(() => {
    expect run_command("t h --at 2027-01-09T09:00:00+01:00")
      == CommandResult { exit_code: 1, stdout: demo_report }
    expect run_command("t h --at 2027-01-10T02:59:59Z").exit_code == 1

    rested = run_command("t - --at 2027-01-10T03:00:00Z", input: demo_history)
    expect rested.exit_code == 0
    expect rested.stdout.contains("Minimum: met until 2027-01-20T16:00:00Z\n")
    expect rested.stdout.contains("  team 1  deployable\n  team 2  backs up team 1\n")
  })
}

test "a replay of a call-out shows its backup, and warns of the later records" with scenarios {
  with_tool(() => {
    during = run_command("t h --at 2027-01-08T14:00:00Z").stdout
    expect during.contains("WARNING: this leaves out 3 later records, starting on line 42\n")
    expect during.contains("Teams underground: 1, with 1 standing by\n")
    expect during.contains("  team 1  backs up a team underground\n")
    expect run_command("t h --at 2027-01-08T16:00:00Z").stdout.contains(
      "One more team: not by waiting alone (from 2027-01-10T03:00:00Z, given enough serviced sets)\n"
    )
  })
}

test "the JSON reads back as the library's report" with scenarios {
  now = time.parse("2027-01-09T08:00:00Z") else panic("that's a time")
  report = readiness.assess(tables.parse(demo_tables), history.parse(demo_history), now)
  with_tool(() => {
    expect json.decode<Report>(run_command("t h --json --at 2027-01-09T08:00:00Z").stdout) == report
  })
}

test "bad input gives no report, and names the file" with scenarios {
  with_tool(() => {
    write_file("twice", demo_tables.replace(`"BG2"`, `"bg1"`))
    write_file("typo", demo_history.replace(`"rescuer": "Bram"`, `"rescuer": "Brom"`))
    expect run_command("twice h") == refusal("twice: bg1 is listed twice")
    expect run_command("t typo") == refusal("typo: line 2: the tables have no rescuer named Brom")
    expect run_command("t x") == refusal("x: no such file or folder")
    expect run_command("t h --at 2027-01-09").exit_code == 2
  })
}

test "rules that never lapse, and the ends of the calendar, give a report" with scenarios {
  with_tool(() => {
    var endless = Text(demo_tables)
    for span in ["365d", "90d", "180d", "31d"] { endless = endless.replace(span, "30000y") }
    write_file("endless", endless)
    expect run_command("endless h --at 9999-12-31T23:59:59Z").exit_code == 0
    expect run_command("endless h --at 9999-12-31T23:59:59Z --json").exit_code == 0
    expect run_command("endless h --at 0000-01-01T00:00:00Z").exit_code == 1
  })
}

test "output that's lost isn't taken for an answer" with scenarios {
  with_tool(() => {
    process = start_command("t h")
    process.close_output()
    expect process.wait_for_exit(1m) == 3
  })
}

// Changes one byte of either file, or cuts it short there.
test "damaged input is refused or reported on" (position: u16, new_byte: u8?, in_tables: Bool)
    with scenarios {
  var input = copy (if in_tables { demo_tables } else { demo_history }).bytes
  index = Int(position) % input.size
  if new_byte is some(byte) { input[index] = byte } else { input.truncate(index) }
  with_tool(() => {
    write_file(if in_tables { "t" } else { "h" }, input)
    run = run_command("t h --at 2027-01-09T08:00:00Z")
    expect run.exit_code <= 2 and run.stdout.is_empty() == (run.exit_code == 2)
  })
}

// Ada and Bram each make a team, so the minimum is met while both are ready.
const pair_tables = """
  \{
    "team": \{"member": 1}, "minimum_teams": 1, "clearance_lasts": "365d", "practice": \{},
    "heat": \{
      "rows": [\{"from_celsius": 27, "from_length": "2h", "rest": "24h"}],
      "repeat_within": "72h", "repeat_adds": "12h"
    },
    "upkeep": \{"service_lasts": "180d", "check_lasts": "31d"},
    "rescuers": \{"Ada": ["member"], "Bram": ["member"]},
    "sets": ["BG1", "BG2"], "retired": ["BG3", "BG4"]
  }
  """

// The clock runs on while the command starts, so the present is only known to the second.
pub fn expect_dated_ahead(run: CommandResult, line: Int, at: Str) {
  expect run.exit_code == 2 and run.stdout.is_empty()
  expect run.stderr.starts_with(
    "brigade: -: line {line}: its time, {at}, is later than the present, {present.trim_suffix("Z")}"
  )
  expect run.stderr.ends_with("Z. Mend it, or use --at to report on another time.\n")
}

const rota_at = "--at 2027-01-05T08:00:00Z"

// Everyone is cleared, and then every set is serviced, at the start of 2027.
fn new_year_lines(brigade: Tables) -> List<Text> {
  at = `"at":"2027-01-01T00:00:00Z",`
  brigade.rescuers.keys().map(name => `{"type":"clearance",` + at + `"rescuer":"` + name + `"}`)
    + brigade.sets.map(name => `{"type":"service",` + at + `"set":"` + name + `"}`)
}

fn run_rota(options: Str, brigade: Tables, lines: [Text]) -> CommandResult {
  write_file("relief", json.encode(brigade))
  run_command("relief - {rota_at} {options}", input: lines.join("\n"))
}

fn run_report(brigade: Tables, lines: [Text]) -> CommandResult { run_rota("", brigade, lines) }

// A team is one member, and any work from 27 degrees earns 24 hours of rest.
fn brigade_of(rescuers: Str, sets: Str) -> Tables {
  brigade = tables.parse(pair_tables.replace(`"from_length": "2h", `, "")) catch e { panic("{e}") }
  Tables {
    ..brigade,
    rescuers: Map.of(rescuers.words().list(), name => (Name(name), [Name("member")])),
    sets: sets.words().map(name => Name(name)),
    retired: [],
  }
}

// Reports on a brigade in which everyone is cleared and every set is serviced.
fn run_names(rescuers: Str, sets: Str) -> CommandResult {
  brigade = brigade_of(rescuers, sets)
  run_report(brigade, new_year_lines(brigade))
}

test "a Turkish name can't be listed in small letters and again in capitals" with scenarios {
  (first, again) = each(("Yılmaz", "YILMAZ"), ("Ali", "ALİ"), ("İpek", "ipek"), ("Kır", "Kir"))
  with_tool(() => {
    expect run_names("{first} {again}", "S1 S2") == refusal("relief: {again} is listed twice")
    expect run_names("{first} Ada", "S1 S2").stdout.contains("  {first}  ")
  })
}

test "a name can't be listed again with its punctuation restyled" with scenarios {
  with_tool(() => {
    expect run_names("O'Neil O’Neil", "S1 S2") == refusal("relief: O’Neil is listed twice")
    expect run_names("Ada Bram", "BG-1 BG\u{2011}1")
      == refusal("relief: BG\u{2011}1 is listed twice")
    expect run_names("Ada Bram", "BG-1 BG1").exit_code == 0
  })
}

test "a name is printed as it's given, and the history has to spell it so" with scenarios {
  brigade = brigade_of("O’Neil Bram", "S1 S2")
  restyled = new_year_lines(brigade).map(line => line.replace("’", "'"))
  with_tool(() => {
    expect run_names("O’Neil Bram", "S1 S2").stdout.contains("  O’Neil  until ")
    expect run_report(brigade, restyled)
      == refusal("-: line 1: the tables have no rescuer named O'Neil")
  })
}

test "a history that holds only a byte-order mark is an empty one" with scenarios {
  marked = "\u{feff}" + each("", "\n", "\r\n")
  expected = CommandResult {
    exit_code: 1,
    stdout: """
      Readiness at 2027-01-05T08:00:00Z
      Deployable teams: 0 (the minimum is 1)
      Minimum: NOT MET, and waiting won't restore it
      Short of the minimum: 2 x member, 2 sets
      One more team: not by waiting alone
      Short of one more: 2 x member, 2 sets

      Not ready
        Ada   never cleared as fit
        Bram  never cleared as fit

      Sets
        BG-1  needs its first full service
        BG1   needs its first full service

      Forecast, if nothing more is recorded
        from 2027-01-05T08:00:00Z  0 deployable

      """,
  }

  with_tool(() => {
    expect run_report(brigade_of("Ada Bram", "BG-1 BG1"), [marked]) == expected
  })
}
