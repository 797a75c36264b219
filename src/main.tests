// These tests run the real main on a simulated machine, and try its files, output and exit codes
// with the brigade in demo/. The tests in command/ use the same machine, and have a file for each
// subject.
import server/scenarios { CommandResult, move_clock, run_command, start_command, write_file }

const demo_tables: Str = embed "../demo/tables.json"
pub const demo_history: Str = embed "../demo/history.jsonl"
const demo_report: Str = embed "../demo/report.txt"

pub const present = "2027-01-09T08:00:00Z"

pub fn present_moment() -> Moment { time.parse(present) else panic("that's a time") }

// Runs the scene at `present`, on a machine that has the demo's tables in t and its history in h.
pub fn with_tool(scene: fn()) {
  scenarios.run(main, autostart: false, files: [("t", demo_tables), ("h", demo_history)], () => {
    move_clock(present_moment() - Clock.now())
    scene()
  })
}

pub fn refusal(message: Str) -> CommandResult {
  CommandResult { exit_code: 2, stderr: "brigade: {message}\n" }
}

// The clock runs on while the command starts, so the present is only known to the second.
pub fn expect_dated_ahead(run: CommandResult, line: Int, at: Str) {
  expect run.exit_code == 2 and run.stdout.is_empty()
  expect run.stderr.starts_with(
    "brigade: -: line {line}: its time, {at}, is later than the present, {present.trim_suffix("Z")}"
  )
  expect run.stderr.ends_with("Z. Mend it, or use --at to report on another time.\n")
}

test "the exit code says whether the minimum is met" with scenarios {
  with_tool(() => {
    expect run_command("t h --at 2027-01-09T09:00:00+01:00")
      == CommandResult { exit_code: 1, stdout: demo_report }
    expect run_command("t h --at 2027-01-10T02:59:59Z").exit_code == 1

    rested = run_command("t - --at 2027-01-10T03:00:00Z", input: demo_history)
    expect rested.exit_code == 0
    expect rested.stdout.contains("Minimum: met until 2027-01-20T16:00:00Z\n")
    expect rested.stdout.contains("  team 1  deployable\n  team 2  backs up team 1\n")
  })
}

test "a replay of a call-out shows its backup, and warns of the later records" with scenarios {
  with_tool(() => {
    during = run_command("t h --at 2027-01-08T14:00:00Z").stdout
    expect during.contains("WARNING: this leaves out 3 later records, starting on line 42\n")
    expect during.contains("Teams underground: 1, with 1 standing by\n")
    expect during.contains("  team 1  backs up a team underground\n")
    expect run_command("t h --at 2027-01-08T16:00:00Z").stdout.contains(
      "One more team: not by waiting alone (from 2027-01-10T03:00:00Z, given enough serviced sets)\n"
    )
  })
}

test "the JSON reads back as the library's report" with scenarios {
  now = time.parse("2027-01-09T08:00:00Z") else panic("that's a time")
  report = readiness.assess(tables.parse(demo_tables), history.parse(demo_history), now)
  with_tool(() => {
    expect json.decode<Report>(run_command("t h --json --at 2027-01-09T08:00:00Z").stdout) == report
  })
}

test "bad input gives no report, and names the file" with scenarios {
  with_tool(() => {
    write_file("twice", demo_tables.replace(`"BG2"`, `"bg1"`))
    write_file("typo", demo_history.replace(`"rescuer": "Bram"`, `"rescuer": "Brom"`))
    expect run_command("twice h") == refusal("twice: bg1 is listed twice")
    expect run_command("t typo") == refusal("typo: line 2: the tables have no rescuer named Brom")
    expect run_command("t x") == refusal("x: no such file or folder")
    expect run_command("t h --at 2027-01-09").exit_code == 2
  })
}

test "rules that never lapse, and the ends of the calendar, give a report" with scenarios {
  with_tool(() => {
    var endless = Text(demo_tables)
    for span in ["365d", "90d", "180d", "31d"] { endless = endless.replace(span, "30000y") }
    write_file("endless", endless)
    expect run_command("endless h --at 9999-12-31T23:59:59Z").exit_code == 0
    expect run_command("endless h --at 9999-12-31T23:59:59Z --json").exit_code == 0
    expect run_command("endless h --at 0000-01-01T00:00:00Z").exit_code == 1
  })
}

test "output that's lost isn't taken for an answer" with scenarios {
  with_tool(() => {
    process = start_command("t h")
    process.close_output()
    expect process.wait_for_exit(1m) == 3
  })
}

// Changes one byte of either file, or cuts it short there.
test "damaged input is refused or reported on" (position: u16, new_byte: u8?, in_tables: Bool)
    with scenarios {
  var input = copy (if in_tables { demo_tables } else { demo_history }).bytes
  index = Int(position) % input.size
  if new_byte is some(byte) { input[index] = byte } else { input.truncate(index) }
  with_tool(() => {
    write_file(if in_tables { "t" } else { "h" }, input)
    run = run_command("t h --at 2027-01-09T08:00:00Z")
    expect run.exit_code <= 2 and run.stdout.is_empty() == (run.exit_code == 2)
  })
}
