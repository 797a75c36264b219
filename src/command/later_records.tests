// Records that are dated after the report: which are refused, and which are left out with a
// warning.
import json
import time
import server/scenarios { CommandResult }
import ../brigade/readiness { Report }
import ../main { expect_dated_ahead, present, present_moment, refusal, with_tool }
import ./fixtures { Brigade, call_out, checked, cleared, exercise, replay, serviced, stood_down }

// The prepared history has four lines, so whatever is added to it starts on line 5.
const pair = Brigade { retired: "BG3, BG4" }

// Only the first three may be left out of a report on the present.
const later_records: List<Text> = [
  serviced("2999-01-05T08:00:00Z", "BG1"),
  checked("2999-01-05T08:00:00Z", "BG1", true),
  cleared("2999-01-05T08:00:00Z", "Ada"),
  checked("2999-06-01T08:00:00Z", "BG2", false),
  stood_down("2999-01-05T08:00:00Z", "Bram"),
]

test "a call-out that's dated ahead gives no report on the present" with scenarios {
  start = each("2027-01-09T09:30:00Z", "2999-01-05T08:00:00Z")
  history = pair.prepared() + [call_out(start, none, "Ada:BG1")]
  with_tool(() => {
    expect_dated_ahead(pair.run("", history), 5, start)
    expect_dated_ahead(pair.run("--json", history), 5, start)
  })
}

test "the refusal names the first line that can't be left out, and not the earliest"
    with scenarios {
  with_tool(() => {
    expect_dated_ahead(pair.run("", pair.prepared() + later_records), 8, "2999-06-01T08:00:00Z")

    harmless = pair.run("", pair.prepared() + later_records[..3])
    expect harmless.exit_code == 0
    expect harmless.stdout.contains(
      "WARNING: this leaves out 3 later records, starting on line 5\n"
    )
  })
}

test "with --at, every later record is left out with a warning" with scenarios {
  history = pair.prepared() + later_records
  with_tool(() => {
    expect pair.run("--at {present}", history).exit_code == 0
    expect pair.run("--at 2027-01-05T11:00:00Z", history) == CommandResult {
      exit_code: 0,
      stdout: """
        Readiness at 2027-01-05T11:00:00Z
        WARNING: this leaves out 5 later records, starting on line 5
        Deployable teams: 1 (the minimum is 1)
        Minimum: met until 2027-02-01T00:00:00Z
        One more team: not by waiting alone
        Short of one more: 2 x member, 2 sets

        Teams
          team 1  deployable
          team 2  backs up team 1

        Ready
          Ada   until 2028-01-01T00:00:00Z  team 1 member  BG1
          Bram  until 2028-01-01T00:00:00Z  team 2 member  BG2

        Sets
          BG1  available until 2027-02-01T00:00:00Z
          BG2  available until 2027-02-01T00:00:00Z

        Forecast, if nothing more is recorded
          from 2027-01-05T11:00:00Z  1 deployable
          from 2027-02-01T00:00:00Z  0 deployable

        """,
    }
  })
}

test "a history that can't be true is refused for that, and not for a date" with scenarios {
  ahead = stood_down("2999-01-05T08:00:00Z", "Bram")
  misspelled = stood_down("02T00:00", "Brom")
  again = call_out("2999-01-05T08:00:00Z", none, "Ada")
  with_tool(() => {
    expect pair.run("", pair.prepared() + [ahead, misspelled])
      == refusal("-: line 6: the tables have no rescuer named Brom")
    expect pair.run("", pair.prepared() + [again, again])
      == refusal("-: line 6: Ada is still out on line 5")
  })
}

table Kind     | may_be_left_out: Bool {
  exercise     | false
  call_out     | false
  stand_down   | false
  failed_check | false
  clearance    | true
  service      | true
  passed_check | true
}

data Entry { kind: Kind, minutes_ahead: i8, has_end: Bool }

fn minutes_from_now(count: Int) -> Text { "{time.Timestamp.of(present_moment() + 1m * count)}" }

fn Entry.line(self, rescuer: Str, set: Str) -> Text {
  at = minutes_from_now(@minutes_ahead)
  hour_later = minutes_from_now(Int(@minutes_ahead) + 60)
  end: Str? = if @has_end { hour_later } else { none }
  match @kind {
    :exercise => exercise(at, end, "{rescuer}:{set}", 20)
    :call_out => call_out(at, end, "{rescuer}:{set}", 20)
    :stand_down => stood_down(at, rescuer)
    :failed_check => checked(at, set, false)
    :clearance => cleared(at, rescuer)
    :service => serviced(at, set)
    :passed_check => checked(at, set, true)
  }
}

// Each entry has names of its own, so that no outings overlap. Two of the pairs are retired.
test "the present is refused just when it would leave out bad news" (entries: [Entry; 4])
    with scenarios {
  names = [("Ada", "BG1"), ("BG3", "BG3"), ("Bram", "BG2"), ("BG4", "BG4")]
  lines = List.filled_by(4, at => entries[at].line(names[at].0, names[at].1))
  with_tool(() => {
    run = pair.run("--json", pair.prepared() + lines)
    if entries.find_where(entry => entry.minutes_ahead > 0 and not entry.kind.may_be_left_out)
        is some(first) {
      expect_dated_ahead(run, 5 + first, minutes_from_now(entries[first].minutes_ahead))
    } else {
      later_lines = [5, 6, 7, 8].filter(line => entries[line - 5].minutes_ahead > 0)
      expect json.decode<Report>(run.stdout).later_lines == later_lines
    }
  })
}

test "a rota on the present leaves out what the report does, with the same warning" with scenarios {
  with_tool(() => {
    harmless = pair.run("--rota 2h --wear 2h --celsius 30", pair.prepared() + later_records[..3])
    expect harmless.exit_code == 0
    expect harmless.stdout.lines()[1..3]
      == ["WARNING: this leaves out 3 later records, starting on line 5", "Cover: unbroken"]
  })
}

test "a rota leaves out a later clearance, even if that would cost a crew its backup"
    with scenarios {
  brigade = Brigade { sets: "S1, S2" }
  history = brigade.prepared()
    + [cleared("05T08:10", "Bram", until: "05T08:30"), call_out("05T07:00", none, "Ada:S1")]

  expected = CommandResult {
    exit_code: 0,
    stdout: """
      Rota at 2027-01-05T08:00:00Z
      WARNING: this leaves out 1 later record, starting on line 5
      Cover: unbroken

      """,
  }

  with_tool(() => {
    expect brigade.run("{replay} --rota 1h --wear 2h --celsius 20", history) == expected
  })
}
