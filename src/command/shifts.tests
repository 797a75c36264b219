// How outings are joined into shifts, and the rest that those earn.
import server/scenarios { CommandResult }
import ../main { refusal, with_tool }
import ./fixtures { Brigade, call_out, exercise, replay }

// Two hours from 27 degrees earn 24 hours of rest. The crews wear retired sets, which aren't
// counted.
const pair = Brigade {
  retired: "BG3, BG4",
  heat_rows: `[{"from_celsius": 27, "from_length": "2h", "rest": "24h"}]`,
}

// All that's printed when Bram is ready, and Ada is resting.
fn ada_rests(at: Str, until: Str) -> CommandResult {
  CommandResult {
    exit_code: 1,
    stdout: """
      Readiness at {at}
      Deployable teams: 0 (the minimum is 1)
      Minimum: NOT MET, then met from {until} until 2027-02-01T00:00:00Z
      Short of the minimum: 1 x member
      One more team: from {until}
      Short of one more: 1 x member

      Teams
        team 1  has no backup

      Ready
        Bram  until 2028-01-01T00:00:00Z  team 1 member  BG1

      Not ready
        Ada  resting until {until}

      Sets
        BG1  available until 2027-02-01T00:00:00Z
        BG2  available until 2027-02-01T00:00:00Z

      Forecast, if nothing more is recorded
        from {at}  0 deployable
        from {until}  1 deployable
        from 2027-02-01T00:00:00Z  0 deployable

      """,
  }
}

test "three hours in heat earn their rest, though the set was changed halfway" with scenarios {
  history = pair.prepared() + [
    call_out("05T08:00", "05T09:30", "Ada:BG3", 30),
    call_out("05T09:30", "05T11:00", "Ada:BG4", 30),
  ]

  with_tool(() => {
    expect pair.run("--at 2027-01-05T11:00:00Z", history)
      == ada_rests("2027-01-05T11:00:00Z", "2027-01-06T11:00:00Z")
  })
}

test "outings join across a break of up to join_within, at their highest temperature"
    with scenarios {
  brigade = Brigade { ..pair, join_within: "15m" }
  history = brigade.prepared() + [
    call_out("05T09:30", "05T10:00", "Ada:BG4", 20),
    exercise("05T08:00", "05T08:30", "Ada:BG3", 18),
    call_out("05T08:45", "05T09:15", "Ada:BG3", 27),
    call_out("05T08:00", "05T09:30", "Bram", 30),
    call_out("05T09:46", "05T11:00", "Bram", 30),
  ]

  with_tool(() => {
    expect brigade.run("--at 2027-01-05T11:00:00Z", history)
      == ada_rests("2027-01-05T11:00:00Z", "2027-01-06T10:00:00Z")
  })
}

test "a shift in two parts is one repeat for a later shift" with scenarios {
  brigade = Brigade {
    ..pair,
    heat_rows: `[{"from_celsius": 27, "rest": "12h"}, `
      + `{"from_celsius": 27, "from_length": "2h", "rest": "24h"}]`,
  }

  history = brigade.prepared() + [
    call_out("05T08:00", "05T09:30", "Ada:BG3", 28),
    call_out("05T09:30", "05T11:00", "Ada:BG4", 28),
    call_out("07T08:00", "07T09:00", "Ada:BG3", 28),
  ]

  with_tool(() => {
    expect brigade.run("--at 2027-01-07T12:00:00Z", history)
      == ada_rests("2027-01-07T12:00:00Z", "2027-01-08T09:00:00Z")
  })
}

test "rest that's cut short by more work is still owed" with scenarios {
  brigade = Brigade { rescuers: "Ada, Bram, Carys", sets: "S1, S2", join_within: "15m" }
  history = brigade.prepared() + [
    call_out("03T08:00", "03T10:00", "Ada, Bram", 30),
    call_out("04T04:00", "04T05:00", "Ada, Bram", 20),
    call_out("04T05:10", "04T06:00", "Ada", 28),
  ]

  expected = CommandResult {
    exit_code: 1,
    stdout: """
      Readiness at 2027-01-04T08:00:00Z
      Deployable teams: 0 (the minimum is 1)
      Minimum: NOT MET, then met from 2027-01-04T11:00:00Z until 2027-02-01T00:00:00Z
      Short of the minimum: 1 x member
      One more team: from 2027-01-04T11:00:00Z
      Short of one more: 1 x member

      Teams
        team 1  has no backup

      Ready
        Carys  until 2028-01-01T00:00:00Z  team 1 member  S1

      Not ready
        Ada   resting until 2027-01-06T00:00:00Z
        Bram  resting until 2027-01-04T11:00:00Z

      Sets
        S1  available until 2027-02-01T00:00:00Z
        S2  available until 2027-02-01T00:00:00Z

      Forecast, if nothing more is recorded
        from 2027-01-04T08:00:00Z  0 deployable
        from 2027-01-04T11:00:00Z  1 deployable
        from 2027-02-01T00:00:00Z  0 deployable

      """,
  }

  with_tool(() => {
    expect brigade.run("--at 2027-01-04T08:00:00Z", history) == expected
  })
}

test "practice is judged outing by outing" with scenarios {
  brigade = Brigade {
    ..pair,
    join_within: "15m",
    practice: `{"apparatus": {"sessions": 1, "within": "90d", "from_length": "2h"}}`,
  }

  history = brigade.prepared() + [
    exercise("05T08:00", "05T09:00", "Ada:BG3", 15, "apparatus"),
    exercise("05T09:00", "05T10:00", "Ada:BG3", 15, "apparatus"),
    exercise("05T08:00", "05T10:00", "Bram:BG4", 15, "apparatus"),
  ]

  with_tool(() => {
    expect brigade.run("--at 2027-01-05T11:00:00Z", history) == CommandResult {
      exit_code: 1,
      stdout: """
        Readiness at 2027-01-05T11:00:00Z
        Deployable teams: 0 (the minimum is 1)
        Minimum: NOT MET, and waiting won't restore it
        Short of the minimum: 1 x member
        One more team: not by waiting alone
        Short of one more: 1 x member

        Teams
          team 1  has no backup

        Ready
          Bram  until 2027-04-05T10:00:00Z  team 1 member  BG1

        Not ready
          Ada  needs apparatus practice

        Sets
          BG1  available until 2027-02-01T00:00:00Z
          BG2  available until 2027-02-01T00:00:00Z

        Forecast, if nothing more is recorded
          from 2027-01-05T11:00:00Z  0 deployable

        """,
    }
  })
}

test "join_within has to be a length of time" with scenarios {
  brigade = Brigade { ..pair, join_within: "-15m" }
  with_tool(() => {
    expect brigade.run(replay, brigade.prepared())
      == refusal(`tables: "heat.join_within": must be a length of time, such as 90d or 1h30m`)
  })
}
