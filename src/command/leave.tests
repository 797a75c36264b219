// Leave, in the report and in a rota.
import json
import server/scenarios { CommandResult }
import ../main { refusal, with_tool }
import ./fixtures { Brigade, call_out, cleared, on_leave, replay }

const three_sets = Brigade { sets: "BG1, BG2, BG3" }

test "someone on leave isn't ready until they're back" with scenarios {
  history = three_sets.prepared() + [on_leave("04T00:00", "11T00:00", "Ada")]
  expected = CommandResult {
    exit_code: 1,
    stdout: """
      Readiness at 2027-01-05T08:00:00Z
      Deployable teams: 0 (the minimum is 1)
      Minimum: NOT MET, then met from 2027-01-11T00:00:00Z until 2027-02-01T00:00:00Z
      Short of the minimum: 1 x member
      One more team: from 2027-01-11T00:00:00Z
      Short of one more: 1 x member

      Teams
        team 1  has no backup

      Ready
        Bram  until 2028-01-01T00:00:00Z  team 1 member  BG1

      Not ready
        Ada  away until 2027-01-11T00:00:00Z

      Sets
        BG1  available until 2027-02-01T00:00:00Z
        BG2  available until 2027-02-01T00:00:00Z
        BG3  available until 2027-02-01T00:00:00Z

      Forecast, if nothing more is recorded
        from 2027-01-05T08:00:00Z  0 deployable
        from 2027-01-11T00:00:00Z  1 deployable
        from 2027-02-01T00:00:00Z  0 deployable

      """,
  }

  with_tool(() => { expect three_sets.run(replay, history) == expected })
}

test "a leave counts at its start but not at its end, and may be a retired rescuer's"
    with scenarios {
  brigade = Brigade { ..three_sets, rescuers: "Ada, Bram, Carys", retired: "Olive" }
  history = brigade.prepared() + [
    on_leave("05T08:00", "06T08:00", "Ada"),
    on_leave("02T00:00", "05T08:00", "Bram"),
    on_leave("02T00:00", "09T00:00", "Olive"),
  ]

  expected = CommandResult {
    exit_code: 0,
    stdout: """
      Readiness at 2027-01-05T08:00:00Z
      Deployable teams: 1 (the minimum is 1)
      Minimum: met until 2027-02-01T00:00:00Z
      One more team: not by waiting alone
      Short of one more: 2 x member, 1 set

      Teams
        team 1  deployable
        team 2  backs up team 1

      Ready
        Bram   until 2028-01-01T00:00:00Z  team 1 member  BG1
        Carys  until 2028-01-01T00:00:00Z  team 2 member  BG2

      Not ready
        Ada  away until 2027-01-06T08:00:00Z

      Sets
        BG1  available until 2027-02-01T00:00:00Z
        BG2  available until 2027-02-01T00:00:00Z
        BG3  available until 2027-02-01T00:00:00Z

      Forecast, if nothing more is recorded
        from 2027-01-05T08:00:00Z  1 deployable
        from 2027-02-01T00:00:00Z  0 deployable

      """,
  }

  with_tool(() => { expect brigade.run(replay, history) == expected })
}

test "leaves that overlap are one, and a call-out doesn't end them" with scenarios {
  brigade = Brigade { ..three_sets, heat_rows: `[{"from_celsius": 27, "rest": "4h"}]` }
  history = brigade.prepared() + [
    on_leave("04T00:00", "07T00:00", "Ada"),
    on_leave("02T00:00", "09T00:00", "Ada"),
    call_out("05T04:00", "05T06:00", "Ada:BG1", 30),
  ]

  expected = CommandResult {
    exit_code: 1,
    stdout: """
      Readiness at 2027-01-05T08:00:00Z
      Deployable teams: 0 (the minimum is 1)
      Minimum: NOT MET, then met from 2027-01-09T00:00:00Z until 2027-02-01T00:00:00Z
      Short of the minimum: 1 x member
      One more team: from 2027-01-09T00:00:00Z
      Short of one more: 1 x member

      Teams
        team 1  has no backup

      Ready
        Bram  until 2028-01-01T00:00:00Z  team 1 member  BG2

      Not ready
        Ada  resting until 2027-01-05T10:00:00Z, away until 2027-01-09T00:00:00Z

      Sets
        BG1  used, and needs a full service
        BG2  available until 2027-02-01T00:00:00Z
        BG3  available until 2027-02-01T00:00:00Z

      Forecast, if nothing more is recorded
        from 2027-01-05T08:00:00Z  0 deployable
        from 2027-01-09T00:00:00Z  1 deployable
        from 2027-02-01T00:00:00Z  0 deployable

      """,
  }

  with_tool(() => { expect brigade.run(replay, history) == expected })
}

test "a clearance runs out during leave" with scenarios {
  history = three_sets.prepared()
    + [cleared("02T00:00", "Ada", until: "10T00:00"), on_leave("04T00:00", "11T00:00", "Ada")]

  expected = CommandResult {
    exit_code: 1,
    stdout: """
      Readiness at 2027-01-05T08:00:00Z
      Deployable teams: 0 (the minimum is 1)
      Minimum: NOT MET, and waiting won't restore it
      Short of the minimum: 1 x member
      One more team: not by waiting alone
      Short of one more: 1 x member

      Teams
        team 1  has no backup

      Ready
        Bram  until 2028-01-01T00:00:00Z  team 1 member  BG1

      Not ready
        Ada  away until 2027-01-11T00:00:00Z

      Sets
        BG1  available until 2027-02-01T00:00:00Z
        BG2  available until 2027-02-01T00:00:00Z
        BG3  available until 2027-02-01T00:00:00Z

      Forecast, if nothing more is recorded
        from 2027-01-05T08:00:00Z  0 deployable

      """,
  }

  with_tool(() => { expect three_sets.run(replay, history) == expected })
}

test "leave that's booked for next year changes nothing" with scenarios {
  history =
    three_sets.prepared() + [on_leave("2028-03-01T00:00:00Z", "2028-03-15T00:00:00Z", "Bram")]

  expected = CommandResult {
    exit_code: 0,
    stdout: """
      Readiness at 2027-01-05T08:00:00Z
      Deployable teams: 1 (the minimum is 1)
      Minimum: met until 2027-02-01T00:00:00Z
      One more team: not by waiting alone
      Short of one more: 2 x member, 1 set

      Teams
        team 1  deployable
        team 2  backs up team 1

      Ready
        Ada   until 2028-01-01T00:00:00Z  team 1 member  BG1
        Bram  until 2028-01-01T00:00:00Z  team 2 member  BG2

      Sets
        BG1  available until 2027-02-01T00:00:00Z
        BG2  available until 2027-02-01T00:00:00Z
        BG3  available until 2027-02-01T00:00:00Z

      Forecast, if nothing more is recorded
        from 2027-01-05T08:00:00Z  1 deployable
        from 2027-02-01T00:00:00Z  0 deployable

      """,
  }

  with_tool(() => { expect three_sets.run(replay, history) == expected })
}

test "a leave that ends as it begins is refused" with scenarios {
  history = three_sets.prepared() + [on_leave("04T00:00", "2027-01-04T01:00:00+01:00", "Ada")]
  with_tool(() => {
    expect three_sets.run(replay, history)
      == refusal("-: line 6: it has to end later than it begins")
  })
}

test "a rota's gap ends when a leave does" with scenarios {
  history = three_sets.prepared() + [on_leave("04T00:00", "05T11:00", "Ada")]
  expected = CommandResult {
    exit_code: 1,
    stdout: """
      Rota at 2027-01-05T08:00:00Z
      Cover: breaks at 2027-01-05T08:00:00Z
      2027-01-05T08:00:00Z to 2027-01-05T11:00:00Z
        gap: short of 1 x member
      2027-01-05T11:00:00Z to 2027-01-05T13:00:00Z
        crew: Ada (member, BG1)
        backup: Bram (member, BG2)

      """,
  }

  with_tool(() => {
    expect three_sets.run("{replay} --rota 5h --wear 2h --celsius 20 --turnaround 1h", history)
      == expected
  })
}

test "booked leave is no mistake at present, and the JSON gives it as a reason" with scenarios {
  pair = Brigade {}
  history = pair.prepared() + [on_leave("10T00:00", "12T00:00", "Ada")]
  with_tool(() => {
    for options in ["", "--rota 2h --wear 2h --celsius 20"] {
      run = pair.run(options, history)
      expect run.exit_code == 0 and run.stderr.is_empty() and not run.stdout.contains("WARNING")
    }

    report = json.parse(pair.run("--json --at 2027-01-11T00:00:00Z", history).stdout)
    expect report.at("not_ready").at("Ada").item(0).at("away").text() == "2027-01-12T00:00:00.000Z"
  })
}
