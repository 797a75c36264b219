// Whose turn it is in a rota, which sets they take, and when its gaps end.
import json
import server/scenarios { CommandResult }
import ../main { with_tool }
import ./fixtures { Brigade, call_out, checked, cleared, exercise, replay, serviced }

// Any work from 27 degrees earns 4 hours of rest, and 2 more for each repeat.
const short_rests = Brigade { heat_rows: `[{"from_celsius": 27, "rest": "4h"}]`, repeat_adds: "2h" }

test "a rota waits for rests, which grow with each repeat" with scenarios {
  brigade = Brigade { ..short_rests, rescuers: "Ada, Bram, Carys", sets: "BG1, BG2, BG3" }
  history = brigade.prepared()
  expected = CommandResult {
    exit_code: 1,
    stdout: """
      Rota at 2027-01-05T08:00:00Z
      Cover: breaks at 2027-01-05T12:00:00Z
      2027-01-05T08:00:00Z to 2027-01-05T10:00:00Z
        crew: Ada (member, BG1)
        backup: Bram (member, BG2)
      2027-01-05T10:00:00Z to 2027-01-05T12:00:00Z
        crew: Bram (member, BG2)
        backup: Carys (member, BG3)
      2027-01-05T12:00:00Z to 2027-01-05T14:00:00Z
        gap: short of 1 x member
      2027-01-05T14:00:00Z to 2027-01-05T16:00:00Z
        crew: Carys (member, BG1 once serviced)
        backup: Ada (member, BG2 once serviced)
      2027-01-05T16:00:00Z to 2027-01-05T18:00:00Z
        crew: Ada (member, BG2 once serviced)
        backup: Bram (member, BG3)
      2027-01-05T18:00:00Z to 2027-01-05T20:00:00Z
        gap: short of 1 x member
      2027-01-05T20:00:00Z to 2027-01-05T22:00:00Z
        crew: Bram (member, BG1 once serviced)
        backup: Carys (member, BG2 once serviced)
      2027-01-05T22:00:00Z to 2027-01-06T00:00:00Z
        gap: short of 1 x member
      2027-01-06T00:00:00Z to 2027-01-06T02:00:00Z
        crew: Carys (member, BG1 once serviced)
        backup: Ada (member, BG2 once serviced)

      """,
  }

  with_tool(() => {
    expect brigade.run("{replay} --rota 17h --wear 2h --celsius 30 --turnaround 1h", history)
      == expected
  })
}

test "a rota fills each role in turn, whatever the minimum is" with scenarios {
  brigade = Brigade {
    rescuers: "Ada:captain:medic, Bram:captain:medic, Carys:captain, Dev:medic, Elin:captain",
    sets: "BG1, BG2, BG3, BG4, BG5, BG6",
    team: `{"captain": 1, "medic": 1}`,
    minimum_teams: 2,
  }

  history = brigade.prepared()
    + [cleared("02T00:00", "Bram", until: "05T10:00"), exercise("03T08:00", "03T10:00", "Elin", 20)]

  expected = CommandResult {
    exit_code: 0,
    stdout: """
      Rota at 2027-01-05T08:00:00Z
      Cover: unbroken
      2027-01-05T08:00:00Z to 2027-01-05T10:00:00Z
        crew: Carys (captain, BG1), Dev (medic, BG2)
        backup: Ada (captain, BG3), Bram (medic, BG4)
      2027-01-05T10:00:00Z to 2027-01-05T12:00:00Z
        crew: Elin (captain, BG3), Ada (medic, BG4)
        backup: Carys (captain, BG5), Dev (medic, BG6)
      2027-01-05T12:00:00Z to 2027-01-05T14:00:00Z
        crew: Carys (captain, BG1 once serviced), Dev (medic, BG2 once serviced)
        backup: Elin (captain, BG5), Ada (medic, BG6)

      """,
  }

  with_tool(() => {
    expect brigade.run("{replay} --rota 5h --wear 2h --celsius 20 --turnaround 2h", history)
      == expected
  })
}

test "a hot shift stops counting against a turn, and no turnaround means no service"
    with scenarios {
  brigade = Brigade {
    ..short_rests,
    rescuers: "Ada, Bram, Carys, Dev",
    sets: "BG1, BG2, BG3, BG4, BG5, BG6",
  }

  history = brigade.prepared() + [
    call_out("02T07:00", "02T08:00", "Ada:BG1", 30),
    exercise("04T08:00", "04T10:00", "Bram", 20),
    exercise("03T08:00", "03T10:00", "Carys", 20),
    checked("04T12:00", "BG3", false),
  ]

  expected = CommandResult {
    exit_code: 1,
    stdout: """
      Rota at 2027-01-05T08:00:00Z
      Cover: breaks at 2027-01-05T14:00:00Z
      2027-01-05T08:00:00Z to 2027-01-05T10:00:00Z
        crew: Dev (member, BG2)
        backup: Carys (member, BG4)
      2027-01-05T10:00:00Z to 2027-01-05T12:00:00Z
        crew: Ada (member, BG4)
        backup: Carys (member, BG5)
      2027-01-05T12:00:00Z to 2027-01-05T14:00:00Z
        crew: Carys (member, BG5)
        backup: Bram (member, BG6)
      2027-01-05T14:00:00Z to 2027-01-05T20:00:00Z
        gap: short of 1 set

      """,
  }

  with_tool(() => {
    expect brigade.run("{replay} --rota 12h --wear 2h --celsius 20", history) == expected
  })
}

test "nothing that would lapse during a wear is named, and a wear is practice" with scenarios {
  brigade = Brigade {
    rescuers: "Ada, Bram, Carys, Dev",
    sets: "BG1, BG2, BG3, BG4",
    practice: `{"apparatus": {"sessions": 1, "within": "96h", "call_outs": 1, "needs_set": false}}`,
  }

  // Ada and BG1 lapse a minute before the first wear ends, and BG2 just as it does.
  history = brigade.prepared(unserviced: "BG1, BG2") + [
    cleared("01T00:00", "Ada", until: "05T09:59"),
    serviced("2026-12-05T09:59:00Z", "BG1"),
    serviced("2026-12-05T10:00:00Z", "BG2"),
    exercise("01T08:00", "01T10:00", "Ada, Bram, Carys", 20, "apparatus"),
    exercise("02T08:00", "02T10:00", "Dev", 20, "apparatus"),
  ]

  expected = CommandResult {
    exit_code: 0,
    stdout: """
      Rota at 2027-01-05T08:00:00Z
      Cover: unbroken
      2027-01-05T08:00:00Z to 2027-01-05T10:00:00Z
        crew: Bram (member, BG2)
        backup: Carys (member, BG3)
      2027-01-05T10:00:00Z to 2027-01-05T12:00:00Z
        crew: Dev (member, BG3)
        backup: Bram (member, BG4)

      """,
  }

  with_tool(() => {
    expect brigade.run("{replay} --rota 4h --wear 2h --celsius 20 --turnaround 1h", history)
      == expected
  })
}

test "planned wears join into shifts" with scenarios {
  brigade = Brigade {
    ..short_rests,
    sets: "BG1, BG2, BG3, BG4",
    heat_rows: `[{"from_celsius": 27, "from_length": "2h", "rest": "4h"}]`,
    join_within: "1h",
  }

  history = brigade.prepared()
  expected = CommandResult {
    exit_code: 1,
    stdout: """
      Rota at 2027-01-05T08:00:00Z
      Cover: breaks at 2027-01-05T11:00:00Z
      2027-01-05T08:00:00Z to 2027-01-05T09:00:00Z
        crew: Ada (member, BG1)
        backup: Bram (member, BG2)
      2027-01-05T09:00:00Z to 2027-01-05T10:00:00Z
        crew: Bram (member, BG2)
        backup: Ada (member, BG3)
      2027-01-05T10:00:00Z to 2027-01-05T11:00:00Z
        crew: Ada (member, BG1 once serviced)
        backup: Bram (member, BG3)
      2027-01-05T11:00:00Z to 2027-01-05T15:00:00Z
        gap: short of 1 x member
      2027-01-05T15:00:00Z to 2027-01-05T16:00:00Z
        crew: Bram (member, BG1 once serviced)
        backup: Ada (member, BG2 once serviced)

      """,
  }

  with_tool(() => {
    expect brigade.run("{replay} --rota 8h --wear 1h --celsius 30 --turnaround 30m", history)
      == expected
  })
}

test "a planned wear joins a recorded outing" with scenarios {
  brigade = Brigade {
    sets: "S1, S2, S3",
    heat_rows: `[{"from_celsius": 27, "from_length": "3h", "rest": "4h"}]`,
    join_within: "15m",
  }

  history = brigade.prepared() + [exercise("05T06:00", "05T07:50", "Ada, Bram", 30)]
  expected = CommandResult {
    exit_code: 1,
    stdout: """
      Rota at 2027-01-05T08:00:00Z
      Cover: breaks at 2027-01-05T10:00:00Z
      2027-01-05T08:00:00Z to 2027-01-05T10:00:00Z
        crew: Ada (member, S1)
        backup: Bram (member, S2)
      2027-01-05T10:00:00Z to 2027-01-05T14:00:00Z
        gap: short of 1 x member
      2027-01-05T14:00:00Z to 2027-01-05T16:00:00Z
        crew: Bram (member, S2)
        backup: Ada (member, S3)

      """,
  }

  with_tool(() => {
    expect brigade.run("{replay} --rota 7h --wear 2h --celsius 20", history) == expected
  })
}

test "a rota begins when the call-out is back, and leaves an exercise out" with scenarios {
  brigade = Brigade {
    ..short_rests,
    rescuers: "Ada, Bram, Carys, Dev",
    sets: "BG1, BG2, BG3, BG4, BG5",
  }

  history = brigade.prepared() + [
    call_out("05T07:00", none, "Ada:BG1"),
    exercise("05T05:00", none, "Dev", practice: none),
    exercise("03T08:00", "03T10:00", "Bram:BG2", 20),
    checked("04T12:00", "BG3", false),
    serviced("05T08:30", "BG3"),
  ]

  expected = CommandResult {
    exit_code: 1,
    stdout: """
      Rota at 2027-01-05T08:00:00Z
      WARNING: this leaves out 1 later record, starting on line 14
      Cover: breaks at 2027-01-05T11:00:00Z
      2027-01-05T09:00:00Z to 2027-01-05T11:00:00Z
        crew: Carys (member, BG4)
        backup: Bram (member, BG5)
      2027-01-05T11:00:00Z to 2027-01-05T13:00:00Z
        gap: short of 1 x member
      2027-01-05T13:00:00Z to 2027-01-05T15:00:00Z
        crew: Bram (member, BG1 once serviced)
        backup: Ada (member, BG2 once serviced)

      """,
  }

  with_tool(() => {
    expect brigade.run("{replay} --rota 6h --wear 2h --celsius 30 --turnaround 3h", history)
      == expected
  })
}

test "a rota's JSON has the form that README.md gives" with scenarios {
  pair = Brigade {}
  later = serviced("2999-01-05T08:00:00Z", "BG1")
  expected = `{"at":"2027-01-05T08:00:00.000Z","breaks_at":"2027-01-05T10:00:00.000Z",`
    + `"missing_backup":null,"periods":[`
    + `{"type":"wear","from":"2027-01-05T08:00:00.000Z","until":"2027-01-05T10:00:00.000Z",`
    + `"crew":[{"rescuer":"Ada","role":"member","set":"BG1","once_serviced":false}],`
    + `"backup":[{"rescuer":"Bram","role":"member","set":"BG2","once_serviced":false}]},`
    + `{"type":"gap","from":"2027-01-05T10:00:00.000Z","until":"2027-01-05T11:00:00.000Z",`
    + `"short_of":{"roles":{"member":1},"sets":1}}],"later_lines":[5]}`

  with_tool(() => {
    expect pair.run("{replay} --json --rota 3h --wear 2h --celsius 30", pair.prepared() + [later])
      == CommandResult { exit_code: 1, stdout: json.pretty(expected) + "\n" }
    expect pair.run("{replay} --json --rota 2h --wear 2h --celsius 30", pair.prepared()).stdout
      .contains(`"breaks_at": null`)
  })
}

test "the longest lengths of time, and the shortest, give a rota" with scenarios {
  endless = Brigade {
    heat_rows: `[{"from_celsius": 27, "from_length": "2h", "rest": "24h"}]`,
    clearance_lasts: "30000y",
    service_lasts: "30000y",
    check_lasts: "30000y",
  }

  with_tool(() => {
    for lengths in [
      "--rota 30000y --wear 30000y",
      "--rota 30000y --wear 30y",
      "--rota 1ms --wear 1us",
    ] {
      for turnaround in ["1us", "30000y"] {
        options = "{replay} {lengths} --celsius 30 --turnaround {turnaround}"
        exit_code = if lengths.ends_with("30000y") { 0 } else { 1 }
        expect endless.run(options, endless.prepared()).exit_code == exit_code
        expect endless.run("{options} --json", endless.prepared()).exit_code == exit_code
      }
    }
  })
}
