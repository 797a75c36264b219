// Whether a crew that's already underground has its backup, until it's due back.
import json
import server/scenarios { CommandResult, run_command }
import ../main { demo_history, with_tool }
import ./fixtures { Brigade, call_out, cleared, on_leave, replay, serviced }

const trio = Brigade { rescuers: "Ada, Bram, Carys", sets: "S1, S2, S3" }

test "a team that's underground with no backup is called out" with scenarios {
  alone = call_out("09T07:00", none, "Elin:BG5")
  with_tool(() => {
    expect run_command("t - --at 2027-01-09T08:00:00Z", input: demo_history + alone).stdout
      .contains("Teams underground: 1, with 0 standing by (BACKUP MISSING)\n")
  })
}

test "a rota shows a missing backup, as text and as JSON" with scenarios {
  brigade = Brigade { sets: "BG1, BG2, BG3", heat_rows: `[{"from_celsius": 27, "rest": "4h"}]` }
  history = brigade.prepared()
    + [call_out("05T03:00", "05T05:00", "Bram", 30), call_out("05T07:00", none, "Ada:BG1")]

  expected = CommandResult {
    exit_code: 1,
    stdout: """
      Rota at 2027-01-05T08:00:00Z
      Cover: breaks at 2027-01-05T08:00:00Z
      Teams underground: 1, with 0 standing by (BACKUP MISSING)
      2027-01-05T09:00:00Z to 2027-01-05T11:00:00Z
        crew: Ada (member, BG2)
        backup: Bram (member, BG3)

      """,
  }

  with_no_periods = `{"at":"2027-01-05T08:00:00.000Z","breaks_at":"2027-01-05T08:00:00.000Z",`
    + `"missing_backup":{"teams_underground":1,"standing_by":0},"periods":[],"later_lines":[]}`
  with_tool(() => {
    expect brigade.run("{replay} --rota 3h --wear 2h --celsius 20 --turnaround 1h", history)
      == expected
    expect brigade.run("{replay} --rota 1h --wear 2h --celsius 20 --json", history)
      == CommandResult { exit_code: 1, stdout: json.pretty(with_no_periods) + "\n" }
  })
}

test "cover breaks when leave takes the backup from a crew underground" with scenarios {
  history = trio.prepared() + [
    call_out("05T07:30", none, "Ada:S1"),
    on_leave("05T08:01", "05T09:30", "Bram"),
    on_leave("05T08:01", "05T09:30", "Carys"),
  ]

  expected = CommandResult {
    exit_code: 1,
    stdout: """
      Rota at 2027-01-05T08:00:00Z
      Cover: breaks at 2027-01-05T08:01:00Z
      Teams underground: 1, with 0 standing by (BACKUP MISSING)
      2027-01-05T09:30:00Z to 2027-01-05T11:30:00Z
        crew: Bram (member, S2)
        backup: Carys (member, S3)

      """,
  }

  with_no_periods = `{"at":"2027-01-05T08:00:00.000Z","breaks_at":"2027-01-05T08:01:00.000Z",`
    + `"missing_backup":{"teams_underground":1,"standing_by":0},"periods":[],"later_lines":[]}`
  with_tool(() => {
    expect trio.run("{replay} --rota 3h --wear 2h --celsius 30", history) == expected
    expect trio.run("{replay} --rota 1s --wear 2h --celsius 30 --json", history)
      == CommandResult { exit_code: 1, stdout: json.pretty(with_no_periods) + "\n" }
  })
}

test "a backup may change hands, and a replay sets a call-out's end aside" with scenarios {
  history = trio.prepared() + [
    call_out("05T07:30", "05T18:00", "Ada:S1", 40),
    on_leave("05T08:30", "05T09:30", "Bram"),
    on_leave("05T06:00", "05T08:30", "Carys"),
  ]

  expected = CommandResult {
    exit_code: 0,
    stdout: """
      Rota at 2027-01-05T08:00:00Z
      Cover: unbroken
      2027-01-05T09:30:00Z to 2027-01-05T11:30:00Z
        crew: Bram (member, S2)
        backup: Carys (member, S3)

      """,
  }

  with_tool(() => {
    expect trio.run("{replay} --rota 3h --wear 2h --celsius 30", history) == expected
  })
}

// S3 lapses just as Ada is due back, so she needs it no longer. S4 lapses while Bram is still out.
test "cover breaks when the last spare set lapses, even past the rota's end" with scenarios {
  brigade = Brigade { rescuers: "Ada, Bram, Carys, Dai", sets: "S1, S2, S3, S4" }
  history = brigade.prepared(unserviced: "S3, S4") + [
    serviced("2026-12-05T08:30:00Z", "S3"),
    serviced("2026-12-05T09:00:00Z", "S4"),
    call_out("05T06:30", none, "Ada:S1"),
    call_out("05T07:30", none, "Bram:S2"),
  ]

  expected = CommandResult {
    exit_code: 1,
    stdout: """
      Rota at 2027-01-05T08:00:00Z
      Cover: breaks at 2027-01-05T09:00:00Z
      Teams underground: 1, with 0 standing by (BACKUP MISSING)

      """,
  }

  with_tool(() => {
    expect brigade.run("{replay} --rota 15m --wear 2h --celsius 30", history) == expected
  })
}

test "cover breaks when the backup's clearance ends, even before a gap" with scenarios {
  brigade = Brigade { sets: "S1, S2" }
  history = brigade.prepared()
    + [cleared("02T00:00", "Bram", until: "05T08:30"), call_out("05T07:00", none, "Ada:S1")]

  expected = CommandResult {
    exit_code: 1,
    stdout: """
      \{
        "at": "2027-01-05T08:00:00.000Z",
        "breaks_at": "2027-01-05T08:30:00.000Z",
        "missing_backup": \{
          "teams_underground": 1,
          "standing_by": 0
        },
        "periods": [
          \{
            "type": "gap",
            "from": "2027-01-05T09:00:00.000Z",
            "until": "2027-01-05T10:00:00.000Z",
            "short_of": \{
              "roles": \{
                "member": 1
              },
              "sets": 1
            }
          }
        ],
        "later_lines": []
      }

      """,
  }

  with_tool(() => {
    expect brigade.run("{replay} --rota 2h --wear 2h --celsius 20 --json", history) == expected
  })
}
