// The report's reasons, its practice and its JSON.
import server/scenarios { CommandResult }
import ../main { with_tool }
import ./fixtures {
  Brigade, call_out, checked, cleared, exercise, on_leave, replay, serviced, stood_down,
}

test "the report says why each rescuer and each set isn't ready" with scenarios {
  brigade = Brigade {
    rescuers: "Ada:captain, Bram:captain, Carys, Dev, Elin, Femi, Gus",
    sets: "S1, S2, S3, S4, S5, S6, S7",
    team: `{"captain": 1, "member": 1}`,
  }

  history = brigade.prepared(unserviced: "S5, S6") + [
    serviced("2026-07-01T00:00:00Z", "S5"),
    checked("01T00:00", "S5", true),
    serviced("2026-12-05T08:00:00Z", "S6"),
    checked("02T00:00", "S4", false),
    checked("03T00:00", "S4", true),
    stood_down("01T00:00", "Elin"),
    cleared("02T00:00", "Femi", until: "05T08:00"),
    exercise("05T07:00", none, "Gus:S7"),
  ]

  expected = CommandResult {
    exit_code: 1,
    stdout: """
      Readiness at 2027-01-05T08:00:00Z
      Deployable teams: 0 (the minimum is 1)
      Minimum: NOT MET, and waiting won't restore it
      Short of the minimum: 1 set
      One more team: not by waiting alone (now, given enough serviced sets)
      Short of one more: 1 set

      Teams
        team 1  has no backup

      Ready
        Ada    until 2028-01-01T00:00:00Z  team 1 captain  S1
        Carys  until 2028-01-01T00:00:00Z  team 1 member   S2
        Bram   until 2028-01-01T00:00:00Z  reserve         S3

      Not ready
        Dev   no set is left
        Elin  stood down as unfit
        Femi  clearance has expired
        Gus   still out

      Sets
        S1  available until 2027-02-01T00:00:00Z
        S2  available until 2027-02-01T00:00:00Z
        S3  available until 2027-02-01T00:00:00Z
        S4  failed a check, and needs a full service
        S5  overdue for a full service
        S6  overdue for a check
        S7  in use

      Forecast, if nothing more is recorded
        from 2027-01-05T08:00:00Z  0 deployable

      """,
  }

  with_tool(() => { expect brigade.run(replay, history) == expected })
}

test "call-outs count as practice only as far as the tables allow" with scenarios {
  brigade = Brigade {
    rescuers: "Ada, Bram, Carys",
    sets: "S1, S2",
    practice: `{"smoke": {"sessions": 2, "within": "90d", "call_outs": 1}}`,
  }

  history = brigade.prepared() + [
    exercise("2026-10-10T08:00:00Z", "2026-10-10T10:00:00Z", "Carys:S1", 20, "smoke"),
    exercise("2026-12-01T08:00:00Z", "2026-12-01T10:00:00Z", "Ada:S1, Carys:S2", 20, "smoke"),
    call_out("2026-12-10T08:00:00Z", "2026-12-10T10:00:00Z", "Bram:S1", 20),
    call_out("2026-12-20T08:00:00Z", "2026-12-20T10:00:00Z", "Ada:S1, Bram:S2", 20),
  ]

  expected = CommandResult {
    exit_code: 0,
    stdout: """
      Readiness at 2027-01-05T08:00:00Z
      Deployable teams: 1 (the minimum is 1)
      Minimum: met until 2027-01-08T10:00:00Z
      One more team: not by waiting alone
      Short of one more: 2 x member, 2 sets

      Teams
        team 1  deployable
        team 2  backs up team 1

      Ready
        Ada    until 2027-03-01T10:00:00Z  team 1 member  S1
        Carys  until 2027-01-08T10:00:00Z  team 2 member  S2

      Not ready
        Bram  needs smoke practice

      Sets
        S1  available until 2027-02-01T00:00:00Z
        S2  available until 2027-02-01T00:00:00Z

      Forecast, if nothing more is recorded
        from 2027-01-05T08:00:00Z  1 deployable
        from 2027-01-08T10:00:00Z  0 deployable

      """,
  }

  with_tool(() => { expect brigade.run(replay, history) == expected })
}

test "the report's JSON has every field" with scenarios {
  brigade = Brigade { sets: "S1, S2" }
  history = brigade.prepared() + [on_leave("10T00:00", "12T00:00", "Bram")]
  expected = CommandResult {
    exit_code: 0,
    stdout: """
      \{
        "at": "2027-01-05T08:00:00.000Z",
        "deployable": [
          \{
            "team": 1,
            "backup": 2
          }
        ],
        "teams_underground": 0,
        "minimum_teams": 1,
        "minimum": \{
          "met": "2027-01-10T00:00:00.000Z"
        },
        "short_of_minimum": \{
          "roles": \{},
          "sets": 0
        },
        "another_team_at": null,
        "another_crewed_at": null,
        "short_of_another": \{
          "roles": \{
            "member": 2
          },
          "sets": 2
        },
        "timeline": [
          \{
            "from": "2027-01-05T08:00:00.000Z",
            "deployable": 1
          },
          \{
            "from": "2027-01-10T00:00:00.000Z",
            "deployable": 0
          },
          \{
            "from": "2027-01-12T00:00:00.000Z",
            "deployable": 1
          },
          \{
            "from": "2027-02-01T00:00:00.000Z",
            "deployable": 0
          }
        ],
        "muster": \{
          "teams": 2,
          "ready": [
            \{
              "rescuer": "Ada",
              "set": "S1",
              "post": \{
                "team": 1,
                "role": "member"
              }
            },
            \{
              "rescuer": "Bram",
              "set": "S2",
              "post": \{
                "team": 2,
                "role": "member"
              }
            }
          ],
          "without_set": []
        },
        "ready_until": \{
          "Ada": "2028-01-01T00:00:00.000Z",
          "Bram": "2027-01-10T00:00:00.000Z"
        },
        "not_ready": \{},
        "sets": \{
          "S1": \{
            "available": "2027-02-01T00:00:00.000Z"
          },
          "S2": \{
            "available": "2027-02-01T00:00:00.000Z"
          }
        },
        "later_lines": []
      }

      """,
  }

  with_tool(() => { expect brigade.run("{replay} --json", history) == expected })
}

test "a history that holds only a byte-order mark is an empty one" with scenarios {
  marked = "\u{feff}" + each("", "\n", "\r\n")
  expected = CommandResult {
    exit_code: 1,
    stdout: """
      Readiness at 2027-01-05T08:00:00Z
      Deployable teams: 0 (the minimum is 1)
      Minimum: NOT MET, and waiting won't restore it
      Short of the minimum: 2 x member, 2 sets
      One more team: not by waiting alone
      Short of one more: 2 x member, 2 sets

      Not ready
        Ada   never cleared as fit
        Bram  never cleared as fit

      Sets
        BG-1  needs its first full service
        BG1   needs its first full service

      Forecast, if nothing more is recorded
        from 2027-01-05T08:00:00Z  0 deployable

      """,
  }

  with_tool(() => {
    expect Brigade { sets: "BG-1, BG1" }.run(replay, [marked]) == expected
  })
}
