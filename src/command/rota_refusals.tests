// The options and the call-outs for which there's no rota, and which refusal comes first.
import server/scenarios { run_command }
import ../main { expect_dated_ahead, present, refusal, with_tool }
import ./fixtures { Brigade, call_out, replay, stood_down }

// The prepared history has four lines, so whatever is added to it starts on line 5.
const pair = Brigade {}

test "a rota's options go together, and are refused before the files are read" with scenarios {
  with_tool(() => {
    for (options, message) in [
      ("--rota 6h --wear 2h", "--rota needs --celsius"),
      ("--rota 6h --celsius 30 --turnaround 1h", "--rota needs --wear"),
      ("--wear 2h --celsius 30", "--wear needs --rota"),
      ("--celsius 30", "--celsius needs --rota and --wear"),
      ("--turnaround 1h", "--turnaround needs --rota and --wear and --celsius"),
      ("--rota 0s --wear 2h --celsius 30", "--rota has to be above zero"),
      ("--rota 6h --wear 0s --celsius 30", "--wear has to be above zero"),
      ("--rota 6h --wear 2h --celsius 30 --turnaround 0s", "--turnaround has to be above zero"),
      ("--rota 6h --wear 2h --celsius -273.16", "--celsius is below absolute zero"),
      ("--rota 1000h1us --wear 1h --celsius 30", "--rota can't be more than 1,000 times --wear"),
    ] {
      expect run_command("t missing {replay} {options}") == refusal(message)
    }

    expect run_command("t h --rota 6h --wear -2h --celsius 30")
      == refusal("--wear has to be a length of time, such as 250ms, 30s or 1h30m (see --help)")
    expect run_command("t h --rota 6h --wear 2h --celsius 30.001")
      == refusal("--celsius has to be a number with at most 2 decimal places (see --help)")
  })
}

test "a rota refuses what the report does, and then an overdue call-out" with scenarios {
  options = "--rota 2h --wear 2h --celsius 30"
  overdue = call_out("05T06:00", none, "Ada:BG1")
  ahead = stood_down("2999-01-05T08:00:00Z", "Bram")
  with_tool(() => {
    expect pair.run("{replay} {options}", pair.prepared() + [overdue])
      == refusal("-: line 5: the call-out is overdue, since its wear ended at 2027-01-05T08:00:00Z")
    expect pair.run("{replay} {options}", pair.prepared() + [overdue, overdue])
      == refusal("-: line 6: Ada is still out on line 5")
    expect_dated_ahead(
      pair.run(options, pair.prepared() + [overdue, ahead]),
      6,
      "2999-01-05T08:00:00Z",
    )
  })
}

test "an overdue call-out, or a missing temperature, gives no rota" with scenarios {
  brigade = Brigade { rescuers: "Ada, Bram, Carys", sets: "BG1, BG2, BG3" }
  history = brigade.prepared()
  overdue = call_out("05T06:00", none, "Ada:BG1")
  with_tool(() => {
    expect brigade.run("{replay} --rota 6h --wear 2h --celsius 30", history + [overdue])
      == refusal("-: line 7: the call-out is overdue, since its wear ended at 2027-01-05T08:00:00Z")
    expect brigade.run("{replay} --rota 6h --wear 2h", history) == refusal("--rota needs --celsius")
  })
}

const too_long =
  "its end, 2027-01-09T13:00:00Z, is after the rota has it back, at 2027-01-09T09:00:00Z"

test "a rota on the present refuses a call-out that's longer or hotter than a wear" with scenarios {
  (line, reason) = each(
    (call_out("09T07:00", "09T13:00", "Ada:BG1", 20), Text(too_long)),
    (
      call_out("09T07:00", "09T09:00", "Ada:BG1", 40),
      Text("its celsius, 40, is above the rota's, 20"),
    ),
    (
      call_out("09T07:00", none, "Ada:BG1", 20.01),
      Text("its celsius, 20.01, is above the rota's, 20"),
    ),
    (
      call_out("09T07:00", "09T13:00", "Ada:BG1", 40),
      "{too_long}, and its celsius, 40, is above the rota's, 20",
    ),
  )

  history = pair.prepared() + [line]
  options = "--rota 6h --wear 2h --celsius 20 --turnaround 1h"
  with_tool(() => {
    expect pair.run(options, history) == refusal("-: line 5: {reason}")
    expect pair.run("", history).exit_code == 1
    expect pair.run("{options} --at {present}", history).exit_code == 1
  })
}

test "a call-out may be just as long and as hot as a wear" with scenarios {
  history = pair.prepared() + [call_out("09T07:00", "09T09:00", "Ada:BG1", 20)]
  with_tool(() => {
    expect pair.run("--rota 30m --wear 2h --celsius 20", history).exit_code == 0
  })
}

test "the first call-out that disagrees is named, after every other refusal" with scenarios {
  endless = call_out("2020-01-01T00:00:00Z", "2999-01-01T00:00:00Z", "Ada:BG1", 20)
  cool = call_out("2020-01-01T00:00:00Z", none, "Ada:BG1", 20)
  warm = call_out("2020-01-01T00:00:00Z", none, "Bram:BG2", 20.01)
  hot = call_out("09T07:00", none, "Ada:BG1", 40)
  ahead = stood_down("2999-01-05T08:00:00Z", "Bram")
  options = "--rota 1h --wear 100y --celsius 20"
  with_tool(() => {
    expect pair.run(options, pair.prepared() + [endless, warm]) == refusal(
      "-: line 5: its end, 2999-01-01T00:00:00Z, is after the rota has it back, at 2119-12-08T00:00:00Z"
    )
    expect pair.run(options, pair.prepared() + [cool, warm])
      == refusal("-: line 6: its celsius, 20.01, is above the rota's, 20")
    expect_dated_ahead(
      pair.run(options, pair.prepared() + [endless, ahead]),
      6,
      "2999-01-05T08:00:00Z",
    )
    expect pair.run("--rota 1h --wear 2h --celsius 20", pair.prepared() + [hot, warm])
      == refusal("-: line 6: the call-out is overdue, since its wear ended at 2020-01-01T02:00:00Z")
  })
}
