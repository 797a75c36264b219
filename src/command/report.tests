// The report's reasons, its practice and its JSON.
import server/scenarios { CommandResult }
import ../main { with_tool }
import ./fixtures { Brigade, replay }

test "a history that holds only a byte-order mark is an empty one" with scenarios {
  marked = "\u{feff}" + each("", "\n", "\r\n")
  expected = CommandResult {
    exit_code: 1,
    stdout: """
      Readiness at 2027-01-05T08:00:00Z
      Deployable teams: 0 (the minimum is 1)
      Minimum: NOT MET, and waiting won't restore it
      Short of the minimum: 2 x member, 2 sets
      One more team: not by waiting alone
      Short of one more: 2 x member, 2 sets

      Not ready
        Ada   never cleared as fit
        Bram  never cleared as fit

      Sets
        BG-1  needs its first full service
        BG1   needs its first full service

      Forecast, if nothing more is recorded
        from 2027-01-05T08:00:00Z  0 deployable

      """,
  }

  with_tool(() => {
    expect Brigade { sets: "BG-1, BG1" }.run(replay, [marked]) == expected
  })
}
