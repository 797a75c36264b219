import ./forecast { Recovery }
import ./history { Outing }
import ./tables { Celsius, HeatRow, Span }
import ./samples {
  call_out, checked, cleared, drill, hour, on_leave, prepared, serviced, small_brigade, stood_down,
}

fn report_at(now: Int, more: [Record]) -> Report {
  assess(small_brigade(), prepared() + more, hour(now)) catch e { panic("{e}") }
}

fn short(roles: [(Name, Int)], sets: Int) -> Shortage {
  Shortage { roles: Map.of_pairs(copy roles), sets }
}

test "two complete teams make one deployable team, until the first practice lapses" {
  report = report_at(6, [])
  expect report.deployable == [Pairing { team: 1, backup: 2 }]
  expect report.minimum == :met(hour(502)) and report.short_of_minimum == short([], 0)
  expect report.another_team_at is none
  expect report.short_of_another == short([("captain", 2), ("member", 2)], 4)
}

test "one complete team isn't deployable without a backup" {
  report = report_at(7, [stood_down(6, "Bo")])
  expect report.muster.teams == 1 and report.deployable.is_empty()
  expect report.minimum == :stays_below and report.short_of_minimum == short([("captain", 1)], 0)
  expect report.not_ready.get("Bo") == [:stood_down]
}

test "a team that's underground keeps its backup" {
  report = report_at(11, [call_out(10, each(none, 12), "Ann:S1 Cy:S2")])
  expect report.teams_underground == 1 and report.muster.teams == 1
  expect report.short_of_minimum == short([("captain", 2), ("member", 2)], 4)
  expect report_at(11, [drill(10, none, "Ann:S1 Cy:S2")]).teams_underground == 0
  expect report_at(11, [call_out(10, none, "Ann:S1 Cy:S2 Di:S3")]).teams_underground == 2
}

test "after a hot call-out, another team needs both the rest and the services" {
  fire = call_out(10, 12, "Ann:S1 Cy:S2", 30)
  before = report_at(13, [fire, serviced(13, "S1"), serviced(14, "S2")])
  expect before.another_team_at is none and before.another_crewed_at == hour(24)
  expect before.later_lines == [13]

  after = report_at(14, [fire, serviced(13, "S1"), serviced(14, "S2")])
  expect after.another_team_at == hour(24)
  expect after.minimum == :recovers(Recovery { from: hour(24), until: hour(504) })
}

test "every kind of record but a leave is warned of until its time comes" {
  later = each(
    drill(9, 10, "Ann"),
    call_out(9, none, "Ann"),
    cleared(9, "Ann"),
    stood_down(9, "Ann"),
    serviced(9, "S1"),
    checked(9, "S1", false),
  )

  expect report_at(8, [later]).later_lines == [11]
  expect report_at(9, [later]).later_lines.is_empty()
}

test "a report on the present refuses bad news from even a microsecond ahead" {
  records = prepared() + [
    each(
      drill(9, 10, "Ann"),
      call_out(9, none, "Ann"),
      stood_down(9, "Ann"),
      checked(9, "S0", false),
    ),
  ]

  just_before = hour(9) - 1us
  expect assess_present(small_brigade(), records, just_before) fails history.HistoryError {
    line: 11,
    problem: :dated_ahead(_, _),
  }

  expect assess_present(small_brigade(), records, hour(9))
    == assess(small_brigade(), records, hour(9))
}

test "an outing whose end is still ahead is out at present" {
  report = assess_present(small_brigade(), prepared() + [call_out(9, 12, "Ann:S1")], hour(10))
  expect report.not_ready.get("Ann") == [:out] and report.sets.get("S1") == :in_use
}

test "someone who is away takes no set, and the minimum recovers when they're back" {
  report = report_at(10, [on_leave(10, 20, "Bo"), on_leave(20, 30, "Bo"), on_leave(40, 50, "Bo")])
  expect report.not_ready.get("Bo") == [:away(hour(30))] and not report.ready_until.has("Bo")
  expect report.muster.ready.map(wearer => wearer.set) == ["S1", "S2", "S3"]
  expect report.minimum == :recovers(Recovery { from: hour(30), until: hour(40) })
  expect report.another_team_at == hour(30) and report.another_crewed_at == hour(30)
}

test "booked leave brings no refusal or warning, and counts in the forecast" {
  records = prepared() + [on_leave(20, 30, "Bo"), on_leave(600, 700, "Ann"), on_leave(6, 8, "Cy")]
  report = assess_present(small_brigade(), records, hour(10))
  expect report == assess(small_brigade(), records, hour(10))
  expect report.later_lines.is_empty() and report.not_ready.is_empty()
  expect report.ready_until.values() == [502, 20, 502, 504].map(count => hour(count))
  expect report.minimum == :met(hour(20))
  expect report.timeline.map(step => (step.from, step.deployable))
    == [(hour(10), 1), (hour(20), 0), (hour(30), 1), (hour(502), 0)]
}

test "a return from leave doesn't cut a rest short" {
  report = report_at(13, [call_out(10, 12, "Bo", 30), on_leave(14, each(20, 24), "Bo")])
  expect report.not_ready.get("Bo") == [:resting(hour(24))] and report.another_team_at == hour(24)
}

test "tables and records that were built in code are checked too" {
  twice = Tables { ..small_brigade(), sets: ["S1", "S1"] }
  expect assess(twice, [], hour(0)) fails tables.TablesError.listed_twice("S1")
  expect assess(small_brigade(), [serviced(9, "S9")], hour(0)) fails history.HistoryError {
    line: 1,
    ..,
  }
}

type Minutes = Int where 1 <= it <= 120
type Pause = Int where 0 <= it <= 30

table Warmth | celsius: Celsius {
  cool       | 20
  hot        | 27
  hotter     | 33
}

data Part { pause: Pause, minutes: Minutes, warmth: Warmth, is_real: Bool, wears_set: Bool }
data Worked { hours_off: Minutes, first: Part, more: [Part?; 3] }

fn Part.record(self, start: Moment, end: Moment, celsius: Celsius) -> Record {
  crew = samples.outing(0, none, if @wears_set { "Ann:S0" } else { "Ann" }).crew
  outing = Outing { start, end, celsius, crew }
  if @is_real { :call_out(outing) } else { :exercise(outing) }
}

// This knows nothing of how outings are joined, or of what rest they earn.
test "shifts earn the same rest whether they're recorded whole or in parts" (
  shifts: [Worked; 3],
  join_minutes: Pause,
) {
  var brigade = Tables { ..small_brigade(), practice: Map(), retired: ["S0", "smoke"] }
  brigade.heat.join_within = Span { length: 1m * join_minutes }
  brigade.heat.rows.push(HeatRow {
    from_celsius: 27,
    from_length: Span { length: 2h },
    rest: Span { length: 48h },
  })

  var whole = prepared(), in_parts = prepared(), clock = hour(10)
  for shift in shifts {
    start = clock + 1h * shift.hours_off
    parts = [shift.first] + shift.more.filter_map(part => part)
    clock = start
    for at, part in parts {
      from = if at == 0 { start } else { clock + 1m * min(part.pause, join_minutes) }
      clock = from + 1m * part.minutes
      in_parts.insert(0, part.record(from, clock, part.warmth.celsius))
    }

    hottest = parts.map(part => part.warmth.celsius).max() else panic("there's a first part")
    whole.push(shift.first.record(start, clock, hottest))
    expect assess(brigade, in_parts, clock) == assess(brigade, whole, clock)
  }
}
