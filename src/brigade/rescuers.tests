import ./samples { call_out, cleared, drill, hour, on_leave, outing, small_brigade, stood_down }

// A clearance lasts 1,000 hours, and a session 500.
fn ann_at(now: Int, records: [Record]) -> Standing {
  standings(records, small_brigade(), hour(now)).get("Ann") else panic("Ann is in the tables")
}

fn ready(from: Int, until: Int) -> Standing {
  Standing { from: hour(from), until: hour(until), calendar: Calendar([]), holds: [] }
}

test "a rescuer with no records is given every reason" {
  expect ann_at(5, [cleared(0, "Bo"), drill(1, 2, "Bo:S1")]).holds
    == [:never_cleared, :needs_practice("smoke")]
}

test "readiness ends with whichever runs out first" {
  records = [cleared(0, "Ann"), drill(1, 2, "Ann:S1"), call_out(600, 602, "Ann:S2")]
  expect ann_at(2, records) == ready(2, 502)
  expect ann_at(502, records).holds == [:needs_practice("smoke")]
  expect ann_at(602, records) == ready(602, 1000)
  expect ann_at(1000, records).holds == [:clearance_expired]
}

test "the latest medical verdict holds, and the strictest on a tie" {
  records = [cleared(0, "Ann"), drill(1, 2, "Ann:S1")]
  expect ann_at(9, records + [stood_down(each(0, 9), "Ann")]).holds == [:stood_down]
  expect ann_at(9, [stood_down(0, "Ann")] + records).holds == [:stood_down]
  expect ann_at(9, [cleared(4, "Ann"), stood_down(3, "Ann")] + records) == ready(9, 502)
  expect ann_at(9, records + [stood_down(10, "Ann")]) == ready(9, 502)
  expect ann_at(9, [cleared(each(0, 3), "Ann", 20)] + records) == ready(9, 20)
}

test "a clearance can't outlast the tables' limit" {
  expect ann_at(900, [cleared(0, "Ann", 5000), drill(800, 802, "Ann:S1")]) == ready(900, 1000)
}

test "a rescuer who is out isn't ready, and then rests" {
  records = [cleared(0, "Ann"), drill(1, 2, "Ann:S1"), call_out(10, 12, "Ann:S2", 30)]
  expect ann_at(each(10, 11), records).holds == [:out]
  expect not ann_at(11, records).is_ready(hour(100))
  expect ann_at(12, records) == Standing { ..ready(24, 512), holds: [:resting(hour(24))] }
  expect ann_at(24, records) == ready(24, 512)
}

test "outings that touch are one shift, but only once they've both ended" {
  records = [
    cleared(0, "Ann"),
    drill(1, 2, "Ann:S1"),
    call_out(10, 12, "Ann:S2", 30),
    drill(12, 13, "Bo Ann", 33),
  ]

  expect ann_at(12, records).holds == [:out]
  expect ann_at(13, records).holds == [:resting(hour(13 + 24))]
}

test "a break that's joined is work, and until then is rest" {
  var brigade = small_brigade()
  brigade.heat.join_within.length = 20h
  records = [cleared(0, "Ann"), call_out(10, 12, "Ann:S1", 30), call_out(32, 33, "Ann")]
  expect standings(records, brigade, hour(31)).get("Ann") == ready(31, 512)
  expect standings(records, brigade, hour(33)).get("Ann")?.holds == [:resting(hour(33 + 12))]
}

test "a session only counts as practice for those who wore a set" {
  session = each(drill(1, 2, "Bo:S1 Ann"), call_out(1, 2, "Ann Bo:S1"))
  expect ann_at(5, [cleared(0, "Ann"), session]).holds == [:needs_practice("smoke")]
}

test "a retired rescuer's records change nothing for the rest of the crew" {
  brigade = Tables { ..small_brigade(), retired: ["Tom"] }
  records = [
    cleared(0, "Tom"),
    cleared(0, "Ann"),
    stood_down(1, "Tom"),
    call_out(10, 12, each("Tom:S1 Ann:S2", "Ann:S2 Tom:S1"), 30),
  ]

  expect standings(records, brigade, hour(11)).get("Ann")?.holds == [:out, :needs_practice("smoke")]
  expect standings(records, brigade, hour(12)).get("Ann")
    == Standing { ..ready(24, 512), holds: [:resting(hour(24))] }
  expect standings(records, brigade, hour(12)).keys() == ["Ann", "Bo", "Cy", "Di"]
}

test "being away is the last reason, and an outing doesn't end it" {
  records = [on_leave(5, 30, "Ann"), call_out(10, 12, "Ann", 30)]
  unfit: List<Hold> = [:never_cleared, :needs_practice("smoke")]
  expect ann_at(4, records).holds == unfit
  expect ann_at(11, records).holds == [:out] + unfit + [:away(hour(30))]
  expect ann_at(12, records).holds == unfit + [:resting(hour(24)), :away(hour(30))]
}

test "time away is rest, and practice runs out as usual" {
  records = [cleared(0, "Ann"), call_out(1, 2, "Ann:S1", 30)]
  expect ann_at(14, records + [on_leave(2, 14, "Ann")]).holds.is_empty()
  expect ann_at(600, records + [on_leave(20, 600, "Ann")]).holds == [:needs_practice("smoke")]
}

// No practice is needed, and everyone is cleared at first. Ann has two roles, and the others one.
fn relaxed_brigade() -> Tables { Tables { ..small_brigade(), practice: Map() } }

fn roster_at(now: Int, more: [Record]) -> Roster {
  records = relaxed_brigade().rescuers.keys().map(name => cleared(0, name)) + more
  Roster(records, relaxed_brigade(), hour(now))
}

fn Roster.listed(self, start: Int, end: Int) -> Text {
  @lasting(relaxed_brigade(), hour(start), hour(end)).map(person => person.name).join(" ")
}

test "a rescuer on the roster has to last the wear, but may lapse at its very end" {
  roster = roster_at(5, [cleared(1, "Bo", 10), drill(1, none, "Cy")])
  expect roster.listed(8, 10) == "Bo Di Ann"
  expect roster.listed(9, 11) == "Di Ann"
}

test "turns go by recent hot shifts, the last outing, the number of roles and then the tables" {
  expect roster_at(5, []).listed(5, 6) == "Bo Cy Di Ann"
  expect roster_at(5, [drill(1, 3, "Bo"), drill(2, 3, "Ann"), drill(1, 2, "Cy")]).listed(5, 6)
    == "Di Cy Bo Ann"

  // Bo's two outings are one shift, and Cy's are two. A shift counts for 72 hours.
  hot = [call_out(1, 2, "Bo Cy", 30), call_out(2, 5, "Bo", 30), call_out(3, 4, "Cy", 30)]
  roster = roster_at(50, hot[..] + [drill(20, 21, "Di")])
  expect roster.listed(74, 75) == "Ann Di Bo Cy"
  expect roster.listed(75, 76) == "Ann Di Cy Bo"
  expect roster.listed(77, 78) == "Ann Cy Di Bo"
  expect roster.listed(78, 79) == "Ann Cy Bo Di"
}

test "a role that's listed twice is one role" {
  var brigade = relaxed_brigade()
  brigade.rescuers["Ann"] = ["member", "member"]
  roster = Roster([cleared(0, "Ann"), cleared(0, "Bo")], brigade, hour(1))
  expect roster.lasting(brigade, hour(1), hour(2)).map(person => person.name) == ["Ann", "Bo"]
}

test "a wear earns its rest, and sends its crew to the back of the queue" {
  var roster = roster_at(5, [])
  brigade = relaxed_brigade()
  roster.add(outing(5, 7, "Bo:S1", 30), brigade)
  expect roster.listed(18, 20) == "Cy Di Ann" and roster.listed(19, 21) == "Cy Di Ann Bo"
  expect roster.next_return(brigade, hour(7), hour(30)) == hour(19)
  expect roster.next_return(brigade, hour(7), hour(18)) == hour(18)
  expect roster.next_return(brigade, hour(19), hour(30)) == hour(30)
}

test "a wear may end as a leave begins or start as it ends, but not overlap it" {
  roster = roster_at(5, [on_leave(10, 12, "Bo")])
  expect roster.listed(8, 10) == "Bo Cy Di Ann" and roster.listed(12, 14) == "Bo Cy Di Ann"
  expect roster.listed(each(9, 10), each(11, 12, 13)) == "Cy Di Ann"
  expect roster.next_return(relaxed_brigade(), hour(each(5, 10)), hour(30)) == hour(12)
  expect roster.next_return(relaxed_brigade(), hour(12), hour(30)) == hour(30)
}
