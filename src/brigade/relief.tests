import ./history { HistoryError }
import ./samples {
  call_out, cleared, drill, hour, on_leave, prepared, serviced, small_brigade, stood_down,
}
import ./tables { Celsius }

const cool = Incident { rota: 4h, wear: 2h, celsius: 20, turnaround: 1h }

fn rota_at(now: Int, incident: Incident, more: [Record] = []) -> Rota {
  plan(small_brigade(), prepared() + more, hour(now), incident)
}

// Each period's hours, and its places, with a star on each set that has to be serviced first.
fn Rota.outline(self) -> List<Text> {
  @periods.map(period => match period {
    :wear(wear) => "{hours(wear.from, wear.until)} {listed(wear.crew)} / {listed(wear.backup)}"
    :gap(gap) => "{hours(gap.from, gap.until)} gap"
  })
}

fn hours(from: Moment, until: Moment) -> Text { "{(from - hour(0)) / 1h}-{(until - hour(0)) / 1h}" }

fn listed(places: [Place]) -> Text {
  places.map(it => "{it.rescuer}:{it.set}" + if it.once_serviced { "*" } else { "" }).join(" ")
}

test "a gap lasts until the sets are serviced, and the last wear runs past the end" {
  rota = rota_at(10, cool)
  expect rota.outline()
    == ["10-12 Ann:S1 Cy:S2 / Bo:S3 Di:S4", "12-13 gap", "13-15 Bo:S1* Di:S2* / Ann:S3 Cy:S4"]
  expect rota.breaks_at == hour(12)
  expect rota.periods[1] is :gap(gap) and gap.short_of == Shortage { roles: Map(), sets: 2 }
}

test "no wear starts at the rota's end, and a gap stops there" {
  expect rota_at(10, Incident { ..cool, rota: 2h }).breaks_at is none
  expect rota_at(10, Incident { ..cool, rota: 3h }).outline()[1..] == ["12-13 gap"]
  expect rota_at(10, Incident { ..cool, turnaround: none }).outline()[1..] == ["12-14 gap"]
}

test "one gap covers the wait for both the sets and the rest" {
  rota = rota_at(10, Incident { ..cool, rota: 15h, celsius: 30 })
  expect rota.outline()[1..] == ["12-24 gap", "24-26 Bo:S1* Di:S2* / Ann:S3 Cy:S4"]
  expect rota.periods[1] is :gap(gap)
    and gap.short_of == Shortage { roles: Map.of_pairs([("captain", 1), ("member", 1)]), sets: 2 }
}

test "a gap goes on if someone would lapse by the time the others are ready" {
  expect rota_at(10, cool, [cleared(9, "Di", 14)]).outline()[1..] == ["12-14 gap"]
  expect rota_at(10, cool, [cleared(9, "Di", 15)]).periods.size == 3
}

test "booked leave keeps a rescuer from a crew and from a backup, until they're back" {
  leave = on_leave(11, 12, each("Cy", "Di"))
  rota = plan_present(small_brigade(), prepared() + [leave], hour(10), cool)
  expect rota.outline() == ["10-12 gap", "12-14 Ann:S1 Cy:S2 / Bo:S3 Di:S4"]
  expect rota.later_lines.is_empty() and rota == rota_at(10, cool, [leave])
}

test "a gap goes on if the time between two leaves is too short for a wear" {
  expect rota_at(10, cool, [on_leave(9, 11, "Bo"), on_leave(12, 13, "Bo")]).outline()
    == ["10-13 gap", "13-15 Ann:S1 Cy:S2 / Bo:S3 Di:S4"]
}

test "the rota begins when the last call-out is back, even if that's after its end" {
  out = [call_out(9, none, "Ann"), call_out(10, none, "Di")]
  expect rota_at(10, cool, out).outline() == ["12-14 Bo:S1 Cy:S2 / Ann:S3 Di:S4"]
  expect rota_at(10, Incident { ..cool, rota: 2h }, out).periods.is_empty()
}

test "cover breaks at once if a backup is missing, even in a rota with no periods" {
  rota = rota_at(10, Incident { ..cool, rota: each(1h, 3h) }, [call_out(9, none, "Ann Cy Di")])
  expect rota.breaks_at == hour(10) and not rota.periods.any(period => period is :gap(_))
  expect rota.missing_backup == Backups { teams_underground: 2, standing_by: 0 }
}

test "a crew that's underground needs its backup until it's due back" {
  short = Incident { ..cool, rota: 1h, wear: 4h }
  out = call_out(9, none, "Ann Cy")
  rota = rota_at(each(10, 11), short, [out, on_leave(11, 12, "Bo")])
  expect rota.breaks_at == hour(11)
  expect rota.missing_backup == Backups { teams_underground: 1, standing_by: 0 }
  expect rota_at(10, short, [out, on_leave(13, 14, "Bo")])
    is Rota { breaks_at: none, missing_backup: none, .. }
}

test "the library refuses bad values, bad histories and overdue call-outs" {
  expect rota_at(10, Incident { ..cool, wear: 0s }) fails incidents.IncidentError.not_above_zero(_)
  expect rota_at(10, cool, [cleared(20, "Eve")]) fails HistoryError {
    line: 11,
    problem: :unknown_rescuer(_),
  }

  expect rota_at(10, cool, [call_out(8, none, "Ann")]) fails HistoryError {
    line: 11,
    problem: :overdue(_),
  }
}

test "a rota from the present leaves out no bad news" {
  brigade = small_brigade()
  expect plan_present(
    brigade,
    prepared() + [stood_down(11, "Ann")],
    hour(10),
    cool,
  ) fails HistoryError { line: 11, problem: :dated_ahead(_, _) }
  expect plan_present(brigade, prepared(), hour(10), Incident {
    ..cool,
    rota: 0s,
  }) fails incidents.IncidentError.not_above_zero(_)

  expect rota_at(10, cool, [stood_down(11, "Ann")])
    == Rota { ..rota_at(10, cool), later_lines: [11] }
  expect plan_present(brigade, prepared() + [serviced(12, "S1")], hour(10), cool)
    == Rota { ..rota_at(10, cool), later_lines: [11] }
}

test "a rota from the present refuses only a call-out that's still out and outdoes a wear" {
  (end, celsius) = (each(none, 10, 11, 12), each(Celsius(19), Celsius(20), Celsius(21)))
  records = prepared() + [drill(9, 20, "Bo", 40), call_out(9, end, "Ann", celsius)]
  replay = plan(small_brigade(), records, hour(10), cool)
  if end == 12 or (end != 10 and celsius == 21) {
    expect plan_present(small_brigade(), records, hour(10), cool) fails HistoryError {
      line: 12,
      problem: :outdoes_wear(_),
    }
  } else {
    expect plan_present(small_brigade(), records, hour(10), cool) == replay
  }
}
