import ./samples { call_out, checked, cleared, drill, hour, serviced, small_brigade }

const fire = Incident { rota: 48h, wear: 2h, celsius: 30, turnaround: 3h }

fn service(at: Int, set: Name) -> Service { Service { at: hour(at), set } }

test "each length has to be above zero" {
  length = each(0s, -1us)
  expect Incident { ..fire, rota: length }.check() fails :not_above_zero(:rota)
  expect Incident { ..fire, wear: length }.check() fails :not_above_zero(:wear)
  expect Incident { ..fire, turnaround: length }.check() fails :not_above_zero(:turnaround)
  Incident { rota: 1us, wear: 1us, celsius: 30, turnaround: each(none, 1us) }.check()
}

test "the temperature goes down to absolute zero, and the rota up to 1,000 wears" {
  Incident { ..fire, celsius: -273.15, rota: 2000h }.check()
  expect Incident { ..fire, celsius: -273.16 }.check() fails :impossible_temperature
  expect Incident { ..fire, rota: 2000h + 1us }.check() fails :too_many_wears
}

test "a call-out that's still out ends as a wear does, and an exercise stays out" {
  end = each(none, 12, 20)
  past: List<Record> = [cleared(10, "Ann"), call_out(1, 10, "Di:S4"), drill(1, 10, "Cy")]
  records = past + [call_out(9, end, "Ann:S1 Bo"), drill(3, end, "Cy:S2"), serviced(11, "S3")]
  expect fire.history_at(records, hour(10))
    == past + [call_out(9, 11, "Ann:S1 Bo", 30), drill(3, none, "Cy:S2")]
}

test "the first line that should be back by now is overdue" {
  records = [call_out(9, none, "Ann"), call_out(8, each(none, 12), "Bo"), call_out(7, none, "Cy")]
  expect fire.history_at(records, hour(10)) fails HistoryError { line: 2, problem: :overdue(_) }
  expect fire.history_at(records[..2], hour(10) - 1us).size == 2
}

test "only the sets that the report calls used are serviced from its time" {
  brigade = small_brigade()
  records = ["S1", "S2", "S3"].map(set => serviced(0, Name(set)))
    + [drill(1, 2, "Ann:S1 Bo:S2 Cy:S4"), checked(3, "S2", false)]
  statuses = sets.statuses(brigade.sets, records, brigade.upkeep, hour(10))
  expect fire.services_of_used(statuses, hour(10)) == [service(13, "S1")]
  expect Incident { ..fire, turnaround: none }.services_of_used(statuses, hour(10)).is_empty()
}

test "the sets of a call-out are serviced if it ends after the report's time" {
  wear = call_out(9, 11, "Ann:S1 Bo Cy:S2")
  expect fire.services_after(wear, hour(10)) == [service(14, "S1"), service(14, "S2")]
  expect fire.services_after(wear, hour(11)).is_empty()
  expect fire.services_after(drill(9, none, "Ann:S1"), hour(10)).is_empty()
  expect Incident { ..fire, turnaround: none }.services_after(wear, hour(10)).is_empty()
}
