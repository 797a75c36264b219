import ./samples { call_out, checked, drill, hour, serviced, small_brigade }

// A service lasts 900 hours, and a check 600.
fn status_at(now: Int, records: [Record]) -> Status {
  found = statuses(["S1"], records, small_brigade().upkeep, hour(now))
  found.get("S1") else panic("S1 was asked for")
}

test "a set isn't available until its first service" {
  expect status_at(5, [checked(1, "S1", true), serviced(1, "S2")]) == :never_serviced
  expect status_at(5, [serviced(6, "S1")]) == :never_serviced
  expect status_at(5, [serviced(5, "S1")]) == :available(hour(605))
}

test "only a full service brings back a used set" {
  worn = [serviced(0, "S1"), each(drill(1, 3, "Ann:S1"), call_out(1, 3, "Old:S1"))]
  expect status_at(0, worn) == :available(hour(600))
  expect status_at(each(1, 2), worn) == :in_use
  expect status_at(3, worn) == :used
  expect status_at(9, worn + [checked(4, "S1", true)]) == :used
  expect status_at(9, worn + [serviced(each(2, 3, 10), "S1")]) == :used
  expect status_at(9, [serviced(4, "S1")] + worn) == :available(hour(604))
}

test "a set that hasn't come back is in use, whatever is recorded later" {
  expect status_at(9, [call_out(1, none, "Ann:S1"), serviced(4, "S1")]) == :in_use
}

test "only a full service brings back a set that failed a check" {
  faulty = [serviced(0, "S1"), checked(2, "S1", false)]
  expect status_at(9, faulty + [checked(3, "S1", true)]) == :failed_check
  expect status_at(9, faulty + [serviced(2, "S1")]) == :failed_check
  expect status_at(9, faulty + [serviced(3, "S1")]) == :available(hour(603))
}

test "checks keep a stored set available until its service is due" {
  expect status_at(599, [serviced(0, "S1")]) == :available(hour(600))
  expect status_at(600, [serviced(0, "S1")]) == :check_overdue
  expect status_at(700, [serviced(0, "S1"), checked(650, "S1", true)]) == :available(hour(900))
  expect status_at(900, [serviced(0, "S1"), checked(650, "S1", true)]) == :service_overdue
}

test "a retired set's records change nothing for the others" {
  retired = [serviced(0, "S0"), serviced(0, "S1"), checked(1, "S0", false)]
  expect status_at(9, retired) == :available(hour(600))
  expect status_at(9, retired + [drill(2, 3, "Bo:S0 Cy Ann:S1")]) == :used
}

// The sets that last from `start` to `end`, with a star on each that has to be serviced first.
fn Stock.listed(self, start: Int, end: Int) -> Text {
  @lasting(small_brigade().upkeep, hour(start), hour(end))
    .map(issue => issue.set + if issue.once_serviced { "*" } else { "" })
    .join(" ")
}

test "a set in stock has to last the wear, but may lapse at its very end" {
  stock = Stock(["S2", "S1", "S3"], [serviced(0, "S1"), serviced(1, "S2")], hour(5))
  expect stock.listed(598, 600) == "S2 S1"
  expect stock.listed(599, 601) == "S2"
  expect stock.listed(600, 602) == ""
}

test "a worn set comes back with its supposed service, and says so" {
  var stock = Stock(["S1", "S2"], [serviced(0, "S1"), serviced(0, "S2")], hour(5))
  stock.add(call_out(5, 7, "Ann:S1"), hour(7))
  stock.suppose([Service { at: hour(10), set: "S1" }])
  expect stock.listed(9, 11) == "S2" and stock.listed(10, 12) == "S1* S2"
  expect stock.listed(608, 610) == "S1*" and stock.listed(609, 611) == ""
  expect stock.next_service(hour(7), hour(20)) == hour(10)
  expect stock.next_service(hour(7), hour(9)) == hour(9)
  expect stock.next_service(hour(10), hour(20)) == hour(20)

  stock.add(call_out(10, 12, "Ann:S1"), hour(12))
  expect stock.listed(12, 14) == "S2"
}
