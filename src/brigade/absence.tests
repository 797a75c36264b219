import ./samples { hour }

fn absence(from: Int, until: Int) -> Absence { Absence { from: hour(from), until: hour(until) } }

test "a rescuer is away at the start of a leave, and back at its end" {
  calendar = Calendar([absence(10, 20)])
  expect calendar.away_until(each(hour(10), hour(20) - 1us)) == hour(20)
  expect calendar.away_until(each(hour(10) - 1us, hour(20))) is none
  expect calendar.next(hour(0)) == absence(10, 20) and calendar.next(hour(20)) is none
  expect Calendar([]).next(hour(0)) is none
}

test "leaves that overlap or touch are one, in any order" {
  leaves = [absence(30, 40), absence(12, 14), absence(10, 20), absence(18, 30), absence(10, 20)]
  expect Calendar(leaves).absences == [absence(10, 40)]
}

test "a microsecond between two leaves keeps them apart" {
  later = Absence { from: hour(20) + 1us, until: hour(30) }
  expect Calendar([later, absence(10, 20)]).absences == [absence(10, 20), later]
}

type Hour = Int where 0 <= it <= 30
type Length = Int where 1 <= it <= 6

test "a rescuer is away until the first hour that no leave covers" (leaves: List<(Hour, Length)>) {
  calendar = Calendar(leaves.map(((from, length)) => absence(from, from + length)))
  for now in 0..40 {
    var back = now
    while leaves.any(((from, length)) => from <= back < from + length) { back += 1 }
    expect calendar.away_until(hour(now)) == if back > now { hour(back) } else { none }
  }
}
