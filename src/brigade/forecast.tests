import ./absence { Calendar }
import ./samples { hour }

// Teams of one, so two people and two sets make a deployable team.
fn strength(windows: [(Int, Int)], sets_until: [Int]) -> Strength {
  Strength {
    people: windows.map(
      ((from, until)) => (
        Candidate { name: "P{from}-{until}", roles: ["member"] },
        Standing { from: hour(from), until: hour(until), calendar: Calendar([]), holds: [] },
      )
    ),
    sets_until: sets_until.map(until => hour(until)),
    roles: ["member"],
    underground: 0,
  }
}

fn steps(counts: [(Int, Size)]) -> List<Step> {
  counts.map(((from, deployable)) => Step { from: hour(from), deployable })
}

test "the timeline shows a dip between one lapse and the end of another's rest" {
  expect strength([(0, 50), (0, 10), (20, 60)], [40, 99]).timeline(hour(0))
    == steps([(0, 1), (10, 0), (20, 1), (40, 0)])
}

test "there's no dip if a rest ends just as someone lapses" {
  expect strength([(0, 50), (0, 10), (10, 60)], [99, 99]).timeline(hour(0))
    == steps([(0, 1), (50, 0)])
}

test "someone who lapses before their rest ends never counts" {
  expect strength([(0, 50), (20, each(15, 20))], [99, 99]).timeline(hour(0)) == steps([(0, 0)])
  expect strength([], []).timeline(hour(0)) == steps([(0, 0)])
}

test "the rescuers for a team may be ready though the sets aren't" {
  waiting = strength([(0, 50), (20, 60)], [])
  expect waiting.timeline(hour(0)) == steps([(0, 0)])
  expect waiting.first_crewed(1, hour(0)) == hour(20)
  expect waiting.first_crewed(2, hour(0)) is none
}

test "the outlook gives the next fall below the minimum, and not the last" {
  timeline = steps([(0, 1), (10, 0), (20, 2), (30, 3), (40, 1), (50, 0)])
  expect outlook(timeline, 1) == :met(hour(10))
  expect outlook(timeline, 2) == :recovers(Recovery { from: hour(20), until: hour(40) })
  expect outlook(timeline, 4) == :stays_below
}
