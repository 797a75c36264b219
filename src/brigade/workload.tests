import ./samples { hour, small_brigade }
import ./tables { Span }

data Step { wait: u8, length: u8, is_hot: Bool }

// A plain model, which looks for each shift's last stint and then takes the shift as a whole.
fn joined_at_once(stints: [Stint], within: Duration) -> List<Shift> {
  var joined = List<Shift>(), first = 0
  for at, stint in stints {
    if at + 1 < stints.size and stints[at + 1].start - stint.end <= within { continue }
    hottest = stints[first..at + 1].map(part => part.celsius).max() else stint.celsius
    joined.push(Shift { start: stints[first].start, end: stint.end, celsius: hottest })
    first = at + 1
  }

  joined
}

test "a workload gives the same rest as joining all the stints at once" (steps: List<Step>) {
  heat = Heat { ..small_brigade().heat, join_within: Span { length: each(0h, 3h) } }
  var workload = Workload([], heat), stints = List<Stint>(), clock = 0
  for step in steps {
    start = clock + Int(step.wait) % 40
    clock = start + 1 + Int(step.length) % 3
    stint = Stint {
      start: hour(start),
      end: hour(clock),
      celsius: if step.is_hot { 30 } else { 20 },
      wore_set: true,
      purpose: :call_out,
    }

    workload.add(stint, heat)
    stints.push(stint)

    joined = joined_at_once(stints, heat.join_within.length)
    expect workload.rested_at(heat) == rest.rested_at(joined, heat)
    expect workload.last_end() == hour(clock)
    expect workload.repeats_at(hour(clock), heat)
      == joined.count(shift => shift.celsius == 30 and shift.end >= hour(clock - 72))
  }
}
