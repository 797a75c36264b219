import ./samples { hour, small_brigade }
import ./tables { Span }

data Step { wait: u8, length: u8, is_hot: Bool }

test "a workload gives the rest that the report would" (steps: List<Step>) {
  heat = Heat { ..small_brigade().heat, join_within: Span { length: each(0h, 3h) } }
  var workload = Workload([], heat), stints = List<Stint>(), clock = 0
  for step in steps {
    start = clock + Int(step.wait) % 40
    clock = start + 1 + Int(step.length) % 3
    stint = Stint {
      start: hour(start),
      end: hour(clock),
      celsius: if step.is_hot { 30 } else { 20 },
      wore_set: true,
      purpose: :call_out,
    }

    workload.add(stint, heat)
    stints.push(stint)

    joined = shifts.from_stints(stints, heat.join_within.length)
    expect workload.rested_at(heat) == rest.rested_at(joined, heat)
    expect workload.last_end() == hour(clock)
    expect workload.repeats_at(hour(clock), heat)
      == joined.count(shift => shift.celsius == 30 and shift.end >= hour(clock - 72))
  }
}
