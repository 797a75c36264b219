import ./samples { hour }
import ./tables { Span }

const twice = Practice { sessions: 2, within: Span { length: 100h } }

fn exercise(end: Int, name: Name = "smoke") -> Stint {
  Stint {
    start: hour(end - 2),
    end: hour(end),
    celsius: 20,
    wore_set: true,
    purpose: :exercise([name]),
  }
}

fn call_out(end: Int) -> Stint { Stint { ..exercise(end), purpose: :call_out } }

fn lapse(rule: Practice, take stints: Stints) -> Moment? { lapses_at(stints, "smoke", rule) }

test "practice lapses when the oldest session that's needed gets too old" {
  expect lapse(twice, []) is none
  expect lapse(twice, [exercise(10), exercise(20, "ropes")]) is none
  expect lapse(twice, [exercise(10), exercise(20)]) == hour(110)
  expect lapse(twice, [exercise(10), exercise(20), exercise(30)]) == hour(120)
}

test "call-outs count only as far as the rule allows" {
  stints: Stints = [exercise(10), exercise(20), call_out(30), call_out(40)]
  expect lapse(twice, stints) == hour(110)
  expect lapse(Practice { ..twice, call_outs: 1 }, stints) == hour(120)
  expect lapse(Practice { ..twice, call_outs: each(2, 9) }, stints) == hour(130)
  expect lapse(Practice { ..twice, call_outs: 1 }, [call_out(30), call_out(40)]) is none
}

test "a session has to be long enough, hot enough and in a set" {
  once = Practice { ..twice, sessions: 1, call_outs: 1 }
  session = each(exercise(10), call_out(10))
  expect lapse(Practice { ..once, from_length: Span { length: 2h } }, [session]) == hour(110)
  expect lapse(Practice { ..once, from_length: Span { length: 121m } }, [session]) is none
  expect lapse(Practice { ..once, from_celsius: 20 }, [session]) == hour(110)
  expect lapse(Practice { ..once, from_celsius: 20.01 }, [session]) is none

  unmasked = Stint { ..session, wore_set: false }
  expect lapse(once, [unmasked]) is none
  expect lapse(Practice { ..once, needs_set: false }, [unmasked]) == hour(110)
}

test "the sessions that are kept last as long as all of them would" (
  are_real: List<Bool>,
  split: u8,
) {
  rule = Practice { ..twice, sessions: each(1, 3), call_outs: each(0, 1, 3) }
  rules = Map.of_pairs([(Name("smoke"), rule)])
  stints = List.filled_by(are_real.size, at => if are_real[at] {
    call_out(3 * at)
  } else {
    exercise(3 * at)
  })

  known = Int(split) % (stints.size + 1)
  var sessions = Sessions(copy stints[..known], rules)
  for stint in stints[known..] { sessions.add(stint) }

  if lapse(rule, stints) is some(end) {
    expect sessions.last_until(rules, end) and not sessions.last_until(rules, end + 1us)
  } else {
    expect not sessions.last_until(rules, hour(0))
  }
}
