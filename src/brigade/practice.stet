// Works out how long a rescuer's practice stays current.
import ./shifts { Shift, Shifts }
import ./tables { Name, Practice }

spec fn is_session(shift: Shift, rule: Practice) -> Bool {
  shift.end - shift.start >= rule.from_length.length
    and (shift.wore_set or not rule.needs_set)
    and (if rule.from_celsius is some(least) { shift.celsius >= least } else { true })
}

spec fn is_exercise(shift: Shift, name: Name, rule: Practice) -> Bool {
  is_session(shift, rule) and shift.purpose is :exercise(names) and names.has(name)
}

spec fn is_call_out(shift: Shift, rule: Practice) -> Bool {
  is_session(shift, rule) and shift.purpose is :call_out
}

spec fn is_recent(shift: Shift, rule: Practice, moment: Moment) -> Bool {
  moment < shift.end + rule.within.length
}

// The sessions that count at `moment`: every recent exercise in this practice, and as many recent
// call-outs as the rule allows.
pub spec fn credit(shifts: [Shift], name: Name, rule: Practice, moment: Moment) -> Int {
  exercises =
    shifts.count(shift => is_exercise(shift, name, rule) and is_recent(shift, rule, moment))
  call_outs = shifts.count(shift => is_call_out(shift, rule) and is_recent(shift, rule, moment))
  exercises + min(call_outs, rule.call_outs)
}

// Returns when this practice lapses or lapsed, or none if there have never been enough sessions.
pub fn lapses_at(shifts: Shifts, name: Name, rule: Practice) -> Moment? {
  // The practice is current for exactly as long as enough sessions count.
  claim every moment: Moment {
    (result is some(lapse) and moment < lapse)
      == (credit(shifts, name, rule, moment) >= rule.sessions)
  }

  // The newest sessions last longest, so they're the ones to count.
  var exercises = 0, call_outs = 0
  for at, shift in reverse shifts {
    invariant exercises == shifts[at..].count(each => is_exercise(each, name, rule))
    invariant call_outs == shifts[at..].count(each => is_call_out(each, rule))
    invariant exercises + min(call_outs, rule.call_outs) < rule.sessions

    if not meets_conditions(shift, rule) { continue }
    match shift.purpose {
      :exercise(names) => if names.has(name) { exercises += 1 }
      :call_out => call_outs += 1
    }

    if exercises + min(call_outs, rule.call_outs) >= rule.sessions {
      lapse = shift.end + rule.within.length
      prove every moment: Moment {
        (moment < lapse) == (credit(shifts, name, rule, moment) >= rule.sessions)
      } by {
        credit_around(shifts, at, name, rule, moment)
      }

      return lapse
    }
  }

  none
}

fn meets_conditions(shift: Shift, rule: Practice) -> Bool {
  if rule.needs_set and not shift.wore_set { return false }
  if rule.from_celsius is some(least) and shift.celsius < least { return false }
  shift.length() >= rule.from_length.length
}

// What `credit` would be if no session were too old.
spec fn full_credit(shifts: [Shift], name: Name, rule: Practice) -> Int {
  exercises = shifts.count(shift => is_exercise(shift, name, rule))
  exercises + min(shifts.count(shift => is_call_out(shift, rule)), rule.call_outs)
}

// While one shift is recent, so are all the later ones. Once it's too old, so are the earlier ones.
proof fn credit_around(shifts: Shifts, at: Int, name: Name, rule: Practice, moment: Moment) {
  require 0 <= at < shifts.size
  claim if is_recent(shifts[at], rule, moment) {
    credit(shifts, name, rule, moment) >= full_credit(shifts[at..], name, rule)
  } else {
    credit(shifts, name, rule, moment) <= full_credit(shifts[at + 1..], name, rule)
  }

  if is_recent(shifts[at], rule, moment) {
    prove credit(shifts[at..], name, rule, moment) == full_credit(shifts[at..], name, rule)
  } else {
    prove credit(shifts[..at + 1], name, rule, moment) == 0
  }
}
