// Works out how long a rescuer's practice stays current.
import ./shifts { Stint, Stints }
import ./tables { Name, Practice }

spec fn is_session(stint: Stint, rule: Practice) -> Bool {
  stint.end - stint.start >= rule.from_length.length
    and (stint.wore_set or not rule.needs_set)
    and (if rule.from_celsius is some(least) { stint.celsius >= least } else { true })
}

spec fn is_exercise(stint: Stint, name: Name, rule: Practice) -> Bool {
  is_session(stint, rule) and stint.purpose is :exercise(names) and names.has(name)
}

spec fn is_call_out(stint: Stint, rule: Practice) -> Bool {
  is_session(stint, rule) and stint.purpose is :call_out
}

spec fn is_recent(stint: Stint, rule: Practice, moment: Moment) -> Bool {
  moment < stint.end + rule.within.length
}

// The sessions that count at `moment`: every recent exercise in this practice, and as many recent
// call-outs as the rule allows.
pub spec fn credit(stints: [Stint], name: Name, rule: Practice, moment: Moment) -> Int {
  exercises =
    stints.count(stint => is_exercise(stint, name, rule) and is_recent(stint, rule, moment))
  call_outs = stints.count(stint => is_call_out(stint, rule) and is_recent(stint, rule, moment))
  exercises + min(call_outs, rule.call_outs)
}

// Returns when this practice lapses or lapsed, or none if there have never been enough sessions.
pub fn lapses_at(stints: Stints, name: Name, rule: Practice) -> Moment? {
  // The practice is current for exactly as long as enough sessions count.
  claim every moment: Moment {
    (result is some(lapse) and moment < lapse)
      == (credit(stints, name, rule, moment) >= rule.sessions)
  }

  // The newest sessions last longest, so they're the ones to count.
  var exercises = 0, call_outs = 0
  for at, stint in reverse stints {
    invariant exercises == stints[at..].count(each => is_exercise(each, name, rule))
    invariant call_outs == stints[at..].count(each => is_call_out(each, rule))
    invariant exercises + min(call_outs, rule.call_outs) < rule.sessions

    if not meets_conditions(stint, rule) { continue }
    match stint.purpose {
      :exercise(names) => if names.has(name) { exercises += 1 }
      :call_out => call_outs += 1
    }

    if exercises + min(call_outs, rule.call_outs) >= rule.sessions {
      lapse = stint.end + rule.within.length
      prove every moment: Moment {
        (moment < lapse) == (credit(stints, name, rule, moment) >= rule.sessions)
      } by {
        credit_around(stints, at, name, rule, moment)
      }

      return lapse
    }
  }

  none
}

// A rescuer's stints that may still count toward each kind of practice.
pub type Sessions { kept: Map<Name, List<Stint>> }

pub fn Sessions.new(stints: Stints, rules: Map<Name, Practice>) -> Sessions {
  var kept = Map<Name, List<Stint>>()
  for name, rule in rules { kept[name] = worth_keeping(stints, name, rule) }
  Sessions { kept }
}

// Adds a stint that began after the others ended.
pub fn Sessions.add(edit self, stint: Stint) {
  for _, edit stints in @kept { stints.push(copy stint) }
}

// Whether no kind of practice lapses before `end`.
pub fn Sessions.last_until(self, rules: Map<Name, Practice>, end: Moment) -> Bool {
  rules.all((name, rule) => lapses_at(@kept[name], name, rule) is some(lapse) and end <= lapse)
}

// Drops the stints that can't count toward this practice, whatever comes after them.
fn worth_keeping(stints: Stints, name: Name, rule: Practice) -> List<Stint> {
  var kept = List<Stint>(), exercises = 0, call_outs = 0
  for stint in reverse stints {
    if not meets_conditions(stint, rule) { continue }
    match stint.purpose {
      :exercise(names) if exercises < rule.sessions and names.has(name) => exercises += 1
      :call_out if call_outs < rule.sessions => call_outs += 1
      else => continue
    }

    kept.push(copy stint)
  }

  kept.reverse()
  kept
}

fn meets_conditions(stint: Stint, rule: Practice) -> Bool {
  if rule.needs_set and not stint.wore_set { return false }
  if rule.from_celsius is some(least) and stint.celsius < least { return false }
  stint.length() >= rule.from_length.length
}

// What `credit` would be if no session were too old.
spec fn full_credit(stints: [Stint], name: Name, rule: Practice) -> Int {
  exercises = stints.count(stint => is_exercise(stint, name, rule))
  exercises + min(stints.count(stint => is_call_out(stint, rule)), rule.call_outs)
}

// While one stint is recent, so are all the later ones. Once it's too old, so are the earlier ones.
proof fn credit_around(stints: Stints, at: Int, name: Name, rule: Practice, moment: Moment) {
  require 0 <= at < stints.size
  claim if is_recent(stints[at], rule, moment) {
    credit(stints, name, rule, moment) >= full_credit(stints[at..], name, rule)
  } else {
    credit(stints, name, rule, moment) <= full_credit(stints[at + 1..], name, rule)
  }

  if is_recent(stints[at], rule, moment) {
    prove credit(stints[at..], name, rule, moment) == full_credit(stints[at..], name, rule)
  } else {
    prove credit(stints[..at + 1], name, rule, moment) == 0
  }
}
