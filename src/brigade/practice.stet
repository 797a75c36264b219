// Works out how long a rescuer's practice stays current.
import ./shifts { Stint, Stints }
import ./tables { Name, Practice }

spec fn is_session(stint: Stint, rule: Practice) -> Bool {
  stint.end - stint.start >= rule.from_length.length
    and (stint.wore_set or not rule.needs_set)
    and (if rule.from_celsius is some(least) { stint.celsius >= least } else { true })
}

spec fn is_exercise(stint: Stint, name: Name, rule: Practice) -> Bool {
  is_session(stint, rule) and stint.purpose is :exercise(names) and names.has(name)
}

spec fn is_call_out(stint: Stint, rule: Practice) -> Bool {
  is_session(stint, rule) and stint.purpose is :call_out
}

spec fn is_recent(stint: Stint, rule: Practice, moment: Moment) -> Bool {
  moment < stint.end + rule.within.length
}

// The sessions that count at `moment`: every recent exercise in this practice, and as many recent
// call-outs as the rule allows.
pub spec fn credit(stints: [Stint], name: Name, rule: Practice, moment: Moment) -> Int {
  exercises =
    stints.count(stint => is_exercise(stint, name, rule) and is_recent(stint, rule, moment))
  call_outs = stints.count(stint => is_call_out(stint, rule) and is_recent(stint, rule, moment))
  exercises + min(call_outs, rule.call_outs)
}

// Returns when this practice lapses or lapsed, or none if there have never been enough sessions.
pub fn lapses_at(stints: Stints, name: Name, rule: Practice) -> Moment? {
  // The practice is current for exactly as long as enough sessions count.
  claim every moment: Moment {
    (result is some(lapse) and moment < lapse)
      == (credit(stints, name, rule, moment) >= rule.sessions)
  }

  // The newest sessions last longest, so they're the ones to count.
  var exercises = 0, call_outs = 0
  for at, stint in reverse stints {
    invariant exercises == stints[at..].count(each => is_exercise(each, name, rule))
    invariant call_outs == stints[at..].count(each => is_call_out(each, rule))
    invariant exercises + min(call_outs, rule.call_outs) < rule.sessions

    if not meets_conditions(stint, rule) { continue }
    match stint.purpose {
      :exercise(names) => if names.has(name) { exercises += 1 }
      :call_out => call_outs += 1
    }

    if exercises + min(call_outs, rule.call_outs) >= rule.sessions {
      lapse = stint.end + rule.within.length
      prove every moment: Moment {
        (moment < lapse) == (credit(stints, name, rule, moment) >= rule.sessions)
      } by {
        credit_around(stints, at, name, rule, moment)
      }

      return lapse
    }
  }

  none
}

// A rescuer's stints that may still count toward each kind of practice.
pub type Sessions { kept: Map<Name, List<Stint>>, pub readonly stints: ProofOnly<List<Stint>> }

pub spec fn Sessions.is_sound(self, rules: Map<Name, Practice>) -> Bool {
  every name, rule in rules {
    @kept.get(name) is some(kept) and stands_for(kept, @stints, name, rule)
  }
}

// At every moment, the kept stints have as many recent sessions of each sort as could be needed.
spec fn stands_for(kept: [Stint], all: [Stint], name: Name, rule: Practice) -> Bool {
  every moment: Moment {
    min(recent_exercises(kept, name, rule, moment), rule.sessions)
        == min(recent_exercises(all, name, rule, moment), rule.sessions)
      and min(recent_call_outs(kept, rule, moment), rule.sessions)
        == min(recent_call_outs(all, rule, moment), rule.sessions)
  }
}

spec fn recent_exercises(stints: [Stint], name: Name, rule: Practice, moment: Moment) -> Int {
  stints.count(stint => is_exercise(stint, name, rule) and is_recent(stint, rule, moment))
}

spec fn recent_call_outs(stints: [Stint], rule: Practice, moment: Moment) -> Int {
  stints.count(stint => is_call_out(stint, rule) and is_recent(stint, rule, moment))
}

pub fn Sessions.new(stints: Stints, rules: Map<Name, Practice>) -> Sessions {
  claim result.is_sound(rules) and identical(result.stints, stints)

  var kept = Map<Name, List<Stint>>()
  for name, rule in rules { kept[name] = worth_keeping(stints, name, rule) }
  Sessions { kept, stints: proof_only(stints) }
}

// Adds a stint that began after the others ended.
pub fn Sessions.add(edit self, stint: Stint) {
  claim identical(@stints, old @stints + [stint])
  claim every rules: Map<Name, Practice> {
    if (old self).is_sound(rules) { @is_sound(rules) }
  }

  for _, edit stints in @kept { stints.push(copy stint) }
  @stints = proof_only(@stints + [stint])
  prove every name, before in old @kept {
    @kept.get(name) is some(kept) and identical(kept, before + [stint])
  }
}

// Whether no kind of practice lapses before `end`.
pub fn Sessions.last_until(self, rules: Map<Name, Practice>, end: Moment) -> Bool {
  proved require @is_sound(rules), end - 1us < end
  claim result
    == every name, rule in rules { credit(@stints, name, rule, end - 1us) >= rule.sessions }

  rules.all((name, rule) => lapses_at(@kept[name], name, rule) is some(lapse) and end <= lapse)
}

// If this practice is current at `from`, it stays so until `until`.
pub spec fn keeps_up(
  stints: [Stint],
  name: Name,
  rule: Practice,
  from: Moment,
  until: Moment,
) -> Bool {
  credit(stints, name, rule, from) < rule.sessions or every moment: Moment {
    if moment < until { credit(stints, name, rule, moment) >= rule.sessions }
  }
}

// The first lapse of a kind of practice after `moment`, or `limit` if that comes sooner.
pub fn Sessions.next_lapse(
  self,
  rules: Map<Name, Practice>,
  moment: Moment,
  limit: Moment,
) -> Moment {
  proved require @is_sound(rules), moment < limit
  claim moment < result <= limit
  claim every name, rule in rules { keeps_up(@stints, name, rule, moment, result) }

  var next = limit
  for name, rule in rules {
    invariant moment < next <= limit
    invariant every kind, each in rules {
      _rest.has(kind) or keeps_up(@stints, kind, each, moment, next)
    }

    if lapses_at(@kept[name], name, rule) is some(lapse) and moment < lapse < next { next = lapse }
  }

  next
}

// Drops the stints that can't count toward this practice, whatever comes after them.
fn worth_keeping(stints: Stints, name: Name, rule: Practice) -> List<Stint> {
  claim stands_for(result, stints, name, rule)

  var kept = List<Stint>(), exercises = 0, call_outs = 0
  for at, stint in reverse stints {
    invariant exercises == kept.count(each => is_exercise(each, name, rule))
    invariant call_outs == kept.count(each => is_call_out(each, rule))
    invariant every each in kept { at == 0 or each.end >= stints[at - 1].end }
    invariant stands_for(kept, stints[at..], name, rule)

    prove every moment: Moment {
      if is_recent(stint, rule, moment) {
        recent_exercises(kept, name, rule, moment) == exercises
          and recent_call_outs(kept, rule, moment) == call_outs
      }
    }

    if not meets_conditions(stint, rule) { continue }
    match stint.purpose {
      :exercise(names) if exercises < rule.sessions and names.has(name) => exercises += 1
      :call_out if call_outs < rule.sessions => call_outs += 1
      else => continue
    }

    kept.push(copy stint)
  }

  kept.reverse()
  kept
}

fn meets_conditions(stint: Stint, rule: Practice) -> Bool {
  if rule.needs_set and not stint.wore_set { return false }
  if rule.from_celsius is some(least) and stint.celsius < least { return false }
  stint.length() >= rule.from_length.length
}

// What `credit` would be if no session were too old.
spec fn full_credit(stints: [Stint], name: Name, rule: Practice) -> Int {
  exercises = stints.count(stint => is_exercise(stint, name, rule))
  exercises + min(stints.count(stint => is_call_out(stint, rule)), rule.call_outs)
}

// While one stint is recent, so are all the later ones. Once it's too old, so are the earlier ones.
proof fn credit_around(stints: Stints, at: Int, name: Name, rule: Practice, moment: Moment) {
  require 0 <= at < stints.size
  claim if is_recent(stints[at], rule, moment) {
    credit(stints, name, rule, moment) >= full_credit(stints[at..], name, rule)
  } else {
    credit(stints, name, rule, moment) <= full_credit(stints[at + 1..], name, rule)
  }

  if is_recent(stints[at], rule, moment) {
    prove credit(stints[at..], name, rule, moment) == full_credit(stints[at..], name, rule)
  } else {
    prove credit(stints[..at + 1], name, rule, moment) == 0
  }
}
