// Replays each rescuer's records, to find when they're ready and what holds them back.
part roster, proofs/rescuers, proofs/roster

import ./absence { Absence, Calendar }
import ./fitness { Medical }
import ./history { Outing, Record, are_settled, have_begun }
import ./lineup { Candidate, are_distinct }
import ./practice { Sessions }
import ./rest
import ./shifts { Purpose, Stint, Stints }
import ./tables { Heat, Name, Tables }
import ./workload { Workload }

// A reason why a rescuer can't go underground.
pub type Hold =
  | out
  | never_cleared
  | stood_down
  | clearance_expired
  | needs_practice(Name)
  | resting(until: Moment)
  | away(until: Moment)

// If nothing more is recorded, the rescuer is ready from `from` until just before `until`, except
// while they're away. That may be no time at all. They'll still need a breathing set.
pub data Standing { from: Moment, until: Moment, calendar: Calendar, holds: List<Hold> }

pub fn Standing.is_ready(self, moment: Moment) -> Bool {
  claim result == (@from <= moment < @until and not absence.is_away(@calendar.absences, moment))

  @from <= moment < @until and @calendar.away_until(moment) is none
}

// When a rescuer who is ready at `moment` next stops being so.
pub fn Standing.ready_until(self, moment: Moment) -> Moment {
  claim if @is_ready(moment) {
    moment < result and every time: Moment {
      if moment <= time and (time <= result or not absence.is_away(@calendar.absences, result)) {
        @is_ready(time) == (time < result)
      }
    }
  }

  min(@until, @calendar.next(moment)?.from else @until)
}

// The rescuer's stint in this record, if it's an outing that they were back from by `now`.
spec fn stint_in(record: Record, name: Name, now: Moment) -> Stint? {
  match record {
    :exercise(outing) => part_in(outing, :exercise(outing.practice), name, now)
    :call_out(outing) => part_in(outing, :call_out, name, now)
    :clearance(_) | :stand_down(_) | :leave(_) | :service(_) | :check(_) => none
  }
}

spec fn part_in(outing: Outing, purpose: Purpose, name: Name, now: Moment) -> Stint? {
  wore = try outing.crew.get(name)
  end = try outing.end
  celsius = try outing.celsius
  if not (outing.start < end <= now) { return none }
  Stint { start: outing.start, end, celsius, wore_set: wore is not none, purpose }
}

// The verdict in this record, if it's one that was given on the rescuer by `now`.
spec fn medical_in(record: Record, name: Name, now: Moment) -> Medical? {
  match record {
    :clearance(given) if given.rescuer == name and given.at <= now => Medical {
      at: given.at,
      verdict: :fit(given.until),
    }
    :stand_down(given) if given.rescuer == name and given.at <= now => Medical {
      at: given.at,
      verdict: :unfit,
    }
    else => none
  }
}

// The rescuer's leave in this record, whenever it is.
spec fn leave_in(record: Record, name: Name) -> Absence? {
  :leave(leave) = record else return none
  if leave.rescuer != name or leave.until <= leave.from { return none }
  Absence { from: leave.from, until: leave.until }
}

// One of the rescuer's leaves covers `moment`.
pub spec fn is_on_leave(name: Name, records: [Record], moment: Moment) -> Bool {
  any record in records {
    record is :leave(leave) and leave.rescuer == name and leave.from <= moment < leave.until
  }
}

// The rescuer had gone on this outing by `now`, and hadn't come back.
spec fn is_out_in(record: Record, name: Name, now: Moment) -> Bool {
  record is :exercise(outing) | :call_out(outing)
    and outing.crew.has(name)
    and outing.start <= now
    and stint_in(record, name, now) is none
}

// The rules for one rescuer, from their stints and verdicts in any order.
spec fn meets_rules(stints: [Stint], medicals: [Medical], brigade: Tables, moment: Moment) -> Bool {
  fitness.is_cleared(medicals, brigade.clearance_lasts.length, moment)
    and rest.is_rested(
      shifts.made_of(stints, brigade.heat.join_within.length),
      brigade.heat,
      moment,
    )
    and every kind, rule in brigade.practice {
      practice.credit(stints, kind, rule, moment) >= rule.sessions
    }
}

// By the history up to `now`, the rescuer is back, and at `moment` is cleared, rested, in
// practice and not on leave.
pub spec fn may_work(
  name: Name,
  records: [Record],
  brigade: Tables,
  now: Moment,
  moment: Moment,
) -> Bool {
  opaque
  stints = records.filter_map(record => stint_in(record, name, now))
  medicals = records.filter_map(record => medical_in(record, name, now))
  moment >= now
    and not records.any(record => is_out_in(record, name, now))
    and not is_on_leave(name, records, moment)
    and meets_rules(stints, medicals, brigade, moment)
}

// Returns every rescuer's standing at `now`, in the tables' order. The records have to have passed
// `history.check`.
pub fn standings(records: [Record], brigade: Tables, now: Moment) -> Map<Name, Standing> {
  claim every name, _ in brigade.rescuers { result.has(name) }
  claim every name, found in result {
    brigade.rescuers.has(name) and every moment: Moment {
      found.is_ready(moment) == may_work(name, records, brigade, now, moment)
    }
  }

  claim every name, found in result {
    every moment: Moment {
      absence.is_away(found.calendar.absences, moment) == is_on_leave(name, records, moment)
    }
  }

  claim every _, found in result {
    found.from >= now and found.holds.is_empty() == found.is_ready(now)
  }

  logs = replay(records, brigade, now)
  var found = Map<Name, Standing>()
  for name, log in logs {
    invariant every key, _ in logs { _rest.has(key) or found.has(key) }

    stints = Stints(log.stints)
    prove every moment: Moment {
      may_work(name, records, brigade, now, moment)
        == (moment >= now
          and not log.is_out
          and not absence.is_away(log.leaves, moment)
          and meets_rules(stints, log.medicals, brigade, moment))
    } by {
      log_is_enough(log, name, records, brigade, now, moment)
    }

    prove every moment: Moment {
      absence.is_away(log.leaves, moment) == is_on_leave(name, records, moment)
    } by {
      has_every_leave(log, name, records, now, moment)
    }

    prove every stint in stints { stint.end <= now } by {
      stints_have_ended(log, name, records, now)
    }

    found[name] = standing(stints, log.medicals, log.leaves, log.is_out, brigade, now)
  }

  found
}

type Log {
  stints: List<Stint> = [],
  medicals: List<Medical> = [],
  leaves: List<Absence> = [],
  is_out: Bool = false,
}

fn replay(records: [Record], brigade: Tables, now: Moment) -> Map<Name, Log> {
  claim every name, _ in brigade.rescuers { result.has(name) }
  claim every name, log in result {
    brigade.rescuers.has(name) and log.matches(records, name, now)
  }

  var logs = Map.of(brigade.rescuers.keys(), name => (name, Log {}))
  order = history.in_time_order(records)
  spec sorted = order.map(index => records[index])
  for at, index in order {
    invariant every name, log in logs {
      brigade.rescuers.has(name) and log.lists(sorted[..at], name, now)
    }

    spec before = logs
    if not records[index].is_left_out(now) { note(edit logs, records[index], now) }
    prove every name, log in logs {
      before.get(name) is some(earlier) and log.adds(earlier, records[index], name, now)
    }

    prove every name, log in logs { log.lists(sorted[..at + 1], name, now) } by {
      if before.get(name) is some(earlier) { one_more(earlier, log, sorted, at, name, now) }
    }
  }

  prove is_permutation(sorted, records) by {
    prove identical(range_list(0, records.size).map(index => records[index]), records)
  }

  prove every name, log in logs { log.matches(records, name, now) } by {
    order_is_ignored(log, sorted, records, name, now)
  }

  logs
}

// A retired rescuer has no log, so what happened to them is passed over.
fn note(edit logs: Map<Name, Log>, record: Record, now: Moment) {
  proved require not record.is_left_out(now)
  claim every name, _ in old logs { logs.has(name) }
  claim every name, log in logs {
    (old logs).get(name) is some(before) and log.adds(before, record, name, now)
  }

  match record {
    :exercise(outing) => note_outing(edit logs, outing, :exercise(outing.practice), now)
    :call_out(outing) => note_outing(edit logs, outing, :call_out, now)
    :clearance(clearance) => {
      edit log = logs.get(clearance.rescuer) else return
      log.medicals.push(Medical { at: clearance.at, verdict: :fit(clearance.until) })
    }
    :stand_down(stand_down) => {
      edit log = logs.get(stand_down.rescuer) else return
      log.medicals.push(Medical { at: stand_down.at, verdict: :unfit })
    }
    :leave(leave) => {
      edit log = logs.get(leave.rescuer) else return
      log.leaves.push(Absence { from: leave.from, until: leave.until })
    }
    :service(_) | :check(_) => {}
  }
}

fn note_outing(edit logs: Map<Name, Log>, outing: Outing, purpose: Purpose, now: Moment) {
  claim every name, _ in old logs { logs.has(name) }
  claim every name, log in logs {
    (old logs).get(name) is some(before) and log.adds_part(before, outing, purpose, name, now)
  }

  for rescuer, wore in outing.crew {
    invariant every name, _ in old logs { logs.has(name) }
    invariant every name, log in logs {
      (old logs).get(name) is some(before)
        and if _rest.has(name) {
          identical(log, before)
        } else {
          log.adds_part(before, outing, purpose, name, now)
        }
    }

    edit log = logs.get(rescuer) else continue
    if outing.ended_by(now) is some(end) {
      log.stints.push(Stint {
        start: outing.start,
        end,
        celsius: outing.celsius else panic("a checked outing that has ended has a temperature"),
        wore_set: wore is not none,
        purpose: copy purpose,
      })
    } else {
      log.is_out = true
    }
  }
}

fn standing(
  stints: Stints,
  medicals: [Medical],
  leaves: [Absence],
  is_out: Bool,
  brigade: Tables,
  now: Moment,
) -> Standing {
  proved require every stint in stints { stint.end <= now }

  // A rescuer is ready exactly when they're back, not away, cleared, in practice and rested.
  claim every moment: Moment {
    result.is_ready(moment)
      == (moment >= now
        and not is_out
        and not absence.is_away(leaves, moment)
        and meets_rules(stints, medicals, brigade, moment))
  }

  claim every moment: Moment {
    absence.is_away(result.calendar.absences, moment) == absence.is_away(leaves, moment)
  }

  claim result.from >= now

  // Anyone who isn't ready is given a reason.
  claim result.holds.is_empty() == result.is_ready(now)

  var holds = List<Hold>(), until = now
  match fitness.assess(medicals, brigade.clearance_lasts.length) {
    :cleared(end) => if now < end { until = end } else { holds.push(:clearance_expired) }
    :stood_down => holds.push(:stood_down)
    :never_cleared => holds.push(:never_cleared)
  }

  spec cleared_until = until
  for name, rule in brigade.practice {
    invariant holds.is_empty() == (now < until)
    invariant every moment: Moment {
      if moment >= now {
        (moment < until)
          == (moment < cleared_until and every kind, each in brigade.practice {
            _rest.has(kind)
              or (practice.lapses_at(stints, kind, each) is some(end) and moment < end)
          })
      }
    }

    lapse = practice.lapses_at(stints, name, rule) else now
    if lapse <= now { holds.push(:needs_practice(name)) }
    until = min(until, lapse)
  }

  var from = now
  if is_out {
    // The rest that's due isn't known until they're back, so no end can be forecast.
    holds.insert(0, :out)
    until = now
  } else if Workload(stints, brigade.heat).rested_at(brigade.heat) is some(rested)
      and rested > now {
    holds.push(:resting(rested))
    from = rested
  }

  calendar = Calendar(leaves)
  if calendar.away_until(now) is some(back) { holds.push(:away(back)) }
  Standing { from, until, calendar, holds }
}
