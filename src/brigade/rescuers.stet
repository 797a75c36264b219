// Replays each rescuer's records, to find when they're ready and what holds them back.
import ./fitness { Medical }
import ./history { Outing, Record }
import ./practice
import ./rest
import ./shifts { Purpose, Shift, Shifts }
import ./tables { Name, Tables }

// A reason why a rescuer can't go underground.
pub type Hold =
  | out
  | never_cleared
  | stood_down
  | clearance_expired
  | needs_practice(Name)
  | resting(until: Moment)

// If nothing more is recorded, the rescuer is ready from `from` until just before `until`. That may
// be no time at all. They'll still need a breathing set.
pub data Standing { from: Moment, until: Moment, holds: List<Hold> }

pub fn Standing.is_ready(self, moment: Moment) -> Bool { @from <= moment < @until }

// Returns every rescuer's standing at `now`, in the tables' order. The records have to have passed
// `history.check`.
pub fn standings(records: [Record], brigade: Tables, now: Moment) -> Map<Name, Standing> {
  var logs = Map.of(brigade.rescuers.keys(), name => (name, Log {}))
  for index in history.in_time_order(records) {
    if records[index].at() <= now { note(edit logs, records[index], now) }
  }

  var found = Map<Name, Standing>()
  for name, log in logs {
    found[name] = standing(Shifts(log.shifts), log.medicals, log.is_out, brigade, now)
  }

  found
}

type Log { shifts: List<Shift> = [], medicals: List<Medical> = [], is_out: Bool = false }

// A retired rescuer has no log, so what happened to them is passed over.
fn note(edit logs: Map<Name, Log>, record: Record, now: Moment) {
  match record {
    :exercise(outing) => note_outing(edit logs, outing, :exercise(outing.practice), now)
    :call_out(outing) => note_outing(edit logs, outing, :call_out, now)
    :clearance(clearance) => {
      edit log = logs.get(clearance.rescuer) else return
      log.medicals.push(Medical { at: clearance.at, verdict: :fit(clearance.until) })
    }
    :stand_down(stand_down) => {
      edit log = logs.get(stand_down.rescuer) else return
      log.medicals.push(Medical { at: stand_down.at, verdict: :unfit })
    }
    :service(_) | :check(_) => {}
  }
}

fn note_outing(edit logs: Map<Name, Log>, outing: Outing, purpose: Purpose, now: Moment) {
  for rescuer, wore in outing.crew {
    edit log = logs.get(rescuer) else continue
    if outing.ended_by(now) is some(end) {
      log.shifts.push(Shift {
        start: outing.start,
        end,
        celsius: outing.celsius else panic("a checked outing that has ended has a temperature"),
        wore_set: wore is not none,
        purpose: copy purpose,
      })
    } else {
      log.is_out = true
    }
  }
}

fn standing(
  worked: Shifts,
  medicals: [Medical],
  is_out: Bool,
  brigade: Tables,
  now: Moment,
) -> Standing {
  // A rescuer is ready exactly when they're back, cleared, in practice and rested.
  claim every moment: Moment {
    result.is_ready(moment)
      == (moment >= now
        and not is_out
        and (fitness.assess(medicals, brigade.clearance_lasts.length) is :cleared(end)
          and moment < end)
        and (every name, rule in brigade.practice {
          practice.lapses_at(worked, name, rule) is some(lapse) and moment < lapse
        })
        and moment >= (rest.rested_at(worked, brigade.heat) else now))
  }

  // Anyone who isn't ready is given a reason.
  claim result.holds.is_empty() == result.is_ready(now)

  var holds = List<Hold>(), until = now
  match fitness.assess(medicals, brigade.clearance_lasts.length) {
    :cleared(end) => if now < end { until = end } else { holds.push(:clearance_expired) }
    :stood_down => holds.push(:stood_down)
    :never_cleared => holds.push(:never_cleared)
  }

  for name, rule in brigade.practice {
    lapse = practice.lapses_at(worked, name, rule) else now
    if lapse <= now { holds.push(:needs_practice(name)) }
    until = min(until, lapse)
  }

  // The rest that's due isn't known until they're back, so no end can be forecast.
  if is_out {
    return Standing { from: now, until: now, holds: [:out] + holds }
  }

  from = max(now, rest.rested_at(worked, brigade.heat) else now)
  if from > now { holds.push(:resting(from)) }
  Standing { from, until, holds }
}
