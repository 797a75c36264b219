// Decides whether a rescuer is cleared as fit.

pub type Verdict = fit(until: Moment?) | unfit
pub data Medical { at: Moment, verdict: Verdict }
pub type Fitness = cleared(until: Moment) | stood_down | never_cleared

// Whether this verdict lets the rescuer work up to `end`.
spec fn allows(medical: Medical, lasts: Duration, end: Moment) -> Bool {
  medical.verdict is :fit(until) and end <= medical.at + lasts and end <= (until else end)
}

spec fn is_in_force(medical: Medical, lasts: Duration, moment: Moment) -> Bool {
  medical.verdict is :fit(until)
    and moment < medical.at + lasts
    and (if until is some(end) { moment < end } else { true })
}

// There's a clearance that's in force, and every verdict that's at least as new is one too.
pub spec fn is_cleared(medicals: [Medical], lasts: Duration, moment: Moment) -> Bool {
  any latest in medicals {
    every other in medicals { other.at < latest.at or is_in_force(other, lasts, moment) }
  }
}

// Goes by the latest verdict. If several share that time, the strictest one holds.
pub fn assess(medicals: [Medical], lasts: Duration) -> Fitness {
  // A clearance is needed, and it never outlasts or overrules a verdict that's at least as new.
  claim if result is :cleared(until) {
    any latest in medicals {
      allows(latest, lasts, until)
        and every other in medicals { other.at < latest.at or allows(other, lasts, until) }
    }
  }

  // Nor does it end any sooner than it has to.
  claim every moment: Moment {
    is_cleared(medicals, lasts, moment) == (result is :cleared(until) and moment < until)
  }

  latest = medicals.max_by(medical => medical.at) else return :never_cleared
  var end = latest.at + lasts
  for at, medical in medicals {
    invariant every done in medicals[..at] { done.at < latest.at or allows(done, lasts, end) }
    invariant end == latest.at + lasts
      or any done in medicals[..at] { done.at == latest.at and done.verdict == :fit(end) }

    if medical.at < latest.at { continue }
    :fit(until) = medical.verdict else return :stood_down
    end = min(end, until else end)
  }

  :cleared(end)
}

pub proof fn order_is_ignored(a: [Medical], b: [Medical], lasts: Duration, moment: Moment) {
  require is_permutation(a, b)
  claim is_cleared(a, lasts, moment) == is_cleared(b, lasts, moment)
}
