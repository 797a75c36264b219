// Decides whether a rescuer is cleared as fit.

pub type Verdict = fit(until: Moment?) | unfit
pub data Medical { at: Moment, verdict: Verdict }
pub type Fitness = cleared(until: Moment) | stood_down | never_cleared

// Whether this verdict lets the rescuer work up to `end`.
spec fn allows(medical: Medical, lasts: Duration, end: Moment) -> Bool {
  medical.verdict is :fit(until) and end <= medical.at + lasts and end <= (until else end)
}

// Goes by the latest verdict. If several share that time, the strictest one holds.
pub fn assess(medicals: [Medical], lasts: Duration) -> Fitness {
  // A clearance is needed, and it never outlasts or overrules a verdict that's at least as new.
  claim if result is :cleared(until) {
    any latest in medicals {
      allows(latest, lasts, until)
        and every other in medicals { other.at < latest.at or allows(other, lasts, until) }
    }
  }

  latest = medicals.max_by(medical => medical.at) else return :never_cleared
  var end = latest.at + lasts
  for at, medical in medicals {
    invariant every done in medicals[..at] { done.at < latest.at or allows(done, lasts, end) }

    if medical.at < latest.at { continue }
    :fit(until) = medical.verdict else return :stood_down
    end = min(end, until else end)
  }

  :cleared(end)
}
