// Joins a rescuer's leaves, and says when they're away.

// The rescuer is away at `from`, and back at `until`.
pub data Absence { from: Moment, until: Moment } where from < until

pub spec fn is_away(absences: [Absence], moment: Moment) -> Bool {
  any absence in absences { absence.from <= moment < absence.until }
}

// One rescuer's time away, from the earliest to the latest. They're back between any two absences.
pub type Calendar { pub readonly absences: List<Absence> }
  claim are_apart(@absences)

spec fn are_apart(absences: [Absence]) -> Bool {
  every i in 0..absences.size {
    every j in 0..i { absences[j].until < absences[i].from }
  }
}

// The leaves may be in any order. Those that overlap or touch become one absence.
pub fn Calendar.new(leaves: [Absence]) -> Calendar {
  claim every moment: Moment { is_away(result.absences, moment) == is_away(leaves, moment) }

  var sorted = copy leaves, absences = List<Absence>()
  sorted.sort_by_int(leave => leave.from.micros())
  for at, leave in sorted {
    // No leave that's still to come begins before any absence, so it can only join the last one.
    invariant every absence in absences {
      every later in sorted[at..] { absence.from <= later.from }
    }

    invariant every moment: Moment { is_away(absences, moment) == is_away(sorted[..at], moment) }

    if edit absences.last() is some(last) and leave.from <= last.until {
      last.until = max(last.until, leave.until)
    } else {
      absences.push(leave)
    }
  }

  Calendar { absences }
}

// The absence that's under way at `moment`, or else the next one.
pub fn Calendar.next(self, moment: Moment) -> Absence? {
  claim if result is some(found) {
    @absences.has(found) and moment < found.until and every other in @absences {
      other.until <= moment or other == found or found.until < other.from
    }
  } else {
    every other in @absences { other.until <= moment }
  }

  @absences.get(@absences.partition_point(absence => absence.until <= moment))
}

// When the rescuer is back, or none if they aren't away at `moment`.
pub fn Calendar.away_until(self, moment: Moment) -> Moment? {
  claim (result is not none) == is_away(@absences, moment)

  // That's the first moment when they aren't away.
  claim if result is some(back) {
    moment < back and not is_away(@absences, back) and every time: Moment {
      if moment <= time < back { is_away(@absences, time) }
    }
  }

  absence = try @next(moment)
  if absence.from <= moment { absence.until } else { none }
}

// Whether the rescuer is away at any time from `start` up to `end`.
pub fn Calendar.overlaps(self, start: Moment, end: Moment) -> Bool {
  claim result == any absence in @absences { absence.from < end and start < absence.until }

  @next(start) is some(absence) and absence.from < end
}
