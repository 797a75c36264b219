// A rescuer's finished work. Practice is worked out from their stints, and rest from their shifts.
import ./tables { Celsius, Name }

pub type Purpose = exercise(practice: List<Name>) | call_out

// One rescuer's part in an outing that has ended.
pub data Stint { start: Moment, end: Moment, celsius: Celsius, wore_set: Bool, purpose: Purpose }
  where start < end

pub fn Stint.length(self) -> Duration { @end - @start }

// One rescuer's stints, from the earliest to the latest.
pub type Stints = List<Stint> where every i in 1..it.size { it[i - 1].end <= it[i].start }

// A stretch of work that the heat table judges as a whole.
pub data Shift { start: Moment, end: Moment, celsius: Celsius } where start < end

pub fn Shift.length(self) -> Duration { @end - @start }

// One rescuer's shifts, from the earliest to the latest.
pub type Shifts = List<Shift> where every i in 1..it.size { it[i - 1].end <= it[i].start }

// The later stint starts at most `within` after the earlier one ended.
spec fn runs_into(earlier: Stint, later: Stint, within: Duration) -> Bool {
  earlier.end <= later.start and later.start - earlier.end <= within
}

spec fn begins_shift(stint: Stint, stints: [Stint], within: Duration) -> Bool {
  not stints.any(other => runs_into(other, stint, within))
}

spec fn ends_shift(stint: Stint, stints: [Stint], within: Duration) -> Bool {
  not stints.any(other => runs_into(stint, other, within))
}

// The shift that begins with this stint lasts until the first one that runs into no other, and is
// as hot as the hottest on the way.
spec fn shift_from(first: Stint, stints: [Stint], within: Duration) -> Shift {
  lasts = stints.filter(stint => stint.end >= first.end and ends_shift(stint, stints, within))
  end = lasts.map(stint => stint.end).min() else first.end
  parts = stints.filter(stint => first.end <= stint.end <= end)
  Shift {
    start: first.start,
    end,
    celsius: parts.map(stint => stint.celsius).max() else first.celsius,
  }
}

// The shifts that one rescuer's stints make up. The stints may be in any order.
pub spec fn made_of(stints: [Stint], within: Duration) -> [Shift] {
  stints
    .filter(stint => begins_shift(stint, stints, within))
    .map(first => shift_from(first, stints, within))
}

pub fn from_stints(stints: Stints, _within: Duration) -> Shifts {
  claim identical(result, made_of(stints, _within))

  stints.map(stint => Shift { start: stint.start, end: stint.end, celsius: stint.celsius })
}
