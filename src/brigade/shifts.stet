// A rescuer's finished work. Practice is worked out from their stints, and rest from their shifts.
import ./tables { Celsius, Name }

pub type Purpose = exercise(practice: List<Name>) | call_out

// One rescuer's part in an outing that has ended.
pub data Stint { start: Moment, end: Moment, celsius: Celsius, wore_set: Bool, purpose: Purpose }
  where start < end

pub fn Stint.length(self) -> Duration { @end - @start }

// One rescuer's stints, from the earliest to the latest.
pub type Stints = List<Stint> where every i in 1..it.size { it[i - 1].end <= it[i].start }

// A stretch of work that the heat table judges as a whole.
pub data Shift { start: Moment, end: Moment, celsius: Celsius } where start < end

pub fn Shift.length(self) -> Duration { @end - @start }

// One rescuer's shifts, from the earliest to the latest.
pub type Shifts = List<Shift> where every i in 1..it.size { it[i - 1].end <= it[i].start }

// The shifts that one rescuer's stints make up. The stints may be in any order.
pub spec fn made_of(stints: [Stint]) -> [Shift] {
  stints.map(stint => Shift { start: stint.start, end: stint.end, celsius: stint.celsius })
}

pub fn from_stints(stints: Stints) -> Shifts {
  claim identical(result, made_of(stints))

  stints.map(stint => Shift { start: stint.start, end: stint.end, celsius: stint.celsius })
}
