// One rescuer's part in an outing that has ended. Rest and practice are both worked out from these.
import ./tables { Celsius, Name }

pub type Purpose = exercise(practice: List<Name>) | call_out

pub data Shift { start: Moment, end: Moment, celsius: Celsius, wore_set: Bool, purpose: Purpose }
  where start < end

pub fn Shift.length(self) -> Duration { @end - @start }

// One rescuer's shifts, from the earliest to the latest.
pub type Shifts = List<Shift> where every i in 1..it.size { it[i - 1].end <= it[i].start }
