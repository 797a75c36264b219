// Works out how long a rescuer has to rest after working in heat.
part proofs/rest

import ./history { end_of_time }
import ./shifts { Shift }
import ./tables { Heat, HeatRow }

spec fn falls_under(shift: Shift, row: HeatRow) -> Bool {
  shift.celsius >= row.from_celsius and shift.end - shift.start >= row.from_length.length
}

// How many of the earlier shifts were hot, and recent enough to lengthen this one's rest.
spec fn repeats(earlier: [Shift], shift: Shift, heat: Heat) -> Int {
  earlier.count(
    other => (any row in heat.rows { falls_under(other, row) })
      and shift.start - other.end <= heat.repeat_within.length
  )
}

// The rest that this shift calls for, in microseconds, among shifts that are in any order.
spec fn rest_due(shift: Shift, shifts: [Shift], heat: Heat) -> Int {
  rests = heat.rows.filter(row => falls_under(shift, row)).map(row => row.rest.length.micros())
  longest = rests.max() else return 0
  earlier = shifts.filter(other => other.end <= shift.start)
  longest + heat.repeat_adds.length.micros() * repeats(earlier, shift, heat)
}

// The time that this shift takes up, along with its rest.
spec fn time_taken(shift: Shift, shifts: [Shift], heat: Heat) -> Int {
  shift.end.micros() - shift.start.micros() + rest_due(shift, shifts, heat)
}

// Since each shift began, there has been time for that shift, every later one, and all their rests.
// So time at work is never rest, two rests never overlap, and rest can't be saved up beforehand.
pub spec fn is_rested(shifts: [Shift], heat: Heat, moment: Moment) -> Bool {
  every first in shifts {
    moment.micros() - first.start.micros() >= shifts.sum(each => if each.start >= first.start {
      time_taken(each, shifts, heat)
    } else {
      0
    })
  }
}

// A rest that's over at `rested` gives every hot shift at least its rest from the table, and the
// extra for each repeat. The shifts have to be in order.
pub spec fn covers_each_shift(rested: Moment?, shifts: [Shift], heat: Heat) -> Bool {
  opaque
  every at, shift in shifts {
    every row in heat.rows {
      if falls_under(shift, row) {
        extra = heat.repeat_adds.length.micros() * repeats(shifts[..at], shift, heat)
        due = shift.end.micros() + row.rest.length.micros() + extra
        rested is some(end) and end.micros() >= min(due, end_of_time().micros())
      }
    }
  }
}

// All that a rescuer's shifts so far mean for their later ones.
pub type Strain {
  rested: Moment?,
  hot_ends: List<Moment>,  // When each hot shift ended, from the earliest to the latest.
  pub readonly shifts: ProofOnly<List<Shift>>,
}

pub spec fn Strain.is_sound(self, heat: Heat) -> Bool {
  are_in_order(@shifts)
    and ends_rest(@rested, @shifts, heat)
    and covers_each_shift(@rested, @shifts, heat)
    and identical(@hot_ends, hot_ends_of(@shifts, heat))
}

pub fn Strain.new() -> Strain {
  claim result.shifts.size == 0 and every heat: Heat { result.is_sound(heat) }

  Strain { rested: none, hot_ends: [], shifts: proof_only([]) }
}

// Adds a shift that began after the others ended.
pub fn Strain.add(edit self, shift: Shift, heat: Heat) {
  proved require @is_sound(heat), are_in_order(@shifts + [shift])
  claim @is_sound(heat) and identical(@shifts, old @shifts + [shift])
  claim @rested == (old self).rested_after(shift, heat)

  @rested = @rested_after(shift, heat)
  if is_hot(shift, heat) { @hot_ends.push(shift.end) }
  @shifts = proof_only(@shifts + [shift])
}

// When the rest would be over if this shift were added.
pub fn Strain.rested_after(self, shift: Shift, heat: Heat) -> Moment? {
  proved require @is_sound(heat), are_in_order(@shifts + [shift])
  claim ends_rest(result, @shifts + [shift], heat)
  claim if @rested is some(before) { result is some(rested) and rested >= before }
  claim every row in heat.rows {
    if falls_under(shift, row) {
      result is some(rested)
        and rested
          >= shift.end + (row.rest.length + heat.repeat_adds.length * repeats(@shifts, shift, heat))
    }
  }

  claim covers_each_shift(result, @shifts + [shift], heat)

  proof free_after_one_more(@shifts, shift, heat)

  // Time at work isn't rest, so whatever was owed at the start is still owed at the end.
  owed = if @rested is some(until) and until > shift.start { until - shift.start } else { 0s }
  if table_rest(shift, heat.rows) is some(rest) {
    extra = heat.repeat_adds.length * @repeats_at(shift.start, heat)
    return shift.end + (owed + (rest + extra))
  }

  if owed > 0s { shift.end + owed } else { @rested }
}

// How many hot shifts ended at most `repeat_within` before `start`.
pub fn Strain.repeats_at(self, start: Moment, heat: Heat) -> Size {
  claim if @is_sound(heat) {
    result == @shifts.count(
      shift => (any row in heat.rows { falls_under(shift, row) })
        and start - shift.end <= heat.repeat_within.length
    )
  } by {
    hot_ends_rise(@shifts, heat)
    cut = @hot_ends.size - result
    prove @hot_ends[..cut].count(end => start - end <= heat.repeat_within.length) == 0
    prove @hot_ends[cut..].count(end => start - end <= heat.repeat_within.length) == result
    hot_ends_count(@shifts, heat, start)
  }

  @hot_ends.size - @hot_ends.partition_point(end => start - end > heat.repeat_within.length)
}

pub fn is_hot(shift: Shift, heat: Heat) -> Bool { table_rest(shift, heat.rows) is not none }

// The longest rest of the rows that this shift falls under, or none if it wasn't hot work.
fn table_rest(shift: Shift, rows: [HeatRow]) -> Duration? {
  claim (result is none) == every row in rows { not falls_under(shift, row) }
  claim if result is some(rest) {
    rest >= 0s and every row in rows {
      if falls_under(shift, row) { rest >= row.rest.length }
    }
  }

  claim if result is some(rest) {
    any row in rows { falls_under(shift, row) and rest == row.rest.length }
  }

  var longest: Duration? = none
  for row in rows {
    if shift.celsius >= row.from_celsius and shift.length() >= row.from_length.length {
      longest = max(longest else 0s, row.rest.length)
    }
  }

  longest
}
