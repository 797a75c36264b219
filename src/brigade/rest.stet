// Works out how long a rescuer has to rest after working in heat.
import ./shifts { Shift, Shifts }
import ./tables { Heat, HeatRow }

spec fn falls_under(shift: Shift, row: HeatRow) -> Bool {
  shift.celsius >= row.from_celsius and shift.end - shift.start >= row.from_length.length
}

// How many of the earlier shifts were hot, and recent enough to lengthen this one's rest.
spec fn repeats(earlier: [Shift], shift: Shift, heat: Heat) -> Int {
  earlier.count(
    other => (any row in heat.rows { falls_under(other, row) })
      and shift.start - other.end <= heat.repeat_within.length
  )
}

// Returns when the rescuer's rest is over, or none if they've done no hot work.
pub fn rested_at(shifts: Shifts, heat: Heat) -> Moment? {
  // Every hot shift gets at least its rest from the table, and the extra for each repeat.
  claim every at, shift in shifts {
    every row in heat.rows {
      if falls_under(shift, row) {
        result is some(rested)
          and rested
            >= shift.end
              + (row.rest.length + heat.repeat_adds.length * repeats(shifts[..at], shift, heat))
      }
    }
  }

  var rested: Moment? = none
  for at, shift in shifts {
    // Time at work isn't rest, so whatever was owed at the start is still owed at the end.
    owed = if rested is some(until) and until > shift.start { until - shift.start } else { 0s }
    if table_rest(shift, heat.rows) is some(rest) {
      extra = heat.repeat_adds.length * count_repeats(shifts, at, heat)
      rested = shift.end + (owed + (rest + extra))
    } else if owed > 0s {
      rested = shift.end + owed
    }
  }

  rested
}

// The longest rest of the rows that this shift falls under, or none if it wasn't hot work.
fn table_rest(shift: Shift, rows: [HeatRow]) -> Duration? {
  claim (result is none) == every row in rows { not falls_under(shift, row) }
  claim if result is some(rest) {
    rest >= 0s and every row in rows {
      if falls_under(shift, row) { rest >= row.rest.length }
    }
  }

  var longest: Duration? = none
  for row in rows {
    if shift.celsius >= row.from_celsius and shift.length() >= row.from_length.length {
      longest = max(longest else 0s, row.rest.length)
    }
  }

  longest
}

fn count_repeats(shifts: Shifts, at: Size, heat: Heat) -> Size {
  require at < shifts.size
  claim result == repeats(shifts[..at], shifts[at], heat)

  var count: Size = 0
  for before in reverse 0..at {
    if shifts[at].start - shifts[before].end > heat.repeat_within.length { break }
    if table_rest(shifts[before], heat.rows) is not none { count += 1 }
  }

  count
}
