// Why carrying rest over from shift to shift gives `is_rested`, which doesn't go by their order.
part of rest

// When the shifts up to and including `last`, and their rests, are all over.
spec fn free_at(shifts: [Shift], heat: Heat, last: Int) -> Int {
  decreases last

  shift = shifts.get(last) else return 0
  start = shift.start.micros()
  time_taken(shift, shifts, heat)
    + if last == 0 { start } else { max(start, free_at(shifts, heat, last - 1)) }
}

// The shifts go from the earliest to the latest, and none overlap.
pub spec fn are_in_order(shifts: [Shift]) -> Bool {
  every i in 1..shifts.size { shifts[i - 1].end <= shifts[i].start }
}

// This is when the rest after these shifts is over, unless it was over before the last one. A rest
// that would run past the end of time is cut short there.
pub spec fn ends_rest(rested: Moment?, shifts: [Shift], heat: Heat) -> Bool {
  last = shifts.last() else return rested is none
  max(rested else last.end, last.end).micros()
    == min(free_at(shifts, heat, shifts.size - 1), end_of_time().micros())
}

spec fn hot_ends_of(shifts: [Shift], heat: Heat) -> [Moment] {
  shifts.filter(shift => any row in heat.rows { falls_under(shift, row) }).map(shift => shift.end)
}

proof fn in_order(shifts: [Shift]) {
  require are_in_order(shifts)
  claim every i in 0..shifts.size {
    every j in 0..i { shifts[j].end <= shifts[i].start }
  }
}

proof fn due_in_order(shifts: [Shift], at: Int, heat: Heat) {
  require are_in_order(shifts), 0 <= at < shifts.size
  claim rest_due(shifts[at], shifts, heat)
    == if table_rest(shifts[at], heat.rows) is some(rest) {
      rest.micros() + heat.repeat_adds.length.micros() * repeats(shifts[..at], shifts[at], heat)
    } else {
      0
    }

  in_order(shifts)
  filter_all(shifts[..at], other => other.end <= shifts[at].start)
  filter_none(shifts[at..], other => other.end <= shifts[at].start)
  filter_join(shifts[..at], shifts[at..], other => other.end <= shifts[at].start)
  prove identical(shifts.filter(other => other.end <= shifts[at].start), shifts[..at])
}

proof fn free_after_each(shifts: [Shift], heat: Heat, last: Int, time: Int) {
  require 0 <= last < shifts.size
  decreases last
  claim (time >= free_at(shifts, heat, last)) == every i in 0..=last {
    time - shifts[i].start.micros()
      >= shifts[i..last + 1].sum(each => time_taken(each, shifts, heat))
  }

  if last > 0 {
    free_after_each(shifts, heat, last - 1, time - time_taken(shifts[last], shifts, heat))
  }
}

proof fn later_shifts(shifts: [Shift], heat: Heat, at: Int) {
  require are_in_order(shifts), 0 <= at < shifts.size
  claim shifts.sum(each => if each.start >= shifts[at].start {
    time_taken(each, shifts, heat)
  } else {
    0
  }) == shifts[at..].sum(each => time_taken(each, shifts, heat))

  in_order(shifts)
  prove shifts[..at].sum(each => if each.start >= shifts[at].start {
    time_taken(each, shifts, heat)
  } else {
    0
  }) == 0
}

proof fn rested_once_free(shifts: [Shift], heat: Heat) {
  require are_in_order(shifts), shifts.size > 0
  claim every moment: Moment {
    is_rested(shifts, heat, moment) == (moment.micros() >= free_at(shifts, heat, shifts.size - 1))
  } by {
    free_after_each(shifts, heat, shifts.size - 1, moment.micros())
    prove every at in 0..shifts.size {
      shifts.sum(each => if each.start >= shifts[at].start {
        time_taken(each, shifts, heat)
      } else {
        0
      }) == shifts[at..].sum(each => time_taken(each, shifts, heat))
    } by {
      later_shifts(shifts, heat, at)
    }
  }
}

pub proof fn ends_exactly(rested: Moment?, shifts: [Shift], heat: Heat) {
  require are_in_order(shifts), ends_rest(rested, shifts, heat)
  claim every moment: Moment {
    if moment < end_of_time() and every shift in shifts { shift.end <= moment } {
      is_rested(shifts, heat, moment) == (moment >= (rested else moment))
    }
  }

  if shifts.size > 0 { rested_once_free(shifts, heat) }
}

// A later shift changes nothing about the earlier ones.
proof fn later_is_unseen(shifts: [Shift], next: Shift, heat: Heat, last: Int) {
  require are_in_order(shifts + [next]), 0 <= last < shifts.size
  decreases last
  claim free_at(shifts + [next], heat, last) == free_at(shifts, heat, last)

  due_in_order(shifts, last, heat)
  due_in_order(shifts + [next], last, heat)
  if last > 0 { later_is_unseen(shifts, next, heat, last - 1) }
}

proof fn free_after_one_more(shifts: [Shift], next: Shift, heat: Heat) {
  require are_in_order(shifts + [next])
  claim free_at(shifts + [next], heat, shifts.size)
    == next.end.micros()
      - next.start.micros()
      + (if table_rest(next, heat.rows) is some(rest) {
        rest.micros() + heat.repeat_adds.length.micros() * repeats(shifts, next, heat)
      } else {
        0
      })
      + if shifts.size == 0 {
        next.start.micros()
      } else {
        max(next.start.micros(), free_at(shifts, heat, shifts.size - 1))
      }

  due_in_order(shifts + [next], shifts.size, heat)
  if shifts.size > 0 { later_is_unseen(shifts, next, heat, shifts.size - 1) }
}

proof fn hot_ends_rise(shifts: [Shift], heat: Heat) {
  require are_in_order(shifts)
  claim every i in 0..hot_ends_of(shifts, heat).size {
    every j in 0..i { hot_ends_of(shifts, heat)[j] <= hot_ends_of(shifts, heat)[i] }
  }

  in_order(shifts)
}

proof fn hot_ends_count(shifts: [Shift], heat: Heat, start: Moment) {
  claim hot_ends_of(shifts, heat).count(end => start - end <= heat.repeat_within.length)
    == shifts.count(
      shift => (any row in heat.rows { falls_under(shift, row) })
        and start - shift.end <= heat.repeat_within.length
    )
}

pub proof fn order_is_ignored(a: [Shift], b: [Shift], heat: Heat, moment: Moment) {
  require is_permutation(a, b)
  claim is_rested(a, heat, moment) == is_rested(b, heat, moment)

  prove every shift in a { time_taken(shift, a, heat) == time_taken(shift, b, heat) }

  prove every first in a {
    a.sum(each => if each.start >= first.start { time_taken(each, a, heat) } else { 0 })
      == b.sum(each => if each.start >= first.start { time_taken(each, b, heat) } else { 0 })
  }
}
