// A rescuer's finished work. Practice is worked out from their stints, and rest from their shifts.
part proofs/shifts

import ./tables { Celsius, Name }

pub type Purpose = exercise(practice: List<Name>) | call_out

// One rescuer's part in an outing that has ended.
pub data Stint { start: Moment, end: Moment, celsius: Celsius, wore_set: Bool, purpose: Purpose }
  where start < end

pub fn Stint.length(self) -> Duration { @end - @start }

// One rescuer's stints, from the earliest to the latest.
pub type Stints = List<Stint> where every i in 1..it.size { it[i - 1].end <= it[i].start }

// A stretch of work that the heat table judges as a whole.
pub data Shift { start: Moment, end: Moment, celsius: Celsius } where start < end

pub fn Shift.length(self) -> Duration { @end - @start }

// What `Stints` says, of a list that only a proof has.
pub spec fn are_in_order(stints: [Stint]) -> Bool {
  every i in 1..stints.size { stints[i - 1].end <= stints[i].start }
}

// The later stint starts at most `within` after the earlier one ended.
spec fn runs_into(earlier: Stint, later: Stint, within: Duration) -> Bool {
  earlier.end <= later.start and later.start - earlier.end <= within
}

spec fn begins_shift(stint: Stint, stints: [Stint], within: Duration) -> Bool {
  not stints.any(other => runs_into(other, stint, within))
}

spec fn ends_shift(stint: Stint, stints: [Stint], within: Duration) -> Bool {
  not stints.any(other => runs_into(stint, other, within))
}

// The shift that begins with this stint lasts until the first one that runs into no other, and is
// as hot as the hottest on the way.
spec fn shift_from(first: Stint, stints: [Stint], within: Duration) -> Shift {
  opaque
  lasts = stints.filter(stint => stint.end >= first.end and ends_shift(stint, stints, within))
  end = lasts.map(stint => stint.end).min() else first.end
  parts = stints.filter(stint => first.end <= stint.end <= end)
  Shift {
    start: first.start,
    end,
    celsius: parts.map(stint => stint.celsius).max() else first.celsius,
  }
}

// The shifts that one rescuer's stints make up. The stints may be in any order.
pub spec fn made_of(stints: [Stint], within: Duration) -> [Shift] {
  opaque
  stints
    .filter(stint => begins_shift(stint, stints, within))
    .map(first => shift_from(first, stints, within))
}

// This shift with the rescuer's next stint joined on, or none if the break is longer than `within`.
// This is the only code that joins shifts, and `Workload` proves that it gives `made_of`.
pub fn Shift.joined_to(self, next: Stint, within: Duration) -> Shift? {
  require @end <= next.start

  if next.start - @end > within { return none }
  Shift { start: @start, end: next.end, celsius: max(@celsius, next.celsius) }
}

// Recording a stint in two parts, with a short enough break or none, leaves every shift as it was,
// and so every rest. Either part can be cut again in the same way.
pub proof fn parts_change_nothing(
  others: [Stint],
  whole: Stint,
  early: Stint,
  late: Stint,
  within: Duration,
) {
  require others.size + 2 <= Size.max_items()
  require every other in others { other.end <= whole.start or whole.end <= other.start }
  require early.start == whole.start, runs_into(early, late, within), late.end == whole.end
  require max(early.celsius, late.celsius) == whole.celsius
  claim identical(made_of(others + [early, late], within), made_of(others + [whole], within))

  cut = others + [early, late]
  uncut = others + [whole]

  filter_same(
    others,
    stint => begins_shift(stint, cut, within),
    stint => begins_shift(stint, uncut, within),
  )
  firsts = others.filter(stint => begins_shift(stint, uncut, within))
  prove every first in firsts {
    identical(shift_from(first, cut, within), shift_from(first, uncut, within))
  } by {
    cut_is_unseen(others, whole, early, late, within, first, first)
  }

  map_same(
    firsts,
    first => shift_from(first, cut, within),
    first => shift_from(first, uncut, within),
  )
  cut_is_unseen(others, whole, early, late, within, early, whole)
  filter_join(others, [whole], stint => begins_shift(stint, uncut, within))
  if begins_shift(whole, uncut, within) {
    prove identical(cut.filter(stint => begins_shift(stint, cut, within)), firsts + [early])
    prove identical(uncut.filter(stint => begins_shift(stint, uncut, within)), firsts + [whole])
  } else {
    prove identical(cut.filter(stint => begins_shift(stint, cut, within)), firsts)
    prove identical(uncut.filter(stint => begins_shift(stint, uncut, within)), firsts)
  }
}
