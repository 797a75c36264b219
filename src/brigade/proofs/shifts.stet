// Why joining each stint to the next gives `made_of`, which doesn't go by their order.
part of shifts

// A shift begins here, or one that would have to begin here is past the last stint.
spec fn has_break_before(stints: [Stint], at: Int, within: Duration) -> Bool {
  at <= 0 or at >= stints.size or stints[at].start - stints[at - 1].end > within
}

// A shift begins at `first`, and hasn't ended before `at`.
spec fn is_under_way(stints: [Stint], first: Int, at: Int, within: Duration) -> Bool {
  has_break_before(stints, first, within)
    and every i in first + 1..at + 1 { not has_break_before(stints, i, within) }
}

spec fn begun_before(stints: [Stint], at: Int, within: Duration) -> [Shift] {
  stints.first_items(max(at, 0))
    .filter(stint => begins_shift(stint, stints, within))
    .map(first => shift_from(first, stints, within))
}

proof fn in_order(stints: [Stint]) {
  require are_in_order(stints)
  claim every i in 0..stints.size {
    every j in 0..i { stints[j].end <= stints[i].start }
  }
}

proof fn neighbors_decide(stints: [Stint], at: Int, within: Duration) {
  require are_in_order(stints), 0 <= at < stints.size
  claim begins_shift(stints[at], stints, within) == has_break_before(stints, at, within)
  claim ends_shift(stints[at], stints, within) == has_break_before(stints, at + 1, within)
}

proof fn shift_between(stints: [Stint], first: Int, last: Int, within: Duration) {
  require are_in_order(stints), 0 <= first <= last < stints.size
  require is_under_way(stints, first, last, within), has_break_before(stints, last + 1, within)
  claim shift_from(stints[first], stints, within).start == stints[first].start
  claim shift_from(stints[first], stints, within).end == stints[last].end
  claim shift_from(stints[first], stints, within).celsius
    == stints[first..last + 1].map(part => part.celsius).max()

  in_order(stints)

  // Only the last of these stints ends a shift, since each of the others runs into the next.
  prove every i in first..last + 1 { ends_shift(stints[i], stints, within) == (i == last) } by {
    neighbors_decide(stints, i, within)
  }

  lasts =
    stints.filter(stint => stint.end >= stints[first].end and ends_shift(stint, stints, within))
  prove lasts.has(stints[last])
  prove every stint in lasts { stint.end >= stints[last].end }

  filter_none(stints[..first], stint => stints[first].end <= stint.end <= stints[last].end)
  filter_all(stints[first..last + 1], stint => stints[first].end <= stint.end <= stints[last].end)
  filter_none(stints[last + 1..], stint => stints[first].end <= stint.end <= stints[last].end)
  prove identical(stints, stints[..first] + stints[first..last + 1] + stints[last + 1..])
  prove identical(
    stints.filter(stint => stints[first].end <= stint.end <= stints[last].end),
    stints[first..last + 1],
  )
}

proof fn one_more_shift(stints: [Stint], first: Int, last: Int, within: Duration) {
  require are_in_order(stints), 0 <= first <= last < stints.size
  require is_under_way(stints, first, last, within), has_break_before(stints, last + 1, within)
  claim identical(
    begun_before(stints, last + 1, within),
    begun_before(stints, first, within) + [shift_from(stints[first], stints, within)],
  )

  prove every i in first..last + 1 { begins_shift(stints[i], stints, within) == (i == first) }

  filter_none(stints[first + 1..last + 1], stint => begins_shift(stint, stints, within))
  prove identical(
    stints[..last + 1].filter(stint => begins_shift(stint, stints, within)),
    stints[..first].filter(stint => begins_shift(stint, stints, within)) + [stints[first]],
  )
}

// One more stint either lengthens the last shift or begins another, and leaves the others alone.
pub spec fn grows_by(before: [Shift], next: Stint, within: Duration, after: [Shift]) -> Bool {
  added = after.last() else return false
  added.end == next.end
    and if before.last() is some(last) and next.start - last.end <= within {
      identical(after, before[..before.size - 1] + [added])
        and added.start == last.start
        and added.celsius == max(last.celsius, next.celsius)
    } else {
      identical(after, before + [added])
        and added.start == next.start
        and added.celsius == next.celsius
    }
}

pub proof fn one_more_stint(stints: [Stint], next: Stint, within: Duration) {
  require stints.size < Size.max_items(), are_in_order(stints + [next])
  claim grows_by(made_of(stints, within), next, within, made_of(stints + [next], within))

  if stints.size > 0 { grows_from(stints, next, within, 0, 0) }
}

// This walks through the stints in order, both with `next` after them and without.
proof fn grows_from(stints: [Stint], next: Stint, within: Duration, first: Int, at: Int) {
  require stints.size < Size.max_items(),
    are_in_order(stints + [next]),
    0 <= first <= at < stints.size
  require is_under_way(stints, first, at, within)
  require identical(
    begun_before(stints, first, within),
    begun_before(stints + [next], first, within),
  )
  decreases stints.size - at
  claim grows_by(made_of(stints, within), next, within, made_of(stints + [next], within))

  all = stints + [next]
  if has_break_before(stints, at + 1, within) {
    shift_between(stints, first, at, within)
    one_more_shift(stints, first, at, within)
  }

  if has_break_before(all, at + 1, within) {
    shift_between(all, first, at, within)
    one_more_shift(all, first, at, within)
  }

  if at + 1 < stints.size {
    grows_from(
      stints,
      next,
      within,
      if has_break_before(stints, at + 1, within) { at + 1 } else { first },
      at + 1,
    )
    return
  }

  prove identical(made_of(stints, within), begun_before(stints, at + 1, within))
  prove identical(made_of(all, within), begun_before(all, at + 2, within))
  if has_break_before(all, at + 1, within) {
    shift_between(all, at + 1, at + 1, within)
    one_more_shift(all, at + 1, at + 1, within)
  } else {
    shift_between(all, first, at + 1, within)
    one_more_shift(all, first, at + 1, within)
    prove identical(all[first..at + 2], stints[first..at + 1] + [next])
    prove shift_from(all[first], all, within).celsius
      == max(shift_from(stints[first], stints, within).celsius, next.celsius)
  }
}

proof fn same_from(a: [Stint], b: [Stint], first: Stint, within: Duration) {
  require is_permutation(a, b)
  claim identical(shift_from(first, a, within), shift_from(first, b, within))

  filter_same(
    b,
    stint => stint.end >= first.end and ends_shift(stint, a, within),
    stint => stint.end >= first.end and ends_shift(stint, b, within),
  )
  prove is_permutation(
    a
      .filter(stint => stint.end >= first.end and ends_shift(stint, a, within))
      .map(stint => stint.end),
    b
      .filter(stint => stint.end >= first.end and ends_shift(stint, b, within))
      .map(stint => stint.end),
  )
  end = shift_from(first, a, within).end
  same_hottest(
    a.filter(stint => first.end <= stint.end <= end),
    b.filter(stint => first.end <= stint.end <= end),
  )
}

proof fn same_hottest(a: [Stint], b: [Stint]) {
  require is_permutation(a, b)
  claim a.map(stint => stint.celsius).max() == b.map(stint => stint.celsius).max()
}

pub proof fn order_is_ignored(a: [Stint], b: [Stint], within: Duration) {
  require is_permutation(a, b)
  claim is_permutation(made_of(a, within), made_of(b, within))

  filter_same(b, stint => begins_shift(stint, a, within), stint => begins_shift(stint, b, within))
  firsts = b.filter(stint => begins_shift(stint, b, within))
  prove every first in firsts {
    identical(shift_from(first, a, within), shift_from(first, b, within))
  } by {
    same_from(a, b, first, within)
  }

  map_same(firsts, first => shift_from(first, a, within), first => shift_from(first, b, within))
  permutation_map(
    a.filter(stint => begins_shift(stint, a, within)),
    firsts,
    first => shift_from(first, a, within),
  )
}

// The shift from `first`, which is `same` before the cut, takes in both parts or neither.
proof fn cut_is_unseen(
  others: [Stint],
  whole: Stint,
  early: Stint,
  late: Stint,
  within: Duration,
  first: Stint,
  same: Stint,
) {
  require others.size + 2 <= Size.max_items()
  require every other in others { other.end <= whole.start or whole.end <= other.start }
  require early.start == whole.start, runs_into(early, late, within), late.end == whole.end
  require max(early.celsius, late.celsius) == whole.celsius
  require (others.has(first) and identical(first, same))
    or (identical(first, early) and identical(same, whole))
  claim identical(
    shift_from(first, others + [early, late], within),
    shift_from(same, others + [whole], within),
  )

  cut = others + [early, late]
  uncut = others + [whole]
  prove every other in others {
    ends_shift(other, cut, within) == ends_shift(other, uncut, within)
  }

  prove ends_shift(late, cut, within) == ends_shift(whole, uncut, within)
  prove not ends_shift(early, cut, within)
  filter_same(
    others,
    stint => stint.end >= first.end and ends_shift(stint, cut, within),
    stint => stint.end >= same.end and ends_shift(stint, uncut, within),
  )
  filter_join(
    others,
    [early, late],
    stint => stint.end >= first.end and ends_shift(stint, cut, within),
  )
  filter_join(others, [whole], stint => stint.end >= same.end and ends_shift(stint, uncut, within))
  ends = uncut
    .filter(stint => stint.end >= same.end and ends_shift(stint, uncut, within))
    .map(stint => stint.end)
  prove identical(
    cut
      .filter(stint => stint.end >= first.end and ends_shift(stint, cut, within))
      .map(stint => stint.end),
    ends,
  )
  latest = uncut.max_by(stint => stint.end) else return
  prove ends_shift(latest, uncut, within) and latest.end >= same.end
  prove ends.size > 0
  end = ends.min() else return
  prove end >= same.end and (end <= whole.start or end >= whole.end)
  prove shift_from(first, cut, within).end == end and shift_from(same, uncut, within).end == end
  filter_same(others, stint => first.end <= stint.end <= end, stint => same.end <= stint.end <= end)
  filter_join(others, [early, late], stint => first.end <= stint.end <= end)
  filter_join(others, [whole], stint => same.end <= stint.end <= end)
  around = others.filter(stint => same.end <= stint.end <= end).map(stint => stint.celsius)
  cut_heat = cut.filter(stint => first.end <= stint.end <= end).map(stint => stint.celsius)
  uncut_heat = uncut.filter(stint => same.end <= stint.end <= end).map(stint => stint.celsius)
  if same.end <= whole.end <= end {
    prove identical(cut_heat, around + [early.celsius, late.celsius])
    prove identical(uncut_heat, around + [whole.celsius])
    prove cut_heat.max() == uncut_heat.max()
  } else {
    prove identical(cut_heat, around) and identical(uncut_heat, around)
  }

  prove uncut_heat.size > 0
}
