// Why a rescuer's log, which is built in order of time, says all that the history says of them.
part of rescuers

spec fn listed<T: Exact>(item: T?) -> [T] {
  if item is some(value) { [value] } else { [] }
}

// This log is the earlier one, with just what this outing did to the rescuer.
spec fn Log.adds_part(
  self,
  before: Log,
  outing: Outing,
  purpose: Purpose,
  name: Name,
  now: Moment,
) -> Bool {
  stint = part_in(outing, purpose, name, now)
  identical(@stints, before.stints + listed(stint))
    and identical(@medicals, before.medicals)
    and identical(@leaves, before.leaves)
    and @is_out == (before.is_out or (outing.crew.has(name) and stint is none))
}

// This log is the earlier one, with just what this record says of the rescuer.
spec fn Log.adds(self, before: Log, record: Record, name: Name, now: Moment) -> Bool {
  identical(@stints, before.stints + listed(stint_in(record, name, now)))
    and identical(@medicals, before.medicals + listed(medical_in(record, name, now)))
    and identical(@leaves, before.leaves + listed(leave_in(record, name)))
    and @is_out == (before.is_out or is_out_in(record, name, now))
}

// The log has what these records say of the rescuer, in the same order.
spec fn Log.lists(self, records: [Record], name: Name, now: Moment) -> Bool {
  identical(@stints, records.filter_map(record => stint_in(record, name, now)))
    and identical(@medicals, records.filter_map(record => medical_in(record, name, now)))
    and identical(@leaves, records.filter_map(record => leave_in(record, name)))
    and @is_out == records.any(record => is_out_in(record, name, now))
}

// The log has what these records say of the rescuer, in some order.
spec fn Log.matches(self, records: [Record], name: Name, now: Moment) -> Bool {
  opaque
  is_permutation(@stints, records.filter_map(record => stint_in(record, name, now)))
    and is_permutation(@medicals, records.filter_map(record => medical_in(record, name, now)))
    and is_permutation(@leaves, records.filter_map(record => leave_in(record, name)))
    and @is_out == records.any(record => is_out_in(record, name, now))
}

proof fn one_more(before: Log, log: Log, records: [Record], at: Int, name: Name, now: Moment) {
  require 0 <= at < records.size
  require before.lists(records[..at], name, now), log.adds(before, records[at], name, now)
  claim log.lists(records[..at + 1], name, now)
}

proof fn count_found<T: Exact, U: Exact>(items: [T], find: fn(T) -> U?, value: U) {
  claim items.filter_map(find).count_of(value)
    == items.count(item => identical(find(item), some(value)))
}

proof fn permutation_filter_map<T: Exact, U: Exact>(a: [T], b: [T], find: fn(T) -> U?) {
  require is_permutation(a, b)
  claim is_permutation(a.filter_map(find), b.filter_map(find))

  prove every value in a.filter_map(find) + b.filter_map(find) {
    a.filter_map(find).count_of(value) == b.filter_map(find).count_of(value)
  } by {
    count_found(a, find, value)
  }
}

proof fn order_is_ignored(log: Log, sorted: [Record], records: [Record], name: Name, now: Moment) {
  require is_permutation(sorted, records), log.lists(sorted, name, now)
  claim log.matches(records, name, now)

  permutation_filter_map(sorted, records, record => stint_in(record, name, now))
  permutation_filter_map(sorted, records, record => medical_in(record, name, now))
  permutation_filter_map(sorted, records, record => leave_in(record, name))
}

proof fn stints_have_ended(log: Log, name: Name, records: [Record], now: Moment) {
  require log.matches(records, name, now)
  claim every stint in log.stints { stint.end <= now }

  permutation_all(
    log.stints,
    records.filter_map(record => stint_in(record, name, now)),
    stint => stint.end <= now,
  )
}

proof fn has_every_leave(log: Log, name: Name, records: [Record], now: Moment, moment: Moment) {
  require log.matches(records, name, now)
  claim absence.is_away(log.leaves, moment) == is_on_leave(name, records, moment)
}

proof fn log_is_enough(
  log: Log,
  name: Name,
  records: [Record],
  brigade: Tables,
  now: Moment,
  moment: Moment,
) {
  require log.matches(records, name, now)
  claim may_work(name, records, brigade, now, moment)
    == (moment >= now
      and not log.is_out
      and not absence.is_away(log.leaves, moment)
      and meets_rules(log.stints, log.medicals, brigade, moment))

  has_every_leave(log, name, records, now, moment)
  stints = records.filter_map(record => stint_in(record, name, now))
  medicals = records.filter_map(record => medical_in(record, name, now))
  fitness.order_is_ignored(log.medicals, medicals, brigade.clearance_lasts.length, moment)
  shifts.order_is_ignored(log.stints, stints, brigade.heat.join_within.length)
  rest.order_is_ignored(
    shifts.made_of(log.stints, brigade.heat.join_within.length),
    shifts.made_of(stints, brigade.heat.join_within.length),
    brigade.heat,
    moment,
  )
}
