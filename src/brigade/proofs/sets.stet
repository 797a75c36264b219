// Why the latest time of each thing that happened to a set is all that its status depends on.
part of sets

// The set had gone out on this outing by `now`.
spec fn is_worn_in(record: Record, set: Name, now: Moment) -> Bool {
  record is :exercise(outing) | :call_out(outing) and outing.start <= now and wears(outing, set)
}

spec fn returned_at(record: Record, set: Name, now: Moment) -> Moment? {
  :exercise(outing) | :call_out(outing) = record else return none
  if is_worn_in(record, set, now) and outing.end is some(end) and end <= now { end } else { none }
}

spec fn is_out_in(record: Record, set: Name, now: Moment) -> Bool {
  is_worn_in(record, set, now) and returned_at(record, set, now) is none
}

spec fn latest(known: Moment?, found: Moment?) -> Moment? {
  if found is some(moment) { max(known else moment, moment) } else { known }
}

spec fn Log.after(self, record: Record, set: Name, now: Moment) -> Log {
  Log {
    is_out: @is_out or is_out_in(record, set, now),
    used: latest(@used, returned_at(record, set, now)),
    failed: latest(@failed, checked_at(record, set, false, now)),
    serviced: latest(@serviced, serviced_at(record, set, now)),
    passed: latest(@passed, checked_at(record, set, true, now)),
  }
}

spec fn is_latest(known: Moment?, records: [Record], time: fn(Record) -> Moment?) -> Bool {
  (known is none or any record in records { time(record) == known })
    and every record in records { latest(known, time(record)) == known }
}

spec fn Log.sums_up(self, records: [Record], set: Name, now: Moment) -> Bool {
  @is_out == (any record in records { is_out_in(record, set, now) })
    and is_latest(@used, records, record => returned_at(record, set, now))
    and is_latest(@failed, records, record => checked_at(record, set, false, now))
    and is_latest(@serviced, records, record => serviced_at(record, set, now))
    and is_latest(@passed, records, record => checked_at(record, set, true, now))
}

proof fn one_more(log: Log, records: [Record], at: Int, set: Name, now: Moment) {
  require 0 <= at < records.size, log.sums_up(records[..at], set, now)
  claim log.after(records[at], set, now).sums_up(records[..at + 1], set, now)
}

spec fn is_right(
  status: Status,
  set: Name,
  records: [Record],
  upkeep: Upkeep,
  now: Moment,
) -> Bool {
  (status is not :available(_)
      or (is_freshly_serviced(records, set, now) and status.is_available(now)))
    and every moment: Moment {
      if moment >= now {
        status.is_available(moment) == may_be_issued(set, records, upkeep, now, moment)
      }
    }
}

proof fn log_is_enough(log: Log, set: Name, records: [Record], upkeep: Upkeep, now: Moment) {
  require log.sums_up(records, set, now)
  claim is_right(log.status(upkeep, now), set, records, upkeep, now)
}
