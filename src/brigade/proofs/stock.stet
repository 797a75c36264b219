// Why a stock, which is only ever added to, says what the whole history would.
part of sets

pub spec fn Stock.is_sound(self) -> Bool {
  (every set in @names { @logs.has(set) })
    and (every set, log in @logs { @names.has(set) and log.follows(@records, set) })
    and lists(@supposed, @services)
}

spec fn Log.follows(self, records: [Record], set: Name) -> Bool {
  opaque
  every now: Moment {
    if are_settled(records, now) { @sums_up(records, set, now) }
  }
}

// The times are just those of these services.
spec fn lists(supposed: Map<Name, List<Moment>>, services: [Service]) -> Bool {
  (every service in services {
    supposed.get(service.set) is some(times) and times.has(service.at)
  })
    and every set, times in supposed {
      every time in times { services.has(Service { at: time, set }) }
    }
}

// This log is the earlier one, with the latest of these services that's done by `now`.
spec fn Log.is_after(self, before: Log, times: [Moment], now: Moment) -> Bool {
  self == Log { ..before, serviced: @serviced }
    and (@serviced == before.serviced or any time in times { time <= now and @serviced == time })
    and latest(@serviced, before.serviced) == @serviced
    and every time in times { time > now or latest(@serviced, time) == @serviced }
}

spec fn Log.adds(
  self,
  before: Log,
  supposed: Map<Name, List<Moment>>,
  set: Name,
  now: Moment,
) -> Bool {
  if supposed.get(set) is some(times) { @is_after(before, times, now) } else { self == before }
}

proof fn follows_one_more(log: Log, records: [Record], record: Record, set: Name, now: Moment) {
  require log.follows(records, set), are_settled([record], now)
  claim log.after(record, set, now).follows(records + [record], set)

  all = records + [record]
  prove every later: Moment {
    if are_settled(all, later) { log.after(record, set, now).sums_up(all, set, later) }
  } by {
    one_more(log, all, records.size, set, later)
  }
}

proof fn adds_services(
  log: Log,
  serviced: Log,
  supposed: Map<Name, List<Moment>>,
  records: [Record],
  services: [Service],
  set: Name,
  now: Moment,
) {
  require log.sums_up(records, set, now), lists(supposed, services)
  require serviced.adds(log, supposed, set, now)
  claim serviced.sums_up(records + as_records(services), set, now)

  more = as_records(services)
  prove every record in more { record is :service(service) and services.has(service) }
}

// A set that's back by `now` has nothing more to come in the history. Any other is used or in use.
proof fn back_or_out(log: Log, set: Name, records: [Record], now: Moment) {
  require log.follows(records, set), have_begun(records, now)
  claim if any record in records { is_out_in(record, set, now) } {
    (log.is_out or (log.used is some(end) and end > now)) and (log.serviced else now) <= now
  } else {
    log.sums_up(records, set, now)
  }

  later = history.end_of_time()
  prove are_settled(records, later)
}

proof fn log_decides(
  log: Log,
  serviced: Log,
  supposed: Map<Name, List<Moment>>,
  set: Name,
  records: [Record],
  services: [Service],
  upkeep: Upkeep,
  start: Moment,
  end: Moment,
) {
  require log.follows(records, set), have_begun(records, start), start < end
  require lists(supposed, services), serviced.adds(log, supposed, set, start)
  claim serviced.lasts(upkeep, start, end)
    == may_be_issued_through(set, records, services, upkeep, start, end)

  all = records + as_records(services)
  back_or_out(log, set, records, start)
  if not any record in records { is_out_in(record, set, start) } {
    adds_services(log, serviced, supposed, records, services, set, start)
    log_is_enough(serviced, set, all, upkeep, start)
  }
}

// Until the next supposed service, waiting makes no set available.
pub proof fn waiting_helps_no_set(
  set: Name,
  records: [Record],
  services: [Service],
  upkeep: Upkeep,
  from: Moment,
  start: Moment,
  end: Moment,
) {
  require are_settled(records, from), from <= start < end
  require every service in services { not (from < service.at <= start) }
  claim if may_be_issued_through(set, records, services, upkeep, start, end) {
    may_be_issued_through(set, records, services, upkeep, from, end)
  }

  all = records + as_records(services)

  prove every record in all {
    serviced_at(record, set, from) == serviced_at(record, set, start)
      and checked_at(record, set, true, from) == checked_at(record, set, true, start)
  }
}

// With nothing but services since `now`, a set that was to last until `later` has.
pub proof fn is_available_when_due(
  set: Name,
  records: [Record],
  services: [Service],
  upkeep: Upkeep,
  now: Moment,
  later: Moment,
) {
  require have_begun(records, now), now <= later
  require may_be_issued(set, records + as_records(services), upkeep, now, later)
  claim may_be_issued(set, records + as_records(services), upkeep, later, later)
}

pub proof fn only_the_past_counts(
  set: Name,
  records: [Record],
  services: [Service],
  upkeep: Upkeep,
  now: Moment,
) {
  require every service in services { service.at > now }
  claim may_be_issued(set, records.filter_map(record => record.as_seen_at(now)), upkeep, now, now)
    == may_be_issued(set, records + as_records(services), upkeep, now, now)

  seen = records.filter_map(record => record.as_seen_at(now))
  prove is_freshly_serviced(seen, set, now) == is_freshly_serviced(records, set, now)
}

// A call-out that a set hasn't gone on doesn't keep it from being issued, and nor do more services.
pub proof fn stays_behind(
  set: Name,
  records: [Record],
  outing: Outing,
  services: [Service],
  more: [Service],
  upkeep: Upkeep,
  now: Moment,
) {
  require outing.start > now or every _, wore in outing.crew { wore != set }
  claim if may_be_issued(set, records + as_records(services), upkeep, now, now) {
    may_be_issued(
      set,
      records + [:call_out(outing)] + as_records(services + more),
      upkeep,
      now,
      now,
    )
  }

  prove identical(as_records(services + more), as_records(services) + as_records(more))
}
