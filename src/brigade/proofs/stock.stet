// Why a stock, which is only ever added to, says what the whole history would.
part of sets

pub spec fn Stock.is_sound(self) -> Bool {
  (every set in @names { @logs.has(set) })
    and (every set, log in @logs { @names.has(set) and log.follows(@records, set) })
    and lists(@supposed, @services)
}

spec fn Log.follows(self, records: [Record], set: Name) -> Bool {
  opaque
  every now: Moment {
    if are_settled(records, now) { @sums_up(records, set, now) }
  }
}

// The times are just those of these services.
spec fn lists(supposed: Map<Name, List<Moment>>, services: [Service]) -> Bool {
  (every service in services {
    supposed.get(service.set) is some(times) and times.has(service.at)
  })
    and every set, times in supposed {
      every time in times { services.has(Service { at: time, set }) }
    }
}

// This log is the earlier one, with the latest of these services that's done by `now`.
spec fn Log.is_after(self, before: Log, times: [Moment], now: Moment) -> Bool {
  self == Log { ..before, serviced: @serviced }
    and (@serviced == before.serviced or any time in times { time <= now and @serviced == time })
    and latest(@serviced, before.serviced) == @serviced
    and every time in times { time > now or latest(@serviced, time) == @serviced }
}

proof fn follows_one_more(log: Log, records: [Record], record: Record, set: Name, now: Moment) {
  require log.follows(records, set), are_settled([record], now)
  claim log.after(record, set, now).follows(records + [record], set)

  all = records + [record]
  prove every later: Moment {
    if are_settled(all, later) { log.after(record, set, now).sums_up(all, set, later) }
  } by {
    one_more(log, all, records.size, set, later)
  }
}

proof fn adds_services(
  log: Log,
  serviced: Log,
  supposed: Map<Name, List<Moment>>,
  records: [Record],
  services: [Service],
  set: Name,
  now: Moment,
) {
  require log.sums_up(records, set, now), lists(supposed, services)
  require if supposed.get(set) is some(times) {
    serviced.is_after(log, times, now)
  } else {
    serviced == log
  }

  claim serviced.sums_up(records + as_records(services), set, now)

  more = as_records(services)
  prove every record in more { record is :service(service) and services.has(service) }
}

proof fn log_decides(
  log: Log,
  set: Name,
  records: [Record],
  services: [Service],
  upkeep: Upkeep,
  start: Moment,
  end: Moment,
) {
  require log.sums_up(records + as_records(services), set, start), start < end
  claim log.lasts(upkeep, start, end)
    == may_be_issued_through(set, records, services, upkeep, start, end)

  all = records + as_records(services)
  log_is_enough(log, set, all, upkeep, start)
}

// Until the next supposed service, waiting makes no set available.
pub proof fn waiting_helps_no_set(
  set: Name,
  records: [Record],
  services: [Service],
  upkeep: Upkeep,
  from: Moment,
  start: Moment,
  end: Moment,
) {
  require are_settled(records, from), from <= start < end
  require every service in services { not (from < service.at <= start) }
  claim if may_be_issued_through(set, records, services, upkeep, start, end) {
    may_be_issued_through(set, records, services, upkeep, from, end)
  }

  all = records + as_records(services)

  prove every record in all {
    serviced_at(record, set, from) == serviced_at(record, set, start)
      and checked_at(record, set, true, from) == checked_at(record, set, true, start)
  }
}
