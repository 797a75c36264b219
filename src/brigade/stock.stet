// Follows the sets through a rota, in which they're worn and are supposed to be serviced.
part of sets

// The supposed services are kept out of the logs, so that a set can be judged without them too.
pub type Stock {
  logs: Map<Name, Log>,
  supposed: Map<Name, List<Moment>>,
  pub readonly names: ProofOnly<List<Name>>,
  pub readonly records: ProofOnly<List<Record>>,
  pub readonly services: ProofOnly<List<Service>>,
}

// A set that may be named for a wear.
pub data Issue { set: Name, once_serviced: Bool }

// By these records and services up to `start`, the set may be issued at every moment from then up
// to `end`.
pub spec fn may_be_issued_through(
  set: Name,
  records: [Record],
  services: [Service],
  upkeep: Upkeep,
  start: Moment,
  end: Moment,
) -> Bool {
  opaque
  every moment: Moment {
    if start <= moment < end {
      may_be_issued(set, records + as_records(services), upkeep, start, moment)
    }
  }
}

pub spec fn as_records(services: [Service]) -> [Record] {
  services.map(service => Record.service(service))
}

pub fn Stock.new(names: [Name], records: [Record], now: Moment) -> Stock {
  proved require are_settled(records, now)
  claim result.is_sound()
    and identical(result.names, names)
    and identical(result.records, records)
    and result.services.size == 0

  logs = replay(names, records, now)
  prove every set, log in logs { log.follows(records, set) }

  Stock {
    logs,
    supposed: Map(),
    names: proof_only(names),
    records: proof_only(records),
    services: proof_only([]),
  }
}

// Adds a record of something that's over by `now`.
pub fn Stock.add(edit self, record: Record, now: Moment) {
  proved require @is_sound(), are_settled([record], now)
  claim identical(@records, old @records + [record]) and identical(@services, old @services)
  claim @is_sound() and identical(@names, old @names)

  note(edit @logs, record, now)
  prove every set, log in @logs { log.follows(@records + [record], set) } by {
    if (old @logs).get(set) is some(before) { follows_one_more(before, @records, record, set, now) }
  }

  @records = proof_only(@records + [record])
}

pub fn Stock.suppose(edit self, services: [Service]) {
  proved require @is_sound()
  claim identical(@records, old @records) and identical(@services, old @services + services)
  claim @is_sound() and identical(@names, old @names)

  for at, service in services {
    invariant lists(@supposed, @services + services[..at])

    @supposed.get_or_insert(service.set, []).push(service.at)
  }

  @services = proof_only(@services + services)
}

// The set lasts, and is said to rely on a supposed service just if it wouldn't without them.
pub spec fn Stock.may_issue(
  self,
  issue: Issue,
  upkeep: Upkeep,
  start: Moment,
  end: Moment,
) -> Bool {
  @names.has(issue.set)
    and may_be_issued_through(issue.set, @records, @services, upkeep, start, end)
    and issue.once_serviced != may_be_issued_through(issue.set, @records, [], upkeep, start, end)
}

// The sets that are available from `start` up to `end`, in the tables' order.
pub fn Stock.lasting(self, upkeep: Upkeep, start: Moment, end: Moment) -> List<Issue> {
  proved require @is_sound(), have_begun(@records, start), start < end
  claim result.all_distinct(issue => issue.set)
  claim every issue in result { @may_issue(issue, upkeep, start, end) }
  claim every set in @names {
    if may_be_issued_through(set, @records, @services, upkeep, start, end) {
      any issue in result { issue.set == set }
    }
  }

  var issues = List<Issue>()
  for set, log in @logs {
    invariant issues.all_distinct(issue => issue.set)
    invariant every issue in issues {
      not _rest.has(issue.set) and @may_issue(issue, upkeep, start, end)
    }

    invariant every key, _ in @logs {
      if not _rest.has(key)
          and may_be_issued_through(key, @records, @services, upkeep, start, end) {
        any issue in issues { issue.set == key }
      }
    }

    serviced = @as_serviced(set, log, start)
    proof log_decides(log, serviced, @supposed, set, @records, @services, upkeep, start, end)
    proof log_decides(log, log, Map(), set, @records, [], upkeep, start, end)
    if serviced.lasts(upkeep, start, end) {
      issues.push(Issue { set, once_serviced: not log.lasts(upkeep, start, end) })
    }
  }

  issues
}

// The first supposed service after `moment`, or `limit` if that comes sooner.
pub fn Stock.next_service(self, moment: Moment, limit: Moment) -> Moment {
  proved require @is_sound(), moment < limit
  claim moment < result <= limit
    and every service in @services { not (moment < service.at < result) }

  var next = limit
  for _, times in @supposed {
    invariant every set, known in @supposed {
      _rest.has(set) or every time in known { not (moment < time < next) }
    }

    spec before = next
    for at, time in times {
      invariant moment < next <= before and every done in times[..at] { not (moment < done < next) }

      if moment < time < next { next = time }
    }
  }

  next
}

// When a set that's available at `moment` next lapses, or `limit` if that comes sooner.
pub fn Stock.next_lapse(self, upkeep: Upkeep, moment: Moment, limit: Moment) -> Moment {
  proved require @is_sound(), have_begun(@records, moment), moment < limit
  claim moment < result <= limit
  claim every set in @names {
    if may_be_issued_through(set, @records, @services, upkeep, moment, moment + 1us) {
      may_be_issued_through(set, @records, @services, upkeep, moment, result)
    }
  }

  var next = limit
  for set, log in @logs {
    invariant moment < next <= limit
    invariant every key, _ in @logs {
      if not _rest.has(key)
          and may_be_issued_through(key, @records, @services, upkeep, moment, moment + 1us) {
        may_be_issued_through(key, @records, @services, upkeep, moment, next)
      }
    }

    serviced = @as_serviced(set, log, moment)
    if serviced.status(upkeep, moment) is :available(until) { next = min(next, until) }
    proof log_decides(
      log,
      serviced,
      @supposed,
      set,
      @records,
      @services,
      upkeep,
      moment,
      moment + 1us,
    )
    proof log_decides(log, serviced, @supposed, set, @records, @services, upkeep, moment, next)
  }

  next
}

fn Stock.as_serviced(self, set: Name, log: Log, now: Moment) -> Log {
  if @supposed.get(set) is some(times) { log.with_services(times, now) } else { log }
}

// This log, with the services at these times that are done by `now`.
fn Log.with_services(self, times: [Moment], now: Moment) -> Log {
  claim result.is_after(self, times, now)

  var serviced = @serviced
  for time in times {
    if time <= now { serviced = later(serviced, time) }
  }

  Log { ..self, serviced }
}

fn Log.lasts(self, upkeep: Upkeep, start: Moment, end: Moment) -> Bool {
  @status(upkeep, start) is :available(until) and end <= until
}
