// Decides which breathing sets may be issued.
import ./history { Outing, Record }
import ./tables { Name, Upkeep }

pub type Status =
  | available(until: Moment)
  | in_use
  | used
  | failed_check
  | never_serviced
  | service_overdue
  | check_overdue

// The latest time that each thing happened to one set.
type Log {
  is_out: Bool = false,
  used: Moment? = none,
  failed: Moment? = none,
  serviced: Moment? = none,
  passed: Moment? = none,
}

spec fn wears(outing: Outing, set: Name) -> Bool {
  any _, wore in outing.crew { wore == set }
}

// Whether a full service at `serviced` came after whatever this record did to the set by `now`.
spec fn is_put_right(record: Record, set: Name, serviced: Moment, now: Moment) -> Bool {
  match record {
    :exercise(outing) | :call_out(outing) =>
      outing.start > now or not wears(outing, set) or (outing.end is some(end) and end < serviced)
    :check(check) => check.at > now or check.set != set or check.passed or check.at < serviced
    :clearance(_) | :stand_down(_) | :service(_) => true
  }
}

// The history has a full service of this set that came after every use and every failed check.
pub spec fn is_freshly_serviced(records: [Record], set: Name, now: Moment) -> Bool {
  any entry in records {
    entry is :service(service)
      and service.set == set
      and service.at <= now
      and every record in records { is_put_right(record, set, service.at, now) }
  }
}

// Returns the status of each of these sets at `now`, in the same order.
pub fn statuses(
  names: [Name],
  records: [Record],
  upkeep: Upkeep,
  now: Moment,
) -> Map<Name, Status> {
  // A used set stays unavailable until a full service has been recorded.
  claim every set, status in result {
    if status is :available(_) { is_freshly_serviced(records, set, now) }
  }

  var logs = Map<Name, Log>()
  for name in names { logs[name] = Log {} }
  for at, record in records {
    invariant every set, log in logs {
      every done in records[..at] { log.covers(done, set, now) }
    }

    invariant every set, log in logs {
      if log.serviced is some(serviced) {
        serviced <= now and any done in records[..at] { is_service(done, set, serviced) }
      }
    }

    if record.at() <= now { note(edit logs, record, now) }
  }

  var found = Map<Name, Status>()
  for name, log in logs { found[name] = log.status(upkeep, now) }

  found
}

spec fn is_service(record: Record, set: Name, at: Moment) -> Bool {
  record is :service(service) and service.set == set and service.at == at
}

spec fn reaches(known: Moment?, moment: Moment) -> Bool {
  known is some(latest) and latest >= moment
}

// The log hasn't missed a use or a fault in this record.
spec fn Log.covers(self, record: Record, set: Name, now: Moment) -> Bool {
  match record {
    :exercise(outing) | :call_out(outing) =>
      outing.start > now or not wears(outing, set) or @covers_use(outing)
    :check(check) =>
      check.at > now or check.set != set or check.passed or reaches(@failed, check.at)
    :clearance(_) | :stand_down(_) | :service(_) => true
  }
}

spec fn Log.covers_use(self, outing: Outing) -> Bool {
  @is_out or (outing.end is some(end) and reaches(@used, end))
}

// The log has forgotten no use or fault.
spec fn Log.follows(self, before: Log) -> Bool {
  (@is_out or not before.is_out)
    and (if before.used is some(used) { reaches(@used, used) } else { true })
    and (if before.failed is some(failed) { reaches(@failed, failed) } else { true })
}

// A retired set has no log, so what happened to it is passed over.
fn note(edit logs: Map<Name, Log>, record: Record, now: Moment) {
  claim every set, log in logs {
    (old logs).get(set) is some(before)
      and log.follows(before)
      and log.covers(record, set, now)
      and (log.serviced == before.serviced
        or (log.serviced is some(at) and is_service(record, set, at)))
  }

  match record {
    :exercise(outing) | :call_out(outing) => for _, wore in outing.crew {
      invariant every name, log in logs {
        (old logs).get(name) is some(before)
          and log.follows(before)
          and log.serviced == before.serviced
      }

      invariant every rescuer, worn in outing.crew {
        if not _rest.has(rescuer) and worn is some(name) and logs.get(name) is some(log) {
          log.covers_use(outing)
        }
      }

      set = wore else continue
      edit log = logs.get(set) else continue
      if outing.ended_by(now) is some(end) {
        log.used = later(log.used, end)
      } else {
        log.is_out = true
      }
    }
    :service(service) => {
      edit log = logs.get(service.set) else return
      log.serviced = later(log.serviced, service.at)
    }
    :check(check) => {
      edit log = logs.get(check.set) else return
      if check.passed {
        log.passed = later(log.passed, check.at)
      } else {
        log.failed = later(log.failed, check.at)
      }
    }
    :clearance(_) | :stand_down(_) => {}
  }
}

fn later(known: Moment?, moment: Moment) -> Moment { max(known else moment, moment) }

fn Log.status(self, upkeep: Upkeep, now: Moment) -> Status {
  if @is_out { return :in_use }
  serviced = @serviced else return :never_serviced

  // On a tie, the service may have come first, so it doesn't count.
  if @failed is some(failed) and failed >= serviced { return :failed_check }
  if @used is some(used) and used >= serviced { return :used }

  service_due = serviced + upkeep.service_lasts.length
  check_due = later(@passed, serviced) + upkeep.check_lasts.length
  if now >= service_due { return :service_overdue }
  if now >= check_due { return :check_overdue }
  :available(min(service_due, check_due))
}
