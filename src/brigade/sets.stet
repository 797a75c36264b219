// Decides which breathing sets may be issued.
part stock, proofs/sets, proofs/stock

import ./history { Outing, Record, Service, are_settled, have_begun }
import ./tables { Name, Upkeep }

pub type Status =
  | available(until: Moment)
  | in_use
  | used
  | failed_check
  | never_serviced
  | service_overdue
  | check_overdue

pub spec fn Status.is_available(self, moment: Moment) -> Bool {
  self is :available(until) and moment < until
}

// The latest time that each thing happened to one set.
type Log {
  is_out: Bool = false,
  used: Moment? = none,
  failed: Moment? = none,
  serviced: Moment? = none,
  passed: Moment? = none,
}

spec fn wears(outing: Outing, set: Name) -> Bool {
  any _, wore in outing.crew { wore == set }
}

// Whether a full service at `serviced` came after whatever this record did to the set by `now`.
spec fn is_put_right(record: Record, set: Name, serviced: Moment, now: Moment) -> Bool {
  match record {
    :exercise(outing) | :call_out(outing) =>
      outing.start > now or not wears(outing, set) or (outing.end is some(end) and end < serviced)
    :check(check) => check.at > now or check.set != set or check.passed or check.at < serviced
    :clearance(_) | :stand_down(_) | :leave(_) | :service(_) => true
  }
}

// The history has a full service of this set that came after every use and every failed check.
pub spec fn is_freshly_serviced(records: [Record], set: Name, now: Moment) -> Bool {
  any entry in records {
    entry is :service(service)
      and service.set == set
      and service.at <= now
      and every record in records { is_put_right(record, set, service.at, now) }
  }
}

// By the history up to `now`, the set has been freshly serviced, and at `moment` it isn't yet due
// for another service or a check.
pub spec fn may_be_issued(
  set: Name,
  records: [Record],
  upkeep: Upkeep,
  now: Moment,
  moment: Moment,
) -> Bool {
  opaque
  is_freshly_serviced(records, set, now)
    and (any record in records {
      serviced_at(record, set, now) is some(at) and moment < at + upkeep.service_lasts.length
    })
    and any record in records {
      (serviced_at(record, set, now) else checked_at(record, set, true, now)) is some(at)
        and moment < at + upkeep.check_lasts.length
    }
}

spec fn serviced_at(record: Record, set: Name, now: Moment) -> Moment? {
  :service(service) = record else return none
  if service.set == set and service.at <= now { service.at } else { none }
}

spec fn checked_at(record: Record, set: Name, passed: Bool, now: Moment) -> Moment? {
  :check(check) = record else return none
  if check.set == set and check.passed == passed and check.at <= now { check.at } else { none }
}

// Returns the status of each of these sets at `now`, in the same order.
pub fn statuses(
  names: [Name],
  records: [Record],
  upkeep: Upkeep,
  now: Moment,
) -> Map<Name, Status> {
  // A used set stays unavailable until a full service has been recorded.
  claim every set, status in result {
    if status is :available(_) { is_freshly_serviced(records, set, now) }
  }

  // Every set is available for exactly as long as it may be issued.
  claim every set in names { result.has(set) }
  claim every set, status in result {
    names.has(set)
      and (status is :available(_)) == status.is_available(now)
      and every moment: Moment {
        if moment >= now {
          status.is_available(moment) == may_be_issued(set, records, upkeep, now, moment)
        }
      }
  }

  logs = replay(names, records, now)
  var found = Map<Name, Status>()
  for name, log in logs {
    invariant every set, _ in logs { _rest.has(set) or found.has(set) }

    proof log_is_enough(log, name, records, upkeep, now)
    found[name] = log.status(upkeep, now)
  }

  found
}

fn replay(names: [Name], records: [Record], now: Moment) -> Map<Name, Log> {
  claim every set in names { result.has(set) }
  claim every set, log in result { names.has(set) and log.sums_up(records, set, now) }

  var logs = Map<Name, Log>()
  for name in names { logs[name] = Log {} }
  for at, record in records {
    invariant every set in names { logs.has(set) }
    invariant every set, log in logs { names.has(set) and log.sums_up(records[..at], set, now) }

    spec before = logs
    if not record.is_left_out(now) { note(edit logs, record, now) }
    prove every set, log in logs { log.sums_up(records[..at + 1], set, now) } by {
      if before.get(set) is some(earlier) { one_more(earlier, records, at, set, now) }
    }
  }

  logs
}

// A retired set has no log, so what happened to it is passed over.
fn note(edit logs: Map<Name, Log>, record: Record, now: Moment) {
  proved require not record.is_left_out(now)
  claim every set, _ in old logs { logs.has(set) }
  claim every set, log in logs {
    (old logs).get(set) is some(before) and log == before.after(record, set, now)
  }

  match record {
    :exercise(outing) | :call_out(outing) => for _, wore in outing.crew {
      invariant every name, _ in old logs { logs.has(name) }
      invariant every name, log in logs {
        (old logs).get(name) is some(before)
          and log
            == if any rescuer, worn in outing.crew { not _rest.has(rescuer) and worn == name } {
              before.after(record, name, now)
            } else {
              before
            }
      }

      set = wore else continue
      edit log = logs.get(set) else continue
      if outing.ended_by(now) is some(end) {
        log.used = later(log.used, end)
      } else {
        log.is_out = true
      }
    }
    :service(service) => {
      edit log = logs.get(service.set) else return
      log.serviced = later(log.serviced, service.at)
    }
    :check(check) => {
      edit log = logs.get(check.set) else return
      if check.passed {
        log.passed = later(log.passed, check.at)
      } else {
        log.failed = later(log.failed, check.at)
      }
    }
    :clearance(_) | :stand_down(_) | :leave(_) => {}
  }
}

fn later(known: Moment?, moment: Moment) -> Moment { max(known else moment, moment) }

fn Log.status(self, upkeep: Upkeep, now: Moment) -> Status {
  if @is_out { return :in_use }
  serviced = @serviced else return :never_serviced

  // On a tie, the service may have come first, so it doesn't count.
  if @failed is some(failed) and failed >= serviced { return :failed_check }
  if @used is some(used) and used >= serviced { return :used }

  service_due = serviced + upkeep.service_lasts.length
  check_due = later(@passed, serviced) + upkeep.check_lasts.length
  if now >= service_due { return :service_overdue }
  if now >= check_due { return :check_overdue }
  :available(min(service_due, check_due))
}
