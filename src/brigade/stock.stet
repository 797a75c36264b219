// Follows the sets through a rota, in which they're worn and are supposed to be serviced.
part of sets

// The supposed services are kept out of the logs, so that a set can be judged without them too.
pub type Stock { logs: Map<Name, Log>, supposed: Map<Name, List<Moment>> }

// A set that may be named for a wear.
pub data Issue { set: Name, once_serviced: Bool }

pub fn Stock.new(names: [Name], records: [Record], now: Moment) -> Stock {
  Stock { logs: replay(names, records, now), supposed: Map() }
}

// Adds a record of something that's over by `now`.
pub fn Stock.add(edit self, record: Record, now: Moment) { note(edit @logs, record, now) }

pub fn Stock.suppose(edit self, services: [Service]) {
  for service in services { @supposed.get_or_insert(service.set, []).push(service.at) }
}

// The sets that are available from `start` up to `end`, in the tables' order.
pub fn Stock.lasting(self, upkeep: Upkeep, start: Moment, end: Moment) -> List<Issue> {
  var issues = List<Issue>()
  for set, log in @logs {
    serviced = if @supposed.get(set) is some(times) { log.with_services(times, start) } else { log }
    if serviced.lasts(upkeep, start, end) {
      issues.push(Issue { set, once_serviced: not log.lasts(upkeep, start, end) })
    }
  }

  issues
}

// The first supposed service after `moment`, or `limit` if that comes sooner.
pub fn Stock.next_service(self, moment: Moment, limit: Moment) -> Moment {
  var next = limit
  for _, times in @supposed {
    for time in times {
      if moment < time < next { next = time }
    }
  }

  next
}

// This log, with the services at these times that are done by `now`.
fn Log.with_services(self, times: [Moment], now: Moment) -> Log {
  var serviced = @serviced
  for time in times {
    if time <= now { serviced = later(serviced, time) }
  }

  Log { ..self, serviced }
}

fn Log.lasts(self, upkeep: Upkeep, start: Moment, end: Moment) -> Bool {
  @status(upkeep, start) is :available(until) and end <= until
}
