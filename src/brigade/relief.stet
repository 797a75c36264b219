// The library's entry point for a long incident: plans a rota of crews that relieve one another.
import json { Json }
import ./history { Record }
import ./incidents { Incident }
import ./lineup { Candidate }
import ./readiness { Report }
import ./rescuers { Roster }
import ./sets { Issue, Stock }
import ./tables { Name, Tables }
import ./teams { Shortage }

pub data Rota {
  at: Moment,
  breaks_at: Moment?,      // When the first gap begins.
  periods: List<Period>,   // Each begins as the one before it ends.
  later_lines: List<Int>,  // The records that were left out because they're dated after `at`.
}

pub type Period = wear(Wear) | gap(Gap)
pub data Wear { from: Moment, until: Moment, crew: List<Place>, backup: List<Place> }
pub data Place { rescuer: Name, role: Name, set: Name, once_serviced: Bool }
pub data Gap { from: Moment, until: Moment, short_of: Shortage }

pub Rota is Json { writes_null = true }
pub Period is Json { tag = :member("type") }

// Plans from the present, as `plan` does, but also refuses what `readiness.assess_present` does.
// Read the clock after the records.
pub fn plan_present(brigade: Tables, records: [Record], now: Moment, incident: Incident) -> Rota
    uses nothing {
  incident.check()
  plan_from(readiness.assess_present(brigade, records, now), brigade, records, incident)
}

// Plans from `now`, and leaves out every later record, so use `plan_present` in a real incident.
// Fails with an `incidents.IncidentError`, with whatever `readiness.assess` does, or with a
// `history.HistoryError` if a call-out is overdue.
pub fn plan(brigade: Tables, records: [Record], now: Moment, incident: Incident) -> Rota
    uses nothing {
  incident.check()
  plan_from(readiness.assess(brigade, records, now), brigade, records, incident)
}

fn plan_from(report: Report, brigade: Tables, records: [Record], incident: Incident) -> Rota {
  now = report.at
  worked = incident.history_at(records, now)
  var start = all_back_at(worked, now)
  var pool = Pool {
    roster: Roster(worked, brigade, start),
    stock: Stock(brigade.sets, worked, start),
  }

  pool.stock.suppose(incident.services_of_used(report.sets, now))
  pool.stock.suppose(worked.flat_map(record => incident.services_after(record, now)))

  end = now + incident.rota
  var periods = List<Period>()
  while start < end {
    offer = pool.offer(brigade, start, start + incident.wear)
    if offer.is_enough(brigade) {
      wear = offer.to_wear(brigade)
      pool.work(wear, brigade, incident, now)
      start = wear.until
      periods.push(:wear(wear))
    } else {
      until = pool.next_start(brigade, incident.wear, start, end)
      short_of = teams.shortage(offer.people, offer.issues.size, brigade.team, 2)
      periods.push(:gap(Gap { from: start, until, short_of }))
      start = until
    }
  }

  Rota { at: now, breaks_at: first_gap(periods), periods, later_lines: report.later_lines }
}

// When the last outing ends, or `now` if none ends later.
fn all_back_at(worked: [Record], now: Moment) -> Moment {
  var last = now
  for record in worked {
    if record.outing()?.end is some(end) { last = max(last, end) }
  }

  last
}

fn first_gap(periods: [Period]) -> Moment? {
  for period in periods {
    if period is :gap(gap) { return gap.from }
  }

  none
}

// The rescuers and sets, as they'll stand once the wears so far have been worked.
type Pool { roster: Roster, stock: Stock }

fn Pool.offer(self, brigade: Tables, from: Moment, until: Moment) -> Offer {
  Offer {
    from,
    until,
    people: @roster.lasting(brigade, from, until),
    issues: @stock.lasting(brigade.upkeep, from, until),
  }
}

fn Pool.work(edit self, wear: Wear, brigade: Tables, incident: Incident, now: Moment) {
  outing =
    incident.call_out(wear.from, Map.of(wear.crew, place => (place.rescuer, some(place.set))))
  @roster.add(outing, brigade)
  @stock.add(:call_out(outing), wear.until)
  @stock.suppose(incident.services_after(:call_out(outing), now))
}

// The first moment after `from` when a wear can start, or `limit` if that comes sooner. Waiting
// only helps when a rest ends or a set is serviced.
fn Pool.next_start(self, brigade: Tables, length: Duration, from: Moment, limit: Moment) -> Moment {
  var moment = from
  loop {
    moment = min(@roster.next_rested(brigade, moment, limit), @stock.next_service(moment, limit))
    if moment == limit or @offer(brigade, moment, moment + length).is_enough(brigade) {
      return moment
    }
  }
}

// All that may be named for one wear, in the order that it's called on.
type Offer { from: Moment, until: Moment, people: List<Candidate>, issues: List<Issue> }

fn Offer.is_enough(self, brigade: Tables) -> Bool {
  teams.count(@people, @issues.size, teams.places(brigade.team)) >= 2
}

fn Offer.to_wear(self, brigade: Tables) -> Wear {
  roles = teams.places(brigade.team)
  seats = roles + roles
  chosen = lineup.in_turn(@people, seats)
  places = List.filled_by(seats.size, at => Place {
    rescuer: chosen[at].name,
    role: seats[at],
    set: @issues[at].set,
    once_serviced: @issues[at].once_serviced,
  })

  Wear { from: @from, until: @until, crew: places[..roles.size], backup: places[roles.size..] }
}
