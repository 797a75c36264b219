// The library's entry point for a long incident: plans a rota of crews that relieve one another.
part relief/rules, proofs/relief, proofs/backups

import json { Json }
import ./history { Outing, Record, Service, are_settled, have_begun }
import ./incidents { Incident }
import ./lineup { Candidate, are_distinct }
import ./readiness { Backups, Report }
import ./rescuers { Roster }
import ./sets { Issue, Status, Stock }
import ./tables { Name, Tables }
import ./teams { Places, Shortage }

pub data Rota {
  at: Moment,
  breaks_at: Moment?,        // When a backup is first missing, or else when the first gap begins.
  missing_backup: Backups?,  // The report's counts at `breaks_at`, if a backup is missing then.
  periods: List<Period>,     // Each begins as the one before it ends.
  later_lines: List<Int>,    // The records that were left out because they're dated after `at`.
}

pub type Period = wear(Wear) | gap(Gap)
pub data Wear { from: Moment, until: Moment, crew: List<Place>, backup: List<Place> }
pub data Place { rescuer: Name, role: Name, set: Name, once_serviced: Bool }
pub data Gap { from: Moment, until: Moment, short_of: Shortage }

pub Rota is Json { writes_null = true }
pub Period is Json { tag = :member("type") }

// Plans from `now`, and leaves out every later record but a leave, so use `plan_present` in a real
// incident. Fails with an `incidents.IncidentError`, with whatever `readiness.assess` does, or with
// a `history.HistoryError` if a call-out is overdue.
pub fn plan(brigade: Tables, records: [Record], now: Moment, incident: Incident) -> Rota
    uses nothing {
  // Every wear can be worked, and marks the sets that await a service. None could start in a gap.
  claim if succeeds {
    statuses = readiness.assess(brigade, records, now).sets
    are_right(result.periods, brigade, teams.places(brigade.team), records, statuses, now, incident)
  }

  // Nobody is named for a wear, even as its backup, if they're away for any of it.
  claim if succeeds {
    every period in result.periods {
      if period is :wear(wear) { wear.respects_leave(records) }
    }
  }

  // Cover is called unbroken only if no backup is missing, and there's a wear at every moment.
  claim if succeeds {
    worked = as_worked(records, now, incident, [])
    services = incident.services(readiness.assess(brigade, records, now).sets, worked, now)
    result.at == now
      and result.fills_its_time(records, incident)
      and result.says_when_it_breaks(brigade, teams.places(brigade.team), worked, services)
  }

  // If it says that no backup is missing, none ever is, once it's been worked and recorded.
  claim if succeeds and result.missing_backup is none {
    worked = as_worked(records, now, incident, result.periods)
    services = incident.services(readiness.assess(brigade, records, now).sets, worked, now)
    is_always_backed(brigade, teams.places(brigade.team), worked, services, now)
  }

  // If the report warns of a missing backup, it breaks at once, with the report's numbers.
  claim if succeeds {
    backups = readiness.assess(brigade, records, now).backups()
    if backups.are_missing() { result.breaks_at == now and result.missing_backup == backups }
  } by {
    breaks_at_once(
      result,
      readiness.assess(brigade, records, now),
      brigade,
      teams.places(brigade.team),
      records,
      incident,
    )
  }

  // It refuses bad values, what the report refuses and overdue call-outs, and nothing else.
  claim succeeds
    == ((incident.check() returns _)
      and (readiness.assess(brigade, records, now) returns _)
      and not any record in records { incident.is_overdue(record, now) })

  claim if succeeds {
    result.later_lines == readiness.assess(brigade, records, now).later_lines
  }

  incident.check()
  plan_from(readiness.assess(brigade, records, now), brigade, records, incident)
}

// Plans from the present, as `plan` does, but also refuses what `readiness.assess_present` does,
// and a call-out that's still out and is longer or hotter than a wear. Read the clock after the
// records.
pub fn plan_present(brigade: Tables, records: [Record], now: Moment, incident: Incident) -> Rota
    uses nothing {
  claim if succeeds { identical(result, plan(brigade, records, now, incident)) }

  // It never supposes that a call-out is shorter or cooler than its line says.
  claim if succeeds {
    every record in records { incident.does_justice_to(record, now) }
  }

  // It refuses just the histories that have bad news dated ahead, or a call-out that's longer or
  // hotter than a wear, of those that `plan` accepts.
  claim if plan(brigade, records, now, incident) returns _ {
    succeeds == every record in records {
      (record.at() <= now or not record.must_be_counted())
        and not incident.is_outdone_by(record, now)
    }
  }

  incident.check()
  rota = plan_from(readiness.assess_present(brigade, records, now), brigade, records, incident)

  // This comes last, so that an overdue call-out is refused for that, whichever line it's on.
  incident.check_call_outs(records, now)
  rota
}

fn plan_from(report: Report, brigade: Tables, records: [Record], incident: Incident) -> Rota {
  proved require incident.wear > 0s, brigade.sets.all_distinct(set => set)
  claim if succeeds {
    are_right(
      result.periods,
      brigade,
      teams.places(brigade.team),
      records,
      report.sets,
      report.at,
      incident,
    )
  }

  claim if succeeds {
    result.at == report.at
      and result.later_lines == report.later_lines
      and result.fills_its_time(records, incident)
  }

  claim if succeeds {
    supposed = as_worked(records, report.at, incident, [])
    services = incident.services(report.sets, supposed, report.at)
    result.says_when_it_breaks(brigade, teams.places(brigade.team), supposed, services)
  }

  claim if succeeds and result.missing_backup is none {
    recorded = as_worked(records, report.at, incident, result.periods)
    services = incident.services(report.sets, recorded, report.at)
    is_always_backed(brigade, teams.places(brigade.team), recorded, services, report.at)
  }

  claim if succeeds {
    every period in result.periods {
      if period is :wear(wear) { wear.respects_leave(records) }
    }
  }

  claim fails == any record in records { incident.is_overdue(record, report.at) }

  now = report.at
  worked = incident.history_at(records, now)
  var start = all_back_at(worked, now)
  spec first = start
  var pool = Pool(worked, start, brigade, report, incident)

  end = now + incident.rota
  roles = teams.places(brigade.team)
  unbacked = pool.first_unbacked(brigade, roles, now, start)
  proof all_come_back(brigade, roles, pool.worked, pool.stock.services, start)
  var periods = List<Period>()
  while start < end {
    // The pool follows the history as it would be recorded, so each period is right for that.
    invariant pool.is_sound(brigade) and are_settled(pool.worked, start)
    invariant identical(pool.worked, as_worked(records, now, incident, periods))
    invariant identical(pool.stock.services, incident.services(report.sets, pool.worked, now))
    invariant run_from(periods, first, start, end, incident.wear)
    invariant unbacked is not none
      or is_always_backed(brigade, roles, pool.worked, pool.stock.services, now)

    offer = pool.offer(brigade, start, start + incident.wear)
    if offer.is_enough(roles) {
      wear = offer.to_wear(roles)
      proof drawn_is_right(wear, offer, brigade, roles, pool.worked, pool.stock.services)
      proof leave_is_kept(
        wear, brigade, roles, records, now, incident, periods, pool.stock.services,
      )
      pool.work(wear, brigade, incident, now)
      start = wear.until
      periods.push(:wear(wear))
    } else {
      until = pool.next_start(brigade, roles, incident.wear, start, end)
      short_of = teams.shortage(offer.people, offer.issues.size, brigade.team, 2)
      periods.push(:gap(Gap { from: start, until, short_of }))
      start = until
    }
  }

  Rota {
    at: now,
    breaks_at: unbacked?.at else first_gap(periods),
    missing_backup: unbacked?.backups,
    periods,
    later_lines: report.later_lines,
  }
}

// The crew and their sets, as the history would give them. Standing by isn't work.
fn Wear.sets_worn(self) -> Map<Name, Name?> {
  claim result.size <= @crew.size and every name, wore in result {
    any place in @crew { place.rescuer == name and wore == place.set }
  }

  claim if @crew.all_distinct(place => place.rescuer) {
    every place in @crew {
      result.get(place.rescuer) is some(wore) and wore == place.set
    }
  }

  Map.of(@crew, place => (place.rescuer, some(place.set)))
}

// When the last outing ends, or `now` if none ends later.
fn all_back_at(worked: [Record], now: Moment) -> Moment {
  claim result == last_end(worked, now)

  var last = now
  for record in worked {
    if record.outing()?.end is some(end) { last = max(last, end) }
  }

  last
}

fn first_gap(periods: [Period]) -> Moment? {
  claim result
    == periods.filter_map(period => if period is :gap(gap) { gap.from } else { none }).first()

  for period in periods {
    if period is :gap(gap) { return gap.from }
  }

  none
}

// The rescuers and sets, as they'll stand once the wears so far have been worked.
type Pool { roster: Roster, stock: Stock, worked: List<Record> }

fn Pool.new(
  take worked: List<Record>,
  start: Moment,
  brigade: Tables,
  report: Report,
  incident: Incident,
) -> Pool {
  proved require are_settled(worked, start)
  claim result.is_sound(brigade) and identical(result.worked, old worked)
  claim identical(result.stock.services, incident.services(report.sets, old worked, report.at))

  var stock = Stock(brigade.sets, worked, start)
  stock.suppose(incident.services_of_used(report.sets, report.at))
  stock.suppose(worked.flat_map(record => incident.services_after(record, report.at)))
  Pool { roster: Roster(worked, brigade, start), stock, worked }
}

fn Pool.offer(self, brigade: Tables, from: Moment, until: Moment) -> Offer {
  proved require @is_sound(brigade), have_begun(@worked, from), from < until
  claim result.from == from and result.until == until and are_distinct(result.people)
  claim result.is_exact(brigade, @worked, @stock.services)

  Offer {
    from,
    until,
    people: @roster.lasting(brigade, from, until),
    issues: @stock.lasting(brigade.upkeep, from, until),
  }
}

fn Pool.work(edit self, wear: Wear, brigade: Tables, incident: Incident, now: Moment) {
  proved require @is_sound(brigade), are_settled(@worked, wear.from)
  proved require wear.from < wear.until, wear.until == wear.from + incident.wear
  claim @is_sound(brigade) and are_settled(@worked, wear.until)
  claim as_recorded(:wear(wear), incident) is some(record)
    and identical(@worked, old @worked + [record])
    and identical(@stock.services, old @stock.services + incident.services_for(record, now))

  claim every roles: Places {
    if all_calls_end(old @worked)
        and wear.is_workable(brigade, roles, old @worked, old @stock.services)
        and is_always_backed(brigade, roles, old @worked, old @stock.services, now) {
      is_always_backed(brigade, roles, @worked, @stock.services, now)
    }
  } by {
    if @worked.last() is some(:call_out(added)) {
      more = incident.services_for(:call_out(added), now)
      wear_is_backed(wear, added, brigade, roles, old @worked, old @stock.services, more, now)
    }
  }

  outing = incident.call_out(wear.from, wear.sets_worn())
  @worked.push(:call_out(outing))
  @roster.add(outing, brigade)
  @stock.add(:call_out(outing), wear.until)
  @stock.suppose(incident.services_after(:call_out(outing), now))
}

// The first moment from `from` on when a wear can start, or `limit` if that comes sooner. Waiting
// only helps when a rest or an absence ends, or a set is serviced.
fn Pool.next_start(
  self,
  brigade: Tables,
  roles: Places,
  length: Duration,
  from: Moment,
  limit: Moment,
) -> Moment {
  proved require @is_sound(brigade), are_settled(@worked, from), from < limit, length > 0s
  claim from <= result <= limit
  claim result > from or @offer(brigade, from, from + length).is_enough(roles)
  claim none_can_start(from, result, length, brigade, roles, @worked, @stock.services)

  var moment = from
  while moment < limit {
    // No moment that's been skipped would have done.
    invariant none_can_start(from, moment, length, brigade, roles, @worked, @stock.services)

    offer = @offer(brigade, moment, moment + length)
    if offer.is_enough(roles) { break }
    next = min(@roster.next_return(brigade, moment, limit), @stock.next_service(moment, limit))
    proof gap_goes_on(offer, next, length, brigade, roles, @worked, @stock.services)
    moment = next
  }

  moment
}

// A moment when the report would say that a backup is missing, and its counts then.
type Unbacked { at: Moment, backups: Backups }

// The first such moment from `from` until before `limit`. No crew goes out in that time, so a
// backup can only be lost when someone goes away or something lapses.
fn Pool.first_unbacked(
  self,
  brigade: Tables,
  roles: Places,
  from: Moment,
  limit: Moment,
) -> Unbacked? {
  proved require @is_sound(brigade),
    have_begun(@worked, from),
    brigade.sets.all_distinct(set => set)
  claim every moment: Moment {
    if from <= moment < (result?.at else limit) {
      is_backed(brigade, roles, @worked, @stock.services, moment)
    }
  }

  claim if result is some(found) {
    from <= found.at < limit
      and are_too_few(found.backups, brigade, roles, @worked, @stock.services, found.at)
  }

  out = @worked.filter(record => record is :call_out(outing) and outing.ended_by(from) is none)
  var moment = from
  while moment < limit {
    invariant from <= moment and every earlier: Moment {
      if from <= earlier < moment { is_backed(brigade, roles, @worked, @stock.services, earlier) }
    }

    offer = @offer(brigade, moment, moment + 1us)
    proof offer_is_all(offer, brigade, roles, @worked, @stock.services)
    backups = Backups {
      teams_underground: readiness.count_underground(out, roles.size, moment),
      standing_by: teams.count(offer.people, offer.issues.size, roles),
    }

    proof others_are_back(@worked, roles, from, moment)
    if backups.are_missing() { return Unbacked { at: moment, backups } }
    next = min(
      @roster.next_lapse(brigade, moment, limit),
      @stock.next_lapse(brigade.upkeep, moment, limit),
    )
    proof stays_backed(brigade, roles, @worked, @stock.services, moment, next)
    moment = next
  }

  none
}

// All that may be named for one wear, in the order that it's called on.
type Offer { from: Moment, until: Moment, people: List<Candidate>, issues: List<Issue> }

fn Offer.is_enough(self, roles: Places) -> Bool {
  proved require are_distinct(@people)
  claim result == teams.can_form(@people, @issues.size, roles, 2)

  teams.count(@people, @issues.size, roles) >= 2
}

fn Offer.to_wear(self, roles: Places) -> Wear {
  claim result.from == @from and result.until == @until
  claim result.is_drawn_from(self, roles)
  proved require are_distinct(@people)

  seats = roles + roles
  chosen = lineup.in_turn(@people, seats)
  places = List.filled_by(seats.size, at => Place {
    rescuer: chosen[at].name,
    role: seats[at],
    set: @issues[at].set,
    once_serviced: @issues[at].once_serviced,
  })

  Wear { from: @from, until: @until, crew: places[..roles.size], backup: places[roles.size..] }
}
