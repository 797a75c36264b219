// The library's entry point for a long incident: plans a rota of crews that relieve one another.
part relief/rules, relief/planning, relief/pool, relief/backups
part proofs/relief, proofs/backups

import json { Json }
import ./history { Outing, Record, Service, are_settled, have_begun }
import ./incidents { Incident }
import ./lineup { Candidate, are_distinct }
import ./readiness { Backups, Report }
import ./rescuers { Roster }
import ./sets { Issue, Status, Stock }
import ./tables { Name, Tables }
import ./teams { Roles, Shortage }

pub data Rota {
  at: Moment,
  breaks_at: Moment?,        // When a backup is first missing, or else when the first gap begins.
  missing_backup: Backups?,  // The report's counts at `breaks_at`, if a backup is missing then.
  periods: List<Period>,     // Each begins as the one before it ends.
  later_lines: List<Int>,    // The records that were left out because they're dated after `at`.
}

pub type Period = wear(Wear) | gap(Gap)
pub data Wear { from: Moment, until: Moment, crew: List<Place>, backup: List<Place> }
pub data Place { rescuer: Name, role: Name, set: Name, once_serviced: Bool }
pub data Gap { from: Moment, until: Moment, short_of: Shortage }

pub Rota is Json { writes_null = true }
pub Period is Json { tag = :member("type") }

// Plans from `now`, and leaves out every later record but a leave, so use `plan_present` in a real
// incident. Fails with an `incidents.IncidentError`, with whatever `readiness.assess` does, or with
// a `history.HistoryError` if a call-out is overdue.
pub fn plan(brigade: Tables, records: [Record], now: Moment, incident: Incident) -> Rota
    uses nothing {
  // Every wear can be worked, and marks the sets that await a service. None could start in a gap.
  claim if succeeds {
    statuses = readiness.assess(brigade, records, now).sets
    are_right(
      result.periods,
      brigade,
      teams.roles_of(brigade.team),
      records,
      statuses,
      now,
      incident,
    )
  }

  // Nobody is named for a wear, even as its backup, if they're away for any of it.
  claim if succeeds {
    every period in result.periods {
      if period is :wear(wear) { wear.respects_leave(records) }
    }
  }

  // Cover is called unbroken only if no backup is missing, and there's a wear at every moment.
  claim if succeeds {
    worked = as_worked(records, now, incident, [])
    services = incident.services(readiness.assess(brigade, records, now).sets, worked, now)
    result.at == now
      and result.fills_its_time(records, incident)
      and result.says_when_it_breaks(brigade, teams.roles_of(brigade.team), worked, services)
  }

  // If it says that no backup is missing, none ever is, once it's been worked and recorded.
  claim if succeeds and result.missing_backup is none {
    worked = as_worked(records, now, incident, result.periods)
    services = incident.services(readiness.assess(brigade, records, now).sets, worked, now)
    is_always_backed(brigade, teams.roles_of(brigade.team), worked, services, now)
  }

  // If the report warns of a missing backup, it breaks at once, with the report's numbers.
  claim if succeeds {
    backups = readiness.assess(brigade, records, now).backups()
    if backups.are_missing() { result.breaks_at == now and result.missing_backup == backups }
  } by {
    breaks_at_once(
      result,
      readiness.assess(brigade, records, now),
      brigade,
      teams.roles_of(brigade.team),
      records,
      incident,
    )
  }

  // It refuses bad values, what the report refuses and overdue call-outs, and nothing else.
  claim succeeds
    == ((incident.check() returns _)
      and (readiness.assess(brigade, records, now) returns _)
      and not any record in records { incident.is_overdue(record, now) })

  claim if succeeds {
    result.later_lines == readiness.assess(brigade, records, now).later_lines
  }

  incident.check()
  plan_from(readiness.assess(brigade, records, now), brigade, records, incident)
}

// Plans from the present, as `plan` does, but also refuses what `readiness.assess_present` does,
// and a call-out that's still out and is longer or hotter than a wear. Read the clock after the
// records.
pub fn plan_present(brigade: Tables, records: [Record], now: Moment, incident: Incident) -> Rota
    uses nothing {
  claim if succeeds { identical(result, plan(brigade, records, now, incident)) }

  // It never supposes that a call-out is shorter or cooler than its line says.
  claim if succeeds {
    every record in records { incident.does_justice_to(record, now) }
  }

  // It refuses just the histories that have bad news dated ahead, or a call-out that's longer or
  // hotter than a wear, of those that `plan` accepts.
  claim if plan(brigade, records, now, incident) returns _ {
    succeeds
      == (history.has_no_bad_news_ahead(records, now)
        and every record in records { not incident.is_outdone_by(record, now) })
  }

  incident.check()
  rota = plan_from(readiness.assess_present(brigade, records, now), brigade, records, incident)

  // This comes last, so that an overdue call-out is refused for that, whichever line it's on.
  incident.check_call_outs(records, now)
  rota
}
