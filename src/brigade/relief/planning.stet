// Lays out a rota's wears and gaps, one after another.
part of relief

fn plan_from(report: Report, brigade: Tables, records: [Record], incident: Incident) -> Rota {
  proved require incident.wear > 0s, brigade.sets.all_distinct(set => set)
  claim if succeeds {
    are_right(
      result.periods,
      brigade,
      teams.roles_of(brigade.team),
      records,
      report.sets,
      report.at,
      incident,
    )
  }

  claim if succeeds {
    result.at == report.at
      and result.later_lines == report.later_lines
      and result.fills_its_time(records, incident)
  }

  claim if succeeds {
    supposed = as_worked(records, report.at, incident, [])
    services = incident.services(report.sets, supposed, report.at)
    result.says_when_it_breaks(brigade, teams.roles_of(brigade.team), supposed, services)
  }

  claim if succeeds and result.missing_backup is none {
    recorded = as_worked(records, report.at, incident, result.periods)
    services = incident.services(report.sets, recorded, report.at)
    is_always_backed(brigade, teams.roles_of(brigade.team), recorded, services, report.at)
  }

  claim if succeeds {
    every period in result.periods {
      if period is :wear(wear) { wear.respects_leave(records) }
    }
  }

  claim fails == any record in records { incident.is_overdue(record, report.at) }

  now = report.at
  worked = incident.history_at(records, now)
  var start = all_back_at(worked, now)
  spec first = start
  var pool = Pool(worked, start, brigade, report, incident)

  end = now + incident.rota
  roles = teams.roles_of(brigade.team)
  unbacked = pool.first_unbacked(brigade, roles, now, start)
  proof all_come_back(brigade, roles, pool.worked, pool.stock.services, start)
  var periods = List<Period>()
  while start < end {
    // The pool follows the history as it would be recorded, so each period is right for that.
    invariant pool.is_sound(brigade) and are_settled(pool.worked, start)
    invariant identical(pool.worked, as_worked(records, now, incident, periods))
    invariant identical(pool.stock.services, incident.services(report.sets, pool.worked, now))
    invariant run_from(periods, first, start, end, incident.wear)
    invariant unbacked is not none
      or is_always_backed(brigade, roles, pool.worked, pool.stock.services, now)

    offer = pool.offer(brigade, start, start + incident.wear)
    if offer.is_enough(roles) {
      wear = offer.to_wear(roles)
      proof drawn_is_right(wear, offer, brigade, roles, pool.worked, pool.stock.services)
      proof leave_is_kept(
        wear, brigade, roles, records, now, incident, periods, pool.stock.services,
      )
      pool.work(wear, brigade, incident, now)
      start = wear.until
      periods.push(:wear(wear))
    } else {
      until = pool.next_start(brigade, roles, incident.wear, start, end)
      short_of = teams.shortage(offer.people, offer.issues.size, brigade.team, 2)
      periods.push(:gap(Gap { from: start, until, short_of }))
      start = until
    }
  }

  Rota {
    at: now,
    breaks_at: unbacked?.at else first_gap(periods),
    missing_backup: unbacked?.backups,
    periods,
    later_lines: report.later_lines,
  }
}

// When the last outing ends, or `now` if none ends later.
fn all_back_at(worked: [Record], now: Moment) -> Moment {
  claim result == last_end(worked, now)

  var last = now
  for record in worked {
    if record.outing()?.end is some(end) { last = max(last, end) }
  }

  last
}

fn first_gap(periods: [Period]) -> Moment? {
  claim result
    == periods.filter_map(period => if period is :gap(gap) { gap.from } else { none }).first()

  for period in periods {
    if period is :gap(gap) { return gap.from }
  }

  none
}
