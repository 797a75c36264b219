// Why it's enough to count the backups whenever someone goes away or something lapses, and why no
// planned wear can lack one.
part of relief

// An offer for one instant has all the people and sets that a report would count then.
proof fn offer_is_all(
  offer: Offer,
  brigade: Tables,
  roles: Roles,
  worked: [Record],
  services: [Service],
) {
  require offer.is_exact(brigade, worked, services), brigade.sets.all_distinct(set => set)
  require offer.from < offer.until, offer.until == offer.from + 1us
  require worked.size <= Size.max_items()
  claim every count: Int {
    can_stand_by(brigade, roles, worked, services, offer.from, count)
      == teams.can_form(offer.people, offer.issues.size, roles, count)
  }

  now = offer.from
  recorded = worked + sets.as_records(services)
  prove every name, _ in brigade.rescuers {
    rescuers.may_work(name, worked, brigade, now, now)
      == rescuers.may_work_through(name, worked, brigade, now, offer.until)
  }

  prove every set in brigade.sets {
    sets.may_be_issued(set, recorded, brigade.upkeep, now, now)
      == sets.may_be_issued_through(set, worked, services, brigade.upkeep, now, offer.until)
  }

  free = offer.issues.map(issue => issue.set)
  usable = brigade.sets.filter(set => sets.may_be_issued(set, recorded, brigade.upkeep, now, now))
  prove every set in free { usable.has(set) }
  prove every set in usable { free.has(set) }
  pigeonhole(free, set => set, usable)
  pigeonhole(usable, set => set, free)
  prove offer.issues.size == readiness.usable_sets(brigade, recorded, now, now)
  able = readiness.able_people(brigade, worked, now, now)
  prove every person in offer.people { able.has(person) }
  prove every person in able { offer.people.has(person) }
}

// Only a call-out that was still out at `from` can tie up a backup after that.
proof fn others_are_back(worked: [Record], roles: Roles, from: Moment, now: Moment) {
  require from <= now
  claim teams_out(worked, roles, now) == teams_out(
    worked.filter(record => record is :call_out(outing) and outing.ended_by(from) is none),
    roles,
    now,
  )
}

// Whoever may work by the first history at `from` may by the second at `now`, and so for the sets.
proof fn no_fewer_teams(
  brigade: Tables,
  roles: Roles,
  before: [Record],
  serviced_before: [Service],
  from: Moment,
  after: [Record],
  serviced_after: [Service],
  now: Moment,
) {
  require before.size <= Size.max_items(), after.size <= Size.max_items()
  require every name, _ in brigade.rescuers {
    if rescuers.may_work(name, before, brigade, from, from) {
      rescuers.may_work(name, after, brigade, now, now)
    }
  }

  require every set in brigade.sets {
    if sets.may_be_issued(
      set,
      before + sets.as_records(serviced_before),
      brigade.upkeep,
      from,
      from,
    ) {
      sets.may_be_issued(set, after + sets.as_records(serviced_after), brigade.upkeep, now, now)
    }
  }

  claim every count: Int {
    if can_stand_by(brigade, roles, before, serviced_before, from, count) {
      can_stand_by(brigade, roles, after, serviced_after, now, count)
    }
  }

  prove readiness.usable_sets(brigade, before + sets.as_records(serviced_before), from, from)
    <= readiness.usable_sets(brigade, after + sets.as_records(serviced_after), now, now)
  prove every person in readiness.able_people(brigade, before, from, from) {
    readiness.able_people(brigade, after, now, now).has(person)
  }
}

proof fn stays_backed(
  brigade: Tables,
  roles: Roles,
  worked: [Record],
  services: [Service],
  from: Moment,
  until: Moment,
) {
  require have_begun(worked, from), from < until, is_backed(brigade, roles, worked, services, from)
  require every name, _ in brigade.rescuers {
    if rescuers.may_work_through(name, worked, brigade, from, from + 1us) {
      rescuers.may_work_through(name, worked, brigade, from, until)
    }
  }

  require every set in brigade.sets {
    if sets.may_be_issued_through(set, worked, services, brigade.upkeep, from, from + 1us) {
      sets.may_be_issued_through(set, worked, services, brigade.upkeep, from, until)
    }
  }

  claim every now: Moment {
    if from <= now < until { is_backed(brigade, roles, worked, services, now) }
  } by {
    recorded = worked + sets.as_records(services)
    prove every name, _ in brigade.rescuers {
      if rescuers.may_work(name, worked, brigade, from, from) {
        rescuers.may_work(name, worked, brigade, now, now)
      }
    } by {
      prove rescuers.may_work_through(name, worked, brigade, from, from + 1us)
      rescuers.is_ready_when_due(name, worked, brigade, from, now)
    }

    prove every set in brigade.sets {
      if sets.may_be_issued(set, recorded, brigade.upkeep, from, from) {
        sets.may_be_issued(set, recorded, brigade.upkeep, now, now)
      }
    } by {
      prove sets.may_be_issued_through(set, worked, services, brigade.upkeep, from, from + 1us)
      sets.is_available_when_due(set, worked, services, brigade.upkeep, from, now)
    }

    no_fewer_teams(brigade, roles, worked, services, from, worked, services, now)
    prove teams_out(worked, roles, now) <= teams_out(worked, roles, from)
  }
}

// Once every crew is back, none needs a backup.
proof fn all_come_back(
  brigade: Tables,
  roles: Roles,
  worked: [Record],
  services: [Service],
  back: Moment,
) {
  require worked.size <= Size.max_items(), are_settled(worked, back)
  require all_calls_end(worked)
  claim every now: Moment {
    if now >= back {
      teams_out(worked, roles, now) == 0 and is_backed(brigade, roles, worked, services, now)
    }
  } by {
    prove lineup.is_drawn_from([], readiness.able_people(brigade, worked, now, now))
      and teams.staffs([], roles, 0)
  }
}

// While a wear's crew is out, its backup is a complete team.
proof fn backup_stands_by(
  wear: Wear,
  outing: Outing,
  brigade: Tables,
  roles: Roles,
  worked: [Record],
  services: [Service],
  more: [Service],
  now: Moment,
) {
  require wear.is_workable(brigade, roles, worked, services), wear.from <= now < wear.until
  require have_begun(worked, wear.from), worked.size < Size.max_items()
  require every name, wore in outing.crew {
    any place in wear.crew { place.rescuer == name and wore == place.set }
  }

  claim can_stand_by(brigade, roles, worked + [:call_out(outing)], services + more, now, 1)

  after = worked + [:call_out(outing)]
  recorded = after + sets.as_records(services + more)
  places = wear.crew + wear.backup
  prove every i, place in wear.backup { identical(place, places[roles.size + i]) }
  prove every place in wear.backup {
    every other in wear.crew { other.rescuer != place.rescuer and other.set != place.set }
  }

  prove every place in wear.backup {
    rescuers.may_work(place.rescuer, after, brigade, now, now)
  } by {
    prove rescuers.may_work_through(place.rescuer, worked, brigade, wear.from, wear.until)
    rescuers.is_ready_when_due(place.rescuer, worked, brigade, wear.from, now)
    rescuers.stays_behind(place.rescuer, worked, outing, brigade, now)
  }

  usable = brigade.sets.filter(set => sets.may_be_issued(set, recorded, brigade.upkeep, now, now))
  prove every place in wear.backup { usable.has(place.set) } by {
    prove sets.may_be_issued_through(
      place.set, worked, services, brigade.upkeep, wear.from, wear.until,
    )
    sets.is_available_when_due(place.set, worked, services, brigade.upkeep, wear.from, now)
    sets.stays_behind(place.set, worked, outing, services, more, brigade.upkeep, now)
  }

  pigeonhole(wear.backup, place => place.set, usable)
  team = wear.backup.map(place => Candidate {
    name: place.rescuer,
    roles: brigade.rescuers.get(place.rescuer) else [],
  })

  prove lineup.is_drawn_from(team, readiness.able_people(brigade, after, now, now))
  prove teams.staffs(team, roles, roles.size)
}

proof fn wear_is_backed(
  wear: Wear,
  outing: Outing,
  brigade: Tables,
  roles: Roles,
  worked: [Record],
  services: [Service],
  more: [Service],
  from: Moment,
) {
  require wear.is_workable(brigade, roles, worked, services), wear.from < wear.until
  require are_settled(worked, wear.from), all_calls_end(worked), worked.size < Size.max_items()
  require outing.start == wear.from, outing.end == wear.until, outing.crew.size <= wear.crew.size
  require every name, wore in outing.crew {
    any place in wear.crew { place.rescuer == name and wore == place.set }
  }

  require is_always_backed(brigade, roles, worked, services, from)
  claim is_always_backed(brigade, roles, worked + [:call_out(outing)], services + more, from)

  after = worked + [:call_out(outing)]
  all_come_back(brigade, roles, worked, services, wear.from)
  all_come_back(brigade, roles, after, services + more, wear.until)
  prove every now: Moment {
    if from <= now < wear.until { is_backed(brigade, roles, after, services + more, now) }
  } by {
    if now < wear.from {
      prove every set in brigade.sets {
        if sets.may_be_issued(set, worked + sets.as_records(services), brigade.upkeep, now, now) {
          sets.may_be_issued(
            set,
            after + sets.as_records(services + more),
            brigade.upkeep,
            now,
            now,
          )
        }
      } by {
        sets.stays_behind(set, worked, outing, services, more, brigade.upkeep, now)
      }

      no_fewer_teams(brigade, roles, worked, services, now, after, services + more, now)
    } else {
      backup_stands_by(wear, outing, brigade, roles, worked, services, more, now)
    }
  }
}

// A crew that's still out looks the same from `now`, whenever it's supposed to come back.
proof fn supposing_comes_later(records: [Record], roles: Roles, now: Moment, incident: Incident) {
  require not any record in records { incident.is_overdue(record, now) }
  decreases records.size

  spec worked = records.filter_map(record => incident.as_supposed(record, now))
  claim teams_out(worked, roles, now) == teams_out(records, roles, now)
  claim identical(
    worked.filter_map(record => record.as_seen_at(now)),
    records.filter_map(record => record.as_seen_at(now)),
  )

  if records.size > 0 {
    supposing_comes_later(records[..records.size - 1], roles, now, incident)
  }
}

// At the report's time, nothing that the rota supposes has happened yet.
proof fn breaks_at_once(
  rota: Rota,
  report: Report,
  brigade: Tables,
  roles: Roles,
  records: [Record],
  incident: Incident,
) {
  spec now = report.at
  spec worked = as_worked(records, now, incident, [])
  spec services = incident.services(report.sets, worked, now)

  require rota.at == now, rota.says_when_it_breaks(brigade, roles, worked, services)
  require (incident.turnaround else 1us) > 0s, records.size <= Size.max_items()
  require not any record in records { incident.is_overdue(record, now) }
  require report.teams_underground == teams_out(records, roles, now)
  require every count: Int {
    readiness.can_field(brigade, records, now, now, roles, count) == (count <= report.muster.teams)
  }

  claim if report.backups().are_missing() {
    rota.breaks_at == now and rota.missing_backup == report.backups()
  }

  if not report.backups().are_missing() { return }
  prove identical(worked, records.filter_map(record => incident.as_supposed(record, now)))
  supposing_comes_later(records, roles, now, incident)
  prove any record in records { readiness.backups_for(record, roles.size, now) > 0 }
  prove now < history.end_of_time()
  prove every service in services { service.at > now }
  prove every name, _ in brigade.rescuers {
    rescuers.may_work(name, worked, brigade, now, now)
      == rescuers.may_work(name, records, brigade, now, now)
  } by {
    rescuers.only_the_past_counts(name, records, brigade, now)

    // Both histories look the same from now.
    rescuers.only_the_past_counts(name, worked, brigade, now)
  }

  prove every set in brigade.sets {
    sets.may_be_issued(set, worked + sets.as_records(services), brigade.upkeep, now, now)
      == sets.may_be_issued(set, records, brigade.upkeep, now, now)
  } by {
    sets.only_the_past_counts(set, records, [], brigade.upkeep, now)

    // The supposed services all come later.
    sets.only_the_past_counts(set, worked, services, brigade.upkeep, now)
  }

  no_fewer_teams(brigade, roles, records, [], now, worked, services, now)
  no_fewer_teams(brigade, roles, worked, services, now, records, [], now)
  prove every count: Int {
    can_stand_by(brigade, roles, records, [], now, count)
      == readiness.can_field(brigade, records, now, now, roles, count)
  }
}

spec fn all_calls_end(worked: [Record]) -> Bool {
  every record in worked { record is not :call_out(_) or end_of(record) is not none }
}
