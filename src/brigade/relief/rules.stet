// What it means for a rota to be right. The claims on `plan` are written in these terms.
part of relief

// The history up to `now`, as it would be recorded once these periods had been worked as planned.
// Throughout the rota's code, `worked` is such a history.
spec fn as_worked(
  records: [Record],
  now: Moment,
  incident: Incident,
  periods: [Period],
) -> [Record] {
  records.filter_map(record => incident.as_supposed(record, now))
    + periods.filter_map(period => as_recorded(period, incident))
}

spec fn as_recorded(period: Period, incident: Incident) -> Record? {
  :wear(wear) = period else return none
  crew = wear.sets_worn()
  :call_out(Outing { start: wear.from, end: wear.until, celsius: incident.celsius, crew })
}

// The crew and the backup are complete, and are ready with their sets from the start to the end.
// Nobody, and no set, is named twice.
spec fn Wear.is_workable(
  self,
  brigade: Tables,
  roles: Roles,
  worked: [Record],
  services: [Service],
) -> Bool {
  opaque
  places = @crew + @backup
  @crew.size == roles.size
    and @backup.size == roles.size
    and places.all_distinct(place => place.rescuer)
    and places.all_distinct(place => place.set)
    and every i, place in places {
      place.role == (roles + roles)[i]
        and (brigade.rescuers.get(place.rescuer) is some(own) and own.has(place.role))
        and rescuers.may_work_through(place.rescuer, worked, brigade, @from, @until)
        and brigade.sets.has(place.set)
        and sets.may_be_issued_through(place.set, worked, services, brigade.upkeep, @from, @until)
    }
}

spec fn Wear.respects_leave(self, records: [Record]) -> Bool {
  opaque
  every place in @crew + @backup {
    every moment: Moment {
      if @from <= moment < @until { not rescuers.is_on_leave(place.rescuer, records, moment) }
    }
  }
}

// A set is marked just if it couldn't be issued were none of the supposed services done.
spec fn Wear.marks_its_sets(self, brigade: Tables, worked: [Record]) -> Bool {
  opaque
  every place in @crew + @backup {
    place.once_serviced
      != sets.may_be_issued_through(place.set, worked, [], brigade.upkeep, @from, @until)
  }
}

// No wear of this length, whoever it named, could start from `from` until just before `until`.
spec fn none_can_start(
  from: Moment,
  until: Moment,
  length: Duration,
  brigade: Tables,
  roles: Roles,
  worked: [Record],
  services: [Service],
) -> Bool {
  opaque
  every wear: Wear {
    if from <= wear.from < until and wear.until == wear.from + length {
      not wear.is_workable(brigade, roles, worked, services)
    }
  }
}

// The period is right for a history that has the earlier periods in it.
spec fn Period.is_right(
  self,
  brigade: Tables,
  roles: Roles,
  incident: Incident,
  worked: [Record],
  services: [Service],
) -> Bool {
  match self {
    :wear(wear) =>
      wear.is_workable(brigade, roles, worked, services) and wear.marks_its_sets(brigade, worked)
    :gap(gap) =>
      none_can_start(gap.from, gap.until, incident.wear, brigade, roles, worked, services)
  }
}

spec fn are_right(
  periods: [Period],
  brigade: Tables,
  roles: Roles,
  records: [Record],
  statuses: Map<Name, Status>,
  now: Moment,
  incident: Incident,
) -> Bool {
  opaque
  every i, period in periods {
    worked = as_worked(records, now, incident, periods[..i])
    period.is_right(brigade, roles, incident, worked, incident.services(statuses, worked, now))
  }
}

// The periods follow on from `first` up to `last`. Each starts before `end`, and only a wear may
// run past it.
spec fn run_from(
  periods: [Period],
  first: Moment,
  last: Moment,
  end: Moment,
  length: Duration,
) -> Bool {
  (periods.last()?.until() else first) == last and every i, period in periods {
    from = if i == 0 { first } else { periods[i - 1].until() }
    from < end and match period {
      :wear(wear) => wear.from == from and wear.until == from + length
      :gap(gap) => gap.from == from and from < gap.until <= end
    }
  }
}

spec fn Period.until(self) -> Moment {
  match self {
    :wear(wear) => wear.until
    :gap(gap) => gap.until
  }
}

// The periods leave no time out, from when the last call-out is back to the rota's end.
spec fn Rota.fills_its_time(self, records: [Record], incident: Incident) -> Bool {
  first = last_end(as_worked(records, @at, incident, []), @at)
  last = @periods.last()?.until() else first
  last >= @at + incident.rota
    and run_from(@periods, first, last, @at + incident.rota, incident.wear)
}

spec fn last_end(worked: [Record], now: Moment) -> Moment {
  claim result >= now and every record in worked { (end_of(record) else now) <= result }

  record = worked.last() else return now
  max(last_end(worked[..worked.size - 1], now), end_of(record) else now)
}

spec fn end_of(record: Record) -> Moment? {
  if record is :exercise(outing) | :call_out(outing) { outing.end } else { none }
}

// By these records and services up to `now`, this many complete teams could be formed then.
spec fn can_stand_by(
  brigade: Tables,
  roles: Roles,
  worked: [Record],
  services: [Service],
  now: Moment,
  count: Int,
) -> Bool {
  if worked.size > Size.max_items() { return false }
  people = readiness.able_people(brigade, worked, now, now)
  free_sets = readiness.usable_sets(brigade, worked + sets.as_records(services), now, now)
  teams.can_form(people, free_sets, roles, count)
}

spec fn teams_out(worked: [Record], roles: Roles, now: Moment) -> Int {
  worked.sum(record => readiness.backups_for(record, roles.size, now))
}

// By the report's rules, no backup is missing at `now`.
spec fn is_backed(
  brigade: Tables,
  roles: Roles,
  worked: [Record],
  services: [Service],
  now: Moment,
) -> Bool {
  can_stand_by(brigade, roles, worked, services, now, teams_out(worked, roles, now))
}

// These are the teams that are underground at `now`, and the most that could stand by, which are
// too few.
spec fn are_too_few(
  backups: Backups,
  brigade: Tables,
  roles: Roles,
  worked: [Record],
  services: [Service],
  now: Moment,
) -> Bool {
  backups.standing_by < backups.teams_underground
    and backups.teams_underground == teams_out(worked, roles, now)
    and every count: Int {
      can_stand_by(brigade, roles, worked, services, now, count) == (count <= backups.standing_by)
    }
}

// Cover breaks at the first moment when a crew that's already out lacks a backup, and the rota then
// gives that moment's numbers. Otherwise it breaks at the first gap.
spec fn Rota.says_when_it_breaks(
  self,
  brigade: Tables,
  roles: Roles,
  worked: [Record],
  services: [Service],
) -> Bool {
  if @missing_backup is some(backups) {
    @breaks_at is some(first)
      and @at <= first < last_end(worked, @at)
      and are_too_few(backups, brigade, roles, worked, services, first)
      and every moment: Moment {
        if @at <= moment < first { is_backed(brigade, roles, worked, services, moment) }
      }
  } else {
    gaps = @periods.filter_map(period => if period is :gap(gap) { gap.from } else { none })
    @breaks_at == gaps.first() and is_always_backed(brigade, roles, worked, services, @at)
  }
}

spec fn is_always_backed(
  brigade: Tables,
  roles: Roles,
  worked: [Record],
  services: [Service],
  from: Moment,
) -> Bool {
  opaque
  every moment: Moment {
    if moment >= from { is_backed(brigade, roles, worked, services, moment) }
  }
}
