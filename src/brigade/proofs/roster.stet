// Why a roster, which is only ever added to, says what the whole history would.
part of rescuers

pub spec fn Roster.is_sound(self, brigade: Tables) -> Bool {
  opaque
  @records.size <= Size.max_items()
    and (every name, member in @members { brigade.rescuers.has(name) and member.is_sound(brigade) })
    and every now: Moment {
      if are_settled(@records, now) { all_follow(@members, @records, brigade, now) }
    }
}

spec fn Member.is_sound(self, brigade: Tables) -> Bool {
  @sessions.is_sound(brigade.practice)
    and @workload.is_sound(brigade.heat)
    and identical(@sessions.stints, @workload.stints)
}

spec fn all_follow(
  members: Map<Name, Member>,
  records: [Record],
  brigade: Tables,
  now: Moment,
) -> Bool {
  every name, _ in brigade.rescuers { follows(members.get(name), name, records, brigade, now) }
}

// The member has the rescuer's stints, clearance and leave. With no member, the rescuer can never
// work.
spec fn follows(
  member: Member?,
  name: Name,
  records: [Record],
  brigade: Tables,
  now: Moment,
) -> Bool {
  opaque
  stints = records.filter_map(record => stint_in(record, name, now))
  medicals = records.filter_map(record => medical_in(record, name, now))
  is_out = records.any(record => is_out_in(record, name, now))
  lasts = brigade.clearance_lasts.length
  found = member
    else return is_out or every moment: Moment { not fitness.is_cleared(medicals, lasts, moment) }
  not is_out and is_permutation(found.workload.stints, stints) and every moment: Moment {
    fitness.is_cleared(medicals, lasts, moment) == (moment < found.cleared_until)
      and absence.is_away(found.calendar.absences, moment) == is_on_leave(name, records, moment)
  }
}

spec fn Member.adds(self, before: Member, stint: Stint?) -> Bool {
  @cleared_until == before.cleared_until
    and identical(@calendar, before.calendar)
    and identical(@workload.stints, before.workload.stints + listed(stint))
}

spec fn Member.is_rested(self, heat: Heat, moment: Moment) -> Bool {
  @workload.stints.size <= Size.max_items()
    and rest.is_rested(shifts.made_of(@workload.stints, heat.join_within.length), heat, moment)
}

spec fn Member.is_back(self, moment: Moment) -> Bool {
  every stint in @workload.stints { stint.end <= moment }
}

spec fn Member.allows(self, brigade: Tables, moment: Moment) -> Bool {
  moment < @cleared_until
    and not absence.is_away(@calendar.absences, moment)
    and @is_rested(brigade.heat, moment)
    and every kind, rule in brigade.practice {
      practice.credit(@workload.stints, kind, rule, moment) >= rule.sessions
    }
}

// Rest only ends as time goes on, and clearances and practice only lapse, so the two ends decide.
// Only an absence can come in between.
spec fn Member.covers(self, brigade: Tables, start: Moment, end: Moment) -> Bool {
  @is_back(start)
    and end <= @cleared_until
    and (every away in @calendar.absences { away.until <= start or end <= away.from })
    and @is_rested(brigade.heat, start)
    and every kind, rule in brigade.practice {
      practice.credit(@workload.stints, kind, rule, end - 1us) >= rule.sessions
    }
}

// If the member is ready at `from`, they stay so until `until`.
spec fn Member.keeps_on(self, brigade: Tables, from: Moment, until: Moment) -> Bool {
  every end: Moment {
    if from < end <= until and @covers(brigade, from, from + 1us) { @covers(brigade, from, end) }
  }
}

// Neither the member's rest nor an absence ends after `from` and before `until`.
spec fn Member.waits(self, heat: Heat, from: Moment, until: Moment) -> Bool {
  (every away in @calendar.absences { not (from < away.until < until) }) and every moment: Moment {
    if from <= moment < until and @is_rested(heat, moment) { @is_rested(heat, from) }
  }
}

proof fn log_follows(log: Log, name: Name, records: [Record], brigade: Tables, now: Moment) {
  require log.matches(records, name, now)
  claim is_permutation(log.stints, records.filter_map(record => stint_in(record, name, now)))
  claim log.is_out == records.any(record => is_out_in(record, name, now))
  claim every moment: Moment {
    absence.is_away(log.leaves, moment) == is_on_leave(name, records, moment)
  }

  claim every moment: Moment {
    fitness.is_cleared(
      records.filter_map(record => medical_in(record, name, now)),
      brigade.clearance_lasts.length,
      moment,
    ) == fitness.is_cleared(log.medicals, brigade.clearance_lasts.length, moment)
  } by {
    medicals = records.filter_map(record => medical_in(record, name, now))
    fitness.order_is_ignored(log.medicals, medicals, brigade.clearance_lasts.length, moment)
  }
}

proof fn same_at_any_time(name: Name, records: [Record], now: Moment, later: Moment) {
  require are_settled(records, now), are_settled(records, later)
  claim identical(
    records.filter_map(record => stint_in(record, name, now)),
    records.filter_map(record => stint_in(record, name, later)),
  )
  claim identical(
    records.filter_map(record => medical_in(record, name, now)),
    records.filter_map(record => medical_in(record, name, later)),
  )
  claim records.any(record => is_out_in(record, name, now))
    == records.any(record => is_out_in(record, name, later))

  prove every record in records {
    identical(stint_in(record, name, now), stint_in(record, name, later))
  }

  prove every record in records {
    identical(medical_in(record, name, now), medical_in(record, name, later))
  }
}

proof fn time_changes_nothing(
  members: Map<Name, Member>,
  records: [Record],
  brigade: Tables,
  now: Moment,
  later: Moment,
) {
  require are_settled(records, now),
    are_settled(records, later),
    all_follow(members, records, brigade, now)
  claim every name, _ in brigade.rescuers {
    follows(members.get(name), name, records, brigade, later)
  } by {
    same_at_any_time(name, records, now, later)
  }
}

proof fn stints_are_over(
  member: Member,
  name: Name,
  records: [Record],
  brigade: Tables,
  now: Moment,
) {
  require follows(member, name, records, brigade, now)
  claim every stint in member.workload.stints { stint.end <= now }
  claim member.workload.stints.size <= records.size
}

proof fn has_ended(roster: Roster, brigade: Tables, now: Moment) {
  require roster.is_sound(brigade), are_settled(roster.records, now)
  claim every name, member in roster.members {
    member.is_sound(brigade)
      and member.workload.stints.size <= roster.records.size
      and every stint in member.workload.stints { stint.end <= now }
  } by {
    stints_are_over(member, name, roster.records, brigade, now)
  }
}

proof fn member_follows_one_more(
  before: Member?,
  after: Member?,
  name: Name,
  records: [Record],
  outing: Outing,
  brigade: Tables,
  now: Moment,
) {
  require follows(before, name, records, brigade, now)
  require outing.end is some(end) and outing.start < end <= now, outing.celsius is not none
  require if after is some(member) {
    before is some(earlier) and member.adds(earlier, part_in(outing, :call_out, name, now))
  } else {
    before is none
  }

  claim follows(after, name, records + [:call_out(outing)], brigade, now)
}

proof fn follow_one_more(
  before: Map<Name, Member>,
  after: Map<Name, Member>,
  records: [Record],
  outing: Outing,
  brigade: Tables,
  now: Moment,
) {
  require all_follow(before, records, brigade, now)
  require outing.end is some(end) and outing.start < end <= now, outing.celsius is not none
  require every name, _ in before { after.has(name) }
  require every name, member in after {
    before.get(name) is some(earlier)
      and member.adds(earlier, part_in(outing, :call_out, name, now))
  }

  claim every name, _ in brigade.rescuers {
    follows(after.get(name), name, records + [:call_out(outing)], brigade, now)
  } by {
    member_follows_one_more(before.get(name), after.get(name), name, records, outing, brigade, now)
  }
}

proof fn member_is_enough(
  member: Member?,
  name: Name,
  records: [Record],
  brigade: Tables,
  now: Moment,
  moment: Moment,
) {
  require records.size <= Size.max_items(),
    follows(member, name, records, brigade, now),
    now <= moment
  claim may_work(name, records, brigade, now, moment)
    == (member is some(found) and found.allows(brigade, moment))

  if member is some(found) {
    stints = records.filter_map(record => stint_in(record, name, now))
    within = brigade.heat.join_within.length
    shifts.order_is_ignored(found.workload.stints, stints, within)
    rest.order_is_ignored(
      shifts.made_of(found.workload.stints, within),
      shifts.made_of(stints, within),
      brigade.heat,
      moment,
    )
    prove every kind, rule in brigade.practice {
      practice.credit(found.workload.stints, kind, rule, moment)
        == practice.credit(stints, kind, rule, moment)
    }
  }
}

proof fn ends_decide(member: Member, brigade: Tables, start: Moment, end: Moment, moment: Moment) {
  require member.covers(brigade, start, end), start <= moment < end
  claim member.allows(brigade, moment)

  prove member.is_rested(brigade.heat, moment)
}

proof fn member_decides(
  member: Member?,
  name: Name,
  records: [Record],
  brigade: Tables,
  start: Moment,
  end: Moment,
) {
  require records.size <= Size.max_items(),
    follows(member, name, records, brigade, start),
    start < end
  claim may_work_through(name, records, brigade, start, end)
    == (member is some(found) and found.covers(brigade, start, end))

  member_is_enough(member, name, records, brigade, start, start)
  member_is_enough(member, name, records, brigade, start, end - 1us)
  if member is some(found) and may_work_through(name, records, brigade, start, end) {
    prove every away in found.calendar.absences { away.until <= start or end <= away.from } by {
      member_is_enough(member, name, records, brigade, start, max(start, away.from))
    }
  }

  if member is some(found) and found.covers(brigade, start, end) {
    prove every moment: Moment {
      if start <= moment < end { may_work(name, records, brigade, start, moment) }
    } by {
      ends_decide(found, brigade, start, end, moment)
    }
  }
}

// A rescuer who is back by `now` has nothing more to come in the history, and any other is out.
proof fn back_or_out(
  member: Member?,
  name: Name,
  records: [Record],
  brigade: Tables,
  now: Moment,
  later: Moment,
) {
  require follows(member, name, records, brigade, later)
  require have_begun(records, now), now <= later
  claim if member is some(found) and not found.is_back(now) {
    not may_work(name, records, brigade, now, now)
  } else {
    follows(member, name, records, brigade, now)
  }

  prove every record in records {
    identical(medical_in(record, name, now), medical_in(record, name, later))
  }

  prove identical(
    records.filter_map(record => medical_in(record, name, now)),
    records.filter_map(record => medical_in(record, name, later)),
  )

  if member is some(found) {
    stints = records.filter_map(record => stint_in(record, name, later))
    permutation_all(found.workload.stints, stints, stint => stint.end <= now)
    if found.is_back(now) {
      prove every record in records {
        identical(stint_in(record, name, now), stint_in(record, name, later))
      }
    } else {
      prove any record in records { is_out_in(record, name, now) }
    }
  }
}

proof fn members_decide(roster: Roster, brigade: Tables, start: Moment, end: Moment) {
  require roster.is_sound(brigade), have_begun(roster.records, start), start < end
  claim every name, _ in brigade.rescuers {
    may_work_through(name, roster.records, brigade, start, end)
      == (roster.members.get(name) is some(member) and member.covers(brigade, start, end))
  } by {
    member = roster.members.get(name)
    back_or_out(member, name, roster.records, brigade, start, history.end_of_time())
    if member is not some(_) or (member is some(found) and found.is_back(start)) {
      member_decides(member, name, roster.records, brigade, start, end)
    }
  }
}

proof fn waiting_helps_nobody(roster: Roster, brigade: Tables, from: Moment, until: Moment) {
  require roster.is_sound(brigade), are_settled(roster.records, from)
  require every _, member in roster.members { member.waits(brigade.heat, from, until) }
  claim every start: Moment {
    every end: Moment {
      if from <= start < min(until, end) {
        every name, _ in brigade.rescuers {
          if may_work_through(name, roster.records, brigade, start, end) {
            may_work_through(name, roster.records, brigade, from, end)
          }
        }
      }
    }
  } by {
    has_ended(roster, brigade, from)
    members_decide(roster, brigade, start, end)
    members_decide(roster, brigade, from, end)
  }
}

// With no outing since `now`, a rescuer who was to be ready at `later` is, by the history up to
// then.
pub proof fn is_ready_when_due(
  name: Name,
  records: [Record],
  brigade: Tables,
  now: Moment,
  later: Moment,
) {
  require have_begun(records, now), may_work(name, records, brigade, now, later)
  claim may_work(name, records, brigade, later, later)

  prove every record in records {
    identical(stint_in(record, name, now), stint_in(record, name, later))
  }

  prove every record in records {
    identical(medical_in(record, name, now), medical_in(record, name, later))
  }
}

pub proof fn only_the_past_counts(name: Name, records: [Record], brigade: Tables, now: Moment) {
  require records.size <= Size.max_items()
  claim may_work(name, records.filter_map(record => record.as_seen_at(now)), brigade, now, now)
    == may_work(name, records, brigade, now, now)

  seen = records.filter_map(record => record.as_seen_at(now))
  prove identical(
    seen.filter_map(record => stint_in(record, name, now)),
    records.filter_map(record => stint_in(record, name, now)),
  )
  prove identical(
    seen.filter_map(record => medical_in(record, name, now)),
    records.filter_map(record => medical_in(record, name, now)),
  )
  prove seen.any(record => is_out_in(record, name, now))
    == records.any(record => is_out_in(record, name, now))
  prove is_on_leave(name, seen, now) == is_on_leave(name, records, now)
}

// A call-out means nothing to a rescuer who hasn't gone on it.
pub proof fn stays_behind(
  name: Name,
  records: [Record],
  outing: Outing,
  brigade: Tables,
  now: Moment,
) {
  require records.size < Size.max_items(), outing.start > now or not outing.crew.has(name)
  claim may_work(name, records + [:call_out(outing)], brigade, now, now)
    == may_work(name, records, brigade, now, now)

  prove stint_in(:call_out(outing), name, now) is none
}
