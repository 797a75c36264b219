// Follows the rescuers through a rota, and says whose turn it is.
part of rescuers

// Anyone who is still out, or has no clearance, is left off, since no wear can change that.
pub type Roster { members: Map<Name, Member>, pub readonly records: ProofOnly<List<Record>> }

// Just enough of a rescuer's history that adding a wear takes no longer for a long one.
type Member { cleared_until: Moment, calendar: Calendar, sessions: Sessions, workload: Workload }

// By the history up to `start`, the rescuer may work at every moment from then up to `end`.
pub spec fn may_work_through(
  name: Name,
  records: [Record],
  brigade: Tables,
  start: Moment,
  end: Moment,
) -> Bool {
  opaque
  records.size <= Size.max_items() and every moment: Moment {
    if start <= moment < end { may_work(name, records, brigade, start, moment) }
  }
}

// Waiting from `from` until before `until` doesn't make the rescuer ready.
pub spec fn gains_nothing(
  name: Name,
  records: [Record],
  brigade: Tables,
  from: Moment,
  until: Moment,
) -> Bool {
  every start: Moment {
    every end: Moment {
      if from <= start < min(until, end) and may_work_through(name, records, brigade, start, end) {
        may_work_through(name, records, brigade, from, end)
      }
    }
  }
}

// The records have to have passed `history.check`.
pub fn Roster.new(records: [Record], brigade: Tables, now: Moment) -> Roster {
  proved require are_settled(records, now)
  claim result.is_sound(brigade) and identical(result.records, records)

  logs = replay(records, brigade, now)
  var members = Map<Name, Member>()
  for name, log in logs {
    invariant every key, member in members {
      logs.has(key) and not _rest.has(key) and member.is_sound(brigade)
    }

    invariant every key, _ in logs {
      _rest.has(key) or follows(members.get(key), key, records, brigade, now)
    }

    proof log_follows(log, name, records, brigade, now)
    if log.is_out { continue }
    :cleared(until) = fitness.assess(log.medicals, brigade.clearance_lasts.length) else continue
    stints = Stints(log.stints)
    members[name] = Member {
      cleared_until: until,
      calendar: Calendar(log.leaves),
      sessions: Sessions(stints, brigade.practice),
      workload: Workload(stints, brigade.heat),
    }
  }

  prove every later: Moment {
    if are_settled(records, later) { all_follow(members, records, brigade, later) }
  } by {
    time_changes_nothing(members, records, brigade, now, later)
  }

  Roster { members, records: proof_only(records) }
}

// Adds a call-out, whose crew all came from this roster and were ready for it.
pub fn Roster.add(edit self, outing: Outing, brigade: Tables) {
  proved require @is_sound(brigade),
    @records.size < Size.max_items(),
    are_settled(@records, outing.start)
  proved require outing.end is some(back) and outing.start < back
  claim @is_sound(brigade) and identical(@records, old @records + [:call_out(outing)])

  proof has_ended(self, brigade, outing.start)
  end = outing.end else panic("a wear has an end")
  celsius = outing.celsius else panic("a wear has a temperature")
  for name, wore in outing.crew {
    invariant identical(@records, old @records)
    invariant every key, _ in outing.crew { _rest.has(key) or @members.has(key) }
    invariant every key, _ in old @members { @members.has(key) }
    invariant every key, member in @members {
      (old @members).get(key) is some(before)
        and member.is_sound(brigade)
        and member.adds(
          before,
          if _rest.has(key) { none } else { part_in(outing, :call_out, key, end) },
        )
    }

    stint = Stint {
      start: outing.start,
      end,
      celsius,
      wore_set: wore is not none,
      purpose: :call_out,
    }

    edit member = @members.get(name) else panic("a crew comes from the roster")
    member.sessions.add(stint)
    member.workload.add(stint, brigade.heat)
  }

  prove every now: Moment {
    if are_settled(@records + [:call_out(outing)], now) {
      all_follow(@members, @records + [:call_out(outing)], brigade, now)
    }
  } by {
    prove are_settled(@records, now)
    follow_one_more(old @members, @members, @records, outing, brigade, now)
  }

  @records = proof_only(@records + [:call_out(outing)])
}

// The rescuers who are ready from `start` up to `end`, in the order of their turns.
pub fn Roster.lasting(self, brigade: Tables, start: Moment, end: Moment) -> List<Candidate> {
  proved require @is_sound(brigade), have_begun(@records, start), start < end
  claim are_distinct(result)
  claim every person in result {
    brigade.rescuers.get(person.name) == person.roles
      and may_work_through(person.name, @records, brigade, start, end)
  }

  claim every name, _ in brigade.rescuers {
    if may_work_through(name, @records, brigade, start, end) {
      any person in result { person.name == name }
    }
  }

  proof members_decide(self, brigade, start, end)
  var people = List<Candidate>()
  for name, member in @members {
    invariant are_distinct(people)
    invariant every person in people {
      not _rest.has(person.name)
        and brigade.rescuers.get(person.name) == person.roles
        and may_work_through(person.name, @records, brigade, start, end)
    }

    invariant every key, known in @members {
      if not _rest.has(key) and known.covers(brigade, start, end) {
        any person in people { person.name == key }
      }
    }

    if member.lasts(brigade, start, end) {
      people.push(Candidate { name, roles: brigade.rescuers[name] })
    }
  }

  // The sort is stable, so the tables' order settles what's still tied.
  spec unsorted = people
  people.sort_by(person => @members[person.name].rank(person.roles, brigade.heat, start))
  proof permutation_distinct(people, unsorted, person => person.name)
  people
}

// The first end of a rest or an absence after `moment`, or `limit` if that comes sooner.
pub fn Roster.next_return(self, brigade: Tables, moment: Moment, limit: Moment) -> Moment {
  proved require @is_sound(brigade), are_settled(@records, moment), moment < limit
  claim moment < result <= limit
  claim every name, _ in brigade.rescuers { gains_nothing(name, @records, brigade, moment, result) }

  proof has_ended(self, brigade, moment)
  var next = limit
  for _, member in @members {
    invariant every key, known in @members {
      _rest.has(key) or known.waits(brigade.heat, moment, next)
    }

    if member.workload.rested_at(brigade.heat) is some(time) and moment < time < next {
      next = time
    }

    if member.calendar.next(moment) is some(away) { next = min(next, away.until) }
  }

  proof waiting_helps_nobody(self, brigade, moment, next)
  next
}

// When someone next lapses or goes away after `moment`, or `limit` if that comes sooner.
pub fn Roster.next_lapse(self, brigade: Tables, moment: Moment, limit: Moment) -> Moment {
  proved require @is_sound(brigade), have_begun(@records, moment), moment < limit
  claim moment < result <= limit
  claim every name, _ in brigade.rescuers {
    if may_work_through(name, @records, brigade, moment, moment + 1us) {
      may_work_through(name, @records, brigade, moment, result)
    }
  }

  var next = limit
  for _, member in @members {
    invariant every key, known in @members {
      _rest.has(key) or known.keeps_on(brigade, moment, next)
    }

    next = member.next_lapse(brigade, moment, next)
  }

  proof members_decide(self, brigade, moment, moment + 1us)
  proof members_decide(self, brigade, moment, next)
  next
}

fn Member.next_lapse(self, brigade: Tables, moment: Moment, limit: Moment) -> Moment {
  proved require @is_sound(brigade), moment < limit
  claim moment < result <= limit and @keeps_on(brigade, moment, result)

  var next = @sessions.next_lapse(brigade.practice, moment, limit)
  if moment < @cleared_until < next { next = @cleared_until }
  if @calendar.next(moment) is some(away) and moment < away.from < next { next = away.from }
  next
}

fn Member.lasts(self, brigade: Tables, start: Moment, end: Moment) -> Bool {
  proved require @is_sound(brigade), start < end
  claim result == @covers(brigade, start, end)

  start >= (@workload.last_end() else start)
    and start >= (@workload.rested_at(brigade.heat) else start)
    and end <= @cleared_until
    and not @calendar.overlaps(start, end)
    and @sessions.last_until(brigade.practice, end)
}

// The lowest rank goes first. The fields are compared in order.
data Rank { recent_hot_shifts: Int, last_end_micros: Int, role_count: Size }

Rank is Ordered

fn Member.rank(self, roles: [Name], heat: Heat, start: Moment) -> Rank {
  Rank {
    recent_hot_shifts: @workload.repeats_at(start, heat),
    last_end_micros: @workload.last_end()?.micros() else Int.min_value(),
    role_count: Set.of(roles).size,
  }
}
