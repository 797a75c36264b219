// Follows the rescuers through a rota, and says whose turn it is.
part of rescuers

// Anyone who is still out, or has no clearance, is left off, since no wear can change that.
pub type Roster { members: Map<Name, Member> }

// Just enough of a rescuer's history that adding a wear takes no longer for a long one.
type Member { cleared_until: Moment, sessions: Sessions, workload: Workload }

// The records have to have passed `history.check`.
pub fn Roster.new(records: [Record], brigade: Tables, now: Moment) -> Roster {
  var members = Map<Name, Member>()
  for name, log in replay(records, brigade, now) {
    if log.is_out { continue }
    :cleared(until) = fitness.assess(log.medicals, brigade.clearance_lasts.length) else continue
    worked = Stints(log.stints)
    members[name] = Member {
      cleared_until: until,
      sessions: Sessions(worked, brigade.practice),
      workload: Workload(worked, brigade.heat),
    }
  }

  Roster { members }
}

// Adds a call-out, whose crew all came from this roster and were ready for it.
pub fn Roster.add(edit self, outing: Outing, brigade: Tables) {
  end = outing.end else panic("a wear has an end")
  celsius = outing.celsius else panic("a wear has a temperature")
  for name, wore in outing.crew {
    stint = Stint {
      start: outing.start,
      end,
      celsius,
      wore_set: wore is not none,
      purpose: :call_out,
    }

    edit member = @members.get(name) else panic("a crew comes from the roster")
    member.sessions.add(stint)
    member.workload.add(stint, brigade.heat)
  }
}

// The rescuers who are ready from `start` up to `end`, in the order of their turns.
pub fn Roster.lasting(self, brigade: Tables, start: Moment, end: Moment) -> List<Candidate> {
  var people = List<Candidate>()
  for name, member in @members {
    if member.lasts(brigade, start, end) {
      people.push(Candidate { name, roles: brigade.rescuers[name] })
    }
  }

  // The sort is stable, so the tables' order settles what's still tied.
  people.sort_by(person => @members[person.name].rank(person.roles, brigade.heat, start))
  people
}

// The first end of a rest after `moment`, or `limit` if that comes sooner.
pub fn Roster.next_rested(self, heat: Heat, moment: Moment, limit: Moment) -> Moment {
  var next = limit
  for _, member in @members {
    if member.workload.rested_at(heat) is some(time) and moment < time < next { next = time }
  }

  next
}

fn Member.lasts(self, brigade: Tables, start: Moment, end: Moment) -> Bool {
  start >= (@workload.rested_at(brigade.heat) else start)
    and end <= @cleared_until
    and @sessions.last_until(brigade.practice, end)
}

// The lowest rank goes first. The fields are compared in order.
data Rank { recent_hot_shifts: Int, last_end_micros: Int, role_count: Size }

Rank is Ordered

fn Member.rank(self, roles: [Name], heat: Heat, start: Moment) -> Rank {
  Rank {
    recent_hot_shifts: @workload.repeats_at(start, heat),
    last_end_micros: @workload.last_end()?.micros() else Int.min_value(),
    role_count: Set.of(roles).size,
  }
}
