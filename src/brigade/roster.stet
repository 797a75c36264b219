// Follows the rescuers through a rota, and says whose turn it is.
part of rescuers

pub type Roster { logs: Map<Name, Log>, members: Map<Name, Member> }

// What's worked out from a rescuer's log. It only changes when they've been out.
type Member {
  standing: Standing,
  hot_ends: List<Moment>,  // When each hot shift ended, from the earliest to the latest.
  last_end: Moment?,
  role_count: Size,
}

// The records have to have passed `history.check`.
pub fn Roster.new(records: [Record], brigade: Tables, now: Moment) -> Roster {
  logs = replay(records, brigade, now)
  var members = Map<Name, Member>()
  for name, log in logs { members[name] = Member(name, log, brigade, now) }
  Roster { logs, members }
}

// Adds a call-out that ends at `now`, and began after its crew's earlier outings ended.
pub fn Roster.add(edit self, record: Record, brigade: Tables, now: Moment) {
  :call_out(outing) = record else panic("a wear is a call-out")
  note(edit @logs, record, now)
  for name, _ in outing.crew { @members[name] = Member(name, @logs[name], brigade, now) }
}

// The rescuers who are ready from `start` up to `end`, in the order of their turns.
pub fn Roster.lasting(self, brigade: Tables, start: Moment, end: Moment) -> List<Candidate> {
  var queue = List<(Rank, Name)>()
  for name, member in @members {
    if member.standing.from <= start and end <= member.standing.until {
      queue.push((member.rank(brigade.heat.repeat_within.length, start), name))
    }
  }

  // The sort is stable, so the tables' order settles what's still tied.
  queue.sort_by(((rank, _)) => rank)
  queue.map(((_, name)) => Candidate { name, roles: brigade.rescuers[name] })
}

// The first end of a rest after `moment`, or `limit` if that comes sooner.
pub fn Roster.next_rested(self, moment: Moment, limit: Moment) -> Moment {
  var next = limit
  for _, member in @members {
    if moment < member.standing.from < next { next = member.standing.from }
  }

  next
}

fn Member.new(name: Name, log: Log, brigade: Tables, now: Moment) -> Member {
  worked = Stints(log.stints)
  joined = shifts.from_stints(worked, brigade.heat.join_within.length)
  Member {
    standing: standing(worked, joined, log.medicals, log.is_out, brigade, now),
    hot_ends: joined.filter(shift => rest.is_hot(shift, brigade.heat)).map(shift => shift.end),
    last_end: worked.last()?.end,
    role_count: Set.of(brigade.rescuers[name]).size,
  }
}

// The lowest rank goes first. The fields are compared in order.
data Rank { recent_hot_shifts: Int, last_end_micros: Int, role_count: Size }

Rank is Ordered

fn Member.rank(self, repeat_within: Duration, start: Moment) -> Rank {
  too_old = @hot_ends.partition_point(end => start - end > repeat_within)
  Rank {
    recent_hot_shifts: @hot_ends.size - too_old,
    last_end_micros: @last_end?.micros() else Int.min_value(),
    role_count: @role_count,
  }
}
