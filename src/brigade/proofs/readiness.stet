// Why teams that are formed from the standings and statuses are those that the history allows.
part of readiness

// These are just the people whose standings are ready, each with their own roles.
spec fn are_ready_at(
  people: [Candidate],
  standings: Map<Name, Standing>,
  brigade: Tables,
  moment: Moment,
) -> Bool {
  (every person in people {
    standings.get(person.name) is some(standing)
      and standing.is_ready(moment)
      and brigade.rescuers.get(person.name) == person.roles
  })
    and every name, standing in standings {
      if standing.is_ready(moment) {
        any person in people { person.name == name }
      }
    }
}

// The history allows just these people, and this many sets.
spec fn are_all_there_is(
  people: [Candidate],
  free_sets: Int,
  brigade: Tables,
  records: [Record],
  now: Moment,
  moment: Moment,
) -> Bool {
  opaque
  able = able_people(brigade, records, now, moment)
  free_sets == usable_sets(brigade, records, now, moment)
    and (every person in people { able.has(person) })
    and every person in able { people.has(person) }
}

proof fn as_the_history_says(
  people: [Candidate],
  standings: Map<Name, Standing>,
  statuses: Map<Name, sets.Status>,
  brigade: Tables,
  records: [Record],
  now: Moment,
  moment: Moment,
) {
  require are_ready_at(people, standings, brigade, moment), brigade.sets.all_distinct(set => set)
  require every name, _ in brigade.rescuers { standings.has(name) }
  require every name, standing in standings {
    standing.is_ready(moment) == rescuers.may_work(name, records, brigade, now, moment)
  }

  require every set in brigade.sets { statuses.has(set) }
  require every set, status in statuses {
    brigade.sets.has(set)
      and status.is_available(moment)
        == sets.may_be_issued(set, records, brigade.upkeep, now, moment)
  }

  claim are_all_there_is(
    people,
    statuses.count((_, status) => status.is_available(moment)),
    brigade,
    records,
    now,
    moment,
  )

  free =
    statuses.entry_list().filter(entry => entry.value.is_available(moment)).map(entry => entry.key)
  usable = brigade.sets.filter(set => sets.may_be_issued(set, records, brigade.upkeep, now, moment))
  prove every set in free { usable.has(set) }
  prove every set in usable { free.has(set) }
  pigeonhole(free, set => set, usable)
  pigeonhole(usable, set => set, free)
  able = able_people(brigade, records, now, moment)
  prove every person in people { able.has(person) }
}

proof fn counts_the_same(
  people: [Candidate],
  free_sets: Int,
  brigade: Tables,
  records: [Record],
  now: Moment,
  moment: Moment,
  roles: Roles,
  count: Int,
) {
  require are_all_there_is(people, free_sets, brigade, records, now, moment)
  claim can_field(brigade, records, now, moment, roles, count)
    == teams.can_form(people, free_sets, roles, count)
}

proof fn follows_the_history(
  strength: Strength,
  brigade: Tables,
  records: [Record],
  now: Moment,
  moment: Moment,
  most: Int,
) {
  require are_all_there_is(
    strength.ready_at(moment),
    strength.sets_at(moment),
    brigade,
    records,
    now,
    moment,
  )
  require strength.is_most(moment, most)
  claim every count: Size {
    if count > 0 {
      can_field(brigade, records, now, moment, strength.roles, strength.underground + 2 * count)
        == (count <= most)
    }
  } by {
    people = strength.ready_at(moment)
    free_sets = strength.sets_at(moment)
    needed = strength.underground + 2 * count
    counts_the_same(people, free_sets, brigade, records, now, moment, strength.roles, needed)
  }
}
