// Why a wear that's drawn from an offer can be worked, and why none can if the offer is too small.
part of relief

spec fn Pool.is_sound(self, brigade: Tables) -> Bool {
  @roster.is_sound(brigade)
    and identical(@roster.records, @worked)
    and @stock.is_sound()
    and identical(@stock.records, @worked)
    and identical(@stock.names, brigade.sets)
}

// The offer has all the rescuers and sets that the history allows, once each, and no others.
spec fn Offer.is_exact(self, brigade: Tables, worked: [Record], services: [Service]) -> Bool {
  opaque
  (every person in @people {
    brigade.rescuers.get(person.name) == person.roles
      and rescuers.may_work_through(person.name, worked, brigade, @from, @until)
  })
    and (every name, _ in brigade.rescuers {
      if rescuers.may_work_through(name, worked, brigade, @from, @until) {
        any person in @people { person.name == name }
      }
    })
    and @issues.all_distinct(issue => issue.set)
    and (every issue in @issues {
      brigade.sets.has(issue.set)
        and sets.may_be_issued_through(issue.set, worked, services, brigade.upkeep, @from, @until)
        and issue.once_serviced
          != sets.may_be_issued_through(issue.set, worked, [], brigade.upkeep, @from, @until)
    })
    and every set in brigade.sets {
      if sets.may_be_issued_through(set, worked, services, brigade.upkeep, @from, @until) {
        any issue in @issues { issue.set == set }
      }
    }
}

spec fn Wear.is_drawn_from(self, offer: Offer, roles: Roles) -> Bool {
  places = @crew + @backup
  @crew.size == roles.size
    and @backup.size == roles.size
    and places.size <= offer.issues.size
    and places.all_distinct(place => place.rescuer)
    and every i, place in places {
      place.role == (roles + roles)[i]
        and place.set == offer.issues[i].set
        and place.once_serviced == offer.issues[i].once_serviced
        and any person in offer.people {
          person.name == place.rescuer and person.roles.has(place.role)
        }
    }
}

proof fn drawn_is_right(
  wear: Wear,
  offer: Offer,
  brigade: Tables,
  roles: Roles,
  worked: [Record],
  services: [Service],
) {
  require offer.is_exact(brigade, worked, services), wear.is_drawn_from(offer, roles)
  require wear.from == offer.from, wear.until == offer.until
  claim wear.is_workable(brigade, roles, worked, services) and wear.marks_its_sets(brigade, worked)
}

// The history as it would be recorded has every leave in it, whatever its date.
proof fn leave_is_kept(
  wear: Wear,
  brigade: Tables,
  roles: Roles,
  records: [Record],
  now: Moment,
  incident: Incident,
  periods: [Period],
  services: [Service],
) {
  require wear.is_workable(brigade, roles, as_worked(records, now, incident, periods), services)
  claim wear.respects_leave(records)

  worked = as_worked(records, now, incident, periods)
  prove every place in wear.crew + wear.backup {
    rescuers.may_work_through(place.rescuer, worked, brigade, wear.from, wear.until)
  }
}

// Whoever could fill a wear would make two teams from an offer that has them and their sets.
proof fn makes_two_teams(
  wear: Wear,
  offer: Offer,
  brigade: Tables,
  roles: Roles,
  worked: [Record],
  services: [Service],
) {
  require wear.is_workable(brigade, roles, worked, services)
  require every person in offer.people { brigade.rescuers.get(person.name) == person.roles }
  require every place in wear.crew + wear.backup {
    (any person in offer.people { person.name == place.rescuer })
      and any issue in offer.issues { issue.set == place.set }
  }

  claim teams.can_form(offer.people, offer.issues.size, roles, 2)

  places = wear.crew + wear.backup
  pigeonhole(places, place => place.set, offer.issues.map(issue => issue.set))
  crew = places.map(place => Candidate {
    name: place.rescuer,
    roles: brigade.rescuers.get(place.rescuer) else [],
  })

  prove lineup.is_drawn_from(crew, offer.people)
  prove every i in 0..2 * roles.size { (roles + roles)[i] == roles[i % roles.size] } by {
    cases i < roles.size
  }

  prove teams.staffs(crew, roles, 2 * roles.size)
}

proof fn gap_goes_on(
  offer: Offer,
  until: Moment,
  length: Duration,
  brigade: Tables,
  roles: Roles,
  worked: [Record],
  services: [Service],
) {
  require offer.is_exact(brigade, worked, services), are_settled(worked, offer.from)
  require length > 0s, offer.until == offer.from + length
  require not teams.can_form(offer.people, offer.issues.size, roles, 2)
  require every service in services { not (offer.from < service.at < until) }
  require every name, _ in brigade.rescuers {
    rescuers.gains_nothing(name, worked, brigade, offer.from, until)
  }

  claim none_can_start(offer.from, until, length, brigade, roles, worked, services)

  prove every wear: Wear {
    if offer.from <= wear.from < until and wear.until == wear.from + length {
      not wear.is_workable(brigade, roles, worked, services)
    }
  } by {
    if wear.is_workable(brigade, roles, worked, services) {
      prove every place in wear.crew + wear.backup {
        rescuers.may_work_through(place.rescuer, worked, brigade, offer.from, offer.until)
      }

      prove every place in wear.crew + wear.backup {
        sets.may_be_issued_through(
          place.set, worked, services, brigade.upkeep, offer.from, offer.until,
        )
      } by {
        sets.waiting_helps_no_set(
          place.set, worked, services, brigade.upkeep, offer.from, wear.from, wear.until,
        )
      }

      makes_two_teams(wear, offer, brigade, roles, worked, services)
    }
  }
}
