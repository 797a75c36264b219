// Follows the rescuers and sets through a rota, and draws each wear from those that are ready.
part of relief

// The rescuers and sets, as they'll stand once the wears so far have been worked.
type Pool { roster: Roster, stock: Stock, worked: List<Record> }

fn Pool.new(
  take worked: List<Record>,
  start: Moment,
  brigade: Tables,
  report: Report,
  incident: Incident,
) -> Pool {
  proved require are_settled(worked, start)
  claim result.is_sound(brigade) and identical(result.worked, old worked)
  claim identical(result.stock.services, incident.services(report.sets, old worked, report.at))

  var stock = Stock(brigade.sets, worked, start)
  stock.suppose(incident.services_of_used(report.sets, report.at))
  stock.suppose(worked.flat_map(record => incident.services_after(record, report.at)))
  Pool { roster: Roster(worked, brigade, start), stock, worked }
}

fn Pool.offer(self, brigade: Tables, from: Moment, until: Moment) -> Offer {
  proved require @is_sound(brigade), have_begun(@worked, from), from < until
  claim result.from == from and result.until == until and are_distinct(result.people)
  claim result.is_exact(brigade, @worked, @stock.services)

  Offer {
    from,
    until,
    people: @roster.lasting(brigade, from, until),
    issues: @stock.lasting(brigade.upkeep, from, until),
  }
}

fn Pool.work(edit self, wear: Wear, brigade: Tables, incident: Incident, now: Moment) {
  proved require @is_sound(brigade), are_settled(@worked, wear.from)
  proved require wear.from < wear.until, wear.until == wear.from + incident.wear
  claim @is_sound(brigade) and are_settled(@worked, wear.until)
  claim as_recorded(:wear(wear), incident) is some(record)
    and identical(@worked, old @worked + [record])
    and identical(@stock.services, old @stock.services + incident.services_after_spec(record, now))

  claim every roles: Roles {
    if all_calls_end(old @worked)
        and wear.is_workable(brigade, roles, old @worked, old @stock.services)
        and is_always_backed(brigade, roles, old @worked, old @stock.services, now) {
      is_always_backed(brigade, roles, @worked, @stock.services, now)
    }
  } by {
    if @worked.last() is some(:call_out(added)) {
      more = incident.services_after_spec(:call_out(added), now)
      wear_is_backed(wear, added, brigade, roles, old @worked, old @stock.services, more, now)
    }
  }

  outing = incident.call_out(wear.from, wear.sets_worn())
  @worked.push(:call_out(outing))
  @roster.add(outing, brigade)
  @stock.add(:call_out(outing), wear.until)
  @stock.suppose(incident.services_after(:call_out(outing), now))
}

// The crew and their sets, as the history would give them. Standing by isn't work.
fn Wear.sets_worn(self) -> Map<Name, Name?> {
  claim result.size <= @crew.size and every name, wore in result {
    any place in @crew { place.rescuer == name and wore == place.set }
  }

  claim if @crew.all_distinct(place => place.rescuer) {
    every place in @crew {
      result.get(place.rescuer) is some(wore) and wore == place.set
    }
  }

  Map.of(@crew, place => (place.rescuer, some(place.set)))
}

// The first moment from `from` on when a wear can start, or `limit` if that comes sooner. Waiting
// only helps when a rest or an absence ends, or a set is serviced.
fn Pool.next_start(
  self,
  brigade: Tables,
  roles: Roles,
  length: Duration,
  from: Moment,
  limit: Moment,
) -> Moment {
  proved require @is_sound(brigade), are_settled(@worked, from), from < limit, length > 0s
  claim from <= result <= limit
  claim result > from or @offer(brigade, from, from + length).is_enough(roles)
  claim none_can_start(from, result, length, brigade, roles, @worked, @stock.services)

  var moment = from
  while moment < limit {
    // No moment that's been skipped would have done.
    invariant none_can_start(from, moment, length, brigade, roles, @worked, @stock.services)

    offer = @offer(brigade, moment, moment + length)
    if offer.is_enough(roles) { break }
    next = min(@roster.next_return(brigade, moment, limit), @stock.next_service(moment, limit))
    proof gap_goes_on(offer, next, length, brigade, roles, @worked, @stock.services)
    moment = next
  }

  moment
}

// The rescuers and sets that stay ready from `from` up to `until`, in the order that they're called
// on.
type Offer { from: Moment, until: Moment, people: List<Candidate>, issues: List<Issue> }

// Whether there's both a crew and a backup.
fn Offer.is_enough(self, roles: Roles) -> Bool {
  proved require are_distinct(@people)
  claim result == teams.can_form(@people, @issues.size, roles, 2)

  teams.count(@people, @issues.size, roles) >= 2
}

fn Offer.to_wear(self, roles: Roles) -> Wear {
  claim result.from == @from and result.until == @until
  claim result.is_drawn_from(self, roles)
  proved require are_distinct(@people)

  seats = roles + roles
  chosen = lineup.in_turn(@people, seats)
  places = List.filled_by(seats.size, at => Place {
    rescuer: chosen[at].name,
    role: seats[at],
    set: @issues[at].set,
    once_serviced: @issues[at].once_serviced,
  })

  Wear { from: @from, until: @until, crew: places[..roles.size], backup: places[roles.size..] }
}
