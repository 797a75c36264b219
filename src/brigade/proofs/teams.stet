// Why filling one place after another, until one can't be filled, forms the most teams.
part of teams

proof fn forms_the_most(people: [Candidate], sets: Int, roles: Places, seated: Lineup, n: Int) {
  require is_drawn_from(seated.people, people), every person in people { seated.people.has(person) }
  require seated.seats.size <= sets, every i, role in seated.seats { role == roles[i % roles.size] }
  require seated.seats.size == sets
    or lineup.cant_fill(seated.people, seated.seats + [roles[seated.seats.size % roles.size]])
  claim can_form(people, sets, roles, n) == (n <= seated.seats.size / roles.size)

  filled = seated.seats.size
  prove (n <= filled / roles.size) == (n * roles.size <= filled)
  if n * roles.size <= filled {
    prove staffs(seated.people, roles, n * roles.size)
  } else if filled < sets {
    prove every crew: List<Candidate> {
      not (is_drawn_from(crew, people) and staffs(crew, roles, n * roles.size))
    } by {
      prove if is_drawn_from(crew, people) { is_drawn_from(crew, seated.people) }
      prove if staffs(crew, roles, n * roles.size) {
        lineup.fills(crew, seated.seats + [roles[filled % roles.size]])
      }
    }
  }
}

pub proof fn fewer_are_easier(
  people: [Candidate],
  sets: Int,
  roles: Places,
  fewer: Int,
  more: Int,
) {
  claim if fewer <= more and can_form(people, sets, roles, more) {
    can_form(people, sets, roles, fewer)
  }

  prove if fewer <= more { fewer * roles.size <= more * roles.size }
}

pub proof fn more_people_do_no_harm(
  some_people: [Candidate],
  all_people: [Candidate],
  sets: Int,
  roles: Places,
  teams: Int,
) {
  require every person in some_people { all_people.has(person) }
  claim if can_form(some_people, sets, roles, teams) { can_form(all_people, sets, roles, teams) }

  prove every crew: List<Candidate> {
    if is_drawn_from(crew, some_people) { is_drawn_from(crew, all_people) }
  }
}
