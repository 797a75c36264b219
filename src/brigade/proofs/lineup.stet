// Why a search that finds no chain shows that no arrangement at all could fill the seat.
part of lineup

spec fn is_vacant(role: Name, vacancies: [Vacancy]) -> Bool {
  any vacancy in vacancies { vacancy.role == role }
}

// Everyone who could take this role already has a seat, in one of the vacancies' roles.
spec fn all_sit_in(people: [Candidate], seats: [Name], role: Name, vacancies: [Vacancy]) -> Bool {
  every i, person in people {
    if person.roles.has(role) { i < seats.size and is_vacant(seats[i], vacancies) }
  }
}

// The roles that the search reached have as many people as seats, so one more seat is one too many.
proof fn one_too_few(
  people: [Candidate],
  seats: [Name],
  role: Name,
  vacancies: [Vacancy],
  crew: [Candidate],
) {
  require seats.size <= people.size, is_vacant(role, vacancies)
  require every vacancy in vacancies { all_sit_in(people, seats, vacancy.role, vacancies) }
  claim not (is_drawn_from(crew, people) and fills(crew, seats + [role]))

  if is_drawn_from(crew, people) and fills(crew, seats + [role]) {
    taken = range_list(0, seats.size).filter(i => is_vacant(seats[i], vacancies))
    wanted = taken + [seats.size]
    prove every i in taken { 0 <= i < seats.size and is_vacant(seats[i], vacancies) }
    prove every i in 0..seats.size {
      if is_vacant(seats[i], vacancies) { taken.has(i) }
    }

    prove taken.all_distinct(i => i)

    // Each seat that's wanted in those roles would need someone from a seat that's taken.
    pigeonhole(wanted, i => place_of(people, crew, i), taken)
  }
}

// Where the crew's member at this index is among the people.
spec fn place_of(people: [Candidate], crew: [Candidate], at: Int) -> Int {
  claim if 0 <= at < crew.size and people.has(crew[at]) {
    0 <= result < people.size and people[result] == crew[at]
  }

  member = crew.get(at) else return -1
  people.find_where(person => person == member) else -1
}
