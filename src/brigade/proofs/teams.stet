// Why filling one place after another, until one can't be filled, forms the most teams.
part of teams

proof fn forms_the_most(people: [Candidate], sets: Int, roles: Roles, seated: Lineup, n: Int) {
  require is_drawn_from(seated.people, people), every person in people { seated.people.has(person) }
  require seated.seats.size <= sets, every i, role in seated.seats { role == roles[i % roles.size] }
  require seated.seats.size == sets
    or lineup.cant_fill(seated.people, seated.seats + [roles[seated.seats.size % roles.size]])
  claim can_form(people, sets, roles, n) == (n <= seated.seats.size / roles.size)
}
