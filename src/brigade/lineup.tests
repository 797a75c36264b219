type Role = captain | medic | navigator | member

fn candidates(roles: [List<Role>]) -> List<Candidate> {
  List.filled_by(roles.size, i => Candidate {
    name: "P{i}",
    roles: roles[i].map(role => Name(role.name)),
  })
}

test "people are moved along a chain to fill one more seat" {
  var lineup = Lineup.new(candidates([[:captain, :medic], [:medic, :member], [:member], [:member]]))
  expect lineup.fill("medic") and lineup.fill("member") and lineup.fill("captain")
  expect lineup.people.map(person => person.name) == ["P1", "P2", "P0", "P3"]
  expect not lineup.fill("medic") and lineup.fill("member")
}

// Hall's theorem: the seats can be filled unless some group of roles has more seats than people.
fn can_fill(people: [List<Role>], seats: [Role]) -> Bool {
  for group in 0..16 {
    roles = Role.all.filter(role => ((group >> Int(role)) & 1) == 1)
    able = people.count(person => person.any(role => roles.has(role)))
    if seats.count(seat => roles.has(seat)) > able { return false }
  }

  true
}

test "a seat is filled whenever any arrangement could fill it" (
  pairs: List<(Role, Role)>,
  wanted: List<Role>,
) {
  people: List<List<Role>> = pairs.map(((first, second)) => [first, second])
  var lineup = Lineup.new(candidates(people)), seats = List<Role>()
  for role in wanted {
    is_possible = can_fill(people, seats + [role])
    expect lineup.fill(Name(role.name)) == is_possible
    if is_possible { seats.push(role) }
  }
}

test "someone is passed over if a later seat can't do without them" {
  people = candidates([[:captain, :medic], [:medic, :member], [:captain], [:captain]])
  expect in_turn(people, ["captain", "medic"]).map(person => person.name) == ["P0", "P1"]
  expect in_turn(people, ["captain", "medic", "member"]).map(person => person.name)
    == ["P2", "P0", "P1"]
}

test "each seat goes to the first who leaves the later ones fillable" (
  pairs: List<(Role, Role)>,
  wanted: List<Role>,
) {
  people: List<List<Role>> = pairs.map(((first, second)) => [first, second])
  var seats = List<Role>()
  for role in wanted {
    if can_fill(people, seats + [role]) { seats.push(role) }
  }

  // Whoever has been chosen is left with no roles.
  var left = copy people, chosen = List<Text>()
  for seat, role in seats {
    for who in 0..left.size {
      var others = copy left
      others[who].clear()
      if not (left[who].has(role) and can_fill(others, seats[seat + 1..])) { continue }
      chosen.push("P{who}")
      left = others
      break
    }
  }

  crew = in_turn(candidates(people), seats.map(role => Name(role.name)))
  expect crew.map(person => Text(person.name)) == chosen
}
