const pair: Map<Name, Count> = Map.of_pairs([("captain", 1), ("member", 1)])

fn person(name: Name, take roles: List<Name>) -> Candidate { Candidate { name, roles } }

fn roster() -> List<Candidate> {
  [
    person("Ann", ["captain", "member"]),
    person("Bo", ["captain"]),
    person("Cy", ["captain"]),
    person("Di", ["member"]),
    person("Ed", ["captain"]),
  ]
}

fn summary(found: Muster) -> Text {
  found.ready
    .map(wearer => {
      post = wearer.post.map(post => "{post.role} {post.team}") else "reserve"
      "{wearer.rescuer} {wearer.set} {post}"
    })
    .join(", ")
}

test "a captain serves as a member if that makes another team" {
  found = muster(roster(), ["A", "B", "C", "D", "E", "F"], roles_of(pair))
  expect found.teams == 2 and found.without_set.is_empty()
  expect summary(found)
    == "Bo A captain 1, Di B member 1, Cy C captain 2, Ann D member 2, Ed E reserve"
}

test "there are only as many ready rescuers as sets" {
  found = muster(roster(), ["A", "B", "C"], roles_of(pair))
  expect found.teams == 1 and found.without_set == ["Bo", "Ed"]
  expect summary(found) == "Ann A captain 1, Di B member 1, Cy C reserve"
  expect count(roster(), 3, roles_of(pair)) == 1
}

test "each team needs its own backup, and so does each team that's underground" {
  expect pair_up(each(0, 1), 0).is_empty()
  expect pair_up(each(2, 3), 0) == [Pairing { team: 1, backup: 2 }]
  expect pair_up(2, each(1, 3)).is_empty()
  expect pair_up(5, 1) == [Pairing { team: 2, backup: 3 }, Pairing { team: 4, backup: 5 }]
}

test "someone with two roles only closes one gap" {
  expect shortage(roster()[..1], 5, pair, 1)
    == Shortage { roles: Map.of_pairs([("member", 1)]), sets: 0 }
  expect shortage(roster(), 3, pair, 2) == Shortage { roles: Map(), sets: 1 }
  expect shortage(roster(), 3, pair, 5)
    == Shortage { roles: Map.of_pairs([("captain", 1), ("member", 4)]), sets: 7 }
}
