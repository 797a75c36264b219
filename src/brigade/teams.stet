// Forms teams from the rescuers and sets that are ready, and pairs each with a backup.
part proofs/teams

import ./lineup { Candidate, Lineup, are_distinct, is_drawn_from }
import ./tables { Count, Name }

// The role of each place in one team, so a role is listed once for each of its places.
pub type Roles = List<Name> where it.size > 0

pub fn roles_of(team: Map<Name, Count>) -> Roles {
  claim every role, count in team { result.count(each => each == role) == count }
  claim every role in result { team.has(role) }
  claim result.size == team.values().sum()

  var roles = List<Name>()
  for role, count in team { roles.grow_by(count, role) }
  Roles(roles)
}

// Teams are numbered from 1.
pub data Post { team: Int, role: Name }

// A rescuer who is ready and has a set. One with no post is a reserve.
pub data Wearer { rescuer: Name, set: Name, post: Post? }

pub data Muster {
  teams: Size,
  ready: List<Wearer>,      // Team 1 comes first, and the reserves come last.
  without_set: List<Name>,  // Those who would be ready, but for whom no set is left.
}

pub spec fn Muster.lists(self, name: Name) -> Bool {
  @without_set.has(name) or any wearer in @ready { wearer.rescuer == name }
}

pub spec fn counts_nothing_twice(ready: [Wearer]) -> Bool {
  every i in 0..ready.size {
    every j in 0..i {
      ready[i].rescuer != ready[j].rescuer and ready[i].set != ready[j].set
    }
  }
}

// Whoever lacks a set is listed once, and isn't also among the ready.
pub spec fn Muster.keeps_lists_apart(self) -> Bool {
  every i, name in @without_set {
    (every j in 0..i { @without_set[j] != name })
      and every wearer in @ready { wearer.rescuer != name }
  }
}

// Every place in every team has a wearer of its own, and nobody else has a post.
pub spec fn are_complete(found: Muster, roles: Roles) -> Bool {
  found.teams * roles.size <= found.ready.size and every i, wearer in found.ready {
    if i < found.teams * roles.size {
      wearer.post is some(post)
        and post.team == i / roles.size + 1
        and post.role == roles[i % roles.size]
    } else {
      wearer.post is none
    }
  }
}

// The crew's first members are qualified for this many places, taking one team after another.
pub spec fn staffs(crew: [Candidate], roles: Roles, place_count: Int) -> Bool {
  place_count <= crew.size
    and every i in 0..place_count { crew[i].roles.has(roles[i % roles.size]) }
}

// Some arrangement of these people makes this many complete teams, with a set for each member.
pub spec fn can_form(people: [Candidate], sets: Int, roles: Roles, teams: Int) -> Bool {
  opaque
  teams * roles.size <= sets and any crew: List<Candidate> {
    is_drawn_from(crew, people) and staffs(crew, roles, teams * roles.size)
  }
}

// There can be this many deployable teams, and no more. Each takes a backup, as does each team
// that's underground.
pub spec fn is_most_deployable(
  people: [Candidate],
  sets: Int,
  roles: Roles,
  underground: Int,
  count: Int,
) -> Bool {
  count >= 0
    and (count == 0 or can_form(people, sets, roles, underground + 2 * count))
    and not can_form(people, sets, roles, underground + 2 * (count + 1))
}

// Forms as many complete teams as it can, and issues the sets to their members first.
pub fn muster(people: [Candidate], sets: [Name], roles: Roles) -> Muster {
  proved require are_distinct(people)
  proved require every i in 0..sets.size {
    every j in 0..i { sets[i] != sets[j] }
  }

  claim counts_nothing_twice(result.ready) and result.keeps_lists_apart()
  claim are_complete(result, roles)
  claim every n: Int { can_form(people, sets.size, roles, n) == (n <= result.teams) }

  // Only the given people and sets are used, and only in roles that they're qualified for.
  claim every wearer in result.ready {
    sets.has(wearer.set) and any person in people {
      person.name == wearer.rescuer
        and (if wearer.post is some(post) { person.roles.has(post.role) } else { true })
    }
  }

  // Everyone is listed, and nobody else. Only a lack of sets leaves anyone without one.
  claim every name: Name {
    result.lists(name) == any person in people { person.name == name }
  }

  claim result.without_set.is_empty() or result.ready.size == sets.size

  seated = seat(copy people, sets.size, roles)
  teams = seated.seats.size / roles.size
  ready = List.filled_by(min(people.size, sets.size), i => Wearer {
    rescuer: seated.people[i].name,
    set: sets[i],
    post: if i < teams * roles.size {
      Post { team: i / roles.size + 1, role: seated.seats[i] }
    } else {
      none
    },
  })

  without_set = seated.people[ready.size..].map(person => person.name)
  Muster { teams, ready, without_set }
}

// How many teams `muster` would form with this many sets.
pub fn count(take people: List<Candidate>, sets: Size, roles: Roles) -> Size {
  proved require are_distinct(people)
  claim every n: Int { can_form(old people, sets, roles, n) == (n <= result) }

  seat(people, sets, roles).seats.size / roles.size
}

// Fills one team after another, until a place can't be filled or the sets run out.
fn seat(take people: List<Candidate>, sets: Size, roles: Roles) -> Lineup {
  proved require are_distinct(people)
  claim result.seats.size <= sets and result.people.size == (old people).size
  claim every i, role in result.seats { role == roles[i % roles.size] }
  claim every person in result.people { (old people).has(person) }
  claim every person in old people { result.people.has(person) }
  claim are_distinct(result.people)
  claim every n: Int {
    can_form(old people, sets, roles, n) == (n <= result.seats.size / roles.size)
  }

  var seated = Lineup.new(people)
  while seated.seats.size < sets {
    if not seated.fill(roles[seated.seats.size % roles.size]) { break }
  }

  prove every n: Int {
    can_form(old people, sets, roles, n) == (n <= seated.seats.size / roles.size)
  } by {
    forms_the_most(old people, sets, roles, seated, n)
  }

  seated
}

pub data Pairing { team: Int, backup: Int }

// A team and its backup are two of the teams that are free, and neither has another duty.
pub spec fn are_paired(pairs: [Pairing], teams: Int, underground: Int) -> Bool {
  every i, pair in pairs {
    underground < pair.team <= teams
      and underground < pair.backup <= teams
      and pair.team != pair.backup
      and every other in pairs[..i] {
        other.team != pair.team
          and other.team != pair.backup
          and other.backup != pair.team
          and other.backup != pair.backup
      }
  }
}

// The first `underground` teams stand by for the teams that are already underground.
pub fn pair_up(teams: Size, underground: Size) -> List<Pairing> {
  claim are_paired(result, teams, underground)

  // No two free teams are left unpaired.
  claim teams - underground - 2 * result.size < 2

  List.filled_by(max(teams - underground, 0) / 2, i => Pairing {
    team: underground + 2 * i + 1,
    backup: underground + 2 * i + 2,
  })
}

// The fewest further rescuers, by role, and further sets that would be enough.
pub data Shortage { roles: Map<Name, Int>, sets: Int }

// Someone with several roles goes to the earliest in the table, so the gap shows in a later one.
pub fn shortage(people: [Candidate], sets: Size, team: Map<Name, Count>, teams: Size) -> Shortage {
  claim result.sets == max(team.values().sum() * teams - sets, 0)

  var seated = Lineup.new(copy people), roles = Map<Name, Int>()
  for role, count in team {
    var missing = count * teams
    while missing > 0 and seated.fill(role) { missing -= 1 }
    if missing > 0 { roles[role] = missing }
  }

  place_count = roles_of(team).size * teams
  Shortage { roles, sets: max(place_count - sets, 0) }
}
