// Seats people in roles, one seat at a time. Someone with several roles is moved to another seat if
// that's what it takes to fill one more, so the order of the roster never costs a team.
part proofs/lineup

import ./tables { Name }

pub data Candidate { name: Name, roles: List<Name> }

pub spec fn are_distinct(people: [Candidate]) -> Bool {
  every i in 0..people.size {
    every j in 0..i { people[i].name != people[j].name }
  }
}

// Some of these people, in any order, and none of them twice.
pub spec fn is_drawn_from(crew: [Candidate], people: [Candidate]) -> Bool {
  are_distinct(crew) and every person in crew { people.has(person) }
}

// The crew's first members are qualified for these seats, in order.
pub spec fn fills(crew: [Candidate], seats: [Name]) -> Bool {
  seats.size <= crew.size and every i, role in seats { crew[i].roles.has(role) }
}

// No arrangement of these people fills all these seats.
pub spec fn cant_fill(people: [Candidate], seats: [Name]) -> Bool {
  every crew: List<Candidate> { not (is_drawn_from(crew, people) and fills(crew, seats)) }
}

// The person at each index has the seat at that index, and those past the last seat have none.
// People only ever swap places, so nobody can end up with two seats.
pub type Lineup { pub readonly people: List<Candidate>, pub readonly seats: List<Name> }
  claim @seats.size <= @people.size
  claim every i, role in @seats { @people[i].roles.has(role) }

pub fn Lineup.new(take people: List<Candidate>) -> Lineup { Lineup { people, seats: [] } }

// Adds a seat for this role, or returns false if no arrangement of the people could fill it too.
pub fn Lineup.fill(edit self, role: Name) -> Bool {
  claim @seats == if result { old @seats + [role] } else { old @seats }
  claim @people.size == (old @people).size
  claim every person in @people { (old @people).has(person) }
  claim every person in old @people { @people.has(person) }
  claim if are_distinct(old @people) { are_distinct(@people) }
  claim result or cant_fill(@people, @seats + [role])

  chain = @find_chain(role) else return false
  next = @seats.size
  if chain.newcomer < next { panic("a newcomer has no seat yet") }
  @people.swap(next, chain.newcomer)
  for seat in chain.seats {
    if not @people[next].roles.has(@seats[seat]) { panic("a chain only makes qualified moves") }
    @people.swap(next, seat)
  }

  if not @people[next].roles.has(role) { panic("a chain ends with someone qualified") }
  @seats.push(role)
  true
}

// The newcomer takes the first seat, whose holder takes the second, and so on. Whoever is left over
// takes the new seat.
type Chain { newcomer: Size, seats: List<Size> }

// A role in which someone is needed, and the seats that change hands once they're found.
type Vacancy { role: Name, seats: List<Size> }

// This is a breadth-first search for an augmenting path. Seats with the same role are alike, so it
// visits each role once.
fn Lineup.find_chain(self, role: Name) -> Chain? {
  claim if result is none { cant_fill(@people, @seats + [role]) }

  var vacancies: List<Vacancy> = [Vacancy { role, seats: [] }], at = 0
  while at < vacancies.size {
    // Everyone who could fill a role that's been visited already sits in one that's been reached.
    invariant every done in 0..at { all_sit_in(@people, @seats, vacancies[done].role, vacancies) }

    vacancy = copy vacancies[at]
    if @people[@seats.size..].find_where(person => person.roles.has(vacancy.role)) is some(found) {
      return Chain { newcomer: @seats.size + found, seats: vacancy.seats }
    }

    for seat, held in @seats {
      invariant every i in 0..seat {
        if @people[i].roles.has(vacancy.role) { is_vacant(@seats[i], vacancies) }
      }

      if vacancies.any(known => known.role == held) { continue }
      if @people[seat].roles.has(vacancy.role) {
        vacancies.push(Vacancy { role: held, seats: [seat] + vacancy.seats })
      }
    }

    at += 1
  }

  prove every crew: List<Candidate> {
    not (is_drawn_from(crew, @people) and fills(crew, @seats + [role]))
  } by {
    one_too_few(@people, @seats, role, vacancies, crew)
  }

  none
}

// Gives each seat, in order, to the first qualified person who leaves all the later seats fillable.
// There has to be some way to fill them all.
pub fn in_turn(people: [Candidate], seats: [Name]) -> List<Candidate> {
  claim result.size == seats.size and fills(result, seats)
  claim if are_distinct(people) { is_drawn_from(result, people) }

  // This always holds one way to fill the later seats, so that none has to be found from scratch.
  var later = Lineup.new(copy people)
  for role in seats {
    if not later.fill(role) { panic("the seats can be filled") }
  }

  var waiting = copy people, crew = List<Candidate>()
  for at, role in seats {
    invariant crew.size == at and fills(crew, seats[..at])
    invariant if are_distinct(people) {
      is_drawn_from(crew, people) and is_drawn_from(waiting, people) and every chosen in crew {
        every other in waiting { chosen.name != other.name }
      }
    }

    later.remove_seat(role)
    next = waiting.find_where(person => person.roles.has(role) and later.release(person.name))
      else panic("whoever held the seat can be spared")
    crew.push(waiting.remove(next))
  }

  crew
}

// Removes one seat for this role, and leaves its holder without one.
fn Lineup.remove_seat(edit self, role: Name) {
  seat = @seats.find(role) else panic("there's a seat for the role")
  _ = @seats.remove(seat)
  holder = @people.remove(seat)
  @people.push(holder)
}

// Removes this person, or returns false if the seats can't all be filled without them.
fn Lineup.release(edit self, name: Name) -> Bool {
  at = @people.find_where(person => person.name == name) else panic("nobody is released twice")
  person = @people.remove(at)
  if at >= @seats.size { return true }

  role = @seats.remove(at)
  if @fill(role) { return true }
  @people.insert(at, person)
  @seats.insert(at, role)
  false
}
