// Follows the number of deployable teams into the future, supposing that nothing more is recorded.
part proofs/forecast

import ./absence { Absence }
import ./lineup { Candidate, are_distinct }
import ./rescuers { Standing }
import ./tables { Count }
import ./teams { Roles }

// All that the number of deployable teams depends on.
pub data Strength {
  people: List<(Candidate, Standing)>,
  sets_until: List<Moment>,  // When each set that's available now stops being so.
  roles: Roles,
  underground: Size,
}

pub spec fn Strength.lists_nobody_twice(self) -> Bool {
  every i in 0..@people.size {
    every j in 0..i { @people[i].0.name != @people[j].0.name }
  }
}

pub spec fn Strength.ready_at(self, moment: Moment) -> [Candidate] {
  @people.filter_map(((person, standing)) => if standing.is_ready(moment) { person } else { none })
}

pub spec fn Strength.sets_at(self, moment: Moment) -> Int {
  @sets_until.count(until => moment < until)
}

// This is the most teams that could be deployed at `moment`.
pub spec fn Strength.is_most(self, moment: Moment, count: Int) -> Bool {
  teams.is_most_deployable(@ready_at(moment), @sets_at(moment), @roles, @underground, count)
}

// The number of deployable teams, from this moment until the next step.
pub data Step { from: Moment, deployable: Size }

// What these steps say of `moment`.
pub spec fn deployable_at(steps: [Step], moment: Moment) -> Int {
  steps.last_where(step => step.from <= moment)?.deployable else 0
}

pub spec fn are_in_order(steps: [Step], now: Moment) -> Bool {
  steps.size > 0 and steps[0].from == now and every i in 0..steps.size {
    every j in 0..i { steps[j].from < steps[i].from }
  }
}

// Returns a step for `now`, and one for each later change. Everything lapses in the end, so the
// last step has no teams.
pub fn Strength.timeline(self, now: Moment) -> List<Step> {
  proved require @lists_nobody_twice()
  claim are_in_order(result, now)

  // It's right at every moment, and not just at its own steps.
  claim every moment: Moment {
    if moment >= now { @is_most(moment, deployable_at(result, moment)) }
  }

  var steps = List<Step>()
  moments = @changes(now)
  for at, moment in moments {
    invariant if at == 0 { steps.size == 0 } else { are_in_order(steps, now) }
    invariant every step in steps { step.from <= moments[at - 1] }
    invariant every time: Moment {
      if time >= now and (at == moments.size or time < moments[at]) {
        @is_most(time, deployable_at(steps, time))
      }
    }

    deployable = @deployable(moment, @sets_until.count(until => moment < until))
    prove every time: Moment {
      if time >= moment and (at + 1 == moments.size or time < moments[at + 1]) {
        @is_most(time, deployable)
      }
    } by {
      nothing_changes(self, moments, now, at, time)
    }

    if steps.last() is some(last) and last.deployable == deployable { continue }
    steps.push(Step { from: moment, deployable })
  }

  steps
}

// When there will first be the rescuers for this many deployable teams, if sets are no obstacle.
pub fn Strength.first_crewed(self, wanted: Int, now: Moment) -> Moment? {
  proved require @lists_nobody_twice()

  for moment in from_now_on(@returns(), now) {
    if @deployable(moment, @people.size) >= wanted { return moment }
  }

  none
}

// `now`, and each later moment when someone returns or goes away, or something lapses.
fn Strength.changes(self, now: Moment) -> List<Moment> {
  claim rises_from(result, now) and @only_changes_at(result, now)

  lapses = @people.map(((_, standing)) => standing.until) + @sets_until
  from_now_on(@returns() + @absences().map(absence => absence.from) + lapses, now)
}

// When each rest and each absence ends.
fn Strength.returns(self) -> List<Moment> {
  @people.map(((_, standing)) => standing.from) + @absences().map(absence => absence.until)
}

fn Strength.absences(self) -> List<Absence> {
  @people.flat_map(((_, standing)) => standing.calendar.absences)
}

fn Strength.deployable(self, moment: Moment, sets: Size) -> Size {
  proved require @lists_nobody_twice()
  claim teams.is_most_deployable(@ready_at(moment), sets, @roles, @underground, result)

  var ready = List<Candidate>()
  for at, (person, standing) in @people {
    invariant identical(
      ready,
      @people[..at].filter_map(((each, known)) => if known.is_ready(moment) { each } else { none }),
    )

    if standing.is_ready(moment) { ready.push(copy person) }
  }

  teams.pair_up(teams.count(ready, sets, @roles), @underground).size
}

fn from_now_on(moments: [Moment], now: Moment) -> List<Moment> {
  claim rises_from(result, now)
  claim every moment in moments { moment <= now or result.has(moment) }

  var later = moments.filter(moment => moment > now) + [now]
  later.sort()
  later.dedup()
  later
}

// When there are first this many deployable teams.
pub fn first_with(steps: [Step], wanted: Int) -> Moment? {
  proved require steps.size > 0 and are_in_order(steps, steps[0].from)
  claim if result is some(first) { first >= steps[0].from }
  claim every moment: Moment {
    if steps[0].from <= moment <= (result else moment) {
      (deployable_at(steps, moment) >= wanted) == (result == moment)
    }
  }

  steps.first_where(step => step.deployable >= wanted)?.from
}

// Where the brigade stands with its minimum. It falls below the minimum at `until`.
pub type Outlook = met(until: Moment) | recovers(Recovery) | stays_below

pub data Recovery { from: Moment, until: Moment }

// Whether the outlook agrees with how things stand at `moment`. It says nothing of what comes after
// the fall.
pub spec fn Outlook.agrees(self, now: Moment, moment: Moment, is_met: Bool) -> Bool {
  match self {
    :met(until) => now < until and (moment > until or is_met == (moment < until))
    :recovers(period) => now < period.from < period.until
      and (moment > period.until or is_met == (period.from <= moment < period.until))
    :stays_below => not is_met
  }
}

pub fn outlook(steps: [Step], minimum: Count) -> Outlook {
  proved require steps.size > 0 and are_in_order(steps, steps[0].from)
  claim every moment: Moment {
    if moment >= steps[0].from {
      result.agrees(steps[0].from, moment, deployable_at(steps, moment) >= minimum)
    }
  }

  start = steps.find_where(step => step.deployable >= minimum) else return :stays_below
  fall = steps[start..].first_where(step => step.deployable < minimum)
    else panic("a timeline ends with no teams")
  if start == 0 {
    :met(fall.from)
  } else {
    :recovers(Recovery { from: steps[start].from, until: fall.from })
  }
}
