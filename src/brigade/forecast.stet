// Follows the number of deployable teams into the future, supposing that nothing more is recorded.
import ./lineup { Candidate, are_distinct }
import ./rescuers { Standing }
import ./tables { Count }
import ./teams { Places }

// All that the number of deployable teams depends on.
pub data Strength {
  people: List<(Candidate, Standing)>,
  sets_until: List<Moment>,  // When each set that's available now stops being so.
  places: Places,
  underground: Size,
}

pub spec fn Strength.lists_nobody_twice(self) -> Bool {
  every i in 0..@people.size {
    every j in 0..i { @people[i].0.name != @people[j].0.name }
  }
}

// The number of deployable teams, from this moment until the next step.
pub data Step { from: Moment, deployable: Size }

// Returns a step for `now`, and one for each later change. Everything lapses in the end, so the
// last step has no teams.
pub fn Strength.timeline(self, now: Moment) -> List<Step> {
  proved require @lists_nobody_twice()

  var steps = List<Step>()
  lapses = @people.map(((_, standing)) => standing.until) + @sets_until
  for moment in from_now_on(@rest_ends() + lapses, now) {
    deployable = @deployable(moment, @sets_until.count(until => moment < until))
    if steps.last() is some(last) and last.deployable == deployable { continue }
    steps.push(Step { from: moment, deployable })
  }

  steps
}

// When there will first be the rescuers for this many deployable teams, if sets are no obstacle.
pub fn Strength.first_crewed(self, wanted: Int, now: Moment) -> Moment? {
  proved require @lists_nobody_twice()

  for moment in from_now_on(@rest_ends(), now) {
    if @deployable(moment, @people.size) >= wanted { return moment }
  }

  none
}

fn Strength.rest_ends(self) -> List<Moment> { @people.map(((_, standing)) => standing.from) }

fn Strength.deployable(self, moment: Moment, sets: Size) -> Size {
  proved require @lists_nobody_twice()

  var ready = List<Candidate>()
  for at, (person, standing) in @people {
    invariant are_distinct(ready)
    invariant every known in ready {
      any i in 0..at { @people[i].0.name == known.name }
    }

    if standing.is_ready(moment) { ready.push(copy person) }
  }

  teams.pair_up(teams.count(ready, sets, @places), @underground).size
}

fn from_now_on(moments: [Moment], now: Moment) -> List<Moment> {
  var later = moments.filter(moment => moment > now) + [now]
  later.sort()
  later.dedup()
  later
}

// Where the brigade stands with its minimum. It falls below the minimum at `until`.
pub type Outlook = met(until: Moment) | recovers(Recovery) | stays_below

pub data Recovery { from: Moment, until: Moment }

pub fn outlook(steps: [Step], minimum: Count) -> Outlook {
  start = steps.find_where(step => step.deployable >= minimum) else return :stays_below
  fall = steps[start..].first_where(step => step.deployable < minimum)
    else panic("a timeline ends with no teams")
  if start == 0 {
    :met(fall.from)
  } else {
    :recovers(Recovery { from: steps[start].from, until: fall.from })
  }
}
