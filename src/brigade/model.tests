// Compares whole reports with a slow model, on generated histories. The model is written from the
// rules in README.md, counts in whole hours, and tries every hour and every way to give out roles.
import random
import ./forecast { Recovery }
import ./history { Record }
import ./readiness { Report }
import ./samples { call_out, checked, cleared, drill, hour, serviced, stood_down }
import ./tables { Celsius, Name }

const people = 6
const set_count = 7
const last_hour = 160  // Everything has lapsed by then.

// A team is a captain and a member.
type Roles = captain | member | both

// Each rescuer wears the set with the same number as theirs, plus `shift`.
data Trip { start: Int, end: Int?, celsius: Int, is_real: Bool, crew: List<Int>, shift: Int }

type Event =
  | trip(Trip)
  | fit(at: Int, who: Int, until: Int?)
  | unfit(at: Int, who: Int)
  | service(at: Int, set: Int)
  | check(at: Int, set: Int, passed: Bool)

data World { roles: List<Roles>, sessions: Int, events: List<Event>, now: Int }

fn generate(seed: u64) -> World {
  var rng = random.new(seed), events = List<Event>(), clock = 0
  roles = List.filled_by(people, _ => Roles.all[rng.below(3)])
  for who in 0..people { events.push(:fit(rng.below(3), who, none)) }
  while clock < 40 {
    trip = Trip {
      start: clock,
      end: clock + 1 + rng.below(3),
      celsius: [20, 20, 20, 27, 33][rng.below(5)],
      is_real: rng.below(3) == 0,
      crew: List
        .filled_by(people, who => who)
        .filter(who => who == clock % people or rng.below(3) > 0),
      shift: rng.below(2),
    }

    clock = (trip.end else clock) + rng.below(3)
    events.push(:trip(trip))
    for set in 0..set_count {
      if rng.below(8) > 0 { events.push(:service(clock + rng.below(3), set)) }
    }

    events.push(match rng.below(8) {
      0 => :unfit(clock, rng.below(people))
      1 | 2 => :fit(clock, rng.below(people), none)
      3 => :fit(clock, rng.below(people), clock + 1 + rng.below(60))
      else => :check(clock + rng.below(15), rng.below(set_count), rng.below(4) > 0)
    })

    clock += rng.below(4)
  }

  if rng.below(4) == 0 {
    crew: List<Int> = if rng.below(2) == 0 { [0] } else { [0, 1, 2] }
    events.push(:trip(Trip {
      start: clock,
      end: none,
      celsius: 20,
      is_real: rng.below(3) > 0,
      crew,
      shift: 0,
    }))
  }

  rng.shuffle(edit events)
  World { roles, sessions: 1 + rng.below(3), events, now: 20 + rng.below(45) }
}

fn World.report(self) -> Report {
  roster = List.filled_by(people, who => match @roles[who] {
    :both => `"P` + "{who}" + `": ["captain", "member"]`
    else => "\"P{who}\": [\"{@roles[who].name}\"]"
  })

  brigade = """
    \{
      "team": \{"captain": 1, "member": 1}, "minimum_teams": 1, "clearance_lasts": "80h",
      "practice": \{"smoke":
        \{"sessions": {@sessions}, "within": "60h", "call_outs": 1, "from_length": "2h"}},
      "heat": \{"repeat_within": "10h", "repeat_adds": "2h",
        "rows": [\{"from_celsius": 33, "rest": "7h"}, \{"from_celsius": 27, "rest": "3h"}]},
      "upkeep": \{"service_lasts": "45h", "check_lasts": "35h"},
      "rescuers": \{{roster.join(", ")}},
      "sets": ["S0", "S1", "S2", "S3", "S4", "S5", "S6"]
    }
    """

  readiness.assess(tables.parse(brigade), @events.map(event => record(event)), hour(@now)) catch e {
    panic("{e}")
  }
}

fn record(event: Event) -> Record {
  match event {
    :trip(trip) => {
      crew = trip.crew.map(who => "P{who}:S{who + trip.shift}").join(" ")
      celsius = Celsius.units(trip.celsius * 100)
      if trip.is_real {
        call_out(trip.start, trip.end, crew, celsius)
      } else {
        drill(trip.start, trip.end, crew, celsius)
      }
    }
    :fit(at, who, until) => cleared(at, Name("P{who}"), until)
    :unfit(at, who) => stood_down(at, Name("P{who}"))
    :service(at, set) => serviced(at, Name("S{set}"))
    :check(at, set, passed) => checked(at, Name("S{set}"), passed)
  }
}

// The trips that had begun by now. One that hadn't ended yet is given no end.
fn World.trips(self) -> List<Trip> {
  @events.filter_map(event => {
    :trip(trip) = event else return none
    if trip.start > @now { return none }
    Trip { ..trip, end: if trip.end is some(end) and end <= @now { end } else { none } }
  })
}

fn World.is_fit(self, who: Int, time: Int) -> Bool {
  for at in reverse 0..=@now {
    var verdicts = List<Bool>()
    for event in @events {
      if event == :unfit(at, who) { verdicts.push(false) }
      if event is :fit(given, whom, until) and given == at and whom == who {
        verdicts.push(time < at + 80 and time < (until else last_hour))
      }
    }

    if not verdicts.is_empty() { return not verdicts.has(false) }
  }

  false
}

// Whether the rescuer is ready in each hour, apart from needing a set.
fn World.rescuer_hours(self, who: Int) -> List<Bool> {
  trips = @trips().filter(trip => trip.crew.has(who))
  if trips.any(trip => trip.end is none) { return List.filled(last_hour, false) }

  var owed = 0, hours = List<Bool>()
  for time in 0..last_hour {
    for trip in trips {
      if trip.end != time or trip.celsius < 27 { continue }
      repeats = trips.count(
        other => other.celsius >= 27
          and other.end is some(end)
          and trip.start - 10 <= end <= trip.start
      )
      owed += (if trip.celsius >= 33 { 7 } else { 3 }) + 2 * repeats
    }

    recent =
      trips.filter(trip => trip.end is some(end) and end - trip.start >= 2 and time < end + 60)
    credit = recent.count(trip => not trip.is_real) + min(1, recent.count(trip => trip.is_real))
    hours.push(time >= @now and owed == 0 and credit >= @sessions and @is_fit(who, time))
    is_working = trips.any(trip => trip.end is some(end) and trip.start <= time < end)
    if owed > 0 and not is_working { owed -= 1 }
  }

  hours
}

// Whether the set is available in each hour.
fn World.set_hours(self, set: Int) -> List<Bool> {
  trips = @trips().filter(trip => trip.crew.has(set - trip.shift))
  var is_clean = false, serviced_at = 0, checked_at = 0
  for time in 0..=@now {
    if @events.has(:service(time, set)) {
      is_clean = true
      serviced_at = time
    }

    if serviced_at == time or @events.has(:check(time, set, true)) { checked_at = time }
    is_worn = trips.any(trip => trip.start <= time <= (trip.end else @now))
    if is_worn or @events.has(:check(time, set, false)) { is_clean = false }
  }

  List.filled_by(last_hour, time => is_clean and time < serviced_at + 45 and time < checked_at + 35)
}

// The most places that these people can fill, of this many for each role.
fn most_seated(ready: [Roles], captains: Int, members: Int) -> Int {
  both = ready.count(roles => roles == :both)
  var most = 0
  for leading in 0..=both {
    most = max(
      most,
      min(captains, ready.count(roles => roles == :captain) + leading)
        + min(members, ready.count(roles => roles == :member) + both - leading),
    )
  }

  most
}

fn most_teams(ready: [Roles], sets: Int) -> Int {
  var count = 0
  while 2 * (count + 1) <= min(sets, most_seated(ready, count + 1, count + 1)) { count += 1 }
  count
}

fn first_hour(from: Int, holds: fn(Int) -> Bool) -> Int? {
  for time in from..last_hour {
    if holds(time) { return time }
  }

  none
}

// Checks the report against the model, and returns it.
fn compare(world: World) -> Report {
  report = world.report()
  now = world.now
  rescuers = List.filled_by(people, who => world.rescuer_hours(who))
  sets = List.filled_by(set_count, set => world.set_hours(set))
  ready = List.filled_by(
    last_hour,
    time => List
      .filled_by(people, who => who)
      .filter(who => rescuers[who][time])
      .map(who => world.roles[who]),
  )
  free_sets = List.filled_by(last_hour, time => sets.count(hours => hours[time]))
  underground = world.trips()
    .filter(trip => trip.is_real and trip.end is none)
    .sum(trip => (trip.crew.size + 1) / 2)
  deployable = List.filled_by(
    last_hour,
    time => max(0, most_teams(ready[time], free_sets[time]) - underground) / 2,
  )

  for who, hours in rescuers {
    until = if hours[now] { first_hour(now, time => not hours[time]) } else { none }
    expect report.ready_until.get("P{who}") == until.map(time => hour(time))
    expect report.not_ready.has("P{who}") != hours[now]
  }

  for set, hours in sets {
    until = if report.sets.get("S{set}") is some(:available(end)) { end } else { hour(now) }
    expect until == first_hour(now, time => not hours[time]).map(time => hour(time))
  }

  expect report.teams_underground == underground
  expect report.muster.teams == most_teams(ready[now], free_sets[now])
  expect report.muster.ready.size == min(ready[now].size, free_sets[now])
  expect report.muster.ready.size + report.muster.without_set.size == ready[now].size
  expect report.deployable.size == deployable[now]
  for time in now..last_hour {
    expect report.timeline.last_where(step => step.from <= hour(time))?.deployable
      == deployable[time]
  }

  expect report.another_team_at
    == first_hour(now, time => deployable[time] > deployable[now]).map(time => hour(time))
  wanted = underground + 2 * (deployable[now] + 1)
  expect report.another_crewed_at
    == first_hour(now, time => most_teams(ready[time], 99) >= wanted).map(time => hour(time))

  for (shortage, count) in [
    (report.short_of_another, wanted),
    (report.short_of_minimum, underground + 2),
  ] {
    captains = count - most_seated(ready[now], count, 0)
    expect (shortage.roles.get("captain") else 0) == captains
    expect (shortage.roles.get("member") else 0)
      == 2 * count - most_seated(ready[now], count, count) - captains
    expect shortage.sets == max(0, 2 * count - free_sets[now])
  }

  if first_hour(now, time => deployable[time] >= 1) is some(from) {
    until = hour(first_hour(from, time => deployable[time] < 1) else panic("everything lapses"))
    expect report.minimum
      == if from == now { :met(until) } else { :recovers(Recovery { from: hour(from), until }) }
  } else {
    expect report.minimum == :stays_below
  }

  report
}

test "a report matches the model" (seed: u64) { _ = compare(generate(seed)) }

test "the generated histories reach every kind of answer" {
  reports = List.filled_by(200, seed => compare(generate(u64(seed))))
  expect reports.count(report => report.minimum is :met(_)) >= 10
  expect reports.count(report => report.minimum is :recovers(_)) >= 10
  expect reports.count(report => report.minimum is :stays_below) >= 10
  expect reports.count(report => report.teams_underground > 0) >= 10
  expect reports.count(report => not report.muster.without_set.is_empty()) >= 10
}
