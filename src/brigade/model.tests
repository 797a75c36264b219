// Compares whole reports and rotas with a slow model, on generated brigades and histories. The
// model is written from the rules in README.md, counts in whole hours, and tries every hour.
import random
import ./forecast { Recovery }
import ./history { HistoryError, Outing, Record }
import ./incidents { Incident }
import ./readiness { Backups, Report }
import ./relief { Gap, Period, Place, Rota, Wear }
import ./rescuers { Hold }
import ./samples { checked, cleared, hour, on_leave, outing, serviced, stood_down }
import ./sets { Status }
import ./tables { Celsius, Name, Span, Tables }
import ./teams { Shortage }

const last_hour = 160  // Everything has lapsed by then.

type Role = captain | medic | member
type Skill = smoke | ropes

data Rule {
  skill: Skill,
  sessions: Int,
  within: Int,
  call_outs: Int,
  from_length: Int,
  from_celsius: Int?,
  needs_set: Bool,
}

// Rescuers and sets are numbered from 0, and a negative number is one that has been retired.
data Trip {
  start: Int,
  end: Int?,
  celsius: Int,
  is_real: Bool,
  skills: List<Skill>,
  crew: Map<Int, Int?>,
}

type Event =
  | trip(Trip)
  | fit(at: Int, who: Int, until: Int?)
  | unfit(at: Int, who: Int)
  | leave(from: Int, who: Int, until: Int)
  | service(at: Int, set: Int)
  | check(at: Int, set: Int, passed: Bool)

data World {
  team: Map<Role, Int>,
  minimum: Int,
  rules: List<Rule>,
  roles: List<List<Role>>,
  sets: Int,
  events: List<Event>,
  now: Int,
  join_within: Int,
}

fn numbers(from: Int, to: Int) -> List<Int> { List.filled_by(to - from, index => from + index) }

fn generate(seed: u64) -> World {
  var rng = random.new(seed), team = Map<Role, Int>()
  for role in rng.sample(Role.all, [1, 2, 2, 2, 3][rng.below(5)]) {
    team[role] = if rng.below(5) == 0 { 2 } else { 1 }
  }

  people = rng.between(4, 20)
  sets = people + rng.between(-2, 2)
  roles = List.filled_by(people, _ => rng.sample(team.keys(), 1 + rng.below(min(team.size, 2))))
  rules = Skill.all[..1 + rng.below(2)].map(skill => Rule {
    skill,
    sessions: 1 + rng.below(if skill == :smoke { 3 } else { 2 }),
    within: rng.between(50, 70),
    call_outs: rng.below(3),
    from_length: rng.below(3),
    from_celsius: if rng.below(6) == 0 { 27 } else { none },
    needs_set: rng.below(3) > 0,
  })

  events = generate_history(edit rng, people, sets)
  World {
    team,
    minimum: 1 + rng.below(3),
    rules,
    roles,
    sets,
    events,
    now: rng.between(20, 64),
    join_within: [0, 0, 1, 2, 4][rng.below(5)],
  }
}

fn generate_history(edit rng: random.Rng, people: Int, sets: Int) -> List<Event> {
  var events = List<Event>(), clock = 0
  for who in -1..people { events.push(:fit(rng.below(3), who, none)) }
  while clock < 40 {
    crew = numbers(-1, people).filter(who => who == clock % people or rng.below(3) > 0)
    trip = generate_trip(edit rng, clock, crew, sets)
    clock = (trip.end else clock) + rng.below(3)
    events.push(:trip(trip))
    for set in -1..sets {
      if rng.below(8) > 0 { events.push(:service(clock + rng.below(3), set)) }
    }

    who = rng.between(-1, people - 1)
    events.push(match rng.below(8) {
      0 => :unfit(clock, who)
      1 | 2 => :fit(clock, who, none)
      3 => :fit(clock, who, clock + 1 + rng.below(60))
      else => :check(clock + rng.below(15), rng.between(-1, sets - 1), rng.below(4) > 0)
    })

    clock += rng.below(4)
  }

  // Up to two crews never come back. The second wears no sets, so that it can't share one.
  for (crew, wearable) in [(numbers(-1, rng.below(3)), sets), (numbers(2, 3 + rng.below(2)), -1)] {
    if rng.below(4) > 0 { continue }
    trip = generate_trip(edit rng, clock, crew, wearable)
    events.push(:trip(Trip { ..trip, end: none, is_real: rng.below(3) > 0 }))
  }

  rng.shuffle(edit events)
  events
}

fn generate_trip(edit rng: random.Rng, start: Int, people: [Int], sets: Int) -> Trip {
  var spare = numbers(-1, sets), crew = Map<Int, Int?>()
  rng.shuffle(edit spare)
  for who in rng.sample(people, people.size) {
    crew[who] = if rng.below(6) > 0 { spare.pop() } else { none }
  }

  Trip {
    start,
    end: start + 1 + rng.below(3),
    celsius: [20, 20, 20, 27, 33][rng.below(5)],
    is_real: rng.below(3) == 0,
    skills: Skill.all.filter(_ => rng.below(6) > 0),
    crew,
  }
}

// Adds leaves from before now to long after, which often overlap or touch.
fn World.with_leave(self, seed: u64) -> World {
  var rng = random.new(seed ^ 0x1eaf), events = copy @events
  for _ in 0..1 + rng.below(@roles.size) {
    who = rng.between(-1, @roles.size - 1)
    var from = @now + rng.between(-12, 25)
    for _ in 0..1 + rng.below(3) {
      until = from + 1 + rng.below(10)
      events.insert(rng.below(events.size + 1), :leave(from, who, until))
      from = until + rng.between(-3, 3)
    }
  }

  World { ..self, events }
}

fn World.brigade(self) -> Tables {
  fixed = """
    \{
      "team": \{"member": 1}, "minimum_teams": {@minimum}, "clearance_lasts": "80h",
      "practice": \{},
      "heat": \{"repeat_within": "10h", "repeat_adds": "2h", "join_within": "{@join_within}h", "rows": [
        \{"from_celsius": 33, "rest": "7h"},
        \{"from_celsius": 27, "from_length": "3h", "rest": "5h"},
        \{"from_celsius": 27, "rest": "3h"}]},
      "upkeep": \{"service_lasts": "45h", "check_lasts": "35h"},
      "rescuers": \{}, "sets": [], "retired": ["P-1", "S-1"]
    }
    """

  var brigade = tables.parse(fixed) catch e { panic("{e}") }
  brigade.team.clear()
  for role, count in @team { brigade.team[Name(role.name)] = count }
  for who, roles in @roles {
    brigade.rescuers["P{who}"] = roles.map(role => Name(role.name))
  }

  for set in 0..@sets { brigade.sets.push("S{set}") }
  if @rules.size == 1 { brigade.retired.push("ropes") }
  for rule in @rules {
    brigade.practice[Name(rule.skill.name)] = tables.Practice {
      sessions: rule.sessions,
      within: Span { length: 1h * rule.within },
      call_outs: rule.call_outs,
      from_length: Span { length: 1h * rule.from_length },
      from_celsius: rule.from_celsius.map(degrees => Celsius.units(degrees * 100)),
      needs_set: rule.needs_set,
    }
  }

  brigade
}

fn World.report(self) -> Report {
  readiness.assess(@brigade(), @events.map(event => record(event)), hour(@now)) catch e {
    panic("{e}")
  }
}

fn record(event: Event) -> Record {
  match event {
    :trip(trip) => {
      crew = trip.crew.map((who, wore) => "P{who}" + (wore.map(set => ":S{set}") else ""))
      went = outing(trip.start, trip.end, crew.join(" "), Celsius.units(trip.celsius * 100))
      if trip.is_real {
        :call_out(went)
      } else {
        :exercise(Outing { ..went, practice: trip.skills.map(skill => Name(skill.name)) })
      }
    }
    :fit(at, who, until) => cleared(at, Name("P{who}"), until)
    :unfit(at, who) => stood_down(at, Name("P{who}"))
    :leave(from, who, until) => on_leave(from, until, Name("P{who}"))
    :service(at, set) => serviced(at, Name("S{set}"))
    :check(at, set, passed) => checked(at, Name("S{set}"), passed)
  }
}

// The trips that had begun by now. One that hadn't ended yet is given no end.
fn World.trips(self) -> List<Trip> {
  @events.filter_map(event => {
    :trip(trip) = event else return none
    if trip.start > @now { return none }
    Trip { ..trip, end: if trip.end is some(end) and end <= @now { end } else { none } }
  })
}

// Whether the rescuer is cleared in each hour.
fn World.fit_hours(self, who: Int) -> List<Bool> {
  for at in reverse 0..=@now {
    var ends = List<Int>()
    for event in @events {
      if event is :unfit(given, whom) and given == at and whom == who { ends.push(0) }
      if event is :fit(given, whom, until) and given == at and whom == who {
        ends += [at + 80, until else last_hour]
      }
    }

    if not ends.is_empty() {
      return List.filled_by(last_hour, time => ends.all(end => time < end))
    }
  }

  List.filled(last_hour, false)
}

// Whether the rescuer is away in each hour.
fn World.away_hours(self, who: Int) -> List<Bool> {
  var hours = List.filled(last_hour, false)
  for event in @events {
    if event is :leave(from, whom, until) and whom == who {
      for time in max(from, 0)..until { hours[time] = true }  // It may begin before hour 0.
    }
  }

  hours
}

fn Rule.is_met(self, trips: [Trip], who: Int, time: Int) -> Bool {
  var drills = 0, real = 0
  for trip in trips {
    end = trip.end else continue
    if time >= end + @within or end - trip.start < @from_length { continue }
    if trip.celsius < (@from_celsius else 0) { continue }
    if @needs_set and trip.crew.get(who) is some(none) { continue }
    if trip.is_real { real += 1 } else if trip.skills.has(@skill) { drills += 1 }
  }

  drills + min(real, @call_outs) >= @sessions
}

// Whether the rescuer is ready in each hour, apart from needing a set.
fn World.rescuer_hours(self, who: Int) -> List<Bool> {
  trips = @trips().filter(trip => trip.crew.has(who))
  if trips.any(trip => trip.end is none) { return List.filled(last_hour, false) }

  fit = @fit_hours(who)
  away = @away_hours(who)
  owed = rest_owed(@shifts(trips))
  List.filled_by(
    last_hour,
    time => time >= @now
      and fit[time]
      and not away[time]
      and owed[time] == 0
      and @rules.all(rule => rule.is_met(trips, who, time)),
  )
}

data Shift { start: Int, end: Int, celsius: Int }

// Marks each hour that's spent on a finished trip or in a short break between two, and returns the
// runs of marked hours.
fn World.shifts(self, trips: [Trip]) -> List<Shift> {
  var celsius = List.filled(last_hour, 0)  // Every trip is warmer than this.
  for trip in trips {
    end = trip.end else continue
    next = trips.first_where(it => it.end is not none and end <= it.start <= end + @join_within)
    for time in trip.start..(next?.start else end) {
      celsius[time] = max(celsius[time], trip.celsius)
    }
  }

  numbers(0, last_hour).split_where(time => celsius[time] == 0).filter_map(hours => Shift {
    start: try hours.first(),
    end: (try hours.last()) + 1,
    celsius: try hours.map(time => celsius[time]).max(),
  })
}

// How much rest is owed in each hour, to someone who worked these shifts.
fn rest_owed(shifts: [Shift]) -> List<Int> {
  var owed = 0, hours = List<Int>()
  for time in 0..last_hour {
    for shift in shifts {
      if shift.end != time or shift.celsius < 27 { continue }
      repeats =
        shifts.count(other => other.celsius >= 27 and shift.start - 10 <= other.end <= shift.start)
      owed += if shift.celsius >= 33 { 7 } else if time - shift.start >= 3 { 5 } else { 3 }
      owed += 2 * repeats
    }

    hours.push(owed)
    is_working = shifts.any(shift => shift.start <= time < shift.end)
    if owed > 0 and not is_working { owed -= 1 }
  }

  hours
}

// Every reason why the rescuer isn't ready now.
fn World.holds(self, who: Int) -> List<Hold> {
  trips = @trips().filter(trip => trip.crew.has(who))
  is_out = trips.any(trip => trip.end is none)
  var holds: List<Hold> = if is_out { [:out] } else { [] }
  if not @fit_hours(who)[@now] { holds.push(@why_unfit(who)) }
  for rule in @rules {
    if not rule.is_met(trips, who, @now) { holds.push(:needs_practice(Name(rule.skill.name))) }
  }

  owed = rest_owed(@shifts(trips))[@now]
  if not is_out and owed > 0 { holds.push(:resting(hour(@now + owed))) }
  away = @away_hours(who)
  if first_hour(@now, time => not away[time]) is some(back) and back > @now {
    holds.push(:away(hour(back)))
  }

  holds
}

fn World.why_unfit(self, who: Int) -> Hold {
  for time in reverse 0..=@now {
    if @events.has(:unfit(time, who)) { return :stood_down }
    if @events.any(event => event is :fit(at, whom, _) and at == time and whom == who) {
      return :clearance_expired
    }
  }

  :never_cleared
}

// The most pressing reason, for a set that isn't available now.
fn World.why_unavailable(self, set: Int) -> Status {
  trips = @trips().filter(trip => trip.crew.values().has(set))
  if trips.any(trip => trip.end is none) { return :in_use }
  serviced_at = numbers(0, @now + 1).find_last_where(time => @events.has(:service(time, set)))
    else return :never_serviced
  since = numbers(serviced_at, @now + 1)
  if since.any(time => @events.has(:check(time, set, false))) { return :failed_check }
  if since.any(time => trips.any(trip => trip.end == time)) { return :used }
  if since.size > 45 { :service_overdue } else { :check_overdue }
}

// Whether the set is available in each hour.
fn World.set_hours(self, set: Int) -> List<Bool> {
  trips = @trips().filter(trip => trip.crew.values().has(set))
  upkeep = @events.filter(event => event is :service(_, it) | :check(_, it, _) and it == set)
  var is_clean = false, serviced_at = 0, checked_at = 0
  for time in 0..=@now {
    if upkeep.has(:service(time, set)) {
      is_clean = true
      serviced_at = time
    }

    if serviced_at == time or upkeep.has(:check(time, set, true)) { checked_at = time }
    is_worn = trips.any(trip => trip.start <= time <= (trip.end else @now))
    if is_worn or upkeep.has(:check(time, set, false)) { is_clean = false }
  }

  List.filled_by(last_hour, time => is_clean and time < serviced_at + 45 and time < checked_at + 35)
}

// How many places in these roles have to stay empty, in this many teams. By Hall's theorem, that's
// the most by which any group of the roles has more places than people.
fn World.unfilled(self, ready: [Int], roles: [Role], teams: Int) -> Int {
  var most = 0
  for group in 0..1 << roles.size {
    chosen = numbers(0, roles.size).filter(at => ((group >> at) & 1) == 1).map(at => roles[at])
    able = ready.count(who => @roles[who].any(role => chosen.has(role)))
    most = max(most, chosen.sum(role => @team[role] * teams) - able)
  }

  most
}

fn World.team_size(self) -> Int { @team.values().sum() }

fn World.underground(self) -> Int {
  @trips()
    .filter(trip => trip.is_real and trip.end is none)
    .sum(trip => (trip.crew.size + @team_size() - 1) / @team_size())
}

fn World.most_teams(self, ready: [Int], sets: Int) -> Int {
  var count = min(ready.size, sets) / @team_size()
  while @unfilled(ready, @team.keys(), count) > 0 { count -= 1 }
  count
}

// Each role is short of the places that stay empty because it's added to the earlier roles.
fn World.shortage(self, ready: [Int], sets: Int, teams: Int) -> Shortage {
  var roles = Map<Name, Int>()
  order = @team.keys()
  for at, role in order {
    gap = @unfilled(ready, order[..at + 1], teams) - @unfilled(ready, order[..at], teams)
    if gap > 0 { roles[Name(role.name)] = gap }
  }

  Shortage { roles, sets: max(0, teams * @team_size() - sets) }
}

fn first_hour(from: Int, holds: fn(Int) -> Bool) -> Int? {
  for time in from..last_hour {
    if holds(time) { return time }
  }

  none
}

// Checks the report against the model, and returns it.
fn compare(world: World) -> Report {
  report = world.report()
  now = world.now
  rescuers = List.filled_by(world.roles.size, who => world.rescuer_hours(who))
  sets = List.filled_by(world.sets, set => world.set_hours(set))
  ready =
    List.filled_by(last_hour, time => numbers(0, rescuers.size).filter(who => rescuers[who][time]))
  free_sets = List.filled_by(last_hour, time => sets.count(hours => hours[time]))
  underground = world.underground()
  deployable = List.filled_by(
    last_hour,
    time => max(0, world.most_teams(ready[time], free_sets[time]) - underground) / 2,
  )

  for who, hours in rescuers {
    until = if hours[now] { first_hour(now, time => not hours[time]) } else { none }
    expect report.ready_until.get("P{who}") == until.map(time => hour(time))
    expect report.not_ready.has("P{who}") != hours[now]
    if not hours[now] { expect report.not_ready.get("P{who}") == world.holds(who) }
  }

  for set, hours in sets {
    until = if report.sets.get("S{set}") is some(:available(end)) { end } else { hour(now) }
    expect until == first_hour(now, time => not hours[time]).map(time => hour(time))
    if not hours[now] {
      expect report.sets.get("S{set}") == world.why_unavailable(set)
    }
  }

  expect report.teams_underground == underground
  expect report.muster.teams == world.most_teams(ready[now], free_sets[now])
  expect report.muster.ready.size == min(ready[now].size, free_sets[now])
  listed = report.muster.ready.map(wearer => wearer.rescuer) + report.muster.without_set
  expect listed.sorted() == ready[now].map(who => Name("P{who}")).sorted()
  expect report.deployable.size == deployable[now]
  for time in now..last_hour {
    expect report.timeline.last_where(step => step.from <= hour(time))?.deployable
      == deployable[time]
  }

  expect report.another_team_at
    == first_hour(now, time => deployable[time] > deployable[now]).map(time => hour(time))
  wanted = underground + 2 * (deployable[now] + 1)
  expect report.another_crewed_at
    == first_hour(now, time => world.most_teams(ready[time], 99) >= wanted).map(time => hour(time))
  expect report.short_of_another == world.shortage(ready[now], free_sets[now], wanted)

  expect report.minimum_teams == world.minimum
  expect report.short_of_minimum
    == world.shortage(ready[now], free_sets[now], underground + 2 * world.minimum)
  if first_hour(now, time => deployable[time] >= world.minimum) is some(from) {
    fall = first_hour(from, time => deployable[time] < world.minimum)
    until = hour(fall else panic("everything lapses"))
    expect report.minimum
      == if from == now { :met(until) } else { :recovers(Recovery { from: hour(from), until }) }
  } else {
    expect report.minimum == :stays_below
  }

  report
}

test "a report matches the model" (seed: u64) { _ = compare(generate(seed)) }

test "the generated histories reach every kind of answer" {
  set_time_limit(120s)
  reports = List.filled_by(1000, seed => compare(generate(u64(seed))))
  for is_several in [false, true] {
    alike = reports.filter(report => (report.minimum_teams > 1) == is_several)
    expect alike.count(report => report.minimum is :met(_)) >= 10
    expect alike.count(report => report.minimum is :recovers(_)) >= 10
    expect alike.count(report => report.minimum is :stays_below) >= 10
  }

  expect reports.count(report => report.deployable.size > 1 and report.another_team_at is not none)
    >= 5
  expect reports.count(report => report.teams_underground > 0) >= 10
  expect reports.count(report => report.teams_underground > 1) >= 10
  expect reports.count(report => report.teams_underground > 0 and report.deployable.size > 0) >= 5
  expect reports.count(report => report.short_of_another.roles.size == 3) >= 10
  expect reports.count(report => not report.muster.without_set.is_empty()) >= 10
}

test "a report with leave matches the model" (seed: u64) {
  _ = compare(generate(seed).with_leave(seed))
}

test "the generated leaves reach every kind of answer" {
  set_time_limit(120s)
  pairs = List.filled_by(500, seed => {
    world = generate(u64(seed))
    (world.report(), compare(world.with_leave(u64(seed))))
  })

  expect pairs.count(((plain, it)) => it.deployable.size < plain.deployable.size) >= 10
  expect pairs.count(((plain, it)) => it.minimum is :met(_) and it.minimum != plain.minimum) >= 10
  expect pairs.count(((plain, it)) => it.another_crewed_at != plain.another_crewed_at) >= 10
  holds = pairs.flat_map(((_, report)) => report.not_ready.values())
  expect holds.count(it => it is [:away(_)]) >= 10
  expect holds.count(it => it is [:resting(_), :away(_)]) >= 10
  expect holds.count(it => it is [:out, :away(_)]) >= 10
}

data Fire { length: Int, wear: Int, celsius: Int, turnaround: Int? }

fn generate_fire(seed: u64) -> Fire {
  var rng = random.new(~seed)
  Fire {
    length: rng.between(1, 30),
    wear: [1, 1, 2, 3, 5][rng.below(5)],
    celsius: [20, 27, 27, 33][rng.below(4)],
    turnaround: if rng.below(4) > 0 { rng.between(1, 6) } else { none },
  }
}

// Every other world is seen just as its last call-out begins, so that the crew isn't yet overdue.
fn generate_for_rota(seed: u64) -> World {
  world = generate(seed)
  starts = world.events.filter_map(event => if event is :trip(trip) and trip.is_real {
    trip.start
  } else {
    none
  })

  if seed % 2 == 0 { World { ..world, now: starts.max() else world.now } } else { world }
}

fn Event.is_known_at(self, now: Int) -> Bool {
  match self {
    :trip(trip) => trip.start <= now
    :fit(at, _, _) | :unfit(at, _) | :service(at, _) | :check(at, _, _) => at <= now
    :leave(_, _, _) => true
  }
}

fn World.overdue_line(self, fire: Fire) -> Int? {
  @events
    .find_where(
      event => event is :trip(trip)
        and trip.is_real
        and (trip.end else last_hour) > @now
        and trip.start + fire.wear <= @now
    )
    .map(index => index + 1)
}

// One wear by this crew, and the services that follow it.
fn Fire.events(self, start: Int, crew: Map<Int, Int?>) -> List<Event> {
  end = start + @wear
  var events: List<Event> = [
    :trip(Trip { start, end, celsius: @celsius, is_real: true, skills: [], crew }),
  ]
  for _, wore in crew {
    if wore is some(set) and @turnaround is some(hours) { events.push(:service(end + hours, set)) }
  }

  events
}

// The history up to now, with all that's supposed before the first wear.
fn World.supposing(self, fire: Fire) -> World {
  var events = @events.filter(event => event is not :trip(_) and event.is_known_at(@now))
  var start = @now
  for trip in @trips() {
    if trip.is_real and trip.end is none {
      events += fire.events(trip.start, trip.crew)
      start = max(start, trip.start + fire.wear)
    } else {
      events.push(:trip(trip))
    }
  }

  for set in 0..@sets {
    if fire.turnaround is some(hours) and @why_unavailable(set) == :used {
      events.push(:service(@now + hours, set))
    }
  }

  World { ..self, events, now: start }
}

fn World.turn(self, who: Int) -> (Int, Int, Int, Int) {
  trips = @trips().filter(trip => trip.crew.has(who))
  hot = @shifts(trips).count(shift => shift.celsius >= 27 and shift.end >= @now - 10)
  (hot, trips.filter_map(trip => trip.end).max() else -1, @roles[who].size, who)
}

// Each place's role and rescuer, for a crew and then its backup.
fn World.choose(self, ready: [Int]) -> List<(Role, Int)> {
  var waiting = ready.sorted_by(who => @turn(who)), chosen = List<(Role, Int)>()
  var left = World { ..self, team: Map.of(@team.keys(), role => (role, 2 * @team[role])) }
  for role in (@team.keys() + @team.keys()).flat_map(role => List.filled(@team[role], role)) {
    left.team[role] -= 1
    next = waiting.find_where(
      who => @roles[who].has(role)
        and left.unfilled(waiting.filter(other => other != who), @team.keys(), 1) == 0
    ) else panic("there are two teams")
    chosen.push((role, waiting.remove(next)))
  }

  chosen
}

fn World.periods(self, fire: Fire) -> List<Period> {
  var world = @supposing(fire), periods = List<Period>()
  while world.now < @now + fire.length {
    (start, end) = (world.now, world.now + fire.wear)
    ready =
      numbers(0, @roles.size).filter(who => not world.rescuer_hours(who)[start..end].has(false))
    free = numbers(0, @sets).filter(set => not world.set_hours(set)[start..end].has(false))
    if world.most_teams(ready, free.size) < 2 {
      var gap = Gap {
        from: hour(start),
        until: hour(start),
        short_of: @shortage(ready, free.size, 2),
      }

      if periods.last() is some(:gap(so_far)) {
        gap = so_far
        _ = periods.pop()
      }

      periods.push(:gap(Gap { ..gap, until: hour(start + 1) }))
      world.now += 1
      continue
    }

    chosen = world.choose(ready)
    places = numbers(0, chosen.size).map(at => Place {
      rescuer: "P{chosen[at].1}",
      role: Name(chosen[at].0.name),
      set: "S{free[at]}",
      once_serviced: numbers(@now + 1, start + 1)
        .any(time => world.events.has(:service(time, free[at]))),
    })

    size = @team_size()
    periods.push(:wear(Wear {
      from: hour(start),
      until: hour(end),
      crew: places[..size],
      backup: places[size..],
    }))

    world.events += fire.events(
      start,
      Map.of(numbers(0, size), at => (chosen[at].1, some(free[at]))),
    )
    world.now = end
  }

  periods
}

fn World.missing_backup(self) -> Backups? {
  ready = numbers(0, @roles.size).filter(who => @rescuer_hours(who)[@now])
  teams = @most_teams(ready, numbers(0, @sets).count(set => @set_hours(set)[@now]))
  if teams >= @underground() { return none }
  Backups { teams_underground: @underground(), standing_by: teams }
}

// The first hour before the last call-out is back when a backup is missing.
fn World.first_without_backup(self, fire: Fire) -> World? {
  supposed = @supposing(fire)
  for now in @now..supposed.now {
    then = World { ..supposed, now }
    if then.missing_backup() is not none { return then }
  }

  none
}

// Checks the rota against the model, and returns it, or none if a call-out is overdue.
fn compare_rota(world: World, fire: Fire) -> Rota? {
  rota = relief.plan(
    world.brigade(),
    world.events.map(event => record(event)),
    hour(world.now),
    Incident {
      rota: 1h * fire.length,
      wear: 1h * fire.wear,
      celsius: Celsius.units(fire.celsius * 100),
      turnaround: fire.turnaround.map(hours => 1h * hours),
    },
  ) catch HistoryError(error) {
    expect error.problem is :overdue(_) and error.line == world.overdue_line(fire)
    return none
  }

  expect world.overdue_line(fire) is none
  periods = world.periods(fire)
  gaps = periods.filter_map(period => if period is :gap(gap) { gap.from } else { none })
  later_lines = numbers(1, world.events.size + 1)
    .filter(line => not world.events[line - 1].is_known_at(world.now))
  unbacked = world.first_without_backup(fire)
  missing_backup = unbacked?.missing_backup()
  breaks_at = if unbacked is some(then) { hour(then.now) } else { gaps.min() }
  expect rota == Rota { at: hour(world.now), breaks_at, missing_backup, periods, later_lines }
  rota
}

test "a rota matches the model" (seed: u64) {
  _ = compare_rota(generate_for_rota(seed), generate_fire(seed))
}

test "the generated incidents reach every kind of rota" {
  set_time_limit(120s)
  rotas = numbers(0, 1000)
    .filter_map(seed => compare_rota(generate_for_rota(u64(seed)), generate_fire(u64(seed))))
  expect rotas.size <= 990
  expect rotas.count(rota => rota.breaks_at is none and rota.periods.size > 5) >= 10
  expect rotas.count(rota => rota.periods.count(period => period is :gap(_)) > 2) >= 10
  expect rotas.count(rota => rota.periods.first() is some(:wear(it)) and it.from > rota.at) >= 10
  expect rotas.count(rota => rota.missing_backup?.standing_by == 0) >= 10
  expect rotas.count(rota => rota.missing_backup is some(it) and it.standing_by > 0) >= 10

  periods = rotas.flat_map(rota => rota.periods)
  expect periods.count(period => period is :wear(it) and it.crew.size > 2) >= 50
  expect periods.count(period => period is :wear(it) and it.backup[0].once_serviced) >= 50
  expect periods.count(period => period is :gap(it) and it.short_of.roles.is_empty()) >= 10
  expect periods.count(period => period is :gap(it) and it.short_of.sets == 0) >= 10
}

test "a rota with leave matches the model" (seed: u64) {
  _ = compare_rota(generate_for_rota(seed).with_leave(seed), generate_fire(seed))
}

test "the generated leaves change rotas in every way" {
  set_time_limit(120s)
  pairs = numbers(0, 1000).filter_map(seed => {
    (world, fire) = (generate_for_rota(u64(seed)), generate_fire(u64(seed)))
    (try compare_rota(world, fire), try compare_rota(world.with_leave(u64(seed)), fire))
  })

  expect pairs.count(((plain, it)) => plain.breaks_at is none and it.breaks_at is not none) >= 10
  expect pairs.count(((plain, it)) => it.breaks_at is none and it.periods != plain.periods) >= 10
}

// A small brigade with up to three call-outs still out. Before they're back, its clearances,
// practice and sets often lapse, and its rests and leaves often begin or end.
fn generate_mid_incident(seed: u64) -> (World, Fire) {
  var rng = random.new(seed), events = List<Event>(), team = Map<Role, Int>()
  for role in Role.all[..[1, 1, 2][rng.below(3)]] { team[role] = 1 }
  fire = Fire {
    length: rng.between(1, 8),
    wear: rng.between(3, 8),
    celsius: [20, 20, 27][rng.below(3)],
    turnaround: if rng.below(4) > 0 { rng.between(1, 2) } else { none },
  }

  // Each call-out has a backup to begin with, if the roles suit, and there are few to spare.
  now = 36
  trip = Trip { start: 0, end: none, celsius: 27, is_real: true, skills: [], crew: Map() }
  var people = rng.between(1, 2)
  for _ in 0..rng.between(1, 3) {
    size = if rng.below(6) == 0 { team.size + 1 } else { rng.between(1, team.size) }
    crew = Map.of(numbers(people, people + size), who => (who, some(who)))
    events.push(:trip(Trip { ..trip, start: now - rng.below(fire.wear), crew }))
    people += size + size.round_up(team.size)
  }

  drill = Trip { ..trip, celsius: 20, is_real: false, skills: [:smoke] }
  for who in 0..people {
    events.push(:fit(0, who, if rng.below(8) == 0 { now + rng.between(1, 8) } else { none }))
    events.push(:service(rng.between(2, 25), who))
    start = rng.below(25)
    events.push(:trip(Trip { ..drill, start, end: start + 1, crew: Map.of_pairs([(who, none)]) }))
  }

  // The first rescuer is resting after a hot exercise, in a set that hasn't been serviced since.
  end = now - rng.below(3)
  crew = Map.of_pairs([(0, some(0))])
  events.push(:trip(Trip { ..drill, start: end - 1, end, celsius: 27, crew }))
  for _ in 0..rng.below(people) {
    from = now + rng.between(0, 8)
    events.push(:leave(from, rng.below(people), from + rng.between(1, 4)))
  }

  rng.shuffle(edit events)
  rule = Rule {
    skill: :smoke,
    sessions: 1,
    within: 36,
    call_outs: rng.below(2),
    from_length: 0,
    from_celsius: none,
    needs_set: false,
  }

  world = World {
    team,
    minimum: 1,
    rules: [rule],
    roles: List.filled_by(people, _ => rng.sample(team.keys(), rng.between(1, team.size))),
    sets: people,
    events,
    now,
    join_within: [0, 2][rng.below(2)],
  }

  (world, fire)
}

// Works the rota and records it as planned. Returns the first of the library's own reports, one
// for each hour of it, that says that a backup is missing.
fn World.first_warning(self, fire: Fire, rota: Rota) -> Report? {
  var worked = @supposing(fire)
  for period in rota.periods {
    :wear(wear) = period else continue
    start = (wear.from - hour(0)) / 1h
    crew = Map.of(wear.crew, place => (number_in(place.rescuer), some(number_in(place.set))))
    worked.events += fire.events(start, crew)
    worked.now = start + fire.wear
  }

  for now in @now..=worked.now {
    report = World { ..worked, now }.report()
    if report.backups().are_missing() { return report }
  }

  none
}

fn number_in(name: Str) -> Int {
  name[1..].to_int() else panic("a name is a letter and a number")
}

fn expect_no_surprise(world: World, fire: Fire, rota: Rota) {
  warning = world.first_warning(fire, rota)
  expect warning?.backups() == rota.missing_backup
  if warning is some(report) { expect rota.breaks_at == report.at }
}

test "when a rota is worked, no report misses a backup unless the rota said so" (seed: u64) {
  (world, fire) = each(
    generate_mid_incident(seed),
    (generate_for_rota(seed).with_leave(seed), generate_fire(seed)),
  )

  if compare_rota(world, fire) is some(rota) { expect_no_surprise(world, fire, rota) }
}

test "the generated crews keep and lose their backups in every way" {
  set_time_limit(120s)
  var kept = 0, lost_later = 0, lost_past_the_end = 0, kept_by_a_return = 0, kept_by_a_service = 0
  for seed in 0..1000 {
    (world, fire) = generate_mid_incident(u64(seed))
    rota = compare_rota(world, fire) else panic("no call-out is overdue")
    expect_no_surprise(world, fire, rota)
    if rota.missing_backup is not none {
      if rota.breaks_at != rota.at { lost_later += 1 }
      if (rota.breaks_at else rota.at) >= hour(world.now + fire.length) { lost_past_the_end += 1 }
      continue
    }

    if world.underground() > 0 and rota.breaks_at is none { kept += 1 }
    if world.first_without_backup(Fire { ..fire, celsius: 33 }) is not none {
      kept_by_a_return += 1
    }

    if world.first_without_backup(Fire { ..fire, turnaround: none }) is not none {
      kept_by_a_service += 1
    }
  }

  expect kept >= 50 and lost_later >= 50 and lost_past_the_end >= 10
  expect kept_by_a_return >= 3 and kept_by_a_service >= 10
}
