// The library's entry point: replays a brigade's history, and reports how ready it is.
part proofs/readiness

import json { Json }
import ./forecast { Outlook, Step, Strength }
import ./history { Record }
import ./lineup { Candidate, are_distinct }
import ./rescuers { Hold, Standing }
import ./sets
import ./tables { Count, Name, Tables }
import ./teams { Muster, Pairing, Roles, Shortage }

// All that's said of the future supposes that nothing more is recorded. "Another" is one more
// deployable team than there are now.
pub data Report {
  at: Moment,
  deployable: List<Pairing>,
  teams_underground: Size,  // The first teams in the muster stand by for these.
  minimum_teams: Count,
  minimum: Outlook,
  short_of_minimum: Shortage,
  another_team_at: Moment?,
  another_crewed_at: Moment?,  // When it could be fielded if there were enough serviced sets.
  short_of_another: Shortage,
  timeline: List<Step>,
  muster: Muster,
  ready_until: Map<Name, Moment>,  // Everyone in the muster, with or without a set.
  not_ready: Map<Name, List<Hold>>,
  sets: Map<Name, sets.Status>,
  later_lines: List<Int>,  // The records that were left out because they're dated after `at`.
}

pub Report is Json { writes_null = true }

// The teams that are on call-outs, and how many of them have a complete team standing by.
pub data Backups { teams_underground: Size, standing_by: Size }

pub fn Backups.are_missing(self) -> Bool { @standing_by < @teams_underground }

pub fn Report.backups(self) -> Backups {
  Backups {
    teams_underground: @teams_underground,
    standing_by: min(@muster.teams, @teams_underground),
  }
}

// Everyone in the tables who, by the history up to `now`, may work at `moment`.
pub spec fn able_people(
  brigade: Tables,
  records: [Record],
  now: Moment,
  moment: Moment,
) -> [Candidate] {
  brigade.rescuers.entry_list()
    .filter(entry => rescuers.may_work(entry.key, records, brigade, now, moment))
    .map(entry => Candidate { name: entry.key, roles: entry.value })
}

// How many sets in the tables may, by the history up to `now`, be issued at `moment`.
pub spec fn usable_sets(brigade: Tables, records: [Record], now: Moment, moment: Moment) -> Int {
  brigade.sets.count(set => sets.may_be_issued(set, records, brigade.upkeep, now, moment))
}

// Those people and sets can be arranged into this many complete teams.
pub spec fn can_field(
  brigade: Tables,
  records: [Record],
  now: Moment,
  moment: Moment,
  roles: Roles,
  count: Int,
) -> Bool {
  people = able_people(brigade, records, now, moment)
  teams.can_form(people, usable_sets(brigade, records, now, moment), roles, count)
}

// How many backups this record ties up: one for each team, or part of one, that's on a call-out.
pub spec fn backups_for(record: Record, team_size: Int, now: Moment) -> Int {
  :call_out(outing) = record else return 0
  is_back = outing.end is some(end) and end <= now
  if outing.start > now or is_back or team_size < 1 { return 0 }
  (outing.crew.size + team_size - 1) / team_size
}

// Reports on the present, as `assess` does, but also fails with a `history.HistoryError` if that
// would leave out an outing, a stand-down or a failed check. Read the clock after the records,
// or one that was made in between would seem to be dated ahead.
pub fn assess_present(brigade: Tables, records: [Record], now: Moment) -> Report uses nothing {
  claim if succeeds { identical(result, assess(brigade, records, now)) }

  // It refuses just the histories that have such a record, of those that `assess` accepts.
  claim if assess(brigade, records, now) returns _ {
    succeeds == history.has_no_bad_news_ahead(records, now)
  }

  // This comes first, so that a history that can't be true at any time is refused for that.
  report = assess(brigade, records, now)
  history.check_not_ahead(records, now)
  report
}

// Reports on the brigade as it stood at `now`, and leaves out every later record but a leave, so
// use `assess_present` to decide who goes underground. The records may be in any order. Fails with
// a `tables.TablesError` or a `history.HistoryError` if what it's given can't be true.
pub fn assess(brigade: Tables, records: [Record], now: Moment) -> Report uses nothing {
  // 1. What it's given

  // There's no report if the tables list a set twice.
  claim if succeeds { brigade.sets.all_distinct(set => set) }

  // Nobody's rest is worked out from a temperature that's missing or impossible.
  claim if succeeds {
    every record in records { record.was_measured() }
  }

  // No stand-down, fault or use is passed over because its name was misspelled.
  claim if succeeds {
    every record in records { record.names_no_stranger(brigade) }
  }

  // Nor is one left out for its date without a warning. A leave is never warned of.
  claim if succeeds {
    result.at == now and every index, record in records {
      result.later_lines.has(index + 1) == (record.at() > now and record is not :leave(_))
    }
  }

  // 2. Rescuers

  // Everyone in the tables is either in the muster, until just when they next lapse or go away, or
  // given a reason.
  claim if succeeds {
    every name, _ in brigade.rescuers {
      may_work = rescuers.may_work(name, records, brigade, now, now)
      result.muster.lists(name) == may_work
        and (result.not_ready.get(name) is some(holds) and not holds.is_empty()) != may_work
        and if may_work {
          result.ready_until.get(name) is some(until) and every moment: Moment {
            if moment <= until or not rescuers.is_on_leave(name, records, until) {
              rescuers.may_work(name, records, brigade, now, moment) == (now <= moment < until)
            }
          }
        } else {
          not result.ready_until.has(name)
        }
    }
  }

  // Nobody is issued a set unless the history has them back, cleared, rested and in practice.
  claim if succeeds {
    every wearer in result.muster.ready {
      rescuers.may_work(wearer.rescuer, records, brigade, now, now)
    }
  }

  // Nobody who is away is called ready, with a set or without one.
  claim if succeeds {
    every record in records {
      if record is :leave(leave) and leave.from <= now < leave.until {
        not result.muster.lists(leave.rescuer)
      }
    }
  }

  // 3. Sets

  // Every set in the tables is listed, and is called available for just as long as it may be
  // issued.
  claim if succeeds {
    every set in brigade.sets {
      result.sets.get(set) is some(status) and every moment: Moment {
        if moment >= now {
          status.is_available(moment)
            == sets.may_be_issued(set, records, brigade.upkeep, now, moment)
        }
      }
    }
  }

  // No set is issued unless it has had a full service since it was last used or failed a check.
  claim if succeeds {
    every wearer in result.muster.ready { sets.is_freshly_serviced(records, wearer.set, now) }
  }

  // No set is issued that's due a service or a check, or that isn't the brigade's.
  claim if succeeds {
    every wearer in result.muster.ready {
      brigade.sets.has(wearer.set)
        and sets.may_be_issued(wearer.set, records, brigade.upkeep, now, now)
    }
  }

  // Nobody goes without a set while one is left.
  claim if succeeds {
    result.muster.without_set.is_empty()
      or result.muster.ready.size == usable_sets(brigade, records, now, now)
  }

  // 4. Teams

  // No person or breathing set is counted twice.
  claim if succeeds {
    teams.counts_nothing_twice(result.muster.ready) and result.muster.keeps_lists_apart()
  }

  // Whoever is issued a set is in the tables, and only has a place in a role of their own.
  claim if succeeds {
    every wearer in result.muster.ready {
      brigade.rescuers.get(wearer.rescuer) is some(own)
        and (if wearer.post is some(post) { own.has(post.role) } else { true })
    }
  }

  // A deployable team and its backup are two different teams, and both are complete.
  claim if succeeds {
    teams.are_complete(result.muster, teams.roles_of(brigade.team))
      and teams.are_paired(result.deployable, result.muster.teams, result.teams_underground)
  }

  // Every team that's on a call-out ties up a backup.
  claim if succeeds {
    roles = teams.roles_of(brigade.team)
    result.teams_underground == records.sum(record => backups_for(record, roles.size, now))
  }

  // The brigade is told of as many teams as it could form, and no two that are free go unpaired.
  claim if succeeds {
    roles = teams.roles_of(brigade.team)
    result.deployable.size == max(result.muster.teams - result.teams_underground, 0) / 2
      and every count: Int {
        can_field(brigade, records, now, now, roles, count) == (count <= result.muster.teams)
      }
  }

  // Each shortage asks for just the sets that its teams and their backups lack.
  claim if succeeds {
    team_size = teams.roles_of(brigade.team).size
    spare = usable_sets(brigade, records, now, now) - result.teams_underground * team_size
    result.short_of_minimum.sets == max(2 * brigade.minimum_teams * team_size - spare, 0)
      and result.short_of_another.sets
        == max(2 * (result.deployable.size + 1) * team_size - spare, 0)
  }

  // 5. The future

  // The forecast gives the most teams that could be deployed, at every moment from now on.
  claim if succeeds {
    roles = teams.roles_of(brigade.team)
    every moment: Moment {
      every count: Size {
        if moment >= now and count > 0 {
          can_field(brigade, records, now, moment, roles, result.teams_underground + 2 * count)
            == (count <= forecast.deployable_at(result.timeline, moment))
        }
      }
    }
  }

  // The minimum is said to hold for exactly as long as it will.
  claim if succeeds {
    roles = teams.roles_of(brigade.team)
    needed = result.teams_underground + 2 * brigade.minimum_teams
    every moment: Moment {
      if moment >= now {
        result.minimum.agrees(now, moment, can_field(brigade, records, now, moment, roles, needed))
      }
    }
  }

  // One more team is promised for the first moment that there can be one.
  claim if succeeds {
    roles = teams.roles_of(brigade.team)
    needed = result.teams_underground + 2 * (result.deployable.size + 1)
    (result.another_team_at else now) >= now and every moment: Moment {
      if now <= moment <= (result.another_team_at else moment) {
        can_field(brigade, records, now, moment, roles, needed)
          == (result.another_team_at == moment)
      }
    }
  }

  brigade.check()
  history.check(records, brigade)

  standings = rescuers.standings(records, brigade, now)
  statuses = sets.statuses(brigade.sets, records, brigade.upkeep, now)
  people = ready_people(standings, brigade, now)
  free_sets = available_sets(statuses)
  roles = teams.roles_of(brigade.team)
  underground = count_underground(records, roles.size, now)
  muster = teams.muster(people, free_sets, roles)
  deployable = teams.pair_up(muster.teams, underground)

  strength = strength_of(standings, statuses, brigade, roles, underground)
  timeline = strength.timeline(now)
  another = deployable.size + 1
  another_team_at = forecast.first_with(timeline, another)

  // The muster was formed from all the people and sets that the history allows.
  proof as_the_history_says(people, standings, statuses, brigade, records, now, now)
  prove every count: Int {
    can_field(brigade, records, now, now, roles, count) == (count <= muster.teams)
  } by {
    counts_the_same(people, free_sets.size, brigade, records, now, now, roles, count)
  }

  // So was each moment of the forecast.
  prove every moment: Moment {
    if moment >= now {
      every count: Size {
        if count > 0 {
          can_field(brigade, records, now, moment, roles, underground + 2 * count)
            == (count <= forecast.deployable_at(timeline, moment))
        }
      }
    }
  } by {
    ready = strength.ready_at(moment)
    most = forecast.deployable_at(timeline, moment)
    as_the_history_says(ready, standings, statuses, brigade, records, now, moment)
    follows_the_history(strength, brigade, records, now, moment, most)
  }

  Report {
    at: now,
    teams_underground: underground,
    minimum_teams: brigade.minimum_teams,
    minimum: forecast.outlook(timeline, brigade.minimum_teams),
    short_of_minimum: teams.shortage(
      people,
      free_sets.size,
      brigade.team,
      underground + 2 * brigade.minimum_teams,
    ),
    another_team_at,
    another_crewed_at: strength.first_crewed(another, now),
    short_of_another: teams.shortage(
      people,
      free_sets.size,
      brigade.team,
      underground + 2 * another,
    ),
    ready_until: ready_until(standings, now),
    not_ready: not_ready(standings, now),
    later_lines: later_lines(records, now),
    deployable,
    timeline,
    muster,
    sets: statuses,
  }
}

fn strength_of(
  standings: Map<Name, Standing>,
  statuses: Map<Name, sets.Status>,
  brigade: Tables,
  roles: Roles,
  underground: Size,
) -> Strength {
  claim result.lists_nobody_twice() and result.roles == roles and result.underground == underground
  claim every moment: Moment {
    are_ready_at(result.ready_at(moment), standings, brigade, moment)
  }

  claim every moment: Moment {
    result.sets_at(moment) == statuses.count((_, status) => status.is_available(moment))
  }

  Strength {
    people: standings.map((name, standing) => (candidate(name, brigade), standing)),
    sets_until: sets_until(statuses),
    roles,
    underground,
  }
}

fn candidate(name: Name, brigade: Tables) -> Candidate {
  Candidate {
    name,
    roles: brigade.rescuers.get(name) else panic("only the tables' rescuers have a standing"),
  }
}

fn ready_people(standings: Map<Name, Standing>, brigade: Tables, now: Moment) -> List<Candidate> {
  claim are_distinct(result)
  claim are_ready_at(result, standings, brigade, now)

  var people = List<Candidate>()
  for name, standing in standings {
    invariant are_distinct(people) and every person in people { not _rest.has(person.name) }

    if standing.is_ready(now) { people.push(candidate(name, brigade)) }
  }

  people
}

fn available_sets(statuses: Map<Name, sets.Status>) -> List<Name> {
  claim every i in 0..result.size {
    every j in 0..i { result[i] != result[j] }
  }

  claim every name in result { statuses.get(name) is some(:available(_)) }
  claim result.size == statuses.count((_, status) => status is :available(_))

  var names = List<Name>()
  for name, status in statuses {
    if status is :available(_) { names.push(name) }
  }

  names
}

fn sets_until(statuses: Map<Name, sets.Status>) -> List<Moment> {
  claim every moment: Moment {
    result.count(until => moment < until)
      == statuses.count((_, status) => status.is_available(moment))
  }

  var ends = List<Moment>()
  for _, status in statuses {
    invariant every moment: Moment {
      ends.count(until => moment < until)
          + _rest.entry_list().count(left => left.value.is_available(moment))
        == statuses.count((_, each) => each.is_available(moment))
    }

    if status is :available(until) { ends.push(until) }
  }

  ends
}

// A crew that's larger than a team counts as several teams.
pub fn count_underground(records: [Record], team_size: Size, now: Moment) -> Size {
  require team_size > 0
  claim result == records.sum(record => backups_for(record, team_size, now))

  var count: Size = 0
  for record in records {
    if record is :call_out(outing) and outing.start <= now and outing.ended_by(now) is none {
      count += outing.crew.size.ceil_div(team_size)
    }
  }

  count
}

fn ready_until(standings: Map<Name, Standing>, now: Moment) -> Map<Name, Moment> {
  claim every name, standing in standings {
    if standing.is_ready(now) {
      result.get(name) == standing.ready_until(now)
    } else {
      not result.has(name)
    }
  }

  var found = Map<Name, Moment>()
  for name, standing in standings {
    if standing.is_ready(now) { found[name] = standing.ready_until(now) }
  }

  found
}

fn not_ready(standings: Map<Name, Standing>, now: Moment) -> Map<Name, List<Hold>> {
  claim every name, standing in standings {
    if standing.is_ready(now) { not result.has(name) } else { result.get(name) == standing.holds }
  }

  var found = Map<Name, List<Hold>>()
  for name, standing in standings {
    if not standing.is_ready(now) { found[name] = copy standing.holds }
  }

  found
}

fn later_lines(records: [Record], now: Moment) -> List<Int> {
  claim every index, record in records { result.has(index + 1) == record.is_left_out(now) }

  var lines = List<Int>()
  for index, record in records {
    if record.is_left_out(now) { lines.push(index + 1) }
  }

  lines
}
