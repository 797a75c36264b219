// Why it's enough to count the teams whenever someone returns or goes away, or something lapses.
part of forecast

spec fn rises_from(moments: [Moment], now: Moment) -> Bool {
  moments.size > 0 and moments[0] == now and every i in 0..moments.size {
    every j in 0..i { moments[j] < moments[i] }
  }
}

spec fn Strength.only_changes_at(self, moments: [Moment], now: Moment) -> Bool {
  (every until in @sets_until { until <= now or moments.has(until) })
    and every (_, standing) in @people {
      (standing.from <= now or moments.has(standing.from))
        and (standing.until <= now or moments.has(standing.until))
        and every away in standing.calendar.absences {
          (away.from <= now or moments.has(away.from))
            and (away.until <= now or moments.has(away.until))
        }
    }
}

proof fn nothing_changes(
  strength: Strength,
  moments: [Moment],
  now: Moment,
  at: Int,
  time: Moment,
) {
  require 0 <= at < moments.size, rises_from(moments, now), strength.only_changes_at(moments, now)
  claim if time >= moments[at] and (at + 1 == moments.size or time < moments[at + 1]) {
    identical(strength.ready_at(time), strength.ready_at(moments[at]))
      and strength.sets_at(time) == strength.sets_at(moments[at])
  }
}
