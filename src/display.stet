// Writes a report or a rota for people to read.
import time
import unicode
import ./brigade/readiness { Backups, Report }
import ./brigade/relief { Place, Rota }
import ./brigade/rescuers { Hold }
import ./brigade/sets { Status }
import ./brigade/tables { Name }
import ./brigade/teams { Shortage, Wearer }

pub fn text(report: Report) -> Text {
  summary(report)
    + section("Teams", team_rows(report))
    + section("Ready", report.muster.ready.map(wearer => ready_row(wearer, report)))
    + section("Not ready", not_ready_rows(report))
    + section("Sets", report.sets.map((name, status) => [Text(name), status_text(status)]))
    + section("Forecast, if nothing more is recorded", report.timeline.map(step => [
      "from {when(step.from)}",
      "{step.deployable} deployable",
    ]))
}

fn summary(report: Report) -> Text {
  var lines: List<Text> = ["Readiness at {when(report.at)}"]
  if later_warning(report.later_lines) is some(warning) { lines.push(warning) }
  lines.push("Deployable teams: {report.deployable.size} (the minimum is {report.minimum_teams})")
  if report.teams_underground > 0 { lines.push(backups_text(report.backups())) }
  lines.push(match report.minimum {
    :met(until) => "Minimum: met until {when(until)}"
    :recovers(period) =>
      "Minimum: NOT MET, then met from {when(period.from)} until {when(period.until)}"
    :stays_below => "Minimum: NOT MET, and waiting won't restore it"
  })

  if report.minimum is not :met(_) {
    lines.push("Short of the minimum: {shortage_text(report.short_of_minimum)}")
  }

  lines.push("One more team: {another_team(report)}")
  lines.push("Short of one more: {shortage_text(report.short_of_another)}")
  lines.join("\n") + "\n"
}

fn backups_text(backups: Backups) -> Text {
  warning = if backups.are_missing() { " (BACKUP MISSING)" } else { "" }
  "Teams underground: {backups.teams_underground}, with {backups.standing_by} standing by{warning}"
}

fn later_warning(later_lines: [Int]) -> Text? {
  first = try later_lines.first()
  count = later_lines.size.with_noun("later record", "later records")
  "WARNING: this leaves out {count}, starting on line {first}"
}

fn another_team(report: Report) -> Text {
  forecast = if report.another_team_at is some(at) {
    "from {when(at)}"
  } else {
    "not by waiting alone"
  }

  crewed = report.another_crewed_at else return forecast
  if report.another_team_at == crewed { return forecast }
  sooner = if crewed == report.at { "now" } else { "from {when(crewed)}" }
  "{forecast} ({sooner}, given enough serviced sets)"
}

fn shortage_text(shortage: Shortage) -> Text {
  var parts = shortage.roles.map((role, count) => "{count} x {role}")
  if shortage.sets > 0 { parts.push(shortage.sets.with_noun("set", "sets")) }
  parts.join(", ")
}

fn team_rows(report: Report) -> List<List<Text>> {
  var duties = List.filled_by(
    report.muster.teams,
    index => Text(
      if index < report.teams_underground { "backs up a team underground" } else { "has no backup" }
    ),
  )
  for pair in report.deployable {
    duties[pair.team - 1] = "deployable"
    duties[pair.backup - 1] = "backs up team {pair.team}"
  }

  List.filled_by(duties.size, index => ["team {index + 1}", duties[index]])
}

fn ready_row(wearer: Wearer, report: Report) -> List<Text> {
  until = report.ready_until.get(wearer.rescuer) else panic("everyone in the muster is listed")
  post = wearer.post.map(post => "team {post.team} {post.role}") else "reserve"
  [wearer.rescuer, "until {when(until)}", post, wearer.set]
}

fn not_ready_rows(report: Report) -> List<List<Text>> {
  report.muster.without_set.map(name => row(name, "no set is left")) + report.not_ready.map(
    (name, holds) => row(name, holds.map(hold => hold_text(hold)).join(", "))
  )
}

fn row(name: Name, note: Str) -> List<Text> { [name, note] }

fn hold_text(hold: Hold) -> Text {
  match hold {
    :out => "still out"
    :never_cleared => "never cleared as fit"
    :stood_down => "stood down as unfit"
    :clearance_expired => "clearance has expired"
    :needs_practice(name) => "needs {name} practice"
    :resting(until) => "resting until {when(until)}"
    :away(until) => "away until {when(until)}"
  }
}

fn status_text(status: Status) -> Text {
  match status {
    :available(until) => "available until {when(until)}"
    :in_use => "in use"
    :used => "used, and needs a full service"
    :failed_check => "failed a check, and needs a full service"
    :never_serviced => "needs its first full service"
    :service_overdue => "overdue for a full service"
    :check_overdue => "overdue for a check"
  }
}

pub fn rota_text(rota: Rota) -> Text {
  var lines: List<Text> = ["Rota at {when(rota.at)}"]
  if later_warning(rota.later_lines) is some(warning) { lines.push(warning) }
  lines.push(rota.breaks_at.map(at => "Cover: breaks at {when(at)}") else "Cover: unbroken")
  if rota.missing_backup is some(backups) { lines.push(backups_text(backups)) }
  for period in rota.periods {
    match period {
      :wear(wear) => {
        lines.push("{when(wear.from)} to {when(wear.until)}")
        lines.push("  crew: {places_text(wear.crew)}")
        lines.push("  backup: {places_text(wear.backup)}")
      }
      :gap(gap) => {
        lines.push("{when(gap.from)} to {when(gap.until)}")
        lines.push("  gap: short of {shortage_text(gap.short_of)}")
      }
    }
  }

  lines.join("\n") + "\n"
}

fn places_text(places: [Place]) -> Text {
  places
    .map(place => {
      condition = if place.once_serviced { " once serviced" } else { "" }
      "{place.rescuer} ({place.role}, {place.set}{condition})"
    })
    .join(", ")
}

fn section(title: Str, rows: [List<Text>]) -> Text {
  if rows.is_empty() { return "" }
  var out = "\n{title}\n"
  for line in unicode.format_table(rows, []).lines() { out.add("  {line}\n") }
  out
}

// Nothing is rounded, since that would show a rest ending early or a clearance ending late.
fn when(moment: Moment) -> Text { "{time.Timestamp.of(moment)}" }
