// How the tests in this folder write a brigade and its history, and run the command on them.
//
// Names are separated by commas, and a colon adds a rescuer's roles or set, as in "Ada:BG1, Bram".
// A time is either written in full, or is a day and a time in January 2027, such as "05T08:00".
import json { quote }
import server/scenarios { CommandResult, run_command, write_file }
import ../brigade/tables { Celsius }

// Most tests replay this time. Those that give no --at run at `present`, four days later.
pub const replay = "--at 2027-01-05T08:00:00Z"

// The tables. By default, Ada and Bram each make a team, so the minimum is met while both are
// ready.
pub data Brigade {
  rescuers: Text = "Ada, Bram",  // Anyone who is given no role is a member.
  sets: Text = "BG1, BG2",
  retired: Text = "",
  team: Text = `{"member": 1}`,
  minimum_teams: Int = 1,
  practice: Text = `{}`,
  heat_rows: Text = `[{"from_celsius": 27, "rest": "24h"}]`,
  repeat_adds: Text = "12h",
  join_within: Text? = none,
  clearance_lasts: Text = "365d",
  service_lasts: Text = "180d",
  check_lasts: Text = "31d",
}

// Runs the command inside `with_tool`. Its errors call the tables "tables", and the history "-".
pub fn Brigade.run(self, options: Str, history: [Text]) -> CommandResult {
  write_file("tables", @as_json())
  run_command("tables - {options}", input: history.join("\n"))
}

fn Brigade.as_json(self) -> Text {
  rescuers = entries(@rescuers).map(entry => {
    (name, roles) = entry.cut(':')
    "{quote(name)}: {list((roles else "member").split(':').list())}"
  })

  """
    \{
      "team": {@team}, "minimum_teams": {@minimum_teams}, "clearance_lasts": "{@clearance_lasts}",
      "practice": {@practice},
      "heat": \{
        "rows": {@heat_rows}, "repeat_within": "72h", "repeat_adds": "{@repeat_adds}"
        {field("join_within", @join_within.map(span => quote(span)))}
      },
      "upkeep": \{"service_lasts": "{@service_lasts}", "check_lasts": "{@check_lasts}"},
      "rescuers": \{{rescuers.join(", ")}},
      "sets": {list(entries(@sets))}, "retired": {list(entries(@retired))}
    }
    """
}

// The start of most histories: a line that clears each rescuer, and then one that services each
// set, apart from any that the test leaves `unserviced`.
pub fn Brigade.prepared(self, unserviced: Str = "") -> List<Text> {
  entries(@rescuers).map(entry => cleared("01T00:00", entry.cut(':').0))
    + entries(@sets)
      .filter(set => not entries(unserviced).has(set))
      .map(set => serviced("01T00:00", set))
}

pub fn cleared(at: Str, rescuer: Str, until: Str? = none) -> Text {
  record("clearance", [
    time_field("at", at),
    name_field("rescuer", rescuer),
    time_field("until", until),
  ])
}

pub fn stood_down(at: Str, rescuer: Str) -> Text {
  record("stand_down", [time_field("at", at), name_field("rescuer", rescuer)])
}

pub fn on_leave(from: Str, until: Str, rescuer: Str) -> Text {
  record("leave", [
    name_field("rescuer", rescuer),
    time_field("from", from),
    time_field("until", until),
  ])
}

pub fn serviced(at: Str, set: Str) -> Text {
  record("service", [time_field("at", at), name_field("set", set)])
}

pub fn checked(at: Str, set: Str, passed: Bool) -> Text {
  record("check", [time_field("at", at), name_field("set", set), field("passed", "{passed}")])
}

pub fn call_out(start: Str, end: Str?, crew: Str, celsius: Celsius? = none) -> Text {
  record("call_out", outing_fields(start, end, crew, celsius))
}

pub fn exercise(
  start: Str,
  end: Str?,
  crew: Str,
  celsius: Celsius? = none,
  practice: Str? = "",
) -> Text {
  kinds = field("practice", practice.map(names => list(entries(names))))
  record("exercise", outing_fields(start, end, crew, celsius) + [kinds])
}

fn outing_fields(start: Str, end: Str?, crew: Str, celsius: Celsius?) -> List<Text> {
  members = entries(crew).map(entry => {
    (rescuer, set) = entry.cut(':')
    "{quote(rescuer)}: {set.map(name => quote(name)) else "null"}"
  })

  [
    time_field("start", start),
    time_field("end", end),
    field("celsius", celsius.map(degrees => degrees.text().without_trailing_zeros())),
    field("crew", "\{{members.join(", ")}}"),
  ]
}

fn record(kind: Str, fields: [Text]) -> Text { "\{\"type\": {quote(kind)}{fields.join("")}}" }

// A further field of a JSON object, with the comma before it, or nothing if it has no value.
fn field(key: Str, value: Text?) -> Text { value.map(text => ", {quote(key)}: {text}") else "" }

fn name_field(key: Str, name: Str) -> Text { field(key, quote(name)) }

fn time_field(key: Str, time: Str?) -> Text {
  field(key, time.map(text => quote(if text.has('-') { Text(text) } else { "2027-01-{text}:00Z" })))
}

fn entries(names: Str) -> List<Str> {
  if names.is_empty() { [] } else { names.split(',').map(name => name.trim()) }
}

fn list(names: [Str]) -> Text { "[{names.map(name => quote(name)).join(", ")}]" }
