// A small brigade, and shorthand for the tests.
import ./history { Check, Clearance, Leave, Outing, Record, Service, StandDown }
import ./tables { Celsius, Name, Tables }

pub const tables_json = """
  \{
    "team": \{"captain": 1, "member": 1},
    "minimum_teams": 1,
    "clearance_lasts": "1000h",
    "practice": \{"smoke": \{"sessions": 1, "within": "500h", "call_outs": 1}},
    "heat": \{
      "rows": [\{"from_celsius": 27, "rest": "12h"}, \{"from_celsius": 32.5, "rest": "24h"}],
      "repeat_within": "72h",
      "repeat_adds": "6h"
    },
    "upkeep": \{"service_lasts": "900h", "check_lasts": "600h"},
    "rescuers": \{
      "Ann": ["captain", "member"], "Bo": ["captain"], "Cy": ["member"], "Di": ["member"]
    },
    "sets": ["S1", "S2", "S3", "S4"],
    "retired": ["Old Tom", "S0", "ropes"]
  }
  """

pub fn small_brigade() -> Tables {
  tables.parse(tables_json) catch e { panic("{e}") }
}

// Everyone is cleared and drills in the first hours, and then all four sets are serviced.
pub fn prepared() -> List<Record> {
  ["Ann", "Bo", "Cy", "Di"].map(name => cleared(0, Name(name)))
    + [drill(1, 2, "Ann:S1 Cy:S2"), drill(3, 4, "Bo:S3 Di:S4")]
    + ["S1", "S2", "S3", "S4"].map(name => serviced(5, Name(name)))
}

pub fn hour(count: Int) -> Moment { Moment.epoch() + 1h * count }

// The crew is written as in "Ann:S1 Bo", where Bo wears no set.
pub fn outing(start: Int, end: Int?, crew: Str, celsius: Celsius = 20) -> Outing {
  var members = Map<Name, Name?>()
  for member in crew.words() {
    (rescuer, set) = member.cut(':')
    members[Name(rescuer)] = set.map(name => Name(name))
  }

  Outing { start: hour(start), end: end.map(count => hour(count)), celsius, crew: members }
}

pub fn drill(start: Int, end: Int?, crew: Str, celsius: Celsius = 20) -> Record {
  :exercise(Outing { ..outing(start, end, crew, celsius), practice: ["smoke"] })
}

pub fn call_out(start: Int, end: Int?, crew: Str, celsius: Celsius = 20) -> Record {
  :call_out(outing(start, end, crew, celsius))
}

pub fn cleared(at: Int, rescuer: Name, until: Int? = none) -> Record {
  :clearance(Clearance { at: hour(at), rescuer, until: until.map(count => hour(count)) })
}

pub fn stood_down(at: Int, rescuer: Name) -> Record {
  :stand_down(StandDown { at: hour(at), rescuer })
}

pub fn on_leave(from: Int, until: Int, rescuer: Name) -> Record {
  :leave(Leave { rescuer, from: hour(from), until: hour(until) })
}

pub fn serviced(at: Int, set: Name) -> Record { :service(Service { at: hour(at), set }) }

pub fn checked(at: Int, set: Name, passed: Bool) -> Record {
  :check(Check { at: hour(at), set, passed })
}
