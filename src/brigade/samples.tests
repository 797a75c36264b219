// A small brigade, and shorthand for the tests.
import ./tables { Tables }

pub const tables_json = """
  \{
    "team": \{"captain": 1, "member": 1},
    "minimum_teams": 1,
    "clearance_lasts": "1000h",
    "practice": \{"smoke": \{"sessions": 1, "within": "500h", "call_outs": 1}},
    "heat": \{
      "rows": [\{"from_celsius": 27, "rest": "12h"}, \{"from_celsius": 32.5, "rest": "24h"}],
      "repeat_within": "72h",
      "repeat_adds": "6h"
    },
    "upkeep": \{"service_lasts": "900h", "check_lasts": "600h"},
    "rescuers": \{
      "Ann": ["captain", "member"], "Bo": ["captain"], "Cy": ["member"], "Di": ["member"]
    },
    "sets": ["S1", "S2", "S3", "S4"],
    "retired": ["Old Tom", "S0", "ropes"]
  }
  """

pub fn small_brigade() -> Tables {
  tables.parse(tables_json) catch e { panic("{e}") }
}
