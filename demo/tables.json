{
  "team": {"captain": 1, "medic": 1, "member": 2},
  "minimum_teams": 1,
  "clearance_lasts": "365d",
  "practice": {
    "apparatus": {"sessions": 2, "within": "90d", "call_outs": 1, "from_length": "2h"},
    "first aid": {"sessions": 1, "within": "365d", "needs_set": false}
  },
  "heat": {
    "rows": [
      {"from_celsius": 27, "rest": "12h"},
      {"from_celsius": 27, "from_length": "2h", "rest": "24h"},
      {"from_celsius": 33, "rest": "36h"}
    ],
    "repeat_within": "72h",
    "repeat_adds": "12h"
  },
  "upkeep": {"service_lasts": "180d", "check_lasts": "31d"},
  "rescuers": {
    "Ada": ["captain", "member"],
    "Bram": ["medic", "member"],
    "Carys": ["member"],
    "Dev": ["member"],
    "Elin": ["captain", "medic", "member"],
    "Femi": ["medic", "member"],
    "Gus": ["member"],
    "Hana": ["member"],
    "Ivo": ["member"],
    "Jo": ["captain", "member"]
  },
  "sets": ["BG1", "BG2", "BG3", "BG4", "BG5", "BG6", "BG7", "BG8", "BG9", "BG10"]
}
