#!/bin/sh
# Runs the built program on far more than a brigade has: 1,000 rescuers and 1,000 sets, with 240,000
# records that are out of order. Every rescuer and every set lapses at a different time.
set -eu

awk 'BEGIN {
  print "{\"team\": {\"captain\": 1, \"medic\": 1, \"member\": 3}, \"minimum_teams\": 100,"
  print "\"clearance_lasts\": \"20y\", \"practice\": {\"smoke\": {\"sessions\": 4, \"within\": \"1y\"}},"
  print "\"heat\": {\"rows\": [{\"from_celsius\": 27, \"rest\": \"1d\"}],"
  print "\"repeat_within\": \"30d\", \"repeat_adds\": \"1h\"},"
  print "\"upkeep\": {\"service_lasts\": \"1y\", \"check_lasts\": \"330d\"}, \"rescuers\": {"
  for (i = 0; i < 1000; i++) {
    roles = i >= 800 ? "" : i >= 600 ? "\"captain\", " : i < 200 ? "\"medic\", " : ""
    printf "%s\"P%d\": [%s\"member\"]\n", (i ? "," : ""), i, roles
  }
  print "}, \"sets\": ["
  for (i = 0; i < 1000; i++) printf "%s\"S%d\"\n", (i ? "," : ""), i
  print "]}"
}' > tables.json

awk 'BEGIN {
  for (i = 0; i < 1000; i++) {
    printf "{\"type\": \"clearance\", \"at\": \"2017-01-01T00:00:00Z\", \"rescuer\": \"P%d\"}\n", i
    clock = sprintf("%02d:%02dZ", i / 60, i % 60)
    for (month = 119; month >= 0; month--) {
      day = sprintf("%d-%02d-15T", 2017 + month / 12, month % 12 + 1)
      printf "{\"type\": \"exercise\", \"start\": \"%s09:%s\", \"end\": \"%s11:%s\", ", day, clock, day, clock
      printf "\"celsius\": 30, \"practice\": [\"smoke\"], \"crew\": {\"P%d\": \"S%d\"}}\n", i, i
      printf "{\"type\": \"service\", \"at\": \"%s13:%s\", \"set\": \"S%d\"}\n", day, clock, i
    }
  }
}' > history.jsonl

"$PROGRAM" tables.json history.jsonl --at 2027-01-01T00:00:00Z > out
grep -qxF 'Deployable teams: 100 (the minimum is 100)' out
grep -qxF 'Minimum: met until 2027-09-15T11:00:00Z' out

# Just after the last drill, everyone is resting.
"$PROGRAM" tables.json history.jsonl --at 2026-12-15T20:00:00Z > out || [ $? = 1 ]
grep -qxF 'Minimum: NOT MET, then met from 2026-12-16T12:16:39Z until 2027-09-15T11:00:00Z' out

# If a month's break doesn't end a shift, everyone has worked one shift of ten years, with no repeats.
sed 's/"repeat_within"/"join_within": "31d", &/' tables.json > joined.json
"$PROGRAM" joined.json history.jsonl --at 2026-12-15T20:00:00Z > out || [ $? = 1 ]
grep -qxF 'Minimum: NOT MET, then met from 2026-12-16T11:16:39Z until 2027-09-15T11:00:00Z' out

# Everyone books two short leaves, no two at once. There's nobody to spare, so each costs a team.
awk 'BEGIN {
  for (i = 0; i < 1000; i++) for (month = 2; month <= 3; month++) {
    clock = sprintf("2027-%02d-01T%02d:%02d", month, i / 60, i % 60)
    printf "{\"type\": \"leave\", \"rescuer\": \"P%d\", \"from\": \"%s:00Z\", \"until\": \"%s:30Z\"}\n", i, clock, clock
  }
}' >> history.jsonl

"$PROGRAM" tables.json history.jsonl --at 2027-01-01T00:00:00Z > out
grep -qxF 'Minimum: met until 2027-02-01T00:00:00Z' out
[ "$(grep -c '^  from 2027-0[23]-01T.*:00Z  99 deployable$' out)" = 2000 ]
[ "$(grep -c '^  from 2027-0[23]-01T.*:30Z  100 deployable$' out)" = 2000 ]

# 99 crews are underground through all those leaves, with one team to spare. With a 100th, the first
# leave costs a backup.
awk 'BEGIN {
  for (n = 99; n >= 0; n--) {
    printf "{\"type\": \"call_out\", \"start\": \"2026-12-31T%02d:%02d:00Z\", \"crew\": {", n / 60, n % 60
    for (i = 100 + n * 5; i < 105 + n * 5; i++) printf "%s\"P%d\": \"S%d\"", (i % 5 ? "," : ""), i, i
    print "}}"
  }
}' >> history.jsonl

plan() {
  "$PROGRAM" tables.json - --at 2027-01-01T00:00:00Z --rota 1h --wear 70d --celsius 30 --turnaround 1h
}

sed '$d' history.jsonl | plan > out
grep -qxF 'Cover: unbroken' out

plan < history.jsonl > out || [ $? = 1 ]
grep -qxF 'Cover: breaks at 2027-02-01T00:00:00Z' out
grep -qxF 'Teams underground: 100, with 99 standing by (BACKUP MISSING)' out
