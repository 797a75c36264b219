#!/bin/sh
# Plans a week for 100 rescuers with 50,000 records, in as many wears as are allowed. Every drill is
# hot, and recent enough to be a repeat, and everyone's first aid goes back to the very first.
set -eu

awk 'BEGIN {
  print "{\"team\": {\"captain\": 1, \"medic\": 1, \"member\": 8}, \"minimum_teams\": 1,"
  print "\"clearance_lasts\": \"2y\", \"practice\": {\"first aid\": {\"sessions\": 1, \"within\": \"2y\"},"
  print "\"smoke\": {\"sessions\": 4, \"within\": \"1y\", \"call_outs\": 2}},"
  print "\"heat\": {\"rows\": [{\"from_celsius\": 27, \"rest\": \"1m\"}],"
  print "\"repeat_within\": \"2y\", \"repeat_adds\": \"1ms\"},"
  print "\"upkeep\": {\"service_lasts\": \"1y\", \"check_lasts\": \"31d\"}, \"rescuers\": {"
  for (i = 0; i < 100; i++) {
    roles = i % 10 == 0 ? "\"captain\", " : i % 10 == 1 ? "\"medic\", " : ""
    printf "%s\"P%d\": [%s\"member\"]\n", (i ? "," : ""), i, roles
  }
  print "}, \"sets\": ["
  for (i = 0; i < 100; i++) printf "%s\"S%d\"\n", (i ? "," : ""), i
  print "]}"
}' > tables.json

awk 'BEGIN {
  for (i = 0; i < 100; i++) {
    printf "{\"type\": \"clearance\", \"at\": \"2026-01-01T00:00:00Z\", \"rescuer\": \"P%d\"}\n", i
    printf "{\"type\": \"service\", \"at\": \"2026-12-31T00:00:00Z\", \"set\": \"S%d\"}\n", i
  }
  for (n = 0; n < 49800; n++) {
    clock = sprintf("2026-%02d-%02dT%02d:%02d", n / 4200 + 1, n / 150 % 28 + 1, n % 150 / 10, n % 10)
    printf "{\"type\": \"exercise\", \"start\": \"%s:00Z\", \"end\": \"%s:30Z\", ", clock, clock
    printf "\"celsius\": 30, \"practice\": [\"%s\"], \"crew\": {", (n < 10 ? "first aid" : "smoke")
    for (i = n % 10 * 10; i < n % 10 * 10 + 10; i++) printf "%s\"P%d\": \"S%d\"", (i % 10 ? "," : ""), i, i
    print "}}"
  }
}' > history.jsonl

plan() {
  "$PROGRAM" tables.json history.jsonl --at 2027-01-01T00:00:00Z --rota 7d --wear 604.8s --celsius 30 "$@"
}

plan --turnaround 30m > out
grep -qxF 'Cover: unbroken' out
[ "$(grep -c '^  crew: ' out)" = 1000 ]

# Nine wears leave too few sets for a tenth, until the first crew's have been serviced.
plan --turnaround 2h > out || [ $? = 1 ]
grep -qxF 'Cover: breaks at 2027-01-01T01:30:43.2Z' out
grep -qxF '2027-01-01T01:30:43.2Z to 2027-01-01T02:10:04.8Z' out

# For 500 minutes, everyone is away for part of each. They come back a tenth of a second apart, and
# the first 20 make a crew and a backup.
awk 'BEGIN {
  for (i = 0; i < 100; i++) for (n = 0; n < 500; n++) {
    clock = sprintf("2027-01-01T%02d:%02d", n / 60, n % 60)
    printf "{\"type\": \"leave\", \"rescuer\": \"P%d\", \"from\": \"%s:00Z\", ", i, clock
    printf "\"until\": \"%s:3%d.%dZ\"}\n", clock, i / 10, i % 10
  }
}' >> history.jsonl

plan --turnaround 30m > out || [ $? = 1 ]
grep -qxF '2027-01-01T00:00:00Z to 2027-01-01T08:19:31.9Z' out
