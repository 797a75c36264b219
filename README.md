# Rescue Brigade Readiness

A Stet library, with a small command, that replays a mine rescue brigade's drills, call-outs, fitness clearances, leave and equipment checks. It says who can go underground now, which roles are short, when the brigade could field another team, and when it will next fall below its minimum. For a long incident, it plans a rota of relief crews.

## Run it

    stet build
    tmp/main demo/tables.json demo/history.jsonl --at 2027-01-09T08:00:00Z

That prints [demo/report.txt](demo/report.txt), which goes on to list each team, rescuer and set:

    Readiness at 2027-01-09T08:00:00Z
    Deployable teams: 0 (the minimum is 1)
    Minimum: NOT MET, then met from 2027-01-10T03:00:00Z until 2027-01-20T16:00:00Z
    Short of the minimum: 1 x captain, 1 x medic, 1 x member
    One more team: from 2027-01-10T03:00:00Z

Without `--at` it reports on the present. It then refuses a history in which an outing starts, or a stand-down or a failed check is dated, later than the present, since that's probably a mistyped time. Any other later record is left out with a warning, and with `--at` they all are. The exception is leave, which always counts, however far ahead it's booked.

`--json` prints the report as JSON, and a history named `-` is read from standard input. It exits with 0 if the minimum is met, 1 if it isn't, 2 for bad input and 3 if the output was lost.

## Plan a rota

    tmp/main demo/tables.json demo/history.jsonl --at 2027-01-10T08:00:00Z \
      --rota 8h --wear 2h --celsius 30 --turnaround 3h

That prints a rota for the 8 hours from the report's time, in place of the report:

    Rota at 2027-01-10T08:00:00Z
    Cover: breaks at 2027-01-10T10:00:00Z
    2027-01-10T08:00:00Z to 2027-01-10T10:00:00Z
      crew: Elin (captain, BG1), Femi (medic, BG2), Gus (member, BG3), Hana (member, BG5)
      backup: Ada (captain, BG6), Bram (medic, BG7), Ivo (member, BG8), Carys (member, BG9)
    2027-01-10T10:00:00Z to 2027-01-10T16:00:00Z
      gap: short of 1 x captain, 1 x medic, 1 x member, 4 sets

With no gap and no missing backup it says `Cover: unbroken` and exits with 0, and otherwise it exits with 1. It refuses, with 2, whatever the report does, and a call-out that doesn't fit its options, as below. `--rota`, `--wear` and `--celsius` go together, and `--turnaround` is optional. Each length has to be above zero, and `--rota` can't be more than 1,000 times `--wear`.

A crew that's already underground needs a backup at every moment until it's due back, even past the rota's end. The backup may change hands. Cover breaks at the first moment when the report would say `BACKUP MISSING`, if all that the rota supposes were recorded, and that moment's line follows. The wears and gaps, if there are any, are the same:

    Cover: breaks at 2027-01-05T08:01:00Z
    Teams underground: 1, with 0 standing by (BACKUP MISSING)

A rota applies the report's rules to the history up to the report's time and to all leave, with these as if recorded:
- Each planned wear is a call-out by its crew, lasting `--wear`, at `--celsius`. Standing by isn't work.
- A call-out that's still out ends `--wear` after it began, at `--celsius`. If that isn't after the report's time, its line is refused as overdue. Without `--at`, its line is also refused if it gives a later `end` than that, or a higher `celsius`. An exercise that's still out stays out.
- With `--turnaround`, each set that's worn in those call-outs gets a full service that long after its call-out ends, and each set that the report calls used gets one that long after the report's time. Nothing else is serviced. A set that relies on such a service is written `BG1 once serviced`.

It's filled like this:
- It begins when the last call-out that's still out ends, or else at the report's time.
- Each wear starts as the previous one ends. None starts at or after the rota's end, but the last may run past it.
- A wear needs one complete crew and a separate complete backup, whatever `minimum_teams` is. It names only rescuers and sets that are ready at its start and wouldn't lapse, or go on leave, before its end.
- When both can't be formed, there's one gap until they can, or until the rota's end. It gives the shortage for two teams at its start, counting only what may be named.
- Rescuers take turns. First come those with the fewest hot shifts that ended at most `repeat_within` before the wear starts. Ties go to the earliest end of their last outing (none is earliest), then the fewest different roles, then the tables' order.
- The crew's places are filled and then the backup's, in `team`'s order. Each goes to the first qualified rescuer who leaves all the remaining places fillable. The places take sets in the tables' order.

With `--json`, it prints one object:

| Field | Meaning |
|-|-|
| `at` | The report's time. |
| `breaks_at` | When a backup is first missing, or else when the first gap begins, or null if cover is unbroken. |
| `missing_backup` | Null, unless the report would say `BACKUP MISSING` at `breaks_at`. Then it's that line's numbers, such as `{"teams_underground": 1, "standing_by": 0}`. |
| `periods` | The wears and gaps, in order. Each has a `type`, which is `"wear"` or `"gap"`, and the times `from` and `until`. |
| a wear's `crew` and `backup` | Lists of places, such as `{"rescuer": "Ada", "role": "captain", "set": "BG1", "once_serviced": false}`. |
| a gap's `short_of` | The shortage, such as `{"roles": {"medic": 1}, "sets": 2}`. |
| `later_lines` | The lines of the history that were left out for their dates. |

## Use the library

The library is the folder src/brigade, and it reads no files and no clock. Copy it beside your code:

```stet
import ./brigade/history
import ./brigade/readiness
import ./brigade/tables

pub fn deployable_teams(tables_json: Str, history_lines: Str, now: Moment) -> Int {
  report = readiness.assess_present(tables.parse(tables_json), history.parse(history_lines), now)
  report.deployable.size
}
```

`assess_present` refuses records that are dated ahead, as the command does without `--at`. To replay another time, call `assess`, which leaves them out. Both count every leave. You can also build the `Tables` and `Record` values in code. `Report` is in [readiness.stet](src/brigade/readiness.stet).

For a rota, call `relief.plan_present(tables, records, now, incident)`, which refuses what the command does without `--at`, or `relief.plan` to replay another time. The incident is written as in `incidents.Incident { rota: 48h, wear: 2h, celsius: 30, turnaround: 3h }`, and values that the command would refuse fail with an `incidents.IncidentError`. The result is a `Rota`, in [relief.stet](src/brigade/relief.stet), which has the same fields as the JSON.

## The tables

One JSON object, as in [demo/tables.json](demo/tables.json). The demo's numbers are made up, so use your own. Lengths of time are written like `90d` or `1h30m`.

| Field | Meaning |
|-|-|
| `team` | Each role's places in one team, with the most important role first. |
| `minimum_teams` | How many deployable teams the brigade has to have. Each needs a backup team of its own. |
| `clearance_lasts` | The longest that a fitness clearance lasts. |
| `practice` | For each kind, everyone needs `sessions` that ended `within` the last so long. Up to `call_outs` of them (0 by default) may be real call-outs. A session has to reach `from_length` and `from_celsius` if they're given, and be done in a set unless `needs_set` is false. |
| `heat` | A rescuer's outing that starts at most `join_within` (zero by default) after their previous one ended is part of the same shift. A shift runs from its first start to its last end, breaks included, at the highest of its temperatures. It's hot if it reaches a row's `from_celsius` and `from_length`, and gets the longest `rest` of the `rows` that it reaches. Each earlier hot shift that ended at most `repeat_within` before it began adds `repeat_adds`. Time at work isn't rest, so any that's still owed is carried over. |
| `upkeep` | A set needs a full service every `service_lasts`, and a passed check or a service every `check_lasts`. After it's used or fails a check, only a full service brings it back. |
| `rescuers` | Each rescuer, with every role that they may fill. |
| `sets` | The breathing sets. |
| `retired` | Optional: other rescuers, sets and kinds of practice that the history may name. They're never counted. |

Give rescuers and sets different names. `retired` is one list for both, so set 7 can't be retired while there's a rescuer 7.

A list can't have two spellings of one name, such as `Ada` and `ADA`. For that, `i`, `I`, `ı` and `İ` count as one letter. So two different Turkish names such as `Kır` and `Kir` are refused too, and you have to add something to tell them apart, such as a first name. Each of these groups counts as one mark too, though `BG-1` and `BG1` are different:
- Apostrophes: U+0027, U+2018, U+2019 and U+02BC.
- Double quotes: U+0022, U+201C and U+201D.
- Hyphens and dashes: U+002D, U+2010 to U+2015, and U+2212.

## The history

One JSON record on each line, in any order, as in [demo/history.jsonl](demo/history.jsonl). Every time needs its offset from UTC, or a `Z`.

| `type` | Other fields |
|-|-|
| `exercise` | `start`, `end`, `celsius`, `crew`, and a list of the kinds of `practice` |
| `call_out` | `start`, `end`, `celsius`, `crew` |
| `clearance` | `at`, `rescuer`, and `until` if it ends early |
| `stand_down` | `at`, `rescuer`, who is unfit until their next clearance |
| `leave` | `rescuer`, who is away at `from` and back at `until` |
| `service` | `at`, `set` |
| `check` | `at`, `set`, `passed` |

`crew` gives each rescuer's set, or null if they wore none: `{"Ada": "BG1", "Bram": null}`. While a crew is still out, leave off `end` and `celsius`, and add them to that line when it's back.

Enter leave when it's booked, and change its `until` for an early return. While they're away, a rescuer isn't ready and takes no set. The report gives the reason, after any others, as `away until 2027-01-11T00:00:00Z`, or in JSON as `{"away": TIME}`. Leaves that overlap or touch count as one. Before a leave begins, the rescuer is ready only until then, and the forecast and any rota allow for it. Time away is rest, and clearances and practice run out as usual. An outing during leave is accepted, and doesn't end it.

Check what you type, since a mistyped temperature, or a time that's too early, can't be noticed. -30 typed for 30 is taken as a cool shift, and an end that's too early cuts a rest short.

## What's proved, and what isn't

These are proved of every report that the library returns, from its tables, its history up to the report's time and all its leave. Most of the claims are at the top of `assess` and `assess_present` in [readiness.stet](src/brigade/readiness.stet).

- **Rescuers.** A rescuer is listed as ready, or as lacking only a set, exactly when they're back, not on leave, cleared, in practice and rested. Their "until" is the first moment when that stops being so, and their set may lapse sooner. Everyone else in the tables is given a reason.
  - Nobody who is away at the report's time is called ready, with a set or without one.
  - A clearance never outlasts its limits, or overrules a newer verdict or a stricter one from the same moment.
  - Practice needs enough recent sessions that were long enough, hot enough and in a set, as the tables ask. Call-outs are credited only as the tables allow.
  - Rest goes by shifts, which are joined from each rescuer's finished outings as `join_within` says. It's as long as the heat table says, plus the extra for each repeat. Time in a shift never counts toward it, and any that was cut short is still owed.
  - An outing earns the same rest whether it's recorded whole or in two parts, once both have ended. The break has to be at most `join_within`, and the highest temperature the same. That's `parts_change_nothing` in [shifts.stet](src/brigade/shifts.stet).
- **Sets.** A set is available exactly when it has had a full service after every use and every failed check, and isn't due another service or a check. No other set is issued, and nobody goes without one while one is left.
- **Counting.** No rescuer and no set appears twice among the ready, and nobody is both ready and lacking a set.
- **Teams.** Every team has all its places filled, and nobody is given a place in an unfinished one. A deployable team and its backup are two different teams, neither of which has another duty. Each team that's on a call-out ties up a backup first. No arrangement of the ready rescuers and sets would make more teams, or more deployable ones.
- **The forecast.** If nothing more is recorded, it gives the most teams that could be deployed at every later moment. So the minimum is said to hold for exactly as long as it will, and one more team is promised for the first moment that there can be one.
- **Shortages.** Each gives the exact number of sets that are lacking.
- **The history.** There's no report if a record names a rescuer or a set that isn't in the tables, or if an outing has ended and its temperature is missing or below absolute zero. `later_lines` lists every record that's left out for its date, and never a leave.
- **The present.** A report from `assess_present` never leaves out an outing, a stand-down, a failed check or a leave. It refuses a history in which any of the first three is dated ahead, and otherwise gives the same report as `assess`.

These are proved of every rota that the library returns. They go by the same rules, as if the rota's earlier wears and all that it supposes had been recorded. The claims are at the top of `plan` and `plan_present` in [relief.stet](src/brigade/relief.stet).

- **Wears.** Every wear has a complete crew and backup. They're qualified for their places, and are ready with their sets from its start to its end. Nobody, and no set, is named twice in one wear, and nobody is named for one that their leave overlaps.
- **Gaps.** No gap covers a moment when any choice of rescuers and sets could start a wear. That takes the earlier wears as given, so other crews for those might have avoided the gap.
- **Services.** A set is marked `once serviced` exactly when it couldn't be issued for that wear without the supposed services. Which sets the report calls used, and so are supposed to be serviced, is only tested.
- **Cover.** The wears and gaps leave no time out, from when the last call-out is due back to the rota's end. Cover is said to break at the first moment when the crews that are already underground outnumber the teams that could stand by, and both numbers are exact. If there's no such moment, it breaks at the first gap. If the report says that a backup is missing, it breaks at once, with the report's numbers.
- **Backups.** If a rota shows no missing backup, and is worked and recorded as planned, every crew underground has a backup at every moment. That takes no account of the records in `later_lines`, such as a clearance that's dated ahead and ends early.
- **Refusals.** The library refuses bad values, what the report refuses and overdue call-outs, and nothing else, except that `plan_present` also refuses a call-out that's still out and is longer or hotter than a wear. A rota from `plan_present` never leaves out an outing, a stand-down, a failed check or a leave, and never supposes that a call-out is shorter or cooler than its line says.

Two things are proved of the command, without `--at`. It gives no report or rota if it has read an outing, a stand-down or a failed check that's dated ahead. And it gives no rota if it has read a call-out that the rota would take as shorter or cooler.

Checked on every call: everyone who is given a place in the report is qualified for it, none of a rescuer's finished outings overlap, and a wear that can be filled is filled. If a check failed, the program would stop with no report or rota.

Only tested:
- Against examples and a separate hour-by-hour model: which roles are short and by how many, when there would be another team given enough sets, and which reason is given for a rescuer or a set that isn't ready, including the time shown for the end of a rest or a leave. The model's brigades have up to three roles, two kinds of practice, 20 rescuers and a minimum of three.
- Against examples and the same model: whose turn it is in a rota, which sets they take, a gap's shortage, and that one gap isn't followed by another.
- By recording drawn rotas, and asking for a report at each hour: that the reports themselves first say `BACKUP MISSING` just when the rota did, or never.
- That a history with no leave gets the same report as before, by the earlier examples and the model.
- That sound tables and histories get a report, and that the other impossible ones are refused. The proofs tell people and sets apart by their exact names, so that includes refusing two spellings of one name.
- Which refusal comes first, and the line and values that it names.
- Reading the files and the options, passing every record on to the library, printing the report or the rota as text or JSON, and the exit code, by examples and damaged input.
