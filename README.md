# Rescue Brigade Readiness

This program tells a mine rescue brigade who can go underground now. A rescuer needs a current fitness clearance, recent practice, enough rest after hot work and a serviced breathing set. A team can be deployed only when a separate team is ready to back it up.

You give it two files. The [tables](#the-tables) hold the brigade's people, sets and rules, and the [history](#the-history) holds its exercises, call-outs, clearances, leave and equipment checks. It reports who is ready, which roles are short, when the brigade could field another team, and when it will next fall below its minimum. For a long incident, it can also plan a rota of relief crews. Read its [limits](#limits-that-a-brigade-has-to-know) before you rely on it.

It's written in Stet, as a library with a small command.

## Get a report

Run these commands in the project's folder, to build the program and report on the demo brigade:

    stet build
    tmp/main demo/tables.json demo/history.jsonl --at 2027-01-09T08:00:00Z

The report begins like this, and goes on to list each team, rescuer and set. All of it is in [demo/report.txt](demo/report.txt).

    Readiness at 2027-01-09T08:00:00Z
    Deployable teams: 0 (the minimum is 1)
    Minimum: NOT MET, then met from 2027-01-10T03:00:00Z until 2027-01-20T16:00:00Z
    Short of the minimum: 1 x captain, 1 x medic, 1 x member
    One more team: from 2027-01-10T03:00:00Z

Here one team is ready, but it has no backup until more rescuers have finished their rest.

The option `--at` replays the history up to that time. Without it, the report is on the present. The command then refuses a history in which an outing (an exercise or a call-out) starts, or a stand-down or a failed check is dated, later than the present, since that's probably a mistyped time. Any other later record is left out with a warning, and with `--at` they all are. The exception is leave, which always counts, however far ahead it's booked.

The option `--json` prints the report as JSON, and a history named `-` is read from standard input. The command exits with 0 if the minimum is met, 1 if it isn't, 2 for bad input and 3 if the output was lost.

## Plan a rota

A rota is a series of wears. In each wear, one crew works in breathing sets while another stands by as its backup. This command plans 8 hours of 2-hour wears at 30 °C, and supposes that a used set takes 3 hours to service:

    tmp/main demo/tables.json demo/history.jsonl --at 2027-01-10T08:00:00Z \
      --rota 8h --wear 2h --celsius 30 --turnaround 3h

It prints the rota, which runs from the report's time, in place of the report:

    Rota at 2027-01-10T08:00:00Z
    Cover: breaks at 2027-01-10T10:00:00Z
    2027-01-10T08:00:00Z to 2027-01-10T10:00:00Z
      crew: Elin (captain, BG1), Femi (medic, BG2), Gus (member, BG3), Hana (member, BG5)
      backup: Ada (captain, BG6), Bram (medic, BG7), Ivo (member, BG8), Carys (member, BG9)
    2027-01-10T10:00:00Z to 2027-01-10T16:00:00Z
      gap: short of 1 x captain, 1 x medic, 1 x member, 4 sets

With no gap and no missing backup it says `Cover: unbroken` and exits with 0, and otherwise it exits with 1. It refuses, with 2, whatever the report does, and a call-out that doesn't fit its options, as below. `--rota`, `--wear` and `--celsius` go together, and `--turnaround` is optional. Each length has to be above zero, and `--rota` can't be more than 1,000 times `--wear`.

A crew that's already underground needs a backup at every moment until it's due back, even past the rota's end. The backup may change hands. Cover breaks at the first moment when the report would say `BACKUP MISSING`, if all that the rota supposes were recorded, and that moment's line follows. The wears and gaps, if there are any, are the same:

    Cover: breaks at 2027-01-05T08:01:00Z
    Teams underground: 1, with 0 standing by (BACKUP MISSING)

A rota applies the report's rules to the history up to the report's time and to all leave, with these as if recorded:
- Each planned wear is a call-out by its crew, lasting `--wear`, at `--celsius`. Standing by isn't work.
- A call-out that's still out ends `--wear` after it began, at `--celsius`. If that isn't after the report's time, its line is refused as overdue. Without `--at`, its line is also refused if it gives a later `end` than that, or a higher `celsius`. An exercise that's still out stays out.
- With `--turnaround`, each set that's worn in those call-outs gets a full service that long after its call-out ends, and each set that the report calls used gets one that long after the report's time. Nothing else is serviced. A set that relies on such a service is written `BG1 once serviced`.

A rota is filled like this:
- It begins when the last call-out that's still out ends, or else at the report's time.
- Each wear starts as the previous one ends. None starts at or after the rota's end, but the last may run past it.
- A wear needs one complete crew and a separate complete backup, whatever `minimum_teams` is. It names only rescuers and sets that are ready at its start and wouldn't lapse, or go on leave, before its end.
- When both can't be formed, there's one gap until they can, or until the rota's end. It gives the shortage for two teams at its start, counting only what may be named.
- Rescuers take turns. First come those with the fewest hot shifts that ended at most `repeat_within` before the wear starts. Ties go to the earliest end of their last outing (none is earliest), then the fewest different roles, then the tables' order.
- The crew's places are filled and then the backup's, in `team`'s order. Each goes to the first qualified rescuer who leaves all the remaining places fillable. The places take sets in the tables' order.

With `--json`, it prints one object:

| Field | Meaning |
|-|-|
| `at` | The report's time. |
| `breaks_at` | When a backup is first missing, or else when the first gap begins, or null if cover is unbroken. |
| `missing_backup` | Null, unless the report would say `BACKUP MISSING` at `breaks_at`. Then it's that line's numbers, such as `{"teams_underground": 1, "standing_by": 0}`. |
| `periods` | The wears and gaps, in order. Each has a `type`, which is `"wear"` or `"gap"`, and the times `from` and `until`. |
| a wear's `crew` and `backup` | Lists of places, such as `{"rescuer": "Ada", "role": "captain", "set": "BG1", "once_serviced": false}`. |
| a gap's `short_of` | The shortage, such as `{"roles": {"medic": 1}, "sets": 2}`. |
| `later_lines` | The lines of the history that were left out for their dates. |

## The tables

The tables are one JSON object, as in [demo/tables.json](demo/tables.json). The demo's numbers are made up, so use your own. Lengths of time are written like `90d` or `1h30m`.

| Field | Meaning |
|-|-|
| `team` | Each role's places in one team, with the most important role first. |
| `minimum_teams` | How many deployable teams the brigade has to have. Each needs a backup team of its own. |
| `clearance_lasts` | The longest that a fitness clearance lasts. |
| `practice` | For each kind, everyone needs `sessions` that ended `within` the last so long. Up to `call_outs` of them (0 by default) may be real call-outs. A session has to reach `from_length` and `from_celsius` if they're given, and be done in a set unless `needs_set` is false. |
| `heat` | A rescuer's outing that starts at most `join_within` (zero by default) after their previous one ended is part of the same shift. A shift runs from its first start to its last end, breaks included, at the highest of its temperatures. It's hot if it reaches a row's `from_celsius` and `from_length`, and gets the longest `rest` of the `rows` that it reaches. Each earlier hot shift that ended at most `repeat_within` before it began adds `repeat_adds`. Time at work isn't rest, so any that's still owed is carried over. |
| `upkeep` | A set needs a full service every `service_lasts`, and a passed check or a service every `check_lasts`. After it's used or fails a check, only a full service brings it back. |
| `rescuers` | Each rescuer, with every role that they may fill. |
| `sets` | The breathing sets. |
| `retired` | Optional: other rescuers, sets and kinds of practice that the history may name. They're never counted. |

Give rescuers and sets different names. `retired` is one list for both, so set 7 can't be retired while there's a rescuer 7.

A list can't have two spellings of one name, such as `Ada` and `ADA`. For that, `i`, `I`, `ı` and `İ` count as one letter. So two different Turkish names such as `Kır` and `Kir` are refused too, and you have to add something to tell them apart, such as a first name. Each of these groups counts as one mark too, though `BG-1` and `BG1` are different:
- Apostrophes: U+0027, U+2018, U+2019 and U+02BC.
- Double quotes: U+0022, U+201C and U+201D.
- Hyphens and dashes: U+002D, U+2010 to U+2015, and U+2212.

## The history

The history has one JSON record on each line, in any order, as in [demo/history.jsonl](demo/history.jsonl). Every time needs its offset from UTC, or a `Z`.

| `type` | Other fields |
|-|-|
| `exercise` | `start`, `end`, `celsius`, `crew`, and a list of the kinds of `practice` |
| `call_out` | `start`, `end`, `celsius`, `crew` |
| `clearance` | `at`, `rescuer`, and `until` if it ends early |
| `stand_down` | `at`, `rescuer`, who is unfit until their next clearance |
| `leave` | `rescuer`, who is away at `from` and back at `until` |
| `service` | `at`, `set` |
| `check` | `at`, `set`, `passed` |

`crew` gives each rescuer's set, or null if they wore none: `{"Ada": "BG1", "Bram": null}`. While a crew is still out, leave off `end` and `celsius`, and add them to that line when it's back.

Enter leave when it's booked, and change its `until` for an early return. While they're away, a rescuer isn't ready and takes no set. The report gives the reason, after any others, as `away until 2027-01-11T00:00:00Z`, or in JSON as `{"away": TIME}`. Leaves that overlap or touch count as one. Before a leave begins, the rescuer is ready only until then, and the forecast and any rota allow for it. Time away is rest, and clearances and practice run out as usual. An outing during leave is accepted, and doesn't end it.

## Limits that a brigade has to know

**What the report can't see**
- A history that's been cut short can't be noticed. If its last call-out is lost, people who need rest can be called ready.
- A mistyped temperature, or a time that's too early, can't be noticed either. Any temperature from absolute zero up is believed, so -30 typed for 30 is taken as a cool shift. An end that's too early cuts a rest short.
- One person can be listed twice in letters of different alphabets that look alike, such as a Latin `A` and a Cyrillic `А`.

**What "ready" doesn't promise**
- A deployable team is ready at the report's time, and may have only a minute left before something lapses or a leave begins. Its sets may lapse before its rescuers do, so read the list of sets too.
- A long shift earns more rest only if the heat table has a row for it. So four hours of hot work with no break can earn less rest than two shifts of two hours.

**What a rota doesn't promise**
- Cool work and standing by earn no rest, so a rota can keep the same people on duty for days.
- Any call-out that's still out counts as cover, however few are on it.
- Turns don't look ahead to leave, so a rota can have a gap that another order would have avoided.
- A rota takes no account of the later records that it warns of. If a clearance is dated ahead and ends early, the rota may still name that rescuer, or count on them as a backup.

## Use the library

The library is the folder src/brigade, and it reads no files and no clock. Copy it beside your code:

```stet
import ./brigade/history
import ./brigade/readiness
import ./brigade/tables

pub fn deployable_teams(tables_json: Str, history_lines: Str, now: Moment) -> Int {
  report = readiness.assess_present(tables.parse(tables_json), history.parse(history_lines), now)
  report.deployable.size
}
```

`assess_present` refuses records that are dated ahead, as the command does without `--at`. To replay another time, call `assess`, which leaves them out. Both count every leave. You can also build the `Tables` and `Record` values in code. `Report` is in [readiness.stet](src/brigade/readiness.stet).

For a rota, call `relief.plan_present(tables, records, now, incident)`, which refuses what the command does without `--at`, or `relief.plan` to replay another time. The incident is written as in `incidents.Incident { rota: 48h, wear: 2h, celsius: 30, turnaround: 3h }`, and values that the command would refuse fail with an `incidents.IncidentError`. The result is a `Rota`, in [relief.stet](src/brigade/relief.stet), which has the same fields as the JSON.

## What's proved, and what's only tested

These are proved of every report that the library returns, from its tables, its history up to the report's time and all its leave. Most of the claims are on `assess` and `assess_present`, in [readiness.stet](src/brigade/readiness.stet).

- **Rescuers.** Someone is listed as ready, or as lacking only a set, exactly when they're back, not on leave, cleared, in practice and rested, as the tables define those. Their "until" is the first moment when that stops being so. A finished shift earns the same rest whether it's recorded whole or in parts.
- **Sets.** A set is available exactly when it has had a full service after every use and every failed check, and isn't due another service or a check. No other set is issued, and a shortage gives the exact number of sets that are lacking.
- **Teams.** No rescuer or set is counted twice under one name. Every deployable team is complete and has a complete backup of its own, after each team on a call-out has been given one. No other arrangement would make more teams.
- **The forecast.** If nothing more is recorded, the times that are given for the minimum and for one more team, with the sets that are available, are exact.
- **The history.** There's no report if a record names an unknown rescuer or set, or if a finished outing has no possible temperature. Every record that's left out for its date is listed in the report's `later_lines`, and on the present no outing, stand-down, failed check or leave is left out.

These are proved of every rota, if it's worked and recorded as planned, and apart from the later records that it warns of. The claims are on `plan` and `plan_present`, in [relief.stet](src/brigade/relief.stet).

- **Wears.** Every wear has a complete, qualified crew and backup, who are ready with their sets from its start to its end. Nobody, and no set, is named twice in one wear. A set is marked `once serviced` exactly when it relies on a supposed service.
- **Gaps.** The wears and gaps leave no time out. Given the earlier wears, none could have started during a gap.
- **Cover.** Cover is said to break at the first moment when a crew underground lacks a backup, or else at the first gap. If a rota shows no missing backup, no crew ever lacks one.
- **The present.** A rota on the present leaves out no more than the report does, and never supposes that a call-out is shorter or cooler than its line says.

What's said above of the present is also proved of the command without `--at`, for the records that it has read.

Three things are checked on every call, and the program would stop with no answer if one were false. Everyone who has a place in the report is qualified for it, none of a rescuer's finished outings overlap, and a wear that can be filled is filled.

The rest is only tested:
- Examples and a separate hour-by-hour model, of brigades of up to 20 rescuers, test which roles are short, which reasons and times are given for whatever isn't ready, and when there would be another team given enough sets. They also test a rota's turns, its choice of sets, which sets it takes as used, and each gap's shortage.
- Examples test that sound input gets an answer, that other impossible input is refused, and what each refusal says. That includes refusing two spellings of one name.
- Examples and damaged input test how the command reads its files and options, that it passes every record on, what it prints, and its exit code.

## Find your way around the code

| Where | What's there |
|-|-|
| src/main.stet and src/display.stet | The command reads the files and the clock, and prints the answer. |
| src/brigade/ | The library begins at readiness.stet for a report, and at relief.stet for a rota. The rota's other parts are in relief/. |
| src/brigade/proofs/ | These lemmas only guide the prover, so you can skip them. |
| src/brigade/*.tests | Each module's tests are beside it, and model.tests is the hour-by-hour model. |
| src/command/ | The tests of the whole command have a file for each subject. fixtures.tests writes their brigades and histories. |
| test/ | These scripts run the built program, on the demo and on very large brigades. |

A `spec fn` states a rule for the claims, and is kept apart from the code that it checks, however alike they look. [NOTES.md](NOTES.md) has the rules that must always hold, and the finer ones that this page leaves out. To check a change, run `stet prove --thorough` and then `stet test --thorough --scripts`.
