# Rescue Brigade Readiness

A Stet library, with a small command, that replays a mine rescue brigade's drills, call-outs, fitness clearances and equipment checks. It says who can go underground now, which roles are short, when the brigade could field another team, and when it will next fall below its minimum.

## Run it

    stet build
    tmp/main demo/tables.json demo/history.jsonl --at 2027-01-09T08:00:00Z

That prints [demo/report.txt](demo/report.txt), which goes on to list each team, rescuer and set:

    Readiness at 2027-01-09T08:00:00Z
    Deployable teams: 0 (the minimum is 1)
    Minimum: NOT MET, then met from 2027-01-10T03:00:00Z until 2027-01-20T16:00:00Z
    Short of the minimum: 1 x captain, 1 x medic, 1 x member
    One more team: from 2027-01-10T03:00:00Z

Without `--at` it reports on the present. `--json` prints the report as JSON, and a history named `-` is read from standard input. It exits with 0 if the minimum is met, 1 if it isn't, 2 for bad input and 3 if the output was lost.

## Use the library

The library is the folder src/brigade, and it reads no files and no clock. Copy it beside your code:

```stet
import ./brigade/history
import ./brigade/readiness
import ./brigade/tables

pub fn deployable_teams(tables_json: Str, history_lines: Str, now: Moment) -> Int {
  report = readiness.assess(tables.parse(tables_json), history.parse(history_lines), now)
  report.deployable.size
}
```

You can also build the `Tables` and `Record` values in code. `Report` is in [readiness.stet](src/brigade/readiness.stet).

## The tables

One JSON object, as in [demo/tables.json](demo/tables.json). The demo's numbers are made up, so use your own. Lengths of time are written like `90d` or `1h30m`.

| Field | Meaning |
|-|-|
| `team` | Each role's places in one team, with the most important role first. |
| `minimum_teams` | How many deployable teams the brigade has to have. Each needs a backup team of its own. |
| `clearance_lasts` | The longest that a fitness clearance lasts. |
| `practice` | For each kind, everyone needs `sessions` that ended `within` the last so long. Up to `call_outs` of them (0 by default) may be real call-outs. A session has to reach `from_length` and `from_celsius` if they're given, and be done in a set unless `needs_set` is false. |
| `heat` | A shift is hot if it reaches a row's `from_celsius` and `from_length`, and gets the longest `rest` of the `rows` that it reaches. Each earlier hot shift that ended at most `repeat_within` before it began adds `repeat_adds`. Time at work isn't rest, so any that's still owed is carried over. |
| `upkeep` | A set needs a full service every `service_lasts`, and a passed check or a service every `check_lasts`. After it's used or fails a check, only a full service brings it back. |
| `rescuers` | Each rescuer, with every role that they may fill. |
| `sets` | The breathing sets. |
| `retired` | Optional: other rescuers, sets and kinds of practice that the history may name. They're never counted. |

## The history

One JSON record on each line, in any order, as in [demo/history.jsonl](demo/history.jsonl). Every time needs its offset from UTC, or a `Z`.

| `type` | Other fields |
|-|-|
| `exercise` | `start`, `end`, `celsius`, `crew`, and a list of the kinds of `practice` |
| `call_out` | `start`, `end`, `celsius`, `crew` |
| `clearance` | `at`, `rescuer`, and `until` if it ends early |
| `stand_down` | `at`, `rescuer`, who is unfit until their next clearance |
| `service` | `at`, `set` |
| `check` | `at`, `set`, `passed` |

`crew` gives each rescuer's set, or null if they wore none: `{"Ada": "BG1", "Bram": null}`. While a crew is still out, leave off `end` and `celsius`, and add them to that line when it's back.

## What's proved, and what isn't

Proved of every report, from the records that it's given:
- No rescuer and no set appears twice among the ready.
- A set is only issued if the history has a full service of it after every use and every failed check up to then.
- Every team has all its places filled. A deployable team and its backup are two different teams, neither of which has another duty. Counting the teams that are underground is only tested.

Proved from one rescuer's shifts and medical verdicts. Picking those out of the history is only tested.
- Nobody is listed as ready unless they're back, cleared, in practice and rested.
- Practice is current for exactly as long as enough sessions count, with call-outs credited only as the tables allow.
- Rest lasts at least as long as the heat table says, plus the extra for each repeat.
- A clearance never outlasts its limits, or overrules a newer verdict or a stricter one from the same moment.

Checked on every call: everyone who is given a place is qualified for it.

Only tested, against examples and a separate hour-by-hour model: that everyone and every set that's ready is listed, that as many teams as possible are formed, when services and checks run out, rest that's carried over, the shortages, and the forecast. Reading and printing are tested by examples and damaged input.
