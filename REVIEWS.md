# Reviews

## 2027-01-09, at 441ea6a

**No bug found.**

### What was tried
- 10,000 random brigades through the built command, against a new hour-by-hour model of the rules in README.md and NOTES.md. They had leave, ties, joined shifts, retired names, crews still out and records dated later. The forecasts, reasons, shortages, whole rotas and exit codes all agreed.
- The 2,500 or so of those with no leave, against the program from before leave. The text and the JSON reports were the same, byte for byte.
- Odd input: repeated and misspelled fields, a byte order mark, CR LF, UTF-16, a history given twice or cut in mid-line, links, pipes, a full disk, offsets, fractions of a second, extreme dates, lengths and temperatures, and names in several scripts. Each was read rightly or refused with a reason.
- The library, from a separate program, with a leave built in code.
- Size: 200 rescuers with 10,000 booked leaves took under a second for a report or an 83-day rota. 1,000 rescuers with as many leaves took 5 to 6 seconds.

### For the owner to decide
These follow README.md and NOTES.md, but could hurt someone. Each was seen, and the worst come first. Unless it says otherwise, the brigade is Ada, Bram and Carys, with three sets, in teams of one. Work at 27 °C or more earns 24 hours of rest.

1. **Cover can be called unbroken though a crew underground is about to lose its backup.** Ada went on a call-out at 07:30, and the other two have leave from 08:01 to 09:30. At 08:00, `--rota 3h --wear 2h --celsius 30` says `Cover: unbroken` and exits with 0. A minute later the report says `BACKUP MISSING`. The ticket accepts this limit, but the leave is already on record. Should the rota warn of it?
2. **A rota sets aside the end and temperature on a call-out that's still out, with no warning.** Ada's line says 12:00 to 18:00 at 40 °C. At 12:36, `--rota 6h --wear 2h --celsius 20 --turnaround 1h` says `Cover: unbroken`, and names her as the backup from 16:00 and the crew from 18:00. Should it warn or refuse when the line and the options disagree?
3. **A slip in the history can make someone ready, with no warning.** Ada is ready an hour after a call-out with -30 typed for 30, or after a stand-down with last year's date. With the demo's history cut after line 40, its last call-out is lost, and at 2027-01-09T08:00:00Z the minimum goes from not met to met. Should the tables give a believable range of temperatures, and the report show the date of its latest record?
4. **A team can be deployable with a minute left.** With everyone's leave beginning at 08:01, the report at 08:00 gives one deployable team and exits with 0, though it does say `met until` 08:01. And with only Ada and Bram, she's issued a set that's due its check in a minute while a spare has eight days left. Her row then says `until 2028-01-01`, and the minimum holds for those eight days, so only the list of sets shows it. Should a team have to last for a whole wear, or take the sets that last longest?
5. **One exercise entered in halves can put someone in practice.** Where two sessions of an hour are needed, Ada isn't ready after 04:00 to 06:00, but is after 04:00 to 05:00 and 05:00 to 06:00. Should sessions be joined, as shifts are?
6. **A rota can have a gap that another order of turns would avoid.** Carys has leave from 10:00. At 08:00, `--rota 4h --wear 2h --celsius 30` sends Ada first, and cover breaks at 10:00. With Carys first in the tables, it's unbroken. Should someone whose leave is near go first?
7. **One person can be listed twice in letters that look alike.** `Ada` and `Аda`, with a Cyrillic А, make a team and its backup if each has a clearance. Should such names be refused?

## 2027-01-09, second review, at cc725ba

**One bug found.** It's a narrow one, since it takes a person who was entered twice in the tables.

### Bug: a Turkish name can be listed twice, in small letters and in capitals
The tables:

    {"team": {"member": 1}, "minimum_teams": 1, "clearance_lasts": "365d", "practice": {},
     "heat": {"rows": [], "repeat_within": "72h", "repeat_adds": "12h"},
     "upkeep": {"service_lasts": "180d", "check_lasts": "31d"},
     "rescuers": {"Yılmaz": ["member"], "YILMAZ": ["member"]}, "sets": ["S1", "S2"]}

The history, with `--at 2027-01-05T08:00:00Z`:

    {"type": "clearance", "at": "2027-01-01T00:00:00Z", "rescuer": "Yılmaz"}
    {"type": "clearance", "at": "2027-01-01T00:00:00Z", "rescuer": "YILMAZ"}
    {"type": "service", "at": "2027-01-01T00:00:00Z", "set": "S1"}
    {"type": "service", "at": "2027-01-01T00:00:00Z", "set": "S2"}

- **The right answer** is `YILMAZ is listed twice`, with exit code 2, as for `Strauß` and `STRAUSS`. NOTES.md says that the tables can't list two names that differ only in case, and SPEC.md that no person is counted twice. `YILMAZ` is `Yılmaz` in capitals, both in Turkish and by Unicode's default rules. So this isn't question 7 above, which is about different alphabets.
- **The program** says `Deployable teams: 1` and exits with 0, with one person as both the team and its backup. With `--rota 2h --wear 2h --celsius 30` it says `Cover: unbroken`. After a stand-down for `Yılmaz`, `YILMAZ` is still ready.
- `Ali` and `ALİ` are accepted together too, and so are `İpek` and `ipek`. Those are pairs by the Turkish rules alone.

### What was tried
- 3,000 random brigades that are wider than the tests' model: four to nine roles, people with up to four, times a microsecond apart, mixed offsets, shuffled lines and fields, and names such as `type`, `a"b` and `007`. The shortages agreed with a separate matching, and the forecast with reports at 6,700 of its steps.
- Their rotas, recorded wear by wear and read back as reports. Every turn, set and shortage agreed, in 6,800 wears and 3,800 gaps.
- 8,000 pairs of names that differ in one character's case or form, a kind of space or a format character. Besides the bug, only 25 rare format characters got by, such as the Arabic number sign.
- 20,000 reports and rotas with dates and lengths near the ends of time. None panicked.
- About 100 odd spellings of lengths, times, temperatures, options and records. Each was read rightly or refused. An option that's given twice is accepted.
- By the real clock, a stand-down that came late down a slow pipe. It was counted.
- The library copied into a new project, as README.md says. It checks, proves and passes its tests there.
- Size: with eight roles, 100 rescuers with 36,500 booked leaves took 2 seconds, and 300 with 16,000 took 3. Far beyond a real brigade, 1,000 with 53,000 took 38 seconds, and 300 in 30 roles with 16,000 took 32.

### For the owner to decide
These follow README.md and NOTES.md, but could hurt someone. Each was seen, with the first review's brigade unless it says otherwise.

8. **A rota can keep the same people on duty for days.** With only Ada and Bram, `--rota 48h --wear 2h --celsius 26 --turnaround 1h` says `Cover: unbroken`. Each is underground for 24 of the 48 hours, and is the backup for the rest, from the minute that they come out. Should the tables give a least break after any wear, or a most hours in a day?
9. **Any call-out that's still out counts as cover, however few are on it.** With five rescuers and four sets in teams of four, Ada went out alone at 07:55 with no set. At 08:00, `--rota 1h --wear 2h --celsius 30` prints just `Cover: unbroken` under its heading, and exits with 0. Should a rota say that the crew underground is incomplete?
10. **More hot work can earn less rest.** Each repeat adds 12 hours. Ada works at 30 °C from 00:00 to 02:00, and again until 04:00. With a minute's break she then rests for nearly 60 hours, and with none for 24, the same as for one wear. Should a longer shift count as a repeat, or README.md advise rows for long shifts?
11. **A clearance that's dated ahead can be bad news too.** By the real clock, Ada has a new one that's dated ten minutes ahead and ends in an hour. It's left out with the usual warning, and a rota names her as the crew for the next two hours. Should it be refused, as a stand-down is, when it ends sooner than the one it replaces?
12. **Names that differ only in the style of their punctuation count as two.** `O'Neil` and `O’Neil` are accepted together, and so are `BG-1` and `BG‑1`, with a no-break hyphen. Word processors make such changes unasked. Should they be refused, along with those in question 7?
