# Reviews

## 2027-01-09, at 441ea6a

**No bug found.**

### What was tried
- 10,000 random brigades through the built command, against a new hour-by-hour model of the rules in README.md and NOTES.md. They had leave, ties, joined shifts, retired names, crews still out and records dated later. The forecasts, reasons, shortages, whole rotas and exit codes all agreed.
- The 2,500 or so of those with no leave, against the program from before leave. The text and the JSON reports were the same, byte for byte.
- Odd input: repeated and misspelled fields, a byte order mark, CR LF, UTF-16, a history given twice or cut in mid-line, links, pipes, a full disk, offsets, fractions of a second, extreme dates, lengths and temperatures, and names in several scripts. Each was read rightly or refused with a reason.
- The library, from a separate program, with a leave built in code.
- Size: 200 rescuers with 10,000 booked leaves took under a second for a report or an 83-day rota. 1,000 rescuers with as many leaves took 5 to 6 seconds.

### For the owner to decide
These follow README.md and NOTES.md, but could hurt someone. Each was seen, and the worst come first. Unless it says otherwise, the brigade is Ada, Bram and Carys, with three sets, in teams of one. Work at 27 °C or more earns 24 hours of rest.

1. **Cover can be called unbroken though a crew underground is about to lose its backup.** Ada went on a call-out at 07:30, and the other two have leave from 08:01 to 09:30. At 08:00, `--rota 3h --wear 2h --celsius 30` says `Cover: unbroken` and exits with 0. A minute later the report says `BACKUP MISSING`. The ticket accepts this limit, but the leave is already on record. Should the rota warn of it?
2. **A rota sets aside the end and temperature on a call-out that's still out, with no warning.** Ada's line says 12:00 to 18:00 at 40 °C. At 12:36, `--rota 6h --wear 2h --celsius 20 --turnaround 1h` says `Cover: unbroken`, and names her as the backup from 16:00 and the crew from 18:00. Should it warn or refuse when the line and the options disagree?
3. **A slip in the history can make someone ready, with no warning.** Ada is ready an hour after a call-out with -30 typed for 30, or after a stand-down with last year's date. With the demo's history cut after line 40, its last call-out is lost, and at 2027-01-09T08:00:00Z the minimum goes from not met to met. Should the tables give a believable range of temperatures, and the report show the date of its latest record?
4. **A team can be deployable with a minute left.** With everyone's leave beginning at 08:01, the report at 08:00 gives one deployable team and exits with 0, though it does say `met until` 08:01. And with only Ada and Bram, she's issued a set that's due its check in a minute while a spare has eight days left. Her row then says `until 2028-01-01`, and the minimum holds for those eight days, so only the list of sets shows it. Should a team have to last for a whole wear, or take the sets that last longest?
5. **One exercise entered in halves can put someone in practice.** Where two sessions of an hour are needed, Ada isn't ready after 04:00 to 06:00, but is after 04:00 to 05:00 and 05:00 to 06:00. Should sessions be joined, as shifts are?
6. **A rota can have a gap that another order of turns would avoid.** Carys has leave from 10:00. At 08:00, `--rota 4h --wear 2h --celsius 30` sends Ada first, and cover breaks at 10:00. With Carys first in the tables, it's unbroken. Should someone whose leave is near go first?
7. **One person can be listed twice in letters that look alike.** `Ada` and `Аda`, with a Cyrillic А, make a team and its backup if each has a clearance. Should such names be refused?
