# Notes

## Rules that must always hold
1. Nobody is called ready while they're still out, resting after hot work or away on leave, or without a current fitness clearance and enough recent practice. A call-out counts as practice only as far as the tables allow, and repeated hot work makes the rest longer.
2. A shift earns the same rest, and adds the same to later rests, whether it's recorded whole or in parts.
3. A used breathing set stays unavailable until a full service has been recorded. A rota may suppose one, but never names a set that's awaiting a service without saying so.
4. No person and no breathing set is counted twice, even if it's spelled in two of the ways that the tables take as one.
5. A team is deployable only when it's complete, and a separate complete team is ready to back it up.
6. The brigade is never told it has fewer teams than it could form, or that its minimum will hold for longer than it will.
7. A report or a rota on the present never leaves out an outing, a stand-down, a failed check or a leave. Nor does such a rota suppose that a call-out is shorter or cooler than its line says.
8. If a rota is worked and recorded as planned, every wear has a complete crew and backup, who are ready with their sets from its start to its end. Nobody, and no set, is named twice in one wear.
9. No gap in a rota covers a moment when, after the earlier wears, another could start.
10. A rota never calls cover unbroken if the report says `BACKUP MISSING`, or if any report during the rota would once it's worked and recorded as planned. This goes by the records that the rota counts. It leaves a later record out with the usual warning, even if that would cost a crew its backup. On the present, only a clearance that's dated ahead and ends sooner than the one it replaces can do that. With `--at`, the limit applies to any later record but a leave.

## Other rules
- A call-out that's underground ties up a backup for each team, or part of a team, in its crew. Those are set aside before any other team is counted. An exercise ties up none.
- Sets are a pool: any serviced set suits any rescuer. They're issued in the tables' order, and not by how long they'll last. They go to teams first and then to reserves, and anyone who is left without one isn't ready.
- A record may use a retired rescuer's name as a set.
- On a tie, the safer reading holds. A service at the very moment that a use ends or a check fails doesn't count, and a stand-down beats a clearance.
- Whatever lasts "until" a time has lapsed at that time. A rest is over at its end.
- Only outings that have ended by the report's time are joined into shifts. So during a break, a rescuer is judged by the parts so far, and is ready if those earn no rest.
- Practice, sets and backups are judged outing by outing. So an exercise that's entered in two halves is two sessions, if each is long enough, and none if neither is.
- The latest medical verdict replaces the earlier ones, even if it ends sooner.
- A new set needs a full service before its first use.
- The forecast supposes that nothing more is recorded. So nobody who is still out comes back in it, and no used set is serviced. The report also says when there would be one more team if there were enough serviced sets.
- "One more team" is one more deployable team than there are now, along with its backup.
- A shortage is the fewest further rescuers that would do. Someone with several roles is counted in the earliest of them that needs people, so the gap shows in the later role.
- A history that can't be true gives no report, even if the bad record is dated later: an unknown name, a rescuer or set in two outings at once, an outing that ends no later than it starts or has no crew, an ended one with no temperature, a temperature below absolute zero, a call-out that names its own practice, a clearance that ends no later than it's given, a leave that ends no later than it begins, an unknown field, or a blank line between records. An outing that broke the brigade's rules did happen, so it's accepted.
- An outing, a stand-down or a failed check that's dated ahead is refused even if it names only what's retired. The error gives the first such line in the file, and any other fault in the history is reported before it. A record that's dated at the present itself counts.
- The tables can't list two names that differ only in case, invisible characters, the kind or number of spaces in a gap or at the ends, or the form of a character, such as a full-width `Ａ`. The history has to spell each name exactly.
- Places, sessions and the minimum go from 1 to 65,535, and a temperature has up to two decimal places.
- Times are kept to the microsecond, and printed in UTC with any fraction of a second. A day is 24 hours, and a year is 365 days. The text report and the errors print a time after the year 9999 as the end of that year, and the JSON gives it in full, as in `+011021-01-19T02:00:00.000Z`.
- `away until` gives the end of the leave, even if something else will hold the rescuer back for longer. Someone who is still out during their leave is given both reasons.
- A rota's options are refused before the files are read, and whatever the report refuses comes before an overdue call-out. Last comes the first call-out that's longer or hotter than a wear. If it's both, the error gives both values.
- A rota takes an outing as still out if it hadn't ended by the report's time. Unless the line is refused for them, any end and temperature on it are set aside.
- A set that has failed a check, or has never been serviced, isn't one that the report calls used, so a rota doesn't service it. If it's being worn on a call-out, it's serviced afterward like any other.
- For a rescuer's turn, an exercise is an outing too, and a role that's listed twice is one role.
- Time stops about 18,000 years from now. A rota, a wear or a turnaround that would run past that ends there.
