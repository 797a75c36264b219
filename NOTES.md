# Notes

## Open questions
SPEC.md is a brief. Where it can be read two ways, the program takes the reading that sends fewer people underground.

1. **May two teams share one backup?** Taken as no, since that would count the backup twice. Three complete teams make one deployable team.
2. **Does a team that's already underground tie up a backup?** Taken as yes for a call-out, and no for an exercise. Its backup is set aside before any other team is counted.
3. **Are breathing sets personal?** Taken as no: any serviced set suits any rescuer.
4. **How does rest build up?** Each recent hot shift adds a fixed time to the next one's rest, and rest that was cut short is still owed afterward. The brigade's tables give every number.
5. **What does a record dated in the future mean?** It's left out, so that an earlier day can be replayed, and the report warns of it. So a fault or a stand-down with a mistyped, later date doesn't take effect until that date.

## Rules that must always hold
1. Nobody is called ready without a current fitness clearance and enough recent practice. A call-out counts as practice only as far as the tables allow.
2. Nobody is called ready while they're still out, or before their rest after hot work is over. Repeated hot work makes the rest longer.
3. A used breathing set stays unavailable until a full service has been recorded.
4. No person and no breathing set is counted twice.
5. A team is deployable only when it's complete, and a separate complete team is ready to back it up.
6. The brigade is never told it has fewer teams than it could form, or that its minimum will hold for longer than it will.
