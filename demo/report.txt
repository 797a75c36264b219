Readiness at 2027-01-09T08:00:00Z
Deployable teams: 0 (the minimum is 1)
Minimum: NOT MET, then met from 2027-01-10T03:00:00Z until 2027-01-20T16:00:00Z
Short of the minimum: 1 x captain, 1 x medic, 1 x member
One more team: from 2027-01-10T03:00:00Z
Short of one more: 1 x captain, 1 x medic, 1 x member

Teams
  team 1  has no backup

Ready
  Elin  until 2027-01-22T11:00:00Z  team 1 captain  BG1
  Femi  until 2027-01-22T11:00:00Z  team 1 medic    BG2
  Gus   until 2027-01-22T11:00:00Z  team 1 member   BG3
  Hana  until 2027-01-22T11:00:00Z  team 1 member   BG5
  Ivo   until 2027-01-22T11:00:00Z  reserve         BG6

Not ready
  Ada    resting until 2027-01-10T03:00:00Z
  Bram   resting until 2027-01-10T03:00:00Z
  Carys  resting until 2027-01-10T03:00:00Z
  Dev    resting until 2027-01-10T03:00:00Z
  Jo     stood down as unfit

Sets
  BG1   available until 2027-02-08T21:00:00Z
  BG2   available until 2027-02-08T21:00:00Z
  BG3   available until 2027-02-08T21:00:00Z
  BG4   used, and needs a full service
  BG5   available until 2027-01-20T16:00:00Z
  BG6   available until 2027-01-20T16:00:00Z
  BG7   available until 2027-01-20T16:00:00Z
  BG8   available until 2027-01-20T16:00:00Z
  BG9   available until 2027-01-20T16:00:00Z
  BG10  failed a check, and needs a full service

Forecast, if nothing more is recorded
  from 2027-01-09T08:00:00Z  0 deployable
  from 2027-01-10T03:00:00Z  1 deployable
  from 2027-01-20T16:00:00Z  0 deployable
