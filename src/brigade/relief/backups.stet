// Finds the first moment when a crew that's already underground has no backup.
part of relief

// A moment when the report would say that a backup is missing, and its counts then.
type Unbacked { at: Moment, backups: Backups }

// The first such moment from `from` until before `limit`. No crew goes out in that time, so a
// backup can only be lost when someone goes away or something lapses.
fn Pool.first_unbacked(
  self,
  brigade: Tables,
  roles: Roles,
  from: Moment,
  limit: Moment,
) -> Unbacked? {
  proved require @is_sound(brigade),
    have_begun(@worked, from),
    brigade.sets.all_distinct(set => set)
  claim every moment: Moment {
    if from <= moment < (result?.at else limit) {
      is_backed(brigade, roles, @worked, @stock.services, moment)
    }
  }

  claim if result is some(found) {
    from <= found.at < limit
      and are_too_few(found.backups, brigade, roles, @worked, @stock.services, found.at)
  }

  out = @worked.filter(record => record is :call_out(outing) and outing.ended_by(from) is none)
  var moment = from
  while moment < limit {
    invariant from <= moment and every earlier: Moment {
      if from <= earlier < moment { is_backed(brigade, roles, @worked, @stock.services, earlier) }
    }

    backups = Backups {
      teams_underground: readiness.count_underground(out, roles.size, moment),
      standing_by: @teams_at(brigade, roles, moment),
    }

    proof others_are_back(@worked, roles, from, moment)
    if backups.are_missing() { return Unbacked { at: moment, backups } }
    next = min(
      @roster.next_lapse(brigade, moment, limit),
      @stock.next_lapse(brigade.upkeep, moment, limit),
    )
    proof stays_backed(brigade, roles, @worked, @stock.services, moment, next)
    moment = next
  }

  none
}

// How many complete teams a report at `moment` would form.
fn Pool.teams_at(self, brigade: Tables, roles: Roles, moment: Moment) -> Size {
  proved require @is_sound(brigade), have_begun(@worked, moment), moment < history.end_of_time()
  proved require brigade.sets.all_distinct(set => set)
  claim every count: Int {
    can_stand_by(brigade, roles, @worked, @stock.services, moment, count) == (count <= result)
  }

  // A team that stands by needn't last for a whole wear. It only has to be ready at this moment,
  // and times are kept to the microsecond.
  offer = @offer(brigade, moment, moment + 1us)
  proof offer_is_all(offer, brigade, roles, @worked, @stock.services)
  teams.count(offer.people, offer.issues.size, roles)
}
