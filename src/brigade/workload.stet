// Joins a rescuer's stints into shifts, and works out their rest, for both the report and the rota.
// It takes one more stint without going back over the others.
import ./history { end_of_time }
import ./rest { Strain }
import ./shifts { Shift, Stint, Stints }
import ./tables { Heat }

// The last shift is kept apart, since the next stint may be joined to it.
pub type Workload { earlier: Strain, last: Shift?, pub readonly stints: ProofOnly<List<Stint>> }

pub spec fn Workload.is_sound(self, heat: Heat) -> Bool {
  if @stints.size > Size.max_items() { return false }
  joined = shifts.made_of(@stints, heat.join_within.length)
  shifts.are_in_order(@stints)
    and @earlier.is_sound(heat)
    and rest.are_in_order(joined)
    and @last?.end == @stints.last()?.end
    and if @last is some(last) {
      identical(joined, @earlier.shifts + [last])
    } else {
      joined.size == 0 and @earlier.shifts.size == 0
    }
}

pub fn Workload.new(stints: Stints, heat: Heat) -> Workload {
  claim result.is_sound(heat) and identical(result.stints, stints)

  var workload = Workload { earlier: Strain.new(), last: none, stints: proof_only([]) }
  for at, stint in stints {
    invariant workload.is_sound(heat) and identical(workload.stints, stints[..at])

    workload.add(stint, heat)
  }

  workload
}

// Adds a stint that began after the others ended.
pub fn Workload.add(edit self, stint: Stint, heat: Heat) {
  proved require @is_sound(heat),
    @stints.size < Size.max_items(),
    shifts.are_in_order(@stints + [stint])
  claim @is_sound(heat) and identical(@stints, old @stints + [stint])

  proof shifts.one_more_stint(@stints, stint, heat.join_within.length)
  @stints = proof_only(@stints + [stint])
  if @last is some(last) {
    if last.joined_to(stint, heat.join_within.length) is some(longer) {
      @last = longer
      return
    }

    @earlier.add(last, heat)
  }

  @last = Shift { start: stint.start, end: stint.end, celsius: stint.celsius }
}

pub fn Workload.last_end(self) -> Moment? {
  claim every heat: Heat {
    if @is_sound(heat) {
      result == @stints.last()?.end
        and every stint in @stints { stint.end <= (result else stint.end) }
    }
  }

  @last?.end
}

// When the rescuer's rest is over, or none if they've done no hot work.
pub fn Workload.rested_at(self, heat: Heat) -> Moment? {
  proved require @is_sound(heat)

  // Every hot shift gets at least its rest from the table, and the extra for each repeat.
  claim rest.covers_each_shift(result, shifts.made_of(@stints, heat.join_within.length), heat)

  // Once the stints are over, the rescuer is rested exactly when all that's owed has been taken.
  claim every moment: Moment {
    if moment < end_of_time() and every stint in @stints { stint.end <= moment } {
      rest.is_rested(shifts.made_of(@stints, heat.join_within.length), heat, moment)
        == (moment >= (result else moment))
    }
  }

  rested = @earlier.rested_after(try @last, heat)
  proof rest.ends_exactly(rested, shifts.made_of(@stints, heat.join_within.length), heat)
  rested
}

// How many hot shifts ended at most `repeat_within` before `start`.
pub fn Workload.repeats_at(self, start: Moment, heat: Heat) -> Int {
  last = @last else return 0
  counts = rest.is_hot(last, heat) and start - last.end <= heat.repeat_within.length
  @earlier.repeats_at(start, heat) + if counts { 1 } else { 0 }
}
