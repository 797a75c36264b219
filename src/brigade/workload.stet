// A rescuer's shifts, in a form that takes one more stint without going back over the others.
import ./rest { Strain }
import ./shifts { Shift, Stint, Stints }
import ./tables { Heat }

// The last shift is kept apart, since the next stint may be joined to it.
pub type Workload { earlier: Strain, last: Shift? }

pub fn Workload.new(stints: Stints, heat: Heat) -> Workload {
  var workload = Workload { earlier: Strain.new(), last: none }
  for stint in stints { workload.add(stint, heat) }
  workload
}

// Adds a stint that began after the others ended.
pub fn Workload.add(edit self, stint: Stint, heat: Heat) {
  if @last is some(last) {
    if last.joined_to(stint, heat.join_within.length) is some(longer) {
      @last = longer
      return
    }

    @earlier.add(last, heat)
  }

  @last = Shift { start: stint.start, end: stint.end, celsius: stint.celsius }
}

pub fn Workload.last_end(self) -> Moment? { @last?.end }

// When the rescuer's rest is over, or none if they've done no hot work.
pub fn Workload.rested_at(self, heat: Heat) -> Moment? { @earlier.rested_after(try @last, heat) }

// How many hot shifts ended at most `repeat_within` before `start`.
pub fn Workload.repeats_at(self, start: Moment, heat: Heat) -> Int {
  last = @last else return 0
  counts = rest.is_hot(last, heat) and start - last.end <= heat.repeat_within.length
  @earlier.repeats_at(start, heat) + if counts { 1 } else { 0 }
}
