// The records in a brigade's history, and the checks that they make sense.
import json { Json }
import time
import ./tables { Celsius, Name, Tables }

// One team's exercise or call-out.
pub data Outing {
  start: Moment,
  end: Moment? = none,        // This is none while the crew is still out.
  celsius: Celsius? = none,   // How hot it was, on the scale that the heat table uses.
  crew: Map<Name, Name?>,     // Each rescuer, and the set they wore if they wore one.
  practice: List<Name> = [],  // What an exercise practiced. For a call-out, the tables decide.
}

// Returns none if the crew was still out at `now`, even if the record says when it came back.
pub fn Outing.ended_by(self, now: Moment) -> Moment? {
  if @end is some(end) and end <= now { end } else { none }
}

pub data Clearance { at: Moment, rescuer: Name, until: Moment? = none }
pub data StandDown { at: Moment, rescuer: Name }
pub data Leave { rescuer: Name, from: Moment, until: Moment }
pub data Service { at: Moment, set: Name }
pub data Check { at: Moment, set: Name, passed: Bool }

pub type Record =
  | exercise(Outing)
  | call_out(Outing)
  | clearance(Clearance)
  | stand_down(StandDown)
  | leave(Leave)
  | service(Service)
  | check(Check)

pub Record is Json { tag = :member("type") }

pub fn Record.outing(self) -> read Outing? {
  match self {
    :exercise(outing) | :call_out(outing) => outing
    :clearance(_) | :stand_down(_) | :leave(_) | :service(_) | :check(_) => none
  }
}

// When it happened, or for an outing or a leave, when it begins.
pub fn Record.at(self) -> Moment {
  match self {
    :exercise(outing) | :call_out(outing) => outing.start
    :clearance(clearance) => clearance.at
    :stand_down(stand_down) => stand_down.at
    :leave(leave) => leave.from
    :service(service) => service.at
    :check(check) => check.at
  }
}

// Whether a report at `now` leaves this out for its date. Leave is booked ahead, so it always
// counts.
pub fn Record.is_left_out(self, now: Moment) -> Bool { @at() > now and self is not :leave(_) }

pub type Problem =
  | malformed(Text)
  | unknown_rescuer(Name)
  | unknown_set(Name)
  | unknown_practice(Name)
  | call_out_names_practice
  | no_crew
  | no_temperature
  | impossible_temperature
  | ends_too_early
  | worn_twice(set: Name)
  | overlap(Name, other_line: Int)
  | dated_ahead(at: Moment, present: Moment)
  | overdue(due: Moment)
  | outdoes_wear(List<Excess>)

// A value on a call-out's line that's above what a rota would suppose.
pub type Excess = end(given: Moment, supposed: Moment) | celsius(given: Celsius, supposed: Celsius)

fn Excess.text(self) -> Text {
  match self {
    :end(given, supposed) => "its end, {time.Timestamp.of(given)}, "
      + "is after the rota has it back, at {time.Timestamp.of(supposed)}"
    :celsius(given, supposed) =>
      "its celsius, {degrees(given)}, is above the rota's, {degrees(supposed)}"
  }
}

fn degrees(celsius: Celsius) -> Text { celsius.text().without_trailing_zeros() }

// A record's line is its place in the history, counted from 1.
pub data HistoryError { line: Int, problem: Problem }

pub HistoryError is Shown {
  fn text(self) -> Text {
    reason = match @problem {
      :malformed(text) => text
      :unknown_rescuer(name) => "the tables have no rescuer named {name}"
      :unknown_set(name) => "the tables have no set named {name}"
      :unknown_practice(name) => "the tables have no practice named {name}"
      :call_out_names_practice => "a call-out can't name its practice, since the tables decide that"
      :no_crew => "the crew is empty"
      :no_temperature => "an outing that has ended needs its celsius"
      :impossible_temperature => "its celsius is below absolute zero"
      :ends_too_early => "it has to end later than it begins"
      :worn_twice(set) => "two rescuers wear {set}"
      :overlap(name, other_line) => "{name} is still out on line {other_line}"
      :dated_ahead(at, present) =>
        "its time, {time.Timestamp.of(at)}, is later than the present, {time.Timestamp.of(present)}"
      :overdue(due) => "the call-out is overdue, since its wear ended at {time.Timestamp.of(due)}"
      :outdoes_wear(excesses) => excesses.map(excess => excess.text()).join(", and ")
    }

    "line {@line}: {reason}"
  }
}

// Reads one JSON record from each line. Only the end of the text may be blank, so that a record's
// place in the list is also its line.
pub fn parse(source: [u8]) -> List<Record> {
  var records = List<Record>()

  // The decoder skips a byte-order mark that comes before a record.
  if (source.strip_prefix("\u{feff}") else source).trim_end().is_empty() { return records }
  for line in source.trim_end().split('\n') {
    record = json.decode_strict<Record>(line) catch e {
      // The decoder is given just this line, and so calls it line 1.
      reason = e.public_message().replace(": line 1: ", ": ")
      fail HistoryError { line: records.size + 1, problem: :malformed(reason) }
    }

    records.push(record)
  }

  records
}

// If this is an outing that has ended, it has a temperature that a thermometer could have read.
pub spec fn Record.was_measured(self) -> Bool {
  if self is :exercise(outing) | :call_out(outing) { outing.was_measured() } else { true }
}

spec fn Outing.was_measured(self) -> Bool {
  @end is none or (@celsius is some(celsius) and celsius >= -273.15)
}

// An outing, a stand-down or a failed check. A report that left one out could call a rescuer or a
// set ready that isn't. A leave isn't among them, since it's never left out.
spec fn Record.is_bad_news(self) -> Bool {
  not (self is :clearance(_) | :leave(_) | :service(_) or (self is :check(check) and check.passed))
}

// No outing, stand-down or failed check is dated after `now`, so a report then leaves none out.
pub spec fn has_no_bad_news_ahead(records: [Record], now: Moment) -> Bool {
  every record in records { record.at() <= now or not record.is_bad_news() }
}

// None of these records but a leave begins after `now`, though an outing may end later.
pub spec fn have_begun(records: [Record], now: Moment) -> Bool {
  every record in records { not record.is_left_out(now) }
}

// None of these records but a leave begins or ends after `now`, so they say the same at any later
// time.
pub spec fn are_settled(records: [Record], now: Moment) -> Bool {
  every record in records {
    not record.is_left_out(now)
      and if record is :exercise(outing) | :call_out(outing) {
        (outing.end else now) <= now
      } else {
        true
      }
  }
}

// All that a report at `now` can tell of its rescuers and sets from this record.
pub spec fn Record.as_seen_at(self, now: Moment) -> Record? {
  if @is_left_out(now) { return none }
  match self {
    :exercise(outing) | :call_out(outing) if outing.ended_by(now) is none =>
      :call_out(Outing { start: outing.start, crew: outing.crew })
    else => self
  }
}

// The last Moment, about 18,000 years from now. Adding to a time never goes past it, so every
// history is settled by then, and a rest that would end later is cut short there.
pub spec fn end_of_time() -> Moment { Moment.epoch() + Duration.from_ms(Int.max_value()) }

// Every rescuer and set in this record is in the tables, if only as retired.
pub spec fn Record.names_no_stranger(self, brigade: Tables) -> Bool {
  @names_only(brigade.rescuers.keys() + brigade.retired, brigade.sets + brigade.retired)
}

spec fn Record.names_only(self, rescuers: [Name], sets: [Name]) -> Bool {
  match self {
    :exercise(outing) | :call_out(outing) => outing.names_only(rescuers, sets)
    :clearance(clearance) => rescuers.has(clearance.rescuer)
    :stand_down(stand_down) => rescuers.has(stand_down.rescuer)
    :leave(leave) => rescuers.has(leave.rescuer)
    :service(service) => sets.has(service.set)
    :check(check) => sets.has(check.set)
  }
}

spec fn Outing.names_only(self, rescuers: [Name], sets: [Name]) -> Bool {
  every rescuer, wore in @crew {
    rescuers.has(rescuer) and (if wore is some(set) { sets.has(set) } else { true })
  }
}

// Fails if a record doesn't make sense, or puts a rescuer or a set in two places at once.
pub fn check(records: [Record], brigade: Tables) {
  claim if succeeds {
    every record in records { record.was_measured() and record.names_no_stranger(brigade) }
  }

  known = Known {
    rescuers: Set.of(brigade.rescuers.keys() + brigade.retired),
    sets: Set.of(brigade.sets + brigade.retired),
    practice: Set.of(brigade.practice.keys() + brigade.retired),
  }

  for index, record in records {
    known.check(record) catch problem { fail HistoryError { line: index + 1, problem } }
  }

  check_overlaps(records)
}

// Fails at the first outing, stand-down or failed check that's dated after the present. It may well
// have happened already, and been given the wrong time.
pub fn check_not_ahead(records: [Record], present: Moment) {
  claim succeeds == has_no_bad_news_ahead(records, present)

  for index, record in records {
    is_bad_news = match record {
      :exercise(_) | :call_out(_) | :stand_down(_) => true
      :check(check) => not check.passed
      :clearance(_) | :leave(_) | :service(_) => false
    }

    if is_bad_news and record.at() > present {
      fail HistoryError { line: index + 1, problem: :dated_ahead(record.at(), present) }
    }
  }
}

// The names that a record may use.
type Known { rescuers: Set<Name>, sets: Set<Name>, practice: Set<Name> }

fn Known.check(self, record: Record) fails Problem {
  claim if succeeds {
    record.was_measured() and record.names_only(@rescuers.keys(), @sets.keys())
  }

  match record {
    :exercise(outing) => {
      @check_outing(outing)
      for name in outing.practice {
        if not @practice.has(name) { fail :unknown_practice(name) }
      }
    }
    :call_out(outing) => {
      @check_outing(outing)
      if not outing.practice.is_empty() { fail :call_out_names_practice }
    }
    :clearance(clearance) => {
      @check_rescuer(clearance.rescuer)
      if clearance.until is some(until) and until <= clearance.at { fail :ends_too_early }
    }
    :stand_down(stand_down) => @check_rescuer(stand_down.rescuer)
    :leave(leave) => {
      @check_rescuer(leave.rescuer)
      if leave.until <= leave.from { fail :ends_too_early }
    }
    :service(service) => @check_set(service.set)
    :check(check) => @check_set(check.set)
  }
}

pub const absolute_zero: Celsius = -273.15

fn Known.check_outing(self, outing: Outing) fails Problem {
  claim if succeeds {
    outing.was_measured() and outing.names_only(@rescuers.keys(), @sets.keys())
  }

  if outing.crew.is_empty() { fail :no_crew }
  if outing.celsius is some(celsius) and celsius < absolute_zero { fail :impossible_temperature }
  if outing.end is some(end) {
    if end <= outing.start { fail :ends_too_early }

    // Taking a missing temperature as cool would skip the crew's rest.
    if outing.celsius is none { fail :no_temperature }
  }

  var worn = Set<Name>()
  for rescuer, wore in outing.crew {
    @check_rescuer(rescuer)
    set = wore else continue
    @check_set(set)
    if not worn.add(set) { fail :worn_twice(set) }
  }
}

fn Known.check_rescuer(self, name: Name) fails Problem {
  if not @rescuers.has(name) { fail :unknown_rescuer(name) }
}

fn Known.check_set(self, name: Name) fails Problem {
  if not @sets.has(name) { fail :unknown_set(name) }
}

// The places of the records in the history, from the earliest record to the latest.
pub fn in_time_order(records: [Record]) -> List<Int> {
  claim is_permutation(result, range_list(0, records.size))

  var order = List.filled_by(records.size, index => index)
  order.sort_by_int(index => records[index].at().micros())
  order
}

type Booking { line: Int, end: Moment? }

// This also catches an outing that was entered twice, which would count as two sessions.
fn check_overlaps(records: [Record]) {
  var rescuers = Map<Name, Booking>(), sets = Map<Name, Booking>()
  for index in in_time_order(records) {
    outing = records[index].outing() else continue
    for rescuer, wore in outing.crew {
      book(edit rescuers, rescuer, outing, index + 1)
      if wore is some(set) { book(edit sets, set, outing, index + 1) }
    }
  }
}

fn book(edit bookings: Map<Name, Booking>, name: Name, outing: Outing, line: Int) {
  if bookings.get(name) is some(last) {
    is_back = last.end is some(end) and end <= outing.start
    if not is_back {
      fail HistoryError { line, problem: :overlap(name, last.line) }
    }
  }

  bookings[name] = Booking { line, end: outing.end }
}
