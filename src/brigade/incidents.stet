// A long incident that needs a rota, and the records that the rota supposes.
import ./history { Excess, HistoryError, Outing, Record, Service }
import ./sets { Status }
import ./tables { Celsius, Name }

pub data Incident {
  rota: Duration,  // How long to plan for, from the report's time.
  wear: Duration,  // How long each crew is out.
  celsius: Celsius,
  turnaround: Duration? = none,  // How long a full service takes. With none, no set is serviced.
}

const max_wears = 1000

pub type Field = rota | wear | turnaround
pub type IncidentError = not_above_zero(Field) | impossible_temperature | too_many_wears

pub IncidentError is Shown {
  fn text(self) -> Text { @text_with_prefix("") }
}

// The prefix goes before each field's name, so that a command can name its options.
pub fn IncidentError.text_with_prefix(self, prefix: Str) -> Text {
  match self {
    :not_above_zero(field) => "{prefix}{field.name} has to be above zero"
    :impossible_temperature => "{prefix}celsius is below absolute zero"
    :too_many_wears =>
      "{prefix}rota can't be more than {max_wears.with_commas()} times {prefix}wear"
  }
}

pub fn Incident.check(self) fails IncidentError {
  claim succeeds
    == (0 < @rota.micros() <= 1000 * @wear.micros()
      and (@turnaround else 1us) > 0s
      and @celsius >= -273.15)

  if @rota <= 0s { fail :not_above_zero(:rota) }
  if @wear <= 0s { fail :not_above_zero(:wear) }
  if @turnaround is some(length) and length <= 0s { fail :not_above_zero(:turnaround) }
  if @celsius < history.absolute_zero { fail :impossible_temperature }
  if @rota > @wear * max_wears { fail :too_many_wears }
}

// One wear, as it would be recorded.
pub fn Incident.call_out(self, start: Moment, take crew: Map<Name, Name?>) -> Outing {
  Outing { start, end: start + @wear, celsius: @celsius, crew }
}

// The outing had begun by `now`, and hadn't ended.
spec fn is_still_out(outing: Outing, now: Moment) -> Bool {
  outing.start <= now and if outing.end is some(end) { end > now } else { true }
}

pub spec fn Incident.is_overdue(self, record: Record, now: Moment) -> Bool {
  record is :call_out(outing) and is_still_out(outing, now) and outing.start + @wear <= now
}

pub spec fn Incident.is_outdone_by(self, record: Record, now: Moment) -> Bool {
  record is :call_out(outing)
    and is_still_out(outing, now)
    and ((outing.end is some(end) and end > outing.start + @wear)
      or (outing.celsius is some(celsius) and celsius > @celsius))
}

// How a rota at `now` takes this record, or none if it leaves it out.
pub spec fn Incident.as_supposed(self, record: Record, now: Moment) -> Record? {
  match record {
    :call_out(outing) if is_still_out(outing, now) => :call_out(Outing {
      start: outing.start,
      end: outing.start + @wear,
      celsius: @celsius,
      crew: outing.crew,
    })
    :exercise(outing) if is_still_out(outing, now) => :exercise(Outing { ..outing, end: none })
    :leave(_) => record
    else => if record.at() <= now { record } else { none }
  }
}

// If this is a call-out, a rota at `now` has it, and takes it as no shorter and no cooler than its
// line says.
pub spec fn Incident.does_justice_to(self, record: Record, now: Moment) -> Bool {
  :call_out(given) = record else return true
  some(:call_out(taken)) = @as_supposed(record, now) else return false
  taken.start == given.start
    and (taken.end is some(end) and end >= (given.end else end))
    and (taken.celsius is some(celsius) and celsius >= (given.celsius else celsius))
}

// The history up to `now`, with every leave, in which each call-out that's still out ends as a wear
// does, and each exercise that's still out stays out. Fails at the first call-out that should be
// back by now.
pub fn Incident.history_at(self, records: [Record], now: Moment) -> List<Record> {
  claim fails == any record in records { @is_overdue(record, now) }
  claim if succeeds {
    identical(result, records.filter_map(record => @as_supposed(record, now)))
  }

  var worked = List<Record>()
  for index, record in records {
    if record.is_left_out(now) { continue }
    worked.push(match record {
      :call_out(outing) if outing.ended_by(now) is none => {
        due = outing.start + @wear
        if due <= now {
          fail HistoryError { line: index + 1, problem: :overdue(due) }
        }

        :call_out(@call_out(outing.start, outing.crew))
      }
      :exercise(outing) if outing.ended_by(now) is none => :exercise(Outing { ..outing, end: none })
      else => record
    })
  }

  worked
}

// Fails at the first call-out that's still out, and whose line makes it longer or hotter than a
// wear.
pub fn Incident.check_call_outs(self, records: [Record], now: Moment) {
  claim fails == any record in records { @is_outdone_by(record, now) }

  for index, record in records {
    :call_out(outing) = record else continue
    if outing.start > now or outing.ended_by(now) is not none { continue }
    var excesses = List<Excess>()
    due = outing.start + @wear
    if outing.end is some(end) and end > due { excesses.push(:end(end, due)) }
    if outing.celsius is some(celsius) and celsius > @celsius {
      excesses.push(:celsius(celsius, @celsius))
    }

    if not excesses.is_empty() {
      fail HistoryError { line: index + 1, problem: :outdoes_wear(excesses) }
    }
  }
}

// Every service that a rota at `now` supposes, given the report's sets and the supposed records.
pub spec fn Incident.services(
  self,
  statuses: Map<Name, Status>,
  worked: [Record],
  now: Moment,
) -> [Service] {
  @services_of_used_spec(statuses, now)
    + worked.flat_map(record => @services_after_spec(record, now))
}

// The services of the sets that the report at `now` calls used.
pub fn Incident.services_of_used(self, statuses: Map<Name, Status>, now: Moment) -> List<Service> {
  claim identical(result, @services_of_used_spec(statuses, now))

  turnaround = @turnaround else return []
  statuses.filter_map((set, status) => if status is :used {
    Service { at: now + turnaround, set }
  } else {
    none
  })
}

pub spec fn Incident.services_of_used_spec(
  self,
  statuses: Map<Name, Status>,
  now: Moment,
) -> [Service] {
  turnaround = @turnaround else return []
  statuses.entry_list()
    .filter(entry => entry.value is :used)
    .map(entry => Service { at: now + turnaround, set: entry.key })
}

// The services that follow this record, if it's a call-out that ends after `now`.
pub fn Incident.services_after(self, record: Record, now: Moment) -> List<Service> {
  claim identical(result, @services_after_spec(record, now))

  turnaround = @turnaround else return []
  :call_out(outing) = record else return []
  end = outing.end else return []
  if end <= now { return [] }
  outing.crew.filter_map((_, wore) => Service { at: end + turnaround, set: try wore })
}

pub spec fn Incident.services_after_spec(self, record: Record, now: Moment) -> [Service] {
  if @turnaround is some(turnaround)
      and record is :call_out(outing)
      and outing.end is some(end)
      and end > now {
    outing.crew.values().filter_map(wore => wore).map(set => Service { at: end + turnaround, set })
  } else {
    []
  }
}
