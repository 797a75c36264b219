// A long incident that needs a rota, and the records that the rota supposes.
import ./history { HistoryError, Outing, Record, Service }
import ./sets { Status }
import ./tables { Celsius, Name }

pub data Incident {
  rota: Duration,  // How long to plan for, from the report's time.
  wear: Duration,  // How long each crew is out.
  celsius: Celsius,
  turnaround: Duration? = none,  // How long a full service takes. With none, no set is serviced.
}

const max_wears = 1000

pub type Field = rota | wear | turnaround
pub type IncidentError = not_above_zero(Field) | impossible_temperature | too_many_wears

pub IncidentError is Shown {
  fn text(self) -> Text { @text_with_prefix("") }
}

// The prefix goes before each field's name, so that a command can name its options.
pub fn IncidentError.text_with_prefix(self, prefix: Str) -> Text {
  match self {
    :not_above_zero(field) => "{prefix}{field.name} has to be above zero"
    :impossible_temperature => "{prefix}celsius is below absolute zero"
    :too_many_wears =>
      "{prefix}rota can't be more than {max_wears.with_commas()} times {prefix}wear"
  }
}

pub fn Incident.check(self) fails IncidentError {
  if @rota <= 0s { fail :not_above_zero(:rota) }
  if @wear <= 0s { fail :not_above_zero(:wear) }
  if @turnaround is some(length) and length <= 0s { fail :not_above_zero(:turnaround) }
  if @celsius < history.absolute_zero { fail :impossible_temperature }
  if @rota > @wear * max_wears { fail :too_many_wears }
}

// One wear, as it would be recorded.
pub fn Incident.call_out(self, start: Moment, take crew: Map<Name, Name?>) -> Outing {
  Outing { start, end: start + @wear, celsius: @celsius, crew }
}

// The history up to `now`, in which each call-out that's still out ends as a wear does, and each
// exercise that's still out stays out. Fails at the first call-out that should be back by now.
pub fn Incident.history_at(self, records: [Record], now: Moment) -> List<Record> {
  var worked = List<Record>()
  for index, record in records {
    if record.at() > now { continue }
    worked.push(match record {
      :call_out(outing) if outing.ended_by(now) is none => {
        due = outing.start + @wear
        if due <= now {
          fail HistoryError { line: index + 1, problem: :overdue(due) }
        }

        :call_out(@call_out(outing.start, outing.crew))
      }
      :exercise(outing) if outing.ended_by(now) is none => :exercise(Outing { ..outing, end: none })
      else => record
    })
  }

  worked
}

// The services of the sets that the report at `now` calls used.
pub fn Incident.services_of_used(self, statuses: Map<Name, Status>, now: Moment) -> List<Service> {
  turnaround = @turnaround else return []
  statuses.filter_map((set, status) => if status is :used {
    Service { at: now + turnaround, set }
  } else {
    none
  })
}

// The services that follow this record, if it's a call-out that ends after `now`.
pub fn Incident.services_after(self, record: Record, now: Moment) -> List<Service> {
  turnaround = @turnaround else return []
  :call_out(outing) = record else return []
  end = outing.end else return []
  if end <= now { return [] }
  outing.crew.filter_map((_, wore) => Service { at: end + turnaround, set: try wore })
}
