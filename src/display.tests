import json
import ./brigade/history { Clearance, Outing, Record, Service }
import ./brigade/samples {
  call_out, checked, cleared, drill, hour, outing, serviced, small_brigade, stood_down,
}
import ./brigade/tables { Tables }

fn text_at(now: Int, brigade: Tables, records: [Record]) -> Text {
  text(readiness.assess(brigade, records, hour(now)) catch e { panic("{e}") })
}

// The sample brigade's rules, with these captains, members and sets.
fn brigade_of(captains: Str, members: Str, sets: Str) -> Tables {
  var rescuers = Map<Name, List<Name>>()
  for name in captains.words() { rescuers[Name(name)] = ["captain"] }
  for name in members.words() { rescuers[Name(name)] = ["member"] }
  Tables { ..small_brigade(), rescuers, sets: sets.words().map(name => Name(name)) }
}

// These rescuers are cleared and drill in the retired set, and these sets are serviced.
fn prepared(at: Int, rescuers: Str, sets: Str) -> List<Record> {
  var records = sets.words().map(name => serviced(at, Name(name)))
  for index, name in rescuers.words().list() {
    records += [cleared(at, Name(name)), drill(at + index, at + index + 1, "{name}:S0")]
  }

  records
}

test "the report gives every rescuer and every set, each with the right reason" {
  brigade = brigade_of("Ann Bo Cy", "Di Ed Flo Gus Hal Ida Jo", "A B C D E F G H I")
  records = prepared(900, "Ann Bo Cy Di Ed Flo Gus", "A B C D E F") + [
    serviced(0, "H"),
    checked(900, "H", true),
    serviced(300, "I"),
    cleared(0, "Hal"),
    cleared(900, "Jo"),
    stood_down(950, "Gus"),
    checked(950, "F", false),
    call_out(990, 992, "Flo:E Hal", 30),
    call_out(999, none, "Cy:D"),
    drill(910, 911, "Jo:S0"),
  ]

  expect text_at(1000, brigade, records) == """
    Readiness at 1970-02-11T16:00:00Z
    Deployable teams: 0 (the minimum is 1)
    Teams underground: 1, with 1 standing by
    Minimum: NOT MET, and waiting won't restore it
    Short of the minimum: 1 x captain, 3 sets
    One more team: not by waiting alone
    Short of one more: 1 x captain, 3 sets

    Teams
      team 1  backs up a team underground

    Ready
      Ann  until 1970-02-28T09:00:00Z  team 1 captain  A
      Di   until 1970-02-28T12:00:00Z  team 1 member   B
      Bo   until 1970-02-28T10:00:00Z  reserve         C

    Not ready
      Ed   no set is left
      Jo   no set is left
      Cy   still out
      Flo  resting until 1970-02-11T20:00:00Z
      Gus  stood down as unfit
      Hal  clearance has expired, needs smoke practice, resting until 1970-02-11T20:00:00Z
      Ida  never cleared as fit, needs smoke practice

    Sets
      A  available until 1970-03-04T12:00:00Z
      B  available until 1970-03-04T12:00:00Z
      C  available until 1970-03-04T12:00:00Z
      D  in use
      E  used, and needs a full service
      F  failed a check, and needs a full service
      G  needs its first full service
      H  overdue for a full service
      I  overdue for a check

    Forecast, if nothing more is recorded
      from 1970-02-11T16:00:00Z  0 deployable

    """
}

test "the report gives each team's duty, and a minimum of several teams" {
  captains = "Ann Bo Cy Di Ed Flo"
  members = "Gus Hal Ida Jo Kim Lu Max"
  sets = "A B C D E F G H I J K L"
  brigade = Tables { ..brigade_of(captains, members, sets), minimum_teams: 4 }
  records = prepared(0, "{captains} {members}", sets) + [call_out(20, none, "Max")]
  expect text_at(24, brigade, records).starts_with("""
    Readiness at 1970-01-02T00:00:00Z
    Deployable teams: 2 (the minimum is 4)
    Teams underground: 1, with 1 standing by
    Minimum: NOT MET, and waiting won't restore it
    Short of the minimum: 3 x captain, 3 x member, 6 sets
    One more team: not by waiting alone
    Short of one more: 1 x captain, 1 x member, 2 sets

    Teams
      team 1  backs up a team underground
      team 2  deployable
      team 3  backs up team 2
      team 4  deployable
      team 5  backs up team 4
      team 6  has no backup

    """)
}

test "the report says when only sets are missing" {
  records = prepared(0, "Ann Bo Cy Di", "S1 S2 S3")
  expect text_at(24, small_brigade(), records).starts_with("""
    Readiness at 1970-01-02T00:00:00Z
    Deployable teams: 0 (the minimum is 1)
    Minimum: NOT MET, and waiting won't restore it
    Short of the minimum: 1 set
    One more team: not by waiting alone (now, given enough serviced sets)
    Short of one more: 1 set

    """)
}

test "a rest that ends partway through a second isn't shown as over any sooner" {
  fire = history.parse(
    `{"type":"call_out","start":"1970-01-01T10:00:00Z","end":"1970-01-01T12:00:00.9Z",`
      + `"celsius":30,"crew":{"Ann":null}}`
  )

  shown = text_at(13, small_brigade(), prepared(0, "Ann Bo Cy Di", "S1 S2 S3 S4") + fire)
  expect shown.contains("Ann  resting until 1970-01-02T00:00:00.9Z\n")
  expect shown.contains("One more team: from 1970-01-02T00:00:00.9Z\n")
}

type Micros = Int where 0 <= it <= 999_999

// Every time that's written in this text.
fn times_in(written: Str) -> Set<Moment> {
  Set.of(written.split_in(ascii_set(" \n\",()")).filter_map(word => time.parse(word)))
}

// Each record, and the report itself, gets a fraction of a second of its own.
test "the text gives just the times that are in the report" (fractions: [Micros; 5]) {
  [at, first_back, second_back, service, clearance] = fractions
  records = prepared(0, "Ann Bo Cy Di", "S1 S2 S3") + [
    :call_out(Outing { ..outing(10, 12, "Ann", 30), end: hour(12) + 1us * first_back }),
    :call_out(Outing { ..outing(10, 12, "Bo", 30), end: hour(12) + 1us * second_back }),
    :service(Service { at: hour(each(-560, 5)) + 1us * service, set: "S4" }),
    :clearance(Clearance { at: hour(5), rescuer: "Cy", until: hour(90) + 1us * clearance }),
  ]

  report = readiness.assess(small_brigade(), records, hour(each(13, 25, 31)) + 1us * at)
  expect times_in(text(report)) == times_in(json.encode(report))
}
