import ./samples {
  call_out, checked, cleared, drill, on_leave, outing, serviced, small_brigade, stood_down,
}

fn complaint(records: [Record]) -> Text {
  check(records, small_brigade()) catch e { return "{e}" }
  "nothing"
}

fn misreading(source: [u8]) -> Text {
  _ = parse(source) catch e { return "{e}" }
  "nothing"
}

test "each kind of record is read, with any offset from UTC" {
  lines = [
    `{"type":"exercise","start":"1970-01-01T01:00:00Z","end":"1970-01-01T05:00:00+02:00",`
      + `"celsius":28.5,"practice":["smoke"],"crew":{"Ann":"S1","Bo":null}}`,
    `{"type":"call_out","start":"1970-01-01T04:00:00Z","celsius":20,"crew":{"Cy":"S2"}}`,
    `{"type":"clearance","at":"1970-01-01T05:00:00Z","rescuer":"Di"}`,
    `{"type":"stand_down","at":"1970-01-01T06:00:00Z","rescuer":"Di"}`,
    `{"type":"service","at":"1970-01-01T07:00:00Z","set":"S1"}`,
    `{"type":"check","at":"1970-01-01T08:00:00Z","set":"S1","passed":false}`,
    `{"type":"leave","rescuer":"Bo","from":"1970-01-01T09:00:00Z","until":"1970-01-02T00:00:00Z"}`,
  ]

  expect parse(lines.join("\r\n") + "\n\n") == [
    drill(1, 3, "Ann:S1 Bo", 28.5),
    call_out(4, none, "Cy:S2"),
    cleared(5, "Di"),
    stood_down(6, "Di"),
    serviced(7, "S1"),
    checked(8, "S1", false),
    on_leave(9, 24, "Bo"),
  ]
  expect parse("").is_empty()
}

test "a line that can't be read is refused, and not skipped" {
  good = `{"type":"service","at":"1970-01-01T07:00:00Z","set":"S1"}`
  bad = each(
    "",
    `{"type":"service","at":"1970-01-01T07:00:00","set":"S1"}`,
    `{"type":"check","at":"1970-01-01T07:00:00Z","set":"S1"}`,
    `{"type":"call_out","start":"1970-01-01T07:00:00Z","crew":{"Bo":"S1","Bo":"S2"}}`,
    `{"type":"exercise","start":"1970-01-01T07:00:00Z","crew":{"Bo":"S1","Bo":"S2"},"practice":[]}`,
    `{"type":"exercise","start":"1970-01-01T07:00:00Z","crew":{"Bo":"S1"},"practice":[],"ned":1}`,
    `{"type":"leave","rescuer":"Bo","from":"1970-01-01T07:00:00Z"}`,
    `{"type":"leave","rescuer":"Bo","from":"1970-01-01T07:00:00Z","until":null}`,
    `{"type":"leave","rescuer":"Bo","until":"1970-01-01T07:00:00Z"}`,
  )

  expect parse("{good}\n{bad}\n{good}") fails HistoryError { line: 2, problem: :malformed(_) }
}

test "a misspelled field is reported on its own line" {
  good = `{"type":"service","at":"1970-01-01T07:00:00Z","set":"S1"}`
  bad = `{"type":"call_out","start":"1970-01-01T07:00:00Z","crew":{"Bo":"S1"},"ned":1}`
  expect misreading("{good}\n{bad}") == `line 2: "ned": ned isn't allowed here. Did you mean end?`
}

test "whatever is wrong with a line, no other line is named" (position: u8, new_byte: u8?) {
  good = each(
    `{"type":"call_out","start":"1970-01-01T04:00:00Z","celsius":20,"crew":{"Cy":"S2"}}`,
    `{"type":"clearance","at":"1970-01-01T05:00:00Z","rescuer":"Di","until":null}`,
    `{"type":"check","at":"1970-01-01T08:00:00Z","set":"S1","passed":false}`,
  )

  var bad = copy good.bytes
  index = Int(position) % bad.size
  if new_byte is some(byte) { bad[index] = byte } else { bad.truncate(index) }
  message = misreading(concat(["{good}\n", bad, "\n{good}"]))
  expect message == "nothing" or (message.starts_with("line 2: ") and message.count("line ") == 1)
}

test "every name has to be in the tables, if only as retired" {
  ropes = Record.exercise(Outing { ..outing(1, 2, "Ann:S0"), practice: ["ropes"] })
  knots = Record.exercise(Outing { ..outing(1, 2, "Ann"), practice: ["knots"] })
  expect complaint([ropes, cleared(1, "Old Tom")]) == "nothing"
  expect complaint([knots]) == "line 1: the tables have no practice named knots"
  expect complaint([each(stood_down(1, "ann"), cleared(1, "ann"), drill(1, 2, "ann"))])
    == "line 1: the tables have no rescuer named ann"
  expect complaint([each(serviced(1, "S9"), checked(1, "S9", false), call_out(1, 2, "Bo:S9"))])
    == "line 1: the tables have no set named S9"
}

test "a record that contradicts itself is refused" {
  expect complaint([drill(2, 2, "Ann")]) == "line 1: it has to end later than it begins"
  expect complaint([cleared(2, "Ann", each(1, 2))]) == "line 1: it has to end later than it begins"
  expect complaint([call_out(1, 2, "")]) == "line 1: the crew is empty"
  expect complaint([call_out(1, 2, "Ann:S1 Bo:S1")]) == "line 1: two rescuers wear S1"
  expect complaint([:call_out(Outing { ..outing(1, 2, "Ann"), celsius: none })])
    == "line 1: an outing that has ended needs its celsius"
  expect complaint([:call_out(Outing { ..outing(1, 2, "Ann"), practice: ["smoke"] })])
    == "line 1: a call-out can't name its practice, since the tables decide that"
}

test "a leave needs a known rescuer and a later end, and may overlap anything" {
  expect complaint([on_leave(1, 2, "Zed")]) == "line 1: the tables have no rescuer named Zed"
  expect complaint([on_leave(2, each(1, 2), "Ann")]) == "line 1: it has to end later than it begins"
  expect complaint([on_leave(1, 2, "Old Tom")]) == "nothing"
  expect complaint([on_leave(1, 9, "Ann"), drill(2, 3, "Ann"), on_leave(1, 9, "Ann")]) == "nothing"
}

test "a logger's -999 for no reading isn't taken as a cool shift" {
  expect complaint([call_out(1, 2, "Ann", -999)]) == "line 1: its celsius is below absolute zero"
  expect complaint([drill(1, 2, "Ann", -273.16)]) == "line 1: its celsius is below absolute zero"
  expect complaint([drill(1, 2, "Ann", each(-273.15, -20, 0))]) == "nothing"
}

test "a crew is checked past someone who wore no set" {
  expect complaint([drill(1, 2, "Ann Zed")]) == "line 1: the tables have no rescuer named Zed"
  expect complaint([drill(1, 2, "Ann Bo:S9")]) == "line 1: the tables have no set named S9"
  expect complaint([drill(1, 2, "Ann Bo:S1 Cy:S1")]) == "line 1: two rescuers wear S1"
}

test "outings are compared past any other kind of record" {
  other = each(cleared(2, "Bo"), stood_down(2, "Bo"), serviced(2, "S1"), checked(2, "S1", true))
  expect complaint([drill(1, 5, "Ann:S1"), other, drill(3, 4, "Bo:S1")])
    == "line 3: S1 is still out on line 1"
}

test "nobody and no set is in two places at once" {
  expect complaint([drill(1, 3, "Ann"), drill(1, 3, "Ann")]) == "line 2: Ann is still out on line 1"
  expect complaint([drill(2, 4, "Ann:S1"), call_out(1, 3, "Bo:S1")])
    == "line 1: S1 is still out on line 2"
  expect complaint([call_out(1, none, "Bo"), drill(50, 51, "Bo")])
    == "line 2: Bo is still out on line 1"
  expect complaint([drill(3, 4, "Ann:S1"), drill(1, 3, "Ann:S1")]) == "nothing"
}

// With so few hours, rescuers and sets, outings often meet, tie or share one of them.
type Few = Int where 0 <= it <= 2
type Hour = Int where 0 <= it <= 9
data Trip { start: Hour, extra_hours: Few?, first: Few, second: Few, set: Few? }

fn Trip.end(self) -> Int? { @extra_hours.map(extra => @start + 1 + extra) }

fn Trip.clashes(self, other: Trip) -> Bool {
  shares = [@first, @second].any(who => who == other.first or who == other.second)
    or (@set is not none and @set == other.set)
  shares and @start < (other.end() else 99) and other.start < (@end() else 99)
}

test "a history is refused exactly when two outings clash, in any order" (trips: List<Trip>) {
  names = ["Ann", "Bo", "Old"]
  brigade = Tables { ..small_brigade(), retired: ["Old", "S0"] }
  var accepted = List<Trip>(), records = List<Record>()
  for trip in trips {
    wore = trip.set.map(set => ":S{set}") else ""
    record = drill(trip.start, trip.end(), "{names[trip.first]} {names[trip.second]}{wore}")
    if accepted.any(other => trip.clashes(other)) {
      expect check(records + [record], brigade) fails HistoryError { problem: :overlap(_, _), .. }
    } else {
      accepted.push(trip)
      records.push(record)
      expect check(records, brigade) succeeds
    }
  }
}

table Piece | text: Str {
  record    | `{"type":"service","at":"1970-01-01T07:00:00Z","set":"S1"}`
  typo      | `{"type":"service","at":"1970-01-01T07:00:00Z","ste":"S1"}`
  cut_short | `{"type":`
  nothing   | ""
  space     | " "
  lf        | "\n"
  cr_lf     | "\r\n"
}

test "a byte-order mark at the start changes no history's answer" {
  source = each(Piece.all).text + each(Piece.all).text + each(Piece.all).text
  expect misreading("\u{feff}{source}") == misreading(source)
  if misreading(source) == "nothing" { expect parse("\u{feff}{source}") == parse(source) }
}
