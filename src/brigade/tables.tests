import ./samples { small_brigade, tables_json }

// What's wrong with the sample tables after one edit.
fn complaint(before: Str, after: Str) -> Text {
  _ = parse(tables_json.replace(before, after)) catch e { return "{e}" }
  "nothing"
}

test "tables keep their order, and a practice's conditions have defaults" {
  brigade = small_brigade()
  expect brigade.team.keys() == ["captain", "member"]
  expect brigade.heat.rows[1].from_celsius == 32.5
  expect brigade.practice.get("smoke")
    == Practice { sessions: 1, within: Span { length: 500h }, call_outs: 1, needs_set: true }
}

test "a rescuer or a set can't be listed twice, however it's spelled" {
  expect complaint(`"Bo"`, `"ann "`) == "ann  is listed twice"
  expect complaint(`"S2"`, `"S1"`) == "S1 is listed twice"
  expect complaint(`"S0"`, `"S1"`) == "S1 is listed twice"
  expect complaint(`"Bo"`, `"Ann"`) == `"rescuers.Ann": appears twice`
}

test "nor can a role or a kind of practice" {
  expect complaint(`"member": 1`, `"member": 1, "Member": 2`) == "Member is listed twice"
  expect complaint(`"ropes"`, `"Smoke"`) == "Smoke is listed twice"
  expect complaint(`"Old Tom"`, `"di"`) == "di is listed twice"
}

test "roles have to match the team" {
  expect complaint(`{"captain": 1, "member": 1}`, `{}`) == "a team needs at least one role"
  expect complaint(`["captain"]`, `[]`) == "Bo has no role"
  expect complaint(`["captain"]`, `["cook"]`) == "Bo has the role cook, which isn't in the team"
}

test "a length of time may be zero" {
  expect parse(tables_json.replace(`"6h"`, `"0s"`)).heat.repeat_adds.length == 0s
}

test "a misspelled field or a value out of range is refused" {
  expect complaint(`"call_outs"`, `"callouts"`)
    == `"practice.smoke.callouts": line 5: callouts isn't allowed here. Did you mean call_outs?`
  expect complaint(`"12h"`, `"-12h"`)
    == `"heat.rows[0].rest": must be a length of time, such as 90d or 1h30m`
  expect complaint(`"minimum_teams": 1`, `"minimum_teams": 0`)
    == `"minimum_teams": must be 1 to 65535`
  expect complaint(`"S4"`, `"S\n4"`) == `"sets[3]": must be a name, on one line`
  expect complaint(`"Bo"`, `" "`) == `"rescuers. ": its name must be a name, on one line`
}

test "a name that was pasted with an invisible mark or another kind of space is the same name" {
  expect complaint(`"Bo"`, `"\ufeffAnn"`) == "\u{feff}Ann is listed twice"
  expect complaint(`"S2"`, `"S\u200b1"`) == "S\u{200b}1 is listed twice"
  expect complaint(`"Bo"`, `"Old\u00a0Tom"`) == "Old Tom is listed twice"
}

table Mark           | text: Str {
  nothing            | ""
  soft_hyphen        | "\u{ad}"
  zero_width_space   | "\u{200b}"
  joiner             | "\u{200d}"
  word_joiner        | "\u{2060}"
  filler             | "\u{3164}"
  variation_selector | "\u{fe0f}"
  byte_order_mark    | "\u{feff}"
}

// Each piece of the name `Zoé Lií'-"1`, in the ways that it can be typed.
const pieces: List<List<Text>> = [
  ["", " ", "\u{a0}"],
  ["Z", "z", "\u{ff3a}"],
  ["o", "O", "\u{ff4f}"],
  ["\u{e9}", "\u{c9}", "e\u{301}", "e\u{200b}\u{301}"],
  [" ", "  ", "\u{a0}", "\u{202f}", "\u{3000}", " \u{200b} "],
  ["L", "l", "\u{ff4c}"],
  ["i", "I", "ı", "İ", "I\u{307}", "i\u{307}", "\u{ff49}", "\u{1d6a4}"],
  ["í", "Í", "ı\u{301}", "İ\u{301}", "i\u{307}\u{301}"],
  ["'", "\u{2018}", "\u{2019}", "\u{2bc}", "\u{ff07}"],
  ["-", "\u{2010}", "\u{2011}", "\u{2013}", "\u{2212}", "\u{fe58}", "\u{207b}"],
  ["\"", "\u{201c}", "\u{201d}", "\u{ff02}"],
  ["1", "\u{ff11}"],
  ["", " ", "\u{2003}"],
]

// Which way each piece is typed, and what's hidden after it.
type Spelling = [(u8, Mark); 13]

fn spell(spelling: Spelling) -> Name {
  var name = ""
  for at, (choice, mark) in spelling {
    name += pieces[at][Int(choice) % pieces[at].size] + mark.text
  }

  Name(name)
}

type Kind = role | rescuer | set | practice | retired

fn Tables.list(edit self, kind: Kind, name: Name) {
  match kind {
    :role => @team[name] = 1
    :rescuer => @rescuers[name] = ["member"]
    :set => @sets.push(name)
    :practice => @practice[name] = Practice { sessions: 1, within: Span { length: 1h } }
    :retired => @retired.push(name)
  }
}

test "no list takes a name twice, however it's typed" (a: Spelling, b: Spelling, kind: Kind) {
  var brigade = small_brigade()
  for other in ["Zoe Lií", "ZoéLií", "Zoé Lii", "Żoé Lií"] {
    brigade.list(kind, Name(other + `'-"1`))
  }

  for other in [`'-"2`, `'"1`, `"-'1`] { brigade.list(kind, Name("Zoé Lií" + other)) }
  brigade.list(kind, spell(a))
  expect brigade.check() succeeds

  if spell(a) == spell(b) { return }
  brigade.list(kind, spell(b))
  expect brigade.check() fails TablesError.listed_twice(_)
}

test "no name is listed beside itself in capitals or in small letters, in any alphabet" {
  for code in 0..0x20000 {
    letter = Char.of(u32(code)) else continue
    if not unicode.is_upper(letter) and not unicode.is_lower(letter) { continue }
    name = "a{letter}z"
    for other in [unicode.upper(name), unicode.lower(name), unicode.lower_simple(name)] {
      expect check_distinct([Name(name), Name(other)]) fails TablesError.listed_twice(_)
    }
  }
}

test "any of the four i's may stand for another, whatever accents it has" {
  accents = each("", "\u{307}", "\u{323}", "\u{328}\u{301}", "\u{308}", "\u{323}\u{302}")
  (first, again) = (each("i", "I", "ı", "İ"), each("i", "I", "ı", "İ"))
  expect check_distinct([
    Name("K{first}{accents}r"),
    Name(unicode.nfc("K{again}{accents}r")),
  ]) fails TablesError.listed_twice(_)
  check_distinct([Name("K{first}{accents}z"), Name("K{again}{accents}ż")])
}

// Each group is one mark. The last ones are no mark at all, and some that only look like the
// others.
const mark_groups: List<List<Text>> = [
  ["\u{27}", "\u{2018}", "\u{2019}", "\u{2bc}"],
  ["\u{22}", "\u{201c}", "\u{201d}"],
  ["\u{2d}", "\u{2010}", "\u{2011}", "\u{2012}", "\u{2013}", "\u{2014}", "\u{2015}", "\u{2212}"],
  [""],
  [" "],
  ["_"],
  ["`"],
  ["''"],
  ["--"],
  ["\u{2016}"],
  ["\u{201a}"],
  ["\u{201e}"],
]

test "two names that differ in one mark are one name just if the marks are in one group" {
  marks = mark_groups.flat_map(group => group)
  (first, again) = (each(marks), each(marks))
  names = [Name("BG{first}1"), Name("BG{again}1")]
  if mark_groups.any(group => group.has(first) and group.has(again)) {
    expect check_distinct(names) fails TablesError.listed_twice(_)
  } else {
    expect check_distinct(names) succeeds
  }
}
