import ./samples { small_brigade, tables_json }

// What's wrong with the sample tables after one edit.
fn complaint(before: Str, after: Str) -> Text {
  _ = parse(tables_json.replace(before, after)) catch e { return "{e}" }
  "nothing"
}

test "tables keep their order, and a practice's conditions have defaults" {
  brigade = small_brigade()
  expect brigade.team.keys() == ["captain", "member"]
  expect brigade.heat.rows[1].from_celsius == 32.5
  expect brigade.practice.get("smoke")
    == Practice { sessions: 1, within: Span { length: 500h }, call_outs: 1, needs_set: true }
}

test "a rescuer or a set can't be listed twice, however it's spelled" {
  expect complaint(`"Bo"`, `"ann "`) == "ann  is listed twice"
  expect complaint(`"S2"`, `"S1"`) == "S1 is listed twice"
  expect complaint(`"S0"`, `"S1"`) == "S1 is listed twice"
  expect complaint(`"Bo"`, `"Ann"`) == `"rescuers.Ann": appears twice`
}

test "nor can a role or a kind of practice" {
  expect complaint(`"member": 1`, `"member": 1, "Member": 2`) == "Member is listed twice"
  expect complaint(`"ropes"`, `"Smoke"`) == "Smoke is listed twice"
  expect complaint(`"Old Tom"`, `"di"`) == "di is listed twice"
}

test "roles have to match the team" {
  expect complaint(`{"captain": 1, "member": 1}`, `{}`) == "a team needs at least one role"
  expect complaint(`["captain"]`, `[]`) == "Bo has no role"
  expect complaint(`["captain"]`, `["cook"]`) == "Bo has the role cook, which isn't in the team"
}

test "a length of time may be zero" {
  expect parse(tables_json.replace(`"6h"`, `"0s"`)).heat.repeat_adds.length == 0s
}

test "a misspelled field or a value out of range is refused" {
  expect complaint(`"call_outs"`, `"callouts"`)
    == `"practice.smoke.callouts": line 5: callouts isn't allowed here. Did you mean call_outs?`
  expect complaint(`"12h"`, `"-12h"`)
    == `"heat.rows[0].rest": must be a length of time, such as 90d or 1h30m`
  expect complaint(`"minimum_teams": 1`, `"minimum_teams": 0`)
    == `"minimum_teams": must be 1 to 65535`
  expect complaint(`"S4"`, `"S\n4"`) == `"sets[3]": must be a name, on one line`
  expect complaint(`"Bo"`, `" "`) == `"rescuers. ": its name must be a name, on one line`
}

test "a name that was pasted with an invisible mark or another kind of space is the same name" {
  expect complaint(`"Bo"`, `"\ufeffAnn"`) == "\u{feff}Ann is listed twice"
  expect complaint(`"S2"`, `"S\u200b1"`) == "S\u{200b}1 is listed twice"
  expect complaint(`"Bo"`, `"Old\u00a0Tom"`) == "Old Tom is listed twice"
}
