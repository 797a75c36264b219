// Names that the tables take as one, and how the history has to spell them.
import server/scenarios { CommandResult }
import ../main { refusal, with_tool }
import ./fixtures { Brigade, cleared, replay }

fn report_on(rescuers: Str, sets: Str) -> CommandResult {
  brigade = Brigade { rescuers, sets }
  brigade.run(replay, brigade.prepared())
}

test "a Turkish name can't be listed in small letters and again in capitals" with scenarios {
  (first, again) = each(("Yılmaz", "YILMAZ"), ("Ali", "ALİ"), ("İpek", "ipek"), ("Kır", "Kir"))
  with_tool(() => {
    expect report_on("{first}, {again}", "S1, S2") == refusal("tables: {again} is listed twice")
    expect report_on("{first}, Ada", "S1, S2").stdout.contains("  {first}  ")
  })
}

test "a name can't be listed again with its punctuation restyled" with scenarios {
  with_tool(() => {
    expect report_on("O'Neil, O’Neil", "S1, S2") == refusal("tables: O’Neil is listed twice")
    expect report_on("Ada, Bram", "BG-1, BG\u{2011}1")
      == refusal("tables: BG\u{2011}1 is listed twice")
    expect report_on("Ada, Bram", "BG-1, BG1").exit_code == 0
  })
}

test "a name can't be listed again when it's restyled in several ways at once" with scenarios {
  restyled = "ZOE\u{200b}\u{301}\u{2011}ılker\u{a0} \u{ff2f}’neil"
  brigade = Brigade { rescuers: "Zoé-İlker O'Neil, Bram", sets: "S1, S2", retired: restyled }
  with_tool(() => {
    expect brigade.run(replay, brigade.prepared()) == refusal("tables: {restyled} is listed twice")
  })
}

test "a name is printed as it's given, and the history has to spell it so" with scenarios {
  brigade = Brigade { rescuers: "O’Neil, Bram", sets: "S1, S2" }
  with_tool(() => {
    expect brigade.run(replay, brigade.prepared()).stdout.contains("  O’Neil  until ")
    expect brigade.run(replay, [cleared("01T00:00", "O'Neil")])
      == refusal("-: line 1: the tables have no rescuer named O'Neil")
  })
}
