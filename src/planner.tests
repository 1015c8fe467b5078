import ./samples { listener, spoken }

fn varieties_asked(tip: Tip, listed: List<Variety>, reserved: List<Variety> = []) -> List<Text> {
  var planner = Planner([listener(["quz"]), listener(["es"]), listener(["ayr"])])
  planner.suggest("tip", tip, reserved, listed).map(each => "{each.source} to {each.variety}")
}

test "a volunteer is asked for what's missing, from a recording that they understand" {
  var tip = Tip(spoken("ana", "quz"))
  expect varieties_asked(tip, ["quz", "es", "en", "es"]) == ["0 to es"]
  expect varieties_asked(tip, ["es", "ayr"]) == []

  _ = tip.retell(0, spoken("beto", "es"))
  expect varieties_asked(tip, ["es", "ayr"]) == ["1 to ayr"]
  expect varieties_asked(tip, ["es", "ayr", "quz"]) == ["0 to ayr"]
}

test "an outdated or withdrawn retelling is asked for again, and is never the source" {
  var tip = Tip(spoken("ana", "quz"))
  _ = tip.retell(0, spoken("beto", "es"))
  _ = tip.correct(0, spoken("ana", "quz"))
  expect varieties_asked(tip, ["quz", "es"]) == ["2 to es"]
  expect varieties_asked(tip, ["es", "ayr"]) == []

  tip.withdraw(tip.retell(2, spoken("beto", "es")), "beto")
  expect varieties_asked(tip, ["quz", "es"]) == ["2 to es"]
  expect varieties_asked(tip, ["es", "ayr"]) == []
}

test "a reserved variety isn't asked for, and is never the source" {
  tip = Tip(spoken("ana", "quz"))
  expect varieties_asked(tip, ["quz", "es", "ayr"], reserved: ["es"]) == ["0 to ayr"]
  expect varieties_asked(tip, ["es", "ayr"], reserved: ["es"]) == []
}

// Counting is the slow part, since it goes through the members' languages.
test "made-up varieties on 1,000 tips cause no more counting than one tip does" {
  var planner = Planner([listener(["quz"]), listener(["es"]), listener(["ayr"])])
  for number in 0..1_000 {
    var tip = Tip(spoken("ana", "quz"))
    _ = tip.retell(0, spoken("ana", "made-up-{number}"))
    expect planner.suggest("tip", tip, [], ["quz", "es", "ayr"]).size == 2
  }

  expect planner.counted.size == 2
}
