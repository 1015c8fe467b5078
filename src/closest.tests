import ./samples { spoken }

test "fewer retellings win, then the variety listed first, then the earlier recording" {
  var tip = Tip(spoken("ana", "quz"))
  for (source, variety) in [(0, "es"), (1, "ayr"), (0, "quy"), (0, "es"), (0, "ayr")] {
    _ = tip.retell(source, spoken("beto", variety))
  }

  expect closest(tip, ["es", "quz"]) == 0
  expect closest(tip, ["ayr"]) == 5
  expect closest(tip, ["quy", "es"]) == 3
  expect closest(tip, ["es", "quy"]) == 1
  expect closest(tip, ["en"]) is none and closest(tip, []) is none
}

test "a longer chain is served when the shorter one is outdated" {
  var tip = Tip(spoken("ana", "quz"))
  for (source, variety) in [(0, "ayr"), (0, "es"), (2, "ayr")] {
    _ = tip.retell(source, spoken("beto", variety))
  }

  _ = tip.correct(1, spoken("beto", "quy"))
  expect closest(tip, ["ayr"]) == 3
}
