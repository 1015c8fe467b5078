import ./samples { listener, volunteer }

test "a listener counts once, however many routes lead to them" {
  audience = Audience([
    volunteer(["es", "ayr"]),
    volunteer(["es", "ayr", "quy"]),
    listener(["ayr", "quy"]),       // by three routes of two steps
    listener(["es", "ayr", "es"]),  // directly, and in two steps
  ])

  expect audience.reach(["quz"], "es") == Reach { total: 4, direct: 3 }
}

test "members with the same languages each count, unless they follow the tip already" {
  audience = Audience([listener(["es"]), listener(["es"]), listener(["es", "quz"]), listener([])])
  expect audience.reach(["quz"], "es") == Reach { total: 2, direct: 2 }
  expect audience.reach(["quz"], "quz") == Reach { total: 0, direct: 0 }
  expect Audience([]).reach(["quz"], "es") == Reach { total: 0, direct: 0 }
}

test "a route goes through one volunteer, who couldn't follow the tip before" {
  aymara = listener(["ayr"])
  expect Audience([volunteer(["es", "ayr"]), aymara]).reach(["quz"], "es").total == 2
  expect Audience([listener(["es", "ayr"]), aymara]).reach(["quz"], "es").total == 1
  expect Audience([volunteer(["quz", "es", "ayr"]), aymara]).reach(["quz"], "es").total == 0

  three_steps = [volunteer(["es", "quy"]), volunteer(["quy", "ayr"]), aymara]
  expect Audience(three_steps).reach(["quz"], "es").total == 2
}
