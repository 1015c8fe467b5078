import ./audience { Reach }

test "suggestions are ranked by reach, then direct listeners, then retellings, and cut at the limit" {
  rows: List<(Int, Int, Int)> = [(3, 3, 1), (5, 1, 1), (5, 2, 2), (5, 2, 1), (5, 2, 1), (6, 1, 9)]
  limit = each(1..=6)
  var shortlist = Shortlist(limit)
  for at, (total, direct, retellings) in rows {
    reach = Reach { total, direct }
    shortlist.offer(Suggestion { tip: "{at}", source: 0, variety: "es", retellings, reach })
  }

  expect shortlist.best.map(each => each.tip).join("") == "534210"[..limit]
}
