import ./samples { spoken }

test "a tip holds 1,000 retellings, and 100 from one member" {
  var tip = Tip(spoken("ana", "quz"))
  for member in 0..10 {
    for _ in 0..100 {
      _ = tip.retell(tip.recordings.size - 1, spoken("member {member}", "es"))
    }

    expect tip.retell(0, spoken("member {member}", "es")) fails :full
  }

  expect tip.recordings[1_000].retellings == 1_000
  expect tip.retell(0, spoken("beto", "es")) fails :full
}
