import ./samples { spoken }

test "a tip holds 1,000 retellings, 100 from one member, and can then still be corrected" {
  var tip = Tip(spoken("ana", "quz"))
  for member in 0..10 {
    for _ in 0..100 {
      _ = tip.retell(tip.recordings.size - 1, spoken("member {member}", "es"))
    }

    expect tip.retell(0, spoken("member {member}", "es")) fails :full
  }

  expect tip.recordings[1_000].retellings == 1_000
  expect tip.retell(0, spoken("beto", "es")) fails :full
  expect tip.correct(1, spoken("member 0", "es")) fails :full
  expect tip.correct(0, spoken("ana", "quz")) == 1_001
  expect tip.recordings.count(each => each.is_outdated) == 1_001
}

test "a speaker can correct a tip 99 times" {
  var tip = Tip(spoken("ana", "quz"))
  for number in 0..99 { _ = tip.correct(number, spoken("ana", "quz")) }
  expect tip.correct(99, spoken("ana", "quz")) fails :full

  expect tip.retract(99, "ana") and not tip.retract(99, "ana")
  expect tip.correct(99, spoken("ana", "quz")) fails :full
}

test "recordings that were saved before there was a line stand in the order of their numbers" {
  var tip = Tip(spoken("ana", "quz"))
  for _ in 0..3 { _ = tip.retell(0, spoken("beto", "es")) }
  tip = Tip { recordings: tip.recordings.map(each => Recording { ..each, saved_place: none }) }

  _ = tip.correct(2, spoken("beto", "es"))
  tip.relabel(1, "beto", Label { variety: "ayr" })
  _ = tip.retell(0, spoken("dani", "es"))
  expect List.filled_by(6, number => tip.recordings[number].place_in_line(number))
    == [0, 4, 2, 3, 2, 5]
}
