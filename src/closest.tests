import random
import ./model { Model, Person, Voice }
import ./samples { spoken }

test "fewer retellings win, then the variety listed first, then the front of the line" {
  var tip = Tip(spoken("ana", "quz"))
  for (source, variety) in [(0, "es"), (1, "ayr"), (0, "quy"), (0, "es"), (0, "ayr")] {
    _ = tip.retell(source, spoken("beto", variety))
  }

  expect closest(tip, ["es", "quz"]) == 0
  expect closest(tip, ["ayr"]) == 5
  expect closest(tip, ["quy", "es"]) == 3
  expect closest(tip, ["es", "quy"]) == 1
  expect closest(tip, ["en"]) is none and closest(tip, []) is none
}

test "a longer chain is served when the shorter one is outdated" {
  var tip = Tip(spoken("ana", "quz"))
  for (source, variety) in [(0, "ayr"), (0, "es"), (2, "ayr")] {
    _ = tip.retell(source, spoken("beto", variety))
  }

  _ = tip.correct(1, spoken("beto", "quy"))
  expect closest(tip, ["ayr"]) == 3
}

// The scenes' random histories spread over many tips and varieties, so they have few ties.
test "listeners are served as the plain model says, in a tip that's crowded with ties" {
  var rng = random.new(each(0..200))
  varieties: List<Variety> = ["es", "ayr"]
  first = Voice { by: 0, language: "quz", audio: "", source: none }
  var tip = Tip(spoken("ana", "quz")), plain = Model { people: [], tips: [[first]] }
  for _ in 0..40 {
    variety = varieties[rng.below(2)]
    (upload, voice) = (spoken("beto", variety), Voice { ..first, by: 1, language: variety })

    // Ana's original stays, and Beto makes and changes all of the rest.
    number = rng.below(tip.recordings.size)
    match rng.below(10) {
      0..=2 => if plain.retell(0, 0, voice) == 201 { _ = tip.retell(0, upload) }
      3 => if plain.retell(0, number, voice) == 201 { _ = tip.retell(number, upload) }
      4..=6 => if plain.correct(0, number, voice) == 201 { _ = tip.correct(number, upload) }
      7 => if plain.withdraw(0, number, 1) == 204 { tip.withdraw(number, "beto") }
      else => if plain.relabel(0, number, 1, variety, "Papa") == "200" {
        tip.relabel(number, "beto", Label { variety, title: "Papa" })
      }
    }

    for listed in [varieties[..1], varieties[1..], varieties[..]] {
      expect closest(tip, listed)
        == model.served(plain.tips[0], Person { languages: listed.map(each => Text(each)) })
    }
  }
}
