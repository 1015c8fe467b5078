import ./samples { listener, spoken, volunteer }
import ./tip { Label }

// Ana's tip is recording 0, and Dani retold it in Aymara as 1. Its Spanish, 2, was withdrawn.
fn retold_tip() -> Tip {
  var tip = Tip(spoken("ana", "quz"))
  _ = tip.retell(0, spoken("dani", "ayr"))
  tip.withdraw(tip.retell(0, spoken("flor", "es")), "flor")
  tip
}

// Whether Beto still holds the Spanish that he reserved from 1, for an hour.
fn is_kept(
  tip: Tip = retold_tip(),
  listed: Profile = volunteer(["ayr", "es"]),
  after: Duration = 0s,
) -> Bool {
  reserved = Reservation { holder: "beto", source: 1, next_number: 3, until: Moment.epoch() + 1h }
  reserved.is_held("es", tip, listed, Moment.epoch() + after)
}

fn outlasts(change: fn(edit Tip)) -> Bool {
  var tip = retold_tip()
  change(edit tip)
  is_kept(tip)
}

test "a reservation ends when its time is up" {
  expect is_kept(after: 1h - 1ms) and not is_kept(after: 1h)
}

test "a reservation ends unless its holder volunteers in both varieties" {
  expect is_kept(listed: volunteer(["quz", "es", "ayr"]))
  expect not is_kept(listed: listener(["ayr", "es"]))
  expect not is_kept(listed: volunteer(["quz", "es"]))
  expect not is_kept(listed: volunteer(["quz", "ayr"]))
}

test "a new recording in its variety ends a reservation, even once that's withdrawn" {
  expect not outlasts(tip => { _ = tip.retell(0, spoken("flor", "es")) })
  expect not outlasts(tip => tip.withdraw(tip.correct(2, spoken("flor", "es")), "flor"))
  expect outlasts(tip => { _ = tip.correct(2, spoken("flor", "es-pe")) })
}

test "a reservation ends with its source, and with no other recording" {
  expect not outlasts(tip => tip.withdraw(1, "dani"))
  expect not outlasts(tip => { _ = tip.retract(0, "ana") })
  expect not outlasts(tip => { _ = tip.correct(1, spoken("dani", "ayr")) })
  expect outlasts(tip => tip.withdraw(0, "ana"))
  expect outlasts(tip => { _ = tip.retract(2, "flor") })
}

test "a row that outlived its source's relabelling is held only from another listed variety" {
  var tip = retold_tip()
  tip.relabel(1, "dani", Label { variety: "quy" })
  expect not is_kept(tip) and is_kept(tip, volunteer(["quy", "es"]))
  expect not outlasts(edited => edited.relabel(1, "dani", Label { variety: "es" }))
}

fn add_retellings(edit tip: Tip, count: Int, by: fn(Int) -> Text) {
  for number in 0..count { _ = tip.retell(0, spoken(by(number), "en")) }
}

test "a reservation ends when the tip has no room for its holder's retelling" {
  expect outlasts(tip => add_retellings(edit tip, 99, _ => "beto"))
  expect not outlasts(tip => add_retellings(edit tip, 100, _ => "beto"))
  expect outlasts(tip => add_retellings(edit tip, 997, number => "member {number}"))
  expect not outlasts(tip => add_retellings(edit tip, 998, number => "member {number}"))
}
