// These tests break each rule in `State.rules` on purpose. The routes never do, so nothing else
// would notice if a rule were weakened or removed.
import ../samples { spoken, volunteer }
import ../tip { Label, Upload, VoiceNote }

// Returns whether the rules let `member` make this edit to `before`.
fn is_allowed(before: State, member: Str, make_edit: fn(edit State)) -> Bool {
  var after = copy before, tx = saved_state.fake_tx(member, Moment.epoch())
  make_edit(edit after)
  saved_state.run_rules(before, after, edit tx)
  tx.broken_rule is none
}

test "a member changes only their own profile" {
  var before = State {}
  before.profiles.put("ana", Profile { understands: ["quz"] })
  expect is_allowed(before, "ana", state => state.profiles.put("ana", Profile {}))
  expect not is_allowed(before, "beto", state => state.profiles.put("ana", Profile {}))
  expect not is_allowed(before, "beto", state => state.profiles.remove("ana"))
}

// Ana's tip, which Beto has retold.
fn retold_tip() -> Tip {
  var retold = Tip(spoken("ana", "quz"))
  _ = retold.retell(0, spoken("beto", "es"))
  retold
}

fn may_replace(member: Str, was: Tip?, now: Tip?) -> Bool {
  var before = State {}
  if was is some(saved) { before.tips.put("tip", saved) }
  is_allowed(before, member, state => {
    if now is some(saved) { state.tips.put("tip", saved) } else { state.tips.remove("tip") }
  })
}

test "a recording stays in its chain" {
  expect not may_replace("beto", retold_tip(), Tip(spoken("ana", "quz")))

  redated = Tip(Upload { ..spoken("ana", "quz"), made: Moment.epoch() + 1h })
  expect not may_replace("ana", Tip(spoken("ana", "quz")), redated)

  // These two differ only in the source of the last retelling.
  var far = retold_tip(), near = retold_tip()
  _ = far.retell(1, spoken("beto", "ayr"))
  _ = near.retell(0, spoken("beto", "ayr"))
  expect not may_replace("beto", far, near)
}

test "nobody swaps a recording's audio, which would get round a correction" {
  swapped = Tip(Upload { ..spoken("ana", "quz"), note: spoken("beto", "quz").note })
  expect not may_replace(each("ana", "beto"), Tip(spoken("ana", "quz")), swapped)
}

test "nobody changes a recording's media type, or restores its audio" {
  said = spoken("ana", "quz")
  retyped = Tip(Upload { ..said, note: VoiceNote { ..said.note, media_type: "audio/wav" } })
  expect not may_replace("ana", Tip(said), retyped)

  var withdrawn = retold_tip()
  withdrawn.withdraw(0, "ana")
  expect not may_replace("ana", withdrawn, retold_tip())
}

test "a member relabels only their own recording, and only while it can be played" {
  var was = retold_tip(), now = retold_tip()
  now.relabel(1, "beto", each(Label { variety: "ayr" }, Label { title: "Papa" }))
  expect may_replace("beto", was, now) and not may_replace("ana", was, now)

  _ = was.retract(0, "ana")
  _ = now.retract(0, "ana")
  expect not may_replace("beto", was, now)
}

test "a withdrawn recording keeps its variety" {
  var was = retold_tip(), now = retold_tip()
  now.relabel(1, "beto", Label { variety: "ayr" })
  was.withdraw(1, "beto")
  now.withdraw(1, "beto")
  expect not may_replace("beto", was, now)
}

test "an outdated recording stays outdated" {
  var corrected = retold_tip(), revived = retold_tip()
  _ = corrected.correct(1, spoken("beto", "ayr"))
  _ = revived.retell(0, spoken("beto", "ayr"))
  expect not may_replace("beto", corrected, revived)
}

test "no recording jumps the line" {
  // Beto's second retelling is then at the back, whether it's new or newly in Spanish.
  var was = retold_tip()
  _ = was.retell(0, spoken("beto", "ayr"))
  var relabelled = was, always_spanish = retold_tip(), there_and_back = was
  relabelled.relabel(2, "beto", Label { variety: "es" })
  _ = always_spanish.retell(0, spoken("beto", "es"))
  expect may_replace("beto", was, relabelled) and not may_replace("beto", was, always_spanish)

  // Nothing but a new variety moves one.
  for variety in ["quy", "es"] { there_and_back.relabel(1, "beto", Label { variety }) }
  expect not may_replace("beto", was, there_and_back)

  // A correction takes no place from a recording that was withdrawn.
  var withdrawn = retold_tip(), corrected = retold_tip()
  _ = corrected.correct(1, spoken("beto", "es"))
  withdrawn.withdraw(1, "beto")
  corrected.withdraw(1, "beto")
  expect may_replace("beto", retold_tip(), corrected)
    and not may_replace("beto", withdrawn, corrected)
}

test "a member adds and withdraws only their own voice" {
  original = Tip(spoken("ana", "quz"))
  expect may_replace("ana", none, original) and not may_replace("beto", none, original)
  expect may_replace("beto", original, retold_tip())
    and not may_replace("ana", original, retold_tip())

  var withdrawn = retold_tip()
  withdrawn.withdraw(0, "ana")
  expect may_replace("ana", retold_tip(), withdrawn)
    and not may_replace("beto", retold_tip(), withdrawn)
  expect may_replace("beto", withdrawn, none) and not may_replace("beto", retold_tip(), none)
}

test "a member outdates only what descends from their own recording" {
  // These two differ only in whether Beto's first retelling is outdated.
  var current = retold_tip(), corrected = retold_tip()
  _ = current.retell(0, spoken("beto", "ayr"))
  _ = corrected.correct(1, spoken("beto", "ayr"))
  expect may_replace("beto", current, corrected) and not may_replace("celia", current, corrected)
}

const spanish: Work = ("tip", "es")

fn reserved_by(holder: Str) -> Reservation {
  Reservation { holder, source: 0, next_number: 1, until: Moment.epoch() + 1h }
}

// Beto holds the Spanish of Ana's tip.
fn with_reservation() -> State {
  var state = State {}
  state.tips.put("tip", Tip(spoken("ana", "quz")))
  for member in ["beto", "flor"] { state.profiles.put(member, volunteer(["quz", "es"])) }
  state.reservations.put(spanish, reserved_by("beto"))
  state
}

test "a member reserves only for themselves, and leaves what others hold" {
  var before = with_reservation()
  expect is_allowed(before, "beto", state => state.reservations.remove(spanish))
  expect not is_allowed(before, each("flor", ""), state => state.reservations.remove(spanish))
  expect not is_allowed(
    before,
    "flor",
    state => state.reservations.put(spanish, reserved_by("flor")),
  )
  expect not is_allowed(
    before,
    "beto",
    state => state.reservations.put(spanish, reserved_by("flor")),
  )

  before.profiles.remove("beto")
  expect is_allowed(before, "flor", state => state.reservations.put(spanish, reserved_by("flor")))
}

test "a new list brings back no reservation that has ended" {
  var before = with_reservation()
  before.profiles.put("beto", volunteer(["quz"]))
  both = volunteer(["quz", "es"])
  expect not is_allowed(before, "beto", state => state.profiles.put("beto", both))
  expect is_allowed(before, "beto", state => state.save_profile("beto", both, Moment.epoch()))
}

test "a new variety brings back no reservation that has ended" {
  var before = with_reservation()
  var restored = Tip(Upload { ..spoken("ana", "quz"), variety: "quy" })
  before.tips.put("tip", restored)
  restored.relabel(0, "ana", Label { variety: "quz" })
  expect not is_allowed(before, "ana", state => state.tips.put("tip", restored))
  expect is_allowed(before, "ana", state => state.save_relabelled("tip", restored, Moment.epoch()))
}

test "a new variety ends the reservations that it bears on, and no others" {
  (number, variety, ends) = each((0, "ayr", true), (1, "es", true), (1, "ayr", false))
  var before = with_reservation(), edited = Tip(spoken("ana", "quz"))
  _ = edited.retell(0, spoken("ana", "es-pe"))
  before.tips.put("tip", edited)
  before.profiles.put("beto", volunteer(["quz", "ayr", "es"]))
  edited.relabel(number, "ana", Label { variety: Variety(variety) })

  expect is_allowed(before, "ana", state => state.tips.put("tip", edited)) == not ends
  expect ends == is_allowed(before, "ana", state => {
    state.tips.put("tip", edited)
    state.reservations.remove(spanish)
  })
}
