import ./profile { Variety }
import ./reservation { Reservation }
import ./samples { spoken, volunteer }
import ./tip { Tip }

test "a removed member's profile and reservations are deleted, and nobody else's are" {
  var state = State {}
  state.tips.put("tip", Tip(spoken("ana", "quz")))
  for (holder, variety) in [("beto", "es"), ("gil", "ayr")] {
    state.profiles.put(holder, volunteer(["quz", "es"]))
    reserved = Reservation { holder, source: 0, next_number: 1, until: Moment.epoch() + 1h }
    state.reservations.put(("tip", Variety(variety)), reserved)
  }

  remove_member(edit state, "beto")
  expect state.profiles.all().keys() == ["gil"]
  expect state.reservations.all().keys() == [("tip", "ayr")]
}
