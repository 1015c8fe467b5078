import ./samples { listener, spoken, volunteer }

test "reservations are listed by when they lapse, then by the older tip, then by variety" {
  var state = State {}
  now = Moment.epoch()
  varieties: List<Variety> = ["es-pe", "es", "ayr"]
  state.profiles.put("beto", volunteer(["quz"] + varieties))
  for variety in varieties { state.profiles.put(variety, listener([variety])) }
  for id in ["3", "2", "1"] {
    state.tips.put(id, Tip(spoken("ana", "quz")))
    for variety in varieties {
      _ = hold(
        edit state,
        "beto",
        (id, variety),
        0,
        now,
        if variety == "ayr" and id == "3" { 1 } else { 2 },
      )
    }
  }

  listed = reservations_of(state, "beto", now).reservations
  expect listed.map(each => "{each.source.tip} {each.record_in}").join(", ")
    == "3 ayr, 1 ayr, 1 es, 1 es-pe, 2 ayr, 2 es, 2 es-pe, 3 es, 3 es-pe"
}
