// Each way that a reservation ends: by its time or its holder, by a recording, and by a label.
import tasks
import server/scenarios { kill, move_clock, start, wait }
import ../main { with_server }
import ./client {
  as_title, as_variety, asked_of, correct, give_up, held_by, list_languages, member, outcome_in,
  refusal_in, relabel, reserve, retell, retract, served, share, sign_up,
}
import ./village { Village, asked_at_first, asked_of_all, with_new_tip }

test "only its holder can give up a reservation, and otherwise it lapses" with scenarios {
  with_server(() => {
    people = with_new_tip()
    Village { beto, flor, path, .. } = people
    expect reserve(beto, path, 0, "es").status() == 201
    expect give_up(flor, path, "es").status() == 204
    for (tip, variety) in [(path, "ayr"), (path, "ES"), ("/tips/{"a".repeat(4_000)}", "es")] {
      expect give_up(beto, tip, variety).status() == 204
    }

    expect held_by(beto) == [(path, "0 to es")]
    expect give_up(beto, path, "es").status() == 204 and asked_of_all(people) == asked_at_first

    expect reserve(flor, path, 0, "es", seconds: 2).status() == 201
    wait(3s)
    expect held_by(flor) == [] and asked_of_all(people) == asked_at_first
    expect reserve(beto, path, 0, "es").status() == 201
  })
}

test "a reservation's time runs while the server is stopped, and no clock brings it back"
    with scenarios {
  with_server(() => {
    Village { beto, gil, path, .. } = with_new_tip()
    expect reserve(beto, path, 0, "es", seconds: 3_600).status() == 201
    expect reserve(gil, path, 0, "ayr").status() == 201
    kill()
    wait(1h)
    start([])
    expect held_by(beto) == [] and held_by(gil) == [(path, "0 to ayr")]

    wait(5s)
    move_clock(-30m)
    expect held_by(beto) == [] and held_by(gil) == [(path, "0 to ayr")]
  })
}

test "a reservation ends for good when its holder drops a variety, stops volunteering or leaves"
    with scenarios {
  (listed, volunteer) = each(("quz", true), ("es", true), ("quz es", false))
  with_server(() => {
    Village { beto, flor, path, .. } = with_new_tip()
    expect reserve(beto, path, 0, "es").status() == 201
    expect list_languages(beto, ["es", "ayr", "quz"], volunteer: true).status() == 200
    expect held_by(beto) == [(path, "0 to es")]

    expect list_languages(beto, listed.words().map(tag => Text(tag)), volunteer).status() == 200
      and held_by(beto) == []
    expect list_languages(beto, ["quz", "es"], volunteer: true).status() == 200
      and held_by(beto) == []
    expect reserve(flor, path, 0, "es").status() == 201
    expect refusal_in(reserve(beto, path, 0, "es")) == "409 reserved"

    expect flor.delete("/me").status() == 204
    expect reserve(beto, path, 0, "es").status() == 201
  })
}

test "anyone may record what's reserved, which ends the reservation for good" with scenarios {
  with_server(() => {
    people = with_new_tip()
    Village { beto, flor, dani, path, .. } = people
    expect reserve(beto, path, 0, "es").status() == 201
    retold = retell(flor, path, 0, "es")
    expect retold.status() == 201 and retold.int_at("number") == 1
    expect held_by(beto) == [] and asked_of(dani) == ["1 to ayr: 1 = 1 + 0"]

    expect flor.delete("{path}/recordings/1").status() == 204
    expect held_by(beto) == [] and asked_of_all(people) == asked_at_first
    expect reserve(beto, path, 0, "es").status() == 201 and held_by(beto) == [(path, "0 to es")]
  })
}

test "a correction or a retraction of its source ends a reservation" with scenarios {
  with_server(() => {
    Village { ana, beto, flor, path, .. } = with_new_tip()
    expect reserve(beto, path, 0, "es").status() == 201
    expect correct(ana, path, 0, "quz").int_at("number") == 1
    expect held_by(beto) == [] and refusal_in(reserve(beto, path, 0, "es")) == "409 outdated"
    for client in [beto, flor] { expect asked_of(client) == ["1 to es: 3 = 2 + 1"] }

    expect reserve(flor, path, 1, "es").status() == 201
    expect retract(ana, path, 1).status() == 200 and held_by(flor) == []
  })
}

test "a reservation keeps its source when a closer one appears, and ends if that's withdrawn"
    with scenarios {
  with_server(() => {
    Village { beto, flor, dani, path, .. } = with_new_tip()
    _ = retell(beto, path, 0, "quy")
    _ = retell(beto, path, 1, "es")
    reserved = reserve(dani, path, 2, "ayr")
    expect reserved.status() == 201 and retell(flor, path, 0, "es").int_at("number") == 3
    repeated = reserve(dani, path, 3, "ayr")
    expect repeated.status() == 200 and repeated.body == reserved.body

    expect beto.delete("{path}/recordings/2").status() == 204
    expect held_by(dani) == [] and refusal_in(reserve(dani, path, 2, "ayr")) == "409 withdrawn"
    expect asked_of(dani) == ["3 to ayr: 1 = 1 + 0"]
  })
}

test "any new variety for its source ends a reservation, whatever its holder lists" with scenarios {
  also_listed: List<Text> = each([], ["ayr"])
  with_server(() => {
    Village { ana, beto, path, .. } = with_new_tip()
    expect list_languages(ana, ["quz", "es"], volunteer: true).status() == 200
    expect list_languages(beto, also_listed + ["quz", "es"], volunteer: true).status() == 200
    expect reserve(beto, path, 0, "es").status() == 201
    for label in [as_title("Papa"), as_variety("quz")] {
      expect relabel(ana, path, 0, label).status() == 200 and held_by(beto) == [(path, "0 to es")]
    }

    for variety in ["ayr", "quz"] {
      expect relabel(ana, path, 0, as_variety(variety)).status() == 200 and held_by(beto) == []
    }

    expect reserve(ana, path, 0, "es").status() == 201
    expect give_up(ana, path, "es").status() == 204 and reserve(beto, path, 0, "es").status() == 201
  })
}

test "work is suggested again once its source's new variety has ended a reservation"
    with scenarios {
  variety = each("quy", "es")
  with_server(() => {
    people = with_new_tip()
    Village { ana, beto, flor, path, .. } = people
    expect reserve(beto, path, 0, "es").status() == 201
    expect relabel(ana, path, 0, as_variety(variety)).status() == 200 and held_by(beto) == []

    expect relabel(ana, path, 0, as_variety("quz")).status() == 200 and held_by(beto) == []
    expect asked_of_all(people) == asked_at_first
    expect reserve(flor, path, 0, "es").status() == 201
  })
}

test "a reservation ends for good when an older recording is given its variety" with scenarios {
  with_server(() => {
    Village { beto, flor, celia, dani, path, .. } = with_new_tip()
    expect retell(dani, path, 0, "es-pe").status() == 201
    expect reserve(beto, path, 0, "es").status() == 201
    expect relabel(dani, path, 1, as_variety("es")).status() == 200
    expect served(celia, path) == 1 and held_by(beto) == []

    expect relabel(dani, path, 1, as_variety("es-pe")).status() == 200 and held_by(beto) == []
    kill()
    start([])
    expect held_by(beto) == [] and asked_of(beto) == ["0 to es: 3 = 2 + 1"]
    expect reserve(flor, path, 0, "es").status() == 201
  })
}

test "a reservation that a new recording ended stays so when that's relabelled" with scenarios {
  first_label = each("es", "es-pe")
  with_server(() => {
    people = with_new_tip()
    Village { beto, flor, path, .. } = people
    expect reserve(beto, path, 0, "es").status() == 201
    expect retell(flor, path, 0, first_label).status() == 201
    for variety in ["es", "es-pe"] {
      expect relabel(flor, path, 1, as_variety(variety)).status() == 200 and held_by(beto) == []
    }

    expect asked_of_all(people) == asked_at_first
  })
}

test "a reservation outlasts any other label, and shows its source's new title" with scenarios {
  with_server(() => {
    Village { ana, beto, flor, path, .. } = with_new_tip()
    expect retell(flor, path, 0, "es-pe").status() == 201
    until = reserve(beto, path, 0, "es").text_at("until")
    expect relabel(flor, path, 1, as_variety("quy")).status() == 200
    for label in [as_title("Papa"), as_variety("quz")] {
      relabelled = relabel(ana, path, 0, label)
      held = beto.get("/me/reservations")
      expect held.json_at("reservations.0.source") == relabelled.body
      expect held.text_at("reservations.0.until") == until
    }
  })
}

test "a reservation that races its source's relabelling is ended or refused" with scenarios {
  with_server(() => {
    (ana, _) = (sign_up("ana"), member("celia", ["es"]))
    beto = member("beto", ["quz", "es"], volunteer: true)
    path = share(ana, "quz", "words")
    outcomes = simulate(
      only: [],
      () => tasks.map_index(
        2,
        i => outcome_in(
          if i == 0 {
            reserve(beto, path, 0, "es")
          } else {
            relabel(ana, path, 0, as_variety("quy"))
          }
        ),
      ),
    )

    expect outcomes == ["201", "200"] or outcomes == ["409 not_suggested", "200"]
    expect relabel(ana, path, 0, as_variety("quz")).status() == 200 and held_by(beto) == []
  })
}
