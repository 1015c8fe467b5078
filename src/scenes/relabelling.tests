// Changing a recording's variety or title. What that does to reservations is in
// reservation_endings.tests.
import json
import tasks
import server/scenarios { anonymous, kill, power_loss, start }
import ../main { with_server }
import ./client {
  as_title, as_variety, asked_of, correct, label_of, log_in, outdated, refusal_in, relabel, retell,
  retract, share, sign_up,
}
import ./village { Village, with_relabelled_tip }

test "a relabelled tip is served and suggested by its new variety, and stays so after a crash"
    with scenarios {
  with_server(() => {
    Village { ana, beto, path, .. } = with_relabelled_tip()
    hugo = log_in("hugo")
    for _ in 0..2 {
      expect label_of(ana, path, 0) == `quz "Ppa"` and outdated(ana, path) == []
      expect ana.get("{path}/closest/audio").body == "0123456789"
      expect refusal_in(hugo.get("{path}/closest")) == "404 not_retold"
      expect asked_of(beto) == ["0 to es: 3 = 2 + 1"]
      kill()
      start([])
    }
  })
}

// Beto retells 0 as es-pe, and Dani retells that in Aymara. Beto then relabels his as es.
fn retell_and_relabel(people: Village) {
  Village { beto, celia, dani, path, .. } = people
  expect retell(beto, path, 0, "es-pe").int_at("number") == 1
  expect retell(dani, path, 1, "ayr").int_at("number") == 2
  expect refusal_in(celia.get("{path}/closest")) == "404 not_retold"
  expect relabel(beto, path, 1, as_variety("es")).status() == 200
}

test "a relabelled retelling stays in its chain, and outdates nothing" with scenarios {
  with_server(() => {
    people = with_relabelled_tip()
    Village { ana, beto, celia, dani, eva, path, .. } = people
    retell_and_relabel(people)
    for client in [celia, dani] { expect client.get("{path}/closest").int_at("number") == 1 }
    aymara = eva.get("{path}/closest")
    expect ["number", "source", "retellings"].map(field => aymara.int_at(field)) == [2, 1, 2]
    expect ana.get(path).int_at("recordings.size") == 3 and outdated(ana, path) == []
    expect asked_of(beto) == [] and asked_of(dani) == []

    expect relabel(beto, path, 1, as_variety("ayr")).status() == 200
    expect eva.get("{path}/closest").int_at("number") == 1
    expect refusal_in(celia.get("{path}/closest")) == "404 not_retold"
    expect asked_of(beto) == ["0 to es: 1 = 1 + 0"] and asked_of(dani) == ["1 to es: 1 = 1 + 0"]
  })
}

test "a label's field stays as it was if it's left out or null, and a title can be emptied"
    with scenarios {
  with_server(() => {
    Village { ana, path, .. } = with_relabelled_tip()
    for label in [as_title("Papa"), `{}`, `{"title": null}`, `{"variety": null}`] {
      reply = relabel(ana, path, 0, label)
      expect reply.status() == 200 and reply.body == ana.get("/tips").json_at("tips.0.original")
      expect label_of(ana, path, 0) == `quz "Papa"`
    }

    expect relabel(ana, path, 0, as_title("")).status() == 200
    expect label_of(ana, path, 0) == `quz ""`

    (variety, title) = ("q".repeat(35), "ñ".repeat(120))
    longest = json.object().put("variety", variety).put("title", title).finish()
    expect relabel(ana, path, 0, longest).status() == 200
    expect label_of(ana, path, 0) == "{variety} \"{title}\""
  })
}

test "only its maker can relabel a recording, and a bad label is refused first" with scenarios {
  with_server(() => {
    Village { ana, beto, path, .. } = with_relabelled_tip()
    expect relabel(anonymous(), path, 0, as_variety("es")).status() == 401
    for label in [as_variety("es"), `{}`] {
      expect refusal_in(relabel(beto, path, 0, label)) == "403 not_yours"
    }

    for (tip, number) in [(path, 9), (path, -1), ("/tips/nothing", 0)] {
      expect refusal_in(relabel(ana, tip, number, as_variety("es"))) == "404 not_found"
    }

    too_long = json.object().put("variety", "es").put("title", "a".repeat(121)).finish()
    for bad in [
      as_variety("QUZ"),
      as_variety(""),
      too_long,
      `{"title": 1}`,
      `{"source": 0}`,
      "[]",
      "\{",
      "",
    ] {
      for (client, number) in [(ana, 0), (ana, 9), (beto, 0)] {
        expect relabel(client, path, number, bad).status() == 400
      }
    }

    expect label_of(ana, path, 0) == `quz "Ppa"`
  })
}

test "an outdated or withdrawn recording can't be relabelled" with scenarios {
  with_server(() => {
    people = with_relabelled_tip()
    Village { ana, beto, path, .. } = people
    retell_and_relabel(people)
    expect correct(ana, path, 0, "quz").int_at("number") == 3
    expect refusal_in(relabel(ana, path, 0, as_variety("es"))) == "409 outdated"
    expect refusal_in(relabel(beto, path, 1, as_variety("ayr"))) == "409 outdated"
    expect relabel(ana, path, 3, as_title("Papa")).status() == 200
    expect ana.delete("{path}/recordings/3").status() == 204
    expect refusal_in(relabel(ana, path, 3, as_title("Papa"))) == "409 withdrawn"
    expect label_of(ana, path, 3) == "quz null" and outdated(ana, path) == [0, 1, 2]

    // When several refusals apply, the first is given.
    expect retract(ana, path, 3).status() == 200
    expect refusal_in(relabel(ana, path, 3, `{}`)) == "409 outdated"
    expect refusal_in(relabel(beto, path, 3, `{}`)) == "403 not_yours"
  })
}

test "a relabelling that's repeated under its key doesn't undo a later one" with scenarios {
  with_server(() => {
    ana = sign_up("ana")
    (path, keyed) = (share(ana, "quy", "words"), ana.with_header("idempotency-key", "label"))
    first = relabel(keyed, path, 0, as_variety("es"))
    expect relabel(ana, path, 0, as_variety("quz")).status() == 200
    expect relabel(keyed, path, 0, as_variety("es")).body == first.body
    expect label_of(ana, path, 0) == `quz ""`
  })
}

test "a variety, a title and a retelling that are sent at the same time are all kept"
    with scenarios {
  with_server(() => {
    (ana, beto) = (sign_up("ana"), sign_up("beto"))
    path = share(ana, "quy", "words")
    statuses = simulate(only: [], () => tasks.map_index(3, i => match i {
      0 => retell(beto, path, 0, "es").status()
      1 => relabel(ana, path, 0, as_variety("quz")).status()
      else => relabel(ana, path, 0, as_title("Papa")).status()
    }))

    expect statuses == [201, 200, 200]
    expect label_of(ana, path, 0) == `quz "Papa"` and label_of(ana, path, 1) == `es ""`
  })
}

test "a relabelling that races a retraction is kept or refused, and doesn't undo it"
    with scenarios {
  with_server(() => {
    ana = sign_up("ana")
    path = share(ana, "quy", "words")
    replies = simulate(only: [], () => tasks.map_index(2, i => {
      if i == 0 { relabel(ana, path, 0, as_variety("quz")) } else { retract(ana, path, 0) }
    }))

    expect replies[1].status() == 200 and outdated(ana, path) == [0]
    if replies[0].status() == 200 {
      expect label_of(ana, path, 0) == `quz ""`
    } else {
      expect refusal_in(replies[0]) == "409 outdated" and label_of(ana, path, 0) == `quy ""`
    }
  })
}

// Each run has a different fault: a crash, a power loss, a full disk or a failed sync.
test "whatever fails, a label is saved whole or not at all, and can be sent again" with scenarios {
  set_time_limit(120s)
  with_server(() => {
    ana = sign_up("ana")
    path = share(ana, "quy", "words")
    label = `{"variety": "quz", "title": "Papa"}`
    reply = simulate(() => relabel(ana, path, 0, label))

    saved = label_of(ana, path, 0)
    expect saved == `quz "Papa"` or (saved == `quy ""` and reply.end is not :status(200))
    expect relabel(ana, path, 0, label).status() == 200
    power_loss()
    start([])
    expect label_of(ana, path, 0) == `quz "Papa"`
    expect ana.get("{path}/recordings/0/audio").body == "words"
  })
}
