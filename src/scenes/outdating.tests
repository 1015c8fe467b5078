// Correcting and retracting a recording, which both outdate its branch.
import tasks
import server/scenarios { Reply, TestClient, anonymous, wait, write }
import ../main { with_server }
import ./client { asked_of, correct, member, outdated, refusal_in, retell, retract, share, sign_up }
import ./village { Village, with_retold_tip }

test "a correction outdates the old recording and every retelling descended from it"
    with scenarios {
  with_server(() => {
    (ana, beto) = (sign_up("ana"), sign_up("beto"))
    path = share(ana, "quz", "plant in August")
    for source in [0, 1, 0] { expect retell(beto, path, source, "es").status() == 201 }
    expect correct(beto, path, 0, "quz").status() == 403
    expect outdated(ana, path) == []

    correction = correct(ana, path, 0, "quz", "plant in October")
    expect correction.status() == 201 and correction.int_at("retellings") == 0
    expect outdated(ana, path) == [0, 1, 2, 3]
    expect beto.get(correction.text_at("audio")).body == "plant in October"

    expect beto.get("{path}/recordings/2/audio").status() == 410
    expect beto.get("{path}/recordings/0/audio?even_if_outdated=true").body == "plant in August"
    expect retell(beto, path, 2, "ayr").status() == 409
    expect correct(ana, path, 0, "quz").status() == 409
    expect retell(beto, path, 4, "es").int_at("retellings") == 1
  })
}

test "a volunteer's correction of a retelling outdates only that branch" with scenarios {
  with_server(() => {
    (ana, beto) = (sign_up("ana"), sign_up("beto"))
    path = share(ana, "quz", "words")
    for source in [0, 0, 1] { expect retell(beto, path, source, "es").status() == 201 }
    correction = correct(beto, path, 1, "es")
    expect correction.int_at("source") == 0 and correction.int_at("retellings") == 1
    expect outdated(ana, path) == [1, 3]
  })
}

test "a retelling that races a correction is outdated or refused, and one correction wins"
    with scenarios {
  with_server(() => {
    (ana, beto) = (sign_up("ana"), sign_up("beto"))
    path = share(ana, "quz", "words")
    replies = simulate(only: [], () => tasks.map_index(3, i => {
      if i == 0 { retell(beto, path, 0, "es") } else { correct(ana, path, 0, "quz") }
    }))

    expect replies[1..].map(reply => reply.status()).sorted() == [201, 409]
    if replies[0].status() == 201 {
      expect outdated(ana, path) == [0, 1]
    } else {
      expect replies[0].status() == 409 and outdated(ana, path) == [0]
    }
  })
}

test "a slow upload is refused if its source is corrected before it ends" with scenarios {
  with_server(() => {
    (ana, beto) = (sign_up("ana"), sign_up("beto"))
    path = share(ana, "quz", "words")
    statuses = tasks.map_index(2, i => {
      if i == 0 {
        return retell(beto.with_slow_body(20s), path, 0, "es", "slow ".repeat(100)).status()
      }

      wait(5s)
      correct(ana, path, 0, "quz").status()
    })

    expect statuses == [409, 201]
  })
}

fn correct_once(client: TestClient, path: Str) -> Reply {
  correct(client.with_header("idempotency-key", "correction"), path, 0, "quz", "new advice")
}

// Each run has a different fault: a crash, a power loss, a full disk or a failed sync.
test "whatever fails, a correction is saved whole or not at all, and a retry saves it once"
    with scenarios {
  set_time_limit(120s)
  with_server(() => {
    ana = member("ana", ["quz"])
    path = share(ana, "quz", "old advice")
    for source in 0..2 { _ = retell(ana, path, source, "es") }
    reply = simulate(() => correct_once(ana, path))

    heard = ana.get("{path}/closest/audio").body
    if reply.end is :status(201) or heard != "old advice" {
      expect heard == "new advice" and outdated(ana, path) == [0, 1, 2]
    } else {
      expect outdated(ana, path) == []
    }

    expect correct_once(ana, path).status() == 201
    expect ana.get(path).int_at("recordings.size") == 4
    expect ana.get("{path}/closest/audio").body == "new advice"
  })
}

test "a volunteer's retraction outdates only that branch, which is then asked for again"
    with scenarios {
  with_server(() => {
    Village { ana, beto, celia, path, .. } = with_retold_tip()
    expect retract(beto, path, 1).status() == 200 and outdated(ana, path) == [1, 2]
    expect refusal_in(celia.get("{path}/closest")) == "404 outdated"
    expect ana.get("{path}/closest").int_at("number") == 0
    expect asked_of(beto) == ["0 to es: 3 = 2 + 1"]
    expect refusal_in(correct(beto, path, 1, "es")) == "409 outdated"
    expect retell(beto, path, 0, "es").status() == 201
  })
}

test "only its maker can retract a recording, and they can after withdrawing it" with scenarios {
  with_server(() => {
    Village { ana, beto, celia, path, .. } = with_retold_tip()
    expect refusal_in(retract(beto, path, 0)) == "403 not_yours"
    expect refusal_in(retract(ana, path, 1)) == "403 not_yours"
    expect retract(anonymous(), path, 0).status() == 401
    for (tip, number) in [(path, 9), (path, -1), ("/tips/nothing", 0)] {
      expect refusal_in(retract(ana, tip, number)) == "404 not_found"
      expect refusal_in(correct(ana, tip, number, "quz")) == "404 not_found"
    }

    expect outdated(ana, path) == []

    expect ana.delete("{path}/recordings/0").status() == 204
    expect celia.get("{path}/closest").int_at("number") == 1
    expect retract(ana, path, 0).status() == 200
    expect refusal_in(celia.get("{path}/closest")) == "404 outdated"
    expect refusal_in(retract(beto, path, 0)) == "403 not_yours"
  })
}

test "a retelling that races two retractions is outdated or refused" with scenarios {
  head_start = each(0s, 1s)
  with_server(() => {
    (ana, beto, dani) = (sign_up("ana"), sign_up("beto"), sign_up("dani"))
    path = share(ana, "quz", "words")
    expect retell(beto, path, 0, "es").status() == 201
    expect retell(dani, path, 1, "ayr").status() == 201
    statuses = simulate(only: [], () => tasks.map_index(3, i => {
      if i == 0 { return retell(dani, path, 1, "quy").status() }
      wait(head_start)
      if i == 1 { retract(beto, path, 1).status() } else { retract(ana, path, 0).status() }
    }))

    if statuses[0] == 201 {
      expect statuses == [201, 200, 200] and outdated(ana, path) == [0, 1, 2, 3]
    } else {
      expect statuses == [409, 200, 200] and outdated(ana, path) == [0, 1, 2]
    }
  })
}

// Each run has a different fault: a crash, a power loss, a full disk or a failed sync.
test "whatever fails, a retraction is saved whole or not at all, and can be sent again"
    with scenarios {
  set_time_limit(120s)
  with_server(() => {
    ana = member("ana", ["quz"])
    path = share(ana, "quz", "old advice")
    for source in 0..2 { _ = retell(ana, path, source, "es") }
    reply = simulate(() => retract(ana, path, 0))

    marked = outdated(ana, path)
    expect marked == [0, 1, 2] or (marked == [] and reply.end is not :status(200))
    expect retract(ana, path, 0).status() == 200 and outdated(ana, path) == [0, 1, 2]
  })
}

test "a correction that's still uploading isn't found once its tip's last audio is withdrawn"
    with scenarios {
  with_server(() => {
    ana = member("ana", ["quz"])
    path = share(ana, "quz", "0123456789")
    var head = "POST {path}/recordings/0/correction?variety=quz HTTP/1.1\r\nhost: 127.0.0.1\r\n"
    for (name, value) in ana.headers { head.add("{name}: {value}\r\n") }
    head.add("content-type: audio/ogg\r\ncontent-length: 10\r\n\r\n")
    expect write("correction", "{head}01234", 1s)[0].end is :gave_up

    expect ana.delete("{path}/recordings/0").status() == 204
    expect refusal_in(write("correction", "56789", 1s)[0]) == "404 not_found"
    expect ana.get("/tips").int_at("tips.size") == 0
  })
}
