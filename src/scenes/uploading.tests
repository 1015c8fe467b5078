// Sharing a tip, retelling it, and withdrawing a recording.
import tasks
import server/scenarios {
  anonymous, as_user, becomes_true, count_files_containing, kill, power_loss, start,
}
import ../main { with_server }
import ./client { correct, member, outdated, retell, share, sign_up, upload }

test "a shared tip survives a crash, and any member can play it" with scenarios {
  with_server(() => {
    (ana, beto) = (sign_up("ana"), sign_up("beto"))
    shared = upload(ana, "/tips?variety=quz&title=Chu%C3%B1o", "dry them in June")
    expect shared.status() == 201 and shared.text_at("title") == "Chuño"

    kill()
    start([])
    expect beto.get("/tips/{shared.text_at("tip")}").json_at("recordings.0") == shared.body
    played = beto.get(shared.text_at("audio"))
    expect played.body == "dry them in June" and played.header("content-type") == "audio/ogg"
    expect anonymous().get(shared.text_at("audio")).status() == 401
  })
}

test "an upload needs a variety and some audio" with scenarios {
  with_server(() => {
    ana = sign_up("ana")
    expect upload(ana, "/tips", "words").status() == 400
    expect upload(ana, "/tips?variety=QUZ", "words").status() == 400
    expect upload(ana, "/tips?variety=quz&title={"a".repeat(121)}", "words").status() == 400
    expect upload(ana, "/tips?variety=quz", "").status() == 400
    expect ana.post("/tips?variety=quz", "<script>", :text).status() == 415
    expect upload(anonymous(), "/tips?variety=quz", "words").status() == 401
  })
}

test "a tip or a recording that doesn't exist isn't found" with scenarios {
  with_server(() => {
    ana = sign_up("ana")
    path = share(ana, "quz", "words")
    expect ana.get("/tips/nothing").status() == 404
    for number in ["1", "-1", "x"] {
      expect ana.get("{path}/recordings/{number}/audio").status() == 404
    }
  })
}

test "a retelling names its source, and is one step further from the original" with scenarios {
  with_server(() => {
    (ana, beto) = (sign_up("ana"), sign_up("beto"))
    path = share(ana, "quz", "in Quechua")
    spanish = retell(beto, path, 0, "es", "in Spanish")
    aymara = retell(beto, path, spanish.int_at("number"), "ayr", "in Aymara")
    expect spanish.status() == 201 and spanish.int_at("retellings") == 1
    expect aymara.int_at("source") == 1 and aymara.int_at("retellings") == 2
    expect ana.get(aymara.text_at("audio")).body == "in Aymara"

    expect retell(beto, path, 3, "es").status() == 404
    expect retell(beto, "/tips/nothing", 0, "es").status() == 404
    expect ana.get(path).int_at("recordings.size") == 3
  })
}

test "retellings that are uploaded at the same time are all kept" with scenarios {
  with_server(() => {
    members = [sign_up("ana"), sign_up("beto"), sign_up("celia")]
    path = share(members[0], "quz", "words")
    replies = simulate(
      only: [],
      () => tasks.map_index(3, i => retell(members[i], path, 0, "es", "voice {i}")),
    )
    for i, reply in replies {
      expect members[0].get(reply.text_at("audio")).body == "voice {i}"
    }
  })
}

test "a withdrawn recording can't be heard, but its retellings can, and it can still be corrected"
    with scenarios {
  with_server(() => {
    (ana, beto) = (sign_up("ana"), member("beto", ["quz", "es"]))
    path = share(ana, "quz", "words")
    _ = retell(beto, path, 0, "es", "in Spanish")
    expect beto.delete("{path}/recordings/0").status() == 403
    expect ana.delete("{path}/recordings/2").status() == 404
    expect ana.delete("{path}/recordings/0").status() == 204

    expect beto.get("{path}/recordings/0/audio?even_if_outdated=true").status() == 410
    expect beto.get(path).json_at("recordings.0.audio") == "null"
    expect beto.get("{path}/closest/audio").body == "in Spanish"
    expect retell(beto, path, 0, "ayr").text_at("error") == "withdrawn"

    expect correct(ana, path, 0, "quz").status() == 201
    expect outdated(ana, path) == [0, 1]
  })
}

test "a tip, a retelling and a withdrawal each outlast a power loss just after the reply"
    with scenarios {
  with_server(() => {
    (ana, beto) = (sign_up("ana"), member("beto", ["quz", "es"]))
    path = share(ana, "quz", "in Quechua")
    power_loss()
    start([])
    expect beto.get("{path}/closest/audio").body == "in Quechua"

    expect retell(beto, path, 0, "es", "in Spanish").status() == 201
    power_loss()
    start([])
    expect count_files_containing("in Quechua") == 1

    expect ana.delete("{path}/recordings/0").status() == 204
    power_loss()
    start([])
    expect beto.get("{path}/closest/audio").body == "in Spanish"
    expect becomes_true(1m, () => count_files_containing("in Quechua") == 0)
  })
}

test "a recording plays as its bare media type, and shows its maker's id" with scenarios {
  with_server(() => {
    joined = ["ana", "beto"].map(
      name => anonymous().post("/join", "name={name}&password=a+password", :form)
    )
    (ana, beto) = (as_user("ana").with_login(joined[0]), as_user("beto").with_login(joined[1]))
    shared = ana.with_header("content-type", "audio/L16;rate=8000")
      .call_with_bytes("POST", "/tips?variety=quz", "0123456789")
    played = beto.get(shared.text_at("audio"))
    expect played.header("content-type") == "audio/l16" and played.body == "0123456789"

    path = "/tips/{shared.text_at("tip")}"
    expect retell(beto, path, 0, "es", "0123456789").status() == 201
    for number, maker in joined {
      expect ana.get(path).text_at("recordings.{number}.recorded_by") == maker.text_at("id")
    }
  })
}
