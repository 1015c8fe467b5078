// These tests run the real server on a simulated network, disk and clock.
import json
import tasks
import time
import server/access_test { Customer }
import server/request_search
import server/scenarios {
  Reply, TestClient, anonymous, day, kill, move_clock, power_loss, start, wait,
}
import server/two_worlds
import ./scenes/client {
  as_title, as_variety, asked_of, correct, give_up, held_by, is_over_quota, label_of,
  list_languages, log_in, member, outcome_in, outdated, refusal_in, relabel, reserve, retell,
  retract, served, share, sign_up, suggested_to, upload,
}
import ./scenes/village {
  Village, asked_at_first, asked_of_all, with_new_tip, with_relabelled_tip, with_retold_tip,
}

pub fn with_server(scene: fn()) { scenarios.run(main, scene) }

test "a two-step route puts a suggestion first, and the next volunteer then finishes it"
    with scenarios {
  with_server(() => {
    ana = member("ana", ["quz"])
    beto = member("beto", ["quz", "quy", "es"], volunteer: true)
    celia = member("celia", ["es", "ayr"], volunteer: true)
    for name in ["dora", "eloy"] { _ = member(name, ["ayr"]) }
    for name in ["flor", "gil"] { _ = member(name, ["quy"]) }
    path = share(ana, "quz", "words")

    expect asked_of(beto) == ["0 to es: 3 = 1 + 2", "0 to quy: 2 = 2 + 0"]
    expect beto.get("/suggestions?limit=1").int_at("suggestions.size") == 1
    expect asked_of(celia) == []
    expect ana.get("/suggestions").status() == 403

    _ = retell(beto, path, 0, "es")
    expect asked_of(beto) == ["0 to quy: 2 = 2 + 0"]
    expect asked_of(celia) == ["1 to ayr: 2 = 2 + 0"]

    _ = correct(ana, path, 0, "quz")
    expect asked_of(celia) == []
    expect celia.delete("/me").status() == 204
    wait(1m)
    expect asked_of(beto) == ["2 to quy: 2 = 2 + 0"]
  })
}

test "a volunteer isn't asked to retell a tip that has no room for them" with scenarios {
  with_server(() => {
    (ana, _) = (sign_up("ana"), member("dora", ["ayr"]))
    beto = member("beto", ["quz", "ayr"], volunteer: true)
    celia = member("celia", ["quz", "ayr"], volunteer: true)
    path = share(ana, "quz", "words")
    for _ in 0..99 { expect retell(beto, path, 0, "es").status() == 201 }
    expect asked_of(beto) == ["0 to ayr: 1 = 1 + 0"]

    expect retell(beto, path, 0, "es").status() == 201
    expect retell(beto, path, 0, "ayr").text_at("error") == "tip_full"
    expect asked_of(beto) == []
    expect asked_of(celia) == ["0 to ayr: 1 = 1 + 0"]

    // The full tip takes no place in the list, though it's older and would reach as many.
    newer = share(ana, "quz", "more words")
    expect suggested_to(beto, 1) == [(newer, "0 to ayr: 1 = 1 + 0")]
  })
}

// Each member may store 100 bytes, in four recordings. test/quota.stet fills the real quota.
pub fn with_small_quota(scene: fn()) { scenarios.run(serve_small_quota, scene) }

fn serve_small_quota() -> u8 {
  serve(attachments.Options { max_bytes_per_owner: 100, max_files_per_owner: 4 }) catch e {
    panic("the server failed: {e}")
  }

  0
}

test "every kind of upload counts against its maker's quota, and nobody else's" with scenarios {
  with_small_quota(() => {
    (ana, beto) = (sign_up("ana"), sign_up("beto"))
    path = share(ana, "quz", "a".repeat(40))
    expect retell(beto, path, 0, "es", "b".repeat(100)).status() == 201
    expect retell(ana, path, 0, "ayr", "c".repeat(30)).status() == 201
    expect is_over_quota(correct(ana, path, 0, "quz", "d".repeat(31)))
    expect outdated(ana, path) == []
    expect correct(ana, path, 0, "quz", "d".repeat(30)).status() == 201

    // Outdated recordings still count, and a restart doesn't forget what's used.
    kill()
    start([])
    expect is_over_quota(upload(ana, "/tips?variety=quz", "e"))
    expect is_over_quota(retell(ana, path, 3, "es", "e"))
    expect is_over_quota(correct(ana, path, 3, "quz", "e"))
    expect is_over_quota(retell(beto, path, 3, "es", "e"))
    expect ana.get("/tips").int_at("tips.size") == 1
    expect ana.get(path).int_at("recordings.size") == 4
  })
}

test "a speaker whose quota is full can withdraw the wrong advice, and then correct it"
    with scenarios {
  with_small_quota(() => {
    (ana, beto) = (sign_up("ana"), sign_up("beto"))
    path = share(ana, "quz", "a".repeat(100))
    expect retell(beto, path, 0, "es").status() == 201
    expect is_over_quota(correct(ana, path, 0, "quz", "b"))

    expect ana.delete("{path}/recordings/0").status() == 204
    expect correct(ana, path, 0, "quz", "b".repeat(100)).status() == 201
    expect outdated(ana, path) == [0, 1]
  })
}

test "a member's recordings are limited in number, and a refused one takes no room" with scenarios {
  with_small_quota(() => {
    (ana, beto) = (sign_up("ana"), sign_up("beto"))
    expect upload(ana, "/tips?variety=quz", "").status() == 400
    paths = List.filled_by(4, _ => share(ana, "quz", "a"))
    refused = retell(ana, paths[0], 0, "es", "b")
    expect refused.status() == 507 and refused.text_at("error") == "too_many_files"
    expect retell(beto, paths[0], 0, "es", "b").status() == 201

    expect ana.delete("{paths[3]}/recordings/0").status() == 204
    expect retell(ana, paths[0], 0, "es", "b").status() == 201
  })
}

test "uploads at the same time can't add up to more than the quota" with scenarios {
  with_small_quota(() => {
    ana = sign_up("ana")
    path = share(ana, "quz", "a".repeat(60))
    replies = simulate(
      only: [],
      () => tasks.map_index(3, i => retell(ana, path, 0, "es", "{i}".repeat(30))),
    )

    expect replies.count(reply => reply.status() == 201) == 1
    expect replies.count(reply => is_over_quota(reply)) == 2
    expect ana.get(path).int_at("recordings.size") == 2
  })
}

fn expect_all_retracted(people: Village) {
  Village { ana, beto, celia, dani, eva, path, .. } = people
  expect ana.get(path).int_at("recordings.size") == 3 and outdated(ana, path) == [0, 1, 2]
  for client in [ana, beto, celia, dani, eva] {
    expect refusal_in(client.get("{path}/closest")) == "404 outdated"
    listing = client.get("/tips")
    expect "/tips/{listing.text_at("tips.1.id")}" == path
    expect listing.json_at("tips.1.original") == ana.get(path).json_at("recordings.0")
    expect listing.json_at("tips.1.closest") == "null"
  }

  for client in [beto, dani] {
    expect suggested_to(client, 20).all(((tip, _)) => tip != path)
  }
}

test "a speaker whose quota is full can retract a tip, and correct it once there's room"
    with scenarios {
  with_small_quota(() => {
    people = with_retold_tip()
    Village { ana, beto, path, .. } = people
    filler = share(ana, "quz", "a".repeat(90))
    expect is_over_quota(correct(ana, path, 0, "quz"))
    retracted = retract(ana, path, 0)
    expect retracted.status() == 200 and retracted.body == ana.get(path).json_at("recordings.0")
    expect_all_retracted(people)
    kill()
    start([])
    expect_all_retracted(people)

    expect is_over_quota(correct(ana, path, 0, "quz"))
    expect ana.delete("{filler}/recordings/0").status() == 204
    correction = correct(ana, path, 0, "quz")
    expect correction.status() == 201 and correction.int_at("number") == 3
    expect outdated(ana, path) == [0, 1, 2]
    expect asked_of(beto) == ["3 to es: 3 = 2 + 1"]
    expect refusal_in(correct(ana, path, 0, "quz")) == "409 outdated"
    expect retract(ana, path, 0).status() == 200 and outdated(ana, path) == [0, 1, 2]
  })
}

test "a volunteer can retract a retelling that the tip has no room to correct" with scenarios {
  with_server(() => {
    Village { beto, celia, eva, path, .. } = with_retold_tip()
    for number in 3..=101 {
      expect retell(beto, path, 0, "es").int_at("number") == number
    }

    expect refusal_in(correct(beto, path, 1, "es")) == "409 tip_full"
    expect retract(beto, path, 1).status() == 200
    expect celia.get("{path}/closest").int_at("number") == 3
    expect refusal_in(eva.get("{path}/closest")) == "404 outdated"
  })
}

type Limit = bytes | recordings | room_in_tip

// Has `maker` use up a limit, and returns the code that their uploads then get.
fn use_up(limit: Limit, maker: TestClient, path: Str, number: Int) -> Text {
  match limit {
    :bytes => {
      _ = share(maker, "en", "a".repeat(100 - ["0123456789", "retold", "retold"][number].size))
      "over_quota"
    }
    :recordings => {
      for _ in 0..3 { _ = share(maker, "en", "a") }
      "too_many_files"
    }
    :room_in_tip => {
      // Each is withdrawn, so that only the tip is full.
      for step in 0..99 {
        added = if number == 0 {
          correct(maker, path, if step == 0 { 0 } else { step + 2 }, "quz")
        } else {
          retell(maker, path, 0, "en")
        }

        expect maker.delete("{path}/recordings/{added.int_at("number")}").status() == 204
      }

      "tip_full"
    }
  }
}

test "whichever limit refuses a correction, the maker can still stop the advice" with scenarios {
  set_time_limit(120s)
  (limit, step) = (each(Limit.all), each(0..3))
  with_small_quota(() => {
    Village { ana, beto, dani, path, .. } = with_retold_tip()
    maker = [ana, beto, dani][step]
    code = use_up(limit, maker, path, step)
    number = if step == 0 { ana.get("/tips").int_at("tips.0.original.number") } else { step }
    expect correct(maker, path, number, "es").text_at("error") == code

    (size, before) = (ana.get(path).int_at("recordings.size"), outdated(ana, path))
    branch = if number < 3 { List.filled_by(3 - number, i => number + i) } else { [number] }
    for _ in 0..2 {
      expect retract(maker, path, number).status() == 200
      power_loss()
      start([])
      expect outdated(ana, path) == before + branch
        and ana.get(path).int_at("recordings.size") == size
    }
  })
}

// How long a reservation has left, to the second, by the clock of the server that sent it.
fn seconds_left(reply: Reply) -> Int {
  until = time.parse(reply.text_at("until")) else panic("it isn't a time")
  sent = time.parse_http(reply.header("date"), until) else panic("it isn't a date")
  until.seconds() - sent.seconds()
}

test "a volunteer reserves a suggestion, which is theirs alone and survives a crash"
    with scenarios {
  with_server(() => {
    people = with_new_tip()
    Village { ana, celia, beto, flor, path, .. } = people
    expect asked_of_all(people) == asked_at_first
    reserved = reserve(beto, path, 0, "es")
    expect reserved.status() == 201 and reserved.text_at("record_in") == "es"
    expect reserved.json_at("source") == ana.get(path).json_at("recordings.0")
    expect seconds_left(reserved) == 172_800

    for _ in 0..2 {
      expect asked_of_all(people) == ["", "", "", "0 to ayr: 1 = 1 + 0"]
      expect beto.get("/me/reservations").body == "\{\"reservations\":[{reserved.body}]}"
      expect refusal_in(celia.get("{path}/closest")) == "404 not_retold"
      expect refusal_in(reserve(flor, path, 0, "es")) == "409 reserved"
      expect held_by(flor) == [] and held_by(celia) == []
      repeated = reserve(beto, path, 0, "es", seconds: 60)
      expect repeated.status() == 200 and repeated.body == reserved.body
      kill()
      start([])
    }
  })
}

test "only a volunteer's own suggestion can be reserved, for a second to a week" with scenarios {
  with_server(() => {
    Village { celia, beto, dani, gil, path, .. } = with_new_tip()
    expect reserve(anonymous(), path, 0, "es").status() == 401
    for source in [0, 9] {
      expect refusal_in(reserve(celia, path, source, "es")) == "403 not_volunteer"
    }

    expect refusal_in(reserve(celia, "/tips/nothing", 0, "es")) == "403 not_volunteer"
    expect refusal_in(reserve(dani, path, 0, "es")) == "409 not_suggested"
    for variety in ["ayr", "quz"] {
      expect refusal_in(reserve(beto, path, 0, variety)) == "409 not_suggested"
    }

    for (tip, source) in [(path, 9), (path, -1), ("/tips/nothing", 0)] {
      expect refusal_in(reserve(beto, tip, source, "es")) == "404 not_found"
    }

    for client in [beto, celia] {
      for seconds in [0, 604_801] {
        expect reserve(client, path, 0, "es", seconds).status() == 400
      }

      for variety in ["", "ES", "es&seconds=soon"] {
        expect reserve(client, path, 0, variety).status() == 400
      }
    }

    expect seconds_left(reserve(beto, path, 0, "es", seconds: 604_800)) == 604_800
    expect seconds_left(reserve(gil, path, 0, "ayr", seconds: 1)) == 1

    // These come before `not_suggested`, and a bad source comes before them.
    expect refusal_in(reserve(dani, path, 0, "es")) == "409 reserved"
    expect reserve(beto, path, 9, "es").status() == 404
  })
}

test "of two volunteers who reserve the same work at once, one gets it" with scenarios {
  with_server(() => {
    Village { beto, flor, path, .. } = with_new_tip()
    rivals = [beto, flor]
    replies = simulate(only: [], () => tasks.map_index(2, i => reserve(rivals[i], path, 0, "es")))
    winner = if replies[0].status() == 201 { 0 } else { 1 }
    expect replies[winner].status() == 201 and held_by(rivals[winner]) == [(path, "0 to es")]
    expect refusal_in(replies[1 - winner]) == "409 reserved" and held_by(rivals[1 - winner]) == []
  })
}

test "anyone may record what's reserved, which ends the reservation for good" with scenarios {
  with_server(() => {
    people = with_new_tip()
    Village { beto, flor, dani, path, .. } = people
    expect reserve(beto, path, 0, "es").status() == 201
    retold = retell(flor, path, 0, "es")
    expect retold.status() == 201 and retold.int_at("number") == 1
    expect held_by(beto) == [] and asked_of(dani) == ["1 to ayr: 1 = 1 + 0"]

    expect flor.delete("{path}/recordings/1").status() == 204
    expect held_by(beto) == [] and asked_of_all(people) == asked_at_first
    expect reserve(beto, path, 0, "es").status() == 201 and held_by(beto) == [(path, "0 to es")]
  })
}

test "a correction or a retraction of its source ends a reservation" with scenarios {
  with_server(() => {
    Village { ana, beto, flor, path, .. } = with_new_tip()
    expect reserve(beto, path, 0, "es").status() == 201
    expect correct(ana, path, 0, "quz").int_at("number") == 1
    expect held_by(beto) == [] and refusal_in(reserve(beto, path, 0, "es")) == "409 outdated"
    for client in [beto, flor] { expect asked_of(client) == ["1 to es: 3 = 2 + 1"] }

    expect reserve(flor, path, 1, "es").status() == 201
    expect retract(ana, path, 1).status() == 200 and held_by(flor) == []
  })
}

test "a reservation keeps its source when a closer one appears, and ends if that's withdrawn"
    with scenarios {
  with_server(() => {
    Village { beto, flor, dani, path, .. } = with_new_tip()
    _ = retell(beto, path, 0, "quy")
    _ = retell(beto, path, 1, "es")
    reserved = reserve(dani, path, 2, "ayr")
    expect reserved.status() == 201 and retell(flor, path, 0, "es").int_at("number") == 3
    repeated = reserve(dani, path, 3, "ayr")
    expect repeated.status() == 200 and repeated.body == reserved.body

    expect beto.delete("{path}/recordings/2").status() == 204
    expect held_by(dani) == [] and refusal_in(reserve(dani, path, 2, "ayr")) == "409 withdrawn"
    expect asked_of(dani) == ["3 to ayr: 1 = 1 + 0"]
  })
}

test "a volunteer holds at most ten, and one that has ended doesn't count" with scenarios {
  with_server(() => {
    Village { ana, beto, flor, path, .. } = with_new_tip()
    paths = [path] + List.filled_by(10, _ => share(ana, "quz", "more"))
    for older in paths[..10] { expect reserve(beto, older, 0, "es").status() == 201 }
    expect refusal_in(reserve(beto, paths[10], 0, "es")) == "409 too_many_reservations"
    expect refusal_in(reserve(beto, paths[10], 0, "ayr")) == "409 not_suggested"
    expect suggested_to(flor, 20) == [(paths[10], "0 to es: 3 = 2 + 1")]
    expect reserve(beto, path, 0, "es").status() == 200

    expect retell(beto, path, 0, "es").status() == 201
    expect held_by(beto) == paths[1..10].map(older => (older, Text("0 to es")))
    expect reserve(beto, paths[10], 0, "es").status() == 201
  })
}

test "reservations made at the same time can't add up to more than ten" with scenarios {
  with_server(() => {
    (ana, _) = (sign_up("ana"), member("celia", ["es"]))
    beto = member("beto", ["quz", "es"], volunteer: true)
    paths = List.filled_by(12, _ => share(ana, "quz", "words"))
    for path in paths[3..] { expect reserve(beto, path, 0, "es").status() == 201 }
    statuses =
      simulate(only: [], () => tasks.map_index(3, i => reserve(beto, paths[i], 0, "es").status()))
    expect statuses.sorted() == [201, 409, 409] and held_by(beto).size == 10
  })
}

test "only its holder can give up a reservation, and otherwise it lapses" with scenarios {
  with_server(() => {
    people = with_new_tip()
    Village { beto, flor, path, .. } = people
    expect reserve(beto, path, 0, "es").status() == 201
    expect give_up(flor, path, "es").status() == 204
    for (tip, variety) in [(path, "ayr"), (path, "ES"), ("/tips/{"a".repeat(4_000)}", "es")] {
      expect give_up(beto, tip, variety).status() == 204
    }

    expect held_by(beto) == [(path, "0 to es")]
    expect give_up(beto, path, "es").status() == 204 and asked_of_all(people) == asked_at_first

    expect reserve(flor, path, 0, "es", seconds: 2).status() == 201
    wait(3s)
    expect held_by(flor) == [] and asked_of_all(people) == asked_at_first
    expect reserve(beto, path, 0, "es").status() == 201
  })
}

// Each run has a different fault, as for a correction.
test "whatever fails, a reservation that was granted is kept, and can be asked for again"
    with scenarios {
  set_time_limit(120s)
  with_server(() => {
    (ana, _) = (sign_up("ana"), member("celia", ["es"]))
    beto = member("beto", ["quz", "es"], volunteer: true)
    path = share(ana, "quz", "words")
    reply = simulate(() => reserve(beto, path, 0, "es"))

    is_held = held_by(beto) == [(path, "0 to es")]
    expect is_held or reply.end is not :status(201)
    expect reserve(beto, path, 0, "es").status() == if is_held { 200 } else { 201 }

    expect give_up(beto, path, "es").status() == 204
    power_loss()
    start([])
    expect held_by(beto) == []
  })
}

test "a reservation ends for good when its holder drops a variety, stops volunteering or leaves"
    with scenarios {
  (listed, volunteer) = each(("quz", true), ("es", true), ("quz es", false))
  with_server(() => {
    Village { beto, flor, path, .. } = with_new_tip()
    expect reserve(beto, path, 0, "es").status() == 201
    expect list_languages(beto, ["es", "ayr", "quz"], volunteer: true).status() == 200
    expect held_by(beto) == [(path, "0 to es")]

    expect list_languages(beto, listed.words().map(tag => Text(tag)), volunteer).status() == 200
      and held_by(beto) == []
    expect list_languages(beto, ["quz", "es"], volunteer: true).status() == 200
      and held_by(beto) == []
    expect reserve(flor, path, 0, "es").status() == 201
    expect refusal_in(reserve(beto, path, 0, "es")) == "409 reserved"

    expect flor.delete("/me").status() == 204
    expect reserve(beto, path, 0, "es").status() == 201
  })
}

test "a reservation's time runs while the server is stopped, and no clock brings it back"
    with scenarios {
  with_server(() => {
    Village { beto, gil, path, .. } = with_new_tip()
    expect reserve(beto, path, 0, "es", seconds: 3_600).status() == 201
    expect reserve(gil, path, 0, "ayr").status() == 201
    kill()
    wait(1h)
    start([])
    expect held_by(beto) == [] and held_by(gil) == [(path, "0 to ayr")]

    wait(5s)
    move_clock(-30m)
    expect held_by(beto) == [] and held_by(gil) == [(path, "0 to ayr")]
  })
}

test "a relabelled tip is served and suggested by its new variety, and stays so after a crash"
    with scenarios {
  with_server(() => {
    Village { ana, beto, path, .. } = with_relabelled_tip()
    hugo = log_in("hugo")
    for _ in 0..2 {
      expect label_of(ana, path, 0) == `quz "Ppa"` and outdated(ana, path) == []
      expect ana.get("{path}/closest/audio").body == "0123456789"
      expect refusal_in(hugo.get("{path}/closest")) == "404 not_retold"
      expect asked_of(beto) == ["0 to es: 3 = 2 + 1"]
      kill()
      start([])
    }
  })
}

// Beto retells 0 as es-pe, and Dani retells that in Aymara. Beto then relabels his as es.
fn retell_and_relabel(people: Village) {
  Village { beto, celia, dani, path, .. } = people
  expect retell(beto, path, 0, "es-pe").int_at("number") == 1
  expect retell(dani, path, 1, "ayr").int_at("number") == 2
  expect refusal_in(celia.get("{path}/closest")) == "404 not_retold"
  expect relabel(beto, path, 1, as_variety("es")).status() == 200
}

test "a relabelled retelling keeps its place in its chain, and outdates nothing" with scenarios {
  with_server(() => {
    people = with_relabelled_tip()
    Village { ana, beto, celia, dani, eva, path, .. } = people
    retell_and_relabel(people)
    for client in [celia, dani] { expect client.get("{path}/closest").int_at("number") == 1 }
    aymara = eva.get("{path}/closest")
    expect ["number", "source", "retellings"].map(field => aymara.int_at(field)) == [2, 1, 2]
    expect ana.get(path).int_at("recordings.size") == 3 and outdated(ana, path) == []
    expect asked_of(beto) == [] and asked_of(dani) == []

    expect relabel(beto, path, 1, as_variety("ayr")).status() == 200
    expect eva.get("{path}/closest").int_at("number") == 1
    expect refusal_in(celia.get("{path}/closest")) == "404 not_retold"
    expect asked_of(beto) == ["0 to es: 1 = 1 + 0"] and asked_of(dani) == ["1 to es: 1 = 1 + 0"]
  })
}

test "a label's field stays as it was if it's left out or null, and a title can be emptied"
    with scenarios {
  with_server(() => {
    Village { ana, path, .. } = with_relabelled_tip()
    for label in [as_title("Papa"), `{}`, `{"title": null}`, `{"variety": null}`] {
      reply = relabel(ana, path, 0, label)
      expect reply.status() == 200 and reply.body == ana.get("/tips").json_at("tips.0.original")
      expect label_of(ana, path, 0) == `quz "Papa"`
    }

    expect relabel(ana, path, 0, as_title("")).status() == 200
    expect label_of(ana, path, 0) == `quz ""`

    (variety, title) = ("q".repeat(35), "ñ".repeat(120))
    longest = json.object().put("variety", variety).put("title", title).finish()
    expect relabel(ana, path, 0, longest).status() == 200
    expect label_of(ana, path, 0) == "{variety} \"{title}\""
  })
}

test "only its maker can relabel a recording, and a bad label is refused first" with scenarios {
  with_server(() => {
    Village { ana, beto, path, .. } = with_relabelled_tip()
    expect relabel(anonymous(), path, 0, as_variety("es")).status() == 401
    for label in [as_variety("es"), `{}`] {
      expect refusal_in(relabel(beto, path, 0, label)) == "403 not_yours"
    }

    for (tip, number) in [(path, 9), (path, -1), ("/tips/nothing", 0)] {
      expect refusal_in(relabel(ana, tip, number, as_variety("es"))) == "404 not_found"
    }

    too_long = json.object().put("variety", "es").put("title", "a".repeat(121)).finish()
    for bad in [
      as_variety("QUZ"),
      as_variety(""),
      too_long,
      `{"title": 1}`,
      `{"source": 0}`,
      "[]",
      "\{",
      "",
    ] {
      for (client, number) in [(ana, 0), (ana, 9), (beto, 0)] {
        expect relabel(client, path, number, bad).status() == 400
      }
    }

    expect label_of(ana, path, 0) == `quz "Ppa"`
  })
}

test "an outdated or withdrawn recording can't be relabelled" with scenarios {
  with_server(() => {
    people = with_relabelled_tip()
    Village { ana, beto, path, .. } = people
    retell_and_relabel(people)
    expect correct(ana, path, 0, "quz").int_at("number") == 3
    expect refusal_in(relabel(ana, path, 0, as_variety("es"))) == "409 outdated"
    expect refusal_in(relabel(beto, path, 1, as_variety("ayr"))) == "409 outdated"
    expect relabel(ana, path, 3, as_title("Papa")).status() == 200
    expect ana.delete("{path}/recordings/3").status() == 204
    expect refusal_in(relabel(ana, path, 3, as_title("Papa"))) == "409 withdrawn"
    expect label_of(ana, path, 3) == "quz null" and outdated(ana, path) == [0, 1, 2]

    // When several refusals apply, the first is given.
    expect retract(ana, path, 3).status() == 200
    expect refusal_in(relabel(ana, path, 3, `{}`)) == "409 outdated"
    expect refusal_in(relabel(beto, path, 3, `{}`)) == "403 not_yours"
  })
}

test "a retelling can be relabelled when its tip has no more room" with scenarios {
  with_server(() => {
    Village { beto, celia, path, .. } = with_relabelled_tip()
    for _ in 0..100 { expect retell(beto, path, 0, "es-pe").status() == 201 }
    expect refusal_in(retell(beto, path, 0, "es-pe")) == "409 tip_full"
    expect relabel(beto, path, 100, as_variety("es")).status() == 200
    expect celia.get("{path}/closest").int_at("number") == 100
  })
}

test "relabelling takes none of a quota, frees none, and works when it's full" with scenarios {
  with_small_quota(() => {
    ana = sign_up("ana")
    path = share(ana, "quy", "a".repeat(97))
    for _ in 0..3 {
      expect relabel(ana, path, 0, as_title("ñ".repeat(120))).status() == 200
      expect retell(ana, path, 0, "es", "b").status() == 201
    }

    expect relabel(ana, path, 0, as_variety("quz")).status() == 200
    expect is_over_quota(retell(ana, path, 0, "es", "b"))
    wait(day)
    expect ana.get("{path}/recordings/0/audio").body == "a".repeat(97)
  })
}

// Each run has a different fault, as for a correction.
test "whatever fails, a label is saved whole or not at all, and can be sent again" with scenarios {
  set_time_limit(120s)
  with_server(() => {
    ana = sign_up("ana")
    path = share(ana, "quy", "words")
    label = `{"variety": "quz", "title": "Papa"}`
    reply = simulate(() => relabel(ana, path, 0, label))

    saved = label_of(ana, path, 0)
    expect saved == `quz "Papa"` or (saved == `quy ""` and reply.end is not :status(200))
    expect relabel(ana, path, 0, label).status() == 200
    power_loss()
    start([])
    expect label_of(ana, path, 0) == `quz "Papa"`
    expect ana.get("{path}/recordings/0/audio").body == "words"
  })
}

test "a relabelling that's repeated under its key doesn't undo a later one" with scenarios {
  with_server(() => {
    ana = sign_up("ana")
    (path, keyed) = (share(ana, "quy", "words"), ana.with_header("idempotency-key", "label"))
    first = relabel(keyed, path, 0, as_variety("es"))
    expect relabel(ana, path, 0, as_variety("quz")).status() == 200
    expect relabel(keyed, path, 0, as_variety("es")).body == first.body
    expect label_of(ana, path, 0) == `quz ""`
  })
}

test "a variety, a title and a retelling that are sent at the same time are all kept"
    with scenarios {
  with_server(() => {
    (ana, beto) = (sign_up("ana"), sign_up("beto"))
    path = share(ana, "quy", "words")
    statuses = simulate(only: [], () => tasks.map_index(3, i => match i {
      0 => retell(beto, path, 0, "es").status()
      1 => relabel(ana, path, 0, as_variety("quz")).status()
      else => relabel(ana, path, 0, as_title("Papa")).status()
    }))

    expect statuses == [201, 200, 200]
    expect label_of(ana, path, 0) == `quz "Papa"` and label_of(ana, path, 1) == `es ""`
  })
}

test "a relabelling that races a retraction is kept or refused, and doesn't undo it"
    with scenarios {
  with_server(() => {
    ana = sign_up("ana")
    path = share(ana, "quy", "words")
    replies = simulate(only: [], () => tasks.map_index(2, i => {
      if i == 0 { relabel(ana, path, 0, as_variety("quz")) } else { retract(ana, path, 0) }
    }))

    expect replies[1].status() == 200 and outdated(ana, path) == [0]
    if replies[0].status() == 200 {
      expect label_of(ana, path, 0) == `quz ""`
    } else {
      expect refusal_in(replies[0]) == "409 outdated" and label_of(ana, path, 0) == `quy ""`
    }
  })
}

test "a reservation that races its source's relabelling is ended or refused" with scenarios {
  with_server(() => {
    (ana, _) = (sign_up("ana"), member("celia", ["es"]))
    beto = member("beto", ["quz", "es"], volunteer: true)
    path = share(ana, "quz", "words")
    outcomes = simulate(
      only: [],
      () => tasks.map_index(
        2,
        i => outcome_in(
          if i == 0 {
            reserve(beto, path, 0, "es")
          } else {
            relabel(ana, path, 0, as_variety("quy"))
          }
        ),
      ),
    )

    expect outcomes == ["201", "200"] or outcomes == ["409 not_suggested", "200"]
    expect relabel(ana, path, 0, as_variety("quz")).status() == 200 and held_by(beto) == []
  })
}

test "a reservation ends for good when its source gets a variety that its holder can't work from"
    with scenarios {
  variety = each("quy", "es")
  with_server(() => {
    people = with_new_tip()
    Village { ana, beto, flor, path, .. } = people
    expect reserve(beto, path, 0, "es").status() == 201
    expect relabel(ana, path, 0, as_variety(variety)).status() == 200 and held_by(beto) == []

    expect relabel(ana, path, 0, as_variety("quz")).status() == 200 and held_by(beto) == []
    expect asked_of_all(people) == asked_at_first
    expect reserve(flor, path, 0, "es").status() == 201
  })
}

test "a reservation that a new recording ended stays so when that's relabelled" with scenarios {
  first_label = each("es", "es-pe")
  with_server(() => {
    people = with_new_tip()
    Village { beto, flor, path, .. } = people
    expect reserve(beto, path, 0, "es").status() == 201
    expect retell(flor, path, 0, first_label).status() == 201
    for variety in ["es", "es-pe"] {
      expect relabel(flor, path, 1, as_variety(variety)).status() == 200 and held_by(beto) == []
    }

    expect asked_of_all(people) == asked_at_first
  })
}

test "a reservation outlasts any other label, and shows its source's new title" with scenarios {
  with_server(() => {
    Village { ana, beto, flor, path, .. } = with_new_tip()
    expect retell(flor, path, 0, "es-pe").status() == 201
    until = reserve(beto, path, 0, "es").text_at("until")
    expect relabel(flor, path, 1, as_variety("quy")).status() == 200
    for label in [as_title("Papa"), as_variety("quz")] {
      relabelled = relabel(ana, path, 0, label)
      held = beto.get("/me/reservations")
      expect held.json_at("reservations.0.source") == relabelled.body
      expect held.text_at("reservations.0.until") == until
    }
  })
}

test "any new variety for its source ends a reservation, whatever its holder lists" with scenarios {
  also_listed: List<Text> = each([], ["ayr"])
  with_server(() => {
    Village { ana, beto, path, .. } = with_new_tip()
    expect list_languages(ana, ["quz", "es"], volunteer: true).status() == 200
    expect list_languages(beto, also_listed + ["quz", "es"], volunteer: true).status() == 200
    expect reserve(beto, path, 0, "es").status() == 201
    for label in [as_title("Papa"), as_variety("quz")] {
      expect relabel(ana, path, 0, label).status() == 200 and held_by(beto) == [(path, "0 to es")]
    }

    for variety in ["ayr", "quz"] {
      expect relabel(ana, path, 0, as_variety(variety)).status() == 200 and held_by(beto) == []
    }

    expect reserve(ana, path, 0, "es").status() == 201
    expect give_up(ana, path, "es").status() == 204 and reserve(beto, path, 0, "es").status() == 201
  })
}

test "a reservation ends for good when an older recording is given its variety" with scenarios {
  with_server(() => {
    Village { beto, flor, celia, dani, path, .. } = with_new_tip()
    expect retell(dani, path, 0, "es-pe").status() == 201
    expect reserve(beto, path, 0, "es").status() == 201
    expect relabel(dani, path, 1, as_variety("es")).status() == 200
    expect served(celia, path) == 1 and held_by(beto) == []

    expect relabel(dani, path, 1, as_variety("es-pe")).status() == 200 and held_by(beto) == []
    kill()
    start([])
    expect held_by(beto) == [] and asked_of(beto) == ["0 to es: 3 = 2 + 1"]
    expect reserve(flor, path, 0, "es").status() == 201
  })
}

// The next two tests find each route by themselves, starting from the requests that this sends.
fn set_up_customer(name: Str) -> Customer {
  (owner, spare) = (member(name, ["quz", "ayr"], volunteer: true), log_in(name))
  path = share(owner, "quz", "{name} speaks")
  expect retell(owner, path, 0, "es").status() == 201
  expect relabel(owner, path, 0, as_title("{name}'s tip")).status() == 200
  expect correct(owner, path, 1, "es").status() == 201
  expect retract(owner, path, 2).status() == 200
  expect owner.delete("{path}/recordings/1").status() == 204
  _ = member("{name}_neighbor", ["ayr"])  // so that there's something to suggest
  newer = share(owner, "quz", "{name} again")
  expect reserve(owner, newer, 0, "ayr").status() == 201
  expect give_up(owner, newer, "ayr").status() == 204
  expect reserve(owner, newer, 0, "ayr").status() == 201
  Customer { people: [owner], leavers: [(spare, spare.new_request("POST", "/logout", ""))] }
}

test "each route keeps members apart" with scenarios {
  set_time_limit(5m)
  access_test.run(with_server, set_up_customer, [
    :shared("/tips/*"),
    :shared_reply("GET /suggestions"),
  ])
}

// Shares a tip, relabels it as Cusco Quechua, retells it, corrects the retelling, and retracts the
// wrong one.
fn record_a_tip(client: TestClient) {
  path = share(client, "quy", "words")
  expect relabel(client, path, 0, as_variety("quz")).status() == 200
  expect retell(client, path, 0, "es").status() == 201
  expect correct(client, path, 1, "es").status() == 201
  expect retract(client, path, 1).status() == 200
}

test "a member who doesn't volunteer can't tell anything about another's languages" with scenarios {
  set_time_limit(120s)
  two_worlds.run(with_server, worlds => {
    (ana, beto, celia) = (member("ana", ["quz", "es"]), sign_up("beto"), sign_up("celia"))
    record_a_tip(beto)
    _ = worlds.secretly(
      owner: beto,
      outsiders: [ana, celia, anonymous()],
      () => list_languages(beto, ["quy", "es"], volunteer: true),
    )

    for outsider in [ana, celia] {
      record_a_tip(outsider)
      expect reserve(outsider, share(outsider, "quz", "words"), 0, "quy").status() == 403
    }
  })
}

// A suggestion's reach counts members by their languages, so a volunteer does learn how many.
test "a volunteer can't tell which member has which list" with scenarios {
  set_time_limit(120s)
  two_worlds.run(with_server, worlds => {
    (beto, celia) = (sign_up("beto"), sign_up("celia"))
    dora = member("dora", ["quz", "ayr", "quy", "es"], volunteer: true)
    for speaker in [beto, celia] { record_a_tip(speaker) }
    _ = worlds.secretly_either(
      owner: beto,
      outsiders: [dora],
      () => list_for_pair(beto, celia),
      () => list_for_pair(celia, beto),
    )

    record_a_tip(dora)
    expect asked_of(dora) == List.filled(3, "0 to quy: 2 = 1 + 1")
    expect reserve(dora, share(dora, "quz", "words"), 0, "quy").status() == 201
  })
}

fn list_for_pair(relay: TestClient, listener: TestClient) -> Reply {
  expect list_languages(relay, ["quy", "en"], volunteer: true).status() == 200
  list_languages(listener, ["en"])
}

test "nobody else can tell which volunteer holds a reservation" with scenarios {
  set_time_limit(120s)
  two_worlds.run(with_server, worlds => {
    Village { ana, beto, flor, gil, path, .. } = with_new_tip()
    _ = worlds.secretly_either(
      owner: beto,
      outsiders: [ana, gil],
      () => reserve(beto, path, 0, "es"),
      () => reserve(flor, path, 0, "es"),
    )

    expect reserve(ana, path, 0, "es").status() == 403
    expect refusal_in(reserve(gil, path, 0, "es")) == "409 reserved"
    expect reserve(gil, path, 0, "ayr").status() == 201
    for outsider in [ana, gil] {
      expect give_up(outsider, path, "es").status() == 204
      record_a_tip(outsider)
    }

    // A new variety goes through the tip's reservations.
    expect retell(ana, path, 0, "quy").status() == 201
    expect relabel(ana, path, 1, as_variety("en")).status() == 200
  })
}

test "no sequence of requests breaks a rule" (seed: request_search.Seed) with scenarios {
  request_search.run(with_server, seed, set_up_customer)
}
