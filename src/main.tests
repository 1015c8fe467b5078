// These tests run the real server on a simulated network, disk and clock.
import tasks
import time
import server/access_test { Customer }
import server/request_search
import server/scenarios { Reply, TestClient, anonymous, kill, move_clock, power_loss, start, wait }
import server/two_worlds
import ./scenes/client {
  as_title, as_variety, asked_of, correct, give_up, held_by, list_languages, log_in, member,
  outcome_in, refusal_in, relabel, reserve, retell, retract, served, share, sign_up, suggested_to,
}
import ./scenes/village { Village, asked_at_first, asked_of_all, with_new_tip }

pub fn with_server(scene: fn()) { scenarios.run(main, scene) }

test "a two-step route puts a suggestion first, and the next volunteer then finishes it"
    with scenarios {
  with_server(() => {
    ana = member("ana", ["quz"])
    beto = member("beto", ["quz", "quy", "es"], volunteer: true)
    celia = member("celia", ["es", "ayr"], volunteer: true)
    for name in ["dora", "eloy"] { _ = member(name, ["ayr"]) }
    for name in ["flor", "gil"] { _ = member(name, ["quy"]) }
    path = share(ana, "quz", "words")

    expect asked_of(beto) == ["0 to es: 3 = 1 + 2", "0 to quy: 2 = 2 + 0"]
    expect beto.get("/suggestions?limit=1").int_at("suggestions.size") == 1
    expect asked_of(celia) == []
    expect ana.get("/suggestions").status() == 403

    _ = retell(beto, path, 0, "es")
    expect asked_of(beto) == ["0 to quy: 2 = 2 + 0"]
    expect asked_of(celia) == ["1 to ayr: 2 = 2 + 0"]

    _ = correct(ana, path, 0, "quz")
    expect asked_of(celia) == []
    expect celia.delete("/me").status() == 204
    wait(1m)
    expect asked_of(beto) == ["2 to quy: 2 = 2 + 0"]
  })
}

test "a volunteer isn't asked to retell a tip that has no room for them" with scenarios {
  with_server(() => {
    (ana, _) = (sign_up("ana"), member("dora", ["ayr"]))
    beto = member("beto", ["quz", "ayr"], volunteer: true)
    celia = member("celia", ["quz", "ayr"], volunteer: true)
    path = share(ana, "quz", "words")
    for _ in 0..99 { expect retell(beto, path, 0, "es").status() == 201 }
    expect asked_of(beto) == ["0 to ayr: 1 = 1 + 0"]

    expect retell(beto, path, 0, "es").status() == 201
    expect retell(beto, path, 0, "ayr").text_at("error") == "tip_full"
    expect asked_of(beto) == []
    expect asked_of(celia) == ["0 to ayr: 1 = 1 + 0"]

    // The full tip takes no place in the list, though it's older and would reach as many.
    newer = share(ana, "quz", "more words")
    expect suggested_to(beto, 1) == [(newer, "0 to ayr: 1 = 1 + 0")]
  })
}

// Each member may store 100 bytes, in four recordings. test/quota.stet fills the real quota.
pub fn with_small_quota(scene: fn()) { scenarios.run(serve_small_quota, scene) }

fn serve_small_quota() -> u8 {
  serve(attachments.Options { max_bytes_per_owner: 100, max_files_per_owner: 4 }) catch e {
    panic("the server failed: {e}")
  }

  0
}

// How long a reservation has left, to the second, by the clock of the server that sent it.
fn seconds_left(reply: Reply) -> Int {
  until = time.parse(reply.text_at("until")) else panic("it isn't a time")
  sent = time.parse_http(reply.header("date"), until) else panic("it isn't a date")
  until.seconds() - sent.seconds()
}

test "a volunteer reserves a suggestion, which is theirs alone and survives a crash"
    with scenarios {
  with_server(() => {
    people = with_new_tip()
    Village { ana, celia, beto, flor, path, .. } = people
    expect asked_of_all(people) == asked_at_first
    reserved = reserve(beto, path, 0, "es")
    expect reserved.status() == 201 and reserved.text_at("record_in") == "es"
    expect reserved.json_at("source") == ana.get(path).json_at("recordings.0")
    expect seconds_left(reserved) == 172_800

    for _ in 0..2 {
      expect asked_of_all(people) == ["", "", "", "0 to ayr: 1 = 1 + 0"]
      expect beto.get("/me/reservations").body == "\{\"reservations\":[{reserved.body}]}"
      expect refusal_in(celia.get("{path}/closest")) == "404 not_retold"
      expect refusal_in(reserve(flor, path, 0, "es")) == "409 reserved"
      expect held_by(flor) == [] and held_by(celia) == []
      repeated = reserve(beto, path, 0, "es", seconds: 60)
      expect repeated.status() == 200 and repeated.body == reserved.body
      kill()
      start([])
    }
  })
}

test "only a volunteer's own suggestion can be reserved, for a second to a week" with scenarios {
  with_server(() => {
    Village { celia, beto, dani, gil, path, .. } = with_new_tip()
    expect reserve(anonymous(), path, 0, "es").status() == 401
    for source in [0, 9] {
      expect refusal_in(reserve(celia, path, source, "es")) == "403 not_volunteer"
    }

    expect refusal_in(reserve(celia, "/tips/nothing", 0, "es")) == "403 not_volunteer"
    expect refusal_in(reserve(dani, path, 0, "es")) == "409 not_suggested"
    for variety in ["ayr", "quz"] {
      expect refusal_in(reserve(beto, path, 0, variety)) == "409 not_suggested"
    }

    for (tip, source) in [(path, 9), (path, -1), ("/tips/nothing", 0)] {
      expect refusal_in(reserve(beto, tip, source, "es")) == "404 not_found"
    }

    for client in [beto, celia] {
      for seconds in [0, 604_801] {
        expect reserve(client, path, 0, "es", seconds).status() == 400
      }

      for variety in ["", "ES", "es&seconds=soon"] {
        expect reserve(client, path, 0, variety).status() == 400
      }
    }

    expect seconds_left(reserve(beto, path, 0, "es", seconds: 604_800)) == 604_800
    expect seconds_left(reserve(gil, path, 0, "ayr", seconds: 1)) == 1

    // These come before `not_suggested`, and a bad source comes before them.
    expect refusal_in(reserve(dani, path, 0, "es")) == "409 reserved"
    expect reserve(beto, path, 9, "es").status() == 404
  })
}

test "of two volunteers who reserve the same work at once, one gets it" with scenarios {
  with_server(() => {
    Village { beto, flor, path, .. } = with_new_tip()
    rivals = [beto, flor]
    replies = simulate(only: [], () => tasks.map_index(2, i => reserve(rivals[i], path, 0, "es")))
    winner = if replies[0].status() == 201 { 0 } else { 1 }
    expect replies[winner].status() == 201 and held_by(rivals[winner]) == [(path, "0 to es")]
    expect refusal_in(replies[1 - winner]) == "409 reserved" and held_by(rivals[1 - winner]) == []
  })
}

test "anyone may record what's reserved, which ends the reservation for good" with scenarios {
  with_server(() => {
    people = with_new_tip()
    Village { beto, flor, dani, path, .. } = people
    expect reserve(beto, path, 0, "es").status() == 201
    retold = retell(flor, path, 0, "es")
    expect retold.status() == 201 and retold.int_at("number") == 1
    expect held_by(beto) == [] and asked_of(dani) == ["1 to ayr: 1 = 1 + 0"]

    expect flor.delete("{path}/recordings/1").status() == 204
    expect held_by(beto) == [] and asked_of_all(people) == asked_at_first
    expect reserve(beto, path, 0, "es").status() == 201 and held_by(beto) == [(path, "0 to es")]
  })
}

test "a correction or a retraction of its source ends a reservation" with scenarios {
  with_server(() => {
    Village { ana, beto, flor, path, .. } = with_new_tip()
    expect reserve(beto, path, 0, "es").status() == 201
    expect correct(ana, path, 0, "quz").int_at("number") == 1
    expect held_by(beto) == [] and refusal_in(reserve(beto, path, 0, "es")) == "409 outdated"
    for client in [beto, flor] { expect asked_of(client) == ["1 to es: 3 = 2 + 1"] }

    expect reserve(flor, path, 1, "es").status() == 201
    expect retract(ana, path, 1).status() == 200 and held_by(flor) == []
  })
}

test "a reservation keeps its source when a closer one appears, and ends if that's withdrawn"
    with scenarios {
  with_server(() => {
    Village { beto, flor, dani, path, .. } = with_new_tip()
    _ = retell(beto, path, 0, "quy")
    _ = retell(beto, path, 1, "es")
    reserved = reserve(dani, path, 2, "ayr")
    expect reserved.status() == 201 and retell(flor, path, 0, "es").int_at("number") == 3
    repeated = reserve(dani, path, 3, "ayr")
    expect repeated.status() == 200 and repeated.body == reserved.body

    expect beto.delete("{path}/recordings/2").status() == 204
    expect held_by(dani) == [] and refusal_in(reserve(dani, path, 2, "ayr")) == "409 withdrawn"
    expect asked_of(dani) == ["3 to ayr: 1 = 1 + 0"]
  })
}

test "a volunteer holds at most ten, and one that has ended doesn't count" with scenarios {
  with_server(() => {
    Village { ana, beto, flor, path, .. } = with_new_tip()
    paths = [path] + List.filled_by(10, _ => share(ana, "quz", "more"))
    for older in paths[..10] { expect reserve(beto, older, 0, "es").status() == 201 }
    expect refusal_in(reserve(beto, paths[10], 0, "es")) == "409 too_many_reservations"
    expect refusal_in(reserve(beto, paths[10], 0, "ayr")) == "409 not_suggested"
    expect suggested_to(flor, 20) == [(paths[10], "0 to es: 3 = 2 + 1")]
    expect reserve(beto, path, 0, "es").status() == 200

    expect retell(beto, path, 0, "es").status() == 201
    expect held_by(beto) == paths[1..10].map(older => (older, Text("0 to es")))
    expect reserve(beto, paths[10], 0, "es").status() == 201
  })
}

test "reservations made at the same time can't add up to more than ten" with scenarios {
  with_server(() => {
    (ana, _) = (sign_up("ana"), member("celia", ["es"]))
    beto = member("beto", ["quz", "es"], volunteer: true)
    paths = List.filled_by(12, _ => share(ana, "quz", "words"))
    for path in paths[3..] { expect reserve(beto, path, 0, "es").status() == 201 }
    statuses =
      simulate(only: [], () => tasks.map_index(3, i => reserve(beto, paths[i], 0, "es").status()))
    expect statuses.sorted() == [201, 409, 409] and held_by(beto).size == 10
  })
}

test "only its holder can give up a reservation, and otherwise it lapses" with scenarios {
  with_server(() => {
    people = with_new_tip()
    Village { beto, flor, path, .. } = people
    expect reserve(beto, path, 0, "es").status() == 201
    expect give_up(flor, path, "es").status() == 204
    for (tip, variety) in [(path, "ayr"), (path, "ES"), ("/tips/{"a".repeat(4_000)}", "es")] {
      expect give_up(beto, tip, variety).status() == 204
    }

    expect held_by(beto) == [(path, "0 to es")]
    expect give_up(beto, path, "es").status() == 204 and asked_of_all(people) == asked_at_first

    expect reserve(flor, path, 0, "es", seconds: 2).status() == 201
    wait(3s)
    expect held_by(flor) == [] and asked_of_all(people) == asked_at_first
    expect reserve(beto, path, 0, "es").status() == 201
  })
}

// Each run has a different fault, as for a correction.
test "whatever fails, a reservation that was granted is kept, and can be asked for again"
    with scenarios {
  set_time_limit(120s)
  with_server(() => {
    (ana, _) = (sign_up("ana"), member("celia", ["es"]))
    beto = member("beto", ["quz", "es"], volunteer: true)
    path = share(ana, "quz", "words")
    reply = simulate(() => reserve(beto, path, 0, "es"))

    is_held = held_by(beto) == [(path, "0 to es")]
    expect is_held or reply.end is not :status(201)
    expect reserve(beto, path, 0, "es").status() == if is_held { 200 } else { 201 }

    expect give_up(beto, path, "es").status() == 204
    power_loss()
    start([])
    expect held_by(beto) == []
  })
}

test "a reservation ends for good when its holder drops a variety, stops volunteering or leaves"
    with scenarios {
  (listed, volunteer) = each(("quz", true), ("es", true), ("quz es", false))
  with_server(() => {
    Village { beto, flor, path, .. } = with_new_tip()
    expect reserve(beto, path, 0, "es").status() == 201
    expect list_languages(beto, ["es", "ayr", "quz"], volunteer: true).status() == 200
    expect held_by(beto) == [(path, "0 to es")]

    expect list_languages(beto, listed.words().map(tag => Text(tag)), volunteer).status() == 200
      and held_by(beto) == []
    expect list_languages(beto, ["quz", "es"], volunteer: true).status() == 200
      and held_by(beto) == []
    expect reserve(flor, path, 0, "es").status() == 201
    expect refusal_in(reserve(beto, path, 0, "es")) == "409 reserved"

    expect flor.delete("/me").status() == 204
    expect reserve(beto, path, 0, "es").status() == 201
  })
}

test "a reservation's time runs while the server is stopped, and no clock brings it back"
    with scenarios {
  with_server(() => {
    Village { beto, gil, path, .. } = with_new_tip()
    expect reserve(beto, path, 0, "es", seconds: 3_600).status() == 201
    expect reserve(gil, path, 0, "ayr").status() == 201
    kill()
    wait(1h)
    start([])
    expect held_by(beto) == [] and held_by(gil) == [(path, "0 to ayr")]

    wait(5s)
    move_clock(-30m)
    expect held_by(beto) == [] and held_by(gil) == [(path, "0 to ayr")]
  })
}

test "a reservation that races its source's relabelling is ended or refused" with scenarios {
  with_server(() => {
    (ana, _) = (sign_up("ana"), member("celia", ["es"]))
    beto = member("beto", ["quz", "es"], volunteer: true)
    path = share(ana, "quz", "words")
    outcomes = simulate(
      only: [],
      () => tasks.map_index(
        2,
        i => outcome_in(
          if i == 0 {
            reserve(beto, path, 0, "es")
          } else {
            relabel(ana, path, 0, as_variety("quy"))
          }
        ),
      ),
    )

    expect outcomes == ["201", "200"] or outcomes == ["409 not_suggested", "200"]
    expect relabel(ana, path, 0, as_variety("quz")).status() == 200 and held_by(beto) == []
  })
}

test "a reservation ends for good when its source gets a variety that its holder can't work from"
    with scenarios {
  variety = each("quy", "es")
  with_server(() => {
    people = with_new_tip()
    Village { ana, beto, flor, path, .. } = people
    expect reserve(beto, path, 0, "es").status() == 201
    expect relabel(ana, path, 0, as_variety(variety)).status() == 200 and held_by(beto) == []

    expect relabel(ana, path, 0, as_variety("quz")).status() == 200 and held_by(beto) == []
    expect asked_of_all(people) == asked_at_first
    expect reserve(flor, path, 0, "es").status() == 201
  })
}

test "a reservation that a new recording ended stays so when that's relabelled" with scenarios {
  first_label = each("es", "es-pe")
  with_server(() => {
    people = with_new_tip()
    Village { beto, flor, path, .. } = people
    expect reserve(beto, path, 0, "es").status() == 201
    expect retell(flor, path, 0, first_label).status() == 201
    for variety in ["es", "es-pe"] {
      expect relabel(flor, path, 1, as_variety(variety)).status() == 200 and held_by(beto) == []
    }

    expect asked_of_all(people) == asked_at_first
  })
}

test "a reservation outlasts any other label, and shows its source's new title" with scenarios {
  with_server(() => {
    Village { ana, beto, flor, path, .. } = with_new_tip()
    expect retell(flor, path, 0, "es-pe").status() == 201
    until = reserve(beto, path, 0, "es").text_at("until")
    expect relabel(flor, path, 1, as_variety("quy")).status() == 200
    for label in [as_title("Papa"), as_variety("quz")] {
      relabelled = relabel(ana, path, 0, label)
      held = beto.get("/me/reservations")
      expect held.json_at("reservations.0.source") == relabelled.body
      expect held.text_at("reservations.0.until") == until
    }
  })
}

test "any new variety for its source ends a reservation, whatever its holder lists" with scenarios {
  also_listed: List<Text> = each([], ["ayr"])
  with_server(() => {
    Village { ana, beto, path, .. } = with_new_tip()
    expect list_languages(ana, ["quz", "es"], volunteer: true).status() == 200
    expect list_languages(beto, also_listed + ["quz", "es"], volunteer: true).status() == 200
    expect reserve(beto, path, 0, "es").status() == 201
    for label in [as_title("Papa"), as_variety("quz")] {
      expect relabel(ana, path, 0, label).status() == 200 and held_by(beto) == [(path, "0 to es")]
    }

    for variety in ["ayr", "quz"] {
      expect relabel(ana, path, 0, as_variety(variety)).status() == 200 and held_by(beto) == []
    }

    expect reserve(ana, path, 0, "es").status() == 201
    expect give_up(ana, path, "es").status() == 204 and reserve(beto, path, 0, "es").status() == 201
  })
}

test "a reservation ends for good when an older recording is given its variety" with scenarios {
  with_server(() => {
    Village { beto, flor, celia, dani, path, .. } = with_new_tip()
    expect retell(dani, path, 0, "es-pe").status() == 201
    expect reserve(beto, path, 0, "es").status() == 201
    expect relabel(dani, path, 1, as_variety("es")).status() == 200
    expect served(celia, path) == 1 and held_by(beto) == []

    expect relabel(dani, path, 1, as_variety("es-pe")).status() == 200 and held_by(beto) == []
    kill()
    start([])
    expect held_by(beto) == [] and asked_of(beto) == ["0 to es: 3 = 2 + 1"]
    expect reserve(flor, path, 0, "es").status() == 201
  })
}

// The next two tests find each route by themselves, starting from the requests that this sends.
fn set_up_customer(name: Str) -> Customer {
  (owner, spare) = (member(name, ["quz", "ayr"], volunteer: true), log_in(name))
  path = share(owner, "quz", "{name} speaks")
  expect retell(owner, path, 0, "es").status() == 201
  expect relabel(owner, path, 0, as_title("{name}'s tip")).status() == 200
  expect correct(owner, path, 1, "es").status() == 201
  expect retract(owner, path, 2).status() == 200
  expect owner.delete("{path}/recordings/1").status() == 204
  _ = member("{name}_neighbor", ["ayr"])  // so that there's something to suggest
  newer = share(owner, "quz", "{name} again")
  expect reserve(owner, newer, 0, "ayr").status() == 201
  expect give_up(owner, newer, "ayr").status() == 204
  expect reserve(owner, newer, 0, "ayr").status() == 201
  Customer { people: [owner], leavers: [(spare, spare.new_request("POST", "/logout", ""))] }
}

test "each route keeps members apart" with scenarios {
  set_time_limit(5m)
  access_test.run(with_server, set_up_customer, [
    :shared("/tips/*"),
    :shared_reply("GET /suggestions"),
  ])
}

// Shares a tip, relabels it as Cusco Quechua, retells it, corrects the retelling, and retracts the
// wrong one.
fn record_a_tip(client: TestClient) {
  path = share(client, "quy", "words")
  expect relabel(client, path, 0, as_variety("quz")).status() == 200
  expect retell(client, path, 0, "es").status() == 201
  expect correct(client, path, 1, "es").status() == 201
  expect retract(client, path, 1).status() == 200
}

test "a member who doesn't volunteer can't tell anything about another's languages" with scenarios {
  set_time_limit(120s)
  two_worlds.run(with_server, worlds => {
    (ana, beto, celia) = (member("ana", ["quz", "es"]), sign_up("beto"), sign_up("celia"))
    record_a_tip(beto)
    _ = worlds.secretly(
      owner: beto,
      outsiders: [ana, celia, anonymous()],
      () => list_languages(beto, ["quy", "es"], volunteer: true),
    )

    for outsider in [ana, celia] {
      record_a_tip(outsider)
      expect reserve(outsider, share(outsider, "quz", "words"), 0, "quy").status() == 403
    }
  })
}

// A suggestion's reach counts members by their languages, so a volunteer does learn how many.
test "a volunteer can't tell which member has which list" with scenarios {
  set_time_limit(120s)
  two_worlds.run(with_server, worlds => {
    (beto, celia) = (sign_up("beto"), sign_up("celia"))
    dora = member("dora", ["quz", "ayr", "quy", "es"], volunteer: true)
    for speaker in [beto, celia] { record_a_tip(speaker) }
    _ = worlds.secretly_either(
      owner: beto,
      outsiders: [dora],
      () => list_for_pair(beto, celia),
      () => list_for_pair(celia, beto),
    )

    record_a_tip(dora)
    expect asked_of(dora) == List.filled(3, "0 to quy: 2 = 1 + 1")
    expect reserve(dora, share(dora, "quz", "words"), 0, "quy").status() == 201
  })
}

fn list_for_pair(relay: TestClient, listener: TestClient) -> Reply {
  expect list_languages(relay, ["quy", "en"], volunteer: true).status() == 200
  list_languages(listener, ["en"])
}

test "nobody else can tell which volunteer holds a reservation" with scenarios {
  set_time_limit(120s)
  two_worlds.run(with_server, worlds => {
    Village { ana, beto, flor, gil, path, .. } = with_new_tip()
    _ = worlds.secretly_either(
      owner: beto,
      outsiders: [ana, gil],
      () => reserve(beto, path, 0, "es"),
      () => reserve(flor, path, 0, "es"),
    )

    expect reserve(ana, path, 0, "es").status() == 403
    expect refusal_in(reserve(gil, path, 0, "es")) == "409 reserved"
    expect reserve(gil, path, 0, "ayr").status() == 201
    for outsider in [ana, gil] {
      expect give_up(outsider, path, "es").status() == 204
      record_a_tip(outsider)
    }

    // A new variety goes through the tip's reservations.
    expect retell(ana, path, 0, "quy").status() == 201
    expect relabel(ana, path, 1, as_variety("en")).status() == 200
  })
}

test "no sequence of requests breaks a rule" (seed: request_search.Seed) with scenarios {
  request_search.run(with_server, seed, set_up_customer)
}
