// What one member can learn of another, or do to them. These tests find each route by themselves,
// starting from the requests that they send.
import server/access_test { Customer }
import server/request_search
import server/scenarios { Reply, TestClient, anonymous }
import server/two_worlds
import ../main { with_server }
import ./client {
  as_title, as_variety, asked_of, correct, give_up, list_languages, log_in, member, refusal_in,
  relabel, reserve, retell, retract, share, sign_up,
}
import ./village { Village, with_new_tip }

fn set_up_customer(name: Str) -> Customer {
  (owner, spare) = (member(name, ["quz", "ayr"], volunteer: true), log_in(name))
  path = share(owner, "quz", "{name} speaks")
  expect retell(owner, path, 0, "es").status() == 201
  expect relabel(owner, path, 0, as_title("{name}'s tip")).status() == 200
  expect correct(owner, path, 1, "es").status() == 201
  expect retract(owner, path, 2).status() == 200
  expect owner.delete("{path}/recordings/1").status() == 204
  _ = member("{name}_neighbor", ["ayr"])  // so that there's something to suggest
  newer = share(owner, "quz", "{name} again")
  expect reserve(owner, newer, 0, "ayr").status() == 201
  expect give_up(owner, newer, "ayr").status() == 204
  expect reserve(owner, newer, 0, "ayr").status() == 201
  Customer { people: [owner], leavers: [(spare, spare.new_request("POST", "/logout", ""))] }
}

test "each route keeps members apart" with scenarios {
  set_time_limit(5m)
  access_test.run(with_server, set_up_customer, [
    :shared("/tips/*"),
    :shared_reply("GET /suggestions"),
  ])
}

test "no sequence of requests breaks a rule" (seed: request_search.Seed) with scenarios {
  request_search.run(with_server, seed, set_up_customer)
}

// Shares a tip, relabels it as Cusco Quechua, retells it, corrects the retelling, and retracts the
// wrong one.
fn record_a_tip(client: TestClient) {
  path = share(client, "quy", "words")
  expect relabel(client, path, 0, as_variety("quz")).status() == 200
  expect retell(client, path, 0, "es").status() == 201
  expect correct(client, path, 1, "es").status() == 201
  expect retract(client, path, 1).status() == 200
}

test "a member who doesn't volunteer can't tell anything about another's languages" with scenarios {
  set_time_limit(120s)
  two_worlds.run(with_server, worlds => {
    (ana, beto, celia) = (member("ana", ["quz", "es"]), sign_up("beto"), sign_up("celia"))
    record_a_tip(beto)
    _ = worlds.secretly(
      owner: beto,
      outsiders: [ana, celia, anonymous()],
      () => list_languages(beto, ["quy", "es"], volunteer: true),
    )

    for outsider in [ana, celia] {
      record_a_tip(outsider)
      expect reserve(outsider, share(outsider, "quz", "words"), 0, "quy").status() == 403
    }
  })
}

fn list_for_pair(relay: TestClient, listener: TestClient) -> Reply {
  expect list_languages(relay, ["quy", "en"], volunteer: true).status() == 200
  list_languages(listener, ["en"])
}

// A suggestion's reach counts members by their languages, so a volunteer does learn how many.
test "a volunteer can't tell which member has which list" with scenarios {
  set_time_limit(120s)
  two_worlds.run(with_server, worlds => {
    (beto, celia) = (sign_up("beto"), sign_up("celia"))
    dora = member("dora", ["quz", "ayr", "quy", "es"], volunteer: true)
    for speaker in [beto, celia] { record_a_tip(speaker) }
    _ = worlds.secretly_either(
      owner: beto,
      outsiders: [dora],
      () => list_for_pair(beto, celia),
      () => list_for_pair(celia, beto),
    )

    record_a_tip(dora)
    expect asked_of(dora) == List.filled(3, "0 to quy: 2 = 1 + 1")
    expect reserve(dora, share(dora, "quz", "words"), 0, "quy").status() == 201
  })
}

test "nobody else can tell which volunteer holds a reservation" with scenarios {
  set_time_limit(120s)
  two_worlds.run(with_server, worlds => {
    Village { ana, beto, flor, gil, path, .. } = with_new_tip()
    _ = worlds.secretly_either(
      owner: beto,
      outsiders: [ana, gil],
      () => reserve(beto, path, 0, "es"),
      () => reserve(flor, path, 0, "es"),
    )

    expect reserve(ana, path, 0, "es").status() == 403
    expect refusal_in(reserve(gil, path, 0, "es")) == "409 reserved"
    expect reserve(gil, path, 0, "ayr").status() == 201
    for outsider in [ana, gil] {
      expect give_up(outsider, path, "es").status() == 204
      record_a_tip(outsider)
    }

    // A new variety goes through the tip's reservations.
    expect retell(ana, path, 0, "quy").status() == 201
    expect relabel(ana, path, 1, as_variety("en")).status() == 200
  })
}
