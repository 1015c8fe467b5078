// Reserving a suggestion, and when that's refused.
import tasks
import time
import server/scenarios { Reply, anonymous, kill, power_loss, start }
import ../main { with_server }
import ./client {
  give_up, held_by, member, refusal_in, reserve, retell, share, sign_up, suggested_to,
}
import ./village { Village, asked_at_first, asked_of_all, with_new_tip }

// How long a reservation has left, to the second, by the clock of the server that sent it.
fn seconds_left(reply: Reply) -> Int {
  until = time.parse(reply.text_at("until")) else panic("it isn't a time")
  sent = time.parse_http(reply.header("date"), until) else panic("it isn't a date")
  until.seconds() - sent.seconds()
}

test "a volunteer reserves a suggestion, which is theirs alone and survives a crash"
    with scenarios {
  with_server(() => {
    people = with_new_tip()
    Village { ana, celia, beto, flor, path, .. } = people
    expect asked_of_all(people) == asked_at_first
    reserved = reserve(beto, path, 0, "es")
    expect reserved.status() == 201 and reserved.text_at("record_in") == "es"
    expect reserved.json_at("source") == ana.get(path).json_at("recordings.0")
    expect seconds_left(reserved) == 172_800

    for _ in 0..2 {
      expect asked_of_all(people) == ["", "", "", "0 to ayr: 1 = 1 + 0"]
      expect beto.get("/me/reservations").body == "\{\"reservations\":[{reserved.body}]}"
      expect refusal_in(celia.get("{path}/closest")) == "404 not_retold"
      expect refusal_in(reserve(flor, path, 0, "es")) == "409 reserved"
      expect held_by(flor) == [] and held_by(celia) == []
      repeated = reserve(beto, path, 0, "es", seconds: 60)
      expect repeated.status() == 200 and repeated.body == reserved.body
      kill()
      start([])
    }
  })
}

test "only a volunteer's own suggestion can be reserved, for a second to a week" with scenarios {
  with_server(() => {
    Village { celia, beto, dani, gil, path, .. } = with_new_tip()
    expect reserve(anonymous(), path, 0, "es").status() == 401
    for source in [0, 9] {
      expect refusal_in(reserve(celia, path, source, "es")) == "403 not_volunteer"
    }

    expect refusal_in(reserve(celia, "/tips/nothing", 0, "es")) == "403 not_volunteer"
    expect refusal_in(reserve(dani, path, 0, "es")) == "409 not_suggested"
    for variety in ["ayr", "quz"] {
      expect refusal_in(reserve(beto, path, 0, variety)) == "409 not_suggested"
    }

    for (tip, source) in [(path, 9), (path, -1), ("/tips/nothing", 0)] {
      expect refusal_in(reserve(beto, tip, source, "es")) == "404 not_found"
    }

    for client in [beto, celia] {
      for seconds in [0, 604_801] {
        expect reserve(client, path, 0, "es", seconds).status() == 400
      }

      for variety in ["", "ES", "es&seconds=soon"] {
        expect reserve(client, path, 0, variety).status() == 400
      }
    }

    expect seconds_left(reserve(beto, path, 0, "es", seconds: 604_800)) == 604_800
    expect seconds_left(reserve(gil, path, 0, "ayr", seconds: 1)) == 1

    // These come before `not_suggested`, and a bad source comes before them.
    expect refusal_in(reserve(dani, path, 0, "es")) == "409 reserved"
    expect reserve(beto, path, 9, "es").status() == 404
  })
}

test "a volunteer holds at most ten, and one that has ended doesn't count" with scenarios {
  with_server(() => {
    Village { ana, beto, flor, path, .. } = with_new_tip()
    paths = [path] + List.filled_by(10, _ => share(ana, "quz", "more"))
    for older in paths[..10] { expect reserve(beto, older, 0, "es").status() == 201 }
    expect refusal_in(reserve(beto, paths[10], 0, "es")) == "409 too_many_reservations"
    expect refusal_in(reserve(beto, paths[10], 0, "ayr")) == "409 not_suggested"
    expect suggested_to(flor, 20) == [(paths[10], "0 to es: 3 = 2 + 1")]
    expect reserve(beto, path, 0, "es").status() == 200

    expect retell(beto, path, 0, "es").status() == 201
    expect held_by(beto) == paths[1..10].map(older => (older, Text("0 to es")))
    expect reserve(beto, paths[10], 0, "es").status() == 201
  })
}

test "of two volunteers who reserve the same work at once, one gets it" with scenarios {
  with_server(() => {
    Village { beto, flor, path, .. } = with_new_tip()
    rivals = [beto, flor]
    replies = simulate(only: [], () => tasks.map_index(2, i => reserve(rivals[i], path, 0, "es")))
    winner = if replies[0].status() == 201 { 0 } else { 1 }
    expect replies[winner].status() == 201 and held_by(rivals[winner]) == [(path, "0 to es")]
    expect refusal_in(replies[1 - winner]) == "409 reserved" and held_by(rivals[1 - winner]) == []
  })
}

test "reservations made at the same time can't add up to more than ten" with scenarios {
  with_server(() => {
    (ana, _) = (sign_up("ana"), member("celia", ["es"]))
    beto = member("beto", ["quz", "es"], volunteer: true)
    paths = List.filled_by(12, _ => share(ana, "quz", "words"))
    for path in paths[3..] { expect reserve(beto, path, 0, "es").status() == 201 }
    statuses =
      simulate(only: [], () => tasks.map_index(3, i => reserve(beto, paths[i], 0, "es").status()))
    expect statuses.sorted() == [201, 409, 409] and held_by(beto).size == 10
  })
}

// Each run has a different fault: a crash, a power loss, a full disk or a failed sync.
test "whatever fails, a reservation that was granted is kept, and can be asked for again"
    with scenarios {
  set_time_limit(120s)
  with_server(() => {
    (ana, _) = (sign_up("ana"), member("celia", ["es"]))
    beto = member("beto", ["quz", "es"], volunteer: true)
    path = share(ana, "quz", "words")
    reply = simulate(() => reserve(beto, path, 0, "es"))

    is_held = held_by(beto) == [(path, "0 to es")]
    expect is_held or reply.end is not :status(201)
    expect reserve(beto, path, 0, "es").status() == if is_held { 200 } else { 201 }

    expect give_up(beto, path, "es").status() == 204
    power_loss()
    start([])
    expect held_by(beto) == []
  })
}

test "a request that's repeated under its key gets the first reply, and reserves nothing"
    with scenarios {
  with_server(() => {
    Village { beto, flor, path, .. } = with_new_tip()
    keyed = beto.with_header("idempotency-key", "reservation")
    first = reserve(keyed, path, 0, "es")
    expect first.status() == 201 and give_up(beto, path, "es").status() == 204

    repeated = reserve(keyed, path, 0, "es")
    expect repeated.status() == 201 and repeated.body == first.body
    expect held_by(beto) == [] and reserve(flor, path, 0, "es").status() == 201
  })
}
