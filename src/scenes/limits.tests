// A member's quota and a tip's room, and what still works when they're used up.
import tasks
import server/scenarios { TestClient, day, kill, power_loss, start, wait }
import ../main { with_server, with_small_quota }
import ./client {
  as_title, as_variety, asked_of, correct, is_over_quota, outdated, refusal_in, relabel, retell,
  retract, share, sign_up, suggested_to, upload,
}
import ./village { Village, with_relabelled_tip, with_retold_tip }

test "every kind of upload counts against its maker's quota, and nobody else's" with scenarios {
  with_small_quota(() => {
    (ana, beto) = (sign_up("ana"), sign_up("beto"))
    path = share(ana, "quz", "a".repeat(40))
    expect retell(beto, path, 0, "es", "b".repeat(100)).status() == 201
    expect retell(ana, path, 0, "ayr", "c".repeat(30)).status() == 201
    expect is_over_quota(correct(ana, path, 0, "quz", "d".repeat(31)))
    expect outdated(ana, path) == []
    expect correct(ana, path, 0, "quz", "d".repeat(30)).status() == 201

    // Outdated recordings still count, and a restart doesn't forget what's used.
    kill()
    start([])
    expect is_over_quota(upload(ana, "/tips?variety=quz", "e"))
    expect is_over_quota(retell(ana, path, 3, "es", "e"))
    expect is_over_quota(correct(ana, path, 3, "quz", "e"))
    expect is_over_quota(retell(beto, path, 3, "es", "e"))
    expect ana.get("/tips").int_at("tips.size") == 1
    expect ana.get(path).int_at("recordings.size") == 4
  })
}

test "a member's recordings are limited in number, and a refused one takes no room" with scenarios {
  with_small_quota(() => {
    (ana, beto) = (sign_up("ana"), sign_up("beto"))
    expect upload(ana, "/tips?variety=quz", "").status() == 400
    paths = List.filled_by(4, _ => share(ana, "quz", "a"))
    refused = retell(ana, paths[0], 0, "es", "b")
    expect refused.status() == 507 and refused.text_at("error") == "too_many_files"
    expect retell(beto, paths[0], 0, "es", "b").status() == 201

    expect ana.delete("{paths[3]}/recordings/0").status() == 204
    expect retell(ana, paths[0], 0, "es", "b").status() == 201
  })
}

test "uploads at the same time can't add up to more than the quota" with scenarios {
  with_small_quota(() => {
    ana = sign_up("ana")
    path = share(ana, "quz", "a".repeat(60))
    replies = simulate(
      only: [],
      () => tasks.map_index(3, i => retell(ana, path, 0, "es", "{i}".repeat(30))),
    )

    expect replies.count(reply => reply.status() == 201) == 1
    expect replies.count(reply => is_over_quota(reply)) == 2
    expect ana.get(path).int_at("recordings.size") == 2
  })
}

test "a speaker whose quota is full can withdraw the wrong advice, and then correct it"
    with scenarios {
  with_small_quota(() => {
    (ana, beto) = (sign_up("ana"), sign_up("beto"))
    path = share(ana, "quz", "a".repeat(100))
    expect retell(beto, path, 0, "es").status() == 201
    expect is_over_quota(correct(ana, path, 0, "quz", "b"))

    expect ana.delete("{path}/recordings/0").status() == 204
    expect correct(ana, path, 0, "quz", "b".repeat(100)).status() == 201
    expect outdated(ana, path) == [0, 1]
  })
}

fn expect_all_retracted(people: Village) {
  Village { ana, beto, celia, dani, eva, path, .. } = people
  expect ana.get(path).int_at("recordings.size") == 3 and outdated(ana, path) == [0, 1, 2]
  for client in [ana, beto, celia, dani, eva] {
    expect refusal_in(client.get("{path}/closest")) == "404 outdated"
    listing = client.get("/tips")
    expect "/tips/{listing.text_at("tips.1.id")}" == path
    expect listing.json_at("tips.1.original") == ana.get(path).json_at("recordings.0")
    expect listing.json_at("tips.1.closest") == "null"
  }

  for client in [beto, dani] {
    expect suggested_to(client, 20).all(((tip, _)) => tip != path)
  }
}

test "a speaker whose quota is full can retract a tip, and correct it once there's room"
    with scenarios {
  with_small_quota(() => {
    people = with_retold_tip()
    Village { ana, beto, path, .. } = people
    filler = share(ana, "quz", "a".repeat(90))
    expect is_over_quota(correct(ana, path, 0, "quz"))
    retracted = retract(ana, path, 0)
    expect retracted.status() == 200 and retracted.body == ana.get(path).json_at("recordings.0")
    expect_all_retracted(people)
    kill()
    start([])
    expect_all_retracted(people)

    expect is_over_quota(correct(ana, path, 0, "quz"))
    expect ana.delete("{filler}/recordings/0").status() == 204
    correction = correct(ana, path, 0, "quz")
    expect correction.status() == 201 and correction.int_at("number") == 3
    expect outdated(ana, path) == [0, 1, 2]
    expect asked_of(beto) == ["3 to es: 3 = 2 + 1"]
    expect refusal_in(correct(ana, path, 0, "quz")) == "409 outdated"
    expect retract(ana, path, 0).status() == 200 and outdated(ana, path) == [0, 1, 2]
  })
}

test "a volunteer can retract a retelling that the tip has no room to correct" with scenarios {
  with_server(() => {
    Village { beto, celia, eva, path, .. } = with_retold_tip()
    for number in 3..=101 {
      expect retell(beto, path, 0, "es").int_at("number") == number
    }

    expect refusal_in(correct(beto, path, 1, "es")) == "409 tip_full"
    expect retract(beto, path, 1).status() == 200
    expect celia.get("{path}/closest").int_at("number") == 3
    expect refusal_in(eva.get("{path}/closest")) == "404 outdated"
  })
}

type Limit = bytes | recordings | room_in_tip

// Has `maker` use up a limit, and returns the code that their uploads then get.
fn use_up(limit: Limit, maker: TestClient, path: Str, number: Int) -> Text {
  match limit {
    :bytes => {
      _ = share(maker, "en", "a".repeat(100 - ["0123456789", "retold", "retold"][number].size))
      "over_quota"
    }
    :recordings => {
      for _ in 0..3 { _ = share(maker, "en", "a") }
      "too_many_files"
    }
    :room_in_tip => {
      // Each is withdrawn, so that only the tip is full.
      for step in 0..99 {
        added = if number == 0 {
          correct(maker, path, if step == 0 { 0 } else { step + 2 }, "quz")
        } else {
          retell(maker, path, 0, "en")
        }

        expect maker.delete("{path}/recordings/{added.int_at("number")}").status() == 204
      }

      "tip_full"
    }
  }
}

test "whichever limit refuses a correction, the maker can still stop the advice" with scenarios {
  set_time_limit(120s)
  (limit, step) = (each(Limit.all), each(0..3))
  with_small_quota(() => {
    Village { ana, beto, dani, path, .. } = with_retold_tip()
    maker = [ana, beto, dani][step]
    code = use_up(limit, maker, path, step)
    number = if step == 0 { ana.get("/tips").int_at("tips.0.original.number") } else { step }
    expect correct(maker, path, number, "es").text_at("error") == code

    (size, before) = (ana.get(path).int_at("recordings.size"), outdated(ana, path))
    branch = if number < 3 { List.filled_by(3 - number, i => number + i) } else { [number] }
    for _ in 0..2 {
      expect retract(maker, path, number).status() == 200
      power_loss()
      start([])
      expect outdated(ana, path) == before + branch
        and ana.get(path).int_at("recordings.size") == size
    }
  })
}

test "a retelling can be relabelled when its tip has no more room" with scenarios {
  with_server(() => {
    Village { beto, celia, path, .. } = with_relabelled_tip()
    for _ in 0..100 { expect retell(beto, path, 0, "es-pe").status() == 201 }
    expect refusal_in(retell(beto, path, 0, "es-pe")) == "409 tip_full"
    expect relabel(beto, path, 100, as_variety("es")).status() == 200
    expect celia.get("{path}/closest").int_at("number") == 100
  })
}

test "relabelling takes none of a quota, frees none, and works when it's full" with scenarios {
  with_small_quota(() => {
    ana = sign_up("ana")
    path = share(ana, "quy", "a".repeat(97))
    for _ in 0..3 {
      expect relabel(ana, path, 0, as_title("ñ".repeat(120))).status() == 200
      expect retell(ana, path, 0, "es", "b").status() == 201
    }

    expect relabel(ana, path, 0, as_variety("quz")).status() == 200
    expect is_over_quota(retell(ana, path, 0, "es", "b"))
    wait(day)
    expect ana.get("{path}/recordings/0/audio").body == "a".repeat(97)
  })
}
