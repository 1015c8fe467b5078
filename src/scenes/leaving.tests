// Leaving, and what then goes. The scripts in test/ try it on a server with little memory.
import tasks
import server/members
import server/rules
import server/saved_state
import server/scenarios { checkpoint, count_files_containing, day, kill, start, wait }
import ../main { with_server }
import ../state { database }
import ./client {
  asked_of, give_up, list_languages, member, outcome_in, reserve, retell, share, sign_up, upload,
}

test "when a member leaves, their voice goes, and so does each tip that nobody retold"
    with scenarios {
  with_server(() => {
    (ana, beto) = (sign_up("ana"), member("beto", ["quz", "es"]))
    paths = List.filled_by(45, i => share(ana, "quz", "tip {i}"))
    _ = retell(ana, paths[44], 0, "quy")
    _ = retell(beto, paths[44], 0, "es", "in Spanish")
    expect ana.delete("/me").status() == 204

    wait(1m)
    expect beto.get("/tips").int_at("tips.size") == 1
    for number in 0..2 {
      expect beto.get("{paths[44]}/recordings/{number}/audio").status() == 410
    }

    expect beto.get("{paths[44]}/closest/audio").body == "in Spanish"
  })
}

test "an old session needs the password to delete the account" with scenarios {
  with_server(() => {
    ana = sign_up("ana")
    wait(day)
    expect ana.delete("/me").status() == 403
    expect ana.call("DELETE", "/me", `{"password":"ana password"}`).status() == 204
  })
}

test "an upload that ends after its member has left isn't kept" with scenarios {
  with_server(() => {
    (ana, beto) = (sign_up("ana"), sign_up("beto"))
    statuses = tasks.map_index(2, i => {
      if i == 0 {
        return upload(ana.with_slow_body(20s), "/tips?variety=quz", "slow ".repeat(100)).status()
      }

      wait(5s)
      ana.delete("/me").status()
    })

    expect statuses == [401, 204]
    expect beto.get("/tips").int_at("tips.size") == 0
  })
}

test "two members who leave at once both go, and a retelling that races them is kept or refused"
    with scenarios {
  with_server(() => {
    (ana, beto) = (member("ana", ["quz"]), member("beto", ["quz", "es"], volunteer: true))
    (celia, dani) = (member("celia", ["es"]), sign_up("dani"))
    path = share(ana, "quz", "words")
    expect retell(beto, path, 0, "es").status() == 201
    expect retell(dani, path, 1, "ayr").status() == 201
    outcomes = simulate(only: [], () => tasks.map_index(3, i => outcome_in(match i {
      0 => ana.delete("/me")
      1 => beto.delete("/me")
      else => retell(dani, path, 1, "es", "just in time")
    })))

    wait(30s)
    for number in 0..3 {
      played = celia.get("{path}/recordings/{number}/audio")
      expect outcome_in(played) == if number < 2 { "410 withdrawn" } else { "200" }
    }

    if outcomes == ["204", "204", "201"] {
      expect celia.get("{path}/closest/audio").body == "just in time"
    } else {
      expect outcomes == ["204", "204", "409 withdrawn"]
    }
  })
}

// Each run has a different fault: a crash, a power loss, a full disk or a failed sync.
test "whatever fails, a member who leaves either stays with their voice, or goes with it"
    with scenarios {
  set_time_limit(120s)
  with_server(() => {
    (ana, beto) = (sign_up("ana"), member("beto", ["es"]))
    (alone, retold) = (share(ana, "quz", "words"), share(ana, "quz", "more words"))
    expect retell(beto, retold, 0, "es").status() == 201
    reply = simulate(() => {
      left = ana.delete("/me")
      wait(2s)
      left
    })

    wait(30s)
    if ana.get("/me/languages").status() == 200 {
      expect reply.end is not :status(204)
      expect beto.get("{alone}/recordings/0/audio").body == "words"
      return
    }

    expect beto.get(alone).status() == 404
    expect beto.get("{retold}/recordings/0/audio").status() == 410
    expect beto.get("{retold}/closest/audio").body == "retold"
  })
}

fn remove_ana() {
  with saved_state.Store = database.open() {
    if database.members().by_name("ana") is some(ana) {
      database.change(rules.no_caller(), (_, tx) => {
        members.remove_account(edit tx, ana.id, members.allowed_by_app(), database)
      })
    }

    database.close()
  }
}

// Removes Ana's account and nothing else, as earlier builds did, and then serves.
fn serve_without_ana() -> u8 {
  remove_ana() catch e { panic("Ana wasn't removed: {e}") }
  main.main()
}

test "a leaving that an earlier build didn't finish is finished" with scenarios {
  scenarios.run(serve_without_ana, () => {
    (ana, _) = (member("ana", ["quz", "es"], volunteer: true), member("celia", ["es"]))
    beto = member("beto", ["quz", "es"], volunteer: true)
    path = share(ana, "quz", "words")
    work = share(beto, "quz", "more words")
    expect reserve(ana, work, 0, "es").status() == 201
    kill()
    start([])

    wait(30s)
    expect beto.get(path).status() == 404 and reserve(beto, work, 0, "es").status() == 201
  })
}

test "a member's languages stay out of the log, and are erased when they leave" with scenarios {
  with_server(() => {
    since = checkpoint()
    ana = member("ana", ["quz", "rare-variety"], volunteer: true)
    expect list_languages(ana, ["rare-variety", "Rare-Variety"]).status() == 400
    expect asked_of(ana) == []

    // A reservation names one of them too.
    (beto, path) = (member("beto", ["rare-variety"]), share(sign_up("celia"), "quz", "words"))
    expect reserve(ana, path, 0, "rare-variety").status() == 201
    expect give_up(ana, path, "rare-variety").status() == 204
    expect reserve(ana.with_header("idempotency-key", "again"), path, 0, "rare-variety").status()
      == 201
    expect since.places_reached("rare-variety") == [] and since.places_reached("Rare-Variety") == []
    expect count_files_containing("rare-variety") > 0

    for leaver in [ana, beto] { expect leaver.delete("/me").status() == 204 }
    wait(day)
    expect count_files_containing("rare-variety") == 0
  })
}
