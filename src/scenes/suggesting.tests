// What volunteers are asked to record.
import server/scenarios { wait }
import ../main { with_server }
import ./client { asked_of, correct, member, refusal_in, retell, share, sign_up, suggested_to }
import ./village { Village, with_new_tip }

test "a two-step route puts a suggestion first, and the next volunteer then finishes it"
    with scenarios {
  with_server(() => {
    ana = member("ana", ["quz"])
    beto = member("beto", ["quz", "quy", "es"], volunteer: true)
    celia = member("celia", ["es", "ayr"], volunteer: true)
    for name in ["dora", "eloy"] { _ = member(name, ["ayr"]) }
    for name in ["flor", "gil"] { _ = member(name, ["quy"]) }
    path = share(ana, "quz", "words")

    expect asked_of(beto) == ["0 to es: 3 = 1 + 2", "0 to quy: 2 = 2 + 0"]
    expect beto.get("/suggestions?limit=1").int_at("suggestions.size") == 1
    expect asked_of(celia) == []
    expect ana.get("/suggestions").status() == 403

    _ = retell(beto, path, 0, "es")
    expect asked_of(beto) == ["0 to quy: 2 = 2 + 0"]
    expect asked_of(celia) == ["1 to ayr: 2 = 2 + 0"]

    _ = correct(ana, path, 0, "quz")
    expect asked_of(celia) == []
    expect celia.delete("/me").status() == 204
    wait(1m)
    expect asked_of(beto) == ["2 to quy: 2 = 2 + 0"]
  })
}

test "a volunteer isn't asked to retell a tip that has no room for them" with scenarios {
  with_server(() => {
    (ana, _) = (sign_up("ana"), member("dora", ["ayr"]))
    beto = member("beto", ["quz", "ayr"], volunteer: true)
    celia = member("celia", ["quz", "ayr"], volunteer: true)
    path = share(ana, "quz", "words")
    for _ in 0..99 { expect retell(beto, path, 0, "es").status() == 201 }
    expect asked_of(beto) == ["0 to ayr: 1 = 1 + 0"]

    expect retell(beto, path, 0, "es").status() == 201
    expect retell(beto, path, 0, "ayr").text_at("error") == "tip_full"
    expect asked_of(beto) == []
    expect asked_of(celia) == ["0 to ayr: 1 = 1 + 0"]

    // The full tip takes no place in the list, though it's older and would reach as many.
    newer = share(ana, "quz", "more words")
    expect suggested_to(beto, 1) == [(newer, "0 to ayr: 1 = 1 + 0")]
  })
}

test "a volunteer gets 20 suggestions unless up to 200 are asked for, and a tie goes to the older tip"
    with scenarios {
  with_server(() => {
    Village { ana, beto, path, .. } = with_new_tip()
    paths = [path] + List.filled_by(50, _ => share(ana, "quz", "0123456789"))
    reply = beto.get("/suggestions")
    expect reply.int_at("suggestions.size") == 20
    for i in 0..20 {
      expect "/tips/{reply.text_at("suggestions.{i}.source.tip")}" == paths[i]
    }

    for limit in [0, 201] {
      expect beto.get("/suggestions?limit={limit}").status() == 400
    }

    expect suggested_to(beto, 200).map(((tip, _)) => tip) == paths
  })
}

test "reach counts a two-step route even if the tip has no room for its second step"
    with scenarios {
  with_server(() => {
    Village { beto, dani, path, .. } = with_new_tip()
    for _ in 0..100 {
      expect retell(dani, path, 0, "zz", "0123456789").status() == 201
    }

    expect asked_of(beto) == ["0 to es: 3 = 2 + 1"]
    expect retell(beto, path, 0, "es", "0123456789").int_at("number") == 101
    expect asked_of(dani) == []
    expect refusal_in(retell(dani, path, 101, "ayr", "0123456789")) == "409 tip_full"
  })
}
