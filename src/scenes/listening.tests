// Which recording a listener is served, and how the line settles ties.
import server/scenarios { Reply, kill, start }
import ../main { with_server }
import ./client {
  as_variety, asked_of, correct, member, refusal_in, relabel, reserve, retell, retract, served,
  share, sign_up,
}
import ./village { Village, with_new_tip }

test "a listener is served the closest retelling, until a correction outdates it" with scenarios {
  with_server(() => {
    (ana, beto, celia) = (sign_up("ana"), sign_up("beto"), member("celia", ["ayr"]))
    path = share(ana, "quz", "words")
    expect celia.get("{path}/closest").text_at("error") == "not_retold"

    _ = retell(beto, path, 0, "es")
    _ = retell(beto, path, 1, "ayr", "by way of Spanish")
    expect celia.get("{path}/closest").int_at("retellings") == 2
    _ = retell(beto, path, 0, "ayr", "straight from Quechua")
    expect celia.get("{path}/closest/audio").body == "straight from Quechua"

    _ = correct(ana, path, 0, "quz")
    expect celia.get("{path}/closest").text_at("error") == "outdated"
    expect celia.get("{path}/closest/audio").status() == 404
    _ = retell(beto, path, 4, "ayr", "retold again")
    expect celia.get("{path}/closest/audio").body == "retold again"
  })
}

test "tips are listed newest first, in pages, each with the caller's closest recording"
    with scenarios {
  with_server(() => {
    (ana, celia) = (sign_up("ana"), member("celia", ["ayr"]))
    older = share(ana, "quz", "first")
    newer = share(ana, "quz", "second")
    _ = correct(ana, older, 0, "quz")
    _ = retell(ana, older, 1, "ayr")

    first = celia.get("/tips?limit=1")
    expect "/tips/{first.text_at("tips.0.id")}" == newer
      and first.json_at("tips.0.closest") == "null"
    second = celia.get("/tips?limit=1&from={first.text_at("next")}")
    expect second.int_at("tips.0.original.number") == 1
      and second.int_at("tips.0.closest.number") == 2
    expect second.json_at("next") == "null"
  })
}

test "a corrected retelling keeps its listeners" with scenarios {
  with_server(() => {
    Village { beto, celia, dani, path, .. } = with_new_tip()
    for client in [beto, dani] { expect retell(client, path, 0, "es").status() == 201 }
    expect correct(beto, path, 1, "es").int_at("number") == 3 and served(celia, path) == 3
    expect correct(beto, path, 3, "es").int_at("number") == 4 and served(celia, path) == 4
    kill()
    start([])
    expect served(celia, path) == 4

    // It's the source of a suggestion too.
    expect asked_of(dani) == ["4 to ayr: 1 = 1 + 0"]
    expect refusal_in(reserve(dani, path, 2, "ayr")) == "409 not_suggested"
    expect reserve(dani, path, 4, "ayr").status() == 201

    expect retract(beto, path, 4).status() == 200 and served(celia, path) == 2
  })
}

test "a new variety, or a correction of what was withdrawn, joins the back of the line"
    with scenarios {
  with_server(() => {
    Village { beto, flor, celia, dani, path, .. } = with_new_tip()
    expect retell(dani, path, 0, "zz").status() == 201
    expect retell(beto, path, 0, "es").status() == 201
    expect relabel(dani, path, 1, as_variety("es")).status() == 200 and served(celia, path) == 2

    expect retell(flor, path, 0, "es").int_at("number") == 3
    expect beto.delete("{path}/recordings/2").status() == 204 and served(celia, path) == 1
    expect correct(beto, path, 2, "es").int_at("number") == 4
    expect relabel(dani, path, 1, `{"variety": "es", "title": "Papa"}`).status() == 200
    expect served(celia, path) == 1

    for variety in ["zz", "es"] {
      expect relabel(dani, path, 1, as_variety(variety)).status() == 200
    }

    expect served(celia, path) == 3
  })
}

test "fewer retellings come before the line, and a correction in a new variety joins its back"
    with scenarios {
  with_server(() => {
    Village { ana, beto, celia, dani, path, .. } = with_new_tip()
    expect retell(dani, path, 0, "zz").status() == 201
    expect retell(beto, path, 1, "es").status() == 201
    expect relabel(dani, path, 1, as_variety("es")).status() == 200 and served(celia, path) == 1

    other = share(ana, "quz", "0123456789")
    expect retell(dani, other, 0, "zz").status() == 201
    expect retell(beto, other, 0, "es").status() == 201
    expect correct(dani, other, 1, "es").int_at("number") == 3 and served(celia, other) == 2
  })
}

// The paths of the tips in one page of GET /tips.
fn paths_in(page: Reply) -> List<Text> {
  List.filled_by(page.int_at("tips.size"), i => "/tips/{page.text_at("tips.{i}.id")}")
}

test "a page has 50 tips unless up to 200 are asked for, and `next` outlasts its last tip"
    with scenarios {
  with_server(() => {
    (ana, celia) = (member("ana", ["quz"]), member("celia", ["es"]))
    paths = List.filled_by(51, _ => share(ana, "quz", "0123456789"))
    first = celia.get("/tips")
    expect paths_in(first) == paths[1..].reversed()
    for limit in [0, 201] { expect celia.get("/tips?limit={limit}").status() == 400 }
    expect paths_in(celia.get("/tips?limit=200")) == paths.reversed()

    expect ana.delete("{paths[1]}/recordings/0").status() == 204
    second = celia.get("/tips?from={first.text_at("next")}")
    expect paths_in(second) == paths[..1] and second.json_at("next") == "null"
  })
}
