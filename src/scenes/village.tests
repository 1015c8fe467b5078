// The seven members that many scenes start with. Their lists are always the same, and the set-ups
// differ only in what has happened to Ana's tip. A race signs up only those that it needs, since a
// shorter scene is tried in more orders.
import server/scenarios { TestClient, wait }
import ./client { as_variety, asked_of, member, relabel, retell, upload }

pub data Village {
  ana: TestClient,
  beto: TestClient,
  celia: TestClient,
  dani: TestClient,
  eva: TestClient,
  flor: TestClient,
  gil: TestClient,
  path: Text,  // Ana's tip, whose audio is 0123456789.
}

// The tip has only recording 0, which is in quz unless `label` says otherwise.
pub fn with_new_tip(label: Str = "variety=quz") -> Village {
  ana = member("ana", ["quz"])
  Village {
    ana,
    celia: member("celia", ["es"]),
    eva: member("eva", ["ayr"]),
    beto: member("beto", ["quz", "es"], volunteer: true),
    flor: member("flor", ["quz", "es"], volunteer: true),
    dani: member("dani", ["es", "ayr"], volunteer: true),
    gil: member("gil", ["quz", "ayr"], volunteer: true),
    path: "/tips/{upload(ana, "/tips?{label}", "0123456789").text_at("tip")}",
  }
}

// Ana shared it as quy by mistake, with the title Ppa, and has now relabelled it as quz. Hugo, who
// lists only quy, was served it until then.
pub fn with_relabelled_tip() -> Village {
  people = with_new_tip("variety=quy&title=Ppa")
  Village { ana, beto, dani, path, .. } = people
  shared = ana.get(path).json_at("recordings.0")
  expect member("hugo", ["quy"]).get("{path}/closest").body == shared
  expect ana.get("{path}/closest").status() == 404 and asked_of(beto) == [] and asked_of(dani) == []

  wait(1m)
  relabelled = relabel(ana, path, 0, as_variety("quz"))
  expect relabelled.status() == 200
  expect relabelled.body == shared.replace(`"variety":"quy"`, `"variety":"quz"`)
  people
}

// Beto retold 0 in Spanish as 1, and Dani retold 1 in Aymara as 2.
pub fn with_retold_tip() -> Village {
  people = with_new_tip()
  expect retell(people.beto, people.path, 0, "es").status() == 201
  expect retell(people.dani, people.path, 1, "ayr").status() == 201
  people
}

// What Beto, Flor, Dani and Gil are asked, each in one line.
pub fn asked_of_all(people: Village) -> List<Text> {
  [people.beto, people.flor, people.dani, people.gil].map(client => asked_of(client).join(", "))
}

// What they're asked for a new tip.
pub const asked_at_first: List<Text> = [
  "0 to es: 3 = 2 + 1",
  "0 to es: 3 = 2 + 1",
  "",
  "0 to ayr: 3 = 2 + 1",
]
