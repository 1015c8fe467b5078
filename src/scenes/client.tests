// The requests that scenes send, and the ways in which they read the replies. A tip is known by its
// path, such as /tips/ID.
import json
import server/scenarios { Reply, TestClient, anonymous, as_user }

pub fn sign_up(name: Str) -> TestClient {
  as_user(name).with_login(anonymous().post("/join", "name={name}&password={name}+password", :form))
}

pub fn log_in(name: Str) -> TestClient {
  as_user(name)
    .with_login(anonymous().post("/login", "name={name}&password={name}+password", :form))
}

pub fn list_languages(
  client: TestClient,
  understands: List<Text>,
  volunteer: Bool = false,
) -> Reply {
  body = json.object().put("understands", understands).put("volunteer", volunteer).finish()
  client.put("/me/languages", body)
}

pub fn member(name: Str, understands: List<Text>, volunteer: Bool = false) -> TestClient {
  client = sign_up(name)
  expect list_languages(client, understands, volunteer).status() == 200
  client
}

pub fn upload(client: TestClient, path: Str, audio: Str) -> Reply {
  client.with_header("content-type", "audio/ogg").call_with_bytes("POST", path, audio)
}

// Shares a new tip, and returns its path.
pub fn share(client: TestClient, variety: Str, audio: Str) -> Text {
  "/tips/{upload(client, "/tips?variety={variety}", audio).text_at("tip")}"
}

pub fn retell(
  client: TestClient,
  path: Str,
  source: Int,
  variety: Str,
  audio: Str = "retold",
) -> Reply {
  upload(client, "{path}/recordings/{source}/retellings?variety={variety}", audio)
}

pub fn correct(
  client: TestClient,
  path: Str,
  number: Int,
  variety: Str,
  audio: Str = "corrected",
) -> Reply {
  upload(client, "{path}/recordings/{number}/correction?variety={variety}", audio)
}

pub fn retract(client: TestClient, path: Str, number: Int) -> Reply {
  client.call_with_bytes("POST", "{path}/recordings/{number}/retraction", "")
}

pub fn relabel(client: TestClient, path: Str, number: Int, label: Str) -> Reply {
  client.patch("{path}/recordings/{number}", label)
}

pub fn as_variety(variety: Str) -> Text { json.object().put("variety", variety).finish() }

pub fn as_title(title: Str) -> Text { json.object().put("title", title).finish() }

pub fn reserve(
  client: TestClient,
  path: Str,
  source: Int,
  variety: Str,
  seconds: Int? = none,
) -> Reply {
  lasting = if seconds is some(given) { "&seconds={given}" } else { "" }
  client.call_with_bytes(
    "POST",
    "{path}/recordings/{source}/reservation?variety={variety}{lasting}",
    "",
  )
}

pub fn give_up(client: TestClient, path: Str, variety: Str) -> Reply {
  client.delete("/me/reservations/{path.trim_prefix("/tips/")}/{variety}")
}

pub fn served(client: TestClient, path: Str) -> Int {
  client.get("{path}/closest").int_at("number")
}

// The numbers of a tip's outdated recordings.
pub fn outdated(client: TestClient, path: Str) -> List<Int> {
  shown = client.get(path)
  List
    .filled_by(shown.int_at("recordings.size"), number => number)
    .filter(number => shown.json_at("recordings.{number}.outdated") == "true")
}

// A recording's variety, and its title as JSON.
pub fn label_of(client: TestClient, path: Str, number: Int) -> Text {
  (shown, at) = (client.get(path), "recordings.{number}")
  "{shown.text_at("{at}.variety")} {shown.json_at("{at}.title")}"
}

// For each suggestion, its tip's path and "source to variety: reach = direct + two-step".
pub fn suggested_to(client: TestClient, limit: Int) -> List<(Text, Text)> {
  reply = client.get("/suggestions?limit={limit}")
  List.filled_by(reply.int_at("suggestions.size"), i => {
    at = "suggestions.{i}"
    task = "{reply.int_at("{at}.source.number")} to {reply.text_at("{at}.record_in")}"
    parts = "{reply.int_at("{at}.direct")} + {reply.int_at("{at}.two_step")}"
    path = "/tips/{reply.text_at("{at}.source.tip")}"
    (path, "{task}: {reply.int_at("{at}.reach")} = {parts}")
  })
}

pub fn asked_of(client: TestClient) -> List<Text> {
  suggested_to(client, 20).map(((_, line)) => line)
}

// For each of a member's reservations, its tip's path and "source to variety".
pub fn held_by(client: TestClient) -> List<(Text, Text)> {
  reply = client.get("/me/reservations")
  List.filled_by(reply.int_at("reservations.size"), i => {
    at = "reservations.{i}"
    task = "{reply.int_at("{at}.source.number")} to {reply.text_at("{at}.record_in")}"
    ("/tips/{reply.text_at("{at}.source.tip")}", task)
  })
}

pub fn refusal_in(reply: Reply) -> Text { "{reply.status()} {reply.text_at("error")}" }

pub fn outcome_in(reply: Reply) -> Text {
  if reply.status() < 400 { "{reply.status()}" } else { refusal_in(reply) }
}

pub fn is_over_quota(reply: Reply) -> Bool {
  reply.status() == 403 and reply.text_at("error") == "over_quota"
}
