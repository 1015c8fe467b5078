// What several scripts share: tips with many retellings, on a server with little memory.
import json { Json }
import tasks
import web
import ./built { Recording, join, status, upload }

pub const longest_title: Text = "😀".repeat(120)

data Suggestion is Json { source: Recording }
data Suggestions is Json { suggestions: List<Suggestion> }

pub fn share(speaker: web.Client) -> Text { upload(speaker, "/tips?variety=quz", "0123456789").tip }

// Ten members, who are enough to fill a tip.
pub fn join_crowd(url: Url) -> List<web.Client> {
  List.filled_by(10, number => join(url, "member{number}", ["quz"], volunteer: false))
}

// Each of the crowd makes 100 of the retellings, until there are `count`.
pub fn retell(crowd: [web.Client], tip: Str, count: Int, title: Str) {
  path: Url = "/tips/{tip}/recordings/0/retellings?variety=es&title={title}"
  for made in 0..count { _ = upload(crowd[made / 100], path, "0123456789") }
}

// So small a server can be short of memory for a moment before it's full, as when it compacts its
// journal. An upload that's stopped once it has begun to save gets 500, and any other gets 503.
fn is_briefly_short(response: web.Response) -> Bool {
  response.status == 503
    or (response.status == 500
      and response.body.contains(`"error":"unsure","message":"the service is low on memory`))
}

// Shares tips until the server has no room for another.
pub fn fill(speaker: web.Client) {
  request = web.Request { method: "POST", body: :bytes("audio/ogg", "0123456789") }
  began = Clock.monotonic()
  loop {
    sent = speaker.send("/tips?variety=quz&title={longest_title}", request)
    :response(response) = sent else panic("an upload got no response")
    if response.status == 201 { continue }

    if is_briefly_short(response) and Clock.monotonic() - began < 5m { continue }
    if not response.body.contains(`"error":"memory"`) { panic("memory isn't what ran out") }
    return
  }
}

pub fn reserve(volunteer: web.Client, tip: Str) -> Int {
  status(volunteer, "POST", "/tips/{tip}/recordings/0/reservation?variety=ayr")
}

// The tips that a volunteer is asked for, or none if the server can't say just now.
pub fn suggested_to(volunteer: web.Client) -> List<Text>? {
  :response(response) = volunteer.send("/suggestions", web.Request {}) else return none
  if response.status != 200 { return none }
  json.decode<Suggestions>(response.body).suggestions.map(each => each.source.tip)
}

pub fn audio_status(listener: web.Client, tip: Str, number: Int = 0) -> Int {
  status(listener, "GET", "/tips/{tip}/recordings/{number}/audio")
}

pub fn leave(member: web.Client) {
  if status(member, "DELETE", "/me") != 204 { panic("a member couldn't leave") }
}

// Waits for `is_done`, and logs `problem` and panics unless that's within 30 seconds of `since`.
pub fn in_time<E>(since: MonotonicTime, problem: LogLine, is_done: fn() -> Bool fails E) {
  while not is_done() {
    if Clock.monotonic() - since > 30s {
      Log.line(problem)
      panic("30 seconds have passed")
    }

    _ = tasks.sleep(100ms)
  }
}

// Ana has 21 `tips`, of which nobody retold the first, and holds the Aymara of the tip `work`.
pub data Village {
  ana: web.Client,
  dani: web.Client,
  crowd: List<web.Client>,
  tips: List<Text>,
  work: Text,
}

// Her second tip gets `longest` retellings, and each of the last 19 gets `usual`. They all have
// `title`, unless the second tip's are given another.
pub fn village(
  url: Url,
  longest: Int,
  usual: Int,
  title: Str,
  title_in_longest: Str? = none,
) -> Village {
  (ana, dani) = (join(url, "ana", ["quz", "ayr"]), join(url, "dani", ["quz", "ayr"]))
  _ = join(url, "eva", ["ayr"], volunteer: false)
  crowd = join_crowd(url)
  tips = List.filled_by(21, _ => share(ana))
  retell(crowd, tips[1], longest, title_in_longest else title)
  for tip in tips[2..] { retell(crowd, tip, usual, title) }
  work = share(crowd[0])
  if reserve(ana, work) != 201 { panic("Ana couldn't reserve") }
  Village { ana, dani, crowd, tips, work }
}

// Ana leaves, and her first tip and her audio in `retold` go in time. Returns when she left.
pub fn Village.see_ana_leave(self, retold: [Text]) -> MonotonicTime {
  leave(@ana)
  left = Clock.monotonic()
  in_time(
    left,
    "a leaver's tip is still there",
    () => status(@dani, "GET", "/tips/{@tips[0]}") == 404,
  )
  for tip in retold {
    in_time(left, "a leaver's recording is still served", () => audio_status(@dani, tip) == 410)
  }

  left
}
