// Fills the built server's memory, and then retracts tips. Its 50,000 uploads can take minutes.
// After `stet build`, run it from the project's top:
//
//     PROGRAM=$PWD/tmp/main DATA=$(mktemp -d) URL=http://127.0.0.1:8080 stet run slow/full.stet
import exec
import json
import settings
import web
import ../test/built { Recording, join, start, upload }

// Shares tips until the server has no room for another, and returns their ids.
fn fill(speaker: web.Client) -> List<Text> {
  request = web.Request { method: "POST", body: :bytes("audio/ogg", "a") }
  var tips = List<Text>()
  loop {
    sent = speaker.send("/tips?variety=quz&title={"ñ".repeat(120)}", request)
    :response(response) = sent else panic("an upload got no response")
    if response.status != 201 {
      if not response.body.contains(`"error":"memory"`) { panic("memory isn't what ran out") }
      return tips
    }

    tips.push(json.decode<Recording>(response.body).tip)
  }
}

fn main() {
  url = settings.url("URL") else panic("URL isn't set")
  server = start([exec.EnvVar { name: "STET_MEMORY", value: "64M" }])
  speaker = join(url, "ana", ["quz"])

  // A request gets so little of a full 64 MB that a much longer chain can't be withdrawn either.
  retold = upload(speaker, "/tips?variety=quz", "a").tip
  for source in 0..50 {
    _ = upload(speaker, "/tips/{retold}/recordings/{source}/retellings?variety=es", "a")
  }

  shared = fill(speaker)
  for tip in [retold] + shared.first_items(100) {
    reply = speaker.request("/tips/{tip}/recordings/0/retraction", web.Request { method: "POST" })
    if not json.decode<Recording>(reply.body).outdated { panic("a retracted tip is current") }
  }

  _ = exec.stop(server, :term, 10s)
}
