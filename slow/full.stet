// Fills the built server's memory, and then retracts tips. Its 43,000 uploads can take minutes.
// After `stet build`, run it from the project's top:
//
//     PROGRAM=$PWD/tmp/main DATA=$(mktemp -d) URL=http://127.0.0.1:8080 stet run slow/full.stet
import exec
import json
import settings
import web
import ../test/built { Recording, join, start_within, upload }
import ../test/crowded { fill, longest_title }

fn main() {
  url = settings.url("URL") else panic("URL isn't set")
  server = start_within("64M")
  speaker = join(url, "ana", ["quz"])

  // A request gets so little of a full 64 MB that a much longer chain can't be withdrawn either.
  retold = upload(speaker, "/tips?variety=quz", "a").tip
  for source in 0..50 {
    _ = upload(speaker, "/tips/{retold}/recordings/{source}/retellings?variety=es", "a")
  }

  shared =
    List.filled_by(100, _ => upload(speaker, "/tips?variety=quz&title={longest_title}", "a").tip)
  fill(speaker)
  for tip in [retold] + shared {
    reply = speaker.request("/tips/{tip}/recordings/0/retraction", web.Request { method: "POST" })
    if not json.decode<Recording>(reply.body).outdated { panic("a retracted tip is current") }
  }

  _ = exec.stop(server, :term, 10s)
}
