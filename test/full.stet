// Fills the built server's memory, and then takes back tips, starting with the largest kind.
import exec
import json
import settings
import web
import ./built { Recording, join, retell_to_one_below_the_limit, start, upload }

// Shares tips until the server has no room for another, and returns their ids.
fn fill(speaker: web.Client) -> List<Text> {
  request = web.Request { method: "POST", body: :bytes("audio/ogg", "a") }
  var tips = List<Text>()
  loop {
    sent = speaker.send("/tips?variety=quz&title={"ñ".repeat(120)}", request)
    :response(response) = sent else panic("an upload got no response")
    if response.status != 201 {
      if not response.body.contains(`"error":"memory"`) { panic("memory isn't what ran out") }
      return tips
    }

    tips.push(json.decode<Recording>(response.body).tip)
  }
}

fn main() {
  url = settings.url("URL") else panic("URL isn't set")
  server = start([exec.EnvVar { name: "STET_MEMORY", value: "32M" }])
  speaker = join(url, "ana", ["quz"])
  largest = upload(speaker, "/tips?variety=quz", "a").tip
  retell_to_one_below_the_limit(url, largest)

  for tip in [largest] + fill(speaker) {
    reply = speaker.request("/tips/{tip}/recordings/0/retraction", web.Request { method: "POST" })
    if not json.decode<Recording>(reply.body).outdated { panic("a retracted tip is current") }
  }

  _ = exec.stop(server, :term, 10s)
}
