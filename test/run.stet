// Checks the built server with real sockets and files, at the largest sizes that it allows.
// URL is its address.
import exec
import json { Json }
import settings
import unix
import web
import ./built { Recording, join, largest_audio, relabel, start, upload, upload_status }

data Tip is Json { recordings: List<Recording> }
data Suggestion is Json { record_in: Text, reach: Int }
data Suggestions is Json { suggestions: List<Suggestion> }
data Reservation is Json { record_in: Text }
data Reservations is Json { reservations: List<Reservation> }

fn held_by(volunteer: web.Client) -> List<Text> {
  volunteer.get_json<Reservations>("/me/reservations").reservations.map(each => each.record_in)
}

fn share_largest_recording(speaker: web.Client, audio: [u8]) -> Text {
  if upload_status(speaker, "/tips?variety=quz", audio + [0]) != 413 {
    panic("a recording over the limit wasn't refused")
  }

  upload(speaker, "/tips?variety=quz", audio).tip
}

// Ten members make one chain of 999 retellings, with the longest titles. Each lists 20 varieties.
fn retell_to_one_below_the_limit(url: Url, tip: Str) {
  title = "ñ".repeat(120)
  for member in 0..10 {
    api = join(url, "member{member}", List.filled_by(20, i => "v{member + i}"))
    for source in member * 100..min((member + 1) * 100, 999) {
      _ = upload(
        api,
        "/tips/{tip}/recordings/{source}/retellings?variety=es&title={title}",
        "retold",
      )
    }
  }
}

fn main() {
  url = settings.url("URL") else panic("URL isn't set")
  var server = start()
  speaker = join(url, "ana", ["quz", "v0"])
  listener = join(url, "beto", ["es"])
  audio = List.filled_by(largest_audio, i => u8(i % 251))
  tip = share_largest_recording(speaker, audio)
  retell_to_one_below_the_limit(url, tip)
  if listener.get_json<Recording>("/tips/{tip}/closest").number != 1 {
    panic("it isn't the closest")
  }

  // The first member understands v0, and shares a variety with each of the other nine.
  suggested = speaker.get_json<Suggestions>("/suggestions").suggestions
  if suggested != [Suggestion { record_in: "v0", reach: 10 }] { panic("the suggestion is wrong") }

  // A week's reservation is really on the disk, and ends when the tip is full.
  _ = speaker.request(
    "/tips/{tip}/recordings/0/reservation?variety=v0&seconds=604800",
    web.Request { method: "POST" },
  )
  _ = exec.stop(server, :kill, 0s)
  server = start()
  if held_by(speaker) != ["v0"] { panic("the reservation is lost") }

  _ = upload(listener, "/tips/{tip}/recordings/999/retellings?variety=es", "the last one")
  if not held_by(speaker).is_empty() { panic("a full tip is still reserved") }
  if not speaker.get_json<Suggestions>("/suggestions").suggestions.is_empty() {
    panic("a full tip is suggested")
  }

  // A full tip's last recording takes the longest label, which is really on the disk.
  (variety, title) = ("v".repeat(35), "ñ".repeat(120))
  _ = relabel(listener, tip, 1_000, variety, title)
  _ = exec.stop(server, :kill, 0s)
  server = start()
  relabelled = listener.get_json<Tip>("/tips/{tip}").recordings[1_000]
  if relabelled != Recording { tip, number: 1_000, variety, title, outdated: false } {
    panic("the label is lost")
  }

  // The correction is really on the disk.
  _ = upload(speaker, "/tips/{tip}/recordings/0/correction?variety=quz", audio)
  _ = exec.stop(server, :kill, 0s)
  server = start()
  recordings = listener.get_json<Tip>("/tips/{tip}").recordings
  if recordings.count(each => each.outdated) != 1_001 { panic("the chain isn't all outdated") }
  played = speaker.request("/tips/{tip}/closest/audio", web.Request { max_body: largest_audio })
  if played.body != audio { panic("the audio has changed") }
  seeking = web.Request { headers: [("range", "bytes=1-")], max_body: largest_audio }
  if listener.request("/tips/{tip}/recordings/1001/audio", seeking).body != audio[1..] {
    panic("a range is wrong")
  }

  // A scene's client sends each header only once, so this can't be tried there.
  doubled = web.Request {
    ..seeking,
    headers: seeking.headers + [("if-range", "a"), ("if-range", "b")],
  }

  if listener.request("/tips/{tip}/recordings/1001/audio", doubled).body != audio {
    panic("two If-Range headers don't get the whole recording")
  }

  // On Windows, :term is a kill.
  stopped = exec.stop(server, :term, 10s)
  if stopped is not :exited(0) and Process.system() is not :windows {
    panic("the server didn't stop cleanly")
  }
}
