// A member leaves a full server, from which she could have withdrawn each recording. Its 44,000
// uploads can take minutes. After `stet build`, run it from the project's top:
//
//     PROGRAM=$PWD/tmp/main DATA=$(mktemp -d) URL=http://127.0.0.1:8080 stet run slow/leave_full.stet
import exec
import settings
import ../test/built { start_within }
import ../test/crowded { fill, in_time, suggested_to }

fn main() {
  url = settings.url("URL") else panic("URL isn't set")
  server = start_within("64M")
  people = crowded.village(url, longest: 100, usual: 100, title: "Papa nativa")
  fill(people.crowd[0])
  left = people.see_ana_leave(people.tips[1..])
  in_time(
    left,
    "a leaver's work is still held",
    () => suggested_to(people.dani)?.first() == people.work,
  )
  _ = exec.stop(server, :term, 10s)
}
