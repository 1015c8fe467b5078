// A member leaves a server that has been restarted with less memory than it was filled under, and
// so accepts nothing but removals. After `stet build`, run it from the project's top:
//
//     PROGRAM=$PWD/tmp/main DATA=$(mktemp -d) URL=http://127.0.0.1:8080 stet run slow/leave_overfull.stet
import exec
import settings
import ../test/built { start_within }
import ../test/crowded { fill }

fn main() {
  url = settings.url("URL") else panic("URL isn't set")
  var server = start_within("64M")
  people = crowded.village(url, longest: 1, usual: 1, title: "Papa nativa")
  fill(people.crowd[0])
  _ = exec.stop(server, :term, 10s)

  server = start_within("55M")
  _ = people.see_ana_leave(people.tips[1..])
  _ = exec.stop(server, :term, 10s)
}
