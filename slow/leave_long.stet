// A member leaves 20 long chains, on a server that has little memory but isn't full. Its 20,000
// retellings take over a minute. After `stet build`, run it from the project's top:
//
//     PROGRAM=$PWD/tmp/main DATA=$(mktemp -d) URL=http://127.0.0.1:8080 stet run slow/leave_long.stet
import exec
import settings
import ../test/built { start_within }
import ../test/crowded { audio_status, in_time, longest_title, reserve }

fn main() {
  url = settings.url("URL") else panic("URL isn't set")
  server = start_within("64M")
  people = crowded.village(url, longest: 1_000, usual: 1_000, title: longest_title)
  left = people.see_ana_leave(people.tips[1..])
  in_time(left, "a leaver's work is still held", () => reserve(people.dani, people.work) == 201)
  for tip in people.tips[1..] {
    if audio_status(people.dani, tip, 1_000) != 200 { panic("a retelling doesn't play") }
  }

  _ = exec.stop(server, :term, 10s)
}
