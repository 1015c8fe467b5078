// A member leaves a full server, which still has room to change each of her tips. Her recordings
// all go, even from a chain of 1,000, and the work that she held is suggested again.
import exec
import settings
import ./built { start_within }
import ./crowded { fill, in_time, suggested_to }

fn main() {
  url = settings.url("URL") else panic("URL isn't set")
  server = start_within("64M")
  people = crowded.village(url, longest: 1_000, usual: 100, title: "Papa nativa")
  fill(people.crowd[0])
  left = people.see_ana_leave(people.tips[1..])
  in_time(
    left,
    "a leaver's work is still held",
    () => suggested_to(people.dani)?.has(people.work) == true,
  )
  _ = exec.stop(server, :term, 10s)
}
