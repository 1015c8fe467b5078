// A member leaves a full server, which has no room to change her longest chain. That holds up none
// of her other tips, and is finished after a restart with more memory.
import exec
import settings
import ./built { start_within }
import ./crowded { audio_status, fill, in_time, longest_title, reserve }

fn main() {
  url = settings.url("URL") else panic("URL isn't set")
  var server = start_within("64M")
  people = crowded.village(
    url,
    longest: 1_000,
    usual: 100,
    title: "Papa nativa",
    title_in_longest: longest_title,
  )
  fill(people.crowd[0])
  _ = people.see_ana_leave(people.tips[2..])
  if audio_status(people.dani, people.tips[1]) == 410 {
    panic("this needs a chain that the server has no room to change")
  }

  _ = exec.stop(server, :kill, 0s)
  restarted = Clock.monotonic()
  server = start_within("2G")
  in_time(
    restarted,
    "a leaver's longest chain has her voice",
    () => audio_status(people.dani, people.tips[1]) == 410,
  )
  if reserve(people.dani, people.work) != 201 { panic("a leaver's work is still held") }
  _ = exec.stop(server, :term, 10s)
}
