// A member leaves a full server, which has no room for her to withdraw from her longest chain.
import exec
import settings
import ./built { start_within, status }
import ./crowded { audio_status, fill, in_time, suggested_to }

fn main() {
  url = settings.url("URL") else panic("URL isn't set")
  var server = start_within("64M")
  people = crowded.village(url, longest: 1_000, usual: 100, title: "Papa nativa")
  fill(people.crowd[0])
  left = people.see_ana_leave(people.tips[2..])
  in_time(
    left,
    "a leaver's work is still held",
    () => suggested_to(people.dani)?.has(people.work) == true,
  )

  _ = exec.stop(server, :kill, 0s)
  restarted = Clock.monotonic()
  server = start_within("2G")
  in_time(
    restarted,
    "a leaver's longest chain has her voice",
    () => audio_status(people.dani, people.tips[1]) == 410,
  )
  _ = exec.stop(server, :term, 10s)
}
