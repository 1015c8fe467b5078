// Several members leave a full server together, each with chains of drawn lengths in a drawn order.
// Whatever the mix, each loses every recording that a member who stays can withdraw by hand.
import exec
import random
import settings
import web
import ./built { join, start_within, status }
import ./crowded { audio_status, fill, in_time, leave, longest_title, reserve, retell, share }

const lengths: List<Int> = [0, 1, 30, 100, 200, 400, 990]

data Chain { tip: Text, length: Int }

fn share_chain(speaker: web.Client, crowd: [web.Client], length: Int) -> Chain {
  tip = share(speaker)
  retell(crowd, tip, length, longest_title)
  Chain { tip, length }
}

fn main() {
  url = settings.url("URL") else panic("URL isn't set")
  server = start_within("64M")
  (stayer, crowd) = (join(url, "dani", ["quz", "ayr"]), crowded.join_crowd(url))
  _ = join(url, "eva", ["ayr"], volunteer: false)
  kept = lengths.map(length => share_chain(stayer, crowd, length))

  var rng = random.new(1), chains = List<Chain>(), held = List<Text>()
  leavers = List.filled_by(4, number => join(url, "leaver{number}", ["quz", "ayr"]))
  for number, leaver in leavers {
    for _ in 0..6 {
      chains.push(share_chain(leaver, crowd, lengths[rng.below(lengths.size)]))
    }

    // Each also holds a short chain and a long one.
    held.push(share(stayer))
    for tip in [held[number], kept[kept.size - 1 - number].tip] {
      if reserve(leaver, tip) != 201 { panic("a volunteer couldn't reserve") }
    }
  }

  fill(crowd[0])
  withdrawable = kept
    .filter(chain => status(stayer, "DELETE", "/tips/{chain.tip}/recordings/0") == 204)
    .map(chain => chain.length)
  if not withdrawable.has(30) or chains.all(chain => withdrawable.has(chain.length)) {
    panic("this needs some chains that the server has room to change, and some that it hasn't")
  }

  left = Clock.monotonic()
  for leaver in leavers { leave(leaver) }
  for Chain { tip, length } in chains.filter(chain => withdrawable.has(chain.length)) {
    gone = if length == 0 { 404 } else { 410 }
    in_time(left, "a leaver's recording is still served", () => audio_status(stayer, tip) == gone)
  }

  // Only a request that nobody's reservation refuses gets as far as needing room.
  for tip in held {
    in_time(left, "a leaver's work is still held", () => reserve(stayer, tip) is 201 | 507)
  }

  _ = exec.stop(server, :term, 10s)
}
