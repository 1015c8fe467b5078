// Which of a tip's recordings a member is served.
import ./profile { Variety }
import ./tip { Recording, Tip }

// Returns the number of the recording with the fewest retellings among those that the listener
// understands. A tie goes to the variety that they listed first, and then to the earlier recording.
pub fn closest(tip: Tip, understands: [Variety]) -> Size? {
  claim (result is none)
    == every recording in tip.recordings { not can_follow(understands, recording) }
  claim if result is some(number) { is_closest(tip, understands, number) }

  var best: Size? = none
  for number, recording in tip.recordings {
    if not recording.is_playable() or not understands.has(recording.variety) { continue }
    if best is some(leader) and not is_closer(recording, tip.recordings[leader], understands) {
      continue
    }

    best = number
  }

  best
}

pub spec fn can_follow(understands: [Variety], recording: Recording) -> Bool {
  understands.has(recording.variety) and not recording.is_outdated and recording.note is not none
}

pub spec fn is_closest(tip: Tip, understands: [Variety], number: Int) -> Bool {
  chosen = tip.recordings.get(number) else return false
  can_follow(understands, chosen) and every at, other in tip.recordings {
    if can_follow(understands, other) {
      (chosen.retellings, place_in(understands, chosen), number)
        <= (other.retellings, place_in(understands, other), at)
    }
  }
}

spec fn place_in(understands: [Variety], recording: Recording) -> Int {
  understands.find(recording.variety) else understands.size
}

fn is_closer(one: Recording, other: Recording, understands: [Variety]) -> Bool {
  if one.retellings != other.retellings { return one.retellings < other.retellings }
  preference(understands, one.variety) < preference(understands, other.variety)
}

fn preference(understands: [Variety], variety: Variety) -> Int {
  understands.find(variety) else panic("only recordings that the listener understands are compared")
}
