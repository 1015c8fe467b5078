// Which of a tip's recordings a member is served.
import ./profile { Variety }
import ./tip { Recording, Tip }

// Returns the number of the recording with the fewest retellings among those that the listener
// understands. A tie goes to the variety that they listed first, and then to the earlier recording.
pub fn closest(tip: Tip, understands: [Variety]) -> Size? {
  claim (result is none)
    == every recording in tip.recordings { not can_follow(understands, recording) }
  claim if result is some(number) {
    can_follow(understands, tip.recordings[number]) and every other in tip.recordings {
      if can_follow(understands, other) { tip.recordings[number].retellings <= other.retellings }
    }
  }

  var best: Size? = none
  for number, recording in tip.recordings {
    if not recording.is_playable() or not understands.has(recording.variety) { continue }
    if best is some(leader) and not is_closer(recording, tip.recordings[leader], understands) {
      continue
    }

    best = number
  }

  best
}

pub spec fn can_follow(understands: [Variety], recording: Recording) -> Bool {
  understands.has(recording.variety) and not recording.is_outdated and recording.note is not none
}

fn is_closer(one: Recording, other: Recording, understands: [Variety]) -> Bool {
  if one.retellings != other.retellings { return one.retellings < other.retellings }
  preference(understands, one.variety) < preference(understands, other.variety)
}

fn preference(understands: [Variety], variety: Variety) -> Int {
  understands.find(variety) else panic("only recordings that the listener understands are compared")
}
