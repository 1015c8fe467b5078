// Which of a tip's recordings a member is served.
import ./profile { Variety }
import ./tip { Label, Recording, Tip, Upload }

// Returns the number of the recording with the fewest retellings among those that the listener
// understands. A tie goes to the variety that they listed first, and then by the tip's line.
pub fn closest(tip: Tip, understands: [Variety]) -> Size? {
  claim (result is none)
    == every recording in tip.recordings { not can_follow(understands, recording) }
  claim if result is some(number) { is_closest(tip, understands, number) }

  var best: Size? = none
  for number, recording in tip.recordings {
    if not recording.is_playable() or not understands.has(recording.variety) { continue }
    if best is some(leader) and rank(tip, leader, understands) <= rank(tip, number, understands) {
      continue
    }

    best = number
  }

  best
}

pub spec fn can_follow(understands: [Variety], recording: Recording) -> Bool {
  understands.has(recording.variety) and not recording.is_outdated and recording.note is not none
}

pub spec fn is_closest(tip: Tip, understands: [Variety], number: Int) -> Bool {
  chosen = tip.recordings.get(number) else return false
  can_follow(understands, chosen) and every at, other in tip.recordings {
    if can_follow(understands, other) {
      (
        chosen.retellings,
        position_in_list(understands, chosen),
        chosen.place_in_line(number),
        number,
      ) <= (other.retellings, position_in_list(understands, other), other.place_in_line(at), at)
    }
  }
}

spec fn position_in_list(understands: [Variety], recording: Recording) -> Int {
  understands.find(recording.variety) else understands.size
}

// The lowest is served.
fn rank(tip: Tip, number: Int, understands: [Variety]) -> (Int, Int, Int) {
  recording = tip.recordings[number]
  (
    recording.retellings,
    preference(understands, recording.variety),
    recording.place_in_line(number),
  )
}

fn preference(understands: [Variety], variety: Variety) -> Int {
  understands.find(variety) else panic("only recordings that the listener understands are compared")
}

// Nothing calls these two. They prove that the recording that a listener is served keeps them when
// another is relabelled or corrected, unless it's outdated or loses to something that's not a tie.
pub fn relabelling_takes_no_listener(
  edit tip: Tip,
  understands: [Variety],
  number: Int,
  member: Str,
  label: Label,
) {
  claim if closest(old tip, understands) is some(served) and served != number {
    loses_no_tie(tip, understands, served)
  }

  tip.relabel(number, member, label)
}

pub fn correcting_takes_no_listener(
  edit tip: Tip,
  understands: [Variety],
  number: Int,
  upload: Upload,
) {
  claim if closest(old tip, understands) is some(served)
      and not tip.recordings[served].is_outdated {
    loses_no_tie(tip, understands, served)
  }

  _ = tip.correct(number, upload)
}

// No other recording of its variety, that's equally close, is served in place of `mine`.
spec fn loses_no_tie(tip: Tip, understands: [Variety], mine: Int) -> Bool {
  every number, other in tip.recordings {
    if is_closest(tip, understands, number)
        and other.variety == tip.recordings[mine].variety
        and other.retellings == tip.recordings[mine].retellings {
      number == mine
    }
  }
}
