// A volunteer's promise to retell a tip in one variety, and what ends it.
import ./profile { Profile, Variety }
import ./tip { Tip }

pub data Reservation {
  holder: Text,
  source: Size,
  next_number: Size,  // The number that the tip's next recording was to get, when this was made.
  until: Moment,
}

// Whether the reservation has yet to end. `listed` is its holder's profile.
//
// This is worked out each time, so that most changes to a tip needn't look at its reservations. A
// tip only grows, and never restores a recording, so only a new variety could undo an ending there.
// `State.save_relabelled` sees to that, and removes those that the new variety ends.
pub fn Reservation.is_held(self, variety: Variety, tip: Tip, listed: Profile, now: Moment) -> Bool {
  now < @until
    and tip.refusal_to_retell(@source, @holder) is none
    and listed.is_volunteer
    and listed.understands.has(variety)
    and listed.understands.has(tip.recordings[@source].variety)
    and tip.recordings[@source].variety != variety
    and every number in @next_number..tip.recordings.size {
      tip.recordings[number].variety != variety
    }
}

// Whether changing its tip from `was` to `now` gives its source another variety, or gives any
// recording the reserved one. That mustn't depend on its holder's languages.
pub fn Reservation.is_ended_by_label(self, variety: Variety, was: Tip, now: Tip) -> Bool {
  now.recordings.get(@source)?.variety != was.recordings.get(@source)?.variety
    or any number, earlier in was.recordings {
      now.recordings.get(number) is some(later)
        and later.variety == variety
        and earlier.variety != variety
    }
}
