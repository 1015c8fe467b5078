// A volunteer's promise to retell a tip in one variety. state/endings.stet says how one ends.
import ./profile { Profile, Variety }
import ./tip { Tip }

pub data Reservation {
  holder: Text,
  source: Size,
  next_number: Size,  // The number that the tip's next recording was to get, when this was made.
  until: Moment,
}

// Whether the reservation has yet to end in any of the ways that are worked out. `listed` is its
// holder's profile.
//
// A new variety for its source now removes a reservation, but earlier builds kept the row. So for
// the rows that they saved, this also checks that the source isn't in the reserved variety, and
// goes by its present variety to see whether the holder lists it.
pub fn Reservation.is_held(self, variety: Variety, tip: Tip, listed: Profile, now: Moment) -> Bool {
  now < @until
    and tip.refusal_to_retell(@source, @holder) is none
    and listed.is_volunteer
    and listed.understands.has(variety)
    and listed.understands.has(tip.recordings[@source].variety)
    and tip.recordings[@source].variety != variety
    and every number in @next_number..tip.recordings.size {
      tip.recordings[number].variety != variety
    }
}

// Whether changing its tip from `was` to `now` gives its source another variety, or gives any
// recording the reserved one. That mustn't depend on its holder's languages.
pub fn Reservation.label_would_end(self, variety: Variety, was: Tip, now: Tip) -> Bool {
  now.recordings.get(@source)?.variety != was.recordings.get(@source)?.variety
    or any number, earlier in was.recordings {
      now.recordings.get(number) is some(later)
        and later.variety == variety
        and earlier.variety != variety
    }
}
