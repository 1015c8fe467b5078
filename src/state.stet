// The stored data. In state/, rules.stet has the rules that every change to it follows,
// reservations.stet says who holds what, and endings.stet says how a reservation ends.
part state/endings, state/reservations, state/rules

import error
import server/saved_state { Tx }
import server/store
import ./profile { Profile, Variety }
import ./reservation { Reservation }
import ./tip { Recording, Tip, is_behind_all }

// `voices` finds the tips that hold a member's audio.
pub data TipIndexes { voices: store.Index<Text> }

pub TipIndexes is store.Indexes<Text, Tip> {
  fn add_keys(edit self, _id: Text, tip: Tip) {
    for recording in tip.recordings {
      if recording.note is not none { @voices.add(recording.by) }
    }
  }
}

// A tip's id, and the variety to retell it in.
pub type Work = (Text, Variety)

pub data ReservationIndexes { holder: store.Index<Text>, lapses: store.Due }

pub ReservationIndexes is store.Indexes<Work, Reservation> {
  fn add_keys(edit self, _work: Work, saved: Reservation) {
    @holder.add(saved.holder)
    @lapses.add(saved.until)
  }
}

pub type State {
  pub profiles: store.Table<Text, Profile> = store.Table(),                      // by member
  pub tips: store.Table<Text, Tip, store.InMemory, TipIndexes> = store.Table(),  // by id

  // A row here may have ended, so read it with `held`.
  pub reservations: store.Table<Work, Reservation, store.InMemory, ReservationIndexes> =
    store.Table(),
}

pub State is store.Tables

pub const database = saved_state.Database<State>.new()

// A member who hasn't listed any languages understands none.
pub fn State.profile_of(self, member: Str) -> Profile { @profiles.get(member) else Profile {} }

pub fn State.tip(self, id: Str) -> Tip { error.found(@tips.get(id)) }

pub fn State.recording(self, id: Str, number: Int) -> Recording {
  error.found(@tip(id).recordings.get(number))
}

// Claims read the tables through these two, so that they share no slip with the code above.
pub spec fn State.listed_by(self, member: Str) -> [Variety] {
  if @profiles.row(member) is some(saved) { saved.understands } else { [] }
}

pub spec fn State.recording_at(self, id: Str, number: Int) -> Recording? {
  (try @tips.row(id)).recordings.get(number)
}

// Saves a tip after a withdrawal, or removes it if none of its audio is left.
pub fn State.keep_unless_silent(edit self, id: Str, take edited: Tip) {
  if edited.has_audio() { @tips.put(id, edited) } else { @tips.remove(id) }
}
