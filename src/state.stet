// The stored data, and the rules that every change to it follows.
import error
import server/saved_state { Tx }
import server/store
import ./profile { Profile }
import ./tip { Recording, Tip }

// `voices` finds the tips that hold a member's audio.
pub data TipIndexes { voices: store.Index<Text> }

pub TipIndexes is store.Indexes<Text, Tip> {
  fn add_keys(edit self, _id: Text, tip: Tip) {
    for recording in tip.recordings {
      if recording.note is not none { @voices.add(recording.by) }
    }
  }
}

pub type State {
  pub profiles: store.Table<Text, Profile> = store.Table(),                      // by member
  pub tips: store.Table<Text, Tip, store.InMemory, TipIndexes> = store.Table(),  // by id
}

pub State is store.Tables

pub const database = saved_state.Database<State>.new()

// A member who hasn't listed any languages understands none.
pub fn State.profile_of(self, member: Str) -> Profile { @profiles.get(member) else Profile {} }

pub fn State.tip(self, id: Str) -> Tip { error.found(@tips.get(id)) }

pub fn State.recording(self, id: Str, number: Int) -> Recording {
  error.found(@tip(id).recordings.get(number))
}

// Saves a tip after a withdrawal, or removes it if none of its audio is left.
pub fn State.keep_unless_silent(edit self, id: Str, take edited: Tip) {
  if edited.has_audio() { @tips.put(id, edited) } else { @tips.remove(id) }
}

// A tip's row can be large, and other writers wait for each change.
const tips_per_removal = 20

// Deletes some of a removed member's data, and returns whether there's more. The library calls it
// as that member.
pub fn State.remove_member(edit self, edit tx: Tx, _member: Str) -> Bool {
  State { profiles: _, tips: _ } = self  // A new table won't compile until it's listed here.
  @profiles.remove(tx.user_id)

  for id in @tips.all_with_key(it => it.voices, tx.user_id).limit(tips_per_removal).keys() {
    var edited = @tip(id)
    edited.withdraw_all_by(tx.user_id)
    @keep_unless_silent(id, edited)
  }

  @tips.count_by(it => it.voices, tx.user_id) > 0
}

pub State is saved_state.Stored {
  keeps_members = true
  keeps_files = true

  fn rules(before: State, after: State, edit tx: Tx) {
    State { profiles, tips: _ } = after  // A new table won't compile until it's listed here.

    own_profile = profiles.all_changes(before.profiles, (member, _, _) => member == tx.user_id)
    kept_own_profile = tx.keeps_rule("a member changes only their own profile", own_profile)
    proved require kept_own_profile
  }
}
