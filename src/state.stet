// The stored data, and the rules that every change to it follows.
import error
import server/saved_state { Tx }
import server/store
import ./profile { Profile }
import ./tip { Recording, Tip }

pub type State {
  pub profiles: store.Table<Text, Profile> = store.Table(),  // by member
  pub tips: store.Table<Text, Tip> = store.Table(),          // by id, which puts the oldest first
}

pub State is store.Tables

pub const database = saved_state.Database<State>.new()

// A member who hasn't listed any languages understands none.
pub fn State.profile_of(self, member: Str) -> Profile { @profiles.get(member) else Profile {} }

pub fn State.tip(self, id: Str) -> Tip { error.found(@tips.get(id)) }

pub fn State.recording(self, id: Str, number: Int) -> Recording {
  error.found(@tip(id).recordings.get(number))
}

// Deletes a removed member's data. The library calls it as that member.
pub fn State.remove_member(edit self, edit tx: Tx, _member: Str) {
  State { profiles: _, tips: _ } = self  // A new table won't compile until it's listed here.
  @profiles.remove(tx.user_id)
}

pub State is saved_state.Stored {
  keeps_members = true
  keeps_files = true

  fn rules(before: State, after: State, edit tx: Tx) {
    State { profiles, tips: _ } = after  // A new table won't compile until it's listed here.

    own_profile = profiles.all_changes(before.profiles, (member, _, _) => member == tx.user_id)
    kept_own_profile = tx.keeps_rule("a member changes only their own profile", own_profile)
    proved require kept_own_profile
  }
}
