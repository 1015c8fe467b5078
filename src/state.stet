// The stored data, and the rules that every change to it follows.
import server/saved_state { Tx }
import server/store
import ./profile { Profile }

pub type State {
  pub profiles: store.Table<Text, Profile> = store.Table(),  // by member
}

pub State is store.Tables

pub const database = saved_state.Database<State>.new()

// A member who hasn't listed any languages understands none.
pub fn State.profile_of(self, member: Str) -> Profile { @profiles.get(member) else Profile {} }

// Deletes a removed member's data. The library calls it as that member.
pub fn State.remove_member(edit self, edit tx: Tx, _member: Str) {
  State { profiles: _ } = self  // A new table won't compile until it's listed here.
  @profiles.remove(tx.user_id)
}

pub State is saved_state.Stored {
  keeps_members = true

  fn rules(before: State, after: State, edit tx: Tx) {
    State { profiles } = after  // A new table won't compile until it's listed here.

    own_profile = profiles.all_changes(before.profiles, (member, _, _) => member == tx.user_id)
    kept_own_profile = tx.keeps_rule("a member changes only their own profile", own_profile)
    proved require kept_own_profile
  }
}
