// The stored data, and the rules that every change to it follows.
import error
import server/saved_state { Tx }
import server/store
import ./profile { Profile, Variety }
import ./reservation { Reservation }
import ./tip { Recording, Tip }

// `voices` finds the tips that hold a member's audio.
pub data TipIndexes { voices: store.Index<Text> }

pub TipIndexes is store.Indexes<Text, Tip> {
  fn add_keys(edit self, _id: Text, tip: Tip) {
    for recording in tip.recordings {
      if recording.note is not none { @voices.add(recording.by) }
    }
  }
}

// A tip's id, and the variety to retell it in.
pub type Work = (Text, Variety)

pub data ReservationIndexes { holder: store.Index<Text>, lapses: store.Due }

pub ReservationIndexes is store.Indexes<Work, Reservation> {
  fn add_keys(edit self, _work: Work, saved: Reservation) {
    @holder.add(saved.holder)
    @lapses.add(saved.until)
  }
}

pub type State {
  pub profiles: store.Table<Text, Profile> = store.Table(),                      // by member
  pub tips: store.Table<Text, Tip, store.InMemory, TipIndexes> = store.Table(),  // by id

  // A row here may have ended, so read it with `held`.
  pub reservations: store.Table<Work, Reservation, store.InMemory, ReservationIndexes> =
    store.Table(),
}

pub State is store.Tables

pub const database = saved_state.Database<State>.new()

// A member who hasn't listed any languages understands none.
pub fn State.profile_of(self, member: Str) -> Profile { @profiles.get(member) else Profile {} }

pub fn State.tip(self, id: Str) -> Tip { error.found(@tips.get(id)) }

pub fn State.recording(self, id: Str, number: Int) -> Recording {
  error.found(@tip(id).recordings.get(number))
}

// The reservation of this work, unless there's none or it has ended.
pub fn State.held(self, work: Work, now: Moment) -> Reservation? {
  saved = try @reservations.get(work)
  listed = @profile_of(saved.holder)
  is_held = try @tips.read(work.0, tip => saved.is_held(work.1, tip, listed, now))
  if is_held { saved } else { none }
}

// The work that's saved in a member's name, whether or not they still hold it.
pub fn State.reserved_by(self, member: Str) -> List<Work> {
  @reservations.all_with_key(it => it.holder, member).keys()
}

// What a member holds, by the older tip and then the variety.
pub fn State.held_by(self, member: Str, now: Moment) -> List<(Work, Reservation)> {
  @reservations
    .all_with_key(it => it.holder, member)
    .to_list()
    .filter(((work, _)) => @held(work, now) is not none)
}

// The varieties in which someone holds a tip.
pub fn State.reserved_in(self, id: Str, now: Moment) -> List<Variety> {
  if @reservations.size() == 0 { return [] }  // Suggestions ask this of every tip.
  @reservations.all()
    .under(id)
    .keys()
    .filter(work => @held(work, now) is not none)
    .map(work => work.1)
}

// Removes the member's reservations that have ended.
pub fn State.forget_ended(edit self, member: Str, now: Moment) {
  for work in @reserved_by(member) {
    if @held(work, now) is none { @reservations.remove(work) }
  }
}

pub fn State.save_profile(edit self, member: Str, take listed: Profile, now: Moment) {
  @forget_ended(member, now)  // The new list mustn't bring back what the old one ended.
  @profiles.put(member, listed)
}

// Claims read the tables through these, so that they share no slip with the code above.
pub spec fn State.listed_by(self, member: Str) -> [Variety] {
  if @profiles.row(member) is some(saved) { saved.understands } else { [] }
}

pub spec fn State.recording_at(self, id: Str, number: Int) -> Recording? {
  (try @tips.row(id)).recordings.get(number)
}

// Saves a tip after a withdrawal, or removes it if none of its audio is left.
pub fn State.keep_unless_silent(edit self, id: Str, take edited: Tip) {
  if edited.has_audio() { @tips.put(id, edited) } else { @tips.remove(id) }
}

// A tip's row can be large, and other writers wait for each change.
const tips_per_removal = 20

// Deletes some of a removed member's data, and returns whether there's more. The library calls it
// as that member.
pub fn State.remove_member(edit self, edit tx: Tx, _member: Str) -> Bool {
  // A new table won't compile until it's listed here.
  State { profiles: _, tips: _, reservations: _ } = self
  @profiles.remove(tx.user_id)
  for work in @reserved_by(tx.user_id) { @reservations.remove(work) }

  batch = @tips.all_with_key(it => it.voices, tx.user_id).limit(tips_per_removal).to_list()
  for (id, saved) in batch {
    var edited = saved
    edited.withdraw_all_by(tx.user_id)
    @keep_unless_silent(id, edited)
  }

  @tips.count_by(it => it.voices, tx.user_id) > 0
}

pub State is saved_state.Stored {
  keeps_members = true
  keeps_files = true

  fn rules(before: State, after: State, edit tx: Tx) {
    // A new table won't compile until it's listed here.
    State { profiles, tips, reservations } = after

    own_profile = profiles.all_changes(before.profiles, (member, _, _) => member == tx.user_id)
    kept_own_profile = tx.keeps_rule("a member changes only their own profile", own_profile)
    proved require kept_own_profile

    chains_stay = tips.all_changes(before.tips, (_, was, now) => keeps_chains(was, now))
    kept_chains_stay = tx.keeps_rule("a recording keeps its place, and stays outdated", chains_stay)
    proved require kept_chains_stay

    own_voice =
      tips.all_changes(before.tips, (_, was, now) => changes_only_own_voice(was, now, tx.user_id))
    kept_own_voice = tx.keeps_rule("a member adds and withdraws only their own voice", own_voice)
    proved require kept_own_voice

    own_corrections =
      tips.all_changes(before.tips, (_, was, now) => outdates_only_own_branch(was, now, tx.user_id))
    kept_own_corrections = tx.keeps_rule(
      "a member outdates only what descends from their own recording",
      own_corrections,
    )
    proved require kept_own_corrections

    own_reservations = reservations.all_changes(
      before.reservations,
      (work, _, now) => (now is none or now?.holder == tx.user_id)
        and (before.held(work, tx.now) is not some(taken) or taken.holder == tx.user_id),
    )
    kept_own_reservations = tx.keeps_rule(
      "a member reserves only for themselves, and leaves what others hold",
      own_reservations,
    )
    proved require kept_own_reservations
  }
}

fn keeps_chains(was: Tip?, now: Tip?) -> Bool {
  (some(before), some(after)) = (was, now) else return true
  before.recordings.size <= after.recordings.size and every number, earlier in before.recordings {
    keeps_place(earlier, after.recordings[number])
  }
}

fn keeps_place(was: Recording, now: Recording) -> Bool {
  now.by == was.by
    and now.variety == was.variety
    and now.source == was.source
    and (now.is_outdated or not was.is_outdated)
}

fn changes_only_own_voice(was: Tip?, now: Tip?, member: Str) -> Bool {
  match (was, now) {
    (none, none) => true
    (none, some(after)) => after.recordings.all(each => each.by == member)
    (some(before), none) => before.recordings.all(each => each.by == member or each.note is none)
    (some(before), some(after)) => every number, later in after.recordings {
      match before.recordings.get(number) {
        none => later.by == member
        some(earlier) => later.note == earlier.note or (later.note is none and earlier.by == member)
      }
    }
  }
}

fn outdates_only_own_branch(was: Tip?, now: Tip?, member: Str) -> Bool {
  (some(before), some(after)) = (was, now) else return true
  every number, earlier in before.recordings {
    earlier.is_outdated
      or after.recordings.get(number)?.is_outdated != true
      or earlier.by == member
      or (earlier.source is some(source) and after.recordings.get(source)?.is_outdated == true)
  }
}
