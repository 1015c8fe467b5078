// The stored data. The rules that every change to it follows are in state/rules.stet.
part state/rules

import error
import server/saved_state { Tx }
import server/store
import ./profile { Profile, Variety }
import ./reservation { Reservation }
import ./tip { Recording, Tip, is_behind_all }

// `voices` finds the tips that hold a member's audio.
pub data TipIndexes { voices: store.Index<Text> }

pub TipIndexes is store.Indexes<Text, Tip> {
  fn add_keys(edit self, _id: Text, tip: Tip) {
    for recording in tip.recordings {
      if recording.note is not none { @voices.add(recording.by) }
    }
  }
}

// A tip's id, and the variety to retell it in.
pub type Work = (Text, Variety)

pub data ReservationIndexes { holder: store.Index<Text>, lapses: store.Due }

pub ReservationIndexes is store.Indexes<Work, Reservation> {
  fn add_keys(edit self, _work: Work, saved: Reservation) {
    @holder.add(saved.holder)
    @lapses.add(saved.until)
  }
}

pub type State {
  pub profiles: store.Table<Text, Profile> = store.Table(),                      // by member
  pub tips: store.Table<Text, Tip, store.InMemory, TipIndexes> = store.Table(),  // by id

  // A row here may have ended, so read it with `held`.
  pub reservations: store.Table<Work, Reservation, store.InMemory, ReservationIndexes> =
    store.Table(),
}

pub State is store.Tables

pub const database = saved_state.Database<State>.new()

// A member who hasn't listed any languages understands none.
pub fn State.profile_of(self, member: Str) -> Profile { @profiles.get(member) else Profile {} }

pub fn State.tip(self, id: Str) -> Tip { error.found(@tips.get(id)) }

pub fn State.recording(self, id: Str, number: Int) -> Recording {
  error.found(@tip(id).recordings.get(number))
}

// The reservation of this work, unless there's none or it has ended.
pub fn State.held(self, work: Work, now: Moment) -> Reservation? {
  claim result == if @is_held(work, now) { @reservations.row(work) } else { none }
  claim if result is some(saved) {
    now < saved.until and @could_do(saved.holder, work, saved.source)
  }

  saved = try @reservations.get(work)
  listed = @profile_of(saved.holder)
  is_held = try @tips.read(work.0, tip => saved.is_held(work.1, tip, listed, now))
  if is_held { saved } else { none }
}

// The work that's saved in a member's name, whether or not they still hold it.
pub fn State.reserved_by(self, member: Str) -> List<Work> {
  claim every work: Work {
    result.has(work) == (@reservations.row(work)?.holder == member)
  }

  @reservations.all_with_key(it => it.holder, member).keys()
}

// What a member holds, by the older tip and then the variety.
pub fn State.held_by(self, member: Str, now: Moment) -> List<(Work, Reservation)> {
  claim every work: Work, saved: Reservation {
    result.has((work, saved))
      == (@reservations.row(work) == saved and saved.holder == member and @is_held(work, now))
  }

  @reservations
    .all_with_key(it => it.holder, member)
    .to_list()
    .filter(((work, _)) => @held(work, now) is not none)
}

// The varieties in which someone holds a tip.
pub fn State.reserved_in(self, id: Str, now: Moment) -> List<Variety> {
  claim every variety: Variety { result.has(variety) == @is_held((id, variety), now) }

  if @reservations.size() == 0 { return [] }  // Suggestions ask this of every tip.
  saved = @reservations.all().under(id).keys()
  prove every work: Work {
    saved.has(work) == (work.0 == id and @reservations.row(work) is not none)
  }

  still_held = saved.filter(work => @held(work, now) is not none)
  prove every work: Work {
    still_held.has(work) == (work.0 == id and @is_held(work, now))
  }

  still_held.map(work => work.1)
}

// Removes the member's reservations that have ended.
pub fn State.forget_ended(edit self, member: Str, now: Moment) {
  spec before = old self
  claim identical(self, State { ..before, reservations: @reservations })
  claim every work: Work {
    saved = before.reservations.row(work)
    @reservations.row(work)
      == if saved?.holder == member and not before.is_held(work, now) { none } else { saved }
  }

  ended = @reserved_by(member).filter(work => @held(work, now) is none)
  @remove_reservations(ended)
}

// Removes all of a member's reservations, whether or not they've ended. It reads no tip.
pub fn State.forget_all(edit self, member: Str) {
  claim identical(self, State { ..old self, reservations: @reservations })
  claim every work: Work { @reservations.row(work)?.holder != member }

  @remove_reservations(@reserved_by(member))
}

fn State.remove_reservations(edit self, removed: [Work]) {
  spec before = old self
  claim identical(self, State { ..before, reservations: @reservations })
  claim every work: Work {
    @reservations.row(work) == if removed.has(work) { none } else { before.reservations.row(work) }
  }

  for each in removed { @reservations.remove(each) }
}

pub fn State.save_profile(edit self, member: Str, take listed: Profile, now: Moment) {
  @forget_ended(member, now)  // The new list mustn't bring back what the old one ended.
  @profiles.put(member, listed)
}

pub fn State.save_relabelled(edit self, id: Str, take edited: Tip, now: Moment) {
  spec before = old self

  // A reservation is removed if a label ends it, and otherwise only if it had ended already.
  claim identical(@profiles, before.profiles)
  claim @tips.row(id) == edited and @tips.differs_only_at(before.tips, id)
  claim every work: Work {
    if before.is_held(work, now) {
      @reservations.row(work)
        == if work.0 == id and before.label_ends(work, edited) {
          none
        } else {
          before.reservations.row(work)
        }
    }
  }

  // Nobody goes on holding work from a source whose variety has just changed.
  claim every variety: Variety {
    if @is_held((id, variety), now) and @reservations.row((id, variety)) is some(saved) {
      before.recording_at(id, saved.source) is not some(source)
        or source.variety == edited.recordings.get(saved.source)?.variety
    }
  }

  // Nobody goes on holding a variety that a recording has just been given.
  claim every number, later in edited.recordings {
    if before.recording_at(id, number) is some(earlier) and earlier.variety != later.variety {
      not @is_held((id, later.variety), now)
    }
  }

  // The new variety mustn't bring back what the old one ended, so those go too.
  if not keeps_varieties(@tips.get(id), edited) { @remove_reservations(@ended_in(id, edited, now)) }
  @tips.put(id, edited)
}

// The saved reservations of a tip that have ended, or that the labels in `edited` would end.
fn State.ended_in(self, id: Str, edited: Tip, now: Moment) -> List<Work> {
  claim every work: Work {
    result.has(work)
      == (work.0 == id
        and @reservations.row(work) is not none
        and (@label_ends(work, edited) or not @is_held(work, now)))
  }

  @reservations.all()
    .under(id)
    .keys()
    .filter(work => @label_ends(work, edited) or @held(work, now) is none)
}

fn State.label_ends(self, work: Work, edited: Tip) -> Bool {
  saved = @reservations.get(work) else return false
  @tips.read(work.0, tip => saved.is_ended_by_label(work.1, tip, edited)) == true
}

// Claims read the tables through these, so that they share no slip with the code above.
pub spec fn State.listed_by(self, member: Str) -> [Variety] {
  if @profiles.row(member) is some(saved) { saved.understands } else { [] }
}

pub spec fn State.recording_at(self, id: Str, number: Int) -> Recording? {
  (try @tips.row(id)).recordings.get(number)
}

pub spec fn State.is_held(self, work: Work, now: Moment) -> Bool {
  @reservations.row(work) is some(saved)
    and @tips.row(work.0) is some(tip)
    and @profiles.row(saved.holder) is some(listed)
    and saved.is_held(work.1, tip, listed, now)
}

// The member volunteers in two different varieties, and the source is current and has its audio.
spec fn State.could_do(self, member: Str, work: Work, source: Int) -> Bool {
  @profiles.row(member)?.is_volunteer == true
    and @recording_at(work.0, source) is some(recording)
    and not recording.is_outdated
    and recording.note is not none
    and @listed_by(member).has(recording.variety)
    and @listed_by(member).has(work.1)
    and recording.variety != work.1
}

// Saves a tip after a withdrawal, or removes it if none of its audio is left.
pub fn State.keep_unless_silent(edit self, id: Str, take edited: Tip) {
  if edited.has_audio() { @tips.put(id, edited) } else { @tips.remove(id) }
}

// Unless it changes a variety, no change to a tip that the rules allow brings back a reservation
// that has ended. Nor does the passing of time.
pub proof fn ended_stays_ended(
  saved: Reservation,
  variety: Variety,
  listed: Profile,
  was: Tip,
  now: Tip,
  changed_by: Str,
  earlier: Moment,
  later: Moment,
) {
  require saved.source < was.recordings.size, earlier <= later
  require keeps_chains(was, now), changes_only_own_voice(was, now, changed_by)
  require keeps_varieties(was, now)
  claim if saved.is_held(variety, now, listed, later) {
    saved.is_held(variety, was, listed, earlier)
  }

  counts_only_grow(was.recordings, now.recordings, saved.holder)
}

proof fn counts_only_grow(was: [Recording], now: [Recording], member: Str) {
  require was.size <= now.size, every number, earlier in was { keeps_place(earlier, now[number]) }
  claim was.count(each => each.source is not none) <= now.count(each => each.source is not none)
  claim was.count(each => each.source is not none and each.by == member)
    <= now.count(each => each.source is not none and each.by == member)

  if was.size > 0 { counts_only_grow(was[1..], now[1..], member) }
}
