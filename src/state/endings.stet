// How a reservation ends. Some endings are worked out, and the others remove its row.
//
// `Reservation.is_held` works these out each time that it's asked, so the row outlasts them. That
// spares uploads, retractions and withdrawals from going through a tip's reservations.
// - Its time is up.
// - Its holder stops volunteering, or no longer lists both varieties.
// - Its source is outdated or withdrawn, or the tip has no room for its holder's retelling.
// - A recording in its variety is added to the tip.
//
// These remove the row, since nothing else that's saved would show that they had happened.
// - Its holder gives it up, in `give_up`.
// - A label gives its source another variety, or any recording its own, in `save_relabelled`.
//
// Leaving removes it too, in `forget_all`, since a reservation names two of its holder's languages.
//
// An ending that's worked out has to stay true. A tip only grows and never restores a recording, so
// just three things could undo one, and the row is removed ahead of each.
// - Its holder lists the varieties again, so `save_profile` first calls `forget_ended`.
// - A recording's variety is changed back, so `save_relabelled` removes the tip's ended ones too.
// - The clock is set back, so a job calls `forget_lapsed` as soon as its time is up.
part of state

// Does nothing unless the reservation is the member's.
pub fn State.give_up(edit self, member: Str, work: Work) {
  if @reservations.get(work)?.holder == member { @reservations.remove(work) }
}

pub fn State.forget_lapsed(edit self, work: Work, now: Moment) {
  if @reservations.get(work) is some(due) and due.until <= now { @reservations.remove(work) }
}

// Removes the member's reservations that have ended.
pub fn State.forget_ended(edit self, member: Str, now: Moment) {
  spec before = old self
  claim identical(self, State { ..before, reservations: @reservations })
  claim every work: Work {
    saved = before.reservations.row(work)
    @reservations.row(work)
      == if saved?.holder == member and not before.is_held(work, now) { none } else { saved }
  }

  ended = @held_or_ended_by(member).filter(work => @held(work, now) is none)
  @remove_reservations(ended)
}

pub fn State.save_profile(edit self, member: Str, take listed: Profile, now: Moment) {
  @forget_ended(member, now)
  @profiles.put(member, listed)
}

pub fn State.save_relabelled(edit self, id: Str, take edited: Tip, now: Moment) {
  spec before = old self

  // A reservation is removed if a label ends it, and otherwise only if it had ended already.
  claim identical(@profiles, before.profiles)
  claim @tips.row(id) == edited and @tips.differs_only_at(before.tips, id)
  claim every work: Work {
    if before.is_held(work, now) {
      @reservations.row(work)
        == if work.0 == id and before.label_would_end(work, edited) {
          none
        } else {
          before.reservations.row(work)
        }
    }
  }

  // Nobody goes on holding work from a source whose variety has just changed.
  claim every variety: Variety {
    if @is_held((id, variety), now) and @reservations.row((id, variety)) is some(saved) {
      before.recording_at(id, saved.source) is not some(source)
        or source.variety == edited.recordings.get(saved.source)?.variety
    }
  }

  // Nobody goes on holding a variety that a recording has just been given.
  claim every number, later in edited.recordings {
    if before.recording_at(id, number) is some(earlier) and earlier.variety != later.variety {
      not @is_held((id, later.variety), now)
    }
  }

  if not keeps_varieties(@tips.get(id), edited) {
    @remove_reservations(@to_remove_for_label(id, edited, now))
  }

  @tips.put(id, edited)
}

// The rows that go when a tip's varieties become those in `edited`. They're the reservations that
// this would end, and those that have ended already.
fn State.to_remove_for_label(self, id: Str, edited: Tip, now: Moment) -> List<Work> {
  claim every work: Work {
    result.has(work)
      == (work.0 == id
        and @reservations.row(work) is not none
        and (@label_would_end(work, edited) or not @is_held(work, now)))
  }

  @reservations.all()
    .under(id)
    .keys()
    .filter(work => @label_would_end(work, edited) or @held(work, now) is none)
}

fn State.label_would_end(self, work: Work, edited: Tip) -> Bool {
  saved = @reservations.get(work) else return false
  @tips.read(work.0, tip => saved.label_would_end(work.1, tip, edited)) == true
}

// Removes all of a member's reservations, whether or not they've ended. It reads no tip.
pub fn State.forget_all(edit self, member: Str) {
  claim identical(self, State { ..old self, reservations: @reservations })
  claim every work: Work { @reservations.row(work)?.holder != member }

  @remove_reservations(@held_or_ended_by(member))
}

fn State.remove_reservations(edit self, removed: [Work]) {
  spec before = old self
  claim identical(self, State { ..before, reservations: @reservations })
  claim every work: Work {
    @reservations.row(work) == if removed.has(work) { none } else { before.reservations.row(work) }
  }

  for each in removed { @reservations.remove(each) }
}

// Unless it changes a variety, no change to a tip that the rules allow brings back a reservation
// that has ended. Nor does the passing of time.
pub proof fn ended_stays_ended(
  saved: Reservation,
  variety: Variety,
  listed: Profile,
  was: Tip,
  now: Tip,
  changed_by: Str,
  earlier: Moment,
  later: Moment,
) {
  require saved.source < was.recordings.size, earlier <= later
  require keeps_chains(was, now), changes_only_own_voice(was, now, changed_by)
  require keeps_varieties(was, now)
  claim if saved.is_held(variety, now, listed, later) {
    saved.is_held(variety, was, listed, earlier)
  }

  counts_only_grow(was.recordings, now.recordings, saved.holder)
}

proof fn counts_only_grow(was: [Recording], now: [Recording], member: Str) {
  require was.size <= now.size,
    every number, earlier in was { stays_in_chain(earlier, now[number]) }
  claim was.count(each => each.source is not none) <= now.count(each => each.source is not none)
  claim was.count(each => each.source is not none and each.by == member)
    <= now.count(each => each.source is not none and each.by == member)

  if was.size > 0 { counts_only_grow(was[1..], now[1..], member) }
}
