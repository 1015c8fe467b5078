// The changes that remove reservations.
part of state

// Removes the member's reservations that have ended.
pub fn State.forget_ended(edit self, member: Str, now: Moment) {
  spec before = old self
  claim identical(self, State { ..before, reservations: @reservations })
  claim every work: Work {
    saved = before.reservations.row(work)
    @reservations.row(work)
      == if saved?.holder == member and not before.is_held(work, now) { none } else { saved }
  }

  ended = @reserved_by(member).filter(work => @held(work, now) is none)
  @remove_reservations(ended)
}

pub fn State.save_profile(edit self, member: Str, take listed: Profile, now: Moment) {
  @forget_ended(member, now)  // The new list mustn't bring back what the old one ended.
  @profiles.put(member, listed)
}

pub fn State.save_relabelled(edit self, id: Str, take edited: Tip, now: Moment) {
  spec before = old self

  // A reservation is removed if a label ends it, and otherwise only if it had ended already.
  claim identical(@profiles, before.profiles)
  claim @tips.row(id) == edited and @tips.differs_only_at(before.tips, id)
  claim every work: Work {
    if before.is_held(work, now) {
      @reservations.row(work)
        == if work.0 == id and before.label_ends(work, edited) {
          none
        } else {
          before.reservations.row(work)
        }
    }
  }

  // Nobody goes on holding work from a source whose variety has just changed.
  claim every variety: Variety {
    if @is_held((id, variety), now) and @reservations.row((id, variety)) is some(saved) {
      before.recording_at(id, saved.source) is not some(source)
        or source.variety == edited.recordings.get(saved.source)?.variety
    }
  }

  // Nobody goes on holding a variety that a recording has just been given.
  claim every number, later in edited.recordings {
    if before.recording_at(id, number) is some(earlier) and earlier.variety != later.variety {
      not @is_held((id, later.variety), now)
    }
  }

  // The new variety mustn't bring back what the old one ended, so those go too.
  if not keeps_varieties(@tips.get(id), edited) { @remove_reservations(@ended_in(id, edited, now)) }
  @tips.put(id, edited)
}

// The saved reservations of a tip that have ended, or that the labels in `edited` would end.
fn State.ended_in(self, id: Str, edited: Tip, now: Moment) -> List<Work> {
  claim every work: Work {
    result.has(work)
      == (work.0 == id
        and @reservations.row(work) is not none
        and (@label_ends(work, edited) or not @is_held(work, now)))
  }

  @reservations.all()
    .under(id)
    .keys()
    .filter(work => @label_ends(work, edited) or @held(work, now) is none)
}

fn State.label_ends(self, work: Work, edited: Tip) -> Bool {
  saved = @reservations.get(work) else return false
  @tips.read(work.0, tip => saved.is_ended_by_label(work.1, tip, edited)) == true
}

// Removes all of a member's reservations, whether or not they've ended. It reads no tip.
pub fn State.forget_all(edit self, member: Str) {
  claim identical(self, State { ..old self, reservations: @reservations })
  claim every work: Work { @reservations.row(work)?.holder != member }

  @remove_reservations(@reserved_by(member))
}

fn State.remove_reservations(edit self, removed: [Work]) {
  spec before = old self
  claim identical(self, State { ..before, reservations: @reservations })
  claim every work: Work {
    @reservations.row(work) == if removed.has(work) { none } else { before.reservations.row(work) }
  }

  for each in removed { @reservations.remove(each) }
}

// Unless it changes a variety, no change to a tip that the rules allow brings back a reservation
// that has ended. Nor does the passing of time.
pub proof fn ended_stays_ended(
  saved: Reservation,
  variety: Variety,
  listed: Profile,
  was: Tip,
  now: Tip,
  changed_by: Str,
  earlier: Moment,
  later: Moment,
) {
  require saved.source < was.recordings.size, earlier <= later
  require keeps_chains(was, now), changes_only_own_voice(was, now, changed_by)
  require keeps_varieties(was, now)
  claim if saved.is_held(variety, now, listed, later) {
    saved.is_held(variety, was, listed, earlier)
  }

  counts_only_grow(was.recordings, now.recordings, saved.holder)
}

proof fn counts_only_grow(was: [Recording], now: [Recording], member: Str) {
  require was.size <= now.size, every number, earlier in was { keeps_place(earlier, now[number]) }
  claim was.count(each => each.source is not none) <= now.count(each => each.source is not none)
  claim was.count(each => each.source is not none and each.by == member)
    <= now.count(each => each.source is not none and each.by == member)

  if was.size > 0 { counts_only_grow(was[1..], now[1..], member) }
}
