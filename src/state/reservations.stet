// Who holds which reservations. One is held until it ends, and its row can stay for longer, as
// endings.stet explains.
part of state

// The reservation of this work, unless there's none or it has ended.
pub fn State.held(self, work: Work, now: Moment) -> Reservation? {
  claim result == if @is_held(work, now) { @reservations.row(work) } else { none }
  claim if result is some(saved) {
    now < saved.until and @could_do(saved.holder, work, saved.source)
  }

  saved = try @reservations.get(work)
  listed = @profile_of(saved.holder)
  is_held = try @tips.read(work.0, tip => saved.is_held(work.1, tip, listed, now))
  if is_held { saved } else { none }
}

// What a member holds, by the older tip and then the variety.
pub fn State.held_by(self, member: Str, now: Moment) -> List<(Work, Reservation)> {
  claim every work: Work, saved: Reservation {
    result.has((work, saved))
      == (@reservations.row(work) == saved and saved.holder == member and @is_held(work, now))
  }

  @reservations
    .all_with_key(it => it.holder, member)
    .to_list()
    .filter(((work, _)) => @held(work, now) is not none)
}

// The varieties in which someone holds a tip.
pub fn State.held_in(self, id: Str, now: Moment) -> List<Variety> {
  claim every variety: Variety { result.has(variety) == @is_held((id, variety), now) }

  if @reservations.size() == 0 { return [] }  // Suggestions ask this of every tip.
  saved = @reservations.all().under(id).keys()
  prove every work: Work {
    saved.has(work) == (work.0 == id and @reservations.row(work) is not none)
  }

  still_held = saved.filter(work => @held(work, now) is not none)
  prove every work: Work {
    still_held.has(work) == (work.0 == id and @is_held(work, now))
  }

  still_held.map(work => work.1)
}

// The work of every row that's saved in a member's name. This reads no tip.
pub fn State.held_or_ended_by(self, member: Str) -> List<Work> {
  claim every work: Work {
    result.has(work) == (@reservations.row(work)?.holder == member)
  }

  @reservations.all_with_key(it => it.holder, member).keys()
}

pub spec fn State.is_held(self, work: Work, now: Moment) -> Bool {
  @reservations.row(work) is some(saved)
    and @tips.row(work.0) is some(tip)
    and @profiles.row(saved.holder) is some(listed)
    and saved.is_held(work.1, tip, listed, now)
}

// The member volunteers in two different varieties, and the source is current and has its audio.
spec fn State.could_do(self, member: Str, work: Work, source: Int) -> Bool {
  @profiles.row(member)?.is_volunteer == true
    and @recording_at(work.0, source) is some(recording)
    and not recording.is_outdated
    and recording.note is not none
    and @listed_by(member).has(recording.variety)
    and @listed_by(member).has(work.1)
    and recording.variety != work.1
}
