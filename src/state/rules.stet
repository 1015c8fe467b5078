// The rules that every change to the stored data follows. Each is proved of every route and job,
// and is also checked at every save.
part of state

pub State is saved_state.Stored {
  keeps_members = true
  keeps_files = true
  keeps_jobs = true

  fn rules(before: State, after: State, edit tx: Tx) {
    // A new table won't compile until it's listed here.
    State { profiles, tips, reservations } = after

    own_profile = profiles.all_changes(before.profiles, (member, _, _) => member == tx.user_id)
    kept_own_profile = tx.keeps_rule("a member changes only their own profile", own_profile)
    proved require kept_own_profile

    chains_stay = tips.all_changes(before.tips, (_, was, now) => keeps_chains(was, now))
    kept_chains_stay =
      tx.keeps_rule("a recording stays in its chain, and stays outdated", chains_stay)
    proved require kept_chains_stay

    line_stays = tips.all_changes(before.tips, (_, was, now) => keeps_line(was, now))
    kept_line_stays = tx.keeps_rule("no recording jumps the line", line_stays)
    proved require kept_line_stays

    own_voice =
      tips.all_changes(before.tips, (_, was, now) => changes_only_own_voice(was, now, tx.user_id))
    kept_own_voice =
      tx.keeps_rule("a member adds, relabels and withdraws only their own voice", own_voice)
    proved require kept_own_voice

    own_corrections =
      tips.all_changes(before.tips, (_, was, now) => outdates_only_own_branch(was, now, tx.user_id))
    kept_own_corrections = tx.keeps_rule(
      "a member outdates only what descends from their own recording",
      own_corrections,
    )
    proved require kept_own_corrections

    // The holder is asked about first, so that dropping your own needs no room to read its tip.
    own_reservations = reservations.all_changes(
      before.reservations,
      (work, was, now) => (now is none or now?.holder == tx.user_id)
        and (was?.holder == tx.user_id
          or tips.read(work.0, edited => before.label_would_end(work, edited)) == true
          or before.held(work, tx.now) is none),
    )
    kept_own_reservations = tx.keeps_rule(
      "a member reserves only for themselves, and leaves what others hold unless a label ends it",
      own_reservations,
    )
    proved require kept_own_reservations

    none_restored = profiles.all_changes(
      before.profiles,
      (member, _, _) => after.held_or_ended_by(member)
        .all(work => before.held(work, tx.now) is not none),
    )
    kept_none_restored =
      tx.keeps_rule("a new list brings back no reservation that has ended", none_restored)
    proved require kept_none_restored

    stay_ended = tips.all_changes(
      before.tips,
      (id, was, now) => keeps_varieties(was, now)
        or (now is some(edited)
          and before.to_remove_for_label(id, edited, tx.now)
            .all(work => not reservations.has(work))),
    )
    kept_stay_ended = tx.keeps_rule(
      "a new variety ends the reservations that it bears on, and brings back none",
      stay_ended,
    )
    proved require kept_stay_ended
  }
}

fn keeps_chains(was: Tip?, now: Tip?) -> Bool {
  (some(before), some(after)) = (was, now) else return true
  before.recordings.size <= after.recordings.size and every number, earlier in before.recordings {
    stays_in_chain(earlier, after.recordings[number])
  }
}

fn stays_in_chain(was: Recording, now: Recording) -> Bool {
  now.by == was.by
    and now.made == was.made
    and now.source == was.source
    and (now.is_outdated or not was.is_outdated)
}

// A recording keeps its place in line while it keeps its variety. Otherwise it joins the back, as
// a new one does unless it's a correction that takes over a place.
fn keeps_line(was: Tip?, now: Tip?) -> Bool {
  (some(before), some(after)) = (was, now) else return true
  every number, later in after.recordings {
    place = later.place_in_line(number)
    match before.recordings.get(number) {
      some(earlier) => if earlier.variety == later.variety {
        place == earlier.place_in_line(number)
      } else {
        is_behind_all(place, before.recordings)
      }
      none => is_behind_all(place, before.recordings) or any at, replaced in before.recordings {
        replaced.place_in_line(at) == place
          and may_hand_over(replaced, later)
          and after.recordings.get(at)?.is_outdated == true
      }
    }
  }
}

fn may_hand_over(replaced: Recording, correction: Recording) -> Bool {
  replaced.note is not none
    and replaced.by == correction.by
    and replaced.variety == correction.variety
    and replaced.source == correction.source
}

fn changes_only_own_voice(was: Tip?, now: Tip?, member: Str) -> Bool {
  match (was, now) {
    (none, none) => true
    (none, some(after)) => after.recordings.all(each => each.by == member)
    (some(before), none) => before.recordings.all(each => each.by == member or each.note is none)
    (some(before), some(after)) => every number, later in after.recordings {
      match before.recordings.get(number) {
        none => later.by == member
        some(earlier) => says_the_same(earlier, later)
          or (earlier.by == member and maker_may_change(earlier, later))
      }
    }
  }
}

fn says_the_same(was: Recording, now: Recording) -> Bool {
  now.variety == was.variety and now.note == was.note
}

// Its maker may withdraw a recording, or relabel one that stays current. Its audio is never
// swapped.
fn maker_may_change(was: Recording, now: Recording) -> Bool {
  note = now.note else return now.variety == was.variety
  not now.is_outdated and was.note?.file == note.file and was.note?.media_type == note.media_type
}

fn outdates_only_own_branch(was: Tip?, now: Tip?, member: Str) -> Bool {
  (some(before), some(after)) = (was, now) else return true
  every number, earlier in before.recordings {
    earlier.is_outdated
      or after.recordings.get(number)?.is_outdated != true
      or earlier.by == member
      or (earlier.source is some(source) and after.recordings.get(source)?.is_outdated == true)
  }
}

fn keeps_varieties(was: Tip?, now: Tip?) -> Bool {
  (some(before), some(after)) = (was, now) else return true
  every number, earlier in before.recordings {
    after.recordings.get(number)?.variety == earlier.variety
  }
}
