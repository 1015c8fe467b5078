// A tip, and the chains of recordings that retell it.
import json { Json }
import server/attachments
import server/store
import ./profile { Variety }

pub type Title = Text where it.char_count() <= 120, "can't be over 120 characters"

// What a member uploads. The title is in the recording's own variety, and may be empty.
pub data VoiceNote { file: attachments.File, media_type: Text, title: Title }

pub data Upload { by: Text, variety: Variety, made: Moment, note: VoiceNote }

// A new label for a recording. What's none stays as it was.
pub data Label { variety: Variety? = none, title: Title? = none }
pub Label is Json

pub data Recording {
  by: Text,
  variety: Variety,
  made: Moment,
  note: VoiceNote?,  // None once it's withdrawn. The recording stays in its chain.
  source: Size?,  // The number of the recording that it was made from. An original has none.
  retellings: Size,  // How many steps it is from an original.
  is_outdated: Bool = false,  // It was corrected or retracted, or descends from one that was.
  // Read this with `place_in_line`. It's none if it was saved before there was a line.
  saved_place: Size? = none,
}

pub Recording is store.Row { saved_place as "in_line" }

// Where the recording `number` stands in its tip's line, which settles ties. The front is lowest.
pub fn Recording.place_in_line(self, number: Int) -> Int { @saved_place else number }

// A place that's behind all of these recordings.
fn back_of_line(recordings: [Recording]) -> Size {
  claim is_behind_all(result, recordings)

  var back = 0
  for number, recording in recordings { back = max(back, recording.place_in_line(number) + 1) }
  Size(back)
}

pub fn is_behind_all(place: Int, recordings: [Recording]) -> Bool {
  every number, recording in recordings { recording.place_in_line(number) < place }
}

pub fn Recording.is_playable(self) -> Bool { not @is_outdated and @note is not none }

// A recording's number is its position here.
pub type Tip { pub readonly recordings: List<Recording> }
  claim @recordings.size > 0
  // Every chain leads back to an original, and `retellings` is its length.
  claim every number, recording in @recordings {
    match recording.source {
      none => recording.retellings == 0
      some(source) => source < number and recording.retellings == @recordings[source].retellings + 1
    }
  }
  // A retelling of an outdated recording is outdated too.
  claim every recording in @recordings {
    if recording.source is some(source) and @recordings[source].is_outdated {
      recording.is_outdated
    }
  }
  // Only the latest original can be current.
  claim every number, recording in @recordings {
    if recording.source is none and not recording.is_outdated {
      is_latest_original(@recordings, number)
    }
  }

fn is_latest_original(recordings: [Recording], number: Int) -> Bool {
  0 <= number < recordings.size
    and every at in number..recordings.size { (recordings[at].source is none) == (at == number) }
}

pub Tip is store.Row, Equal

pub type Refusal = no_such_recording | not_yours | outdated | withdrawn | full

// A tip is saved as one row, so its size is limited. One member can't use up the room, and
// retellings can't take the room that the speaker has for corrections.
const max_originals = 100
const max_retellings = 1_000
const max_retellings_per_member = 100

pub fn Tip.new(upload: Upload) -> Tip {
  claim result.recordings.size == 1 and matches_upload(result.recordings[0], upload, none)

  Tip { recordings: [upload.as_recording(source: none, retellings: 0, place: 0)] }
}

spec fn matches_upload(recording: Recording, upload: Upload, source: Size?) -> Bool {
  recording.by == upload.by
    and recording.variety == upload.variety
    and recording.note == upload.note
    and recording.source == source
    and not recording.is_outdated
}

fn Upload.as_recording(self, source: Size?, retellings: Size, place: Size) -> Recording {
  Recording {
    by: @by,
    variety: @variety,
    made: @made,
    note: @note,
    source,
    retellings,
    saved_place: place,
  }
}

// The number of the speaker's latest recording of the tip. It's current unless they retracted it.
pub fn Tip.original(self) -> Size {
  claim is_latest_original(@recordings, result)

  @recordings.find_last_where(each => each.source is none) else panic("a tip has an original")
}

pub fn Tip.refusal_to_retell(self, source: Int, member: Str) -> Refusal? {
  spec is_usable = @recordings.get(source) is some(named) and named.is_playable()
  claim if result is none { is_usable }
  claim if is_usable and @recordings.size < 100 { result is none }

  recording = @recordings.get(source) else return :no_such_recording
  if recording.is_outdated { return :outdated }
  if recording.note is none { return :withdrawn }
  if not @has_room_for_retelling(member) { return :full }
  none
}

pub fn Tip.has_room_for_retelling(self, member: Str) -> Bool {
  @recordings.count(each => each.source is not none) < max_retellings
    and @recordings.count(each => each.source is not none and each.by == member)
      < max_retellings_per_member
}

// Adds a retelling of the recording `source`, and returns its number.
pub fn Tip.retell(edit self, source: Int, upload: Upload) -> Size {
  claim fails == ((old self).refusal_to_retell(source, upload.by) is not none)
  claim if fails { identical(self, old self) }
  claim if succeeds {
    result == (old @recordings).size
      and @recordings.size == result + 1
      and identical(@recordings[..result], old @recordings)
      and matches_upload(@recordings[result], upload, Size.of(source))
      and is_behind_all(@recordings[result].place_in_line(result), old @recordings)
  }

  if @refusal_to_retell(source, upload.by) is some(refusal) { fail refusal }
  retellings = @recordings[source].retellings + 1
  @recordings.push(upload.as_recording(Size(source), retellings, back_of_line(@recordings)))
  @recordings.size - 1
}

pub fn Tip.refusal_to_correct(self, number: Int, member: Str) -> Refusal? {
  // However full of retellings a tip is, its speaker has room to correct it, even once it's
  // retracted.
  claim if is_latest_original(@recordings, number) and @recordings[number].by == member {
    result is none or @recordings.count(each => each.source is none) >= 100
  }

  // No other outdated recording can be corrected.
  claim if result is none and @recordings[number].is_outdated {
    is_latest_original(@recordings, number)
  }

  recording = @recordings.get(number) else return :no_such_recording
  if recording.by != member { return :not_yours }
  if recording.is_outdated and number != @original() { return :outdated }

  has_room = if recording.source is none {
    @recordings.count(each => each.source is none) < max_originals
  } else {
    @has_room_for_retelling(member)
  }

  if has_room { none } else { :full }
}

// Adds a recording that replaces `number` in its chain, and returns the new one's number.
pub fn Tip.correct(edit self, number: Int, upload: Upload) -> Size {
  spec before = old @recordings
  claim fails == ((old self).refusal_to_correct(number, upload.by) is not none)
  claim if fails { identical(self, old self) }
  claim if succeeds {
    before[number].by == upload.by
      and result == before.size
      and @recordings.size == result + 1
      and matches_upload(@recordings[result], upload, before[number].source)
  }

  // It takes the old one's place in line, if that has the same variety and still has its audio.
  claim if succeeds {
    place = @recordings[result].place_in_line(result)
    if before[number].variety == upload.variety and before[number].note is not none {
      place == before[number].place_in_line(number)
    } else {
      is_behind_all(place, before)
    }
  }

  // The old recording and all of its descendants are marked, and nothing else changes.
  claim if succeeds {
    every at in 0..before.size {
      identical(@recordings[at], after_outdating(before, at, number))
    }
  }

  if @refusal_to_correct(number, upload.by) is some(refusal) { fail refusal }
  replaced = @recordings[number]
  takes_its_place = replaced.variety == upload.variety and replaced.note is not none
  place = if takes_its_place {
    Size(replaced.place_in_line(number))
  } else {
    back_of_line(@recordings)
  }

  replacement = upload.as_recording(replaced.source, replaced.retellings, place)
  mark_outdated(edit @recordings, number)
  @recordings.push(replacement)
  @recordings.size - 1
}

// Takes back what the recording `number` said, with nothing to replace it. Returns whether that
// changed anything.
pub fn Tip.retract(edit self, number: Int, member: Str) -> Bool {
  spec before = old @recordings
  claim succeeds == (before.get(number) is some(recording) and recording.by == member)
  claim if fails { identical(self, old self) }
  claim @recordings.size == before.size

  // The recording and all of its descendants are marked, and nothing else changes.
  claim if succeeds {
    every at in 0..before.size {
      identical(@recordings[at], after_outdating(before, at, number))
    }
  }

  claim if succeeds { result == not before[number].is_outdated }
  claim if succeeds { result or identical(@recordings, before) }

  recording = @recordings.get(number) else fail Refusal.no_such_recording
  if recording.by != member { fail Refusal.not_yours }
  was_current = not recording.is_outdated
  mark_outdated(edit @recordings, number)
  was_current
}

// Whether the recording `number` is `ancestor`, or was retold from it in any number of steps.
spec fn descends_from(recordings: [Recording], number: Int, ancestor: Int) -> Bool {
  claim if result { ancestor <= number }
  decreases max(number, 0)

  if number == ancestor { return true }
  recordings.get(number)?.source is some(source)
    and source < number
    and descends_from(recordings, source, ancestor)
}

spec fn after_outdating(recordings: [Recording], number: Int, root: Int) -> Recording {
  recording = recordings[number]
  Recording {
    ..recording,
    is_outdated: recording.is_outdated or descends_from(recordings, number, root),
  }
}

// A source comes before its retellings, so one pass reaches every descendant.
fn mark_outdated(edit recordings: List<Recording>, root: Int) {
  proved require every number, recording in recordings {
    if recording.source is some(source) {
      source < number and if recordings[source].is_outdated { recording.is_outdated }
    }
  }

  spec before = old recordings
  claim recordings.size == before.size
  claim every at in 0..before.size { identical(recordings[at], after_outdating(before, at, root)) }

  for number in 0..recordings.size {
    // The earlier recordings are settled, and the later ones are as they were.
    invariant every at in 0..number { identical(recordings[at], after_outdating(before, at, root)) }

    invariant every at in number..before.size { identical(recordings[at], before[at]) }

    if number == root
        or (recordings[number].source is some(source) and recordings[source].is_outdated) {
      recordings[number].is_outdated = true
    }
  }
}

// Changes a recording's variety or title. The advice is the same, so nothing is outdated. A new
// variety sends it to the back of the line.
pub fn Tip.relabel(edit self, number: Int, member: Str, label: Label) {
  spec before = old @recordings
  claim succeeds
    == (before.get(number) is some(recording)
      and recording.by == member
      and not recording.is_outdated
      and recording.note is not none)
  claim if fails { identical(self, old self) }
  claim @recordings.size == before.size
  claim if succeeds {
    every at, was in before {
      identical(
        @recordings[at],
        if at == number { after_relabelling(was, label, back_of_line(before)) } else { was },
      )
    }
  }

  recording = @recordings.get(number) else fail Refusal.no_such_recording
  if recording.by != member { fail Refusal.not_yours }
  if recording.is_outdated { fail Refusal.outdated }
  var note = recording.note else fail Refusal.withdrawn
  back = back_of_line(@recordings)
  if label.title is some(title) { note.title = title }
  @recordings[number].note = note
  if label.variety is some(variety) and variety != @recordings[number].variety {
    @recordings[number].saved_place = back
    @recordings[number].variety = variety
  }
}

spec fn after_relabelling(recording: Recording, label: Label, back: Size) -> Recording {
  variety = label.variety else recording.variety
  Recording {
    ..recording,
    variety,
    saved_place: if variety == recording.variety { recording.saved_place } else { back },
    note: recording.note.map(note => VoiceNote { ..note, title: label.title else note.title }),
  }
}

// Deletes a recording's audio and title. Its retellings stay, since nothing in them was corrected.
pub fn Tip.withdraw(edit self, number: Int, member: Str) {
  spec before = old @recordings
  claim succeeds == (before.get(number) is some(recording) and recording.by == member)
  claim if fails { identical(self, old self) }
  claim @recordings.size == before.size
  claim if succeeds {
    every at, was in before {
      identical(@recordings[at], if at == number { Recording { ..was, note: none } } else { was })
    }
  }

  recording = @recordings.get(number) else fail Refusal.no_such_recording
  if recording.by != member { fail Refusal.not_yours }
  @recordings[number].note = none
}

pub fn Tip.withdraw_all_by(edit self, member: Str) {
  spec before = old @recordings
  claim @recordings.size == before.size
  claim every at, was in before {
    identical(@recordings[at], if was.by == member { Recording { ..was, note: none } } else { was })
  }

  for edit recording in @recordings {
    if recording.by == member { recording.note = none }
  }
}

pub fn Tip.has_audio(self) -> Bool { @recordings.any(each => each.note is not none) }
