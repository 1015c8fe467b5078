// A tip, and the chains of recordings that retell it.
import server/attachments
import server/store
import ./profile { Variety }

pub type Title = Text where it.char_count() <= 120, "can't be over 120 characters"

// What a member uploads. The title is in the recording's own variety, and may be empty.
pub data VoiceNote { file: attachments.File, media_type: Text, title: Title }

pub data Upload { by: Text, variety: Variety, made: Moment, note: VoiceNote }

pub data Recording {
  by: Text,
  variety: Variety,
  made: Moment,
  note: VoiceNote,
  source: Size?,     // The number of the recording that it was made from. An original has none.
  retellings: Size,  // How many steps it is from an original.
}

// A recording's number is its position here.
pub type Tip { pub readonly recordings: List<Recording> }
  claim @recordings.size > 0
  // Every chain leads back to an original, and `retellings` is its length.
  claim every number, recording in @recordings {
    match recording.source {
      none => recording.retellings == 0
      some(source) => source < number and recording.retellings == @recordings[source].retellings + 1
    }
  }

pub Tip is store.Row, Equal

pub type Refusal = no_such_recording | full

// A tip is saved as one row, so its size is limited. One member can't use up the room.
const max_retellings = 1_000
const max_retellings_per_member = 100

pub fn Tip.new(upload: Upload) -> Tip {
  claim result.recordings.size == 1 and holds(result.recordings[0], upload, none)

  Tip { recordings: [upload.as_recording(source: none, retellings: 0)] }
}

spec fn holds(recording: Recording, upload: Upload, source: Size?) -> Bool {
  recording.by == upload.by
    and recording.variety == upload.variety
    and recording.note == upload.note
    and recording.source == source
}

fn Upload.as_recording(self, source: Size?, retellings: Size) -> Recording {
  Recording { by: @by, variety: @variety, made: @made, note: @note, source, retellings }
}

pub fn Tip.refusal_to_retell(self, source: Int, member: Str) -> Refusal? {
  if @recordings.get(source) is none { return :no_such_recording }
  if not @has_room_for_retelling(member) { return :full }
  none
}

fn Tip.has_room_for_retelling(self, member: Str) -> Bool {
  @recordings.count(each => each.source is not none) < max_retellings
    and @recordings.count(each => each.source is not none and each.by == member)
      < max_retellings_per_member
}

// Adds a retelling of the recording `source`, and returns its number.
pub fn Tip.retell(edit self, source: Int, upload: Upload) -> Size {
  claim fails == ((old self).refusal_to_retell(source, upload.by) is not none)
  claim if fails { identical(self, old self) }
  claim if succeeds {
    result == (old @recordings).size
      and @recordings.size == result + 1
      and identical(@recordings[..result], old @recordings)
      and holds(@recordings[result], upload, Size.of(source))
  }

  if @refusal_to_retell(source, upload.by) is some(refusal) { fail refusal }
  @recordings.push(upload.as_recording(Size(source), @recordings[source].retellings + 1))
  @recordings.size - 1
}
