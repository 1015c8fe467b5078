// A tip, and the recordings that tell it.
import server/attachments
import server/store
import ./profile { Variety }

pub type Title = Text where it.char_count() <= 120, "can't be over 120 characters"

// What a member uploads. The title is in the recording's own variety, and may be empty.
pub data VoiceNote { file: attachments.File, media_type: Text, title: Title }

pub data Upload { by: Text, variety: Variety, made: Moment, note: VoiceNote }

pub data Recording { by: Text, variety: Variety, made: Moment, note: VoiceNote }

// A recording's number is its position here.
pub type Tip { pub readonly recordings: List<Recording> }
  claim @recordings.size > 0

pub Tip is store.Row, Equal

pub fn Tip.new(upload: Upload) -> Tip {
  Upload { by, variety, made, note } = upload
  Tip { recordings: [Recording { by, variety, made, note }] }
}
