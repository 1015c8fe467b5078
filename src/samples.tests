// Values that several files' tests build.
import server/attachments { fake_file }
import ./profile { Profile, Varieties, Variety }
import ./tip { Upload, VoiceNote }

pub fn spoken(by: Str, variety: Variety) -> Upload {
  note = VoiceNote { file: fake_file("{by} in {variety}"), media_type: "audio/ogg", title: "" }
  Upload { by, variety, made: Moment.epoch(), note }
}

pub fn listener(understands: Varieties) -> Profile { Profile { understands } }

pub fn volunteer(understands: Varieties) -> Profile { Profile { understands, is_volunteer: true } }
