// What clients are shown of tips, recordings and refusals.
import error
import json { Json }
import ./closest { closest }
import ./profile { Variety }
import ./tip { Recording, Refusal, Tip }

pub type PageSize = Int where 1 <= it <= 200

pub data RecordingView {
  tip: Text,
  number: Int,
  variety: Text,
  title: Text?,
  source: Int?,
  retellings: Int,
  outdated: Bool,
  recorded_by: Text,
  recorded_at: Moment,
  audio: Text?,  // This and the title are null once the recording is withdrawn.
}

pub RecordingView is Json { writes_null = true }

// The view names the right recording, and tells the truth about its chain.
pub spec fn shows(view: RecordingView, tip_id: Str, number: Int, shown: Recording) -> Bool {
  view.tip == tip_id
    and view.number == number
    and view.variety == shown.variety
    and view.source == shown.source
    and view.retellings == shown.retellings
    and view.outdated == shown.is_outdated
}

pub fn recording(tip_id: Str, number: Int, shown: Recording) -> RecordingView {
  claim shows(result, tip_id, number, shown)

  RecordingView {
    tip: tip_id,
    number,
    variety: shown.variety,
    title: shown.note?.title,
    source: shown.source,
    retellings: shown.retellings,
    outdated: shown.is_outdated,
    recorded_by: shown.by,
    recorded_at: shown.made,
    audio: shown.note.map(_ => "/tips/{tip_id}/recordings/{number}/audio"),
  }
}

pub data TipView { id: Text, recordings: List<RecordingView> }
pub TipView is Json

pub fn whole_tip(id: Str, shown: Tip) -> TipView {
  all = shown.recordings
  TipView { id, recordings: List.filled_by(all.size, number => recording(id, number, all[number])) }
}

pub fn closest_recording(id: Str, shown: Tip, understands: [Variety]) -> RecordingView? {
  number = try closest(shown, understands)
  recording(id, number, shown.recordings[number])
}

pub data TipSummary { id: Text, original: RecordingView, closest: RecordingView? }
pub TipSummary is Json { writes_null = true }

pub fn summary(id: Str, shown: Tip, understands: [Variety]) -> TipSummary {
  original = shown.original()
  TipSummary {
    id,
    original: recording(id, original, shown.recordings[original]),
    closest: closest_recording(id, shown, understands),
  }
}

pub fn refusal(reason: Refusal) -> error.Error {
  match reason {
    :no_such_recording => error.not_found()
    :not_yours =>
      error.forbidden("only the member who made a recording can change it", code: "not_yours")
    :outdated =>
      error.conflict("that recording is outdated by a correction or a retraction", code: "outdated")
    :withdrawn => error.conflict("that recording was withdrawn", code: "withdrawn")
    :full => error.conflict("this tip has no room for another of your recordings", code: "tip_full")
  }
}

pub fn not_volunteer() -> error.Error {
  error.forbidden("first volunteer, by PUT /me/languages", code: "not_volunteer")
}
