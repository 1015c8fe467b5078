// The routes that show and play recordings. Every member may hear every tip.
import error
import json { Json }
import server/attachments
import server/backend_uploads { SavedFile }
import server/http { Request, SignedIn }
import server/verbs { Verbs }
import ./closest { can_follow, closest, is_closest }
import ./state { database, State }
import ./tip { Recording, VoiceNote }
import ./views { PageSize, RecordingView, TipSummary, TipView }

pub fn add_routes(edit router: http.Router<Text>) {
  router.read("GET /tips", list_tips)
  router.read("GET /tips/:id", show_tip)
  router.read("GET /tips/:id/closest", show_closest)
  router.stream("GET /tips/:id/closest/audio", play_closest)
  router.stream("GET /tips/:id/recordings/:number/audio", play)
}

pub data TipsQuery { from: Text = "", limit: PageSize = 50 }
TipsQuery is http.Query

pub data TipPage { tips: List<TipSummary>, next: Text? }
TipPage is Json { writes_null = true }

fn list_tips(caller: SignedIn<Text>, request: Request, query: TipsQuery) -> TipPage {
  database.read(request, state => tips_for(state, caller.id, query))
}

pub fn tips_for(state: State, member: Str, query: TipsQuery) -> TipPage {
  understands = state.profile_of(member).understands
  page = state.tips.all()
    .reversed()
    .page(query.from, query.limit, (id, tip) => views.summary(id, tip, understands))
  TipPage { tips: page.items, next: page.next }
}

fn show_tip(_: SignedIn<Text>, request: Request, id: Str) -> TipView {
  database.read(request, state => tip_view(state, id))
}

pub fn tip_view(state: State, id: Str) -> TipView { views.whole_tip(id, state.tip(id)) }

fn show_closest(caller: SignedIn<Text>, request: Request, id: Str) -> RecordingView {
  database.read(request, state => closest_view(state, caller.id, id))
}

pub fn closest_view(state: State, member: Str, id: Str) -> RecordingView {
  claim succeeds == can_be_served(state, member, id)
  claim if succeeds {
    state.tips.row(id) is some(tip)
      and is_closest(tip, state.listed_by(member), result.number)
      and views.shows(result, id, result.number, tip.recordings[result.number])
  }

  (number, recording) = served_to(state, member, id)
  views.recording(id, number, recording)
}

fn play_closest(caller: SignedIn<Text>, edit out: http.Stream, request: Request, id: Str) {
  note = database.read(request, state => closest_note(state, caller.id, id))

  // The closest recording can change between two requests, so this only sends a range if If-Range
  // names it. It also answers If-None-Match, so it has to come after the checks above.
  attachments.show(request, database.upload_folder(), note.file, note.media_type, edit out)
}

pub fn closest_note(state: State, member: Str, id: Str) -> VoiceNote {
  claim succeeds == can_be_served(state, member, id)
  claim if succeeds {
    state.tips.row(id) is some(tip) and any number, recording in tip.recordings {
      is_closest(tip, state.listed_by(member), number) and recording.note == result
    }
  }

  (_, recording) = served_to(state, member, id)
  note_of(recording)
}

spec fn can_be_served(state: State, member: Str, id: Str) -> Bool {
  state.tips.row(id) is some(tip)
    and any recording in tip.recordings { can_follow(state.listed_by(member), recording) }
}

// The refusal tells a listener whether what they may have heard before is outdated.
fn served_to(state: State, member: Str, id: Str) -> (Size, Recording) {
  tip = state.tip(id)
  understands = state.profile_of(member).understands
  if closest(tip, understands) is some(number) { return (number, tip.recordings[number]) }

  if tip.recordings.any(each => each.is_outdated and understands.has(each.variety)) {
    fail error.new(
      404,
      "this tip was corrected or retracted, and isn't in your languages again yet",
      code: "outdated",
    )
  }

  fail error.new(404, "this tip isn't in any of your languages yet", code: "not_retold")
}

pub data Playback { even_if_outdated: Bool = false }
Playback is http.Query

fn play(
  _: SignedIn<Text>,
  edit out: http.Stream,
  request: Request,
  id: Str,
  number: Int,
  playback: Playback,
) {
  note = database.read(request, state => note_at(state, id, number, playback))

  // A recording's audio is never replaced (State.rules), so this may send any range.
  if needs_download(request) {
    download = SavedFile { file: note.file, name: "recording", media_type: note.media_type }
    backend_uploads.send_unchecked(request, database.upload_folder(), download, edit out)
  } else {
    attachments.show(request, database.upload_folder(), note.file, note.media_type, edit out)
  }
}

// `attachments.show` ignores a Range that has no If-Range, and refuses an If-Range that it can't
// read. A download gives the first its range, and the second the whole recording.
fn needs_download(request: Request) -> Bool {
  if_range = request.header("if-range") catch _ { return true }
  if_range is none and not request.headers_to_forward(["range"]).is_empty()
}

// A link that was saved before a correction or a retraction mustn't go on playing the old advice.
pub fn note_at(state: State, id: Str, number: Int, playback: Playback) -> VoiceNote {
  spec named = state.recording_at(id, number)
  claim succeeds
    == (named is some(recording)
      and recording.note is not none
      and (playback.even_if_outdated or not recording.is_outdated))
  claim if succeeds { named?.note == result }

  recording = state.recording(id, number)
  if recording.is_outdated and not playback.even_if_outdated {
    fail error.new(
      410,
      "that recording is outdated by a correction or a retraction",
      code: "outdated",
    )
  }

  note_of(recording)
}

fn note_of(recording: Recording) -> VoiceNote {
  recording.note else fail error.new(410, "that recording was withdrawn", code: "withdrawn")
}
