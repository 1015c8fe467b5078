// The routes that show and play recordings. Every member may hear every tip.
import error
import json { Json }
import server/attachments
import server/http { Request, SignedIn }
import server/verbs { Verbs }
import ./closest { closest }
import ./state { database, State }
import ./tip { Recording }
import ./views { PageSize, RecordingView, TipSummary, TipView }

pub fn add_routes(edit router: http.Router<Text>) {
  router.read("GET /tips", list_tips)
  router.read("GET /tips/:id", show_tip)
  router.read("GET /tips/:id/closest", show_closest)
  router.stream("GET /tips/:id/closest/audio", play_closest)
  router.stream("GET /tips/:id/recordings/:number/audio", play)
}

data Wanted is http.Query { from: Text = "", limit: PageSize = 50 }

data TipPage { tips: List<TipSummary>, next: Text? }
TipPage is Json { writes_null = true }

fn list_tips(caller: SignedIn<Text>, request: Request, wanted: Wanted) -> TipPage {
  database.read(request, state => {
    understands = state.profile_of(caller.id).understands
    page = state.tips.all()
      .reversed()
      .page(wanted.from, wanted.limit, (id, tip) => views.summary(id, tip, understands))
    TipPage { tips: page.items, next: page.next }
  })
}

fn show_tip(_: SignedIn<Text>, request: Request, id: Str) -> TipView {
  database.read(request, state => views.whole_tip(id, state.tip(id)))
}

fn show_closest(caller: SignedIn<Text>, request: Request, id: Str) -> RecordingView {
  (number, recording) = database.read(request, state => served_to(state, caller.id, id))
  views.recording(id, number, recording)
}

fn play_closest(caller: SignedIn<Text>, edit out: http.Stream, request: Request, id: Str) {
  (_, recording) = database.read(request, state => served_to(state, caller.id, id))
  send_audio(request, recording, edit out)
}

// The refusal tells a listener whether what they may have heard before has been corrected.
fn served_to(state: State, member: Str, id: Str) -> (Size, Recording) {
  tip = state.tip(id)
  understands = state.profile_of(member).understands
  if closest(tip, understands) is some(number) { return (number, tip.recordings[number]) }

  if tip.recordings.any(each => each.is_outdated and understands.has(each.variety)) {
    fail error.new(
      404,
      "this tip was corrected, and isn't in your languages again yet",
      code: "outdated",
    )
  }

  fail error.new(404, "this tip isn't in any of your languages yet", code: "not_retold")
}

data Playback is http.Query { even_if_outdated: Bool = false }

// A link that was saved before a correction mustn't go on playing the old advice.
fn play(
  _: SignedIn<Text>,
  edit out: http.Stream,
  request: Request,
  id: Str,
  number: Int,
  playback: Playback,
) {
  recording = database.read(request, state => state.recording(id, number))
  if recording.is_outdated and not playback.even_if_outdated {
    fail error.new(410, "that recording is outdated by a correction", code: "outdated")
  }

  send_audio(request, recording, edit out)
}

fn send_audio(request: Request, recording: Recording, edit out: http.Stream) {
  note = recording.note else fail error.new(410, "that recording was withdrawn", code: "withdrawn")
  attachments.show(request, database.upload_folder(), note.file, note.media_type, edit out)
}
