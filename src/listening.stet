// The routes that show and play recordings. Every member may hear every tip.
import error
import server/attachments
import server/http { Request, SignedIn }
import server/verbs { Verbs }
import ./state { database }
import ./views { TipView }

pub fn add_routes(edit router: http.Router<Text>) {
  router.read("GET /tips/:id", show_tip)
  router.stream("GET /tips/:id/recordings/:number/audio", play)
}

fn show_tip(_: SignedIn<Text>, request: Request, id: Str) -> TipView {
  database.read(request, state => views.whole_tip(id, state.tip(id)))
}

data Playback is http.Query { even_if_outdated: Bool = false }

// A link that was saved before a correction mustn't go on playing the old advice.
fn play(
  _: SignedIn<Text>,
  edit out: http.Stream,
  request: Request,
  id: Str,
  number: Int,
  playback: Playback,
) {
  recording = database.read(request, state => state.recording(id, number))
  if recording.is_outdated and not playback.even_if_outdated {
    fail error.new(410, "that recording is outdated by a correction", code: "outdated")
  }

  note = recording.note
  attachments.show(request, database.upload_folder(), note.file, note.media_type, edit out)
}
