// The routes that add, relabel, retract and withdraw recordings. An upload's body is its audio.
import error
import server/attachments
import server/http { Created, Reply, Request, Response, SignedIn }
import server/rules
import server/saved_state { Tx }
import server/verbs { Verbs }
import ./profile { Variety }
import ./state { database, State }
import ./tip { Label, Refusal, Tip, Title, Upload, VoiceNote }
import ./views

const max_audio_bytes = 32 << 20

pub fn add_routes(edit router: http.Router<Text>) {
  router.with(http.Options { max_body: max_audio_bytes, stream_body: true }, group => {
    group.write_stream("POST /tips", share)
    group.write_stream("POST /tips/:id/recordings/:number/retellings", retell)
    group.write_stream("POST /tips/:id/recordings/:number/correction", correct)
  })

  router.write("PATCH /tips/:id/recordings/:number", relabel)
  router.write("POST /tips/:id/recordings/:number/retraction", retract)
  router.write("DELETE /tips/:id/recordings/:number", withdraw)
}

data Details is http.Query { variety: Variety, title: Title = "" }

fn share(caller: SignedIn<Text>, edit out: http.Stream, request: Request, details: Details) {
  receive(
    caller,
    edit out,
    request,
    details,
    (_, _) => none,
    (state, tx, upload) => {
      id = tx.new_id()
      state.tips.insert(id, Tip(upload))
      created(state, id, 0)
    },
  )
}

fn retell(
  caller: SignedIn<Text>,
  edit out: http.Stream,
  request: Request,
  id: Str,
  number: Int,
  details: Details,
) {
  add_to_tip(
    caller,
    edit out,
    request,
    id,
    details,
    (tip, member) => tip.refusal_to_retell(number, member),
    (tip, upload) => tip.retell(number, upload),
  )
}

fn correct(
  caller: SignedIn<Text>,
  edit out: http.Stream,
  request: Request,
  id: Str,
  number: Int,
  details: Details,
) {
  add_to_tip(
    caller,
    edit out,
    request,
    id,
    details,
    (tip, member) => tip.refusal_to_correct(number, member),
    (tip, upload) => tip.correct(number, upload),
  )
}

fn relabel(
  caller: SignedIn<Text>,
  request: Request,
  id: Str,
  number: Int,
  label: Label,
) -> Response {
  database.write(request, caller, (state, tx) => {
    var edited = state.tip(id)
    edited.relabel(number, tx.user_id, label) catch reason { fail views.refusal(reason) }
    state.save_relabelled(id, edited, tx.now)
    http.json_of(200, views.recording(id, number, state.recording(id, number)))
  })
}

// A repeat changes nothing, so it needs no idempotency key, and mustn't take up room to save one.
fn retract(caller: SignedIn<Text>, request: Request, id: Str, number: Int) -> Response {
  database.write(request, rules.caller(caller).ignore_idempotency_key(), (state, tx) => {
    tx.allow_when_full()
    var edited = state.tip(id)
    was_current = edited.retract(number, tx.user_id) catch reason { fail views.refusal(reason) }

    // Made before saving, so that a full server needn't find room for another copy of the tip.
    shown = views.recording(id, number, edited.recordings[number])
    if was_current { state.tips.put(id, edited) }
    http.json_of(200, shown)
  })
}

fn withdraw(caller: SignedIn<Text>, request: Request, id: Str, number: Int) -> Response {
  database.write(request, caller, (state, tx) => {
    var edited = state.tip(id)
    edited.withdraw(number, tx.user_id) catch reason { fail views.refusal(reason) }
    state.keep_unless_silent(id, edited)
    http.empty(204)
  })
}

// Receives another recording of a tip. `add` puts it in the tip, and returns its number.
inline fn add_to_tip(
  caller: SignedIn<Text>,
  edit out: http.Stream,
  request: Request,
  id: Str,
  details: Details,
  refusal_for: pure fn(Tip, Str) -> Refusal?,
  add: pure fn(edit Tip, Upload) -> Size fails Refusal,
) {
  receive(
    caller,
    edit out,
    request,
    details,
    (state, member) => refusal_for(state.tip(id), member),
    (state, _, upload) => {
      var edited = state.tip(id)
      added = add(edit edited, upload) catch reason { fail views.refusal(reason) }
      state.tips.put(id, edited)
      created(state, id, added)
    },
  )
}

// Stores the request's audio, and passes it to `save`. `refusal_for` is asked before the audio is
// read, so that nobody spends a slow connection on an upload that will be refused.
inline fn receive(
  caller: SignedIn<Text>,
  edit out: http.Stream,
  request: Request,
  details: Details,
  refusal_for: pure fn(State, Str) -> Refusal? fails error.Error,
  save: saved_state.EditWith<State, Upload, Response>,
) {
  media_type = audio_type(request)
  attachments.receive(
    request,
    rules.caller(caller),
    database.upload_folder(),
    max_audio_bytes,
    edit out,
    database,
    (state, tx) => {
      if refusal_for(state, tx.user_id) is some(reason) { fail views.refusal(reason) }
      tx.user_id  // The audio counts against their quota.
    },
    (state, tx, file) => save(edit state, edit tx, upload_of(tx, details, media_type, file)),
  )
}

fn audio_type(request: Request) -> Text {
  if request.media_type() is some(stated) and is_audio_type(stated) { return stated }
  fail error.new(415, "Content-Type must be an audio type, such as audio/ogg", code: "not_audio")
}

// The type is sent on to listeners, so it has to be one that a browser only plays.
fn is_audio_type(media_type: Str) -> Bool {
  subtype = media_type.strip_prefix("audio/") else return false
  1 <= subtype.size <= 127 and subtype.bytes.all(byte => byte is 'a'..='z' | '0'..='9' | '-' | '.')
}

expect ["audio/ogg", "audio/3gpp", "audio/x-m4a"].all(name => is_audio_type(name))

expect not ["audio/", "text/html", "audio/x+xml", "audio/a,text/html"].any(
  name => is_audio_type(name)
)

fn upload_of(tx: Tx, details: Details, media_type: Str, file: attachments.File) -> Upload {
  if file.blob.size == 0 {
    fail error.bad_request("the recording is empty", code: "empty_audio")
  }

  note = VoiceNote { file, media_type, title: details.title }
  Upload { by: tx.user_id, variety: details.variety, made: tx.now, note }
}

fn created(state: State, id: Str, number: Int) -> Response {
  Created(views.recording(id, number, state.recording(id, number))).respond()
}
