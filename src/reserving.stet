// The routes by which a volunteer reserves a suggestion, so that nobody else is asked for it.
import error
import json { Json }
import server/http { Request, Response, SignedIn }
import server/jobs
import server/saved_state { Tx }
import server/verbs { Verbs }
import ./closest { closest }
import ./profile { Profile, Variety }
import ./reservation { Reservation }
import ./state { database, State, Work }
import ./tip { Tip }
import ./views { RecordingView }

const max_held = 10

pub fn add_routes(edit router: http.Router<Text>) {
  router.write("POST /tips/:id/recordings/:number/reservation", reserve)
  router.read("GET /me/reservations", list_reservations)
  router.write("DELETE /me/reservations/:id/:variety", give_up)
  router.background(
    () => jobs.when_due(database, s => s.reservations.times(it => it.lapses), lapse)
  )
}

type Seconds = Int where 1 <= it <= 604_800

data Wanted is http.Query { variety: Variety, seconds: Seconds = 172_800 }

pub data ReservationView { source: RecordingView, record_in: Text, until: Moment }
ReservationView is Json

pub data Reservations { reservations: List<ReservationView> }
Reservations is Json

fn reserve(
  caller: SignedIn<Text>,
  request: Request,
  id: Str,
  number: Int,
  wanted: Wanted,
) -> Response {
  work: Work = (id, wanted.variety)
  database.write(request, caller, (state, tx) => {
    (held, is_new) = hold(edit state, tx.user_id, work, number, tx.now, wanted.seconds)
    http.json_of(if is_new { 201 } else { 200 }, view(state, work, held))
  })
}

// Reserves the work unless the member holds it already. Returns their reservation, and whether it's
// new.
fn hold(
  edit state: State,
  member: Str,
  work: Work,
  source: Int,
  now: Moment,
  seconds: Seconds,
) -> (Reservation, Bool) {
  Profile { understands, is_volunteer } = state.profile_of(member)
  if not is_volunteer { fail views.not_volunteer() }

  (id, variety) = work
  tip = state.tip(id)
  if tip.refusal_to_retell(source, member) is some(reason) { fail views.refusal(reason) }

  if state.held(work, now) is some(taken) {
    if taken.holder == member { return (taken, false) }
    fail error.conflict("another volunteer has reserved that retelling", code: "reserved")
  }

  if not understands.has(variety)
      or closest(tip, understands) != source
      or not has_new_listener(state, tip, state.reserved_in(id, now), variety) {
    fail error.conflict("that retelling isn't among your suggestions", code: "not_suggested")
  }

  state.forget_ended(member, now)
  if state.reserved_by(member).size >= max_held {
    fail error.conflict("you already hold ten reservations", code: "too_many_reservations")
  }

  until = now + Duration.from_seconds(seconds)
  new = Reservation { holder: member, source, next_number: tip.recordings.size, until }
  state.reservations.put(work, new)
  (new, true)
}

// Other writers wait for this, so it looks for one listener where the planner would count them all.
fn has_new_listener(state: State, tip: Tip, reserved: [Variety], variety: Variety) -> Bool {
  var told = Set.of(reserved)
  for recording in tip.recordings {
    if recording.is_playable() { told.add(recording.variety) }
  }

  for row in state.profiles.all() {
    listed = row.value().understands
    if listed.has(variety) and not listed.any(each => told.has(each)) { return true }
  }

  false
}

// The reply is the same whoever holds the work, and whether or not there's such a tip or variety.
fn give_up(caller: SignedIn<Text>, request: Request, id: Str, variety: Str) -> Response {
  database.write(request, caller, (state, tx) => {
    for work in state.reserved_by(tx.user_id) {
      if work.0 == id and work.1 == variety { state.reservations.remove(work) }
    }

    http.empty(204)
  })
}

// A reservation has ended before this runs. Removing it keeps it so if the clock is then set back.
fn lapse(edit state: State, edit tx: Tx, work: Work) {
  if state.reservations.get(work) is some(due) and due.until <= tx.now {
    state.reservations.remove(work)
  }
}

fn list_reservations(caller: SignedIn<Text>, request: Request) -> Reservations {
  now = Clock.now()
  database.read(request, state => reservations_of(state, caller.id, now))
}

pub fn reservations_of(state: State, member: Str, now: Moment) -> Reservations {
  soonest_first = state.held_by(member, now).sorted_by(((_, held)) => held.until)
  Reservations { reservations: soonest_first.map(((work, held)) => view(state, work, held)) }
}

fn view(state: State, work: Work, held: Reservation) -> ReservationView {
  (id, variety) = work
  source = views.recording(id, held.source, state.recording(id, held.source))
  ReservationView { source, record_in: variety, until: held.until }
}
