// The routes by which a volunteer reserves a suggestion, so that nobody else is asked for it.
import error
import json { Json }
import server/http { Request, Response, SignedIn }
import server/jobs
import server/saved_state { ChangeTime, Tx }
import server/verbs { Verbs }
import ./audience { is_reached_directly }
import ./closest { closest, is_closest }
import ./planner { covered, is_needed, told_in }
import ./profile { Profile, Variety }
import ./reservation { Reservation }
import ./state { database, State, Work }
import ./tip { Tip }
import ./views { RecordingView }
import ./volunteering { members_of }

const max_held = 10

pub fn add_routes(edit router: http.Router<Text>) {
  router.write("POST /tips/:id/recordings/:number/reservation", reserve)
  router.read("GET /me/reservations", list_reservations)
  router.write("DELETE /me/reservations/:id/:variety", give_up)
  router.background(
    () => jobs.when_due(database, s => s.reservations.times(it => it.lapses), lapse)
  )
}

type Seconds = Int where 1 <= it <= 604_800

data ReservationQuery is http.Query { variety: Variety, seconds: Seconds = 172_800 }

data ReservationView { source: RecordingView, record_in: Text, until: Moment }
ReservationView is Json

data Reservations { reservations: List<ReservationView> }
Reservations is Json

fn reserve(
  caller: SignedIn<Text>,
  request: Request,
  id: Str,
  number: Int,
  query: ReservationQuery,
) -> Response {
  work: Work = (id, query.variety)
  database.write(request, caller, (state, tx) => {
    (held, is_new) = hold(edit state, tx.user_id, work, number, tx.now, query.seconds)
    http.json_of(if is_new { 201 } else { 200 }, view(state, work, held))
  })
}

// Reserves the work unless the member holds it already. Returns their reservation, and whether it's
// new.
fn hold(
  edit state: State,
  member: Str,
  work: Work,
  source: Int,
  now: ChangeTime,
  seconds: Seconds,
) -> (Reservation, Bool) {
  spec before = old state
  claim if succeeds {
    state.held(work, now) == result.0 and result.0.holder == member
  }

  claim if succeeds { result.1 == not before.is_held(work, now) }
  claim if succeeds and not result.1 { identical(state, before) }

  // A new one is for work that the member would be asked for, and lasts as long as they wanted.
  claim if succeeds and result.1 {
    listed = before.listed_by(member)
    before.tips.row(work.0) is some(tip)
      and is_needed(members_of(before), tip, before.held_in(work.0, now), listed, work.1)
      and is_closest(tip, listed, source)
      and result.0.source == source
      and result.0.until == now + Duration.from_seconds(seconds)
  }

  Profile { understands, is_volunteer } = state.profile_of(member)
  if not is_volunteer { fail views.not_volunteer() }

  (id, variety) = work
  tip = state.tip(id)
  if tip.refusal_to_retell(source, member) is some(reason) { fail views.refusal(reason) }

  if state.held(work, now) is some(taken) {
    if taken.holder == member { return (taken, false) }
    fail error.conflict("another volunteer has reserved that retelling", code: "reserved")
  }

  if not understands.has(variety)
      or closest(tip, understands) != source
      or not has_new_listener(state, tip, state.held_in(id, now), variety) {
    fail error.conflict("that retelling isn't among your suggestions", code: "not_suggested")
  }

  state.forget_ended(member, now)
  if state.held_or_ended_by(member).size >= max_held {
    fail error.conflict("you already hold ten reservations", code: "too_many_reservations")
  }

  until = now + Duration.from_seconds(seconds)
  new = Reservation { holder: member, source, next_number: tip.recordings.size, until }
  state.reservations.put(work, new)
  prove state.is_held(work, now)
  (new, true)
}

// Other writers wait for this, so it looks for one listener where the planner would count them all.
fn has_new_listener(state: State, tip: Tip, reserved: [Variety], variety: Variety) -> Bool {
  claim result == any member in members_of(state) {
    is_reached_directly(member, covered(tip, reserved), variety)
  }

  told = Set.of(told_in(tip, reserved))
  prove every each: Variety { told.has(each) == covered(tip, reserved).has(each) }
  for row in state.profiles.all() {
    invariant every id: Text {
      if state.profiles.row(id) is some(member) and not _rest.rows_left().has(id) {
        not is_reached_directly(member, covered(tip, reserved), variety)
      }
    }

    listed = row.value().understands
    prove state.profiles.entries().has((row.key(), row.value()))
    if listed.has(variety) and not listed.any(each => told.has(each)) {
      prove is_reached_directly(row.value(), covered(tip, reserved), variety)
      return true
    }
  }

  false
}

// The reply is the same whoever holds the work, and whether or not there's such a tip or variety.
fn give_up(caller: SignedIn<Text>, request: Request, id: Str, variety: Str) -> Response {
  database.write(request, caller, (state, tx) => {
    if Variety.of(variety) is some(tag) { state.give_up(tx.user_id, (id, tag)) }
    http.empty(204)
  })
}

fn lapse(edit state: State, edit tx: Tx, work: Work) { state.forget_lapsed(work, tx.now) }

fn list_reservations(caller: SignedIn<Text>, request: Request) -> Reservations {
  now = Clock.now()
  database.read(request, state => reservations_of(state, caller.id, now))
}

fn reservations_of(state: State, member: Str, now: Moment) -> Reservations {
  claim succeeds

  // A member is shown all that they hold, and nothing of anyone else's.
  claim if succeeds {
    every shown in result.reservations {
      any work: Work {
        is_holder(state, member, work, now) and shows(shown, state, work)
      }
    }
  }

  claim if succeeds {
    every work: Work {
      if is_holder(state, member, work, now) {
        any shown in result.reservations { shows(shown, state, work) }
      }
    }
  }

  soonest_first = state.held_by(member, now).sorted_by(((_, held)) => held.until)
  prove every each in soonest_first {
    state.is_held(each.0, now) and state.reservations.row(each.0) == each.1
  }

  prove every each in soonest_first { state.recording_at(each.0.0, each.1.source) is not none }
  Reservations { reservations: soonest_first.map(((work, held)) => view(state, work, held)) }
}

pub spec fn is_holder(state: State, member: Str, work: Work, now: Moment) -> Bool {
  state.is_held(work, now) and state.reservations.row(work)?.holder == member
}

spec fn shows(shown: ReservationView, state: State, work: Work) -> Bool {
  state.reservations.row(work) is some(saved)
    and state.recording_at(work.0, saved.source) is some(source)
    and views.shows(shown.source, work.0, saved.source, source)
    and shown.record_in == work.1
    and shown.until == saved.until
}

fn view(state: State, work: Work, held: Reservation) -> ReservationView {
  claim succeeds == (state.recording_at(work.0, held.source) is not none)
  claim if succeeds and state.reservations.row(work) == held { shows(result, state, work) }

  (id, variety) = work
  source = views.recording(id, held.source, state.recording(id, held.source))
  ReservationView { source, record_in: variety, until: held.until }
}
