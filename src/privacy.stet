// Proves that a member's languages make no difference to what anyone else is shown or played.
// Nothing calls this code. GET /suggestions is left out, since its job is to count members by their
// languages, and scenes/privacy.tests checks that it doesn't tell who they are.
import error
import ./accounts { Languages }
import ./listening { Playback, TipPage, TipsQuery }
import ./profile { Profile }
import ./reserving { is_holder }
import ./state { State, Work }
import ./tip { Tip, VoiceNote }
import ./views { RecordingView, TipView }

// The other GET routes that read the stored data, with their inputs. Add a case for each new one.
pub type Get =
  | languages
  | tips(TipsQuery)
  | tip(id: Text)
  | closest(id: Text)
  | closest_audio(id: Text)
  | audio(id: Text, number: Int, playback: Playback)

type Outcome =
  | languages(Languages)
  | tips(TipPage)
  | tip(TipView)
  | recording(RecordingView)
  | audio(VoiceNote)
  | refused(error.Error)

fn outcome_of(state: State, viewer: Str, get: Get) -> Outcome {
  reply_to(state, viewer, get) catch refusal { :refused(refusal) }
}

fn reply_to(state: State, viewer: Str, get: Get) -> Outcome {
  match get {
    :languages => :languages(accounts.languages_of(state, viewer))
    :tips(query) => :tips(listening.tips_for(state, viewer, query))
    :tip(id) => :tip(listening.tip_view(state, id))
    :closest(id) => :recording(listening.closest_view(state, viewer, id))
    :closest_audio(id) => :audio(listening.closest_note(state, viewer, id))
    :audio(id, number, playback) => :audio(listening.note_at(state, id, number, playback))
  }
}

// Saving or changing another member's list alters no reply, and no refusal.
pub fn hides_languages(
  edit state: State,
  viewer: Str,
  get: Get,
  other: Str,
  listed: Profile,
  now: Moment,
) -> ProofOnly<Bool> fails nothing {
  claim result

  if viewer == other { return proof_only(true) }
  before = outcome_of(state, viewer, get)
  state.save_profile(other, listed, now)
  after = outcome_of(state, viewer, get)
  proof_only(identical(before, after))
}

// GET /me/reservations walks a table that saving a list can change, which two runs can't be proved
// to agree on. But it's proved to show just what the viewer holds, and that stays the same.
pub fn keeps_what_others_hold(
  edit state: State,
  viewer: Str,
  other: Str,
  listed: Profile,
  now: Moment,
) {
  spec before = old state
  claim identical(state.tips, before.tips)
  claim every work: Work {
    is_holder(state, viewer, work, now) == is_holder(before, viewer, work, now)
      and if is_holder(state, viewer, work, now) {
        state.reservations.row(work) == before.reservations.row(work)
      }
  }

  if viewer != other { state.save_profile(other, listed, now) }
}

// Two stores have the same tips and the same reservation, and may have any lists of languages. A
// new label ends it in both or in neither.
pub fn labels_ignore_languages(
  edit one: State,
  edit other: State,
  work: Work,
  id: Str,
  edited: Tip,
  now: Moment,
) {
  proved require identical(one.tips, other.tips)
  proved require one.reservations.row(work) == other.reservations.row(work)
  proved require one.is_held(work, now), other.is_held(work, now)
  claim one.is_held(work, now) == other.is_held(work, now)

  one.save_relabelled(id, edited, now)
  other.save_relabelled(id, edited, now)
}
