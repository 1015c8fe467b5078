// Deleting the data of a member who has left. Their profile and reservations go at once, and a job
// then withdraws their recordings. The job saves no progress of its own, since a full server may
// only accept removals.
import error
import tasks
import server/http
import server/jobs
import server/members
import server/rules
import server/saved_state { Operator, Tx }
import ./state { database, State, Work }

// Each job holds the id of a member who has left.
data Leavers {}
Leavers is jobs.Queue { name = "leavers" }

// A try goes through all of the member's tips, however long that takes.
const until_done = jobs.Options {
  waits: [1s, 2s, 5s, 10s],
  give_up: :not_ever,
  try_timeout: forever,
  limits: tasks.Limits {},
}

pub fn add_jobs(edit router: http.Router<Text>) {
  // This finds nothing to do unless an earlier build removed the member. The library then deletes
  // the replies that it kept for their idempotency keys.
  members.on_removed(edit router, database, (state, tx, _) => begin(edit state, edit tx))
  database.background(
    edit router,
    operator => Leavers {}.run_calls(
      database,
      :exact,
      job => withdraw_all(operator, job.value),
      until_done,
    ),
  )
}

// Begins deleting the data of the member that `tx` is for. A repeat changes nothing.
pub fn begin(edit state: State, edit tx: Tx) {
  tx.allow_when_full()
  member = tx.user_id
  remove_member(edit state, member)
  if state.tips.count_by(it => it.voices, member) > 0 and Leavers {}.count_for(tx, member) == 0 {
    Leavers {}.add(edit tx, member, member)
  }
}

// Deletes a member's profile and reservations. It reads no tip, so it needs little memory.
fn remove_member(edit state: State, member: Str) {
  claim state.profiles.row(member) is none
  claim every work: Work { state.reservations.row(work)?.holder != member }

  // A new table won't compile until it's listed here.
  State { profiles: _, tips: _, reservations: _ } = state
  state.profiles.remove(member)
  state.forget_all(member)
}

// A tip's row can be large, and other writers wait for each change.
const tips_per_change = 20

// Fails if any tip couldn't be changed, but only after trying all of the others.
fn withdraw_all(operator: Operator, member: Str) {
  var last = ""
  while not tasks.is_canceled() {
    batch = database.state().tips
      .all_with_key(it => it.voices, member)
      .after(last)
      .limit(tips_per_change)
      .keys()
    last = batch.last() else break

    // There may be room for each tip by itself, though not for all of them together.
    if not try_withdrawing(operator, member, batch[0], last) and batch.size > 1 {
      for id in batch { _ = try_withdrawing(operator, member, id, id) }
    }
  }

  remaining = database.state().tips.count_by(it => it.voices, member)
  if remaining > 0 {
    fail error.other("{remaining} tips still have a leaver's recordings")
  }
}

// Withdraws the member's recordings from a range of tips in one change, and returns whether that's
// saved. Running out of memory ends only the change.
fn try_withdrawing(operator: Operator, member: Str, first: Str, last: Str) -> Bool {
  tasks.isolated(() => database.change(rules.no_caller(), (state, tx) => {
    if tx.members.get(member) is not none { panic("only a member who has left has this job") }
    tx.act_for(operator, member)
    tx.allow_when_full()
    withdraw_between(edit state, tx.user_id, first, last)
  })) catch reason {
    Log.line("couldn't withdraw a leaver's recordings from tips {first} to {last}: {reason}")
    return false
  }

  true
}

// Withdraws a member's recordings from the tips whose ids go from `first` through `last`.
fn withdraw_between(edit state: State, member: Str, first: Str, last: Str) {
  batch = state.tips.all_with_key(it => it.voices, member).from(first).through(last).to_list()
  for (id, saved) in take batch {
    var edited = saved
    edited.withdraw_all_by(member)
    state.keep_unless_silent(id, edited)
  }
}
