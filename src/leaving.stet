// Deleting the data of a member who has left. Their profile and reservations go at once, and a job
// then withdraws their recordings. The job saves no progress of its own, since a full server may
// only accept removals.
import error
import tasks
import server/http
import server/jobs
import server/members
import server/rules
import server/saved_state { Operator, Tx }
import ./state { database, State }

// Each job holds the id of a member who has left.
data Leavers {}
Leavers is jobs.Queue { name = "leavers" }

// A try goes through all of the member's tips, however long that takes.
const until_done = jobs.Options {
  waits: [1s, 2s, 5s, 10s],
  give_up: :not_ever,
  try_timeout: forever,
  limits: tasks.Limits {},
}

pub fn add_jobs(edit router: http.Router<Text>) {
  // This finds nothing to do unless an earlier build removed the member. The library then deletes
  // the replies that it kept for their idempotency keys.
  members.on_removed(edit router, database, (state, tx, _) => begin(edit state, edit tx))
  database.background(
    edit router,
    operator => Leavers {}.run_calls(
      database,
      :exact,
      job => withdraw_all(operator, job.value),
      until_done,
    ),
  )
}

// Begins deleting the data of the member that `tx` is for. A repeat changes nothing.
pub fn begin(edit state: State, edit tx: Tx) {
  tx.allow_when_full()
  member = tx.user_id
  state.remove_member(member)
  if state.tips.count_by(it => it.voices, member) > 0 and Leavers {}.count_for(tx, member) == 0 {
    Leavers {}.add(edit tx, member, member)
  }
}

// A tip's row can be large, and other writers wait for each change.
const tips_per_change = 20

// Fails if any tip couldn't be changed, but only after trying all of the others.
fn withdraw_all(operator: Operator, member: Str) {
  var last = ""
  while not tasks.is_canceled() {
    batch = database.state().tips
      .all_with_key(it => it.voices, member)
      .after(last)
      .limit(tips_per_change)
      .keys()
    last = batch.last() else break

    // There may be room for each tip by itself, though not for all of them together.
    if not try_withdrawing(operator, member, batch[0], last) and batch.size > 1 {
      for id in batch { _ = try_withdrawing(operator, member, id, id) }
    }
  }

  remaining = database.state().tips.count_by(it => it.voices, member)
  if remaining > 0 {
    fail error.other("{remaining} tips still have a leaver's recordings")
  }
}

// Withdraws the member's recordings from a range of tips in one change, and returns whether that's
// saved. Running out of memory ends only the change.
fn try_withdrawing(operator: Operator, member: Str, first: Str, last: Str) -> Bool {
  tasks.isolated(() => database.change(rules.no_caller(), (state, tx) => {
    if tx.members.get(member) is not none { panic("only a member who has left has this job") }
    tx.act_for(operator, member)
    tx.allow_when_full()
    state.withdraw_between(tx.user_id, first, last)
  })) catch reason {
    Log.line("couldn't withdraw a leaver's recordings from tips {first} to {last}: {reason}")
    return false
  }

  true
}
