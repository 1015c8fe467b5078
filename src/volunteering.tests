import tasks
import ./samples { listener, spoken, volunteer }
import ./tip { Tip }

fn variety(number: Int) -> Variety { "v{number}" }

// Beto volunteers in v0 to v19, and each of those has a listener who understands nothing else.
fn village() -> State {
  var state = State {}
  state.profiles.put("beto", volunteer(List.filled_by(20, number => variety(number))))
  for number in 0..20 {
    state.profiles.put("listener {number}", listener([variety(number)]))
  }

  state
}

// Beto's suggestions. The test fails if working them out takes more than `memory` bytes.
fn asked_within(state: State, limit: PageSize, memory: Int) -> List<Suggestion> {
  tasks.isolated(limits: tasks.Limits { memory }, () => best_for(state, "beto", limit))
}

test "a volunteer of 20 varieties gets a suggestion from 150,000 tips, in a request's memory" {
  set_time_limit(120s)
  var state = village()
  tip = Tip(spoken("ana", "v0"))
  for number in 0..150_000 { state.tips.put(number.zero_pad(32), tip) }
  expect asked_within(state, 1, 256 << 20).map(each => (each.tip, each.variety))
    == [(0.zero_pad(32), "v1")]
}
