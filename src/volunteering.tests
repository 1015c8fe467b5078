import random
import tasks
import ./samples { listener, spoken, volunteer }
import ./tip { Tip }

fn variety(number: Int) -> Variety { "v{number}" }

// Beto volunteers in v0 to v19, and each of those has a listener who understands nothing else.
fn village() -> State {
  var state = State {}
  state.profiles.put("beto", volunteer(List.filled_by(20, number => variety(number))))
  for number in 0..20 {
    state.profiles.put("listener {number}", listener([variety(number)]))
  }

  state
}

// Beto's suggestions. The test fails if working them out takes more than `memory` bytes.
fn asked_within(state: State, limit: PageSize, memory: Int) -> List<Suggestion> {
  tasks.isolated(limits: tasks.Limits { memory }, () => best_for(state, "beto", limit))
}

test "a volunteer of 20 varieties gets a suggestion from 150,000 tips, in a request's memory" {
  set_time_limit(120s)
  var state = village()
  tip = Tip(spoken("ana", "v0"))
  for number in 0..150_000 { state.tips.put(number.zero_pad(32), tip) }
  expect asked_within(state, 1, 256 << 20).map(each => (each.tip, each.variety))
    == [(0.zero_pad(32), "v1")]
}

// Adds tips that are each told in v0, and retold in `width` varieties that are drawn from `pool`.
fn add_tips(edit state: State, count: Int, width: Int, pool: [Variety]) {
  var rng = random.new(1)
  original = Tip(spoken("ana", "v0"))
  retellings = pool.map(each => spoken("celia", each))
  for number in 0..count {
    var tip = original
    for _ in 0..width { _ = tip.retell(0, retellings[rng.below(pool.size)]) }
    state.tips.put(number.zero_pad(32), tip)
  }
}

// Whatever is kept for each tip, or for each set of varieties, would add up to more than this.
test "suggestions take an eighth of a request's memory, however many tips and varieties there are" {
  set_time_limit(120s)
  (count, width) = each((30_000, 0), (12_000, 3), (2_000, 20), (600, 99))
  var state = village()
  pool = List.filled_by(100, number => Variety("w{number.zero_pad(34)}"))
  for at, some_of in pool.chunks(20) { state.profiles.put("neighbor {at}", listener(copy some_of)) }
  add_tips(edit state, count, width, pool)
  expect asked_within(state, 200, 32 << 20).size == 200
}
