import random
import tasks
import ./samples { listener, spoken, volunteer }
import ./tip { Tip }

fn variety(number: Int) -> Variety { "v{number}" }

// Beto volunteers in v0 to v19, and each of those has a listener who understands nothing else.
fn with_twenty_listeners() -> State {
  var state = State {}
  state.profiles.put("beto", volunteer(List.filled_by(20, number => variety(number))))
  for number in 0..20 {
    state.profiles.put("listener {number}", listener([variety(number)]))
  }

  state
}

// Beto's suggestions. The test fails if working them out takes more than `memory` bytes.
fn asked_within(state: State, limit: PageSize, memory: Int) -> List<Suggestion> {
  tasks.isolated(
    limits: tasks.Limits { memory },
    () => best_for(state, "beto", limit, Moment.epoch()),
  )
}

test "a volunteer of 20 varieties gets a suggestion from 150,000 tips, in a request's memory" {
  set_time_limit(120s)
  var state = with_twenty_listeners()
  tip = Tip(spoken("ana", "v0"))
  for number in 0..150_000 { state.tips.put(number.zero_pad(32), tip) }
  expect asked_within(state, 1, 256 << 20).map(each => (each.tip, each.variety))
    == [(0.zero_pad(32), "v1")]
}

// Adds tips that are each told in v0, and retold in `width` varieties that are drawn from `pool`.
fn add_tips(edit state: State, count: Int, width: Int, pool: [Variety]) {
  var rng = random.new(1)
  original = Tip(spoken("ana", "v0"))
  retellings = pool.map(each => spoken("celia", each))
  for number in 0..count {
    var tip = original
    for _ in 0..width { _ = tip.retell(0, retellings[rng.below(pool.size)]) }
    state.tips.put(number.zero_pad(32), tip)
  }
}

// Whatever is kept for each tip, or for each set of varieties, would add up to more than this.
test "suggestions take an eighth of a request's memory, however many tips and varieties there are" {
  set_time_limit(120s)
  (count, width) = each((30_000, 0), (12_000, 3), (2_000, 20), (600, 99))
  var state = with_twenty_listeners()
  pool = List.filled_by(100, number => Variety("w{number.zero_pad(34)}"))
  for at, some_of in pool.chunks(20) { state.profiles.put("neighbor {at}", listener(copy some_of)) }
  add_tips(edit state, count, width, pool)
  expect asked_within(state, 200, 32 << 20).size == 200
}

// Each of `members` lists one to three of `pool` varieties, and every tenth volunteers. Each tip is
// told in `width` of those. Beto volunteers in the first 20.
fn mixed_store(members: Int, pool: Int, tips: Int, width: Int) -> State {
  var state = State {}
  var rng = random.new(1)
  var varieties = List.filled_by(pool, number => variety(number))
  state.profiles.put("beto", volunteer(copy varieties[..20]))
  for number in 0..members {
    rng.shuffle(edit varieties)
    understands = copy varieties[..1 + rng.below(3)]
    state.profiles.put("{number}", Profile { understands, is_volunteer: number % 10 == 0 })
  }

  for number in 0..tips {
    rng.shuffle(edit varieties)
    var tip = Tip(spoken("ana", varieties[0]))
    for each in varieties[1..width] { _ = tip.retell(0, spoken("ana", each)) }
    state.tips.put(number.zero_pad(32), tip)
  }

  state
}

// Beto's suggestions. The test fails if working them out takes more than `cpu`. A test measures
// that in steps, so it's the same on any machine.
fn asked_in_time(state: State, cpu: Duration) -> List<Suggestion> {
  tasks.isolated(
    limits: tasks.Limits { cpu: :total(cpu) },
    () => best_for(state, "beto", 200, Moment.epoch()),
  )
}

// Going through every group of members for each count gives these answers too, but takes over 8 s.
test "one account's 20,000 mixes of varieties don't make a volunteer wait" {
  set_time_limit(120s)
  asked = asked_in_time(mixed_store(members: 300, pool: 40, tips: 20_000, width: 4), 2s)
  expect asked[..2].map(each => (each.tip, each.variety, each.reach.total, each.reach.direct))
    == [(6_238.zero_pad(32), "v2", 84, 11), (640.zero_pad(32), "v2", 83, 11)]
  expect asked.sum(each => each.tip.to_int() else panic("ids are numbers")) == 1_836_239
  expect asked.sum(each => each.reach.total) == 16_287
  expect asked.sum(each => each.reach.direct) == 2_089
}

// No two tips share a count here, so only quick counting helps, whatever the store's shape.
test "500 tips in new mixes take under a second, with up to 5,000 members" {
  set_time_limit(120s)
  (members, pool, width) = (each(1_000, 5_000), each(25, 200), each(4, 12))
  expect not asked_in_time(mixed_store(members, pool, 500, width), 1s).is_empty()
}
