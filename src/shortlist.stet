// The best of the suggestions that have been offered so far. It holds no more than will be shown.
import ./planner { Suggestion }
import ./profile { Variety }
import ./views { PageSize }

pub type Shortlist { pub readonly best: List<Suggestion>, pub readonly limit: PageSize }
  claim @best.size <= @limit and is_ranked(@best)

pub fn Shortlist.new(limit: PageSize) -> Shortlist {
  claim result.best.is_empty() and result.limit == limit

  Shortlist { best: [], limit }
}

pub spec fn is_ranked(suggestions: [Suggestion]) -> Bool {
  every at, later in suggestions {
    every earlier in suggestions[..at] {
      (earlier.reach.total, earlier.reach.direct, later.retellings)
        >= (later.reach.total, later.reach.direct, earlier.retellings)
    }
  }
}

pub spec fn asks_for(suggestions: [Suggestion], id: Str, variety: Variety) -> Bool {
  any each in suggestions { each.tip == id and each.variety == variety }
}

pub spec fn has_no_repeats(suggestions: [Suggestion]) -> Bool {
  suggestions.all_distinct(each => (each.tip, each.variety))
}

// The list is full, and nothing in it reaches fewer listeners than `reach`.
pub spec fn Shortlist.is_closed_to(self, reach: Int) -> Bool {
  @best.size == @limit and every each in @best { each.reach.total >= reach }
}

spec fn Shortlist.has_considered(self, each: Suggestion) -> Bool {
  @best.has(each) or @is_closed_to(each.reach.total)
}

pub fn Shortlist.offer_all(edit self, offered: [Suggestion]) {
  spec before = old self
  claim @limit == before.limit
  claim every each in @best { before.best.has(each) or offered.has(each) }
  claim if has_no_repeats(before.best + offered) { has_no_repeats(@best) }

  // Whatever is dropped reaches no more than all that's kept, now or later.
  claim every each in before.best { @has_considered(each) }
  claim every each in offered { @has_considered(each) }
  claim every reach: Int {
    if before.is_closed_to(reach) { @is_closed_to(reach) }
  }

  for at, new in offered {
    invariant every each in @best { before.best.has(each) or offered[..at].has(each) }

    @offer(new)
  }
}

// Adds a suggestion in its place, and drops the last one if there are then too many.
fn Shortlist.offer(edit self, new: Suggestion) {
  spec before = old self
  claim @limit == before.limit
  claim every each in @best { before.best.has(each) or each == new }
  claim if has_no_repeats(before.best) and not asks_for(before.best, new.tip, new.variety) {
    has_no_repeats(@best)
  }

  claim every each in before.best { @has_considered(each) }
  claim @has_considered(new)
  claim every reach: Int {
    if before.is_closed_to(reach) { @is_closed_to(reach) }
  }

  at = @best.partition_point(each => rank_of(each) <= rank_of(new))
  prove @best.is_partitioned(each => rank_of(each) <= rank_of(new))
  prove every each in @best[..at] { rank_of(each) <= rank_of(new) }
  prove every each in @best[at..] { rank_of(each) > rank_of(new) }
  if at == @limit { return }
  @best.insert(at, new)
  prove is_ranked(@best)
  @best.truncate(@limit)
}

// The largest reach comes first. A tie goes to the one with more direct listeners, then to the one
// with fewer retellings, and then to the one that was offered first.
fn rank_of(each: Suggestion) -> (Int, Int, Int) {
  (-each.reach.total, -each.reach.direct, each.retellings)
}
