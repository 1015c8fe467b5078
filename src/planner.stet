// Which retellings a volunteer is asked to record.
import ./audience { Audience, Reach, is_reached, is_reached_directly }
import ./closest { can_follow, closest, is_closest }
import ./profile { Profile, Variety }
import ./tip { Tip }

// Retell the recording `source` in `variety`. The result would be `retellings` from the original.
pub data Suggestion { tip: Text, source: Size, variety: Variety, retellings: Int, reach: Reach }

// Many tips are told in the same varieties, so each reach is only counted once.
pub type Planner { pub readonly audience: Audience, counted: Map<(List<Variety>, Variety), Reach> }
  claim every key, reach in @counted { is_exact(reach, @audience.members, key.0, key.1) }

spec fn is_exact(reach: Reach, members: [Profile], told: [Variety], variety: Variety) -> Bool {
  reach.total == members.count(member => is_reached(members, member, told, variety))
    and reach.direct == members.count(member => is_reached_directly(member, told, variety))
}

pub fn Planner.new(members: [Profile]) -> Planner {
  claim result.audience.members == members

  Planner { audience: Audience(members), counted: Map() }
}

// Returns the retellings of a tip that a volunteer could make, and that someone needs.
pub fn Planner.suggest(edit self, id: Str, tip: Tip, listed: [Variety]) -> List<Suggestion> {
  spec members = old @audience.members
  claim @audience.members == members

  // They're only asked to work between varieties that they listed, from a current recording.
  claim every each in result {
    each.tip == id and listed.has(each.variety) and can_follow(listed, tip.recordings[each.source])
  }

  // The source is their closest recording, and no retelling is asked for twice.
  claim every each in result {
    is_closest(tip, listed, each.source)
      and each.retellings == tip.recordings[each.source].retellings + 1
  }

  claim result.all_distinct(each => each.variety)
  claim every each in result { is_exact(each.reach, members, told_in(tip), each.variety) }

  // Nobody is asked for a recording that has no new listener, or that exists already.
  claim every each in result { each.reach.direct > 0 and not told_in(tip).has(each.variety) }

  // No retelling that they could make for a new listener is left out.
  claim if tip.recordings.any(recording => can_follow(listed, recording)) {
    every variety in listed {
      result.any(each => each.variety == variety)
        or members.count(member => is_reached_directly(member, told_in(tip), variety)) == 0
    }
  }

  source = closest(tip, listed) else return []
  retellings = tip.recordings[source].retellings + 1
  told = told_in(tip)
  var found = List<Suggestion>()
  for at, variety in listed {
    invariant every each in found {
      each.tip == id and each.source == source and listed.has(each.variety)
    }

    invariant every done in listed[..at] {
      found.any(each => each.variety == done)
        or members.count(member => is_reached_directly(member, told, done)) == 0
    }

    if told.has(variety) { continue }
    if found.any(each => each.variety == variety) { continue }  // They listed it twice.
    reach = @reach(told, variety)
    if reach.direct > 0 {
      found.push(Suggestion { tip: id, source, variety, retellings, reach })
    }
  }

  found
}

fn Planner.reach(edit self, told: List<Variety>, variety: Variety) -> Reach {
  claim @audience.members == old @audience.members
  claim is_exact(result, @audience.members, told, variety)

  key = (told, variety)
  if @counted.get(key) is some(known) { return known }
  reach = @audience.reach(told, variety)
  @counted[key] = reach
  reach
}

// The varieties in which a tip can be heard now. They're sorted, so that more tips share a count.
fn told_in(tip: Tip) -> List<Variety> {
  claim every variety: Variety {
    result.has(variety) == any recording in tip.recordings { can_follow([variety], recording) }
  }

  var told = List<Variety>()
  for recording in tip.recordings {
    if recording.is_playable() { told.push_unique(recording.variety) }
  }

  told.sort()
  told
}

// Puts the largest reach first. A tie goes to the one with more direct listeners, then to the one
// with fewer retellings, and otherwise keeps its order.
pub fn rank(edit suggestions: List<Suggestion>) {
  claim is_permutation(suggestions, old suggestions)
  claim every at in 1..suggestions.size {
    suggestions[at - 1].reach.total >= suggestions[at].reach.total
  }

  suggestions.sort_by(each => (-each.reach.total, -each.reach.direct, each.retellings))
}
