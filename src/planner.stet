// Which retellings a volunteer is asked to record.
import ./audience { Audience, Reach, is_listed, is_reached, is_reached_directly }
import ./closest { can_follow, closest, is_closest }
import ./profile { Profile, Variety }
import ./tip { Tip }

// Retell the recording `source` in `variety`. The result would be `retellings` from the original.
pub data Suggestion { tip: Text, source: Size, variety: Variety, retellings: Int, reach: Reach }

// Many tips are told in the same varieties, so each reach is remembered once it's counted.
pub type Planner {
  pub readonly audience: Audience,
  counted: Map<(List<Variety>, Variety), Reach>,
  remembered: Int,  // How many varieties the keys of `counted` hold in all.
}
  claim every key, reach in @counted { is_exact(reach, @audience.members, key.0, key.1) }
  // A variety that nobody lists changes no reach, so it never causes another count.
  claim every key, _ in @counted {
    every variety in key.0 { is_listed(@audience.members, variety) }
  }

// Past this, the planner forgets its counts and starts again, to stay within a request's memory.
const max_remembered = 200_000

spec fn is_exact(reach: Reach, members: [Profile], told: [Variety], variety: Variety) -> Bool {
  reach.total == members.count(member => is_reached(members, member, told, variety))
    and reach.direct == members.count(member => is_reached_directly(member, told, variety))
}

// The varieties in which a tip can be heard now, or is reserved.
pub spec fn covered(tip: Tip, reserved: [Variety]) -> [Variety] {
  heard = tip.recordings.filter(each => not each.is_outdated and each.note is not none)
  heard.map(each => each.variety) + reserved
}

// Whether a volunteer who listed `listed` could retell the tip in `variety`, for a new listener.
pub spec fn is_needed(
  members: [Profile],
  tip: Tip,
  reserved: [Variety],
  listed: [Variety],
  variety: Variety,
) -> Bool {
  listed.has(variety)
    and tip.recordings.any(recording => can_follow(listed, recording))
    and members.count(member => is_reached_directly(member, covered(tip, reserved), variety)) > 0
}

// How many new listeners the tip would reach in `variety`. This counts members and not routes.
pub spec fn reach_of(members: [Profile], tip: Tip, reserved: [Variety], variety: Variety) -> Int {
  members.count(member => is_reached(members, member, covered(tip, reserved), variety))
}

// A suggestion asks for a needed retelling that's neither made nor reserved, from the volunteer's
// closest recording, and its counts are exact.
pub spec fn is_right(
  each: Suggestion,
  members: [Profile],
  tip: Tip,
  reserved: [Variety],
  listed: [Variety],
) -> Bool {
  is_needed(members, tip, reserved, listed, each.variety)
    and not covered(tip, reserved).has(each.variety)
    and is_closest(tip, listed, each.source)
    and each.retellings == tip.recordings[each.source].retellings + 1
    and is_exact(each.reach, members, covered(tip, reserved), each.variety)
}

pub fn Planner.new(members: [Profile]) -> Planner {
  claim result.audience.members == members

  Planner { audience: Audience(members), counted: Map(), remembered: 0 }
}

// Returns the retellings of a tip that a volunteer could make, and that someone needs. Those who
// list a `reserved` variety need none.
pub fn Planner.suggest(
  edit self,
  id: Str,
  tip: Tip,
  reserved: [Variety],
  listed: [Variety],
) -> List<Suggestion> {
  spec members = old @audience.members
  claim @audience.members == members

  claim every each in result {
    each.tip == id and is_right(each, members, tip, reserved, listed)
  }

  claim result.all_distinct(each => each.variety)
  claim every variety in listed {
    if is_needed(members, tip, reserved, listed, variety) {
      any each in result { each.variety == variety }
    }
  }

  source = closest(tip, listed) else return []
  retellings = tip.recordings[source].retellings + 1
  told = sorted_among(told_in(tip, reserved), @audience.varieties)
  prove every variety: Variety {
    told.has(variety) == (is_listed(members, variety) and covered(tip, reserved).has(variety))
  }

  var found = List<Suggestion>()
  for at, variety in listed {
    invariant every each in found {
      each.tip == id and is_right(each, members, tip, reserved, listed)
    }

    invariant every done in listed[..at] {
      found.any(each => each.variety == done)
        or members.count(member => is_reached_directly(member, covered(tip, reserved), done)) == 0
    }

    proof only_varieties_matter(members, told, covered(tip, reserved), variety)
    if told.has(variety) { continue }
    if found.any(each => each.variety == variety) { continue }  // They listed it twice.
    reach = @reach(told, variety)
    if reach.direct > 0 {
      found.push(Suggestion { tip: id, source, variety, retellings, reach })
    }
  }

  found
}

// Reach depends on which listed varieties a tip is told in, and not on their order or repeats.
proof fn only_varieties_matter(
  members: [Profile],
  one: [Variety],
  other: [Variety],
  variety: Variety,
) {
  require every each: Variety {
    if is_listed(members, each) { one.has(each) == other.has(each) }
  }

  claim members.count(member => is_reached_directly(member, one, variety))
    == members.count(member => is_reached_directly(member, other, variety))
  claim members.count(member => is_reached(members, member, one, variety))
    == members.count(member => is_reached(members, member, other, variety))

  prove every member in members {
    audience.is_left_out(member, one) == audience.is_left_out(member, other)
  }
}

fn Planner.reach(edit self, told: List<Variety>, variety: Variety) -> Reach {
  proved require every each in told { is_listed(@audience.members, each) }
  claim @audience.members == old @audience.members
  claim is_exact(result, @audience.members, told, variety)

  key = (told, variety)
  if @counted.get(key) is some(known) { return known }
  reach = @audience.reach(told, variety)
  if @remembered > max_remembered {
    @counted.clear()
    @remembered = 0
  }

  @remembered += told.size + 1
  @counted[key] = reach
  reach
}

// The varieties in which a tip can be heard now, or is reserved. They may repeat.
pub fn told_in(tip: Tip, reserved: [Variety]) -> List<read Variety> {
  claim every variety: Variety { result.has(variety) == covered(tip, reserved).has(variety) }

  var told = List<read Variety>()
  for recording in tip.recordings {
    if recording.is_playable() { told.push(recording.variety) }
  }

  for variety in reserved { told.push(variety) }
  told
}

// Those of `told` that are in `among`. They're sorted and don't repeat, so more tips share a count.
fn sorted_among(told: [read Variety], among: Set<Variety>) -> List<Variety> {
  claim every variety: Variety {
    result.has(variety) == (among.has(variety) and told.has(variety))
  }

  var sorted = List<Variety>()
  for variety in told {
    if not among.has(variety) { continue }
    at = sorted.partition_point(each => each < variety)
    if at == sorted.size or sorted[at] != variety { sorted.insert(at, variety) }
  }

  sorted
}
