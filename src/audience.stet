// How many new listeners a retelling would reach. Throughout, `told` is the varieties in which the
// tip can already be heard.
import ./profile { Profile, Variety }

// Most members share their list of languages with many others, so they're counted in groups.
pub type Audience {
  pub readonly members: List<Profile>,
  pub readonly varieties: Set<Variety>,
  sizes: Map<Profile, Int>,
}
  claim every variety: Variety { @varieties.has(variety) == is_listed(@members, variety) }
  // The groups give the same answers as the members would, about routes and about listeners.
  claim every told: [Variety], variety: Variety, other: Variety {
    (any group, _ in @sizes { opens(group, told, variety, other) })
      == any member in @members { opens(member, told, variety, other) }
  }
  claim every told: [Variety], offered: Set<Variety> {
    size_gained(@sizes.entry_list(), told, offered)
      == @members.count(member => gains(member, told, offered))
  }

// The order of a member's list doesn't affect reach, and sorted lists make fewer groups to count.
fn group_of(member: Profile) -> Profile {
  claim result.is_volunteer == member.is_volunteer
  claim every variety: Variety {
    result.understands.has(variety) == member.understands.has(variety)
  }

  Profile { ..member, understands: member.understands.sorted() }
}

spec fn gains(member: Profile, told: [Variety], offered: Set<Variety>) -> Bool {
  is_left_out(member, told) and any variety in member.understands { offered.has(variety) }
}

spec fn size_gained(
  groups: [MapEntry<Profile, Int>],
  told: [Variety],
  offered: Set<Variety>,
) -> Int {
  groups.sum(group => if gains(group.key, told, offered) { group.value } else { 0 })
}

pub fn Audience.new(members: [Profile]) -> Audience {
  claim result.members == members

  var audience = Audience { members: [], varieties: Set(), sizes: Map() }
  for member in members { audience.add(member) }

  audience
}

fn Audience.add(edit self, member: Profile) {
  claim @members == old @members + [member]

  group = group_of(member)
  @members.push(member)
  @varieties.extend(member.understands)
  @sizes[group] = (@sizes.get(group) else 0) + 1
  prove @sizes.has(group)
  prove every earlier, _ in old @sizes { @sizes.has(earlier) }
  prove every told: [Variety], variety: Variety, other: Variety {
    opens(group, told, variety, other) == opens(member, told, variety, other)
  }
}

// `total` includes `direct`.
pub data Reach { total: Int, direct: Int }

// Counts the members who can't follow the tip now, and could if it were retold in `variety`.
pub fn Audience.reach(self, told: [Variety], variety: Variety) -> Reach {
  claim result.direct == @members.count(member => is_reached_directly(member, told, variety))

  // This counts members and not routes, so nobody counts twice.
  claim result.total == @members.count(member => is_reached(@members, member, told, variety))

  var alone = Set<Variety>()
  alone.add(variety)
  Reach {
    total: @count_gained(told, @varieties_opened(told, variety)),
    direct: @count_gained(told, alone),
  }
}

pub spec fn is_listed(members: [Profile], variety: Variety) -> Bool {
  any member in members { member.understands.has(variety) }
}

pub spec fn is_left_out(member: Profile, told: [Variety]) -> Bool {
  every variety in member.understands { not told.has(variety) }
}

pub spec fn is_reached_directly(member: Profile, told: [Variety], variety: Variety) -> Bool {
  is_left_out(member, told) and member.understands.has(variety)
}

// A two-step route goes through a volunteer whom the retelling reaches directly. That's never the
// one who records it, since they follow the tip already.
pub spec fn is_reached(
  members: [Profile],
  member: Profile,
  told: [Variety],
  variety: Variety,
) -> Bool {
  is_reached_directly(member, told, variety)
    or (is_left_out(member, told) and any relay in members {
      relay.is_volunteer
        and is_reached_directly(relay, told, variety)
        and any common in relay.understands { member.understands.has(common) }
    })
}

spec fn opens(relay: Profile, told: [Variety], variety: Variety, other: Variety) -> Bool {
  relay.is_volunteer and is_reached_directly(relay, told, variety) and relay.understands.has(other)
}

// Returns `variety`, and each one in which another volunteer could then retell the tip.
fn Audience.varieties_opened(self, told: [Variety], variety: Variety) -> Set<Variety> {
  claim every other: Variety {
    result.has(other)
      == (other == variety or any relay in @members { opens(relay, told, variety, other) })
  }

  var opened = Set<Variety>()
  opened.add(variety)
  for group, _ in @sizes {
    invariant every other: Variety {
      opened.has(other)
        == (other == variety
          or any done, _ in @sizes { not _rest.has(done) and opens(done, told, variety, other) })
    }

    if group.is_volunteer and group.understands.has(variety) and not follows_any(group, told) {
      opened.extend(group.understands)
    }
  }

  opened
}

fn Audience.count_gained(self, told: [Variety], offered: Set<Variety>) -> Int {
  claim result == @members.count(member => gains(member, told, offered))

  var count = 0
  for group, size in @sizes {
    invariant count + size_gained(_rest.entry_list(), told, offered)
      == size_gained(@sizes.entry_list(), told, offered)

    if group.understands.any(variety => offered.has(variety)) and not follows_any(group, told) {
      count += size
    }
  }

  count
}

fn follows_any(member: Profile, told: [Variety]) -> Bool {
  member.understands.any(variety => told.has(variety))
}
