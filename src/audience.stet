// How many new listeners a retelling would reach. Throughout, `told` is the varieties in which the
// tip can already be heard.
import ./profile { Profile, Variety }

// Most members share their list of languages with many others, so they're counted in groups.
pub type Audience {
  pub readonly members: List<Profile>,
  pub readonly varieties: Set<Variety>,
  sizes: Map<Profile, Int>,
  positions: Map<Variety, List<Size>>,  // Where in `sizes` the groups that list each variety are.
}
  claim every variety: Variety { @varieties.has(variety) == is_listed(@members, variety) }
  // The groups give the same answers as the members would, about routes and about listeners.
  claim every told: [Variety], variety: Variety, other: Variety {
    (any group, _ in @sizes { opens(group, told, variety, other) })
      == any member in @members { opens(member, told, variety, other) }
  }
  claim every told: [Variety], offered: Set<Variety> {
    size_gained(@sizes.entry_list(), told, offered)
      == @members.count(member => gains(member, told, offered))
  }
  claim every variety: Variety, at: Size {
    groups_listing(@positions, variety).has(at)
      == (at < @sizes.size and @sizes.key_at(at).understands.has(variety))
  }

fn groups_listing(positions: Map<Variety, List<Size>>, variety: Variety) -> [Size] {
  if positions.get(variety) is some(found) { found } else { [] }
}

// The order of a member's list doesn't affect reach, and sorted lists make fewer groups to count.
fn group_of(member: Profile) -> Profile {
  claim result.is_volunteer == member.is_volunteer
  claim every variety: Variety {
    result.understands.has(variety) == member.understands.has(variety)
  }

  Profile { ..member, understands: member.understands.sorted() }
}

spec fn gains(member: Profile, told: [Variety], offered: Set<Variety>) -> Bool {
  is_left_out(member, told) and any variety in member.understands { offered.has(variety) }
}

spec fn size_gained(
  groups: [MapEntry<Profile, Int>],
  told: [Variety],
  offered: Set<Variety>,
) -> Int {
  groups.sum(group => if gains(group.key, told, offered) { group.value } else { 0 })
}

pub fn Audience.new(members: [Profile]) -> Audience {
  claim result.members == members

  var audience = Audience { members: [], varieties: Set(), sizes: Map(), positions: Map() }
  for member in members { audience.add(member) }

  audience
}

fn Audience.add(edit self, member: Profile) {
  claim @members == old @members + [member]

  group = group_of(member)
  @members.push(member)
  @varieties.extend(member.understands)
  size = @sizes.get(group)
  if size is none {
    add_position(edit @positions, group.understands, @sizes.size)
  }

  @sizes[group] = (size else 0) + 1
  prove @sizes.has(group)
  prove every earlier, _ in old @sizes { @sizes.has(earlier) }
  prove every told: [Variety], variety: Variety, other: Variety {
    opens(group, told, variety, other) == opens(member, told, variety, other)
  }
}

fn add_position(edit positions: Map<Variety, List<Size>>, listed: [Variety], new: Size) {
  claim every variety: Variety, at: Size {
    groups_listing(positions, variety).has(at)
      == (groups_listing(old positions, variety).has(at) or (at == new and listed.has(variety)))
  }

  for done, each in listed {
    invariant every variety: Variety, at: Size {
      groups_listing(positions, variety).has(at)
        == (groups_listing(old positions, variety).has(at)
          or (at == new and listed[..done].has(variety)))
    }

    positions.get_or_insert(each, []).push(new)
  }
}

// `total` includes `direct`.
pub data Reach { total: Int, direct: Int }

// Counts the members who can't follow the tip now, and could if it were retold in `variety`.
pub fn Audience.reach(self, told: [Variety], variety: Variety) -> Reach {
  claim result.direct == @members.count(member => is_reached_directly(member, told, variety))

  // This counts members and not routes, so nobody counts twice.
  claim result.total == @members.count(member => is_reached(@members, member, told, variety))

  var waiting = @left_out(told)
  spec before = waiting

  var alone = Set<Variety>()
  alone.add(variety)
  direct = @serve_all(edit waiting, alone)
  proof served_are_gained(@sizes.entry_list(), before, waiting, told, alone)

  // Those who stopped waiting are the members who gain, and they're the ones reached.
  prove direct == @members.count(member => gains(member, told, alone))
  prove every member in @members {
    gains(member, told, alone) == is_reached_directly(member, told, variety)
  }

  opened = @varieties_opened(told, variety)
  total = direct + @serve_all(edit waiting, opened)
  proof served_are_gained(@sizes.entry_list(), before, waiting, told, opened)

  // The same goes for both steps together, since `opened` includes `variety`.
  prove total == @members.count(member => gains(member, told, opened))
  prove every member in @members {
    gains(member, told, opened) == is_reached(@members, member, told, variety)
  }

  Reach { total, direct }
}

pub spec fn is_listed(members: [Profile], variety: Variety) -> Bool {
  any member in members { member.understands.has(variety) }
}

pub spec fn is_left_out(member: Profile, told: [Variety]) -> Bool {
  every variety in member.understands { not told.has(variety) }
}

pub spec fn is_reached_directly(member: Profile, told: [Variety], variety: Variety) -> Bool {
  is_left_out(member, told) and member.understands.has(variety)
}

// A two-step route goes through a volunteer whom the retelling reaches directly. That's never the
// one who records it, since they follow the tip already.
pub spec fn is_reached(
  members: [Profile],
  member: Profile,
  told: [Variety],
  variety: Variety,
) -> Bool {
  is_reached_directly(member, told, variety)
    or (is_left_out(member, told) and any relay in members {
      relay.is_volunteer
        and is_reached_directly(relay, told, variety)
        and any common in relay.understands { member.understands.has(common) }
    })
}

spec fn opens(relay: Profile, told: [Variety], variety: Variety, other: Variety) -> Bool {
  relay.is_volunteer and is_reached_directly(relay, told, variety) and relay.understands.has(other)
}

// Returns `variety`, and each one in which another volunteer could then retell the tip.
fn Audience.varieties_opened(self, told: [Variety], variety: Variety) -> Set<Variety> {
  claim every other: Variety {
    result.has(other)
      == (other == variety or any relay in @members { opens(relay, told, variety, other) })
  }

  var opened = Set<Variety>()
  opened.add(variety)
  listing = groups_listing(@positions, variety)
  for done, at in listing {
    invariant every other: Variety {
      opened.has(other)
        == (other == variety
          or any earlier in listing[..done] { opens(@sizes.key_at(earlier), told, variety, other) })
    }

    group = @sizes.key_at(at)
    if group.is_volunteer and not follows_any(group, told) { opened.extend(group.understands) }
  }

  opened
}

// For each group, how many of its members can't follow the tip now, which is all or none.
fn Audience.left_out(self, told: [Variety]) -> List<Int> {
  claim result.size == @sizes.size
  claim every at, count in result {
    count == if is_left_out(@sizes.key_at(at), told) { @sizes.value_at(at) } else { 0 }
  }

  var waiting = @sizes.values()
  for done, variety in told {
    invariant every at, count in waiting {
      count == if is_left_out(@sizes.key_at(at), told[..done]) { @sizes.value_at(at) } else { 0 }
    }

    _ = @serve(edit waiting, variety)
  }

  waiting
}

// Takes the groups that list `variety` out of `waiting`, and returns how many members that was. A
// group that's served again adds nothing, so nobody counts twice.
fn Audience.serve(self, edit waiting: List<Int>, variety: Variety) -> Int {
  proved require waiting.size == @sizes.size
  spec before = old waiting
  claim waiting.size == before.size and result == before.sum() - waiting.sum()
  claim every at, count in waiting {
    count == if @sizes.key_at(at).understands.has(variety) { 0 } else { before[at] }
  }

  var served = 0
  listing = groups_listing(@positions, variety)
  for done, position in listing {
    invariant every at, count in waiting {
      count == if listing[..done].has(at) { 0 } else { before[at] }
    }

    served += replace(edit waiting[position], 0)
  }

  served
}

fn Audience.serve_all(self, edit waiting: List<Int>, offered: Set<Variety>) -> Int {
  proved require waiting.size == @sizes.size
  spec before = old waiting
  claim waiting.size == before.size and result == before.sum() - waiting.sum()
  claim every at, count in waiting {
    count
      == if @sizes.key_at(at).understands.any(each => offered.has(each)) { 0 } else { before[at] }
  }

  var served = 0
  for variety in offered {
    invariant waiting.size == before.size and served == before.sum() - waiting.sum()
    invariant every at, count in waiting {
      is_served =
        @sizes.key_at(at).understands.any(each => offered.has(each) and not _rest.has(each))
      count == if is_served { 0 } else { before[at] }
    }

    served += @serve(edit waiting, variety)
  }

  served
}

// If just the groups that gain were taken out, the number waiting fell by their size.
proof fn served_are_gained(
  groups: [MapEntry<Profile, Int>],
  before: [Int],
  after: [Int],
  told: [Variety],
  offered: Set<Variety>,
) {
  require before.size == groups.size, after.size == groups.size
  require every at, group in groups {
    before[at] - after[at] == if gains(group.key, told, offered) { group.value } else { 0 }
  }

  claim before.sum() - after.sum() == size_gained(groups, told, offered)

  if groups.size > 0 {
    last = groups.size - 1
    served_are_gained(groups[..last], before[..last], after[..last], told, offered)
  }
}

fn follows_any(member: Profile, told: [Variety]) -> Bool {
  member.understands.any(variety => told.has(variety))
}
