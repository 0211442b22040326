// Puts each member in at most one group, and finds either one from the other.

pub type Roster<Member: Key + Copy + Owned, Group: Key + Copy + Owned> {
  groups: Map<Member, Group>,
  members: Map<Group, Set<Member>>,
}
  claim every member, group in @groups {
    @members.get(group) is some(members) and members.has(member)
  }
  claim every group, members in @members {
    not members.is_empty() and every member in members { @groups.get(member) == group }
  }

pub fn Roster.new() -> Roster<Member, Group> { Roster { groups: Map(), members: Map() } }

pub fn Roster.group_of(self, member: Member) -> Group? { try @groups.get(member) }

pub fn Roster.has_group(self, group: Group) -> Bool {
  claim result == any member: Member { @group_of(member) == group }

  // A group's first member is the one that the claim says exists.
  prove if @members.get(group) is some(members) { @group_of(members.key_at(0)) == group }
  @members.has(group)
}

// Lends a group's members without copying them, or returns none if it has none.
pub fn Roster.find_group(self, group: Group) -> read Set<Member>? {
  claim every member: Member {
    (result is some(members) and members.has(member)) == (@group_of(member) == group)
  }

  @members.get(group)
}

pub fn Roster.members_of(self, group: Group) -> List<Member> {
  claim every member: Member { result.has(member) == (@group_of(member) == group) }
  claim result.all_distinct(member => member)

  members = @members.get(group) else return []
  members.keys()
}

pub fn Roster.put(edit self, member: Member, group: Group) {
  claim @group_of(member) == group
  claim every other: Member {
    other == member or @group_of(other) == (old self).group_of(other)
  }

  _ = @remove(member)
  @groups[member] = group
  @members.get_or_insert(group, Set()).add(member)
}

// Returns the group that the member was in.
pub fn Roster.remove(edit self, member: Member) -> Group? {
  claim result == (old self).group_of(member) and @group_of(member) is none
  claim every other: Member {
    other == member or @group_of(other) == (old self).group_of(other)
  }

  group = try @groups.swap_remove(member)
  @members[group].swap_remove(member)
  if @members[group].is_empty() { @members.swap_remove(group) }
  group
}
