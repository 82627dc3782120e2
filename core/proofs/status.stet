// Why passing causes up from the people gives each group its true cause.

part of status

// Nobody has a cause that they shouldn't.
spec fn is_justified(directory: Directory, statuses: Snapshot, found: [Cause]) -> Bool {
  found.size == directory.parties.size and every index, party in directory.parties {
    (found[index] == :absent or includes(directory.roster, statuses, party.name, found[index]))
      and if party.kind is :person(_) { found[index] == own_cause(statuses, party.name) }
  }
}

// All that has changed is that some absent groups have been given the cause.
spec fn fills_in(directory: Directory, was: [Cause], now: [Cause], cause: Cause) -> Bool {
  was.size == now.size == directory.parties.size and every index in 0..now.size {
    now[index] == was[index] or (was[index] == :absent and now[index] == cause)
  }
}

spec fn is_passed_up(directory: Directory, found: [Cause], index: Int) -> Bool {
  0 <= index < directory.member_of.size and every group in directory.member_of.items[index] {
    found.get(Int(group)) is some(:busy | :unanswered)
  }
}

spec fn is_complete(directory: Directory, found: [Cause]) -> Bool {
  found.size == directory.parties.size and every index, cause in found {
    every group in directory.member_of.items[index] {
      cause == :absent or found[Int(group)] == :unanswered or found[Int(group)] == cause
    }
  }
}

proof fn found_at(roster: Roster, statuses: Snapshot, name: Str, cause: Cause, depth: Depth) {
  require includes_within(roster, statuses, name, cause, depth.levels)

  claim includes(roster, statuses, name, cause)
}

proof fn group_includes(
  directory: Directory,
  statuses: Snapshot,
  member: Id,
  group: Id,
  cause: Cause,
) {
  require Int(member) < directory.parties.size and directory.member_of[member].has(group)
  require includes(directory.roster, statuses, directory.parties[member].name, cause)

  claim directory.parties[group].kind is :group(_)
  claim includes(directory.roster, statuses, directory.parties[group].name, cause)

  roster = directory.roster
  (inner, outer) = (directory.parties[member].name, directory.parties[group].name)
  prove roster.members(outer).has(inner) and roster.person(outer) is none
  prove every depth: Depth {
    if includes_within(roster, statuses, inner, cause, depth.levels) {
      includes(roster, statuses, outer, cause)
    }
  } by {
    levels = max(depth.levels, 0)
    prove includes_within(roster, statuses, inner, cause, levels)
    found_at(roster, statuses, outer, cause, Depth { levels: levels + 1 })
  }
}

proof fn nothing_is_missed(
  directory: Directory,
  statuses: Snapshot,
  found: [Cause],
  index: Int,
  cause: Cause,
  levels: Int,
) {
  require is_justified(directory, statuses, found) and is_complete(directory, found)
  require 0 <= index < found.size and cause != :absent
  require includes_within(directory.roster, statuses, directory.parties[index].name, cause, levels)
  decreases max(levels, 0)

  claim found[index] == cause or found[index] == :unanswered

  party = directory.parties[index]
  if party.kind is :group(team) {
    names = directory.roster.members(party.name)
    if names.find_where(
      name => includes_within(directory.roster, statuses, name, cause, levels - 1)
    ) is some(at) {
      nothing_is_missed(directory, statuses, found, Int(team.members[at].party), cause, levels - 1)
    }
  }
}

proof fn causes_are_true(directory: Directory, statuses: Snapshot, found: [Cause]) {
  require is_justified(directory, statuses, found) and is_complete(directory, found)

  claim every index, party in directory.parties {
    found[index] == true_cause(directory.roster, statuses, party.name)
  } by {
    prove every depth: Depth {
      if includes_within(directory.roster, statuses, party.name, :unanswered, depth.levels) {
        found[index] == :unanswered
      }
    } by {
      nothing_is_missed(directory, statuses, found, index, :unanswered, depth.levels)
    }

    prove every depth: Depth {
      if includes_within(directory.roster, statuses, party.name, :busy, depth.levels) {
        found[index] != :absent
      }
    } by {
      nothing_is_missed(directory, statuses, found, index, :busy, depth.levels)
    }
  }
}

// Each of these is a group, and all of its people are the root's too.
spec fn are_within(directory: Directory, statuses: Snapshot, root: Id, seen: Set<Id>) -> Bool {
  Int(root) < directory.parties.size and every id in seen {
    Int(id) < directory.parties.size
      and directory.parties[id].kind is :group(_)
      and every cause: Cause {
        if includes(directory.roster, statuses, directory.parties[id].name, cause) {
          includes(directory.roster, statuses, directory.parties[root].name, cause)
        }
      }
  }
}

// The party is a group that has been seen, or a person who adds nothing to the cause so far.
spec fn is_counted(
  directory: Directory,
  statuses: Snapshot,
  seen: Set<Id>,
  cause: Cause,
  id: Id,
) -> Bool {
  party = directory.parties.get(Int(id)) else return false
  if party.kind is :group(_) { return seen.has(id) }
  own_cause(statuses, party.name) == :absent or own_cause(statuses, party.name) == :busy == cause
}

spec fn is_searched(
  directory: Directory,
  statuses: Snapshot,
  seen: Set<Id>,
  cause: Cause,
  id: Id,
) -> Bool {
  directory.parties.get(Int(id)) is some(group) and every member in group.members() {
    is_counted(directory, statuses, seen, cause, member.party)
  }
}

proof fn member_is_within(directory: Directory, statuses: Snapshot, group: Id, member: Id) {
  require directory.parties.get(Int(group)) is some(party)
    and any each in party.members() { each.party == member }

  claim Int(member) < directory.parties.size

  spec name = directory.parties[member].name
  claim every cause: Cause {
    if includes(directory.roster, statuses, name, cause) {
      includes(directory.roster, statuses, directory.parties[group].name, cause)
    }
  } by {
    group_includes(directory, statuses, member, group, cause)
  }

  claim if directory.parties[member].kind is :person(_) {
    includes(directory.roster, statuses, name, own_cause(statuses, name))
  }
}

proof fn few_are_seen(directory: Directory, seen: Set<Id>) {
  require every id in seen { Int(id) < directory.parties.size }

  claim seen.size <= directory.parties.size

  pigeonhole_in_range(seen.keys(), id => Int(id), 0, directory.parties.size)
}

proof fn nobody_is_unseen(
  directory: Directory,
  statuses: Snapshot,
  seen: Set<Id>,
  cause: Cause,
  id: Id,
  wanted: Cause,
  levels: Int,
) {
  require every group in seen { is_searched(directory, statuses, seen, cause, group) }
  require is_counted(directory, statuses, seen, cause, id)
  require includes_within(directory.roster, statuses, directory.parties[id].name, wanted, levels)
  decreases max(levels, 0)

  claim wanted == :absent or wanted == :busy == cause

  party = directory.parties[id]
  if party.kind is :group(team) {
    if directory.roster.members(party.name)
          .find_where(name => includes_within(directory.roster, statuses, name, wanted, levels - 1))
        is some(at) {
      nobody_is_unseen(directory, statuses, seen, cause, team.members[at].party, wanted, levels - 1)
    }
  }
}

proof fn search_is_complete(
  directory: Directory,
  statuses: Snapshot,
  seen: Set<Id>,
  cause: Cause,
  root: Id,
) {
  require every group in seen { is_searched(directory, statuses, seen, cause, group) }
  require is_counted(directory, statuses, seen, cause, root)

  spec name = directory.parties[root].name
  claim every wanted: Cause {
    if includes(directory.roster, statuses, name, wanted) {
      wanted == :absent or wanted == :busy == cause
    }
  } by {
    prove every depth: Depth {
      if includes_within(directory.roster, statuses, name, wanted, depth.levels) {
        wanted == :absent or wanted == :busy == cause
      }
    } by {
      nobody_is_unseen(directory, statuses, seen, cause, root, wanted, depth.levels)
    }
  }
}

internal proof fn person_has_own_cause(roster: Roster, statuses: Snapshot, name: Str) {
  require roster.person(name) is not none

  claim true_cause(roster, statuses, name) == own_cause(statuses, name)
}

proof fn includes_alike(
  roster: Roster,
  a: Snapshot,
  b: Snapshot,
  name: Str,
  cause: Cause,
  levels: Int,
) {
  require every person: Text { own_cause(a, person) == own_cause(b, person) }
  decreases max(levels, 0)

  claim includes_within(roster, a, name, cause, levels)
    == includes_within(roster, b, name, cause, levels)

  if levels > 0 {
    prove every member in roster.members(name) {
      includes_within(roster, a, member, cause, levels - 1)
        == includes_within(roster, b, member, cause, levels - 1)
    } by {
      includes_alike(roster, a, b, member, cause, levels - 1)
    }
  }
}

internal proof fn causes_stay(roster: Roster, presence: Presence, name: Str, at: Duration) {
  require presence.changes.is_empty()

  spec first = Snapshot { presence, at: 0s }
  spec later = Snapshot { presence, at }
  claim true_cause(roster, later, name) == true_cause(roster, first, name)

  prove every cause: Cause {
    every depth: Depth {
      includes_within(roster, first, name, cause, depth.levels)
        == includes_within(roster, later, name, cause, depth.levels)
    }
  } by {
    includes_alike(roster, first, later, name, cause, depth.levels)
  }
}
