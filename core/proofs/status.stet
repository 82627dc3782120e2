// Why passing causes up from the people gives each group its true cause.

part of status

// Nobody has a cause that they shouldn't.
spec fn is_justified(directory: Directory, statuses: Map<Text, Status>, found: [Cause]) -> Bool {
  found.size == directory.parties.size and every index, party in directory.parties {
    (found[index] == :absent or includes(directory.roster, statuses, party.name, found[index]))
      and if party.kind is :person(_) { found[index] == own_cause(statuses, party.name) }
  }
}

// All that has changed is that some absent groups have been given the cause.
spec fn fills_in(directory: Directory, was: [Cause], now: [Cause], cause: Cause) -> Bool {
  was.size == now.size == directory.parties.size and every index in 0..now.size {
    now[index] == was[index] or (was[index] == :absent and now[index] == cause)
  }
}

spec fn is_passed_up(directory: Directory, found: [Cause], index: Int) -> Bool {
  0 <= index < directory.member_of.size and every group in directory.member_of.items[index] {
    found.get(Int(group)) is some(:busy | :unanswered)
  }
}

spec fn is_complete(directory: Directory, found: [Cause]) -> Bool {
  found.size == directory.parties.size and every index, cause in found {
    every group in directory.member_of.items[index] {
      cause == :absent or found[Int(group)] == :unanswered or found[Int(group)] == cause
    }
  }
}

proof fn found_at(
  roster: Roster,
  statuses: Map<Text, Status>,
  name: Str,
  cause: Cause,
  depth: Depth,
) {
  require includes_within(roster, statuses, name, cause, depth.levels)

  claim includes(roster, statuses, name, cause)
}

proof fn group_includes(
  directory: Directory,
  statuses: Map<Text, Status>,
  member: Id,
  group: Id,
  cause: Cause,
) {
  require Int(member) < directory.parties.size and directory.member_of[member].has(group)
  require includes(directory.roster, statuses, directory.parties[member].name, cause)

  claim directory.parties[group].kind is :group(_)
  claim includes(directory.roster, statuses, directory.parties[group].name, cause)

  roster = directory.roster
  (inner, outer) = (directory.parties[member].name, directory.parties[group].name)
  prove roster.members(outer).has(inner) and roster.person(outer) is none
  prove every depth: Depth {
    if includes_within(roster, statuses, inner, cause, depth.levels) {
      includes(roster, statuses, outer, cause)
    }
  } by {
    levels = max(depth.levels, 0)
    prove includes_within(roster, statuses, inner, cause, levels)
    found_at(roster, statuses, outer, cause, Depth { levels: levels + 1 })
  }
}

proof fn nothing_is_missed(
  directory: Directory,
  statuses: Map<Text, Status>,
  found: [Cause],
  index: Int,
  cause: Cause,
  levels: Int,
) {
  require is_justified(directory, statuses, found) and is_complete(directory, found)
  require 0 <= index < found.size and cause != :absent
  require includes_within(directory.roster, statuses, directory.parties[index].name, cause, levels)
  decreases max(levels, 0)

  claim found[index] == cause or found[index] == :unanswered

  party = directory.parties[index]
  if party.kind is :group(team) {
    names = directory.roster.members(party.name)
    if names.find_where(
      name => includes_within(directory.roster, statuses, name, cause, levels - 1)
    ) is some(at) {
      nothing_is_missed(directory, statuses, found, Int(team.members[at].party), cause, levels - 1)
    }
  }
}

proof fn causes_are_true(directory: Directory, statuses: Map<Text, Status>, found: [Cause]) {
  require is_justified(directory, statuses, found) and is_complete(directory, found)

  claim every index, party in directory.parties {
    found[index] == true_cause(directory.roster, statuses, party.name)
  } by {
    prove every depth: Depth {
      if includes_within(directory.roster, statuses, party.name, :unanswered, depth.levels) {
        found[index] == :unanswered
      }
    } by {
      nothing_is_missed(directory, statuses, found, index, :unanswered, depth.levels)
    }

    prove every depth: Depth {
      if includes_within(directory.roster, statuses, party.name, :busy, depth.levels) {
        found[index] != :absent
      }
    } by {
      nothing_is_missed(directory, statuses, found, index, :busy, depth.levels)
    }
  }
}
