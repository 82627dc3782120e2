// What each person would do with the item, and so why each party doesn't take it.

part proofs/status

import ./directory { Directory, Id, Party }
import ./presence { Presence }
import ./roster { Roster }
import ./rules { Cause }
import ./schedule { Schedule }

// A status's delay counts from the offer's start, or from the change that set it if that's later.
pub type Delay = Duration where it >= 0s

pub type Status = answers_after(Delay) | declines_after(Delay) | no_answer | busy | absent

// The time is counted from the item's arrival.
pub data Change { person: Text, at: Delay, status: Status }

internal table cause_of(status: Status) -> Cause {
  :absent            => :absent
  :busy              => :busy
  :no_answer         => :unanswered
  :answers_after(_)  => :unanswered
  :declines_after(_) => :unanswered
}

// Everyone's statuses at one time.
pub spec data Snapshot { presence: Presence, at: Duration }

// The cause that a party's rules are matched against, should they not take the item.
pub spec fn true_cause(roster: Roster, statuses: Snapshot, name: Str) -> Cause {
  opaque

  if includes(roster, statuses, name, :unanswered) { return :unanswered }
  if includes(roster, statuses, name, :busy) { :busy } else { :absent }
}

// The party is a person with this cause, or a group that has one, through any nested groups.
spec fn includes(roster: Roster, statuses: Snapshot, name: Str, cause: Cause) -> Bool {
  any depth: Depth { includes_within(roster, statuses, name, cause, depth.levels) }
}

spec data Depth { levels: Int }

spec fn includes_within(
  roster: Roster,
  statuses: Snapshot,
  name: Str,
  cause: Cause,
  levels: Int,
) -> Bool {
  decreases max(levels, 0)

  if roster.person(name) is not none { return own_cause(statuses, name) == cause }
  levels > 0 and any member in roster.members(name) {
    includes_within(roster, statuses, member, cause, levels - 1)
  }
}

pub spec fn own_cause(statuses: Snapshot, person: Str) -> Cause {
  statuses.presence.cause(person, statuses.at)
}

// Returns each party's cause as the item arrives. A group is unanswered if any member is, or else
// busy if any member is, or else absent.
internal fn causes(directory: Directory, schedule: Schedule) -> SideTable<Id, Cause> {
  spec statuses = Snapshot { presence: schedule.presence, at: 0s }

  claim never panics
  claim result.size == directory.parties.size
  claim every index, party in directory.parties {
    result.items[index] == true_cause(directory.roster, statuses, party.name)
      and if party.kind is :person(_) { result.items[index] == own_cause(statuses, party.name) }
  }

  var found = SideTable<Id, Cause>.filled_by(directory.parties, party => match party.kind {
    :person(_) => schedule.cause(party.name, 0s)
    :group(_) => :absent
  })

  spread(directory, proof_only(statuses), :unanswered, edit found)
  spread(directory, proof_only(statuses), :busy, edit found)
  proof causes_are_true(directory, statuses, found.items)
  found
}

// Passes a cause up to each group that has none but absent yet. Going up from the people gives the
// right answer even where groups contain each other.
fn spread(
  directory: Directory,
  statuses: ProofOnly<Snapshot>,
  cause: Cause,
  edit found: SideTable<Id, Cause>,
) {
  proved require cause != :absent and found.size == directory.parties.size
  proved require is_justified(directory, statuses, found.items)

  claim never panics
  claim fills_in(directory, old found.items, found.items, cause)
  claim is_justified(directory, statuses, found.items)
  claim every index in 0..found.size {
    if found.items[index] == cause { is_passed_up(directory, found.items, index) }
  }

  var pending = List<Id>()
  for party: Id, _ in directory.parties {
    invariant every id in pending { Int(id) < found.size and found[id] == cause }
    invariant every index in 0..Int(party) {
      if found.items[index] == cause {
        any id in pending { Int(id) == index }
      }
    }

    if found[party] == cause { pending.push(party) }
  }

  while pending.pop() is some(member) {
    decreases pending.size + found.items.count(each => each == :absent)
    invariant fills_in(directory, old found.items, found.items, cause)
    invariant is_justified(directory, statuses, found.items)
    invariant every id in pending { Int(id) < found.size and found[id] == cause }
    invariant every index in 0..found.size {
      if found.items[index] == cause {
        is_passed_up(directory, found.items, index) or any id in pending { Int(id) == index }
      }
    }

    spec work = pending.size + found.items.count(each => each == :absent)
    for at, group in directory.member_of[member] {
      invariant pending.size + found.items.count(each => each == :absent) == work
      invariant fills_in(directory, old found.items, found.items, cause)
      invariant is_justified(directory, statuses, found.items) and found[member] == cause
      invariant every id in pending { Int(id) < found.size and found[id] == cause }
      invariant every done in directory.member_of[member][..at] { found[done] != :absent }
      invariant every index in 0..found.size {
        if found.items[index] == cause and index != Int(member) {
          is_passed_up(directory, found.items, index) or any id in pending { Int(id) == index }
        }
      }

      if found[group] == :absent {
        proof group_includes(directory, statuses, member, group, cause)
        found[group] = cause
        pending.push(group)
      }
    }
  }
}

// Returns one group's cause at any time. It looks through the group's people, and those of any
// nested groups, until it finds one who's free.
internal fn group_cause(
  directory: Directory,
  schedule: Schedule,
  group: Id,
  at: Duration,
) -> Cause {
  proved require directory.parties.get(Int(group))?.kind is some(:group(_))

  spec statuses = Snapshot { presence: schedule.presence, at }
  claim never panics
  claim result == true_cause(directory.roster, statuses, directory.parties[group].name)

  var cause: Cause = :absent, seen = Set<Id>(), pending: List<Id> = [group]
  seen.add(group)
  while pending.pop() is some(party) {
    invariant seen.has(group) and every id in pending { seen.has(id) }
    invariant are_within(directory, statuses, group, seen)
    invariant cause == :absent
      or (cause == :busy
        and includes(directory.roster, statuses, directory.parties[group].name, :busy))
    invariant every id in seen {
      pending.has(id) or is_searched(directory, statuses, seen, cause, id)
    }

    decreases pending.size + directory.parties.size - seen.size

    :group(team) = directory.parties[party].kind else continue
    spec work = pending.size - seen.size
    for index, member in team.members {
      invariant pending.size - seen.size == work
      invariant seen.has(group) and seen.has(party) and every id in pending { seen.has(id) }
      invariant are_within(directory, statuses, group, seen)
      invariant cause == :absent
        or (cause == :busy
          and includes(directory.roster, statuses, directory.parties[group].name, :busy))
      invariant every id in seen {
        id == party or pending.has(id) or is_searched(directory, statuses, seen, cause, id)
      }

      invariant every done in team.members[..index] {
        is_counted(directory, statuses, seen, cause, done.party)
      }

      proof member_is_within(directory, statuses, party, member.party)
      Party { name, kind, .. } = directory.parties[member.party]
      if kind is :group(_) {
        if seen.add(member.party) { pending.push(member.party) }
        continue
      }

      match schedule.cause(name, at) {
        :unanswered => return :unanswered
        :busy => cause = :busy
        :absent => {}
      }
    }

    proof few_are_seen(directory, seen)
  }

  proof search_is_complete(directory, statuses, seen, cause, group)
  cause
}
