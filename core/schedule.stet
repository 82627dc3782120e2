// Each person's status at any time, and so what they do about an offer.

import ./directory { Directory, Id, Party }
import ./rules { Cause, forever }
import ./status { Change, Status, cause_of }

internal type Schedule {
  statuses: read Map<Text, Status>,
  changes: Map<Text, List<Change>>,  // Each person's changes, in order of time.
}

// A status, and the time of the change that replaces it, or `forever`.
internal data Phase { status: Status, until: Duration }

// Fails with a change that has the same person and time as another.
internal fn Schedule.new(statuses: Map<Text, Status>, changes: [Change]) -> Schedule fails Change {
  var by_person = Map<Text, List<Change>>()
  for change in changes.sorted_by(each => each.at) {
    edit own = by_person.get_or_insert(change.person, [])
    if own.last()?.at == change.at { fail change }
    own.push(change)
  }

  Schedule { statuses, changes: by_person }
}

internal fn Schedule.has_changes(self) -> Bool { not @changes.is_empty() }

// A change takes effect before anything else at its instant.
internal fn Schedule.phase(self, person: Str, at: Duration) -> Phase {
  own = @changes.get(person) else return Phase { status: @first_status(person), until: forever }
  past = own.partition_point(change => change.at <= at)
  Phase {
    status: if past > 0 { own[past - 1].status } else { @first_status(person) },
    until: if past < own.size { own[past].at } else { forever },
  }
}

fn Schedule.first_status(self, person: Str) -> Status { @statuses.get(person) else :no_answer }

internal fn Schedule.cause(self, person: Str, at: Duration) -> Cause {
  cause_of(@phase(person, at).status)
}

// Looks through the group's people, and those of any nested groups, until it finds one who's free.
internal fn Schedule.group_cause(self, directory: Directory, group: Id, at: Duration) -> Cause {
  var cause: Cause = :absent, seen = Set.of([group]), pending: List<Id> = [group]
  while pending.pop() is some(party) {
    :group(team) = directory.parties[party].kind else continue
    for member in team.members {
      Party { name, kind, .. } = directory.parties[member.party]
      if kind is :group(_) {
        if seen.add(member.party) { pending.push(member.party) }
        continue
      }

      match @cause(name, at) {
        :unanswered => return :unanswered
        :busy => cause = :busy
        :absent => {}
      }
    }
  }

  cause
}

// A person refuses an offer by declining it, or by becoming busy or absent.
internal type Reaction = answer | refusal

fn delay_of(status: Status, reaction: Reaction) -> Duration? {
  match (status, reaction) {
    (:answers_after(delay), :answer) | (:declines_after(delay), :refusal) => delay
    (:busy | :absent, :refusal) => 0s
    else => none
  }
}

// Returns when the person first reacts in this way to an offer. At its end, that's too late.
internal fn Schedule.time_of(
  self,
  reaction: Reaction,
  person: Str,
  starts: Duration,
  ends: Duration,
) -> Duration? {
  var at = starts
  while at < ends {
    Phase { status, until } = @phase(person, at)
    if delay_of(status, reaction) is some(delay) and at + delay < min(until, ends) {
      return at + delay
    }

    at = until
  }

  none
}
