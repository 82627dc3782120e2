// Each person's status at any time, and so what they do about an offer.

import ./presence { Presence, are_apart, last_change }
import ./rules { Cause, forever }
import ./status { Change, Status, cause_of }

internal type Schedule {
  statuses: read Map<Text, Status>,
  changes: Map<Text, List<Change>>,  // Each person's changes, in order of time.
  internal readonly presence: ProofOnly<Presence>,
}
  claim identical(@statuses, @presence.statuses) and are_filed(@changes, @presence.changes)

// Each change is in its person's list, and those lists have no others and are in order.
spec fn are_filed(by_person: Map<Text, List<Change>>, changes: [Change]) -> Bool {
  (every change in changes {
    by_person.get(change.person) is some(own) and own.has(change)
  })
    and every person, own in by_person {
      (every change in own { change.person == person and changes.has(change) })
        and every j in 0..own.size {
          every i in 0..j { own[i].at < own[j].at }
        }
    }
}

// A status, and the time of the change that replaces it, or `forever`.
internal data Phase { status: Status, until: Duration }

// Fails with a change that has the same person and time as another.
internal fn Schedule.new(statuses: Map<Text, Status>, changes: [Change]) -> Schedule fails Change {
  claim succeeds == are_apart(changes)
  claim if succeeds { identical(result.presence, Presence { statuses, changes }) }

  var by_person = Map<Text, List<Change>>()
  in_order = changes.sorted_by(each => each.at)
  for index, change in in_order {
    invariant are_filed(by_person, in_order[..index]) and are_apart(in_order[..index])

    edit own = by_person.get_or_insert(change.person, [])
    if own.last()?.at == change.at { fail change }
    own.push(change)
  }

  Schedule { statuses, changes: by_person, presence: proof_only(Presence { statuses, changes }) }
}

internal fn Schedule.has_changes(self) -> Bool {
  claim result or @presence.changes.is_empty()

  not @changes.is_empty()
}

// A change takes effect before anything else at its instant.
internal fn Schedule.phase(self, person: Str, at: Duration) -> Phase {
  claim never panics
  claim result.status == @presence.status(person, at)
  claim result.until == forever or at < result.until == @presence.since(person, result.until)
  claim every time: Duration {
    if at <= time < result.until {
      last_change(@presence.changes, person, time) == last_change(@presence.changes, person, at)
    }
  }

  own = @changes.get(person) else return Phase { status: @first_status(person), until: forever }
  past = own.partition_point(change => change.at <= at)
  Phase {
    status: if past > 0 { own[past - 1].status } else { @first_status(person) },
    until: if past < own.size { own[past].at } else { forever },
  }
}

fn Schedule.first_status(self, person: Str) -> Status { @statuses.get(person) else :no_answer }

internal fn Schedule.cause(self, person: Str, at: Duration) -> Cause {
  claim result == @presence.cause(person, at)

  cause_of(@phase(person, at).status)
}

// A person refuses an offer by declining it, or by becoming busy or absent.
internal type Reaction = answer | refusal

fn delay_of(status: Status, reaction: Reaction) -> Duration? {
  match (status, reaction) {
    (:answers_after(delay), :answer) | (:declines_after(delay), :refusal) => delay
    (:busy | :absent, :refusal) => 0s
    else => none
  }
}

internal spec fn reacts(
  presence: Presence,
  reaction: Reaction,
  person: Str,
  starts: Duration,
  time: Duration,
) -> Bool {
  match reaction {
    :answer => presence.answers(person, starts, time)
    :refusal => presence.refuses(person, starts, time)
  }
}

// Returns when the person first reacts in this way to an offer. At its end, that's too late.
internal fn Schedule.time_of(
  self,
  reaction: Reaction,
  person: Str,
  starts: Duration,
  ends: Duration,
) -> Duration? {
  proved require starts >= 0s

  claim never panics
  claim if result is some(at) {
    starts <= at < ends and reacts(@presence, reaction, person, starts, at)
  }

  claim every time: Duration {
    if starts <= time < (result else ends) { not reacts(@presence, reaction, person, starts, time) }
  }

  var at = starts
  while at < ends {
    invariant starts <= at and (at >= ends or at == max(starts, @presence.since(person, at)))
    invariant every time: Duration {
      if starts <= time < min(at, ends) { not reacts(@presence, reaction, person, starts, time) }
    }

    decreases forever.micros() - at.micros()

    Phase { status, until } = @phase(person, at)
    if delay_of(status, reaction) is some(delay) and at + delay < min(until, ends) {
      return at + delay
    }

    at = until
  }

  none
}
