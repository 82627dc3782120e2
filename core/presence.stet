// Everyone's statuses and changes, just as the user gave them. Claims are stated in these terms, so
// that they don't depend on how a Schedule stores them.

import ./rules { Cause }
import ./status { Change, Status }

pub spec data Presence { statuses: Map<Text, Status>, changes: List<Change> }

// Nobody has two changes at one time.
pub spec fn are_apart(changes: [Change]) -> Bool {
  every change in changes {
    changes.count(other => other.person == change.person and other.at == change.at) == 1
  }
}

// Returns the person's latest change that has taken effect by this time.
pub spec fn last_change(changes: [Change], person: Str, time: Duration) -> Change? {
  opaque

  claim if result is some(found) {
    changes.has(found) and found.person == person and found.at <= time
  }

  claim every change in changes {
    if change.person == person and change.at <= time {
      result is some(found) and change.at <= found.at
    }
  }

  last = try changes.last()
  other = last_change(changes[..changes.size - 1], person, time)
  if last.person != person or last.at > time { return other }
  if other is some(found) and found.at > last.at { other } else { last }
}

pub spec fn Presence.status(self, person: Str, time: Duration) -> Status {
  if last_change(@changes, person, time) is some(change) { return change.status }
  @statuses.get(person) else :no_answer
}

// Returns when the status that the person has at this time was set.
pub spec fn Presence.since(self, person: Str, time: Duration) -> Duration {
  if last_change(@changes, person, time) is some(change) { change.at } else { 0s }
}

pub spec fn Presence.cause(self, person: Str, time: Duration) -> Cause {
  match @status(person, time) {
    :absent => :absent
    :busy => :busy
    else => :unanswered
  }
}

// The person would answer, at this time, an offer that began at `starts`.
pub spec fn Presence.answers(self, person: Str, starts: Duration, time: Duration) -> Bool {
  @status(person, time) is :answers_after(delay)
    and max(starts, @since(person, time)) + delay == time
}

// The person would decline that offer at this time, or is busy or absent then.
pub spec fn Presence.refuses(self, person: Str, starts: Duration, time: Duration) -> Bool {
  match @status(person, time) {
    :busy | :absent => true
    :declines_after(delay) => max(starts, @since(person, time)) + delay == time
    else => false
  }
}
