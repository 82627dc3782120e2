// What each person would do with the item, and so why each party doesn't take it.

import ./directory { Directory, Id }
import ./rules { Cause }

// A delay is counted from the start of that person's offer.
pub type Delay = Duration where it >= 0s

pub type Status = answers_after(Delay) | no_answer | busy | absent

table cause_of(status: Status) -> Cause {
  :absent           => :absent
  :busy             => :busy
  :no_answer        => :unanswered
  :answers_after(_) => :unanswered
}

// Returns the cause that each party's rules are matched against, should they not take the item.
// A group is unanswered if any member is, or else busy if any member is, or else absent.
internal fn causes(directory: Directory, statuses: Map<Text, Status>) -> SideTable<Id, Cause> {
  var found = SideTable<Id, Cause>.filled_by(directory.parties, party => match party.kind {
    :person(_) => cause_of(statuses.get(party.name) else :no_answer)
    :group(_) => :absent
  })

  spread(directory, :unanswered, edit found)
  spread(directory, :busy, edit found)
  found
}

// Passes a cause up to each group that has none but absent yet. Going up from the people gives the
// right answer even where groups contain each other.
fn spread(directory: Directory, cause: Cause, edit found: SideTable<Id, Cause>) {
  proved require cause != :absent

  var pending = List<Id>()
  for party: Id, _ in directory.parties {
    if found[party] == cause { pending.push(party) }
  }

  while pending.pop() is some(member) {
    decreases pending.size + found.items.count(each => each == :absent)

    for group in directory.member_of[member] {
      if found[group] == :absent {
        found[group] = cause
        pending.push(group)
      }
    }
  }
}
