// What each person would do with the item, and so why each party doesn't take it.

import ./directory { Directory, Id }
import ./rules { Cause }

pub type Status = no_answer | busy | absent

table cause_of(status: Status) -> Cause {
  :absent    => :absent
  :busy      => :busy
  :no_answer => :unanswered
}

// Returns the cause that each party's rules are matched against, should they not take the item.
internal fn causes(directory: Directory, statuses: Map<Text, Status>) -> SideTable<Id, Cause> {
  SideTable<Id, Cause>.filled_by(directory.parties, party => {
    cause_of(statuses.get(party.name) else :no_answer)
  })
}
