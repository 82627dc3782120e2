// Why a hold comes to an end, and does so within its limits.

part of run

// A group that hasn't held counts for more than any queue can have left.
spec fn tries_left(has_held: SideTable<Id, Bool>, queues: Map<Id, Queue>) -> Int {
  claim result >= 0

  (1 << 58) * has_held.items.count(has => not has)
    + queues.entry_list().sum(entry => entry.value.steps_left())
}

// The queue is of members of a group that has the item, and hasn't gone on to its rules.
spec fn is_queue_at(request: Request, visits: Visits, party: Id, queue: Queue) -> Bool {
  visits.get(party)?.is_past_members == false
    and request.directory.parties.get(Int(party))?.kind is some(:group(team))
    and every awaited in queue.people { team.members.has(awaited.member) }
}

// The queue's hold is listed, and its deadline is within the group's limits.
spec fn is_listed(
  situation: Situation,
  visits: Visits,
  holds: Map<Id, Hold>,
  party: Id,
  queue: Queue,
) -> Bool {
  holds.get(party) is some(hold)
    and visits.get(party)?.chain == hold.chain
    and queue.deadline <= situation.group_cutoff(hold.chain.last).at
}

// Returns the time by which the party has to go on, if it has the item.
spec fn last_chance(
  situation: Situation,
  visits: Visits,
  queues: Map<Id, Queue>,
  party: Id,
) -> Duration? {
  hop = (try visits.get(party)).chain.last
  if queues.has(party) { situation.group_cutoff(hop).at } else { hop.cutoff.at }
}

// What's done beneath this hop is over by the time that the party has to go on.
spec fn Run.is_within(self, party: Id, hop: Hop) -> Bool {
  @ignores_limits()
    or (last_chance(@request.situation, @walk.visits, @queues, party) is some(last)
      and hop.cutoff.at <= last)
}
