// Why a hold comes to an end, and does so within its limits.

part of run

// A group that hasn't held counts for more than any queue can have left.
spec fn tries_left(has_held: SideTable<Id, Bool>, queues: Map<Id, Queue>) -> Int {
  claim result >= 0

  (1 << 58) * has_held.items.count(has => not has)
    + queues.entry_list().sum(entry => entry.value.steps_left())
}

// Each queue is of members of a group that has the item, and hasn't gone on to its rules.
spec fn Run.has_true_queues(self) -> Bool {
  (every party, queue in @queues {
    @walk.visits.get(party)?.is_past_members == false
      and @request.directory.parties.get(Int(party))?.kind is some(:group(team))
      and every awaited in queue.people { team.members.has(awaited.member) }
  }) and every party, _ in @history.holds { @has_held.get(party) == true }
}

// Each queue's hold is listed, and its deadline is within the group's limits. No hold is listed as
// lasting past its group's last wait.
spec fn Run.lists_its_holds(self) -> Bool {
  (every party, queue in @queues {
    @history.holds.get(party) is some(hold)
      and @walk.visits.get(party)?.chain == hold.chain
      and queue.deadline <= @request.situation.group_cutoff(hold.chain.last).at
  })
    and every party, hold in @history.holds {
      @waits_until.get(party) is some(until) and hold.ends <= max(@agenda.now, until)
    }
}
