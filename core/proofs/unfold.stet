// What holds of a run between its steps, and during one.

part of unfold

// The visit's chain has come to this party by now.
spec fn is_at(directory: Directory, party: Id, visit: Visit, now: Duration) -> Bool {
  Int(party) < directory.parties.size
    and visit.chain.last.name == directory.parties[party].name
    and visit.chain.last.at <= now
    and if visit.origin is some(origin) { origin.link < directory.link_count }
}

spec fn Run.is_acting(self, party: Id) -> Bool {
  @acting == party and @visits.get(party) is not none
}

spec fn Run.is_idle(self) -> Bool {
  @acting is none and @agenda.wakeups.size == 0 and every party: Id { @visits.get(party) is none }
}

spec fn Run.is_now(self, hop: Hop) -> Bool {
  @ignores_limits or hop.at == @agenda.now < hop.cutoff.at
}

spec fn Run.can_follow(self, party: Id, index: Int) -> Bool {
  @directory.parties.get(Int(party)) is some(owner)
    and owner.routes.get(index) is some(route)
    and @links.is_open(route.link, @agenda.now)
}

// This is a later state of the same run.
spec fn Run.follows(self, earlier: Run) -> Bool {
  @agenda.now >= earlier.agenda.now
    and @was_visited.size == earlier.was_visited.size
    and every index, was in earlier.was_visited.items {
      if was { @was_visited.items[index] }
    }
}

// The same party is still in the middle of the same step.
spec fn Run.keeps_acting(self, earlier: Run) -> Bool {
  @acting == earlier.acting
    and @agenda.now == earlier.agenda.now
    and if @acting is some(party) {
      @visits.get(party) is some(visit)
        and earlier.visits.get(party) is some(was)
        and visit.chain == was.chain
    }
}

// Of the visits, all that has changed is the party's place in its lists of members and rules.
spec fn Run.only_moves_on(self, earlier: Run, party: Id) -> Bool {
  @visits.count() == earlier.visits.count()
    and @visits.is_alone(party) == earlier.visits.is_alone(party)
    and @visits.get(party) is some(visit)
    and earlier.visits.get(party) is some(was)
    and visit == Visit { ..was, next_member: visit.next_member, next_route: visit.next_route }
}
