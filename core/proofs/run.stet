// What's true of a run between its steps, and during one.

part of run

spec fn Run.has_true_visits(self) -> Bool {
  every party: Id {
    if @walk.visits.get(party) is some(visit) { is_at(@request, party, visit, @agenda.now) }
  }
}

spec fn Run.has_true_stops(self) -> Bool {
  every (party, visit) in @stops.visits.items() {
    is_at(@request, party, visit, @agenda.now)
      and has_visited(@request, @walk.was_visited, party, visit)
  }
}

// A visit that has nothing to wait for has one wakeup, unless it's acting. No other has any, and
// none is due before its party's waits are over.
spec fn Run.has_one_wakeup_each(self) -> Bool {
  (every party: Id {
    @agenda.count_for(party) == Int(@walk.visits.is_alone(party) and @acting != party)
  })
    and every wakeup in @agenda.wakeups.items() {
      @waits_until.get(wakeup.party) is some(until) and until <= wakeup.at
    }
}

// The visit's chain has come to this party by now, and its cause is one that the party has had.
spec fn is_at(request: Request, party: Id, visit: Visit, now: Duration) -> Bool {
  request.leads_to(party, visit.chain)
    and visit.chain.last.at <= now
    and (if visit.cause is some(cause) { request.situation.has_had(visit.chain.last, cause, now) })
    and if visit.may_fall_back { has_no_member(visit.chain.all_hops()) }
}

spec fn has_grown(earlier: SideTable<Id, Bool>, later: SideTable<Id, Bool>) -> Bool {
  earlier.size == later.size and every index, was in earlier.items {
    if was { later.items[index] }
  }
}

spec fn Run.outlasts_offers(self) -> Bool {
  every offer in @history.timeline.offers { @agenda.reaches(offer.ends) }
}

spec fn Run.is_acting(self, party: Id) -> Bool { @acting == party and @walk.has(party) }

spec fn Run.is_idle(self) -> Bool {
  @acting is none
    and @agenda.wakeups.size == 0
    and every party: Id { @walk.visits.get(party) is none }
}

// The hop is happening now, and in time. Once limits are ignored, it's under one that had run out.
spec fn Run.is_now(self, hop: Hop) -> Bool {
  if @ignores_limits() { hop.cutoff.at <= @ended } else { hop.at == @agenda.now < hop.cutoff.at }
}

// The party is acting, and has nothing to wait for.
spec fn Run.is_ready(self, party: Id) -> Bool {
  @is_acting(party) and @walk.visits.is_alone(party) and @waits_until[party] <= @agenda.now
}

spec fn Run.may_try_members(self, party: Id, team: Team) -> Bool {
  @is_acting(party)
    and @request.party(party).kind == :group(team)
    and not @walk.at(party).is_past_members
    and @has_time(group_deadline(@walk.at(party).chain.last, team).at)
}

// The group has looked through its members, and sent the item nowhere.
spec fn Run.had_nobody_to_try(self, earlier: Run, party: Id) -> Bool {
  @walk.only_moves_on(earlier.walk, party)
    and has_no_members_left(@request.party(party), @walk.at(party))
    and identical(@waits_until, earlier.waits_until)
    and @work_left() <= earlier.work_left()
}

// The visit is a new one, which the acting party may start now.
spec fn Run.may_arrive(self, party: Id, visit: Visit) -> Bool {
  is_at(@request, party, visit, @agenda.now)
    and @is_now(visit.chain.last)
    and may_start(@request, @walk.was_visited, party, visit)
    and visit.next_route == 0
    and not visit.is_past_members
    and not @walk.has(party)
    and @acting == visit.origin?.party
    and if visit.origin is some(origin) {
      @walk.visits.get(origin.party) is some(above)
        and above.chain.length() < visit.chain.length()
        and @is_within(origin.party, visit.chain.last)
    }
}

// In the plan, this time is now, or else the end of an offer that's within the chain's limits.
spec fn Run.may_ring_until(self, chain: Chain, until: Duration) -> Bool {
  @agenda.now <= until
    and (@ignores_limits()
      or (until <= chain.last.cutoff.at
        and (until == @agenda.now
          or any offer in @history.timeline.offers { offer.ends == until })))
}

// The acting party may send the item to the target now, by this chain.
spec fn Run.may_send(self, origin: Origin, target: Id, chain: Chain, may_fall_back: Bool) -> Bool {
  @acting == origin.party
    and @walk.visits.get(origin.party) is some(visit)
    and @request.directory.parties.get(Int(target))?.name == chain.last.name
    and @request.directory.destinations.get(origin.link) is some(:party(id))
    and id == target
    and chain.all_hops() == visit.chain.all_hops() + [chain.last]
    and @request.situation.is_step(visit.chain.last, chain.last)
    and (if may_fall_back { visit.may_fall_back and chain.last.reason != :member })
    and chain.last.at <= @agenda.now
    and @is_now(chain.last)
    and @is_within(origin.party, chain.last)
}

// This is a later state of the same search.
spec fn Run.keeps_the_plan(self, earlier: Run) -> Bool {
  identical(@history, earlier.history) and @ignores_limits() and every person: Text {
    if earlier.has_found(person) { @has_found(person) }
  }
}

// This is a later state of the same run.
spec fn Run.follows(self, earlier: Run) -> Bool {
  @agenda.now >= earlier.agenda.now
    and @ignores_limits() == earlier.ignores_limits()
    and has_grown(earlier.walk.was_visited, @walk.was_visited)
    and (if @ignores_limits() {
      @keeps_the_plan(earlier) and @stops.visits.size == earlier.stops.visits.size
    })
    and if earlier.outlasts_offers() { @outlasts_offers() }
}

// The same party is still in the middle of the same step.
spec fn Run.keeps_acting(self, earlier: Run) -> Bool {
  @acting == earlier.acting
    and @agenda.now == earlier.agenda.now
    and if @acting is some(party) {
      @walk.visits.get(party) is some(visit)
        and earlier.walk.visits.get(party) is some(was)
        and visit.chain == was.chain
        and visit.is_past_members == was.is_past_members
    }
}

spec fn Run.keeps_its_place(self, earlier: Run) -> Bool {
  if @acting is some(party) { @walk.visits.get(party) == earlier.walk.visits.get(party) }
}

// This falls with each wakeup, so the agenda runs out. Following a link, or a hold's try, adds at
// most a visit and two wakeups, and ending a visit adds at most one.
spec fn Run.work_left(self) -> Int {
  3 * (@walk.links.room() + tries_left(@has_held, @queues))
    + @walk.visits.count()
    + @agenda.wakeups.size
}
