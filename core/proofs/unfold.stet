// What holds of a run between its steps, and during one.

part of unfold

// The visit's chain has come to this party by now, and its cause is one that the party has had.
spec fn is_at(request: Request, party: Id, visit: Visit, now: Duration) -> Bool {
  request.leads_to(party, visit.chain)
    and visit.chain.last.at <= now
    and (if visit.cause is some(cause) { request.situation.has_had(visit.chain.last, cause, now) })
    and (if visit.may_fall_back { has_no_member(visit.chain.all_hops()) })
    and if visit.origin is some(origin) {
      request.directory.destinations.get(origin.link) is some(:party(id)) and id == party
    }
}

// The item has been to each party on the visit's chain, and to those whose links it has passed.
spec fn has_visited(
  request: Request,
  was_visited: SideTable<Id, Bool>,
  party: Id,
  visit: Visit,
) -> Bool {
  owner = request.directory.parties.get(Int(party)) else return false
  was_visited.get(party) == true
    and request.is_all_marked(was_visited, visit.chain)
    and (every index, member in owner.members() {
      if index < visit.next_member { was_visited.get(member.party) == true }
    })
    and every index, route in owner.routes {
      if index < visit.next_route {
        visit.cause is some(cause)
          and is_behind(request.situation, was_visited, route, cause, visit.chain.last.reason)
      }
    }
}

// The rule doesn't apply, or else it leads to a party that has had the item.
spec fn is_behind(
  situation: Situation,
  was_visited: SideTable<Id, Bool>,
  route: Route,
  cause: Cause,
  arrived: Reason,
) -> Bool {
  if situation.applies(route.rule, cause, arrived) {
    route.destination is :party(target) and was_visited.get(target) == true
  }
}

// A link has never been followed or closed, unless it leads to a party that has had the item.
spec fn lead_to_visited(links: Links, request: Request, was_visited: SideTable<Id, Bool>) -> Bool {
  every link, window in links.followed {
    (window.at < 0s and not links.closed[link])
      or (request.directory.destinations.get(link) is some(:party(target))
        and was_visited.get(target) == true)
  }
}

spec fn has_visited_before(
  request: Request,
  was_visited: SideTable<Id, Bool>,
  chain: Chain,
) -> Bool {
  every hop in chain.all_hops() {
    hop.name == chain.last.name or request.is_marked(was_visited, hop.name)
  }
}

spec fn has_grown(earlier: SideTable<Id, Bool>, later: SideTable<Id, Bool>) -> Bool {
  earlier.size == later.size and every index, was in earlier.items {
    if was { later.items[index] }
  }
}

spec fn Run.outlasts_offers(self) -> Bool {
  every offer in @history.timeline.offers { @agenda.reaches(offer.ends) }
}

spec fn Run.is_acting(self, party: Id) -> Bool {
  @acting == party and @visits.get(party) is not none
}

spec fn Run.is_idle(self) -> Bool {
  @acting is none and @agenda.wakeups.size == 0 and every party: Id { @visits.get(party) is none }
}

// The hop is happening now, and in time. Once limits are ignored, it's under one that had run out.
spec fn Run.is_now(self, hop: Hop) -> Bool {
  if @ignores_limits { hop.cutoff.at <= @ended } else { hop.at == @agenda.now < hop.cutoff.at }
}

spec fn Run.is_next_member(self, party: Id, team: Team, member: Member) -> Bool {
  @visits.get(party) is some(visit)
    and team.members.get(visit.next_member) == member
    and @links.is_open(
      member.link,
      @agenda.now,
      member_deadline(visit.chain.last, team, @agenda.now).at,
    )
}

// The party is acting, and has nothing to wait for.
spec fn Run.is_ready(self, party: Id) -> Bool {
  @is_acting(party) and @visits.is_alone(party) and @waits_until[party] <= @agenda.now
}

spec fn Run.may_try_members(self, party: Id, team: Team) -> Bool {
  @is_acting(party)
    and @request.party(party).kind == :group(team)
    and @has_time(group_deadline(@visits.at(party).chain.last, team).at)
}

spec fn Run.may_end_members(self, party: Id) -> Bool {
  @visits.get(party) is some(visit)
    and (has_no_members_left(@request.party(party), visit)
      or (not @ignores_limits and is_out_of_time(@request, party, visit, @agenda.now)))
}

// The group has looked through its members, and sent the item nowhere.
spec fn Run.had_nobody_to_try(self, earlier: Run, party: Id) -> Bool {
  @only_moves_on(earlier, party)
    and has_no_members_left(@request.party(party), @visits.at(party))
    and identical(@waits_until, earlier.waits_until)
    and @work_left() <= earlier.work_left()
}

spec fn Run.is_next_route(self, party: Id, index: Size, cause: Cause) -> Bool {
  @visits.get(party) is some(visit)
    and visit.next_route == index
    and visit.cause == cause
    and @request.directory.parties.get(Int(party)) is some(owner)
    and owner.routes.get(index) is some(route)
    and @is_open_to(visit, route, index, @agenda.now)
    and @request.situation.applies(route.rule, cause, visit.chain.last.reason)
}

// The acting party may send the item to the target now, by this chain.
spec fn Run.may_send(self, origin: Origin, target: Id, chain: Chain, may_fall_back: Bool) -> Bool {
  @acting == origin.party
    and @visits.get(origin.party) is some(visit)
    and @request.directory.parties.get(Int(target))?.name == chain.last.name
    and @request.directory.destinations.get(origin.link) is some(:party(id))
    and id == target
    and chain.all_hops() == visit.chain.all_hops() + [chain.last]
    and @request.situation.is_step(visit.chain.last, chain.last)
    and (if may_fall_back { visit.may_fall_back and chain.last.reason != :member })
    and chain.last.at <= @agenda.now
    and @is_now(chain.last)
    and @is_within(origin.party, chain.last)
}

// The flag's limit had run out by this time, and is one above it or above an offer, or ended a
// wait. Or else it left someone too little time.
spec fn is_blamed(flag: Unreachable, history: History, time: Duration) -> Bool {
  left_too_little(flag.cutoff, history.skips)
    or (flag.cutoff.at <= time
      and (flag.cutoff == flag.chain.last.cutoff
        or history.cut_off_waits.has(flag.cutoff)
        or any offer in history.timeline.offers { flag.cutoff == offer.chain.last.cutoff }))
}

// The expiries are this plan's, and all of it is over.
spec fn Run.explains(self, expiries: Expiries) -> Bool {
  expiries.are_from(@history)
    and (every offer in @history.timeline.offers { offer.ends <= @ended })
    and every cutoff, _ in @history.cut_off_waits { cutoff.at <= @ended }
}

spec fn Run.keeps_the_plan(self, earlier: Run) -> Bool {
  identical(@history, earlier.history)
    and every person, _ in earlier.unreachable { @unreachable.has(person) }
}

// This is a later state of the same run.
spec fn Run.follows(self, earlier: Run) -> Bool {
  @agenda.now >= earlier.agenda.now
    and has_grown(earlier.was_visited, @was_visited)
    and (if @ignores_limits {
      @keeps_the_plan(earlier) and @stopped.size == earlier.stopped.size
    })
    and if earlier.outlasts_offers() { @outlasts_offers() }
}

// The same party is still in the middle of the same step.
spec fn Run.keeps_acting(self, earlier: Run) -> Bool {
  @acting == earlier.acting
    and @agenda.now == earlier.agenda.now
    and if @acting is some(party) {
      @visits.get(party) is some(visit)
        and earlier.visits.get(party) is some(was)
        and visit.chain == was.chain
    }
}

spec fn Run.keeps_its_place(self, earlier: Run) -> Bool {
  if @acting is some(party) { @visits.get(party) == earlier.visits.get(party) }
}

// Of the visits, all that has changed is the party's cause, and its place in its lists.
spec fn Run.only_moves_on(self, earlier: Run, party: Id) -> Bool {
  @visits.count() == earlier.visits.count()
    and @visits.is_alone(party) == earlier.visits.is_alone(party)
    and @visits.get(party) is some(visit)
    and earlier.visits.get(party) is some(was)
    and visit == Visit {
      ..was,
      cause: visit.cause,
      next_member: visit.next_member,
      next_route: visit.next_route,
    }
}

proof fn next_rule_is_in_force(
  request: Request,
  was_visited: SideTable<Id, Bool>,
  party: Id,
  visit: Visit,
  cause: Cause,
) {
  spec hop = visit.chain.last

  require request.directory.parties.get(Int(party))?.name == hop.name
  require has_visited(request, was_visited, party, visit)
  require request.party(party).routes.get(visit.next_route) is some(route)
    and visit.cause == cause
    and request.situation.applies(route.rule, cause, hop.reason)

  claim request.situation.is_in_force(hop.name, visit.next_route, cause, hop.reason)
}
