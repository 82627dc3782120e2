// Why everyone whom the rules lead to ends up with an offer or a flag.

part of unfold

spec fn has_no_members_left(party: Party, visit: Visit) -> Bool {
  visit.next_member >= party.members().size
}

// The visit has come to the end of its rules, or to a fallback that ends them.
spec fn has_no_rules_left(situation: Situation, party: Party, visit: Visit) -> Bool {
  if party.routes.get(visit.next_route) is some(route) {
    route.destination is :fallback(_)
      and visit.cause is some(cause)
      and situation.applies(route.rule, cause, visit.chain.last.reason)
  }
}

// All that the visit has left to try is under a limit that has run out by this time.
spec fn is_late(request: Request, party: Id, visit: Visit, time: Duration) -> Bool {
  owner = request.directory.parties.get(Int(party)) else return false
  hop = visit.chain.last
  hop.cutoff.at <= time
    or (has_no_rules_left(request.situation, owner, visit)
      and owner.kind is :group(team)
      and hop.at + team.limit <= time)
}

// The group's limit, or one above it, has run out by this time.
spec fn is_out_of_time(request: Request, party: Id, visit: Visit, time: Duration) -> Bool {
  request.directory.parties.get(Int(party))?.kind is some(:group(team))
    and group_deadline(visit.chain.last, team).at <= time
}

// The item has been to everyone that this party always leads to.
spec fn is_done(request: Request, was_visited: SideTable<Id, Bool>, party: Id) -> Bool {
  request.directory.parties.get(Int(party)) is some(owner) and every name: Text {
    if request.situation.always_leads(owner.name, name) { request.is_marked(was_visited, name) }
  }
}

proof fn nothing_left_is_done(
  request: Request,
  was_visited: SideTable<Id, Bool>,
  party: Id,
  visit: Visit,
) {
  require request.directory.parties.get(Int(party))?.name == visit.chain.last.name
  require has_visited(request, was_visited, party, visit)
  require if visit.cause is some(cause) {
    request.situation.has_had(visit.chain.last, cause, forever)
  }

  require has_no_members_left(request.party(party), visit)
    and has_no_rules_left(request.situation, request.party(party), visit)

  claim is_done(request, was_visited, party)
}

spec fn had_too_little(name: Str, skips: [Skip]) -> Bool {
  any skip in skips { skip.why == :too_little_time and skip.name == name }
}

// No visit is going on, and none is still to be taken up.
spec fn Run.is_over(self) -> Bool {
  @is_idle() and @stopped.size == 0 and @was_visited.get(@request.recipient) == true
}

proof fn sure_ways_are_visited(run: Run, way: [Text], index: Int) {
  require run.is_over() and run.request.situation.is_sure_way(way) and 0 <= index < way.size
  decreases index

  claim run.request.is_marked(run.was_visited, way[index])

  if index > 0 { sure_ways_are_visited(run, way, index - 1) }
}

proof fn nobody_is_left_out(run: Run, offers: [Offer], flags: [Unreachable]) {
  require run.is_over() and every name: Text {
    if run.history.timeline.has(name)
        or run.unreachable.has(name)
        or had_too_little(name, run.history.skips) {
      offers.any(offer => offer.person == name) or flags.any(flag => flag.person == name)
    }
  }

  claim run.request.situation.leaves_nobody_out(offers, flags)

  prove every way: List<Text> {
    if run.request.situation.is_sure_way(way)
        and way.last() is some(name)
        and run.request.situation.is_always_free(name) {
      run.history.timeline.has(name)
        or run.unreachable.has(name)
        or had_too_little(name, run.history.skips)
    }
  } by {
    sure_ways_are_visited(run, way, way.size - 1)
  }
}
