// The terms in which a walk leaves nobody out.

part of walk

// The item has been to each party on the visit's chain, and to those whose links it has passed.
internal spec fn has_visited(
  request: Request,
  was_visited: SideTable<Id, Bool>,
  party: Id,
  visit: Visit,
) -> Bool {
  was_visited.get(party) == true
    and request.is_all_marked(was_visited, visit.chain)
    and has_passed(request, was_visited, party, visit)
}

// That will be so once the party itself is marked.
internal spec fn may_start(
  request: Request,
  was_visited: SideTable<Id, Bool>,
  party: Id,
  visit: Visit,
) -> Bool {
  request.directory.parties.get(Int(party))?.name == visit.chain.last.name
    and has_passed(request, was_visited, party, visit)
    and every hop in visit.chain.all_hops() {
      hop.name == visit.chain.last.name or request.is_marked(was_visited, hop.name)
    }
}

// The visit came by a link to this party, and has passed only links to parties that have had the
// item.
spec fn has_passed(
  request: Request,
  was_visited: SideTable<Id, Bool>,
  party: Id,
  visit: Visit,
) -> Bool {
  owner = request.directory.parties.get(Int(party)) else return false
  (if visit.origin is some(origin) {
    request.directory.destinations.get(origin.link) is some(:party(id)) and id == party
  })
    and (every index, member in owner.members() {
      if index < visit.next_member { was_visited.get(member.party) == true }
    })
    and every index, route in owner.routes {
      if index < visit.next_route {
        visit.cause is some(cause)
          and is_behind(request.situation, was_visited, route, cause, visit.chain.last.reason)
      }
    }
}

// The rule doesn't apply, or else it leads to a party that has had the item.
spec fn is_behind(
  situation: Situation,
  was_visited: SideTable<Id, Bool>,
  route: Route,
  cause: Cause,
  arrived: Reason,
) -> Bool {
  if situation.applies(route.rule, cause, arrived) {
    route.destination is :party(target) and was_visited.get(target) == true
  }
}

spec fn leads_to_visited(request: Request, was_visited: SideTable<Id, Bool>, link: Int) -> Bool {
  request.directory.destinations.get(link) is some(:party(target))
    and was_visited.get(target) == true
}

// A link has never been followed or closed, unless it leads to a party that has had the item.
spec fn lead_to_visited(links: Links, request: Request, was_visited: SideTable<Id, Bool>) -> Bool {
  every link, window in links.followed {
    (window.at < 0s and not links.closed[link]) or leads_to_visited(request, was_visited, link)
  }
}

internal spec fn has_no_members_left(party: Party, visit: Visit) -> Bool {
  visit.next_member >= party.members().size
}

// The visit has come to the end of its rules, or to a fallback that ends them.
internal spec fn has_no_rules_left(situation: Situation, party: Party, visit: Visit) -> Bool {
  if party.routes.get(visit.next_route) is some(route) {
    route.destination is :fallback(_)
      and visit.cause is some(cause)
      and situation.applies(route.rule, cause, visit.chain.last.reason)
  }
}

// The item has been to everyone that this party always leads to.
internal spec fn is_done(request: Request, was_visited: SideTable<Id, Bool>, party: Id) -> Bool {
  request.directory.parties.get(Int(party)) is some(owner) and every name: Text {
    if request.situation.always_leads(owner.name, name) { request.is_marked(was_visited, name) }
  }
}

internal spec fn Walk.is_next_member(
  self,
  party: Id,
  team: Team,
  index: Size,
  at: Duration,
) -> Bool {
  @visits.get(party) is some(visit)
    and visit.next_member == index
    and team.members.get(index) is some(member)
    and @links.is_open(member.link, at, member_deadline(visit.chain.last, team, at).at)
}

internal spec fn Walk.is_next_route(
  self,
  party: Id,
  index: Size,
  cause: Cause,
  at: Duration,
) -> Bool {
  @visits.get(party) is some(visit)
    and visit.next_route == index
    and visit.cause == cause
    and @request.directory.parties.get(Int(party)) is some(owner)
    and owner.routes.get(index) is some(route)
    and @is_open_to(visit, route, index, at)
    and @request.situation.applies(route.rule, cause, visit.chain.last.reason)
}

// All that has changed is the party's cause, and its place in its lists.
internal spec fn Walk.only_moves_on(self, earlier: Walk, party: Id) -> Bool {
  identical(@links, earlier.links)
    and identical(@was_visited, earlier.was_visited)
    and @visits.keeps_the_rest(earlier.visits, party)
    and @visits.get(party) is some(visit)
    and earlier.visits.get(party) is some(was)
    and visit == Visit {
      ..was,
      cause: visit.cause,
      next_member: visit.next_member,
      next_route: visit.next_route,
    }
}

internal proof fn next_rule_is_in_force(
  request: Request,
  was_visited: SideTable<Id, Bool>,
  party: Id,
  visit: Visit,
  cause: Cause,
) {
  spec hop = visit.chain.last

  require request.directory.parties.get(Int(party))?.name == hop.name
  require has_visited(request, was_visited, party, visit)
  require request.party(party).routes.get(visit.next_route) is some(route)
    and visit.cause == cause
    and request.situation.applies(route.rule, cause, hop.reason)

  claim request.situation.is_in_force(hop.name, visit.next_route, cause, hop.reason)
}

internal proof fn nothing_left_is_done(
  request: Request,
  was_visited: SideTable<Id, Bool>,
  party: Id,
  visit: Visit,
) {
  require request.directory.parties.get(Int(party))?.name == visit.chain.last.name
  require has_visited(request, was_visited, party, visit)
  require if visit.cause is some(cause) {
    request.situation.has_had(visit.chain.last, cause, forever)
  }

  require has_no_members_left(request.party(party), visit)
    and has_no_rules_left(request.situation, request.party(party), visit)

  claim is_done(request, was_visited, party)
}
