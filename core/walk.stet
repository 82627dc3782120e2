// Where the item has been, who has it now, and which link each of them takes next.
//
// A party that the item arrives at has it until their own turn, and all that they pass it on to,
// are over. It can arrive there again after that, since other rules may apply to the new reason.
// links.stet says why that comes to an end.

part proofs/walk

import ./deadlines { member_deadline, rule_deadline }
import ./directory { Id, Party, Route, Team }
import ./links { Links }
import ./plan { SkipReason }
import ./request { Request }
import ./rules { Cause, Reason, forever }
import ./situation { Situation }
import ./visits { Visit, Visits }

internal type Walk {
  internal readonly request: read Request,
  internal readonly visits: Visits,
  internal readonly links: Links,
  internal readonly was_visited: SideTable<Id, Bool>,
}
  claim @was_visited.size == @request.directory.parties.size
    and @links.followed.size == @request.directory.link_count
  // Nobody is passed by: a link is used up, or a visit moves past it, only if it leads to a party
  // that has had the item.
  claim lead_to_visited(@links, @request, @was_visited)
  claim every party: Id {
    if @visits.get(party) is some(visit) { has_visited(@request, @was_visited, party, visit) }
  }

internal fn Walk.new(request: Request) -> Walk {
  Walk {
    request,
    visits: Visits(),
    links: Links(request.directory.link_count),
    was_visited: SideTable<Id, Bool>.filled(request.directory.parties, false),
  }
}

internal spec fn Walk.has(self, party: Id) -> Bool { @visits.get(party) is not none }

internal fn Walk.at(self, party: Id) -> read Visit {
  proved require @has(party)

  @visits.at(party)
}

// Returns why the party can't pass the item to the target just now.
internal fn Walk.obstacle(self, party: Id, target: Id) -> SkipReason? {
  proved require @has(party) and @request.has(target)

  claim never panics
  claim if result is some(why) { @was_visited[target] and why is :circular | :in_progress }
  claim if result is none {
    @visits.get(target) is none
      and every hop in @at(party).chain.all_hops() { hop.name != @request.party(target).name }
  }

  if not @was_visited[target] { return none }  // This spares a long chain a search at every hop.
  if @at(party).chain.passes_through(@request.party(target).name) { return :circular }
  if @visits.has(target) { :in_progress } else { none }
}

internal fn Walk.start(edit self, party: Id, take visit: Visit) {
  proved require not @has(party) and may_start(@request, @was_visited, party, visit)
  proved require if visit.origin is some(origin) {
    @visits.get(origin.party) is some(above) and above.chain.length() < visit.chain.length()
  }

  claim never panics
  claim @visits.get(party) == old visit and @visits.is_alone(party)
  claim @visits.count() == (old @visits).count() + 1
  claim every other: Id {
    other == party
      or (@visits.get(other) == (old @visits).get(other)
        and @visits.is_alone(other)
          == ((old @visits).is_alone(other) and (old visit).origin?.party != other))
  }

  @was_visited[party] = true
  @visits.start(party, visit)
}

// Ends the visit, and returns the party that started it. The link between them is closed, unless
// the visit was cut short. Without limits none is, though it may pass links that were.
internal fn Walk.end(edit self, party: Id, ignores_limits: Bool) -> Id? {
  proved require @visits.is_alone(party)

  claim never panics
  claim result == (old self).at(party).origin?.party and not @has(party)
  claim @visits.count() == (old @visits).count() - 1 and @links.room() == (old @links).room()
  claim if result is some(above) { @has(above) and not (old @visits).is_alone(above) }
  claim every other: Id {
    other == party
      or (@visits.get(other) == (old @visits).get(other)
        and (result == other or @visits.is_alone(other) == (old @visits).is_alone(other)))
  }

  came_by = @at(party).origin
  was_cut_short = @visits.end(party)
  origin = try came_by
  if ignores_limits or not was_cut_short { @links.close(origin.link) }
  origin.party
}

// A visit is cut short if a limit has cost it something that a way with more time could do. The
// link that led to it then stays open, and the visit above is cut short too. A limit can cost it:
// - its offer, by leaving the person too little time
// - its hold, by keeping that from beginning for someone
// - the members or rules that it has left, by running out
// - a link that was itself cut short, by leaving no more time for it than before
internal fn Walk.cut_short(edit self, party: Id) {
  proved require @has(party)

  claim never panics
  claim @visits.count() == (old @visits).count()
  claim every other: Id {
    @visits.get(other) == (old @visits).get(other)
      and @visits.is_alone(other) == (old @visits).is_alone(other)
  }

  @visits.cut_short(party)
}

// Records that the link was followed at this time. That's the end of it if its target was skipped.
internal fn Walk.follow(edit self, link: Size, at: Duration, until: Duration, has_arrived: Bool) {
  proved require leads_to_visited(@request, @was_visited, link) and @links.is_open(link, at, until)

  claim @links.room() < (old self).links.room()

  @links.follow(link, at, until)
  if not has_arrived { @links.close(link) }
}

// Moves the group on to its next member whose link is open, and returns their position.
internal fn Walk.find_member(edit self, party: Id, team: Team, at: Duration) -> Size? {
  proved require @has(party) and at >= 0s and @request.party(party).kind == :group(team)

  spec was = (old self).at(party)
  claim never panics
  claim @only_moves_on(old self, party)
  claim @at(party).next_route == was.next_route and @at(party).cause == was.cause
  claim if result is some(index) {
    @is_next_member(party, team, index, at)
  } else {
    has_no_members_left(@request.party(party), @at(party))
  }

  visit = @at(party)
  if visit.next_member >= team.members.size { return none }

  Scan { index, passes_a_cut_link } = @scan_members(party, team, visit, at)
  if index > visit.next_member { @visits.move_to_member(party, index) }
  if passes_a_cut_link { @visits.cut_short(party) }
  if index < team.members.size { index } else { none }
}

internal fn Walk.move_past_member(edit self, party: Id, index: Size) {
  proved require @visits.get(party)?.next_member == index
    and @request.party(party).members().get(index) is some(member)
    and @was_visited[member.party]

  claim never panics
  claim @visits.keeps_the_rest(old @visits, party)
  claim @visits.get(party) == Visit { ..(old self).at(party), next_member: index + 1 }

  @visits.move_to_member(party, index + 1)
}

internal fn Walk.end_members(edit self, party: Id) {
  proved require @has(party)

  claim never panics
  claim @visits.keeps_the_rest(old @visits, party)
  claim @visits.get(party) == Visit { ..(old self).at(party), is_past_members: true }

  @visits.end_members(party)
}

// Moves the party on to its next rule that applies, and whose link is open. Returns its position,
// and the cause that it applies for. A group keeps the cause that it has the first time.
internal fn Walk.find_route(edit self, party: Id, at: Duration) -> (Size, Cause)? {
  proved require @has(party) and at >= 0s

  spec was = (old self).at(party)
  claim never panics
  claim @only_moves_on(old self, party) and @at(party).next_member == was.next_member
  claim @at(party).cause == was.cause
    or (was.cause is none
      and @at(party).cause == @request.situation.cause(@request.party(party).name, at))
  claim if result is some((index, cause)) {
    index < @request.party(party).routes.size and @is_next_route(party, index, cause, at)
  } else {
    has_no_rules_left(@request.situation, @request.party(party), @at(party))
  }

  visit = @at(party)
  (kept, start) = (visit.cause, visit.next_route)
  count = @request.party(party).routes.size
  if start >= count { return none }

  cause = kept else @request.cause(party, at)
  Scan { index, passes_a_cut_link } = @scan_routes(party, visit, start, cause, at)
  if kept is none { @visits.set_cause(party, cause) }
  if index > start { @visits.move_to_route(party, index) }
  if passes_a_cut_link { @visits.cut_short(party) }
  if index < count { (index, cause) } else { none }
}

internal fn Walk.move_past_route(edit self, party: Id, index: Size) {
  proved require @visits.get(party)?.next_route == index and @at(party).cause is not none
  proved require @request.party(party).routes.get(index)?.destination is some(:party(target))
    and @was_visited[target]

  claim never panics
  claim @visits.keeps_the_rest(old @visits, party)
  claim @visits.get(party) == Visit { ..(old self).at(party), next_route: index + 1 }

  @visits.move_to_route(party, index + 1)
}

// Where the next link that's open is, in a party's list of members or rules.
internal data Scan {
  index: Size,  // This is past the end if there's none.
  // Whether there's one before it that a limit cut short, and that this way has no more time for.
  passes_a_cut_link: Bool,
}

internal fn Walk.scan_members(self, party: Id, team: Team, visit: Visit, at: Duration) -> Scan {
  proved require @request.has(party) and @request.party(party).kind == :group(team) and at >= 0s

  claim never panics
  claim result.index >= visit.next_member
  claim if team.members.get(result.index) is some(member) {
    @links.is_open(member.link, at, member_deadline(visit.chain.last, team, at).at)
  }

  claim every passed in visit.next_member..result.index {
    passed < team.members.size and @was_visited[team.members[passed].party]
  }

  until = member_deadline(visit.chain.last, team, at).at
  var passes_a_cut_link = false
  for index in visit.next_member..team.members.size {
    link = team.members[index].link
    if @links.closed[link] { continue }
    if @links.is_open(link, at, until) { return Scan { index, passes_a_cut_link } }
    passes_a_cut_link = true
  }

  Scan { index: max(visit.next_member, team.members.size), passes_a_cut_link }
}

// This also goes past the rules that don't apply.
internal fn Walk.scan_routes(
  self,
  party: Id,
  visit: Visit,
  start: Size,
  cause: Cause,
  at: Duration,
) -> Scan {
  proved require @request.has(party) and at >= 0s

  spec arrived = visit.chain.last.reason
  claim never panics
  claim start <= result.index <= max(start, @request.party(party).routes.size)
  claim if @request.party(party).routes.get(result.index) is some(route) {
    @is_open_to(visit, route, result.index, at)
      and @request.situation.applies(route.rule, cause, arrived)
  }

  claim every index, route in @request.party(party).routes {
    if start <= index < result.index {
      is_behind(@request.situation, @was_visited, route, cause, arrived)
    }
  }

  routes = @request.party(party).routes
  var passes_a_cut_link = false
  for index in start..routes.size {
    route = routes[index]
    if @is_closed_to(visit, route) { continue }
    if not @request.applies(route, cause, visit.chain.last.reason) { continue }
    if @is_open_to(visit, route, index, at) { return Scan { index, passes_a_cut_link } }
    passes_a_cut_link = true
  }

  Scan { index: max(start, routes.size), passes_a_cut_link }
}

// What a way beneath no member has done with a rule counts against one beneath a member too.
fn Walk.is_open_to(self, visit: Visit, route: Route, index: Size, at: Duration) -> Bool {
  proved require route.has_links_below(@request.directory.link_count)

  until = rule_deadline(visit.chain.last, route, index, at).at
  @links.is_open(visit.link_for(route), at, until)
    and (not visit.chain.has_member or @links.is_open(route.link, at, until))
}

internal fn Walk.is_closed_to(self, visit: Visit, route: Route) -> Bool {
  proved require route.has_links_below(@request.directory.link_count)

  @links.closed[visit.link_for(route)] or (visit.chain.has_member and @links.closed[route.link])
}
