// Where the item has been, who has it now, and which link each of them takes next.
//
// A party that the item arrives at has it until their own turn, and all that they pass it on to,
// are over. It can arrive there again after that, since other rules may apply to the new reason.
// links.stet says why that comes to an end.

part proofs/walk

import ./chain { Chain }
import ./deadlines { member_deadline, rule_deadline }
import ./directory { Id, Member, Party, Route, Team }
import ./links { Links }
import ./plan { SkipReason }
import ./request { Request }
import ./rules { Cause, Reason, forever }
import ./situation { Situation }
import ./visits { Visit, Visits }

internal type Walk {
  internal readonly request: read Request,
  internal readonly visits: Visits,
  internal readonly links: Links,
  internal readonly was_visited: SideTable<Id, Bool>,
}
  claim @was_visited.size == @request.directory.parties.size
    and @links.followed.size == @request.directory.link_count
  // Nobody is passed by: a link is used up, or a visit moves past it, only if it leads to a party
  // that has had the item.
  claim lead_to_visited(@links, @request, @was_visited)
  claim every party: Id {
    if @visits.get(party) is some(visit) { has_visited(@request, @was_visited, party, visit) }
  }

internal fn Walk.new(request: Request) -> Walk {
  Walk {
    request,
    visits: Visits(),
    links: Links(request.directory.link_count),
    was_visited: SideTable<Id, Bool>.filled(request.directory.parties, false),
  }
}

internal spec fn Walk.has(self, party: Id) -> Bool { @visits.get(party) is not none }

internal fn Walk.at(self, party: Id) -> read Visit {
  proved require @has(party)

  @visits.at(party)
}

// Returns why the party can't pass the item to the target just now.
internal fn Walk.obstacle(self, party: Id, target: Id) -> SkipReason? {
  proved require @has(party) and @request.has(target)

  claim never panics
  claim if result is some(why) { @was_visited[target] and why is :circular | :in_progress }
  claim if result is none {
    @visits.get(target) is none
      and every hop in @at(party).chain.all_hops() { hop.name != @request.party(target).name }
  }

  if not @was_visited[target] { return none }  // This spares a long chain a search at every hop.
  if @at(party).chain.passes_through(@request.party(target).name) { return :circular }
  if @visits.has(target) { :in_progress } else { none }
}

internal fn Walk.start(edit self, party: Id, take visit: Visit) {
  proved require not @has(party) and may_start(@request, @was_visited, party, visit)
  proved require if visit.origin is some(origin) {
    @visits.get(origin.party) is some(above) and above.chain.length() < visit.chain.length()
  }

  @was_visited[party] = true
  @visits.start(party, visit)
}

// Ends the visit, and returns the party that started it. The link between them is closed, unless
// the visit was cut short. Without limits none is, though it may pass links that were.
internal fn Walk.end(edit self, party: Id, ignores_limits: Bool) -> Id? {
  proved require @visits.is_alone(party)

  came_by = @at(party).origin
  was_cut_short = @visits.end(party)
  origin = try came_by
  if ignores_limits or not was_cut_short { @links.close(origin.link) }
  origin.party
}

internal fn Walk.cut_short(edit self, party: Id) {
  proved require @has(party)

  @visits.cut_short(party)
}

// Records that the link was followed at this time. That's the end of it if its target was skipped.
internal fn Walk.follow(edit self, link: Size, at: Duration, until: Duration, has_arrived: Bool) {
  proved require leads_to_visited(@request, @was_visited, link) and @links.is_open(link, at, until)

  claim @links.room() < (old self).links.room()

  @links.follow(link, at, until)
  if not has_arrived { @links.close(link) }
}

// Returns the group's next member whose link is open.
internal fn Walk.find_member(edit self, party: Id, team: Team, at: Duration) -> Member? {
  proved require @has(party) and at >= 0s and @request.party(party).kind == :group(team)

  claim never panics
  claim @only_moves_on(old self, party)
  claim @at(party).next_route == (old self).at(party).next_route
  claim @at(party).cause == (old self).at(party).cause
  claim if result is some(member) {
    @is_next_member(party, team, member, at)
  } else {
    has_no_members_left(@request.party(party), @at(party))
  }

  Visit { next_member, next_route, .. } = @at(party)
  Scan { index, passes_a_cut_link } = @member_from(party, team, next_member, at)
  if index > next_member { @visits.move_on(party, index, next_route) }
  if passes_a_cut_link { @visits.cut_short(party) }

  try team.members.get(index)
}

internal fn Walk.has_member_left(self, party: Id, team: Team, at: Duration) -> Bool {
  proved require @has(party) and at >= 0s and @request.party(party).kind == :group(team)

  @member_from(party, team, @at(party).next_member, at).index < team.members.size
}

internal fn Walk.move_past_member(edit self, party: Id) {
  proved require @has(party)
    and @request.party(party).members().get(@at(party).next_member) is some(member)
    and @was_visited[member.party]

  Visit { next_member, next_route, .. } = @at(party)
  @visits.move_on(party, next_member + 1, next_route)
}

internal fn Walk.end_members(edit self, party: Id) {
  proved require @has(party)

  @visits.end_members(party)
}

// Returns the position of the party's next rule that applies, and whose link is open, with the
// cause that it applies for. A group keeps the cause that it has the first time.
internal fn Walk.find_route(edit self, party: Id, at: Duration) -> (Size, Cause)? {
  proved require @has(party) and at >= 0s

  claim never panics
  claim @only_moves_on(old self, party)
  claim @at(party).next_member == (old self).at(party).next_member
  claim @at(party).cause == (old self).at(party).cause
    or ((old self).at(party).cause is none
      and @at(party).cause == @request.situation.cause(@request.party(party).name, at))
  claim if result is some((index, cause)) {
    @is_next_route(party, index, cause, at)
  } else {
    has_no_rules_left(@request.situation, @request.party(party), @at(party))
  }

  Visit { cause: kept, next_member, next_route, .. } = @at(party)
  count = @request.party(party).routes.size
  if next_route >= count { return none }

  cause = kept else @request.cause(party, at)
  if kept is none { @visits.set_cause(party, cause) }
  Scan { index, passes_a_cut_link } = @route_from(party, next_route, cause, at)
  if index > next_route { @visits.move_on(party, next_member, index) }
  if passes_a_cut_link { @visits.cut_short(party) }

  if index < count { (index, cause) } else { none }
}

// Returns whether the party's next rule at this time would be one that leads to another party.
internal fn Walk.will_forward(self, party: Id, at: Duration) -> Bool {
  proved require @has(party) and at >= 0s

  claim never panics

  Visit { cause, next_route, .. } = @at(party)
  routes = @request.party(party).routes
  if next_route >= routes.size { return false }
  index = @route_from(party, next_route, cause else @request.cause(party, at), at).index
  routes.get(index)?.destination is some(:party(_))
}

internal fn Walk.is_last_route(self, party: Id, index: Size, cause: Cause, at: Duration) -> Bool {
  proved require @has(party) and at >= 0s and index < @request.party(party).routes.size

  claim never panics

  @route_from(party, index + 1, cause, at).index >= @request.party(party).routes.size
}

internal fn Walk.move_past_route(edit self, party: Id) {
  proved require @has(party)
    and @at(party).cause is not none
    and @request.party(party).routes.get(@at(party).next_route)?.destination is some(:party(target))
    and @was_visited[target]

  Visit { next_member, next_route, .. } = @at(party)
  @visits.move_on(party, next_member, next_route + 1)
}

// Where the next link that's open is, in a party's list of members or rules.
data Scan {
  index: Size,  // This is past the end if there's none.
  // Whether there's one before it that a limit cut short, and that this way has no more time for.
  // Passing that cuts this visit short too.
  passes_a_cut_link: Bool,
}

fn Walk.member_from(self, party: Id, team: Team, start: Size, at: Duration) -> Scan {
  proved require @has(party) and at >= 0s
  proved require @request.party(party).kind == :group(team)

  claim never panics
  claim result.index >= start
    and if team.members.get(result.index) is some(member) {
      @links.is_open(member.link, at, member_deadline(@at(party).chain.last, team, at).at)
    }

  claim every passed in start..result.index {
    passed < team.members.size and @was_visited[team.members[passed].party]
  }

  var index = start, passes_a_cut_link = false
  until = member_deadline(@at(party).chain.last, team, at).at
  while index < team.members.size and not @links.is_open(team.members[index].link, at, until) {
    if not @links.closed[team.members[index].link] { passes_a_cut_link = true }
    index += 1
  }

  Scan { index, passes_a_cut_link }
}

// This also goes past the rules that don't apply.
fn Walk.route_from(self, party: Id, start: Size, cause: Cause, at: Duration) -> Scan {
  proved require @has(party) and at >= 0s

  spec hop = @at(party).chain.last
  claim never panics
  claim start <= result.index <= max(start, @request.party(party).routes.size)
    and if @request.party(party).routes.get(result.index) is some(route) {
      @is_open_to(@at(party), route, result.index, at)
        and @request.situation.applies(route.rule, cause, hop.reason)
    }

  claim every index, route in @request.party(party).routes {
    if start <= index < result.index {
      is_behind(@request.situation, @was_visited, route, cause, hop.reason)
    }
  }

  routes = @request.party(party).routes
  visit = @at(party)
  var index = start, passes_a_cut_link = false
  while index < routes.size {
    route = routes[index]
    if not @is_closed_to(visit, route) and @request.applies(route, cause, visit.chain.last.reason) {
      if @is_open_to(visit, route, index, at) { break }
      passes_a_cut_link = true
    }

    index += 1
  }

  Scan { index, passes_a_cut_link }
}

// What a way beneath no member has done with a rule counts against one beneath a member too.
fn Walk.is_open_to(self, visit: Visit, route: Route, index: Size, at: Duration) -> Bool {
  proved require route.has_links_below(@request.directory.link_count)

  until = rule_deadline(visit.chain.last, route, index, at).at
  @links.is_open(visit.link_for(route), at, until)
    and (not visit.chain.has_member or @links.is_open(route.link, at, until))
}

internal fn Walk.is_closed_to(self, visit: Visit, route: Route) -> Bool {
  proved require route.has_links_below(@request.directory.link_count)

  @links.closed[visit.link_for(route)] or (visit.chain.has_member and @links.closed[route.link])
}
