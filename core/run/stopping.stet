// Records where a limit has stopped the item (stops.stet).

part of run

// Records whom the group's limit, or one above it, has kept it from trying. If it's kept from
// beginning a hold for someone, a later way has to be able to get back to it.
fn Run.cut_off_members(edit self, party: Id, team: Team) {
  proved require @is_acting(party) and @request.party(party).kind == :group(team)

  claim never panics
  claim @walk.only_moves_on(old @walk, party)

  // Members whose links are used up don't count as left to try.
  _ = @walk.find_member(party, team, @agenda.now)
  Visit { chain, next_member, .. } = @walk.at(party)
  cutoff = group_deadline(chain.last, team).cutoff(chain.last)
  @stops.begin(cutoff)
  misses_hold = @unused_hold(party, team) is not none
  var misses_someone = false
  for index in (if misses_hold { 0 } else { next_member })..team.members.size {
    member = team.members[index]
    if index >= next_member and not @walk.links.closed[member.link] {
      @stops.add_link(member.link)
    } else if misses_hold and @would_hold_for(member, chain) {
      @stops.add_link(member.link)
      misses_someone = true
    }
  }

  if misses_someone { @walk.cut_short(party) }

  if @queues.get(party) is some(queue) and queue.deadline == cutoff.at {
    for member in queue.untried() { @stops.add_link(member.link) }
  }
}

// Records the rules that a limit above the party has kept it from following.
fn Run.cut_off_rules(edit self, party: Id, first: Size, cause: Cause) {
  proved require @is_acting(party) and @walk.is_next_route(party, first, cause, @agenda.now)

  claim never panics

  visit = @walk.at(party)
  @stops.begin(visit.chain.last.cutoff)
  for route in @request.party(party).routes[first..] {
    if not @request.applies(route, cause, visit.chain.last.reason) { continue }
    if route.destination is :fallback(_) { return }
    if not @walk.is_closed_to(visit, route) { @stops.add_link(route.link) }
  }
}

// Returns whether a party that has nothing more to do now has members or rules left, which a limit
// keeps it from.
fn Run.is_stopped(self, party: Id) -> Bool {
  proved require @is_acting(party)

  spec visit = @walk.at(party)
  claim never panics
  claim result
    == (not has_no_members_left(@request.party(party), visit)
      or (visit.next_route < @request.party(party).routes.size
        and not @has_time(visit.chain.last.cutoff.at)))

  Visit { chain, next_member, next_route, .. } = @walk.at(party)
  Party { kind, routes, .. } = @request.party(party)
  (kind is :group(team) and next_member < team.members.size)
    or (next_route < routes.size and not @has_time(chain.last.cutoff.at))
}
