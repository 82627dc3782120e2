// Which limit a flag blames. That's the one that last stopped the item on the flag's chain, where
// there is one (stops.stet).

part of unfold

// Records whom the group's limit, or one above it, has kept it from trying. If it's kept from
// beginning a hold for someone, a later way has to be able to get back to it.
fn Run.cut_off_members(edit self, party: Id, team: Team) {
  proved require @is_acting(party) and @request.party(party).kind == :group(team)

  claim never panics
  claim @walk.only_moves_on(old @walk, party)

  _ = @walk.find_member(party, team, @agenda.now)
  Visit { chain, next_member, .. } = @walk.at(party)
  cutoff = group_deadline(chain.last, team).cutoff(chain.last)
  @stops.begin(cutoff)
  misses_hold = @unused_hold(party, team) is not none
  var misses_someone = false
  for index in (if misses_hold { 0 } else { next_member })..team.members.size {
    member = team.members[index]
    if index >= next_member and not @walk.links.closed[member.link] {
      @stops.add(member.link)
    } else if misses_hold and @would_hold_for(member, chain) {
      @stops.add(member.link)
      misses_someone = true
    }
  }

  if misses_someone { @walk.cut_short(party) }

  if @queues.get(party) is some(queue) and queue.deadline == cutoff.at {
    for member in queue.untried() { @stops.add(member.link) }
  }
}

// Records the rules that a limit above the party has kept it from following.
fn Run.cut_off_rules(edit self, party: Id, first: Size, cause: Cause) {
  proved require @is_acting(party) and @walk.is_next_route(party, first, cause, @agenda.now)

  claim never panics

  visit = @walk.at(party)
  @stops.begin(visit.chain.last.cutoff)
  for route in @request.party(party).routes[first..] {
    if not @request.applies(route, cause, visit.chain.last.reason) { continue }
    if route.destination is :fallback(_) { return }
    if not @walk.is_closed_to(visit, route) { @stops.add(route.link) }
  }
}

// Has each flag that resuming found blame the limit that stopped the item on its chain.
fn Run.blame_stops(edit self, expiries: Expiries) {
  proved require @ignores_limits and @explains(expiries)

  claim never panics
  claim every person, _ in old @unreachable { @unreachable.has(person) }

  for person, edit flag in @unreachable {
    if stop_for(person, @finder, expiries) is some(cutoff) { flag.cutoff = cutoff }
  }
}

// A limit that stopped the item has run out. That's checked here, and not proved.
fn stop_for(person: Str, finder: StopFinder?, expiries: Expiries) -> Cutoff? {
  claim never panics
  claim if result is some(cutoff) { expiries.all.has(cutoff) }

  cutoff = try (try finder).cutoff_for(person)
  if expiries.all.has(cutoff) { cutoff } else { none }
}

// The rest is for a chain that no limit stopped the item on, where statuses change. The times in
// the run without limits can be too far from the plan's to tell, so this records each party whose
// members or rules a limit cut short in any way.
fn Run.mark_exits(self, edit expiries: Expiries) {
  proved require expiries.are_from(@history)

  claim never panics
  claim expiries.are_from(@history)

  // Someone who was cut off might have come to have another cause, and so more rules to follow.
  for offer in @history.timeline.offers {
    if offer.outcome == :cut_off {
      expiries.block(:rules(offer.person), offer.chain.last.cutoff)
    }
  }

  for party, hold in @history.holds {
    :group(team) = @request.party(party).kind else continue
    cutoff = group_deadline(hold.chain.last, team).cutoff(hold.chain.last)
    if cutoff.at <= hold.ends { expiries.block(:members(hold.group), cutoff) }
  }

  for (party, visit) in @stopped {
    hop = visit.chain.last
    expiries.block(:rules(hop.name), hop.cutoff)
    if @request.party(party).kind is :group(team) and visit.next_member < team.members.size {
      expiries.block(:members(hop.name), group_deadline(hop, team).cutoff(hop))
    }
  }

  // Someone who had too little time is like someone who was cut off.
  for skip in @history.skips {
    if skip.why == :too_little_time { expiries.block(:rules(skip.name), skip.chain.last.cutoff) }
  }
}

// Returns the first limit that cut short the last party on the chain that the item came to, if any
// did.
fn Run.blocked_exit(self, chain: Chain, expiries: Expiries) -> Cutoff? {
  claim never panics
  claim if result is some(cutoff) { expiries.all.has(cutoff) }

  var to: read Chain = chain
  loop {
    from = try to.before
    name = from.last.name
    exit: Exit = if to.last.reason == :member { :members(name) } else { :rules(name) }
    if expiries.blocking(exit) is some(cutoff) { return cutoff }
    if @request.directory.find(name) is some(party) and @walk.was_visited[party] { return none }
    to = from.value
  }
}

// Returns the chain of each person's first skip for too little time.
fn first_short_skips(skips: [Skip]) -> Map<Text, Chain> {
  claim every name, chain in result {
    any skip in skips {
      skip.why == :too_little_time and skip.name == name and skip.chain == chain
    }
  }

  var chains = Map<Text, Chain>()
  for skip in skips {
    if skip.why == :too_little_time and not chains.has(skip.name) { chains[skip.name] = skip.chain }
  }

  chains
}
