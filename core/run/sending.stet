// A party sends the item on, to a member or by a rule.

part of run

// Tries the group's next member, or else whoever its hold has free. Returns false if there's
// nobody. Members who are tried together all get the item before any of them can forward it, so
// that each is tried as a member, and not as someone's stand-in.
fn Run.try_members(edit self, party: Id, team: Team) -> Bool {
  proved require @may_try_members(party, team)

  claim never panics except [out_of_steps]
  claim @follows(old self) and @keeps_acting(old self)
  claim if result {
    @work_left() < (old self).work_left()
  } else {
    @had_nobody_to_try(old self, party)
  }

  if not @try_next_member(party, team) { return false }
  while team.order == :together {
    decreases @work_left()

    if not @try_next_member(party, team) { break }
  }

  true
}

fn Run.try_next_member(edit self, party: Id, team: Team) -> Bool {
  proved require @may_try_members(party, team)

  claim never panics except [out_of_steps]
  claim @may_try_members(party, team) and @follows(old self) and @keeps_acting(old self)
  claim if result {
    @work_left() < (old self).work_left()
  } else {
    @had_nobody_to_try(old self, party)
  }

  listed = @walk.find_member(party, team, @agenda.now)
  member = listed.map(index => team.members[index]) else @take_awaited(party) else return false
  origin = Origin { party, link: member.link }
  chain = to_member(@request, party, team, @walk.at(party).chain, member, @agenda.now)
  if listed is some(index) {
    @follow_link(origin, member.party, chain, may_fall_back: false)
    @walk.move_past_member(party, index)
  } else {
    // A hold's try doesn't need its link to be open, since the queue gives each person just once.
    _ = @send(origin, member.party, chain, may_fall_back: false)
  }

  true
}

fn Run.forward(edit self, party: Id, index: Size, cause: Cause, target: Id) {
  proved require @is_acting(party)
    and @walk.is_next_route(party, index, cause, @agenda.now)
    and not @queues.has(party)
  proved require @request.party(party).routes[index].destination == :party(target)
  proved require @has_time(@walk.at(party).chain.last.cutoff.at)

  claim never panics except [out_of_steps]
  claim @follows(old self) and @keeps_acting(old self)
  claim @work_left() < (old self).work_left()

  visit = @walk.at(party)
  routes = @request.party(party).routes
  may_fall_back = visit.may_fall_back
    and @walk.scan_routes(party, visit, index + 1, cause, @agenda.now).index >= routes.size
  proof next_rule_is_in_force(@request, @walk.was_visited, party, visit, cause)
  chain = by_rule(@request, party, visit.chain, index, cause, target, @agenda.now)
  link = visit.link_for(routes[index])
  @follow_link(Origin { party, link }, target, chain, may_fall_back)
  @walk.move_past_route(party, index)
}

// The rule's link stays open, so that it ends the list for each later visit too.
fn Run.fall_back(edit self, party: Id, index: Size, cause: Cause, name: Str) {
  proved require @is_acting(party) and @walk.is_next_route(party, index, cause, @agenda.now)
  proved require @request.party(party).routes[index].destination == :fallback(name)
  proved require @has_time(@walk.at(party).chain.last.cutoff.at)

  claim never panics
  claim @follows(old self)

  visit = @walk.at(party)
  proof next_rule_is_in_force(@request, @walk.was_visited, party, visit, cause)
  proof has_member_is_true(visit.chain)
  chain = to_fallback(@request, party, visit.chain, index, cause, name, @agenda.now)
  if not visit.may_fall_back { return @skip(chain, :passed_over) }
  if not @ignores_limits() { @history.fall_back(Fallback { name, chain }) }
}

fn Run.follow_link(edit self, origin: Origin, target: Id, take chain: Chain, may_fall_back: Bool) {
  proved require @may_send(origin, target, chain, may_fall_back)
  proved require @walk.links.is_open(origin.link, @agenda.now, chain.last.cutoff.at)

  claim never panics except [out_of_steps]
  claim @follows(old self) and @keeps_acting(old self) and @keeps_its_place(old self)
  claim @work_left() < (old self).work_left() and @walk.was_visited[target]
  claim identical(@queues, old @queues)

  until = chain.last.cutoff.at
  has_arrived = @send(origin, target, chain, may_fall_back)
  @walk.follow(origin.link, @agenda.now, until, has_arrived)
}

// Returns false if the target is skipped without a visit.
fn Run.send(edit self, origin: Origin, target: Id, take chain: Chain, may_fall_back: Bool) -> Bool {
  proved require @may_send(origin, target, chain, may_fall_back)

  claim never panics except [out_of_steps]
  claim @follows(old self) and @keeps_acting(old self) and @keeps_its_place(old self)
  claim @work_left() <= (old self).work_left() + 2 and @walk.was_visited[target]
  claim identical(@queues, old @queues) and identical(@walk.links, old @walk.links)

  if @walk.obstacle(origin.party, target) is some(why) {
    if why == :in_progress { @wait_for(origin.party, target, chain) } else { @skip(chain, why) }
    return false
  }

  if edit @search is some(search) {
    search.follow(Step { from: origin.party, to: target, is_member: chain.last.reason == :member })
  }

  proof one_more_step(@request.situation, @walk.at(origin.party).chain, chain)
  @arrive(target, Visit { chain, origin, may_fall_back })
  true
}

// Skips a target that's in progress. If they have an offer open, the party waits for that to end,
// but not past the chain's cutoff.
fn Run.wait_for(edit self, party: Id, target: Id, take chain: Chain) {
  proved require @is_acting(party) and @walk.was_visited.get(target) == true and @is_now(chain.last)
  proved require chain.last.name == @request.party(target).name
  proved require sender_of(chain) == @request.party(party).name
  proved require @is_within(party, chain.last)

  claim never panics
  claim @follows(old self)

  cutoff = chain.last.cutoff
  is_cut_off = not @is_in_time(@rings_until[target], cutoff.at)
  until = if is_cut_off { cutoff.at } else { @rings_until[target] }
  @waits_until[party] = max(@waits_until[party], until)
  @skip(chain, :in_progress)
  if is_cut_off {
    @history.add_cut_off_wait(cutoff, @agenda.next_place(keeps_turn: false))
  }
}
