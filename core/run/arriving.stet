// The item comes to a party, and a person who can have it is offered it.

part of run

fn Run.arrive(edit self, party: Id, take visit: Visit) {
  proved require @may_arrive(party, visit)

  claim never panics except [out_of_steps]
  claim @follows(old self) and @keeps_acting(old self) and @keeps_its_place(old self)
  claim @work_left() == (old self).work_left() + 2 and @walk.was_visited[party]
  claim identical(@queues, old @queues)

  :person(ringing) = @request.party(party).kind else return @begin_visit(party, visit, @agenda.now)
  tried = @try_person(party, ringing, visit.chain)
  visit.cause = tried.cause
  @begin_visit(party, visit, tried.until)
  if tried.had_too_little_time { @walk.cut_short(party) }
}

// Gives the party the item, and has it take its first step at this time.
fn Run.begin_visit(edit self, party: Id, take visit: Visit, ready: Duration) {
  proved require Int(party) < @waits_until.size and @may_arrive(party, visit)
  proved require @may_ring_until(visit.chain, ready)
  proved require if @request.situation.is_always_free(visit.chain.last.name) {
    @has_tried(visit.chain.last.name)
  }

  claim never panics except [out_of_steps]
  claim @follows(old self) and @keeps_acting(old self) and @keeps_its_place(old self)
  claim @work_left() == (old self).work_left() + 2 and @walk.was_visited[party] and @walk.has(party)
  claim identical(@queues, old @queues) and identical(@history, old @history)
  claim every time: Duration {
    if (old @agenda).reaches(time) or time <= ready { @agenda.reaches(time) }
  }

  @waits_until[party] = ready
  @walk.start(party, visit)
  spec above = @acting
  @acting = proof_only(party)
  @go_on(party)
  @acting = proof_only(above)
}

// What comes of trying a person.
data Tried {
  cause: Cause?,    // This is none if they're to be interrupted, since that will decide it.
  until: Duration,  // When their rules apply.
  had_too_little_time: Bool = false,
}

// Offers the item if the person can have it.
fn Run.try_person(edit self, party: Id, ringing: Ringing, chain: Chain) -> Tried {
  proved require @request.leads_to(party, chain) and @is_now(chain.last)
  proved require @request.party(party).kind == :person(ringing)

  claim never panics
  claim @ignores_limits() == (old self).ignores_limits()
  claim if @ignores_limits() { @keeps_the_plan(old self) }
  claim if @request.situation.is_free(chain.last.name, @agenda.now) { @has_tried(chain.last.name) }

  claim every index in old @history.timeline.offers.size..@history.timeline.offers.size {
    @history.timeline.offers[index].ends == result.until
  }

  claim if result.cause is some(cause) {
    cause == @request.situation.cause(chain.last.name, @agenda.now)
  }

  claim @may_ring_until(chain, result.until)

  cause = @request.cause(party, @agenda.now)
  if cause != :unanswered {
    @skip(chain, if cause == :busy { :busy } else { :absent })
    return Tried { cause, until: @agenda.now }
  }

  if not @has_time_for(ringing, chain.last.cutoff) and not @history.timeline.has(chain.last.name) {
    @skip(chain, :too_little_time)
    return Tried { cause, until: @agenda.now, had_too_little_time: true }
  }

  (ends, outcome) = @ring(chain, ringing.rings_for)
  is_first = if edit @search is some(search) {
    not @history.timeline.has(chain.last.name) and search.add(party, chain)
  } else {
    @history.add_offer(Offer { person: chain.last.name, starts: @agenda.now, ends, outcome, chain })
  }

  if not is_first {
    @skip(chain, :already_offered)
    return Tried { cause, until: @agenda.now }
  }

  @was_offered[party] = true
  @rings_until[party] = ends
  Tried { cause: if outcome == :interrupted { none } else { cause }, until: ends }
}

fn Run.has_time_for(self, ringing: Ringing, cutoff: Cutoff) -> Bool {
  shortest = ringing.shortest else return true
  @ignores_limits() or @agenda.now + shortest <= cutoff.at
}

// Returns when and how an offer that starts now would end.
fn Run.ring(self, chain: Chain, rings_for: Span) -> (Duration, Outcome) {
  Hop { name, cutoff, .. } = chain.last
  rung_out = @agenda.now + rings_for
  ends = if @is_in_time(rung_out, cutoff.at) { rung_out } else { cutoff.at }
  if @request.schedule.time_of(:refusal, name, @agenda.now, ends) is some(at) {
    return (
      at,
      if @request.schedule.cause(name, at) == :unanswered { :declined } else { :interrupted },
    )
  }

  (ends, if ends < rung_out { :cut_off } else { :unanswered })
}

fn Run.skip(edit self, take chain: Chain, why: SkipReason) {
  proved require if why == :passed_over and not chain.has_member and not @ignores_limits() {
    @request.situation.is_true_fallback(Fallback { name: chain.last.name, chain })
      and chain.last.at <= @agenda.now
  }

  proved require if why == :in_progress and not @ignores_limits() {
    @request.is_marked(@walk.was_visited, chain.last.name)
      and is_waited_for(chain, @request, @rings_until, @waits_until)
  }

  proved require if why == :too_little_time and not @ignores_limits() {
    chain.last.at == @agenda.now and @request.situation.leaves_too_little(chain)
  }

  if @ignores_limits() { return }  // The plan lists only what does happen.
  @history.add_skip(chain, why, @agenda.now)
}
