// Plays the rules forward in time.

part holding
part stopping
part proofs/coverage
part proofs/holding
part proofs/unfold
part proofs/waiting

import ./agenda { Agenda, out_of_steps }
import ./chain { Chain, Cutoff, Hop, RuleId, has_member_is_true }
import ./deadlines { Deadline, group_deadline, member_deadline, rule_deadline }
import ./directory { Directory, Id, Member, Party, Ringing, Route, Team }
import ./ending { choose_ending }
import ./finds { Finds, Search, first_short_skips, is_overdue, is_true_find }
import ./flags { find_flags }
import ./history { History, is_spare_fallback }
import ./plan {
  Ending, Fallback, Hold, Offer, Outcome, Skip, SkipReason, Unreachable, ends_in_time,
  ends_with_the_last, left_too_little,
}
import ./queue { Awaited, Queue }
import ./request { Request }
import ./rules { Cause, Item, Reason, Span, forever, reason_for }
import ./schedule { Schedule }
import ./situation {
  Situation, could_still_take_it, ended_a_wait, forwarded_for, has_no_member, wastes_no_fallback,
}
import ./steps { by_rule, one_more_step, to_fallback, to_member }
import ./stops { Step, StopTracker, Stops }
import ./timeline { Timeline }
import ./visits { Origin, Visit, Visits, none_is_beneath, someone_is_alone }
import ./walk {
  Walk, has_no_members_left, has_no_rules_left, has_visited, is_done, may_start,
  next_rule_is_in_force, nothing_left_is_done,
}

// One run through the rules. It's either the plan itself, which keeps to the limits and writes the
// history, or else a search for flags, which ignores them and only keeps whom it finds.
internal type Run {
  internal readonly request: read Request,
  internal readonly walk: Walk,
  // When each visit that has nothing to wait for takes its next step.
  internal readonly agenda: Agenda = Agenda(),
  internal readonly history: History,
  internal readonly stops: Stops = Stops(),
  search: Search?,
  was_offered: SideTable<Id, Bool>,      // Or would have been, in a search.
  rings_until: SideTable<Id, Duration>,  // When each person's offer ends.
  // When each party's own offer, its waits for others' offers and any pause in its hold are over.
  waits_until: SideTable<Id, Duration>,
  has_held: SideTable<Id, Bool>,
  queues: Map<Id, Queue> = Map(),  // Whom each hold that goes on has left to try.
  internal readonly ended: ProofOnly<Duration> = proof_only(forever),  // When the plan ended.
  acting: ProofOnly<Id?> = proof_only(none),  // The party that's in the middle of a step.
}
  claim identical(@walk.request, @request) and identical(@history.situation, @request.situation)
  claim @was_offered.size == @request.directory.parties.size
  claim @rings_until.size == @waits_until.size == @has_held.size == @request.directory.parties.size
  // Each visit, whether it goes on or was stopped, came by a true chain and has left nothing out.
  claim every party: Id {
    if @walk.visits.get(party) is some(visit) { is_at(@request, party, visit, @agenda.now) }
  }
  claim every (party, visit) in @stops.visits.items() {
    is_at(@request, party, visit, @agenda.now)
      and has_visited(@request, @walk.was_visited, party, visit)
  }
  // A party that has had the item has been dealt with in full, or else still will be.
  claim every party: Id {
    if @walk.was_visited.get(party) == true {
      is_done(@request, @walk.was_visited, party)
        or @walk.has(party)
        or @stops.visits.items().any(entry => entry.0 == party)
    }
  }
  claim every index, party in @request.directory.parties {
    if @walk.was_visited.items[index] and @request.situation.is_always_free(party.name) {
      @history.timeline.has(party.name)
        or if @search is some(search) {
          search.finds.has(party.name)
        } else {
          had_too_little(party.name, @history.skips)
        }
    }
  }
  claim every party, queue in @queues { is_queue_at(@request, @walk.visits, party, queue) }
  claim @search is not none or every party, queue in @queues {
    is_listed(@request.situation, @walk.visits, @history.holds, party, queue)
  }
  claim every party, hold in @history.holds {
    @has_held.get(party) == true
      and (@search is not none or hold.ends <= max(@agenda.now, @waits_until[party]))
  }
  // No party waits, or takes a step, later than its limits allow.
  claim @search is not none or every party: Id {
    if @waits_until.get(party) is some(until) {
      until <= (last_chance(@request.situation, @walk.visits, @queues, party) else @agenda.now)
    }
  }
  claim @search is not none or every wakeup in @agenda.wakeups.items() {
    last_chance(@request.situation, @walk.visits, @queues, wakeup.party) is some(last)
      and wakeup.at <= last
  }
  claim @search is not none or every party: Id {
    if @walk.visits.get(party) is some(visit) and visit.origin is some(origin) {
      last_chance(@request.situation, @walk.visits, @queues, origin.party) is some(last)
        and visit.chain.last.cutoff.at <= last
    }
  }
  claim @search is not none
    or if @acting is some(party) {
      last_chance(@request.situation, @walk.visits, @queues, party) is some(last)
        and @agenda.now <= last
    }
  // Time passes only during an offer or a hold.
  claim every time: Duration {
    if @search is none
        and time >= 0s
        and (every offer in @history.timeline.offers { offer.ends <= time })
        and every _, hold in @history.holds { hold.starts == hold.ends or hold.ends <= time } {
      @agenda.ends_by(time) and every until in @waits_until.items { until <= time }
    }
  }
  claim @search is not none or are_ring_times(@rings_until, @request, @history.timeline.offers)
  // A party that sent the item to someone who's ringing has no step to take until its wait is over.
  claim @search is not none or every skip in @history.skips {
    if skip.why == :in_progress {
      skip.name == skip.chain.last.name
        and skip.at <= @agenda.now
        and @request.is_marked(@walk.was_visited, skip.name)
        and if was_offered_by(@request.situation, skip, @history.timeline.offers) {
          is_waited_for(skip.chain, @request, @rings_until, @waits_until)
        }
    }
  }
  claim every wakeup in @agenda.wakeups.items() {
    @waits_until.get(wakeup.party) is some(until) and until <= wakeup.at
  }
  claim every party: Id {
    if @walk.visits.get(party) is some(visit) and visit.is_past_members {
      has_no_members_left(@request.party(party), visit)
        or (@search is none and is_out_of_time(@request, party, visit, @agenda.now))
    }
  }
  // A visit is stopped, and later resumed, only where a limit has run out.
  claim every (party, visit) in @stops.visits.items() {
    is_late(@request, party, visit, if @search is not none { @ended } else { @agenda.now })
  }
  claim every party: Id {
    if @search is not none and @walk.visits.get(party) is some(visit) {
      is_late(@request, party, visit, @ended)
    }
  }
  claim @search is not none or @history.has_spares_by(@agenda.now)
  claim if @search is some(search) {
    every person, find in search.finds {
      is_true_find(@request.situation, person, find)
        and not @history.timeline.has(person)
        and is_overdue(@history, find, @ended)
    }
  }
  // A visit that has nothing to wait for has one wakeup, unless it's acting. No other has any.
  claim every party: Id {
    @agenda.count_for(party) == Int(@walk.visits.is_alone(party) and @acting != party)
  }

// This falls with each wakeup, so the agenda runs out. Following a link, or a hold's try, adds at
// most a visit and two wakeups, and ending a visit adds at most one.
spec fn Run.work_left(self) -> Int {
  3 * (@walk.links.room() + tries_left(@has_held, @queues))
    + @walk.visits.count()
    + @agenda.wakeups.size
}

internal data Unfolded {
  timeline: Timeline,
  skips: List<Skip>,
  holds: List<Hold>,
  ending: Ending,
  ends: Duration,
  unreachable: List<Unreachable>,
}

// Returns all that happens if nobody answers.
internal fn unfold(request: Request) -> Unfolded {
  spec situation = request.situation
  spec item = request.item

  claim never panics except [out_of_steps]
  claim 0s <= result.ends <= item.limit and result.ending is not :accepted(_)
  claim every offer in result.timeline.offers {
    situation.is_true_offer(offer, forever) and 0s <= offer.starts <= offer.ends <= result.ends
  }

  claim situation.is_true_ending(result.ending, result.ends)
    and ends_in_time(result.ending, result.ends)
  claim situation.are_true_short_skips(result.skips)
  claim wastes_no_fallback(result.ending, result.skips, result.ends)
  claim every flag in result.unreachable {
    situation.is_true_flag(flag)
      and every offer in result.timeline.offers { offer.person != flag.person }
  }

  claim every flag in result.unreachable {
    situation.blames_a_limit(flag, result.timeline.offers, result.skips, result.holds, result.ends)
  }

  claim every hold in result.holds {
    situation.is_true_hold(hold) and hold.starts < hold.ends <= result.ends
  }

  claim ends_with_the_last(result.timeline.offers, result.holds, result.ends)
  claim situation.leaves_nobody_out(result.timeline.offers, result.unreachable)

  var run = play(request)
  ends = run.agenda.now
  ending = choose_ending(request, run.history, ends)
  holds = run.history.lasting_holds()
  unreachable = find_flags(edit run)
  Unfolded {
    timeline: run.history.timeline,
    skips: run.history.skips,
    holds,
    ending,
    ends,
    unreachable,
  }
}

// Plays the rules out, as if nobody answered.
internal fn play(request: Request) -> Run {
  claim never panics except [out_of_steps]
  claim identical(result.request, request) and result.is_played()
  claim result.history.ends_at(result.agenda.now)

  var run = run_from_the_start(request, search: none)
  prove run.agenda.ends_by(request.item.limit)
  prove run.agenda.now == 0s or not run.agenda.ends_by(run.agenda.now - 1us)
  run.ended = proof_only(run.agenda.now)
  run
}

fn run_from_the_start(request: Request, take search: Search?) -> Run {
  proved require if search is some(fresh) { fresh.finds.size == 0 }

  claim never panics except [out_of_steps]
  claim identical(result.request, request) and result.ignores_limits() == (old search is not none)
  claim result.is_over() and result.outlasts_offers()
  claim if result.ignores_limits() {
    result.stops.visits.size == 0
      and result.history.timeline.offers.size == 0
      and result.history.skips.size == 0
  }

  parties = request.directory.parties
  var run = Run {
    request,
    walk: Walk(request),
    history: History(request.situation),
    search,
    was_offered: SideTable<Id, Bool>.filled(parties, false),
    rings_until: SideTable<Id, Duration>.filled(parties, 0s),
    waits_until: SideTable<Id, Duration>.filled(parties, 0s),
    has_held: SideTable<Id, Bool>.filled(parties, false),
  }

  chain = Chain.start(request.item)
  run.arrive(request.recipient, Visit { chain, origin: none, may_fall_back: true })
  run.finish_agenda()
  run
}

// Runs the whole plan again with no limits, and finds everyone who would get an offer.
internal fn replay(request: Request, take tracker: StopTracker) -> Run {
  claim never panics except [out_of_steps]
  claim identical(result.request, request) and result.ignores_limits()
  claim every name: Text {
    if is_sure_to_be_tried(request.situation, name) { result.has_found(name) }
  }

  run = run_from_the_start(request, Search { finds: Map(), tracker })
  proof nobody_is_left_out(run)
  run
}

// Finds whoever had too little time, and then takes up each visit where it was stopped. The clock
// is past the cutoff that stopped the visit, so each new hop inherits that one.
internal fn Run.resume(edit self, take tracker: StopTracker?) {
  proved require @is_played()

  claim never panics except [out_of_steps]
  claim identical(@history, old @history) and @ignores_limits()
  claim every name: Text {
    if is_sure_to_be_tried(@request.situation, name) {
      @history.timeline.has(name) or @has_found(name)
    }
  }

  @search = Search { finds: first_short_skips(@history), tracker }
  spec searching = self
  while @stops.take_visit() is some((party, visit)) {
    invariant @is_over() and @keeps_the_plan(searching)
    decreases @stops.visits.size

    @walk.start(party, Visit { ..visit, origin: none, is_past_members: false })
    @acting = proof_only(party)
    @go_on(party)
    @finish_agenda()
  }

  proof nobody_is_left_out(self)
}

const no_finds: Finds = Map()

internal fn Run.finds(self) -> read Finds {
  if @search is some(search) { search.finds } else { no_finds }
}

internal fn Run.has_found(self, person: Str) -> Bool {
  @search is some(search) and search.finds.has(person)
}

internal fn Run.ignores_limits(self) -> Bool { @search is not none }

fn Run.finish_agenda(edit self) {
  proved require @acting is none

  claim never panics except [out_of_steps]
  claim @is_idle() and @follows(old self)

  while @agenda.advance() is some(party) {
    invariant @acting is none and @follows(old self)
    decreases @work_left()

    @acting = proof_only(party)
    @step(party)
  }

  proof someone_is_alone(@walk.visits)
}

fn Run.arrive(edit self, party: Id, take visit: Visit) {
  proved require is_at(@request, party, visit, @agenda.now) and @is_now(visit.chain.last)
  proved require may_start(@request, @walk.was_visited, party, visit)
  proved require visit.next_member == 0 and visit.next_route == 0 and not visit.is_past_members
  proved require @walk.visits.get(party) is none and @acting == visit.origin?.party
  proved require if visit.origin is some(origin) {
    @walk.visits.get(origin.party) is some(above)
      and above.chain.length() < visit.chain.length()
      and @is_within(origin.party, visit.chain.last)
  }

  claim never panics except [out_of_steps]
  claim @follows(old self) and @keeps_acting(old self) and @keeps_its_place(old self)
  claim @work_left() == (old self).work_left() + 2 and @walk.was_visited[party]
  claim identical(@queues, old @queues)

  tried = match @request.party(party).kind {
    :person(ringing) => @try_person(party, ringing, visit.chain)
    :group(_) => Tried { cause: none, until: @agenda.now }
  }

  visit.cause = tried.cause
  @waits_until[party] = tried.until
  @walk.start(party, visit)
  if tried.had_too_little_time { @walk.cut_short(party) }
  spec above = @acting
  @acting = proof_only(party)
  @go_on(party)
  @acting = proof_only(above)
}

// What comes of trying a person.
data Tried {
  cause: Cause?,    // This is none if they're to be interrupted, since that will decide it.
  until: Duration,  // When their rules apply.
  had_too_little_time: Bool = false,
}

// Offers the item if the person can have it.
fn Run.try_person(edit self, party: Id, ringing: Ringing, chain: Chain) -> Tried {
  proved require @request.leads_to(party, chain) and @is_now(chain.last)
  proved require @request.party(party).kind == :person(ringing)

  claim never panics
  claim if @ignores_limits() { identical(@history, old @history) }
  claim if @request.situation.is_free(chain.last.name, @agenda.now) {
    @history.timeline.has(chain.last.name)
      or @has_found(chain.last.name)
      or (not @ignores_limits() and had_too_little(chain.last.name, @history.skips))
  }

  claim every index in old @history.timeline.offers.size..@history.timeline.offers.size {
    @history.timeline.offers[index].ends == result.until
  }

  claim if result.cause is some(cause) {
    cause == @request.situation.cause(chain.last.name, @agenda.now)
  }

  claim @agenda.now <= result.until and (@ignores_limits() or result.until <= chain.last.cutoff.at)
  claim @ignores_limits()
    or result.until == @agenda.now
    or any offer in @history.timeline.offers { offer.ends == result.until }

  cause = @request.cause(party, @agenda.now)
  if cause != :unanswered {
    @skip(chain, if cause == :busy { :busy } else { :absent })
    return Tried { cause, until: @agenda.now }
  }

  if not @has_time_for(ringing, chain.last.cutoff) and not @history.timeline.has(chain.last.name) {
    @skip(chain, :too_little_time)
    return Tried { cause, until: @agenda.now, had_too_little_time: true }
  }

  (ends, outcome) = @ring(chain, ringing.rings_for)
  is_first = if edit @search is some(search) {
    not @history.timeline.has(chain.last.name) and search.add(party, chain)
  } else {
    @history.add_offer(Offer { person: chain.last.name, starts: @agenda.now, ends, outcome, chain })
  }

  if not is_first {
    @skip(chain, :already_offered)
    return Tried { cause, until: @agenda.now }
  }

  @was_offered[party] = true
  @rings_until[party] = ends
  Tried { cause: if outcome == :interrupted { none } else { cause }, until: ends }
}

// Returns when and how an offer that starts now would end.
fn Run.ring(self, chain: Chain, rings_for: Span) -> (Duration, Outcome) {
  Hop { name, cutoff, .. } = chain.last
  rung_out = @agenda.now + rings_for
  ends = if @is_in_time(rung_out, cutoff.at) { rung_out } else { cutoff.at }
  if @request.schedule.time_of(:refusal, name, @agenda.now, ends) is some(at) {
    return (
      at,
      if @request.schedule.cause(name, at) == :unanswered { :declined } else { :interrupted },
    )
  }

  (ends, if ends < rung_out { :cut_off } else { :unanswered })
}

fn Run.skip(edit self, take chain: Chain, why: SkipReason) {
  proved require if why == :passed_over and not chain.has_member and not @ignores_limits() {
    @request.situation.is_true_fallback(Fallback { name: chain.last.name, chain })
      and chain.last.at <= @agenda.now
  }

  proved require if why == :in_progress and not @ignores_limits() {
    @request.is_marked(@walk.was_visited, chain.last.name)
      and is_waited_for(chain, @request, @rings_until, @waits_until)
  }

  proved require if why == :too_little_time and not @ignores_limits() {
    chain.last.at == @agenda.now and @request.situation.leaves_too_little(chain)
  }

  if @ignores_limits() { return }  // The plan lists only what does happen.
  @history.add_skip(chain, why, @agenda.now)
}

fn Run.step(edit self, party: Id) {
  proved require @is_ready(party)

  // Nobody goes on while someone that they sent the item to is ringing, until a limit says so.
  proved require @ignores_limits() or not @has_to_wait(party)

  claim never panics except [out_of_steps]
  claim @acting is none and @follows(old self)
  claim @work_left() <= (old self).work_left()

  if @request.party(party).kind is :group(team) and not @walk.at(party).is_past_members {
    if @take_group_step(party, team) is some(turn) { return @go_on(party, turn) }
    @end_members(party)
  }

  @take_rule_step(party)
}

// Where a party's next step goes in the line of those that are due at one instant. A step that only
// keeps a hold's books mustn't change who gets to a person first.
type Turn =
  | fresh  // It goes last.
  // It stays where the last step was. A hold that looks again, after waiting for someone's ringing,
  // has been waiting all along, and so stays ahead of the holds that began to wait since.
  | kept
  // A hold that begins, and has no need to pause, goes on in the group's own place. One that pauses
  // goes behind those that are waiting already.
  | kept_if_now

// Takes a step for the group's members or its hold. Returns none if they're done, or out of time.
fn Run.take_group_step(edit self, party: Id, team: Team) -> Turn? {
  proved require @is_ready(party) and @request.party(party).kind == :group(team)
  proved require not @walk.at(party).is_past_members

  claim never panics except [out_of_steps]
  claim @follows(old self) and @keeps_acting(old self)
  claim @work_left() <= (old self).work_left()
  claim if result is none {
    @is_ready(party) and @may_end_members(party)
  } else {
    @work_left() < (old self).work_left() or (@is_ready(party) and @has_to_look(party))
  }

  if not @has_time(group_deadline(@walk.at(party).chain.last, team).at) {
    @cut_off_members(party, team)
    return none
  }

  if @has_to_look(party) { return :kept }
  if @try_members(party, team) { return :fresh }
  hold_time = try @unused_hold(party, team)
  @begin_hold(party, team, hold_time)
  :kept_if_now
}

// Has a group go on from its members and its hold, to its rules.
fn Run.end_members(edit self, party: Id) {
  proved require @is_ready(party) and @may_end_members(party)

  claim never panics
  claim @is_ready(party) and @walk.at(party).is_past_members
  claim @follows(old self) and @work_left() <= (old self).work_left()

  @queues.swap_remove(party)
  @walk.end_members(party)
}

// Follows the party's next rule, or else ends its visit.
fn Run.take_rule_step(edit self, party: Id) {
  proved require @is_ready(party)
  proved require @request.party(party).kind is :person(_) or @walk.at(party).is_past_members

  claim never panics except [out_of_steps]
  claim @acting is none and @follows(old self)
  claim @work_left() <= (old self).work_left()

  (index, cause) = @walk.find_route(party, @agenda.now) else return @leave(party)
  if not @has_time(@walk.at(party).chain.last.cutoff.at) {
    @cut_off_rules(party, index, cause)
    return @leave(party)
  }

  match @request.party(party).routes[index].destination {
    :party(target) => {
      @forward(party, index, cause, target)
      @go_on(party)
    }
    :fallback(name) => {
      @fall_back(party, index, cause, name)
      @leave(party)
    }
  }
}

// Has the party take its next step once its ringing and its waits are over, unless it has a visit
// to wait for. A ringing person's wakeup is older than any that waits for them, so their next rule
// is followed before a way that waited tries anyone.
fn Run.go_on(edit self, party: Id, turn: Turn = :fresh) {
  proved require @is_acting(party)

  claim never panics except [out_of_steps]
  claim @acting is none and @follows(old self)
  claim @work_left() <= (old self).work_left() + Int((old @walk.visits).is_alone(party))
  claim if (old self).has_to_look(party)
      and old @waits_until[party] <= @agenda.now
      and (old @walk.visits).is_alone(party)
      and @request.party(party).kind is :group(_) {
    @work_left() < (old self).work_left()
  }

  claim if not (old @queues).has(party) {
    identical(@queues, old @queues)
      and @work_left() == (old self).work_left() + Int((old @walk.visits).is_alone(party))
  }

  claim if @walk.visits.is_alone(party) { @agenda.reaches(old @waits_until[party]) }

  if not @walk.visits.is_waiting(party) {
    if @request.party(party).kind is :group(team) {
      @hold_on(party, team, @agenda.next_place(turn == :kept))
    }

    at = max(@agenda.now, @waits_until[party])
    keeps_turn = turn == :kept or (turn == :kept_if_now and at == @agenda.now)
    @agenda.add(party, at, @will_send(party, at), keeps_turn)
  }

  @acting = proof_only(none)
}

// Returns whether the party's next step, at this time, will be to another party.
fn Run.will_send(self, party: Id, at: Duration) -> Bool {
  proved require @walk.has(party) and at >= 0s

  claim never panics

  Visit { chain, is_past_members, .. } = @walk.at(party)
  if @request.party(party).kind is :group(team)
      and not is_past_members
      and @is_in_time(at, group_deadline(chain.last, team).at) {
    if @walk.has_member_left(party, team, at) { return true }
    if @unused_hold(party, team) is not none or @has_to_look(party) { return false }
    if @queues.get(party) is some(queue) and queue.has_someone_to_try(at) { return true }
  }

  @is_in_time(at, chain.last.cutoff.at) and @walk.will_forward(party, at)
}

// Nothing starts at the instant that its limit runs out.
fn Run.is_in_time(self, at: Duration, deadline: Duration) -> Bool {
  @ignores_limits() or at < deadline
}

fn Run.has_time(self, deadline: Duration) -> Bool { @is_in_time(@agenda.now, deadline) }

fn Run.has_time_for(self, ringing: Ringing, cutoff: Cutoff) -> Bool {
  shortest = ringing.shortest else return true
  @ignores_limits() or @agenda.now + shortest <= cutoff.at
}

// Tries the group's next member, or else whoever its hold has free. Returns false if there's
// nobody. Members who are tried together all get the item before any of them can forward it, so
// that each is tried as a member, and not as someone's stand-in.
fn Run.try_members(edit self, party: Id, team: Team) -> Bool {
  proved require @may_try_members(party, team)

  claim never panics except [out_of_steps]
  claim @follows(old self) and @keeps_acting(old self)
  claim if result {
    @work_left() < (old self).work_left()
  } else {
    @had_nobody_to_try(old self, party)
  }

  if not @try_next_member(party, team) { return false }
  while team.order == :together {
    invariant @may_try_members(party, team) and @follows(old self) and @keeps_acting(old self)
    invariant @work_left() < (old self).work_left()
    decreases @work_left()

    if not @try_next_member(party, team) { break }
  }

  true
}

fn Run.try_next_member(edit self, party: Id, team: Team) -> Bool {
  proved require @may_try_members(party, team)

  claim never panics except [out_of_steps]
  claim @may_try_members(party, team) and @follows(old self) and @keeps_acting(old self)
  claim if result {
    @work_left() < (old self).work_left()
  } else {
    @had_nobody_to_try(old self, party)
  }

  listed = @walk.find_member(party, team, @agenda.now)
  member = listed else @take_awaited(party) else return false
  origin = Origin { party, link: member.link }
  chain = to_member(@request, party, team, @walk.at(party).chain, member, @agenda.now)
  if listed is none {
    // A hold's try doesn't need its link to be open, since the queue gives each person just once.
    _ = @send(origin, member.party, chain, may_fall_back: false)
  } else {
    @follow_link(origin, member.party, chain, may_fall_back: false)
    @walk.move_past_member(party)
  }

  true
}

fn Run.forward(edit self, party: Id, index: Size, cause: Cause, target: Id) {
  proved require @is_acting(party)
    and @walk.is_next_route(party, index, cause, @agenda.now)
    and not @queues.has(party)
  proved require @request.party(party).routes[index].destination == :party(target)
  proved require @has_time(@walk.at(party).chain.last.cutoff.at)

  claim never panics except [out_of_steps]
  claim @follows(old self) and @keeps_acting(old self)
  claim @work_left() < (old self).work_left()

  visit = @walk.at(party)
  may_fall_back = visit.may_fall_back and @walk.is_last_route(party, index, cause, @agenda.now)
  proof next_rule_is_in_force(@request, @walk.was_visited, party, visit, cause)
  chain = by_rule(@request, party, visit.chain, index, cause, target, @agenda.now)
  link = visit.link_for(@request.party(party).routes[index])
  @follow_link(Origin { party, link }, target, chain, may_fall_back)
  @walk.move_past_route(party)
}

// The rule's link stays open, so that it ends the list for each later visit too.
fn Run.fall_back(edit self, party: Id, index: Size, cause: Cause, name: Str) {
  proved require @is_acting(party) and @walk.is_next_route(party, index, cause, @agenda.now)
  proved require @request.party(party).routes[index].destination == :fallback(name)
  proved require @has_time(@walk.at(party).chain.last.cutoff.at)

  claim never panics

  visit = @walk.at(party)
  proof next_rule_is_in_force(@request, @walk.was_visited, party, visit, cause)
  proof has_member_is_true(visit.chain)
  chain = to_fallback(@request, party, visit.chain, index, cause, name, @agenda.now)
  if not visit.may_fall_back { return @skip(chain, :passed_over) }
  if not @ignores_limits() { @history.fall_back(Fallback { name, chain }) }
}

fn Run.follow_link(edit self, origin: Origin, target: Id, take chain: Chain, may_fall_back: Bool) {
  proved require @may_send(origin, target, chain, may_fall_back)
  proved require @walk.links.is_open(origin.link, @agenda.now, chain.last.cutoff.at)

  claim never panics except [out_of_steps]
  claim @follows(old self) and @keeps_acting(old self) and @keeps_its_place(old self)
  claim @work_left() < (old self).work_left() and @walk.was_visited[target]
  claim identical(@queues, old @queues)

  until = chain.last.cutoff.at
  has_arrived = @send(origin, target, chain, may_fall_back)
  @walk.follow(origin.link, @agenda.now, until, has_arrived)
}

// Returns false if the target is skipped without a visit.
fn Run.send(edit self, origin: Origin, target: Id, take chain: Chain, may_fall_back: Bool) -> Bool {
  proved require @may_send(origin, target, chain, may_fall_back)

  claim never panics except [out_of_steps]
  claim @follows(old self) and @keeps_acting(old self) and @keeps_its_place(old self)
  claim @work_left() <= (old self).work_left() + 2 and @walk.was_visited[target]
  claim identical(@queues, old @queues) and identical(@walk.links, old @walk.links)

  if @walk.obstacle(origin.party, target) is some(why) {
    if why == :in_progress { @wait_for(origin.party, target, chain) } else { @skip(chain, why) }
    return false
  }

  if edit @search is some(search) {
    search.follow(Step { from: origin.party, to: target, is_member: chain.last.reason == :member })
  }

  proof one_more_step(@request.situation, @walk.at(origin.party).chain, chain)
  @arrive(target, Visit { chain, origin, may_fall_back })
  true
}

// Skips a target that's in progress. If they have an offer open, the party waits for that to end,
// but not past the chain's cutoff.
fn Run.wait_for(edit self, party: Id, target: Id, take chain: Chain) {
  proved require @is_acting(party) and @walk.was_visited.get(target) == true and @is_now(chain.last)
  proved require chain.last.name == @request.party(target).name
  proved require sender_of(chain) == @request.party(party).name
  proved require @is_within(party, chain.last)

  claim never panics
  claim @follows(old self)

  cutoff = chain.last.cutoff
  is_cut_off = not @is_in_time(@rings_until[target], cutoff.at)
  until = if is_cut_off { cutoff.at } else { @rings_until[target] }
  @waits_until[party] = max(@waits_until[party], until)
  @skip(chain, :in_progress)
  if is_cut_off {
    @history.add_cut_off_wait(cutoff, @agenda.next_place(keeps_turn: false))
  }
}

// Returns whether a party that has nothing more to do now has members or rules left, which a limit
// keeps it from.
fn Run.is_stopped(self, party: Id) -> Bool {
  proved require @is_acting(party)

  claim never panics

  Visit { chain, next_member, next_route, .. } = @walk.at(party)
  Party { kind, routes, .. } = @request.party(party)
  (kind is :group(team) and next_member < team.members.size)
    or (next_route < routes.size and not @has_time(chain.last.cutoff.at))
}

fn Run.leave(edit self, party: Id) {
  proved require @is_ready(party) and not @queues.has(party)
  proved require if @is_stopped(party) {
    not @ignores_limits() and is_late(@request, party, @walk.at(party), @agenda.now)
  } else {
    has_no_members_left(@request.party(party), @walk.at(party))
      and has_no_rules_left(@request.situation, @request.party(party), @walk.at(party))
  }

  claim never panics except [out_of_steps]
  claim @acting is none and @follows(old self)
  claim @work_left() <= (old self).work_left()

  if @is_stopped(party) {
    @stops.add_visit(party, @walk.at(party))
    @walk.cut_short(party)
  } else {
    proof nothing_left_is_done(@request, @walk.was_visited, party, @walk.at(party))
  }

  proof none_is_beneath(@walk.visits, party)
  above = @walk.end(party, @ignores_limits())
  @acting = proof_only(above)
  if above is some(sender) { @go_on(sender) }
}
