// Plays the rules forward in time. Each party that has the item takes one step at a time, when the
// agenda says so.

part run/arriving
part run/holding
part run/searching
part run/sending
part run/stopping
part proofs/coverage
part proofs/holding
part proofs/limits
part proofs/run
part proofs/waiting

import ./agenda { Agenda, out_of_steps }
import ./chain { Chain, Cutoff, Hop, has_member_is_true }
import ./deadlines { group_deadline }
import ./directory { Id, Member, Party, Ringing, Team }
import ./finds { Finds, Search, first_short_skips, is_overdue, is_true_find }
import ./history { History }
import ./plan { Fallback, Hold, Offer, Outcome, Skip, SkipReason }
import ./queue { Awaited, Queue }
import ./request { Request }
import ./rules { Cause, Span, forever }
import ./situation { Situation, has_no_member }
import ./steps { by_rule, one_more_step, to_fallback, to_member }
import ./stops { Step, StopTracker, Stops }
import ./visits { Origin, Visit, none_is_beneath, someone_is_alone }
import ./walk {
  Walk, has_no_members_left, has_no_rules_left, has_visited, is_done, may_start,
  next_rule_is_in_force, nothing_left_is_done,
}

// One run through the rules. It's either the plan itself, which keeps to the limits and writes the
// history, or else a search for flags, which ignores them and only keeps whom it finds.
internal type Run {
  internal readonly request: read Request,
  internal readonly walk: Walk,
  // When each visit that has nothing to wait for takes its next step.
  internal readonly agenda: Agenda = Agenda(),
  internal readonly history: History,
  internal readonly stops: Stops = Stops(),
  search: Search?,
  was_offered: SideTable<Id, Bool>,      // Or would have been, in a search.
  rings_until: SideTable<Id, Duration>,  // When each person's offer ends.
  // When each party's own offer, its waits for others' offers and any pause in its hold are over.
  waits_until: SideTable<Id, Duration>,
  has_held: SideTable<Id, Bool>,
  queues: Map<Id, Queue> = Map(),  // Whom each hold that goes on has left to try.
  internal readonly ended: ProofOnly<Duration> = proof_only(forever),  // When the plan ended.
  acting: ProofOnly<Id?> = proof_only(none),  // The party that's in the middle of a step.
}
  claim identical(@walk.request, @request) and identical(@history.situation, @request.situation)
  claim @was_offered.size == @has_held.size == @request.directory.parties.size
  claim @rings_until.size == @waits_until.size == @request.directory.parties.size
  // These are true of every run. The files in proofs/ define them.
  claim @has_true_visits()
  claim @has_true_stops()
  claim @has_true_queues()
  claim @has_one_wakeup_each()
  claim @passes_nobody_by()
  // These are true of the plan itself.
  claim @ignores_limits() or @keeps_to_its_limits()
  claim @ignores_limits() or @stops_only_when_late()
  claim @ignores_limits() or @lists_its_holds()
  claim @ignores_limits() or @wastes_no_time()
  claim @ignores_limits() or @waits_for_ringing()
  // This is true of a search.
  claim if @search is some(search) { @goes_on_only_from_stops(search) }

// Plays the rules out, as if nobody answered.
internal fn play(request: Request) -> Run {
  claim never panics except [out_of_steps]
  claim identical(result.request, request) and result.is_played()
  claim result.history.ends_at(result.agenda.now)

  var run = run_from_the_start(request, search: none)
  prove run.agenda.ends_by(request.item.limit)
  prove run.agenda.now == 0s or not run.agenda.ends_by(run.agenda.now - 1us)
  run.ended = proof_only(run.agenda.now)
  run
}

fn run_from_the_start(request: Request, take search: Search?) -> Run {
  proved require if search is some(fresh) { fresh.finds.size == 0 }

  claim never panics except [out_of_steps]
  claim identical(result.request, request) and result.ignores_limits() == (old search is not none)
  claim result.is_over() and result.outlasts_offers()
  claim if result.ignores_limits() {
    result.stops.visits.size == 0
      and result.history.timeline.offers.size == 0
      and result.history.skips.size == 0
  }

  parties = request.directory.parties
  var run = Run {
    request,
    walk: Walk(request),
    history: History(request.situation),
    search,
    was_offered: SideTable<Id, Bool>.filled(parties, false),
    rings_until: SideTable<Id, Duration>.filled(parties, 0s),
    waits_until: SideTable<Id, Duration>.filled(parties, 0s),
    has_held: SideTable<Id, Bool>.filled(parties, false),
  }

  chain = Chain.start(request.item)
  run.arrive(request.recipient, Visit { chain, origin: none, may_fall_back: true })
  run.finish_agenda()
  run
}

fn Run.finish_agenda(edit self) {
  proved require @acting is none

  claim never panics except [out_of_steps]
  claim @is_idle() and @follows(old self)

  while @agenda.advance() is some(party) {
    invariant @acting is none and @follows(old self)
    decreases @work_left()

    @acting = proof_only(party)
    @step(party)
  }

  proof someone_is_alone(@walk.visits)
}

fn Run.step(edit self, party: Id) {
  proved require @is_ready(party)

  // Nobody goes on while someone that they sent the item to is ringing, until a limit says so.
  proved require @ignores_limits() or not @has_to_wait(party)

  claim never panics except [out_of_steps]
  claim @acting is none and @follows(old self)
  claim @work_left() <= (old self).work_left()

  if @request.party(party).kind is :group(team) and not @walk.at(party).is_past_members {
    if @take_group_step(party, team) is some(turn) { return @go_on(party, turn) }
    @end_members(party)
  }

  @take_rule_step(party)
}

// Where a party's next step goes in the line of those that are due at one instant. A step that only
// keeps a hold's books mustn't change who gets to a person first.
type Turn =
  | fresh  // It goes last.
  // It stays where the last step was. A hold that looks again, after waiting for someone's ringing,
  // has been waiting all along, and so stays ahead of the holds that began to wait since.
  | kept
  // A hold that begins, and has no need to pause, goes on in the group's own place. One that pauses
  // goes behind those that are waiting already.
  | kept_if_now

// Takes a step for the group's members or its hold. Returns none if they're done, or out of time.
fn Run.take_group_step(edit self, party: Id, team: Team) -> Turn? {
  proved require @is_ready(party) and @request.party(party).kind == :group(team)
  proved require not @walk.at(party).is_past_members

  claim never panics except [out_of_steps]
  claim @follows(old self) and @keeps_acting(old self)
  claim @work_left() <= (old self).work_left()
  claim if result is none {
    @is_ready(party) and @may_end_members(party)
  } else {
    @work_left() < (old self).work_left() or (@is_ready(party) and @has_to_look(party))
  }

  if not @has_time(group_deadline(@walk.at(party).chain.last, team).at) {
    @cut_off_members(party, team)
    return none
  }

  if @has_to_look(party) { return :kept }
  if @try_members(party, team) { return :fresh }
  hold_time = try @unused_hold(party, team)
  @begin_hold(party, team, hold_time)
  :kept_if_now
}

// Has a group go on from its members and its hold, to its rules.
fn Run.end_members(edit self, party: Id) {
  proved require @is_ready(party) and @may_end_members(party)

  claim never panics
  claim @is_ready(party) and @walk.at(party).is_past_members
  claim @follows(old self) and @work_left() <= (old self).work_left()

  @queues.swap_remove(party)
  @walk.end_members(party)
}

// Follows the party's next rule, or else ends its visit.
fn Run.take_rule_step(edit self, party: Id) {
  proved require @is_ready(party) and @may_end_members(party)
  proved require @request.party(party).kind is :person(_) or @walk.at(party).is_past_members

  claim never panics except [out_of_steps]
  claim @acting is none and @follows(old self)
  claim @work_left() <= (old self).work_left()

  (index, cause) = @walk.find_route(party, @agenda.now) else return @leave(party)
  if not @has_time(@walk.at(party).chain.last.cutoff.at) {
    @cut_off_rules(party, index, cause)
    return @leave(party)
  }

  match @request.party(party).routes[index].destination {
    :party(target) => {
      @forward(party, index, cause, target)
      @go_on(party)
    }
    :fallback(name) => {
      @fall_back(party, index, cause, name)
      @leave(party)
    }
  }
}

// Has the party take its next step once its ringing and its waits are over, unless it has a visit
// to wait for. A ringing person's wakeup is older than any that waits for them, so their next rule
// is followed before a way that waited tries anyone.
fn Run.go_on(edit self, party: Id, turn: Turn = :fresh) {
  proved require @is_acting(party)

  claim never panics except [out_of_steps]
  claim @acting is none and @follows(old self)
  claim @work_left() <= (old self).work_left() + Int((old @walk.visits).is_alone(party))
  claim if (old self).has_to_look(party)
      and old @waits_until[party] <= @agenda.now
      and (old @walk.visits).is_alone(party)
      and @request.party(party).kind is :group(_) {
    @work_left() < (old self).work_left()
  }

  claim if not (old @queues).has(party) {
    identical(@queues, old @queues)
      and identical(@history, old @history)
      and @work_left() == (old self).work_left() + Int((old @walk.visits).is_alone(party))
  }

  claim every time: Duration {
    if (old @agenda).reaches(time) { @agenda.reaches(time) }
  }

  claim if @walk.visits.is_alone(party) { @agenda.reaches(old @waits_until[party]) }

  if not @walk.visits.is_waiting(party) {
    if @request.party(party).kind is :group(team) {
      @hold_on(party, team, @agenda.next_place(turn == :kept))
    }

    at = max(@agenda.now, @waits_until[party])
    keeps_turn = turn == :kept or (turn == :kept_if_now and at == @agenda.now)
    @agenda.add(party, at, @will_send(party, at), keeps_turn)
  }

  @acting = proof_only(none)
}

// Returns whether the party's next step, at this time, will be to another party.
fn Run.will_send(self, party: Id, at: Duration) -> Bool {
  proved require @walk.has(party) and at >= 0s

  claim never panics

  visit = @walk.at(party)
  Party { kind, routes, .. } = @request.party(party)
  if kind is :group(team)
      and not visit.is_past_members
      and @is_in_time(at, group_deadline(visit.chain.last, team).at) {
    if @walk.scan_members(party, team, visit, at).index < team.members.size { return true }
    if @unused_hold(party, team) is not none { return false }
    if @queues.get(party) is some(queue) {
      if queue.has_to_look { return false }
      if queue.has_someone_to_try(at) { return true }
    }
  }

  if not @is_in_time(at, visit.chain.last.cutoff.at) or visit.next_route >= routes.size {
    return false
  }

  cause = visit.cause else @request.cause(party, at)
  next = @walk.scan_routes(party, visit, visit.next_route, cause, at)
  routes.get(next.index)?.destination is some(:party(_))
}

internal fn Run.ignores_limits(self) -> Bool { @search is not none }

// Nothing starts at the instant that its limit runs out.
fn Run.is_in_time(self, at: Duration, deadline: Duration) -> Bool {
  @ignores_limits() or at < deadline
}

fn Run.has_time(self, deadline: Duration) -> Bool { @is_in_time(@agenda.now, deadline) }

fn Run.leave(edit self, party: Id) {
  proved require @is_ready(party) and not @queues.has(party)
  proved require if @is_stopped(party) {
    not @ignores_limits() and is_late(@request, party, @walk.at(party), @agenda.now)
  } else {
    has_no_members_left(@request.party(party), @walk.at(party))
      and has_no_rules_left(@request.situation, @request.party(party), @walk.at(party))
  }

  claim never panics except [out_of_steps]
  claim @acting is none and @follows(old self)
  claim @work_left() <= (old self).work_left()

  if @is_stopped(party) {
    @stops.add_visit(party, @walk.at(party))
    @walk.cut_short(party)
  } else {
    proof nothing_left_is_done(@request, @walk.was_visited, party, @walk.at(party))
  }

  proof none_is_beneath(@walk.visits, party)
  above = @walk.end(party, @ignores_limits())
  @acting = proof_only(above)
  if above is some(sender) { @go_on(sender) }
}
