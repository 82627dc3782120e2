// Plays the rules forward in time.
//
// A party that the item arrives at holds it until their own turn, and all that they pass it on to,
// are over. It can arrive there again after that, since other rules may apply to the new reason.
// But no rule or membership is followed twice, which is why this ends, and takes no longer for a
// loop.

import ./chain { Chain, Cutoff, Hop, RuleId }
import ./directory { Directory, Id, Team }
import ./plan { Ending, Fallback, Offer, Skip, SkipReason, Unreachable }
import ./rules { Cause, Item, Reason, Span, reason_for }
import ./timeline { Timeline }

// One party's hold on the item.
type Visit {
  chain: Chain,
  parent: Id?,  // The party that passed the item here, and is waiting for this visit to end.
  may_fall_back: Bool,  // Whether nobody above has anything to try after this visit.
  waiting_for: Size = 0,  // The number of visits that this one has started, and that go on.
  next_route: Size = 0,
}

// A time at which a visit has nothing left to wait for, and takes its next step.
type Wakeup { at: Duration, sequence: Int, party: Id }

// Wakeups for the same instant are taken in the order that they were made.
fn is_earlier(a: Wakeup, b: Wakeup) -> Bool { (a.at, a.sequence) < (b.at, b.sequence) }

type Run {
  directory: read Directory,
  causes: read SideTable<Id, Cause>,
  sender: Text?,
  is_followed: List<Bool>,  // This has an entry for each route's number.
  members_left: SideTable<Id, Size>,
  was_visited: SideTable<Id, Bool>,
  visits: Map<Id, Visit> = Map(),
  agenda: Heap<Wakeup> = Heap(),
  wakeup_count: Int = 0,
  now: Duration = 0s,
  timeline: Timeline = Timeline(),
  skips: List<Skip> = [],
  fallback: Fallback? = none,
  unfinished: List<(Id, Visit)> = [],  // The visits that ended with members or rules left.
  ignores_limits: Bool = false,
  unreachable: Map<Text, Unreachable> = Map(),
}

internal data Unfolded {
  timeline: Timeline,
  skips: List<Skip>,
  ending: Ending,
  ends: Duration,
  unreachable: List<Unreachable>,
}

// Returns all that happens if nobody answers.
internal fn unfold(
  directory: Directory,
  item: Item,
  recipient: Id,
  causes: SideTable<Id, Cause>,
) -> Unfolded {
  var run = Run {
    directory,
    causes,
    sender: item.from,
    is_followed: List.filled(directory.route_count, false),
    members_left: SideTable<Id, Size>.filled_by(directory.parties, party => match party.kind {
      :person(_) => 0
      :group(team) => team.members.size
    }),
    was_visited: SideTable<Id, Bool>.filled(directory.parties, false),
  }

  run.arrive(recipient, Visit { chain: Chain.start(item), parent: none, may_fall_back: true })
  run.finish_agenda()
  ending = run.ending(item)
  skips = replace(edit run.skips, [])

  run.resume_unfinished()
  Unfolded {
    timeline: run.timeline,
    skips,
    ending,
    ends: run.now,
    unreachable: run.unreachable.values(),
  }
}

fn Run.ending(self, item: Item) -> Ending {
  if @fallback is some(fallback) { return :fallback(fallback) }
  if item.fallback is some(name) { return :fallback(Fallback { name, chain: none }) }
  :failed(if @now >= item.limit { :out_of_time } else { :nobody_left })
}

// Finds whom the limits kept from an offer, by taking up each visit where it was stopped. The clock
// stands still meanwhile, so each new hop inherits the cutoff that stopped the visit.
fn Run.resume_unfinished(edit self) {
  @ignores_limits = true
  for (party, visit) in replace(edit @unfinished, []) {
    @visits[party] = Visit { ..visit, parent: none }
    @wake(party, @now)
    @finish_agenda()
  }
}

fn Run.finish_agenda(edit self) {
  while @agenda.pop(is_earlier) is some(wakeup) {
    @now = wakeup.at
    @step(wakeup.party)
  }
}

fn Run.wake(edit self, party: Id, at: Duration) {
  @agenda.push(Wakeup { at, sequence: @wakeup_count, party }, is_earlier)
  @wakeup_count += 1
}

fn Run.visit(self, party: Id) -> edit Visit {
  @visits.get(party) else panic("a party takes steps only while it holds the item")
}

fn Run.arrive(edit self, party: Id, take visit: Visit) {
  ready_at = match @directory.parties[party].kind {
    :person(rings_for) => @try_person(party, rings_for, visit.chain)
    :group(_) => @now
  }

  @was_visited[party] = true
  @visits[party] = visit
  @wake(party, ready_at)
}

// Offers the item if the person can have it, and returns when their rules take over.
fn Run.try_person(edit self, party: Id, rings_for: Span, chain: Chain) -> Duration {
  match @causes[party] {
    :absent => @skip(chain, :absent)
    :busy => @skip(chain, :busy)
    :unanswered if @ignores_limits => @flag(chain)
    :unanswered => {
      offer = ring(chain, rings_for)
      ends = offer.ends
      if @timeline.add(offer) { return ends }
      @skip(chain, :already_offered)
    }
  }

  @now
}

// Returns an offer to the person at the end of the chain.
fn ring(chain: Chain, rings_for: Span) -> Offer {
  hop = chain.last
  rung_out = hop.at + rings_for
  Offer {
    person: hop.name,
    starts: hop.at,
    ends: min(rung_out, hop.cutoff.at),
    outcome: if hop.cutoff.at < rung_out { :cut_off } else { :unanswered },
    chain,
  }
}

fn Run.flag(edit self, chain: Chain) {
  person = chain.last.name
  if @timeline.has(person) or @unreachable.has(person) { return }
  @unreachable[person] = Unreachable { person, cutoff: chain.last.cutoff, chain }
}

fn Run.skip(edit self, take chain: Chain, why: SkipReason) {
  @skips.push(Skip { name: chain.last.name, at: @now, why, chain })
}

fn Run.step(edit self, party: Id) {
  hop = @visit(party).chain.last
  if @directory.parties[party].kind is :group(team)
      and @members_left[party] > 0
      and @has_time(members_cutoff(hop, team)) {
    @try_members(party, team)
  } else if @find_route(party) is some(index) and @has_time(hop.cutoff) {
    route = @directory.parties[party].routes[index]
    match route.destination {
      :party(target) => @forward(party, index, target)
      :fallback(name) => {
        @fall_back(party, name)
        return @leave(party)
      }
    }
  } else {
    return @leave(party)
  }

  if @visit(party).waiting_for == 0 { @wake(party, @now) }
}

// Nothing starts at the instant that its limit runs out.
fn Run.has_time(self, cutoff: Cutoff) -> Bool { @ignores_limits or @now < cutoff.at }

// Returns when a group that got the item at this hop has to stop trying its members.
fn members_cutoff(hop: Hop, team: Team) -> Cutoff {
  hop.cutoff.narrowed(Cutoff { at: hop.at + team.limit, limit: :group(hop.name) })
}

// Members who are tried together all get the item before any of them can forward it, so that each
// is tried as a member, and not as someone's stand-in.
fn Run.try_members(edit self, party: Id, team: Team) {
  first = team.members.size - @members_left[party]
  count = match team.order {
    :together => @members_left[party]
    :in_turn => 1
  }

  hop = @visit(party).chain.last
  cutoff = members_cutoff(hop, team)
    .narrowed(Cutoff { at: @now + team.member_limit, limit: :member(hop.name) })

  @members_left[party] -= count
  for index in first..first + count {
    @pass_on(party, team.members[index], :member, cutoff, may_fall_back: false)
  }
}

fn Run.forward(edit self, party: Id, index: Size, target: Id) {
  route = @directory.parties[party].routes[index]
  @is_followed[route.number] = true
  owner = @directory.parties[party].name
  cutoff = Cutoff { at: @now + route.rule.limit, limit: :rule(RuleId { owner, index }) }
  may_fall_back = @visit(party).may_fall_back and @find_route(party) is none
  @pass_on(party, target, reason_for(@causes[party]), cutoff, may_fall_back)
}

// The rule isn't marked as followed, since a later visit may be able to use a fallback that this
// one has to pass over.
fn Run.fall_back(edit self, party: Id, name: Str) {
  visit = @visit(party)
  chain = visit.chain.extended(name, reason_for(@causes[party]), @now, visit.chain.last.cutoff)
  if visit.may_fall_back {
    @fallback = Fallback { name, chain }
  } else {
    @skip(chain, :passed_over)
  }
}

// Returns the position of the party's next rule that applies and hasn't been followed.
fn Run.find_route(edit self, party: Id) -> Size? {
  routes = @directory.parties[party].routes
  reason = @visit(party).chain.last.reason
  for index in @visit(party).next_route..routes.size {
    route = routes[index]
    if not @is_followed[route.number] and route.rule.applies(@causes[party], @sender, reason) {
      @visit(party).next_route = index
      return index
    }
  }

  none
}

fn Run.pass_on(
  edit self,
  party: Id,
  target: Id,
  reason: Reason,
  cutoff: Cutoff,
  may_fall_back: Bool,
) {
  name = @directory.parties[target].name
  chain = @visit(party).chain.extended(name, reason, @now, cutoff)

  // Searching the chain only for those who've had the item keeps a long chain quick.
  if @was_visited[target] and @visit(party).chain.passes_through(name) {
    return @skip(chain, :circular)
  }

  if @visits.has(target) { return @skip(chain, :in_progress) }

  @visit(party).waiting_for += 1
  @arrive(target, Visit { chain, parent: party, may_fall_back })
}

fn Run.leave(edit self, party: Id) {
  is_unfinished = @members_left[party] > 0 or @find_route(party) is not none
  visit = @visits.swap_remove(party) else panic("a visit ends once")
  if is_unfinished { @unfinished.push((party, visit)) }

  parent = visit.parent else return
  @visit(parent).waiting_for -= 1
  if @visit(parent).waiting_for == 0 { @wake(parent, @now) }
}
