// Plays the rules forward in time.
//
// A party that the item arrives at holds it until their own turn, and all that they pass it on to,
// are over. It can arrive there again after that, since other rules may apply to the new reason.
// links.stet says why that comes to an end.

import ./chain { Chain, Cutoff, Hop, RuleId }
import ./directory { Directory, Id, Party, Team }
import ./expiries { Expiries }
import ./links { Links }
import ./plan { Ending, Fallback, Offer, Skip, SkipReason, Unreachable }
import ./rules { Cause, Item, Reason, Span, reason_for }
import ./timeline { Timeline }

// The party that passed the item on, and the link that it followed.
type Origin { party: Id, link: Size }

// One party's hold on the item.
type Visit {
  chain: Chain,
  origin: Origin?,
  may_fall_back: Bool,  // Whether nobody above has anything to try after this visit.
  waiting_for: Size = 0,  // The number of visits that this one has started, and that go on.
  has_stopped_beneath: Bool = false,  // Whether a limit has stopped a visit beneath this one.
  next_member: Size = 0,
  next_route: Size = 0,
}

// A time at which a visit has nothing left to wait for, and takes its next step.
type Wakeup { at: Duration, sequence: Int, party: Id }

// Wakeups for the same instant are taken in the order that they were made.
fn is_earlier(a: Wakeup, b: Wakeup) -> Bool { (a.at, a.sequence) < (b.at, b.sequence) }

type Run {
  directory: read Directory,
  causes: read SideTable<Id, Cause>,
  sender: Text?,
  links: Links,
  was_visited: SideTable<Id, Bool>,
  visits: Map<Id, Visit> = Map(),
  agenda: Heap<Wakeup> = Heap(),
  wakeup_count: Int = 0,
  now: Duration = 0s,
  timeline: Timeline = Timeline(),
  skips: List<Skip> = [],
  fallback: Fallback? = none,
  stopped: List<(Id, Visit)> = [],  // The visits that a limit ended with members or rules left.
  ignores_limits: Bool,             // If so, people are flagged where they would have had an offer.
  unreachable: Map<Text, Unreachable> = Map(),
}

// This falls with each wakeup, so the agenda runs out. Following a link adds at most a visit and
// two wakeups, and ending a visit adds at most one.
spec fn Run.work_left(self) -> Int { 3 * @links.room() + @visits.size + @agenda.size }

internal data Unfolded {
  timeline: Timeline,
  skips: List<Skip>,
  ending: Ending,
  ends: Duration,
  unreachable: List<Unreachable>,
}

// Returns all that happens if nobody answers.
internal fn unfold(
  directory: Directory,
  item: Item,
  recipient: Id,
  causes: SideTable<Id, Cause>,
) -> Unfolded {
  var run = play(directory, item, recipient, causes, ignores_limits: false)
  ending = run.ending(item)
  ends = run.now
  skips = replace(edit run.skips, [])

  run.resume_stopped()

  // Resuming finds everyone, unless it matters by which way the item first comes to a party.
  if directory.asks_why_items_arrive() and Expiries.of(run.timeline.offers) is some(expiries) {
    for _, found in play(directory, item, recipient, causes, ignores_limits: true).unreachable {
      _ = run.flag(found.chain, expiries.blame(found.chain))
    }
  }

  Unfolded { timeline: run.timeline, skips, ending, ends, unreachable: run.unreachable.values() }
}

fn play(
  directory: Directory,
  item: Item,
  recipient: Id,
  causes: SideTable<Id, Cause>,
  ignores_limits: Bool,
) -> Run {
  var run = Run {
    directory,
    causes,
    sender: item.from,
    links: Links(directory.link_count),
    was_visited: SideTable<Id, Bool>.filled(directory.parties, false),
    ignores_limits,
  }

  run.arrive(recipient, Visit { chain: Chain.start(item), origin: none, may_fall_back: true })
  run.finish_agenda()
  run
}

fn Run.ending(self, item: Item) -> Ending {
  if @fallback is some(fallback) { return :fallback(fallback) }
  if item.fallback is some(name) { return :fallback(Fallback { name, chain: none }) }
  :failed(if @now >= item.limit { :out_of_time } else { :nobody_left })
}

// Finds whom the limits kept from an offer, by taking up each visit where it was stopped. The clock
// is past the cutoff that stopped the visit, so each new hop inherits that one.
fn Run.resume_stopped(edit self) {
  @ignores_limits = true
  for (party, visit) in replace(edit @stopped, []) {
    @visits[party] = Visit { ..visit, origin: none }
    @wake(party, @now)
    @finish_agenda()
  }
}

fn Run.finish_agenda(edit self) {
  while @agenda.pop(is_earlier) is some(wakeup) {
    decreases @work_left()

    @now = wakeup.at
    @step(wakeup.party)
  }
}

fn Run.wake(edit self, party: Id, at: Duration) {
  @agenda.push(Wakeup { at, sequence: @wakeup_count, party }, is_earlier)
  @wakeup_count += 1
}

fn Run.visit(self, party: Id) -> edit Visit {
  @visits.get(party) else panic("a party takes steps only while it holds the item")
}

fn Run.arrive(edit self, party: Id, take visit: Visit) {
  ready_at = match @directory.parties[party].kind {
    :person(rings_for) => @try_person(party, rings_for, visit.chain)
    :group(_) => @now
  }

  @was_visited[party] = true
  @visits[party] = visit
  @wake(party, ready_at)
}

// Offers the item if the person can have it, and returns when their rules take over.
fn Run.try_person(edit self, party: Id, rings_for: Span, chain: Chain) -> Duration {
  match @causes[party] {
    :absent => @skip(chain, :absent)
    :busy => @skip(chain, :busy)
    :unanswered if @ignores_limits => if @flag(chain, chain.last.cutoff) { return @now + rings_for }
    :unanswered => {
      offer = ring(chain, rings_for)
      ends = offer.ends
      if @timeline.add(offer) { return ends }
      @skip(chain, :already_offered)
    }
  }

  @now
}

// Returns an offer to the person at the end of the chain.
fn ring(chain: Chain, rings_for: Span) -> Offer {
  hop = chain.last
  rung_out = hop.at + rings_for
  Offer {
    person: hop.name,
    starts: hop.at,
    ends: min(rung_out, hop.cutoff.at),
    outcome: if hop.cutoff.at < rung_out { :cut_off } else { :unanswered },
    chain,
  }
}

// Returns false, and adds nothing, if the person has an offer or a flag already.
fn Run.flag(edit self, chain: Chain, cutoff: Cutoff) -> Bool {
  person = chain.last.name
  if @timeline.has(person) or @unreachable.has(person) { return false }
  @unreachable[person] = Unreachable { person, cutoff, chain }
  true
}

fn Run.skip(edit self, take chain: Chain, why: SkipReason) {
  @skips.push(Skip { name: chain.last.name, at: @now, why, chain })
}

fn Run.step(edit self, party: Id) {
  claim @work_left() <= (old self).work_left()

  hop = @visit(party).chain.last
  if @directory.parties[party].kind is :group(team)
      and @has_time(members_cutoff(hop, team))
      and @find_member(party) is some(first) {
    @try_members(party, team, first)
  } else if @find_route(party) is some(index) and @has_time(hop.cutoff) {
    match @directory.parties[party].routes[index].destination {
      :party(target) => @forward(party, index, target)
      :fallback(name) => {
        @fall_back(party, name)
        return @leave(party)
      }
    }
  } else {
    return @leave(party)
  }

  if @visit(party).waiting_for == 0 { @wake(party, @now) }
}

// Nothing starts at the instant that its limit runs out.
fn Run.has_time(self, cutoff: Cutoff) -> Bool { @ignores_limits or @now < cutoff.at }

// Returns when a group that got the item at this hop has to stop trying its members.
fn members_cutoff(hop: Hop, team: Team) -> Cutoff {
  hop.cutoff.narrowed(Cutoff { at: hop.at + team.limit, limit: :group(hop.name) })
}

// Members who are tried together all get the item before any of them can forward it, so that each
// is tried as a member, and not as someone's stand-in.
fn Run.try_members(edit self, party: Id, team: Team, first: Size) {
  claim @work_left() < (old self).work_left()

  hop = @visit(party).chain.last
  cutoff = members_cutoff(hop, team)
    .narrowed(Cutoff { at: @now + team.member_limit, limit: :member(hop.name) })

  var index = first
  loop {
    invariant @work_left() <= (old self).work_left()
    decreases @work_left()

    member = team.members[index]
    @visit(party).next_member = index + 1
    @pass_on(
      Origin { party, link: member.link },
      member.party,
      :member,
      cutoff,
      may_fall_back: false,
    )
    if team.order == :in_turn { return }
    index = @find_member(party) else return
  }
}

fn Run.forward(edit self, party: Id, index: Size, target: Id) {
  Party { name: owner, routes, .. } = @directory.parties[party]
  route = routes[index]
  cutoff = Cutoff { at: @now + route.rule.limit, limit: :rule(RuleId { owner, index }) }
  @visit(party).next_route = index + 1
  may_fall_back = @visit(party).may_fall_back and @find_route(party) is none
  reason = reason_for(@causes[party])
  @pass_on(Origin { party, link: route.link }, target, reason, cutoff, may_fall_back)
}

// The rule's link stays open, since a later visit may be able to use a fallback that this one has
// to pass over.
fn Run.fall_back(edit self, party: Id, name: Str) {
  visit = @visit(party)
  chain = visit.chain.extended(name, reason_for(@causes[party]), @now, visit.chain.last.cutoff)
  if visit.may_fall_back {
    @fallback = Fallback { name, chain }
  } else {
    @skip(chain, :passed_over)
  }
}

// Returns the position of the party's next member whose link is open.
fn Run.find_member(edit self, party: Id) -> Size? {
  :group(team) = @directory.parties[party].kind else return none
  for index in @visit(party).next_member..team.members.size {
    if @links.is_open(team.members[index].link, @now) { return index }
    @visit(party).next_member = index + 1
  }

  none
}

// Returns the position of the party's next rule that applies, and whose link is open.
fn Run.find_route(edit self, party: Id) -> Size? {
  routes = @directory.parties[party].routes
  reason = @visit(party).chain.last.reason
  for index in @visit(party).next_route..routes.size {
    route = routes[index]
    if @links.is_open(route.link, @now) and route.rule.applies(@causes[party], @sender, reason) {
      return index
    }

    @visit(party).next_route = index + 1
  }

  none
}

fn Run.pass_on(
  edit self,
  origin: Origin,
  target: Id,
  reason: Reason,
  cutoff: Cutoff,
  may_fall_back: Bool,
) {
  claim @work_left() < (old self).work_left()

  @links.follow(origin.link, @now)
  chain = @visit(origin.party).chain.extended(@directory.parties[target].name, reason, @now, cutoff)
  if @refusal(origin.party, target) is some(why) {
    @links.close(origin.link)
    return @skip(chain, why)
  }

  @visit(origin.party).waiting_for += 1
  @arrive(target, Visit { chain, origin, may_fall_back })
}

// Returns why the party can't pass the item to the target just now.
fn Run.refusal(self, party: Id, target: Id) -> SkipReason? {
  if not @was_visited[target] { return none }  // This spares a long chain a search at every hop.
  if @visit(party).chain.passes_through(@directory.parties[target].name) { return :circular }
  if @visits.has(target) { :in_progress } else { none }
}

fn Run.leave(edit self, party: Id) {
  was_stopped = @find_member(party) is not none
    or (@find_route(party) is not none and not @has_time(@visit(party).chain.last.cutoff))

  visit = @visits.swap_remove(party) else panic("a visit ends once")
  if was_stopped { @stopped.push((party, visit)) }

  origin = visit.origin else return
  if was_stopped or visit.has_stopped_beneath {
    @visit(origin.party).has_stopped_beneath = true
  } else {
    @links.close(origin.link)
  }

  @visit(origin.party).waiting_for -= 1
  if @visit(origin.party).waiting_for == 0 { @wake(origin.party, @now) }
}
