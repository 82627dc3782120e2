// Plays the rules forward in time.
//
// A party that the item arrives at holds it until their own turn, and all that they pass it on to,
// are over. It can arrive there again after that, since other rules may apply to the new reason.
// But no rule is followed twice, which is why this ends, and takes no longer for a loop.

import ./chain { Chain }
import ./directory { Directory, Id, Route }
import ./plan { Ending, Offer, Skip, SkipReason }
import ./rules { Cause, Item, Reason, Span, reason_for }
import ./timeline { Timeline }

// One party's hold on the item.
type Visit {
  chain: Chain,
  parent: Id?,  // The party that passed the item here, and is waiting for this visit to end.
  next_route: Size = 0,
}

// A time at which a visit has nothing left to wait for, and takes its next step.
type Wakeup { at: Duration, sequence: Int, party: Id }

// Wakeups for the same instant are taken in the order that they were made.
fn is_earlier(a: Wakeup, b: Wakeup) -> Bool { (a.at, a.sequence) < (b.at, b.sequence) }

type Run {
  directory: read Directory,
  causes: read SideTable<Id, Cause>,
  sender: Text?,
  is_followed: List<Bool>,  // This has an entry for each route's number.
  visits: Map<Id, Visit> = Map(),
  agenda: Heap<Wakeup> = Heap(),
  wakeup_count: Int = 0,
  now: Duration = 0s,
  timeline: Timeline = Timeline(),
  skips: List<Skip> = [],
}

internal data Unfolded { timeline: Timeline, skips: List<Skip>, ending: Ending, ends: Duration }

// Returns all that happens if nobody answers.
internal fn unfold(
  directory: Directory,
  item: Item,
  recipient: Id,
  causes: SideTable<Id, Cause>,
) -> Unfolded {
  var run = Run {
    directory,
    causes,
    sender: item.from,
    is_followed: List.filled(directory.route_count, false),
  }

  run.arrive(recipient, Visit { chain: Chain.start(item.to, item.reason), parent: none })
  run.finish_agenda()
  Unfolded {
    timeline: run.timeline,
    skips: run.skips,
    ending: :failed(:nobody_left),
    ends: run.now,
  }
}

fn Run.finish_agenda(edit self) {
  while @agenda.pop(is_earlier) is some(wakeup) {
    @now = wakeup.at
    @step(wakeup.party)
  }
}

fn Run.wake(edit self, party: Id, at: Duration) {
  @agenda.push(Wakeup { at, sequence: @wakeup_count, party }, is_earlier)
  @wakeup_count += 1
}

fn Run.visit(self, party: Id) -> edit Visit {
  @visits.get(party) else panic("a party takes steps only while it holds the item")
}

fn Run.arrive(edit self, party: Id, take visit: Visit) {
  ready_at = match @directory.parties[party].kind {
    :person(rings_for) => @try_person(party, rings_for, visit.chain)
  }

  @visits[party] = visit
  @wake(party, ready_at)
}

// Offers the item if the person can have it, and returns when their rules take over.
fn Run.try_person(edit self, party: Id, rings_for: Span, chain: Chain) -> Duration {
  match @causes[party] {
    :absent => @skip(chain, :absent)
    :busy => @skip(chain, :busy)
    :unanswered => {
      ends = @now + rings_for
      if @timeline.add(Offer { person: chain.last.name, starts: @now, ends, chain }) { return ends }
      @skip(chain, :already_offered)
    }
  }

  @now
}

fn Run.skip(edit self, take chain: Chain, why: SkipReason) {
  @skips.push(Skip { name: chain.last.name, at: @now, why, chain })
}

fn Run.step(edit self, party: Id) {
  index = @find_route(party) else return @leave(party)
  route = @directory.parties[party].routes[index]
  @is_followed[route.number] = true
  match route.destination {
    :party(target) => if not @pass_on(party, target, reason_for(@causes[party])) {
      @wake(party, @now)
    }
  }
}

// Returns the position of the party's next rule that applies and hasn't been followed.
fn Run.find_route(edit self, party: Id) -> Size? {
  routes = @directory.parties[party].routes
  reason = @visit(party).chain.last.reason
  for index in @visit(party).next_route..routes.size {
    route = routes[index]
    if not @is_followed[route.number] and route.rule.applies(@causes[party], @sender, reason) {
      @visit(party).next_route = index
      return index
    }
  }

  none
}

// Returns false if the target is holding the item already.
fn Run.pass_on(edit self, party: Id, target: Id, reason: Reason) -> Bool {
  chain = @visit(party).chain.extended(@directory.parties[target].name, reason, @now)
  if @visits.has(target) {
    @skip(chain, :circular)
    return false
  }

  @arrive(target, Visit { chain, parent: party })
  true
}

fn Run.leave(edit self, party: Id) {
  visit = @visits.swap_remove(party) else panic("a visit ends once")
  if visit.parent is some(parent) { @wake(parent, @now) }
}
