// The one record of where limits stopped the item. A plan writes it, a search for flags goes on
// from it, and blame.stet reads it.

import ./chain { Cutoff }
import ./directory { Directory, Id }
import ./visits { Visit }

// A stop's position among the cutoffs, which are in the order that they stopped the item.
type Stop = Size

internal type Stops {
  cutoffs: List<Cutoff> = [],
  by_link: List<Stop?> = [],  // The last stop that kept the item from each link.
  // The visits that stops left with members or rules to try, in the order that they ended.
  internal readonly visits: Deque<(Id, Visit)> = Deque(),
}

internal fn Stops.new() -> Stops { Stops {} }

internal fn Stops.has_several_limits(self) -> Bool { @cutoffs.size > 1 }

// Starts a stop, for the links that are added next.
internal fn Stops.begin(edit self, take cutoff: Cutoff) {
  if @cutoffs.last() != cutoff { @cutoffs.push(cutoff) }
}

internal fn Stops.add_link(edit self, link: Size) {
  if link >= @by_link.size { @by_link.grow_to(link + 1, none) }
  @by_link[link] = Size.of(@cutoffs.size - 1)
}

internal fn Stops.add_visit(edit self, party: Id, take visit: Visit) {
  claim @visits.items() == (old @visits).items() + [(party, old visit)]

  @visits.push_back((party, visit))
}

internal fn Stops.take_visit(edit self) -> (Id, Visit)? { @visits.pop_front() }

fn Stops.last_for(self, link: Size) -> Stop? { try @by_link.get(link) }

// A chain names parties and not links, so two rules that lead to one party are the same step.
internal data Step { from: Id, to: Id, is_member: Bool }

// Follows a search for flags. For each way, it finds the last party on it that the item really came
// to, and the limit that last kept the item from going on from there along that way. Looking that
// up afterward would cost each flag the length of its chain.
internal type StopTracker {
  came_to: SideTable<Id, Bool>,
  cutoffs: List<Cutoff>,
  by_step: Map<Step, Stop> = Map(),
  by_party: Map<Id, Stop?> = Map(),  // The stop on the latest way to each party.
}

internal fn StopTracker.new(
  directory: Directory,
  take came_to: SideTable<Id, Bool>,
  stops: Stops,
) -> StopTracker {
  claim never panics

  var tracker = StopTracker { came_to, cutoffs: stops.cutoffs }
  for from: Id, party in directory.parties {
    if tracker.came_to.get(from) != true { continue }
    if party.kind is :group(team) {
      for member in team.members {
        tracker.note(Step { from, to: member.party, is_member: true }, stops.last_for(member.link))
      }
    }

    for route in party.routes {
      :party(to) = route.destination else continue
      tracker.note(Step { from, to, is_member: false }, stops.last_for(route.link))
    }
  }

  tracker
}

fn StopTracker.note(edit self, step: Step, stop: Stop?) {
  if stop is some(this) { @by_step[step] = max(this, @by_step.get(step) else this) }
}

internal fn StopTracker.follow(edit self, step: Step) {
  stop: Stop? = if @came_to.get(step.from) == true {
    @by_step.get(step)
  } else {
    @by_party.get(step.from) else none
  }

  @by_party[step.to] = stop
}

internal fn StopTracker.stop_on_way_to(self, party: Id) -> Cutoff? {
  try @cutoffs.get(try (try @by_party.get(party)))
}
