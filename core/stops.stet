// Where limits kept the item from going on, and so which of them a flag blames.

import ./chain { Cutoff }
import ./directory { Directory, Id }

// A stop's position among the cutoffs, which are in the order that they stopped the item.
type Stop = Size

internal type Stops {
  cutoffs: List<Cutoff> = [],
  by_link: List<Stop?> = [],  // The last stop that kept the item from each link.
}

internal fn Stops.new() -> Stops { Stops {} }

internal fn Stops.has_several_limits(self) -> Bool { @cutoffs.size > 1 }

// Starts a stop, for the links that are added next.
internal fn Stops.begin(edit self, cutoff: Cutoff) {
  if @cutoffs.last() != cutoff { @cutoffs.push(cutoff) }
}

internal fn Stops.add(edit self, link: Size) {
  if link >= @by_link.size { @by_link.grow_to(link + 1, none) }
  @by_link[link] = Size.of(@cutoffs.size - 1)
}

// A chain names parties and not links, so two rules that lead to one party are the same step.
internal data Step { from: Id, to: Id, is_member: Bool }

// Follows a search for flags. For each way, it finds the last party on it that the item really came
// to, and the limit that last kept the item from going on from there along that way.
internal type StopFinder {
  came_to: SideTable<Id, Bool>,
  cutoffs: List<Cutoff>,
  by_step: Map<Step, Stop> = Map(),
  by_party: Map<Id, Stop?> = Map(),  // The stop on the latest way to each party.
  by_flag: Map<Text, Stop> = Map(),
}

internal fn StopFinder.new(
  directory: Directory,
  take came_to: SideTable<Id, Bool>,
  stops: Stops,
) -> StopFinder {
  claim never panics

  var finder = StopFinder { came_to, cutoffs: stops.cutoffs }
  for from: Id, party in directory.parties {
    if finder.came_to.get(from) != true { continue }
    if party.kind is :group(team) {
      for member in team.members {
        finder.note(Step { from, to: member.party, is_member: true }, stops.last_for(member.link))
      }
    }

    for route in party.routes {
      :party(to) = route.destination else continue
      finder.note(Step { from, to, is_member: false }, stops.last_for(route.link))
    }
  }

  finder
}

fn Stops.last_for(self, link: Size) -> Stop? { try @by_link.get(link) }

fn StopFinder.note(edit self, step: Step, stop: Stop?) {
  if stop is some(this) { @by_step[step] = max(this, @by_step.get(step) else this) }
}

internal fn StopFinder.follow(edit self, step: Step) {
  stop: Stop? = if @came_to.get(step.from) == true {
    @by_step.get(step)
  } else {
    @by_party.get(step.from) else none
  }

  @by_party[step.to] = stop
}

// The search has flagged this party, by the latest way to them.
internal fn StopFinder.flag(edit self, party: Id, person: Str) {
  if @by_party.get(party) is some(some(stop)) { @by_flag[person] = stop }
}

internal fn StopFinder.cutoff_for(self, person: Str) -> Cutoff? {
  try @cutoffs.get(try @by_flag.get(person))
}
