// Where limits kept the item from going on, and so which of them a flag blames.

import ./chain { Chain, Cutoff }
import ./directory { Directory, Id }

// A stop's position among the cutoffs, which are in the order that they stopped the item.
type Stop = Size

internal type Stops {
  cutoffs: List<Cutoff> = [],
  by_link: List<Stop?> = [],  // The last stop that kept the item from each link.
}

internal fn Stops.new() -> Stops { Stops {} }

internal fn Stops.has_several_limits(self) -> Bool { @cutoffs.size > 1 }

// Starts a stop, for the links that are added next.
internal fn Stops.begin(edit self, cutoff: Cutoff) {
  if @cutoffs.last() != cutoff { @cutoffs.push(cutoff) }
}

internal fn Stops.add(edit self, link: Size) {
  if link >= @by_link.size { @by_link.grow_to(link + 1, none) }
  @by_link[link] = Size.of(@cutoffs.size - 1)
}

// A chain names parties and not links, so two rules that lead to one party are the same step.
data Step { from: Id, to: Id, is_member: Bool }

// Finds the stop that a flag's chain leads through.
internal type StopFinder {
  directory: read Directory,
  came_to: SideTable<Id, Bool>,  // The parties that the item really came to.
  cutoffs: List<Cutoff>,
  by_step: Map<Step, Stop> = Map(),
  // The answer for the last chain that went through each other party. Flags share most of their
  // chains, so this keeps a long one from being searched for each of them.
  known: Map<Id, (Chain, Stop?)> = Map(),
}

internal fn StopFinder.new(
  directory: Directory,
  take came_to: SideTable<Id, Bool>,
  take stops: Stops,
) -> StopFinder {
  claim never panics

  var finder = StopFinder { directory, came_to, cutoffs: stops.cutoffs }
  if stops.by_link.is_empty() { return finder }

  for from: Id, party in directory.parties {
    if party.kind is :group(team) {
      for member in team.members {
        stop = stops.by_link.get(member.link) else none
        finder.note(Step { from, to: member.party, is_member: true }, stop)
      }
    }

    for route in party.routes {
      :party(to) = route.destination else continue
      finder.note(Step { from, to, is_member: false }, stops.by_link.get(route.link) else none)
    }
  }

  finder
}

fn StopFinder.note(edit self, step: Step, stop: Stop?) {
  if stop is some(this) { @by_step[step] = max(this, @by_step.get(step) else this) }
}

// Takes the last party before the chain's end that the item really came to. Returns the limit that
// last kept the item from going on from there along the chain, if any did.
internal fn StopFinder.find(edit self, chain: Chain) -> Cutoff? {
  claim never panics

  var passed = List<(Id, Chain)>(), stop: Stop? = none
  var rest: read Chain = chain
  while rest.before is some(above) and @directory.find(above.last.name) is some(from) {
    if @came_to.get(from) == true {
      to = try @directory.find(rest.last.name)
      stop = @by_step.get(Step { from, to, is_member: rest.last.reason == :member })
      break
    }

    if @known.get(from) is some((way, found)) and way == above.value {
      stop = found
      break
    }

    passed.push((from, above.value))
    rest = above.value
  }

  for (party, way) in take passed { @known[party] = (way, stop) }
  try @cutoffs.get(try stop)
}
