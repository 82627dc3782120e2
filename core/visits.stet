// The parties that have the item. Each visit lasts until all those that it has started are over.

part proofs/visits

import ./chain { Chain }
import ./directory { Id, Route }
import ./rules { Cause }

// The party that passed the item on, and the link that it followed.
internal data Origin { party: Id, link: Size }

// The item's stay with one party.
internal data Visit {
  chain: Chain,
  origin: Origin?,
  may_fall_back: Bool,  // Whether nobody above has anything to try after this visit.
  // Why the party doesn't take it. If none, that's decided when its rules begin.
  cause: Cause? = none,
  next_member: Size = 0,
  is_past_members: Bool = false,  // Whether a group has gone on from its members and its hold.
  next_route: Size = 0,
}

// A rule has a link for each kind of visit, since a fallback beyond it is of no use beneath a
// member, and is passed over by all but the one visit that may fall back.
internal fn Visit.link_for(self, route: Route) -> Size {
  if @chain.has_member { return route.link_beneath_member }
  if @may_fall_back { route.final_link } else { route.link }
}

type Node {
  visit: Visit,
  waiting_for: Size = 0,  // The number of visits that this one has started, and that go on.
  is_cut_short: Bool = false,
}

internal type Visits { nodes: Map<Id, Node> = Map() }
  claim every _, node in @nodes { is_beneath_origin(@nodes, node.visit) }
  claim every party: Id { started_by(@nodes, party) == waiting_for(@nodes, party) }

internal spec fn Visits.get(self, party: Id) -> Visit? {
  opaque

  @nodes.get(party)?.visit
}

internal spec fn Visits.count(self) -> Int { @nodes.size }

// The party has the item, and has no visit to wait for.
internal spec fn Visits.is_alone(self, party: Id) -> Bool {
  opaque

  claim if result { @get(party) is not none }

  @nodes.get(party)?.waiting_for == 0
}

// The same parties have the item and wait for the same visits, and only this one's may differ.
internal spec fn Visits.keeps_the_rest(self, earlier: Visits, party: Id) -> Bool {
  @count() == earlier.count() and every other: Id {
    (other == party or @get(other) == earlier.get(other))
      and @is_alone(other) == earlier.is_alone(other)
  }
}

internal fn Visits.new() -> Visits {
  claim result.count() == 0 and every party: Id { result.get(party) is none }

  Visits {}
}

internal fn Visits.has(self, party: Id) -> Bool {
  claim result == (@get(party) is not none)

  @nodes.has(party)
}

internal fn Visits.at(self, party: Id) -> read Visit {
  proved require @get(party) is not none

  claim never panics
  claim @get(party) == result

  @nodes[party].visit
}

internal fn Visits.is_waiting(self, party: Id) -> Bool {
  proved require @get(party) is not none

  claim never panics
  claim result == not @is_alone(party)

  @nodes[party].waiting_for > 0
}

internal fn Visits.start(edit self, party: Id, take visit: Visit) {
  proved require @get(party) is none
  proved require if visit.origin is some(origin) {
    @get(origin.party) is some(above) and above.chain.length() < visit.chain.length()
  }

  claim never panics
  claim @count() == (old self).count() + 1
  claim @get(party) == old visit and @is_alone(party)
  claim every other: Id {
    other == party
      or (@get(other) == (old self).get(other)
        and @is_alone(other) == ((old self).is_alone(other) and (old visit).origin?.party != other))
  }

  if visit.origin is some(origin) { @nodes[origin.party].waiting_for += 1 }

  @nodes[party] = Node { visit }
}

// Returns whether the visit was cut short. If so, the one that started it now is too.
internal fn Visits.end(edit self, party: Id) -> Bool {
  proved require @is_alone(party)

  spec above = (old self).get(party)?.origin?.party
  claim never panics
  claim @count() == (old self).count() - 1
  claim @get(party) is none
  claim if above is some(id) { @get(id) is not none and not (old self).is_alone(id) }
  claim every other: Id {
    other == party
      or (@get(other) == (old self).get(other)
        and (above == other or @is_alone(other) == (old self).is_alone(other)))
  }

  prove started_by(@nodes, party) == 0
  (origin, is_cut_short) = (@nodes[party].visit.origin, @nodes[party].is_cut_short)
  @nodes.swap_remove(party)
  prove every other: Id {
    started_by(@nodes, other) == started_by(old @nodes, other) - Int(above == other)
  }

  prove every _, node in @nodes { is_beneath_origin(@nodes, node.visit) }
  if origin is some(from) {
    spec rest = @nodes
    edit node = @nodes[from.party]
    node.waiting_for -= 1
    if is_cut_short { node.is_cut_short = true }
    prove every other: Id { started_by(@nodes, other) == started_by(rest, other) }
  }

  is_cut_short
}

internal fn Visits.cut_short(edit self, party: Id) {
  proved require @get(party) is not none

  claim never panics
  claim @keeps_the_rest(old self, party) and @get(party) == (old self).get(party)

  @nodes[party].is_cut_short = true
}

internal fn Visits.move_to_member(edit self, party: Id, next_member: Size) {
  proved require @get(party) is not none

  claim never panics
  claim @keeps_the_rest(old self, party)
  claim (old self).get(party) is some(was) and @get(party) == Visit { ..was, next_member }

  @nodes[party].visit.next_member = next_member
}

internal fn Visits.end_members(edit self, party: Id) {
  proved require @get(party) is not none

  claim never panics
  claim @keeps_the_rest(old self, party)
  claim (old self).get(party) is some(was) and @get(party) == Visit { ..was, is_past_members: true }

  @nodes[party].visit.is_past_members = true
  prove every other: Id { started_by(@nodes, other) == started_by(old @nodes, other) }
}

internal fn Visits.set_cause(edit self, party: Id, cause: Cause) {
  proved require @get(party) is not none

  claim never panics
  claim @keeps_the_rest(old self, party)
  claim (old self).get(party) is some(was) and @get(party) == Visit { ..was, cause }

  @nodes[party].visit.cause = cause
}

internal fn Visits.move_to_route(edit self, party: Id, next_route: Size) {
  proved require @get(party) is not none

  claim never panics
  claim @keeps_the_rest(old self, party)
  claim (old self).get(party) is some(was) and @get(party) == Visit { ..was, next_route }

  @nodes[party].visit.next_route = next_route
}

internal proof fn none_is_beneath(visits: Visits, party: Id) {
  require visits.is_alone(party)

  claim every other: Id { visits.get(other)?.origin?.party != party }
}

// Visits can't all be waiting, since the deepest has nothing to wait for.
internal proof fn someone_is_alone(visits: Visits) {
  require every party: Id { not visits.is_alone(party) }

  claim visits.count() == 0 and every party: Id { visits.get(party) is none }

  entries = visits.nodes.entry_list()
  if entries.size > 0 {
    deepest = entries[find_greatest(entries.map(entry => entry.value.visit.chain.length()))]
    prove every entry in entries { entry.value.visit.origin?.party != deepest.key }
    prove visits.is_alone(deepest.key)
  }
}
