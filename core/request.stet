// What a plan is made from, once its names have been checked. None of it changes during a plan.

import ./chain { Chain }
import ./directory { Directory, Id, Party, Route }
import ./rules { Cause, Item, Reason }
import ./schedule { Schedule }
import ./situation { Situation }
import ./status { Snapshot, causes, causes_stay, group_cause, person_has_own_cause }

internal type Request {
  internal readonly directory: read Directory,
  internal readonly item: read Item,
  internal readonly recipient: Id,
  internal readonly schedule: read Schedule,
  first_causes: SideTable<Id, Cause>,  // Each party's cause as the item arrives.
  internal readonly situation: ProofOnly<Situation>,
}
  claim identical(@situation.roster, @directory.roster)
    and identical(@situation.presence, @schedule.presence)
    and @situation.item == @item
  claim @directory.parties.get(Int(@recipient))?.name == @item.to
  claim are_first_causes(@situation, @directory, @first_causes)

spec fn are_first_causes(
  situation: Situation,
  directory: Directory,
  found: SideTable<Id, Cause>,
) -> Bool {
  opaque

  claim if result { found.size == directory.parties.size }

  found.size == directory.parties.size and every index, party in directory.parties {
    found.items[index] == situation.cause(party.name, 0s)
  }
}

internal fn Request.new(
  directory: Directory,
  item: Item,
  recipient: Id,
  schedule: Schedule,
) -> Request {
  spec situation = Situation { roster: directory.roster, item, presence: schedule.presence }

  proved require directory.parties.get(Int(recipient))?.name == item.to

  claim never panics
  claim identical(result.situation, situation)

  first_causes = causes(directory, schedule)
  Request { directory, item, recipient, schedule, first_causes, situation: proof_only(situation) }
}

internal spec fn Request.has(self, party: Id) -> Bool { Int(party) < @directory.parties.size }

// The chain is a true one, and ends at this party.
internal spec fn Request.leads_to(self, party: Id, chain: Chain) -> Bool {
  @has(party)
    and chain.last.name == @directory.parties[party].name
    and 0s <= chain.last.at <= chain.last.cutoff.at <= @situation.item.limit
    and @situation.is_true_way(chain.all_hops())
}

internal spec fn Request.is_marked(self, marks: SideTable<Id, Bool>, name: Str) -> Bool {
  @directory.find(name) is some(id) and marks.get(id) == true
}

internal spec fn Request.is_all_marked(self, marks: SideTable<Id, Bool>, chain: Chain) -> Bool {
  every hop in chain.all_hops() { @is_marked(marks, hop.name) }
}

internal fn Request.party(self, party: Id) -> read Party {
  proved require @has(party)

  @directory.parties[party]
}

// Returns whether the rule applies to this item, if it came to the rule's owner for this reason.
internal fn Request.applies(self, route: Route, cause: Cause, arrived: Reason) -> Bool {
  claim never panics
  claim result == @situation.applies(route.rule, cause, arrived)

  route.rule.applies(cause, @item.from, arrived)
}

// Returns why the party wouldn't take the item at this time.
internal fn Request.cause(self, party: Id, at: Duration) -> Cause {
  proved require @has(party)

  spec name = @party(party).name
  claim never panics
  claim result == @situation.cause(name, at)
  claim if @party(party).kind is :person(_) { result == @situation.presence.cause(name, at) }

  prove if @party(party).kind is :person(_) {
    @situation.cause(name, at) == @situation.presence.cause(name, at)
  } by {
    person_has_own_cause(@directory.roster, Snapshot { presence: @situation.presence, at }, name)
  }

  if not @schedule.has_changes() {
    proof causes_stay(@directory.roster, @situation.presence, name, at)
    return @first_causes[party]
  }

  match @party(party).kind {
    :person(_) => @schedule.cause(@party(party).name, at)
    :group(_) => group_cause(@directory, @schedule, party, at)
  }
}
