// The terms in which a way back to a fallback is a true one.

part of unfold

// The chain has come to this party by now, with no limits or members.
spec fn Run.is_unlimited_way(self, party: Id, chain: Chain) -> Bool {
  @request.leads_to(party, chain)
    and has_no_member(chain.all_hops())
    and chain.last.at <= @agenda.now < chain.last.cutoff.at
    and chain.last.cutoff.at == forever
}

// At the end of such a chain, this rule is in force for the cause that its owner has now.
spec fn Run.is_due(self, party: Id, chain: Chain, index: Int, cause: Cause) -> Bool {
  @is_unlimited_way(party, chain)
    and cause == @request.situation.cause(chain.last.name, @agenda.now)
    and @request.situation.is_in_force(chain.last.name, index, cause, chain.last.reason)
}

spec fn is_all_marked(request: Request, marks: SideTable<Id, Bool>, chain: Chain) -> Bool {
  every hop in chain.all_hops() { request.is_marked(marks, hop.name) }
}
