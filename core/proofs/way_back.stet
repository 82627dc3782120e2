// The terms in which a way back to a fallback is a true one.

part of unfold

// The chain has come to this party by now, with no limits or members.
spec fn Run.is_unlimited_way(self, party: Id, chain: Chain) -> Bool {
  @request.leads_to(party, chain)
    and has_no_member(chain.all_hops())
    and chain.last.at <= @agenda.now < chain.last.cutoff.at
    and chain.last.cutoff.at == forever
}

spec fn is_all_marked(request: Request, marks: SideTable<Id, Bool>, chain: Chain) -> Bool {
  every hop in chain.all_hops() { request.is_marked(marks, hop.name) }
}
