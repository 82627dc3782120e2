// Why nobody goes on while someone that they sent the item to is still ringing.

part of unfold

// Returns the name before the chain's last.
spec fn sender_of(chain: Chain) -> Text? { chain.all_hops().get(chain.length() - 2)?.name }

// The party has sent the item to someone whose offer is open now, by a way that still has time.
spec fn Run.has_to_wait(self, party: Id) -> Bool {
  any skip in @skips {
    skip.why == :in_progress
      and sender_of(skip.chain) == @directory.parties.get(Int(party))?.name
      and @agenda.now < skip.chain.last.cutoff.at
      and any offer in @timeline.offers { offer.person == skip.name and @agenda.now < offer.ends }
  }
}
