// Why nobody goes on while someone that they sent the item to is still ringing.

part of run

// A party that sent the item to someone who's ringing has no step to take until its wait is over.
spec fn Run.waits_for_ringing(self) -> Bool {
  are_ring_times(@rings_until, @request, @history.timeline.offers)
    and every skip in @history.skips {
      if skip.why == :in_progress {
        skip.name == skip.chain.last.name
          and skip.at <= @agenda.now
          and @request.is_marked(@walk.was_visited, skip.name)
          and if was_offered_by(@request.situation, skip, @history.timeline.offers) {
            is_waited_for(skip.chain, @request, @rings_until, @waits_until)
          }
      }
    }
}

// Returns the name before the chain's last.
spec fn sender_of(chain: Chain) -> Text? { chain.all_hops().get(chain.length() - 2)?.name }

// The person's offer came before the skip. If both are at one instant, only someone who's always
// free, and has no shortest ring, is sure to have had it first.
spec fn was_offered_by(situation: Situation, skip: Skip, offers: [Offer]) -> Bool {
  (situation.is_always_free(skip.name)
      and situation.roster.person(skip.name)?.shortest_ring is none)
    or any offer in offers { offer.person == skip.name and offer.starts < skip.at }
}

// The party has sent the item to someone whose offer was open and still is, by a way that has time.
spec fn Run.has_to_wait(self, party: Id) -> Bool {
  any skip in @history.skips {
    skip.why == :in_progress
      and was_offered_by(@request.situation, skip, @history.timeline.offers)
      and sender_of(skip.chain) == @request.directory.parties.get(Int(party))?.name
      and @agenda.now < skip.chain.last.cutoff.at
      and any offer in @history.timeline.offers {
        offer.person == skip.name and @agenda.now < offer.ends
      }
  }
}

// Each party rings until their offer ends, or not at all.
spec fn are_ring_times(
  rings_until: SideTable<Id, Duration>,
  request: Request,
  offers: [Offer],
) -> Bool {
  (every offer in offers {
    request.directory.find(offer.person) is some(id) and rings_until.get(id) == offer.ends
  })
    and every index, until in rings_until.items {
      until == 0s or any offer in offers {
        request.directory.parties.get(index)?.name == offer.person and offer.ends == until
      }
    }
}

// The chain's sender waits for as long as its last party rings, or until its cutoff.
spec fn is_waited_for(
  chain: Chain,
  request: Request,
  rings_until: SideTable<Id, Duration>,
  waits_until: SideTable<Id, Duration>,
) -> Bool {
  target = request.directory.find(chain.last.name) else return false
  name = sender_of(chain) else return false
  sender = request.directory.find(name) else return false
  rings_until.get(target) is some(rings)
    and waits_until.get(sender) is some(waits)
    and min(rings, chain.last.cutoff.at) <= waits
}
