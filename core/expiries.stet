// The limits that ran out during a plan, and which of them kept someone from an offer.

import ./chain { Chain, Cutoff, Limit }
import ./plan { Offer }

// A limit can run out more than once, and then this has the cutoff of its earliest offer.
internal type Expiries { first: Cutoff, by_limit: Map<Limit, Cutoff> }

spec fn ended_an_offer(cutoff: Cutoff, offers: [Offer]) -> Bool {
  any offer in offers {
    offer.chain.last.cutoff == cutoff and cutoff.at <= offer.ends
  }
}

internal spec fn Expiries.are_from(self, offers: [Offer]) -> Bool {
  ended_an_offer(@first, offers) and every _, cutoff in @by_limit { ended_an_offer(cutoff, offers) }
}

// Returns none if no limit ran out. Time only passes during an offer, so a limit that runs out is
// the cutoff of one that ends then.
internal fn Expiries.of(offers: [Offer]) -> Expiries? {
  claim if result is some(expiries) { expiries.are_from(offers) }

  var first: Cutoff? = none, by_limit = Map<Limit, Cutoff>()
  for offer in offers {
    invariant every _, cutoff in by_limit { ended_an_offer(cutoff, offers) }

    cutoff = offer.chain.last.cutoff
    if offer.ends < cutoff.at { continue }
    if not by_limit.has(cutoff.limit) { by_limit[cutoff.limit] = cutoff }
    if first is some(earlier) and earlier.at <= cutoff.at { continue }
    first = cutoff
  }

  Expiries { first: try first, by_limit }
}

// The chain comes from the plan without limits. If no limit on it stopped the item, then the item
// took another course, and that began when the first limit ran out.
internal fn Expiries.blame(self, chain: Chain) -> Cutoff {
  hop = chain.last
  if hop.at == hop.cutoff.at and @by_limit.get(hop.cutoff.limit) is some(cutoff) { return cutoff }
  @first
}
