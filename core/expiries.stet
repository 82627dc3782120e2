// The limits that ran out during a plan. One that left someone too little time counts too, since it
// changed the plan's course as well.
//
// A way only takes time to make an offer, to wait for one or to hold. So a limit that runs out is
// the cutoff of an offer, a wait or a hold that ends then.

import ./chain { Cutoff, Limit }
import ./history { History }
import ./plan { left_too_little }

internal type Expiries {
  internal readonly first: Cutoff,
  internal readonly all: Set<Cutoff>,
  // A limit can run out more than once, and this has the first time.
  internal readonly by_limit: Map<Limit, Cutoff>,
}

internal spec fn ran_out(cutoff: Cutoff, history: History) -> Bool {
  history.cut_off_waits.has(cutoff)
    or left_too_little(cutoff, history.skips)
    or any offer in history.timeline.offers {
      offer.chain.last.cutoff == cutoff and cutoff.at <= offer.ends
    }
}

internal spec fn Expiries.are_from(self, history: History) -> Bool {
  ran_out(@first, history)
    and (every cutoff in @all { ran_out(cutoff, history) })
    and every _, cutoff in @by_limit { ran_out(cutoff, history) }
}

internal fn has_expiries(history: History) -> Bool {
  not history.cut_off_waits.is_empty()
    or history.timeline.offers.any(offer => offer.chain.last.cutoff.at <= offer.ends)
    or history.skips.any(skip => skip.why == :too_little_time)
}

internal fn Expiries.new(history: History) -> Expiries {
  proved require has_expiries(history)

  claim never panics
  claim result.are_from(history)

  var cutoffs = List<Cutoff>()
  for index, offer in history.timeline.offers {
    invariant cutoffs.size > 0 or every earlier in history.timeline.offers[..index] {
      earlier.ends < earlier.chain.last.cutoff.at
    }

    if offer.chain.last.cutoff.at <= offer.ends { cutoffs.push(offer.chain.last.cutoff) }
  }

  waits = history.cut_off_waits.entry_list().sorted_by(wait => wait.value)
  cutoffs.extend(waits.map(wait => wait.key))
  for index, skip in history.skips {
    invariant cutoffs.size > 0
      or any later in history.skips[index..] { later.why == :too_little_time }
    invariant every cutoff in cutoffs { ran_out(cutoff, history) }

    if skip.why == :too_little_time { cutoffs.push(skip.chain.last.cutoff) }
  }

  var first = cutoffs[0], by_limit = Map<Limit, Cutoff>()
  for cutoff in cutoffs {
    if by_limit.get(cutoff.limit) is some(earlier) and earlier.at <= cutoff.at { continue }
    by_limit[cutoff.limit] = cutoff
    if cutoff.at < first.at { first = cutoff }
  }

  Expiries { first, all: Set.of(cutoffs), by_limit }
}
