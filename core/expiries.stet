// The limits that ran out during a plan, and which of them kept someone from an offer. One that
// left someone too little time counts as having run out, since it changed the plan's course as
// well.

import ./chain { Chain, Cutoff, Limit }
import ./history { History }
import ./plan { left_too_little }

internal type Expiries {
  internal readonly first: Cutoff,
  internal readonly all: Set<Cutoff>,
  by_limit: Map<Limit, Cutoff>,  // A limit can run out more than once, and this has the first time.
  by_exit: Map<Exit, Cutoff> = Map(),
}
  claim every _, cutoff in @by_exit { @all.has(cutoff) }

// A way on from the party with this name.
internal type Exit = members(Text) | rules(Text)

spec fn ran_out(cutoff: Cutoff, history: History) -> Bool {
  history.cut_off_waits.has(cutoff)
    or left_too_little(cutoff, history.skips)
    or any offer in history.timeline.offers {
      offer.chain.last.cutoff == cutoff and cutoff.at <= offer.ends
    }
}

internal spec fn Expiries.are_from(self, history: History) -> Bool {
  ran_out(@first, history)
    and (every cutoff in @all { ran_out(cutoff, history) })
    and every _, cutoff in @by_limit { ran_out(cutoff, history) }
}

// Returns none if no limit ran out. A way only takes time to make an offer, to wait for one or to
// hold, so a limit that runs out is the cutoff of an offer or a wait that ends then. A hold counts
// as a wait.
internal fn Expiries.of(history: History) -> Expiries? {
  claim if result is some(expiries) { expiries.are_from(history) }

  var cutoffs = List<Cutoff>()
  for offer in history.timeline.offers {
    if offer.chain.last.cutoff.at <= offer.ends { cutoffs.push(offer.chain.last.cutoff) }
  }

  cutoffs.extend(
    history.cut_off_waits.entry_list().sorted_by(wait => wait.value).map(wait => wait.key)
  )
  for skip in history.skips {
    invariant every cutoff in cutoffs { ran_out(cutoff, history) }

    if skip.why == :too_little_time { cutoffs.push(skip.chain.last.cutoff) }
  }

  var by_limit = Map<Limit, Cutoff>()
  for cutoff in cutoffs {
    if by_limit.get(cutoff.limit) is some(earlier) and earlier.at <= cutoff.at { continue }
    by_limit[cutoff.limit] = cutoff
  }

  Expiries { first: try cutoffs.min_by(cutoff => cutoff.at), all: Set.of(cutoffs), by_limit }
}

// Records that the cutoff kept the item from this exit, if it ran out and is the first to do that.
internal fn Expiries.block(edit self, take exit: Exit, cutoff: Cutoff) {
  if @all.has(cutoff) and not @by_exit.has(exit) { @by_exit[exit] = cutoff }
}

internal fn Expiries.blocking(self, exit: Exit) -> Cutoff? {
  claim if result is some(cutoff) { @all.has(cutoff) }

  try @by_exit.get(exit)
}

// The chain comes from the plan without limits. If no limit on it stopped the item, then the item
// took another course, and that began when the first limit ran out.
internal fn Expiries.blame(self, chain: Chain) -> Cutoff {
  hop = chain.last
  if hop.at == hop.cutoff.at and @by_limit.get(hop.cutoff.limit) is some(cutoff) { return cutoff }
  @first
}
