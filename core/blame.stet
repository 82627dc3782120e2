// Which limit a flag blames, where statuses change. Visits aren't resumed then, and the times in
// the run without limits can be too far from the plan's to tell.

part of unfold

// Records each place where a limit stopped the item.
fn Run.mark_stops(self, edit expiries: Expiries) {
  proved require expiries.are_from(@timeline.offers, @skips, @cut_off_waits)

  claim never panics
  claim expiries.are_from(@timeline.offers, @skips, @cut_off_waits)

  // Someone who was cut off might have come to have another cause, and so more rules to follow.
  for offer in @timeline.offers {
    if offer.outcome == :cut_off {
      expiries.block(:rules(offer.person), offer.chain.last.cutoff)
    }
  }

  for party, hold in @holds {
    :group(team) = @directory.parties[party].kind else continue
    cutoff = members_cutoff(hold.chain.last, team)
    if cutoff.at <= hold.ends { expiries.block(:members(hold.group), cutoff) }
  }

  for (party, visit) in @stopped {
    hop = visit.chain.last
    expiries.block(:rules(hop.name), hop.cutoff)
    if @directory.parties[party].kind is :group(team) and visit.next_member < team.members.size {
      expiries.block(:members(hop.name), members_cutoff(hop, team))
    }
  }

  // Someone who had too little time is like someone who was cut off.
  for skip in @skips {
    if skip.why == :too_little_time { expiries.block(:rules(skip.name), skip.chain.last.cutoff) }
  }
}

// Returns the limit that stopped the item at the last party on the chain that it came to, if any
// did.
fn Run.last_stop(self, chain: Chain, expiries: Expiries) -> Cutoff? {
  claim never panics
  claim if result is some(cutoff) { expiries.all.has(cutoff) }

  var to: read Chain = chain
  loop {
    from = try to.before
    name = from.last.name
    exit: Exit = if to.last.reason == :member { :members(name) } else { :rules(name) }
    if expiries.blocking(exit) is some(cutoff) { return cutoff }
    if @directory.find(name) is some(party) and @was_visited[party] { return none }
    to = from.value
  }
}

// Returns the chain of each person's first skip for too little time.
fn first_short_skips(skips: [Skip]) -> Map<Text, Chain> {
  claim every name, chain in result {
    any skip in skips {
      skip.why == :too_little_time and skip.name == name and skip.chain == chain
    }
  }

  var chains = Map<Text, Chain>()
  for skip in skips {
    if skip.why == :too_little_time and not chains.has(skip.name) { chains[skip.name] = skip.chain }
  }

  chains
}
