// What it means for a plan to be true to what the user gave. Only claims use this, and it calls
// none of the planner's code.

import ./chain { Chain, Cutoff, Hop, RuleId }
import ./plan { Ending, Fallback, Hold, Offer, Skip, Unreachable, left_too_little }
import ./presence { Presence }
import ./roster { Roster, are_distinct }
import ./rules { Cause, Item, Reason, Rule, forever }
import ./status { Snapshot, true_cause }

pub spec data Situation { roster: Roster, item: Item, presence: Presence }

pub spec fn Situation.cause(self, name: Str, at: Duration) -> Cause {
  true_cause(@roster, Snapshot { presence: @presence, at }, name)
}

// This is a person who's neither busy nor absent at this time.
pub spec fn Situation.is_free(self, name: Str, at: Duration) -> Bool {
  @roster.person(name) is not none and @presence.status(name, at) is not :busy | :absent
}

pub spec fn Situation.is_always_free(self, name: Str) -> Bool {
  every at: Duration { @is_free(name, at) }
}

pub spec fn Situation.applies(self, rule: Rule, cause: Cause, arrived: Reason) -> Bool {
  opaque

  rule.when.has(cause) and rule.arrived.has(arrived) and match rule.from {
    :anyone => true
    :only(names) => any name in names { @item.from == name }
    :except(names) => every name in names { @item.from != name }
  }
}

// The rule applies, and no fallback has ended its owner's list before it.
pub spec fn Situation.is_in_force(
  self,
  owner: Str,
  index: Int,
  cause: Cause,
  arrived: Reason,
) -> Bool {
  rules = @roster.rules(owner)
  0 <= index < rules.size and @applies(rules[index], cause, arrived) and every earlier in 0..index {
    not (rules[earlier].to is :fallback(_) and @applies(rules[earlier], cause, arrived))
  }
}

// Returns the cause that a hop was forwarded for, if it was.
pub spec fn forwarded_for(hop: Hop) -> Cause? {
  match hop.reason {
    :absent => Cause.absent
    :busy => Cause.busy
    :unanswered => Cause.unanswered
    :direct | :member => none
  }
}

// The party had this cause at some time from its hop until the given one.
pub spec fn Situation.has_had(self, hop: Hop, cause: Cause, until: Duration) -> Bool {
  any at: Duration { hop.at <= at <= until and @cause(hop.name, at) == cause }
}

// The rule is in force for the cause that the next hop gives, and its owner had that cause between
// the two hops. A hop that a limit prevented doesn't say when it would have come.
pub spec fn Situation.is_forwarded(self, from: Hop, index: Int, to: Hop) -> Bool {
  forwarded_for(to) is some(cause)
    and @is_in_force(from.name, index, cause, from.reason)
    and @has_had(from, cause, if to.at < to.cutoff.at { to.at } else { forever })
}

// A tie goes to the outer limit.
spec fn first_of(outer: Cutoff, inner: Cutoff) -> Cutoff {
  if outer.at <= inner.at { outer } else { inner }
}

// A group's limit starts when the group gets the item, and its member limit when the member does.
pub spec fn Situation.is_membership(self, from: Hop, to: Hop) -> Bool {
  group = @roster.group(from.name) else return false
  for_all = Cutoff { at: from.at + group.limit, limit: :group(from.name) }
  for_one = Cutoff { at: to.at + group.member_limit, limit: :member(from.name) }
  group.members.has(to.name)
    and to.reason == :member
    and to.cutoff == first_of(first_of(from.cutoff, for_all), for_one)
}

// A rule's limit starts when the rule is followed.
pub spec fn Situation.is_rule(self, from: Hop, index: Size, to: Hop) -> Bool {
  rule = @roster.rules(from.name).get(index) else return false
  own = Cutoff { at: to.at + rule.limit, limit: :rule(RuleId { owner: from.name, index }) }
  rule.to == :party(to.name)
    and @is_forwarded(from, index, to)
    and to.cutoff == first_of(from.cutoff, own)
}

pub spec fn Situation.is_step(self, from: Hop, to: Hop) -> Bool {
  opaque

  from.at <= to.at <= to.cutoff.at <= from.cutoff.at
    and (@is_membership(from, to) or any index: Size { @is_rule(from, index, to) })
}

// The hops start with the item's arrival, under its limit. Each later one is by a membership or by
// a rule that applies, and is under that one's limits as well. They never come back to a party.
pub spec fn Situation.is_true_way(self, hops: [Hop]) -> Bool {
  opaque

  claim if result { hops.size > 0 }

  cutoff = Cutoff { at: @item.limit, limit: :item }
  hops.first() == Hop { name: @item.to, reason: @item.reason, at: 0s, cutoff }
    and (every index in 1..hops.size { @is_step(hops[index - 1], hops[index]) })
    and are_distinct(hops.map(hop => hop.name))
}

// The offer is to a free person, by a true chain, and starts with time for their shortest ring. It
// lasts until their ringing ends, they decline or stop being free, a limit above it runs out or the
// plan ends, whichever is first.
pub spec fn Situation.is_true_offer(self, offer: Offer, plan_ends: Duration) -> Bool {
  hop = offer.chain.last
  person = @roster.person(offer.person) else return false
  latest = min(min(offer.starts + person.rings_for, hop.cutoff.at), plan_ends)
  @is_free(offer.person, offer.starts)
    and @is_true_way(offer.chain.all_hops())
    and offer.starts == hop.at < hop.cutoff.at
    and (if person.shortest_ring is some(shortest) { offer.starts + shortest <= hop.cutoff.at })
    and offer.ends <= latest
    and (offer.ends == latest or @presence.refuses(offer.person, offer.starts, offer.ends))
    and every at: Duration {
      if offer.starts <= at < offer.ends { not @presence.refuses(offer.person, offer.starts, at) }
    }
}

// The chain is a true one, to a free person, and its limits leave less than their shortest ring.
pub spec fn Situation.leaves_too_little(self, chain: Chain) -> Bool {
  hop = chain.last
  @is_free(hop.name, hop.at)
    and @is_true_way(chain.all_hops())
    and @roster.person(hop.name)?.shortest_ring is some(shortest)
    and hop.at < hop.cutoff.at < hop.at + shortest
}

pub spec fn Situation.are_true_short_skips(self, skips: [Skip]) -> Bool {
  every skip in skips {
    if skip.why == :too_little_time {
      skip.name == skip.chain.last.name
        and skip.at == skip.chain.last.at
        and @leaves_too_little(skip.chain)
    }
  }
}

// Returns when the limit of the group at this hop runs out, or one above it.
pub spec fn Situation.group_cutoff(self, hop: Hop) -> Cutoff {
  group = @roster.group(hop.name) else return hop.cutoff
  first_of(hop.cutoff, Cutoff { at: hop.at + group.limit, limit: :group(hop.name) })
}

// The hold is by a group that has a hold time, at the end of a true chain. It's over by the time
// that the group's limit, or any above it, runs out.
pub spec fn Situation.is_true_hold(self, hold: Hold) -> Bool {
  hop = hold.chain.last
  hop.name == hold.group
    and @roster.group(hold.group)?.hold_time is not none
    and @is_true_way(hold.chain.all_hops())
    and 0s <= hop.at <= hold.starts < @group_cutoff(hop).at
    and hold.starts <= hold.ends <= @group_cutoff(hop).at
}

// The flag is for a person who's free at some time, and a true chain leads to them.
pub spec fn Situation.is_true_flag(self, flag: Unreachable) -> Bool {
  (any at: Duration { @is_free(flag.person, at) })
    and flag.chain.last.name == flag.person
    and @is_true_way(flag.chain.all_hops())
}

// The limit that's blamed had run out by this time, and is one above the flag or above an offer, or
// one that ended a wait or a hold. Or else it left someone too little time.
pub spec fn Situation.blames_a_limit(
  self,
  flag: Unreachable,
  offers: [Offer],
  skips: [Skip],
  holds: [Hold],
  time: Duration,
) -> Bool {
  left_too_little(flag.cutoff, skips)
    or (flag.cutoff.at <= time
      and (flag.cutoff == flag.chain.last.cutoff
        or (any offer in offers { flag.cutoff == offer.chain.last.cutoff })
        or ended_a_wait(flag.cutoff, offers, skips)
        or any hold in holds { @ended_a_hold(flag.cutoff, hold) }))
}

pub spec fn Situation.ended_a_hold(self, cutoff: Cutoff, hold: Hold) -> Bool {
  cutoff == @group_cutoff(hold.chain.last) and hold.starts < cutoff.at <= hold.ends
}

// The cutoff is that of a way which came to someone in progress, whose offer lasted until then.
pub spec fn ended_a_wait(cutoff: Cutoff, offers: [Offer], skips: [Skip]) -> Bool {
  any skip in skips {
    skip.why == :in_progress
      and skip.chain.last.cutoff == cutoff
      and any offer in offers { offer.person == skip.name and cutoff.at <= offer.ends }
  }
}

// A plan fails only if the item has no fallback, and is out of time only at the item's limit.
pub spec fn Situation.is_true_ending(self, ending: Ending, at: Duration) -> Bool {
  match ending {
    :accepted(person) => @is_free(person, at)
    :fallback(fallback) => @is_true_fallback(fallback)
    :failed(why) => @item.fallback is none and (why == :out_of_time) == (at == @item.limit)
  }
}

// The fallback is the item's own, or else that of a rule that applies at the end of a true chain,
// where it's reached in time and isn't beneath a member.
pub spec fn Situation.is_true_fallback(self, fallback: Fallback) -> Bool {
  opaque

  chain = fallback.chain else return @item.fallback == fallback.name
  hops = chain.all_hops()
  if hops.size < 2 { return false }

  above = hops[..hops.size - 1]
  (from, to) = (hops[hops.size - 2], chain.last)
  @is_true_way(above)
    and has_no_member(above)
    and to.name == fallback.name
    and to.cutoff == from.cutoff
    and from.at <= to.at < to.cutoff.at
    and any index, rule in @roster.rules(from.name) {
      rule.to == :fallback(fallback.name) and @is_forwarded(from, index, to)
    }
}

// The skip is of a fallback beneath no member, and no limit above it has run out by this time.
pub spec fn could_still_take_it(skip: Skip, time: Duration) -> Bool {
  skip.why == :passed_over
    and has_no_member(skip.chain.all_hops())
    and time < skip.chain.last.cutoff.at
}

// The plan fails, or uses the item's own fallback, only if none that it passed over could take the
// item.
pub spec fn wastes_no_fallback(ending: Ending, skips: [Skip], ends: Duration) -> Bool {
  if ending is :failed(_) | :fallback(Fallback { chain: none, .. }) {
    every skip in skips { not could_still_take_it(skip, ends) }
  }
}

// The first hop's reason is whatever the user said, and isn't a membership in this directory.
pub spec fn has_no_member(hops: [Hop]) -> Bool {
  every index in 1..hops.size { hops[index].reason != :member }
}

// The item goes from one party to the other, whenever and for whatever reason it came to the first.
pub spec fn Situation.always_leads(self, from: Str, to: Str) -> Bool {
  opaque

  @roster.members(from).has(to) or any index, rule in @roster.rules(from) {
    rule.to == :party(to) and every arrived: Reason {
      every at: Duration { @is_in_force(from, index, @cause(from, at), arrived) }
    }
  }
}

// The names start with the item's recipient, and each always leads to the next. They may loop.
pub spec fn Situation.is_sure_way(self, names: [Text]) -> Bool {
  names.first() == @item.to
    and every index in 1..names.size { @always_leads(names[index - 1], names[index]) }
}

// Each person at the end of a sure way who's always free has an offer or a flag.
pub spec fn Situation.leaves_nobody_out(self, offers: [Offer], flags: [Unreachable]) -> Bool {
  opaque

  every way: List<Text> {
    if @is_sure_way(way) and way.last() is some(name) and @is_always_free(name) {
      offers.any(offer => offer.person == name) or flags.any(flag => flag.person == name)
    }
  }
}
