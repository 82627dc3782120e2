// The way that an item came to a party.

import ./rules { Item, Reason }

// Which time limit is meant. The Text is the name of the group, or of the rule's owner.
pub type Limit = item | group(Text) | member(Text) | rule(RuleId)

// The index is the rule's position in its owner's list, from 0.
pub data RuleId { owner: Text, index: Size }

// A time at which a limit runs out.
pub data Cutoff { at: Duration, limit: Limit }

pub Cutoff is Shown {
  fn text(self) -> Text {
    name = match @limit {
      :item => "the item's limit"
      :group(group) => "the limit of {group}"
      :member(group) => "the member limit of {group}"
      :rule(id) => "the limit of {id.owner}'s rule {id.index + 1}"
    }

    "{name} at {@at}"
  }
}

// A tie goes to the outer limit, since a longer inner one would change nothing.
internal fn Cutoff.narrowed(self, inner: Cutoff) -> Cutoff {
  if inner.at < @at { inner } else { self }
}

// The item's arrival at one party. Times are counted from its first arrival.
pub data Hop {
  name: Text,
  reason: Reason,
  at: Duration,    // For a hop that a limit prevented, this is when that limit ran out.
  cutoff: Cutoff,  // Of all the limits above this hop, the first to run out.
}

// Chains share the hops that they have in common, so a plan's size doesn't grow with their length.
pub type Chain {
  pub readonly last: Hop,
  internal readonly before: Frozen<Chain>?,
  internal readonly has_member: Bool,  // Whether any step is from a group to its member.
}
  // A hop never has more time than the one above it.
  claim if @before is some(above) { @last.cutoff.at <= above.last.cutoff.at }
  claim @has_member == (@before is some(above) and (above.has_member or @last.reason == :member))

// The other fields follow from the hops, so two chains are equal just when their hops are.
Chain is Equal

internal fn Chain.start(item: Item) -> Chain {
  claim result.all_hops() == [result.last]

  cutoff = Cutoff { at: item.limit, limit: :item }
  last = Hop { name: item.to, reason: item.reason, at: 0s, cutoff }
  Chain { last, before: none, has_member: false }
}

// The new hop stays under the limits that the chain has already, as well as its own.
internal fn Chain.extended(self, name: Str, reason: Reason, at: Duration, own: Cutoff) -> Chain {
  claim result.last.cutoff.at == min(@last.cutoff.at, own.at)
  claim result.all_hops() == @all_hops() + [result.last]

  cutoff = @last.cutoff.narrowed(own)
  last = Hop { name, reason, at: min(at, cutoff.at), cutoff }
  Chain { last, before: Frozen.of(self), has_member: @has_member or reason == :member }
}

// Returns the same chain, with its last step taken at this time.
internal fn Chain.ending_at(self, at: Duration) -> Chain {
  claim result.last == Hop { ..@last, at }
  claim result.all_hops() == @all_hops()[..@length() - 1] + [result.last]

  Chain { ..self, last: Hop { ..@last, at } }
}

// Returns every hop, starting with the party that the item was addressed to.
pub fn Chain.hops(self) -> List<Hop> {
  claim result.reversed() == newest_first(self) and result == @all_hops()
  claim every hop in result { @last.cutoff.at <= hop.cutoff.at }

  var hops: List<Hop> = [@last], rest = @before
  while rest is some(chain) {
    invariant if rest is some(next) { @last.cutoff.at <= next.last.cutoff.at }
    invariant newest_first(self)
      == hops + if rest is some(next) { newest_first(next.value) } else { [] }

    hops.push(chain.last)
    rest = chain.before
  }

  hops.reversed()
}

// What `hops` returns.
pub spec fn Chain.all_hops(self) -> [Hop] {
  opaque

  claim result.size > 0 and result[result.size - 1] == @last

  newest_first(self).reversed()
}

internal spec fn Chain.length(self) -> Int { @all_hops().size }

spec fn newest_first(chain: Chain) -> [Hop] {
  [chain.last] + if chain.before is some(above) { newest_first(above.value) } else { [] }
}

internal proof fn has_member_is_true(chain: Chain) {
  spec hops = chain.all_hops()
  claim chain.has_member == any index in 1..hops.size { hops[index].reason == :member }

  if chain.before is some(above) { has_member_is_true(above.value) }
}

internal fn Chain.passes_through(self, name: Str) -> Bool {
  claim result == any hop in @all_hops() { hop.name == name }

  var chain: read Chain = self
  while chain.last.name != name {
    invariant newest_first(chain).any(hop => hop.name == name)
      == newest_first(self).any(hop => hop.name == name)

    before = chain.before else return false
    chain = before.value
  }

  true
}

// Prints as "ann -busy-> bob -unanswered-> cat".
pub Chain is Shown {
  fn text(self) -> Text {
    var text = ""
    for index, hop in @hops() {
      if index > 0 { text.add(" -{hop.reason.name}-> ") }
      text.add(hop.name)
    }

    text
  }
}
