// The way that an item came to a party.

import ./rules { Reason }

// The item's arrival at one party. Times are counted from its first arrival.
pub data Hop { name: Text, reason: Reason, at: Duration }

// Chains share the hops that they have in common, so a plan's size doesn't grow with their length.
pub type Chain { pub readonly last: Hop, before: Frozen<Chain>? }

internal fn Chain.start(name: Str, reason: Reason) -> Chain {
  Chain { last: Hop { name, reason, at: 0s }, before: none }
}

internal fn Chain.extended(self, name: Str, reason: Reason, at: Duration) -> Chain {
  Chain { last: Hop { name, reason, at }, before: Frozen.of(self) }
}

// Returns every hop, starting with the party that the item was addressed to.
pub fn Chain.hops(self) -> List<Hop> {
  var hops: List<Hop> = [@last], rest = @before
  while rest is some(chain) {
    hops.push(chain.last)
    rest = chain.before
  }

  hops.reversed()
}

internal fn Chain.passes_through(self, name: Str) -> Bool {
  if @last.name == name { return true }
  var rest = @before
  while rest is some(chain) {
    if chain.last.name == name { return true }
    rest = chain.before
  }

  false
}

// Prints as "ann -busy-> bob -unanswered-> cat".
pub Chain is Shown {
  fn text(self) -> Text {
    var text = ""
    for index, hop in @hops() {
      if index > 0 { text.add(" -{hop.reason.name}-> ") }
      text.add(hop.name)
    }

    text
  }
}
