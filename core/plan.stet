// What becomes of an item. Times are counted from its first arrival.

import ./chain { Chain, Cutoff }

pub type Outcome =
  | accepted
  | withdrawn  // Someone else accepted while this offer was open.
  | unanswered
  | cut_off  // A limit ended the offer early. It's the cutoff of the chain's last hop.

pub data Offer { person: Text, starts: Duration, ends: Duration, outcome: Outcome, chain: Chain }

pub type SkipReason =
  | busy
  | absent
  | already_offered
  | circular     // The item came back to a party on its own chain.
  | in_progress  // The party is being tried at this moment, by another way.
  | passed_over  // This is a fallback beneath a member, or beneath a party with rules left to try.

// The item arrived somewhere, and wasn't offered there.
pub data Skip { name: Text, at: Duration, why: SkipReason, chain: Chain }

// Someone who's free, and gets no offer even if nobody answers, because a limit runs out first. The
// chain is the way that the item would have come.
pub data Unreachable { person: Text, cutoff: Cutoff, chain: Chain }

pub type Failure =
  | nobody_left
  | out_of_time  // The item's own limit ran out.

// The chain ends at the fallback, or is none if that's the item's own.
pub data Fallback { name: Text, chain: Chain? }

pub type Ending = accepted(Text) | fallback(Fallback) | failed(Failure)

// Offers are in order of their start, and skips in order of their time.
pub data Plan {
  offers: List<Offer>,
  skips: List<Skip>,
  ending: Ending,
  ends: Duration,
  unreachable: List<Unreachable>,
}
