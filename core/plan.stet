// What becomes of an item. Times are counted from its first arrival.

import ./chain { Chain }

pub data Offer { person: Text, starts: Duration, ends: Duration, chain: Chain }

pub type SkipReason =
  | busy
  | absent
  | already_offered
  | circular     // The item came back to a party on its own chain.
  | in_progress  // The party is being tried at this moment, by another way.

// The item arrived somewhere, and wasn't offered there.
pub data Skip { name: Text, at: Duration, why: SkipReason, chain: Chain }

pub type Failure = nobody_left

pub type Ending = failed(Failure)

// Offers are in order of their start, and skips in order of their time.
pub data Plan { offers: List<Offer>, skips: List<Skip>, ending: Ending, ends: Duration }
