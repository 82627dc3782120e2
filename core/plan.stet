// What becomes of an item. Times are counted from its first arrival.

import ./chain { Chain, Cutoff }

pub type Outcome =
  | accepted
  | withdrawn  // Someone else accepted while this offer was open.
  | unanswered
  | declined
  | interrupted  // The person became busy or absent.
  | cut_off      // A limit ended the offer early. It's the cutoff of the chain's last hop.

pub data Offer { person: Text, starts: Duration, ends: Duration, outcome: Outcome, chain: Chain }

// The offer's chain leads to its person, and the offer is over by that chain's cutoff.
pub spec fn fits_its_chain(offer: Offer) -> Bool {
  offer.chain.last.name == offer.person and offer.ends <= offer.chain.last.cutoff.at
}

pub spec fn nobody_twice(offers: [Offer]) -> Bool {
  every j in 0..offers.size {
    every i in 0..j { offers[i].person != offers[j].person }
  }
}

// The plan ends at once, or else when an offer or a hold does.
pub spec fn ends_with_the_last(offers: [Offer], holds: [Hold], ends: Duration) -> Bool {
  ends == 0s
    or (any offer in offers { offer.ends == ends })
    or any hold in holds { hold.ends == ends }
}

pub type SkipReason =
  | busy
  | absent
  | already_offered
  | circular  // The item came back to a party on its own chain.
  | in_progress  // The party is being tried at this moment, by another way.
  | passed_over  // This is a fallback beneath a member, or beneath a party with rules left to try.
  | too_little_time  // The limits on this way leave less than the person's shortest ring.

// The item arrived somewhere, and wasn't offered there.
pub data Skip { name: Text, at: Duration, why: SkipReason, chain: Chain }

// Someone was skipped because this cutoff left them too little time.
pub spec fn left_too_little(cutoff: Cutoff, skips: [Skip]) -> Bool {
  any skip in skips {
    skip.why == :too_little_time and skip.chain.last.cutoff == cutoff
  }
}

// A group held the item for its own people. That lasts through their tries, until the group goes
// on.
pub data Hold { group: Text, starts: Duration, ends: Duration, chain: Chain }

// Someone who gets no offer even if nobody answers, because a limit runs out or leaves them too
// little time. The chain is the way that the item would have come.
pub data Unreachable { person: Text, cutoff: Cutoff, chain: Chain }

pub type Failure =
  | nobody_left
  | out_of_time  // The item's own limit ran out.

// The chain ends at the fallback, or is none if that's the item's own.
pub data Fallback { name: Text, chain: Chain? }

pub type Ending = accepted(Text) | fallback(Fallback) | failed(Failure)

// No limit above the ending's fallback has run out by this time.
pub spec fn ends_in_time(ending: Ending, at: Duration) -> Bool {
  if ending is :fallback(found) and found.chain is some(chain) { at < chain.last.cutoff.at }
}

// Offers and holds are in order of their start, and skips in order of their time.
pub data Plan {
  offers: List<Offer>,
  skips: List<Skip>,
  holds: List<Hold>,
  ending: Ending,
  ends: Duration,
  unreachable: List<Unreachable>,
}

// Prints a line for each offer, skip and hold in order of time, then the ending, and then the
// flags. The wording is for people, so a program should read the fields.
pub Plan is Shown {
  fn text(self) -> Text {
    // The sort is stable, so the skips of an instant come before the holds and offers that they led
    // to.
    var events = @skips.map(skip => (skip.at, skip.line()))
      + @holds.map(hold => (hold.starts, hold.line()))
      + @offers.map(offer => (offer.starts, offer.line()))
    events.sort_by(((at, _)) => at)
    events.push((@ends, @ending.line()))

    lines = events.map(((at, line)) => "{at}".pad_start(5) + "  " + line)
    (lines + @unreachable.map(flag => flag.line())).join("\n")
  }
}

fn Offer.line(self) -> Text {
  outcome = match @outcome {
    :accepted => "accepted at {@ends}"
    :withdrawn => "withdrawn at {@ends}"
    :unanswered => "unanswered at {@ends}"
    :declined => "declined at {@ends}"
    :interrupted => "interrupted at {@ends}"
    :cut_off => "cut off by {@chain.last.cutoff}"
  }

  "offer to {@person}: {outcome} [{@chain}]"
}

fn Skip.line(self) -> Text { "skip {@name}: {@why.name.replace("_", " ")} [{@chain}]" }

fn Hold.line(self) -> Text { "hold by {@group}: until {@ends} [{@chain}]" }

fn Ending.line(self) -> Text {
  match self {
    :accepted(person) => "accepted by {person}"
    :fallback(Fallback { name, chain: some(chain) }) => "falls back to {name} [{chain}]"
    :fallback(Fallback { name, chain: none }) => "falls back to {name}, the item's own fallback"
    :failed(failure) => "failed: {failure.name.replace("_", " ")}"
  }
}

fn Unreachable.line(self) -> Text { "never reached: {@person}, because of {@cutoff} [{@chain}]" }
