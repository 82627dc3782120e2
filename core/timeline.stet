// The offers that have been made. Every offer goes through here, so none can be made twice.

import ./plan { Offer, fits_its_chain, nobody_twice }

internal type Timeline { internal readonly offers: List<Offer> = [], offered: Set<Text> = Set() }
  claim nobody_twice(@offers)
  claim every offer in @offers { @offered.has(offer.person) and fits_its_chain(offer) }
  claim every person in @offered {
    any offer in @offers { offer.person == person }
  }

internal fn Timeline.new() -> Timeline { Timeline {} }

internal fn Timeline.has(self, person: Str) -> Bool { @offered.has(person) }

// Returns false, and adds nothing, if the person has had an offer already.
internal fn Timeline.add(edit self, take offer: Offer) -> Bool {
  proved require fits_its_chain(offer)

  if @offered.has(offer.person) { return false }
  @offered.add(offer.person)
  @offers.push(offer)
  true
}
