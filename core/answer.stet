// Cuts a timeline short at its first answer. An answer changes nothing that came before it, so the
// timeline can be worked out as if nobody answered.

import ./plan { Hold, Offer, fits_its_chain, nobody_twice }
import ./presence { Presence }
import ./rules { forever }
import ./schedule { Schedule }

internal data Answer { person: Text, at: Duration }

// Of two answers at one instant, the one to the earlier offer wins.
internal fn first_answer(offers: [Offer], schedule: Schedule) -> Answer? {
  proved require every offer in offers { offer.starts >= 0s }

  claim if result is some(answer) {
    any offer in offers {
      offer.person == answer.person and is_answered(offer, schedule.presence, answer.at)
    }
  }

  claim every offer in offers {
    is_not_answered_before(offer, schedule.presence, result?.at else forever)
  }

  var first: Answer? = none
  for offer in offers {
    at = schedule.time_of(:answer, offer.person, offer.starts, offer.ends) else continue
    if first is some(earlier) and earlier.at <= at { continue }
    first = Answer { person: offer.person, at }
  }

  first
}

// An answer at the instant that the offer ends is too late.
spec fn is_answered(offer: Offer, presence: Presence, at: Duration) -> Bool {
  offer.starts <= at < offer.ends and presence.answers(offer.person, offer.starts, at)
}

spec fn is_not_answered_before(offer: Offer, presence: Presence, time: Duration) -> Bool {
  every at: Duration {
    if at < time { not is_answered(offer, presence, at) }
  }
}

// Returns the offers that are made before the answer, and ends those that are still open then.
internal fn offers_until(offers: [Offer], answer: Answer) -> List<Offer> {
  proved require nobody_twice(offers)
  proved require every offer in offers {
    fits_its_chain(offer)
      and if offer.person == answer.person { offer.starts <= answer.at <= offer.ends }
      and offer.starts <= offer.ends
  }

  claim nobody_twice(result)
  claim every offer in result {
    fits_its_chain(offer) and offer.starts <= offer.ends <= answer.at
  }

  claim every kept in result {
    any offer in offers { is_shortened(kept, offer, answer.at) }
  }

  claim every offer in offers {
    if offer.person == answer.person {
      any kept in result { is_shortened(kept, offer, answer.at) }
    }
  }

  var made = List<Offer>(), is_taken = false
  for index, offer in offers {
    invariant every kept in made {
      any i in 0..index { is_shortened(kept, offers[i], answer.at) }
    }

    if offer.person == answer.person {
      made.push(Offer { ..offer, ends: answer.at, outcome: :accepted })
      is_taken = true
    } else if offer.ends <= answer.at {
      // An offer that's declined at once takes no time, and so could come after the answer.
      if is_taken and offer.starts == answer.at { continue }
      made.push(offer)
    } else if offer.starts < answer.at {
      made.push(Offer { ..offer, ends: answer.at, outcome: :withdrawn })
    }
  }

  made
}

// Returns the holds that begin before the answer, and ends those that are still open then.
internal fn holds_until(holds: [Hold], answer: Answer) -> List<Hold> {
  holds
    .filter(hold => hold.starts < answer.at)
    .map(hold => Hold { ..hold, ends: min(hold.ends, answer.at) })
}

spec fn is_shortened(kept: Offer, offer: Offer, at: Duration) -> Bool {
  kept == Offer { ..offer, ends: min(offer.ends, at), outcome: kept.outcome }
}
