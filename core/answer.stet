// Cuts a timeline short at its first answer. An answer changes nothing that came before it, so the
// timeline can be worked out as if nobody answered.

import ./plan { Offer }
import ./status { Status }

internal data Answer { person: Text, at: Duration }

// Of two answers at one instant, the one to the earlier offer wins.
internal fn first_answer(offers: [Offer], statuses: Map<Text, Status>) -> Answer? {
  var first: Answer? = none
  for offer in offers {
    at = answer_time(offer, statuses) else continue
    if first is some(earlier) and earlier.at <= at { continue }
    first = Answer { person: offer.person, at }
  }

  first
}

// An answer at the instant that the offer ends is too late.
fn answer_time(offer: Offer, statuses: Map<Text, Status>) -> Duration? {
  :answers_after(delay) = try statuses.get(offer.person) else return none
  at = offer.starts + delay
  if at < offer.ends { at } else { none }
}

// Returns the offers that are made before the answer, and ends those that are still open then.
internal fn offers_until(offers: [Offer], answer: Answer) -> List<Offer> {
  var made = List<Offer>()
  for offer in offers {
    if offer.person == answer.person {
      made.push(Offer { ..offer, ends: answer.at, outcome: :accepted })
    } else if offer.ends <= answer.at {
      made.push(offer)
    } else if offer.starts < answer.at {
      made.push(Offer { ..offer, ends: answer.at, outcome: :withdrawn })
    }
  }

  made
}
