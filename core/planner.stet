// Checks a request, and puts its plan together.

import ./answer { first_answer, offers_until }
import ./directory { Directory }
import ./plan { Plan, fits_its_chain, nobody_twice }
import ./rules { Item }
import ./status { Status, causes }
import ./unfold { unfold }

pub type PlanError = unknown_recipient(Text) | unknown_person(Text)

pub PlanError is Shown {
  fn text(self) -> Text {
    match self {
      :unknown_recipient(name) => "the item is for {name}, who isn't in the directory"
      :unknown_person(name) => "there's a status for {name}, who isn't a person in the directory"
    }
  }
}

pub spec fn names_are_known(directory: Directory, item: Item, statuses: Map<Text, Status>) -> Bool {
  directory.roster.has(item.to)
    and every name, _ in statuses { directory.roster.person(name) is not none }
}

pub fn make_plan(directory: Directory, item: Item, statuses: Map<Text, Status>) -> Plan
    fails PlanError {
  claim succeeds == names_are_known(directory, item, statuses)
  claim if succeeds { nobody_twice(result.offers) }
  claim if succeeds {
    every offer in result.offers { fits_its_chain(offer) }
  }

  recipient = directory.find(item.to) else fail :unknown_recipient(item.to)

  // A misspelled name would otherwise leave someone who's absent to be offered the item.
  for name, _ in statuses {
    party = directory.find(name) else fail :unknown_person(name)
    if directory.parties[party].kind is :group(_) { fail :unknown_person(name) }
  }

  unfolded = unfold(directory, item, recipient, causes(directory, statuses))
  offers = unfolded.timeline.offers
  answer = first_answer(offers, statuses) else return Plan {
    offers,
    skips: unfolded.skips,
    ending: unfolded.ending,
    ends: unfolded.ends,
    unreachable: unfolded.unreachable,
  }

  Plan {
    offers: offers_until(offers, answer),
    skips: unfolded.skips.filter(skip => skip.at <= answer.at),
    ending: :accepted(answer.person),
    ends: answer.at,
    unreachable: unfolded.unreachable,
  }
}
