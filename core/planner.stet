// Checks a request, and puts its plan together.

import ./answer { first_answer, holds_until, offers_until }
import ./directory { Directory }
import ./plan { Plan, ends_in_time, ends_with_the_last, fits_its_chain, nobody_twice }
import ./presence { Presence, are_apart }
import ./request { Request }
import ./rules { Item, forever }
import ./schedule { Schedule }
import ./situation { Situation, wastes_no_fallback }
import ./status { Change, Status }
import ./unfold { unfold }

pub type PlanError = unknown_recipient(Text) | unknown_person(Text) | duplicate_change(Change)

pub PlanError is Shown {
  fn text(self) -> Text {
    match self {
      :unknown_recipient(name) => "the item is for {name}, who isn't in the directory"
      :unknown_person(name) => "there's a status for {name}, who isn't a person in the directory"
      :duplicate_change(change) => "there are two changes for {change.person} at {change.at}"
    }
  }
}

pub spec fn names_are_known(directory: Directory, item: Item, presence: Presence) -> Bool {
  directory.roster.has(item.to)
    and (every name, _ in presence.statuses { directory.roster.person(name) is not none })
    and every change in presence.changes { directory.roster.person(change.person) is not none }
}

pub fn make_plan(
  directory: Directory,
  item: Item,
  statuses: Map<Text, Status>,
  changes: [Change],
) -> Plan fails PlanError {
  spec presence = Presence { statuses, changes }
  spec situation = Situation { roster: directory.roster, item, presence }
  claim succeeds == (names_are_known(directory, item, presence) and are_apart(changes))
  claim if succeeds { nobody_twice(result.offers) }
  claim if succeeds {
    every offer in result.offers { fits_its_chain(offer) }
  }

  claim if succeeds { 0s <= result.ends <= item.limit }
  claim if succeeds {
    every offer in result.offers { situation.is_true_offer(offer, result.ends) }
  }

  claim if succeeds {
    every offer in result.offers {
      0s <= offer.starts <= offer.ends and every at: Duration {
        if offer.starts <= at < offer.ends { not presence.answers(offer.person, offer.starts, at) }
      }
    }
  }

  claim if succeeds {
    every hold in result.holds {
      situation.is_true_hold(hold) and hold.starts < hold.ends <= result.ends
    }
  }

  claim if succeeds and result.ending is :accepted(person) {
    any offer in result.offers {
      offer.person == person
        and presence.answers(person, offer.starts, offer.ends)
        and offer.ends == result.ends
    }
  }

  claim if succeeds { situation.are_true_short_skips(result.skips) }
  claim if succeeds { situation.is_true_ending(result.ending, result.ends) }
  claim if succeeds { ends_in_time(result.ending, result.ends) }
  claim if succeeds { wastes_no_fallback(result.ending, result.skips, result.ends) }
  claim if succeeds {
    every flag in result.unreachable {
      situation.is_true_flag(flag) and every offer in result.offers { offer.person != flag.person }
    }
  }

  claim if succeeds and result.ending is not :accepted(_) {
    situation.leaves_nobody_out(result.offers, result.unreachable)
      and (every offer in result.offers { situation.is_true_offer(offer, forever) })
      and (every flag in result.unreachable {
        situation.blames_a_limit(flag, result.offers, result.skips, result.holds, result.ends)
      })
      and ends_with_the_last(result.offers, result.holds, result.ends)
  }

  recipient = directory.find(item.to) else fail :unknown_recipient(item.to)

  for name, _ in statuses { check_person(directory, name) }
  for change in changes { check_person(directory, change.person) }
  schedule = Schedule(statuses, changes) catch change { fail :duplicate_change(change) }

  unfolded = unfold(Request(directory, item, recipient, schedule))
  offers = unfolded.timeline.offers
  answer = first_answer(offers, schedule) else return Plan {
    offers,
    skips: unfolded.skips,
    holds: unfolded.holds,
    ending: unfolded.ending,
    ends: unfolded.ends,
    unreachable: unfolded.unreachable,
  }

  Plan {
    offers: offers_until(offers, answer),
    skips: unfolded.skips.filter(skip => skip.at <= answer.at),
    holds: holds_until(unfolded.holds, answer),
    ending: :accepted(answer.person),
    ends: answer.at,
    unreachable: unfolded.unreachable,
  }
}

// A misspelled name would otherwise leave someone who's absent to be offered the item.
fn check_person(directory: Directory, name: Str) fails PlanError {
  claim succeeds == (directory.roster.person(name) is not none)

  party = directory.find(name) else fail :unknown_person(name)
  if directory.parties[party].kind is :group(_) { fail :unknown_person(name) }
}
