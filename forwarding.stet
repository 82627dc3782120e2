// Unfolds forwarding rules into a timed plan of who is tried.

pub module

must only panic explicitly

import ./core/agenda
import ./core/chain
import ./core/directory
import ./core/plan as plans
import ./core/planner
import ./core/presence as presences
import ./core/roster
import ./core/rules
import ./core/situation as situations
import ./core/status

pub type Person = rules.Person
pub type Group = rules.Group
pub type Order = rules.Order
pub type Rule = rules.Rule
pub type Cause = rules.Cause
pub type Reason = rules.Reason
pub type Senders = rules.Senders
pub type Target = rules.Target
pub type Span = rules.Span
pub type Item = rules.Item

pub const forever: rules.Span = rules.forever

pub type Directory = directory.Directory
pub type DirectoryError = directory.DirectoryError
pub type UnknownName = directory.UnknownName

pub type Chain = chain.Chain
pub type Hop = chain.Hop
pub type Cutoff = chain.Cutoff
pub type Limit = chain.Limit
pub type RuleId = chain.RuleId

pub type Status = status.Status
pub type Delay = status.Delay
pub type Change = status.Change
pub type PlanError = planner.PlanError

pub type Plan = plans.Plan
pub type Offer = plans.Offer
pub type Outcome = plans.Outcome
pub type Skip = plans.Skip
pub type SkipReason = plans.SkipReason
pub type Hold = plans.Hold
pub type Unreachable = plans.Unreachable
pub type Ending = plans.Ending
pub type Fallback = plans.Fallback
pub type Failure = plans.Failure

// These are only for claims.
pub type Roster = roster.Roster
pub type Presence = presences.Presence
pub type Situation = situations.Situation

// Returns what becomes of an item. A person with no status is there, and doesn't answer. The
// changes can be in any order.
pub fn plan(
  directory: Directory,
  item: Item,
  statuses: Map<Text, Status> = Map(),
  changes: [Change] = [],
) -> Plan fails PlanError {
  spec presence = Presence { statuses, changes }
  spec situation = Situation { roster: directory.roster, item, presence }

  claim terminates
  claim never panics except [agenda.out_of_steps]
  claim succeeds
    == (planner.names_are_known(directory, item, presence) and presences.are_apart(changes))

  // Nobody is offered the item twice.
  claim if succeeds { plans.nobody_twice(result.offers) }

  // Each offer's chain leads to its person, and the offer outlasts no cutoff along it.
  claim if succeeds {
    every offer in result.offers {
      offer.chain.last.name == offer.person
        and every hop in offer.chain.hops() { offer.ends <= hop.cutoff.at }
    }
  }

  // Each offer follows from the user's own rules, memberships and limits.
  claim if succeeds {
    every offer in result.offers { situation.is_true_offer(offer, result.ends) }
  }

  // Only an acceptance can end the plan during an offer.
  claim if succeeds and result.ending is not :accepted(_) {
    every offer in result.offers { situation.is_true_offer(offer, forever) }
  }

  // No offer starts, or is open, while its person is busy or absent.
  claim if succeeds {
    every offer in result.offers {
      every at: Duration {
        if at == offer.starts or offer.starts < at < offer.ends {
          presence.status(offer.person, at) is not :busy | :absent
        }
      }
    }
  }

  // Nobody is offered the item with less time left than their shortest ring.
  claim if succeeds {
    every offer in result.offers {
      if directory.roster.person(offer.person)?.shortest_ring is some(shortest) {
        every hop in offer.chain.hops() { offer.starts + shortest <= hop.cutoff.at }
      }
    }
  }

  // Nobody is skipped for too little time who had enough, or who has no shortest ring.
  claim if succeeds { situation.are_true_short_skips(result.skips) }

  // Each hold is by a group that has a hold time, and outlasts neither a limit nor the plan.
  claim if succeeds {
    every hold in result.holds {
      situation.is_true_hold(hold) and hold.starts < hold.ends <= result.ends
    }
  }

  // Nothing outlasts the plan, which ends by the item's limit.
  claim if succeeds {
    0s <= result.ends <= item.limit
      and every offer in result.offers { 0s <= offer.starts <= offer.ends <= result.ends }
  }

  // An acceptance is that person's answer to an offer, and nothing goes on after it.
  claim if succeeds and result.ending is :accepted(person) {
    (any offer in result.offers {
      offer.person == person
        and presence.answers(person, offer.starts, offer.ends)
        and offer.ends == result.ends
    }) and every offer in result.offers { offer.ends <= result.ends }
  }

  // No offer stays open after its person has answered.
  claim if succeeds {
    every offer in result.offers {
      every at: Duration {
        if offer.starts <= at < offer.ends { not presence.answers(offer.person, offer.starts, at) }
      }
    }
  }

  // A fallback is one that applies, and a failure says why.
  claim if succeeds { situation.is_true_ending(result.ending, result.ends) }

  // The plan doesn't end at a rule's fallback once a limit above that rule has run out.
  claim if succeeds and result.ending is :fallback(found) and found.chain is some(chain) {
    every hop in chain.hops() { result.ends < hop.cutoff.at }
  }

  // The caller isn't dropped while a fallback that was passed over could still take the item.
  claim if succeeds {
    situations.wastes_no_fallback(result.ending, result.skips, result.ends)
  }

  // Only a person whom the rules lead to is flagged, and nobody who has an offer or is never free.
  claim if succeeds {
    every flag in result.unreachable {
      situation.is_true_flag(flag) and every offer in result.offers { offer.person != flag.person }
    }
  }

  // Unless someone accepts, each person who's always free, and whom the rules are sure to lead to,
  // is offered the item or flagged. That leaves out the ways that depend on why the item arrived,
  // or on a change, which are only tested.
  claim if succeeds and result.ending is not :accepted(_) {
    situation.leaves_nobody_out(result.offers, result.unreachable)
  }

  // A flag is no way out of an offer: its limit ran out or left someone too little time, and the
  // plan's time went on offers and holds.
  claim if succeeds and result.ending is not :accepted(_) {
    (every flag in result.unreachable {
      situation.blames_a_limit(flag, result.offers, result.skips, result.holds, result.ends)
    }) and plans.ends_with_the_last(result.offers, result.holds, result.ends)
  }

  planner.make_plan(directory, item, statuses, changes)
}
