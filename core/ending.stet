// How a plan ends if nobody accepts: at the first of four kinds of fallback, or else in failure.

import ./chain { Chain, has_member_is_true }
import ./directory { Id }
import ./history { History, is_spare_fallback }
import ./plan { Ending, Fallback, ends_in_time }
import ./request { Request }
import ./rules { forever }
import ./situation { Situation, could_still_take_it, has_no_member, wastes_no_fallback }
import ./steps { by_rule, one_more_step, to_fallback }

internal fn choose_ending(request: Request, history: History, ends: Duration) -> Ending {
  proved require identical(history.situation, request.situation)
    and 0s <= ends <= request.item.limit
  proved require history.has_spares_by(ends)

  claim never panics
  claim request.situation.is_true_ending(result, ends) and result is not :accepted(_)
  claim ends_in_time(result, ends) and wastes_no_fallback(result, history.skips, ends)

  found = reached_by_the_rules(history, ends)
    else last_spare_in_time(history, ends)
    else items_own(request)
    else spare_by_an_unlimited_way(request, history, ends)
  if found is some(fallback) { return :fallback(fallback) }
  :failed(if ends >= request.item.limit { :out_of_time } else { :nobody_left })
}

// This is a rule's fallback, and no limit above it has run out by this time.
spec fn can_take_it(situation: Situation, fallback: Fallback, time: Duration) -> Bool {
  fallback.chain is some(chain)
    and time < chain.last.cutoff.at
    and situation.is_true_fallback(fallback)
}

// The rules get to a fallback only in time, and only if nobody has anything left to try, so the
// plan ends at that instant. That last part isn't proved, and so the time is checked again here.
fn reached_by_the_rules(history: History, ends: Duration) -> Fallback? {
  claim if result is some(fallback) { can_take_it(history.situation, fallback, ends) }

  fallback = try history.fallback
  if ends < (try fallback.chain).last.cutoff.at { fallback } else { none }
}

// Goes back to the last spare fallback that no limit has cut off, by the chain that it had.
fn last_spare_in_time(history: History, ends: Duration) -> Fallback? {
  proved require history.has_spares_by(ends)

  claim if result is some(fallback) {
    can_take_it(history.situation, fallback, ends)
  } else {
    every skip in history.skips { not could_still_take_it(skip, ends) }
  }

  prove every skip in history.skips {
    skip.chain.has_member != has_no_member(skip.chain.all_hops())
  } by {
    has_member_is_true(skip.chain)
  }

  found = try history.skips.last_where(skip => {
    is_spare_fallback(skip) and ends < skip.chain.last.cutoff.at
  })

  Fallback { name: found.name, chain: found.chain.ending_at(ends) }
}

fn items_own(request: Request) -> Fallback? {
  Fallback { name: try request.item.fallback, chain: none }
}

// A rule that has been followed to its end isn't followed again. So a fallback can be passed over
// only under a limit that then runs out, though a way with no limits or members leads to it as
// well. This returns the shortest such way, with all of its steps taken at the plan's end.
fn spare_by_an_unlimited_way(request: Request, history: History, ends: Duration) -> Fallback? {
  proved require ends >= 0s

  claim never panics
  claim if result is some(fallback) { can_take_it(request.situation, fallback, ends) }

  if request.item.limit < forever or ends >= forever { return none }
  spares = spare_names(history)
  if spares.is_empty() { return none }

  directory = request.directory
  var ways = Deque<(Id, Chain)>()
  var is_reached = SideTable<Id, Bool>.filled(directory.parties, false)
  var is_taken = List.filled(directory.link_count, false)
  ways.push_back((request.recipient, Chain.start(request.item)))
  is_reached[request.recipient] = true
  while ways.pop_front() is some((party, chain)) {
    invariant is_reached.size == directory.parties.size and is_taken.size == directory.link_count
    invariant every (id, way) in ways.items() {
      is_unlimited_way(request, id, way, ends) and request.is_all_marked(is_reached, way)
    }

    decreases ways.size + is_taken.count(is_so => not is_so)

    spec work = ways.size + is_taken.count(is_so => not is_so)
    cause = request.cause(party, ends)
    routes = request.party(party).routes
    for index, route in routes {
      invariant is_reached.size == directory.parties.size and is_taken.size == directory.link_count
      invariant ways.size + is_taken.count(is_so => not is_so) == work
      invariant request.is_all_marked(is_reached, chain) and every (id, way) in ways.items() {
        is_unlimited_way(request, id, way, ends) and request.is_all_marked(is_reached, way)
      }

      invariant every earlier in routes[..index] {
        earlier.destination is :party(_)
          or not request.situation.applies(earlier.rule, cause, chain.last.reason)
      }

      if not request.applies(route, cause, chain.last.reason) { continue }
      prove request.situation.is_in_force(chain.last.name, index, cause, chain.last.reason)
      match route.destination {
        :fallback(name) => {
          if not spares.has(name) { break }
          way = to_fallback(request, party, chain, index, cause, name, ends)
          return Fallback { name, chain: way }
        }
        :party(target) => {
          if route.rule.limit < forever or is_taken[route.link] { continue }
          if is_reached[target] and chain.passes_through(request.party(target).name) { continue }

          longer = by_rule(request, party, chain, index, cause, target, ends)
          proof one_more_step(request.situation, chain, longer)
          (is_taken[route.link], is_reached[target]) = (true, true)
          ways.push_back((target, longer))
        }
      }
    }
  }

  none
}

fn spare_names(history: History) -> Set<Text> {
  var names = Set<Text>()
  for skip in history.skips {
    if is_spare_fallback(skip) { names.add(skip.name) }
  }

  names
}

// The chain has come to this party by this time, with no limits or members.
spec fn is_unlimited_way(request: Request, party: Id, chain: Chain, time: Duration) -> Bool {
  request.leads_to(party, chain)
    and has_no_member(chain.all_hops())
    and chain.last.at <= time < chain.last.cutoff.at
    and chain.last.cutoff.at == forever
}
