// Checks the rules in README.md and NOTES.md on directories where anyone can lead to anyone. What's
// expected is worked out from the people and groups that went in.
import forwarding { Chain, Hop, Plan, Reason, Rule, Skip }
import random
import ./plain { plain_cause, plain_going_back, plain_reason, plain_rules }
import ./worlds { World, draw }

// Returns the cutoffs that a step could have, with one for each membership or rule that allows it.
fn allowed_cutoffs(world: World, from: Hop, to: Hop) -> List<Duration> {
  if to.reason == :member {
    group = world.group(from.name) else return []
    if not group.members.has(to.name) { return [] }
    return [min(from.cutoff.at, min(from.at + group.limit, to.at + group.member_limit))]
  }

  if to.reason != plain_reason(world, from.name) { return [] }
  plain_rules(world, from.name, from.reason)
    .filter(rule => rule.to == :party(to.name) or rule.to == :fallback(to.name))
    .map(rule => min(from.cutoff.at, to.at + rule.limit))
}

fn expect_true_chain(world: World, chain: Chain, last: Str) {
  hops = chain.hops()
  expect hops[0].name == world.item.to and hops[0].reason == world.item.reason
  expect hops[0].at == 0s and hops[0].cutoff.at == world.item.limit
  expect chain.last.name == last
  expect Set.of(hops.map(hop => hop.name)).size == hops.size
  for index in 1..hops.size {
    expect hops[index - 1].at <= hops[index].at or hops[index].at == hops[index].cutoff.at
    expect not allowed_cutoffs(world, hops[index - 1], hops[index]).is_empty()
  }
}

// Each hop comes before its cutoff, which is the first of the limits on the way there.
fn expect_in_time(world: World, chain: Chain) {
  hops = chain.hops()
  for index in 1..hops.size {
    expect allowed_cutoffs(world, hops[index - 1], hops[index]).has(hops[index].cutoff.at)
    expect hops[index].at < hops[index].cutoff.at
  }
}

test "each offer is to a different free person, by a true chain, and within its limits" (
  seed: u64,
) {
  for world in draw(:tangled, seed) {
    plan = world.plan()
    expect Set.of(plan.offers.map(offer => offer.person)).size == plan.offers.size
    expect plan.offers.map(offer => offer.starts).is_sorted()
    for offer in plan.offers {
      expect_true_chain(world, offer.chain, offer.person)
      expect_in_time(world, offer.chain)
      expect plain_cause(world, offer.person) == :unanswered

      rung_out =
        offer.starts + (world.person(offer.person) else panic("a group got an offer")).rings_for
      expect offer.starts == offer.chain.last.at
      expect offer.ends == min(plan.ends, min(rung_out, offer.chain.last.cutoff.at))
      expect (offer.outcome == :unanswered) == (offer.ends == rung_out)
    }
  }
}

test "the item never waits with nobody being tried" (seed: u64) {
  for world in draw(:tangled, seed) {
    plan = world.plan()
    var covered = 0s
    for offer in plan.offers {
      expect offer.starts <= covered
      covered = max(covered, offer.ends)
    }

    expect plan.ends == covered
  }
}

// Returns when the skipped way stops waiting, if it came to someone who was ringing.
fn end_of_wait(plan: Plan, skip: Skip) -> Duration? {
  offer = try plan.offers.first_where(offer => offer.person == skip.name)
  if offer.starts <= skip.at < offer.ends {
    min(offer.ends, skip.chain.last.cutoff.at)
  } else {
    none
  }
}

test "whoever sends the item to someone who's ringing tries nobody else until that, or a limit, ends" (
  seed: u64,
) {
  for world in draw(:tangled, seed) {
    plan = world.with_no_answers().plan()
    for index, skip in plan.skips {
      until = end_of_wait(plan, skip) else continue
      expect skip.why == :in_progress

      hops = skip.chain.hops()
      depth = hops.size - 1
      is_one_of_many =
        skip.chain.last.reason == :member and world.group(hops[depth - 1].name)?.order == :together
      others =
        plan.offers.map(offer => offer.chain) + plan.skips[index + 1..].map(later => later.chain)
      for other in others.map(chain => chain.hops()) {
        if other.size <= depth or other[..depth] != hops[..depth] { continue }
        next = other[depth]
        expect next.at < skip.at or next.at >= until or (is_one_of_many and next.reason == :member)
      }
    }
  }
}

test "a plan ends at the first answer, or else at a fallback or a failure" (seed: u64) {
  for world in draw(:tangled, seed) {
    plan = world.plan()
    answers = world.with_no_answers().plan().offers.filter_map(offer => {
      :answers_after(delay) = try world.statuses.get(offer.person) else return none
      if offer.starts + delay < offer.ends {
        some((offer.starts + delay, offer.person))
      } else {
        none
      }
    })

    accepted = plan.offers.filter(offer => offer.outcome == :accepted).map(offer => offer.person)
    expect answers.is_empty() == (plan.ending is not :accepted(_))
    expect answers.is_empty() == accepted.is_empty()
    match plan.ending {
      :accepted(person) => {
        expect accepted == [person] and answers.has((plan.ends, person))
        expect answers.all(((at, _)) => plan.ends <= at)
      }
      :fallback(found) => if found.chain is some(chain) {
        expect_true_chain(world, chain, found.name)
        expect_in_time(world, chain)
        expect chain.last.at == plan.ends and not chain.hops().any(hop => hop.reason == :member)
      } else {
        expect world.item.fallback == found.name
      }
      :failed(why) => {
        expect world.item.fallback is none
        expect (why == :out_of_time) == (plan.ends == world.item.limit)
      }
    }
  }
}

// Returns the fallback that each party's last rule leads to, unless those rules loop or run out.
fn last_resort(world: World) -> Text? {
  var way: List<Text> = [], name = world.item.to, reason = world.item.reason
  while not way.has(name) {
    way.push(name)
    rules = plain_rules(world, name, reason)
    reason = plain_reason(world, name)
    match (try rules.last()).to {
      :party(target) => name = target
      :fallback(box) => return box
    }
  }

  none
}

test "given time, an item ends at the fallback that the last rules lead to, whatever came before" (
  seed: u64,
) {
  for each_world in draw(:tangled, seed) {
    world = each_world.with_no_answers().with_no_limits()
    plan = world.plan()
    taken_by: Text? = if plan.ending is :fallback(found) { found.name } else { none }
    expect taken_by == (last_resort(world) else plain_going_back(plan) else world.item.fallback)
  }
}

fn expect_true_flags(world: World) {
  unanswered = world.with_no_answers().plan()
  expect world.plan().unreachable == unanswered.unreachable
  for flag in unanswered.unreachable {
    expect_true_chain(world, flag.chain, flag.person)
    expect plain_cause(world, flag.person) == :unanswered
    expect not unanswered.offers.any(offer => offer.person == flag.person)
    expect flag.cutoff.at <= unanswered.ends
    expect unanswered.offers.any(offer => offer.ends == flag.cutoff.at)
      or unanswered.skips.any(skip => {
        skip.chain.last.cutoff == flag.cutoff and end_of_wait(unanswered, skip) == flag.cutoff.at
      })
  }
}

test "a flagged person is free, gets no offer, and has a true chain with a limit that ran out" (
  seed: u64,
) {
  for world in draw(:tangled, seed) { expect_true_flags(world) }
}

// Which way the item first comes to a party doesn't matter once no rule asks why it arrived.
fn for_any_reason(take world: World) -> World {
  for edit person in world.people {
    for edit rule in person.rules { rule.arrived = Reason.all }
  }

  for edit group in world.groups {
    for edit rule in group.rules { rule.arrived = Reason.all }
  }

  world
}

// Returns the free people that memberships and rules lead to, however long that takes.
fn free_people_in_reach(world: World) -> List<Text> {
  var found: List<Text> = [world.item.to], index = 0
  while index < found.size {
    name = found[index]
    if world.group(name) is some(group) {
      for member in group.members { found.push_unique(member) }
    }

    for rule in plain_rules(world, name, :direct) {
      if rule.to is :party(target) { found.push_unique(target) }
    }

    index += 1
  }

  found.filter(name => world.person(name) is not none and plain_cause(world, name) == :unanswered)
}

test "every free person that the rules lead to is offered the item or flagged, once" (seed: u64) {
  for each_world in draw(:tangled, seed) {
    world = for_any_reason(each_world.with_no_answers())
    for plan in [world.plan(), world.with_shortest_rings().plan()] {
      listed = plan.offers.map(offer => offer.person) + plan.unreachable.map(flag => flag.person)
      expect listed.sorted() == free_people_in_reach(world).sorted()
    }
  }
}

// Returns rules that often ask why the item arrived, and often have a short limit.
fn particular(rules: [Rule], edit rng: random.Rng) -> List<Rule> {
  rules.filter(rule => rule.to is :party(_)).map(rule => Rule {
    to: rule.to,
    limit: if rng.below(2) == 0 { 1s } else { rule.limit },
    arrived: match rng.below(4) {
      0 => [:direct, :member]
      1 => [:direct, :unanswered]
      else => Reason.all
    },
  })
}

// Everyone is free, and it often matters by which way the item first comes to a party.
fn order_matters(take world: World, edit rng: random.Rng) -> World {
  world.statuses.clear()
  for edit person in world.people { person.rules = particular(person.rules, edit rng) }
  for edit group in world.groups { group.rules = particular(group.rules, edit rng) }
  world
}

test "whoever would get an offer if there were no limits gets one or is flagged" (seed: u64) {
  var rng = random.new(~seed)
  for each_world in draw(:tangled, seed) {
    for world in [each_world.with_no_answers(), order_matters(copy each_world, edit rng)] {
      plan = world.plan()
      listed = plan.offers.map(offer => offer.person) + plan.unreachable.map(flag => flag.person)
      for offer in world.with_no_limits().plan().offers {
        expect listed.count(name => name == offer.person) == 1
      }

      expect_true_flags(world)
    }
  }
}

test "whoever a shortest ring keeps from an offer is flagged" (seed: u64) {
  var rng = random.new(~seed)
  for each_world in draw(:tangled, seed) {
    choosy = each_world.with_no_answers().with_shortest_rings()
    for world in [copy choosy, order_matters(copy choosy, edit rng)] {
      plan = world.plan()
      listed = plan.offers.map(offer => offer.person) + plan.unreachable.map(flag => flag.person)
      unlimited = world.with_no_limits().plan()
      expect unlimited.skips.all(skip => skip.why != :too_little_time)
      for offer in unlimited.offers { expect listed.count(name => name == offer.person) == 1 }
      for flag in plan.unreachable { expect_true_chain(world, flag.chain, flag.person) }
    }
  }
}

test "in a tree, the flags are for just those who would get an offer if there were no limits" (
  seed: u64,
) {
  for tree in draw(:tree, seed) {
    world = tree.with_no_answers()
    plan = world.plan()
    listed =
      plan.offers.map(offer => "{offer.chain}") + plan.unreachable.map(flag => "{flag.chain}")
    expect listed.sorted()
      == world.with_no_limits().plan().offers.map(offer => "{offer.chain}").sorted()
    for flag in plan.unreachable {
      expect flag.cutoff == flag.chain.last.cutoff and flag.chain.last.at == flag.cutoff.at
    }
  }
}

test "the random directories reach every kind of outcome, skip and ending" {
  plans = draw(:tangled, 0, 500).map(world => world.plan())
  eventful = draw(:eventful, 0, 500).map(world => world.plan())
  for outcome in forwarding.Outcome.all {
    among = if outcome is :declined | :interrupted { eventful } else { plans }
    expect among.count(plan => plan.offers.any(offer => offer.outcome == outcome)) >= 10
  }

  choosy = draw(:tangled, 0, 500).map(world => world.with_shortest_rings().plan())
  for why in forwarding.SkipReason.all {
    among = if why == :too_little_time { choosy } else { plans }
    expect among.count(plan => plan.skips.any(skip => skip.why == why)) >= 10
  }

  for why in forwarding.Failure.all {
    expect plans.count(plan => plan.ending == :failed(why)) >= 10
  }

  expect plans.count(plan => plan.ending is :fallback(_)) >= 10
  expect plans.count(plan => plan.skips.any(skip => end_of_wait(plan, skip) is not none)) >= 10
  expect plans.count(plan => not plan.unreachable.is_empty()) >= 10
}
