// Checks the rules in README.md and NOTES.md on random directories in which things happen on the
// way.
import forwarding { Change, Hop, Plan }
import ./worlds { World, draw }

// Returns eventful worlds, and then each again with shortest rings.
fn both_ways(seed: u64) -> List<World> {
  worlds = draw(:eventful, seed)
  worlds + worlds.map(world => world.with_shortest_rings())
}

// Returns all that the plan has done before this time, without how what's still open then ends.
fn past(plan: Plan, time: Duration) -> List<(Text, List<Hop>)> {
  offers = plan.offers.filter(offer => offer.starts < time).map(offer => {
    end = if offer.ends < time { "{offer.outcome} at {offer.ends}" } else { "open" }
    ("offer, {end}", offer.chain.hops())
  })

  skips = plan.skips.filter(skip => skip.at < time).map(skip => ("{skip.why}", skip.chain.hops()))
  holds = plan.holds.filter(hold => hold.starts < time).map(hold => {
    ("hold, {hold.starts} to {min(hold.ends, time)}", hold.chain.hops())
  })

  offers + skips + holds
}

test "a change never alters the plan before its time" (seed: u64) {
  set_time_limit(120s)
  for world in both_ways(seed) {
    plan = world.plan()
    for index, change in world.changes {
      var without = copy world, only_earlier = copy world
      _ = without.changes.remove(index)
      only_earlier.changes.retain(other => other.at < change.at)
      for other in [without.plan(), only_earlier.plan()] {
        expect past(other, change.at) == past(plan, change.at)
        if min(plan.ends, other.ends) < change.at {
          expect other.ending == plan.ending and other.ends == plan.ends
        }
      }
    }
  }
}

test "no offer is open while its person is busy or absent, and nobody gets two" (seed: u64) {
  for world in both_ways(seed) {
    plan = world.plan()
    expect Set.of(plan.offers.map(offer => offer.person)).size == plan.offers.size
    for offer in plan.offers {
      times = world.changes.map(change => change.at).filter(at => offer.starts < at < offer.ends)
      for at in times + [offer.starts] {
        expect world.status(offer.person, at) is not :busy | :absent
      }
    }
  }
}

test "with changes, just those are flagged who get an offer only once the limits are lifted" (
  seed: u64,
) {
  for world in both_ways(seed) {
    plan = world.with_no_answers().plan()
    expect world.plan().unreachable == plan.unreachable
    for flag in plan.unreachable {
      expect flag.cutoff.at <= plan.ends or plan.skips.any(skip => {
        skip.why == :too_little_time and skip.chain.last.cutoff == flag.cutoff
      })
    }

    flagged = plan.unreachable.map(flag => flag.person)
    missed = world.with_no_answers()
      .with_no_limits()
      .plan().offers
      .map(offer => offer.person)
      .filter(name => not plan.offers.any(offer => offer.person == name))
    expect missed.all(name => flagged.has(name))
    if not world.changes.is_empty() { expect flagged == missed }
  }
}

fn blame(plan: Plan) -> List<Text> {
  plan.unreachable.map(flag => "{flag.chain}: {flag.cutoff}").sorted()
}

test "in a tree, a change that comes too late to matter leaves each flag's way and limit alone" (
  seed: u64,
) {
  for tree in draw(:tree, seed) {
    late = tree.people.map(person => Change { person: person.name, at: 1h, status: :absent })
    for world in [copy tree, tree.with_shortest_rings()] {
      expect blame(World { ..world, changes: late }.plan()) == blame(world.plan())
    }
  }
}

test "nothing outlasts a limit above it, and the item is always being offered or held" (seed: u64) {
  for world in both_ways(seed) {
    plan = world.plan()
    for offer in plan.offers {
      expect offer.chain.hops().all(hop => offer.ends <= hop.cutoff.at)
    }

    if plan.ending is :fallback(found) and found.chain is some(chain) {
      expect chain.last.at == plan.ends and chain.hops().all(hop => plan.ends < hop.cutoff.at)
    }

    for hold in plan.holds {
      group = world.group(hold.group) else panic("a person held the item")
      expect hold.ends <= hold.chain.last.at + group.limit
      expect hold.chain.hops().all(hop => hold.ends <= hop.cutoff.at)
    }

    var covered = 0s
    spans = plan.offers.map(offer => (offer.starts, offer.ends))
      + plan.holds.map(hold => (hold.starts, hold.ends))
    for (starts, ends) in spans.sorted() {
      expect starts <= covered
      covered = max(covered, ends)
    }

    expect plan.ends == covered
  }
}

test "hold times change nothing if nobody is busy, unless a limit stops one for someone absent" (
  seed: u64,
) {
  for drawn in draw(:tangled, seed) {
    var plain = copy drawn
    plain.statuses.retain((_, status) => status != :busy)

    var world = copy plain
    for edit group in world.groups {
      if group.members.all(name => plain.status(name, 0s) != :absent) { group.hold_time = 5s }
    }

    expect world.plan() == plain.plan()

    for edit group in world.groups { group.hold_time = 5s }
    expect world.with_no_limits().plan() == plain.with_no_limits().plan()
  }
}

test "the random directories often hold, try someone during a hold, and cut a hold off" {
  plans = draw(:eventful, 0, 500).map(world => world.plan())
  expect plans.count(plan => plan.holds.size > 1) >= 10
  expect plans.count(plan => plan.holds.any(hold => hold.ends == hold.chain.last.cutoff.at)) >= 10
  expect plans.count(plan => plan.holds.any(hold => plan.offers.any(offer => {
    offer.starts > hold.starts
      and offer.chain.hops() == hold.chain.hops() + [Hop { ..offer.chain.last, reason: :member }]
  }))) >= 30
}
