// What a way with no limits is sure of, whatever other ways did before it. That takes a directory
// without loops, changes or groups that try together, in which nobody answers.
import forwarding { Reason, forever }
import ./model { model_cause, model_reason, model_rules }
import ./worlds { World, make_layered_world, make_world }

// Where a way with no limits leads.
data Arrival { name: Text, reason: Reason, has_member: Bool = false }

fn unhurried_arrivals(world: World) -> List<Arrival> {
  var found: List<Arrival> = [Arrival { name: world.item.to, reason: world.item.reason }]
  var index = 0
  while index < found.size {
    from = copy found[index]
    if world.group(from.name) is some(group) and min(group.limit, group.member_limit) == forever {
      for name in group.members {
        found.push_unique(Arrival { name, reason: :member, has_member: true })
      }
    }

    for rule in model_rules(world, from.name, from.reason) {
      if rule.to is :party(name) and rule.limit == forever {
        found.push_unique(Arrival { ..from, name, reason: model_reason(world, from.name) })
      }
    }

    index += 1
  }

  found
}

fn orderly(seed: u64) -> List<World> {
  List.filled_by(80, n => {
    var world = if n < 40 {
      make_world(seed +% u64(n), :in_turn_without_loops).with_no_answers()
    } else {
      make_layered_world(seed +% u64(n))
    }

    (world.item.limit, world.item.fallback) = (forever, none)
    if n % 3 == 0 { world = world.with_hold_times(seed +% u64(n)) }
    if n % 2 == 0 { world } else { world.with_shortest_rings(seed +% u64(n)) }
  })
}

test "every free person whom a way with no limits leads to gets an offer" (seed: u64) {
  for world in orderly(seed) {
    offered = world.plan().offers.map(offer => offer.person)
    for arrival in unhurried_arrivals(world) {
      if world.person(arrival.name) is not none
          and model_cause(world, arrival.name) == :unanswered {
        expect offered.has(arrival.name)
      }
    }
  }
}

test "a plan doesn't fail if a way with no limits leads to a fallback beneath no member" (
  seed: u64,
) {
  for world in orderly(seed) {
    is_in_reach = unhurried_arrivals(world).any(arrival => {
      not arrival.has_member
        and model_rules(world, arrival.name, arrival.reason).any(rule => rule.to is :fallback(_))
    })

    if is_in_reach { expect world.plan().ending is :fallback(_) }
  }
}
