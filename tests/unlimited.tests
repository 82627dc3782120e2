// What a way with no limits is sure of, whatever other ways did before it. That takes a directory
// without loops, changes or groups that try together, in which nobody answers.
import forwarding { forever }
import ./model { model_cause, unlimited_arrivals, unlimited_fallbacks }
import ./worlds { World, make_layered_world, make_world }

fn orderly(seed: u64) -> List<World> {
  List.filled_by(80, n => {
    var world = if n < 40 {
      make_world(seed +% u64(n), :in_turn_without_loops).with_no_answers()
    } else {
      make_layered_world(seed +% u64(n))
    }

    (world.item.limit, world.item.fallback) = (forever, none)
    if n % 3 == 0 { world = world.with_hold_times(seed +% u64(n)) }
    if n % 2 == 0 { world } else { world.with_shortest_rings(seed +% u64(n)) }
  })
}

test "every free person whom a way with no limits leads to gets an offer" (seed: u64) {
  for world in orderly(seed) {
    offered = world.plan().offers.map(offer => offer.person)
    for arrival in unlimited_arrivals(world) {
      if world.person(arrival.name) is not none
          and model_cause(world, arrival.name) == :unanswered {
        expect offered.has(arrival.name)
      }
    }
  }
}

test "a plan doesn't fail if a way with no limits leads to a fallback beneath no member" (
  seed: u64,
) {
  for world in orderly(seed) {
    if not unlimited_fallbacks(world).is_empty() { expect world.plan().ending is :fallback(_) }
  }
}
