// What a way with no limits is sure of, whatever other ways did before it. That takes a directory
// without loops, changes or groups that try together, in which nobody answers.
import forwarding { forever }
import ./plain { plain_cause, unlimited_arrivals, unlimited_fallbacks }
import ./worlds { World, draw }

fn orderly(seed: u64) -> List<World> {
  drawn = draw(:in_turn_without_loops, seed, 40) + draw(:layered, seed, 40)
  List.filled_by(drawn.size, n => {
    var world = drawn[n].with_no_answers()
    (world.item.limit, world.item.fallback) = (forever, none)
    if n % 3 == 0 { world = world.with_hold_times() }
    if n % 2 == 0 { world } else { world.with_shortest_rings() }
  })
}

test "every free person whom a way with no limits leads to gets an offer" (seed: u64) {
  for world in orderly(seed) {
    offered = world.plan().offers.map(offer => offer.person)
    for arrival in unlimited_arrivals(world) {
      if world.person(arrival.name) is not none
          and plain_cause(world, arrival.name) == :unanswered {
        expect offered.has(arrival.name)
      }
    }
  }
}

test "a plan doesn't fail if a way with no limits leads to a fallback beneath no member" (
  seed: u64,
) {
  for world in orderly(seed) {
    if not unlimited_fallbacks(world).is_empty() { expect world.plan().ending is :fallback(_) }
  }
}
