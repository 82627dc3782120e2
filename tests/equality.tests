// slow/compare.sh checks that a program outside the package can compare these at all.
import forwarding { Chain, Hop, Plan }
import ./worlds { make_world }

// Returns all that a user can read from a plan, with no chain left in it.
fn reading(plan: Plan) -> (Text, List<List<Hop>>) {
  ("{plan}", chains(plan).map(chain => chain.hops()))
}

fn chains(plan: Plan) -> List<Chain> {
  var all = plan.offers.map(offer => offer.chain)
    + plan.skips.map(skip => skip.chain)
    + plan.holds.map(hold => hold.chain)
    + plan.unreachable.map(flag => flag.chain)
  if plan.ending is :fallback(found) and found.chain is some(chain) { all.push(chain) }
  all
}

test "two plans, or two chains, are equal just when all that can be read from them is" (seed: u64) {
  var world = make_world(seed, :eventful).with_shortest_rings()
  plan = world.plan()
  expect world.plan() == plan
  while world.changes.pop() is not none {
    other = world.plan()
    expect (other == plan) == (reading(other) == reading(plan))
    for one in chains(plan) {
      for another in chains(other) { expect (one == another) == (one.hops() == another.hops()) }
    }
  }
}
