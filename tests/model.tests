// A slow, plain version of the rules, which calls none of the package's code. It tries each branch
// to its end by recursion, so it's only right where branches that run together share nobody.
import forwarding { Group, Reason }
import ./plain { plain_cause, plain_going_back, plain_reason, plain_rules, unlimited_fallbacks }
import ./worlds { World, draw }

type Model {
  world: World,
  offers: List<(Text, Duration, Duration)> = [],
  holds: List<(Text, Duration, Duration)> = [],
  fallback: Text? = none,
}

fn Model.has_had_offer(self, name: Str) -> Bool { @offers.any(offer => offer.0 == name) }

// Returns when the hold of a group in turn is over. No status changes, so whoever is busy stays so.
fn Model.hold(edit self, group: Group, start: Duration, stop: Duration) -> Duration {
  hold_time = group.hold_time else return start
  if start >= stop or @holds.any(hold => hold.0 == group.name) { return start }

  deadline = min(stop, start + hold_time)
  people = Set.of(group.members)
    .keys()
    .filter(name => @world.person(name) is not none and not @has_had_offer(name))
  var now = start
  for name in people {
    if plain_cause(@world, name) == :unanswered and now < deadline {
      now = @try_party(name, :member, now, min(stop, now + group.member_limit), false)
    }
  }

  if people.any(name => plain_cause(@world, name) == :busy) { now = max(now, deadline) }
  @holds.push((group.name, start, now))
  now
}

// Returns when the party, and all that they forward to, are done.
fn Model.try_party(
  edit self,
  name: Str,
  reason: Reason,
  start: Duration,
  stop: Duration,
  is_last: Bool,
) -> Duration {
  if start >= stop { return start }

  var now = start
  if @world.person(name) is some(person) {
    if plain_cause(@world, name) == :unanswered
        and not @has_had_offer(name)
        and stop - start >= (person.shortest_ring else 0s) {
      now = min(start + person.rings_for, stop)
      @offers.push((name, start, now))
    }
  }

  if @world.group(name) is some(group) {
    for member in group.members {
      from = if group.order == :together { start } else { now }
      until = min(stop, min(start + group.limit, from + group.member_limit))
      now = max(now, @try_party(member, :member, from, until, false))
    }

    now = @hold(group, now, min(stop, start + group.limit))
  }

  rules = plain_rules(@world, name, reason)
  for index, rule in rules {
    match rule.to {
      :party(target) => {
        until = min(stop, now + rule.limit)
        now = @try_party(
          target,
          plain_reason(@world, name),
          now,
          until,
          is_last and index == rules.size - 1,
        )
      }
      :fallback(box) => if is_last and now < stop { @fallback = box }
    }
  }

  now
}

fn expect_same_plan(world: World) {
  var model = Model { world }
  ends = model.try_party(world.item.to, world.item.reason, 0s, world.item.limit, true)
  plan = world.plan()
  expect plan.offers.map(offer => (offer.person, offer.starts, offer.ends)).sorted()
    == model.offers.sorted()
  expect plan.holds.map(hold => (hold.group, hold.starts, hold.ends)).sorted()
    == model.holds.filter(((_, from, until)) => from < until).sorted()
  expect plan.ends == ends

  taken_by: Text? = if plan.ending is :fallback(found) { found.name } else { none }
  due = model.fallback else plain_going_back(plan) else world.item.fallback
  if due is none and not unlimited_fallbacks(world).is_empty() {
    expect taken_by is some(box) and unlimited_fallbacks(world).has(box)  // The replay says which.
  } else {
    expect taken_by == due
  }
}

test "groups in turn that share people make the model's offers, and end at its fallback" (
  seed: u64,
) {
  for world in draw(:in_turn_without_loops, seed) { expect_same_plan(world.with_no_answers()) }
}

test "a tree makes the model's offers, and ends at its fallback" (seed: u64) {
  for world in draw(:tree, seed) { expect_same_plan(world.with_no_answers()) }
}

test "a tree whose people have shortest rings gets the model's plan" (seed: u64) {
  for world in draw(:tree, seed) {
    expect_same_plan(world.with_no_answers().with_shortest_rings())
  }
}

// The model follows every way afresh, so this fails if an earlier way costs a later one an offer.
test "groups in turn that share people who have shortest rings get the model's plan" (seed: u64) {
  for world in draw(:in_turn_without_loops, seed) {
    expect_same_plan(world.with_no_answers().with_shortest_rings())
  }
}

test "groups in turn that hold get the model's holds, whichever way gets to them in time" (
  seed: u64,
) {
  for drawn in draw(:in_turn_without_loops, seed) + draw(:layered, seed) {
    world = drawn.with_no_answers().with_hold_times()
    expect_same_plan(world)
    expect_same_plan(world.with_shortest_rings())
  }
}
