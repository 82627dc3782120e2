// Random directories. They're small and use few different times, so that loops and ties are common.
import forwarding {
  Cause, Change, Delay, Directory, Group, Item, Person, Plan, Reason, Rule, Span, Status, forever,
}
import random

pub data World {
  seed: u64,  // What it was drawn from, and so what more is drawn for it.
  people: List<Person>,
  groups: List<Group>,
  item: Item,
  statuses: Map<Text, Status>,
  changes: List<Change> = [],
}

pub type Shape =
  | tangled  // Anyone can lead to anyone.
  | in_turn_without_loops  // Many ways can lead to one party.
  | tree  // One way at most leads to each party.
  | layered  // It's in turn and without loops, and the item keeps coming back under other limits.
  | eventful  // It's tangled, with declines, changes and holds.

// Returns a world for this seed, and for each of those that follow it.
pub fn draw(shape: Shape, first_seed: u64, count: Size = 20) -> List<World> {
  List.filled_by(count, n => make_world(first_seed +% u64(n), shape))
}

pub fn make_world(seed: u64, shape: Shape) -> World {
  match shape {
    :tangled | :in_turn_without_loops | :tree => make_numbered_world(seed, shape)
    :layered => make_layered_world(seed)
    :eventful => make_eventful_world(seed)
  }
}

pub fn World.plan(self) -> Plan {
  forwarding.plan(Directory(@people, @groups), @item, @statuses, @changes)
}

pub fn World.last_change(self, name: Str, time: Duration) -> Change? {
  try @changes
    .filter(change => change.person == name and change.at <= time)
    .max_by(change => change.at)
}

pub fn World.status(self, name: Str, time: Duration) -> Status {
  @last_change(name, time)?.status else @statuses.get(name) else :no_answer
}

// Returns a world whose statuses are always those of this time.
pub fn World.frozen_at(self, time: Duration) -> World {
  World {
    ..self,
    statuses: Map.of(@people, person => (person.name, @status(person.name, time))),
    changes: [],
  }
}

pub fn World.person(self, name: Str) -> Person? {
  try @people.first_where(each => each.name == name)
}

pub fn World.group(self, name: Str) -> Group? { try @groups.first_where(each => each.name == name) }

pub fn World.rules(self, name: Str) -> List<Rule> {
  if @person(name) is some(person) { return person.rules }
  (@group(name) else panic("a name is a person's or a group's")).rules
}

pub fn World.with_no_answers(self) -> World {
  var world = copy self
  world.statuses.retain((_, status) => status is not :answers_after(_))
  for edit change in world.changes {
    if change.status is :answers_after(_) { change.status = :no_answer }
  }

  world
}

pub fn World.with_no_limits(self) -> World {
  var world = copy self
  world.item.limit = forever
  for edit person in world.people {
    for edit rule in person.rules { rule.limit = forever }
  }

  for edit group in world.groups {
    (group.limit, group.member_limit) = (forever, forever)
    for edit rule in group.rules { rule.limit = forever }
  }

  world
}

// Most people get a shortest ring, and some ring for longer, so that limits often leave too little.
pub fn World.with_shortest_rings(self) -> World {
  var world = copy self, maker = Maker { rng: random.new(@seed *% 31), shape: :tangled }
  for edit person in world.people {
    if maker.one_in(3) { continue }
    shortest = maker.span(4)
    (person.shortest_ring, person.rings_for) = (shortest, max(person.rings_for, shortest))
  }

  world
}

// Most groups get a hold time, and more people are busy, so that there's often someone to hold for.
pub fn World.with_hold_times(self) -> World {
  var world = copy self, maker = Maker { rng: random.new(@seed *% 37), shape: :tangled }
  for edit group in world.groups {
    if not maker.one_in(4) { group.hold_time = maker.span(4) }
  }

  for person in world.people {
    if maker.one_in(3) { world.statuses[person.name] = :busy }
  }

  world
}

const party_count = 10

type Maker { rng: random.Rng, shape: Shape, used: Set<Int> = Set() }

fn make_numbered_world(seed: u64, shape: Shape) -> World {
  var maker = Maker { rng: random.new(seed), shape }
  var people = List<Person>(), groups = List<Group>(), statuses = Map<Text, Status>()
  for index in 0..party_count {
    name = "p{index}"
    if (index == 0 and maker.one_in(2)) or maker.one_in(3) {
      groups.push(Group {
        name,
        order: if shape == :in_turn_without_loops or maker.one_in(2) {
          :in_turn
        } else {
          :together
        },
        members: maker.targets(index, 4),
        limit: maker.limit(),
        member_limit: maker.limit(),
        rules: maker.rules(index),
      })
    } else {
      people.push(Person { name, rings_for: maker.span(3), rules: maker.rules(index) })
      if maker.status() is some(status) { statuses[name] = status }
    }
  }

  item = Item {
    to: "p0",
    from: if maker.one_in(3) { none } else if maker.one_in(2) { "boss" } else { "caller" },
    reason: if maker.one_in(4) { :busy } else { :direct },
    limit: if maker.one_in(3) { maker.span(12) } else { forever },
    fallback: if maker.one_in(4) { "last resort" } else { none },
  }

  World { seed, people, groups, item, statuses }
}

// Each layer's names, and the most members or rules that one of its parties has.
const layers: List<(List<Text>, Int)> = [
  (["top"], 4),
  (["left", "right"], 2),
  (["inner", "outer"], 2),
  (["ann", "bob", "cat"], 0),
]

// Returns a world in turn and without loops, in which nobody answers. Each party leads only to the
// next layer, so the item keeps coming back by ways that have other limits.
fn make_layered_world(seed: u64) -> World {
  var maker = Maker { rng: random.new(seed), shape: :in_turn_without_loops }
  var people = List<Person>(), groups = List<Group>(), statuses = Map<Text, Status>()
  for depth, (names, most) in layers {
    below = layers.get(depth + 1)?.0 else []
    for name in names {
      is_group = most > 0 and maker.one_in(4 - depth)
      members = if is_group { maker.some_of(below, most) } else { [] }
      targets = if is_group and maker.one_in(2) { [] } else { maker.some_of(below, most) }
      var rules = targets.map(target => Rule { to: :party(target), limit: maker.limit() })
      if maker.one_in(4) { rules.push(Rule { to: :fallback("{name}'s box") }) }
      if is_group {
        groups.push(Group { name, order: :in_turn, members, limit: maker.limit(), rules })
      } else {
        people.push(Person { name, rings_for: maker.span(3), rules })
        if most > 0 and maker.one_in(2) { statuses[name] = :absent }
      }
    }
  }

  World { seed, people, groups, item: Item { to: "top", from: none }, statuses }
}

fn Maker.some_of(edit self, names: [Text], most: Int) -> List<Text> {
  if most == 0 { return [] }
  List.filled_by(most - @rng.below(2), _ => names[@rng.below(names.size)])
}

// Returns a tangled world in which things happen on the way.
fn make_eventful_world(seed: u64) -> World {
  var world = make_world(seed, :tangled), maker = Maker { rng: random.new(~seed), shape: :tangled }
  is_crowded = maker.one_in(2)  // Holds matter most where everyone starts out busy.
  for person in world.people {
    if maker.one_in(5) { world.statuses[person.name] = :declines_after(maker.delay()) }
    if is_crowded or maker.one_in(4) { world.statuses[person.name] = :busy }
    for second in 0..12 {
      if maker.one_in(3 + 2 * second) {
        world.changes.push(Change {
          person: person.name,
          at: 1s * second,
          status: maker.new_status(),
        })
      }
    }
  }

  for edit group in world.groups {
    if not maker.one_in(3) { group.hold_time = maker.span(8) }
    if is_crowded { group.members += maker.targets(0, 4) }
  }

  // The item has to get to a group before anything can be held.
  if is_crowded and world.groups.first() is some(group) { world.item.to = group.name }

  if maker.one_in(6) { world.changes.clear() }
  maker.rng.shuffle(edit world.changes)
  world
}

fn Maker.delay(edit self) -> Delay { 1s * @rng.below(4) }

fn Maker.new_status(edit self) -> Status {
  if @one_in(6) { :declines_after(@delay()) } else { @status() else :no_answer }
}

fn Maker.one_in(edit self, n: Int) -> Bool { @rng.below(n) == 0 }

fn Maker.span(edit self, longest: Int) -> Span { 1s * (1 + @rng.below(longest)) }

fn Maker.limit(edit self) -> Span {
  if @one_in(3) { @span(6) } else { forever }
}

fn Maker.status(edit self) -> Status? {
  match @rng.below(10) {
    0 | 1 => :busy
    2 => :absent
    3 | 4 => :answers_after(500ms * @rng.below(6))
    5 => :no_answer
    else => none
  }
}

fn Maker.targets(edit self, owner: Int, most: Int) -> List<Text> {
  var names = List<Text>()
  for _ in 0..if @one_in(8) { 0 } else { 1 + @rng.below(most) } {
    target = match @shape {
      :tangled | :eventful => @rng.below(party_count)
      :in_turn_without_loops | :layered => owner + 1 + @rng.below(4)
      :tree => max(owner, @used.size) + 1
    }

    if target >= party_count or (@shape == :tree and @used.has(target)) { continue }
    @used.add(target)
    names.push("p{target}")
  }

  names
}

fn Maker.rules(edit self, owner: Int) -> List<Rule> {
  var rules = @targets(owner, 3).map(name => Rule { to: :party(name), limit: @limit() })
  if @one_in(3) {
    rules.insert(@rng.below(rules.size + 1), Rule { to: :fallback("box{owner}") })
  }

  for edit rule in rules {
    if @one_in(4) { rule.when = Cause.all.filter(_ => @one_in(2)) }
    if @one_in(5) { rule.arrived = Reason.all.filter(_ => @one_in(2)) }
    if @one_in(6) {
      rule.from = if @one_in(2) { :only(["boss"]) } else { :except(["boss"]) }
    }
  }

  rules
}
