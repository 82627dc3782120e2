// Plans for directories that are large, deep or full of loops, and logs how long each takes.
import forwarding { Change, Directory, Group, Item, Person, Rule, Span, Status, forever }

const many = 100_000

data Case {
  title: Text,
  directory: Directory,
  limit: Span = forever,
  statuses: Map<Text, Status> = Map(),
  changes: List<Change> = [],
  offers: Int,
  holds: Int = 0,
  flags: Int = 0,
  falls_back: Bool = false,
}

fn person(number: Int, targets: [Text] = []) -> Person {
  Person { name: "p{number}", rings_for: 1s, rules: targets.map(name => Rule { to: :party(name) }) }
}

fn names(count: Size) -> List<Text> { List.filled_by(count, n => "p{n}") }

fn start(order: forwarding.Order, members: [Text]) -> Group {
  Group { name: "start", order, members }
}

fn ring() -> Case {
  people = List.filled_by(many, n => person(n, ["p{(n + 1) % many}"]))
  directory = Directory(people, [start(:in_turn, ["p0"])])
  Case {
    title: "a ring, cut off halfway",
    directory,
    limit: 1s * (many / 2),
    offers: many / 2,
    flags: many / 2,
  }
}

// A rule that asks why the item arrived has the planner play the ring again, without the limit.
fn particular_ring() -> Case {
  people = List.filled_by(many, n => Person {
    ..person(n),
    rules: [Rule { arrived: [:member, :unanswered], to: :party("p{(n + 1) % many}") }],
  })

  Case {
    title: "a ring whose rules ask why the item arrived, cut off halfway",
    directory: Directory(people, [start(:in_turn, ["p0"])]),
    limit: 1s * (many / 2),
    offers: many / 2,
    flags: many / 2,
  }
}

// Each flag's chain is longer than the last, and they all blame the limit at its start.
fn queue_of_groups(changes: [Change]) -> Case {
  groups = List.filled_by(many, n => Group {
    name: "g{n}",
    order: :in_turn,
    members: ["p{n}"],
    rules: if n + 1 < many { [Rule { to: :party("g{n + 1}") }] } else { [] },
  })

  Case {
    title: "a chain of groups, cut off at once, with {changes.size.with_noun("change", "changes")}",
    directory: Directory(List.filled_by(many, n => person(n)), groups + [start(:in_turn, ["g0"])]),
    limit: 1s,
    changes,
    offers: 1,
    flags: many - 1,
  }
}

fn crowd(order: forwarding.Order) -> Case {
  people = List.filled_by(many, n => person(n, ["start", "p0"]))
  directory = Directory(people, [start(order, names(many))])
  Case { title: "a group {order.name}, whose members forward to it", directory, offers: many }
}

// Each person has a group of their own, which waits for the first person before it tries them.
fn queues() -> Case {
  groups =
    List.filled_by(many, n => Group { name: "g{n}", order: :in_turn, members: ["p0", "p{n}"] })
  directory = Directory(
    List.filled_by(many, n => person(n)),
    groups + [start(:together, groups.map(group => group.name))],
  )

  Case { title: "groups that all wait for one person", directory, offers: many }
}

// Only the first fallback is beneath no member, so the plan goes back past all of the others.
fn voicemails() -> Case {
  box = Rule { to: :fallback("box") }
  var people = List.filled_by(many, n => Person { ..person(n), rules: [box] })
  for n in 1..many - 1 { people[n].rules.insert(0, Rule { to: :party("p{n + 1}") }) }

  rules = [Rule { to: :party("p0") }, Rule { to: :party("desk") }]
  Case {
    title: "a chain of voicemails that are passed over",
    directory: Directory(people, [
      Group { ..start(:in_turn, []), rules },
      Group { name: "desk", order: :in_turn, members: ["p1"] },
    ]),
    offers: many,
    falls_back: true,
  }
}

fn clique() -> Case {
  everyone = names(500)
  directory = Directory(List.filled_by(500, n => person(n, everyone)), [start(:in_turn, ["p0"])])
  Case { title: "500 people who all forward to each other", directory, offers: 500 }
}

// There are 2^1000 ways to the bottom, and each finds time for one more person.
fn diamonds() -> Case {
  var groups = List.filled_by(1000, n => Group {
    name: "g{n}",
    order: :in_turn,
    members: ["g{n + 1}", "g{n + 1}"],
  })

  groups.push(Group { name: "g1000", order: :in_turn, members: names(1000), limit: 1s })
  groups.push(start(:in_turn, ["g0"]))
  Case {
    title: "nested groups that double at each level",
    directory: Directory(List.filled_by(1000, n => person(n)), groups),
    offers: 1000,
  }
}

// There are 2^1000 ways to one person, and none leaves them more time than the first.
fn choosy_diamonds() -> Case {
  groups = List.filled_by(1000, n => {
    next = if n < 999 { "g{n + 1}" } else { "p0" }
    Group { name: "g{n}", order: :in_turn, members: [next, next] }
  })

  Case {
    title: "nested groups that double, above someone with too little time",
    directory: Directory(
      [Person { ..person(0), shortest_ring: 1s }],
      groups + [start(:in_turn, ["g0"])],
    ),
    limit: 500ms,
    offers: 0,
    flags: 1,
  }
}

fn all_busy() -> Map<Text, Status> { Map.of(names(many), name => (name, Status.busy)) }

// Each person is interrupted halfway through their ringing.
fn changing_ring() -> Case {
  Case {
    ..ring(),
    title: "a ring of people who become busy, cut off halfway",
    limit: 500ms * (many / 2),
    changes: List.filled_by(many, n => Change {
      person: "p{n}",
      at: 500ms * (n + 1),
      status: :busy,
    }),
  }
}

// The last listed comes free first.
fn held_crowd(order: forwarding.Order) -> Case {
  group = Group { ..start(order, names(many)), hold_time: forever }
  Case {
    title: "a group {order.name}, which holds for all of its members",
    directory: Directory(List.filled_by(many, n => person(n)), [group]),
    statuses: all_busy(),
    changes: List.filled_by(many, n => Change {
      person: "p{n}",
      at: 700ms * (many - n),
      status: :no_answer,
    }),
    offers: many,
    holds: 1,
  }
}

// Each group finds its cause at a different time.
fn held_queues() -> Case {
  groups = List.filled_by(many, n => Group {
    name: "g{n}",
    order: :in_turn,
    members: ["p0", "p{n}"],
    hold_time: 1s * (n + 2),
    rules: [Rule { when: [:absent], to: :fallback("box") }],
  })

  Case {
    title: "groups that all hold",
    directory: Directory(
      List.filled_by(many, n => person(n)),
      groups + [start(:together, groups.map(group => group.name))],
    ),
    statuses: all_busy(),
    changes: List.filled_by(many - 1, n => Change {
      person: "p{n + 1}",
      at: 1s * (n + 1),
      status: :no_answer,
    }),
    offers: many - 1,
    holds: many,
  }
}

fn restless() -> Case {
  Case {
    title: "one person who keeps putting off their decline",
    directory: Directory([person(0)], [start(:in_turn, ["p0"])]),
    changes: List.filled_by(many, n => Change {
      person: "p0",
      at: 5us * n,
      status: :declines_after(1ms),
    }),
    offers: 1,
  }
}

// Each member is skipped, and then again by the hold, which leaves them all flagged.
fn choosy_crowd(changes: [Change]) -> Case {
  group = Group { ..start(:in_turn, names(many)), member_limit: 500ms, hold_time: 1s }
  Case {
    title: "members who all have too little time, with {changes.size.with_noun("change", "changes")}",
    directory: Directory(List.filled_by(many, n => Person { ..person(n), shortest_ring: 1s }), [
      group,
    ]),
    changes,
    offers: 0,
    flags: many,
  }
}

// The hold's first try is forwarded to all the others, who come free for it and are then
// interrupted.
fn spent_crowd() -> Case {
  var people = List.filled_by(many, n => person(n))
  people[0].rules.push(Rule { when: [:unanswered], to: :party("rest") })

  var changes: List<Change> = [Change { person: "p0", at: 1s, status: :no_answer }]
  for n in 1..many {
    changes.push(Change { person: "p{n}", at: 2s, status: :no_answer })
    changes.push(Change { person: "p{n}", at: 2500ms, status: :busy })
  }

  Case {
    title: "a hold whose people all have their offers by another way",
    directory: Directory(people, [
      Group {
        ..start(:in_turn, names(many)),
        hold_time: forever,
        rules: [Rule { to: :fallback("box") }],
      },
      Group { name: "rest", order: :together, members: names(many)[1..] },
    ]),
    statuses: all_busy(),
    changes,
    offers: many,
    holds: 1,
    falls_back: true,
  }
}

fn check(case: Case) {
  started = Clock.monotonic()
  plan = forwarding.plan(
    case.directory,
    Item { to: "start", from: none, limit: case.limit },
    case.statuses,
    case.changes,
  )
  Log.line("{case.title}: {Clock.monotonic() - started}")

  if plan.offers.size != case.offers or plan.unreachable.size != case.flags {
    panic("{case.title}: {plan.offers.size} offers and {plan.unreachable.size} flags")
  }

  if plan.holds.size != case.holds { panic("{case.title}: {plan.holds.size} holds") }
  if (plan.ending is :fallback(_)) != case.falls_back { panic("{case.title}: the wrong ending") }
}

// The two plans share no hops, so comparing their last chains goes all the way down.
fn compare_long_chains() {
  directory = ring().directory
  item = Item { to: "start", from: none }
  (first, second) = (forwarding.plan(directory, item), forwarding.plan(directory, item))
  if first.offers.last() != second.offers.last() { panic("planning again gave another last offer") }
}

fn main() {
  compare_long_chains()
  check(ring())
  check(particular_ring())
  check(queue_of_groups([]))
  check(queue_of_groups([Change { person: "p0", at: 1h, status: :busy }]))
  check(crowd(:together))
  check(crowd(:in_turn))
  check(queues())
  check(voicemails())
  check(clique())
  check(diamonds())
  check(choosy_diamonds())
  check(changing_ring())
  check(held_crowd(:together))
  check(held_crowd(:in_turn))
  check(held_queues())
  check(restless())
  check(choosy_crowd([]))
  check(choosy_crowd([Change { person: "p0", at: 1h, status: :busy }]))
  check(spent_crowd())
}
