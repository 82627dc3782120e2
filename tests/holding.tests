// A group that holds the item for its own people.
import forwarding { Change, Delay, Directory, Group, Person, Plan, Rule, Span, Status }
import ./helpers {
  call, change, ending, fallback, flags, holds, in_turn, offers, on, outcomes, people, person,
  skips, to, together, voicemails,
}

fn desk(members: [Text], hold_time: Span = 60s) -> Group {
  Group { ..in_turn("desk", members, voicemails()), hold_time }
}

fn staffed(take group: Group) -> Directory { Directory(people(["ann", "bob", "cat"]), [group]) }

fn busy(names: [Text]) -> List<(Text, Status)> { names.map(name => (name, Status.busy)) }

fn free(name: Str, at: Delay) -> Change { change(name, at, :no_answer) }

test "a hold waits for people who are busy, though nobody is known to come free" {
  plan = call(staffed(desk(["ann", "bob"])), "desk", busy(["ann", "bob"]))
  expect offers(plan) == "" and holds(plan) == "desk 0s-60s" and ending(plan) == "busy_vm at 60s"
}

test "someone who comes free during a hold is tried as a member" {
  plan = call(staffed(desk(["ann", "bob"])), "desk", busy(["ann", "bob"]), [
    change("bob", 10s, :answers_after(2s)),
  ])
  expect "{plan}".lines() == [
    "   0s  skip ann: busy [desk -member-> ann]",
    "   0s  skip bob: busy [desk -member-> bob]",
    "   0s  hold by desk: until 12s [desk]",
    "  10s  offer to bob: accepted at 12s [desk -member-> bob]",
    "  12s  accepted by bob",
  ]
}

test "a hold stops when all who are left are absent" {
  changes = [change("ann", 5s, :absent), change("bob", 15s, :absent)]
  plan = call(staffed(desk(["ann", "bob"])), "desk", busy(["ann", "bob"]), changes)
  expect holds(plan) == "desk 0s-15s" and ending(plan) == "closed_vm at 15s"
}

test "a hold looks again only when a try is over, and lets one run past the hold time" {
  order: forwarding.Order = each(:in_turn, :together)
  directory = staffed(Group { ..desk(["ann", "bob", "cat"], 45s), order })
  changes = [free("cat", 10s), free("bob", 12s), free("ann", 15s)]
  plan = call(directory, "desk", busy(["ann", "bob", "cat"]), changes)
  expect offers(plan)
    == "cat 10s-30s, ann 30s-50s" + if order == :together { ", bob 30s-50s" } else { "" }
  expect holds(plan) == "desk 0s-50s" and ending(plan) == "vm at 50s" and flags(plan) == ""
}

test "a group's limit cuts off its hold" {
  directory = staffed(Group { ..desk(["ann", "bob"]), limit: 30s })
  plan = call(directory, "desk", busy(["ann", "bob"]), [free("ann", 25s), free("bob", 40s)])
  expect offers(plan) == "ann 25s-30s" and outcomes(plan) == "cut_off"
  expect holds(plan) == "desk 0s-30s" and ending(plan) == "vm at 30s"
  expect flags(plan) == "bob: the limit of desk at 30s"
}

test "a group doesn't hold for someone on its chain" {
  directory = Directory([person("ann", [to("desk")]), person("bob")], [desk(["ann", "bob"])])
  plan = call(directory, "ann", busy(["ann"]), [free("ann", 10s)])
  expect offers(plan) == "bob 0s-20s" and holds(plan) == "" and ending(plan) == "vm at 20s"
}

test "a hold waits for someone whom another hold is ringing" {
  directory = Directory(people(["ann", "agency"]), [
    together("all", ["sales", "support"]),
    Group { ..desk(["ann"]), name: "sales" },
    Group { ..desk(["ann"]), name: "support", rules: [to("agency")] },
  ])

  plan = call(directory, "all", busy(["ann"]), [free("ann", 10s)])
  expect offers(plan) == "ann 10s-30s, agency 30s-50s" and ending(plan) == "nobody_left at 50s"
  expect holds(plan) == "sales 0s-30s, support 0s-30s"
  expect "{plan.offers[0].chain}" == "all -member-> sales -member-> ann"
}

test "a hold's time runs from when the members are done, and no try starts at its end" {
  directory = staffed(desk(["ann", "bob"], 10s))
  expect offers(call(directory, "desk", busy(["ann"]), [free("ann", 29s)]))
    == "bob 0s-20s, ann 29s-49s"

  late = call(directory, "desk", busy(["ann"]), [free("ann", 30s)])
  expect offers(late) == "bob 0s-20s" and holds(late) == "desk 20s-30s" and flags(late) == ""
}

test "a try has a fresh member limit, and the hold waits for its forwarding" {
  directory = Directory(
    [person("ann", [Rule { when: [:unanswered], to: :party("cat") }])] + people(["bob", "cat"]),
    [Group { ..desk(["ann", "bob", "ann"]), member_limit: 25s }],
  )

  plan = call(directory, "desk", busy(["ann", "bob"]), [free("ann", 10s), free("bob", 11s)])
  expect offers(plan) == "ann 10s-30s, cat 30s-35s, bob 35s-55s" and holds(plan) == "desk 0s-55s"
  expect skips(plan) == "ann 0s busy, bob 0s busy, ann 0s busy"
}

test "a group doesn't hold for people in a nested group, or for someone who was interrupted" {
  directory = Directory(people(["ann", "bob"]), [desk(["ann", "inner"]), in_turn("inner", ["bob"])])
  plan = call(directory, "desk", busy(["bob"]), [change("ann", 5s, :busy), free("bob", 10s)])
  expect holds(plan) == "" and ending(plan) == "busy_vm at 5s"
}

test "a hold's people are fixed as it begins, so it tries one who has had an offer since" {
  directory = Directory(people(["ann", "bob", "cat"]), [
    together("all", ["desk", "late"]),
    desk(["ann", "bob"]),
    in_turn("late", ["cat", "ann"]),
  ])

  changes = [free("bob", 5s), free("ann", 10s), change("ann", 22s, :busy)]
  plan = call(directory, "all", busy(["ann", "bob"]), changes + [free("ann", 25s)])
  expect offers(plan) == "cat 0s-20s, bob 5s-25s, ann 20s-22s" and holds(plan) == "desk 0s-25s"
  expect skips(plan).ends_with("ann 25s already_offered, vm 25s passed_over")

  later = call(directory, "all", busy(["ann", "bob"]), changes + [free("ann", 40s)])
  expect offers(later) == offers(plan) and holds(later) == "desk 0s-25s"
  expect skips(later) == "ann 0s busy, bob 0s busy, vm 25s passed_over"
}

fn with_stand_in(members: [Text]) -> Directory {
  Directory([person("ann", [on(:unanswered, to("bob"))])] + people(["bob", "cat"]), [
    Group { ..in_turn("desk", members, [fallback("vm")]), hold_time: 120s },
  ])
}

fn bob_is_interrupted() -> List<Change> {
  [free("ann", 10s), free("bob", 20s), change("bob", 35s, :busy)]
}

test "a hold doesn't wait for a busy person who has had an offer" {
  plan = call(with_stand_in(["ann", "bob"]), "desk", busy(["ann", "bob"]), bob_is_interrupted())
  expect offers(plan) == "ann 10s-30s, bob 30s-35s" and outcomes(plan) == "unanswered, interrupted"
  expect holds(plan) == "desk 0s-35s" and ending(plan) == "vm at 35s"
}

test "a hold that waits for someone else still tries that person when they come free" {
  names: List<Text> = ["ann", "bob", "cat"]
  plan = call(with_stand_in(names), "desk", busy(names), bob_is_interrupted() + [free("bob", 50s)])
  expect holds(plan) == "desk 0s-120s" and skips(plan).ends_with("bob 50s already_offered")
}

test "an offer counts if it's made while the hold waits for someone else's ringing" {
  directory = Directory(people(["ann", "bob"]), [
    together("all", ["sales", "desk", "support"]),
    Group { ..desk(["ann"]), name: "sales" },
    desk(["ann", "bob"]),
    Group { ..desk(["bob"]), name: "support" },
  ])

  changes = [free("ann", 10s), free("bob", 15s), change("bob", 20s, :busy)]
  plan = call(directory, "all", busy(["ann", "bob"]), changes)
  expect offers(plan) == "ann 10s-30s, bob 15s-20s"
  expect holds(plan) == "sales 0s-30s, support 0s-20s, desk 0s-30s"
}

test "a hold that waited for someone's ringing keeps its place ahead of a later hold" {
  directory = Directory(people(["ann", "bob", "cat"]), [
    together("all", ["sales", "desk", "support"]),
    Group { ..desk(["ann"]), name: "sales" },
    desk(["ann", "bob"]),
    Group { ..desk(["cat", "bob"]), name: "support" },
  ])

  plan = call(directory, "all", busy(["ann", "bob"]), [free("ann", 10s), free("bob", 40s)])
  expect offers(plan) == "cat 0s-20s, ann 10s-30s, bob 40s-60s"
  expect "{plan.offers[2].chain}" == "all -member-> desk -member-> bob"
}

test "of two holds that limits cut off together, a flag blames the one that was waiting first" {
  directory = Directory(people(["ann", "bob", "cat", "dan"]), [
    together("all", ["sales", "desk", "support"], [to("dan")]),
    Group { ..desk(["ann"]), name: "sales" },
    Group { ..desk(["ann", "bob"]), limit: 50s },
    Group { ..desk(["cat", "bob"]), name: "support", limit: 50s },
  ])

  plan = call(directory, "all", busy(["ann", "bob", "dan"]), [free("ann", 10s), free("dan", 55s)])
  expect flags(plan) == "dan: the limit of desk at 50s"
}

test "a limit above a group cuts off its hold, and the group doesn't hold again" {
  directory = Directory(
    [person("cat", [Rule { to: :party("desk"), limit: 15s }, to("desk")]), person("ann")],
    [desk(["ann"])],
  )

  plan = call(directory, "cat", busy(["ann", "cat"]), [free("ann", 16s)])
  expect offers(plan) == "" and holds(plan) == "desk 0s-15s" and ending(plan) == "busy_vm at 15s"
  expect flags(plan) == "ann: the limit of cat's rule 1 at 15s"
}

// Ann's first way to the desk has a limit, and her last has none.
fn twice_by_pa(limit: Span, between: [Rule] = []) -> Directory {
  rules = [Rule { to: :party("pa"), limit }] + between + [to("pa"), fallback("vm")]
  Directory([person("ann", rules), person("pa", [to("desk")])] + people(["bob", "cat", "dan"]), [
    Group { ..in_turn("desk", ["bob", "cat"]), hold_time: 120s },
  ])
}

fn call_by_pa(directory: Directory, bob: Status, changes: [Change] = []) -> Plan {
  call(directory, "ann", [("ann", :absent), ("pa", :absent), ("bob", bob)], changes)
}

test "a later way gets back to a group whose hold a limit kept from beginning" {
  limit = each(20s, 15s)
  plan = call_by_pa(twice_by_pa(limit), :busy, [change("bob", 60s, :answers_after(2s))])
  expect offers(plan) == "cat 0s-{limit}, bob 60s-62s" and holds(plan) == "desk {limit}-62s"
  expect ending(plan) == "bob at 62s" and flags(plan) == ""
}

test "a hold that has begun is still the group's only one" {
  plan = call_by_pa(twice_by_pa(21s), :busy, [change("bob", 60s, :answers_after(2s))])
  expect offers(plan) == "cat 0s-20s" and holds(plan) == "desk 20s-21s"
  expect ending(plan) == "vm at 21s"
}

test "a way to a hold that couldn't begin stays open for someone absent, who may be back" {
  plan = call_by_pa(twice_by_pa(20s, [to("dan")]), :absent, [free("bob", 30s)])
  expect offers(plan) == "cat 0s-20s, dan 20s-40s, bob 40s-60s" and holds(plan) == "desk 40s-60s"
}

test "a way to a hold that couldn't begin isn't followed again if that was for nobody" {
  directory = Directory(
    [
      person("ann", [to("pa"), to("pa"), fallback("vm")]),
      person("pa", [to("desk")]),
      person("cat"),
    ],
    [Group { ..in_turn("desk", ["cat"], [fallback("box")]), limit: 20s, hold_time: 120s }],
  )

  expect skips(call(directory, "ann")) == "box 60s passed_over, pa 60s already_offered"
}

test "the group's own limit can keep its hold from beginning, whether or not it has rules" {
  rules: List<Rule> = if each(false, true) { [to("dan")] } else { [] }
  directory = Directory(
    [person("ann", [to("pa"), to("pa"), fallback("vm")]), person("pa", [to("desk")])]
      + people(["bob", "cat", "dan"]),
    [Group { ..in_turn("desk", ["bob", "cat"], rules), limit: 20s, hold_time: 120s }],
  )

  statuses: List<(Text, Status)> = [("ann", :absent), ("pa", :absent), ("dan", :absent)]
  plan = call(directory, "ann", statuses + busy(["bob"]), [change("bob", 30s, :answers_after(2s))])
  expect holds(plan) == "desk 20s-32s" and ending(plan) == "bob at 32s"
}

test "whoever comes after a hold that a limit cuts off is flagged, and nobody who's never free" {
  directory = staffed(Group { ..desk(["ann"]), rules: [to("bob")] })
  item = forwarding.Item { to: "desk", from: none, limit: 30s }
  plan = forwarding.plan(directory, item, Map.of_pairs(busy(["ann"])))
  expect holds(plan) == "desk 0s-30s" and ending(plan) == "out_of_time at 30s"
  expect flags(plan) == "bob: the item's limit at 30s"
}

test "a hold that lasts forever runs the item out of time" {
  plan = call(staffed(desk(["ann"], forwarding.forever)), "desk", busy(["ann"]))
  expect plan.ending == :failed(:out_of_time) and plan.holds[0].ends == forwarding.forever
}

test "a group's one hold is used up even if it has nobody to wait for" {
  directory = Directory(
    [person("ann", [on(:busy, to("desk"))]), person("bob")],
    [
      in_turn("all", ["ann", "desk"], [fallback("vm")]),
      Group { ..in_turn("desk", ["ann", "bob"]), hold_time: 120s },
    ],
  )

  plan = call(directory, "all", busy(["ann"]), [change("ann", 30s, :answers_after(2s))])
  expect offers(plan) == "bob 0s-20s" and holds(plan) == "" and flags(plan) == ""
  expect ending(plan) == "vm at 20s"
}

test "a hold waits for a busy person even if its member limit is too short to ring them" {
  directory = Directory(
    [Person { ..person("boss"), shortest_ring: 5s }],
    [Group { ..in_turn("desk", ["boss"]), member_limit: 3s, hold_time: 120s }],
  )

  plan = call(directory, "desk", busy(["boss"]))
  expect offers(plan) == "" and flags(plan) == ""
  expect holds(plan) == "desk 0s-120s" and ending(plan) == "nobody_left at 120s"
}

test "a hold's one try can go on someone whose stand-in is still ringing" {
  directory = Directory(
    [person("ann", [on(:busy, to("bob"))]), person("bob")],
    [together("all", ["ann", "desk"]), Group { ..in_turn("desk", ["ann"]), hold_time: 60s }],
  )

  plan = call(directory, "all", busy(["ann"]), [change("ann", 5s, :answers_after(1s))])
  expect offers(plan) == "bob 0s-20s" and holds(plan) == "desk 0s-5s"
  expect skips(plan).ends_with("ann 5s in_progress")
  expect ending(plan) == "nobody_left at 20s" and flags(plan) == ""
}
