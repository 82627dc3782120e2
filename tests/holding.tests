// A group that holds the item for its own people.
import forwarding { Change, Delay, Directory, Group, Rule, Span, Status }
import ./helpers {
  call, change, ending, flags, holds, in_turn, offers, outcomes, people, person, skips, to,
  together, voicemails,
}

fn desk(members: [Text], hold_time: Span = 60s) -> Group {
  Group { ..in_turn("desk", members, voicemails()), hold_time }
}

fn staffed(take group: Group) -> Directory { Directory(people(["ann", "bob", "cat"]), [group]) }

fn busy(names: [Text]) -> List<(Text, Status)> { names.map(name => (name, Status.busy)) }

fn free(name: Str, at: Delay) -> Change { change(name, at, :no_answer) }

test "a hold waits for people who are busy, though nobody is known to come free" {
  plan = call(staffed(desk(["ann", "bob"])), "desk", busy(["ann", "bob"]))
  expect offers(plan) == "" and holds(plan) == "desk 0s-60s" and ending(plan) == "busy_vm at 60s"
}

test "someone who comes free during a hold is tried as a member" {
  plan = call(staffed(desk(["ann", "bob"])), "desk", busy(["ann", "bob"]), [
    change("bob", 10s, :answers_after(2s)),
  ])
  expect "{plan}".lines() == [
    "   0s  skip ann: busy [desk -member-> ann]",
    "   0s  skip bob: busy [desk -member-> bob]",
    "   0s  hold by desk: until 12s [desk]",
    "  10s  offer to bob: accepted at 12s [desk -member-> bob]",
    "  12s  accepted by bob",
  ]
}

test "a hold stops when all who are left are absent" {
  changes = [change("ann", 5s, :absent), change("bob", 15s, :absent)]
  plan = call(staffed(desk(["ann", "bob"])), "desk", busy(["ann", "bob"]), changes)
  expect holds(plan) == "desk 0s-15s" and ending(plan) == "closed_vm at 15s"
}

test "a hold looks again only when a try is over, and lets one run past the hold time" {
  order: forwarding.Order = each(:in_turn, :together)
  directory = staffed(Group { ..desk(["ann", "bob", "cat"], 45s), order })
  changes = [free("cat", 10s), free("bob", 12s), free("ann", 15s)]
  plan = call(directory, "desk", busy(["ann", "bob", "cat"]), changes)
  expect offers(plan)
    == "cat 10s-30s, ann 30s-50s" + if order == :together { ", bob 30s-50s" } else { "" }
  expect holds(plan) == "desk 0s-50s" and ending(plan) == "vm at 50s" and flags(plan) == ""
}

test "a group's limit cuts off its hold" {
  directory = staffed(Group { ..desk(["ann", "bob"]), limit: 30s })
  plan = call(directory, "desk", busy(["ann", "bob"]), [free("ann", 25s), free("bob", 40s)])
  expect offers(plan) == "ann 25s-30s" and outcomes(plan) == "cut_off"
  expect holds(plan) == "desk 0s-30s" and ending(plan) == "vm at 30s"
  expect flags(plan) == "bob: the limit of desk at 30s"
}

test "a group doesn't hold for someone on its chain" {
  directory = Directory([person("ann", [to("desk")]), person("bob")], [desk(["ann", "bob"])])
  plan = call(directory, "ann", busy(["ann"]), [free("ann", 10s)])
  expect offers(plan) == "bob 0s-20s" and holds(plan) == "" and ending(plan) == "vm at 20s"
}

test "a hold waits for someone whom another hold is ringing" {
  directory = Directory(people(["ann", "agency"]), [
    together("all", ["sales", "support"]),
    Group { ..desk(["ann"]), name: "sales" },
    Group { ..desk(["ann"]), name: "support", rules: [to("agency")] },
  ])

  plan = call(directory, "all", busy(["ann"]), [free("ann", 10s)])
  expect offers(plan) == "ann 10s-30s, agency 30s-50s" and ending(plan) == "nobody_left at 50s"
  expect holds(plan) == "sales 0s-30s, support 0s-30s"
  expect "{plan.offers[0].chain}" == "all -member-> sales -member-> ann"
}

test "a hold's time runs from when the members are done, and no try starts at its end" {
  directory = staffed(desk(["ann", "bob"], 10s))
  expect offers(call(directory, "desk", busy(["ann"]), [free("ann", 29s)]))
    == "bob 0s-20s, ann 29s-49s"

  late = call(directory, "desk", busy(["ann"]), [free("ann", 30s)])
  expect offers(late) == "bob 0s-20s" and holds(late) == "desk 20s-30s" and flags(late) == ""
}

test "a try has a fresh member limit, and the hold waits for its forwarding" {
  directory = Directory(
    [person("ann", [Rule { when: [:unanswered], to: :party("cat") }])] + people(["bob", "cat"]),
    [Group { ..desk(["ann", "bob", "ann"]), member_limit: 25s }],
  )

  plan = call(directory, "desk", busy(["ann", "bob"]), [free("ann", 10s), free("bob", 11s)])
  expect offers(plan) == "ann 10s-30s, cat 30s-35s, bob 35s-55s" and holds(plan) == "desk 0s-55s"
  expect skips(plan) == "ann 0s busy, bob 0s busy, ann 0s busy"
}

test "a group doesn't hold for people in a nested group, or for someone who was interrupted" {
  directory = Directory(people(["ann", "bob"]), [desk(["ann", "inner"]), in_turn("inner", ["bob"])])
  plan = call(directory, "desk", busy(["bob"]), [change("ann", 5s, :busy), free("bob", 10s)])
  expect holds(plan) == "" and ending(plan) == "busy_vm at 5s"
}

test "a hold's people are fixed as it begins" {
  directory = Directory(people(["ann", "bob", "cat"]), [
    together("all", ["desk", "late"]),
    desk(["ann", "bob"]),
    in_turn("late", ["cat", "ann"]),
  ])

  changes = [free("bob", 5s), free("ann", 10s), change("ann", 22s, :busy), free("ann", 40s)]
  plan = call(directory, "all", busy(["ann", "bob"]), changes)
  expect offers(plan) == "cat 0s-20s, bob 5s-25s, ann 20s-22s" and holds(plan) == "desk 0s-40s"
  expect skips(plan).ends_with("ann 40s already_offered, vm 40s passed_over")
}

test "a limit above a group cuts off its hold, and the group doesn't hold again" {
  directory = Directory(
    [person("cat", [Rule { to: :party("desk"), limit: 15s }, to("desk")]), person("ann")],
    [desk(["ann"])],
  )

  plan = call(directory, "cat", busy(["ann", "cat"]), [free("ann", 16s)])
  expect offers(plan) == "" and holds(plan) == "desk 0s-15s" and ending(plan) == "busy_vm at 15s"
  expect flags(plan) == "ann: the limit of cat's rule 1 at 15s"
}

test "whoever comes after a hold that a limit cuts off is flagged, and nobody who's never free" {
  directory = staffed(Group { ..desk(["ann"]), rules: [to("bob")] })
  item = forwarding.Item { to: "desk", from: none, limit: 30s }
  plan = forwarding.plan(directory, item, Map.of_pairs(busy(["ann"])))
  expect holds(plan) == "desk 0s-30s" and ending(plan) == "out_of_time at 30s"
  expect flags(plan) == "bob: the item's limit at 30s"
}

test "a hold that lasts forever runs the item out of time" {
  plan = call(staffed(desk(["ann"], forwarding.forever)), "desk", busy(["ann"]))
  expect plan.ending == :failed(:out_of_time) and plan.holds[0].ends == forwarding.forever
}
