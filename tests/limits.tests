import forwarding { Directory, Group, Item, Person, Rule, RuleId, forever }
import ./helpers { call, in_turn, offers, people, person, skips, to, together }

test "a rule's limit cuts off all that's beneath it, and the next rule goes on" {
  directory = Directory(
    [
      person("ann", [Rule { to: :party("bob"), limit: 30s }, to("eve")]),
      person("bob", [Rule { to: :party("cat"), limit: 1h }, to("dan")]),
    ] + people(["cat", "dan", "eve"])
  )

  plan = call(directory, "ann")
  expect offers(plan) == "ann 0s-20s, bob 20s-40s, cat 40s-50s, eve 50s-70s"
  expect plan.offers[1].outcome == :unanswered and plan.offers[2].outcome == :cut_off
  expect plan.offers[2].chain.last.cutoff.limit == :rule(RuleId { owner: "ann", index: 0 })
}

test "a group's limit covers its members, and not its own rules" {
  desk = Group { ..in_turn("desk", ["ann", "bob", "cat"], [to("dan")]), limit: 30s }
  plan = call(Directory(people(["ann", "bob", "cat", "dan"]), [desk]), "desk")
  expect offers(plan) == "ann 0s-20s, bob 20s-30s, dan 30s-50s"
  expect plan.offers[1].chain.last.cutoff.limit == :group("desk")
}

test "a limit stops every branch beneath it at once" {
  desk = Group { ..together("desk", ["ann", "inner"]), limit: 25s }
  directory = Directory([person("ann", [to("dan")])] + people(["bob", "cat", "dan"]), [
    desk,
    in_turn("inner", ["bob", "cat"]),
  ])

  expect offers(call(directory, "desk")) == "ann 0s-20s, bob 0s-20s, dan 20s-25s, cat 20s-25s"
}

test "a member limit starts again for each member" {
  desk = Group { ..in_turn("desk", ["ann", "bob", "cat"]), member_limit: 10s, limit: 25s }
  plan = call(Directory(people(["ann", "bob", "cat"]), [desk]), "desk")
  expect offers(plan) == "ann 0s-10s, bob 10s-20s, cat 20s-25s"
  expect plan.offers.map(offer => offer.chain.last.cutoff.limit)
    == [:member("desk"), :member("desk"), :group("desk")]
}

test "nothing starts at the instant that its limit runs out" {
  directory = Directory([person("ann", [to("bob")]), person("bob")])
  plan = forwarding.plan(directory, Item { to: "ann", from: none, limit: 20s })
  expect offers(plan) == "ann 0s-20s" and plan.offers[0].outcome == :unanswered
  expect plan.ending == :failed(:out_of_time) and plan.ends == 20s
}

test "a group that's reached again goes on with the members that it hadn't got to" {
  directory = Directory(
    [person("ann", [Rule { to: :party("desk"), limit: 5s }, to("desk")])] + people(["bob", "cat"]),
    [in_turn("desk", ["bob", "cat"])],
  )

  plan = call(directory, "ann")
  expect offers(plan) == "ann 0s-20s, bob 20s-25s, cat 25s-45s" and skips(plan) == ""
}

test "what a limit cut off can be reached again from further up" {
  directory = Directory(
    [person("ann", [Rule { to: :party("all"), limit: 25s }, to("all")])]
      + people(["bob", "cat", "dan", "eve"]),
    [in_turn("all", ["east", "eve"]), in_turn("east", ["bob", "cat", "dan"])],
  )

  plan = call(directory, "ann")
  expect offers(plan) == "ann 0s-20s, bob 20s-40s, cat 40s-45s, dan 45s-65s, eve 65s-85s"
  expect plan.unreachable.is_empty()
}

test "a group can be reached again at the instant that a limit cuts it off" {
  directory = Directory(
    [person("ann", [Rule { to: :party("support"), limit: 20s }]), person("bob", [to("support")])]
      + people(["cat", "dan"]),
    [together("desk", ["ann", "bob"]), in_turn("support", ["cat", "dan"])],
  )

  plan = call(directory, "desk", [("ann", :busy)])
  expect offers(plan) == "bob 0s-20s, cat 0s-20s, dan 20s-40s" and plan.unreachable.is_empty()
}

test "someone who rings forever runs the item out of time" {
  directory = Directory([
    person("ann", [to("bob")]),
    Person { name: "bob", rings_for: forever, rules: [to("cat")] },
    person("cat"),
  ])

  plan = call(directory, "ann")
  expect plan.offers.map(offer => offer.ends) == [20s, forever]
  expect plan.ending == :failed(:out_of_time)
}
