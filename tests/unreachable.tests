import forwarding { Cutoff, Directory, Group, Item, Plan, Rule }
import ./helpers { call, fallback, in_turn, offers, people, person, to, together }

fn flagged(plan: Plan) -> Text { plan.unreachable.map(flag => flag.person).join(", ") }

fn short_desk(rules: [Rule] = []) -> Directory {
  desk = Group { ..in_turn("desk", ["ann", "bob", "cat"], rules), limit: 30s }
  Directory([person("cat", [to("dan")])] + people(["ann", "bob", "dan"]), [desk])
}

test "members that a limit leaves no time for are flagged, with those that they forward to" {
  plan = call(short_desk([fallback("box")]), "desk")
  expect flagged(plan) == "cat, dan" and plan.skips.is_empty() and plan.ends == 30s
  expect plan.unreachable[1].cutoff == Cutoff { at: 30s, limit: :group("desk") }
  expect "{plan.unreachable[1].chain}" == "desk -member-> cat -unanswered-> dan"
  expect plan.unreachable[1].chain.hops().map(hop => hop.at) == [0s, 30s, 30s]
}

test "a stand-in is flagged if the member's time ends before their ringing does" {
  desk = Group { ..together("desk", ["ann"]), member_limit: each(10s, 20s) }
  plan = call(Directory([person("ann", [to("bob")]), person("bob")], [desk]), "desk")
  expect flagged(plan) == "bob" and plan.unreachable[0].cutoff.limit == :member("desk")
}

test "an answer neither adds a flag nor hides one" {
  plan = call(short_desk(), "desk", [("ann", :answers_after(1s))])
  expect plan.ending == :accepted("ann") and flagged(plan) == "cat, dan"
}

test "someone who's busy or absent isn't flagged, and can leave time for others" {
  expect flagged(call(short_desk(), "desk", [("cat", each(:busy, :absent))])) == "dan"
  expect flagged(call(short_desk(), "desk", [("ann", :busy)])) == "dan"
}

test "someone who's reached another way isn't flagged" {
  plan = call(short_desk([to("dan")]), "desk")
  expect offers(plan) == "ann 0s-20s, bob 20s-30s, dan 30s-50s" and flagged(plan) == "cat"
}

test "each flag names the limit that kept that person out" {
  inner = Group { ..in_turn("inner", ["ann", "bob"], [to("cat"), to("dan")]), limit: 5s }
  directory = Directory(people(["ann", "bob", "cat", "dan"]), [inner])
  plan = forwarding.plan(directory, Item { to: "inner", from: none, limit: 15s })
  expect plan.unreachable.map(flag => (flag.person, flag.cutoff.limit))
    == [("bob", :group("inner")), ("dan", :item)]
}

test "someone who's out of reach for another reason isn't flagged" {
  directory = Directory([
    person("ann", [
      Rule { arrived: [:direct], to: :party("bob"), limit: 5s },
      Rule { when: [:busy], to: :party("cat") },
      Rule { arrived: [:unanswered], to: :party("cat") },  // Only a loop arrives like this.
    ]),
    person("bob", [to("ann"), fallback("box"), to("cat")]),
    person("cat"),
  ])

  plan = call(directory, "ann")
  expect flagged(plan) == "" and plan.ending == :failed(:nobody_left)
}
