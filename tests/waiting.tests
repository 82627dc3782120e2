// A way that comes to someone who's ringing.
import forwarding { Directory, Group, Person, forever }
import ./helpers {
  call, flags, in_turn, offers, people, person, skips, to, together, unanswered_to,
}

fn sales_and_support(take support: Group) -> Directory {
  Directory(people(["ann", "agency"]), [
    together("all", ["sales", "support"]),
    together("sales", ["ann"]),
    support,
  ])
}

fn overflowing_support() -> Group {
  Group {
    name: "support",
    order: each(:together, :in_turn),
    members: ["ann"],
    rules: [to("agency")],
  }
}

test "an overflow waits for a member whom another group is ringing" {
  directory = sales_and_support(overflowing_support())
  plan = call(directory, "all", [("ann", :answers_after(5s)), ("agency", :answers_after(2s))])
  expect offers(plan) == "ann 0s-5s" and skips(plan) == "ann 0s in_progress"
  expect plan.ending == :accepted("ann") and plan.ends == 5s

  later = call(directory, "all", [("agency", :answers_after(2s))])
  expect offers(later) == "ann 0s-20s, agency 20s-22s"
  expect later.ending == :accepted("agency") and later.ends == 22s
}

test "a way waits only until its own limit runs out, and the offer goes on" {
  support = overflowing_support()
  limited = each(Group { ..support, limit: 8s }, Group { ..support, member_limit: 8s })
  plan = call(sales_and_support(limited), "all")
  expect offers(plan) == "ann 0s-20s, agency 8s-28s"
  expect plan.ending == :failed(:nobody_left) and plan.ends == 28s
}

test "a way waits only until the offer is cut off" {
  directory = Directory(people(["ann", "agency"]), [
    together("all", ["sales", "support"]),
    Group { ..together("sales", ["ann"]), limit: 5s },
    overflowing_support(),
  ])

  expect offers(call(directory, "all")) == "ann 0s-5s, agency 5s-25s"
}

test "a rule waits too, and the person's own next rule is followed first" {
  directory = Directory(
    [person("ann", [to("bob"), to("cat")]), person("bob", [to("dan")])] + people(["cat", "dan"]),
    [together("desk", ["ann", "bob"])],
  )

  plan = call(directory, "desk", [
    ("ann", :busy),
    ("cat", :answers_after(1s)),
    ("dan", :answers_after(1s)),
  ])
  expect offers(plan) == "bob 0s-20s, dan 20s-21s, cat 20s-21s"
  expect plan.ending == :accepted("dan") and plan.ends == 21s
  expect plan.offers[2].outcome == :withdrawn
}

test "members together don't wait for each other, and the group's rules wait for them all" {
  directory = Directory(
    [Person { name: "bob", rings_for: 10s }, Person { name: "cat", rings_for: 5s }]
      + people(["ann", "agency"]),
    [
      together("all", ["ann", "bob", "support"]),
      together("support", each(["ann", "bob", "cat"], ["cat", "bob", "ann"]), [to("agency")]),
    ],
  )

  expect offers(call(directory, "all")) == "ann 0s-20s, bob 0s-10s, cat 0s-5s, agency 20s-40s"
}

test "members in turn wait for the one before" {
  plan = call(sales_and_support(in_turn("support", ["ann", "agency"])), "all")
  expect offers(plan) == "ann 0s-20s, agency 20s-40s"
}

test "whoever a way has no time left for after waiting is flagged" {
  support = Group { ..in_turn("support", ["ann", "agency"]), limit: each(8s, 20s) }
  plan = call(sales_and_support(support), "all")
  expect offers(plan) == "ann 0s-20s"
  expect flags(plan) == "agency: the limit of support at {support.limit}"
}

// Without its limit, the queue waits for Ann, and so Bob gets to Cat before it does.
test "someone is flagged if the only limit that runs out ends a wait" {
  for member_limit in [5s, forever] {
    directory = Directory(
      [
        Person { name: "bob", rings_for: 7s, rules: [to("cat")] },
        Person { name: "cat", rings_for: 4s, rules: [unanswered_to("dan")] },
      ] + people(["ann", "dan"]),
      [
        together("all", ["ann", "bob", "queue"]),
        Group { ..in_turn("queue", ["ann", "cat"]), member_limit },
      ],
    )

    plan = call(directory, "all")
    expect plan.offers.all(offer => offer.outcome == :unanswered)
    expect plan.offers.any(offer => offer.person == "dan") == (member_limit == forever)
    expect flags(plan)
      == if member_limit == forever { "" } else { "dan: the member limit of queue at 5s" }
  }
}

test "a way doesn't wait for a group that's in progress" {
  directory = Directory(people(["ann", "agency"]), [
    together("all", ["sales", "support"]),
    together("sales", ["ann"]),
    together("support", ["sales"], [to("agency")]),
  ])

  plan = call(directory, "all")
  expect offers(plan) == "ann 0s-20s, agency 0s-20s" and skips(plan) == "sales 0s in_progress"
}

test "a way doesn't wait for someone who's only forwarding, or waiting themselves" {
  // Ann is busy, and her rule either makes Bob's offer, or waits for it.
  members: List<Text> = each(["ann", "support"], ["ann", "support", "bob"])
  directory = Directory([person("ann", [to("bob")])] + people(["bob", "agency"]), [
    together("all", members),
    overflowing_support(),
  ])

  expect offers(call(directory, "all", [("ann", :busy)])) == "bob 0s-20s, agency 0s-20s"
}
