// Which limit a flag blames.
import forwarding { Directory, Group, Item, Person, Plan, Rule, Span, Status }
import ./helpers {
  call, change, ending, flags, in_turn, no_real_change, offers, on, outcomes, people, person, to,
  together, unanswered_to,
}

fn within(limit: Span, name: Str) -> Rule { Rule { to: :party(name), limit } }

const for_ann = Item { to: "ann", from: none, limit: 50s }

test "a flag blames the limit that stopped the item where it got to by another way" {
  directory = Directory(
    [person("ann", [within(15s, "bob"), to("desk")]), person("bob", [to("desk")])]
      + people(["cat", "dan"]),
    [in_turn("desk", ["cat", "dan"])],
  )

  plan = forwarding.plan(directory, for_ann, Map(), no_real_change("ann"))
  expect offers(plan) == "ann 0s-20s, bob 20s-35s, cat 35s-50s"
  expect flags(plan) == "dan: the item's limit at 50s"
}

test "of two limits that stopped the item at one party, a flag blames the later" {
  directory = Directory(
    [person("ann", [within(15s, "desk"), to("desk")])] + people(["bob", "cat", "dan"]),
    [in_turn("desk", ["bob", "cat", "dan"])],
  )

  plan = forwarding.plan(directory, for_ann, Map(), no_real_change("ann"))
  expect offers(plan) == "ann 0s-20s, bob 20s-35s, cat 35s-50s"
  expect flags(plan) == "dan: the item's limit at 50s"
}

test "a later limit isn't blamed if it only kept the item from going somewhere else" {
  bobs_rules = [
    Rule { arrived: [:unanswered], to: :party("dan") },
    to("cat"),
    Rule { arrived: [:member], to: :party("eve") },
  ]

  directory = Directory(
    [person("ann", [within(15s, "bob"), to("desk")]), person("bob", bobs_rules)]
      + people(["cat", "dan", "eve"]),
    [in_turn("desk", ["bob"])],
  )

  expect flags(forwarding.plan(directory, for_ann, Map(), no_real_change("ann")))
    == "dan: the limit of ann's rule 1 at 35s, eve: the item's limit at 50s"
}

fn past_cat_to_the_desk(bobs_rules: [Rule] = []) -> Plan {
  directory = Directory(
    [person("pa", [within(5s, "cat"), to("desk")]), person("bob", bobs_rules)]
      + people(["ann", "cat", "dan"]),
    [Group { ..in_turn("desk", ["bob", "ann"]), limit: 15s, hold_time: 120s }],
  )

  statuses: List<(Text, Status)> = [("pa", :absent), ("bob", :busy)]
  call(directory, "pa", statuses, [change("bob", 60s, :no_answer)])
}

test "a flag blames the limit that kept a hold from beginning" {
  plan = past_cat_to_the_desk()
  expect offers(plan) == "cat 0s-5s, ann 5s-20s" and ending(plan) == "nobody_left at 20s"
  expect flags(plan) == "bob: the limit of desk at 20s"
}

test "a stand-in's flag blames the limit that kept a hold from beginning, and so from reaching them" {
  expect flags(past_cat_to_the_desk([on(:unanswered, to("dan"))]))
    == "bob: the limit of desk at 20s, dan: the limit of desk at 20s"
}

test "a busy member's second stand-in is flagged for the limit that cut off the first" {
  directory = Directory(
    [
      person("ann", [within(10s, "desk"), to("desk")]),
      person("bob", [on(:busy, to("cat")), on(:busy, to("dan"))]),
    ] + people(["cat", "dan"]),
    [in_turn("desk", ["bob"])],
  )

  plan = call(directory, "ann", [("ann", :absent), ("bob", :busy)], [change("bob", 5s, :no_answer)])
  expect offers(plan) == "cat 0s-10s, bob 10s-30s" and outcomes(plan) == "cut_off, unanswered"
  expect "{plan.offers[1].chain}" == "ann -absent-> desk -member-> bob"
  expect ending(plan) == "nobody_left at 30s"
  expect flags(plan) == "dan: the limit of ann's rule 1 at 10s"
}

test "each flag names the limit that kept that person out" {
  inner = Group { ..in_turn("inner", ["ann", "bob"], [to("cat"), to("dan")]), limit: 5s }
  directory = Directory(people(["ann", "bob", "cat", "dan"]), [inner])
  plan = forwarding.plan(directory, Item { to: "inner", from: none, limit: 15s })
  expect plan.unreachable.map(flag => (flag.person, flag.cutoff.limit))
    == [("bob", :group("inner")), ("dan", :item)]
}

test "a flag blames the limit on its own way, and not one that ran out before that" {
  directory = Directory(
    [
      person("ann", [
        Rule { to: :party("eve"), limit: 1s },
        Rule { to: :party("bob"), limit: 10s },
        to("desk"),
      ]),
      person("bob", [to("cat")]),
      person("cat", [unanswered_to("dan")]),
    ] + people(["dan", "eve"]),
    [together("desk", ["bob", "cat"])],
  )

  expect flags(call(directory, "ann")) == "dan: the limit of ann's rule 2 at 31s"
}

test "a limit above a flag isn't blamed if it left time for the offer" {
  directory = Directory(
    [
      Person { name: "bob", rings_for: 9s, rules: [to("cat")] },
      Person { name: "cat", rings_for: 5s, rules: [unanswered_to("dan")] },
    ] + people(["ann", "dan", "eve"]),
    [
      together("all", ["bob", "queue", "eve"]),
      Group { ..in_turn("queue", ["ann", "cat"]), member_limit: 5s },
    ],
  )

  plan = forwarding.plan(directory, Item { to: "all", from: none, limit: 16s })
  expect plan.ending == :failed(:out_of_time) and plan.unreachable[0].chain.last.at == 14s
  expect flags(plan) == "dan: the member limit of queue at 5s"
}

test "a flag from the plan without limits gives the first time that its limit ran out" {
  directory = Directory(
    [
      person("ann", [to("queue"), to("desk")]),
      person("bob", [to("cat")]),
      person("cat", [unanswered_to("dan")]),
    ] + people(["dan", "eve"]),
    [
      Group { ..in_turn("queue", ["bob", "eve"]), member_limit: 5s },
      together("desk", ["bob", "cat"]),
    ],
  )

  expect flags(call(directory, "ann")) == "dan: the member limit of queue at 25s"
}

test "a flag gives the first time that its limit ran out, even if that was during a wait" {
  directory = Directory(
    [
      person("ann", [to("queue"), to("desk")]),
      person("bob", [to("cat")]),
      person("cat", [unanswered_to("dan")]),
      person("dan"),
      Person { name: "eve", rings_for: 30s },
    ],
    [
      together("all", ["ann", "eve"]),
      Group { ..in_turn("queue", ["eve", "bob"]), member_limit: 5s },
      together("desk", ["bob", "cat"]),
    ],
  )

  plan = call(directory, "all")
  expect offers(plan) == "ann 0s-20s, eve 0s-30s, bob 25s-30s, cat 30s-50s"
  expect flags(plan) == "dan: the member limit of queue at 25s"
}

test "a flag blames the limit on its own way, though another would run out first without limits" {
  directory = Directory([person("dan", [to("eve")])] + people(["ann", "bob", "cat", "eve"]), [
    Group { ..in_turn("all", ["east", "west"]), limit: 30s },
    Group { ..in_turn("east", ["ann", "bob"]), limit: 5s },
    Group { ..in_turn("west", ["cat", "dan"]), limit: 5s },
  ])

  expect flags(call(directory, "all", [], [change("ann", 15s, :busy)]))
    == "bob: the limit of east at 5s, dan: the limit of west at 10s, eve: the limit of west at 10s"
}
