// Which limit a flag blames.
import forwarding { Change, Directory, Group, Item, Plan, Rule, Span, Status }
import ./helpers { call, change, ending, flags, in_turn, offers, on, outcomes, people, person, to }

fn within(limit: Span, name: Str) -> Rule { Rule { to: :party(name), limit } }

// Flags are found differently once there's any change, even one that doesn't matter.
fn call_ann(directory: Directory, limit: Span) -> Plan {
  changes: List<Change> = if each(true, false) { [] } else { [change("ann", 1h, :busy)] }
  forwarding.plan(directory, Item { to: "ann", from: none, limit }, Map(), changes)
}

test "a flag blames the limit that stopped the item where it got to by another way" {
  directory = Directory(
    [person("ann", [within(15s, "bob"), to("desk")]), person("bob", [to("desk")])]
      + people(["cat", "dan"]),
    [in_turn("desk", ["cat", "dan"])],
  )

  plan = call_ann(directory, 50s)
  expect offers(plan) == "ann 0s-20s, bob 20s-35s, cat 35s-50s"
  expect flags(plan) == "dan: the item's limit at 50s"
}

test "of two limits that stopped it there, a flag blames the later" {
  directory = Directory(
    [person("ann", [within(15s, "desk"), to("desk")])] + people(["bob", "cat", "dan"]),
    [in_turn("desk", ["bob", "cat", "dan"])],
  )

  plan = call_ann(directory, 50s)
  expect offers(plan) == "ann 0s-20s, bob 20s-35s, cat 35s-50s"
  expect flags(plan) == "dan: the item's limit at 50s"
}

test "a later limit isn't blamed if it only kept the item from going somewhere else" {
  bobs_rules = [
    Rule { arrived: [:unanswered], to: :party("dan") },
    to("cat"),
    Rule { arrived: [:member], to: :party("eve") },
  ]

  directory = Directory(
    [person("ann", [within(15s, "bob"), to("desk")]), person("bob", bobs_rules)]
      + people(["cat", "dan", "eve"]),
    [in_turn("desk", ["bob"])],
  )

  expect flags(call_ann(directory, 50s))
    == "dan: the limit of ann's rule 1 at 35s, eve: the item's limit at 50s"
}

fn past_cat_to_the_desk(bobs_rules: [Rule] = []) -> Plan {
  directory = Directory(
    [person("pa", [within(5s, "cat"), to("desk")]), person("bob", bobs_rules)]
      + people(["ann", "cat", "dan"]),
    [Group { ..in_turn("desk", ["bob", "ann"]), limit: 15s, hold_time: 120s }],
  )

  statuses: List<(Text, Status)> = [("pa", :absent), ("bob", :busy)]
  call(directory, "pa", statuses, [change("bob", 60s, :no_answer)])
}

test "a flag blames the limit that kept a hold from beginning" {
  plan = past_cat_to_the_desk()
  expect offers(plan) == "cat 0s-5s, ann 5s-20s" and ending(plan) == "nobody_left at 20s"
  expect flags(plan) == "bob: the limit of desk at 20s"
}

test "so does the flag of a stand-in whom that hold's try would have reached" {
  expect flags(past_cat_to_the_desk([on(:unanswered, to("dan"))]))
    == "bob: the limit of desk at 20s, dan: the limit of desk at 20s"
}

test "a busy member's second stand-in is flagged for the limit that cut off the first" {
  directory = Directory(
    [
      person("ann", [within(10s, "desk"), to("desk")]),
      person("bob", [on(:busy, to("cat")), on(:busy, to("dan"))]),
    ] + people(["cat", "dan"]),
    [in_turn("desk", ["bob"])],
  )

  plan = call(directory, "ann", [("ann", :absent), ("bob", :busy)], [change("bob", 5s, :no_answer)])
  expect offers(plan) == "cat 0s-10s, bob 10s-30s" and outcomes(plan) == "cut_off, unanswered"
  expect "{plan.offers[1].chain}" == "ann -absent-> desk -member-> bob"
  expect ending(plan) == "nobody_left at 30s"
  expect flags(plan) == "dan: the limit of ann's rule 1 at 10s"
}
