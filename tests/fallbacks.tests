import forwarding { Directory, Group, Hop, Item, Plan, Rule, Span, Status, forever }
import ./helpers { call, ending, fallback, in_turn, offers, people, person, skips, to, together }

fn taken_by(plan: Plan) -> Text {
  :fallback(found) = plan.ending else return "no fallback"
  chain = found.chain else return "the item's {found.name} at {plan.ends}"
  "{chain} at {plan.ends}"
}

test "a fallback ends the plan, and no rule after it is tried" {
  directory = Directory([person("ann", [fallback("box"), to("bob")]), person("bob")])
  plan = call(directory, "ann")
  expect offers(plan) == "ann 0s-20s" and taken_by(plan) == "ann -unanswered-> box at 20s"
  expect taken_by(call(directory, "ann", [("ann", :busy)])) == "ann -busy-> box at 0s"
}

test "a stand-in's fallback is used if there's nothing else to try" {
  directory = Directory([
    person("ann", [to("bob"), Rule { when: [:busy], to: :fallback("ann's box") }]),
    person("bob", [fallback("bob's box")]),
  ])

  expect taken_by(call(directory, "ann")) == "ann -unanswered-> bob -unanswered-> bob's box at 40s"

  plan = call(directory, "ann", [("ann", :busy)])
  expect taken_by(plan) == "ann -busy-> ann's box at 20s"
  expect skips(plan) == "ann 0s busy, bob's box 20s passed_over"
}

test "no fallback beneath a member takes the group's item" {
  people = [person("ann", [to("cat")]), person("bob"), person("cat", [fallback("cat's box")])]
  desk = Group { name: "desk", order: each(:together, :in_turn), members: ["bob", "ann"] }
  plan = call(Directory(people, [desk]), "desk", [("ann", :busy), ("cat", :busy)])
  expect offers(plan) == "bob 0s-20s" and plan.ending == :failed(:nobody_left)
}

test "a member's fallback is used when the group overflows to that member" {
  directory =
    Directory([person("ann", [fallback("box")])], [together("desk", ["ann"], [to("ann")])])
  plan = call(directory, "desk")
  expect skips(plan) == "box 20s passed_over, ann 20s already_offered"
  expect taken_by(plan) == "desk -unanswered-> ann -unanswered-> box at 20s"
}

test "an overflow gets to the fallback of a member's stand-in" {
  directory = Directory(
    [person("ann", [to("mobile")]), person("mobile", [fallback("box")])],
    [together("desk", ["ann"], [to("ann")])],
  )

  plan = call(directory, "desk")
  expect offers(plan) == "ann 0s-20s, mobile 20s-40s"
  expect taken_by(plan) == "desk -unanswered-> ann -unanswered-> mobile -unanswered-> box at 40s"
}

test "a group's own fallback follows its limit" {
  desk = Group { ..in_turn("desk", ["ann"], [fallback("queue")]), limit: 5s }
  plan = call(Directory([person("ann")], [desk]), "desk")
  expect taken_by(plan) == "desk -unanswered-> queue at 5s"
}

test "an outer limit cuts off a fallback too" {
  directory = Directory([
    person("ann", [Rule { to: :party("bob"), limit: each(19s, 20s) }]),
    person("bob", [fallback("box")]),
  ])

  expect call(directory, "ann").ending == :failed(:nobody_left)
}

test "the item's fallback takes it when nothing else does" {
  directory = Directory([person("ann", [fallback("box")]), person("bob")])
  item = Item { to: "ann", from: none, fallback: "desk" }
  expect taken_by(forwarding.plan(directory, item)) == "ann -unanswered-> box at 20s"
  expect taken_by(forwarding.plan(directory, Item { ..item, limit: 5s })) == "the item's desk at 5s"
  expect taken_by(forwarding.plan(directory, Item { ..item, to: "bob" }))
    == "the item's desk at 20s"
}

fn past_bob_to_cat() -> Directory {
  Directory([
    person("ann", [to("bob"), to("cat")]),
    person("bob", [fallback("bob_vm")]),
    person("cat"),
  ])
}

test "a plan goes back to a fallback that it passed over, before the item's own" {
  item = Item {
    to: "ann",
    from: none,
    reason: each(:direct, :member),  // A group in another system doesn't count.
    fallback: each(none, some("desk")),
  }

  plan = forwarding.plan(past_bob_to_cat(), item, Map.of_pairs([("cat", :absent)]))
  expect offers(plan) == "ann 0s-20s, bob 20s-40s"
  expect skips(plan) == "bob_vm 40s passed_over, cat 40s absent"
  expect taken_by(plan) == "ann -unanswered-> bob -unanswered-> bob_vm at 40s"
}

fn past_two_voicemails(limit_for_cat: Span) -> Plan {
  directory = Directory([
    person("ann", [to("bob"), Rule { to: :party("cat"), limit: limit_for_cat }, to("dan")]),
    person("bob", [fallback("bob_vm")]),
    person("cat", [fallback("cat_vm")]),
    person("dan"),
  ])

  call(directory, "ann")
}

test "a plan goes back to the last fallback whose limits haven't run out" {
  limit = each(forever, 41s, 40s)
  plan = past_two_voicemails(limit)
  expect offers(plan) == "ann 0s-20s, bob 20s-40s, cat 40s-60s, dan 60s-80s"
  expect skips(plan) == "bob_vm 40s passed_over, cat_vm 60s passed_over"

  owner = if limit == 40s { "bob" } else { "cat" }
  expect taken_by(plan) == "ann -unanswered-> {owner} -unanswered-> {owner}_vm at 80s"
}

test "a fallback that's gone back to keeps its chain, but its own step is at the plan's end" {
  plan = past_two_voicemails(41s)
  passed = plan.skips[1].chain.hops()
  expect passed.map(hop => hop.at) == [0s, 40s, 60s]
  expect plan.ending is :fallback(found)
    and found.name == "cat_vm"
    and found.chain?.hops() == some([passed[0], passed[1], Hop { ..passed[2], at: 80s }])
}

test "a plan doesn't go back once the item's limit has run out" {
  item = Item { to: "ann", from: none, limit: 50s }
  plan = forwarding.plan(past_bob_to_cat(), item)
  expect offers(plan) == "ann 0s-20s, bob 20s-40s, cat 40s-50s"
  expect plan.offers[2].outcome == :cut_off and plan.ending == :failed(:out_of_time)
  expect taken_by(forwarding.plan(past_bob_to_cat(), Item { ..item, fallback: "desk" }))
    == "the item's desk at 50s"
}

fn desk_of_bob(desk_rules: [Rule], dan: Status) -> Plan {
  directory = Directory(
    [person("bob", [to("cat")]), person("cat", [fallback("vm")]), person("dan")],
    [in_turn("desk", ["bob"], desk_rules)],
  )

  call(directory, "desk", [("dan", dan)])
}

test "a rule that was followed only beneath a member is tried again, for the fallback beyond it" {
  plan = desk_of_bob([to("bob"), to("dan")], :absent)
  expect offers(plan) == "bob 0s-20s, cat 20s-40s"
  expect skips(plan)
    == "vm 40s passed_over, bob 40s already_offered, cat 40s already_offered, "
      + "vm 40s passed_over, dan 40s absent"
  expect taken_by(plan) == "desk -unanswered-> bob -unanswered-> cat -unanswered-> vm at 40s"

  later = desk_of_bob([to("bob"), to("dan")], :no_answer)
  expect offers(later) == "bob 0s-20s, cat 20s-40s, dan 40s-60s" and ending(later) == "vm at 60s"
}

test "a stand-in's fallback isn't used once its limit has run out, or if it's only beneath a member" {
  briefly = Rule { to: :party("bob"), limit: 10s }
  expect ending(desk_of_bob([briefly, to("dan")], :no_answer)) == "nobody_left at 60s"
  expect ending(desk_of_bob([to("dan")], :absent)) == "nobody_left at 40s"
}

test "a rule that was skipped only beneath a member is tried again too" {
  directory = Directory(
    [person("ann", [to("desk"), to("bob"), fallback("vm")]), person("bob", [to("desk")])]
      + people(["cat", "dan"]),
    [Group { ..in_turn("desk", ["bob", "cat", "dan"]), limit: 30s }],
  )

  plan = call(directory, "ann")
  expect skips(plan) == "desk 40s circular, bob 50s already_offered"
  expect offers(plan) == "ann 0s-20s, bob 20s-40s, cat 40s-50s, dan 50s-70s"
}

// Ann's first way to the voicemail has a limit, which runs out while Dan rings.
fn twice_to_bob(second: Span, bobs_limit: Span = forever) -> Plan {
  ways = [Rule { to: :party("bob"), limit: 50s }, Rule { to: :party("bob"), limit: second }]
  directory = Directory([
    person("ann", ways + [to("dan")]),
    person("bob", [Rule { to: :party("cat"), limit: bobs_limit }]),
    person("cat", [fallback("vm")]),
    person("dan"),
  ])

  call(directory, "ann", [("ann", :absent)])
}

test "a way with no limits gets to a fallback that was passed over only under one" {
  plan = twice_to_bob(forever)
  expect offers(plan) == "bob 0s-20s, cat 20s-40s, dan 40s-60s"
  expect taken_by(plan) == "ann -absent-> bob -unanswered-> cat -unanswered-> vm at 60s"
  expect skips(plan) == "ann 0s absent, vm 40s passed_over, bob 40s already_offered"
  expect plan.ending is :fallback(found)
    and found.chain is some(chain)
    and chain.hops().map(hop => hop.at) == [0s, 60s, 60s, 60s]
    and chain.last.cutoff.at == forever
}

test "a way with no limits gets to a fallback, though one with a limit took its rule in between" {
  directory = Directory([
    person("ann", [
      Rule { to: :party("bob"), limit: 50s },
      Rule { to: :party("pa"), limit: 5s },
      to("pa"),
      to("dan"),
    ]),
    person("pa", [to("bob")]),
    person("bob", [to("cat")]),
    person("cat", [fallback("vm")]),
    person("dan"),
  ])

  expect ending(call(directory, "ann", [("ann", :absent), ("pa", :absent)])) == "vm at 60s"
}

test "the last look can come to someone twice, for a rule that asks why, and its way has no loop" {
  directory = Directory([
    person("ann", [to("bob"), Rule { to: :party("pa"), limit: 30s }, to("pa"), to("dan")]),
    person("pa", [to("bob")]),
    person("bob", [to("ann"), Rule { arrived: [:busy], to: :party("cat") }]),
    person("cat", [fallback("vm")]),
    person("dan"),
  ])

  plan = call(directory, "ann", [("ann", :absent), ("pa", :busy)])
  expect taken_by(plan) == "ann -absent-> pa -busy-> bob -unanswered-> cat -unanswered-> vm at 60s"
}

test "a plan fails if a fallback's first way has run out, and each other way has a limit" {
  for plan in [twice_to_bob(1h), twice_to_bob(forever, 1h)] {
    expect skips(plan) == "ann 0s absent, vm 40s passed_over, bob 40s already_offered"
    expect ending(plan) == "nobody_left at 60s"
  }
}

fn past_a_desk(desk_rules: [Rule]) -> Plan {
  directory = Directory(
    [person("ann", [to("desk"), to("cat")]), person("bob", [fallback("bob_vm")]), person("cat")],
    [together("desk", ["bob"], desk_rules)],
  )

  call(directory, "ann", [("cat", :busy)])
}

test "a plan goes back to a group's fallback, and never to a member's" {
  expect taken_by(past_a_desk([fallback("desk_vm")]))
    == "ann -unanswered-> desk -unanswered-> desk_vm at 40s"

  plan = past_a_desk([])
  expect plan.ending == :failed(:nobody_left) and plan.ends == 40s
}

test "a fallback rule's own limit does nothing" {
  directory = Directory([
    person("ann", [to("bob"), to("cat")]),
    person("bob", [Rule { ..fallback("vm"), limit: 5s }]),
    person("cat"),
  ])

  plan = call(directory, "ann")
  expect offers(plan) == "ann 0s-20s, bob 20s-40s, cat 40s-60s"
  expect skips(plan) == "vm 40s passed_over" and ending(plan) == "vm at 60s"
}

test "an item's reason doesn't make its recipient a member, so their voicemail takes it" {
  item = Item { to: "ann", from: none, reason: :member, fallback: "desk" }
  plan = forwarding.plan(Directory([person("ann", [fallback("vm")])]), item)
  expect skips(plan) == "" and ending(plan) == "vm at 20s"
}

test "the last look takes the shortest way, and only for an item with no fallback and no limit" {
  directory = Directory([
    person("ann", [Rule { to: :party("bob"), limit: 50s }, to("pa"), to("bob"), to("dan")]),
    person("pa", [to("bob")]),
    person("bob", [to("cat")]),
    person("cat", [fallback("vm")]),
    person("dan"),
  ])

  item = Item { to: "ann", from: none }
  statuses = Map<Text, Status>.of_pairs([("ann", :absent), ("pa", :absent)])
  plan = forwarding.plan(directory, item, statuses)
  expect offers(plan) == "bob 0s-20s, cat 20s-40s, dan 40s-60s"
  expect taken_by(plan) == "ann -absent-> bob -unanswered-> cat -unanswered-> vm at 60s"
  expect taken_by(forwarding.plan(directory, Item { ..item, fallback: "desk" }, statuses))
    == "the item's desk at 60s"
  expect ending(forwarding.plan(directory, Item { ..item, limit: 1h }, statuses))
    == "nobody_left at 60s"
}
