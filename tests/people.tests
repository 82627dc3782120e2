import forwarding { Directory, Item, Rule, Status }
import ./helpers { call, ending, fallback, offers, person, skips, to }

fn by_cause() -> Directory {
  Directory([
    person("ann", [
      Rule { when: [:busy], to: :party("bob") },
      Rule { when: [:absent], to: :party("cat") },
      Rule { when: [:unanswered], to: :party("dan") },
    ]),
    person("bob"),
    person("cat"),
    person("dan"),
  ])
}

test "an unanswered item is forwarded when the ringing ends" {
  plan = call(by_cause(), "ann")
  expect offers(plan) == "ann 0s-20s, dan 20s-40s"
  expect "{plan.offers[1].chain}" == "ann -unanswered-> dan"
  expect plan.ending == :failed(:nobody_left) and plan.ends == 40s
}

test "someone who's busy or absent gets no offer, and forwards at once" {
  busy = call(by_cause(), "ann", [("ann", :busy)])
  expect offers(busy) == "bob 0s-20s" and skips(busy) == "ann 0s busy"
  absent = call(by_cause(), "ann", [("ann", :absent)])
  expect offers(absent) == "cat 0s-20s" and skips(absent) == "ann 0s absent"
}

test "each rule that applies is followed to its end before the next" {
  directory = Directory([
    person("ann", [to("bob"), to("dan")]),
    person("bob", [to("cat")]),
    person("cat"),
    person("dan"),
  ])

  expect offers(call(directory, "ann")) == "ann 0s-20s, bob 20s-40s, cat 40s-60s, dan 60s-80s"
}

test "a rule can depend on the sender, however far the item has come" {
  directory = Directory([
    person("ann", [to("bob")]),
    person("bob", [Rule { from: :only(["boss"]), to: :party("cat") }]),
    person("cat"),
  ])

  expect forwarding.plan(directory, Item { to: "ann", from: "boss" }).offers.size == 3
  expect forwarding.plan(directory, Item { to: "ann", from: "caller" }).offers.size == 2
}

test "a rule can depend on why the item arrived" {
  directory = Directory([
    person("ann", [to("bob")]),
    person("bob", [Rule { arrived: [:absent], to: :party("cat") }]),
    person("cat"),
  ])

  expect offers(call(directory, "ann", [("ann", :absent)])) == "bob 0s-20s, cat 20s-40s"
  expect offers(call(directory, "ann", [("ann", :busy)])) == "bob 0s-20s"
  expect offers(call(directory, "bob")) == "bob 0s-20s"
  expect offers(forwarding.plan(directory, Item { to: "bob", from: none, reason: :absent }))
    == "bob 0s-20s, cat 20s-40s"
}

test "a loop is skipped, and the next rule is tried" {
  directory = Directory([
    person("ann", [to("ann"), to("bob")]),
    person("bob", [to("ann"), to("cat")]),
    person("cat"),
  ])

  plan = call(directory, "ann")
  expect offers(plan) == "ann 0s-20s, bob 20s-40s, cat 40s-60s"
  expect skips(plan) == "ann 20s circular, ann 40s circular"
}

test "a loop in which no time passes ends too" {
  directory = Directory([person("ann", [to("bob")]), person("bob", [to("ann")])])
  plan = call(directory, "ann", [("ann", :busy), ("bob", :absent)])
  expect skips(plan) == "ann 0s busy, bob 0s absent, ann 0s circular"
  expect plan.ending == :failed(:nobody_left) and plan.ends == 0s
}

test "someone who's reached again gets no second offer, but rules for the new reason apply" {
  others = [
    person("bob", [to("dan"), Rule { arrived: [:busy], to: :party("eve") }]),
    person("cat", [to("bob")]),
    person("dan"),
    person("eve"),
  ]

  ann = person("ann", [to("bob"), to("cat"), fallback("box")])
  plan = call(Directory([ann] + others), "ann", [("cat", :busy)])
  expect offers(plan) == "ann 0s-20s, bob 20s-40s, dan 40s-60s, eve 60s-80s"
  expect skips(plan) == "cat 60s busy, bob 60s already_offered"

  // With nothing left to try above him, Bob goes through the rule that he has followed before too.
  last = call(Directory([person("ann", [to("bob"), to("cat")])] + others), "ann", [("cat", :busy)])
  expect offers(last) == offers(plan)
  expect skips(last) == "cat 60s busy, bob 60s already_offered, dan 60s already_offered"
}

test "a name that isn't in the directory is refused" {
  expect call(by_cause(), "zed") fails :unknown_recipient("zed")
  expect call(by_cause(), "ann", [("Bob", :absent)]) fails :unknown_person("Bob")
}

test "a sender can be offered their own item" {
  directory = Directory([person("ann", [to("bob"), fallback("vm")]), person("bob")])
  statuses = Map<Text, Status>.of_pairs([("bob", :answers_after(2s))])
  plan = forwarding.plan(directory, Item { to: "ann", from: "bob" }, statuses)
  expect offers(plan) == "ann 0s-20s, bob 20s-22s" and ending(plan) == "bob at 22s"
}
