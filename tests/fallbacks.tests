import forwarding { Directory, Fallback, Group, Item, Plan, Rule }
import ./helpers { call, fallback, in_turn, offers, person, skips, to, together }

fn taken_by(plan: Plan) -> Text {
  :fallback(found) = plan.ending else return "no fallback"
  chain = found.chain else return "the item's {found.name} at {plan.ends}"
  "{chain} at {plan.ends}"
}

test "a fallback ends the plan, and no rule after it is tried" {
  directory = Directory([person("ann", [fallback("box"), to("bob")]), person("bob")])
  plan = call(directory, "ann")
  expect offers(plan) == "ann 0s-20s" and taken_by(plan) == "ann -unanswered-> box at 20s"
  expect taken_by(call(directory, "ann", [("ann", :busy)])) == "ann -busy-> box at 0s"
}

test "a stand-in's fallback is used if there's nothing else to try" {
  directory = Directory([
    person("ann", [to("bob"), Rule { when: [:busy], to: :fallback("ann's box") }]),
    person("bob", [fallback("bob's box")]),
  ])

  expect taken_by(call(directory, "ann")) == "ann -unanswered-> bob -unanswered-> bob's box at 40s"

  plan = call(directory, "ann", [("ann", :busy)])
  expect taken_by(plan) == "ann -busy-> ann's box at 20s"
  expect skips(plan) == "ann 0s busy, bob's box 20s passed_over"
}

test "no fallback beneath a member takes the group's item" {
  people = [person("ann", [to("cat")]), person("bob"), person("cat", [fallback("cat's box")])]
  desk = Group { name: "desk", order: each(:together, :in_turn), members: ["bob", "ann"] }
  plan = call(Directory(people, [desk]), "desk", [("ann", :busy), ("cat", :busy)])
  expect offers(plan) == "bob 0s-20s" and plan.ending == :failed(:nobody_left)
}

test "a member's fallback is used when the group overflows to that member" {
  directory =
    Directory([person("ann", [fallback("box")])], [together("desk", ["ann"], [to("ann")])])
  plan = call(directory, "desk")
  expect skips(plan) == "box 20s passed_over, ann 20s already_offered"
  expect taken_by(plan) == "desk -unanswered-> ann -unanswered-> box at 20s"
}

test "an overflow gets to the fallback of a member's stand-in" {
  directory = Directory(
    [person("ann", [to("mobile")]), person("mobile", [fallback("box")])],
    [together("desk", ["ann"], [to("ann")])],
  )

  plan = call(directory, "desk")
  expect offers(plan) == "ann 0s-20s, mobile 20s-40s"
  expect taken_by(plan) == "desk -unanswered-> ann -unanswered-> mobile -unanswered-> box at 40s"
}

test "a group's own fallback follows its limit" {
  desk = Group { ..in_turn("desk", ["ann"], [fallback("queue")]), limit: 5s }
  plan = call(Directory([person("ann")], [desk]), "desk")
  expect taken_by(plan) == "desk -unanswered-> queue at 5s"
}

test "an outer limit cuts off a fallback too" {
  directory = Directory([
    person("ann", [Rule { to: :party("bob"), limit: each(19s, 20s) }]),
    person("bob", [fallback("box")]),
  ])

  expect call(directory, "ann").ending == :failed(:nobody_left)
}

test "the item's fallback takes it when nothing else does" {
  directory = Directory([person("ann", [fallback("box")]), person("bob")])
  item = Item { to: "ann", from: none, fallback: "desk" }
  expect taken_by(forwarding.plan(directory, item)) == "ann -unanswered-> box at 20s"
  expect taken_by(forwarding.plan(directory, Item { ..item, limit: 5s })) == "the item's desk at 5s"
  expect taken_by(forwarding.plan(directory, Item { ..item, to: "bob" }))
    == "the item's desk at 20s"
}
