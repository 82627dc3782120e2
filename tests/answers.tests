import forwarding { Directory, Group, Person }
import ./helpers { call, fallback, in_turn, offers, people, person, skips, to, together }

fn ann_bob_cat() -> Directory {
  Directory([person("ann", [to("bob"), to("cat"), fallback("box")])] + people(["bob", "cat"]))
}

test "an answer ends the plan" {
  plan = call(ann_bob_cat(), "ann", [("bob", :answers_after(3s)), ("cat", :busy)])
  expect offers(plan) == "ann 0s-20s, bob 20s-23s" and skips(plan) == ""
  expect plan.offers.map(offer => offer.outcome) == [:unanswered, :accepted]
  expect plan.ending == :accepted("bob") and plan.ends == 23s
}

test "an answer can come at once" {
  plan = call(ann_bob_cat(), "ann", [("ann", :busy), ("bob", :answers_after(0s))])
  expect offers(plan) == "bob 0s-0s" and skips(plan) == "ann 0s busy"
  expect plan.ending == :accepted("bob")
}

test "an answer as the ringing ends, or later, is too late" {
  plan = call(ann_bob_cat(), "ann", [("ann", :answers_after(each(20s, 21s, forwarding.forever)))])
  expect plan.ending is :fallback(_) and plan.ends == 60s
}

test "an answer after a limit is too late" {
  desk = Group { ..in_turn("desk", ["ann"]), limit: 5s }
  plan = call(Directory([person("ann")], [desk]), "desk", [("ann", :answers_after(6s))])
  expect plan.ending == :failed(:nobody_left)
}

test "the first answer wins, even to a later offer, and the other offers are withdrawn" {
  directory = Directory(
    [Person { name: "bob", rings_for: 5s, rules: [to("cat")] }] + people(["ann", "cat"]),
    [together("desk", ["ann", "bob"])],
  )

  plan = call(directory, "desk", [("ann", :answers_after(10s)), ("cat", :answers_after(2s))])
  expect offers(plan) == "ann 0s-7s, bob 0s-5s, cat 5s-7s"
  expect plan.offers.map(offer => offer.outcome) == [:withdrawn, :unanswered, :accepted]

  // Nobody's offer starts at the instant of an answer.
  expect offers(call(directory, "desk", [("ann", :answers_after(5s))])) == "ann 0s-5s, bob 0s-5s"
}

test "of two answers at one instant, the one to the earlier offer wins" {
  directory = Directory(people(["ann", "bob"]), [together("desk", ["bob", "ann"])])
  plan = call(directory, "desk", [("ann", :answers_after(2s)), ("bob", :answers_after(2s))])
  expect plan.ending == :accepted("bob")
  expect plan.offers.map(offer => offer.outcome) == [:accepted, :withdrawn]
}
