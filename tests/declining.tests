import forwarding { Directory, Group, Rule }
import ./helpers {
  call, change, ending, fallback, flags, in_turn, offers, outcomes, people, person, to, together,
}

fn desk_for(limit: forwarding.Span) -> Directory {
  desk = Group { ..in_turn("desk", ["ann", "bob", "cat"], [fallback("vm")]), limit }
  Directory(people(["ann", "bob", "cat"]), [desk])
}

test "a decline ends the offer, and leaves time for the next member" {
  plan = call(desk_for(50s), "desk", [("bob", :declines_after(3s))])
  expect call(desk_for(50s), "desk", [], [change("bob", 23s, :declines_after(0s))]) == plan
  expect offers(plan) == "ann 0s-20s, bob 20s-23s, cat 23s-43s"
  expect outcomes(plan) == "unanswered, declined, unanswered" and ending(plan) == "vm at 43s"
  expect "{plan}".lines()[1] == "  20s  offer to bob: declined at 23s [desk -member-> bob]"
}

test "someone who declines is free, and their rules for unanswered apply" {
  rules = [
    Rule { when: [:busy], to: :party("bob") },
    Rule { when: [:unanswered], to: :party("cat") },
  ]
  directory = Directory([person("ann", rules), person("dan")] + people(["bob", "cat"]), [
    in_turn("desk", ["dan"], rules),
  ])

  expect offers(call(directory, "ann", [("ann", :declines_after(0s))])) == "ann 0s-0s, cat 0s-20s"
  expect offers(call(directory, "desk", [("dan", :declines_after(1s))])) == "dan 0s-1s, cat 1s-21s"
}

test "a decline as the offer ends anyway is too late" {
  expect outcomes(call(desk_for(20s), "desk", [("ann", :declines_after(20s))])) == "unanswered"
  expect outcomes(call(desk_for(5s), "desk", [("ann", :declines_after(5s))])) == "cut_off"
}

test "a way that waits for someone goes on when they decline" {
  directory = Directory(people(["ann", "agency"]), [
    together("all", ["ann", "support"]),
    together("support", ["ann"], [to("agency")]),
  ])

  expect offers(call(directory, "all", [("ann", :declines_after(3s))]))
    == "ann 0s-3s, agency 3s-23s"
}

test "an offer that's declined at once can come before an answer at that instant, and not after" {
  directory = Directory(people(["ann", "bob", "cat"]), [
    Group { name: "desk", order: each(:together, :in_turn), members: ["ann", "bob", "cat"] },
  ])

  plan = call(directory, "desk", [
    ("ann", :declines_after(0s)),
    ("bob", :answers_after(0s)),
    ("cat", :declines_after(0s)),
  ])

  expect offers(plan) == "ann 0s-0s, bob 0s-0s" and outcomes(plan) == "declined, accepted"
}

test "flags are found with the same declines" {
  expect flags(call(desk_for(30s), "desk")) == "cat: the limit of desk at 30s"
  expect flags(call(desk_for(30s), "desk", [("bob", :declines_after(3s))])) == ""
}
