import forwarding { Cutoff, Directory, Group, Person, Plan, Rule, Span, forever }
import ./helpers {
  call, fallback, flags, in_turn, offers, people, person, to, together, unanswered_to,
}

fn flagged(plan: Plan) -> Text { plan.unreachable.map(flag => flag.person).join(", ") }

fn short_desk(rules: [Rule] = []) -> Directory {
  desk = Group { ..in_turn("desk", ["ann", "bob", "cat"], rules), limit: 30s }
  Directory([person("cat", [to("dan")])] + people(["ann", "bob", "dan"]), [desk])
}

test "members that a limit leaves no time for are flagged, with those that they forward to" {
  plan = call(short_desk([fallback("box")]), "desk")
  expect flagged(plan) == "cat, dan" and plan.skips.is_empty() and plan.ends == 30s
  expect plan.unreachable[1].cutoff == Cutoff { at: 30s, limit: :group("desk") }
  expect "{plan.unreachable[1].chain}" == "desk -member-> cat -unanswered-> dan"
  expect plan.unreachable[1].chain.hops().map(hop => hop.at) == [0s, 30s, 30s]
}

test "a stand-in is flagged if the member's time ends before their ringing does" {
  desk = Group { ..together("desk", ["ann"]), member_limit: each(10s, 20s) }
  plan = call(Directory([person("ann", [to("bob")]), person("bob")], [desk]), "desk")
  expect flagged(plan) == "bob" and plan.unreachable[0].cutoff.limit == :member("desk")
}

test "an answer neither adds a flag nor hides one" {
  plan = call(short_desk(), "desk", [("ann", :answers_after(1s))])
  expect plan.ending == :accepted("ann") and flagged(plan) == "cat, dan"
}

test "someone who's busy or absent isn't flagged, and can leave time for others" {
  expect flagged(call(short_desk(), "desk", [("cat", each(:busy, :absent))])) == "dan"
  expect flagged(call(short_desk(), "desk", [("ann", :busy)])) == "dan"
}

test "someone who's reached another way isn't flagged" {
  plan = call(short_desk([to("dan")]), "desk")
  expect offers(plan) == "ann 0s-20s, bob 20s-30s, dan 30s-50s" and flagged(plan) == "cat"
}

test "someone who's out of reach for another reason isn't flagged" {
  directory = Directory([
    person("ann", [
      Rule { arrived: [:direct], to: :party("bob"), limit: 5s },
      Rule { when: [:busy], to: :party("cat") },
      Rule { arrived: [:unanswered], to: :party("cat") },  // Only a loop arrives like this.
    ]),
    person("bob", [to("ann"), fallback("box"), to("cat")]),
    person("cat"),
  ])

  plan = call(directory, "ann")
  expect flagged(plan) == "" and plan.ending == :failed(:nobody_left)
}

// At the desk, Bob's rule finds Cat in progress as a member, and so it isn't followed again.
fn stand_in_at_a_desk(limit: Span) -> Directory {
  Directory(
    [
      person("ann", [Rule { to: :party("bob"), limit }, to("desk")]),
      person("bob", [to("cat")]),
      person("cat", [unanswered_to("dan")]),
      person("dan"),
    ],
    [together("desk", ["bob", "cat"])],
  )
}

test "someone is flagged even if the way that was cut off is skipped later on" {
  expect offers(call(stand_in_at_a_desk(forever), "ann")).ends_with("dan 60s-80s")

  plan = call(stand_in_at_a_desk(10s), "ann")
  expect offers(plan) == "ann 0s-20s, bob 20s-30s, cat 30s-50s" and flagged(plan) == "dan"
  expect "{plan.unreachable[0].cutoff}" == "the limit of ann's rule 1 at 30s"
  expect "{plan.unreachable[0].chain}"
    == "ann -unanswered-> bob -unanswered-> cat -unanswered-> dan"
}

test "someone is flagged if a limit elsewhere sends the item past them" {
  // Cut short, Ann lets the queue get to Cat before Bob does, and as a member.
  for member_limit in [5s, forever] {
    directory = Directory(
      [
        Person { name: "bob", rings_for: 9s, rules: [to("cat")] },
        Person { name: "cat", rings_for: 5s, rules: [unanswered_to("dan")] },
      ] + people(["ann", "dan"]),
      [
        together("all", ["bob", "queue"]),
        Group { ..in_turn("queue", ["ann", "cat"]), member_limit },
      ],
    )

    plan = call(directory, "all")
    expect plan.offers.any(offer => offer.person == "dan") == (member_limit == forever)
    expect flags(plan)
      == if member_limit == forever { "" } else { "dan: the member limit of queue at 5s" }
  }
}
