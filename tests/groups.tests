import forwarding { Directory, Group, Person, Rule, Status }
import ./helpers { call, in_turn, offers, people, person, skips, to, together }

test "members in turn are each tried, with their own forwarding, before the next" {
  directory = Directory([person("ann", [to("cat")])] + people(["bob", "cat"]), [
    in_turn("desk", ["ann", "bob"]),
  ])

  plan = call(directory, "desk")
  expect offers(plan) == "ann 0s-20s, cat 20s-40s, bob 40s-60s"
  expect "{plan.offers[1].chain}" == "desk -member-> ann -unanswered-> cat"
}

test "members together start at once, and the group's rules wait for the last of them" {
  directory = Directory(
    [Person { name: "ann", rings_for: 5s, rules: [to("cat")] }] + people(["bob", "cat", "dan"]),
    [together("desk", ["ann", "bob"], [to("dan")])],
  )

  expect offers(call(directory, "desk")) == "ann 0s-5s, bob 0s-20s, cat 5s-25s, dan 25s-45s"
}

test "a member who is also a colleague's stand-in is tried as a member" {
  directory =
    Directory([person("ann", [to("bob")]), person("bob")], [together("desk", ["ann", "bob"])])

  plan = call(directory, "desk", [("ann", :busy)])
  expect plan.offers.map(offer => "{offer.chain}") == ["desk -member-> bob"]
  expect skips(plan) == "ann 0s busy, bob 0s in_progress"
}

test "a member whose ringing ends as a colleague forwards to them is no longer in progress" {
  members: List<Text> = each(["ann", "bob"], ["bob", "ann"])
  directory = Directory(
    [
      person("ann", [to("bob")]),
      person("bob", [Rule { arrived: [:unanswered], to: :party("cat") }]),
      person("cat"),
    ],
    [together("desk", members)],
  )

  plan = call(directory, "desk")
  expect offers(plan).ends_with("cat 20s-40s") and skips(plan) == "bob 20s already_offered"
}

test "of two ways to one person, the one that arrives first makes the offer" {
  directory = Directory(
    [person("ann"), Person { name: "bob", rings_for: 5s }, person("cat")],
    [
      together("all", ["slow", "fast"]),
      in_turn("slow", ["ann", "cat"]),
      in_turn("fast", ["bob", "cat"]),
    ],
  )

  plan = call(directory, "all")
  expect offers(plan) == "ann 0s-20s, bob 0s-5s, cat 5s-25s"
  expect "{plan.offers[2].chain}" == "all -member-> fast -member-> cat"
}

test "a member who's listed twice gets one offer" {
  group = Group { name: "desk", order: each(:together, :in_turn), members: ["ann", "ann"] }
  expect offers(call(Directory([person("ann")], [group]), "desk")) == "ann 0s-20s"
}

test "a rule can leave out what comes through a group" {
  directory = Directory(
    [person("ann", [Rule { arrived: [:direct], to: :party("home") }]), person("home")],
    [together("desk", ["ann"])],
  )

  expect offers(call(directory, "desk")) == "ann 0s-20s"
  expect offers(call(directory, "ann")) == "ann 0s-20s, home 20s-40s"
}

// Returns the last person to be tried, who is named for the cause that the desk forwarded for.
fn desk_cause(members: [Text], statuses: [(Text, Status)]) -> Text {
  directory = Directory(people(["ann", "bob", "absent", "busy", "unanswered"]), [
    in_turn("inner", ["desk", "bob"]),
    together("desk", members, [
      Rule { when: [:absent], to: :party("absent") },
      Rule { when: [:busy], to: :party("busy") },
      Rule { when: [:unanswered], to: :party("unanswered") },
    ]),
  ])

  call(directory, "desk", statuses).offers.last()?.person else "nobody"
}

test "a group is absent if everyone is, and busy if nobody else is free" {
  members: List<Text> = ["ann", each("bob", "inner")]
  expect desk_cause(members, [("ann", :absent), ("bob", :absent)]) == "absent"
  expect desk_cause(members, [("ann", :absent), ("bob", :busy)]) == "busy"
  expect desk_cause(members, [("ann", :busy), ("bob", :absent)]) == "busy"
  expect desk_cause(members, [("ann", :busy)]) == "unanswered"
  expect desk_cause([], []) == "absent"
}

test "groups can contain each other" {
  directory = Directory(people(["ann", "bob"]), [
    in_turn("east", ["west", "ann"]),
    together("west", ["east", "bob"]),
  ])

  plan = call(directory, "east")
  expect offers(plan) == "bob 0s-20s, ann 20s-40s" and skips(plan) == "east 0s circular"
}

test "a group has no status of its own" {
  expect call(Directory([], [in_turn("desk", [])]), "desk", [
    ("desk", :busy),
  ]) fails :unknown_person("desk")
}
