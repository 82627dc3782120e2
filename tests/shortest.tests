// Someone who isn't rung for just a moment.
import forwarding { Directory, Group, Item, Person, Rule, Span, forever }
import ./helpers {
  call, change, ending, fallback, flags, holds, in_turn, no_real_change, offers, on, outcomes,
  people, person, skips, to, together, voicemails,
}

fn boss(rules: [Rule] = []) -> Person { Person { ..person("boss", rules), shortest_ring: 5s } }

fn desk(limit: Span = forever) -> Group {
  Group { ..in_turn("desk", ["ann", "boss"], [to("boss"), fallback("vm")]), limit }
}

fn office(take group: Group, take chief: Person = boss()) -> Directory {
  Directory([chief] + people(["ann", "pa"]), [group])
}

test "someone with too little time is skipped, and another way can still make their offer" {
  expect "{call(office(desk(21s)), "desk")}".lines() == [
    "   0s  offer to ann: unanswered at 20s [desk -member-> ann]",
    "  20s  skip boss: too little time [desk -member-> boss]",
    "  20s  offer to boss: unanswered at 40s [desk -unanswered-> boss]",
    "  40s  falls back to vm [desk -unanswered-> vm]",
  ]
}

test "someone is skipped for too little time however soon they would answer" {
  plan = call(office(desk(21s)), "desk", [("boss", :answers_after(500ms))])
  expect skips(plan) == "boss 20s too_little_time" and ending(plan) == "boss at 20.5s"
  expect "{plan.offers[1].chain}" == "desk -unanswered-> boss"
}

test "someone with no shortest ring is rung for however little time is left" {
  plan = call(office(desk(21s), person("boss")), "desk")
  expect offers(plan) == "ann 0s-20s, boss 20s-21s" and outcomes(plan) == "unanswered, cut_off"
  expect ending(plan) == "vm at 21s"
}

test "exactly the shortest ring is enough" {
  plan = call(office(desk(25s)), "desk")
  expect offers(plan) == "ann 0s-20s, boss 20s-25s" and outcomes(plan) == "unanswered, cut_off"
  expect skips(plan) == "boss 25s already_offered" and ending(plan) == "vm at 25s"
  expect skips(call(office(desk(25s - 1us)), "desk")) == "boss 20s too_little_time"
}

test "the skipped person's rules for unanswered apply at once" {
  plan = call(office(desk(21s), boss([on(:busy, to("ann")), on(:unanswered, to("pa"))])), "desk")
  expect offers(plan) == "ann 0s-20s, pa 20s-21s, boss 21s-41s" and ending(plan) == "vm at 41s"
  expect skips(plan) == "boss 20s too_little_time, pa 41s already_offered"
  expect outcomes(plan) == "unanswered, cut_off, unanswered"
}

test "a member limit can leave too little time" {
  plan = call(office(Group { ..desk(), order: :together, member_limit: 3s }), "desk")
  expect offers(plan) == "ann 0s-3s, boss 3s-23s" and outcomes(plan) == "cut_off, unanswered"
  expect skips(plan) == "boss 0s too_little_time" and ending(plan) == "vm at 23s"
}

test "in a hold, the skip is that person's one try" {
  directory = office(Group { ..desk(60s), hold_time: 120s })
  plan =
    call(directory, "desk", [("ann", :busy), ("boss", :busy)], [change("boss", 58s, :no_answer)])
  expect skips(plan) == "ann 0s busy, boss 0s busy, boss 58s too_little_time"
  expect holds(plan) == "desk 0s-60s" and offers(plan) == "boss 60s-80s"
  expect ending(plan) == "vm at 80s"
}

test "a later way doesn't take up a hold's try, if the person was busy as a member" {
  directory = Directory(
    [person("pa", [to("desk"), to("desk")]), boss()],
    [Group { ..in_turn("desk", ["boss"]), limit: 60s, hold_time: 120s }],
  )

  plan =
    call(directory, "pa", [("pa", :absent), ("boss", :busy)], [change("boss", 58s, :no_answer)])
  expect skips(plan) == "pa 0s absent, boss 0s busy, boss 58s too_little_time"
  expect offers(plan) == "" and flags(plan) == "boss: the limit of desk at 60s"
}

test "a hold tries a member who was skipped, and its hold time doesn't shorten a ring" {
  skipped = call(office(Group { ..desk(21s), hold_time: 60s }), "desk")
  expect skips(skipped) == "boss 20s too_little_time, boss 20s too_little_time"

  directory = office(Group { ..desk(), hold_time: 10s })
  plan = call(directory, "desk", [("boss", :busy)], [change("boss", 29s, :no_answer)])
  expect offers(plan) == "ann 0s-20s, boss 29s-49s" and holds(plan) == "desk 20s-49s"
}

test "an offer that's made can still end sooner" {
  directory = office(desk())
  plan = call(directory, "desk", [], [change("boss", 22s, :busy)])
  expect offers(plan) == "ann 0s-20s, boss 20s-22s" and outcomes(plan) == "unanswered, interrupted"
  expect ending(plan) == "vm at 22s"
  expect ending(call(directory, "desk", [("boss", :declines_after(1s))])) == "vm at 21s"
  expect ending(call(directory, "desk", [("boss", :answers_after(1s))])) == "boss at 21s"
}

test "the other reasons for a skip come before too little time" {
  expect skips(call(office(desk(21s)), "desk", [("boss", :busy)])).starts_with("boss 20s busy")
  expect skips(call(office(desk(21s)), "desk", [("boss", :absent)])).starts_with("boss 20s absent")

  briefly = Rule { to: :party("boss"), limit: 1s }
  expect skips(call(office(desk(), boss([briefly])), "boss")) == "boss 20s circular"
  expect skips(call(office(in_turn("desk", ["boss"], [briefly])), "desk"))
    == "boss 20s already_offered"

  directory = Directory([boss(), person("ann", [briefly])], [together("desk", ["ann", "boss"])])
  expect skips(call(directory, "desk", [("ann", :busy)])) == "ann 0s busy, boss 0s in_progress"
}

test "a group that's reached again tries a member that it skipped" {
  directory = Directory(
    [person("pa", [Rule { to: :party("desk"), limit: 21s }, to("desk")]), person("ann"), boss()],
    [in_turn("desk", ["ann", "boss"])],
  )

  plan = call(directory, "pa")
  expect offers(plan) == "pa 0s-20s, ann 20s-40s, boss 40s-60s"
  expect skips(plan) == "boss 40s too_little_time" and flags(plan) == ""
}

fn front_and_desk(overflow_limit: Span = forever) -> Directory {
  rules = [Rule { to: :party("desk"), limit: overflow_limit }, fallback("vm")]
  Directory(
    [person("ann")]
      + people(["bob", "cat", "dan"]).map(each => Person { ..each, shortest_ring: 5s }),
    [
      Group { ..in_turn("front", ["ann", "desk"], rules), limit: 21s },
      in_turn("desk", ["bob", "cat", "dan"]),
    ],
  )
}

test "an overflow that leaves more time rings the people who were just skipped" {
  plan = call(front_and_desk(), "front", [("cat", :answers_after(6s))])
  expect offers(plan) == "ann 0s-20s, bob 20s-40s, cat 40s-46s" and ending(plan) == "cat at 46s"
  expect skips(plan) == "bob 20s too_little_time, cat 20s too_little_time, dan 20s too_little_time"
  expect "{plan.offers[1].chain}" == "front -unanswered-> desk -member-> bob" and flags(plan) == ""

  unanswered = call(front_and_desk(), "front")
  expect offers(unanswered) == "ann 0s-20s, bob 20s-40s, cat 40s-60s, dan 60s-80s"
  expect ending(unanswered) == "vm at 80s"
}

test "an overflow that leaves too little time skips people again, but only if it leaves more" {
  limit = each(3s, 1s + 1us, 1s, 500ms)
  plan = call(front_and_desk(limit), "front", [("cat", :answers_after(6s))])
  expect offers(plan) == "ann 0s-20s" and ending(plan) == "vm at 20s"
  expect plan.skips.size == if limit > 1s { 6 } else { 3 }
  expect plan.unreachable.map(flag => flag.person) == ["bob", "cat", "dan"]
}

test "a stand-in who was skipped is rung once there's time" {
  directory = Directory(
    [person("ann"), boss([to("pa")]), Person { ..person("pa"), shortest_ring: 5s }],
    [desk(21s)],
  )

  plan = call(directory, "desk", [("pa", :answers_after(2s))])
  expect skips(plan) == "boss 20s too_little_time, pa 20s too_little_time"
  expect offers(plan) == "ann 0s-20s, boss 20s-40s, pa 40s-42s" and ending(plan) == "pa at 42s"
  expect flags(plan) == ""
}

test "a way that left no more time is cut short too, though it skipped nobody" {
  briefly = [Rule { to: :party("desk"), limit: 3s }, Rule { to: :party("pa"), limit: 3s }]
  directory = Directory(
    [person("ann", briefly + [to("pa")]), person("pa", [to("desk")]), boss()],
    [in_turn("desk", ["boss"])],
  )

  plan = call(directory, "ann", [("ann", :absent), ("pa", :absent)])
  expect skips(plan) == "ann 0s absent, boss 0s too_little_time, pa 0s absent, pa 0s absent"
  expect offers(plan) == "boss 0s-20s"
}

test "a way that comes later tries them again, though it leaves no more time" {
  rules = [to("desk"), to("pa"), to("desk")]
  directory = Directory(
    [person("ann", rules), person("pa"), boss()],
    [Group { ..in_turn("desk", ["boss"]), member_limit: 3s }],
  )

  expect skips(call(directory, "ann")) == "boss 20s too_little_time, boss 40s too_little_time"
}

test "ways that double at each level, and leave no more time, don't multiply the skips" {
  groups = List.filled_by(40, n => {
    next = if n < 39 { "g{n + 2}" } else { "boss" }
    in_turn("g{n + 1}", [next, next])
  })

  plan = forwarding.plan(Directory([boss()], groups), Item { to: "g1", from: none, limit: 3s })
  expect skips(plan) == "boss 0s too_little_time, boss 0s too_little_time" and offers(plan) == ""
  expect flags(plan) == "boss: the item's limit at 3s" and ending(plan) == "nobody_left at 0s"
}

test "a skipped member is still free, as far as the group's cause goes" {
  directory = office(Group { ..in_turn("desk", ["boss"], voicemails()), limit: 1s })
  expect ending(call(directory, "desk")) == "vm at 0s"
}

test "the item's limit can leave too little time, and having no limit never does" {
  plan = forwarding.plan(office(desk()), Item { to: "boss", from: none, limit: 4s })
  expect skips(plan) == "boss 0s too_little_time" and ending(plan) == "nobody_left at 0s"
  expect flags(plan) == "boss: the item's limit at 4s"

  patient = Person { name: "boss", rings_for: forever, shortest_ring: forever }
  expect call(office(desk(), patient), "desk").offers[1].starts == 20s
}

test "someone who only ever has too little time is flagged, though the limit never runs out" {
  directory = office(Group { ..desk(21s), rules: [fallback("vm")] })
  changes = no_real_change("pa")
  plan = call(directory, "desk", [], changes)
  expect "{plan}".lines()[2..] == [
    "  20s  falls back to vm [desk -unanswered-> vm]",
    "never reached: boss, because of the limit of desk at 21s [desk -member-> boss]",
  ]

  expect call(directory, "desk", [("ann", :answers_after(1s))], changes).unreachable
    == plan.unreachable
  expect flags(call(office(desk(21s)), "desk", [], changes)) == ""
}

test "the flag of someone who had too little time is for their first such skip" {
  group = Group { ..desk(22s), rules: [Rule { to: :party("boss"), limit: 1s }] }
  expect flags(call(office(group), "desk", [], no_real_change("pa")))
    == "boss: the limit of desk at 22s"
}

test "someone with too little time isn't flagged if they'd be busy without the limits" {
  directory = office(Group { ..desk(), member_limit: 3s, rules: [] })
  plan = call(directory, "desk", [], [change("boss", 10s, :busy)])
  expect skips(plan) == "boss 3s too_little_time" and flags(plan) == ""
}

test "someone is flagged if a skip brings the item to them too early" {
  directory = office(Group { ..desk(), members: ["boss"], member_limit: 3s, rules: [to("pa")] })
  plan = call(directory, "desk", [("pa", :busy)], [change("pa", 10s, :no_answer)])
  expect offers(plan) == "" and ending(plan) == "nobody_left at 0s"
  expect flags(plan) == "boss: the member limit of desk at 3s, pa: the member limit of desk at 3s"
}

test "a stand-in whom an interruption would have reached is flagged for the skip's limit" {
  group = Group { ..desk(22s), member_limit: 18s, rules: [] }
  plan = call(office(group, boss([on(:busy, to("pa"))])), "desk", [], [change("boss", 30s, :busy)])
  expect flags(plan) == "boss: the limit of desk at 22s, pa: the limit of desk at 22s"
}
