// Statuses that change on the way.
import forwarding { Change, Directory, Group, Item }
import ./helpers {
  call, change, ending, flags, in_turn, offers, on, outcomes, people, person, skips, to, together,
  voicemails,
}

fn ann_with_stand_ins() -> Directory {
  rules = [on(:busy, to("bob")), on(:unanswered, to("cat"))]
  Directory([person("ann", rules)] + people(["bob", "cat"]), [in_turn("desk", [])])
}

test "becoming busy interrupts an offer, even at the instant of its answer" {
  plan =
    call(ann_with_stand_ins(), "ann", [("ann", :answers_after(8s))], [change("ann", 8s, :busy)])
  expect offers(plan) == "ann 0s-8s, bob 8s-28s" and outcomes(plan) == "interrupted, unanswered"
  expect "{plan}".lines()[0] == "   0s  offer to ann: interrupted at 8s [ann]"
  expect "{plan.offers[1].chain}" == "ann -busy-> bob"
}

test "a change as the offer ends anyway alters neither its outcome nor its cause" {
  plan = call(ann_with_stand_ins(), "ann", [], [change("ann", 20s, :busy)])
  expect offers(plan) == "ann 0s-20s, cat 20s-40s" and outcomes(plan) == "unanswered, unanswered"
}

test "a delay counts from the change that set it" {
  plan = call(ann_with_stand_ins(), "ann", [], [change("ann", 8s, :answers_after(3s))])
  expect plan.ending == :accepted("ann") and plan.ends == 11s
}

test "two changes at one time are refused, and so is one for anyone but a person" {
  twice = [change("ann", 8s, :busy), change("bob", 8s, :busy), change("ann", 8s, :absent)]
  expect call(ann_with_stand_ins(), "ann", [], twice) fails :duplicate_change(Change {
    person: "ann",
    at: 8s,
    ..,
  })

  expect call(ann_with_stand_ins(), "ann", [], [change("zed", 8s, :busy)]) fails :unknown_person(
    "zed"
  )
  expect call(ann_with_stand_ins(), "ann", [], [change("desk", 8s, :busy)]) fails :unknown_person(
    "desk"
  )
}

test "a change at the instant that the item comes decides whether there's an offer" {
  changes = [change("bob", 0s, :no_answer), change("ann", 0s, :busy)]
  plan = call(ann_with_stand_ins(), "ann", [("bob", :absent)], changes)
  expect offers(plan) == "bob 0s-20s" and skips(plan) == "ann 0s busy"
}

test "being skipped doesn't use up an offer, and being interrupted does" {
  directory = Directory(people(["ann", "bob"]), [in_turn("desk", ["ann", "bob", "ann"])])
  back = change("ann", 10s, :no_answer)
  expect offers(call(directory, "desk", [("ann", :busy)], [back])) == "bob 0s-20s, ann 20s-40s"

  plan = call(directory, "desk", [], [change("ann", 5s, :busy), back])
  expect offers(plan) == "ann 0s-5s, bob 5s-25s" and skips(plan) == "ann 25s already_offered"
}

test "a group's cause comes from its members' statuses when its rules begin" {
  members: List<Text> = each(["ann", "bob"], ["ann", "inner"])
  directory = Directory(people(["ann", "bob"]), [
    in_turn("desk", members, voicemails()),
    in_turn("inner", ["desk", "bob"]),
  ])

  changes = [change("ann", 5s, :absent), change("bob", 10s, :absent)]
  plan = call(directory, "desk", [("ann", :busy)], changes)
  expect offers(plan) == "bob 0s-10s" and outcomes(plan) == "interrupted"
  expect ending(plan) == "closed_vm at 10s"
  expect ending(call(directory, "desk", [("ann", :busy)], changes[1..])) == "busy_vm at 10s"
}

test "a person or a group keeps its cause while going through its rules" {
  rules = [to("bob")] + voicemails()
  directory =
    Directory([person("ann", rules)] + people(["bob", "cat"]), [in_turn("desk", ["cat"], rules)])
  changes = [change("ann", 5s, :no_answer), change("cat", 5s, :no_answer)]
  plan = call(directory, each("ann", "desk"), [("ann", :busy), ("cat", :busy)], changes)
  expect offers(plan) == "bob 0s-20s" and ending(plan) == "busy_vm at 20s"
}

test "someone who comes free while their stand-in is ringing is still in progress" {
  directory = Directory([person("ann", [to("bob")])] + people(["bob", "cat"]), [
    together("all", ["ann", "queue"]),
    Group { ..in_turn("queue", ["cat", "ann"]), member_limit: 10s },
  ])

  plan = call(directory, "all", [("ann", :busy)], [change("ann", 5s, :no_answer)])
  expect offers(plan) == "bob 0s-20s, cat 0s-10s"
    and skips(plan) == "ann 0s busy, ann 10s in_progress"
}

test "a decline or an interruption at the instant of someone else's answer stands" {
  directory = Directory(people(["ann", "bob", "cat"]), [together("desk", ["ann", "bob", "cat"])])
  plan = call(
    directory,
    "desk",
    [("ann", :answers_after(5s)), ("bob", :declines_after(5s))],
    [change("cat", 5s, :busy)],
  )

  expect outcomes(plan) == "accepted, declined, interrupted"
}

test "someone is flagged only if they'd be free when the item came to them without the limits" {
  desk = Group { ..in_turn("desk", ["ann", "bob"]), limit: 10s }
  directory = Directory(people(["ann", "bob"]), [desk])
  free_then = [change("bob", 20s, :answers_after(0s)), change("bob", 21s, :busy)]
  expect flags(call(directory, "desk", [("bob", :busy)], free_then))
    == "bob: the limit of desk at 10s"

  busy_then = [change("bob", 20s, :busy), change("bob", 21s, :no_answer)]
  expect flags(call(directory, "desk", [], busy_then)) == ""
}

test "a flag follows the rule for the cause that a longer offer would have ended with" {
  item = Item { to: "ann", from: none, limit: 5s }
  plan = forwarding.plan(ann_with_stand_ins(), item, Map(), [change("ann", 8s, :busy)])
  expect flags(plan) == "bob: the item's limit at 5s"
  expect "{plan.unreachable[0].chain}" == "ann -busy-> bob"
}

test "someone is flagged if a limit brings the item to them before they come free" {
  directory = Directory(people(["ann", "bob", "cat"]), [
    Group { ..in_turn("desk", ["ann", "bob", "cat"]), member_limit: 5s, limit: 8s },
  ])

  plan = call(directory, "desk", [("bob", :busy)], [change("bob", 15s, :no_answer)])
  expect flags(plan) == "bob: the member limit of desk at 5s"
}
