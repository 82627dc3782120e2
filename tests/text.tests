import forwarding { Change, Directory, Group, Item, Person, Rule }
import ./helpers { call, change, fallback, in_turn, people, person, to, together }

test "a plan prints its events in order, then its ending, and then its flags" {
  desk = Group { ..in_turn("desk", ["ann", "bob", "cat"], [fallback("box")]), limit: 30s }
  directory = Directory([person("ann", [to("desk")])] + people(["bob", "cat"]), [desk])
  expect "{call(directory, "desk")}".lines() == [
    "   0s  offer to ann: unanswered at 20s [desk -member-> ann]",
    "  20s  skip desk: circular [desk -member-> ann -unanswered-> desk]",
    "  20s  offer to bob: cut off by the limit of desk at 30s [desk -member-> bob]",
    "  30s  falls back to box [desk -unanswered-> box]",
    "never reached: cat, because of the limit of desk at 30s [desk -member-> cat]",
  ]
}

test "an acceptance prints with the offers that it withdraws" {
  directory = Directory(people(["ann", "bob"]), [together("desk", ["ann", "bob"])])
  expect "{call(directory, "desk", [("bob", :answers_after(2s))])}".lines() == [
    "   0s  offer to ann: withdrawn at 2s [desk -member-> ann]",
    "   0s  offer to bob: accepted at 2s [desk -member-> bob]",
    "   2s  accepted by bob",
  ]
}

test "a failure and the item's own fallback print too" {
  directory = Directory([person("ann")])
  item = Item { to: "ann", from: none, limit: 5s }
  expect "{forwarding.plan(directory, item)}".lines() == [
    "   0s  offer to ann: cut off by the item's limit at 5s [ann]",
    "   5s  failed: out of time",
  ]

  expect "{forwarding.plan(directory, Item { ..item, fallback: "box" })}".ends_with(
    "   5s  falls back to box, the item's own fallback"
  )
}

test "a member limit is named as such in text" {
  desk = Group { ..together("desk", ["ann"]), member_limit: 5s }
  expect "{call(Directory([person("ann")], [desk]), "desk").offers[0].chain.last.cutoff}"
    == "the member limit of desk at 5s"
}

test "a rule is numbered from 1 in text" {
  directory = Directory([person("ann", [Rule { to: :party("bob"), limit: 5s }]), person("bob")])
  expect "{call(directory, "ann").offers[1].chain.last.cutoff}"
    == "the limit of ann's rule 1 at 25s"
}

fn readme_example(changes: [Change]) -> Text {
  ann = Person { name: "ann", rings_for: 15s, rules: [Rule { when: [:busy], to: :party("desk") }] }
  desk = Group { ..in_turn("desk", ["bob", "cat", "dan"], [fallback("voicemail")]), limit: 30s }
  directory = Directory([ann, person("bob", [to("ann")])] + people(["cat", "dan"]), [desk])
  "{call(directory, "ann", [("ann", :busy), ("cat", :answers_after(12s))], changes)}"
}

test "the README's first example prints as it shows" {
  expect readme_example([]).lines() == [
    "   0s  skip ann: busy [ann]",
    "   0s  offer to bob: unanswered at 20s [ann -busy-> desk -member-> bob]",
    "  20s  skip ann: circular [ann -busy-> desk -member-> bob -unanswered-> ann]",
    "  20s  offer to cat: cut off by the limit of desk at 30s [ann -busy-> desk -member-> cat]",
    "  30s  falls back to voicemail [ann -busy-> desk -unanswered-> voicemail]",
    "never reached: dan, because of the limit of desk at 30s [ann -busy-> desk -member-> dan]",
  ]
}

test "planning again after a decline prints as the README shows" {
  expect readme_example([change("bob", 3s, :declines_after(0s))]).lines() == [
    "   0s  skip ann: busy [ann]",
    "   0s  offer to bob: declined at 3s [ann -busy-> desk -member-> bob]",
    "   3s  skip ann: circular [ann -busy-> desk -member-> bob -unanswered-> ann]",
    "   3s  offer to cat: accepted at 15s [ann -busy-> desk -member-> cat]",
    "  15s  accepted by cat",
  ]
}
