// A clinic's phone line. The nurses are tried in turn for 40 seconds, and then both doctors at
// once.
import forwarding { Directory, Group, Item, Person, Rule, Status }

fn clinic() -> Directory {
  people = [
    Person { name: "ann", rings_for: 15s, rules: [Rule { to: :party("nurses") }] },
    Person {
      name: "bob",
      rings_for: 20s,
      rules: [
        Rule { when: [:busy, :absent], to: :party("cat") },
        Rule { to: :fallback("bob's voicemail") },
      ],
    },
    Person { name: "cat", rings_for: 25s, rules: [Rule { to: :party("bob") }] },
    Person { name: "dan", rings_for: 20s },
    Person {
      name: "eve",
      rings_for: 30s,
      rules: [Rule { from: :only(["lab"]), to: :party("eve's mobile"), limit: 10s }],
    },
    Person { name: "eve's mobile", rings_for: 30s },
    Person { name: "fay", rings_for: 30s },
  ]

  groups = [
    Group {
      name: "nurses",
      order: :in_turn,
      members: ["bob", "cat", "dan"],
      limit: 40s,
      rules: [Rule { to: :party("doctors") }],
    },
    Group {
      name: "doctors",
      order: :together,
      members: ["eve", "fay"],
      rules: [Rule { to: :fallback("answering service") }],
    },
  ]

  Directory(people, groups)
}

fn main() {
  directory = clinic()

  Console.print("A patient calls while Ann is busy, and nobody answers.")
  quiet = Map<Text, Status>.of_pairs([("ann", :busy)])
  Console.print("{forwarding.plan(directory, Item { to: "ann", from: "patient" }, quiet)}")

  Console.print("\nThe lab calls while Bob and Eve are away.")
  away = Map<Text, Status>.of_pairs([
    ("bob", :absent),
    ("eve", :absent),
    ("eve's mobile", :answers_after(4s)),
  ])

  Console.print("{forwarding.plan(directory, Item { to: "nurses", from: "lab" }, away)}")
}
