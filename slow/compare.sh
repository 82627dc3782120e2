#!/bin/sh
# Runs a program of a user's that has added the package, since only that sees it from outside.
# Adding it proves the package, which can take minutes. Run this from the project's top.
set -eu
package=$(pwd)
program=$(mktemp -d)
trap 'rm -rf "$program"' EXIT

mkdir "$program/src"
cp package.stet "$program"
cd "$program"
cat > src/main.stet <<'END'
import local/forwarding { Directory, Group, Item, Person, Plan, Rule, Status }

fn check(is_true: Bool, what: Str) {
  if not is_true { panic("expected that {what}") }
}

fn plan_with(cat: Status) -> Plan {
  staff: List<Text> = ["bob", "cat", "dan"]
  people = [Person { name: "ann", rings_for: 20s }]
    + staff.map(name => Person { name, rings_for: 20s, shortest_ring: 5s })
  rules = [Rule { to: :party("desk") }, Rule { to: :fallback("vm") }]
  directory = Directory(people, [
    Group { name: "front", order: :in_turn, members: ["ann", "desk"], limit: 21s, rules },
    Group { name: "desk", order: :in_turn, members: staff },
  ])

  forwarding.plan(directory, Item { to: "front", from: none }, Map.of_pairs([("cat", cat)]))
}

fn main() {
  first = plan_with(:answers_after(6s))
  check(first == plan_with(:answers_after(6s)), "planning again gives an equal plan")
  check(first.ending == :accepted("cat"), "cat accepts")

  other = plan_with(:no_answer)
  check(other != first and other.ending != first.ending, "an answer changes the plan")
  check(other.offers[1].chain == first.offers[1].chain, "bob's chain is the same")
  check(other.offers[1] == first.offers[1], "so is his offer")
  check(first.offers[1].chain != first.offers[2].chain, "bob's chain isn't cat's")
  check(first.skips == other.skips and first.holds == other.holds, "the skips and holds are equal")
  check(first.unreachable == other.unreachable, "so are the flags")
}
END

stet add "$package" local/forwarding
stet run src/main.stet
