# forwarding
A Stet package that works out who is tried, and when, as a call, a request or an assignment is
passed along. You give it each person's and group's forwarding rules, and everyone's status. It
returns a timeline of offers that ends with an acceptance, a fallback or a failure, and flags the
people whom a time limit keeps from ever being tried. When someone declines or their status changes,
you can plan the same item again, and its past stays as it was. It only plans: it reads no clock and
sends nothing.

Add it to your program with `stet add PATH/TO/THIS/FOLDER local/forwarding`.

```stet
import local/forwarding { Change, Directory, Group, Item, Person, Rule, Status }

fn main() {
  people = [
    Person { name: "ann", rings_for: 15s, rules: [Rule { when: [:busy], to: :party("desk") }] },
    Person { name: "bob", rings_for: 20s, rules: [Rule { to: :party("ann") }] },
    Person { name: "cat", rings_for: 20s },
    Person { name: "dan", rings_for: 20s },
  ]

  desk = Group {
    name: "desk",
    order: :in_turn,
    members: ["bob", "cat", "dan"],
    limit: 30s,
    rules: [Rule { to: :fallback("voicemail") }],
  }

  directory = Directory(people, [desk])
  statuses = Map<Text, Status>.of_pairs([("ann", :busy), ("cat", :answers_after(12s))])
  item = Item { to: "ann", from: "a customer" }
  plan = forwarding.plan(directory, item, statuses)
  Console.print("{plan}")
}
```
```text
   0s  skip ann: busy [ann]
   0s  offer to bob: unanswered at 20s [ann -busy-> desk -member-> bob]
  20s  skip ann: circular [ann -busy-> desk -member-> bob -unanswered-> ann]
  20s  offer to cat: cut off by the limit of desk at 30s [ann -busy-> desk -member-> cat]
  30s  falls back to voicemail [ann -busy-> desk -unanswered-> voicemail]
never reached: dan, because of the limit of desk at 30s [ann -busy-> desk -member-> dan]
```
demo/main.stet is a larger example.

## Planning again
Say that Bob declines 3 seconds in. Plan the same item again, with the statuses that it arrived to,
and all the changes since:
```stet
  changes = [Change { person: "bob", at: 3s, status: :declines_after(0s) }]
  Console.print("{forwarding.plan(directory, item, statuses, changes)}")
```
```text
   0s  skip ann: busy [ann]
   0s  offer to bob: declined at 3s [ann -busy-> desk -member-> bob]
   3s  skip ann: circular [ann -busy-> desk -member-> bob -unanswered-> ann]
   3s  offer to cat: accepted at 15s [ann -busy-> desk -member-> cat]
  15s  accepted by cat
```
A change never alters the plan before its time, so no limit starts again and nobody is rung twice.
Earlier offers, skips and holds stay as they were, apart from how those that are still open end. The
flags can differ.

## Shortest rings
A phone that rings for a second can't be answered, and it would use up that person's one offer. So a
person can have a `shortest_ring`. Here the desk has 1 second left when it comes to the boss:
```stet
  people = [
    Person { name: "ann", rings_for: 20s },
    Person { name: "boss", rings_for: 20s, shortest_ring: 5s },
  ]

  rules = [Rule { to: :party("boss") }, Rule { to: :fallback("vm") }]
  desk = Group { name: "desk", order: :in_turn, members: ["ann", "boss"], limit: 21s, rules }
  Console.print("{forwarding.plan(Directory(people, [desk]), Item { to: "desk", from: none })}")
```
```text
   0s  offer to ann: unanswered at 20s [desk -member-> ann]
  20s  skip boss: too little time [desk -member-> boss]
  20s  offer to boss: unanswered at 40s [desk -unanswered-> boss]
  40s  falls back to vm [desk -unanswered-> vm]
```
- They're skipped as `too_little_time` if the limits on that way leave less than their shortest ring,
  however soon they'd answer. Exactly that much is enough. The other reasons for a skip come first.
- The skip takes no time, and their rules for unanswered apply at once.
- Like a skip for being busy, it doesn't use up their one offer, so another membership, another rule
  or a hold can still make it. In a hold, it's their one try.
- The memberships and rules that led to it count as cut short by a limit. They're followed again by a
  way that comes later, or that comes at the same instant and leaves more time.
- An offer that's made can still end sooner, by an acceptance, a decline or an interruption.
- If they get no offer, they're flagged like anyone else whom a limit keeps from one. The flag blames
  the limit that left too little time, even if the plan ends before it runs out.

## What goes in
| Type | Fields |
|-|-|
| `Person` | `name`, `rings_for`, `shortest_ring` and `rules` |
| `Group` | `name`, `members` (people or groups), `order` (`:together` or `:in_turn`), `limit` for all the members, `member_limit` for each, `hold_time`, and `rules` |
| `Rule` | `to` (`:party(name)` or `:fallback(name)`), `limit`, and the three conditions below |
| `Item` | `to`, `from` (`none` if it's anonymous), `reason` for its arrival, `limit`, and a `fallback` for when nothing else takes it |
| `Status` | `:answers_after(delay)`, `:declines_after(delay)`, `:no_answer`, `:busy` or `:absent`. The first three are free. **A person with no status counts as `:no_answer`.** |
| `Change` | `person`, `at` (the time since the item's arrival) and their new `status`. Changes can be given in any order |

| A rule's condition | It applies if |
|-|-|
| `when: [:busy, :absent, :unanswered]` | that's why its owner didn't take the item |
| `from: :only(names)` or `:except(names)` | the item's sender is, or isn't, on the list |
| `arrived: [:direct, :member, :busy, :absent, :unanswered]` | that's why the item came to its owner: it was addressed to them, came through a group, or was forwarded for that cause |

Conditions, shortest rings, limits and hold times can be left out. Ring times, shortest rings, limits
and hold times have to be more than zero, so check one that comes from a user with
`Span.of(duration)`. Check a delay, or a change's time, with `Delay.of(duration)`.

Build a `Directory` once, and plan any number of items with it. It fails with a `DirectoryError` for
a name that's used twice or isn't defined, or a shortest ring that's longer than that person's ring
time. `plan` fails with a `PlanError` for an unknown recipient, a status or a change for anyone but a
person in the directory, or two changes for one person at one time.

## What comes out
| A `Plan`'s field | What it holds |
|-|-|
| `offers` | Each offer's `person`, `starts`, `ends`, `outcome` and `chain`, in order of their start |
| `skips` | Where the item arrived and wasn't offered, and `why` |
| `holds` | Each hold that takes any time, with its `group`, `starts`, `ends` and `chain`, in order of their start |
| `ending`, `ends` | `:accepted(person)`, `:fallback(…)`, `:failed(:nobody_left)` or `:failed(:out_of_time)`, and when |
| `unreachable` | Each `person` whom a limit keeps from an offer even if nobody answers, the `cutoff` that's to blame, and the `chain` that would have led there |

Times are counted from the item's arrival. `chain.hops()` lists each party on the way, with the
reason, the time, and the first limit above it to run out. Two plans, or two of their parts, are `==`
just when everything that you can read from them is, so that tells you whether planning again changed
anything.

## How rules unfold
- A person who's free when the item comes is offered it, and their rules apply when the ringing ends.
  Those of someone who's busy or absent apply at once, and that skip doesn't use up their one offer.
- A decline ends an offer as `declined`, and the person's rules for unanswered apply then. Becoming
  busy or absent ends it as `interrupted`, and their rules for that cause apply.
- A change takes effect before anything else at its instant. But a decline or a change is too late
  for an offer that rings out or is cut off at that instant. A delay counts from the offer's start, or
  from the change that set it if that's later.
- A group's rules apply when its members and any hold are done, or its `limit` runs out. It counts as
  absent if all of its members are then, as busy if none is free, and otherwise as unanswered. A person
  or a group keeps its cause while it goes through its rules.
- Every rule that applies is tried, in order, and each is followed to its end before the next. A
  fallback ends its owner's list.
- A fallback is passed over if it's beneath a group's member, or if anyone above it has another rule
  to try. So a member's voicemail never takes the group's call.
- If nobody accepts and no rule's fallback is used, the plan goes back to the last one that it passed
  over, of those that are beneath no member and whose limits haven't run out. That comes before the
  item's own fallback.
- A plan that would still fail gets to a fallback that it passed over beneath no member by another
  way, if there's one with no limits or members.
- A limit covers everything beneath it, however far that's forwarded. Then whoever set it goes on to
  their next member or rule.
- A rule that leads back up its own chain is skipped. Someone who's reached again by another way
  gets no second offer, but their rules for the new reason apply. A rule that has been followed or
  skipped before usually isn't tried again. But if that was only beneath a member, it gets another try
  from a way that's beneath none, so that a fallback beyond it can be used or gone back to.
- A way that comes to a person whose offer is open skips them as `in_progress`, and then waits.
  Whoever sent it goes on when that offer ends, or when a limit on the waiting way runs out. A group
  that tries its members together still tries the others at once.
- **A way waits only for a person's own offer.** One that comes to a group in progress, or to a person
  in progress who has no open offer, skips them and goes on at once. So if two groups that are tried
  together share a nested group, or a busy member whose stand-in is ringing, one's overflow can take
  the item during that ringing.

Without loops, changes or groups that try together, and if nobody answers, every free person whom a
way with no limits leads to gets an offer. If such a way leads to a fallback beneath no member, the
plan doesn't fail.

A group with a `hold_time` holds the item when its members are done, for its own people who have had
no offer yet and aren't on its chain. People in nested groups don't count, and it holds an item once.
- It tries each of them once, when they're free, as a member and with a fresh member limit. A group
  in turn tries the first listed who's free, and one together tries all who are. It looks again when
  that try, with all its forwarding, is over.
- It waits for someone who's busy, whether or not they're known to come free, unless they've had an
  offer by another way since it began. It stops when none of those left is free or to be waited for,
  or the hold time has passed. A try that's under way then runs on.
- The group's `limit`, and those above it, cover the hold. If one keeps it from beginning a hold for
  someone, the way there counts as cut short, so a later way can get back to the group for its hold.

A person is flagged if they'd get an offer with all the limits lifted, and with the same declines,
changes and hold times. If there are no changes, they're also flagged if going on from where a limit
stopped the item leads to them, or if they were skipped for too little time. With `arrived` conditions
it matters which way comes first, and that leaves a very rare gap. Lifting just some limits can reach a
person who isn't flagged, and a flagged person may be one whom no longer limit would reach.

To find the limit that a flag blames, with or without changes, take the last party before that person
on the flag's chain that the item really came to. The flag blames the limit that last kept the item
from going on from there along that chain, which includes keeping a hold from beginning. If none did,
it blames a limit that changed the item's course before that. For someone who was skipped for too
little time, it blames the limit that left too little. **Lifting the blamed limit isn't always
enough,** since another may then stop the item.

NOTES.md has the finer points, such as ties.

## What's proved, and what's tested
These are proved of `plan`, for every directory, item and set of statuses and changes.
- **It returns.** It doesn't run for ever, however the rules loop, and doesn't panic, short of
  running out of memory or taking 2^63 steps. All that it refuses is an unknown recipient, a status
  or a change for anyone but a known person, and two changes for one person at one time.
- **Nobody gets two offers,** and no offer starts or is open while its person is busy or absent.
- **Each offer's chain is true.** A true chain starts at the recipient and has no loop. Each step is a
  membership, or a rule that applies and comes after no fallback that does. The rule's cause is one
  that its owner had while the item was with them.
- **Limits cut offers off.** An offer starts before any limit on its chain runs out. It lasts until
  its ringing ends, its person declines or stops being free, one of those limits runs out or someone
  accepts, whichever is first. The plan ends by the item's limit, and no offer outlasts the plan.
- **Limits cut holds off.** A hold is by a group that has a hold time, at the end of a true chain. It
  outlasts neither that group's limit, nor any above it, nor the plan. That it keeps to its hold time
  is only tested.
- **Nobody is offered the item with less time left than their shortest ring.** Whoever is skipped for
  too little time is free, and at the end of a true chain whose limits do leave less than that.
- **A way that skips a ringing person waits.** After a skip as `in_progress`, whoever sent the item
  tries nobody else until that offer ends, or a limit on the way runs out. A group that tries its
  members together still tries the others. If the offer starts at the skip's own instant, this is
  proved only for a person who's always free and has no shortest ring.
- **An acceptance is that person's answer,** during their offer. No offer stays open past the time
  when its person would answer.
- **A fallback is the item's own, or that of a rule that applies** at the end of a true chain, beneath
  no member. No limit on that chain has run out when the plan ends, which is checked on every call.
- **A plan fails only if the item has no fallback.** It's out of time just when it fails at the item's
  limit.
- **A fallback that's listed as passed over isn't wasted.** A plan never fails, or uses the item's own
  fallback, while it lists one that's beneath no member and still in time. That a fallback which the
  rules lead to is used or listed at all is only tested.
- **A flag is for a person who has no offer,** is free at some time, and is at the end of a true chain.
- **If nobody accepts, each person who's always free, and whom the rules lead to, has an offer or a
  flag.** That leaves out the ways that depend on an `arrived` condition, or on a cause that changes.
  Which of the two they get isn't proved, and a flagged person may have had another way with time to
  spare (NOTES.md).
- **If nobody accepts, each flag blames a limit that ran out,** or that left someone too little time.
  For a limit that's looked up by the flag's chain, that's checked on every call. That it's the one
  which the rule above gives is only tested.
- **If nobody accepts, the plan ends when its last offer or hold does,** or at once if it has none.

These rules share two gaps. They count a group's or a rule's limit from the time that the chain gives
for its step. Those times are proved to be in order, but that each is when the item really came is
only tested. And the rules about skips and holds cover those that the plan lists. That it lists them
all, and each skip with the right reason, is only tested.

The claims are in forwarding.stet, and core/situation.stet and core/presence.stet define their terms
from what you gave, without calling the planner. The one about waiting is on `Run.step`, in
core/unfold.stet.

`Directory` is proved to refuse just the names that are used twice or aren't defined, and the shortest
rings that are longer than their ring times, and to hold what you gave it. It and the package's other
calls are proved to pass their bounds checks, unless a count overflows, as with 2^32 parties.
`stet add` still mentions those counts, the `panic` for a 2^63rd step, and the loops whose end takes a
claim to prove.

These are only tested:

| What | How |
|-|-|
| The order of offers and when each starts, together or in turn, and each one's `outcome`. The time of each step in a chain, and that a way which waits goes on as soon as it may. Who is offered where an `arrived` condition decides it, and before an acceptance. Ties and skips. That a rule's fallback is used when it's due, which are passed over, and which of those a plan goes back to, and when | Examples, and a plain replay of the rules (tests/replay.tests), which has to give the same plan, apart from who's flagged, on random directories full of loops. A second, recursive model checks those without loops |
| When a hold begins and stops, whom it tries and when, and that a group holds only once. The cause that rules apply for where statuses change | Examples, and the same replay on random directories with declines, changes and holds |
| That a skip for too little time is listed, comes after the other reasons, takes no time and leaves the offer for another way | Examples, and the same replay on random directories with shortest rings |
| That a later way follows what a limit cut short, or what was followed only beneath a member, and gets a group the hold that a limit kept from it | Examples, the replay, and the recursive model, which follows every way afresh |
| That a way with no limits gets each free person an offer, and keeps the plan from failing if it leads to a fallback | Examples, and random directories in turn, without loops or changes |
| That a change never alters the plan before its time | Those random directories, planned with and without each change |
| That whoever would get an offer without the limits is flagged, whatever the `arrived` conditions and changes, and that an answer changes no flag | Random directories full of loops |
| That a flagged person would get an offer without the limits | Random trees, and random loops that have changes or no `arrived` conditions. Otherwise it can very rarely be false (see above) |
| Which of the limits that ran out a flag blames | Examples, random trees, and the replay on random directories with loops, holds, changes and shortest rings |
| That plans and their parts are equal just when they read the same | Random directories, and slow/compare.sh, which adds the package to a program |
| The text of a plan or an error | Examples |

## Size
The package sets no limit. test/large.stet plans for a group or a chain of 100,000 people in about
0.2 s, and for 500 people who all forward to each other in about 1 s. If there are changes, or any rule
has an `arrived` condition, and a limit runs out, the flags take a second pass, which about doubles
the time. A hold for 100,000 people with a change each takes about 0.2 s, and 100,000 holds 0.6 s.
Skipping and flagging 100,000 people for too little time takes about 0.1 s.

If there are changes, a group that has rules looks through its members and nested groups for its
cause, until it finds someone who's free. So groups with rules that are nested 10,000 deep take 1 s,
and 30,000 deep take 11 s.

Coming to a party again takes time in proportion to the chain's length, and to that party's members
and rules. So a chain whose people all forward to one operator as well takes 0.2 s for 10,000 people,
and 40 s for 100,000. A group that overflows to a member comes to each of their stand-ins again, which
takes 0.6 s for a chain of 20,000.

Printing a plan spells out every chain, and `==` goes through them all, so comparing two plans for a
chain of 10,000 people takes 0.4 s. It recurses, and runs out of stack on a chain of a few million.
