# forwarding
A Stet package that works out who is tried, and when, as a call, a request or an assignment is
passed along. You give it each person's and group's forwarding rules, and everyone's status. It
returns a timeline of offers that ends with an acceptance, a fallback or a failure, and flags the
people whom a time limit keeps from ever being tried. It only plans: it reads no clock and sends
nothing.

Add it to your program with `stet add PATH/TO/THIS/FOLDER local/forwarding`.

```stet
import local/forwarding { Directory, Group, Item, Person, Rule, Status }

fn main() {
  people = [
    Person { name: "ann", rings_for: 15s, rules: [Rule { when: [:busy], to: :party("desk") }] },
    Person { name: "bob", rings_for: 20s, rules: [Rule { to: :party("ann") }] },
    Person { name: "cat", rings_for: 20s },
    Person { name: "dan", rings_for: 20s },
  ]

  desk = Group {
    name: "desk",
    order: :in_turn,
    members: ["bob", "cat", "dan"],
    limit: 30s,
    rules: [Rule { to: :fallback("voicemail") }],
  }

  directory = Directory(people, [desk])
  statuses = Map<Text, Status>.of_pairs([("ann", :busy), ("cat", :answers_after(12s))])
  plan = forwarding.plan(directory, Item { to: "ann", from: "a customer" }, statuses)
  Console.print("{plan}")
}
```
```text
   0s  skip ann: busy [ann]
   0s  offer to bob: unanswered at 20s [ann -busy-> desk -member-> bob]
  20s  skip ann: circular [ann -busy-> desk -member-> bob -unanswered-> ann]
  20s  offer to cat: cut off by the limit of desk at 30s [ann -busy-> desk -member-> cat]
  30s  falls back to voicemail [ann -busy-> desk -unanswered-> voicemail]
never reached: dan, because of the limit of desk at 30s [ann -busy-> desk -member-> dan]
```
demo/main.stet is a larger example.

## What goes in
| Type | Fields |
|-|-|
| `Person` | `name`, `rings_for` and `rules` |
| `Group` | `name`, `members` (people or groups), `order` (`:together` or `:in_turn`), `limit` for all the members, `member_limit` for each, and `rules` |
| `Rule` | `to` (`:party(name)` or `:fallback(name)`), `limit`, and the three conditions below |
| `Item` | `to`, `from` (`none` if it's anonymous), `reason` for its arrival, `limit`, and a `fallback` for when nothing else takes it |
| `Status` | `:answers_after(delay)`, `:no_answer`, `:busy` or `:absent`. **A person with no status counts as `:no_answer`.** |

| A rule's condition | It applies if |
|-|-|
| `when: [:busy, :absent, :unanswered]` | that's why its owner didn't take the item |
| `from: :only(names)` or `:except(names)` | the item's sender is, or isn't, on the list |
| `arrived: [:direct, :member, :busy, :absent, :unanswered]` | that's why the item came to its owner: it was addressed to them, came through a group, or was forwarded for that cause |

Conditions and limits can be left out. Ring times and limits have to be more than zero, so check one
that comes from a user with `Span.of(duration)`, and a delay with `Delay.of(duration)`.

Build a `Directory` once, and plan any number of items with it. It fails with a `DirectoryError` for
a name that's used twice or isn't defined. `plan` fails with a `PlanError` for an unknown recipient,
or a status for anyone but a person in the directory.

## What comes out
| A `Plan`'s field | What it holds |
|-|-|
| `offers` | Each offer's `person`, `starts`, `ends`, `outcome` and `chain`, in order of their start |
| `skips` | Where the item arrived and wasn't offered, and `why` |
| `ending`, `ends` | `:accepted(person)`, `:fallback(…)`, `:failed(:nobody_left)` or `:failed(:out_of_time)`, and when |
| `unreachable` | Each free `person` who gets no offer even if nobody answers, the `cutoff` that's to blame, and the `chain` that would have led there |

Times are counted from the item's arrival. `chain.hops()` lists each party on the way, with the
reason, the time, and the first limit above it to run out.

## How rules unfold
- A person who's free is offered the item, and their rules apply when the ringing ends. Those of
  someone who's busy or absent apply at once.
- A group's rules apply when its members are done, or its `limit` runs out. It counts as absent if
  all of its members are, as busy if none is free, and otherwise as unanswered.
- Every rule that applies is tried, in order, and each is followed to its end before the next. A
  fallback ends its owner's list.
- A fallback is passed over if it's beneath a group's member, or if anyone above it has another rule
  to try. So a member's voicemail never takes the group's call.
- If nobody accepts and no rule's fallback is used, the plan goes back to the last one that it passed
  over, of those that are beneath no member and whose limits haven't run out. That comes before the
  item's own fallback.
- A limit covers everything beneath it, however far that's forwarded. Then whoever set it goes on to
  their next member or rule.
- A rule that leads back up its own chain is skipped. Someone who's reached again by another way
  gets no second offer, but their rules for the new reason apply. A rule that has been followed or
  skipped before usually isn't tried again.
- A way that comes to a person whose offer is open skips them as `in_progress`, and then waits.
  Whoever sent it goes on when that offer ends, or when a limit on the waiting way runs out. A group
  that tries its members together still tries the others at once.
- **A way waits only for a person's own offer.** One that comes to a group in progress, or to a person
  in progress who has no open offer, skips them and goes on at once. So if two groups that are tried
  together share a nested group, or a busy member whose stand-in is ringing, one's overflow can take
  the item during that ringing.

A person is flagged if they'd get an offer with all the limits lifted, or if going on from where a
limit stopped the item leads to them. With `arrived` conditions it matters which way comes first, and
that leaves a very rare gap. Lifting just some limits can reach a person who isn't flagged, and a
flagged person may be one whom no longer limit would reach.

NOTES.md has the finer points, such as ties.

## What's proved, and what's tested
These are proved of `plan`, for every directory, item and set of statuses. The claims are in
forwarding.stet, and core/situation.stet defines their terms from the people and groups that you
gave, without calling the planner. The one about waiting is on `Run.step`, in core/unfold.stet.
- **It returns.** It doesn't run for ever, however the rules loop, and doesn't panic, short of
  running out of memory or taking 2^63 steps. A name is all that it refuses: an unknown recipient, or
  a status for anyone but a known person.
- **Nobody gets two offers,** and nobody who's busy or absent gets one.
- **Each offer's chain is true.** It runs from the recipient to that person without a loop, and each
  step is a membership, or a rule that applies and comes after no fallback that does. That includes
  a group's cause, however groups nest.
- **Limits hold.** Each cutoff on that chain is the first to run out of the limits that you set above
  it. The offer starts before then, and lasts until its ringing ends, its cutoff comes or someone
  accepts, whichever is first. The plan ends by the item's limit, and no offer outlasts the plan.
- **Nobody goes on too soon.** Whoever has skipped a person as `in_progress` takes no further step
  while that person's offer is open and the way to them has time. A group's members together count
  as one step. That such a way is skipped for that reason, and goes on as soon as it may, is only
  tested.
- **An acceptance is that person's answer,** during their offer. No offer stays open past the time
  when its person would answer.
- **A fallback is the item's own, or that of a rule that applies** at the end of a true chain, in time
  and beneath no member. A plan fails only if the item has no fallback, and is out of time just when
  it fails at the item's limit.
- **No fallback is wasted.** A plan never fails, or uses the item's own fallback, while it lists one
  as passed over that's beneath no member and still in time.
- **A flag is for a free person who has no offer,** at the end of a true chain.
- **Nobody is left out,** in a plan that nobody accepts. Each free person whom the rules lead to has
  an offer or a flag, each flag blames a limit that had run out by the end, and the plan ends when its
  last offer does, or at once if it has none. This proof leaves out the ways that depend on an
  `arrived` condition. It doesn't say that every way to a flagged person runs out of time, and where
  ways meet or loop, one may not (NOTES.md).

`Directory` is proved to refuse just the names that are used twice or aren't defined, and to hold
what you gave it. It and the package's other calls are proved to pass their bounds checks, unless a
count overflows, as with 2^32 parties. `stet add` still mentions those counts, the `panic` for a
2^63rd step, and the four loops whose end takes a claim to prove.

These are only tested:

| What | How |
|-|-|
| The order of offers and when each starts, together or in turn, and each one's `outcome`. Who is offered where an `arrived` condition decides it, and before an acceptance. Ties and skips. That a rule's fallback is used when it's due, which are passed over, and which of those a plan goes back to, and when | Examples, and a plain replay of the rules (tests/replay.tests), which has to give the same plan, apart from flags, on random directories full of loops. A second, recursive model checks those without loops |
| That whoever would get an offer without the limits is flagged, whatever the `arrived` conditions, and that an answer changes no flag | Random directories full of loops |
| That a flagged person would get an offer without the limits | Random trees, and random loops with no `arrived` conditions. Otherwise it can very rarely be false (see above) |
| Which of the limits that ran out a flag blames | Examples, and random trees |
| The text of a plan or an error | Examples |

## Size
The package sets no limit. test/large.stet plans for a group or a chain of 100,000 people in about
0.2 s, and for 500 people who all forward to each other in about 1 s. If any rule has an `arrived`
condition and a limit runs out, the flags take a second pass, which about doubles the time.

Coming to a party again takes time in proportion to the chain's length, and to that party's members
and rules. So a chain whose people all forward to one operator as well takes 0.2 s for 10,000 people,
and 40 s for 100,000. Printing a plan spells out every chain, and `==` on a chain recurses, so with
chains tens of thousands of hops long, read the fields instead.
