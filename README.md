# forwarding
This Stet package works out who is tried, and when, as a call, a request or an assignment is passed
along. You give it each person's and group's forwarding rules, and say who is busy or away. It gives
you a plan: a timeline of offers that ends with an acceptance, a fallback such as a voicemail, or a
failure. The plan also flags the people whom a time limit keeps from ever being tried.

Nobody is offered the same item twice, however the rules loop. The package only plans, so it reads no
clock and sends nothing.

## Planning an item
Add the package to your program with `stet add PATH/TO/THIS/FOLDER local/forwarding`. Then build a
`Directory` of people and groups, and call `plan` for each item that arrives.

In this program, Ann is busy and forwards to the desk. The desk has 30 seconds to try three people in
turn, and then goes to voicemail.
```stet
import local/forwarding { Change, Directory, Group, Item, Person, Rule, Status }

fn main() {
  people = [
    Person { name: "ann", rings_for: 15s, rules: [Rule { when: [:busy], to: :party("desk") }] },
    Person { name: "bob", rings_for: 20s, rules: [Rule { to: :party("ann") }] },
    Person { name: "cat", rings_for: 20s },
    Person { name: "dan", rings_for: 20s },
  ]

  desk = Group {
    name: "desk",
    order: :in_turn,
    members: ["bob", "cat", "dan"],
    limit: 30s,
    rules: [Rule { to: :fallback("voicemail") }],
  }

  directory = Directory(people, [desk])
  statuses = Map<Text, Status>.of_pairs([("ann", :busy), ("cat", :answers_after(12s))])
  item = Item { to: "ann", from: "a customer" }
  plan = forwarding.plan(directory, item, statuses)
  Console.print("{plan}")
}
```
```text
   0s  skip ann: busy [ann]
   0s  offer to bob: unanswered at 20s [ann -busy-> desk -member-> bob]
  20s  skip ann: circular [ann -busy-> desk -member-> bob -unanswered-> ann]
  20s  offer to cat: cut off by the limit of desk at 30s [ann -busy-> desk -member-> cat]
  30s  falls back to voicemail [ann -busy-> desk -unanswered-> voicemail]
never reached: dan, because of the limit of desk at 30s [ann -busy-> desk -member-> dan]
```
Each line begins with the time since the item arrived, and ends with the *chain* that brought it
there. Cat would have answered after 12 seconds, but the desk's limit ran out first. Dan is flagged,
since that limit leaves no time for him. demo/main.stet is a larger example.

### What you give it
| Type | Fields |
|-|-|
| `Person` | `name`, `rings_for`, `shortest_ring` and `rules` |
| `Group` | `name`, `members` (people or groups), `order` (`:together` or `:in_turn`), `limit` for all the members, `member_limit` for each, `hold_time`, and `rules` |
| `Rule` | `to` (`:party(name)` for a person or a group, or `:fallback(name)`), `limit`, and the three conditions below |
| `Item` | `to`, `from` (`none` if it's anonymous), `reason` for its arrival, `limit`, and a `fallback` for when nothing else takes it |
| `Status` | `:answers_after(delay)`, `:declines_after(delay)`, `:no_answer`, `:busy` or `:absent`. Someone with one of the first three is *free*. **A person with no status counts as `:no_answer`.** |
| `Change` | `person`, `at` (the time since the item's arrival) and their new `status`. Changes can be given in any order |

| A rule's condition | It applies if |
|-|-|
| `when: [:busy, :absent, :unanswered]` | that's why its owner didn't take the item |
| `from: :only(names)` or `:except(names)` | the item's sender is, or isn't, on the list |
| `arrived: [:direct, :member, :busy, :absent, :unanswered]` | that's why the item came to its owner: it was addressed to them, came through a group, or was forwarded for that cause |

Conditions, shortest rings, limits and hold times can be left out. Ring times, shortest rings, limits
and hold times have to be more than zero, so check one that comes from a user with
`Span.of(duration)`. Check a delay, or a change's time, with `Delay.of(duration)`.

Build a `Directory` once, and plan any number of items with it. It fails with a `DirectoryError` for
a name that's used twice or isn't defined, or a shortest ring that's longer than that person's ring
time. `plan` fails with a `PlanError` for an unknown recipient, a status or a change for anyone but a
person in the directory, or two changes for one person at one time.

### What you get back
| A `Plan`'s field | What it holds |
|-|-|
| `offers` | Each offer's `person`, `starts`, `ends`, `outcome` and `chain`, in order of their start |
| `skips` | Where the item arrived and wasn't offered, and `why` |
| `holds` | Each hold that takes any time, with its `group`, `starts`, `ends` and `chain`, in order of their start |
| `ending`, `ends` | `:accepted(person)`, `:fallback(…)`, `:failed(:nobody_left)` or `:failed(:out_of_time)`, and when |
| `unreachable` | Each `person` whom a limit keeps from an offer even if nobody answers, the `cutoff` that's to blame, and the `chain` that would have led there |

Times are counted from the item's arrival. `chain.hops()` lists each party on the way, with the
reason, the time, and the first limit above it to run out. Two plans, or two of their parts, are `==`
just when everything that you can read from them is, so that tells you whether planning again changed
anything.

## The everyday rules
- **People.** Someone who's free is offered the item, and their rules apply when the ringing ends.
  Someone who's busy or absent is skipped, and their rules apply at once.
- **Rules.** Every rule that applies is tried, in order, and each is followed to its end before the
  next. A fallback ends its owner's list.
- **Groups.** A group tries its members together or in turn, and each member's own rules are followed.
  The group's rules apply when they're all done, or its `limit` runs out. For those rules, the group
  counts as absent if all of its members are then, as busy if none is free, and otherwise as
  unanswered.
- **Limits.** A limit covers everything beneath it, however far that's forwarded. When it runs out,
  whoever set it goes on to their next member or rule. The item's limit cuts off even the recipient's
  own voicemail, but nothing cuts off the item's own fallback.
- **One offer each.** An offer that was cut off still counts, and a skip doesn't. If the item comes
  back to someone who has had their offer, they're skipped, but their rules for the new reason apply.
- **Loops.** A rule that leads back up its own chain is skipped. A rule that has been followed or
  skipped before usually isn't tried again.
- **Fallbacks.** A fallback is passed over if anyone above it still has a rule to try. It's also passed
  over if it's beneath a group's member, so a member's voicemail never takes the group's call.

If nobody accepts, the plan ends with the first of these that it can:
1. It uses the fallback that the rules ended at.
2. It goes back to the last fallback that it passed over, of those that are beneath no member and have
   no limit above them that has run out.
3. It uses the item's own fallback.
4. It takes a last look for a way with no limits or members to a fallback that it passed over beneath
   no member.
5. It fails.

## Planning again
When someone declines or their status changes, plan the same item again. Give the statuses that it
arrived to, and all the changes since. If Bob declines 3 seconds into the first example, add this to
its `main`:
```stet
  changes = [Change { person: "bob", at: 3s, status: :declines_after(0s) }]
  Console.print("{forwarding.plan(directory, item, statuses, changes)}")
```
```text
   0s  skip ann: busy [ann]
   0s  offer to bob: declined at 3s [ann -busy-> desk -member-> bob]
   3s  skip ann: circular [ann -busy-> desk -member-> bob -unanswered-> ann]
   3s  offer to cat: accepted at 15s [ann -busy-> desk -member-> cat]
  15s  accepted by cat
```
A change never alters the plan before its time, so no limit starts again and nobody is rung twice.
Earlier offers, skips and holds stay as they were, apart from how those that are still open end. The
flags can differ.

A decline ends an offer as `declined`, and the person's rules for unanswered apply then. Becoming busy
or absent ends it as `interrupted`, and their rules for that cause apply. The delay in a status counts
from the offer's start, or from the change that set it if that's later.

## Holding for someone who's busy
A group with a `hold_time` holds the item once its members are done, and before its rules apply. It
holds for its own people who have had no offer yet and aren't on its chain. People in nested groups
don't count, and a group holds an item only once.
- It tries each of them once, when they're free, as a member and with a fresh member limit. A group
  in turn tries the first listed who's free, and one together tries all who are. It looks again when
  that try, with all its forwarding, is over.
- It waits for someone who's busy, whether or not they're known to come free. It stops when there's
  nobody left to try or to wait for, or the hold time has passed. A try that's under way then runs on.
- The group's `limit`, and those above it, cover the hold.

## Shortest rings
A phone that rings for a second can't be answered, and it would use up that person's one offer. So a
person can have a `shortest_ring`. In this `main`, the desk has 1 second left when it comes to the
boss:
```stet
  people = [
    Person { name: "ann", rings_for: 20s },
    Person { name: "boss", rings_for: 20s, shortest_ring: 5s },
  ]

  rules = [Rule { to: :party("boss") }, Rule { to: :fallback("vm") }]
  desk = Group { name: "desk", order: :in_turn, members: ["ann", "boss"], limit: 21s, rules }
  Console.print("{forwarding.plan(Directory(people, [desk]), Item { to: "desk", from: none })}")
```
```text
   0s  offer to ann: unanswered at 20s [desk -member-> ann]
  20s  skip boss: too little time [desk -member-> boss]
  20s  offer to boss: unanswered at 40s [desk -unanswered-> boss]
  40s  falls back to vm [desk -unanswered-> vm]
```
A person is skipped as `too_little_time` if the limits leave less than their shortest ring, however
soon they'd answer. Exactly that much is enough, a hold time isn't a limit, and the other reasons for a
skip come first. The skip takes no time, and their rules for unanswered apply at once. Another
membership, another rule or a hold can still make their offer. An offer that's made can end sooner, by
an acceptance, a decline or an interruption.

## Flags
A person is flagged if they get no offer, and would get one with all the limits lifted. That's worked
out as if nobody answered, with the same declines, changes and hold times. So the flags are about this
item and these statuses, and aren't a check of the whole directory.

A flag usually blames the limit that stopped the item on its way to that person, or that left them too
little time. **Lifting that limit isn't always enough,** since another may then stop the item.

With `arrived` conditions it matters which way comes first, and that leaves a very rare gap. Lifting
just some limits can reach a person who isn't flagged, and a flagged person may be one whom no longer
limit would reach.

## What may surprise you
- A sender can be offered their own item, since `from` matters only to the rules' conditions.
- A fallback rule's own `limit` does nothing. Only the limits above that rule count.
- The item's `reason` matters only to `arrived` conditions, so `:member` doesn't pass over a voicemail.
- A hold waits for a busy person even if its member limit is too short to ring them.
- A way that comes to a person who's ringing by another way skips them as `in_progress`, and waits.
  Whoever sent it goes on when that offer ends, or when a limit on the waiting way runs out.
- **A way waits only for a person's own offer.** One that comes to a group in progress, or to a person
  in progress who has no open offer, skips them and goes on at once. So if two groups that are tried
  together share a nested group, or a busy member whose stand-in is ringing, one's overflow can take
  the item during that ringing.

NOTES.md has the rarer rules, such as what happens in a tie, when a rule is followed again, and exactly
which limit a flag blames.

## What's proved, and what's only tested
The compiler proves these for every directory, item, status and change.
- **You always get an answer.** `plan` doesn't loop for ever or crash, unless it runs out of memory or
  takes 2^63 steps. It refuses only the mistakes that are listed above for a `PlanError`.
- **Nobody is rung twice,** or while they're busy or absent, or with less time left than their shortest
  ring. Anyone who's skipped for too little time was free, and did have too little.
- **Chains tell the truth.** The chain of an offer, a hold, a flag or the final fallback starts at the
  recipient and has no loop. It goes only by your memberships, and by rules that applied.
- **Offers end when they should.** An offer lasts until it rings out, its person declines or stops
  being free, a limit above it runs out, or someone accepts.
- **Limits are kept.** No offer or hold outlasts a limit above it, or the plan, and no hold outlasts its
  group's limit. The plan ends by the item's limit.
- **An acceptance is real.** That person did answer during their offer, and no answer is ignored.
- **Nobody moves on from a ringing phone.** Whoever sends the item to someone who's already ringing
  waits, until that offer ends or a limit on the way runs out. Members who are tried together are still
  all tried at once. If the ringing starts at that very instant, this is proved only for a person who's
  always free and has no shortest ring.
- **The fallback is one that you set,** on the item or in a rule that applied, and is never beneath a
  member. That no limit above it has run out is checked on every call.
- **A caller isn't dropped with a fallback at hand.** A plan fails only if the item has no fallback. It
  neither fails nor uses the item's own while it lists a passed-over one that could still take the
  item. It fails as `out_of_time` just when it does so at the item's limit.
- **A flag is never for someone who has an offer,** or who's never free.

These are proved for a plan in which nobody accepts.
- **Nobody is forgotten.** Anyone who's always free, and whom the rules lead to, gets an offer or a
  flag. Which of the two isn't proved, and nor are ways that depend on an `arrived` condition or on a
  cause that changes.
- **A flag blames a limit that did run out,** or that left someone too little time. For a limit that's
  looked up by the flag's chain, that's checked on every call.
- **The plan doesn't linger.** It ends when its last offer or hold does, or at once if it has none.

`Directory` is proved to hold what you gave it, and to refuse just the mistakes that are listed above.
It and the package's other calls pass their bounds checks, unless a count overflows, as with 2^32
parties. `stet add` still mentions those counts, the `panic` for a 2^63rd step, and the loops whose end
takes a claim to prove.

The proofs have two gaps. They count each limit from the time that the chain gives for its step, and
don't show that this is when the item really came. They also cover only the skips and holds that a plan
lists, and don't show that it lists them all. Both of those are tested, along with the rest of this
table.

The tests use examples, and random directories. The *replay* is a slow, plain version of the rules,
which has to give the same plan, apart from who's flagged, on directories that are full of loops. The
*recursive model* is a second one, for directories without loops.

| What's only tested | How |
|-|-|
| Who is offered the item, in what order and when, and each offer's `outcome`. The times in a chain, ties, and the cause that rules apply for where statuses change | Examples, the replay and the recursive model |
| Which skips are listed and why, and that a way which waits goes on as soon as it may | Examples and the replay |
| That a fallback is used when it's due, which are passed over, and which one a plan goes back to | Examples, the replay and the recursive model |
| When a hold begins and stops, that it keeps to its hold time, whom it tries, and that a group holds only once | Examples, the replay and the recursive model |
| When a rule or a membership is followed again | Examples, the replay and the recursive model |
| That a way with no limits gets each free person an offer, and keeps the plan from failing if it leads to a fallback | Examples, and random directories in turn, without loops or changes |
| That a change never alters the plan before its time | Random directories, planned with and without each change |
| That whoever would get an offer without the limits is flagged, and that an answer changes no flag | Random directories full of loops |
| That a flagged person would get an offer without the limits, apart from the gap under Flags | Random trees, and random loops that have changes or no `arrived` conditions |
| Which of the limits that ran out a flag blames | Examples, random trees and the replay |
| That plans and their parts are equal just when they read the same | Random directories, and slow/compare.sh, which adds the package to a program |
| The text of a plan or an error | Examples |

## Size and speed
The package sets no limit. test/large.stet plans for a group or a chain of 100,000 people in about
0.2 s, and for 500 people who all forward to each other in about 1 s. If there are changes, or any rule
has an `arrived` condition, and a limit runs out, the flags take a second pass, which about doubles
the time. A hold for 100,000 people with a change each takes about 0.2 s, and 100,000 holds 0.6 s.
Skipping and flagging 100,000 people for too little time takes about 0.1 s.

If there are changes, a group that has rules looks through its members and nested groups for its
cause, until it finds someone who's free. So groups with rules that are nested 10,000 deep take 1 s,
and 30,000 deep take 11 s.

Coming to a party again takes time in proportion to the chain's length, and to that party's members
and rules. So a chain whose people all forward to one operator as well takes 0.2 s for 10,000 people,
and 40 s for 100,000. A group that overflows to a member comes to each of their stand-ins again, which
takes 0.6 s for a chain of 20,000.

A group in turn with a member limit, whose members each forward to the next, takes time and memory by
the square of its size. For 4,000 people that's 2 million skips and about 5 s, and it takes as long if
the first one answers.

Printing a plan spells out every chain, and `==` goes through them all, so comparing two plans for a
chain of 10,000 people takes 0.4 s. It recurses, and runs out of stack on a chain of a few million.

## Finding your way around the code
| Where | What's there |
|-|-|
| forwarding.stet | All that callers can use, and the claims about `plan`. core/situation.stet and core/presence.stet define their terms from what you gave, without calling the planner |
| core/planner.stet | It checks the input, plans as if nobody answered (core/unfold.stet), and cuts that short at the first answer |
| core/run.stet and core/run/ | They play the rules forward in time. The claim about waiting is on `Run.step` |
| core/walk.stet and core/history.stet | They keep where the item has been, and what has happened to it |
| core/ending.stet | It chooses the fallback or the failure |
| core/flags.stet and core/blame.stet | They find whom to flag, and which limit to blame |
| tests/ | The examples are there by topic, with replay.tests, model.tests and the random directories of worlds.tests |
