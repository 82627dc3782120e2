# Notes

## Rules that must always hold
1. Nobody is offered the same item twice, however the rules loop.
2. When a time limit runs out, everything that was forwarded beneath it stops, and so does a hold. A
   plan never ends at a rule's fallback once a limit above that rule has run out.
3. Every plan ends, with an acceptance, a fallback or an explicit failure.
4. Each offer shows the chain that led to it, and every step of it is a rule or a membership that
   applies to this item.
5. No offer is open while its person is busy or absent.
6. The first person to answer gets the item, and nobody is tried after that.
7. Someone who gets no offer, and would get one with all the limits lifted, is flagged. Nobody who gets
   an offer is. A hold time isn't a limit.
8. A plan never fails, or uses the item's own fallback, while it lists a passed-over fallback that's
   beneath no member and still in time.
9. Whoever sends the item to someone who's ringing doesn't go on until that ringing ends, or a limit
   on that way runs out.
10. A change never alters the plan before its time. Earlier offers, skips and holds stay as they were,
    apart from how those still open end. Flags may differ.
11. Nobody is offered the item with less time left than their shortest ring.
12. Without loops, changes or groups that try together, and if nobody answers, every free person whom a
    way with no limits leads to gets an offer. If such a way leads to a fallback beneath no member, the
    plan doesn't fail. This doesn't cover a plan that lasts `forever`.

## Other rules that a user would notice
These add to README.md, and use its terms.

### Names and conditions
- Names and senders are compared exactly as they're spelled. An anonymous sender is on no list, and
  an empty `when`, `arrived` or `:only` list matches nothing.
- A group's cause comes from its members' own statuses, through any nested groups, and not from
  those that they forward to. A group with no members is absent. A person or a group keeps its cause
  while it goes through its rules.
- A limit that's left out is `forever`, the longest Duration. A plan that gets that far is out of
  time, so whoever comes after a ringing or a hold that lasts `forever` is flagged.

### Things that happen at one instant
- Nothing starts at the instant that its limit runs out, not even a fallback rule. When two limits run
  out together, the outer one is blamed.
- An answer, a decline or a change is too late for an offer that rings out or is cut off at that
  instant.
- Otherwise a change takes effect before anything else at its instant, and so replaces its person's own
  answer or decline. A change to the same status starts its delay again.
- Of two answers, the one to the earlier offer wins. In a group that's the person who's listed first,
  and its own people come before those of a group inside it. No other offer starts at that instant,
  though a skip may be listed there, and so may an earlier offer that was declined at once.
- A decline or an interruption at the instant that someone else accepts stands, as ringing out does,
  and the offer isn't `withdrawn`.
- Members who are tried together all get the item before any of them forwards it.
- A party that's done, or whose limit runs out, lets go of the item before anyone passes it on. So a
  way that comes as someone's ringing ends finds them `in_progress` only if they have a rule to follow,
  and time for it.

### Ways that meet
- Where two ways lead to a party at once, the first to arrive has it, under that way's limits. The
  other is skipped as `in_progress`, and doesn't take over later, even if it waited. So if the first
  way's limit cuts a group off, its other members can be flagged, though the second way has no limit.
- A party is in progress until all that it has sent the item to is done, and while it waits. So someone
  who comes free while their own stand-in is still being tried is skipped. That uses up a hold's one
  try of them, but not their one offer.
- Waiting neither lengthens nor shortens the offer. The waiting way doesn't follow that person's
  rules, nor wait for those that they forward to. A group that tries its members together still tries
  the others at once.
- When the offer ends, that person's next rule is followed before a way that waited tries anyone.
  That's one step, so if the rule leads to a group, its members come after the waiting way's next.

### Following a rule or a membership again
- A rule or a membership that has been followed to its end, or skipped as `circular` or `in_progress`,
  isn't followed again for that item. That includes one that led to someone who was busy or absent, so
  coming free doesn't bring the item back, and it takes a hold or another way to offer it to them.
  There are three exceptions:
  - **A limit cut it short.** That's so if a limit left anyone beyond it with members or rules to try,
    left someone there too little time, or kept a group there from beginning a hold for someone. It's
    followed again by a way that comes later than the last one did, or at the same instant with more
    time, counting the rule's or the group's own limits. A way that passes it by, for want of more time,
    is cut short too. So a group that's reached again goes on with the members that it hadn't got to,
    or with its hold, and its limit starts afresh.
  - **It's a rule that was followed or skipped only beneath a member.** It gets another try from a way
    that's beneath none, so that a fallback beyond it can be used or gone back to. So if Bob's rule to
    sales is skipped while he's tried as its member, it's tried when an overflow comes to him, and that
    can ring members that sales had no time for.
  - **It's a rule of a party that could use a fallback,** since that party is beneath no member and
    nobody above it has a rule left. Such a party goes through all of its rules that apply, so an
    overflow can get to a fallback that was passed over earlier.

### Fallbacks
- A plan goes back only to a fallback that it lists as passed over, and not to one with a limit above
  it that runs out at the very instant that the plan ends. The chain is the skip's, but its last step
  is at the plan's end. The skip stays listed, and no offer, flag or time changes.
- The last look for a fallback comes after the item's own. It takes only a way with no members and no
  limits at all, so an item that has a limit gets none, even if that hasn't run out. It takes the way
  with the fewest steps, and then the earliest rules. All of its steps are at the plan's end, for the
  causes of that time, and it lists no skips.

### Holds
- A hold begins when the group's members are done, if its limits leave any time. That's the group's
  one hold, even if it has nobody to wait for.
- Its people are fixed before anyone passes the item on at that instant, and someone who's listed twice
  is tried once. They include someone who was skipped for too little time.
- A hold doesn't wait for someone who's absent, or for a busy person who has had an offer by another
  way since it began. It still tries them if they're free before it stops, though nobody gets a second
  offer.
- A try that a limit cuts short, or leaves too little time, is that person's one try. It isn't taken up
  again when the group is reached again.
- If a limit keeps a hold from beginning, whom it would have been for is settled as the group goes on.
  An absent person counts as someone to hold for, since they may be back for a later way.
- Of two holds that wait for one person, the one that has been waiting longer tries them first.

### Who is flagged
- Someone who's never free isn't flagged, since no longer limit would get them an offer.
- With changes, just those are flagged who get an offer when all the limits are lifted. So someone who
  was skipped for too little time isn't, if the item would then come only while they're busy or absent.
- Without changes, someone is also flagged if going on from where a limit stopped the item leads to
  them, or if they were skipped for too little time.

### Which limit a flag blames
The first of these that applies decides.
1. The flag of someone who was skipped for too little time has the chain and the cutoff of their first
   such skip. That limit may not have run out when the plan ends. If it's the item's, a plan that fails
   before then does so with `nobody_left`.
2. Take the last party before that person on the flag's chain that the item really came to. The flag
   blames the limit that last kept the item from the chain's next step. A limit does that if the group
   or the rule's owner had that step left to take when it ran out. A hold has its people left until it
   tries them, even if it can't begin. Any rule to the next party counts for a step by a rule, and no
   membership does.
3. The flag blames a limit on its way that brought the item there for another reason or at another
   time. A stand-in of a flagged person who was busy or absent shares their limit.
4. It blames the first limit to run out, which may be one that only ended a wait or a hold, or left
   someone too little time.
