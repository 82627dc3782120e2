# Notes

## Open questions about the spec
The program does as each of these says, until the owner decides otherwise.
- A fallback can be passed over under one way's limit, which then runs out, though a second way leads
  to it too. The plan gets back to it only if it would otherwise fail, and that way has no limits at
  all, not even the item's. Should a limit that hasn't run out be enough, and should this come before
  the item's own fallback? Either would change plans that were to stay as they are.
- If a limit keeps a group from beginning a hold whose people are all absent, is that a hold "for
  someone"? It counts as one, since they may be back for a later way. If they aren't, that way lists
  more skips.

## Rules that must always hold
1. Nobody is offered the same item twice, however the rules loop.
2. When a time limit runs out, everything that was forwarded beneath it stops, and so does a hold.
3. Every plan ends, with an acceptance, a fallback or an explicit failure.
4. Each offer shows the chain that led to it, and every step of it is a rule or a membership that
   applies to this item.
5. No offer is open while its person is busy or absent.
6. The first person to answer gets the item, and nobody is tried after that.
7. Someone whom only a time limit keeps from an offer is flagged, and nobody who gets one is. A hold
   time isn't a limit.
8. A plan never fails, or uses the item's own fallback, while it lists a passed-over fallback that's
   beneath no member and still in time.
9. Whoever sends the item to someone who's ringing doesn't go on until that ringing ends, or a limit
   on that way runs out.
10. A change never alters the plan before its time. Earlier offers, skips and holds stay as they were,
    apart from how those still open end. Flags may differ.
11. Nobody is offered the item with less time left than their shortest ring.
12. Without loops, changes or groups that try together, and if nobody answers, every free person whom a
    way with no limits leads to gets an offer. If such a way leads to a fallback beneath no member, the
    plan doesn't fail.
13. A plan never ends at a rule's fallback once a limit above that rule has run out.

## Other rules that a user would notice
The owner has settled these:
- A rule that was followed or skipped only beneath a member gets another try from a way that's beneath
  none. So if Bob's rule to sales is skipped while he's tried as its member, it's tried when an
  overflow comes to him, and that can ring members that sales had no time for.
- Otherwise, a rule that was skipped as `circular` or `in_progress` gets another try only where a
  fallback could be used (below).
- Flags are for the given item, statuses, declines and changes, whoever answers or doesn't. They
  aren't a check of the directory over all statuses.
- Rule 7 means with all limits lifted. Its rare gap with `arrived` conditions stays, and README.md
  describes it.
- Every rule that applies is tried, in turn.
- A member's voicemail never takes the group's call.
- The item's limit cuts off even the recipient's own voicemail. The item's own fallback is there for
  that.
- The time that very long chains take is acceptable as README.md gives it.
- Someone who comes free while their own stand-in is still being tried is `in_progress`, so they're
  skipped. That uses up a hold's one try of them, but not their one offer.
- A decline or an interruption at the instant that someone else accepts stands, as ringing out does,
  and the offer isn't `withdrawn`.
- A hold doesn't wait for a busy person who has had an offer. Its people are still fixed as it begins,
  so it tries that person if they're free before it stops, though they get no second offer.

These are the finer points:
- Nothing starts at the instant that its limit runs out, not even a fallback rule. An answer at the
  instant that an offer ends is too late. The item's own fallback isn't subject to any limit.
- Of two answers at one instant, the one to the earlier offer wins. In a group that's the person
  who's listed first, and its own people come before those of a group inside it. No other offer
  starts at that instant, though a skip may be listed there, and so may an earlier offer that was
  declined at once.
- A change comes before its person's own answer or decline at that instant, and so replaces it. A
  change to the same status starts its delay again.
- Members who are tried together all get the item before any of them forwards it.
- Where two ways lead to a party at once, the first to arrive has it, under that way's limits. The
  other is skipped as `in_progress`, and doesn't take over later, even if it waited. So if the first
  way's limit cuts a group off, its other members can be flagged, though the second way has no limit.
- Waiting neither lengthens nor shortens the offer. The waiting way doesn't follow that person's
  rules, nor wait for those that they forward to. Whoever is waiting is still in progress.
- When an offer ends, that person's next rule is followed before a way that waited tries anyone.
  That's one step, so if the rule leads to a group, its members come after the waiting way's next.
- A party that's done, or whose limit runs out, lets go of the item before anyone passes it on at
  that instant. So a way that comes as someone's ringing ends finds them `in_progress` only if they
  have a rule to follow, and time for it.
- A rule or a membership that has been followed to its end, or skipped as `circular` or
  `in_progress`, isn't followed again for that item, except as these notes say. One that a
  limit cut short can be, so a group that's reached again goes on with the members that it hadn't got
  to, with its limit started afresh.
- That takes a way that comes to it later than the last one did, or at the same instant with more
  time. That time counts the rule's or the group's own limits. A way that passes it by, for want of
  more time, is cut short too.
- A party that could use a fallback, since it's beneath no member and nobody above it has a rule
  left, goes through all of its rules that apply, even those that were followed before. So an
  overflow can get to a fallback that was passed over earlier.
- A plan goes back only to a fallback that it lists as passed over, and not to one whose limit runs
  out at the very instant that the plan ends. The chain is the skip's, but its last step is at the
  plan's end. The skip stays listed, and no offer, flag or time changes.
- A plan that would fail, and gets to a passed-over fallback by another way that has no limits, takes
  the way with the fewest steps, and then the earliest rules. All of its steps are at the plan's end,
  for the causes of that time, and it lists no skips.
- An offer that was cut off still counts as that person's one offer.
- Coming free doesn't bring the item back. A membership or a rule that led to someone who was busy
  or absent has been followed, unless a limit cut their forwarding short. So only a hold or another way
  can offer it to them.
- Someone who's skipped for too little time has had no offer, so their group's hold tries them too.
  Only limits count toward the time that's left, and a hold time isn't one.
- A hold begins when the group's members are done, if its limits leave any time. That's the group's
  one hold, even if it has nobody to wait for. Its people are fixed before anyone passes the item on at
  that instant, and someone who's listed twice is tried once.
- If a limit keeps a hold from beginning, whom it would have been for is settled as the group goes on.
- A hold tries someone who was absent and has come free, if it hasn't stopped by then. A try that a
  limit cuts short, or leaves too little time, isn't taken up again when the group is reached again.
- Of two holds that wait for one person, the one that has been waiting longer tries them first.
- A group's cause comes from its members' own statuses, through any nested groups, and not from
  those that they forward to. A group with no members is absent.
- Someone who's never free isn't flagged, since no longer limit would get them an offer. With changes,
  just those are flagged who get an offer when all limits are lifted. So someone who was skipped for
  too little time isn't, if the item would then come only while they're busy or absent.
- A limit keeps the item from a step of a flag's chain if the group or the rule's owner had that step
  left to take when the limit ran out. A hold has its people left until it tries them, even if it can't
  begin. Any rule to the next party counts for a step by a rule, and no membership does.
- If no limit kept the item from that step, the flag blames one on its way that brought the item there
  for another reason or at another time. A stand-in of a flagged person who was busy or absent shares
  their limit. If there's none, it blames the first limit to run out, which may be one that only ended
  a wait or a hold, or left someone too little time.
- The flag of someone who was skipped for too little time has the chain and the cutoff of their first
  such skip. That limit may not have run out when the plan ends. If it's the item's, a plan that fails
  before then does so with `nobody_left`.
- When two limits run out together, the outer one is blamed.
- Names and senders are compared exactly as they're spelled. An anonymous sender is on no list, and
  an empty `when`, `arrived` or `:only` list matches nothing.
- A limit that's left out is `forever`, the longest Duration. A plan that gets that far is out of
  time, so whoever comes after a ringing or a hold that lasts `forever` is flagged. Rule 12
  doesn't cover such a plan.
