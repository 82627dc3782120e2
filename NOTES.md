# Notes

## Open questions about the spec
- **What does "can never be reached" range over?** It's taken to mean: for this item, with these
  people busy or absent, whoever answers or doesn't. It isn't a check of the directory over all
  statuses, since nearly anyone is reached in time when everyone before them is busy.
- **Whose fallback is the final one, when several people on the way have one?** A fallback is used
  only when nobody above it has anything left to try, and never from beneath a group's member. So a
  member's voicemail can't take the group's call. The price is that a plan can fail after passing a
  fallback over, unless the item has a fallback of its own.
- **Does only the first matching rule apply?** All of them do, in turn, so that a rule that loops or
  runs out of time leaves the next one to try.

## Rules that must always hold
1. Nobody is offered the same item twice, however the rules loop.
2. When a time limit runs out, everything that was forwarded beneath it stops.
3. Every plan ends, with an acceptance, a fallback or an explicit failure.
4. Each offer shows the chain that led to it, and every step of it is a rule or a membership that
   applies to this item.
5. Nobody who is busy or absent is offered anything.
6. The first person to answer gets the item, and nobody is tried after that.
7. Someone whom only a time limit keeps from an offer is flagged, and nobody who gets one is.
