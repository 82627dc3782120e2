# Reviews

## 2027-01-09, of commit 0081144
Everyone below rings for 20s and doesn't answer, and rules have no conditions or limits, unless the
case says so.

### Bugs
**1. A flag blames the wrong limit when a group's limit keeps its hold from beginning.**
- Input: the item is for pa, who's absent. Pa forwards to cat with a limit of 5s, and then to desk.
  Desk tries bob and ann in turn, with a limit of 15s and a hold time of 120s. Bob is busy, and
  changes to not answering at 60s.
- Right answer: bob is flagged because of desk's limit at 20s. NOTES.md says that a flag blames the
  limit that stopped the item on its way to that person. Lifting desk's limit alone gets bob an offer
  at 60s. Lifting the rule's limit alone doesn't, and the flag then blames desk.
- The program blames the limit on the rule to cat, so the user is sent to change the wrong setting:
  ```text
     0s  skip pa: absent [pa]
     0s  offer to cat: cut off by the limit of pa's rule 1 at 5s [pa -absent-> cat]
     5s  skip bob: busy [pa -absent-> desk -member-> bob]
     5s  offer to ann: cut off by the limit of desk at 20s [pa -absent-> desk -member-> ann]
    20s  failed: nobody left
  never reached: bob, because of the limit of pa's rule 1 at 5s [pa -absent-> desk -member-> bob]
  ```
  With a limit of 21s on desk, the hold begins, and the flag rightly blames desk.

**2. One change makes the plan for a long chain of groups take four minutes.** It takes a very large
directory to notice.
- Input: groups g0 to g99999. Each has one person of its own, p0 to p99999, and forwards to the next
  group. The item is for g0, with a limit of 60s. The one change is that p0 declines at 3s.
- Right answer: about 0.3 s. The plan takes 0.14 s without the change, and README.md says that
  changes and a limit that runs out about double the time. None of the slow cases that it names fits,
  since no group is nested and no party is reached twice.
- The program took 241 s, built by `stet build`, with other work on the machine. Alone, 30,000 groups
  took 8.4 s (0.02 s without the change), and 10,000 took 0.7 s.

**3. A program that adds the package can't use `==` on a chain.** This one is small.
- Input: `a.chain == b.chain`, or `plan.ending == :accepted("ann")`, in a program that ran `stet add`.
- Right answer: README.md's last sentence offers `==` on a chain, and warns only of very long ones.
- Neither compiles (`not-comparable`), nor does `==` on anything else that holds a chain, such as a
  plan or its flags. `is`, and comparing `chain.hops()`, both work.

### For the owner to decide
Each of these is as README.md or NOTES.md says, but could hurt a user. I ran them all. A shortest ring
is 5s here.
1. **A skip for too little time can block a way that has plenty.** All tries sales and support
   together, and boss is the only member of both. Sales has a limit of 3s. Boss has a shortest ring,
   would answer after 2s, and forwards to pa, who's absent. Sales skips boss for too little time,
   support skips boss as `in_progress`, and the plan fails at 0s with no offer. Without the shortest
   ring, or without the rule to pa, boss accepts at 2s. Should support get to ring boss?
2. **A stand-in who had too little time isn't tried once there's enough.** Take the ticket's case 3,
   where pa has a shortest ring too, and would answer after 2s. Both are skipped at 20s. Boss rings
   20s-40s by desk's rule, but boss's rule to pa isn't followed again, so the caller gets vm, and pa is
   flagged. With a shorter limit on desk, of 20s, pa accepts at 42s, and so too if desk has no vm.
   The open question in NOTES.md is the same thing for a membership. I'd decide the two together.
3. **A caller can be dropped though a voicemail is in reach.** Desk's only member is bob, and it
   forwards to bob and then to dan, who's absent. Bob forwards to cat, who has voicemail. The plan
   fails at 40s. Without the rule to dan, it ends at cat's voicemail.
4. **A hold's one try can go on a skip.** All tries ann and desk together. Desk's only member is ann,
   and it holds for 60s. Ann is busy, forwards to bob when busy, and changes at 5s to answering after
   1s. The hold skips her at 5s, since bob is ringing, and stops. The plan fails at 20s with no flag.
5. **An overflow can take the item while a nested group rings.** Sales and support are tried together,
   and share the nested group team, whose member ann would answer after 5s. Support's overflow is
   offered the item at 0s, and takes it at 2s.
6. **A hold can wait for someone whom it could never ring.** Desk's only member is boss, who's busy
   and has a shortest ring. Its member limit is 3s. The caller is held for all of its 120s hold time.
7. **Where no limit stopped the item, a flag can blame one that made no difference.** Sales, with a
   limit of 2s, and support are tried together. Support tries ann and bob in turn, with a member limit
   of 5s. Bob is busy until 10s, so that limit brings the item to him too early. His flag blames the
   limit of sales, which only covers cat.

### What I tried
- README.md's examples, from a program that added the package, and about 25 cases by hand: shortest
  rings with holds, loops and ways that meet, answers at 0s, `forever`, and empty or odd names.
- 400,000 random directories of 14 parties, with changes, holds, shortest rings and `forever`. No plan
  changed with the order of the lists or with a shortest ring of 1us, and no change altered the past.
  Nobody went unflagged who'd get an offer without limits, no fallback was late, and no hold began a
  try after its hold time. 44 of 370,000 flags were for someone who'd get no offer without limits
  either. All of those had `arrived` conditions, which is the gap that README.md gives.
- Lifting one limit at a time in random trees, to check what each flag blames.
- A chain of 1,000,000 people (about 1 s), 500 people who all forward to each other under limits and
  shortest rings (under 1 s), and 10,000 people who all forward to one desk (0.02 s).

## 2027-01-09, a second review, of commit 02b1fbf
The code is the same as above, so those bugs still stand. The same defaults apply to these cases.

### Bugs
**1. A way isn't taken up again when a limit kept a group's hold from beginning, and the call is lost.**
- Input: the item is for ann, who's absent. She forwards to pa with a limit of 20s, then to pa with no
  limit, and then falls back to vm. Pa is absent, and forwards to desk. Desk tries bob and cat in turn,
  and has a hold time of 120s and no rules. Bob is busy, and changes at 60s to answering after 2s.
- Right answer: ann's second rule gets to desk, which holds from 20s, and bob accepts at 62s. The limit
  stopped desk before its hold, and NOTES.md says that a rule which a limit cut short can be followed
  again. The program does just that if desk is given a rule that leads nowhere, to an absent person.
- The program doesn't follow pa's rule again, so desk never holds:
  ```text
     0s  skip ann: absent [ann]
     0s  skip pa: absent [ann -absent-> pa]
     0s  skip bob: busy [ann -absent-> pa -absent-> desk -member-> bob]
     0s  offer to cat: unanswered at 20s [ann -absent-> pa -absent-> desk -member-> cat]
    20s  skip pa: absent [ann -absent-> pa]
    20s  falls back to vm [ann -absent-> vm]
  never reached: bob, because of the limit of ann's rule 1 at 20s [ann -absent-> pa -absent-> desk -member-> bob]
  ```
  It needs no tie. It's the same with a limit of 15s, and with a group in pa's place whose member is
  desk.

**2. With no changes, a flag can blame a limit that made no difference.** This isn't bug 1 of the first
review, which needs a hold and a change.
- Input: the item is for ann, with a limit of 50s. She forwards to bob with a limit of 15s, and then to
  desk. Bob forwards to desk too. Desk tries cat and dan in turn.
- Right answer: dan is flagged because of the item's limit at 50s. The item did get to desk, and that
  limit stopped it there. Lifting it alone gets dan an offer at 55s. Lifting the rule's limit alone
  doesn't. The program itself blames the item's limit once it's given a change that can't matter, such
  as ann becoming busy after an hour.
- The program blames the rule, so the user is sent to change the wrong setting:
  ```text
     0s  offer to ann: unanswered at 20s [ann]
    20s  offer to bob: cut off by the limit of ann's rule 1 at 35s [ann -unanswered-> bob]
    35s  offer to cat: cut off by the item's limit at 50s [ann -unanswered-> desk -member-> cat]
    50s  failed: out of time
  never reached: dan, because of the limit of ann's rule 1 at 35s [ann -unanswered-> bob -unanswered-> desk -member-> dan]
  ```

**3. A group of 10,000 who each forward to the next takes 82 s and 4 GB.** It takes a very large group
to notice.
- Input: the item is for a group that tries p0 to p9999 in turn, with a member limit of 30s. Each of
  them but the last forwards to the next. P0 answers after 2s.
- Right answer: a plan with one offer, in well under a second. Without the member limit, and with
  nobody answering, it takes 0.014 s. README.md warns that coming to a party again costs the chain's
  length, but its slow case takes 0.2 s at this size, and it says nothing of memory.
- The program, built by `stet build`, took 82 s and 4.1 GB for that one offer. If nobody answers, it
  takes as long, and the plan lists 12.5 million skips. Then 4,000 people take 6 s and 660 MB, and
  1,000 take 0.2 s, though their plan prints as 405 MB.

### For the owner to decide
I ran each of these. The first is as NOTES.md says, and the documents don't settle the others.
1. **A group's one hold can be used up with nobody to wait for.** All tries ann and desk in turn, and
   falls back to vm. Desk tries ann and bob in turn, and holds for 120s. Ann is busy, forwards to desk
   when busy, and changes at 30s to answering after 2s. She's on the chain the first time, so desk's
   hold takes no time and isn't listed. Desk is reached again at 20s and doesn't hold, so the caller
   gets vm, with no flag. Without her rule, she accepts at 32s. Should such a hold count?
2. **The sender can be offered their own item.** Bob calls ann, who forwards to bob and then to vm. If
   his status is that he answers, the plan ends "accepted by bob". A caller can be marked busy, but
   someone who hands on an assignment is free. Should a sender be skipped?
3. **A member's voicemail takes a call that came from another system's group.** The item is for ann,
   with `reason: :member` and a fallback of its own. It ends at ann's voicemail, though NOTES.md says
   that a member's voicemail never takes the group's call.
4. **A fallback rule's own limit is accepted and does nothing.** Ann forwards to bob and then to cat.
   Bob falls back to vm, with a limit of 5s. That's passed over at 40s, and the plan goes back to it at
   60s, though README.md says that it goes back only to one whose limits haven't run out.

### What I tried
- From a program that added the package: about 20 cases by hand, `Span.of` and `Delay.of` at their
  edges, times next to `forever`, four tasks that share one directory with a chain of 300,000, and
  `stet release`.
- 200,000 random directories, each planned again with something that shouldn't matter. No offer, hold
  or ending changed with statuses given as changes at 0s, declines and answers fed back as changes, a
  status repeated, a change for a stranger, rules that never apply, or an item's limit past the end.
- That change for a stranger never altered who's flagged, without `arrived` conditions. But in 634 of
  the directories it altered a flag's limit or that limit's time, which led to bug 2.
- Giving each group a rule to an absent person changed who's offered the item in 14 of them. Some are
  bug 1. In others, a member who was busy or had too little time is tried again because a limit cut
  their forwarding short, though NOTES.md says that only a hold or another way can offer it to them.
- Large groups: 100,000 who forward to each other in a ring and are tried together, or who forward
  back to their group (0.1 s each), 100 holds for the same 10,000 people (2 s), and 1,000 holds for one
  person with 10,000 changes (0.6 s).
