# Reviews

## 2027-01-09, of commit 0081144
Everyone below rings for 20s and doesn't answer, and rules have no conditions or limits, unless the
case says so.

### Bugs
**1. A flag blames the wrong limit when a group's limit keeps its hold from beginning.**
- Input: the item is for pa, who's absent. Pa forwards to cat with a limit of 5s, and then to desk.
  Desk tries bob and ann in turn, with a limit of 15s and a hold time of 120s. Bob is busy, and
  changes to not answering at 60s.
- Right answer: bob is flagged because of desk's limit at 20s. NOTES.md says that a flag blames the
  limit that stopped the item on its way to that person. Lifting desk's limit alone gets bob an offer
  at 60s. Lifting the rule's limit alone doesn't, and the flag then blames desk.
- The program blames the limit on the rule to cat, so the user is sent to change the wrong setting:
  ```text
     0s  skip pa: absent [pa]
     0s  offer to cat: cut off by the limit of pa's rule 1 at 5s [pa -absent-> cat]
     5s  skip bob: busy [pa -absent-> desk -member-> bob]
     5s  offer to ann: cut off by the limit of desk at 20s [pa -absent-> desk -member-> ann]
    20s  failed: nobody left
  never reached: bob, because of the limit of pa's rule 1 at 5s [pa -absent-> desk -member-> bob]
  ```
  With a limit of 21s on desk, the hold begins, and the flag rightly blames desk.

**2. One change makes the plan for a long chain of groups take four minutes.** It takes a very large
directory to notice.
- Input: groups g0 to g99999. Each has one person of its own, p0 to p99999, and forwards to the next
  group. The item is for g0, with a limit of 60s. The one change is that p0 declines at 3s.
- Right answer: about 0.3 s. The plan takes 0.14 s without the change, and README.md says that
  changes and a limit that runs out about double the time. None of the slow cases that it names fits,
  since no group is nested and no party is reached twice.
- The program took 241 s, built by `stet build`, with other work on the machine. Alone, 30,000 groups
  took 8.4 s (0.02 s without the change), and 10,000 took 0.7 s.

**3. A program that adds the package can't use `==` on a chain.** This one is small.
- Input: `a.chain == b.chain`, or `plan.ending == :accepted("ann")`, in a program that ran `stet add`.
- Right answer: README.md's last sentence offers `==` on a chain, and warns only of very long ones.
- Neither compiles (`not-comparable`), nor does `==` on anything else that holds a chain, such as a
  plan or its flags. `is`, and comparing `chain.hops()`, both work.

### For the owner to decide
Each of these is as README.md or NOTES.md says, but could hurt a user. I ran them all. A shortest ring
is 5s here.
1. **A skip for too little time can block a way that has plenty.** All tries sales and support
   together, and boss is the only member of both. Sales has a limit of 3s. Boss has a shortest ring,
   would answer after 2s, and forwards to pa, who's absent. Sales skips boss for too little time,
   support skips boss as `in_progress`, and the plan fails at 0s with no offer. Without the shortest
   ring, or without the rule to pa, boss accepts at 2s. Should support get to ring boss?
2. **A stand-in who had too little time isn't tried once there's enough.** Take the ticket's case 3,
   where pa has a shortest ring too, and would answer after 2s. Both are skipped at 20s. Boss rings
   20s-40s by desk's rule, but boss's rule to pa isn't followed again, so the caller gets vm, and pa is
   flagged. With a shorter limit on desk, of 20s, pa accepts at 42s, and so too if desk has no vm.
   The open question in NOTES.md is the same thing for a membership. I'd decide the two together.
3. **A caller can be dropped though a voicemail is in reach.** Desk's only member is bob, and it
   forwards to bob and then to dan, who's absent. Bob forwards to cat, who has voicemail. The plan
   fails at 40s. Without the rule to dan, it ends at cat's voicemail.
4. **A hold's one try can go on a skip.** All tries ann and desk together. Desk's only member is ann,
   and it holds for 60s. Ann is busy, forwards to bob when busy, and changes at 5s to answering after
   1s. The hold skips her at 5s, since bob is ringing, and stops. The plan fails at 20s with no flag.
5. **An overflow can take the item while a nested group rings.** Sales and support are tried together,
   and share the nested group team, whose member ann would answer after 5s. Support's overflow is
   offered the item at 0s, and takes it at 2s.
6. **A hold can wait for someone whom it could never ring.** Desk's only member is boss, who's busy
   and has a shortest ring. Its member limit is 3s. The caller is held for all of its 120s hold time.
7. **Where no limit stopped the item, a flag can blame one that made no difference.** Sales, with a
   limit of 2s, and support are tried together. Support tries ann and bob in turn, with a member limit
   of 5s. Bob is busy until 10s, so that limit brings the item to him too early. His flag blames the
   limit of sales, which only covers cat.

### What I tried
- README.md's examples, from a program that added the package, and about 25 cases by hand: shortest
  rings with holds, loops and ways that meet, answers at 0s, `forever`, and empty or odd names.
- 400,000 random directories of 14 parties, with changes, holds, shortest rings and `forever`. No plan
  changed with the order of the lists or with a shortest ring of 1us, and no change altered the past.
  Nobody went unflagged who'd get an offer without limits, no fallback was late, and no hold began a
  try after its hold time. 44 of 370,000 flags were for someone who'd get no offer without limits
  either. All of those had `arrived` conditions, which is the gap that README.md gives.
- Lifting one limit at a time in random trees, to check what each flag blames.
- A chain of 1,000,000 people (about 1 s), 500 people who all forward to each other under limits and
  shortest rings (under 1 s), and 10,000 people who all forward to one desk (0.02 s).
