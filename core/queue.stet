// The people that a group is holding the item for, and hasn't tried yet.

import ./directory { Id, Member }
import ./rules { forever }
import ./schedule { Schedule }
import ./status { cause_of }

internal data Awaited { name: Text, member: Member }

// A person's position in the queue's list, and when their status next changes.
data Entry { position: Size, until: Duration }

fn is_listed_first(a: Entry, b: Entry) -> Bool { a.position < b.position }

fn changes_first(a: Entry, b: Entry) -> Bool { a.until < b.until }

// People are sorted by the status that they had when they were last looked at.
internal type Queue {
  internal readonly people: List<Awaited>,
  internal readonly deadline: Duration,  // No try starts at this time, or later.
  free: Heap<Entry> = Heap(),
  busy: Heap<Entry> = Heap(),
  // The hold doesn't wait for these. They're absent, or else busy and have had an offer.
  set_aside: Heap<Entry> = Heap(),
  internal readonly has_to_look: Bool = false,  // Whether someone was taken since the last `wait`.
}
  claim are_below(@free, @people.size)
    and are_below(@busy, @people.size)
    and are_below(@set_aside, @people.size)

spec fn are_below(entries: Heap<Entry>, size: Int) -> Bool {
  every entry in entries.items() { entry.position < size }
}

internal spec fn Queue.left(self) -> Int {
  claim result >= 0

  @free.size + @busy.size + @set_aside.size
}

// Each person is taken once, and may then call for one more look.
internal spec fn Queue.steps_left(self) -> Int {
  claim result >= 0

  2 * @left() + Int(@has_to_look)
}

spec fn changed_in(entries: Heap<Entry>, at: Duration) -> Int {
  entries.items().count(entry => entry.until <= at)
}

spec fn Queue.changed(self, at: Duration) -> Int {
  changed_in(@free, at) + changed_in(@busy, at) + changed_in(@set_aside, at)
}

internal fn Queue.new(
  take people: List<Awaited>,
  schedule: Schedule,
  now: Duration,
  deadline: Duration,
) -> Queue {
  claim never panics
  claim result.people == old people
    and result.deadline == deadline
    and result.left() == result.people.size

  var queue = Queue { people, deadline }
  for position in 0..queue.people.size { queue.sort_in(position, schedule, now) }

  queue
}

// Returns the first time from now on at which there's someone to try, or the hold stops. None of
// its people is free before then, so none can get an offer in the meantime.
internal fn Queue.wait(
  edit self,
  schedule: Schedule,
  now: Duration,
  was_offered: SideTable<Id, Bool>,
) -> Duration {
  claim never panics
  claim now <= result <= max(now, @deadline) and @left() == (old self).left() and not @has_to_look

  @has_to_look = false
  var at = now
  while at < @deadline {
    decreases forever.micros() - at.micros()

    @catch_up(schedule, at)
    next = min(next_change(@busy), next_change(@set_aside))
    if @has_someone_to_try(at) or not @has_someone_to_wait_for(was_offered) { break }
    at = min(@deadline, next)
  }

  at
}

// Someone who has had an offer isn't worth waiting for, but is still tried if they come free.
fn Queue.has_someone_to_wait_for(edit self, was_offered: SideTable<Id, Bool>) -> Bool {
  claim never panics
  claim @left() == (old self).left()

  while @busy.peek() is some(first)
      and was_offered.get(@people[first.position].member.party) == true {
    decreases @busy.size

    if @busy.pop(changes_first) is some(entry) { @set_aside.push(entry, changes_first) }
  }

  @busy.size > 0
}

// The time is the one that `wait` returned.
internal fn Queue.has_someone_to_try(self, at: Duration) -> Bool {
  at < @deadline and @free.size > 0
}

// Removes the first listed who's free.
internal fn Queue.take_free(edit self, schedule: Schedule, now: Duration) -> Member? {
  claim never panics
  claim @left() == (old self).left() - Int(result is not none)
  claim result is not none or @has_to_look == old @has_to_look
  claim if result is some(member) {
    any awaited in @people { awaited.member == member }
  }

  if now >= @deadline { return none }
  @catch_up(schedule, now)
  entry = try @free.pop(is_listed_first)
  @has_to_look = true
  @people[entry.position].member
}

internal fn Queue.untried(self) -> List<Member> {
  claim never panics

  var members = List<Member>()
  for entry in @free.unordered() { members.push(@people[entry.position].member) }
  for entry in @busy.unordered() { members.push(@people[entry.position].member) }
  for entry in @set_aside.unordered() { members.push(@people[entry.position].member) }
  members
}

fn next_change(entries: Heap<Entry>) -> Duration { entries.peek()?.until else forever }

// Looks again at those whose status has changed. Of the free, only the first has to be up to date.
fn Queue.catch_up(edit self, schedule: Schedule, at: Duration) {
  proved require at < forever

  claim never panics
  claim @left() == (old self).left() and at < next_change(@busy) and at < next_change(@set_aside)

  loop {
    invariant @left() == (old self).left()
    decreases @changed(at)

    entry = pop_changed(edit @busy, at, changes_first)
      else pop_changed(edit @set_aside, at, changes_first)
      else pop_changed(edit @free, at, is_listed_first)
      else return
    @sort_in(entry.position, schedule, at)
  }
}

fn pop_changed(
  edit entries: Heap<Entry>,
  at: Duration,
  before: fn(Entry, Entry) -> Bool,
) -> Entry? {
  if (try entries.peek()).until <= at { entries.pop(before) } else { none }
}

fn Queue.sort_in(edit self, position: Size, schedule: Schedule, at: Duration) {
  proved require position < @people.size

  claim never panics
  claim @left() == (old self).left() + 1
  claim if at < forever { @changed(at) == (old self).changed(at) }

  phase = schedule.phase(@people[position].name, at)
  entry = Entry { position, until: phase.until }
  match cause_of(phase.status) {
    :unanswered => @free.push(entry, is_listed_first)
    :busy => @busy.push(entry, changes_first)
    :absent => @set_aside.push(entry, changes_first)
  }
}
