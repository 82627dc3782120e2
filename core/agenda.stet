// The clock, and the times at which parties take their next steps.

import ./directory { Id }

internal data Wakeup { at: Duration, will_send: Bool, sequence: Int, party: Id }

// At one instant, parties that are done let go of the item before any passes it on, so that they
// aren't in its way. Otherwise wakeups are taken in the order that they were made.
fn is_earlier(a: Wakeup, b: Wakeup) -> Bool {
  (a.at, a.will_send, a.sequence) < (b.at, b.will_send, b.sequence)
}

internal type Agenda {
  internal readonly now: Duration = 0s,
  internal readonly wakeups: Heap<Wakeup> = Heap(),
  added: Int = 0,
  last_taken: Int = 0,  // The sequence number of the wakeup that was taken last.
}
  claim is_heap(@wakeups.items(), is_earlier)
  claim 0s <= @now and every wakeup in @wakeups.items() { @now <= wakeup.at }

internal spec fn Agenda.count_for(self, party: Id) -> Int {
  @wakeups.items().count(wakeup => wakeup.party == party)
}

internal spec fn Agenda.ends_by(self, time: Duration) -> Bool {
  @now <= time and every wakeup in @wakeups.items() { wakeup.at <= time }
}

// The clock has got to this time, or will.
internal spec fn Agenda.reaches(self, time: Duration) -> Bool {
  time <= @now or any wakeup in @wakeups.items() { time <= wakeup.at }
}

internal fn Agenda.new() -> Agenda { Agenda {} }

// Returns a new wakeup's place in line. With `keeps_turn`, that's the place of the one taken last.
internal fn Agenda.next_place(self, keeps_turn: Bool) -> Int {
  if keeps_turn { @last_taken } else { @added }
}

internal fn Agenda.add(edit self, party: Id, at: Duration, will_send: Bool, keeps_turn: Bool) {
  proved require @now <= at

  claim @now == old @now and @wakeups.size == old @wakeups.size + 1
  claim every other: Id {
    @count_for(other) == (old self).count_for(other) + Int(other == party)
  }

  claim every wakeup in @wakeups.items() {
    (wakeup.party == party and wakeup.at == at) or (old @wakeups).items().has(wakeup)
  }

  claim every time: Duration { @ends_by(time) == ((old self).ends_by(time) and at <= time) }
  claim every time: Duration { @reaches(time) == ((old self).reaches(time) or time <= at) }

  sequence = @next_place(keeps_turn)
  @added = @added.checked_add(1) else out_of_steps()
  @wakeups.push(Wakeup { at, will_send, sequence, party }, is_earlier)
}

// At a step a nanosecond, a plan would get here after 292 years.
pub fn out_of_steps() -> never { panic("a plan takes fewer than 2^63 steps") }

// Moves the clock on to the next wakeup, and returns whose it is.
internal fn Agenda.advance(edit self) -> Id? {
  claim (result is none) == (old @wakeups.size == 0)
  claim @now >= old @now and @wakeups.size == max(old @wakeups.size - 1, 0)
  claim every other: Id {
    @count_for(other) == (old self).count_for(other) - Int(result == other)
  }

  claim every wakeup in @wakeups.items() { (old @wakeups).items().has(wakeup) }
  claim if result is some(party) {
    any wakeup in (old @wakeups).items() { wakeup.party == party and wakeup.at == @now }
  }

  claim every time: Duration { @ends_by(time) == (old self).ends_by(time) }
  claim every time: Duration { @reaches(time) == (old self).reaches(time) }

  wakeup = try @wakeups.pop(is_earlier)
  @now = wakeup.at
  @last_taken = wakeup.sequence
  wakeup.party
}
