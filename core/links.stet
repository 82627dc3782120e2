// Which links can still be followed. Each membership has a link, and each rule has three.
//
// A link is closed once it has been followed to its end, or skipped. One that a limit cut short can
// be followed again, by a way that comes later or leaves more time. That can't go on for ever,
// since time only passes while somebody has an offer, or a group has its one hold, and at any one
// instant there are only so many limits.

import ./rules { forever }

// When a way comes to a link, and when the first limit over its far end would run out.
internal data Window { at: Duration, until: Duration }

fn Window.beats(self, other: Window) -> Bool {
  @at > other.at or (@at == other.at and @until > other.until)
}

// This is less for a window that beats another.
spec fn Window.room(self) -> Int {
  claim result >= 0

  (1 << 64) * (forever.micros() - @at.micros()) + forever.micros() - @until.micros()
}

internal type Links {
  internal readonly followed: List<Window>,  // The last window that each link was followed in.
  internal readonly closed: List<Bool>,
}
  claim @closed.size == @followed.size

// This falls each time that a link is followed, and never rises.
internal spec fn Links.room(self) -> Int {
  claim result >= 0

  @followed.sum(window => window.room())
}

internal fn Links.new(count: Size) -> Links {
  Links {
    followed: List.filled(count, Window { at: -1us, until: -1us }),
    closed: List.filled(count, false),
  }
}

internal fn Links.is_open(self, link: Size, at: Duration, until: Duration) -> Bool {
  proved require link < @followed.size

  not @closed[link] and Window { at, until }.beats(@followed[link])
}

internal fn Links.follow(edit self, link: Size, at: Duration, until: Duration) {
  proved require link < @followed.size and @is_open(link, at, until)

  claim @room() < (old self).room()

  @followed[link] = Window { at, until }
}

internal fn Links.close(edit self, link: Size) {
  proved require link < @followed.size

  claim @room() == (old self).room()

  @closed[link] = true
}
