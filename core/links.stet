// Which links can still be followed. Each membership has a link, and each rule has two (Route).
//
// A link is closed once it has been followed to its end, or skipped. One that a limit cut short can
// be followed again later, by another way. That can't go on for ever, since time only passes while
// somebody has an offer, or a group has its one hold.

import ./rules { forever }

// Each link can be followed at any time after its entry.
internal type Links { internal readonly open_after: List<Duration> }

// This falls each time that a link is followed, and never rises.
internal spec fn Links.room(self) -> Int {
  claim result >= 0

  @open_after.sum(time => forever.micros() - time.micros())
}

internal fn Links.new(count: Size) -> Links { Links { open_after: List.filled(count, -1us) } }

internal fn Links.is_open(self, link: Size, now: Duration) -> Bool {
  proved require link < @open_after.size

  @open_after[link] < now
}

internal fn Links.follow(edit self, link: Size, now: Duration) {
  proved require link < @open_after.size and @is_open(link, now)

  claim @room() < (old self).room()

  @open_after[link] = now
}

internal fn Links.close(edit self, link: Size) {
  proved require link < @open_after.size

  claim @room() <= (old self).room()

  @open_after[link] = forever
}
