// Whom a search for flags comes to, where a plan would offer them the item.

import ./chain { Chain, Cutoff }
import ./directory { Id }
import ./history { History }
import ./plan { Unreachable, left_too_little }
import ./situation { Situation }
import ./stops { Step, StopTracker }

internal data Find {
  chain: Chain,
  stop: Cutoff? = none,  // The limit that last stopped the item on that chain, if that's tracked.
}

// Each person is found once, and they're kept in the order that they were.
internal type Finds = Map<Text, Find>

// A true chain leads to the person, who's free at some time.
internal spec fn is_true_find(situation: Situation, person: Str, find: Find) -> Bool {
  situation.is_true_flag(Unreachable { person, cutoff: find.chain.last.cutoff, chain: find.chain })
}

// The find's own cutoff had run out by this time, or else it left someone too little time.
internal spec fn is_overdue(history: History, find: Find, time: Duration) -> Bool {
  find.chain.last.cutoff.at <= time or left_too_little(find.chain.last.cutoff, history.skips)
}

// Finds each person who was skipped for too little time and got no offer, by their first such skip.
internal fn first_short_skips(history: History) -> Finds {
  claim never panics
  claim every person, find in result {
    is_true_find(history.situation, person, find)
      and not history.timeline.has(person)
      and left_too_little(find.chain.last.cutoff, history.skips)
  }

  claim every skip in history.skips {
    if skip.why == :too_little_time { history.timeline.has(skip.name) or result.has(skip.name) }
  }

  var finds = Finds()
  for skip in history.skips {
    if skip.why != :too_little_time { continue }
    if finds.has(skip.name) or history.timeline.has(skip.name) { continue }
    finds[skip.name] = Find { chain: skip.chain }
  }

  finds
}

// What a run keeps while it searches, in place of a history.
internal data Search { finds: Finds, tracker: StopTracker? }

internal fn Search.follow(edit self, step: Step) {
  if edit @tracker is some(tracker) { tracker.follow(step) }
}

// Returns false, and adds nothing, if the person has been found already.
internal fn Search.add(edit self, party: Id, chain: Chain) -> Bool {
  if @finds.has(chain.last.name) { return false }
  stop: Cutoff? = if @tracker is some(tracker) { tracker.stop_on_way_to(party) } else { none }
  @finds[chain.last.name] = Find { chain, stop }
  true
}
