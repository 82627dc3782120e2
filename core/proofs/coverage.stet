// Why everyone whom the rules lead to ends up with an offer or a flag.

part of run

// A party that has had the item has been dealt with in full, or else still will be. If they're
// always free, they've been tried.
spec fn Run.passes_nobody_by(self) -> Bool {
  (every party: Id {
    if @walk.was_visited.get(party) == true {
      is_done(@request, @walk.was_visited, party)
        or @walk.has(party)
        or @stops.visits.items().any(entry => entry.0 == party)
    }
  })
    and every index, party in @request.directory.parties {
      if @walk.was_visited.items.get(index) == true
          and @request.situation.is_always_free(party.name) {
        @has_tried(party.name)
      }
    }
}

// A search starts by finding those whom the plan skipped for too little time.
spec fn Run.has_tried(self, name: Str) -> Bool {
  @history.timeline.has(name)
    or if @ignores_limits() { @has_found(name) } else { had_too_little(name, @history.skips) }
}

spec fn had_too_little(name: Str, skips: [Skip]) -> Bool {
  any skip in skips { skip.why == :too_little_time and skip.name == name }
}

// The item has come to its recipient, and no visit is going on.
spec fn Run.is_over(self) -> Bool {
  @is_idle() and @walk.was_visited.get(@request.recipient) == true
}

// The run is of the plan itself, which has just ended.
internal spec fn Run.is_played(self) -> Bool {
  @is_over() and not @ignores_limits() and @ended == @agenda.now
}

// The person is always free, and at the end of a sure way.
internal spec fn is_sure_to_be_tried(situation: Situation, name: Str) -> Bool {
  situation.is_always_free(name)
    and any way: List<Text> { situation.is_sure_way(way) and way.last() == name }
}

proof fn sure_ways_are_visited(run: Run, way: [Text], index: Int) {
  require run.is_over() and run.stops.visits.size == 0
  require run.request.situation.is_sure_way(way) and 0 <= index < way.size
  decreases index

  claim run.request.is_marked(run.walk.was_visited, way[index])

  if index > 0 { sure_ways_are_visited(run, way, index - 1) }
}

proof fn nobody_is_left_out(run: Run) {
  require run.is_over() and run.stops.visits.size == 0 and run.ignores_limits()

  claim every name: Text {
    if is_sure_to_be_tried(run.request.situation, name) {
      run.history.timeline.has(name) or run.has_found(name)
    }
  }

  prove every way: List<Text> {
    if run.request.situation.is_sure_way(way)
        and way.last() is some(name)
        and run.request.situation.is_always_free(name) {
      run.history.timeline.has(name) or run.has_found(name)
    }
  } by {
    sure_ways_are_visited(run, way, way.size - 1)
  }
}
