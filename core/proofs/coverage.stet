// Why everyone whom the rules lead to ends up with an offer or a flag.

part of run

// All that the visit has left to try is under a limit that has run out by this time.
spec fn is_late(request: Request, party: Id, visit: Visit, time: Duration) -> Bool {
  owner = request.directory.parties.get(Int(party)) else return false
  hop = visit.chain.last
  hop.cutoff.at <= time
    or (has_no_rules_left(request.situation, owner, visit)
      and owner.kind is :group(team)
      and hop.at + team.limit <= time)
}

// The group's limit, or one above it, has run out by this time.
spec fn is_out_of_time(request: Request, party: Id, visit: Visit, time: Duration) -> Bool {
  request.directory.parties.get(Int(party))?.kind is some(:group(team))
    and group_deadline(visit.chain.last, team).at <= time
}

spec fn had_too_little(name: Str, skips: [Skip]) -> Bool {
  any skip in skips { skip.why == :too_little_time and skip.name == name }
}

// The item has come to its recipient, and no visit is going on.
spec fn Run.is_over(self) -> Bool {
  @is_idle() and @walk.was_visited.get(@request.recipient) == true
}

// The run is of the plan itself, which has just ended.
internal spec fn Run.is_played(self) -> Bool {
  @is_over() and not @ignores_limits() and @ended == @agenda.now
}

// The person is always free, and at the end of a sure way.
internal spec fn is_sure_to_be_tried(situation: Situation, name: Str) -> Bool {
  situation.is_always_free(name)
    and any way: List<Text> { situation.is_sure_way(way) and way.last() == name }
}

proof fn sure_ways_are_visited(run: Run, way: [Text], index: Int) {
  require run.is_over() and run.stops.visits.size == 0
  require run.request.situation.is_sure_way(way) and 0 <= index < way.size
  decreases index

  claim run.request.is_marked(run.walk.was_visited, way[index])

  if index > 0 { sure_ways_are_visited(run, way, index - 1) }
}

proof fn nobody_is_left_out(run: Run) {
  require run.is_over() and run.stops.visits.size == 0 and run.ignores_limits()

  claim every name: Text {
    if is_sure_to_be_tried(run.request.situation, name) {
      run.history.timeline.has(name) or run.has_found(name)
    }
  }

  prove every way: List<Text> {
    if run.request.situation.is_sure_way(way)
        and way.last() is some(name)
        and run.request.situation.is_always_free(name) {
      run.history.timeline.has(name) or run.has_found(name)
    }
  } by {
    sure_ways_are_visited(run, way, way.size - 1)
  }
}
