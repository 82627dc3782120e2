// Why everyone whom the rules lead to ends up with an offer or a flag.

part of unfold

// All that the visit has left to try is under a limit that has run out by this time.
spec fn is_late(request: Request, party: Id, visit: Visit, time: Duration) -> Bool {
  owner = request.directory.parties.get(Int(party)) else return false
  hop = visit.chain.last
  hop.cutoff.at <= time
    or (has_no_rules_left(request.situation, owner, visit)
      and owner.kind is :group(team)
      and hop.at + team.limit <= time)
}

// The group's limit, or one above it, has run out by this time.
spec fn is_out_of_time(request: Request, party: Id, visit: Visit, time: Duration) -> Bool {
  request.directory.parties.get(Int(party))?.kind is some(:group(team))
    and group_deadline(visit.chain.last, team).at <= time
}

spec fn had_too_little(name: Str, skips: [Skip]) -> Bool {
  any skip in skips { skip.why == :too_little_time and skip.name == name }
}

// No visit is going on, and none is still to be taken up.
spec fn Run.is_over(self) -> Bool {
  @is_idle() and @stopped.size == 0 and @walk.was_visited.get(@request.recipient) == true
}

proof fn sure_ways_are_visited(run: Run, way: [Text], index: Int) {
  require run.is_over() and run.request.situation.is_sure_way(way) and 0 <= index < way.size
  decreases index

  claim run.request.is_marked(run.walk.was_visited, way[index])

  if index > 0 { sure_ways_are_visited(run, way, index - 1) }
}

proof fn nobody_is_left_out(run: Run, offers: [Offer], flags: [Unreachable]) {
  require run.is_over() and every name: Text {
    if run.history.timeline.has(name)
        or run.unreachable.has(name)
        or had_too_little(name, run.history.skips) {
      offers.any(offer => offer.person == name) or flags.any(flag => flag.person == name)
    }
  }

  claim run.request.situation.leaves_nobody_out(offers, flags)

  prove every way: List<Text> {
    if run.request.situation.is_sure_way(way)
        and way.last() is some(name)
        and run.request.situation.is_always_free(name) {
      run.history.timeline.has(name)
        or run.unreachable.has(name)
        or had_too_little(name, run.history.skips)
    }
  } by {
    sure_ways_are_visited(run, way, way.size - 1)
  }
}
