// Why a plan keeps to its limits, and why a search finds only those whom a limit has cost an offer.

part of run

// No party waits, or takes a step, later than its limits allow.
spec fn Run.keeps_to_its_limits(self) -> Bool {
  (every party: Id {
    if @waits_until.get(party) is some(until) { until <= (@last_chance(party) else @agenda.now) }
  })
    and (every wakeup in @agenda.wakeups.items() {
      @last_chance(wakeup.party) is some(last) and wakeup.at <= last
    })
    and (every party: Id {
      if @walk.visits.get(party) is some(visit) and visit.origin is some(origin) {
        @last_chance(origin.party) is some(last) and visit.chain.last.cutoff.at <= last
      }
    })
    and if @acting is some(party) { @last_chance(party) is some(last) and @agenda.now <= last }
}

// Returns the time by which the party has to go on, if it has the item.
spec fn Run.last_chance(self, party: Id) -> Duration? {
  hop = (try @walk.visits.get(party)).chain.last
  if @queues.has(party) { @request.situation.group_cutoff(hop).at } else { hop.cutoff.at }
}

// What's done beneath this hop is over by the time that the party has to go on.
spec fn Run.is_within(self, party: Id, hop: Hop) -> Bool {
  @ignores_limits() or (@last_chance(party) is some(last) and hop.cutoff.at <= last)
}

// Time passes only during an offer or a hold, and no spare fallback is ahead of the clock.
spec fn Run.wastes_no_time(self) -> Bool {
  @history.has_spares_by(@agenda.now) and every time: Duration {
    if time >= 0s
        and (every offer in @history.timeline.offers { offer.ends <= time })
        and every _, hold in @history.holds { hold.starts == hold.ends or hold.ends <= time } {
      @agenda.ends_by(time) and every until in @waits_until.items { until <= time }
    }
  }
}

// A visit leaves members or rules untried only where a limit has run out.
spec fn Run.stops_only_when_late(self) -> Bool {
  (every party: Id {
    if @walk.visits.get(party) is some(visit) and visit.is_past_members { @may_end_members(party) }
  })
    and every (party, visit) in @stops.visits.items() {
      is_late(@request, party, visit, @agenda.now)
    }
}

// Each visit of a search, and so each find, is under a limit that had run out when the plan ended.
// A search leaves no members untried.
spec fn Run.goes_on_only_from_stops(self, search: Search) -> Bool {
  (every (party, visit) in @stops.visits.items() { is_late(@request, party, visit, @ended) })
    and (every party: Id {
      if @walk.visits.get(party) is some(visit) {
        is_late(@request, party, visit, @ended)
          and if visit.is_past_members { @may_end_members(party) }
      }
    })
    and every person, find in search.finds {
      is_true_find(@request.situation, person, find)
        and not @history.timeline.has(person)
        and is_overdue(@history, find, @ended)
    }
}

// The group has no members left, or else no time for them.
spec fn Run.may_end_members(self, party: Id) -> Bool {
  visit = @walk.visits.get(party) else return false
  owner = @request.directory.parties.get(Int(party)) else return false
  has_no_members_left(owner, visit)
    or (owner.kind is :group(team) and not @has_time(group_deadline(visit.chain.last, team).at))
}

// All that the visit has left to try is under a limit that has run out by this time.
spec fn is_late(request: Request, party: Id, visit: Visit, time: Duration) -> Bool {
  owner = request.directory.parties.get(Int(party)) else return false
  hop = visit.chain.last
  hop.cutoff.at <= time
    or (has_no_rules_left(request.situation, owner, visit)
      and owner.kind is :group(team)
      and hop.at + team.limit <= time)
}
