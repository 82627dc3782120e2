// A group that holds the item for its own people, after its members and before its rules.

part of run

// Returns the group's hold time, unless it has held this item before.
fn Run.unused_hold(self, party: Id, team: Team) -> Span? {
  proved require @request.has(party)

  if @has_held[party] { none } else { team.hold_time }
}

// This is a step of its own, since whom the hold is for decides what the group's next step will be.
fn Run.begin_hold(edit self, party: Id, team: Team, hold_time: Span) {
  proved require @is_ready(party) and not @walk.at(party).is_past_members
  proved require @request.party(party).kind == :group(team)
    and @unused_hold(party, team) == hold_time
  proved require @has_time(group_deadline(@walk.at(party).chain.last, team).at)

  claim never panics
  claim @follows(old self) and @keeps_acting(old self) and @work_left() < (old self).work_left()

  proof none_is_beneath(@walk.visits, party)
  chain = @walk.at(party).chain
  limit = group_deadline(chain.last, team).at
  now = @agenda.now
  deadline = if @is_in_time(now + hold_time, limit) { now + hold_time } else { limit }
  queue = Queue(@awaited(team, chain), @request.schedule, now, deadline)
  if not @ignores_limits() {
    @history.add_hold(party, Hold { group: chain.last.name, starts: now, ends: now, chain })
  }

  @queues[party] = queue
  @has_held[party] = true
}

// This is one of the group's own people, who has had no offer and isn't on the chain.
fn Run.would_hold_for(self, member: Member, chain: Chain) -> Bool {
  proved require @request.has(member.party)

  claim never panics

  if @was_offered[member.party] { return false }
  Party { name, kind, .. } = @request.party(member.party)
  if kind is :group(_) or @has_found(name) { return false }
  not (@walk.visits.has(member.party) and chain.passes_through(name))
}

fn Run.awaited(self, team: Team, chain: Chain) -> List<Awaited> {
  proved require every member in team.members { @request.has(member.party) }

  claim never panics
  claim every awaited in result { team.members.has(awaited.member) }

  var people = List<Awaited>(), seen = Set<Id>()
  for member in team.members {
    if @would_hold_for(member, chain) and seen.add(member.party) {
      people.push(Awaited { name: @request.party(member.party).name, member })
    }
  }

  people
}

// Has a group that's holding wait until it has someone to try, or else until the hold stops. If its
// try is waiting for someone's ringing, it looks only after that, since others may get offers by
// then.
fn Run.hold_on(edit self, party: Id, team: Team, place: Int) {
  proved require @is_acting(party) and @request.party(party).kind == :group(team)

  claim never panics
  claim @follows(old self) and @work_left() <= (old self).work_left()
  claim if (old self).has_to_look(party) and old @waits_until[party] <= @agenda.now {
    @work_left() < (old self).work_left()
  }

  claim @waits_until[party] >= old @waits_until[party]
  claim if not (old @queues).has(party) {
    identical(@queues, old @queues) and identical(@history, old @history)
  }

  is_listed = not @ignores_limits()
  edit queue = @queues.get(party) else return
  var until = @waits_until[party]
  if until <= @agenda.now {
    until = queue.wait(@request.schedule, @agenda.now, @was_offered)
  }

  @waits_until[party] = until
  if not is_listed { return }

  @history.extend_hold(party, until)
  hop = @walk.at(party).chain.last
  limit = group_deadline(hop, team)
  if limit.at <= until { @history.add_cut_off_wait(limit.cutoff(hop), place) }
}

// After a try, the hold has to look again before it knows when it can try anyone else.
fn Run.has_to_look(self, party: Id) -> Bool { @queues.get(party)?.has_to_look == true }

fn Run.take_awaited(edit self, party: Id) -> Member? {
  proved require @is_acting(party)

  claim never panics
  claim @work_left() <= (old self).work_left() - 3 * Int(result is not none)
  claim if result is some(member) { @request.party(party).members().has(member) }

  edit queue = try @queues.get(party)
  queue.take_free(@request.schedule, @agenda.now)
}
