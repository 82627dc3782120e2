// A group that holds the item for its own people, after its members and before its rules.

part of unfold

// Returns the group's hold time, unless it has held this item before.
fn Run.unused_hold(self, party: Id, team: Team) -> Span? {
  if @has_held[party] { none } else { team.hold_time }
}

// This is a step of its own, since whom the hold is for decides what the group's next step will be.
fn Run.begin_hold(edit self, party: Id, team: Team, hold_time: Span) {
  chain = @visits.at(party).chain
  cutoff = members_cutoff(chain.last, team)
  now = @agenda.now
  deadline = if @is_in_time(now + hold_time, cutoff) { now + hold_time } else { cutoff.at }
  @queues[party] = Queue(@awaited(team, chain), @schedule, now, deadline)
  @has_held[party] = true
  if not @ignores_limits {
    @holds[party] = Hold { group: chain.last.name, starts: now, ends: now, chain }
  }
}

// Returns the team's own people who have had no offer, and aren't on the chain.
fn Run.awaited(self, team: Team, chain: Chain) -> List<Awaited> {
  var people = List<Awaited>(), seen = Set<Id>()
  for member in team.members {
    Party { name, kind, .. } = @directory.parties[member.party]
    if kind is :group(_) or @timeline.has(name) or @unreachable.has(name) { continue }
    if @visits.has(member.party) and chain.passes_through(name) { continue }
    if seen.add(member.party) { people.push(Awaited { name, member }) }
  }

  people
}

// Has a group that's holding wait until it has someone to try, or else until the hold stops.
fn Run.hold_on(edit self, party: Id, team: Team) {
  edit queue = @queues.get(party) else return
  until = queue.wait(@schedule, max(@agenda.now, @waits_until[party]))
  if not queue.has_someone_to_try(until) { @queues.swap_remove(party) }
  @waits_until[party] = until
  if @ignores_limits { return }

  edit hold = @holds.get(party) else return
  hold.ends = until
  cutoff = members_cutoff(hold.chain.last, team)
  if cutoff.at <= until { @cut_off_waits.push(cutoff) }
}

fn Run.take_awaited(edit self, party: Id) -> Member? {
  edit queue = try @queues.get(party)
  queue.take_free(@schedule, @agenda.now)
}

// A hold's tries don't go by links, since the queue gives each person just once.
fn Run.try_awaited(edit self, party: Id, team: Team, first: Member) {
  cutoff = @member_cutoff(party, team)
  var member = first
  loop {
    chain = @chain_to(party, member.party, :member, cutoff)
    _ = @send(Origin { party, link: member.link }, member.party, chain, may_fall_back: false)
    if team.order == :in_turn { return }
    member = @take_awaited(party) else return
  }
}
