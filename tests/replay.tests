// A slow, plain model for directories of any shape, which calls none of the package's code. It
// follows README.md and NOTES.md by names alone, and stops at an answer as that comes.
import forwarding { Cause, Cutoff, Group, Hop, Item, Outcome, Plan, RuleId, SkipReason, forever }
import ./plain { plain_cause, plain_reason, plain_rules }
import ./worlds { World, draw }

// A membership or a rule, by its position in its owner's list.
type Link = member(Text, Size) | rule(Text, Size)

// A hold that hasn't stopped. Its people are given by their positions among the members.
data Holding { listed_at: Size, until: Duration, left: List<Size> }

// The item's stay with one party.
type Visit {
  hops: List<Hop>,
  came_by: Link?,
  may_fall_back: Bool,
  untried: List<Link>,
  cause_time: Duration,  // Its cause goes by the statuses at this time.
  keeps_cause: Bool,
  holding: Holding? = none,
  was_cut_short: Bool = false,
  waits: List<Duration> = [],  // When each of its ways that came to someone ringing stops waiting.
}

data Offered { hops: List<Hop>, ends: Duration, outcome: Outcome }

data Held { hops: List<Hop>, starts: Duration, ends: Duration }

// All that a plan says, apart from its flags.
data Story {
  offers: List<Offered> = [],
  skips: List<(List<Hop>, SkipReason)> = [],
  holds: List<Held> = [],
  ending: Text = "",
  fallback: List<Hop> = [],
  ends: Duration = 0s,
}

// A limit kept the item from going from one party to another, as its member or else by a rule.
data Stop { from: Text, to: Text, is_member: Bool, cutoff: Cutoff }

type Replay {
  world: World,
  story: Story = Story {},
  now: Duration = 0s,
  visits: Map<Text, Visit> = Map(),
  turns: List<(Duration, Text)> = [],      // When each party acts next, oldest first.
  finished: List<(Link, List<Hop>)> = [],  // Each with the way that finished it, to its far end.
  followed: List<(Link, List<Hop>)> = [],
  came_to: Set<Text> = Set(),
  stops: List<Stop> = [],
}

fn owner(link: Link) -> Text {
  match link {
    :member(name, _) | :rule(name, _) => name
  }
}

// Of limits that run out together, the outer one is listed first.
fn earliest(cutoffs: [Cutoff]) -> Cutoff {
  cutoffs.min_by(cutoff => cutoff.at) else panic("there's always the item's limit")
}

fn Replay.hop(self, name: Str) -> Hop { @visits[name].hops[@visits[name].hops.size - 1] }

fn Replay.has_had_offer(self, name: Str) -> Bool {
  @story.offers.any(offer => offer.hops.last()?.name == name)
}

fn has_member(hops: [Hop]) -> Bool { hops[1..].any(hop => hop.reason == :member) }

// Returns the earlier ways along a link that count against the one that has come to its owner now.
fn counted(
  earlier: [(Link, List<Hop>)],
  link: Link,
  hops: [Hop],
  may_fall_back: Bool,
) -> List<List<Hop>> {
  if may_fall_back and link is :rule(_, _) { return [] }
  earlier
    .filter(
      ((other, way)) => other == link
        and (link is :member(_, _) or has_member(hops) or not has_member(way))
    )
    .map(((_, way)) => way)
}

fn Replay.links(self, hops: [Hop], may_fall_back: Bool, cause_time: Duration) -> List<Link> {
  hop = hops[hops.size - 1]
  members = (@world.group(hop.name)?.members else []).size
  var links = List.filled_by(members, index => Link.member(hop.name, index))
  var rules = plain_rules(@world.frozen_at(cause_time), hop.name, hop.reason)
  for index, rule in @world.rules(hop.name) {
    if rules.first() == some(rule) {
      links.push(:rule(hop.name, index))
      rules.remove(0)
    }
  }

  links.filter(link => counted(@finished, link, hops, may_fall_back).is_empty())
}

fn Replay.arrive(edit self, hops: [Hop], came_by: Link?, may_fall_back: Bool) {
  hop = hops[hops.size - 1]
  @came_to.add(hop.name)
  var ready = @now, cause_time = @now, was_cut_short = false
  if @world.person(hop.name) is some(person) {
    status = @world.status(hop.name, @now)
    if status == :busy {
      @story.skips.push((hops, :busy))
    } else if status == :absent {
      @story.skips.push((hops, :absent))
    } else if @has_had_offer(hop.name) {
      @story.skips.push((hops, :already_offered))
    } else if person.shortest_ring is some(shortest) and hop.cutoff.at - @now < shortest {
      @story.skips.push((hops, :too_little_time))
      was_cut_short = true
    } else {
      ready = min(@now + person.rings_for, hop.cutoff.at)
      var outcome: Outcome = if ready - @now < person.rings_for { :cut_off } else { :unanswered }
      for at in ticks(@now, ready) {
        match @world.status(hop.name, at) {
          :busy | :absent => (ready, outcome, cause_time) = (at, :interrupted, at)
          :declines_after(delay) if @is_due(hop, delay, at) => (ready, outcome) = (at, :declined)
          else => continue
        }

        break
      }

      @story.offers.push(Offered { hops, ends: ready, outcome })
    }
  }

  untried = @links(hops, may_fall_back, cause_time)
  keeps_cause = @world.person(hop.name) is not none
  @visits[hop.name] = Visit {
    hops,
    came_by,
    may_fall_back,
    untried,
    cause_time,
    keeps_cause,
    was_cut_short,
  }

  @turns.push((ready, hop.name))
}

// Everything in a random world happens on a half second.
const tick = 500ms

fn ticks(from: Duration, until: Duration) -> List<Duration> {
  List.filled_by((until - from).ms() / tick.ms(), n => from + tick * n)
}

// Returns whether a delay ends at this time, for the offer that started at the hop.
fn Replay.is_due(self, hop: Hop, delay: Duration, at: Duration) -> Bool {
  at == max(hop.at, @world.last_change(hop.name, at)?.at else 0s) + delay
}

// Until its rules begin, a group's cause follows its members' statuses.
fn Replay.update_causes(edit self) {
  for name in @visits.keys() {
    if @visits[name].keeps_cause { continue }
    rules = @links(@visits[name].hops, @visits[name].may_fall_back, @now)
      .filter(link => link is :rule(_, _))
    edit visit = @visits[name]
    visit.untried = visit.untried.filter(link => link is :member(_, _)) + rules
    visit.cause_time = @now
  }
}

// Returns the hop that a link would lead to now.
fn Replay.next_hop(self, link: Link) -> Hop {
  from = @hop(owner(link))
  match link {
    :member(name, index) => {
      group = @world.group(name) else panic("only a group has members")
      cutoff = earliest([
        from.cutoff,
        Cutoff { at: from.at + group.limit, limit: :group(name) },
        Cutoff { at: @now + group.member_limit, limit: :member(name) },
      ])

      Hop { name: group.members[index], reason: :member, at: @now, cutoff }
    }
    :rule(name, index) => {
      rule = @world.rules(name)[index]
      own = Cutoff { at: @now + rule.limit, limit: :rule(RuleId { owner: name, index }) }
      (target, cutoff) = match rule.to {
        :party(party) => (party, earliest([from.cutoff, own]))
        :fallback(box) => (box, from.cutoff)
      }

      reason = plain_reason(@world.frozen_at(@visits[name].cause_time), name)
      Hop { name: target, reason, at: @now, cutoff }
    }
  }
}

fn Replay.is_fallback(self, link: Link) -> Bool {
  link is :rule(name, index) and @world.rules(name)[index].to is :fallback(_)
}

fn Replay.follow(edit self, link: Link) {
  from = copy @visits[owner(link)]
  hop = @next_hop(link)
  hops = from.hops + [hop]
  if not @is_fallback(link) and from.holding is none { @followed.push((link, hops)) }
  if @is_fallback(link) {
    if from.may_fall_back {
      @story.fallback = hops
    } else {
      @story.skips.push((hops, :passed_over))
    }
  } else if @visits.has(hop.name) {
    expect @now < @hop(hop.name).cutoff.at  // Nobody is in the way once their limit has run out.
    is_loop = from.hops.any(above => above.name == hop.name)
    @story.skips.push((hops, if is_loop { :circular } else { :in_progress }))
    if from.holding is none { @finished.push((link, hops)) }
    for offer in @story.offers {
      if offer.hops.last()?.name == hop.name and @now < offer.ends {
        @visits[owner(link)].waits.push(min(offer.ends, hop.cutoff.at))
      }
    }
  } else {
    @arrive(hops, link, from.may_fall_back and link is :rule(_, _) and from.untried.is_empty())
  }
}

// The party acts again once all those that it has passed the item to are done, and its waits are
// over.
fn Replay.go_on_if_alone(edit self, name: Str) {
  if not @visits.any((_, other) => other.came_by is some(link) and owner(link) == name) {
    @turns.push((max(@now, @visits[name].waits.max() else @now), name))
  }
}

fn Replay.team(self, name: Str) -> Group { @world.group(name) else panic("only a group holds") }

// Returns when the group's own limit, or one above it, runs out.
fn Replay.members_stop(self, name: Str) -> Duration {
  min(@hop(name).cutoff.at, @hop(name).at + @team(name).limit)
}

fn Replay.has_yet_to_hold(self, name: Str) -> Bool {
  @world.group(name)?.hold_time is not none
    and not @story.holds.any(held => held.hops.last()?.name == name)
}

fn Replay.is_to_hold(self, name: Str) -> Bool {
  @has_yet_to_hold(name)
    and @visits[name].untried.all(link => link is :rule(_, _) or @is_no_better(link))
    and @now < @members_stop(name)
}

// Returns the people whom a hold would be for, if it began now.
fn Replay.to_hold_for(self, name: Str) -> List<Size> {
  members = @team(name).members
  List<Size>.filled_by(members.size, index => index).filter(index => {
    member = members[index]
    @world.person(member) is not none
      and not members[..index].has(member)
      and not @visits[name].hops.any(hop => hop.name == member)
      and not @has_had_offer(member)
  })
}

fn Replay.begin_hold(edit self, name: Str) {
  if @visits[name].untried.any(link => link is :member(_, _)) {
    @visits[name].untried.retain(link => link is :rule(_, _))
    @visits[name].was_cut_short = true
  }

  hops = copy @visits[name].hops
  left = @to_hold_for(name)
  until = min(@members_stop(name), @now + (@team(name).hold_time else panic("it has a hold time")))
  @visits[name].holding = Holding { listed_at: @story.holds.size, until, left }
  @story.holds.push(Held { hops, starts: @now, ends: forever })
}

// Returns those whom the group's hold could try now, and has this cause for.
fn Replay.left_with(self, name: Str, cause: Cause) -> List<Size> {
  holding = @visits[name].holding else return []
  if @now >= holding.until { return [] }
  holding.left.filter(
    index => plain_cause(@world.frozen_at(@now), @team(name).members[index]) == cause
  )
}

// A hold pauses while someone who has had no offer is busy, and nobody is free.
fn Replay.is_paused(self, name: Str) -> Bool {
  @left_with(name, :unanswered).is_empty()
    and @left_with(name, :busy).any(index => not @has_had_offer(@team(name).members[index]))
}

// Returns false if the group isn't holding, or stops now.
fn Replay.try_held(edit self, name: Str) -> Bool {
  var holding = copy (@visits[name].holding else return false)
  free = @left_with(name, :unanswered)
  if free.is_empty() {
    if holding.until == @members_stop(name) {
      for index in holding.left { @note_stop(:member(name, index)) }
    }

    @story.holds[holding.listed_at].ends = @now
    @visits[name].holding = none
    return false
  }

  batch = free.first_items(if @team(name).order == :together { free.size } else { 1 })
  holding.left.retain(index => not batch.has(index))
  @visits[name].holding = holding
  for index in batch { @follow(:member(name, index)) }
  true
}

// The link has been followed at this very instant, with as much time.
fn Replay.is_no_better(self, link: Link) -> Bool {
  from = @visits[owner(link)]
  counted(@followed, link, from.hops, from.may_fall_back).any(way => {
    hop = way[way.size - 1]
    hop.at == @now and @next_hop(link).cutoff.at <= hop.cutoff.at
  })
}

fn Replay.is_worth_following(self, link: Link) -> Bool {
  @now < @next_hop(link).cutoff.at and not @is_no_better(link)
}

// Records that the party doesn't follow a link, if that's because a limit has run out.
fn Replay.note_stop(edit self, link: Link) {
  Hop { name, reason, cutoff, .. } = @next_hop(link)
  if cutoff.at <= @now and not @is_fallback(link) {
    @stops.push(Stop { from: owner(link), to: name, is_member: reason == :member, cutoff })
  }
}

// Drops the links that limits keep the party from, as far as the next one that it can follow.
fn Replay.drop_links(edit self, name: Str) {
  while @visits[name].untried.first() is some(link) and not @is_worth_following(link) {
    @note_stop(link)
    edit visit = @visits[name]
    visit.untried.remove(0)
    visit.was_cut_short = true
  }
}

fn Replay.will_send(self, name: Str) -> Bool {
  not @is_to_hold(name)
    and not (@left_with(name, :unanswered).is_empty()
      and @visits[name].untried.all(link => @is_fallback(link) or not @is_worth_following(link)))
}

// Whoever is done lets go of the item, and each hold begins, before anyone passes it on.
fn Replay.take_turn(edit self) {
  next = @turns.find_min_by(((at, name)) => (at, at == @now and @will_send(name)))
    else panic("someone has a turn")
  (_, name) = @turns.remove(next)
  if @is_paused(name) { return @turns.insert(next, (@now + tick, name)) }
  if not @is_to_hold(name) { return @act(name) }

  @begin_hold(name)
  @turns.insert(if @is_paused(name) { @turns.size } else { next }, (@now, name))
}

fn Replay.act(edit self, name: Str) {
  if @try_held(name) { return @go_on_if_alone(name) }

  // A group that comes to its rules without having held had no time to.
  if @has_yet_to_hold(name)
      and @now >= @members_stop(name)
      and not @visits[name].keeps_cause
      and not @to_hold_for(name).is_empty() {
    for index in @to_hold_for(name) { @note_stop(:member(name, index)) }
    @visits[name].was_cut_short = true
  }

  @drop_links(name)
  untried = copy @visits[name].untried
  is_together = @world.group(name) is some(group) and group.order == :together
  count = max(1, if is_together { untried.count(link => link is :member(_, _)) } else { 0 })
  due = untried.first_items(count)
  batch = due.filter(link => @is_worth_following(link))
  if batch.size < due.size { @visits[name].was_cut_short = true }

  @visits[name].untried = copy untried[due.size..]
  if batch.first() is some(:rule(_, _)) { @visits[name].keeps_cause = true }
  for link in batch { @follow(link) }
  if not batch.all(link => @is_fallback(link)) { return @go_on_if_alone(name) }

  done = @visits.swap_remove(name) else panic("only a party that has the item acts")
  link = done.came_by else return
  if done.was_cut_short {
    @visits[owner(link)].was_cut_short = true
  } else {
    @finished.push((link, done.hops))
  }

  @go_on_if_alone(owner(link))
}

// Returns the position of the offer that's answered first, and when.
fn Replay.first_answer(self) -> (Size, Duration)? {
  var answers = List<(Size, Duration)>()
  for index, offer in @story.offers {
    hop = offer.hops[offer.hops.size - 1]
    for at in ticks(hop.at, offer.ends) {
      if @world.status(hop.name, at) is :answers_after(delay) and @is_due(hop, delay, at) {
        answers.push((index, at))
      }
    }
  }

  try answers.min_by(((_, at)) => at)
}

fn Story.accept(edit self, taker: Size, at: Duration) {
  @offers = @offers[..=taker] + @offers[taker + 1..].filter(offer => offer.hops.last()?.at != at)
  for index, edit offer in @offers {
    if offer.ends <= at { continue }
    offer.ends = at
    offer.outcome = if index == taker { :accepted } else { :withdrawn }
  }

  for edit held in @holds { held.ends = min(held.ends, at) }
  @ending = "accepted by {@offers[taker].hops.last()?.name else ""}"
  @ends = at
  @fallback = []
  @offers.retain(offer => offer.outcome != :withdrawn or offer.hops.last()?.at != at)
}

// Takes up each fallback that was passed over and could still take the item, so the last one stays.
fn Story.go_back(edit self) {
  for (hops, why) in @skips {
    if why == :passed_over
        and hops[1..].all(hop => hop.reason != :member)
        and hops.all(hop => @ends < hop.cutoff.at) {
      @fallback = hops
      @fallback[hops.size - 1].at = @ends
    }
  }
}

// Looks for the shortest way with no limits or members to a fallback that was passed over.
fn Story.go_round(edit self, world: World, start: Hop) {
  passed = @skips
    .filter(((hops, why)) => why == :passed_over and not has_member(hops))
    .map(((hops, _)) => hops[hops.size - 1].name)
  now = world.frozen_at(@ends)
  var ways = Deque<List<Hop>>()
  ways.push_back([start])
  while ways.pop_front() is some(hops) {
    from = hops[hops.size - 1]
    for rule in plain_rules(now, from.name, from.reason) {
      :party(name) | :fallback(name) = rule.to
      way = hops
        + [Hop { name, reason: plain_reason(now, from.name), at: @ends, cutoff: start.cutoff }]
      if rule.to is :fallback(_) {
        if passed.has(name) {
          @fallback = way
          return
        }
      } else if rule.limit == forever and not hops.any(hop => hop.name == name) {
        ways.push_back(way)
      }
    }
  }
}

fn first_hop(item: Item) -> Hop {
  Hop {
    name: item.to,
    reason: item.reason,
    at: 0s,
    cutoff: Cutoff { at: item.limit, limit: :item },
  }
}

fn play(world: World) -> Replay {
  var run = Replay { world }
  run.arrive([first_hop(world.item)], none, true)
  while run.turns.map(((at, _)) => at).min() is some(at) {
    if run.first_answer() is some((_, answered)) and answered < at { break }
    run.now = at
    run.update_causes()
    run.take_turn()
  }

  run
}

fn replay(world: World) -> Story {
  item = world.item
  run = play(world)
  var story = copy run.story
  story.ends = run.now
  if story.fallback.is_empty() { story.go_back() }
  if story.fallback.is_empty() and item.fallback is none and item.limit == forever {
    story.go_round(world, first_hop(item))
  }

  story.ending = if (story.fallback.last()?.name else item.fallback) is some(box) {
    "taken by {box}"
  } else if run.now == item.limit {
    "out_of_time"
  } else {
    "nobody_left"
  }

  if run.first_answer() is some((taker, at)) { story.accept(taker, at) }
  story.holds.retain(held => held.starts < held.ends)
  story
}

fn story_of(plan: Plan) -> Story {
  for offer in plan.offers {
    expect offer.person == offer.chain.last.name and offer.starts == offer.chain.last.at
  }

  for skip in plan.skips {
    expect skip.name == skip.chain.last.name and skip.at == skip.chain.last.at
  }

  for hold in plan.holds { expect hold.group == hold.chain.last.name }

  Story {
    offers: plan.offers.map(offer => Offered {
      hops: offer.chain.hops(),
      ends: offer.ends,
      outcome: offer.outcome,
    }),
    skips: plan.skips.map(skip => (skip.chain.hops(), skip.why)),
    holds: plan.holds.map(hold => Held {
      hops: hold.chain.hops(),
      starts: hold.starts,
      ends: hold.ends,
    }),
    ending: match plan.ending {
      :accepted(person) => "accepted by {person}"
      :fallback(found) => "taken by {found.name}"
      :failed(why) => why.name
    },
    fallback: if plan.ending is :fallback(found) and found.chain is some(chain) {
      chain.hops()
    } else {
      []
    },
    ends: plan.ends,
  }
}

// This checks the world as it is, and then with nobody answering.
fn expect_same_story(world: World) {
  expect story_of(world.plan()) == replay(world)
  expect story_of(world.with_no_answers().plan()) == replay(world.with_no_answers())
}

test "a plan full of loops has the replay's offers, skips, chains and ending" (seed: u64) {
  set_time_limit(120s)
  for world in draw(:tangled, seed) { expect_same_story(world) }
}

test "a plan with declines, changes and holds matches the replay" (seed: u64) {
  set_time_limit(120s)
  for world in draw(:eventful, seed) { expect_same_story(world) }
}

test "a plan in which people have shortest rings matches the replay" (seed: u64) {
  set_time_limit(120s)
  for world in draw(:tangled, seed, 10) + draw(:eventful, seed, 10) {
    expect_same_story(world.with_shortest_rings())
  }
}

test "a plan in which the item keeps coming back under other limits matches the replay" (
  seed: u64,
) {
  set_time_limit(120s)
  for drawn in draw(:layered, seed, 10) {
    for world in [drawn.with_hold_times(), drawn.with_shortest_rings(), drawn] {
      expect story_of(world.plan()) == replay(world)
    }
  }
}

// Returns the limit that last kept the item from going on along these hops, from the last party
// before their end that it came to.
fn Replay.last_stop(self, hops: [Hop]) -> Cutoff? {
  at = try hops[..hops.size - 1].find_last_where(hop => @came_to.has(hop.name))
  (from, to) = (hops[at], hops[at + 1])
  @stops.last_where(stop => {
    stop.from == from.name and stop.to == to.name and stop.is_member == (to.reason == :member)
  })?.cutoff
}

fn expect_right_blame(world: World) {
  run = play(world.with_no_answers())
  for flag in world.plan().unreachable {
    skipped = run.story.skips.first_where(((hops, why)) => {
      why == :too_little_time and hops.last()?.name == flag.person
    })

    due = if skipped is some((hops, _)) {
      hops.last()?.cutoff
    } else {
      run.last_stop(flag.chain.hops())
    }

    if due is some(cutoff) { expect flag.cutoff == cutoff }
  }
}

test "a flag blames the limit that last stopped the item on its chain, with or without changes" (
  seed: u64,
) {
  set_time_limit(120s)
  for world in draw(:tangled, seed, 10) + draw(:eventful, seed, 10) + draw(:layered, seed, 10) {
    expect_right_blame(world)
    expect_right_blame(world.with_shortest_rings())
  }
}
