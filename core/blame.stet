// Which limit a flag blames. `Blame.flag` has the rule.

import ./chain { Chain, Cutoff }
import ./deadlines { group_deadline }
import ./directory { Id }
import ./expiries { Expiries, has_expiries, ran_out }
import ./finds { Find, Finds, first_short_skips, is_overdue, is_true_find }
import ./history { History }
import ./plan { Unreachable, left_too_little }
import ./request { Request }
import ./stops { Stops }

// Which search made a find (flags.stet).
internal type FoundBy = resuming | replaying

// A way on from the party with this name.
type Exit = members(Text) | rules(Text)

internal type Blame {
  request: read Request,
  internal readonly history: read History,
  came_to: read SideTable<Id, Bool>,
  expiries: Expiries,
  short_skips: Finds,
  exits: Map<Exit, Cutoff> = Map(),  // The first limit to narrow each, where statuses change.
  internal readonly ends: ProofOnly<Duration>,  // When the plan ended.
}
  claim @came_to.size == @request.directory.parties.size
  claim @expiries.are_from(@history) and every _, cutoff in @exits { @expiries.all.has(cutoff) }
  claim every person, find in @short_skips {
    is_true_find(@history.situation, person, find)
      and left_too_little(find.chain.last.cutoff, @history.skips)
  }

// The flag is a true one, for someone with no offer. Its limit is one that ran out, or else its own
// chain's, which had run out by this time.
internal spec fn is_sound_flag(flag: Unreachable, history: History, time: Duration) -> Bool {
  history.situation.is_true_flag(flag)
    and not history.timeline.has(flag.person)
    and (ran_out(flag.cutoff, history)
      or (flag.cutoff == flag.chain.last.cutoff and flag.cutoff.at <= time))
}

internal fn Blame.new(
  request: Request,
  history: History,
  stops: Stops,
  came_to: SideTable<Id, Bool>,
  ends: ProofOnly<Duration>,
) -> Blame {
  proved require has_expiries(history) and came_to.size == request.directory.parties.size
  proved require every party, _ in history.holds { request.has(party) }
  proved require every (party, _) in stops.visits.items() { request.has(party) }

  claim never panics
  claim identical(result.history, history) and result.ends == ends

  expiries = Expiries(history)
  short_skips = first_short_skips(history)
  var blame = Blame { request, history, came_to, expiries, short_skips, ends }
  if request.schedule.has_changes() { blame.note_exits(stops) }
  blame
}

// Returns a flag for each person who was found, unless they had an offer or are flagged already.
internal fn Blame.flags(
  edit self,
  finds: Finds,
  found_by: FoundBy,
  flagged: Finds = Map(),
) -> List<Unreachable> {
  proved require every person, find in finds {
    is_true_find(@history.situation, person, find)
      and (found_by == :replaying or is_overdue(@history, find, @ends))
  }

  claim never panics
  claim every flag in result { is_sound_flag(flag, @history, @ends) }
  claim every person, _ in finds {
    @history.timeline.has(person)
      or flagged.has(person)
      or result.any(flag => flag.person == person)
  }

  var flags = List<Unreachable>()
  for person, find in finds {
    if @history.timeline.has(person) or flagged.has(person) { continue }
    flags.push(@flag(person, find, found_by))
  }

  flags
}

// The first of these that applies decides which limit is blamed.
fn Blame.flag(edit self, person: Str, find: Find, found_by: FoundBy) -> Unreachable {
  proved require is_true_find(@history.situation, person, find)
    and not @history.timeline.has(person)
  proved require found_by == :replaying or is_overdue(@history, find, @ends)

  claim never panics
  claim result.person == person and is_sound_flag(result, @history, @ends)

  // 1. They were skipped for too little time. The flag is for their first such skip.
  if @short_skips.get(person) is some(skip) {
    return Unreachable { person, cutoff: skip.chain.last.cutoff, chain: skip.chain }
  }

  // 2. A limit kept the item from going on along their chain.
  // 3. A limit on their way changed why or when the item came.
  // 4. The item took another course, which began when the first limit ran out.
  cutoff =
    @stop_on_the_chain(find) else @limit_on_the_way(find.chain, found_by) else @expiries.first

  // Their stand-ins share the limit, if the item only came while they were busy or absent.
  if @request.schedule.has_changes() { @note_exit(:rules(person), cutoff) }
  Unreachable { person, cutoff, chain: find.chain }
}

// A limit that stopped the item has run out. That's checked here, and not proved.
fn Blame.stop_on_the_chain(self, find: Find) -> Cutoff? {
  cutoff = try find.stop
  if @expiries.all.has(cutoff) { cutoff } else { none }
}

fn Blame.limit_on_the_way(self, chain: Chain, found_by: FoundBy) -> Cutoff? {
  claim never panics
  claim if result is some(cutoff) {
    ran_out(cutoff, @history) or (found_by == :resuming and cutoff == chain.last.cutoff)
  }

  // A resumed chain is under the very limit that stopped its visit.
  hop = chain.last
  if found_by == :resuming { return hop.cutoff }

  // With changes, a replay's times can be too far from the plan's to go by.
  if @request.schedule.has_changes() { return @narrowed_exit(chain) }

  // Otherwise they show which limit left no time for the last hop, if one did.
  if hop.at == hop.cutoff.at { try @expiries.by_limit.get(hop.cutoff.limit) } else { none }
}

// Goes back up the chain, as far as a party that the item came to, for an exit that a limit
// narrowed.
fn Blame.narrowed_exit(self, chain: Chain) -> Cutoff? {
  claim never panics
  claim if result is some(cutoff) { @expiries.all.has(cutoff) }

  var to: read Chain = chain
  loop {
    from = try to.before
    name = from.last.name
    exit: Exit = if to.last.reason == :member { :members(name) } else { :rules(name) }
    if @exits.get(exit) is some(cutoff) { return cutoff }
    if @request.directory.find(name) is some(party) and @came_to[party] { return none }
    to = from.value
  }
}

// Works out whose members or rules a limit narrowed in any way, from the history and the stops.
fn Blame.note_exits(edit self, stops: Stops) {
  proved require every party, _ in @history.holds { @request.has(party) }
  proved require every (party, _) in stops.visits.items() { @request.has(party) }

  claim never panics

  // Someone who was cut off might have come to have another cause, and so more rules to follow.
  history = @history
  for offer in history.timeline.offers {
    if offer.outcome == :cut_off { @note_exit(:rules(offer.person), offer.chain.last.cutoff) }
  }

  for party, hold in history.holds {
    :group(team) = @request.party(party).kind else continue
    cutoff = group_deadline(hold.chain.last, team).cutoff(hold.chain.last)
    if cutoff.at <= hold.ends { @note_exit(:members(hold.group), cutoff) }
  }

  for (party, visit) in stops.visits {
    hop = visit.chain.last
    @note_exit(:rules(hop.name), hop.cutoff)
    if @request.party(party).kind is :group(team) and visit.next_member < team.members.size {
      @note_exit(:members(hop.name), group_deadline(hop, team).cutoff(hop))
    }
  }

  // Someone who had too little time is like someone who was cut off.
  for skip in history.skips {
    if skip.why == :too_little_time { @note_exit(:rules(skip.name), skip.chain.last.cutoff) }
  }
}

// Keeps the cutoff if it ran out, and is the first for this exit.
fn Blame.note_exit(edit self, take exit: Exit, cutoff: Cutoff) {
  if @expiries.all.has(cutoff) and not @exits.has(exit) { @exits[exit] = cutoff }
}
