// What has happened to the item so far. Only what's true to the user's situation can be added.

import ./chain { Chain, Cutoff }
import ./directory { Id }
import ./plan { Fallback, Hold, Offer, Skip, SkipReason, fits_its_chain }
import ./rules { forever }
import ./situation { Situation, ended_a_wait }
import ./timeline { Timeline }

internal type History {
  internal readonly timeline: Timeline = Timeline(),
  internal readonly skips: List<Skip> = [],
  // A hold that goes on ends, so far, where its last wait does.
  internal readonly holds: Map<Id, Hold> = Map(),
  // The limits that ended a wait or a hold, each with the first such wait's place in the agenda's
  // line. That settles which is blamed, if several run out together.
  internal readonly cut_off_waits: Map<Cutoff, Int> = Map(),
  internal readonly fallback: Fallback? = none,  // The one that the rules ended at.
  internal readonly situation: ProofOnly<Situation>,
}
  claim every offer in @timeline.offers { is_sound_offer(@situation, offer) }
  claim @situation.are_true_short_skips(@skips)
  claim every skip in @skips {
    if is_spare_fallback(skip) {
      @situation.is_true_fallback(Fallback { name: skip.name, chain: skip.chain })
    }
  }
  claim every _, hold in @holds { is_sound_hold(@situation, hold) }
  claim every cutoff, _ in @cut_off_waits {
    ended_a_wait(cutoff, @timeline.offers, @skips) or ended_a_hold(@situation, cutoff, @holds)
  }
  claim if @fallback is some(fallback) {
    fallback.chain is not none and @situation.is_true_fallback(fallback)
  }

internal spec fn is_sound_offer(situation: Situation, offer: Offer) -> Bool {
  situation.is_true_offer(offer, forever)
    and 0s <= offer.starts <= offer.ends <= situation.item.limit
}

internal spec fn is_sound_hold(situation: Situation, hold: Hold) -> Bool {
  situation.is_true_hold(hold) and hold.chain.last.cutoff.at <= situation.item.limit
}

internal spec fn ended_a_hold(situation: Situation, cutoff: Cutoff, holds: Map<Id, Hold>) -> Bool {
  any _, hold in holds {
    situation.ended_a_hold(cutoff, hold) and hold.starts < hold.ends
  }
}

// A spare fallback is one that was passed over beneath no member. A plan may still end at it.
internal fn is_spare_fallback(skip: Skip) -> Bool {
  skip.why == :passed_over and not skip.chain.has_member
}

internal spec fn History.has_spares_by(self, time: Duration) -> Bool {
  every skip in @skips {
    if is_spare_fallback(skip) { skip.chain.last.at <= time }
  }
}

// All of it is over by this time, which is when its last offer or hold ends.
internal spec fn History.ends_at(self, time: Duration) -> Bool {
  0s <= time <= @situation.item.limit
    and @has_spares_by(time)
    and (every offer in @timeline.offers { offer.ends <= time })
    and (every _, hold in @holds { hold.ends <= time })
    and (time == 0s
      or (any offer in @timeline.offers { offer.ends == time })
      or any _, hold in @holds { hold.starts < hold.ends == time })
}

internal fn History.new(situation: ProofOnly<Situation>) -> History { History { situation } }

// A plan lists only the holds that take any time.
internal fn History.lasting_holds(self) -> List<Hold> {
  claim every hold in result {
    hold.starts < hold.ends and any _, other in @holds { other == hold }
  }

  claim every _, hold in @holds { hold.starts == hold.ends or result.has(hold) }

  @holds.values().filter(hold => hold.starts < hold.ends)
}

// Returns false, and adds nothing, if the person has had an offer already.
internal fn History.add_offer(edit self, take offer: Offer) -> Bool {
  proved require fits_its_chain(offer)
  proved require @timeline.has(offer.person) or is_sound_offer(@situation, offer)

  @timeline.add(offer)
}

internal fn History.add_skip(edit self, take chain: Chain, why: SkipReason, at: Duration) {
  proved require if why == :passed_over and not chain.has_member {
    @situation.is_true_fallback(Fallback { name: chain.last.name, chain })
  }

  proved require if why == :too_little_time {
    chain.last.at == at and @situation.leaves_too_little(chain)
  }

  @skips.push(Skip { name: chain.last.name, at, why, chain })
}

internal fn History.add_hold(edit self, group: Id, take hold: Hold) {
  proved require not @holds.has(group) and is_sound_hold(@situation, hold)

  claim @holds.get(group) == old hold
  claim every other: Id {
    other == group or @holds.get(other) == (old @holds).get(other)
  }

  @holds[group] = hold
}

internal fn History.extend_hold(edit self, group: Id, until: Duration) {
  proved require @holds.get(group) is some(hold)
    and hold.ends <= until <= @situation.group_cutoff(hold.chain.last).at

  claim (old @holds).get(group) is some(was) and @holds.get(group) == Hold { ..was, ends: until }
  claim every other: Id {
    other == group or @holds.get(other) == (old @holds).get(other)
  }

  @holds[group].ends = until
}

internal fn History.add_cut_off_wait(edit self, cutoff: Cutoff, place: Int) {
  proved require ended_a_wait(cutoff, @timeline.offers, @skips)
    or ended_a_hold(@situation, cutoff, @holds)

  @cut_off_waits[cutoff] = min(place, @cut_off_waits.get(cutoff) else place)
}

internal fn History.fall_back(edit self, take fallback: Fallback) {
  proved require fallback.chain is not none and @situation.is_true_fallback(fallback)

  @fallback = fallback
}
