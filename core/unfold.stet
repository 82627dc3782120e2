// All that happens if nobody answers: the rules are played out, the ending is chosen, and then
// those whom a limit kept from an offer are flagged.

import ./agenda { out_of_steps }
import ./blame { is_sound_flag }
import ./ending { choose_ending }
import ./flags { find_flags }
import ./history { History }
import ./plan { Ending, Hold, Skip, Unreachable, ends_in_time, ends_with_the_last }
import ./request { Request }
import ./rules { forever }
import ./run { is_sure_to_be_tried, play }
import ./situation { wastes_no_fallback }
import ./timeline { Timeline }

internal data Unfolded {
  timeline: Timeline,
  skips: List<Skip>,
  holds: List<Hold>,
  ending: Ending,
  ends: Duration,
  unreachable: List<Unreachable>,
}

internal fn unfold(request: Request) -> Unfolded {
  spec situation = request.situation
  spec item = request.item

  claim never panics except [out_of_steps]
  claim 0s <= result.ends <= item.limit and result.ending is not :accepted(_)
  claim every offer in result.timeline.offers {
    situation.is_true_offer(offer, forever) and 0s <= offer.starts <= offer.ends <= result.ends
  }

  claim situation.is_true_ending(result.ending, result.ends)
    and ends_in_time(result.ending, result.ends)
  claim situation.are_true_short_skips(result.skips)
  claim wastes_no_fallback(result.ending, result.skips, result.ends)
  claim every flag in result.unreachable {
    situation.is_true_flag(flag)
      and every offer in result.timeline.offers { offer.person != flag.person }
  }

  claim every flag in result.unreachable {
    situation.blames_a_limit(flag, result.timeline.offers, result.skips, result.holds, result.ends)
  }

  claim every hold in result.holds {
    situation.is_true_hold(hold) and hold.starts < hold.ends <= result.ends
  }

  claim ends_with_the_last(result.timeline.offers, result.holds, result.ends)
  claim situation.leaves_nobody_out(result.timeline.offers, result.unreachable)

  var run = play(request)
  ends = run.agenda.now
  ending = choose_ending(request, run.history, ends)
  holds = run.history.lasting_holds()
  unreachable = find_flags(edit run)
  proof flags_blame_limits(run.history, holds, unreachable, ends)
  proof flags_leave_nobody_out(run.history, unreachable)
  Unfolded {
    timeline: run.history.timeline,
    skips: run.history.skips,
    holds,
    ending,
    ends,
    unreachable,
  }
}

proof fn flags_blame_limits(history: History, holds: [Hold], flags: [Unreachable], ends: Duration) {
  require history.ends_at(ends) and every flag in flags { is_sound_flag(flag, history, ends) }
  require every _, hold in history.holds { hold.starts == hold.ends or holds.has(hold) }

  claim every flag in flags {
    history.situation.blames_a_limit(flag, history.timeline.offers, history.skips, holds, ends)
  }
}

proof fn flags_leave_nobody_out(history: History, flags: [Unreachable]) {
  require every name: Text {
    if is_sure_to_be_tried(history.situation, name) {
      history.timeline.has(name) or flags.any(flag => flag.person == name)
    }
  }

  claim history.situation.leaves_nobody_out(history.timeline.offers, flags)
}
