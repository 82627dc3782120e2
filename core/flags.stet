// Finds whom the limits kept from an offer. There are two ways to search, and both ignore limits:
// - Resuming takes up each visit where a limit stopped it, once the plan is over.
// - Replaying runs the whole plan again, which about doubles the work.

import ./agenda { out_of_steps }
import ./blame { Blame, is_sound_flag }
import ./expiries { has_expiries }
import ./plan { Unreachable }
import ./run { Run, is_sure_to_be_tried, replay }
import ./stops { StopTracker }

type Method =
  | resume_plainly  // There's no choice of limits to blame, so each flag takes its own chain's.
  | resume
  | replay
  | resume_and_replay

// This is the one place that says which search runs when.
fn choose_method(run: Run) -> Method {
  claim result == :resume_plainly or has_expiries(run.history)

  // If no limit ran out, there's nothing to resume, and so this costs nothing.
  if not has_expiries(run.history) { return :resume_plainly }

  // Resuming would go by the statuses at the plan's end, and not those of when the item would come.
  if run.request.schedule.has_changes() { return :replay }

  // Resuming can miss someone if it matters by which way the item first comes to a party.
  if run.request.directory.asks_why_items_arrive() { return :resume_and_replay }
  if run.stops.has_several_limits() { :resume } else { :resume_plainly }
}

internal fn find_flags(edit run: Run) -> List<Unreachable> {
  spec history = old run.history
  spec ends = old run.agenda.now

  proved require run.is_played()

  claim never panics except [out_of_steps]
  claim identical(run.history, history)
  claim every flag in result { is_sound_flag(flag, history, ends) }
  claim every name: Text {
    if is_sure_to_be_tried(history.situation, name) {
      history.timeline.has(name) or result.any(flag => flag.person == name)
    }
  }

  match choose_method(run) {
    :resume_plainly => {
      run.resume(none)
      run.finds().map((person, find) => {
        Unreachable { person, cutoff: find.chain.last.cutoff, chain: find.chain }
      })
    }
    :resume => {
      run.resume(tracker_for(run))
      var blame = blame_for(run)
      blame.flags(run.finds(), :resuming)
    }
    :replay => {
      unlimited = replay(run.request, tracker_for(run))
      var blame = blame_for(run)
      blame.flags(unlimited.finds(), :replaying)
    }
    :resume_and_replay => {
      tracker = tracker_for(run)
      run.resume(tracker)
      unlimited = replay(run.request, tracker)
      var blame = blame_for(run)
      blame.flags(run.finds(), :resuming)
        + blame.flags(unlimited.finds(), :replaying, flagged: run.finds())
    }
  }
}

fn tracker_for(run: Run) -> StopTracker {
  StopTracker(run.request.directory, run.walk.was_visited, run.stops)
}

fn blame_for(run: Run) -> Blame {
  proved require has_expiries(run.history)

  Blame(run.request, run.history, run.stops, run.walk.was_visited, run.ended)
}
