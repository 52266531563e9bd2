// Stages a scene in which the actors can hardly move, as if they couldn't move at all.
//
// The search only chooses a mark once for a run of moments if the actor can't leave it. Where any
// short walk fits, it goes moment by moment, and may never undo a poor mark at the start. But a
// staging in which nobody takes those walks is trial a staging, and is quick to find.

import ./draft { Draft }
import ./hold_trial { HoldTrial }
import ./holds { Holds }
import ./plot { PartId, Plot }
import ./time_limit { SearchTime, spend_step }

// An actor is cramped if they have time to reach no more marks than this, as on a sofa.
const cramped_reach = 2

// A step reaches the marks on every side.
const step_reach = 8

// A passage is judged by this many moments on each side.
const passage_margin = 5

// The trials wait until the holds are known, which is once the scene has proved hard.
pub type Cramped { trials: List<HoldTrial>? = none }

pub fn Cramped.new() -> Cramped { Cramped {} }

pub type Wanted =
  // Any staging. Each trial looks for about this many steps.
  | any_staging(steps: Int)
  // One that's nearer to the sketch than `distance`. Each trial runs for a time that's in
  // proportion to `effort`.
  | nearer_than(distance: Int, effort: Int)

// Carries on with one trial after another, until one has a staging that's wanted. Fails if the time
// runs out.
pub fn Cramped.suggest(edit self, plot: Plot, holds: Holds?, wanted: Wanted) -> Draft? {
  claim fails == (SearchTime.has_time_left returned false)
  claim if succeeds and result is some(draft) { draft.is_for(plot) }

  if @trials is none { @trials = trials_for(plot, try holds) }
  edit trials = @trials else return none
  for edit trial in trials {
    match wanted {
      :any_staging(steps) => trial.find(plot, steps)
      :nearer_than(_, effort) => trial.run(plot, effort)
    }

    draft = trial.draft() else continue
    if wanted is not :nearer_than(distance, _) or draft.distance() < distance {
      return Draft.of(plot, draft.staging(plot))
    }
  }

  none
}

// Each holds more of the actors in cramped passages than the last: those who are cramped, then
// those who have time for a step too, and then all who can't go just anywhere.
fn trials_for(plot: Plot, holds: Holds) -> List<HoldTrial> {
  claim fails == (SearchTime.has_time_left returned false)

  reaches = plot.all_parts().map(part => reach_of(plot, holds, part))
  var loose = List<PartId>()
  for moment in 0..plot.scene.moments.size {
    if is_in_cramped_passage(plot, reaches, moment) {
      loose.extend(plot.parts_in(moment).filter(part => not holds.has(part)))
    }
  }

  var trials = List<HoldTrial>(), held = 0
  for most in [cramped_reach, step_reach, plot.scene.marks.size - 2] {
    added = loose.filter(part => reaches[part] is some(marks) and marks <= most)
    if added.size > held {
      trials.push(HoldTrial.holding(plot, added))
      held = added.size
    }
  }

  trials
}

// Says whether the actors are cramped at least half of the time, in the moments around this one.
fn is_in_cramped_passage(plot: Plot, reaches: [Int?], moment: Size) -> Bool {
  last = min(moment + passage_margin, plot.scene.moments.size - 1)
  around =
    plot.parts_between(max(moment - passage_margin, 0), last).filter_map(part => reaches[part])
  2 * around.count(marks => marks <= cramped_reach) >= around.size
}

// Returns how many other marks an actor has time to reach from their sketch in the moment before,
// or none if they enter.
fn reach_of(plot: Plot, holds: Holds, part: PartId) -> Int? {
  claim fails == (SearchTime.has_time_left returned false)

  from = plot.parts[try plot.parts[part].earlier].role.sketch.mark
  if holds.has(part) { return 0 }

  spend_step(plot)
  var reach = 0
  for to in 0..plot.scene.marks.size {
    if to != from and plot.allows_move(part, from, to) { reach += 1 }
  }

  reach
}
