// Finds out who has to keep their mark between two moments, because the director holds them or
// because they have no time for any walk.
//
// Only the model can say who has no time, and it has to be asked about every pair of marks.
// `walk_ms` alone doesn't tell, since a walk may take no time.

part proofs/holds

import ./demands { can_walk, is_real }
import ./model { StageModel }
import ./obstacle { BrokenHold, LongWalk }
import ./plot { PartId, Plot, earlier_is_the_same_actor, walk_of }
import ./reason { Reason }
import ./rules { keeps_every_rule, places_everyone }
import ./scene { Mark, Placement }
import ./search { pins_are_real, sound_staging_meets_all }
import ./time_limit { SearchTime, spend_step }

// A part is *held* if it has to be on the same mark as its actor's part in the moment before.
pub type Holds {
  // For each part that's held, the demands that hold it.
  reasons: List<Frozen<Reason>?>,
  // For each part, how far each mark is from its sketch. It's empty if no part is held.
  move_costs: List<List<Int>>,
}

// Any staging that meets the reason's demands has these two parts on one mark.
pub spec fn ties(plot: Plot, reason: Reason, a: PartId, b: PartId) -> Bool {
  opaque

  reason.is_real(plot.scene)
    and reason.culprits.is_empty()
    and every staging: List<List<Placement>> {
      if places_everyone(plot.scene, staging) and reason.is_defied_by(plot, staging) {
        plot.place_in(staging, a).mark == plot.place_in(staging, b).mark
      }
    }
}

pub spec fn Holds.are_for(self, plot: Plot) -> Bool {
  opaque

  @reasons.size == plot.parts.size
    and (every id, reason in @reasons { is_hold(plot, id, reason) })
    and every id, costs in @move_costs { are_move_costs(plot, id, costs) }
}

// Fails if the time runs out.
pub fn Holds.survey(plot: Plot) -> Holds {
  claim fails == (SearchTime.has_time_left returned false)
  claim if succeeds { result.are_for(plot) }

  var reasons = List<Frozen<Reason>?>()
  for part in 0..plot.parts.size {
    invariant reasons.size == part and every id, reason in reasons { is_hold(plot, id, reason) }

    reasons.push(what_holds(plot, part))
  }

  var move_costs = List<List<Int>>()
  if reasons.any(reason => reason is not none) {
    for part in 0..plot.parts.size {
      spend_step(plot)
      move_costs.push(price_marks(plot, part))
    }
  }

  Holds { reasons, move_costs }
}

pub fn Holds.has(self, part: PartId) -> Bool { @reasons[part] is not none }

pub fn Holds.why(self, part: PartId) -> Frozen<Reason> {
  claim every plot: Plot {
    if @are_for(plot) {
      plot.parts[part].earlier is some(earlier) and ties(plot, result.value, earlier, part)
    }
  }

  @reasons[part] else panic("the part is held")
}

pub fn Holds.move_cost(self, part: PartId, mark: Mark) -> Int {
  claim every plot: Plot {
    if @are_for(plot) { result == walk_of(plot, part, mark) }
  }

  @move_costs[part][mark]
}

// Returns the actor's next part, if it's held to this one.
pub fn Holds.after(self, plot: Plot, part: PartId) -> PartId? {
  claim if result is some(later) { @is_held_to(plot, later, part) }

  later = try plot.parts[part].later
  if @has(later) and plot.parts[later].earlier == part { later } else { none }
}

// Divides some parts into runs, in which each is held to the one before.
pub fn Holds.runs_among(self, plot: Plot, parts: [PartId]) -> List<List<PartId>> {
  claim every run in result {
    @is_run(plot, run) and every part in run { parts.has(part) }
  }

  members = Set.of(parts)
  var runs = List<List<PartId>>()
  for first in parts {
    invariant every run in runs {
      @is_run(plot, run) and every part in run { parts.has(part) }
    }

    if plot.parts[first].earlier is some(earlier)
        and members.has(earlier)
        and @after(plot, earlier) == first {
      continue
    }

    var run: List<PartId> = [first]
    while @after(plot, run[run.size - 1]) is some(next) and members.has(next) { run.push(next) }

    runs.push(run)
  }

  runs
}

// Returns these parts, and all that holds tie them to in the moments from `first` to `last`.
pub fn Holds.extend(self, plot: Plot, parts: [PartId], first: Int, last: Int) -> List<PartId> {
  var all = Set.of(parts)
  for part in parts {
    var at = part
    while plot.parts[at].moment < last and @after(plot, at) is some(later) and all.add(later) {
      at = later
    }

    at = part
    while plot.parts[at].moment > first
        and @has(at)
        and plot.parts[at].earlier is some(earlier)
        and all.add(earlier) {
      at = earlier
    }
  }

  all.into_list()
}

fn what_holds(plot: Plot, id: PartId) -> Frozen<Reason>? {
  claim fails == (SearchTime.has_time_left returned false)
  claim if succeeds { is_hold(plot, id, result) }

  earlier = try plot.parts[id].earlier
  if plot.scene.marks.size == 1 { return none }
  if not plot.parts[id].role.is_held and can_move(plot, id) { return none }
  Frozen.of(explain_hold(plot, earlier, id))
}

// The example is a move that the pins allow. If they allow none, they hold the part themselves.
fn explain_hold(plot: Plot, earlier_id: PartId, id: PartId) -> Reason {
  require id < plot.parts.size
    and plot.parts[id].earlier == earlier_id
    and plot.scene.marks.size > 1
  claim if plot.parts[id].role.is_held or not has_a_walk(plot, id) {
    ties(plot, result, earlier_id, id)
  } by {
    // There's a lemma for each thing that can hold a part: two pins, the director, or the time.
    if result.obstacles.size == 2 {
      pins_tie(plot, result, earlier_id, id)
    } else if plot.parts[id].role.is_held {
      a_hold_ties(plot, result, earlier_id, id)
    } else {
      long_walks_tie(plot, result, earlier_id, id)
    }
  }

  (earlier, part) = (plot.parts[earlier_id], plot.parts[id])
  var from = earlier.role.sketch.mark, to = part.role.sketch.mark
  if from == to and not part.role.is_mark_pinned { to = beside(to) }
  if from == to and not earlier.role.is_mark_pinned { from = beside(from) }
  if from == to {
    return Reason {
      obstacles: [Frozen.of(:pinned_mark(earlier.pin())), Frozen.of(:pinned_mark(part.pin()))],
    }
  }

  (moment, actor) = (part.moment, part.role.sketch.actor)
  if part.role.is_held {
    return Reason { obstacles: [Frozen.of(:broken_hold(BrokenHold { moment, actor, from, to }))] }
  }

  needed_ms = StageModel.walk_time(plot.scene.context, moment, actor, from, to)
  Reason { obstacles: [Frozen.of(:long_walk(LongWalk { moment, actor, from, to, needed_ms }))] }
}

fn beside(mark: Mark) -> Mark {
  if mark == 0 { 1 } else { mark - 1 }
}

// Says whether any walk at all leads to this part in time.
fn can_move(plot: Plot, id: PartId) -> Bool {
  claim fails == (SearchTime.has_time_left returned false)
  claim if succeeds { result == has_a_walk(plot, id) }

  (moment, actor) = (plot.parts[id].moment, plot.parts[id].role.sketch.actor)
  for from in 0..plot.scene.marks.size {
    spend_step(plot)
    for to in 0..plot.scene.marks.size {
      if from == to { continue }
      needed_ms = StageModel.walk_time(plot.scene.context, moment, actor, from, to) else continue
      if needed_ms <= plot.scene.moments[moment].walk_ms { return true }
    }
  }

  false
}

fn price_marks(plot: Plot, id: PartId) -> List<Int> {
  claim are_move_costs(plot, id, result)

  List.filled_by(plot.scene.marks.size, mark => plot.move_cost(id, mark))
}
