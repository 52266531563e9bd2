// Mends a staging by moving one actor at a time, with everyone else in place.
//
// The search places actors one after another. In a crowd, it only learns that an early one stands
// badly once it has tried all the rest in every order. This tries random moves instead, and keeps
// those that leave fewer faults or cost less, and now and then one that doesn't. It can't show that
// a scene is impossible or that a staging is the closest, so no proof rests on it.

import random
import ./choices { nearest_marks }
import ./draft { Draft }
import ./plot { PartId, Plot }
import ./pose { Pose, Strain }
import ./scene { Mark }
import ./time_limit { SearchTime, spend_step }

// These were tuned on crowds and on lines to a whole company. A weight is what a fault in a moment
// counts as, in milliseconds of walking. It grows for as long as the moment has faults.
const first_weight = 1000.0
const least_weight = 50.0
const most_weight = 1e12
const weight_change = 1.0 / 24.0

// A move that makes things worse by this share of a weight is kept about one time in three.
const tolerance = 1.0 / 6.0

// What it counts as to look through the marks for one that's in reach.
const steps_per_scan = 4

// A shake ends after about this many moves without a gain.
const moves_per_actor = 100

// The other moments start a shake with this weight, so that faults seldom spread to them.
const settled_weight = 8000.0

// The poses that some moments had before a change.
type Undo = Map<Size, Pose>

pub type Jostle {
  // Those of the sketch are added as they're measured.
  poses: List<Pose> = [],
  weights: List<F64>,
  // The moments that have faults.
  troubled: List<Size> = [],
  // For each part that has been moved, the marks in order of their distance from its sketch.
  nearest: Map<PartId, List<Mark>> = Map(),
  // A price mustn't delay a first staging.
  is_priced: Bool = false,
  // The steps that are left. Turning a moment's actors takes one for each of its cast.
  pub readonly steps: Int = 0,
  rng: random.Rng = random.new(1),
}

// Starts from the sketch.
pub fn Jostle.new(plot: Plot) -> Jostle {
  Jostle { weights: List.filled(plot.scene.moments.size, first_weight) }
}

// Starts from a draft. Fails if the time runs out.
pub fn Jostle.of(plot: Plot, draft: Draft, seed: Int) -> Jostle {
  claim fails == (SearchTime.has_time_left returned false)

  var jostle = Jostle { ..Jostle(plot), is_priced: true, rng: random.new(seed) }
  for moment in 0..plot.scene.moments.size {
    var pose = Pose(plot, moment, part => draft.chosen[part].placement)
    pose.views.cost = pose.parts.sum(part => plot.turn_cost(part, pose.at(part).facing))
    jostle.poses.push(pose)
    jostle.measure_walks(plot, moment)
  }

  jostle
}

// Looks for any staging, for about this many steps. Fails if the time runs out.
pub fn Jostle.find(edit self, plot: Plot, steps: Int) -> Draft? {
  claim fails == (SearchTime.has_time_left returned false)
  claim if succeeds and result is some(draft) { draft.is_for(plot) }

  @steps = steps
  while @poses.size < plot.scene.moments.size {
    if @steps <= 0 { return none }

    moment = @poses.size
    @poses.push(Pose(plot, moment, part => plot.parts[part].role.sketch))
    @measure_walks(plot, moment)
    @turn(plot, moment)
    @note_faults(moment)
  }

  while @rng.choice(@troubled) is some(moment) {
    if @steps <= 0 { return none }
    _ = @try_move(plot, moment)
  }

  @draft(plot)
}

// Looks for a staging that costs less than the draft, for about this many steps. Fails if the time
// runs out.
pub fn Jostle.improve(edit self, plot: Plot, steps: Int) -> Draft? {
  claim fails == (SearchTime.has_time_left returned false)
  claim if succeeds and result is some(draft) { draft.is_for(plot) }

  @steps = steps
  var has_gained = false
  while @steps > 0 {
    var costly = List.filled_by(@poses.size, moment => moment).filter(it => @poses[it].cost() > 0)
    if costly.is_empty() { break }
    costly.sort_by(moment => -@poses[moment].cost())
    if @shake(plot, costly[@mostly_low(costly.size)]) { has_gained = true }
  }

  if has_gained { @draft(plot) } else { none }
}

// Lets faults into one moment, and mends them and any that spread from it. It ends at the cheapest
// staging without faults that it came by, and says whether that's a gain.
fn Jostle.shake(edit self, plot: Plot, focus: Size) -> Bool {
  claim fails == (SearchTime.has_time_left returned false)

  @weights = List.filled(@poses.size, settled_weight)
  @weights[focus] = first_weight

  patience = moves_per_actor * @poses[focus].parts.size * @poses[focus].parts.size
  var best = Undo(), has_gained = false, end = @steps - patience
  while @steps > end {
    moment = @rng.choice(@troubled) else focus
    for changed, pose in @try_move(plot, moment) {
      if not best.has(changed) { best[changed] = pose }
    }

    if @troubled.is_empty()
        and best.keys().sum(changed => @poses[changed].cost() - best[changed].cost()) < 0 {
      (best, has_gained, end) = (Undo(), true, @steps - patience)
    }
  }

  @restore(best)
  @troubled = []
  has_gained
}

// Moves someone in this moment, and returns what would undo it. That's nothing if it wasn't kept.
fn Jostle.try_move(edit self, plot: Plot, moment: Size) -> Undo {
  claim fails == (SearchTime.has_time_left returned false)

  spend_step(plot)
  @steps -= 1
  change = if @poses[moment].has_faults() { weight_change } else { -weight_change }
  @weights[moment] = (@weights[moment] * (1.0 + change)).clamp(least_weight, most_weight)

  var undo = Undo()
  @move_someone(plot, moment, edit undo)
  slack = -tolerance * @weights[moment] * (1.0 - @rng.float()).ln()
  if not @is_worth_keeping(plot, edit undo, slack) {
    @restore(undo)
    return Undo()
  }

  for changed in undo.keys() { @note_faults(changed) }
  undo
}

// Puts an actor on a mark that's usually near their sketch, for one moment or for several.
fn Jostle.move_someone(edit self, plot: Plot, moment: Size, edit undo: Undo) {
  claim fails == (SearchTime.has_time_left returned false)

  var part = @rng.choice(@poses[moment].parts) else return
  if plot.parts[part].role.is_mark_pinned { part = plot.parts[part].earlier else return }

  @list_marks(plot, part)
  rank = @mostly_low(plot.scene.marks.size)
  (from, to) = (@mark_of(plot, part), @nearest[part][rank])
  if from == to { return }

  var moved = Set<PartId>()
  _ = @swap(plot, part, to, edit moved, edit undo)
  if @rng.below(3) == 0 {
    for is_forward in [false, true] {
      var at = part
      for _ in 0..@mostly_low(@poses.size) {
        at = next_to(plot, at, is_forward) else break
        if @mark_of(plot, at) != from { break }
        _ = @swap(plot, at, to, edit moved, edit undo)
      }
    }
  }

  var waiting = moved.keys()
  while waiting.pop() is some(leader) {
    for is_forward in [false, true] {
      follower = next_to(plot, leader, is_forward) else continue
      if moved.has(follower) { continue }
      mark = @mark_to_follow(plot, leader, follower) else continue
      waiting.append(@swap(plot, follower, mark, edit moved, edit undo))
    }
  }
}

fn next_to(plot: Plot, part: PartId, is_forward: Bool) -> PartId? {
  if is_forward { plot.parts[part].later } else { plot.parts[part].earlier }
}

// Returns a mark for an actor's part in the next moment or the last, unless its own is in reach.
fn Jostle.mark_to_follow(edit self, plot: Plot, leader: PartId, follower: PartId) -> Mark? {
  claim fails == (SearchTime.has_time_left returned false)

  lead = @mark_of(plot, leader)
  spend_step(plot)
  if can_follow(plot, leader, lead, follower, @mark_of(plot, follower)) { return none }

  @list_marks(plot, follower)
  @steps -= steps_per_scan
  spend_step(plot)
  for mark in @nearest[follower] {
    if can_follow(plot, leader, lead, follower, mark)
        and @poses[plot.parts[follower].moment].who_is_on(mark) is none {
      return mark
    }
  }

  lead
}

fn can_follow(plot: Plot, leader: PartId, lead: Mark, follower: PartId, mark: Mark) -> Bool {
  (from, to) = if leader < follower { (lead, mark) } else { (mark, lead) }
  plot.allows_move(max(leader, follower), from, to)
}

// Puts a part on a mark, and whoever was there on the part's. Returns those who moved, which is
// nobody if either is pinned or has moved already.
fn Jostle.swap(
  edit self,
  plot: Plot,
  part: PartId,
  mark: Mark,
  edit moved: Set<PartId>,
  edit undo: Undo,
) -> List<PartId> {
  moment = plot.parts[part].moment
  edit pose = @poses[moment]
  var movers: List<PartId> = [part]
  if pose.who_is_on(mark) is some(other) { movers.push(other) }
  if movers.any(mover => moved.has(mover) or plot.parts[mover].role.is_mark_pinned) { return [] }

  if not undo.has(moment) { undo[moment] = copy pose }
  if movers.get(1) is some(other) { pose.put(other, pose.at(part).mark) }
  pose.put(part, mark)
  moved.extend(movers)
  movers
}

// Measures the moments that have changed, but stops once they're worse by more than `slack`.
fn Jostle.is_worth_keeping(edit self, plot: Plot, edit undo: Undo, slack: F64) -> Bool {
  claim fails == (SearchTime.has_time_left returned false)

  changed = undo.keys()
  for moment in changed {
    if not undo.has(moment + 1) and @poses.get(moment + 1) is some(next) { undo[moment + 1] = next }
  }

  var left = slack + changed.sum(moment => @weigh(moment, undo[moment].views))
  for moment, was in undo {
    @measure_walks(plot, moment)
    left += @weigh(moment, was.walks) - @weigh(moment, @poses[moment].walks)
  }

  for moment in changed {
    if left < 0.0 { return false }
    @turn(plot, moment)
    left -= @weigh(moment, @poses[moment].views)
  }

  left >= 0.0
}

fn Jostle.weigh(self, moment: Size, strain: Strain) -> F64 {
  F64(strain.cost) + @weights[moment] * F64(strain.faults)
}

fn Jostle.measure_walks(edit self, plot: Plot, moment: Size) {
  claim fails == (SearchTime.has_time_left returned false)

  @steps -= 1
  @poses[moment].walks = @poses[moment].measure_walks(plot, @poses[max(moment - 1, 0)], @is_priced)
}

fn Jostle.turn(edit self, plot: Plot, moment: Size) {
  claim fails == (SearchTime.has_time_left returned false)

  @steps -= @poses[moment].parts.size
  @poses[moment].turn(plot)
}

fn Jostle.note_faults(edit self, moment: Size) {
  @troubled.retain(other => other != moment)
  if @poses[moment].has_faults() { @troubled.push(moment) }
}

fn Jostle.restore(edit self, take undo: Undo) {
  for moment, pose in undo { @poses[moment] = pose }
}

fn Jostle.list_marks(edit self, plot: Plot, part: PartId) {
  claim fails == (SearchTime.has_time_left returned false)

  if not @nearest.has(part) {
    @nearest[part] = nearest_marks(plot, part, plot.scene.marks.size)
  }
}

fn Jostle.mark_of(self, plot: Plot, part: PartId) -> Mark {
  @poses[plot.parts[part].moment].at(part).mark
}

// Returns a number below `count`. Each doubling is about as likely as the next.
fn Jostle.mostly_low(edit self, count: Size) -> Size {
  min(Int(F64(count + 1).pow(@rng.float()).floor()), count) - 1
}

fn Jostle.draft(self, plot: Plot) -> Draft {
  claim fails == (SearchTime.has_time_left returned false)
  claim if succeeds { result.is_for(plot) }

  Draft.of(plot, @poses.map(pose => pose.parts.map(part => pose.at(part))))
}
