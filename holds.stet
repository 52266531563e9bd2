// Finds out who has no time for any walk between two moments, and so has to keep their mark.
//
// Only the model can say, and it has to be asked about every pair of marks. `walk_ms` alone doesn't
// tell, since a walk may take no time.

import ./distance { move_cost }
import ./model { StageModel }
import ./obstacle { LongWalk, Obstacle, Pin }
import ./plot { PartId, Plot }
import ./scene { Mark }
import ./search { spend_step }

// A part is *held* if it has to be on the same mark as its actor's part in the moment before.
pub type Holds {
  // For each part, obstacles whose demands hold it. There are none if it isn't held.
  obstacles: List<List<Frozen<Obstacle>>>,
  // For each part, how far each mark is from its sketch. It's empty if no part is held.
  move_costs: List<List<Int>>,
}

// Fails if the time runs out.
pub fn Holds.survey(plot: Plot) -> Holds {
  var obstacles = List<List<Frozen<Obstacle>>>()
  for part in 0..plot.parts.size { obstacles.push(what_holds(plot, part)) }

  var move_costs = List<List<Int>>()
  if obstacles.any(why => not why.is_empty()) {
    for part in 0..plot.parts.size { move_costs.push(price_marks(plot, part)) }
  }

  Holds { obstacles, move_costs }
}

pub fn Holds.has(self, part: PartId) -> Bool { not @obstacles[part].is_empty() }

pub fn Holds.why(self, part: PartId) -> List<Frozen<Obstacle>> { @obstacles[part] }

pub fn Holds.move_cost(self, part: PartId, mark: Mark) -> Int { @move_costs[part][mark] }

// Returns the actor's next part, if it's held to this one.
pub fn Holds.after(self, plot: Plot, part: PartId) -> PartId? {
  later = try plot.parts[part].later
  if @has(later) and plot.parts[later].earlier == part { later } else { none }
}

// Divides some parts into runs, in which each is held to the one before.
pub fn Holds.runs_among(self, plot: Plot, parts: [PartId]) -> List<List<PartId>> {
  members = Set.of(parts)
  var runs = List<List<PartId>>()
  for first in parts {
    if plot.parts[first].earlier is some(earlier)
        and members.has(earlier)
        and @after(plot, earlier) == first {
      continue
    }

    var run: List<PartId> = [first]
    while @after(plot, run[run.size - 1]) is some(next) and members.has(next) { run.push(next) }
    runs.push(run)
  }

  runs
}

// Returns these parts, and all that holds tie them to in the moments from `first` to `last`.
pub fn Holds.extend(self, plot: Plot, parts: [PartId], first: Int, last: Int) -> List<PartId> {
  var all = Set.of(parts)
  for part in parts {
    var at = part
    while plot.parts[at].moment < last and @after(plot, at) is some(later) and all.add(later) {
      at = later
    }

    at = part
    while plot.parts[at].moment > first
        and @has(at)
        and plot.parts[at].earlier is some(earlier)
        and all.add(earlier) {
      at = earlier
    }
  }

  all.into_list()
}

fn what_holds(plot: Plot, id: PartId) -> List<Frozen<Obstacle>> {
  part = plot.parts[id]
  earlier = plot.parts[part.earlier else return []]
  mark_count = plot.scene.marks.size
  if mark_count == 1 or can_move(plot, id) { return [] }

  // The example is a walk that the pins allow. If they allow none, they hold the part themselves.
  var from = earlier.role.sketch.mark, to = part.role.sketch.mark
  if from == to and not part.role.is_mark_pinned { to = beside(to) }
  if from == to and not earlier.role.is_mark_pinned { from = beside(from) }
  if from == to {
    return [
      Frozen.of(:pinned_mark(Pin { moment: earlier.moment, sketch: earlier.role.sketch })),
      Frozen.of(:pinned_mark(Pin { moment: part.moment, sketch: part.role.sketch })),
    ]
  }

  (moment, actor) = (part.moment, part.role.sketch.actor)
  needed_ms = StageModel.walk_time(plot.scene.context, moment, actor, from, to)
  [Frozen.of(:long_walk(LongWalk { moment, actor, from, to, needed_ms }))]
}

fn beside(mark: Mark) -> Mark {
  if mark == 0 { 1 } else { mark - 1 }
}

// Says whether any walk at all leads to this part in time.
fn can_move(plot: Plot, id: PartId) -> Bool {
  (moment, actor) = (plot.parts[id].moment, plot.parts[id].role.sketch.actor)
  for from in 0..plot.scene.marks.size {
    spend_step(plot)
    for to in 0..plot.scene.marks.size {
      if from == to { continue }
      needed_ms = StageModel.walk_time(plot.scene.context, moment, actor, from, to) else continue
      if needed_ms <= plot.scene.moments[moment].walk_ms { return true }
    }
  }

  false
}

fn price_marks(plot: Plot, id: PartId) -> List<Int> {
  spend_step(plot)
  part = plot.parts[id]
  List.filled_by(
    plot.scene.marks.size,
    mark => move_cost(plot.scene, part.moment, part.role.sketch, mark),
  )
}
