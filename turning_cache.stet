// Remembers how far the actors of a moment have to turn on given marks. Sweeps try the same marks
// over and over, and finding that out is most of their work.

import ./demands { never_clears_a_view }
import ./facings { Turning, is_least_turning, no_turning_is_a_true_reason, turn }
import ./plot { PartId, Plot, turning_over }
import ./reason { Culprit, Reason }
import ./rules { keeps_every_rule }
import ./scene { Mark, Placement }
import ./search { sound_staging_meets_all, turns_no_more }
import ./time_limit { SearchTime }

// It starts afresh at about 50 MB, so that a long search takes no more.
const most_remembered = 500_000

pub type TurningCache { known: Map<List<PartId>, Map<List<Mark>, Int?>> = Map(), count: Int = 0 }

// The staging keeps every rule, by a model that does its duty.
pub spec fn is_playable(plot: Plot, staging: List<List<Placement>>) -> Bool {
  never_clears_a_view(plot.scene.context) and keeps_every_rule(plot.scene, staging)
}

pub spec fn marks_in(plot: Plot, staging: List<List<Placement>>, parts: [PartId]) -> [Mark] {
  parts.map(part => plot.place_in(staging, part).mark)
}

// No staging that has the parts on these marks turns them for less than `cost`. With none, no
// staging has them there.
pub spec fn is_least_on(plot: Plot, parts: [PartId], marks: [Mark], cost: Int?) -> Bool {
  opaque

  every staging: List<List<Placement>> {
    if is_playable(plot, staging) and marks_in(plot, staging, parts) == marks {
      cost is some(least) and least <= turning_over(plot, staging, parts)
    }
  }
}

pub spec fn TurningCache.are_for(self, plot: Plot) -> Bool {
  opaque

  every parts, costs in @known {
    every marks, cost in costs { is_least_on(plot, parts, marks, cost) }
  }
}

pub fn TurningCache.new() -> TurningCache {
  claim every plot: Plot { result.are_for(plot) }

  TurningCache {}
}

// Returns the cost that `turn_on` gives. Fails if the time runs out.
pub fn TurningCache.least(edit self, plot: Plot, parts: [PartId], marks: [Mark]) -> Int? {
  claim fails == (SearchTime.has_time_left returned false)
  claim if (old self).are_for(plot) and succeeds {
    @are_for(plot) and is_least_on(plot, parts, marks, result)
  }

  if @known.get(parts) is some(costs) and costs.get(marks) is some(cost) { return cost }

  cost = turn_on(plot, parts, marks).cost
  if @count >= most_remembered { self = TurningCache() }
  @known.get_or_insert(parts, Map())[marks] = cost
  @count += 1
  cost
}

// Turns some of a moment's parts as little as it takes, if only they are there, on these marks.
pub fn turn_on(plot: Plot, parts: [PartId], marks: [Mark]) -> Turning {
  claim fails == (SearchTime.has_time_left returned false)
  claim if succeeds { is_least_on(plot, parts, marks, result.cost) }

  var board = plot.board_for(parts, _ => none)
  for at, part in parts {
    invariant plot.fits(board)

    board.put(part, Placement { ..plot.parts[part].role.sketch, mark: marks[at] })
  }

  last = parts[parts.size - 1]
  turners = parts.filter(part => plot.parts[part].is_in_a_line())
  turning = match plot.clash_of_marks(board, last) {
    some(shared) => Turning { cost: none, reason: Reason.of(plot, shared) }
    none => turn(plot, edit board, plot.parts[last].moment, turners, :least_turning)
  }

  if not turning.reason.culprits.all(culprit => is_on_its_mark(culprit, parts, marks)) {
    panic("a culprit has moved since it was blamed")
  }

  proof no_turning_is_a_true_reason(plot, turners, turning.reason)
  proof marks_are_to_blame(plot, parts, marks, turners, turning)
  turning
}

fn is_on_its_mark(culprit: Culprit, parts: [PartId], marks: [Mark]) -> Bool {
  parts.find(culprit.part) is some(at)
    and marks.get(at) == culprit.spot.mark
    and culprit.spot.facing is none
}

proof fn marks_are_to_blame(
  plot: Plot,
  parts: [PartId],
  marks: [Mark],
  turners: [PartId],
  turning: Turning,
) {
  require is_least_turning(plot, turners, turning.cost, turning.reason),
    turns_no_more(turners, parts)
  require every part in parts { part < plot.parts.size }
  require every culprit in turning.reason.culprits {
    culprit.spot.facing is none
      and any at, part in parts { part == culprit.part and marks.get(at) == culprit.spot.mark }
  }

  claim is_least_on(plot, parts, marks, turning.cost)

  unfold is_least_turning(plot, turners, turning.cost, turning.reason)
  prove every staging: List<List<Placement>> {
    if is_playable(plot, staging) and marks_in(plot, staging, parts) == marks {
      turning.cost is some(least) and least <= turning_over(plot, staging, parts)
    }
  } by {
    sound_staging_meets_all(plot, turning.reason, staging)
    prove every culprit in turning.reason.culprits { culprit.is_in(plot, staging) }
    prove turning.reason.is_defied_by(plot, staging)
  }

  unfold is_least_on(plot, parts, marks, turning.cost)
}
