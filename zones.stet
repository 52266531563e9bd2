// What a search knows of the turning that its stands have to do in one moment.

import ./plot { Board, PartId, Plot }
import ./reason { Culprit, Reason, ReasonBuilder }
import ./turns { turn }

// While the reason's culprits stay where they are, the turning costs at least this much.
data Floor { cost: Int, reason: Reason }

pub type Floors {
  moment: Size,
  // The parts whose facings are chosen here, with the signers first.
  pub readonly parts: List<PartId>,
  // Each is higher than the one before, since more had been placed.
  floors: List<Floor> = [],
}

// Returns one for each moment in which some of these parts sign or await a cue.
pub fn floors_for(plot: Plot, parts: [PartId]) -> Map<Size, Floors> {
  var all = Map<Size, Floors>()
  for id in parts {
    part = plot.parts[id]
    if not part.is_signing and not part.is_cued { continue }
    edit here = all.get_or_insert(part.moment, Floors { moment: part.moment, parts: [] })
    here.parts.insert(if part.is_signing { 0 } else { here.parts.size }, id)
  }

  all
}

pub fn Floors.least_cost(self) -> Int { @floors.last()?.cost else 0 }

// Explains why no facings will do for the parts on the board, if that's so.
pub fn Floors.why_lost(self, plot: Plot, edit board: Board) -> Reason? {
  turning = turn(plot, edit board, @moment, @placed(board), price: 0)
  if turning.cost is none { turning.reason } else { none }
}

// Gives the parts on the board their best facings. Returns whether that added a floor, in which a
// stand is blamed by its lead. Otherwise a long stand would be blamed once for each moment.
pub fn Floors.raise(edit self, plot: Plot, edit board: Board, leads: Map<PartId, PartId>) -> Bool {
  turning = turn(plot, edit board, @moment, @placed(board), plot.scene.turn_cost_ms)
  cost = turning.cost else panic("the stage model changed an answer")
  if cost <= @least_cost() { return false }

  culprits =
    turning.reason.culprits.map(own => Culprit { ..own, part: leads.get(own.part) else own.part })
  @floors.push(Floor { cost, reason: Reason { culprits } })
  true
}

pub fn Floors.lower(edit self) { _ = @floors.pop() }

pub fn Floors.add_reason_to(self, edit reason: ReasonBuilder) {
  if @floors.last() is some(floor) { reason.add(floor.reason) }
}

fn Floors.placed(self, board: Board) -> List<PartId> {
  @parts.filter(part => board.at(part) is not none)
}
