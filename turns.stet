// Chooses the facings of some of a moment's parts, whose marks are given.
//
// Turning takes no time, so once the marks are settled, one moment's facings have nothing to do
// with another's. A search that chose them itself would try them in every combination.

import ./distance { eighths_between }
import ./obstacle { Pin }
import ./plot { Board, PartId, Plot }
import ./reason { Reason, ReasonBuilder }
import ./scene { Facing, Placement }
import ./search { spend_step }

// The least that some parts can turn from the sketch.
pub data Turning {
  // It's none if no facings will do.
  cost: Int?,
  // Why they can't do better. It blames their marks, and never their facings.
  reason: Reason = Reason {},
  facings: List<(PartId, Facing)> = [],
}

// Turns parts of one moment so that none of its lines is lost, and leaves them so on the board. An
// eighth of a turn costs `price`, so if that's 0, the first facings that work will do. It's
// quickest if the signers come first. Fails if the time runs out.
pub fn turn(plot: Plot, edit board: Board, moment: Size, parts: [PartId], price: Int) -> Turning {
  spend_step(plot)
  lost_anyway = plot.lost_line_where(board, moment, (a, b) => not parts.has(a) and not parts.has(b))
  if lost_anyway is some(lost) { return Turning { cost: none, reason: Reason.of(plot, lost) } }

  turning = turn_each(plot, edit board, parts, price)
  for (part, facing) in turning.facings { board.face(part, facing) }
  turning
}

// Tries each facing of the first part, with the best that the rest can do.
fn turn_each(plot: Plot, edit board: Board, parts: [PartId], price: Int) -> Turning {
  id = parts.first() else return Turning { cost: 0 }
  (part, rest) = (plot.parts[id], parts[1..])

  var best = Turning { cost: none }, reason = ReasonBuilder()
  for rank in 0..8 {
    facing = nearest_facing(part.role.sketch.facing, rank)
    own_cost = eighths_between(facing, part.role.sketch.facing) * price
    if best.cost is some(least) and own_cost >= least { break }

    spend_step(plot)
    board.face(id, facing)
    lost_line = plot.lost_line_where(board, part.moment, (a, b) => {
      (a == id or b == id) and not rest.has(a) and not rest.has(b)
    })

    var tried = match take lost_line {
      some(lost) => Turning { cost: none, reason: Reason.of(plot, lost) }
      // allow(may-not-terminate): each call has one part fewer, of those in a moment's lines.
      none => turn_each(plot, edit board, rest, price)
    }

    if tried.cost is some(cost) and (best.cost is not some(least) or own_cost + cost < least) {
      best = Turning { cost: own_cost + cost, facings: take tried.facings }
      best.facings.push((id, facing))
      if own_cost + cost == 0 { return best }
    }

    is_to_blame = tried.reason.excuse_facing(id, facing)
    reason.add(tried.reason)
    if not is_to_blame { break }
    if part.role.is_facing_pinned {
      reason.add(Reason.of(plot, :pinned_facing(Pin {
        moment: part.moment,
        sketch: part.role.sketch,
      })))

      break
    }
  }

  Turning { ..best, reason: reason.finish() }
}

// Rank 0 is the sketched facing, and rank 7 is its opposite.
fn nearest_facing(sketched: Facing, rank: Size) -> Facing {
  Facing.all[(Int(sketched) + [0, 1, 7, 2, 6, 3, 5, 4][rank]) % 8]
}
