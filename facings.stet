// Chooses the facings of some of a moment's parts, whose marks are given.
//
// Turning takes no time, so once the marks are settled, one moment's facings have nothing to do
// with another's. A search that chose them itself would try them in every combination.

part proofs/facings

import ./demands { meets, never_clears_a_view }
import ./plot { Board, PartId, Plot, distance_of, turn_of, turning_over }
import ./reason { Reason, ReasonBuilder, defying_all_defies_a_piece }
import ./rules { places_everyone }
import ./scene { Facing, Placement }
import ./search { pins_are_real }
import ./time_limit { SearchTime, spend_step }

// Whether any facings that work will do, and count as costing nothing.
pub type Aim = any_facings | least_turning

// The least that some parts can turn from the sketch.
pub data Turning {
  // It's none if no facings will do.
  cost: Int?,
  // Why they can't do better. It blames their marks, and never their facings.
  reason: Reason = Reason {},
  facings: List<(PartId, Facing)> = [],
}

// No staging that defies the reason turns these parts for less than `cost`. With none, no staging
// defies it.
pub spec fn is_least_turning(plot: Plot, parts: [PartId], cost: Int?, reason: Reason) -> Bool {
  opaque

  reason.is_real(plot.scene) and every staging: List<List<Placement>> {
    if defies(plot, staging, reason) {
      cost is some(least) and least <= turning_over(plot, staging, parts)
    }
  }
}

// Turns parts of one moment so that none of its lines is lost, and leaves them so on the board.
// It's quickest if the signers come first. Fails if the time runs out.
pub fn turn(plot: Plot, edit board: Board, moment: Size, parts: [PartId], aim: Aim) -> Turning {
  claim fails == (SearchTime.has_time_left returned false)
  claim if plot.fits(old board) { plot.fits(board) }
  claim if plot.fits(old board) and succeeds {
    is_least_turning(plot, parts, result.cost, result.reason)
  }

  spend_step(plot)
  lost_anyway = plot.lost_line_where(board, moment, (a, b) => not parts.has(a) and not parts.has(b))
  if lost_anyway is some(lost) {
    reason = Reason.of(plot, lost)
    return Turning { cost: none, reason }
  }

  turning = turn_each(plot, edit board, parts, aim)
  for (part, facing) in turning.facings { board.face(part, facing) }

  turning
}

// Tries each facing of the first part, with the best that the rest can do.
fn turn_each(plot: Plot, edit board: Board, parts: [PartId], aim: Aim) -> Turning {
  spec did_fit = plot.fits(old board)
  claim fails == (SearchTime.has_time_left returned false)
  claim if did_fit { plot.fits(board) }
  claim if did_fit and succeeds { is_least_turning(plot, parts, result.cost, result.reason) }

  id = parts.first() else return Turning { cost: 0 }
  (part, rest) = (plot.parts[id], parts[1..])

  var best = Turning { cost: none }, reason = ReasonBuilder()
  for rank in 0..8 {
    invariant if did_fit {
      plot.fits(board) and covers(plot, parts, best.cost, reason.so_far(), rank)
    }

    facing = nearest_facing(part.role.sketch.facing, rank)
    own_cost = if aim is :any_facings { 0 } else { plot.turn_cost(id, facing) }
    if best.cost is some(least) and own_cost >= least {
      proof if did_fit {
        the_rest_cost_more(plot, parts, least, reason.so_far(), rank)
      }

      break
    }

    spend_step(plot)
    board.face(id, facing)
    lost_line = plot.lost_line_where(board, part.moment, (a, b) => {
      (a == id or b == id) and not rest.has(a) and not rest.has(b)
    })

    var tried = match take lost_line {
      some(lost) => Turning { cost: none, reason: Reason.of(plot, lost) }
      // allow(may-not-terminate): each call has one part fewer, of those in a moment's lines.
      none => turn_each(plot, edit board, rest, aim)
    }

    spec before = Attempt { cost: best.cost, reason: reason.so_far() }
    spec attempt = Attempt { cost: tried.cost, reason: tried.reason }
    if tried.cost is some(cost) and (best.cost is not some(least) or own_cost + cost < least) {
      best = Turning { cost: own_cost + cost, facings: replace(edit tried.facings, []) }
      best.facings.push((id, facing))
      if own_cost + cost == 0 { return best }
    }

    is_to_blame = tried.reason.excuse_facing(id, facing)
    reason.add(tried.reason)
    proof if did_fit {
      after = Attempt { cost: best.cost, reason: reason.so_far() }
      one_more_facing(plot, parts, rank, before, attempt, tried.reason, is_to_blame, after)
    }

    if not is_to_blame { break }
    if part.role.is_facing_pinned {
      spec unpinned = reason.so_far()
      pin = Reason.of(plot, :pinned_facing(part.pin()))
      proof pins_are_real(plot, id)
      reason.add(pin)
      proof if did_fit {
        a_pin_leaves_no_other(plot, parts, best.cost, unpinned, rank + 1, pin, reason.so_far())
      }

      break
    }
  }

  Turning { ..best, reason: reason.finish() }
}

// Rank 0 is the sketched facing, and rank 7 is its opposite.
pub fn nearest_facing(sketched: Facing, rank: Size) -> Facing {
  require rank < 8

  Facing.all[(Int(sketched) + [0, 1, 7, 2, 6, 3, 5, 4][rank]) % 8]
}
