// Remembers how far the actors of a moment have to turn on given marks. Sweeps try the same marks
// over and over, and finding that out is most of their work.

import ./plot { PartId, Plot }
import ./reason { Reason, Spot }
import ./scene { Mark, Placement }
import ./search { SearchTime }
import ./turns { Turning, turn }

// It starts afresh at about 50 MB, so that a long search takes no more.
const most_remembered = 500_000

pub type Turnings { known: Map<List<PartId>, Map<List<Mark>, Int?>> = Map(), count: Int = 0 }

pub fn Turnings.new() -> Turnings { Turnings {} }

// Returns the cost that `turn_on` gives. Fails if the time runs out.
pub fn Turnings.least(edit self, plot: Plot, parts: [PartId], marks: [Mark]) -> Int? {
  if @known.get(parts) is some(costs) and costs.get(marks) is some(cost) { return cost }

  cost = turn_on(plot, parts, marks).cost
  if @count >= most_remembered { self = Turnings() }
  @known.get_or_insert(parts, Map())[marks] = cost
  @count += 1
  cost
}

// Turns some of a moment's parts as little as it takes, if only they are there, on these marks.
pub fn turn_on(plot: Plot, parts: [PartId], marks: [Mark]) -> Turning {
  var board = plot.board_for(parts, _ => none)
  for at, part in parts {
    board.put(part, Placement { ..plot.parts[part].role.sketch, mark: marks[at] })
  }

  last = parts[parts.size - 1]
  turners = parts.filter(part => plot.parts[part].is_signing or plot.parts[part].is_cued)
  turning = match plot.clash_of_marks(board, last) {
    some(shared) => Turning { cost: none, reason: Reason.of(plot, shared) }
    none => turn(plot, edit board, plot.parts[last].moment, turners, :least_turning)
  }

  for culprit in turning.reason.culprits {
    at = parts.find(culprit.part) else panic("a culprit is placed")
    if culprit.spot != Spot { mark: marks[at], facing: none } { panic("only marks are blamed") }
  }

  turning
}
