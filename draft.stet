// A staging that keeps every rule, and the ways to bring it closer to the sketch.

import ./choices { Choice, Choices }
import ./plot { Board, PartId, Plot }
import ./scene { Placement }
import ./search { Search }

// Each part's choice, by its id.
pub type Draft { chosen: List<Choice> }

pub fn Draft.new(plot: Plot, solution: Map<PartId, Choice>) -> Draft {
  Draft { chosen: plot.all_parts().map(part => solution[part]) }
}

pub fn Draft.cost_of(self, parts: [PartId]) -> Int { parts.sum(part => @chosen[part].cost) }

pub fn Draft.choices_of(self, parts: [PartId]) -> Map<PartId, Choice> {
  Map.of(parts, part => (part, @chosen[part]))
}

pub fn Draft.staging(self, plot: Plot) -> List<List<Placement>> {
  List.filled_by(
    plot.scene.moments.size,
    moment => plot.parts_in(moment).map(part => @chosen[part].placement),
  )
}

fn Draft.board(self) -> Board { @chosen.map(choice => some(choice.placement)) }

pub fn Draft.adopt(edit self, solution: Map<PartId, Choice>) {
  for part, choice in solution { @chosen[part] = choice }
}

pub type Progress = finished | paused | out_of_time

// Restages each moment in turn, spending about `steps` on each.
pub fn Draft.polish(edit self, plot: Plot, edit choices: Choices, steps: Int) -> Progress {
  for moment in 0..plot.scene.moments.size {
    if @restage(plot, edit choices, plot.parts_in(moment), steps) is :out_of_time {
      return :out_of_time
    }
  }

  :finished
}

// Searches for closer places for some parts, while the others stay as they are.
fn Draft.restage(
  edit self,
  plot: Plot,
  edit choices: Choices,
  parts: [PartId],
  steps: Int,
) -> Progress {
  var search = Search.around(@board(), parts)
  loop {
    search.require_cheaper(@cost_of(parts))
    match search.run(plot, edit choices, steps) {
      :found => @adopt(search.solution(plot, edit choices))
      :exhausted(_) => return :finished
      :paused => return :paused
      :out_of_time => return :out_of_time
    }
  }
}
