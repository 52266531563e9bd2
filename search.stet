// Places parts one at a time, by forward checking with conflict-directed backjumping.
//
// Each part that's waiting has a *candidate*: its nearest choice that hasn't been struck out. After
// every placement the candidates near it are checked again, and one that clashes is struck, with
// the reason. Choices beyond the candidate aren't looked at, which saves most questions to the
// model.
//
// A part whose choices are all struck is a dead end. The search backs up to the latest placement
// that their reasons blame, and strikes that in turn. A strike lasts until one of its culprits is
// taken back, so one that has none is for good. A dead end with no culprits shows that there's no
// staging.
//
// A search can also have a limit on cost. No part can cost less than its candidate, so it's a dead
// end if the candidates reach the limit, and the strikes that drove them there are to blame.

import ./choices { Choice, Choices }
import ./obstacle { Obstacle, Pin }
import ./plot { Board, PartId, Plot }
import ./reason { Reason, ReasonBuilder, Spot }
import ./scene { Placement }

pub port SearchTime {
  // This is asked before each step of a search, which ends as soon as the answer is false. A step
  // checks at most one placement, and times the walks from at most one mark.
  has_time_left(context: u64) -> Bool
}

// The search's knowledge of one part.
data Slot {
  strikes: Map<Spot, Reason> = Map(),
  // Every choice below this rank is struck.
  rank: Size = 0,
  // No choice that's left costs less.
  least_cost: Int = 0,
  // Its position in Search.frames, once it's placed.
  depth: Size? = none,
  is_unchecked: Bool = true,
  // How often it has run out of choices.
  dead_ends: Int = 0,
}

// A placement, and the strikes that end when it's taken back.
data Frame { part: PartId, strikes: List<(PartId, Spot)> = [] }

pub type Search {
  board: Board,
  // Whether the board may have parts that aren't this search's to move.
  has_fixed_parts: Bool,
  slots: Map<PartId, Slot>,
  frames: List<Frame> = [],
  // The waiting parts whose candidates have to be checked before anything more is placed.
  unchecked: List<PartId>,
  // The sum of the slots' least costs.
  least_cost: Int = 0,
  // If there's a limit, only a solution that costs less will do.
  cost_limit: Int? = none,
  // What the search ran into at its latest dead end.
  latest_obstacles: List<Frozen<Obstacle>> = [],
}

pub type Ending = found | exhausted(List<Obstacle>) | paused | out_of_time

// Begins a search for these parts, as if the scene had no others.
pub fn Search.new(plot: Plot, parts: [PartId]) -> Search {
  Search { ..Search.around(plot.empty_board(), parts), has_fixed_parts: false }
}

// Begins a search for these parts, among others that stay where the board has them. Those mustn't
// clash with each other.
pub fn Search.around(take board: Board, parts: [PartId]) -> Search {
  for part in parts { board[part] = none }
  Search {
    board,
    has_fixed_parts: true,
    slots: Map.of(parts, part => (part, Slot {})),
    unchecked: parts.reversed(),
  }
}

// Has the search go on to a solution that costs less than `limit`. It then names no obstacles.
pub fn Search.require_cheaper(edit self, limit: Int) {
  // What was struck under one limit might do under a higher one.
  require @cost_limit is not some(earlier) or limit <= earlier

  @cost_limit = limit
}

// Counts `steps` down, and pauses if they run out. Another call then carries on from there.
pub fn Search.run(edit self, plot: Plot, edit choices: Choices, edit steps: Int) -> Ending {
  claim (result is :out_of_time) == (SearchTime.has_time_left returned false)

  while steps > 0 {
    steps -= 1
    if not SearchTime.has_time_left(plot.scene.context) { return :out_of_time }

    dead_end = if @cost_limit is some(limit) and @least_cost >= limit {
      @why_costly()
    } else if @unchecked.last() is some(part) {
      @check_candidate(plot, edit choices, part) else continue
    } else {
      part = @next_part(plot) else return :found
      @place(plot, part, @candidate(plot, edit choices, part).placement)
      continue
    }

    if dead_end.culprits.is_empty() { return :exhausted(in_scene_order(dead_end.obstacles)) }
    @latest_obstacles = dead_end.obstacles
    @back_up(dead_end)
  }

  :paused
}

pub fn Search.obstacles_met(self) -> List<Obstacle> { in_scene_order(@latest_obstacles) }

fn in_scene_order(obstacles: [Frozen<Obstacle>]) -> List<Obstacle> {
  obstacles.map(obstacle => obstacle.value).sorted_by(obstacle => obstacle.moment())
}

// Returns where each part was placed, once the search has ended with `found`.
pub fn Search.solution(self, plot: Plot, edit choices: Choices) -> Map<PartId, Choice> {
  var solution = Map<PartId, Choice>()
  for part, _ in @slots { solution[part] = @candidate(plot, edit choices, part) }
  solution
}

fn Search.candidate(self, plot: Plot, edit choices: Choices, part: PartId) -> Choice {
  choices.get(plot, part, @slots[part].rank) else panic("a part that was checked has a candidate")
}

// The parts that have been stuck most often go first, so that the others make room for them. The
// rest go moment by moment, and bystanders last, since they can stand nearly anywhere.
fn Search.next_part(self, plot: Plot) -> PartId? {
  var best: (Int, Size, Bool, Bool, PartId)? = none
  for id, slot in @slots {
    if slot.depth is not none { continue }
    part = plot.parts[id]
    key = (-slot.dead_ends, part.moment, not part.is_signing, not part.is_cued, id)
    if best is not some(known) or key < known { best = key }
  }

  (try best).4
}

fn Search.place(edit self, plot: Plot, part: PartId, placement: Placement) {
  @board[part] = placement
  @slots[part].depth = @frames.size
  @frames.push(Frame { part })
  for neighbor in plot.neighbors(part) { @check_again(neighbor) }
}

fn Search.check_again(edit self, part: PartId) {
  edit slot = @slots.get(part) else return
  if slot.depth is not none or slot.is_unchecked { return }
  slot.is_unchecked = true
  @unchecked.push(part)
}

// Accepts or strikes the candidate of the last unchecked part. If it has none left, returns why.
fn Search.check_candidate(edit self, plot: Plot, edit choices: Choices, part: PartId) -> Reason? {
  choice = @skip_struck(plot, edit choices, part) else {
    @slots[part].dead_ends += 1
    return @why_stuck(plot, part)
  }

  @board[part] = choice.placement
  obstacle = plot.obstacle_at(@board, part)
  @board[part] = none

  if obstacle is some(found) {
    @strike(part, Reason.of(plot, found))
  } else {
    @slots[part].is_unchecked = false
    _ = @unchecked.pop()
  }

  none
}

fn Search.skip_struck(edit self, plot: Plot, edit choices: Choices, part: PartId) -> Choice? {
  edit slot = @slots[part]
  loop {
    choice = try choices.get(plot, part, slot.rank)
    if slot.is_struck(choice.placement) {
      slot.rank += 1
    } else {
      @least_cost += choice.cost - slot.least_cost
      slot.least_cost = choice.cost
      return choice
    }
  }
}

fn Slot.is_struck(self, placement: Placement) -> Bool {
  @strikes.has(Spot { mark: placement.mark, facing: none })
    or @strikes.has(Spot { mark: placement.mark, facing: placement.facing })
}

// A strike on a whole mark makes those on its facings needless, and their culprits with them.
fn Slot.needs_strike(self, spot: Spot) -> Bool {
  spot.facing is none or not @strikes.has(Spot { ..spot, facing: none })
}

// Explains why all of a part's choices are struck, and why it has no others.
fn Search.why_stuck(self, plot: Plot, id: PartId) -> Reason {
  slot = @slots[id]
  var reason = ReasonBuilder(), could_turning_help = false
  for spot, strike in slot.strikes {
    if not slot.needs_strike(spot) { continue }
    reason.add(strike)
    if spot.facing is not none { could_turning_help = true }
  }

  part = plot.parts[id]
  pin = Pin { moment: part.moment, sketch: part.role.sketch }
  if part.role.is_mark_pinned { reason.add(Reason.of(plot, :pinned_mark(pin))) }
  if part.role.is_facing_pinned and could_turning_help {
    reason.add(Reason.of(plot, :pinned_facing(pin)))
  }

  reason.finish()
}

// Explains why the parts can't be any closer to the sketch than their candidates are.
fn Search.why_costly(self) -> Reason {
  var reason = ReasonBuilder()
  for _, slot in @slots {
    if slot.least_cost == 0 { continue }
    for spot, strike in slot.strikes {
      if slot.needs_strike(spot) { reason.add(strike) }
    }
  }

  reason.finish()
}

// Rules out a part's spot, for as long as the reason's other culprits stay where they are.
fn Search.strike(edit self, part: PartId, take reason: Reason) {
  own = reason.take_culprit(part)
    else panic("the stage model cleared a view when a bystander was added")

  // A part that this search can't move is as fixed as the set.
  if @has_fixed_parts { reason.culprits.retain(culprit => @slots.has(culprit.part)) }
  if @cost_limit is not none { reason.obstacles.clear() }

  if @latest_culprit(reason) is some(depth) { @frames[depth].strikes.push((part, own.spot)) }
  @slots[part].strikes[own.spot] = reason
}

fn Search.latest_culprit(self, reason: Reason) -> Size? {
  reason.culprits.map(culprit => @slots[culprit.part].depth else panic("a culprit is placed")).max()
}

// Jumps back over the placements that aren't to blame, and strikes the latest one that is.
fn Search.back_up(edit self, take dead_end: Reason) {
  depth = @latest_culprit(dead_end) else panic("the dead end has a culprit")
  part = @frames[depth].part

  while @frames.size > depth { @take_back() }
  @strike(part, dead_end)
}

fn Search.take_back(edit self) {
  frame = @frames.pop() else panic("something is placed")
  @board[frame.part] = none
  @slots[frame.part].depth = none
  @check_again(frame.part)

  for (part, spot) in frame.strikes {
    edit slot = @slots[part]
    _ = slot.strikes.swap_remove(spot)
    @least_cost -= slot.least_cost
    (slot.rank, slot.least_cost) = (0, 0)
    @check_again(part)
  }
}
