// A scene laid out as one list of parts, and the obstacles on a stage that may be partly filled.

part layout, parts, proofs/plot

import ./demands {
  a_clear_view_names_all, another_group_is_a_fault, blame, is_same_view, joining_keeps_names,
  name_all_in_the_way, never_clears_a_view, sketched_others, are_faults, arrangement, covers,
  covers_moment, explains_sketch, has_nobody_twice, is_asked, is_clash, is_fault, is_lost, is_real,
  meets, moment_of, place_of, places_are_in_cast_order, sketch_of, sketch_places_everyone,
}
import ./distance {
  distance_between, distance_from_sketch, distance_in_moment, has_shape_of, move_cost, turn_cost,
}
import ./model { Bystander, StageModel, Viewer }
import ./obstacle { BrokenHold, Demand, LongWalk, LostLine, Obstacle, Pin, SharedMark }
import ./rules { others, places_everyone }
import ./scene {
  Actor, Facing, Line, Mark, Placement, Role, Scene, SceneMoment, is_cast, makes_sense,
  moment_makes_sense,
}

// Where each part stands, or none if it hasn't been placed. It may have just some of the scene's
// moments, whose parts begin at `start`.
pub data Board { start: PartId = 0, places: List<Placement?> }

pub fn Board.at(self, part: PartId) -> Placement? { @places[part - @start] }

pub fn Board.put(edit self, part: PartId, place: Placement?) { @places[part - @start] = place }

// Turns a part that has been placed.
pub fn Board.face(edit self, part: PartId, facing: Facing) {
  claim every plot: Plot {
    if plot.fits(old self) { plot.fits(self) }
  }

  edit placed = @places[part - @start] else panic("the part has been placed")
  placed.facing = facing
}

pub type Watcher = seat(Size) | part(PartId)
pub data Sightline { signer: PartId, watcher: Watcher }

// A moment's parts are those from `start` up to `end`.
data MomentPlot { start: PartId, end: PartId, sightlines: List<Sightline> }

pub type Plot {
  pub readonly scene: Scene,
  pub readonly parts: List<Part>,
  moments: List<MomentPlot>,
}
  claim makes_sense(@scene) and @moments.size == @scene.moments.size
  claim is_laid_out(@scene, @parts, @moments)
  claim @parts.size == (@moments.last()?.end else 0)

pub fn Plot.part_of(self, moment: Size, actor: Actor) -> PartId {
  claim result < @parts.size
    and @parts[result].moment == moment
    and @parts[result].role.sketch.actor == actor

  part_in(@scene.moments[moment], @moments[moment].start, actor)
}

pub fn Plot.parts_in(self, moment: Size) -> List<PartId> {
  claim result.size == @scene.moments[moment].cast.size
  claim every i, id in result {
    id < @parts.size
      and @parts[id].moment == moment
      and @parts[id].role == @scene.moments[moment].cast[i]
  }

  claim every id, part in @parts { part.moment != moment or result.has(id) }

  @parts_between(moment, moment)
}

// Returns the parts of the moments from `first` to `last`, including both.
pub fn Plot.parts_between(self, first: Size, last: Size) -> List<PartId> {
  (start, end) = (@moments[first].start, @moments[last].end)
  List.filled_by(end - start, at => start + at)
}

pub fn Plot.all_parts(self) -> List<PartId> { List.filled_by(@parts.size, part => part) }

// Each part that has been placed has its own actor.
pub spec fn Plot.fits(self, board: Board) -> Bool {
  board.start + board.places.size <= @parts.size and every i, place in board.places {
    place is not some(placed) or placed.actor == @parts[board.start + i].role.sketch.actor
  }
}

pub spec fn Plot.is_sketch(self, board: Board) -> Bool {
  board.start == 0
    and board.places.size == @parts.size
    and every id, part in @parts { board.places[id] == part.role.sketch }
}

// Where a staging has a part.
pub spec fn Plot.place_in(self, staging: [List<Placement>], part: PartId) -> Placement {
  place_of(staging, if part < @parts.size { @parts[part].moment } else { 0 }, @actor_of(part))
}

// How far a placement is from a part's sketch.
pub spec fn distance_of(plot: Plot, id: PartId, placed: Placement) -> Int {
  opaque

  claim result >= 0

  part = plot.parts.get(id) else return 0
  distance_between(plot.scene, part.moment, part.role.sketch, placed)
}

// How far some of a staging's parts are from the sketch.
pub spec fn distance_over(plot: Plot, staging: [List<Placement>], parts: [PartId]) -> Int {
  parts.sum(part => distance_of(plot, part, plot.place_in(staging, part)))
}

// The two shares of that distance.
pub spec fn walk_of(plot: Plot, id: PartId, mark: Mark) -> Int {
  opaque

  claim result >= 0

  part = plot.parts.get(id) else return 0
  distance_of(plot, id, Placement { ..part.role.sketch, mark })
}

pub spec fn turn_of(plot: Plot, id: PartId, facing: Facing) -> Int {
  opaque

  claim result >= 0

  part = plot.parts.get(id) else return 0
  distance_of(plot, id, Placement { ..part.role.sketch, facing })
}

pub spec fn walking_over(plot: Plot, staging: [List<Placement>], parts: [PartId]) -> Int {
  parts.sum(part => walk_of(plot, part, plot.place_in(staging, part).mark))
}

pub spec fn turning_over(plot: Plot, staging: [List<Placement>], parts: [PartId]) -> Int {
  parts.sum(part => turn_of(plot, part, plot.place_in(staging, part).facing))
}

// Returns a board for a search of these parts. It has their moments and one on either side, so a
// small search of a long scene stays small.
pub fn Plot.board_for(self, parts: [PartId], place_of_part: fn(PartId) -> Placement?) -> Board {
  moments = parts.map(part => @parts[part].moment)
  (some(first), some(last)) = (moments.min(), moments.max()) else return Board { places: [] }
  start = @moments[max(first - 1, 0)].start
  end = @moments[min(last + 1, @moments.size - 1)].end
  Board { start, places: List.filled_by(end - start, at => place_of_part(start + at)) }
}

pub fn Plot.sketched_board(self) -> Board {
  Board { places: @parts.map(part => some(part.role.sketch)) }
}

// Returns every obstacle on the board, moment by moment.
pub fn Plot.obstacles(self, board: Board) -> List<Obstacle> {
  claim if @is_sketch(board) { explains_sketch(@scene, result) }
  claim if @is_sketch(board) and never_clears_a_view(@scene.context) {
    name_all_in_the_way(@scene, result)
  }

  var found = List<Obstacle>()
  for index in 0..@moments.size {
    invariant if @is_sketch(board) {
      are_faults(@scene, found) and every at in 0..index { covers_moment(@scene, found, at) }
    }

    more = @obstacles_in(board, index, stops_early: false)
    found.append(more)
  }

  found
}

// Returns a moment's obstacles. With `stops_early`, it returns as soon as it has found some, which
// is quicker than listing them all.
pub fn Plot.obstacles_in(self, board: Board, index: Size, stops_early: Bool) -> List<Obstacle> {
  require index < @scene.moments.size
  claim if @is_sketch(board) { are_faults(@scene, result) }
  claim if @is_sketch(board) and (result.is_empty() or not stops_early) {
    covers_moment(@scene, result, index)
  }

  claim if @is_sketch(board) and never_clears_a_view(@scene.context) and not stops_early {
    name_all_in_the_way(@scene, result)
  }

  moment = @moments[index]
  var found = List<Obstacle>()
  for part in moment.start..moment.end {
    invariant if @is_sketch(board) {
      are_faults(@scene, found)
        and every done in moment.start..part { @covers_part(found, done, done) }
    }

    invariant every obstacle in found { obstacle is not :lost_line(_) }

    if @broken_hold(board, part) is some(hold) { found.push(hold) }
    if @long_walk(board, part) is some(walk) { found.push(walk) }
    for other in moment.start..part {
      invariant if @is_sketch(board) {
        are_faults(@scene, found)
          and @covers_part(found, part, other)
          and every done in moment.start..part { @covers_part(found, done, done) }
      }

      if @shared_mark(board, other, part) is some(shared) { found.push(shared) }
    }

    if stops_early and not found.is_empty() { return found }
  }

  for at, sightline in moment.sightlines {
    invariant if @is_sketch(board) {
      are_faults(@scene, found)
        and (every done in moment.start..moment.end { @covers_part(found, done, done) })
        and every i in 0..at {
          covers(@scene, found, @demand_of(index, moment.sightlines[i]))
        }
    }

    some(:lost_line(lost)) = @lost_line(board, index, sightline) else continue
    if stops_early { return [:lost_line(lost)] }

    groups = @each_group(lost, @bystanders(board, index, sightline))
    proof joining_keeps_names(@scene, found, groups)
    found.append(groups)
  }

  proof if @is_sketch(board) { moment_is_covered(self, found, index) }
  found
}

// Returns a lost line, and then another for each further group that hides it. Each group leaves the
// stage before the next is looked for.
fn Plot.each_group(self, first: LostLine, take staying: List<Bystander>) -> List<Obstacle> {
  spec is_ready = is_fault(@scene, :lost_line(first))
    and old staying == sketched_others(@scene, first)
    and has_nobody_twice(old staying)
  claim result.has(:lost_line(first))
  claim if is_ready { are_faults(@scene, result) }
  claim if is_ready and never_clears_a_view(@scene.context) { name_all_in_the_way(@scene, result) }

  var groups: List<Obstacle> = [:lost_line(first)], blockers = first.blockers
  if blockers.is_empty() { return groups }

  loop {
    invariant every one in blockers { blame(groups, first, one) }
    invariant every one in old staying { staying.has(one) or blame(groups, first, one) }
    invariant every one in staying { (old staying).has(one) }
    invariant if is_ready { are_faults(@scene, groups) and has_nobody_twice(staying) }

    staying.retain(one => not blockers.has(one))
    sight = StageModel.look(@scene.context, first.moment, first.viewer, first.signer, staying)
    if sight is :clear { break }

    next = @narrow_blockers(LostLine { ..first, sight, blockers: staying })
    if next.blockers.is_empty() { panic("the stage model changed an answer") }
    proof if is_ready { another_group_is_a_fault(@scene, first, next) }
    blockers = next.blockers
    groups.push(:lost_line(next))
  }

  proof if is_ready and never_clears_a_view(@scene.context) {
    a_clear_view_names_all(@scene, groups, first, staying)
  }

  groups
}

// Returns an obstacle that a part has just brought to a board that had none.
pub fn Plot.obstacle_at(self, board: Board, part: PartId) -> Obstacle? {
  claim if @fits(board) and result is some(obstacle) {
    is_real(@scene, obstacle) and is_clash(obstacle)
  }

  @clash_of_marks(board, part) else @lost_line_where(board, @parts[part].moment, (_, _) => true)
}

// Returns a part's shared mark, broken hold or long walk, if it has one.
pub fn Plot.clash_of_marks(self, board: Board, part: PartId) -> Obstacle? {
  claim if @fits(board) and result is some(obstacle) {
    is_real(@scene, obstacle) and is_clash(obstacle)
  }

  moment = @moments[@parts[part].moment]
  for other in moment.start..moment.end {
    if other != part and @shared_mark(board, min(part, other), max(part, other)) is some(shared) {
      return shared
    }
  }

  @barred_move(board, part) else @barred_move(board, try @parts[part].later)
}

// Looks at the move that leads to a part. A hold is named in place of a walk, since more time
// wouldn't mend it.
fn Plot.barred_move(self, board: Board, part: PartId) -> Obstacle? {
  claim if @fits(board) and result is some(obstacle) {
    is_real(@scene, obstacle) and is_clash(obstacle)
  }

  if @parts[part].role.is_held { @broken_hold(board, part) } else { @long_walk(board, part) }
}

// Returns a lost line whose two ends pass a test. A line to a seat has its signer at both.
pub fn Plot.lost_line_where(
  self,
  board: Board,
  moment: Size,
  is_due: pure fn(PartId, PartId) -> Bool,
) -> Obstacle? {
  claim if @fits(board) and result is some(obstacle) {
    is_real(@scene, obstacle) and is_clash(obstacle)
  }

  for sightline in @moments[moment].sightlines {
    watcher = if sightline.watcher is :part(part) { part } else { sightline.signer }
    if is_due(sightline.signer, watcher) and @lost_line(board, moment, sightline) is some(lost) {
      return lost
    }
  }

  none
}

// Returns the parts that placing this one can rule out a choice for.
pub fn Plot.neighbors(self, id: PartId) -> List<PartId> {
  part = @parts[id]
  var neighbors = @parts_in(part.moment).filter(other => other != id)
  if part.earlier is some(earlier) { neighbors.push(earlier) }
  if part.later is some(later) { neighbors.push(later) }
  neighbors
}

fn Plot.shared_mark(self, board: Board, first: PartId, second: PartId) -> Obstacle? {
  claim if @fits(board) and @are_together(first, second) and result is some(obstacle) {
    is_real(@scene, obstacle)
  }

  claim if @is_sketch(board) and @are_together(first, second) {
    is_verdict(@scene, :apart(@parts[first].moment, @actor_of(first), @actor_of(second)), result)
  } by {
    part_is_sketched(self, first)
  }

  (a, b) = (try board.at(first), try board.at(second))
  if a.mark != b.mark { return none }
  :shared_mark(SharedMark {
    moment: @parts[first].moment,
    mark: a.mark,
    first: a.actor,
    second: b.actor,
  })
}

fn Plot.broken_hold(self, board: Board, part: PartId) -> Obstacle? {
  claim if @fits(board) and result is some(obstacle) { is_real(@scene, obstacle) }

  claim if @is_sketch(board) and part < @parts.size {
    if @parts[part].earlier is none or not @parts[part].role.is_held {
      result is none
    } else {
      is_verdict(@scene, :held(@parts[part].moment, @actor_of(part)), result)
    }
  } by {
    if @parts[part].earlier is some(earlier) { part_is_sketched(self, earlier) }
  }

  if not @parts[part].role.is_held { return none }

  (from, to) = (try board.at(try @parts[part].earlier), try board.at(part))
  if from.mark == to.mark { return none }

  moment = @parts[part].moment
  :broken_hold(BrokenHold { moment, actor: to.actor, from: from.mark, to: to.mark })
}

// Looks at the walk that leads to a part.
fn Plot.long_walk(self, board: Board, part: PartId) -> Obstacle? {
  claim if @fits(board) and result is some(obstacle) { is_real(@scene, obstacle) }

  claim if @is_sketch(board) and part < @parts.size {
    if @parts[part].earlier is none {
      result is none
    } else {
      is_verdict(@scene, :in_time(@parts[part].moment, @actor_of(part)), result)
    }
  } by {
    if @parts[part].earlier is some(earlier) { part_is_sketched(self, earlier) }
  }

  (from, to) = (try board.at(try @parts[part].earlier), try board.at(part))
  if from.mark == to.mark { return none }

  moment = @parts[part].moment
  needed_ms = StageModel.walk_time(@scene.context, moment, to.actor, from.mark, to.mark)
  if needed_ms is some(ms) and ms <= @scene.moments[moment].walk_ms { return none }
  :long_walk(LongWalk { moment, actor: to.actor, from: from.mark, to: to.mark, needed_ms })
}

fn Plot.lost_line(self, board: Board, moment: Size, sightline: Sightline) -> Obstacle? {
  claim if @fits(board) and @has_sightline(moment, sightline) and result is some(obstacle) {
    is_real(@scene, obstacle)
  }

  claim if @is_sketch(board) and @has_sightline(moment, sightline) {
    is_verdict(@scene, @demand_of(moment, sightline), result)
  }

  claim result is none or result is some(:lost_line(_))
  claim if @is_sketch(board)
      and @has_sightline(moment, sightline)
      and result is some(:lost_line(lost)) {
    sketched_others(@scene, lost) == @sketched_bystanders(moment, sightline, @moments[moment].end)
  }

  proof if @has_sightline(moment, sightline) {
    sightline_is_asked(self, moment, sightline)
    moment_is_sketched(self, moment)
  }

  signer = try board.at(sightline.signer)
  viewer: Viewer = match sightline.watcher {
    :seat(seat) => :seat(seat)
    :part(watcher) => :actor(try board.at(watcher))
  }

  bystanders = @bystanders(board, moment, sightline)
  sight = StageModel.look(@scene.context, moment, viewer, signer, bystanders)
  if sight is :clear { return none }

  :lost_line(@narrow_blockers(LostLine { moment, viewer, signer, sight, blockers: bystanders }))
}

pub fn Plot.sightlines_of(self, id: PartId) -> List<Sightline> {
  @moments[@parts[id].moment].sightlines.filter(it => it.signer == id or it.watcher == :part(id))
}

pub fn Plot.bystanders(self, board: Board, moment: Size, sightline: Sightline) -> List<Bystander> {
  claim if @fits(board) {
    has_nobody_twice(result) and every other in result {
      @stands_by(moment, sightline, other.actor, @moments[moment].end)
    }
  }

  claim if @is_sketch(board) and @has_sightline(moment, sightline) {
    result == @sketched_bystanders(moment, sightline, @moments[moment].end)
  }

  var bystanders = List<Bystander>()
  for part in @moments[moment].start..@moments[moment].end {
    invariant if @fits(board) {
      has_nobody_twice(bystanders)
        and every other in bystanders { @stands_by(moment, sightline, other.actor, part) }
    }

    proof if @has_sightline(moment, sightline) { one_more_bystander(self, moment, sightline, part) }
    if part == sightline.signer or sightline.watcher == :part(part) { continue }
    if board.at(part) is some(other) {
      bystanders.push(Bystander { actor: other.actor, mark: other.mark })
    }
  }

  bystanders
}

// Sends off each bystander without whom the line is still lost. Several may remain, if each hides
// only a part of the signer.
fn Plot.narrow_blockers(self, take lost: LostLine) -> LostLine {
  claim result.moment == old lost.moment
    and result.viewer == old lost.viewer
    and result.signer == old lost.signer
  claim if is_lost(@scene, old lost) { is_lost(@scene, result) }
  claim if has_nobody_twice(old lost.blockers) { has_nobody_twice(result.blockers) }
  claim every blocker in result.blockers { (old lost.blockers).has(blocker) }

  if lost.blockers.is_empty() { return lost }

  // Many lines are lost to a facing or to the set, which one question settles.
  alone = StageModel.look(@scene.context, lost.moment, lost.viewer, lost.signer, [])
  if alone is not :clear { return LostLine { ..lost, sight: alone, blockers: [] } }

  for at in reverse 0..lost.blockers.size {
    blocker = lost.blockers.remove(at)
    sight = StageModel.look(@scene.context, lost.moment, lost.viewer, lost.signer, lost.blockers)
    if sight is :clear { lost.blockers.insert(at, blocker) } else { lost.sight = sight }
  }

  lost
}
