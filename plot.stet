// A scene laid out as one list of parts, and the obstacles on a stage that may be partly filled.

import ./model { Bystander, StageModel, Viewer }
import ./obstacle { LongWalk, LostLine, Obstacle, SharedMark }
import ./scene { Actor, Placement, Role, Scene }

// A position in Plot.parts.
pub type PartId = Size

// One actor in one moment. `earlier` and `later` are the same actor's parts in the moments on
// either side, if they're on stage then.
pub data Part { moment: Size, role: Role, earlier: PartId? = none, later: PartId? = none }

// Where each part stands, or none if it hasn't been placed.
pub type Board = List<Placement?>

type Watcher = seat(Size) | part(PartId)
data Sightline { signer: PartId, watcher: Watcher }

// A moment's parts are those from `start` up to `end`.
data MomentPlot { start: PartId, end: PartId, sightlines: List<Sightline> }

pub type Plot {
  pub readonly scene: Scene,
  pub readonly parts: List<Part>,
  moments: List<MomentPlot>,
}

// Fails if the scene makes no sense.
pub fn Plot.new(scene: Scene) -> Plot {
  scene.validate()

  var plot = Plot { scene, parts: [], moments: [] }
  for index, moment in scene.moments {
    start = plot.parts.size
    for role in moment.cast { plot.add_part(index, role) }
    plot.moments.push(MomentPlot { start, end: plot.parts.size, sightlines: [] })

    for line in moment.lines {
      signer = plot.part_of(index, line.signer)
      var watchers = List.filled_by(scene.seats.size, seat => Watcher.seat(seat))
      for actor in line.cued { watchers.push(:part(plot.part_of(index, actor))) }
      for watcher in watchers {
        plot.moments[index].sightlines.push_unique(Sightline { signer, watcher })
      }
    }
  }

  plot
}

fn Plot.add_part(edit self, moment: Size, role: Role) {
  earlier = if moment > 0 { @find_part(moment - 1, role.sketch.actor) } else { none }
  if earlier is some(part) { @parts[part].later = @parts.size }
  @parts.push(Part { moment, role, earlier })
}

fn Plot.find_part(self, moment: Size, actor: Actor) -> PartId? {
  @moments[moment].start
    + try @scene.moments[moment].cast.find_where(role => role.sketch.actor == actor)
}

fn Plot.part_of(self, moment: Size, actor: Actor) -> PartId {
  @find_part(moment, actor) else panic("the actor is on stage")
}

// Says whether a part has to be seen by someone, or to see someone.
pub fn Plot.has_sightline(self, part: PartId) -> Bool {
  @moments[@parts[part].moment].sightlines.any(
    line => line.signer == part or line.watcher == :part(part)
  )
}

pub fn Plot.sketched_board(self) -> Board { @parts.map(part => some(part.role.sketch)) }

// Returns every obstacle on the board, moment by moment.
pub fn Plot.obstacles(self, board: Board) -> List<Obstacle> {
  var found = List<Obstacle>()
  for index, moment in @moments {
    for part in moment.start..moment.end {
      if @long_walk(board, part) is some(walk) { found.push(walk) }
      for other in moment.start..part {
        if @shared_mark(board, other, part) is some(shared) { found.push(shared) }
      }
    }

    for sightline in moment.sightlines {
      if @lost_line(board, index, sightline) is some(lost) { found.push(lost) }
    }
  }

  found
}

fn Plot.shared_mark(self, board: Board, first: PartId, second: PartId) -> Obstacle? {
  (a, b) = (try board[first], try board[second])
  if a.mark != b.mark { return none }
  :shared_mark(SharedMark {
    moment: @parts[first].moment,
    mark: a.mark,
    first: a.actor,
    second: b.actor,
  })
}

// Looks at the walk that leads to a part.
fn Plot.long_walk(self, board: Board, part: PartId) -> Obstacle? {
  (from, to) = (try board[try @parts[part].earlier], try board[part])
  if from.mark == to.mark { return none }

  moment = @parts[part].moment
  needed_ms = StageModel.walk_time(@scene.context, moment, to.actor, from.mark, to.mark)
  if needed_ms is some(ms) and ms <= @scene.moments[moment].walk_ms { return none }
  :long_walk(LongWalk { moment, actor: to.actor, from: from.mark, to: to.mark, needed_ms })
}

fn Plot.lost_line(self, board: Board, moment: Size, sightline: Sightline) -> Obstacle? {
  signer = try board[sightline.signer]
  viewer: Viewer = match sightline.watcher {
    :seat(seat) => :seat(seat)
    :part(watcher) => :actor(try board[watcher])
  }

  var bystanders = List<Bystander>()
  for part in @moments[moment].start..@moments[moment].end {
    if part == sightline.signer or sightline.watcher == :part(part) { continue }
    if board[part] is some(other) {
      bystanders.push(Bystander { actor: other.actor, mark: other.mark })
    }
  }

  sight = StageModel.look(@scene.context, moment, viewer, signer, bystanders)
  if sight is :clear { return none }
  :lost_line(@narrow_blockers(LostLine { moment, viewer, signer, sight, blockers: bystanders }))
}

// Sends off each bystander without whom the line is still lost. Several may remain, if each hides
// only a part of the signer.
fn Plot.narrow_blockers(self, take lost: LostLine) -> LostLine {
  if lost.blockers.is_empty() { return lost }

  // Many lines are lost to a facing or to the set, which one question settles.
  alone = StageModel.look(@scene.context, lost.moment, lost.viewer, lost.signer, [])
  if alone is not :clear { return LostLine { ..lost, sight: alone, blockers: [] } }

  for at in reverse 0..lost.blockers.size {
    blocker = lost.blockers.remove(at)
    sight = StageModel.look(@scene.context, lost.moment, lost.viewer, lost.signer, lost.blockers)
    if sight is :clear { lost.blockers.insert(at, blocker) } else { lost.sight = sight }
  }

  lost
}
