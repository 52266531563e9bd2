// One moment of a staging that may break rules, with a count of those that it breaks.

import ./facings { nearest_facing }
import ./model { Sight, StageModel, Viewer }
import ./plot { Board, PartId, Plot, Sightline }
import ./scene { Mark, Placement }
import ./time_limit { SearchTime, spend_step }

// A fault is a shared mark, a move that isn't allowed, or a viewer who loses a line.
pub data Strain { cost: Int = 0, faults: Int = 0 }

// `walks` is for the marks and the moves that lead to them, and `views` for the facings and lines.
pub data Pose {
  parts: List<PartId>,
  board: Board,
  walks: Strain = Strain {},
  views: Strain = Strain {},
}

// Its strains are yet to be measured.
pub fn Pose.new(plot: Plot, moment: Size, place_of: fn(PartId) -> Placement) -> Pose {
  parts = plot.parts_in(moment)
  places = parts.map(part => some(place_of(part)))
  Pose { parts, board: Board { start: parts.first() else 0, places } }
}

pub fn Pose.at(self, part: PartId) -> Placement { @board.at(part) else panic("everyone is placed") }

pub fn Pose.put(edit self, part: PartId, mark: Mark) {
  @board.put(part, Placement { ..@at(part), mark })
}

pub fn Pose.who_is_on(self, mark: Mark) -> PartId? {
  @parts[try @parts.find_where(part => @at(part).mark == mark)]
}

pub fn Pose.cost(self) -> Int { @walks.cost + @views.cost }

pub fn Pose.has_faults(self) -> Bool { @walks.faults + @views.faults > 0 }

// `before` is the pose of the moment before, and is ignored in the first. Fails if the time runs
// out.
pub fn Pose.measure_walks(self, plot: Plot, before: Pose, is_priced: Bool) -> Strain {
  claim fails == (SearchTime.has_time_left returned false)

  spend_step(plot)
  var strain = Strain {}
  for id in @parts {
    mark = @at(id).mark
    strain.cost += plot.move_cost(id, mark)
    if @who_is_on(mark) != id { strain.faults += 1 }

    earlier = plot.parts[id].earlier else continue
    from = before.at(earlier).mark
    if not plot.allows_move(id, from, mark) {
      strain.faults += 1
    } else if is_priced {
      strain.cost += plot.toll(id, from, mark)
    }
  }

  strain
}

// Turns each actor once, as little as their lines allow, and measures the views. That's quick, but
// may leave faults that other facings would mend. Fails if the time runs out.
pub fn Pose.turn(edit self, plot: Plot) {
  claim fails == (SearchTime.has_time_left returned false)

  // Which way a watcher has to face hardly depends on the signer's facing, so they go first.
  var turners = @parts.filter(part => plot.parts[part].is_cued and not plot.parts[part].is_signing)
  turners.append(@parts.filter(part => plot.parts[part].is_signing))

  @views = Strain {}
  for at, part in turners {
    faults = @turn_one(plot, part, turners[at + 1..])
    @views.cost += plot.turn_cost(part, @at(part).facing)
    @views.faults += faults
  }
}

// Returns how many of a part's sightlines are lost, apart from those to someone who's yet to turn.
fn Pose.turn_one(edit self, plot: Plot, id: PartId, waiting: [PartId]) -> Int {
  claim fails == (SearchTime.has_time_left returned false)

  role = plot.parts[id].role
  sightlines = plot.sightlines_of(id)
  var best = role.sketch.facing, least = Int.max_value(), faults = 0
  for rank in 0..if role.is_facing_pinned { 1 } else { 8 } {
    spend_step(plot)
    facing = nearest_facing(role.sketch.facing, rank)
    @board.face(id, facing)

    // Facing away from someone counts double, since nobody else can mend it.
    var blame = 0, lost = 0
    for sightline in sightlines {
      is_signer = sightline.signer == id
      is_due = not waiting.has(sightline.signer)
        and not (sightline.watcher is :part(watcher) and waiting.has(watcher))
      sight = @look(plot, sightline, is_due)
      if sight == if is_signer { :signer_turned_away } else { :viewer_turned_away } { blame += 1 }
      if is_due and sight is not :clear { (blame, lost) = (blame + 1, lost + 1) }
      if blame >= least { break }
    }

    if blame < least { (best, least, faults) = (facing, blame, lost) }
    if least == 0 { break }
  }

  @board.face(id, best)
  faults
}

fn Pose.look(self, plot: Plot, sightline: Sightline, has_bystanders: Bool) -> Sight {
  moment = plot.parts[sightline.signer].moment
  viewer: Viewer = match sightline.watcher {
    :seat(seat) => :seat(seat)
    :part(watcher) => :actor(@at(watcher))
  }

  bystanders = if has_bystanders { plot.bystanders(@board, moment, sightline) } else { [] }
  StageModel.look(plot.scene.context, moment, viewer, @at(sightline.signer), bystanders)
}
