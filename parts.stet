// A part, and the plain questions about one: what it may do, and what that costs.

part of plot

// A position in Plot.parts.
pub type PartId = Size

// One actor in one moment. `earlier` and `later` are the same actor's parts in the moments on
// either side, if they're on stage then.
pub data Part {
  moment: Size,
  role: Role,
  is_signing: Bool,
  is_cued: Bool,
  earlier: PartId?,
  later: PartId?,
}

pub fn Part.pin(self) -> Pin { Pin { moment: @moment, sketch: @role.sketch } }

// Says whether the actor signs or awaits a cue.
pub fn Part.is_in_a_line(self) -> Bool { @is_signing or @is_cued }

// Turning can only help someone who's in a line.
pub fn Part.may_turn(self) -> Bool { not @role.is_facing_pinned and @is_in_a_line() }

// Says whether a part may be on `to`, if its actor was on `from` in the moment before.
pub fn Plot.allows_move(self, id: PartId, from: Mark, to: Mark) -> Bool {
  if from == to { return true }

  part = @parts[id]
  if part.role.is_held { return false }
  needed_ms = StageModel.walk_time(@scene.context, part.moment, part.role.sketch.actor, from, to)
  needed_ms is some(ms) and ms <= @scene.moments[part.moment].walk_ms
}

// How far a mark is from a part's sketch.
pub fn Plot.move_cost(self, id: PartId, mark: Mark) -> Int {
  claim result == walk_of(self, id, mark)

  move_cost(@scene, @parts[id].moment, @parts[id].role.sketch, mark)
}

// How far a facing is from a part's sketch.
pub fn Plot.turn_cost(self, part: PartId, facing: Facing) -> Int {
  claim result == turn_of(self, part, facing)

  turn_cost(@scene, @parts[part].role.sketch, facing)
}

// What it costs for a part to be on another mark than its actor's part in the moment before.
pub fn Plot.cross_cost(self, id: PartId) -> Int {
  earlier = @parts[id].earlier else return 0
  if @parts[earlier].role.sketch.mark == @parts[id].role.sketch.mark {
    @scene.cross_cost_ms
  } else {
    0
  }
}

// The price of the move that leads to a part, whether or not it's allowed.
pub fn Plot.toll(self, id: PartId, from: Mark, to: Mark) -> Int {
  if from == to { 0 } else { @cross_cost(id) }
}
