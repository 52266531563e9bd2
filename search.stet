// Places parts one at a time, by forward checking with conflict-directed backjumping.
//
// Each part that's waiting has a *candidate*: its nearest choice that hasn't been struck out. After
// every placement the candidates near it are checked again, and one that clashes is struck, with
// the reason. Choices beyond the candidate aren't looked at, which saves most questions to the
// model.
//
// A part whose choices are all struck is a dead end. The search backs up to the latest placement
// that their reasons blame, and strikes that in turn. A strike lasts until one of its culprits is
// taken back, so one that has none is for good. A dead end with no culprits shows that there's no
// staging.
//
// A search can also have a limit on cost. No part can cost less than its candidate, so it's a dead
// end if the candidates reach the limit, and the strikes that drove them there are to blame.
//
// Once it's known who has to keep their mark, each of their stands is placed as one, by its mark
// alone (stands.stet). Its facings are left to be worked out zone by zone, and so is anyone who
// only visits. The least that each zone costs counts toward the limit (zones.stet).

part search_stands, proofs/search, proofs/search_stands

import sorted { SortedSet }
import ./choices { Choice, Choices, are_choices, is_choice, is_open, placement_at }
import ./demands {
  is_real, meets, never_clears_a_view, place_is_on_stage, places_are_in_cast_order, sketch_of,
  sketch_places_everyone, sound_staging_meets,
}
import ./facings { is_least_turning, no_turning_is_a_true_reason, turn }
import ./holds { Holds, a_run_stays_together, stay_together }
import ./obstacle { Obstacle, Pin }
import ./plot {
  Board, PartId, Plot, distance_has_two_shares, distance_of, distance_over, turn_of, turning_over,
  walk_of, walking_over,
}
import ./reason {
  Culprit, Reason, ReasonBuilder, Spot, defying_all_defies_a_piece, including_carries_on,
}
import ./rules { keeps_every_rule, places_everyone }
import ./scene { Mark, Placement, Scene }
import ./stands { Stand, a_narrower_goal_keeps_a_stand, a_stand_is_real, defiance_walks_the_least }
import ./time_limit { SearchTime, spend_step }
import ./zones { Floor, Zone, find_visits, is_in_zone, zone_of, zones_for }

// The search's knowledge of one part.
data Slot {
  strikes: Map<Spot, Reason> = Map(),
  // Every choice below this rank is struck.
  rank: Size = 0,
  // No choice that's left costs less.
  least_cost: Int = 0,
  // Its position in Search.frames, once it's placed.
  depth: Size? = none,
  is_unchecked: Bool = true,
  // How often it has run out of choices.
  dead_ends: Int = 0,
}

// The least is placed next. It ends with its part.
type Priority = (Int, Size, Bool, Bool, PartId)

// The parts that have been stuck most often go first, so that the others make room for them. The
// rest go moment by moment, and bystanders last, since they can stand nearly anywhere.
fn priority_of(plot: Plot, id: PartId, dead_ends: Int) -> Priority {
  part = plot.parts[id]
  (-dead_ends, part.moment, not part.is_signing, not part.is_cued, id)
}

// A placement, with the strikes and the zones' floors that end when it's taken back.
data Frame {
  part: PartId,
  priority: Priority,
  strikes: List<(PartId, Spot)> = [],
  floors: List<Size> = [],
}

pub type Search {
  board: Board,
  // Whether the parts that aren't this search's to move are as fixed as the set, and never blamed.
  has_fixed_parts: Bool,
  slots: Map<PartId, Slot>,
  // Parts that stay on their marks, and whose facings are this search's to choose and pay for.
  turners: List<PartId>,
  knows_holds: Bool = false,
  // Each is under its lead. The slots of a stand's parts, and of visitors, have no strikes.
  stands: Map<PartId, Stand> = Map(),
  // The lead of each turner, and of each part that's in a stand.
  leads: Map<PartId, PartId> = Map(),
  // Those of them who sign or await a cue in each moment, with the signers first.
  turners_at: Map<Size, List<PartId>> = Map(),
  // Each is under one of its moments, which `zone_at` gives if the zone has visitors.
  zones: Map<Size, Zone> = Map(),
  zone_at: Map<Size, Size> = Map(),
  visitors: Set<PartId> = Set(),
  // The parts that can't be visitors, since that led to a walk that's too long.
  walkers: Set<PartId> = Set(),
  // The zones that have to be worked out again, since the last placement was in them.
  stale_zones: List<Size> = [],
  // What the zones' own searches last found.
  visits: Map<PartId, Choice> = Map(),
  frames: List<Frame> = [],
  // The parts that haven't been placed. A lead waits for its whole stand.
  waiting: SortedSet<Priority>,
  // The waiting parts whose candidates have to be checked before anything more is placed.
  unchecked: List<PartId>,
  least_cost: Int = 0,
  // If there's a limit, only a solution that costs less will do.
  cost_limit: Int? = none,
  // What the search ran into at its latest dead end.
  latest_obstacles: List<Frozen<Obstacle>> = [],
}
  claim @least_cost
    == @slots.values().sum(slot => slot.least_cost)
      + @stands.values().sum(stand => stand.least_cost)
      + @zones.values().sum(zone => zone.least_cost())

// What a search is after. If it's free, its reasons blame every part that has a share in them.
pub data Goal { is_free: Bool, parts: List<PartId>, turners: List<PartId>, limit: Int? }

pub spec fn Search.goal(self) -> Goal {
  Goal {
    is_free: not @has_fixed_parts,
    parts: @slots.keys(),
    turners: @turners,
    limit: @cost_limit,
  }
}

// A staging that a search for this goal mustn't rule out, if it meets the demands that are named.
// Under a limit none are named, so it has to keep every rule.
pub spec fn is_wanted(plot: Plot, goal: Goal, staging: List<List<Placement>>) -> Bool {
  goal.is_free
    and never_clears_a_view(plot.scene.context)
    and places_everyone(plot.scene, staging)
    and (goal.limit is not some(limit)
      or (keeps_every_rule(plot.scene, staging)
        and distance_over(plot, staging, goal.parts) + turning_over(plot, staging, goal.turners)
          < limit))
}

// All that the search believes is true.
pub spec fn Search.is_right(self, plot: Plot) -> Bool {
  plot.fits(@board)
    and (every obstacle in @latest_obstacles { is_real(plot.scene, obstacle.value) })
    and (every part, slot in @slots { slot.is_right(plot, @goal(), part) })
    and @has_stands_right(plot)
}

pub type Ending = found | exhausted(List<Obstacle>) | paused

// Begins a search for these parts, as if the scene had no others.
pub fn Search.new(plot: Plot, parts: [PartId]) -> Search {
  claim result.is_right(plot) and result.goal().is_free and result.goal().limit is none
  claim result.goal().turners.is_empty()
  claim if has_no_repeats(parts) { result.goal().parts == parts }

  Search { ..Search.around(plot, plot.board_for(parts, _ => none), parts), has_fixed_parts: false }
}

// Begins a search for these parts, among others that stay where the board has them. Those mustn't
// clash with each other. There may only be `turners` once a hold is known, and in the parts'
// moments.
pub fn Search.around(
  plot: Plot,
  take board: Board,
  parts: [PartId],
  turners: [PartId] = [],
) -> Search {
  claim if plot.fits(old board) { result.is_right(plot) and plot.fits(result.board) }
  claim result.cost_limit is none
    and result.latest_obstacles.is_empty()
    and result.turners == turners
    and result.stands.is_empty()
    and result.zones.is_empty()
    and every _, slot in result.slots { slot.is_fresh() }
  claim if has_no_repeats(parts) { result.goal().parts == parts }

  for part in parts { board.put(part, none) }
  Search {
    board,
    has_fixed_parts: true,
    turners,
    slots: Map.of(parts, part => (part, Slot {})),
    waiting: SortedSet.of(parts.map(part => priority_of(plot, part, 0))),
    unchecked: parts.reversed(),
  }
}

// Has the search go on to a solution that costs less than `limit`. It then names no obstacles.
pub fn Search.require_cheaper(edit self, limit: Int) {
  // What was struck under one limit might do under a higher one.
  require @cost_limit is not some(earlier) or limit <= earlier
  claim @goal() == Goal { ..(old self).goal(), limit }
  claim every plot: Plot {
    if (old self).is_right(plot) { @is_right(plot) }
  } by {
    lower_limit_keeps_strikes(plot, old self, self)
  }

  @cost_limit = limit
}

// Counts `steps` down, and pauses if they run out. Another call then carries on from there. Fails
// if the time runs out.
pub fn Search.run(edit self, plot: Plot, edit choices: Choices, edit steps: Int) -> Ending {
  spec was_right = (old self).is_right(plot) and (old choices).are_for(plot)
  claim fails == (SearchTime.has_time_left returned false)
  claim @goal() == (old self).goal()
  claim if was_right { @is_right(plot) and choices.are_for(plot) }
  claim if was_right and succeeds and result is :exhausted(obstacles) {
    leave_nothing(plot, @goal(), obstacles)
  }

  stop = @advance(plot, edit choices, edit steps, may_pause: true)
  match stop else return :paused {
    :found => :found
    :stuck(reason) => {
      if not (@has_fixed_parts or reason.culprits.is_empty()) { panic("a culprit is placed") }
      obstacles = in_scene_order(reason.obstacles)
      :exhausted(obstacles)
    }
  }
}

// A search is stuck at a dead end that blames none of its own placements.
type Stop = found | stuck(Reason)

// Returns none if it pauses, and fails if the time runs out.
fn Search.advance(
  edit self,
  plot: Plot,
  edit choices: Choices,
  edit steps: Int,
  may_pause: Bool,
) -> Stop? {
  spec was_right = (old self).is_right(plot) and (old choices).are_for(plot)
  claim fails == (SearchTime.has_time_left returned false)
  claim @goal() == (old self).goal()
  claim if was_right { @is_right(plot) and choices.are_for(plot) }
  claim if was_right and succeeds and result is some(:stuck(reason)) {
    refutes(plot, @goal(), reason)
  }

  while steps > 0 or not may_pause {
    invariant @goal() == (old self).goal()
    invariant if was_right { @is_right(plot) and choices.are_for(plot) }

    if not @is_too_costly() and @stale_zones.pop() is some(zone) {
      steps -= 1
      @raise_floor(plot, edit choices, zone, edit steps)
    } else if @take_steps(plot, edit choices, edit steps) is some(stop) {
      return stop
    }
  }

  none
}

// Takes at least one, and goes on until a zone is stale. This loop is kept out of `advance`, which
// is recursive and so tests the stack at each call that it makes.
fn Search.take_steps(edit self, plot: Plot, edit choices: Choices, edit steps: Int) -> Stop? {
  spec was_right = (old self).is_right(plot) and (old choices).are_for(plot)
  claim fails == (SearchTime.has_time_left returned false)
  claim @goal() == (old self).goal()
  claim if was_right { @is_right(plot) and choices.are_for(plot) }
  claim if was_right and succeeds and result is some(:stuck(reason)) {
    refutes(plot, @goal(), reason)
  }

  loop {
    invariant if was_right { @is_right(plot) and choices.are_for(plot) }

    if not @knows_holds and choices.holds is some(holds) { @use_holds(plot, holds) }

    steps -= 1
    stop = @step(plot, edit choices, edit steps)
    if stop is not none or steps <= 0 or not @stale_zones.is_empty() { return stop }
  }
}

fn Search.is_too_costly(self) -> Bool { @cost_limit is some(limit) and @least_cost >= limit }

fn Search.step(edit self, plot: Plot, edit choices: Choices, edit steps: Int) -> Stop? {
  spec was_right = (old self).is_right(plot) and (old choices).are_for(plot)
  claim fails == (SearchTime.has_time_left returned false)
  claim @goal() == (old self).goal()
  claim if was_right { @is_right(plot) and choices.are_for(plot) }
  claim if was_right and succeeds and result is some(:stuck(reason)) {
    refutes(plot, @goal(), reason)
  }

  spend_step(plot)

  dead_end = if @is_too_costly() {
    @why_costly()
  } else if @unchecked.last() is some(part) {
    if @leads.has(part) {
      try @check_stand(plot, part, edit steps)
    } else {
      try @check_candidate(plot, edit choices, part)
    }
  } else {
    (_, _, _, _, part) = @waiting.first() else {
      return if @check_visitors_walks(plot) { :found } else { none }
    }

    if @stands.has(part) {
      @place_stand(plot, part)
    } else {
      @place(plot, part, @candidate(plot, edit choices, part).placement)
    }

    return none
  }

  depth = @latest_culprit(dead_end) else return :stuck(dead_end)
  @latest_obstacles = dead_end.obstacles
  @back_up(depth, dead_end)
  choices.count_dead_end(plot)
  none
}

// The obstacles are real, and no staging that's wanted meets all the demands that they name.
pub spec fn leave_nothing(plot: Plot, goal: Goal, obstacles: [Obstacle]) -> Bool {
  (every obstacle in obstacles { is_real(plot.scene, obstacle) })
    and every staging: List<List<Placement>> {
      if is_wanted(plot, goal, staging) {
        any obstacle in obstacles { not meets(plot.scene, staging, obstacle.demand()) }
      }
    }
}

// Returns what the search ran into at its latest dead end, if it has met one.
pub fn Search.obstacles_met(self) -> List<Obstacle>? {
  claim every plot: Plot {
    if @is_right(plot) and result is some(obstacles) {
      every obstacle in obstacles { is_real(plot.scene, obstacle) }
    }
  }

  if @latest_obstacles.is_empty() { return none }
  in_scene_order(@latest_obstacles)
}

fn in_scene_order(obstacles: [Frozen<Obstacle>]) -> List<Obstacle> {
  claim every obstacle in obstacles { result.has(obstacle.value) }
  claim every obstacle in result {
    any given in obstacles { given.value == obstacle }
  }

  obstacles.map(obstacle => obstacle.value).sorted_by(obstacle => obstacle.moment())
}

// Returns where each part was placed, once the search has ended with `found`.
pub fn Search.solution(self, plot: Plot, edit choices: Choices) -> Map<PartId, Choice> {
  claim if @goal().turners.is_empty() { result.keys() == @goal().parts }

  spec is_ready = @is_right(plot) and (old choices).are_for(plot)
  claim if is_ready { choices.are_for(plot) and are_choices(plot, result) }

  var solution = Map<PartId, Choice>()
  for part, _ in @slots { solution[part] = @choice_for(plot, edit choices, part) }
  for part in @turners { solution[part] = @choice_for(plot, edit choices, part) }
  solution
}

fn Search.choice_for(self, plot: Plot, edit choices: Choices, part: PartId) -> Choice {
  claim if @is_right(plot) and (old choices).are_for(plot) {
    choices.are_for(plot) and is_choice(plot, part, result)
  }

  if @visits.get(part) is some(choice) { return choice }
  if not @leads.has(part) { return @candidate(plot, edit choices, part) }
  choices.priced(plot, part, @board.at(part) else panic("every part is placed"))
}

fn Search.candidate(self, plot: Plot, edit choices: Choices, part: PartId) -> Choice {
  claim if (old choices).are_for(plot) { choices.are_for(plot) and is_choice(plot, part, result) }

  choices.get(plot, part, @slots[part].rank) else panic("a part that was checked has a candidate")
}

fn Search.place(edit self, plot: Plot, part: PartId, placement: Placement) {
  claim @believes_as(old self)
  claim if plot.fits(old @board) and is_open(plot, part, placement) { plot.fits(@board) }

  @open_frame(plot, part)
  @put(plot, part, placement)
}

fn Search.open_frame(edit self, plot: Plot, part: PartId) {
  claim @believes_as(old self)

  priority = priority_of(plot, part, @slots[part].dead_ends)
  _ = @waiting.remove(priority)
  @frames.push(Frame { part, priority })
}

fn Search.put(edit self, plot: Plot, part: PartId, placement: Placement) {
  claim @believes_as(old self)
  claim if plot.fits(old @board)
      and part < plot.parts.size
      and placement.actor == plot.parts[part].role.sketch.actor {
    plot.fits(@board)
  }

  @board.put(part, placement)
  @slots[part].depth = @frames.size - 1
  for neighbor in plot.neighbors(part) { @check_again(neighbor) }

  zone = zone_of(plot, @zone_at, part)
  if @zones.has(zone) and @stale_zones.last() != zone { @stale_zones.push(zone) }
}

fn Search.check_again(edit self, id: PartId) {
  claim @believes_as(old self)

  part = @leads.get(id) else id
  edit slot = @slots.get(part) else return
  if slot.depth is not none or slot.is_unchecked { return }
  slot.is_unchecked = true
  @unchecked.push(part)
}

// Accepts or strikes the candidate of the last unchecked part. If it has none left, returns why.
fn Search.check_candidate(edit self, plot: Plot, edit choices: Choices, part: PartId) -> Reason? {
  spec was_right = (old self).is_right(plot) and (old choices).are_for(plot)
  claim fails == (SearchTime.has_time_left returned false)
  claim @goal() == (old self).goal()
  claim if was_right { @is_right(plot) and choices.are_for(plot) }
  claim if was_right and succeeds and result is some(reason) { refutes(plot, @goal(), reason) }

  choice = @skip_struck(plot, edit choices, part) else {
    @count_dead_end(plot, part)
    return @why_stuck(plot, part)
  }

  @board.put(part, choice.placement)
  clash = @clash_in(plot, [part])
  @board.put(part, none)
  @settle(plot, part, clash)
  none
}

// Returns a clash that these parts have just brought to a board that had none.
fn Search.clash_in(edit self, plot: Plot, parts: [PartId]) -> Reason? {
  claim fails == (SearchTime.has_time_left returned false)
  claim if plot.fits(old @board) { plot.fits(@board) }
  claim if plot.fits(old @board) and succeeds and result is some(reason) { reason.is_true(plot) }

  for part in parts {
    if plot.clash_of_marks(@board, part) is some(obstacle) { return Reason.of(plot, obstacle) }
  }

  for at, part in parts {
    moment = plot.parts[part].moment
    if @turners_at.get(moment) is some(turners) {
      placed = @placed(turners)
      turning = turn(plot, edit @board, moment, placed, :any_facings)
      if turning.cost is none { return turning.reason }
    } else {
      if at > 0 { spend_step(plot) }
      lost_line = plot.lost_line_where(@board, moment, (_, _) => true)
      if lost_line is some(obstacle) { return Reason.of(plot, obstacle) }
    }
  }

  none
}

// Ends the check of the last unchecked part.
fn Search.settle(edit self, plot: Plot, part: PartId, take clash: Reason?) {
  claim @goal() == (old self).goal()
  claim if (old self).is_right(plot) and (old clash is not some(reason) or reason.is_true(plot)) {
    @is_right(plot)
  }

  match take clash {
    some(reason) => @strike(part, reason)
    none => {
      @slots[part].is_unchecked = false
      _ = @unchecked.pop()
    }
  }
}

fn Search.count_dead_end(edit self, plot: Plot, part: PartId) {
  claim @believes_as(old self)

  edit slot = @slots[part]
  _ = @waiting.remove(priority_of(plot, part, slot.dead_ends))
  slot.dead_ends += 1
  _ = @waiting.add(priority_of(plot, part, slot.dead_ends))
}

fn Search.skip_struck(edit self, plot: Plot, edit choices: Choices, part: PartId) -> Choice? {
  spec was_right = (old self).is_right(plot) and (old choices).are_for(plot)
  claim @goal() == (old self).goal()
  claim if was_right { @is_right(plot) and choices.are_for(plot) }
  claim if was_right {
    if result is some(choice) {
      is_choice(plot, part, choice)
    } else {
      @slots.get(part) is some(slot) and slot.is_stuck(plot, part)
    }
  }

  if not @is_single(part) { panic("this part isn't placed by itself") }

  edit slot = @slots[part]
  @least_cost -= slot.least_cost
  choice = slot.skip_struck(plot, edit choices, part)
  @least_cost += slot.least_cost
  choice
}

fn Slot.skip_struck(edit self, plot: Plot, edit choices: Choices, part: PartId) -> Choice? {
  spec was_right = (old self).has_ranks_right(plot, part) and (old choices).are_for(plot)
  claim if was_right { @has_ranks_right(plot, part) and choices.are_for(plot) }
  claim if was_right {
    if result is some(choice) { is_choice(plot, part, choice) } else { @is_stuck(plot, part) }
  }

  loop {
    choice = try choices.get(plot, part, @rank)
    if @is_struck(choice.placement) {
      @rank += 1
    } else {
      @least_cost = choice.cost
      return choice
    }
  }
}

fn Slot.is_struck(self, placement: Placement) -> Bool {
  @strikes.has(Spot { mark: placement.mark, facing: none })
    or @strikes.has(Spot { mark: placement.mark, facing: placement.facing })
}

// A strike on a whole mark makes those on its facings needless, and their culprits with them.
fn Slot.needs_strike(self, spot: Spot) -> Bool {
  spot.facing is none or not @strikes.has(Spot { ..spot, facing: none })
}

fn Slot.add_strikes_to(self, edit reason: ReasonBuilder) {
  claim reason.so_far().includes((old reason).so_far()) and @is_within(reason.so_far())
  claim every scene: Scene {
    if (old reason).so_far().is_real(scene) and @is_real(scene) { reason.so_far().is_real(scene) }
  }

  for spot, strike in @strikes {
    if @needs_strike(spot) { reason.add(strike) }
  }
}

fn Slot.could_turning_help(self) -> Bool {
  @strikes.any((spot, _) => spot.facing is not none and @needs_strike(spot))
}

// Explains why all of a part's choices are struck, and why it has no others.
fn Search.why_stuck(self, plot: Plot, id: PartId) -> Reason {
  claim if @slots.get(id) is some(slot)
      and slot.is_right(plot, @goal(), id)
      and slot.is_stuck(plot, id) {
    refutes(plot, @goal(), result)
  }

  (slot, part) = (@slots[id], plot.parts[id])
  var reason = ReasonBuilder()
  slot.add_strikes_to(edit reason)

  pin = part.pin()
  proof pins_are_real(plot, id)
  proof if slot.is_right(plot, @goal(), id) { strikes_are_real(plot, @goal(), id, slot) }
  if part.role.is_mark_pinned { reason.add(Reason.of(plot, :pinned_mark(pin))) }
  if part.role.is_facing_pinned and slot.could_turning_help() {
    reason.add(Reason.of(plot, :pinned_facing(pin)))
  }

  proof if slot.is_right(plot, @goal(), id) and slot.is_stuck(plot, id) {
    being_stuck_refutes(plot, @goal(), id, slot, reason.so_far())
  }

  reason.finish()
}

// Explains why the parts can't be any nearer to the sketch than their candidates are.
fn Search.why_costly(self) -> Reason {
  claim every plot: Plot {
    if @is_right(plot) and @cost_limit is some(limit) and @least_cost >= limit {
      refutes(plot, @goal(), result)
    }
  } by {
    costing_too_much_refutes(plot, self, result)
  }

  var reason = ReasonBuilder()
  for _, slot in @slots {
    if slot.least_cost != 0 { slot.add_strikes_to(edit reason) }
  }

  spec of_slots = reason.so_far()
  prove every _, slot in @slots { slot.least_cost == 0 or slot.is_within(of_slots) }
  prove every scene: Scene {
    if every _, slot in @slots { slot.is_real(scene) } { of_slots.is_real(scene) }
  }

  @add_stands_to(edit reason)
  reason.finish()
}

// Rules out a part's spot, for as long as the reason's other culprits stay where they are.
fn Search.strike(edit self, part: PartId, take reason: Reason) {
  claim @goal() == (old self).goal()
  claim every plot: Plot {
    if (old self).is_right(plot) and refutes(plot, @goal(), old reason) { @is_right(plot) }
  }

  // A part that this search can't move is as fixed as the set.
  if @has_fixed_parts { reason.culprits.retain(culprit => @slots.has(culprit.part)) }
  if @cost_limit is not none { reason.obstacles.clear() }
  prove every plot: Plot {
    if refutes(plot, @goal(), old reason) { refutes(plot, @goal(), reason) }
  } by {
    trimming_keeps_a_reason(plot, @goal(), old reason, reason)
  }

  if edit @stands.get(part) is some(stand) {
    mark = stand.strike(edit reason)
    @lift_with_culprits(part, Spot { mark, facing: none }, reason)
    return
  }

  spec whole = reason
  own = reason.take_culprit(part)
    else panic("the stage model cleared a view when a bystander was added")
  prove every plot: Plot {
    if refutes(plot, @goal(), whole) { rules_out(plot, @goal(), own, reason) }
  } by {
    the_rest_rules_out(plot, @goal(), whole, own, reason)
  }

  @lift_with_culprits(part, own.spot, reason)
  @slots[part].add_strike(own.spot, reason)
}

// Has a strike end when the latest of its culprits is taken back.
fn Search.lift_with_culprits(edit self, part: PartId, spot: Spot, reason: Reason) {
  if @latest_culprit(reason) is some(depth) { @frames[depth].strikes.push((part, spot)) }
}

fn Slot.add_strike(edit self, spot: Spot, take reason: Reason) {
  claim every plot: Plot {
    every part: PartId {
      if (old self).has_ranks_right(plot, part) { @has_ranks_right(plot, part) }
    }
  }

  claim every struck, why in @strikes {
    if struck == spot { why == old reason } else { (old @strikes).get(struck) == why }
  }

  @strikes[spot] = reason
}

fn Search.latest_culprit(self, reason: Reason) -> Size? {
  var latest: Size? = none
  for culprit in reason.culprits {
    slot = @slots.get(culprit.part) else continue
    latest = max(latest else 0, slot.depth else panic("a culprit is placed"))
  }

  latest
}

// Jumps back over the placements that aren't to blame, and strikes the latest one that is.
fn Search.back_up(edit self, depth: Size, take dead_end: Reason) {
  claim @goal() == (old self).goal()
  claim every plot: Plot {
    if (old self).is_right(plot) and refutes(plot, @goal(), old dead_end) { @is_right(plot) }
  }

  part = @frames[depth].part

  while @frames.size > depth { @take_back() }
  @stale_zones.clear()

  @strike(part, dead_end)
}

fn Search.take_back(edit self) {
  claim @follows_from(old self)

  frame = @frames.pop() else panic("something is placed")
  if @stands.has(frame.part) { @pick_up_stand(frame.part) } else { @pick_up(frame.part) }
  _ = @waiting.add(frame.priority)
  @check_again(frame.part)

  for (part, spot) in frame.strikes {
    @lift_strike(part, spot)
    @check_again(part)
  }

  for zone in frame.floors {
    invariant @follows_from(old self)

    @lower_floor(zone)
  }
}

fn Search.pick_up(edit self, part: PartId) {
  claim @follows_from(old self)

  @board.put(part, none)
  @slots[part].depth = none
}

fn Search.lift_strike(edit self, part: PartId, spot: Spot) {
  claim @follows_from(old self)

  if edit @stands.get(part) is some(stand) {
    @least_cost -= stand.least_cost
    stand.lift_strike(spot.mark)
    return
  }

  edit slot = @slots[part]
  _ = slot.strikes.swap_remove(spot)
  @least_cost -= slot.least_cost
  (slot.rank, slot.least_cost) = (0, 0)
}
