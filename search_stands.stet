// The steps of a search that only stands need.

part of search

// If there are stands among the parts, or any turners, the search starts again with those.
fn Search.use_holds(edit self, plot: Plot, holds: Holds) {
  claim @goal() == (old self).goal()
  claim if (old self).is_right(plot) and holds.are_for(plot) { @is_right(plot) }

  @knows_holds = true
  parts = @slots.keys()
  if @turners.is_empty() and not parts.any(part => holds.has(part)) { return }
  runs = holds.runs_among(plot, parts)
  if @turners.is_empty() and runs.size == parts.size { return }

  // Visitors only multiply the work under a limit. A search with none places them itself.
  (zone_at, visitors) = find_visits(plot, if @cost_limit is none { [] } else { runs }, @walkers)
  own_runs = runs.filter(run => not visitors.has(run[0]))
  long_runs = own_runs.filter(run => run.size > 1)

  var leads = Map<PartId, PartId>()
  add_leads(plot, holds, edit leads, long_runs)
  add_leads(plot, holds, edit leads, holds.runs_among(plot, @turners))
  stands = stands_for(plot, holds, long_runs)
  turners = signers_and_cued(plot, leads.keys())
  visiting = parts.filter(part => visitors.has(part) and not leads.has(part))
  zones = zones_for(plot, zone_at, turners, visiting)
  prove every key, zone in zones {
    are_own_turners(plot, parts, @turners, leads, zone_at, key, zone.turners)
  } by {
    prove has_no_repeats(leads.keys())
    prove every part, _ in leads { parts.has(part) or @turners.has(part) }
    unfold are_own_turners(plot, parts, @turners, leads, zone_at, key, zone.turners)
  }

  prove every key, zone in zones {
    are_own_visitors(plot, parts, visitors, leads, zone_at, key, zone.visitors)
  } by {
    prove has_no_repeats(visiting)
    unfold are_own_visitors(plot, parts, visitors, leads, zone_at, key, zone.visitors)
  }

  put_all(plot, edit @board, parts, none)
  waiting = own_runs.map(run => run[0])
  self = Search {
    ..self,
    slots: Map.of(parts, part => (part, Slot {})),
    stands,
    leads,
    turners_at: turners.group_by(part => plot.parts[part].moment),
    zones,
    zone_at,
    visitors,
    visits: Map(),
    frames: [],
    waiting: SortedSet.of(waiting.map(part => priority_of(plot, part, 0))),
    unchecked: waiting.reversed(),
    least_cost: 0,
  }
}

fn add_leads(plot: Plot, holds: Holds, edit leads: Map<PartId, PartId>, runs: [List<PartId>]) {
  claim every part, lead in old leads { leads.get(part) == lead }
  claim every part, _ in leads {
    (old leads).has(part) or any run in runs { run.has(part) }
  }

  claim every run in runs { is_led(leads, run) }
  claim if holds.are_for(plot)
      and are_leads(plot, old leads)
      and every run in runs { holds.is_run(plot, run) } {
    are_leads(plot, leads)
  }

  for run in runs { add_lead(plot, holds, edit leads, run) }
}

fn add_lead(plot: Plot, holds: Holds, edit leads: Map<PartId, PartId>, run: [PartId]) {
  spec is_ready = holds.are_for(plot) and holds.is_run(plot, run) and are_leads(plot, old leads)
  claim every part, lead in old leads { leads.get(part) == lead }
  claim every part, _ in leads { (old leads).has(part) or run.has(part) }
  claim is_led(leads, run) and if is_ready { are_leads(plot, leads) }

  for at, part in run {
    proof if is_ready { a_run_stays_together(plot, holds, run, at) }
    if leads.has(part) { panic("a part is in two runs") }
    leads[part] = run[0]
  }
}

fn stands_for(plot: Plot, holds: Holds, runs: [List<PartId>]) -> Map<PartId, Stand> {
  claim every lead, stand in result {
    stand.least_cost == 0 and runs.has(stand.parts) and stand.parts.first() == lead
  }

  claim every goal: Goal {
    if holds.are_for(plot) and every run in runs { holds.is_run(plot, run) } {
      every _, stand in result { stand.is_right(plot, goal) }
    }
  }

  var stands = Map<PartId, Stand>()
  for run in runs { stands[run[0]] = Stand(plot, holds, run) }
  stands
}

fn signers_and_cued(plot: Plot, parts: [PartId]) -> List<PartId> {
  claim every part in result { parts.has(part) }
  claim if has_no_repeats(parts) { has_no_repeats(result) }

  parts.filter(part => plot.parts[part].is_signing)
    + parts.filter(part => plot.parts[part].is_cued and not plot.parts[part].is_signing)
}

pub fn Search.has_stands(self) -> Bool { not @stands.is_empty() }

fn Search.is_single(self, part: PartId) -> Bool { not @leads.has(part) and not @visitors.has(part) }

fn Search.stand_candidate(edit self, lead: PartId) -> Mark? {
  claim @follows_from(old self)
  claim @stands.get(lead) is some(stand) and (result is none) == stand.is_stuck()

  edit stand = @stands[lead]
  @least_cost -= stand.least_cost
  mark = stand.candidate()
  @least_cost += stand.least_cost
  mark
}

// Accepts or strikes the candidate of a stand. If it has none left, returns why.
fn Search.check_stand(edit self, plot: Plot, lead: PartId, edit steps: Int) -> Reason? {
  spec was_right = (old self).is_right(plot)
  claim fails == (SearchTime.has_time_left returned false)
  claim @goal() == (old self).goal()
  claim if was_right { @is_right(plot) }
  claim if was_right and succeeds and result is some(reason) { refutes(plot, @goal(), reason) }

  mark = @stand_candidate(lead) else {
    @count_dead_end(plot, lead)
    return @stands[lead].why_stuck(plot)
  }

  parts = copy @stands[lead].parts
  steps -= parts.size
  put_all(plot, edit @board, parts, mark)
  clash = @stands[lead].broken_pin(plot, mark) else @clash_in(plot, parts)
  put_all(plot, edit @board, parts, none)
  @settle(plot, lead, clash)
  none
}

fn put_all(plot: Plot, edit board: Board, parts: [PartId], mark: Mark?) {
  claim if plot.fits(old board) { plot.fits(board) }

  for part in parts {
    board.put(part, mark.map(on => Placement { ..plot.parts[part].role.sketch, mark: on }))
  }
}

fn Search.place_stand(edit self, plot: Plot, lead: PartId) {
  claim @goal() == (old self).goal() and if (old self).is_right(plot) { @is_right(plot) }

  mark = @stand_candidate(lead) else panic("a stand that was checked has a candidate")
  @open_frame(plot, lead)
  for part in copy @stands[lead].parts {
    invariant @goal() == (old self).goal() and if (old self).is_right(plot) { @is_right(plot) }

    @put(plot, part, Placement { ..plot.parts[part].role.sketch, mark })
  }
}

fn Search.pick_up_stand(edit self, lead: PartId) {
  claim @follows_from(old self)

  for part in copy @stands[lead].parts { @pick_up(part) }
}

// Adds why the stands and the zones can't cost less.
fn Search.add_stands_to(self, edit reason: ReasonBuilder) {
  claim reason.so_far().includes((old reason).so_far()) and @has_stands_within(reason.so_far())
  claim every scene: Scene {
    if (old reason).so_far().is_real(scene) and @has_real_stands(scene) {
      reason.so_far().is_real(scene)
    }
  }

  for _, stand in @stands {
    if stand.least_cost != 0 { stand.add_strikes_to(edit reason) }
  }

  for _, zone in @zones {
    if zone.floors.last() is some(floor) { reason.add(floor.reason) }
  }
}

// Works a zone out again, since something has been placed in it.
fn Search.raise_floor(edit self, plot: Plot, edit choices: Choices, key: Size, edit steps: Int) {
  spec was_right = (old self).is_right(plot) and (old choices).are_for(plot)
  claim fails == (SearchTime.has_time_left returned false)
  claim @goal() == (old self).goal()
  claim if was_right { @is_right(plot) and choices.are_for(plot) }

  floor = if @zones[key].visitors.is_empty() {
    @turn_zone(plot, key)
  } else {
    @place_visitors(plot, edit choices, key, edit steps)
  }

  edit zone = @zones[key]
  if floor.cost <= zone.least_cost() { return }

  @least_cost += floor.cost - zone.least_cost()
  zone.floors.push(blame_leads(plot, @leads, floor))
  @frames[@frames.size - 1].floors.push(key)
}

// Blames each stand by its lead. Otherwise a long one would be blamed once for each of its moments.
fn blame_leads(plot: Plot, leads: Map<PartId, PartId>, floor: Floor) -> Floor {
  claim result.cost == floor.cost
  claim every visitors: List<PartId> {
    every turners: List<PartId> {
      if are_leads(plot, leads) and floor.is_true(plot, visitors, turners) {
        result.is_true(plot, visitors, turners)
      }
    }
  } by {
    leads_keep_a_floor(plot, leads, visitors, turners, floor, result)
  }

  Floor {
    cost: floor.cost,
    reason: Reason { culprits: floor.reason.culprits.map(culprit => by_lead(leads, culprit)) },
  }
}

fn by_lead(leads: Map<PartId, PartId>, culprit: Culprit) -> Culprit {
  if culprit.spot.facing is none and leads.get(culprit.part) is some(part) {
    Culprit { ..culprit, part }
  } else {
    culprit
  }
}

fn Search.lower_floor(edit self, key: Size) {
  claim @follows_from(old self)

  edit zone = @zones[key]
  @least_cost -= zone.least_cost()
  _ = zone.floors.pop()
  @least_cost += zone.least_cost()
}

// A zone with no visitors is one moment.
fn Search.turn_zone(edit self, plot: Plot, moment: Size) -> Floor {
  spec did_fit = plot.fits(old @board)
  claim fails == (SearchTime.has_time_left returned false)
  claim if did_fit { plot.fits(@board) }
  claim if did_fit and succeeds {
    @zones.get(moment) is some(zone) and result.is_true(plot, zone.visitors, zone.turners)
  }

  zone = @zones[moment]
  placed = @placed(zone.turners)
  turning = turn(plot, edit @board, moment, placed, :least_turning)
  floor = Floor {
    cost: turning.cost else panic("the stage model changed an answer"),
    reason: turning.reason,
  }

  floor
}

// Gives a zone a search of its own, whose last dead end blames the placements around it.
fn Search.place_visitors(
  edit self,
  plot: Plot,
  edit choices: Choices,
  key: Size,
  edit steps: Int,
) -> Floor {
  spec was_right = (old self).is_right(plot) and (old choices).are_for(plot)
  claim fails == (SearchTime.has_time_left returned false)
  claim @goal() == (old self).goal()
  claim if was_right { @is_right(plot) and choices.are_for(plot) }
  claim if was_right and succeeds {
    @zones.get(key) is some(zone) and result.is_true(plot, zone.visitors, zone.turners)
  }

  zone = @zones[key]
  placed = @placed(zone.turners)
  var inner = Search.within(plot, @board, zone.visitors, placed)
  var cost = (@cost_limit else panic("visits need a limit")) - @least_cost + zone.least_cost()
  loop {
    invariant if was_right {
      inner.is_right(plot)
        and choices.are_for(plot)
        and are_choices(plot, @visits)
        and inner.goal().is_free
        and inner.goal().parts == zone.visitors
        and inner.goal().turners == placed
    }

    inner.require_cheaper(cost)

    // allow(may-not-terminate): a zone has only a few runs, and any zone within it has fewer.
    match inner.advance(plot, edit choices, edit steps, may_pause: false) else panic("it paused") {
      :stuck(reason) => {
        floor = Floor { cost, reason }
        proof if was_right { nothing_cheaper_is_a_floor(plot, zone, inner.goal(), floor) }
        return floor
      }
      :found => {
        for part, choice in inner.solution(plot, edit choices) { @visits[part] = choice }
        cost = inner.least_cost
      }
    }
  }
}

// Zones take no heed of the walks between them. If one of those is too long, this returns false,
// and the search will start again with the parts at its ends among its own.
fn Search.check_visitors_walks(edit self, plot: Plot) -> Bool {
  claim fails == (SearchTime.has_time_left returned false)
  claim @goal() == (old self).goal() and if (old self).is_right(plot) { @is_right(plot) }

  if @visitors.is_empty() { return true }

  var board = copy @board
  for part in @visitors { board.put(part, @visits[part].placement) }
  known = @walkers.size
  for part in @visitors {
    spend_step(plot)
    if plot.clash_of_marks(board, part) is not none { @walkers.add(part) }
  }

  @knows_holds = @walkers.size == known
  @knows_holds
}

// Begins a search among placements that may yet be taken back, and so are blamed.
fn Search.within(plot: Plot, around: Board, parts: [PartId], turners: [PartId]) -> Search {
  claim if plot.fits(around) { result.is_right(plot) }
  claim result.goal().is_free and result.goal().turners == turners
  claim if has_no_repeats(parts) { result.goal().parts == parts }

  board = plot.board_for(parts, part => around.at(part))
  Search { ..Search.around(plot, board, parts, turners), has_fixed_parts: false }
}

fn Search.placed(self, parts: [PartId]) -> List<PartId> {
  claim turns_no_more(result, parts)

  parts.filter(part => @board.at(part) is not none)
}
