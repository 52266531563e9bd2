// The steps of a search that only stands need.

part of search

// If there are stands among the parts, or any turners, the search starts again with those.
fn Search.use_holds(edit self, plot: Plot, holds: Holds) {
  @knows_holds = true
  parts = @slots.keys()
  if @turners.is_empty() and not parts.any(part => holds.has(part)) { return }
  runs = holds.runs_among(plot, parts)
  if @turners.is_empty() and runs.size == parts.size { return }

  // Zones only help to rule out cheaper solutions. Any one solution is found as soon without them.
  (zone_at, visitors) = find_visits(plot, if @cost_limit is none { [] } else { runs })

  var stands = Map<PartId, Stand>(), leads = Map<PartId, PartId>(), waiting = List<PartId>()
  for run in runs {
    if visitors.has(run[0]) { continue }
    waiting.push(run[0])
    if run.size == 1 { continue }
    for part in run { leads[part] = run[0] }
    stands[run[0]] = Stand(plot, holds, run)
  }

  turners = (leads.keys() + @turners).filter(
    part => plot.parts[part].is_signing or plot.parts[part].is_cued
  )
  for run in holds.runs_among(plot, @turners) {
    for part in run { leads[part] = run[0] }
  }

  for part in parts { @board.put(part, none) }
  self = Search {
    ..self,
    slots: Map.of(parts, part => (part, Slot {})),
    stands,
    leads,
    turners_at: turners
      .sorted_by(part => not plot.parts[part].is_signing)
      .group_by(part => plot.parts[part].moment),
    zones: zones_for(plot, zone_at, turners, visitors.keys()),
    zone_at,
    frames: [],
    waiting: SortedSet.of(waiting.map(part => priority_of(plot, part, 0))),
    unchecked: waiting.reversed(),
    least_cost: 0,
  }
}

pub fn Search.has_stands(self) -> Bool { not @stands.is_empty() }

fn Search.stand_candidate(edit self, lead: PartId) -> Mark? {
  edit stand = @stands[lead]
  @least_cost -= stand.least_cost
  mark = stand.candidate()
  @least_cost += stand.least_cost
  mark
}

// Accepts or strikes the candidate of a stand. If it has none left, returns why.
fn Search.check_stand(
  edit self,
  plot: Plot,
  choices: Choices,
  lead: PartId,
  edit steps: Int,
) -> Reason? {
  mark = @stand_candidate(lead) else {
    @count_dead_end(plot, lead)
    return @stands[lead].why_stuck(plot, choices.holds else panic("a stand has holds"))
  }

  parts = copy @stands[lead].parts
  steps -= parts.size
  for part in parts {
    @board.put(part, Placement { ..plot.parts[part].role.sketch, mark })
  }

  clash = @stands[lead].broken_pin(plot, mark) else @clash_in(plot, parts)
  for part in parts { @board.put(part, none) }
  @settle(lead, clash)
  none
}

fn Search.place_stand(edit self, plot: Plot, lead: PartId) {
  mark = @stand_candidate(lead) else panic("a stand that was checked has a candidate")
  @open_frame(plot, lead)
  for part in copy @stands[lead].parts {
    @put(plot, part, Placement { ..plot.parts[part].role.sketch, mark })
  }
}

fn Search.raise_floor(edit self, plot: Plot, edit choices: Choices, key: Size, edit steps: Int) {
  floor = if not @zones[key].visitors.is_empty() {
    @place_visitors(plot, edit choices, key, edit steps)
  } else {
    @turn_zone(plot, key)
  }

  edit zone = @zones[key]
  if floor.cost <= zone.least_cost() { return }

  // Otherwise a long stand would be blamed once for each of its moments.
  culprits =
    floor.reason.culprits.map(own => Culprit { ..own, part: @leads.get(own.part) else own.part })
  @least_cost += floor.cost - zone.least_cost()
  zone.raise(Floor { cost: floor.cost, reason: Reason { culprits } })
  @frames[@frames.size - 1].floors.push(key)
}

fn Search.lower_floor(edit self, key: Size) {
  edit zone = @zones[key]
  @least_cost -= zone.least_cost()
  zone.lower()
  @least_cost += zone.least_cost()
}

fn Search.turn_zone(edit self, plot: Plot, moment: Size) -> Floor {
  turning = turn(plot, edit @board, moment, @placed(@turners_at[moment]), plot.scene.turn_cost_ms)
  Floor {
    cost: turning.cost else panic("the stage model changed an answer"),
    reason: turning.reason,
  }
}

// Gives a zone a search of its own, whose last dead end blames the placements around it.
fn Search.place_visitors(
  edit self,
  plot: Plot,
  edit choices: Choices,
  key: Size,
  edit steps: Int,
) -> Floor {
  zone = @zones[key]
  board = plot.board_for(zone.visitors, part => @board.at(part))
  var inner = Search {
    ..Search.around(plot, board, zone.visitors, @placed(zone.turners)),
    has_fixed_parts: false,
  }

  var cost = (@cost_limit else panic("visits need a limit")) - @least_cost + zone.least_cost()
  inner.require_cheaper(cost)
  loop {
    // allow(may-not-terminate): a zone has only a few runs, and any zone within it has fewer.
    match inner.advance(plot, edit choices, edit steps, may_pause: false) else panic("it paused") {
      :stuck(reason) => return Floor { cost, reason }
      :found => {
        for part, choice in inner.solution(plot, edit choices) { @visits[part] = choice }
        cost = inner.least_cost
        inner.require_cheaper(cost)
      }
    }
  }
}

fn Search.placed(self, parts: [PartId]) -> List<PartId> {
  parts.filter(part => @board.at(part) is not none)
}
