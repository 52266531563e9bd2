// A *zone* is some moments in a row, with what a search leaves to be worked out there once its
// stands are placed. Zones can't get in each other's way, so each is worked out by itself. A search
// that chose for them all would try their choices in every combination.
//
// Most zones are one moment, and have only facings to choose. The others have *visitors*, who enter
// and leave while someone else stands through it all.

import ./plot { PartId, Plot }
import ./reason { Reason, ReasonBuilder }

// While the reason's culprits stay where they are, the zone costs at least this much.
pub data Floor { cost: Int, reason: Reason }

pub type Zone {
  // The parts whose facings are chosen here, and those whose marks are too.
  pub readonly turners: List<PartId> = [],
  pub readonly visitors: List<PartId> = [],
  // Each is higher than the one before, since more had been placed.
  floors: List<Floor> = [],
}

pub fn Zone.least_cost(self) -> Int { @floors.last()?.cost else 0 }

pub fn Zone.raise(edit self, take floor: Floor) { @floors.push(floor) }

pub fn Zone.lower(edit self) { _ = @floors.pop() }

pub fn Zone.add_reason_to(self, edit reason: ReasonBuilder) {
  if @floors.last() is some(floor) { reason.add(floor.reason) }
}

// The search of a zone can't be paused, so it has to be small.
const most_visits_in_a_zone = 3

// Picks the visits among a search's runs of held parts. Returns the zone of each moment that has
// one, as a moment of that zone, and the visitors' parts.
pub fn find_visits(plot: Plot, runs: [List<PartId>]) -> (Map<Size, Size>, Set<PartId>) {
  members = Set.of(runs.flat_map(run => run))
  var longest_at = Map<Size, Int>()
  for run in runs {
    for part in run {
      edit longest = longest_at.get_or_insert(plot.parts[part].moment, 0)
      longest = max(longest, run.size)
    }
  }

  var zone_at = Map<Size, Size>(), visit_counts = Map<Size, Int>(), visitors = Set<PartId>()
  for run in runs.sorted_by(run => run.size) {
    (first, last) = (plot.parts[run[0]], plot.parts[run[run.size - 1]])
    has_walks = [first.earlier, last.later].any(next => next is some(part) and members.has(part))
    if has_walks or 2 * run.size > longest_at[first.moment] { continue }

    // A run that would join two zones is left to the search, which keeps them apart.
    moments = run.map(part => plot.parts[part].moment)
    zones = Set.of(moments.filter_map(moment => zone_at.get(moment))).into_list()
    zone = zones.first() else first.moment
    if zones.size > 1 or visit_counts.get(zone) == most_visits_in_a_zone { continue }

    visit_counts.increment(zone)
    for moment in moments { zone_at[moment] = zone }
    visitors.extend(run)
  }

  (zone_at, visitors)
}

// Shares turners and visitors out among the zones.
pub fn zones_for(
  plot: Plot,
  zone_at: Map<Size, Size>,
  turners: [PartId],
  visitors: [PartId],
) -> Map<Size, Zone> {
  var zones = Map<Size, Zone>()
  for part in turners {
    zones.get_or_insert(zone_of(plot, zone_at, part), Zone {}).turners.push(part)
  }

  for part in visitors {
    zones.get_or_insert(zone_of(plot, zone_at, part), Zone {}).visitors.push(part)
  }

  zones
}

pub fn zone_of(plot: Plot, zone_at: Map<Size, Size>, part: PartId) -> Size {
  moment = plot.parts[part].moment
  zone_at.get(moment) else moment
}
