// A *zone* is some moments in a row, with what a search leaves to be worked out there once its
// stands are placed. Each is worked out by itself, since a search that chose for them all would try
// their choices in every combination.
//
// Most zones are one moment, and have only facings to choose. The others have *visitors*, who enter
// or walk to a mark, and leave it again, while someone else stands through it all.

import ./demands { never_clears_a_view }
import ./plot { PartId, Plot, distance_over, turning_over }
import ./reason { Reason }
import ./rules { keeps_every_rule }
import ./scene { Placement }
import ./search { has_no_repeats }

// While the reason's culprits stay where they are, the zone costs at least this much.
pub data Floor { cost: Int, reason: Reason }

pub spec fn Floor.is_true(self, plot: Plot, visitors: [PartId], turners: [PartId]) -> Bool {
  opaque

  @reason.is_real(plot.scene) and every staging: List<List<Placement>> {
    if never_clears_a_view(plot.scene.context)
        and keeps_every_rule(plot.scene, staging)
        and @reason.is_defied_by(plot, staging) {
      @cost <= distance_over(plot, staging, visitors) + turning_over(plot, staging, turners)
    }
  }
}

pub data Zone {
  // The parts whose facings are chosen here, and those whose marks are too.
  turners: List<PartId>,
  visitors: List<PartId>,
  // Each is higher than the one before, since more had been placed.
  floors: List<Floor> = [],
}

pub fn Zone.least_cost(self) -> Int { @floors.last()?.cost else 0 }

// The search of a zone can't be paused, so it has to be small.
const most_visits_in_a_zone = 3

// Picks the visits among a search's runs, apart from those with any of `walkers`. Returns the zone
// of each moment that has one, as a moment of that zone, and the visitors' parts.
pub fn find_visits(
  plot: Plot,
  runs: [List<PartId>],
  walkers: Set<PartId>,
) -> (Map<Size, Size>, Set<PartId>) {
  var longest_at = Map<Size, Int>()
  for run in runs {
    for part in run {
      edit longest = longest_at.get_or_insert(plot.parts[part].moment, 0)
      longest = max(longest, run.size)
    }
  }

  var zone_at = Map<Size, Size>(), visit_counts = Map<Size, Int>(), visitors = Set<PartId>()
  for run in runs.sorted_by(run => run.size) {
    first = plot.parts[run[0]]
    if run.any(part => walkers.has(part)) or 2 * run.size > longest_at[first.moment] { continue }

    // A run that would join two zones is left to the search, which keeps them apart.
    moments = run.map(part => plot.parts[part].moment)
    zones = Set.of(moments.filter_map(moment => zone_at.get(moment))).into_list()
    zone = zones.first() else first.moment
    if zones.size > 1 or visit_counts.get(zone) == most_visits_in_a_zone { continue }

    visit_counts.increment(zone)
    for moment in moments { zone_at[moment] = zone }
    visitors.extend(run)
  }

  (zone_at, visitors)
}

// Shares turners and visitors out among the zones.
pub fn zones_for(
  plot: Plot,
  zone_at: Map<Size, Size>,
  turners: [PartId],
  visitors: [PartId],
) -> Map<Size, Zone> {
  claim every key, zone in result {
    zone.floors.is_empty()
      and is_share(plot, zone_at, key, zone.turners, turners)
      and is_share(plot, zone_at, key, zone.visitors, visitors)
  }

  (turners_in, visitors_in) = (by_zone(plot, zone_at, turners), by_zone(plot, zone_at, visitors))
  Map.of(
    turners_in.keys() + visitors_in.keys(),
    key => (
      key,
      Zone { turners: turners_in.get(key) else [], visitors: visitors_in.get(key) else [] },
    ),
  )
}

fn by_zone(plot: Plot, zone_at: Map<Size, Size>, parts: [PartId]) -> Map<Size, List<PartId>> {
  claim every key, share in result { is_share(plot, zone_at, key, share, parts) }

  var shares = Map<Size, List<PartId>>()
  for done, part in parts {
    invariant every key, share in shares {
      (not has_no_repeats(parts) or has_no_repeats(share)) and every one in share {
        parts[..done].has(one) and is_in_zone(plot, zone_at, key, one)
      }
    }

    shares.get_or_insert(zone_of(plot, zone_at, part), []).push(part)
  }

  shares
}

pub spec fn is_in_zone(plot: Plot, zone_at: Map<Size, Size>, key: Size, id: PartId) -> Bool {
  plot.parts.get(id) is some(part) and key == (zone_at.get(part.moment) else part.moment)
}

pub spec fn is_share(
  plot: Plot,
  zone_at: Map<Size, Size>,
  key: Size,
  share: [PartId],
  all: [PartId],
) -> Bool {
  (not has_no_repeats(all) or has_no_repeats(share))
    and every part in share { all.has(part) and is_in_zone(plot, zone_at, key, part) }
}

pub fn zone_of(plot: Plot, zone_at: Map<Size, Size>, part: PartId) -> Size {
  moment = plot.parts[part].moment
  zone_at.get(moment) else moment
}
