import ./holds { Holds }
import ./model { StageModel }
import ./scene { SceneMoment }
import ./studio { StepLimit, Studio, ana, ben, cy, free, studio_scene }
import ./time_limit { SearchTime }

with StageModel = Studio {}, SearchTime = StepLimit {}

// Each word is a moment's cast. Returns the zone of each moment, and the visitors in each.
fn visits_in(casts: Str) -> (List<Size>, List<Text>) {
  actors = Map.of_pairs([('A', ana), ('B', ben), ('C', cy)])
  moments =
    casts.words().map(word => SceneMoment { cast: word.char_list().map(c => free(actors[c], 0)) })
  plot = Plot(studio_scene(moments))
  (zone_at, visitors) =
    find_visits(plot, Holds.survey(plot).runs_among(plot, plot.all_parts()), Set())

  var zones = List<Size>(), names = List<Text>()
  for moment in 0..moments.size {
    zones.push(zone_at.get(moment) else moment)
    parts = plot.parts_in(moment).filter(part => visitors.has(part))
    names.push(parts.map(part => plot.scene.actors[plot.parts[part].role.sketch.actor]).join(" "))
  }

  (zones, names)
}

test "those who stand through most of a talk aren't visitors" {
  expect visits_in("AB AB AB A") == ([0, 1, 2, 3], ["", "", "", ""])
}

test "visits that overlap share a zone" {
  expect visits_in("AB ABC AC A AB A")
    == ([0, 0, 0, 3, 4, 5], ["Ben", "Ben Cy", "Cy", "", "Ben", ""])
}

test "a run that would join two zones isn't a visit" {
  expect visits_in("ABC AB ABC A A A") == ([0, 1, 2, 3, 4, 5], ["Cy", "", "Cy", "", "", ""])
}
