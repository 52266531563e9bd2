import random
import ./dice { Dice, random_crowd, random_scenes }
import ./crosses { added_crosses }
import ./distance { staging_cost }
import ./rules { is_sound }
import ./studio { StepLimit }

with StageModel = Dice {}, SearchTime = StepLimit {}

// Anyone who isn't pinned may be on any mark.
fn scattered(plot: Plot, seed: u64) -> List<Pose> {
  var rng = random.new(seed), poses = List<Pose>()
  for moment in 0..plot.scene.moments.size {
    var pose = Pose(plot, moment, part => plot.parts[part].role.sketch)
    for part in plot.parts_in(moment) {
      if not plot.parts[part].role.is_mark_pinned and rng.below(2) == 0 {
        pose.put(part, rng.below(plot.scene.marks.size))
      }
    }

    pose.walks = pose.measure_walks(plot, poses.last() else pose, is_priced: true)
    pose.turn(plot)
    poses.push(pose)
  }

  poses
}

test "poses have faults just if they break a rule, and otherwise have the true cost" (seed: u64) {
  for scene in random_scenes(seed) {
    plot = Plot(scene)
    for attempt in 0..20 {
      poses = scattered(plot, seed +% u64(attempt))
      staging = poses.map(pose => pose.parts.map(part => pose.at(part)))
      expect poses.any(pose => pose.has_faults()) == not is_sound(scene, staging)
      if is_sound(scene, staging) {
        tolls = added_crosses(scene, staging).size * scene.cross_cost_ms
        expect poses.sum(pose => pose.cost()) == staging_cost(scene, staging) + tolls
      }
    }
  }
}
