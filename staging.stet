// Stages a scene so that every signed line stays visible.

import ./obstacle { Obstacle }
import ./plot { Plot }
import ./scene { BadScene, Scene }

// Returns all that's wrong with the sketch as it stands, which is nothing if it can be played.
export fn explain(scene: Scene) -> List<Obstacle> fails BadScene {
  plot = Plot(scene)
  plot.obstacles(plot.sketched_board())
}
