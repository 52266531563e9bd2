// A tool's model uses the numbers in a question as positions in its own lists, often unchecked.

import ./dice { Dice, random_scenes, resketched }
import ./scene { Scene }
import ./staging { explain, stage, stage_from }
import ./start { BadStart }
import ./studio { StepLimit }
import ./time_limit { SearchTime }

// Answers as Dice does, and panics at a question that makes no sense in its scene.
data Strict { scene: Scene }

Strict is StageModel {
  fn look(
    self,
    context: u64,
    moment: Size,
    viewer: Viewer,
    signer: Placement,
    bystanders: [Bystander],
  ) -> Sight {
    var named = bystanders.map(other => (other.actor, other.mark))
    named.push((signer.actor, signer.mark))
    match viewer {
      :seat(seat) => if seat >= @scene.seats.size { panic("there's no such seat") }
      :actor(watcher) => named.push((watcher.actor, watcher.mark))
    }

    for (actor, mark) in named { @check_place(moment, actor, mark) }
    if Set.of(named.map(each => each.0)).size != named.size { panic("an actor is named twice") }
    with StageModel = Dice {} { StageModel.look(context, moment, viewer, signer, bystanders) }
  }

  fn walk_time(
    self,
    context: u64,
    moment: Size,
    actor: Actor,
    from: Mark,
    to: Mark,
  ) -> Milliseconds? {
    @check_place(moment, actor, from)
    @check_place(moment, actor, to)
    if from == to { panic("that isn't a walk") }
    with StageModel = Dice {} { StageModel.walk_time(context, moment, actor, from, to) }
  }
}

fn Strict.check_place(self, moment: Size, actor: Actor, mark: Mark) {
  if not @scene.moments[moment].has_on_stage(actor) { panic("the actor is off stage") }
  if mark >= @scene.marks.size { panic("there's no such mark") }
}

test "the model is only asked about the scene's seats and marks, and those on stage" (seed: u64) {
  scene = each(random_scenes(seed))
  with StageModel = Strict { scene }, SearchTime = StepLimit {} {
    expect explain(scene) succeeds
    expect stage(scene) succeeds
  }
}

test "the model is asked no more than that about a start, whatever is in it" (seed: u64) {
  scene = each(random_scenes(seed))
  with StageModel = Strict { scene }, SearchTime = StepLimit {} {
    :staged(staging) = stage(resketched(scene, seed)) else return
    expect stage_from(scene, staging.moments) succeeds

    var start = staging.moments
    edit placed = start[Int(seed % u64(start.size))].get(0) else return
    placed = each(Placement { ..placed, mark: scene.marks.size }, Placement { ..placed, actor: 9 })
    expect stage_from(scene, start) fails BadStart { .. }
  }
}
