// A scene as the director describes it, and the check that it makes sense.

// A position in Scene.actors.
pub type Actor = Size

// A position in Scene.marks.
pub type Mark = Size

// A position in Scene.seats.
pub type Seat = Size
pub type Milliseconds = u32

// The way that an actor faces, in eighths of a turn. Left and right are the actor's own, as they
// face the house.
pub type Facing = downstage | down_left | left | up_left | upstage | up_right | right | down_right

// Where an actor stands, and which way they face.
pub data Placement { actor: Actor, mark: Mark, facing: Facing }

// An actor who's on stage in a moment, and where the director would like them.
pub data Role {
  sketch: Placement,
  is_mark_pinned: Bool = false,
  is_facing_pinned: Bool = false,
  // They have to be on the same mark as in the moment before, whichever that is.
  is_held: Bool = false,
}

// A signed line. `cued` lists the actors who have to see it.
pub data Line { signer: Actor, cued: List<Actor> = [] }

pub data SceneMoment {
  cast: List<Role>,
  lines: List<Line> = [],
  // The time that actors have to get here from the moment before.
  walk_ms: Milliseconds = 0,
}

pub data Scene {
  // The caller's own number, which comes back with each question. It has room for a pointer.
  context: u64 = 0,
  actors: List<Text>,
  marks: List<Text>,
  // The seats from which every line has to be visible.
  seats: List<Text>,
  moments: List<SceneMoment>,
  // An eighth of a turn away from the sketch counts as much as this much walking.
  turn_cost_ms: Milliseconds = 250,
  // So does each cross that a staging adds to the sketch.
  cross_cost_ms: Milliseconds = 0,
}

pub type Mistake =
  | unknown_actor
  | unknown_mark
  | cast_twice
  | signer_off_stage
  | cued_off_stage
  | cued_by_self
  | held_on_entrance

// The scene makes no sense, because of what one of its moments says about an actor.
pub data BadScene { moment: Size, actor: Actor, mistake: Mistake }

BadScene is Shown {
  fn text(self) -> Text {
    what = match @mistake {
      :unknown_actor => "isn't one of the scene's actors"
      :unknown_mark => "is sketched on a mark that the scene doesn't have"
      :cast_twice => "is in the cast twice"
      :signer_off_stage => "signs a line but isn't on stage"
      :cued_off_stage => "awaits a cue but isn't on stage"
      :cued_by_self => "awaits their own line"
      :held_on_entrance => "is held but isn't in the moment before"
    }

    "moments[{@moment}]: actor {@actor} {what}"
  }
}

// C gets a failure as a plain struct, with no message.
export fn describe_mistake(bad: BadScene) -> Text { bad.text() }

pub fn SceneMoment.has_on_stage(self, actor: Actor) -> Bool {
  @cast.any(role => role.sketch.actor == actor)
}

// Each cast has the scene's own actors, once each, on the scene's own marks. Each line is signed by
// one of its cast, for others of its cast. Whoever is held was in the moment before.
pub spec fn makes_sense(scene: Scene) -> Bool {
  every at, moment in scene.moments {
    moment_makes_sense(scene, moment) and holds_make_sense(scene, at, moment)
  }
}

pub spec fn holds_make_sense(scene: Scene, at: Size, moment: SceneMoment) -> Bool {
  every role in moment.cast {
    not role.is_held or was_cast_before(scene, at, role.sketch.actor)
  }
}

pub spec fn was_cast_before(scene: Scene, at: Size, actor: Actor) -> Bool {
  scene.moments.get(at - 1) is some(before) and is_cast(before, actor)
}

pub spec fn moment_makes_sense(scene: Scene, moment: SceneMoment) -> Bool {
  (every i, role in moment.cast {
    role.sketch.actor < scene.actors.size
      and role.sketch.mark < scene.marks.size
      and every j in 0..i { moment.cast[j].sketch.actor != role.sketch.actor }
  })
    and every line in moment.lines {
      is_cast(moment, line.signer)
        and every actor in line.cued { actor != line.signer and is_cast(moment, actor) }
    }
}

pub spec fn is_cast(moment: SceneMoment, actor: Actor) -> Bool {
  any role in moment.cast { role.sketch.actor == actor }
}

pub spec fn is_held(moment: SceneMoment, actor: Actor) -> Bool {
  any role in moment.cast { role.sketch.actor == actor and role.is_held }
}

pub spec fn is_true_of(scene: Scene, bad: BadScene) -> Bool {
  scene.moments.get(bad.moment) is some(moment)
    and makes_mistake(scene, bad.moment, moment, bad.actor, bad.mistake)
}

// The moment really does make this mistake about this actor.
pub spec fn makes_mistake(
  scene: Scene,
  at: Size,
  moment: SceneMoment,
  actor: Actor,
  mistake: Mistake,
) -> Bool {
  match mistake {
    :unknown_actor => is_cast(moment, actor) and actor >= scene.actors.size
    :unknown_mark => any role in moment.cast {
      role.sketch.actor == actor and role.sketch.mark >= scene.marks.size
    }
    :cast_twice => any i, role in moment.cast {
      role.sketch.actor == actor and any j in 0..i { moment.cast[j].sketch.actor == actor }
    }
    :signer_off_stage => not is_cast(moment, actor)
      and any line in moment.lines { line.signer == actor }
    :cued_off_stage => not is_cast(moment, actor)
      and any line in moment.lines { line.cued.has(actor) }
    :cued_by_self => any line in moment.lines { line.signer == actor and line.cued.has(actor) }
    :held_on_entrance => is_held(moment, actor) and not was_cast_before(scene, at, actor)
  }
}

// Fails at the scene's first mistake. A sketch that can't be played as it stands isn't one, since
// mending that is the search's job.
pub fn Scene.validate(self) fails BadScene {
  claim fails == not makes_sense(self)
  claim if fails bad { is_true_of(self, bad) }

  for index, moment in @moments {
    if @first_mistake(index, moment) is some((actor, mistake)) {
      fail BadScene { moment: index, actor, mistake }
    }
  }
}

fn Scene.first_mistake(self, index: Size, moment: SceneMoment) -> (Actor, Mistake)? {
  claim (result is none)
    == (moment_makes_sense(self, moment) and holds_make_sense(self, index, moment))
  claim if result is some((actor, mistake)) { makes_mistake(self, index, moment, actor, mistake) }

  for at, role in moment.cast {
    actor = role.sketch.actor
    if actor >= @actors.size { return (actor, :unknown_actor) }
    if role.sketch.mark >= @marks.size { return (actor, :unknown_mark) }
    if moment.cast[..at].any(earlier => earlier.sketch.actor == actor) {
      return (actor, :cast_twice)
    }
  }

  for line in moment.lines {
    if not moment.has_on_stage(line.signer) { return (line.signer, :signer_off_stage) }
    for actor in line.cued {
      if actor == line.signer { return (actor, :cued_by_self) }
      if not moment.has_on_stage(actor) { return (actor, :cued_off_stage) }
    }
  }

  for role in moment.cast {
    actor = role.sketch.actor
    if role.is_held and not (index > 0 and @moments[index - 1].has_on_stage(actor)) {
      return (actor, :held_on_entrance)
    }
  }

  none
}
