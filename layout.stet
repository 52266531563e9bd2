// Lays a scene out as a Plot, and says what it takes for the two to agree.

part of plot

// The parts are the roles of these moments, in order, and each moment has just its own sightlines.
spec fn is_laid_out(scene: Scene, parts: [Part], moments: [MomentPlot]) -> Bool {
  moments.size <= scene.moments.size
    and (every at, moment in moments {
      moment.start == (if at == 0 { 0 } else { moments[at - 1].end })
        and moment.end == moment.start + scene.moments[at].cast.size
        and moment.end <= parts.size
        and (every id in moment.start..moment.end { parts[id].moment == at })
        and has_sightlines(scene, scene.moments[at], moment.start, moment.sightlines)
    })
    and every id, part in parts {
      part.moment < moments.size
        and moments[part.moment].start <= id < moments[part.moment].end
        and part.role == scene.moments[part.moment].cast[id - moments[part.moment].start]
        and knows_its_place(scene, part, moments[part.moment].start)
    }
}

// The part knows its actor's lines, and where they were before. Its moment begins at `start`.
spec fn knows_its_place(scene: Scene, part: Part, start: PartId) -> Bool {
  require part.moment < scene.moments.size

  (actor, lines) = (part.role.sketch.actor, scene.moments[part.moment].lines)
  if part.is_signing != any line in lines { line.signer == actor } { return false }
  if part.is_cued != any line in lines { line.cued.has(actor) } { return false }
  if part.moment == 0 { return part.earlier is none }

  before = scene.moments[part.moment - 1]
  match part.earlier {
    some(id) => actor_at(before, start - before.cast.size, id) == actor
    none => not is_cast(before, actor)
  }
}

// Whose part this is, if it's one of the moment that begins at `start`.
spec fn actor_at(moment: SceneMoment, start: Int, id: PartId) -> Actor? {
  (try moment.cast.get(id - start)).sketch.actor
}

spec fn is_for_line(
  scene: Scene,
  moment: SceneMoment,
  start: PartId,
  sightline: Sightline,
  line: Line,
) -> Bool {
  actor_at(moment, start, sightline.signer) == line.signer and match sightline.watcher {
    :seat(seat) => seat < scene.seats.size
    :part(id) => actor_at(moment, start, id) is some(actor) and line.cued.has(actor)
  }
}

// There's a sightline from each line's signer to each seat and each cued actor, and no other.
spec fn has_sightlines(
  scene: Scene,
  moment: SceneMoment,
  start: PartId,
  sightlines: [Sightline],
) -> Bool {
  opaque

  every sightline: Sightline {
    sightlines.has(sightline)
      == any line in moment.lines { is_for_line(scene, moment, start, sightline, line) }
  }
}

// Fails if the scene makes no sense.
pub fn Plot.new(scene: Scene) -> Plot {
  claim fails == not makes_sense(scene)
  claim if succeeds { result.scene == scene }

  scene.validate()

  var parts = List<Part>(), moments = List<MomentPlot>()
  for index, moment in scene.moments {
    invariant moments.size == index and is_laid_out(scene, parts, moments)
    invariant parts.size == if index == 0 { 0 } else { moments[index - 1].end }

    start = parts.size
    parts.append(parts_of(scene, index, start))
    moments.push(MomentPlot {
      start,
      end: parts.size,
      sightlines: sightlines_of(scene, moment, start),
    })
  }

  Plot { scene, parts, moments }
}

fn parts_of(scene: Scene, index: Size, start: PartId) -> List<Part> {
  require index < scene.moments.size
  claim result.size == scene.moments[index].cast.size
  claim every i, part in result {
    part.moment == index
      and part.role == scene.moments[index].cast[i]
      and knows_its_place(scene, part, start)
  }

  var parts = List<Part>()
  for role in scene.moments[index].cast { parts.push(Part(scene, index, start, role)) }
  parts
}

fn Part.new(scene: Scene, index: Size, start: PartId, role: Role) -> Part {
  require index < scene.moments.size
  claim result.moment == index and result.role == role and knows_its_place(scene, result, start)

  (moment, actor) = (scene.moments[index], role.sketch.actor)
  Part {
    moment: index,
    role,
    is_signing: moment.lines.any(line => line.signer == actor),
    is_cued: moment.lines.any(line => line.cued.has(actor)),
    earlier: if scene.moments.get(index - 1) is some(before) {
      find_part(before, start - before.cast.size, actor)
    } else {
      none
    },
    later: if scene.moments.get(index + 1) is some(after) {
      find_part(after, start + moment.cast.size, actor)
    } else {
      none
    },
  }
}

fn sightlines_of(scene: Scene, moment: SceneMoment, start: PartId) -> List<Sightline> {
  claim if moment_makes_sense(scene, moment) { has_sightlines(scene, moment, start, result) }

  var sightlines = Set<Sightline>()
  for done, line in moment.lines {
    invariant if moment_makes_sense(scene, moment) {
      every sightline: Sightline {
        sightlines.has(sightline) == any i in 0..done {
          is_for_line(scene, moment, start, sightline, moment.lines[i])
        }
      }
    }

    sightlines.extend(sightlines_for(scene, moment, start, line))
  }

  sightlines.into_list()
}

fn sightlines_for(scene: Scene, moment: SceneMoment, start: PartId, line: Line) -> List<Sightline> {
  claim if moment_makes_sense(scene, moment) {
    every sightline: Sightline {
      result.has(sightline) == is_for_line(scene, moment, start, sightline, line)
    }
  }

  signer = part_in(moment, start, line.signer)
  var sightlines =
    List.filled_by(scene.seats.size, seat => Sightline { signer, watcher: :seat(seat) })

  for done, actor in line.cued {
    invariant every one in sightlines { is_for_line(scene, moment, start, one, line) }
    invariant every seat in 0..scene.seats.size {
      sightlines.has(Sightline { signer, watcher: :seat(seat) })
    }

    invariant if moment_makes_sense(scene, moment) {
      every id: PartId {
        if actor_at(moment, start, id) is some(cued) and line.cued[..done].has(cued) {
          sightlines.has(Sightline { signer, watcher: :part(id) })
        }
      }
    }

    sightlines.push(Sightline { signer, watcher: :part(part_in(moment, start, actor)) })
  }

  sightlines
}

fn find_part(moment: SceneMoment, start: PartId, actor: Actor) -> PartId? {
  claim if result is some(id) {
    actor_at(moment, start, id) == actor
  } else {
    not is_cast(moment, actor)
  }

  start + try moment.cast.find_where(role => role.sketch.actor == actor)
}

fn part_in(moment: SceneMoment, start: PartId, actor: Actor) -> PartId {
  find_part(moment, start, actor) else panic("the actor is on stage")
}
