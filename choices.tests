import ./model { StageModel }
import ./scene { Line, Role, SceneMoment }
import ./studio { Studio, ana, at, free, pinned, studio_scene }

with StageModel = Studio {}

fn choices_of(role: Role, is_signing: Bool, turn_cost_ms: u32 = 250) -> List<Choice> {
  lines: List<Line> = if is_signing { [Line { signer: ana }] } else { [] }
  var scene = studio_scene([SceneMoment { cast: [role], lines }])
  scene.turn_cost_ms = turn_cost_ms

  plot = Plot(scene)
  var choices = Choices(plot), all = List<Choice>()
  while choices.get(plot, 0, all.size) is some(choice) { all.push(choice) }
  all
}

test "a signer may take any mark and facing, the nearest first" {
  choices = choices_of(free(ana, 0), is_signing: true)
  expect Set.of(choices.map(choice => choice.placement)).size == 9 * 8
  expect choices.map(choice => choice.cost).is_sorted()
  expect choices[..3].map(choice => choice.placement)
    == [at(ana, 0), at(ana, 0, :down_left), at(ana, 0, :down_right)]
  expect choices.last() == Choice { placement: at(ana, 8, :upstage), cost: 4000 + 4 * 250 }
}

test "the sketch isn't listed twice when turning is free" {
  choices = choices_of(free(ana, 4, :right), is_signing: true, turn_cost_ms: 0)
  expect choices[0].placement == at(ana, 4, :right)
  expect Set.of(choices.map(choice => choice.placement)).size == 9 * 8
}

test "a bystander is never turned" {
  choices = choices_of(free(ana, 4, :left), is_signing: false)
  expect choices.size == 9 and choices.all(choice => choice.placement.facing == :left)
}

test "a pin leaves only the choices that keep it" {
  expect choices_of(pinned(ana, 4), is_signing: true).size == 1

  on_mark = choices_of(Role { sketch: at(ana, 4), is_mark_pinned: true }, is_signing: true)
  expect on_mark.size == 8 and on_mark.all(choice => choice.placement.mark == 4)

  turned = choices_of(Role { sketch: at(ana, 4, :left), is_facing_pinned: true }, is_signing: true)
  expect turned.size == 9 and turned.all(choice => choice.placement.facing == :left)
}
