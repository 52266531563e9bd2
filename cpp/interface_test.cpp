// Tests that each kind of value, and each way of failing, crosses between C++ and the library.
#include <limits>
#include <stdexcept>
#include <thread>

#include "check.hpp"
#include "talk.hpp"

using namespace std::chrono_literals;

namespace {

// The marks run straight upstage from the only seat, a second apart. Mark 3 is a balcony.
struct Aisle : StageModel {
  Sight look(std::int64_t, const Viewer &viewer, const Placement &signer,
             std::span<const Bystander> bystanders) const override {
    if (auto *watcher = std::get_if<Placement>(&viewer)) {
      return watcher->facing == Facing::left ? Sight::clear : Sight::viewer_turned_away;
    }
    for (const Bystander &other : bystanders) {
      if (other.mark < signer.mark) return Sight::face_hidden;
    }
    return Sight::clear;
  }

  std::optional<Milliseconds> walk_time(std::int64_t, Actor, Mark from, Mark to) const override {
    if (from == 3 || to == 3) return std::nullopt;
    return Milliseconds(std::abs(from - to) * 1000);
  }
};

Scene scene_of(std::vector<Moment> moments) {
  return {.actors = {"Zoë", "Ben"}, .marks = {"front", "middle", "back", "balcony"}, .seats = {"the seat"},
          .moments = moments};
}

Role pinned(Actor actor, Mark mark) { return {{actor, mark}, true, true}; }

template <class Error> std::string stage_error(const Scene &scene, const StageModel &model) {
  return message_of<Error>([&] { stage(scene, model, 60s); });
}

void a_staging_comes_back() {
  Scene scene = scene_of({{.cast = {pinned(0, 1), {{1, 0}}}, .lines = {{0, {1}}}}});
  auto staged = std::get<Staging>(stage(scene, Aisle(), std::chrono::milliseconds::max()));
  CHECK(staged.moments == Placements{{{0, 1}, {1, 2, Facing::left}}});
  CHECK(staged.cost == 2000 + 2 * 250 && staged.is_closest);
  CHECK(std::get<Staging>(stage(Scene{}, Aisle(), 60s)).moments.empty());
}

void an_added_cross_is_listed() {
  Scene scene = scene_of({{.cast = {pinned(1, 0)}}, {.cast = {pinned(0, 0), {{1, 0}}}, .walk_ms = 1000}});
  auto crosses = std::get<Staging>(stage(scene, Aisle(), 60s)).added_crosses;
  CHECK(crosses.size() == 1 && crosses[0].text == "Moment 2: Ben crosses from front to middle.");
  CHECK(crosses[0].moment == 1 && crosses[0].actor == 1 && crosses[0].from == 0 && crosses[0].to == 1);
}

void a_sketch_is_explained() {
  auto obstacles = explain(scene_of({{.cast = {{{0, 3}}, {{1, 3}}}},
                                     {.cast = {{{0, 2}}, {{1, 3}}}, .lines = {{1}}, .walk_ms = 500},
                                     {.cast = {{{0, 0}}}, .walk_ms = 1999}}),
                           Aisle());
  CHECK(obstacles.size() == 4);
  CHECK(obstacles[0].text == "Moment 1: Zoë and Ben are both on balcony.");
  auto shared = std::get<SharedMark>(obstacles[0].cause);
  CHECK(shared.mark == 3 && shared.first == 0 && shared.second == 1);

  CHECK(obstacles[1].text == "Moment 2: Zoë has no way to get from balcony to back.");
  CHECK(!std::get<LongWalk>(obstacles[1].cause).needed_ms);

  CHECK(obstacles[2].text == "Moment 2: the seat can't see the face of Ben (on balcony), because of Zoë (on back).");
  auto lost = std::get<LostLine>(obstacles[2].cause);
  CHECK(std::get<Seat>(lost.viewer).index == 0 && lost.signer == Placement{1, 3} && lost.sight == Sight::face_hidden);
  CHECK(lost.blockers.size() == 1 && lost.blockers[0].actor == 0 && lost.blockers[0].mark == 2);

  auto walk = std::get<LongWalk>(obstacles[3].cause);
  CHECK(obstacles[3].moment == 2 && walk.actor == 0 && walk.from == 2 && walk.to == 0 && walk.needed_ms == 2000);
}

void impossible_differs_from_out_of_time() {
  Scene scene = scene_of({{.cast = {{{0, 0}, true}, pinned(1, 1)}, .lines = {{0, {1}}}}});
  auto obstacles = std::get<Impossible>(stage(scene, Aisle(), 60s)).obstacles;
  CHECK(obstacles.size() == 4);
  CHECK(std::get<Placement>(std::get<LostLine>(obstacles[0].cause).viewer) == Placement{1, 1});
  CHECK(std::get<PinnedMark>(obstacles[1].cause).sketch == Placement{1, 1});
  CHECK(std::get<PinnedFacing>(obstacles[2].cause).sketch == Placement{1, 1});
  CHECK(std::holds_alternative<OutOfTime>(stage(scene, Aisle(), 0s)));
}

// This is the one test of the real clock. A slow machine only makes the time run out more surely.
void the_time_runs_out_while_the_model_thinks() {
  struct Slow : Aisle {
    mutable int questions = 0;
    Sight look(std::int64_t, const Viewer &, const Placement &, std::span<const Bystander>) const override {
      questions++;
      std::this_thread::sleep_for(60ms);
      return Sight::too_far;
    }
  } model;
  Scene scene = scene_of({{.cast = {{{0, 0}}}, .lines = {{0}}}});
  auto start = std::chrono::steady_clock::now();
  CHECK(std::holds_alternative<OutOfTime>(stage(scene, model, 100ms)));
  CHECK(std::chrono::steady_clock::now() - start >= 100ms && model.questions <= 2);
}

void a_crowded_moment_is_named() {
  Scene scene = scene_of({{.cast = {}}, {.cast = {{{0, 0}}, {{1, 0}}}}});
  scene.marks = {"front"};
  auto obstacles = std::get<Impossible>(stage(scene, Aisle(), 60s)).obstacles;
  CHECK(obstacles.size() == 1 && obstacles[0].moment == 1 && std::holds_alternative<TooFewMarks>(obstacles[0].cause));
}

void a_bad_scene_throws() {
  CHECK(stage_error<std::invalid_argument>(scene_of({{.cast = {{{1, 4}}}}}), Aisle()) ==
        "moments[0]: actor 1 is sketched on a mark that the scene doesn't have");
  CHECK(stage_error<std::invalid_argument>(scene_of({{.cast = {{.sketch = {1, 0}, .is_held = true}}}}), Aisle()) ==
        "moments[0]: actor 1 is held but isn't in the moment before");
}

void a_broken_hold_is_named() {
  Scene scene = scene_of({{.cast = {{{1, 2}}}}, {.cast = {{.sketch = {1, 1}, .is_held = true}}, .walk_ms = 1000}});
  auto obstacles = explain(scene, Aisle());
  CHECK(obstacles.size() == 1 && obstacles[0].text == "Moment 2: Ben is held, and can't move from back to middle.");
  auto hold = std::get<BrokenHold>(obstacles[0].cause);
  CHECK(obstacles[0].moment == 1 && hold.actor == 1 && hold.from == 2 && hold.to == 1);
}

// Returns what both calls say of a good scene whose second moment has been spoiled.
std::string refusal_of(auto spoil) {
  Moment good = {.cast = {{{0, 0}}, {{1, 1, Facing::left}}}, .lines = {{0, {1}}}};
  Scene scene = scene_of({good, good});
  spoil(scene.moments[1]);

  std::string message = stage_error<std::invalid_argument>(scene, Aisle());
  CHECK(message_of<std::invalid_argument>([&] { explain(scene, Aisle()); }) == message);
  return message;
}

void a_bad_number_is_named() {
  for (int facing : {256, 8, -1}) {
    CHECK(refusal_of([&](Moment &moment) { moment.cast[1].sketch.facing = Facing(facing); }) ==
          "moments[1]: actor 1 is sketched with facing " + std::to_string(facing) + ", which isn't one of the eight");
  }
  CHECK(refusal_of([](Moment &moment) { moment.cast[1].sketch.mark = -1; }) ==
        "moments[1]: actor 1 is sketched on mark -1, which the scene doesn't have");

  std::string unknown = "moments[1]: actor -1 isn't one of the scene's actors";
  CHECK(refusal_of([](Moment &moment) { moment.cast[1].sketch.actor = -1; }) == unknown);
  CHECK(refusal_of([](Moment &moment) { moment.lines[0].signer = -1; }) == unknown);
  CHECK(refusal_of([](Moment &moment) { moment.lines[0].cued[0] = -1; }) == unknown);
}

// Each is near a power of two, where a narrower type would wrap it into a good number.
template <class Number> std::vector<Number> numbers_outside(Number count) {
  std::vector<Number> numbers = {count, std::numeric_limits<Number>::min(), std::numeric_limits<Number>::max()};
  for (int bits = 0; bits < std::numeric_limits<Number>::digits; bits++) {
    for (Number near : {-1, 0, 1}) {
      numbers.push_back((Number(1) << bits) + near);
      numbers.push_back(-(Number(1) << bits) + near);
    }
  }
  std::erase_if(numbers, [&](Number number) { return 0 <= number && number < count; });
  return numbers;
}

void every_number_that_means_nothing_is_refused() {
  auto names = [](const std::string &message, std::int64_t number) {
    return message.starts_with("moments[1]: ") && message.find(" " + std::to_string(number)) != std::string::npos;
  };

  for (Actor actor : numbers_outside<Actor>(2)) {
    CHECK(names(refusal_of([&](Moment &moment) { moment.cast[0].sketch.actor = actor; }), actor));
    CHECK(names(refusal_of([&](Moment &moment) { moment.lines[0].signer = actor; }), actor));
    CHECK(names(refusal_of([&](Moment &moment) { moment.lines[0].cued.push_back(actor); }), actor));
  }
  for (int facing : numbers_outside(8)) {
    CHECK(names(refusal_of([&](Moment &moment) { moment.cast[0].sketch.facing = Facing(facing); }), facing));
  }
  for (Mark mark : numbers_outside<Mark>(4)) {
    std::string message = refusal_of([&](Moment &moment) { moment.cast[0].sketch.mark = mark; });
    bool is_past_the_end = 0 <= mark && mark <= Mark(1) << 56;
    CHECK(is_past_the_end ? message == "moments[1]: actor 0 is sketched on a mark that the scene doesn't have" : names(message, mark));
  }
}

// Ben is sketched in Zoë's way for three moments, and the start has him behind her.
Scene blocked_scene() { return scene_of(std::vector<Moment>(3, {.cast = {pinned(0, 1), {{1, 0}}}, .lines = {{0}}})); }
Placements good_start() { return Placements(3, {{0, 1}, {1, 2, Facing::left}}); }

void a_start_comes_back_or_is_bettered() {
  Staging same = stage_from(blocked_scene(), Aisle(), 0s, good_start());
  CHECK(same.moments == good_start() && same.cost == 3 * 2500 && !same.is_closest);
  Staging better = stage_from(blocked_scene(), Aisle(), 60s, good_start());
  CHECK(better.moments == Placements(3, {{0, 1}, {1, 2}}) && better.cost == 3 * 2000 && better.is_closest);
}

std::string start_refusal(auto spoil, const Scene &scene = blocked_scene()) {
  Placements start = good_start();
  spoil(start);
  return message_of<std::invalid_argument>([&] { stage_from(scene, Aisle(), 60s, start); });
}

void every_number_in_a_start_that_means_nothing_is_refused() {
  using std::to_string;
  for (Actor actor : numbers_outside<Actor>(2)) {
    CHECK(start_refusal([&](Placements &start) { start[1][1].actor = actor; }) ==
          "moments[1]: actor " + to_string(actor) + " is in the start but not in the cast");
  }
  for (int facing : numbers_outside(8)) {
    CHECK(start_refusal([&](Placements &start) { start[1][1].facing = Facing(facing); }) ==
          "moments[1]: actor 1 has facing " + to_string(facing) + " in the start, which isn't one of the eight");
  }
  for (Mark mark : numbers_outside<Mark>(4)) {
    bool is_past_the_end = 0 <= mark && mark <= Mark(1) << 56;
    CHECK(start_refusal([&](Placements &start) { start[1][1].mark = mark; }) ==
          (is_past_the_end ? "moments[1]: actor 1 is on a mark in the start that the scene doesn't have"
                           : "moments[1]: actor 1 is on mark " + to_string(mark) + " in the start, which the scene doesn't have"));
  }
}

// C++ finds the bad numbers, and the library finds the rest.
void a_start_is_refused_at_its_first_mistake() {
  CHECK(start_refusal([](Placements &start) { start.clear(); }) == "moments[0]: this moment is missing from the start");
  CHECK(start_refusal([](Placements &start) { start[1].pop_back(), start[2][0].mark = -1; }) ==
        "moments[1]: actor 1 is left out of the start");
  CHECK(start_refusal([](Placements &start) { start[1][0].mark = -1, start[2].pop_back(); }) ==
        "moments[1]: actor 0 is on mark -1 in the start, which the scene doesn't have");
  CHECK(start_refusal([](Placements &start) { start.push_back({{-1, -1}}); }) ==
        "moments[3]: this moment is in the start but not in the scene");

  Scene bad = blocked_scene();
  bad.moments[2].cast[1].sketch.mark = 4;
  CHECK(start_refusal([](Placements &start) { start[0][0].mark = -1; }, bad) ==
        "moments[2]: actor 1 is sketched on a mark that the scene doesn't have");
}

void a_sight_that_means_nothing_stops_the_call() {
  struct Garbled : Aisle {
    int sight;
    Sight look(std::int64_t, const Viewer &, const Placement &, std::span<const Bystander>) const override {
      return Sight(sight);
    }
  } model;
  for (int sight : numbers_outside(6)) {
    model.sight = sight;
    CHECK(!stage_error<std::runtime_error>(scene_of({{.cast = {{{0, 0}}}, .lines = {{0}}}}), model).empty());
  }
}

void a_model_may_throw() {
  struct Unloaded : Aisle {
    Sight look(std::int64_t, const Viewer &, const Placement &, std::span<const Bystander>) const override {
      throw std::domain_error("no set is loaded");
    }
  };
  CHECK(stage_error<std::domain_error>(scene_of({{.cast = {{{0, 0}}}, .lines = {{0}}}}), Unloaded()) == "no set is loaded");
  a_staging_comes_back();
}

// Makes a call twice. The second time, the model says that the last view it's asked about is too far.
template <class Model> void fails_its_last_check(const Model &honest, auto call) {
  struct Fickle : Model {
    explicit Fickle(const Model &model) : Model(model) {}
    mutable int questions = 0, honest_questions = 1 << 30;
    Sight look(std::int64_t moment, const Viewer &viewer, const Placement &signer,
               std::span<const Bystander> bystanders) const override {
      return ++questions <= honest_questions ? Model::look(moment, viewer, signer, bystanders) : Sight::too_far;
    }
  } model(honest);
  call(model);
  model.honest_questions = 2 * model.questions - 1;
  CHECK(message_of<std::runtime_error>([&] { call(model); }).find("failed its last check") != std::string::npos);
}

// The first sketch works, so it's only checked. The pair's doesn't, so what's checked is a search's answer.
void a_model_that_changes_its_answer_gets_no_staging() {
  Scene scene = scene_of({{.cast = {{{0, 0}}}, .lines = {{0}}}});
  fails_its_last_check(Aisle(), [&](auto &model) { stage(scene, model, 60s); });

  Talk talk = for_one_seat(pair());
  fails_its_last_check(talk.theater, [&](auto &model) { CHECK(std::get<Staging>(stage(talk.scene, model, 5s)).cost == 1'000); });
  fails_its_last_check(talk.theater, [&](auto &model) { CHECK(stage_from(talk.scene, model, 5s, pair_with_ben_on("G1")).cost == 1'000); });
}

void a_time_limit_below_zero_is_no_time_at_all() {
  auto [theater, scene] = for_one_seat(pair());
  CHECK(std::get<OutOfTime>(stage(scene, theater, -5ms)).obstacles.empty());
  Staging same = stage_from(scene, theater, -5ms, pair_with_ben_on("G1"));
  CHECK(same.moments == pair_with_ben_on("G1") && same.cost == 3'000 && !same.is_closest);
}

void a_name_that_is_not_utf8_stops_just_that_call() {
  Talk talk = for_one_seat(pair());
  talk.scene.actors[ben] = "\xFF";
  CHECK(!message_of<std::runtime_error>([&] { stage(talk.scene, talk.theater, 5s); }).empty());
  CHECK(!message_of<std::runtime_error>([&] { stage_from(talk.scene, talk.theater, 5s, pair_with_ben_on("G1")); }).empty());
  CHECK(!message_of<std::runtime_error>([&] { explain(talk.scene, talk.theater); }).empty());

  talk.scene.actors[ben] = "Ben";
  CHECK(cost_after(talk, 5s) == 1'000);
}

}  // namespace

int main() {
  a_staging_comes_back();
  an_added_cross_is_listed();
  a_sketch_is_explained();
  impossible_differs_from_out_of_time();
  the_time_runs_out_while_the_model_thinks();
  a_crowded_moment_is_named();
  a_bad_scene_throws();
  a_broken_hold_is_named();
  a_bad_number_is_named();
  every_number_that_means_nothing_is_refused();
  a_start_comes_back_or_is_bettered();
  every_number_in_a_start_that_means_nothing_is_refused();
  a_start_is_refused_at_its_first_mistake();
  a_sight_that_means_nothing_stops_the_call();
  a_model_may_throw();
  a_model_that_changes_its_answer_gets_no_staging();
  a_time_limit_below_zero_is_no_time_at_all();
  a_name_that_is_not_utf8_stops_just_that_call();
  std::puts("The interface tests passed.");
}
