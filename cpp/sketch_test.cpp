// Stages sketches that already work, in the sample theater. Time is counted by StepClock.
#include <utility>

#include "check.hpp"
#include "talk.hpp"

using namespace std::chrono_literals;

namespace {

// Stops a search as soon as it has asked about too many views.
struct RationedTheater : Theater {
  mutable std::int64_t looks = 0;
  std::int64_t most_looks = INT64_MAX;

  Sight look(std::int64_t moment, const Viewer &viewer, const Placement &signer,
             std::span<const Bystander> bystanders) const override {
    CHECK(++looks <= most_looks);
    return Theater::look(moment, viewer, signer, bystanders);
  }
};

// Allows three times the views that explaining the scene takes.
RationedTheater rationed(const Talk &talk) {
  RationedTheater theater;
  static_cast<Theater &>(theater) = talk.theater;
  explain(talk.scene, theater);
  theater.most_looks = 3 * std::exchange(theater.looks, 0);
  return theater;
}

void comes_back(const Talk &talk) {
  Placements sketch;
  for (const Moment &moment : talk.scene.moments) {
    auto &placed = sketch.emplace_back();
    for (const Role &role : moment.cast) placed.push_back(role.sketch);
  }

  CHECK(explain(talk.scene, talk.theater).empty());
  for (const Staging &staging : {std::get<Staging>(stage(talk.scene, rationed(talk), 1'000'000ms)),
                                 stage_from(talk.scene, rationed(talk), 1'000'000ms, sketch)}) {
    CHECK(staging.moments == sketch && staging.cost == 0 && staging.is_closest);
  }
  CHECK(std::get<OutOfTime>(stage(talk.scene, talk.theater, 0ms)).obstacles.empty());
}

// Twenty actors fill the front row, and all sign to 100 seats in each of 200 moments.
Talk chorus() {
  Talk talk = talk_on(first_marks(20), 200, 2500);
  auto &[theater, scene] = talk;
  theater.marks.clear();
  scene.marks = theater.tape_grid(20, 5, 0.9);

  theater.seats.clear();
  for (int seat = 0; seat < 100; seat++) theater.seats.push_back({-2.25 + seat % 10 * 0.5, -8 - seat / 10 * 0.5, 2});
  scene.seats.assign(100, "a seat");

  for (Moment &moment : scene.moments) {
    moment.lines.clear();
    for (Actor actor = 0; actor < 20; actor++) moment.lines.push_back({actor});
  }
  return talk;
}

void a_staged_talk_comes_back() {
  Talk talk = talk_on(marks_named("B2 C2 D2 E2"), 200, 2500);
  auto staging = std::get<Staging>(stage(talk.scene, talk.theater, 5'000'000ms));
  for (int at = 0; at < 200; at++) {
    for (Placement placed : staging.moments[at]) talk.scene.moments[at].cast[placed.actor].sketch = placed;
  }

  CHECK(rationed(talk).most_looks == 3'600);
  comes_back(talk);
}

}  // namespace

int main() {
  comes_back(chorus());
  a_staged_talk_comes_back();
  std::puts("The sketches came back.");
}
