// Tests that a call's time grows in proportion to its scene. It compares the processor's time for
// two sizes, so it doesn't matter how slow or busy the machine is.
#include <algorithm>
#include <ctime>

#include "check.hpp"
#include "staging.hpp"

using namespace staging;

namespace {

// Nobody can be seen on mark 0. The answers take no time, so all that's timed is the library.
struct DarkCorner : StageModel {
  Sight look(std::int64_t, const Viewer &, const Placement &signer, std::span<const Bystander>) const override {
    return signer.mark == 0 ? Sight::too_far : Sight::clear;
  }

  std::optional<Milliseconds> walk_time(std::int64_t, Actor, Mark, Mark) const override { return 1000; }
};

struct Size { int moments = 2, seats = 1, marks = 4; };

// Each moment has a signer in the dark corner, who has to step out of it.
Scene scene_of(Size size) {
  Moment moment = {.cast = {{{0, 0}}, {{1, 1}}, {{2, 2}}}, .lines = {{0}}, .walk_ms = 1000};
  return {.actors = {"Ana", "Ben", "Cy"},
          .marks = std::vector<std::string>(size.marks, "a mark"),
          .seats = std::vector<std::string>(size.seats, "a seat"),
          .moments = std::vector<Moment>(size.moments, moment)};
}

void is_explained(const Scene &scene) {
  CHECK(explain(scene, DarkCorner()).size() == scene.moments.size() * scene.seats.size());
}

void is_staged(const Scene &scene) {
  auto staged = std::get<Staging>(stage(scene, DarkCorner(), std::chrono::milliseconds::max()));
  CHECK(staged.is_closest && staged.cost == std::ssize(scene.moments) * 1000);
}

void is_staged_standing(const Scene &scene) {
  Scene still = scene;
  for (Moment &moment : still.moments) moment.walk_ms = 0;
  is_staged(still);
}

using Call = void(const Scene &);

double best_seconds(Call call, Size size) {
  Scene scene = scene_of(size);
  double best = 1e9;
  for (int run = 0; run < 3; run++) {
    std::clock_t start = std::clock();
    call(scene);
    best = std::min(best, double(std::clock() - start) / CLOCKS_PER_SEC);
  }
  return best;
}

// The large scene is 64 times the small one. It may take 8 times its share, for caches and sorting.
// Time that grew with the square would take 64 times its share.
bool grows_in_proportion(const char *name, Call call, int Size::*dimension) {
  Size small, large;
  small.*dimension = 250;
  large.*dimension = 64 * 250;
  double growth = best_seconds(call, large) / best_seconds(call, small);
  std::printf("%s: %.0f times as long\n", name, growth);
  return growth <= 8 * 64;
}

}  // namespace

int main() {
  bool verdicts[] = {
      grows_in_proportion("explain, by moments", is_explained, &Size::moments),
      grows_in_proportion("explain, by seats", is_explained, &Size::seats),
      grows_in_proportion("explain, by marks", is_explained, &Size::marks),
      grows_in_proportion("stage, by moments", is_staged, &Size::moments),
      grows_in_proportion("stage, by seats", is_staged, &Size::seats),
      grows_in_proportion("stage, by marks", is_staged, &Size::marks),
      grows_in_proportion("stage with no walks, by moments", is_staged_standing, &Size::moments),
      grows_in_proportion("stage with no walks, by seats", is_staged_standing, &Size::seats),
      grows_in_proportion("stage with no walks, by marks", is_staged_standing, &Size::marks),
  };
  CHECK(std::ranges::count(verdicts, false) == 0);
}
