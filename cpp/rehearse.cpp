// A small rehearsal tool. It explains what's wrong with a sketch, stages it, and then shows what
// happens when the director pins too much. Last, it calms a talk with a price and with a hold.
#include <cstdio>

#include "theater.hpp"

using namespace staging;
using namespace std::chrono_literals;

namespace {

enum : Actor { ana, ben, cleo, dev };
constexpr int columns = 5, rows = 3;

Mark mark(const char *name) { return (name[1] - '1') * columns + (name[0] - 'A'); }

void print_obstacles(const char *heading, const std::vector<Obstacle> &obstacles) {
  std::puts(heading);
  for (const Obstacle &obstacle : obstacles) std::printf("  %s\n", obstacle.text.c_str());
}

// Draws one row of marks, with each actor's initial and the way that they face.
std::string draw_row(const Scene &scene, const std::vector<Placement> &placed, int row) {
  const char *arrows[] = {"↓", "↘", "→", "↗", "↑", "↖", "←", "↙"};
  std::string text;
  for (Mark at = row * columns; at < (row + 1) * columns; at++) {
    auto here = std::ranges::find(placed, at, &Placement::mark);
    text += here == placed.end() ? "·  " : scene.actors[here->actor].substr(0, 1) + arrows[int(here->facing)] + " ";
  }
  return text;
}

void print_staging(const Scene &scene, const Staging &staged) {
  std::printf("Staged, %.1f s from the sketch%s:\n", staged.cost / 1000.0, staged.is_closest ? ", and nothing is closer" : "");
  for (size_t at = 0; at < scene.moments.size(); at++) {
    std::vector<Placement> sketch;
    for (const Role &role : scene.moments[at].cast) sketch.push_back(role.sketch);

    std::printf("\n  Moment %zu\n     as sketched       as staged\n", at + 1);
    for (int row = rows - 1; row >= 0; row--) {
      std::printf("  %d  %s   %s\n", row + 1, draw_row(scene, sketch, row).c_str(),
                  draw_row(scene, staged.moments[at], row).c_str());
    }
    std::puts("     A  B  C  D  E     A  B  C  D  E");
  }
}

void print_crosses(const Staging &staged) {
  std::printf("Added crosses: %zu. The whole staging costs %.1f s.\n", staged.added_crosses.size(), staged.cost / 1000.0);
  for (const AddedCross &cross : staged.added_crosses) std::printf("  %s\n", cross.text.c_str());
}

void rehearse(const Scene &scene, const Theater &theater) {
  Outcome outcome = stage(scene, theater, 10s);
  if (auto *staged = std::get_if<Staging>(&outcome)) {
    print_staging(scene, *staged);
  } else if (auto *impossible = std::get_if<Impossible>(&outcome)) {
    print_obstacles("No staging exists:", impossible->obstacles);
  } else {
    print_obstacles("The time ran out, though a staging may exist:", std::get<OutOfTime>(outcome).obstacles);
  }
}

// Ana, Ben and Dev stand in a row and sign in turn, each cueing the next.
void calm_a_talk(Scene scene, const Theater &theater) {
  const Actor turns[] = {ana, ben, dev};
  scene.moments.clear();
  for (int at = 0; at < 6; at++) {
    scene.moments.push_back({.cast = {{{ana, mark("B2")}}, {{ben, mark("C2")}}, {{dev, mark("D2")}}},
                             .lines = {{turns[at % 3], {turns[(at + 1) % 3]}}},
                             .walk_ms = 2500});
  }
  auto show = [&](const char *heading) {
    std::printf("\n%s\n", heading);
    print_crosses(std::get<Staging>(stage(scene, theater, 10s)));
  };

  show("In a talk of six lines, the nearest staging has actors shuffle.");
  for (size_t at = 1; at < scene.moments.size(); at++) scene.moments[at].cast[0].is_held = true;
  show("Ana is holding a ladder, so the director holds her, wherever she starts.");
  scene.cross_cost_ms = 3000;
  show("Then the director prices each added cross at 3 s.");
}

}  // namespace

int main() {
  Theater theater;
  theater.seats = {{-2.5, -4, 0.9}, {0, -7, 1.6}, {2.5, -4, 0.9}};
  theater.actors = {{1.65, 1.2}, {1.88, 1.2}, {1.30, 0.9}, {1.75, 1.2}};  // Cleo uses a wheelchair.

  Scene scene = {
      .actors = {"Ana", "Ben", "Cleo", "Dev"},
      .marks = theater.tape_grid(columns, rows, 1.2),
      .seats = {"the left aisle seat", "the back row", "the right aisle seat"},
      .moments = {
          // Ana reads out the letter, which is Ben's cue. Cleo stays by the window.
          {.cast = {{{ana, mark("C2")}}, {{ben, mark("C1")}}, {{cleo, mark("A2")}, true}},
           .lines = {{ana, {ben}}}},
          // Dev comes in at the door, and everyone needs his news.
          {.cast = {{{ana, mark("C2")}}, {{ben, mark("B1")}}, {{cleo, mark("A2")}, true}, {{dev, mark("E3")}, true}},
           .lines = {{dev, {ana, ben, cleo}}},
           .walk_ms = 2000},
          // Cleo and Dev sign at once, and each watches the other.
          {.cast = {{{ana, mark("D3")}}, {{cleo, mark("B1")}}, {{dev, mark("D1")}}},
           .lines = {{cleo, {dev}}, {dev, {cleo, ana}}},
           .walk_ms = 2000},
      }};

  print_obstacles("The sketch doesn't work as it stands:", explain(scene, theater));
  std::puts("");
  rehearse(scene, theater);

  std::puts("\nNow the director pins Ana and Ben to their opening marks.");
  scene.moments[0].cast[0].is_mark_pinned = scene.moments[0].cast[1].is_mark_pinned = true;
  rehearse(scene, theater);

  calm_a_talk(scene, theater);
}
