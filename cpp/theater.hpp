// A sample stage model, such as a rehearsal tool would keep. Lengths are in meters, x runs toward
// stage left, and y runs upstage from the front edge. Actors and pillars are upright cylinders.
#pragma once

#include <algorithm>
#include <cmath>
#include <numbers>

#include "staging.hpp"

class Theater : public staging::StageModel {
public:
  struct Point { double x, y, z = 0; };
  struct Body { double height, speed; };  // Speed is in meters per second, and 0 for someone who can't move.
  struct Cylinder { Point base; double radius, height; };

  std::vector<Point> marks;
  std::vector<Point> seats;  // Each is where the eyes are.
  std::vector<Body> actors;
  std::vector<Cylinder> pillars;

  // Lays marks out in rows, and returns their names. The letter counts from the house's left, and
  // the number from the front.
  std::vector<std::string> tape_grid(int columns, int rows, double spacing) {
    std::vector<std::string> names;
    for (int row = 0; row < rows; row++) {
      for (int column = 0; column < columns; column++) {
        marks.push_back({(column - (columns - 1) / 2.0) * spacing, (row + 0.5) * spacing});
        names.push_back(char('A' + column) + std::to_string(row + 1));
      }
    }
    return names;
  }

  staging::Sight look(std::int64_t, const staging::Viewer &viewer, const staging::Placement &signer,
                      std::span<const staging::Bystander> bystanders) const override {
    using staging::Sight;
    auto *watcher = std::get_if<staging::Placement>(&viewer);
    Point eye = watcher ? face_of(*watcher) : seats[std::get<staging::Seat>(viewer).index];
    Point face = face_of(signer);

    if (distance(eye, face) > reading_distance) return Sight::too_far;
    if (watcher && !is_within(field_of_view, eye, watcher->facing, face)) return Sight::viewer_turned_away;
    if (!is_within(reading_angle, face, signer.facing, eye)) return Sight::signer_turned_away;

    auto is_hidden = [&](Point target) {
      auto hides = [&](const Cylinder &cylinder) { return crosses(eye, target, cylinder); };
      return std::ranges::any_of(pillars, hides) || std::ranges::any_of(bystanders, [&](auto other) {
        return hides({marks[other.mark], body_radius, actors[other.actor].height});
      });
    };

    if (is_hidden(hand_of(signer, -1)) || is_hidden(hand_of(signer, 1))) return Sight::hands_hidden;
    return is_hidden(face) ? Sight::face_hidden : Sight::clear;
  }

  std::optional<staging::Milliseconds> walk_time(std::int64_t, staging::Actor actor, staging::Mark from,
                                                 staging::Mark to) const override {
    double ms = std::round(1000 * distance(marks[from], marks[to]) / actors[actor].speed);
    if (!(ms >= 0 && ms <= UINT32_MAX)) return std::nullopt;
    return staging::Milliseconds(ms);
  }

private:
  static constexpr double body_radius = 0.25, reading_distance = 18;

  // These are cosines of the widest angles from straight ahead: about 70 and 80 degrees.
  static constexpr double field_of_view = 0.34, reading_angle = 0.17;

  static double distance(Point a, Point b) { return std::sqrt((a.x - b.x) * (a.x - b.x) + (a.y - b.y) * (a.y - b.y)); }

  static Point ahead(staging::Facing facing) {
    constexpr double d = std::numbers::sqrt2 / 2;
    constexpr Point directions[] = {{0, -1}, {d, -d}, {1, 0}, {d, d}, {0, 1}, {-d, d}, {-1, 0}, {-d, -d}};
    return directions[int(facing)];
  }

  static bool is_within(double cosine, Point from, staging::Facing facing, Point to) {
    return ahead(facing).x * (to.x - from.x) + ahead(facing).y * (to.y - from.y) >= cosine * distance(from, to);
  }

  // Says whether a ray is inside a cylinder where it passes nearest to its axis.
  static bool crosses(Point from, Point to, const Cylinder &cylinder) {
    double dx = to.x - from.x, dy = to.y - from.y;
    double along = ((cylinder.base.x - from.x) * dx + (cylinder.base.y - from.y) * dy) / (dx * dx + dy * dy);
    if (!(along > 0 && along < 1)) return false;
    Point nearest = {from.x + along * dx, from.y + along * dy, from.z + along * (to.z - from.z)};
    return nearest.z < cylinder.height && distance(nearest, cylinder.base) < cylinder.radius;
  }

  Point face_of(const staging::Placement &placed) const {
    return {marks[placed.mark].x, marks[placed.mark].y, actors[placed.actor].height - 0.12};
  }

  // The hands are in front of the chest, one to each side.
  Point hand_of(const staging::Placement &signer, int side) const {
    Point face = face_of(signer), front = ahead(signer.facing);
    return {face.x + 0.3 * front.x - 0.2 * side * front.y, face.y + 0.3 * front.y + 0.2 * side * front.x, face.z - 0.35};
  }
};
