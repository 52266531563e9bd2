// The staging library's C++ interface. Actors, marks and seats are positions in a Scene's lists.
#pragma once

#include <chrono>
#include <cstdint>
#include <optional>
#include <span>
#include <string>
#include <variant>
#include <vector>

namespace staging {

using Actor = std::int64_t;
using Mark = std::int64_t;
using Milliseconds = std::uint32_t;

// Left and right are the actor's own, as they face the house.
enum class Facing { downstage, down_left, left, up_left, upstage, up_right, right, down_right };

struct Placement {
  Actor actor;
  Mark mark;
  Facing facing = Facing::downstage;
  bool operator==(const Placement &) const = default;
};

// An actor who's on stage in a moment, and where the director would like them.
struct Role {
  Placement sketch;
  bool is_mark_pinned = false;
  bool is_facing_pinned = false;
  bool is_held = false;  // They have to be on the same mark as in the moment before, whichever that is.
};

struct Line {
  Actor signer;
  std::vector<Actor> cued = {};  // The actors who have to see it.
};

struct Moment {
  std::vector<Role> cast;
  std::vector<Line> lines = {};
  Milliseconds walk_ms = 0;  // The time that actors have to get here from the moment before.
};

struct Scene {
  std::vector<std::string> actors, marks;  // Names are UTF-8.
  std::vector<std::string> seats;          // Every line has to be visible from these.
  std::vector<Moment> moments;
  Milliseconds turn_cost_ms = 250;  // An eighth of a turn counts as this much walking.
  Milliseconds cross_cost_ms = 0;   // So does each added cross.
};

struct Seat { std::int64_t index; };
using Viewer = std::variant<Seat, Placement>;
struct Bystander { Actor actor; Mark mark; };

enum class Sight { clear, hands_hidden, face_hidden, signer_turned_away, viewer_turned_away, too_far };

// What the rehearsal tool knows about its stage. During a call of the library, the same question
// has to get the same answer. On Linux a method may throw, which passes through to the caller.
class StageModel {
public:
  virtual ~StageModel() = default;

  // Says what `viewer` sees of `signer`, if the only others on stage are `bystanders`. The search
  // asks about stages that are partly filled, so adding a bystander must never clear a view. Two
  // actors may be on one mark, even the signer and the viewer, as they can be in a sketch.
  virtual Sight look(std::int64_t moment, const Viewer &viewer, const Placement &signer,
                     std::span<const Bystander> bystanders) const = 0;

  // Says how long an actor takes between two different marks, on the way into `moment`, if they can
  // get there at all. This also measures distance from the sketch, so it's asked about moment 0, and
  // about actors who weren't in the moment before. To learn that an actor can't move at all, the
  // search may ask about every pair of marks. A mark with no route from the sketched one may still be
  // used, so pin someone who can't move.
  virtual std::optional<Milliseconds> walk_time(std::int64_t moment, Actor actor, Mark from, Mark to) const = 0;
};

struct SharedMark { Mark mark; Actor first, second; };
struct LostLine {
  Viewer viewer;
  Placement signer;
  Sight sight;
  std::vector<Bystander> blockers;  // It's empty if the line is lost even on an empty stage.
};
struct LongWalk { Actor actor; Mark from, to; std::optional<Milliseconds> needed_ms; };
struct PinnedMark { Placement sketch; };
struct PinnedFacing { Placement sketch; };
struct TooFewMarks {};
struct BrokenHold { Actor actor; Mark from, to; };

struct Obstacle {
  std::int64_t moment;
  std::variant<SharedMark, LostLine, LongWalk, PinnedMark, PinnedFacing, TooFewMarks, BrokenHold> cause;
  std::string text;  // One sentence for the director, which counts moments from 1.
};

// An actor changes marks on the way into `moment`, though the sketch keeps them on one.
struct AddedCross {
  std::int64_t moment;
  Actor actor;
  Mark from, to;
  std::string text;  // One sentence for the prompt book, which counts moments from 1.
};

struct Staging {
  std::vector<std::vector<Placement>> moments;  // Each is in the order of its cast.
  std::int64_t cost;                            // The distance from the sketch, plus the added crosses' price.
  bool is_closest;                              // It's false if the time ran out before that was sure.
  std::vector<AddedCross> added_crosses = {};   // In order of moment, and then of that moment's cast.
};

// No staging exists. The obstacles name demands that can't all be met, with an example of each.
struct Impossible { std::vector<Obstacle> obstacles; };

// No staging was found in time, and one may well exist. The obstacles are a recent dead end's.
struct OutOfTime { std::vector<Obstacle> obstacles; };

using Outcome = std::variant<Staging, Impossible, OutOfTime>;

// These functions throw std::invalid_argument if the scene makes no sense, and std::runtime_error if
// the library had to stop, as it does at a name that isn't UTF-8 or a model that contradicts itself.
// They keep no state, so several threads may call them at once.

// Looks for a staging that's close to the scene's sketch.
Outcome stage(const Scene &scene, const StageModel &model, std::chrono::milliseconds time_limit);

// Looks for a staging that costs less than `start`, and gives that back if it finds none, even with no
// time at all. A sketch that works is preferred to any start. `start` is laid out as a Staging's moments
// are, and has to keep every rule. If it doesn't, std::invalid_argument names the first moment that's wrong.
Staging stage_from(const Scene &scene, const StageModel &model, std::chrono::milliseconds time_limit,
                   const std::vector<std::vector<Placement>> &start);

// Returns all that's wrong with the sketch as it stands. A lost line has an obstacle for each actor
// or group that hides it, one after another, and would be seen with all of those off the stage.
std::vector<Obstacle> explain(const Scene &scene, const StageModel &model);

}  // namespace staging
