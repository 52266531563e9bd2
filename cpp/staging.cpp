// Carries values between staging.hpp and the C interface that's generated from the library.
#include "staging.hpp"

#include <stdexcept>
#include <utility>

#include "staging.h"

// A test may build this file with a clock of its own.
#ifndef STAGING_CLOCK
#define STAGING_CLOCK std::chrono::steady_clock
#endif

namespace staging {
namespace {

using Clock = STAGING_CLOCK;

#define SAME_CASE(Type, name) static_assert(int(Type::name) == staging_##Type##_##name)
SAME_CASE(Facing, downstage); SAME_CASE(Facing, down_left); SAME_CASE(Facing, left);
SAME_CASE(Facing, up_left); SAME_CASE(Facing, upstage); SAME_CASE(Facing, up_right);
SAME_CASE(Facing, right); SAME_CASE(Facing, down_right);
SAME_CASE(Sight, clear); SAME_CASE(Sight, hands_hidden); SAME_CASE(Sight, face_hidden);
SAME_CASE(Sight, signer_turned_away); SAME_CASE(Sight, viewer_turned_away); SAME_CASE(Sight, too_far);

Placement from_c(const staging_Placement &p) { return {p.actor, p.mark, Facing(p.facing)}; }

Viewer from_c(const staging_Viewer &viewer) {
  if (viewer.kind == staging_Viewer_seat) return Seat{viewer.seat};
  return from_c(viewer.actor);
}

std::vector<Bystander> from_c(const staging_Bystander *data, size_t size) {
  std::vector<Bystander> bystanders;
  bystanders.reserve(size);
  for (const auto &each : std::span(data, size)) bystanders.push_back({each.actor, each.mark});
  return bystanders;
}

staging_Placement to_c(const Placement &p) { return {p.actor, p.mark, staging_Facing(p.facing)}; }

bool is_position(std::int64_t number) { return 0 <= number && number <= std::int64_t(1) << 56; }
bool is_facing(Facing facing) { return Facing::downstage <= facing && facing <= Facing::down_right; }

std::invalid_argument mistake(size_t at, Actor actor, const std::string &what) {
  return std::invalid_argument("moments[" + std::to_string(at) + "]: actor " + std::to_string(actor) + " " + what);
}

// Refuses a number that the C interface can't carry. The library finds a scene's other mistakes.
void check_numbers(const Moment &moment, size_t at) {
  using std::to_string;
  auto refuse = [&](Actor actor, const std::string &what) { throw mistake(at, actor, what); };
  auto check_actor = [&](Actor actor) {
    if (!is_position(actor)) refuse(actor, "isn't one of the scene's actors");
  };

  for (const Role &role : moment.cast) {
    auto [actor, mark, facing] = role.sketch;
    check_actor(actor);
    if (!is_position(mark)) refuse(actor, "is sketched on mark " + to_string(mark) + ", which the scene doesn't have");
    if (!is_facing(facing)) {
      refuse(actor, "is sketched with facing " + to_string(int(facing)) + ", which isn't one of the eight");
    }
  }
  for (const Line &line : moment.lines) {
    check_actor(line.signer);
    for (Actor actor : line.cued) check_actor(actor);
  }
}

// Returns the refusal of a start's moment, if it has a number that the C interface can't carry.
std::optional<std::invalid_argument> bad_number_in(const std::vector<Placement> &placed, size_t at) {
  using std::to_string;
  for (auto [actor, mark, facing] : placed) {
    if (!is_position(actor)) return mistake(at, actor, "is in the start but not in the cast");
    if (!is_position(mark)) {
      return mistake(at, actor, "is on mark " + to_string(mark) + " in the start, which the scene doesn't have");
    }
    if (!is_facing(facing)) {
      return mistake(at, actor, "has facing " + to_string(int(facing)) + " in the start, which isn't one of the eight");
    }
  }
  return std::nullopt;
}

// A start, as far as its first moment with a bad number. The library refuses that moment as missing,
// unless it finds an earlier mistake. A moment that the scene lacks is refused whatever it has.
struct LentStart {
  std::vector<std::vector<staging_Placement>> placements;
  std::vector<staging_PlacementList> moments;
  std::optional<std::invalid_argument> bad_number;

  LentStart(const Scene &scene, const std::vector<std::vector<Placement>> &start) {
    for (size_t at = 0; at < start.size(); at++) {
      auto &placed = placements.emplace_back();
      if (at < scene.moments.size()) {
        bad_number = bad_number_in(start[at], at);
        if (bad_number) return;
        for (const Placement &placement : start[at]) placed.push_back(to_c(placement));
      }
      moments.push_back({placed.data(), placed.size(), 0});
    }
  }
};

// One use of the library. The scene's context points here, and all that the library returns lives
// in `heap`, which is freed at once however the use ends.
class Call {
public:
  const StageModel &model;
  const Clock::time_point start = Clock::now();
  const std::chrono::milliseconds time_limit;
  staging_Scene scene = {};
  staging_Heap heap = {};

  Call(const Scene &from, const StageModel &model, std::chrono::milliseconds time_limit)
      : model(model), time_limit(time_limit) {
    for (const Moment &moment : from.moments) {
      check_numbers(moment, moments.size());

      auto &cast = casts.emplace_back();
      for (const Role &role : moment.cast) {
        cast.push_back({to_c(role.sketch), role.is_mark_pinned, role.is_facing_pinned, role.is_held});
      }

      auto &signed_lines = lines.emplace_back();
      for (const Line &line : moment.lines) {
        signed_lines.push_back({line.signer, {const_cast<Actor *>(line.cued.data()), line.cued.size(), 0}});
      }

      moments.push_back({.cast = {cast.data(), cast.size(), 0},
                         .lines = {signed_lines.data(), signed_lines.size(), 0},
                         .walk_ms = moment.walk_ms});
    }

    scene = {.context = reinterpret_cast<std::uintptr_t>(this),
             .actors = lend(from.actors),
             .marks = lend(from.marks),
             .seats = lend(from.seats),
             .moments = {moments.data(), moments.size(), 0},
             .turn_cost_ms = from.turn_cost_ms,
             .cross_cost_ms = from.cross_cost_ms};
  }

  Call(const Call &) = delete;
  ~Call() { staging_free_heap(&heap); }

  static const Call &of(std::uint64_t context) { return *reinterpret_cast<const Call *>(context); }

  static void check(staging_TryStatus status) {
    if (status != staging_RETURNED) throw std::runtime_error(staging_stopped());
  }

  [[noreturn]] void refuse(const staging_BadScene &bad) {
    staging_Text text;
    check(staging_try_describe_mistake(&heap, &bad, &text));
    throw std::invalid_argument(std::string(text.data, text.size));
  }

  [[noreturn]] void refuse(const staging_BadStart &bad) {
    staging_Text text;
    check(staging_try_describe_misfit(&heap, &bad, &text));
    throw std::invalid_argument(std::string(text.data, text.size));
  }

  std::vector<Obstacle> obstacles(const staging_ObstacleList &list) {
    staging_TextList texts;
    check(staging_try_sentences(&heap, &scene, {list.data, list.size}, &texts));

    std::vector<Obstacle> all;
    for (size_t at = 0; at < list.size; at++) {
      all.push_back(obstacle(list.data[at], std::string(texts.data[at].data, texts.data[at].size)));
    }
    return all;
  }

  Staging staged(const staging_Staging &from) {
    Staging staged = {.moments = {}, .cost = from.cost, .is_closest = from.is_closest};
    for (const staging_PlacementList &moment : std::span(from.moments.data, from.moments.size)) {
      auto &placed = staged.moments.emplace_back();
      for (const auto &placement : std::span(moment.data, moment.size)) placed.push_back(from_c(placement));
    }

    const auto &crosses = from.added_crosses;
    staging_TextList texts;
    check(staging_try_cross_sentences(&heap, &scene, {crosses.data, crosses.size}, &texts));
    for (size_t at = 0; at < crosses.size; at++) {
      const auto &cross = crosses.data[at];
      std::string text(texts.data[at].data, texts.data[at].size);
      staged.added_crosses.push_back({cross.moment, cross.actor, cross.from, cross.to, text});
    }
    return staged;
  }

private:
  // The arrays that `scene` points into. An inner vector's items stay put as the outer one grows.
  std::vector<std::vector<staging_Text>> names;
  std::vector<std::vector<staging_Role>> casts;
  std::vector<std::vector<staging_Line>> lines;
  std::vector<staging_SceneMoment> moments;

  staging_TextList lend(const std::vector<std::string> &from) {
    auto &texts = names.emplace_back();
    for (const std::string &name : from) texts.push_back({name.data(), name.size(), 0});
    return {texts.data(), texts.size(), 0};
  }

  static Obstacle obstacle(const staging_Obstacle &from, std::string text) {
    switch (from.kind) {
    case staging_Obstacle_shared_mark: {
      const auto &shared = from.shared_mark;
      return {shared.moment, SharedMark{shared.mark, shared.first, shared.second}, text};
    }
    case staging_Obstacle_lost_line: {
      const auto &lost = from.lost_line;
      auto blockers = from_c(lost.blockers.data, lost.blockers.size);
      return {lost.moment, LostLine{from_c(lost.viewer), from_c(lost.signer), Sight(lost.sight), blockers}, text};
    }
    case staging_Obstacle_long_walk: {
      const auto &walk = from.long_walk;
      auto needed = walk.needed_ms.is_some ? std::optional(walk.needed_ms.value) : std::nullopt;
      return {walk.moment, LongWalk{walk.actor, walk.from, walk.to, needed}, text};
    }
    case staging_Obstacle_pinned_mark:
      return {from.pinned_mark.moment, PinnedMark{from_c(from.pinned_mark.sketch)}, text};
    case staging_Obstacle_pinned_facing:
      return {from.pinned_facing.moment, PinnedFacing{from_c(from.pinned_facing.sketch)}, text};
    case staging_Obstacle_too_few_marks:
      return {from.too_few_marks, TooFewMarks{}, text};
    case staging_Obstacle_broken_hold: {
      const auto &hold = from.broken_hold;
      return {hold.moment, BrokenHold{hold.actor, hold.from, hold.to}, text};
    }
    }
    throw std::logic_error("unknown kind of obstacle");
  }
};

}  // namespace

Outcome stage(const Scene &scene, const StageModel &model, std::chrono::milliseconds time_limit) {
  Call call(scene, model, time_limit);
  staging_OutcomeOrBadScene result;
  Call::check(staging_try_stage(&call.heap, &call.scene, &result));
  if (result.kind == staging_OutcomeOrBadScene_failed) call.refuse(result.failed);

  switch (result.ok.kind) {
  case staging_Outcome_staged: return call.staged(result.ok.staged);
  case staging_Outcome_impossible: return Impossible{call.obstacles(result.ok.impossible)};
  case staging_Outcome_out_of_time: return OutOfTime{call.obstacles(result.ok.out_of_time)};
  }
  throw std::logic_error("unknown kind of outcome");
}

Staging stage_from(const Scene &scene, const StageModel &model, std::chrono::milliseconds time_limit,
                   const std::vector<std::vector<Placement>> &start) {
  Call call(scene, model, time_limit);
  LentStart lent(scene, start);
  staging_StagingOrBadSceneOrBadStart result;
  Call::check(staging_try_stage_from(&call.heap, &call.scene, {lent.moments.data(), lent.moments.size()}, &result));
  if (result.kind == staging_StagingOrBadSceneOrBadStart_ok) return call.staged(result.ok);

  if (result.failed.kind == staging_BadSceneOrBadStart_BadScene) call.refuse(result.failed.BadScene);
  if (lent.bad_number && result.failed.BadStart.misfit == staging_Misfit_missing_moment) throw *lent.bad_number;
  call.refuse(result.failed.BadStart);
}

std::vector<Obstacle> explain(const Scene &scene, const StageModel &model) {
  Call call(scene, model, {});
  staging_ObstacleListOrBadScene result;
  Call::check(staging_try_explain(&call.heap, &call.scene, &result));
  if (result.kind == staging_ObstacleListOrBadScene_failed) call.refuse(result.failed);
  return call.obstacles(result.ok);
}

}  // namespace staging

// The operations that the library calls.

staging_Sight staging_StageModel_look(uint64_t context, int64_t moment, const staging_Viewer *viewer,
                                      const staging_Placement *signer, staging_BystanderSlice bystanders) {
  using namespace staging;
  auto others = from_c(bystanders.data, bystanders.size);
  Sight sight = Call::of(context).model.look(moment, from_c(*viewer), from_c(*signer), others);

  // The library stops at a byte that's no Sight, so a larger number mustn't wrap round to one.
  return std::in_range<staging_Sight>(int(sight)) ? staging_Sight(sight) : UINT8_MAX;
}

staging_U32OrNone staging_StageModel_walk_time(uint64_t context, int64_t moment, int64_t actor, int64_t from,
                                               int64_t to) {
  auto ms = staging::Call::of(context).model.walk_time(moment, actor, from, to);
  return {.is_some = ms.has_value(), .value = ms.value_or(0)};
}

bool staging_SearchTime_has_time_left(uint64_t context) {
  // This compares milliseconds, since the largest limit would overflow in the clock's own unit.
  const auto &call = staging::Call::of(context);
  return std::chrono::duration_cast<std::chrono::milliseconds>(staging::Clock::now() - call.start) < call.time_limit;
}
