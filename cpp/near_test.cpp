// Compares searches that are cut short at 5 s with a solver that tries every arrangement of the three rows
// where the sketch is. That takes some 20 s for each talk. Its arguments are the first and last seed.
#include <array>
#include <bit>
#include <map>

#include "check.hpp"
#include "talk.hpp"

namespace {

constexpr int cast = 5, marks = 3 * columns, arrangements = marks * marks * marks * marks * marks;
constexpr std::int64_t never = std::int64_t(1) << 60;

// An arrangement is a number with one digit for each actor's mark.
std::array<int, cast> marks_of(int arrangement) {
  std::array<int, cast> placed;
  for (int &mark : placed) mark = arrangement % marks, arrangement /= marks;
  return placed;
}

// The marks on which a bystander loses this view, as bits. In this theater it never takes two.
int blocking(const Theater &theater, const Viewer &viewer, const Placement &signer) {
  if (theater.look(0, viewer, signer, {}) != Sight::clear) return ~0;
  int bits = 0;
  for (int mark = 0; mark < marks; mark++) {
    Bystander other = {2, mark};
    if (theater.look(0, viewer, signer, {&other, 1}) != Sight::clear) bits |= 1 << mark;
  }
  return bits;
}

// For each arrangement, the fewest eighths of a turn that keep a line visible, or -1 if none do.
std::vector<std::int8_t> least_turns(const Theater &theater, Actor signer, Actor cued) {
  auto placed = [](Actor actor, int spot) { return Placement{actor, spot / 8, Facing(spot % 8)}; };
  std::vector<int> from_seats(marks * 8), from_cued;
  for (int spot = 0; spot < marks * 8; spot++) {
    for (int seat = 0; seat < std::ssize(theater.seats); seat++) from_seats[spot] |= blocking(theater, Seat{seat}, placed(0, spot));
    for (int other = 0; other < marks * 8; other++) from_cued.push_back(blocking(theater, placed(1, other), placed(0, spot)));
  }

  std::vector<std::int8_t> turns(arrangements, -1);
  for (int arrangement = 0; arrangement < arrangements; arrangement++) {
    auto on = marks_of(arrangement);
    unsigned taken = 0;
    for (int mark : on) taken |= 1 << mark;
    if (std::popcount(taken) < cast) continue;

    unsigned others = taken ^ (1 << on[signer]), bystanders = others ^ (1 << on[cued]);
    for (int a = 0; a < 8; a++) {
      int spot = on[signer] * 8 + a;
      if (from_seats[spot] & others) continue;
      for (int b = 0; b < 8; b++) {
        if (from_cued[spot * marks * 8 + on[cued] * 8 + b] & bystanders) continue;
        int eighths = std::min(a, 8 - a) + std::min(b, 8 - b);
        if (turns[arrangement] < 0 || eighths < turns[arrangement]) turns[arrangement] = eighths;
      }
    }
  }
  return turns;
}

std::int64_t least_cost(const Talk &talk) {
  const auto &[theater, scene] = talk;
  static std::map<std::pair<Actor, Actor>, std::vector<std::int8_t>> turns_for;
  Milliseconds walk[marks][marks];
  for (int from = 0; from < marks; from++) {
    for (int to = 0; to < marks; to++) walk[from][to] = *theater.walk_time(0, 0, from, to);
  }

  std::vector<std::int64_t> costs(arrangements), before;
  for (size_t at = 0; at < scene.moments.size(); at++) {
    const Moment &moment = scene.moments[at];
    for (int actor = 0, digit = 1; at > 0 && actor < cast; actor++, digit *= marks) {
      if (moment.cast[actor].is_held) continue;
      bool is_added = moment.cast[actor].sketch.mark == scene.moments[at - 1].cast[actor].sketch.mark;
      std::int64_t price = is_added ? scene.cross_cost_ms : 0;
      before = costs;
      for (int high = 0; high < arrangements; high += digit * marks) {
        for (int from = 0; from < marks; from++) {
          for (int to = 0; to < marks; to++) {
            if (walk[from][to] > moment.walk_ms) continue;
            auto *start = &before[high + from * digit], *end = &costs[high + to * digit];
            for (int low = 0; low < digit; low++) end[low] = std::min(end[low], start[low] + price);
          }
        }
      }
    }

    Actor signer = moment.lines[0].signer, cued = moment.lines[0].cued[0];
    auto &turns = turns_for[{signer, cued}];
    if (turns.empty()) turns = least_turns(theater, signer, cued);
    for (int arrangement = 0; arrangement < arrangements; arrangement++) {
      auto on = marks_of(arrangement);
      std::int64_t cost = costs[arrangement] + turns[arrangement] * std::int64_t(scene.turn_cost_ms);
      for (int actor = 0; actor < cast; actor++) cost += walk[moment.cast[actor].sketch.mark][on[actor]];
      costs[arrangement] = turns[arrangement] < 0 ? never : std::min(cost, never);
    }
  }
  return std::ranges::min(costs);
}

}  // namespace

int main(int count, char **arguments) {
  CHECK(count == 3);
  int first = std::atoi(arguments[1]), last = std::atoi(arguments[2]);
  double total = 0;
  for (int seed = first; seed <= last; seed++) {
    Talk talk = crowded_talk(seed);
    auto staged = std::get<Staging>(stage(talk.scene, talk.theater, std::chrono::seconds(5)));
    std::int64_t least = least_cost(talk);
    std::printf("talk %d: %ld, against %ld\n", seed, long(staged.cost), long(least));
    std::fflush(stdout);
    CHECK(staged.cost <= least * (staged.is_closest ? 1 : 1.15));
    total += std::max(1.0, double(staged.cost) / least);
  }
  CHECK(total <= 1.02 * (last - first + 1));
}
