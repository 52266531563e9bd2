// The sample model, for tests that count its questions between readings of StepClock.
#pragma once

#include "step_clock.hpp"
#include "theater.hpp"

struct CountingTheater : Theater {
  staging::Sight look(std::int64_t moment, const staging::Viewer &viewer, const staging::Placement &signer,
                      std::span<const staging::Bystander> bystanders) const override {
    StepClock::questions++;
    return Theater::look(moment, viewer, signer, bystanders);
  }

  std::optional<staging::Milliseconds> walk_time(std::int64_t moment, staging::Actor actor, staging::Mark from,
                                                 staging::Mark to) const override {
    StepClock::questions++;
    return Theater::walk_time(moment, actor, from, to);
  }
};
