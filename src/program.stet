// The steps to key into the controller.
import ./grouping { Split }
import ./kiln { Controller, Kiln }
import ./limits { Limit, is_within_limits }
import ./merging { MergeLimits, Percent }
import ./schedule { Schedule, Step }

// One of the controller's steps, and the written steps that it stands for.
pub data Segment { keyed: Step, written: List<Step> }

pub type Program { pub readonly segments: List<Segment> }

pub type Refusal = beyond_limit(Step, Limit) | too_many_steps(Shortfall)

// Why merging wasn't enough, and a tolerance at which it would be.
pub data Shortfall { splits: List<Split>, tolerance_needed: Percent? }

pub fn Program.fit(
  schedule: Schedule,
  kiln: Kiln,
  controller: Controller,
  tolerance: Percent,
) -> Program {
  claim if succeeds { result.segments.size <= controller.steps }
  claim if succeeds {
    every segment in result.segments { is_within_limits(segment.keyed, kiln, controller) }
  }

  steps = schedule.steps
  for step in steps {
    if limits.broken_limit(step, kiln, controller) is some(limit) {
      fail Refusal.beyond_limit(step, limit)
    }
  }

  // Every slot is used, so that nothing is merged that doesn't have to be.
  merge_limits = MergeLimits { tolerance, max_hold: controller.max_hold }
  starts = grouping.best_starts(steps, min(steps.size, controller.steps), merge_limits)
    else fail Refusal.too_many_steps(Shortfall {
      splits: grouping.fewest_splits(steps, merge_limits),
      tolerance_needed: grouping.tolerance_needed(steps, controller.steps, merge_limits),
    })

  var segments = List<Segment>()
  for index, start in starts {
    written = steps[start..(starts.get(index + 1) else steps.size)]
    keyed = merging.merge(written, merge_limits) catch _ {
      panic("the search only joins what merges")
    }

    segments.push(Segment { keyed, written })
  }

  Program { segments }
}
