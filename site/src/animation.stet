// Eases the picture toward where the rules say that everything is.
import ./pulling
import ./scene/layout { Pose }

// Each frame is a blend of two poses that keep the cords' lengths, so it keeps them too.
pub var pose: Pose = layout.at_rest

live target = layout.pose_of(pulling.tackle)

// The time in which about two thirds of the remaining distance is covered.
const easing_ms = 130.0

// Puts everything back where a pull starts from, so that the next one is seen whole.
pub fn rewind() { @pose = layout.pose_of(pulling.start) }

task glide {
  restart on @target, pulling.pull_count

  if not Window.matches_media("(prefers-reduced-motion: reduce)") {
    var last_frame = await Window.next_frame()
    while is_far(@pose, @target) {
      now = await Window.next_frame()
      @pose = blend(@pose, @target, 1.0 - ((last_frame - now) / easing_ms).exp())
      last_frame = now
    }
  }

  @pose = @target
}

fn is_far(from: Pose, to: Pose) -> Bool {
  List.filled_by(from.size, i => to[i] - from[i]).any(gap => gap.abs() > 0.02)
}

fn blend(from: Pose, to: Pose, share: F64) -> Pose {
  List.filled_by(from.size, i => from[i] + (to[i] - from[i]) * share)
}
