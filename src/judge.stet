// Decides what a frame shows, by comparing it with its neighbors in time.
import ./comparison { Comparison, never_outshines }
import ./grid { Grid }
import ./streaks

// A frame is `alone` if there was nothing to compare it with, so nobody knows what it shows.
pub table Verdict | is_event: Bool | is_dull: Bool {
  quiet           | false          | true
  gradual         | false          | true
  streak          | true           | false
  sudden          | true           | false
  alone           | false          | false
}

// A streak is at least `streak_cells` touching cells, each more than `threshold` too bright, that
// aren't only twinkling.
pub data Sensitivity { threshold: u16, streak_cells: Int }

// `before` and `after` are in order of time. Either is empty at an end of the night.
pub fn judge(before: [Grid], frame: Grid, after: [Grid], sensitivity: Sensitivity) -> Verdict {
  require before.all(other => other.has_shape_of(frame))
  require after.all(other => other.has_shape_of(frame))
  claim (result is :alone) == (before.is_empty() and after.is_empty())

  // A sky in which nothing fades afterward, or nothing has brightened, has no streak.
  claim if sensitivity.streak_cells >= 1
      and (never_outshines(frame, before) or never_outshines(frame, after)) {
    result is not :streak
  }

  if before.is_empty() and after.is_empty() { return :alone }
  compared = Comparison.of(before, frame, after, sensitivity.threshold)
  lit = compared.lit_cells()
  least_cells = sensitivity.streak_cells

  // A frame may pass several of these tests, so their order decides its kind. A flash comes first,
  // since its lit cells make a patch too.
  if 4 * lit.rises.size > frame.cells.size { return :sudden }

  // This comes before a jump, since a bright meteor can lift the whole frame's mean.
  if streaks.has_lit_streak(frame, lit, least_cells) { return :streak }
  if compared.whole_sky.has_jumped() { return :sudden }

  // These come after a jump, since a floodlight that fades or soon goes out can pass them too.
  if compared.has_all_neighbors() {
    if streaks.has_train(frame, compared.fading_cells(), least_cells) { return :streak }
    if streaks.has_partly_lit_streak(compared, lit, least_cells) { return :streak }
  }

  if compared.whole_sky.is_changing() { :gradual } else { :quiet }
}
