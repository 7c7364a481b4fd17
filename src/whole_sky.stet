// How the brightness of the whole sky changes around one frame.
import ./grid { Grid }

// `levels` has the mean brightness of the frame and its neighbors, in order of time, and `at` is
// the frame's own position.
pub data WholeSky { levels: List<Int>, at: Int, threshold: Int }

pub fn WholeSky.around(before: [Grid], frame: Grid, after: [Grid], threshold: Int) -> WholeSky {
  levels = before.map(other => other.mean()) + [frame.mean()] + after.map(other => other.mean())
  WholeSky { levels, at: before.size, threshold }
}

// In a steady dusk or dawn, the frame at that end of the night outshines all its neighbors. Returns
// by how much it outshines the second nearest, since that's the one that its cells have to beat.
pub fn WholeSky.twilight(self) -> Int {
  claim result >= 0
  claim if 0 < @at < @levels.size - 1 { result == 0 }

  // One step can't be told from a flash.
  if 0 < @at < @levels.size - 1 or @levels.size < 3 { return 0 }
  rising = if @at == 0 { @levels.reversed() } else { copy @levels }
  steps = List.filled_by(rising.size - 1, i => rising[i + 1] - rising[i])
  2 * max(steps.min() else panic("there are at least two steps"), 0)
}

// Whether the sky is lit up for just the two frames after this one.
pub fn WholeSky.is_lightning_next(self) -> Bool {
  [now, first, second, third] = @levels[@at..] else return false
  min(first, second) - now > @threshold and third - now <= @threshold
}

// Whether the sky has changed since the frame before, far more than it does between the other
// frames. The return to normal after a flash doesn't count.
pub fn WholeSky.has_jumped(self) -> Bool {
  if @at == 0 { return false }
  var other_steps = List<Int>()
  for i in 1..@levels.size {
    if i != @at { other_steps.push((@levels[i] - @levels[i - 1]).abs()) }
  }

  step = (@levels[@at] - @levels[@at - 1]).abs()
  usual_step = if other_steps.is_empty() { 0 } else { median(other_steps) }
  step > @threshold + 2 * usual_step and (@levels[@at] - median(@levels[..@at])).abs() > @threshold
}

// Noise cancels out in a mean, so a far smaller change shows there than in one cell.
pub fn WholeSky.is_changing(self) -> Bool {
  (median(@levels[@at..]) - median(@levels[..@at + 1])).abs() > @threshold / 32
}

fn median(values: [Int]) -> Int { values.sorted()[(values.size - 1) / 2] }
