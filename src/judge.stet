// Decides what a frame shows, by comparing it with its neighbors in time.
import ./frames { neighbor_count }
import ./grid { Grid }
import ./whole_sky { WholeSky }

// How many cells across a light can be, and still be seen to have moved. A wider one that shakes is
// taken for a streak, which only costs room.
const widest_moon = 16

// How many cells across a light can be, and still be taken to twinkle.
const widest_star = 4

// A frame is `alone` if there was nothing to compare it with, so nobody knows what it shows.
pub table Verdict | is_event: Bool | is_dull: Bool {
  quiet           | false          | true
  gradual         | false          | true
  streak          | true           | false
  sudden          | true           | false
  alone           | false          | false
}

// A streak is at least `streak_cells` touching cells, each more than `threshold` too bright, that
// aren't only twinkling.
pub data Sensitivity { threshold: u16, streak_cells: Int }

// `before` and `after` are in order of time. Either is empty at an end of the night.
pub fn judge(before: [Grid], frame: Grid, after: [Grid], sensitivity: Sensitivity) -> Verdict {
  require before.all(other => other.has_shape_of(frame))
  require after.all(other => other.has_shape_of(frame))
  claim (result is :alone) == (before.is_empty() and after.is_empty())

  // A sky in which nothing fades afterward, or nothing has brightened, has no streak.
  claim if sensitivity.streak_cells >= 1
      and (never_outshines(frame, before) or never_outshines(frame, after)) {
    result is not :streak
  }

  if before.is_empty() and after.is_empty() { return :alone }
  whole_sky = WholeSky.around(before, frame, after, sensitivity.threshold)
  least_rise = whole_sky.twilight() + sensitivity.threshold
  var lit = lit_cells(before, frame, after, least_rise, whole_sky.is_lightning_next())

  // Only lit cells are compared with the sky, so most frames need no median.
  sky = if lit.is_empty() { 0 } else { frame.median() }
  lit.retain((cell, rise) => not has_moved_here(before, frame, after, cell, rise, sky, least_rise))
  if 4 * lit.size > frame.cells.size { return :sudden }
  if shows_streak(frame, lit, sky, sensitivity.streak_cells) { return :streak }
  if whole_sky.has_jumped() { return :sudden }
  if before.size == neighbor_count
      and after.size == neighbor_count
      and (shows_train(before, frame, after, sensitivity)
        or shows_moving_streak(before, frame, after, lit, sky, sensitivity)) {
    return :streak
  }

  if whole_sky.is_changing() { :gradual } else { :quiet }
}

spec fn never_outshines(frame: Grid, side: [Grid]) -> Bool {
  not side.is_empty() and every other in side {
    other.cells.size == frame.cells.size
      and every cell, brightness in frame.cells { brightness <= other.cells[cell] }
  }
}

// Returns the cells that are brighter than they were before and than they are after, each with its
// rise, which is the lesser of those two amounts. A cell that's steadily brightening or fading
// never is, however quickly it changes.
fn lit_cells(
  before: [Grid],
  frame: Grid,
  after: [Grid],
  threshold: Int,
  has_flash_next: Bool,
) -> Map<Int, Int> {
  claim if threshold >= 0 and (never_outshines(frame, before) or never_outshines(frame, after)) {
    result.is_empty()
  }

  var lit = Map<Int, Int>()
  for cell, brightness in frame.cells {
    earlier = resting_brightness(before, before.last_items(2), cell, threshold)
    if Int(brightness) - earlier <= threshold { continue }
    var later = resting_brightness(after, after.first_items(2), cell, threshold)

    // Only the frame after a flash can show whether the cell has gone out.
    if has_flash_next { later = min(later, after[2].cells[cell]) }
    if Int(brightness) - later <= threshold { continue }
    lit[cell] = Int(brightness) - max(earlier, later)
  }

  lit
}

// A star or the moon that has moved by one cell is no new light. It's told from a streak that only
// passes it by the cell on its far side, which has lost much of what this one has gained.
fn has_moved_here(
  before: [Grid],
  frame: Grid,
  after: [Grid],
  cell: Int,
  rise: Int,
  sky: Int,
  threshold: Int,
) -> Bool {
  brightness = Int(frame.cells[cell])
  least_loss = max(threshold, rise / 2)
  least_light = min(sky, brightness - rise) + threshold
  unlit = before.last_where(other => brightness - other.cells[cell] > threshold)

  // In a night's first frame, a light can only be seen to move by leaving this cell.
  if unlit is none and brightness - usual_brightness(after, cell) <= threshold { return false }

  for direction in grid.directions {
    for distance in 1..=widest_moon {
      other = frame.cell_from(cell, direction, distance) else break
      (usual, now) = (background(before, after, other), Int(frame.cells[other]))
      if usual < brightness - threshold { break }

      // What only brightens afterward hasn't moved. The light has to be there just before this cell
      // came on, and to have dimmed since. In a first frame, it has to touch this cell already.
      if unlit is some(earlier) {
        least_dimming = min(threshold, (brightness - earlier.cells[cell]) / 2)
        if earlier.cells[other] <= least_light { break }
        if earlier.cells[other] - now <= least_dimming { continue }
      } else if distance == 1 and now <= least_light {
        break
      }

      if usual - now > least_loss { return true }
    }
  }

  false
}

fn background(before: [Grid], after: [Grid], cell: Int) -> Int {
  max(usual_brightness(before, cell), usual_brightness(after, cell))
}

// A light that goes out in one of the two `nearest` frames is over, even if another follows it. A
// smaller dip than the threshold is only noise.
fn resting_brightness(side: [Grid], nearest: [Grid], cell: Int, threshold: Int) -> Int {
  usual = usual_brightness(side, cell)
  dip = usual_brightness(nearest, cell)
  if usual - dip > threshold { dip } else { usual }
}

// Ignores the brightest of several frames, so that a streak that lingers doesn't hide itself. So a
// streak may stay in one place for three frames, and the middle one still shows it.
fn usual_brightness(side: [Grid], cell: Int) -> Int {
  claim side.is_empty()
    or any other in side { other.cells.get(cell) is some(level) and level <= result }

  var brightest = 0, second = 0
  for done, other in side {
    // `brightest` is at least the first frame's level,
    invariant done == 0 or (0 <= cell < side[0].cells.size and side[0].cells[cell] <= brightest)

    // and `second` at least the dimmer of the first two.
    invariant done <= 1
      or (cell < side[1].cells.size and min(side[0].cells[cell], side[1].cells[cell]) <= second)

    brightness = Int(other.cells[cell])
    second = max(second, min(brightest, brightness))
    brightest = max(brightest, brightness)
  }

  if side.size == 1 { brightest } else { second }
}

// Each patch is decided by itself, so a twinkling star excuses no other.
fn shows_streak(frame: Grid, lit: Map<Int, Int>, sky: Int, least_cells: Int) -> Bool {
  claim if lit.is_empty() { not result }

  patches(frame, lit.keys(), least_cells, cell => lit.has(cell))
    .any(patch => not is_twinkling(frame, patch, lit, sky))
}

// Whether a small light was already there, and has at most doubled its height above the sky.
fn is_twinkling(frame: Grid, patch: [Int], rises: Map<Int, Int>, sky: Int) -> Bool {
  frame.fits_in_square(patch, widest_star)
    and not patch.any(cell => more_than_doubles(frame, cell, rises[cell], sky))
}

fn more_than_doubles(frame: Grid, cell: Int, rise: Int, sky: Int) -> Bool {
  2 * rise > Int(frame.cells[cell]) - sky
}

// If each part of a moving streak glows for three frames, only its middle is lit, which may be too
// few cells. So its two ends count too, if that makes it too wide for a drifting star.
fn shows_moving_streak(
  before: [Grid],
  frame: Grid,
  after: [Grid],
  lit: Map<Int, Int>,
  sky: Int,
  sensitivity: Sensitivity,
) -> Bool {
  claim if lit.is_empty() { not result }

  middles = lit.keys().filter(cell => more_than_doubles(frame, cell, lit[cell], sky))
  large = patches(frame, middles, sensitivity.streak_cells, cell => {
    lit.has(cell)
      or glows_between(before[2], frame, after[2], cell, sensitivity.threshold)
      or glows_between(before[0], frame, after[0], cell, sensitivity.threshold)
  })

  large.any(patch => not frame.fits_in_square(patch, widest_star))
}

// Whether a cell has come on since the earlier frame, and is back as it was by the later one.
fn glows_between(earlier: Grid, frame: Grid, later: Grid, cell: Int, threshold: Int) -> Bool {
  (first, last) = (Int(earlier.cells[cell]), Int(later.cells[cell]))
  (first - last).abs() <= threshold and frame.cells[cell] - max(first, last) > threshold
}

// Whether a light that's too wide for a star has just come on, and fades in every frame afterward.
fn shows_train(before: [Grid], frame: Grid, after: [Grid], sensitivity: Sensitivity) -> Bool {
  claim if never_outshines(frame, before) or never_outshines(frame, after) { not result }

  var fading = Set<Int>()
  for cell, brightness in frame.cells {
    if before.all(other => Int(brightness) - other.cells[cell] > sensitivity.threshold)
        and brightness > after[0].cells[cell] > after[1].cells[cell] > after[2].cells[cell] {
      fading.add(cell)
    }
  }

  large = patches(frame, fading.keys(), sensitivity.streak_cells, cell => fading.has(cell))
  large.any(patch => not frame.fits_in_square(patch, widest_star))
}

// Returns the groups of touching cells that spread from `starts` over the cells that belong, of
// those that have at least `least_cells`.
fn patches(
  frame: Grid,
  starts: [Int],
  least_cells: Int,
  belongs: fn(Int) -> Bool,
) -> List<List<Int>> {
  claim if starts.is_empty() { result.is_empty() }

  var seen = Set<Int>(), found = List<List<Int>>()
  for start in starts {
    if not seen.add(start) { continue }
    var patch: List<Int> = [start], visited = 0
    while visited < patch.size {
      for near in frame.around(patch[visited]) {
        if belongs(near) and seen.add(near) { patch.push(near) }
      }

      visited += 1
    }

    if patch.size >= least_cells { found.push(patch) }
  }

  found
}
