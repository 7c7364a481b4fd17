// Compares a frame with its neighbors in time, one cell at a time.
import ./frames { neighbor_count }
import ./grid { Grid }
import ./whole_sky { WholeSky }

// How many cells across a light can be, and still be seen to have moved. A wider one that shakes is
// taken for a streak, which only costs room.
const widest_moon = 16

// `before` and `after` are in order of time. Either is empty at an end of the night.
pub data Comparison {
  before: [Grid],
  frame: read Grid,
  after: [Grid],
  whole_sky: WholeSky,
  // A cell has to change by more than this. It's the threshold, plus what twilight accounts for.
  margin: Int,
}

pub fn Comparison.of(before: [Grid], frame: Grid, after: [Grid], threshold: u16) -> Comparison {
  whole_sky = WholeSky.around(before, frame, after, threshold)
  margin = whole_sky.twilight() + threshold
  Comparison { before, frame, after, whole_sky, margin }
}

pub fn Comparison.has_all_neighbors(self) -> Bool {
  @before.size == neighbor_count and @after.size == neighbor_count
}

pub spec fn never_outshines(frame: Grid, side: [Grid]) -> Bool {
  not side.is_empty() and every other in side {
    other.cells.size == frame.cells.size
      and every cell, brightness in frame.cells { brightness <= other.cells[cell] }
  }
}

// The cells that have a brief light of their own, each with its rise. `sky` is the frame's median.
pub data LitCells { rises: Map<Int, Int>, sky: Int }

pub fn Comparison.lit_cells(self) -> LitCells {
  claim if @margin >= 0 and (never_outshines(@frame, @before) or never_outshines(@frame, @after)) {
    result.rises.is_empty()
  }

  var rises = @rises()

  // Only lit cells are compared with the sky, so most frames need no median.
  sky = if rises.is_empty() { 0 } else { @frame.median() }
  rises.retain((cell, rise) => not @is_moved_light(cell, rise, sky))
  LitCells { rises, sky }
}

// Returns the cells that are brighter than they were before and than they are after, each with its
// rise, which is the lesser of those two amounts. A cell that's steadily brightening or fading
// never is, however quickly it changes.
fn Comparison.rises(self) -> Map<Int, Int> {
  claim if @margin >= 0 and (never_outshines(@frame, @before) or never_outshines(@frame, @after)) {
    result.is_empty()
  }

  just_before = @before.last_items(2)
  var rises = Map<Int, Int>()
  for cell, brightness in @frame.cells {
    earlier = @level_to_outshine(@before, just_before, cell)
    if Int(brightness) - earlier <= @margin { continue }
    later = @level_to_outshine_afterward(cell)
    if Int(brightness) - later <= @margin { continue }
    rises[cell] = Int(brightness) - max(earlier, later)
  }

  rises
}

fn Comparison.level_to_outshine_afterward(self, cell: Int) -> Int {
  level = @level_to_outshine(@after, @after.first_items(2), cell)

  // Only the frame after the lightning can show whether the cell has gone out.
  if @whole_sky.is_lightning_next() { min(level, @after[2].cells[cell]) } else { level }
}

// A light that goes out in one of the two `nearest` frames is over, even if another follows it. A
// smaller dip than the margin is only noise.
fn Comparison.level_to_outshine(self, side: [Grid], nearest: [Grid], cell: Int) -> Int {
  level = second_brightest(side, cell)
  dip = second_brightest(nearest, cell)
  if level - dip > @margin { dip } else { level }
}

// Ignores the brightest of several frames, so that a streak that lingers doesn't hide itself. So a
// streak may stay in one place for three frames, and the middle one still shows it. A side with
// just one frame gives that frame's level.
fn second_brightest(side: [Grid], cell: Int) -> Int {
  claim side.is_empty()
    or any other in side { other.cells.get(cell) is some(level) and level <= result }

  var brightest = 0, second = 0
  for done, other in side {
    // `brightest` is at least the first frame's level,
    invariant done == 0 or (0 <= cell < side[0].cells.size and side[0].cells[cell] <= brightest)

    // and `second` at least the dimmer of the first two.
    invariant done <= 1
      or (cell < side[1].cells.size and min(side[0].cells[cell], side[1].cells[cell]) <= second)

    brightness = Int(other.cells[cell])
    second = max(second, min(brightest, brightness))
    brightest = max(brightest, brightness)
  }

  if side.size == 1 { brightest } else { second }
}

// A cell that has risen. A light beside it has to be brighter than `least_light`, and to have lost
// more than `least_loss`, to be what it has gained.
data Gain { cell: Int, brightness: Int, least_light: Int, least_loss: Int }

// A star or the moon that has moved by one cell is no new light. It's told from a streak that only
// passes it by the cell on its far side, which has lost much of what this one has gained.
fn Comparison.is_moved_light(self, cell: Int, rise: Int, sky: Int) -> Bool {
  brightness = Int(@frame.cells[cell])
  gain = Gain {
    cell,
    brightness,
    least_light: min(sky, brightness - rise) + @margin,
    least_loss: max(@margin, rise / 2),
  }

  // Only a night's first frame has no earlier one in which the cell was dark.
  match @before.last_where(other => brightness - other.cells[cell] > @margin) {
    some(last_dark) => @has_light_moved_in(gain, last_dark)
    none => @is_light_moving_out(gain)
  }
}

// What only brightens afterward hasn't moved. The light has to be there just before the cell came
// on, and to have dimmed since.
fn Comparison.has_light_moved_in(self, gain: Gain, last_dark: Grid) -> Bool {
  least_dimming = min(@margin, (gain.brightness - last_dark.cells[gain.cell]) / 2)
  for direction in grid.directions {
    var cell = gain.cell
    for _ in 1..=widest_moon {
      cell = @frame.step(cell, direction) else break
      earlier = Int(last_dark.cells[cell])
      if earlier <= gain.least_light { break }
      loss = @loss_of_lasting_light(cell, gain) else break
      if loss > gain.least_loss and earlier - @frame.cells[cell] > least_dimming { return true }
    }
  }

  false
}

// In a night's first frame, a light can only be seen to move by leaving the cell. It has to touch
// the cell already, and its far side has to brighten afterward.
fn Comparison.is_light_moving_out(self, gain: Gain) -> Bool {
  if gain.brightness - second_brightest(@after, gain.cell) <= @margin { return false }
  for direction in grid.directions {
    var cell = gain.cell
    for distance in 1..=widest_moon {
      cell = @frame.step(cell, direction) else break
      if distance == 1 and @frame.cells[cell] <= gain.least_light { break }
      loss = @loss_of_lasting_light(cell, gain) else break
      if loss > gain.least_loss { return true }
    }
  }

  false
}

// A star or the moon keeps its cells bright, before this frame or after it. Returns how much dimmer
// than that this cell now is, or none if it has no such light that's about as bright as the gain.
fn Comparison.loss_of_lasting_light(self, cell: Int, gain: Gain) -> Int? {
  lasting = max(second_brightest(@before, cell), second_brightest(@after, cell))
  if lasting < gain.brightness - @margin { none } else { lasting - @frame.cells[cell] }
}

// Whether a cell is on for at most three frames, of which this is the first or the last. It takes
// all six neighbors.
pub fn Comparison.begins_or_ends_glow(self, cell: Int) -> Bool {
  @glows_between(@before[2], @after[2], cell) or @glows_between(@before[0], @after[0], cell)
}

// Whether a cell has come on since the earlier frame, and is back as it was by the later one.
fn Comparison.glows_between(self, earlier: Grid, later: Grid, cell: Int) -> Bool {
  (first, last) = (Int(earlier.cells[cell]), Int(later.cells[cell]))
  (first - last).abs() <= @margin and @frame.cells[cell] - max(first, last) > @margin
}

// Returns the cells that have just come on, and fade in every frame afterward. It takes all six
// neighbors.
pub fn Comparison.fading_cells(self) -> Set<Int> {
  claim if @margin >= 0 and (never_outshines(@frame, @before) or never_outshines(@frame, @after)) {
    result.is_empty()
  }

  var fading = Set<Int>()
  for cell, brightness in @frame.cells {
    if @before.all(other => Int(brightness) - other.cells[cell] > @margin)
        and brightness > @after[0].cells[cell] > @after[1].cells[cell] > @after[2].cells[cell] {
      fading.add(cell)
    }
  }

  fading
}
