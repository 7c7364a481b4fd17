// A frame's brightness grid, and how to read one from a PGM file.
import sorted

// The brightness of a saturated cell. Every camera's own range is scaled to this one.
pub const white = 65_535

// `cells` is in rows, from the top left.
pub data Grid { width: Size, cells: List<u16> }
  where width >= 1 and cells.size >= 1 and cells.size % width == 0

// A file that's `cut_short` may yet be finished by the camera.
pub type Flaw = cut_short | not_pgm

pub fn Grid.height(self) -> Int { @cells.size / @width }

pub fn Grid.has_shape_of(self, other: Grid) -> Bool {
  @width == other.width and @cells.size == other.cells.size
}

pub fn Grid.mean(self) -> Int { @cells.sum(cell => Int(cell)) / @cells.size }

// Of two middle values, it's the lower.
pub fn Grid.median(self) -> Int {
  var levels = copy @cells
  middle = (levels.size - 1) / 2
  sorted.select_nth(edit levels, middle, (a, b) => a < b)
  levels[middle]
}

// Whether a square that's `side` cells across can cover all these positions.
pub fn Grid.fits_in_square(self, cells: [Int], side: Int) -> Bool {
  (rows, columns) = (cells.map(cell => cell / @width), cells.map(cell => cell % @width))
  span(rows) <= side and span(columns) <= side
}

fn span(places: [Int]) -> Int {
  (some(first), some(last)) = (places.min(), places.max()) else return 0
  last - first + 1
}

// Returns the positions of a cell and of the cells that touch it, even at a corner.
pub fn Grid.around(self, cell: Int) -> List<Int> {
  (row, column) = (cell / @width, cell % @width)
  var found = List<Int>()
  for y in max(row - 1, 0)..min(row + 2, @height()) {
    for x in max(column - 1, 0)..min(column + 2, @width) { found.push(y * @width + x) }
  }

  found
}

// The steps to the cells that touch one, as rows down and columns to the right.
pub const directions = [(-1, -1), (-1, 0), (-1, 1), (0, -1), (0, 1), (1, -1), (1, 0), (1, 1)]

// Returns the position that's one step from a cell, or none if that's over the edge.
pub fn Grid.step(self, cell: Int, direction: (Int, Int)) -> Int? {
  (row, column) = (cell / @width + direction.0, cell % @width + direction.1)
  if 0 <= row < @height() and 0 <= column < @width { row * @width + column } else { none }
}

// Reads a binary (P5) or plain (P2) PGM file that holds exactly one picture.
pub fn parse(file: [u8]) -> Grid {
  if file.size < 2 { fail Flaw.cut_short }
  is_plain = file.starts_with("P2")
  if not is_plain and not file.starts_with("P5") { fail Flaw.not_pgm }

  var at = 2
  width = next_number(file, edit at)
  height = next_number(file, edit at)
  brightest = next_number(file, edit at)
  count = width.checked_mul(height) else fail Flaw.not_pgm
  if count == 0 or not (1 <= brightest <= white) { fail Flaw.not_pgm }

  // Each cell takes at least a byte, so a header can't ask for more memory than the file's size.
  if count > file.size - at { fail Flaw.cut_short }
  body = file[at..]
  samples = if is_plain { plain_samples(body, count) } else { raw_samples(body, count, brightest) }
  if samples.any(sample => sample > brightest) { fail Flaw.not_pgm }
  Grid { width, cells: samples.map(sample => u16(sample * white / brightest)) }
}

fn plain_samples(body: [u8], count: Int) -> List<Int> {
  var samples = List<Int>(), at = 0
  for _ in 0..count { samples.push(next_number(body, edit at)) }
  if not body[at..].trim().is_empty() { fail Flaw.not_pgm }
  samples
}

fn raw_samples(body: [u8], count: Int, brightest: Int) -> List<Int> {
  is_wide = brightest > 255
  expected_size = if is_wide { 2 * count } else { count }
  if body.size < expected_size { fail Flaw.cut_short }
  if body.size > expected_size { fail Flaw.not_pgm }
  if is_wide {
    List.filled_by(count, i => Int(body[2 * i]) * 256 + body[2 * i + 1])
  } else {
    body.map(byte => Int(byte))
  }
}

const digits = ascii_set("0123456789")

// Skips spaces and comments, and reads a number and the one space that ends it. Without that space,
// there may be more digits to come.
fn next_number(file: [u8], edit at: Int) -> Int {
  loop {
    byte = file.get(at) else fail Flaw.cut_short
    if byte == '#' {
      at += file[at..].find_or_end('\n')
    } else if byte.is_space() {
      at += 1
    } else {
      break
    }
  }

  end = file.skip(at, digits)
  following = file.get(end) else fail Flaw.cut_short
  if not following.is_space() { fail Flaw.not_pgm }
  number = file[at..end].to_int() else fail Flaw.not_pgm
  at = end + 1
  number
}
