// The three kinds of patch that are streaks. Each has at least `least_cells` touching cells.
import ./comparison { Comparison, LitCells }
import ./grid { Grid }

// How many cells across a light can be, and still be taken for a star.
const widest_star = 4

// A patch of lit cells that isn't only twinkling. Each patch is decided by itself, so a twinkling
// star excuses no other.
pub fn has_lit_streak(frame: Grid, lit: LitCells, least_cells: Int) -> Bool {
  claim if lit.rises.is_empty() { not result }

  patches(frame, lit.rises.keys(), least_cells, cell => lit.rises.has(cell))
    .any(patch => not is_twinkling(frame, lit, patch))
}

// A wide patch of cells that glow briefly, of which too few may count as lit. If each part of a
// moving streak glows for three frames, only its middle is lit. If a star dims beside a meteor, the
// cells next to it are taken for that star's light.
pub fn has_partly_lit_streak(compared: Comparison, lit: LitCells, least_cells: Int) -> Bool {
  claim if lit.rises.is_empty() { not result }

  starts = lit.rises.keys().filter(cell => more_than_doubles(compared.frame, lit, cell))
  has_wide_patch(compared.frame, starts, least_cells, cell => {
    lit.rises.has(cell) or compared.begins_or_ends_glow(cell)
  })
}

// A wide patch of fading cells, such as a fireball leaves.
pub fn has_train(frame: Grid, fading: Set<Int>, least_cells: Int) -> Bool {
  claim if fading.is_empty() { not result }

  has_wide_patch(frame, fading.keys(), least_cells, cell => fading.has(cell))
}

// Whether a small light was already there, and has at most doubled its height above the sky.
fn is_twinkling(frame: Grid, lit: LitCells, patch: [Int]) -> Bool {
  frame.fits_in_square(patch, widest_star)
    and not patch.any(cell => more_than_doubles(frame, lit, cell))
}

fn more_than_doubles(frame: Grid, lit: LitCells, cell: Int) -> Bool {
  2 * lit.rises[cell] > Int(frame.cells[cell]) - lit.sky
}

// Whether one of the `patches` is too wide for a star.
fn has_wide_patch(frame: Grid, starts: [Int], least_cells: Int, belongs: fn(Int) -> Bool) -> Bool {
  claim if starts.is_empty() { not result }

  patches(frame, starts, least_cells, belongs)
    .any(patch => not frame.fits_in_square(patch, widest_star))
}

// Returns the groups of touching cells that spread from `starts` over the cells that belong, of
// those that have at least `least_cells`.
fn patches(
  frame: Grid,
  starts: [Int],
  least_cells: Int,
  belongs: fn(Int) -> Bool,
) -> List<List<Int>> {
  claim if starts.is_empty() { result.is_empty() }

  var seen = Set<Int>(), found = List<List<Int>>()
  for start in starts {
    if not seen.add(start) { continue }
    var patch: List<Int> = [start], visited = 0
    while visited < patch.size {
      for near in frame.around(patch[visited]) {
        if belongs(near) and seen.add(near) { patch.push(near) }
      }

      visited += 1
    }

    if patch.size >= least_cells { found.push(patch) }
  }

  found
}
