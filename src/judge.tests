import random

const side = 16

// Draws frames, from a function of the frame's number, the column and the row that gives a
// brightness from 0 to 255.
fn film(brightness: fn(Int, Int, Int) -> Int, count: Int = 7) -> List<Grid> {
  List.filled_by(count, t => Grid {
    width: side,
    cells: List.filled_by(side * side, i => u16(brightness(t, i % side, i / side) * 257)),
  })
}

fn verdict_at(frames: [Grid], at: Int) -> Verdict {
  sensitivity = Sensitivity { threshold: 20 * 257, streak_cells: 3 }
  judge(frames[..at].last_items(3), frames[at], frames[at + 1..].first_items(3), sensitivity)
}

fn verdict(brightness: fn(Int, Int, Int) -> Int) -> Verdict { verdict_at(film(brightness), 3) }

fn light(is_on: Bool, amount: Int = 100) -> Int {
  if is_on { amount } else { 0 }
}

test "a noisy sky with fixed stars is quiet" (seed: u8) {
  var rng = random.new(Int(seed))
  frames = film((_, x, y) => 30 + rng.below(5) + light((x * 7 + y * 3) % 11 == 0))
  expect verdict_at(frames, 3) == :quiet
}

test "a line in one frame is a streak, and its neighbors are dull" {
  frames = film((t, x, y) => 10 + light(t == 3 and x == y and 4 <= x < 9))
  expect verdict_at(frames, 3) == :streak
  expect verdict_at(frames, each(2, 4)).is_dull
}

test "a streak has to be bright enough and long enough" {
  expect verdict((t, x, y) => light(t == 3 and y == 0 and x < 3, 21)) == :streak
  expect verdict((t, x, y) => light(t == 3 and y == 0 and x < 3, 20)) == :quiet
  expect verdict((t, x, y) => light(t == 3 and y == 0 and x < 2)) == :quiet
}

test "a fireball that lifts the sky's mean brightness is still a streak" {
  expect verdict((t, _, y) => light(t == 3 and y < 3, 255)) == :streak
}

test "scattered hot cells are no streak, even at the two ends of a row" {
  expect verdict((t, x, y) => light(t == 3 and x % 4 == 0 and y % 4 == 0)) == :quiet
  expect verdict((t, x, y) => light(t == 3 and (x, y) is (15, 0) | (0, 1) | (0, 2))) == :quiet
}

test "a streak that lingers or moves on is still found" {
  expect verdict((t, x, y) => light(2 <= t <= 4 and y == 5 and x < 6)) == :streak
  expect verdict((t, x, y) => light(y == 5 and x / 5 == t - 2)) == :streak
}

// Returns whether any frame is an event, when `is_lit` says which of a long film's have a line.
fn has_event(is_lit: fn(Int) -> Bool) -> Bool {
  frames = film((t, x, y) => 10 + light(is_lit(t) and 5 <= y <= 6 and x < 10), count: 16)
  List.filled_by(16, at => verdict_at(frames, at)).any(verdict => verdict.is_event)
}

test "a line that stays in one place is brief for up to three frames" {
  length = each(1..=8)
  expect has_event(t => 4 <= t < 4 + length) == (length <= 3)
}

test "however a line comes and goes, each stay is an event exactly if it's brief" {
  pattern = each(0..1 << 9) << 3
  is_lit = List.filled_by(15, t => (pattern >> t) & 1 == 1)
  frames = film((t, x, y) => 10 + light(is_lit[t] and y == 5 and x < 6), count: 15)
  for stay in List.filled_by(15, t => t).chunks_by(t => is_lit[t]) {
    expect stay.any(at => verdict_at(frames, at).is_event) == (is_lit[stay[0]] and stay.size <= 3)
  }
}

test "a line that's there when the night begins or ends is brief for up to two frames" {
  length = each(1..=4)
  expect has_event(t => t < length) == (length <= 2)
  expect has_event(t => t >= 16 - length) == (length <= 2)
}

type Place = Int where 0 <= it < side
type Length = Int where 3 <= it <= side
type Stay = Int where 1 <= it <= 3
type Direction = Int where -1 <= it <= 1
type Moonrise = Int where -2 <= it <= 2
type Contrast = Int where 0 <= it <= 150

// Whether each cell's rise is at most half of its height above the median. The frame needs three
// neighbors on each side, of which at most one is lit.
fn at_most_doubles(frames: [Grid], at: Int, line: Set<(Int, Int)>) -> Bool {
  sky = frames[at].cells.sorted()[side * side / 2 - 1]
  line.all(((x, y)) => {
    levels = frames.map(frame => Int(frame.cells[y * side + x]))
    (earlier, later) = (levels[at - 3..at].sorted()[1], levels[at + 1..at + 4].sorted()[1])
    2 * min(levels[at] - earlier, levels[at] - later) <= levels[at] - sky
  })
}

// The scenery stands for stars, the moon and the horizon: any cell may be steadily bright.
test "any brief line but a twinkle is an event, on any scenery, in a noisy sky that's changing" (
  start: (Place, Place),
  direction: (Direction, Direction),
  length: Length,
  stay: Stay,
  rate: Moonrise,
  contrast: Contrast,
  seed: u8,
) {
  cells = List.filled_by(length, i => (start.0 + i * direction.0, start.1 + i * direction.1))
  line = Set.of(cells.filter(((x, y)) => 0 <= x < side and 0 <= y < side))
  var rng = random.new(Int(seed))
  scenery = List.filled_by(side * side, _ => rng.below(contrast + 1))
  frames = film(count: 11, (t, x, y) => {
    sky = 40 + scenery[y * side + x] + rate * t + rng.below(5)
    sky + light(4 <= t < 4 + stay and line.has((x, y)), 40)
  })

  // A stay of three frames shows only in the middle one.
  showing: List<Int> = if stay == 3 { [5] } else { List.filled_by(stay, i => 4 + i) }
  is_twinkle = line.size <= 4 and showing.all(at => at_most_doubles(frames, at, line))

  events = List.filled_by(11, at => at).filter(at => verdict_at(frames, at).is_event)
  expect events.is_empty() == (line.size < 3 or is_twinkle)
  expect events.all(at => 4 <= at < 4 + stay)
}

// A box that's lit for a while, from a frame or more after a streak has gone.
data Glow {
  corner: (Place, Place),
  size: (Length, Length),
  is_one_cell: Bool,
  delay: Stay,
  stay: Stay,
}

type Glows = List<Glow> where it.size <= 4

fn Glow.covers(self, frames_later: Int, x: Int, y: Int) -> Bool {
  (width, height) = if @is_one_cell { (1, 1) } else { @size }
  @delay <= frames_later < @delay + @stay
    and 0 <= x - @corner.0 < width
    and 0 <= y - @corner.1 < height
}

// The line is in row 8. A star that's well away from it dims in its last frame.
test "a brief line is a streak, whatever brightens beside it afterward" (
  glows: Glows,
  stay: Stay,
  seed: u8,
) {
  (length, first, has_lightning) = (each(3, 5), each(0, 1, 3), each(false, true))
  last = first - 1 + if first == 0 { min(stay, 2) } else { stay }
  var rng = random.new(Int(seed))
  frames = film(count: 10, (t, x, y) => {
    noise = rng.below(5)
    is_line = y == 8 and 4 <= x < 4 + length
    if is_line and first <= t <= last { return 80 + noise }
    if has_lightning and 2 <= t - last <= 3 { return 120 + noise }
    if (x, y) == (5, 3) { return 200 - light(t == last) }
    20 + noise + light(not is_line and glows.any(glow => glow.covers(t - last, x, y)))
  })

  expect any at in first..last + 1 { verdict_at(frames, at) == :streak }
}

test "a brief line isn't hidden by one or two frames of lightning afterward, whenever they come" {
  (flashes, level, length) = (each(0..1 << 3), each(60, 120, 255), each(3, 5))
  (first, stay) = each((0, 1), (1, 1), (3, 1), (3, 2))
  if flashes == 0b111 { return }  // No neighbor shows that the line has gone.
  last = first + stay - 1
  frames = film(count: 10, (t, x, y) => {
    if 1 <= t - last <= 3 and (flashes >> (t - last - 1)) & 1 == 1 { return level }
    20 + light(first <= t <= last and y == 8 and x < length, 60)
  })

  expect any at in first..last + 1 { verdict_at(frames, at) == :streak }
}

test "lightning makes no streak of a lamp that has just come on" {
  flashes = each(0..1 << 3)
  expect verdict((t, x, y) => {
    20 + light(t >= 3 and y == 8 and x < 5, 60) + light(t > 3 and (flashes >> (t - 4)) & 1 == 1)
  }) != :streak
}

test "a brief line isn't hidden by a light beside it that goes out in some other frame" {
  (pattern, row) = (each(0..1 << 7), each(7, 9))
  is_on = List.filled_by(7, t => (pattern >> t) & 1 == 1)
  if is_on[2] and not is_on[3] { return }
  expect verdict((t, x, y) => {
    light(t == 3 and y == 8 and 4 <= x < 9, 60) + light(is_on[t] and (x, y) == (6, row))
  }) == :streak
}

// Films a streak that enters from the left in frame 3.
fn film_crossing(length: Int, speed: Int) -> List<Grid> {
  film(count: 12, (t, x, y) => {
    end = speed * (t - 2)
    20 + light(y == 8 and end - length <= x < end)
  })
}

test "a moving line is a streak if no part of it glows for over three frames" {
  (speed, stay) = (each(3..=5), each(1..=4))
  frames = film_crossing(speed * stay, speed)
  expect (any at in 3..6 { verdict_at(frames, at) == :streak }) == (stay <= 3)
}

test "a moving line that's longer than a star needn't move by as many cells as a streak has" {
  (speed, streak_cells) = (each(2..=5), each(3..=15))
  length = each(5..=3 * speed)
  frames = film_crossing(length, speed)
  sensitivity = Sensitivity { threshold: 20 * 257, streak_cells }
  is_found = any at in 3..9 {
    judge(frames[at - 3..at], frames[at], frames[at + 1..at + 4], sensitivity) == :streak
  }

  expect is_found == (length >= streak_cells)
}

test "a hot cell makes no streak of a lamp that comes on or goes off beside it" {
  (first, stay) = (each(0..=3), each(4..=7))
  expect verdict((t, x, y) => {
    light(y == 8 and x < 6 and first <= t < first + stay) + light(t == 3 and (x, y) == (6, 8), 200)
  }).is_dull
}

type Drift = Int where -30 <= it <= 30  // In hundredths of a cell a frame.
type Offset = Int where 0 <= it < 100
type Peak = Int where 30 <= it <= 235

fn film_star(drift: (Int, Int), offset: (Int, Int), peak: Int) -> List<Grid> {
  film(count: 9, (t, x, y) => {
    across = F64(100 * (x - 7) - offset.0 - drift.0 * t) / 100.0
    down = F64(100 * (y - 7) - offset.1 - drift.1 * t) / 100.0
    20 + (F64(peak) * F64(0.5).pow(across * across + down * down)).to_int_clamped(0, peak)
  })
}

test "a star that drifts slowly is no event" (
  drift: (Drift, Drift),
  offset: (Offset, Offset),
  peak: Peak,
) {
  frames = film_star(drift, offset, peak)
  for at in 1..6 { expect verdict_at(frames, at).is_dull }
}

test "a bright star is no event in a night's first frame, with none before to show it drifting" {
  (drift, offset) = (each((10, 0), (-20, 0), (0, 30)), each(0, 25, 50, 75))
  expect verdict_at(film_star(drift, (offset, offset), peak: 200), 0).is_dull
}

test "a moon is no event in a night's last frame, if its far side dims by just under the threshold" {
  (drift, offset, peak) = each((10, 15, 200), (15, 55, 150), (15, 60, 150))
  frames = film((t, x, y) => {
    across = F64(100 * (x - 7) - offset - drift * t) / 100.0
    inside = 3.5 - (across * across + F64((y - 7).pow(2))).sqrt()
    20 + (F64(peak) * inside).to_int_clamped(0, peak)
  })

  expect verdict_at(frames, 6).is_dull
}

test "a row of stars that shakes for up to three frames, or shakes again, is no event" {
  shakes = each("..xx...", "...xx..", "..xxx..", "xx.x...", "...x.xx", "x..x..x")
  expect verdict((t, x, y) => light(x < 6 and y == if shakes[t] == 'x' { 8 } else { 7 })) == :quiet
}

type Fade = Int where 1 <= it <= 9  // This is too slow for a cell to count as brief.

// One cell's brightness in seven frames, which may be changed to break the rule for fading.
data Train { fades: [Fade; 3], flaw: TrainFlaw, at: Stay }

type TrainFlaw = flawless | barely_rises | barely_too_faint | holds | brightens

fn Train.level(self, t: Int) -> Int {
  if t == 3 - @at and @flaw is :barely_rises { return 149 }
  if t == 3 - @at and @flaw is :barely_too_faint { return 150 }
  if t <= 3 {
    return if t == 3 { 170 } else { 20 }
  }

  if t == 3 + @at and @flaw is :holds | :brightens {
    return @level(t - 1) + light(@flaw is :brightens, 1)
  }

  170 - @fades[..t - 3].sum(fade => fade)
}

// The drawn train is in one cell of the shape, and the others fade evenly.
test "a lasting light is a streak exactly if its fading cells make a patch that's wide enough" (
  train: Train,
  shape: Flare,
  odd_cell: Place,
) {
  cells = shape.cells(0)
  odd = cells[odd_cell % cells.size]
  frames = film((t, x, y) => {
    if (x, y) == odd { return train.level(t) }
    if t >= 3 and cells.has((x, y)) { 173 - t } else { 20 }
  })

  // Without one cell, a filled box is still whole and as wide, but a line is cut short.
  is_whole = train.flaw is :flawless | :barely_rises
    or (shape.is_filled and min(shape.width, shape.height) > 1)
  is_streak = is_whole and max(shape.width, shape.height) > 4
  expect (verdict_at(frames, 3) == :streak) == is_streak
}

fn train_light(t: Int, x: Int, y: Int) -> Int { light(t >= 3 and y == 8 and x < 6, 153 - t) }

test "a train needs all six neighbors, and as many cells as any streak" {
  frames = film(train_light)
  (first, end, streak_cells) = (each(0, 1), each(7, 6), each(6, 7))
  sensitivity = Sensitivity { threshold: 20 * 257, streak_cells }
  result = judge(frames[first..3], frames[3], frames[4..end], sensitivity)
  expect (result == :streak) == (end - first == 7 and streak_cells == 6)
}

test "a train is a streak though a light beside it goes out, but a sudden change stays one" {
  expect verdict((t, x, y) => train_light(t, x, y) + light(t < 3 and y == 7, 200)) == :streak
  expect verdict((t, _, _) => light(t >= 3, 153 - t)) == :sudden
}

test "a streak is found during moonrise, and at either end of the night" {
  at = each(0, 3, 6)
  frames = film((t, x, y) => 10 + 4 * t + light(t == at and x == 2 and y < 5))
  expect verdict_at(frames, at) == :streak
}

test "a steady brightening or fading is gradual, however fast" {
  rate = each(1, 10, 40)
  expect verdict((t, _, _) => rate * t) == :gradual
  expect verdict((t, _, _) => 255 - rate * t) == :gradual
}

type Twilight = Int where -25 <= it <= 25
type FrameCount = Int where 3 <= it <= 7

test "no frame of a steadily changing sky is an event, unless it has a streak" (
  rate: Twilight,
  count: FrameCount,
  seed: u8,
) {
  (at, has_streak) = (each(0..count), each(false, true))
  var rng = random.new(Int(seed))
  frames = film(count: count, (t, x, y) => {
    80 + rate * (t - 3) + rng.below(5) + light(has_streak and t == at and x == 2 and y < 5, 80)
  })

  expect verdict_at(frames, at).is_event == has_streak
}

test "the moon coming over the horizon is gradual" {
  moon = film((t, x, y) => 10 + light((x - 8).pow(2) + (y + t - 19).pow(2) <= 9, 240))
  expect verdict_at(moon, 3) == :gradual
}

test "cells that only ever brighten make no streak" (seed: u8) {
  var rng = random.new(Int(seed))
  rises = List.filled_by(side * side, _ => List.filled_by(7, _ => rng.below(256)).sorted())
  expect verdict((t, x, y) => rises[y * side + x][t]) != :streak
}

test "a row of stars that shakes by a cell is no streak" {
  expect verdict((t, x, y) => light(x < 6 and y == if t == 3 { 8 } else { 7 })) == :quiet
}

test "a moon that shakes by a cell, or by part of one, in any direction, is no streak" {
  (dx, dy, halves, radius) = (each(-1..=1), each(-1..=1), each(1, 2), each(1, 3, 6))
  expect verdict((t, x, y) => {
    resting = light((x - 8).pow(2) + (y - 8).pow(2) <= radius.pow(2))
    shaken = light((x - 8 - dx).pow(2) + (y - 8 - dy).pow(2) <= radius.pow(2))
    if t == 3 { resting + (shaken - resting) * halves / 2 } else { resting }
  }) == :quiet
}

test "a star that twinkles doesn't hide a streak that's beside it" {
  (amount, dip) = each((25, 20), (100, 50))
  expect verdict((t, x, y) => {
    light((x, y) == (1, 1), 200 - light(t == 3, dip)) + light(t == 3 and y == 0 and x < 3, amount)
  }) == :streak
}

type Extent = Int where 1 <= it <= 5
type Darkness = Int where 0 <= it <= 80  // This leaves the brightest flare within 255.

// A light that brightens in one frame. It fills a box, or crosses it from corner to corner.
data Flare { width: Extent, height: Extent, is_filled: Bool, more_than_doubles: Bool }

type Flares = List<Flare> where it.size <= 4

// Returns its cells, when it's in that corner of the frame.
fn Flare.cells(self, corner: Int) -> List<(Int, Int)> {
  length = max(@width, @height)
  cells = if @is_filled {
    List.filled_by(@width * @height, i => (i % @width, i / @width))
  } else {
    List.filled_by(length, i => (i * @width / length, i * @height / length))
  }

  cells.map(((x, y)) => {
    (if corner % 2 == 0 { x } else { side - 1 - x }, if corner < 2 { y } else { side - 1 - y })
  })
}

fn Flare.is_streak(self) -> Bool {
  @cells(0).size >= 3 and (@width > 4 or @height > 4 or @more_than_doubles)
}

test "lights that brighten make a streak exactly if one is wide, or more than doubles in a cell" (
  flares: Flares,
  sky: Darkness,
  seed: u8,
) {
  var rng = random.new(Int(seed))
  var steady = Map<(Int, Int), Int>(), rises = Map<(Int, Int), Int>()
  first_corner = rng.below(4)
  for i, flare in flares {
    cells = flare.cells((first_corner + i) % 4)
    for cell in cells {
      rises[cell] = 22 + rng.below(50)
      steady[cell] = rises[cell] + rng.below(30)
    }

    // One cell is just at the limit, or just over it.
    closest = cells[rng.below(cells.size)]
    steady[closest] = rises[closest] - light(flare.more_than_doubles, 1)
  }

  // With a black band across it, the sky is the median, and is neither the least nor the mean.
  at = each(0, 1, 3, 6)
  frames = film((t, x, y) => {
    if y is 7 | 8 { return 0 }
    sky + (steady.get((x, y)) else 0) + light(t == at, rises.get((x, y)) else 0)
  })

  if 4 * rises.size > side * side {
    expect verdict_at(frames, at) == :sudden
  } else if flares.any(flare => flare.is_streak()) {
    expect verdict_at(frames, at) == :streak
  } else {
    expect verdict_at(frames, at).is_dull
  }
}

test "stars that never more than double make no streak, however they twinkle" (seed: u8) {
  var rng = random.new(Int(seed))
  dimmest = List.filled_by(side * side, _ => rng.below(111))
  frames = film(count: 11, (_, x, y) => {
    least = dimmest[y * side + x]
    30 + light(x % 8 < 4 and y % 8 < 4, least + rng.below(least + 1))
  })

  for at in 0..11 { expect verdict_at(frames, at) != :streak }
}

test "a cell's rise is the lesser of those over the frames before and the frames after" {
  (earlier, later) = each((100, 0), (0, 100), (99, 99))
  result = verdict((t, x, y) => {
    light(y == 0 and x < 3, if t < 3 { earlier } else if t == 3 { 200 } else { later })
  })

  expect (result == :streak) == (earlier == 99)
}

test "a light's height is above the lower of two middle cells" {
  dark_cells = each(127, 128)
  result = verdict((t, x, y) => {
    light(y * side + x >= dark_cells) + light(t == 3 and y == 12 and x < 3)
  })

  expect (result == :streak) == (dark_cells == 127)
}

test "a light's height is above the median of its own frame, and not of the neighbors" {
  (sky, peak, is_streak) = each((19, 221, false), (21, 220, true))
  result = verdict((t, x, y) => {
    (line, rest) = if t == 3 { (peak, sky) } else { (120, 20) }
    if y == 0 and x < 3 { line } else { rest }
  })

  expect (result == :streak) == is_streak
}

test "a star that twinkles doesn't hide a floodlight that comes on" {
  expect verdict((t, x, y) => {
    light(t >= 3, 50) + light(x < 2 and y < 2, 100 + light(t == 3, 40))
  }) == :sudden
}

test "lightning is one sudden change" {
  frames = film((t, _, _) => 10 + light(t == 3))
  expect verdict_at(frames, 3) == :sudden
  expect verdict_at(frames, each(2, 4)).is_dull
}

test "a floodlight that comes on or goes off is one sudden change" {
  comes_on = each(true, false)
  frames = film((t, _, _) => 10 + light((t >= 3) == comes_on))
  expect verdict_at(frames, 3) == :sudden
  expect verdict_at(frames, each(2, 4, 5)).is_dull
}

test "a frame with no neighbors isn't called dull" {
  expect verdict_at(film((_, _, _) => 0)[..1], 0) == :alone
}
