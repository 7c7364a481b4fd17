// The made-up skies that the scenes film, and how to see what a command has left of one.
import time
import server/scenarios { run_command, write_file }
import ../frames { Name }
import ./machine { has_file }

// Says when each frame is taken, which folder it goes to and what it shows. Frames count from 0.
pub data Sky {
  // When frame 0 is taken.
  dusk: Moment,
  interval: Duration,
  frame_count: Int,
  picture: fn(Int) -> List<u8>,
  // After this frame, the camera takes one every four minutes.
  slows_after: Int? = none,
  // The camera starts the next date's folder at noon, and also at each of these frames.
  new_folders_at: List<Int> = [],
  // How many days too late all the folders are dated.
  days_late: Int = 0,
}

fn dusk_of(date: Str) -> Moment { time.parse("{date}T22:00:00Z") else panic("that's a time") }

// The night before a scene's dawn. Its frames are dull, and each fills one block of the disk. A
// whole day has 8,640 of them, and the folders change at frame 5040.
pub const recent = Sky {
  dusk: dusk_of("2027-01-07"),
  interval: 10s,
  frame_count: 40,
  picture: recent_picture,
}

fn recent_picture(_number: Int) -> List<u8> { recent_frame() }

pub fn recent_frame(level: u8 = 10) -> List<u8> { pgm(64, List.filled(64 * 63, level)) }

pub fn recent_meteor(column: Int = 27) -> List<u8> {
  var file = recent_frame()
  for i in 0..5 { file[973 + column + 65 * i] = 110 }
  file
}

// The recent sky, with a meteor in frame 20 and frame 9 as a favorite.
pub fn film_a_night() {
  recent.film()
  recent.write(20, recent_meteor())
  write_file(recent.mark(9), "")
}

// What's left of that night when it's thinned to gaps of a minute.
pub const essentials: List<Int> = [
  0, 6, 9, 15, 17, 18, 19, 20, 21, 22, 23, 29, 34, 35, 36, 37, 38, 39,
]

// The other skies have small frames, and are old enough for the widest gaps. This one is all dull.
pub const plain = Sky {
  dusk: dusk_of("2020-01-01"),
  interval: 20s,
  frame_count: 60,
  picture: plain_picture,
}

fn plain_picture(_number: Int) -> List<u8> { flat(20) }

// What's left of the plain sky with no room, without an event or with one in frame 20.
pub const no_clip = "0 54-59"
pub const meteor_clip = "0 17-23 54-59"
pub const meteor_sighting = "20200101T220640Z.pgm protected streak, 1 event, 7 frames"

pub const short = Sky { ..plain, frame_count: 21 }

// It has an aircraft in frames 10 to 12, a meteor in 17 and a flash in 28.
pub const busy = Sky { ..plain, frame_count: 41, picture: busy_picture }
pub const split_busy = Sky { ..busy, new_folders_at: [9, 12] }

fn busy_picture(number: Int) -> List<u8> {
  match number {
    10..=12 => line_in(4, 4 * (number - 10), 4 * (number - 10) + 3)
    17 => line_in(10, 2, 6)
    28 => flat(120)
    else => flat(20)
  }
}

pub const aircraft = "20200101T220320Z.pgm..20200101T220400Z.pgm"

pub const busy_sightings: List<Text> = [
  "20200101T220320Z.pgm..20200101T220400Z.pgm protected streak, 3 events, 9 frames",
  "20200101T220540Z.pgm protected streak, 1 event, 7 frames",
  "20200101T220920Z.pgm protected sudden, 1 event, 7 frames",
]

// It has a meteor in frame 20 and a flash in 40. Its last six frames are far apart, so that no
// others wait for them under `--around`.
pub const long = Sky { ..plain, frame_count: 67, picture: long_picture, slows_after: 60 }
pub const split_long = Sky { ..long, new_folders_at: [25] }

fn long_picture(number: Int) -> List<u8> {
  match number {
    20 => line_in(8, 2, 6)
    40 => flat(120)
    else => flat(20)
  }
}

// What's left of the long sky with no room, under `--around 2m`.
pub const two_minute_clips = "0 14-26 34-46 61-66"

// A square frame, which is 20 wherever `light` gives a column and a row no other brightness.
fn small_frame(light: fn(Int, Int) -> Int?, side: Int = 16) -> List<u8> {
  pgm(side, List.filled_by(side * side, i => u8(light(i % side, i / side) else 20)))
}

pub fn flat(level: u8) -> List<u8> { pgm(16, List.filled(16 * 16, level)) }

pub fn line_in(row: Int, left: Int, right: Int) -> List<u8> {
  small_frame((x, y) => if y == row and left <= x <= right { 80 } else { none })
}

pub fn meteor_light(t: Int, x: Int, y: Int) -> Int? {
  if t == 20 and y == 8 and 2 <= x <= 6 { 80 } else { none }
}

pub fn one_star(x: Int, y: Int, twinkles: Bool = false) -> Int {
  levels = if twinkles { [245, 133, 76] } else { [200, 110, 65] }
  levels.get((x - 8).pow(2) + (y - 8).pow(2)) else 20
}

fn pgm(width: Int, cells: [u8]) -> List<u8> {
  concat(["P5 {width} {cells.size / width} 255\n", cells])
}

// The same frames, in folders that are dated this many days later.
pub fn Sky.filed_later(self, days: Int) -> Sky { Sky { ..self, days_late: days } }

pub fn Sky.taken(self, number: Int) -> Moment {
  slow_count = max(number - (@slows_after else number), 0)
  @dusk + @interval * (number - slow_count) + 4m * slow_count
}

pub fn Sky.name(self, number: Int) -> Text { Name { time: @taken(number) }.file() }

pub fn Sky.folder(self, number: Int) -> Text {
  days = @days_late + @new_folders_at.count(first => first <= number)
  "sky/{time.date(@taken(number) - 12h + 24h * days)}"
}

pub fn Sky.path(self, number: Int) -> Text { "{@folder(number)}/{@name(number)}" }

// The path of a frame's favorite mark.
pub fn Sky.mark(self, number: Int) -> Text { "{@path(number)}.favorite" }

pub fn Sky.write(self, number: Int, file: [u8]) { write_file(@path(number), file) }

pub fn Sky.remove(self, number: Int) { scenarios.remove_file(@path(number)) }

pub fn Sky.has(self, number: Int) -> Bool { has_file(@path(number)) }

// Here and in `kept`, the frames run from `first` to just before `end`, and by default are all.
pub fn Sky.film(self, first: Int = 0, end: Int? = none) {
  for number in first..(end else @frame_count) { @write(number, @picture(number)) }
}

// Films every frame from `light`, which takes the frame's number, the column and the row.
pub fn Sky.paint(self, light: fn(Int, Int, Int) -> Int?, side: Int = 16) {
  for number in 0..@frame_count {
    @write(number, small_frame((x, y) => light(number, x, y), side))
  }
}

// Returns the numbers of the frames that are on the disk.
pub fn Sky.kept(self, first: Int = 0, end: Int? = none) -> List<Int> {
  numbers = List.filled_by((end else @frame_count) - first, i => first + i)
  numbers.filter(number => @has(number))
}

// Writes them all as ranges, as in "0 7-20".
pub fn Sky.kept_ranges(self) -> Text {
  var ranges = List<Text>(), start = 0
  kept = @kept()
  for at, number in kept {
    if kept.get(at + 1) == number + 1 { continue }
    ranges.push(if at == start { "{number}" } else { "{kept[start]}-{number}" })
    start = at + 1
  }

  ranges.join(" ")
}

// Thins with no room at all, and returns the ranges that are left.
pub fn Sky.thinning_leaves(self, options: Str = "") -> Text {
  expect run_command("thin sky --budget 0 {options}").exit_code == 3
  @kept_ranges()
}

// Returns the index in that frame's folder, or nothing if there's none.
pub fn Sky.index(self, beside: Int = 0) -> Text {
  scenarios.read_file("{@folder(beside)}/index.txt") else ""
}
