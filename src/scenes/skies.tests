// The made-up skies that the scenes film, and how to see what a command has left of one.
import time
import server/scenarios { run_command, write_file }
import ../frames { Name }
import ./machine { has_file }

// Says when each frame is taken, which folder it goes to and what it shows. Frames count from 0.
pub data Sky {
  // Frame 0 is taken at 22:00 on this date.
  date: Text,
  interval: Duration,
  frame_count: Int,
  picture: fn(Int) -> List<u8>,
  // After this frame, the camera takes one every four minutes.
  slows_after: Int? = none,
  // The camera starts the next date's folder at noon, and also at each of these frames.
  new_folders_at: List<Int> = [],
  // How many days too late all the folders are dated.
  days_late: Int = 0,
}

// The night before a scene's dawn. Its frames are dull, and each fills one block of the disk. A
// whole day has 8,640 of them, and the folders change at frame 5040.
pub const recent = Sky {
  date: "2027-01-07",
  interval: 10s,
  frame_count: 40,
  picture: recent_picture,
}

fn recent_picture(_number: Int) -> List<u8> { recent_frame() }

pub fn recent_frame(level: u8 = 10) -> List<u8> { pgm(64, List.filled(64 * 63, level)) }

pub fn recent_meteor(column: Int = 27) -> List<u8> {
  var file = recent_frame()
  for i in 0..5 { file[973 + column + 65 * i] = 110 }
  file
}

// The recent sky, with a meteor in frame 20 and frame 9 as a favorite.
pub fn film_a_night() {
  recent.film()
  recent.write(20, recent_meteor())
  write_file(recent.mark(9), "")
}

// What's left of that night when it's thinned to gaps of a minute.
pub const essentials: List<Int> = [
  0, 6, 9, 15, 17, 18, 19, 20, 21, 22, 23, 29, 34, 35, 36, 37, 38, 39,
]

fn pgm(width: Int, cells: [u8]) -> List<u8> {
  concat(["P5 {width} {cells.size / width} 255\n", cells])
}

pub fn Sky.taken(self, number: Int) -> Moment {
  dusk = time.parse("{@date}T22:00:00Z") else panic("that's a time")
  slow_count = max(number - (@slows_after else number), 0)
  dusk + @interval * (number - slow_count) + 4m * slow_count
}

pub fn Sky.name(self, number: Int) -> Text { Name { time: @taken(number) }.file() }

pub fn Sky.folder(self, number: Int) -> Text {
  days = @days_late + @new_folders_at.count(first => first <= number)
  "sky/{time.date(@taken(number) - 12h + 24h * days)}"
}

pub fn Sky.path(self, number: Int) -> Text { "{@folder(number)}/{@name(number)}" }

// The path of a frame's favorite mark.
pub fn Sky.mark(self, number: Int) -> Text { "{@path(number)}.favorite" }

pub fn Sky.write(self, number: Int, file: [u8]) { write_file(@path(number), file) }

pub fn Sky.remove(self, number: Int) { scenarios.remove_file(@path(number)) }

pub fn Sky.has(self, number: Int) -> Bool { has_file(@path(number)) }

// Here and in `kept`, the frames run from `first` to just before `end`, and by default are all.
pub fn Sky.film(self, first: Int = 0, end: Int? = none) {
  for number in first..(end else @frame_count) { @write(number, @picture(number)) }
}

// Returns the numbers of the frames that are on the disk.
pub fn Sky.kept(self, first: Int = 0, end: Int? = none) -> List<Int> {
  numbers = List.filled_by((end else @frame_count) - first, i => first + i)
  numbers.filter(number => @has(number))
}

// Returns the index in that frame's folder, or nothing if there's none.
pub fn Sky.index(self, beside: Int = 0) -> Text {
  scenarios.read_file("{@folder(beside)}/index.txt") else ""
}
