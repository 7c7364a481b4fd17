import system { FakeDisk }

with Fs, Disk, FileInfo, FileControl = FakeDisk.new()

const frame_path = "sky/2027-01-07/20270107T220000Z.pgm"

// Writes one frame, and returns its state when that's `age` old.
fn state_of(contents: [u8], age: Duration) -> State {
  Fs.write_file(frame_path, contents)
  sky = io.Folder.open_to_read("sky")
  date = date_of("2027-01-07") else panic("that's a date")
  written = load(sky, date, Moment.epoch()).1[0].arrived
  load(sky, date, written + age).1[0].state
}

test "a whole frame is ready once it's closed" {
  expect state_of("P5 2 1 255\nab", 0s) == :ready
  _camera = io.open_to_write("sky/2027-01-07/20270107T220000Z.pgm")
  expect state_of("P5 2 1 255\nab", 1h) == :unfinished
}

test "part of a frame is unfinished at first, and then damaged" {
  expect state_of("P5 2 1 255\na", 9s) == :unfinished
  expect state_of("P5 2 1 255\na", 10s) == :damaged
  expect state_of("JPEG", 0s) == :damaged
}

test "only a folder that's named for a date is a night" {
  expect date_of(each("lost+found", "2027-01-07-copy", "2027-1-7", "2027-02-30")) is none
}
