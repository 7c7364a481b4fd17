import system { FakeDisk, FileTime }
import ./samples { event_between }

with Fs, Disk, FileInfo, FileControl = FakeDisk.new()

const frame_path: Path = "sky/2027-01-07/20270107T220000Z.pgm"

fn write_frame(contents: [u8]) {
  Fs.write_file("sky/2027-01-07/20270107T220000Z.pgm", contents)
}

fn load_at(now: Moment) -> (Night, List<Frame>) {
  date = date_of("2027-01-07") else panic("that's a date")
  load(io.Folder.open_to_read("sky"), date, now, seen: Set.of(io.list_names("sky/2027-01-07")))
}

// Writes one frame, and returns its state when that's `age` old.
fn state_of(contents: [u8], age: Duration) -> State {
  write_frame(contents)
  written = load_at(Moment.epoch()).1[0].arrived
  load_at(written + age).1[0].state
}

test "a whole frame is ready once it's closed" {
  expect state_of("P5 2 1 255\nab", 0s) == :ready
  _camera = io.open_to_write(frame_path)
  expect state_of("P5 2 1 255\nab", 1h) == :unfinished
}

test "part of a frame is unfinished at first, and then damaged" {
  expect state_of("P5 2 1 255\na", 9s) == :unfinished
  expect state_of("P5 2 1 255\na", 10s) == :damaged
  expect state_of("JPEG", 0s) == :damaged
}

test "another user's frame, which may or may not be open, has to be unchanged for ten seconds" {
  write_frame("")
  Fs.user = 1000
  expect state_of("P5 2 1 255\nab", 9s) == :unfinished
  expect state_of("P5 2 1 255\nab", each(10s, -10s)) == :ready
}

test "a frame that's copied in with its old times has only just arrived" {
  write_frame("P5 2 1 255\na")
  long_ago = FileTime.of(Clock.now() - 24h)
  file_details.set_times(frame_path, long_ago, long_ago)
  expect load_at(Clock.now()).1[0].state == :unfinished
}

test "a frame that has grown loses its verdict, even if its time is the same" {
  write_frame("P5 2 1 255\nab")
  (loaded, found) = load_at(Clock.now())
  var night = loaded
  night.save_ledger(io.Folder.open_to_edit("sky"), [Frame { ..found[0], state: :judged(:quiet) }])
  expect load_at(Clock.now()).1[0].state == :judged(:quiet)
  write_frame("P5 3 1 255\nabc")
  file_details.set_times(frame_path, found[0].version.modified, found[0].version.modified)
  expect load_at(Clock.now()).1[0].state == :ready
}

test "a frame that has changed since it was examined isn't compared" {
  write_frame("P5 2 1 255\nab")
  (loaded, found) = load_at(Clock.now())
  var night = loaded
  sky = io.Folder.open_to_read("sky")
  expect night.read_grid(sky, found[0]) is not none
  write_frame("P5 2 1 255\nba")
  expect night.read_grid(sky, found[0]) is none
}

test "only a folder that's named for a date is a night" {
  expect date_of(each("lost+found", "2027-01-07-copy", "2027-1-7", "2027-02-30")) is none
}

test "an event that's found afresh gets a new id, and replaces only one with the same span" {
  write_frame("")
  var night = load_at(Clock.now()).0
  night.record(event_between(0, 60))
  night.record(event_between(10, 50))
  earlier = copy night.events
  night.record(event_between(0, 60))
  expect night.events[0].is_like(earlier[0]) and night.events[0] != earlier[0]
  expect night.events[1..] == earlier[1..]
}
