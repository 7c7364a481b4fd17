// These tests hide changes from the watch, as NFS or an overflowing queue of events does.
import system { Disks, FakeDisk, FakeLog, FsError }
import unix { FakeWatch }
import ./archive { Settings }
import ./gaps { GapLimits }
import ./judge { Sensitivity }
import ./samples { frame_at }

with Fs, Disk, Disks, FileInfo, FileControl = FakeDisk.new(), Watch = FakeWatch.new()
with Log = FakeLog {}

const dull = "P5 2 1 255\nab"

fn path_of(number: Int) -> Text { "sky/{frame_at(10 * number).path()}" }

// The watch isn't told of a file that's put in `files`.
fn film_unseen(first: Int, end: Int) {
  for number in first..end { Fs.files[path_of(number)] = copy dull.bytes }
}

fn kept() -> List<Int> {
  List.filled_by(20, number => number).filter(number => Fs.files.has(path_of(number)))
}

fn wait(time: Duration) { _ = tasks.sleep(time) }

fn while_watching(scene: concurrent fn()) {
  settings = Settings {
    budget: 0,
    sensitivity: Sensitivity { threshold: 5000, streak_cells: 3 },
    gap_limits: GapLimits.standard(),
    around: 0s,
  }

  _ = tasks.race(() => run("sky", Archive.new(io.Folder.open_to_edit("sky"), settings), 30s), scene)
}

// Starts the watcher on ten frames, and once it has settled, adds ten more that it isn't told of.
fn after_unseen_frames(scene: concurrent fn()) {
  film_unseen(0, 10)
  while_watching(() => {
    wait(5m)
    expect kept() == [0, 4, 5, 6, 7, 8, 9]
    film_unseen(10, 20)
    scene()
  })
}

const all_thinned: List<Int> = [0, 14, 15, 16, 17, 18, 19]

test "frames that were never reported are thinned within the hour" {
  after_unseen_frames(() => {
    wait(54m)
    expect kept().size == 17
    wait(2m)
    expect kept() == all_thinned
  })
}

test "a frame that's rewritten in place is judged at the next pass, since the watch reports it" {
  film_unseen(0, 10)
  while_watching(() => {
    wait(5m)
    io.open_to_write(system.any_path(path_of(6))).write_at(11, "zz") catch e { panic("{e}") }
    wait(31s)
    expect Fs.files["sky/{frame_at(0).night}/index.txt"].contains("EVENT")
  })
}

test "a warning is given once an hour" {
  after_unseen_frames(() => {
    for hour in 1..=3 {
      wait(54m)
      expect Log.lines.size == hour
      wait(6m)
      expect Log.lines.size == hour + 1
    }
  })
}

test "every night is read again when the watch has lost events" {
  after_unseen_frames(() => {
    Watch.emit(id: -1, :events_lost, is_folder: false, pair: 0, name: [])
    wait(1m)
    expect kept() == all_thinned
  })
}

test "the watcher goes on when Linux has no watch left for a new night" {
  after_unseen_frames(() => {
    for _ in 0..2 { Watch.add.answer_next(:failed(:too_many)) }  // The library tries twice.
    io.make_folders("sky/2027-01-16") catch e { panic("{e}") }
    wait(1h)
    expect kept() == all_thinned
  })
}

test "however the watch fails, and for however long, new frames are thinned at the next pass" {
  (operation, reason) = (each("open", "add", "read"), each(FsError.too_many, FsError.full))
  (failures, first_faulty_night) = (each(1, 2, 5), each(0, 1))
  io.make_folders("sky")
  if first_faulty_night == 0 { break_watch(operation, reason, failures) }
  while_watching(
    () => for night in 1..=6 {
      if night == first_faulty_night { break_watch(operation, reason, failures) }
      first = 8640 * (night - 7)
      for number in first..first + 10 { Fs.write_file(path_of(number), dull) }
      wait(31s)
      expect not Fs.files.has(path_of(first + 3))
    }
  )
}

fn break_watch(operation: Str, reason: FsError, failures: Int) {
  for _ in 0..failures {
    match operation {
      "open" => Watch.open.answer_next(:failed(reason))
      "add" => Watch.add.answer_next(:failed(reason))
      else => Watch.read.answer_next(:failed(reason))
    }
  }
}

test "the watcher warns that it has no watch, and reads every night again once it has one" {
  break_watch("open", :too_many, failures: 12)  // That's six minutes of passes.
  after_unseen_frames(() => {
    expect Log.lines.count(line => line.contains("without inotify")) == 1
    wait(2m)
    expect kept() == all_thinned
  })
}
