// These tests change the disk between the archive's reading and its thinning, or cut the power.
import file_details
import system { FakeDisk }
import tasks
import time
import ./reviewing
import ./samples { at_second, frame_at }

with Fs, Disk, FileInfo, FileControl = FakeDisk.new()

const dull = "P5 2 1 255\nab"

fn path_of(number: Int) -> Text { "sky/{frame_at(10 * number).path()}" }

fn open_archive(budget: Int, around: Around = 0s) -> Archive {
  settings = Settings {
    budget,
    sensitivity: Sensitivity { threshold: 5000, streak_cells: 3 },
    gap_limits: GapLimits.read("0s=40s") else panic("those limits are valid"),
    around,
  }

  Archive.new(io.Folder.open_to_edit("sky"), settings)
}

// Left alone, thinning keeps frames 0 and 4, and all from 8 on.
fn kept_after(meddle: fn()) -> List<Int> {
  for number in 0..14 { Fs.write_file(path_of(number), dull) }
  var archive = open_archive(budget: 0)
  archive.refresh(at_second(200))
  _ = archive.preview(at_second(200))
  meddle()
  _ = archive.tend(at_second(200))
  List.filled_by(9, number => number).filter(number => Fs.files.has(path_of(number)))
}

test "a frame that has just been marked is kept" {
  expect kept_after(() => Fs.write_file("{path_of(2)}.favorite", "")) == [0, 2, 4, 8]
}

fn rewrite(number: Int) { Fs.write_file(path_of(number), "P5 3 1 255\nabc") }

test "a frame that has just been rewritten is kept, with its neighbors" {
  expect kept_after(() => rewrite(2)) == [0, 1, 2, 3, 4, 5, 8]
}

test "a frame that has just been rewritten keeps its neighbors in the stretch before its own" {
  expect kept_after(() => rewrite(6)) == [0, 3, 4, 5, 6, 7, 8]
}

test "a frame that has just been rewritten keeps the whole clip that it would have as an event" {
  for number in 0..50 { Fs.write_file(path_of(number), dull) }
  var archive = open_archive(budget: 0, around: 100s)
  archive.refresh(at_second(500))
  _ = archive.preview(at_second(500))
  changed = each(20..24)
  rewrite(changed)
  _ = archive.tend(at_second(500))
  expect not Fs.files.has(path_of(1))
  for number in changed - 10..=changed + 10 { expect Fs.files.has(path_of(number)) }
}

test "no gap is opened up to a frame that has just been removed" {
  kept = kept_after(() => io.remove(system.any_path(path_of(4))) catch e { panic("{e}") })
  expect kept == [0, 1, 2, 3, 5, 6, 7, 8]
}

// Writes frames as a camera does, syncing neither them nor the folder that it makes for them.
fn film_unsynced() {
  sky = io.Folder.open_to_edit("sky")
  sky.make_folders("{frame_at(0).night}", durable: false)
  for number in 0..14 { sky.save(frame_at(10 * number).path(), dull, durable: false) }
}

fn thin_to(budget: Int) {
  var archive = open_archive(budget)
  archive.refresh(at_second(200))
  _ = archive.tend(at_second(200))
}

// The frames at the ends of each gap have to be whole, however little else survives.
fn expect_bridges_after_power_cut() {
  expect not Fs.files.has(path_of(1))
  Disk.restart(each(0..4))
  for number in [0, 4, 8] { expect Fs.files.get(path_of(number)) == dull.bytes }
}

test "frames that others were deleted for survive a power cut, though the camera never synced" {
  io.make_folders("sky")
  film_unsynced()
  thin_to(0)
  expect_bridges_after_power_cut()
}

test "frames that others were deleted for survive a power cut at any point after the first deletion" {
  io.make_folders("sky")
  film_unsynced()
  Disk.power_loss_after = each(1..60)
  thin_to(0)
  if not Fs.files.has(path_of(1)) { expect_bridges_after_power_cut() }
}

test "judged frames that are copied in again survive a power cut, once others are deleted for them" {
  io.make_folders("sky/{frame_at(0).night}")
  film_unsynced()
  thin_to(1 << 20)
  _ = tasks.sleep(1s)
  film_unsynced()
  thin_to(0)
  expect_bridges_after_power_cut()
}

test "a night whose frames can't be synced isn't thinned, even if the disk is full" {
  io.make_folders("sky")
  film_unsynced()
  Disk.sync_yielding.answer_next(:failed(each(:full, :denied)))
  thin_to(0)
  for number in 0..14 { expect Fs.files.has(path_of(number)) }
}

test "a night with an unfinished frame or a fault is read again, with no word of a change" {
  for number in 0..14 { Fs.write_file(path_of(number), dull) }
  ledger = "sky/{frame_at(0).night}/verdicts.bin"
  is_ledger_damaged = each(true, false)
  if is_ledger_damaged { Fs.write_file(ledger, "rubbish") } else { Fs.write_file(path_of(2), "P5") }
  var archive = open_archive(budget: 0)
  archive.refresh(Clock.now())
  _ = archive.tend(Clock.now())
  expect Fs.files.has(path_of(1))

  if is_ledger_damaged {
    io.remove(system.any_path(ledger))
  } else {
    Fs.write_file(path_of(2), dull)
  }

  archive.refresh(Clock.now())
  _ = archive.tend(Clock.now())
  expect not Fs.files.has(path_of(1))
}

// The camera changes folders at frame 20.
fn path_across_nights(number: Int) -> Text {
  night = if number < 20 { "2027-01-14" } else { "2027-01-15" }
  "sky/{night}/{frame_at(10 * number).name.file()}"
}

fn film_across_nights(first: Int, end: Int, flash: Int) {
  for number in first..end {
    Fs.write_file(path_across_nights(number), if number == flash { "P5 2 1 255\nzz" } else { dull })
  }
}

fn Archive.pass(edit self, now: Moment = at_second(500)) {
  @refresh(now)
  _ = @tend(now)
}

fn expect_protected(flash: Int) {
  for number in flash - 3..=flash + 3 { expect Fs.files.has(path_across_nights(number)) }
}

test "a night's last frames are seen before the next night is thinned, with no word of a change" {
  film_across_nights(0, 19, flash: 19)
  var archive = open_archive(budget: 0)
  archive.pass()
  _ = tasks.sleep(30s)
  film_across_nights(19, 40, flash: 19)
  archive.pass()
  expect_protected(flash: 19)
}

test "a night's last frames are seen though they come too quickly to change their folder's time" {
  film_across_nights(0, 19, flash: 19)
  var archive = open_archive(budget: 0)
  for _ in 0..2 { archive.pass() }
  modified = io.stat("sky/2027-01-14")?.modified else panic("there's no such night")
  film_across_nights(19, 40, flash: 19)
  file_details.set_times("sky/2027-01-14", modified, modified)
  archive.pass()
  expect_protected(flash: 19)
}

// While a folder is being listed, the camera writes some frames. Linux may leave any of the new
// names out of that listing, and here it leaves out a run of them.
data Burst { frames: BurstSize, first_missed: BurstSize, missed: HoleSize }

type BurstSize = Int where 0 <= it <= 24
type HoleSize = Int where 0 <= it <= 3

// It has a burst for each listing in turn, and takes a flash in every twelfth frame.
type QuickCamera { bursts: List<Burst>, night_length: Int, listings: Int = 0, end: Int = 0 }

fn is_flash(number: Int) -> Bool { number % 12 == 11 }

fn quick_night(number: Int, night_length: Int) -> Text {
  "sky/{time.date(at_second(0) + 24h * (number / night_length))}"
}

fn quick_path(number: Int, night_length: Int) -> Text {
  "{quick_night(number, night_length)}/{frame_at(10 * number).name.file()}"
}

fn QuickCamera.film(edit self, count: Int) {
  for number in @end..@end + count {
    Fs.write_file(
      quick_path(number, @night_length),
      if is_flash(number) { "P5 2 1 255\nzz" } else { dull },
    )
  }

  @end += count
}

// Returns the names that the listing misses.
fn QuickCamera.race(edit self, at: system.At) -> List<Text> {
  burst = @bursts.get(@listings) else return []
  @listings += 1
  :ok(earlier) = Fs.list(at) else return []
  @film(burst.frames)
  :ok(later) = Fs.list(at) else return []
  added = later.filter(name => not earlier.has(name))
  copy added.first_items(burst.first_missed + burst.missed).last_items(burst.missed)
}

QuickCamera is Fs {
  forward begin, read, write, stat_path, prefetch, mkdir, mkdir_above, rename, remove

  fn list(edit self, at: system.At) -> Fs.list {
    missed = @race(at)
    :ok(names) = Fs.list(at) else return :failed(:missing)
    :ok(names.filter(name => not missed.has(name)))
  }

  fn list_with_stat(edit self, at: system.At) -> Fs.list_with_stat {
    missed = @race(at)
    :ok(entries) = Fs.list_with_stat(at) else return :failed(:missing)
    :ok(entries.filter(entry => not missed.has(entry.name)))
  }
}

type Bursts = List<Burst> where it.size <= 12
type NightLength = Int where 1 <= it <= 40

// A watcher keeps its archive, and here gets no word of a change. `thin` starts with a new one.
fn expect_whole_clips(bursts: Bursts, night_length: Int, is_watcher: Bool, has_next_folders: Bool) {
  var camera = QuickCamera { bursts, night_length }
  io.make_folders("sky")
  if has_next_folders {
    for night in 1..4 { io.make_folders(system.any_path(quick_night(night, 1))) }
  }

  camera.film(1)
  var archive = open_archive(budget: 0)
  while camera.listings < bursts.size {
    if not is_watcher { archive = open_archive(budget: 0) }
    with Fs = edit camera { archive.pass(at_second(5000)) }
  }

  // The last flash gets its neighbors, and dull frames have to go.
  camera.film(12)
  archive.note_all_changed()
  archive.pass(at_second(5000))
  is_kept = List.filled_by(camera.end, number => Fs.files.has(quick_path(number, night_length)))
  for number in 0..camera.end {
    if is_flash(number) {
      expect is_kept[number - 3..min(number + 4, camera.end)].all(kept => kept)
    }
  }

  expect not is_kept[..8].all(kept => kept)
}

test "however many frames arrive in order while folders are listed, every clip is whole" (
  bursts: Bursts,
  night_length: NightLength,
  is_watcher: Bool,
  has_next_folders: Bool,
) {
  expect_whole_clips(bursts, night_length, is_watcher, has_next_folders)
}

test "whichever listing misses a flash, or the night that it's in, its clip is whole" {
  rest = List.filled(each(0..12), Burst { frames: 0, first_missed: 0, missed: 0 })
  (night_length, first_missed) = each((40, 10), (11, 0), (12, 10), (1, 10))
  bursts = rest + [Burst { frames: 24, first_missed, missed: 1 }]
  expect_whole_clips(bursts, night_length, each(false, true), each(false, true))
}

// Only frame 6 differs, by less than the usual threshold. Under a lower one, it would be an event.
test "no passing fault, before or after a night is read, has a frame judged again" {
  for number in 0..14 {
    Fs.write_file(path_of(number), if number == 6 { "P5 2 1 255\nfg" } else { dull })
  }

  thin_to(1 << 20)
  Fs.write_file("{path_of(6)}.favorite", "")
  _ = tasks.sleep(1m)
  for number in 14..20 { Fs.write_file(path_of(number), dull) }

  (fault, is_early) = (each("none", "open", "unreadable", "cut short"), each(true, false))
  var archive = open_archive(budget: 0)
  if not is_early { archive.refresh(Clock.now()) }
  frame = system.any_path(path_of(6))
  Fs.write_file(path_of(6), if fault == "cut short" { "P5" } else { "P5 2 1 255\nfg" })
  writer: io.File? = if fault == "open" { io.open_to_write(frame) } else { none }
  if fault == "unreadable" { file_details.chmod(frame, 0) }
  if is_early { archive.refresh(Clock.now()) }
  _ = archive.tend(at_second(500))

  _ = take writer
  file_details.chmod(frame, 0o644)
  Fs.write_file(path_of(6), "P5 2 1 255\nfg")
  archive.settings.sensitivity.threshold = 500
  archive.note_all_changed()
  archive.pass()
  expect archive.protected_events().is_empty()
}

test "a neighbor whose contents have changed is judged again, though its size and time haven't" {
  for number in 0..10 { Fs.write_file(path_of(number), dull) }
  var archive = open_archive(budget: 1 << 20)
  archive.pass()
  modified = archive.timeline.frames[6].version.modified
  Fs.write_file(path_of(6), "P5 2 1 255\nzz")
  file_details.set_times(system.any_path(path_of(6)), modified, modified)
  Fs.write_file(path_of(10), dull)
  archive.note_all_changed()
  for _ in 0..2 { archive.pass() }
  expect archive.protected_events().map(event => event.name) == [frame_at(60).name]
}

fn set_dismissed(number: Int, is_dismissed: Bool) {
  outcome = reviewing.set_dismissed(io.Folder.open_to_edit("sky"), [path_of(number)], is_dismissed)
  expect outcome.lines == [if is_dismissed { "dismissed 1 event" } else { "restored 1 event" }]
}

// Reads a night with flashes in frames 10, 20 and 30, of which the first two are dismissed.
fn read_with_dismissals() -> Archive {
  for number in 0..40 {
    Fs.write_file(path_of(number), if number is 10 | 20 | 30 { "P5 2 1 255\nzz" } else { dull })
  }

  thin_to(1 << 20)
  for number in [10, 20] { set_dismissed(number, true) }
  var archive = open_archive(budget: 0)
  archive.refresh(at_second(500))
  archive
}

const record: Path = "sky/2027-01-15/dismissed.bin"

test "a pass sees a restore though the record's time is the same, and goes on with the rest" {
  var archive = read_with_dismissals()
  modified = io.stat(record)?.modified else panic("there's no record")
  set_dismissed(10, false)
  set_dismissed(30, true)
  file_details.set_times(record, modified, modified)
  expect archive.tend(at_second(500)).events == 2
  for number in 7..=13 { expect Fs.files.has(path_of(number)) }
  expect not Fs.files.has(path_of(20))
}

test "a record that's damaged or removed during a pass releases no more frames" {
  var archive = read_with_dismissals()
  _ = tasks.sleep(1s)
  if each(true, false) {
    io.open_to_write(record).write_at(20, "rubbish")
  } else {
    io.remove(record)
  }

  expect archive.tend(at_second(500)).events == 3
  for number in 17..=23 { expect Fs.files.has(path_of(number)) }
}
