// skythin keeps a sky camera's frames within a disk budget. README.md describes its commands.
import cli
import io
import settings
import ./archive { Archive, Settings }
import ./deleting
import ./dismissals
import ./favorites
import ./frames { Around }
import ./gaps { GapLimits }
import ./grid
import ./judge { Sensitivity }
import ./nights
import ./reviewing
import ./sightings
import ./summary { Summary }
import ./thinning
import ./watcher

// These are all the ways in which a file can be changed or lost.
claim never uses files except [
  files.read,
  io.Folder.open_to_read,
  io.Folder.open_to_edit,
  io.Folder.subfolder,
  io.Folder.lock,
  io.Folder.sync,
  io.Folder.sync_all,
  io.File.sync,
  io.Folder.save,
  io.Folder.open_to_write,
  io.Folder.remove,
  io.Folder.remove_folder_if_empty,
]

claim before io.Folder.save(_, file) {
  file == "verdicts.bin" or file == "dismissed.bin" or file == "index.txt"
}

claim never uses deleting.delete_unless_wanted except [Archive.tend]
claim never uses favorites.set except [mark]
claim never uses dismissals.save except [dismiss]
claim never uses thinning.plan except [Archive.plan]

claim never uses io.Folder.save except [
  dismissals.save,
  nights.Night.save_ledger,
  nights.Night.save_index,
]

claim never uses io.Folder.open_to_write except [favorites.set]
claim never uses io.Folder.remove_folder_if_empty except [nights.Night.remove_if_spent]

claim never uses io.Folder.remove except [
  deleting.delete_unless_wanted,
  dismissals.save,
  favorites.set,
  nights.Night.remove_if_spent,
]

// Keeps a sky camera's frames within a disk budget, and preserves the moments around events.
type Command =
  | watch(sky: cli.File, Rules, Pace)  // keep judging and thinning as frames arrive
  | thin(sky: cli.File, Rules)  // judge and thin the frames once
  | status(sky: cli.File, Rules)  // report on the frames, and change nothing
  | favorite(sky: cli.File, frames: Names)  // keep these frames forever
  | unfavorite(sky: cli.File, frames: Names)  // take that mark away
  | events(sky: cli.File)  // list the saved events, and change nothing
  | dismiss(sky: cli.File, what: Names)  // stop protecting events, by frame, FIRST..LAST or date
  | restore(sky: cli.File, what: Names)  // protect them again

data Rules {
  budget: Budget,  // the room that all nights may take, such as 500M or 20G
  gaps: GapLimits = GapLimits.standard(),  // the widest gap from each age on
  threshold: Percent = 8,  // how much brighter a streak is than the sky, in percent of white
  streak_cells: CellCount = 3,  // how many touching cells make a streak
  around: Around = 0s,  // the time to keep before and after each new event
}

data Pace {
  every: Interval = 30s,  // the time between passes
}

Command is cli.Cli
Pace is cli.Cli

Rules is cli.Cli {
  budget as "--budget SIZE",
  gaps as "--gaps AGE=GAP,...",
  threshold as "--threshold PERCENT",
  around as "--around TIME"
}

type Interval = Duration where it > 0s
type Names = List<Text> where it.size > 0
type Hundredths = Decimal(2)
type Percent = Hundredths where 0 < it < 100
type CellCount = Int where it >= 1
type Budget { bytes: Int }

Budget is Shown, FromText {
  misfit = "must be a size, such as 500M or 20G"

  fn text(self) -> Text { "{@bytes}" }
  fn read(text: Str) -> Budget? {
    Budget { bytes: try settings.SizeBase.binary.parse_size(text) }
  }
}

fn Rules.settings(self) -> Settings {
  threshold = u16(@threshold.units * grid.white / 10_000)
  Settings {
    budget: @budget.bytes,
    gap_limits: @gaps,
    sensitivity: Sensitivity { threshold, streak_cells: @streak_cells },
    around: @around,
  }
}

data AlreadyRunning { sky: Text }

AlreadyRunning is Shown {
  fn text(self) -> LogLine { "another skythin is already thinning {@sky}" }
}

// The system releases the lock however this process ends, so it's never left stale.
fn take_charge_of(sky: io.Folder) -> io.Lock {
  sky.lock(0s) catch io.Error { reason: :busy, .. } { fail AlreadyRunning { sky: sky.name } }
}

fn watch(sky: Path, rules: Rules, pace: Pace) -> u8 {
  folder = io.Folder.open_to_edit(sky)
  _lock = take_charge_of(folder)
  watcher.run(sky, Archive.new(folder, rules.settings()), pace.every)
  0
}

fn thin(sky: Path, rules: Rules) -> u8 {
  folder = io.Folder.open_to_edit(sky)
  _lock = take_charge_of(folder)
  var archive = Archive.new(folder, rules.settings())
  now = Clock.now()
  archive.refresh(now)
  report(archive.tend(now), "thinned")
}

fn status(sky: Path, rules: Rules) -> u8 {
  claim never uses files except [files.read, io.Folder.open_to_read]

  var archive = Archive.new(io.Folder.open_to_read(sky), rules.settings())
  now = Clock.now()
  archive.refresh(now)
  report(archive.preview(now), "would thin")
}

fn mark(sky: Path, paths: [Text], is_favorite: Bool) -> u8 {
  favorites.set(io.Folder.open_to_edit(sky), paths, is_favorite).report()
}

fn list_events(sky: Path) -> u8 {
  claim never uses files except [files.read, io.Folder.open_to_read]

  outcome = sightings.list(io.Folder.open_to_read(sky))
  exit_code = outcome.report()
  if outcome.warnings.is_empty() { exit_code } else { 3 }
}

fn dismiss(sky: Path, what: [Text], is_dismissed: Bool) -> u8 {
  claim never uses io.Folder.remove except [dismissals.save]

  reviewing.set_dismissed(io.Folder.open_to_edit(sky), what, is_dismissed).report()
}

// Returns the exit code, which is 3 if there's a warning.
fn report(outcome: Summary, verb: Str) -> u8 {
  claim summary.warn(outcome.warnings()) called
  claim result == if outcome.warnings().is_empty() { 0 } else { 3 }

  outcome.print(verb)
  warnings = outcome.warnings()
  summary.warn(warnings)
  if warnings.is_empty() { 0 } else { 3 }
}

fn run(command: Command) -> u8 {
  match command {
    :watch(sky, rules, pace) => watch(sky.path(), rules, pace)
    :thin(sky, rules) => thin(sky.path(), rules)
    :status(sky, rules) => status(sky.path(), rules)
    :favorite(sky, frames) => mark(sky.path(), frames, is_favorite: true)
    :unfavorite(sky, frames) => mark(sky.path(), frames, is_favorite: false)
    :events(sky) => list_events(sky.path())
    :dismiss(sky, what) => dismiss(sky.path(), what, is_dismissed: true)
    :restore(sky, what) => dismiss(sky.path(), what, is_dismissed: false)
  }
}

fn main() -> u8 {
  command = cli.read<Command>("skythin") catch e { return cli.report(e) }
  run(command) catch e { io.report(1, "skythin: {e}") }
}
