// The loop that keeps running. It catches no signals, because every pass is safe to cut off.
import file_watch { TreeWatch }
import io
import system
import tasks
import ./archive { Archive }
import ./nights
import ./summary

// How often every night is read again, for disks that report no changes, and warnings are repeated.
const full_pass_interval = 1h

pub data Replaced { sky: Text }

Replaced is Shown {
  fn text(self) -> LogLine { "{@sky} is no longer the folder that was being watched" }
}

pub fn run(sky: Path, take archive: Archive, interval: Duration) {
  // The watch begins before the first listing, so that no frame can arrive unseen between the two.
  var watch = file_watch.watch_tree(sky, [])
  var next_full_pass = Clock.monotonic(), warned = List<Text>()
  while not tasks.is_canceled() {
    // Linux doesn't report a change to a folder or a link on the way. A disk that doesn't answer
    // may come back, and the pass warns of it.
    is_in_place = archive.is_at(sky) catch _ { true }
    if not is_in_place { fail Replaced { sky: "{sky}" } }

    is_full_pass = Clock.monotonic() >= next_full_pass
    if is_full_pass {
      next_full_pass = Clock.monotonic() + full_pass_interval
      archive.note_all_changed()
      warned.clear()
    }

    warnings = pass(edit archive, always_reports: is_full_pass)
    summary.warn(warnings.filter(warning => not warned.has(warning)))
    warned = warnings

    // A pass rewrites the night's ledger, so frames are taken in batches to spare the disk.
    tasks.limit_waits(interval, () => note_changes(sky, edit watch, edit archive))
  }
}

// Returns the warnings that now apply.
fn pass(edit archive: Archive, always_reports: Bool) -> List<Text> {
  claim if Archive.refresh failed _ {
    not result.is_empty()
  } else {
    last Archive.tend returned outcome and result == outcome.warnings()
  }

  now = Clock.now()
  archive.refresh(now) catch e { return ["nothing is being thinned: {e.unquoted()}"] }
  outcome = archive.tend(now)
  if always_reports or outcome.thinned > 0 { outcome.print("thinned") }
  outcome.warnings()
}

// Returns when the task's time limit is reached.
fn note_changes(sky: Path, edit watch: TreeWatch, edit archive: Archive) {
  while watch.next() is some(changes) {
    for change in changes {
      if change.kind is :watch_ended { fail Replaced { sky: "{sky}" } }
      if change.kind is :events_lost { archive.note_all_changed() }
      path = system.decode_file_name(change.name)
      if nights.date_of(path.cut('/').0) is some(date) { archive.note_changed(date) }
    }
  }
}
