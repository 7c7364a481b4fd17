// The loop that keeps running. It catches no signals, because every pass is safe to cut off.
import file_watch { TreeWatch }
import io
import system
import tasks
import ./archive { Archive }
import ./nights
import ./summary

// How often every night is read again, for disks that report no changes, and warnings are repeated.
const full_pass_interval = 1h

pub data Replaced { sky: Text }

Replaced is Shown {
  fn text(self) -> LogLine { "{@sky} is no longer the folder that was being watched" }
}

pub fn run(sky: Path, take archive: Archive, interval: Duration) {
  var watch: TreeWatch? = none
  var next_full_pass = Clock.monotonic(), warned = List<Text>()
  while not tasks.is_canceled() {
    // Linux doesn't report a change to a folder or a link on the way. A disk that doesn't answer
    // may come back, and the pass warns of it.
    is_in_place = archive.is_at(sky) catch _ { true }
    if not is_in_place { fail Replaced { sky: "{sky}" } }

    is_full_pass = Clock.monotonic() >= next_full_pass
    if is_full_pass {
      next_full_pass = Clock.monotonic() + full_pass_interval
      archive.note_all_changed()
      warned.clear()
    }

    var warnings = List<Text>()
    if watch is none {
      watch = begin_watch(sky, edit archive) catch e {
        warnings.push(
          "without inotify, a rewritten frame may go unseen for an hour: {e.unquoted()}"
        )
        none
      }
    }

    warnings.append(pass(edit archive, always_reports: is_full_pass))
    summary.warn(warnings.filter(warning => not warned.has(warning)))
    warned = warnings

    // A pass rewrites the night's ledger, so frames are taken in batches to spare the disk.
    tasks.limit_waits(interval, () => {
      if edit watch is some(active) and not note_changes(edit active, edit archive) { watch = none }
      _ = tasks.sleep(forever)
    })
  }
}

// Every night is read after the watch has begun, so that no change can fall between the two.
fn begin_watch(sky: Path, edit archive: Archive) -> TreeWatch {
  watch = file_watch.watch_tree(sky, [])
  archive.note_all_changed()
  watch
}

// Returns the warnings that now apply.
fn pass(edit archive: Archive, always_reports: Bool) -> List<Text> {
  claim if Archive.refresh failed _ {
    not result.is_empty()
  } else {
    last Archive.tend returned outcome and result == outcome.warnings()
  }

  now = Clock.now()
  archive.refresh(now) catch e { return ["nothing is being thinned: {e.unquoted()}"] }
  outcome = archive.tend(now)
  if always_reports or outcome.thinned > 0 { outcome.print("thinned") }
  outcome.warnings()
}

// Returns true when the task's time limit is reached, or false as soon as the watch stops working.
fn note_changes(edit watch: TreeWatch, edit archive: Archive) -> Bool {
  loop {
    changes = (watch.next() catch _ { return false }) else return true
    for change in changes {
      if change.kind is :watch_ended { return false }
      if change.kind is :events_lost { archive.note_all_changed() }
      path = system.decode_file_name(change.name)
      if nights.date_of(path.cut('/').0) is some(date) { archive.note_changed(date) }
    }
  }
}
