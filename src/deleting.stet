// The only code that deletes frames. A plan is made from memory, so the disk gets the last word.
import io
import time { Date }
import ./dismissals { Release }
import ./frames { Frame }

// A ranger's command holds the lock only for a moment, unless it has been suspended.
pub const lock_wait = 10s

// Whether the frame is still there, as it was when it was judged.
pub fn is_unchanged(sky: io.Folder, frame: Frame) -> Bool {
  claim if succeeds and result {
    last io.Folder.stat(_, frame.path()) returned some(file)
      and file.size == frame.version.size
      and file.modified == frame.version.modified
  }

  sky.stat(frame.path()) is some(file) and frame.version.looks_like(file.size, file.modified)
}

pub type Fate = deleted | favorite | dismissals_changed(night: Date)

// A ranger may have marked the frame since the plan was made, or restored an event that protects
// it.
pub fn delete_unless_wanted(sky: io.Folder, frame: Frame, releases: [Release]) -> Fate {
  // It removes this frame's file and no other, and its answer says whether it did.
  claim before io.Folder.remove(folder, file, _) {
    file == frame.name.file() and any io.Folder.subfolder(parent, night) returned opened {
      identical(parent, sky) and night == "{frame.night}" and identical(opened, folder)
    }
  }

  claim if succeeds { (result is :deleted) == io.Folder.remove returned _ }

  // The last look for a mark comes after the folder is locked, and finds none.
  claim before is_marked(folder, _) {
    any io.Folder.lock(locked) returned _ { identical(locked, folder) }
  }

  claim before io.Folder.remove(folder, _, _) {
    last is_marked(searched, frame) returned false and identical(searched, folder)
  }

  // Each record that may have released the frame is found unchanged, after its night is locked.
  claim before dismissals.edition_in(home) {
    any io.Folder.subfolder(_, night) returned opened {
      identical(opened, home) and was_locked(night)
    }
  }

  claim before io.Folder.remove(_, _, _) {
    every release in releases {
      if release.first <= frame.name.time <= release.last { was_confirmed(release) }
    }
  }

  folder = sky.subfolder("{frame.night}")
  _lock = folder.lock(lock_wait)

  // Only a pass holds two nights' locks at once, so this can't deadlock.
  var other_locks = List<io.Lock>()
  for release in releases {
    if not release.covers(frame.name.time) { continue }
    home = sky.subfolder("{release.night}")
    if release.night != frame.night { other_locks.push(home.lock(lock_wait)) }
    if dismissals.edition_in(home) != release.edition { return :dismissals_changed(release.night) }
  }

  if is_marked(folder, frame) { return :favorite }

  // If a power cut brings the frame back, it's judged again.
  folder.remove(frame.name.file(), durable: false)
  :deleted
}

spec fn is_folder_of(folder: io.Folder, night: Str) -> Bool {
  any io.Folder.subfolder(_, name) returned opened { name == night and identical(opened, folder) }
}

spec fn was_locked(night: Str) -> Bool {
  any io.Folder.lock(locked) returned _ { is_folder_of(locked, night) }
}

spec fn was_confirmed(release: Release) -> Bool {
  any dismissals.edition_in(home) returned found {
    found == release.edition and is_folder_of(home, "{release.night}")
  }
}

fn is_marked(folder: io.Folder, frame: Frame) -> Bool {
  claim if succeeds {
    last io.Folder.stat(searched, file) returned found
      and identical(searched, folder)
      and file == frame.name.favorite_mark()
      and result == (found is not none)
  }

  folder.stat(frame.name.favorite_mark()) is not none
}
