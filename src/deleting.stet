// The only code that deletes frames. A plan is made from memory, so the disk gets the last word.
import io
import ./frames { Frame }

// A ranger's `favorite` holds the lock only for a moment, unless it has been suspended.
const lock_wait = 10s

// Whether the frame is still there, as it was when it was judged.
pub fn is_unchanged(sky: io.Folder, frame: Frame) -> Bool {
  sky.stat(frame.path()) is some(file) and frame.version.looks_like(file.size, file.modified)
}

// Returns false if the frame has become a favorite.
pub fn delete_unless_favorite(sky: io.Folder, frame: Frame) -> Bool {
  claim before io.Folder.remove(_, _, _) { io.Folder.lock returned _ }
  claim before io.Folder.remove(_, _, _) { last is_marked(_, frame) returned false }

  folder = sky.subfolder("{frame.night}")
  _lock = folder.lock(lock_wait)
  if is_marked(folder, frame) { return false }

  // If a power cut brings the frame back, it's judged again.
  folder.remove(frame.name.file(), durable: false)
  true
}

fn is_marked(folder: io.Folder, frame: Frame) -> Bool {
  folder.stat(frame.name.favorite_mark()) is not none
}
