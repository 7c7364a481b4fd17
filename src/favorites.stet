// A favorite is marked by an empty file beside its frame, so it needs no running watcher, and
// travels with a copy of the night.
import io
import time { Date }
import ./frames { Name }
import ./nights

// How long to wait for one night's lock while there are other nights to do.
const turn = 1s

// `done` has the frames that were marked or unmarked in at least one night.
pub data Outcome { done: Set<Name> = Set(), errors: List<io.Error> = [] }

// Marks or unmarks these frames, in every night that has them. Trouble with one night or one frame
// doesn't keep the rest from being done.
pub fn set(sky: io.Folder, names: [Name], is_favorite: Bool) -> Outcome {
  claim before io.Folder.remove(_, file, _) { not is_favorite and file.ends_with(".favorite") }
  claim before io.Folder.open_to_write(_, file) { is_favorite and file.ends_with(".favorite") }

  // Each night is queued with how many of the names it has been through. Only the sky folder's
  // names are listed, since looking up one night may fail.
  var queue = Deque<(Date, Int)>(), outcome = Outcome {}
  for entry in sky.list_names() {
    if nights.date_of(entry) is some(date) { queue.push_back((date, 0)) }
  }

  while queue.pop_front() is some((date, start)) {
    folder = sky.subfolder("{date}") catch e {
      // A pass may have just removed the night, and a file or a link is none.
      if e.reason is not :missing | :not_folder | :link { outcome.errors.push(e) }
      continue
    }

    wait = if queue.is_empty() { forever } else { turn }
    for at in start..names.size {
      has_had_turn = outcome.set_in_night(folder, names[at], is_favorite, wait) catch e {
        if e.reason is not :missing { outcome.errors.push(e) }
        continue
      }

      if not has_had_turn {
        queue.push_back((date, at))
        break
      }
    }
  }

  outcome
}

// Returns false if the night has this frame, and stayed locked for all of `wait`.
fn Outcome.set_in_night(
  edit self,
  folder: io.Folder,
  name: Name,
  is_favorite: Bool,
  wait: Duration,
) -> Bool {
  if not folder.exists(name.file()) { return true }

  // Thinning holds this lock from its last look for a mark until the frame is deleted.
  _lock = folder.lock(wait) catch e {
    if e.reason is :busy and wait != forever { return false }
    fail e
  }

  if not folder.exists(name.file()) { return true }
  if is_favorite {
    folder.open_to_write(name.favorite_mark()).sync()
  } else {
    folder.remove(name.favorite_mark())
  }

  @done.add(name)
  true
}
