// A favorite is marked by an empty file beside its frame, so it needs no running watcher, and
// travels with a copy of the night.
import io
import time { Date }
import ./commands { Outcome }
import ./frames { Name }
import ./nights

// How long to wait for one night's lock while there are other nights to do.
const turn = 1s

// What has been done in the nights so far. `done` has the frames that were marked or unmarked in at
// least one.
data Progress { done: Set<Name> = Set(), errors: List<io.Error> = [] }

// How a try at one frame in one night has ended.
type Attempt = done | no_such_frame | night_locked

// Marks or unmarks these frames, in every night that has them. Neither a wrong name nor trouble
// with one night or one frame keeps the rest from being done.
pub fn set(sky: io.Folder, paths: [Text], is_favorite: Bool) -> Outcome {
  claim before io.Folder.remove(_, file, _) { not is_favorite and file.ends_with(".favorite") }
  claim before io.Folder.open_to_write(_, file) { is_favorite and file.ends_with(".favorite") }

  progress = set_in_all_nights(sky, paths.filter_map(path => Name.of_path(path)), is_favorite)
  var failures = List<LogLine>()
  for e in progress.errors { failures.push("{e}") }
  for path in paths {
    if Name.of_path(path) is some(name) and progress.done.has(name) { continue }
    if progress.errors.is_empty() {
      failures.push("there's no frame named {path}")
    } else {
      failures.push("no other night has a frame named {path}")
    }
  }

  Outcome { failures }
}

// For rule 9 of NOTES.md, this can't use `commands.visit_nights`. It has to come back to a locked
// night, and it lists only the sky folder's names, since looking up one night may fail.
fn set_in_all_nights(sky: io.Folder, names: [Name], is_favorite: Bool) -> Progress {
  // Each night is queued with how many of the names it has been through.
  var queue = Deque<(Date, Int)>(), progress = Progress {}
  for entry in sky.list_names() {
    if nights.date_of(entry) is some(date) { queue.push_back((date, 0)) }
  }

  while queue.pop_front() is some((date, start)) {
    opened = commands.open_night(sky, date) catch e {
      progress.errors.push(e)
      continue
    }

    folder = opened else continue
    wait = if queue.is_empty() { forever } else { turn }
    for at in start..names.size {
      attempt = set_in_night(folder, names[at], is_favorite, wait) catch e {
        if e.reason is not :missing { progress.errors.push(e) }
        continue
      }

      match attempt {
        :done => progress.done.add(names[at])
        :no_such_frame => {}
        :night_locked => {
          queue.push_back((date, at))
          break
        }
      }
    }
  }

  progress
}

fn set_in_night(folder: io.Folder, name: Name, is_favorite: Bool, wait: Duration) -> Attempt {
  if not folder.exists(name.file()) { return :no_such_frame }

  // Thinning holds this lock from its last look for a mark until the frame is deleted.
  _lock = folder.lock(wait) catch e {
    if e.reason is :busy and wait != forever { return :night_locked }
    fail e
  }

  if not folder.exists(name.file()) { return :no_such_frame }
  if is_favorite {
    folder.open_to_write(name.favorite_mark()).sync()
  } else {
    folder.remove(name.favorite_mark())
  }

  :done
}
