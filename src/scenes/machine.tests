// Looks at the simulated machine's files, and meddles with them.
import file_details
import io
import system
import server/scenarios { checkpoint, main_host, read_file_bytes }

pub fn set_clock(moment: Moment) {
  scenarios.move_clock(moment - Moment.from_ms(checkpoint().at))
}

pub fn has_file(path: Str) -> Bool { read_file_bytes(path) is not none }

pub fn has_folder(path: Str) -> Bool { main_host().edit_disk(disk => disk.is_folder(path)) }

pub fn make_folder(path: Str) { main_host().edit_disk(disk => disk.folders[path] = true) }

// The contents of a file that only takes room.
pub fn zeros(count: Int) -> List<u8> { List.filled(count, u8(0)) }

// What all the nights take, as `du` would count it on this disk.
pub fn disk_usage(night_count: Int) -> Int {
  sizes = main_host().edit_disk(disk => {
    disk.files.map((path, file) => if path.contains("sky/") { file.size.round_up(512) } else { 0 })
  })

  night_count * 4096 + sizes.sum()
}

pub fn set_mode(path: Str, mode: Int) {
  main_host().run_function(() => {
    file_details.chmod(system.any_path(path), mode) catch e { panic("chmod failed: {e}") }
  })
}

pub fn link(target: Str, at: Str) {
  main_host().run_function(() => {
    file_details.make_symlink(system.any_path(target), system.any_path(at)) catch e { panic("{e}") }
  })
}

pub fn move(from: Str, to: Str) {
  main_host().run_function(() => {
    io.rename(system.any_path(from), system.any_path(to)) catch e { panic("{e}") }
  })
}

// Holds a folder's lock until the result is dropped, as another command would.
pub fn hold_lock(folder: Str) -> io.Lock {
  main_host().run_function(() => io.lock(system.any_path("{folder}/")) catch e { panic("{e}") })
}

// Returns whether someone else holds this folder's lock.
pub fn is_locked(folder: Str) -> Bool {
  main_host().run_function(() => {
    _lock = io.lock(system.any_path("{folder}/"), 0s) catch e { return e.reason is :busy }
    false
  })
}
