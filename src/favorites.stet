// A favorite is marked by an empty file beside its frame, so it needs no running watcher, and
// travels with a copy of the night.
import io
import ./frames { Name }
import ./nights

pub data NoSuchFrame { name: Text }

NoSuchFrame is Shown {
  fn text(self) -> LogLine { "there's no frame named {@name}" }
}

// Marks or unmarks the frame with this file name. Any folders before the name are ignored.
pub fn set(sky: io.Folder, path: Str, is_favorite: Bool) {
  claim before io.Folder.remove(_, file, _) { not is_favorite and file.ends_with(".favorite") }
  claim before io.Folder.open_to_write(_, file) { is_favorite and file.ends_with(".favorite") }

  name = Name.of_path(path) else fail NoSuchFrame { name: path }
  var is_found = false
  for (date, _) in nights.list(sky) {
    folder = sky.subfolder("{date}")

    // Thinning holds this lock from its last look for a mark until the frame is deleted.
    _lock = folder.lock()
    if not folder.exists(name.file()) { continue }
    is_found = true
    if is_favorite {
      folder.open_to_write(name.favorite_mark()).sync()
    } else {
      folder.remove(name.favorite_mark())
    }
  }

  if not is_found { fail NoSuchFrame { name: path } }
}
