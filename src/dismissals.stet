// The record of which of a night's events the rangers have dismissed. It's a file of its own, which
// no pass writes, so a pass that's under way can't undo what a ranger has just done.
import bytes { Bytes }
import io
import ./frames { Event }
import ./records

pub const file_name = "dismissed.bin"

data Saved { events: List<Event> }

Saved is Bytes { is_saved = true }

pub data Dismissals { events: Set<Event> = Set() }

pub fn read(folder: io.Folder) -> Dismissals {
  file = records.read(folder, file_name) else return Dismissals {}
  decode(file) else fail records.damaged(folder, file_name, "dismiss the night's events again")
}

fn decode(file: [u8]) -> Dismissals? {
  saved = try bytes.try_decode<Saved>(try records.unseal(file))
  Dismissals { events: Set.of(saved.events) }
}

// The caller holds the folder's lock.
pub fn save(folder: io.Folder, events: [Event]) {
  claim before io.Folder.remove(_, file, _) { file == file_name }

  if events.is_empty() { return folder.remove(file_name) }
  folder.save(file_name, records.seal(bytes.encode(Saved { events })))
}
