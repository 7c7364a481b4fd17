// The record of which of a night's events the rangers have dismissed. It's a file of its own, which
// no pass writes, so a pass that's under way can't undo what a ranger has just done.
import bytes { Bytes }
import file_trees
import io
import system { FileTime }
import time { Date }
import ./frames { Event }
import ./records { BadRecord }

pub const file_name = "dismissed.bin"

// The file begins with random bytes, so a pass can tell that it's the same without reading it all.
const stamp_size = 8

data Saved { events: List<Event> }

Saved is Bytes { is_saved = true }

// Tells one save of the record from every other.
pub data Edition { stamp: List<u8>?, modified: FileTime }

pub data Dismissals { events: Set<Event> = Set(), edition: Edition? = none }

// Returns none if there's no record.
pub fn edition_in(folder: io.Folder) -> Edition? {
  file = folder.open(file_name) catch io.Error { reason: :missing, .. } { return none }
  Edition { stamp: file.read_exact(0, stamp_size), modified: file.stat().modified }
}

pub fn read(folder: io.Folder) -> Dismissals {
  // The edition comes first, so that it's never newer than the events.
  edition = edition_in(folder) catch e { fail BadRecord { reason: e.unquoted() } }
  if edition is none { return Dismissals {} }
  file = records.read(folder, file_name) else return Dismissals {}
  saved =
    decode(file) else fail records.damaged(folder, file_name, "dismiss the night's events again")
  Dismissals { events: Set.of(saved.events), edition }
}

fn decode(file: [u8]) -> Saved? {
  body = try records.unseal(file)
  bytes.try_decode<Saved>(try body.slice(stamp_size, body.size))
}

// The caller holds the folder's lock.
pub fn save(folder: io.Folder, events: [Event]) {
  claim before io.Folder.remove(_, file, _) { file == file_name }

  if events.is_empty() { return folder.remove(file_name) }
  folder.save(file_name, records.seal(Random.bytes(stamp_size) + bytes.encode(Saved { events })))
}

// Whether this is a record that's being saved, or whose save was cut off.
pub fn is_draft(file: Str) -> Bool {
  file.starts_with(".{file_name}.") and file_trees.is_unfinished(file)
}

// Frames from `first` to `last`, in any night, may be unprotected only because of this edition of
// this night's record.
pub data Release { night: Date, edition: Edition?, first: Moment, last: Moment }

pub fn Release.covers(self, moment: Moment) -> Bool { @first <= moment <= @last }

pub fn Dismissals.release(self, night: Date) -> Release? {
  claim every event in @events {
    result is some(release)
      and release.night == night
      and release.edition == @edition
      and release.first <= event.first
      and event.last <= release.last
  }

  events = @events.keys()
  first = (try events.min_by(event => event.first.micros())).first
  last = (try events.max_by(event => event.last.micros())).last
  Release { night, edition: @edition, first, last }
}
