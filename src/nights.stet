// Reads and writes one night's folder.
import clock
import crc
import file_details
import io
import time { Date }
import unix { Metadata }
import ./deleting { lock_wait }
import ./dismissals { Dismissals }
import ./frames { Event, Frame, Name, State, Version, is_favorite_mark }
import ./grid { Grid }
import ./ledger { Entry, Ledger }
import ./records { BadRecord }

// A larger file is no small grid, and seven of them are held in memory at once.
const max_frame_bytes = 16 << 20

// When nothing else shows whether the camera has finished a file, it has if it's this old.
const settling_time = 10s

const index_file = "index.txt"
const own_files: List<Text> = [ledger.file_name, dismissals.file_name, index_file]

fn is_own(file: Str) -> Bool { own_files.has(file) or dismissals.is_draft(file) }

// Why a night is set aside. Nothing in it is judged, saved or deleted until it's read again.
pub type SetAsideReason =
  | unread_events(BadRecord)  // Its ledger can't be read, so any of its frames may be protected.
  | unread_events_nearby(night: Date)
  | fault(io.Error)

fn SetAsideReason.words(self) -> Text {
  match self {
    :unread_events(record) => record.reason
    :unread_events_nearby(night) => "the events of {night} may protect some of its frames"
    :fault(failure) => failure.unquoted()
  }
}

pub data Night {
  date: Date,
  // These include the dismissed events.
  events: List<Event> = [],
  dismissals: Dismissals = Dismissals {},
  gone: Size = 0,
  // The room that's taken by the folder itself and the watcher's files, by favorite marks and
  // drafts of dismissals, and by whatever else is no frame.
  own_bytes: Int,
  mark_bytes: Int = 0,
  other_bytes: Int = 0,
  has_unsaved_changes: Bool = false,
  // The files that have got their verdicts since the ledger was saved.
  unsynced: List<Text> = [],
  // The frames whose contents were found to have changed, though their size and time may not have.
  rewritten: Set<Name> = Set(),
  // What the index file is known to hold.
  index: Text? = none,
  // The warning about the last thing that went wrong here. Not every trouble sets the night aside.
  trouble: Text? = none,
  set_aside_for: SetAsideReason? = none,
}

// A night's folder is named like 2027-01-07.
pub fn date_of(folder_name: Str) -> Date? {
  date = try Date.parse(folder_name)
  if "{date}" == folder_name { date } else { none }
}

// Returns the nights, oldest first. A folder's Stat changes when a file is added or removed.
pub fn list(sky: io.Folder) -> List<(Date, io.Stat)> {
  folders = sky.list().filter(entry => entry.stat.kind is :folder)
  folders.filter_map(entry => (try date_of(entry.name), entry.stat))
}

// `seen` has the files that an earlier listing showed. Any other new frame counts as unfinished.
pub fn load(sky: io.Folder, date: Date, now: Moment, seen: Set<Text>) -> (Night, List<Frame>) {
  folder = sky.subfolder("{date}")
  var night = Night { date, own_bytes: own_bytes(folder) }
  night.dismissals = night.read_dismissals(folder)
  saved = night.read_ledger(folder)
  dismissed =
    Set.of(saved.events.filter(event => night.is_dismissed(event)).map(event => event.name))
  var unclaimed = Map.of(saved.entries, entry => (entry.name, entry))
  var found = List<Frame>()
  files = Set.of(folder.list_names())
  for file in files {
    if own_files.has(file) { continue }
    metadata = file_details.metadata_in(folder, file) else continue
    if metadata.kind is :file and Name.parse(file) is some(name) {
      var frame = Frame {
        night: date,
        name,
        state: :set_aside(was_unjudgeable: false),
        is_favorite: files.has(name.favorite_mark()),
        is_dismissed: dismissed.has(name),
        version: Version { size: metadata.size, modified: metadata.modified, checksum: 0 },
        bytes: room_taken(metadata),
        arrived: metadata.changed.moment(),
      }

      entry = unclaimed.swap_remove(name)
      if not night.is_set_aside() {
        night.identify(folder, edit frame, entry, now, seen.has(file))
      }

      found.push(frame)
    } else if is_favorite_mark(file) or dismissals.is_draft(file) {
      night.mark_bytes += room_taken(metadata)
    } else {
      night.other_bytes += room_taken(metadata)
    }
  }

  night.events = saved.events
  night.gone = saved.gone + unclaimed.size
  if not unclaimed.is_empty() { night.has_unsaved_changes = true }
  (night, found)
}

// A small file takes a whole block, so its size would say too little.
fn room_taken(metadata: Metadata) -> Size { metadata.blocks * 512 }

fn own_bytes(folder: io.Folder) -> Int {
  var total: Int = room_taken(file_details.metadata_of(folder))
  for file in own_files {
    if file_details.metadata_in(folder, file) is some(metadata) { total += room_taken(metadata) }
  }

  total
}

fn Night.read_ledger(edit self, folder: io.Folder) -> Ledger {
  ledger.read(folder) catch e {
    @set_aside(:unread_events(e))
    Ledger {}
  }
}

// Returns the times of the frames that the saved index names, which include all its events. It's a
// last resort for a night that already has a warning, so an index that can't be read names none.
pub fn Night.times_in_index(self, sky: io.Folder) -> List<Moment> {
  page = sky.read("{@date}/{index_file}") catch _ { return [] }
  page.words().filter_map(word => Name.parse(try word.utf8())?.time)
}

// Without this record all the night's events are protected, so its dull frames can still be
// thinned.
fn Night.read_dismissals(edit self, folder: io.Folder) -> Dismissals {
  dismissals.read(folder) catch e {
    @trouble = "all the events of {@date} stay protected: {e.reason}"
    Dismissals {}
  }
}

// Protects the events that have been restored since the night was read. New dismissals wait for the
// next pass.
pub fn Night.note_restored(edit self, sky: io.Folder) {
  claim every event in @dismissals.events { (old @dismissals.events).has(event) }

  var latest = @read_dismissals(sky.subfolder("{@date}")) catch e {
    @trouble = e.unquoted()
    Dismissals {}
  }

  latest.events.retain_all(@dismissals.events)
  @dismissals = latest
}

pub fn Night.is_dismissed(self, event: Event) -> Bool { @dismissals.events.has(event) }

pub spec fn Night.protects(self, event: Event) -> Bool {
  @events.has(event) and not @dismissals.events.has(event)
}

pub spec fn Night.protects_like(self, event: Event) -> Bool {
  any known in @events { known.is_like(event) and not @dismissals.events.has(known) }
}

fn Night.has_protected_events(self) -> Bool { @events.any(event => not @is_dismissed(event)) }

pub fn Night.set_aside(edit self, reason: SetAsideReason) {
  @trouble = "{@date} isn't being thinned: {reason.words()}"
  @set_aside_for = reason
}

pub fn Night.is_set_aside(self) -> Bool { @set_aside_for is not none }

pub fn Night.has_unread_events(self) -> Bool { @set_aside_for is some(:unread_events(_)) }

// Fills in a frame's state and checksum. A saved verdict stands if the file's contents are the
// same.
fn Night.identify(
  edit self,
  folder: io.Folder,
  edit frame: Frame,
  saved: Entry?,
  now: Moment,
  was_seen: Bool,
) {
  if saved is some(entry) and entry.version.looks_like(frame.version.size, frame.version.modified) {
    frame.version = entry.version
    frame.state = :judged(entry.verdict)
    return
  }

  if not was_seen {
    frame.state = :unfinished
    return
  }

  frame.state = examine(folder, edit frame, now) catch e { @state_after(e) }
  if saved is some(entry)
      and frame.state is :ready
      and entry.version.checksum == frame.version.checksum {
    frame.state = :judged(entry.verdict)
    @note_judged(frame.name)
  }
}

pub fn Night.note_judged(edit self, name: Name) {
  @has_unsaved_changes = true
  @unsynced.push(name.file())
}

// An event that's found afresh takes the place of one that's just like it.
pub fn Night.record(edit self, found: Event) {
  claim @protects_like(found)
  claim every event: Event {
    if (old self).protects_like(event) { @protects_like(event) }
  }

  // No event's span changes, even if it's dismissed.
  claim every at, event in old @events { @events.get(at) is some(same) and same.is_like(event) }

  var event = found
  loop {
    event.id = clock.random_id(1 << 62)
    if not @is_dismissed(event) { break }
  }

  if @events.find_where(known => known.is_like(found)) is some(at) {
    @events[at] = event
  } else {
    @events.push(event)
  }
}

// Finds whether a frame can be judged, and fills in its checksum.
fn examine(folder: io.Folder, edit frame: Frame, now: Moment) -> State {
  file = frame.name.file()
  is_fresh = (now - frame.arrived).abs() < settling_time
  if folder.is_open_for_writing(file) else is_fresh { return :unfinished }

  contents = folder.read(file, max_frame_bytes)
  frame.version.checksum = crc.crc32(0, contents)
  _ = grid.parse(contents) catch flaw {
    return if flaw is :cut_short and is_fresh { :unfinished } else { :damaged }
  }

  :ready
}

// Returns none if the frame can't be read, or has changed since it was examined.
pub fn Night.read_grid(edit self, sky: io.Folder, frame: Frame) -> Grid? {
  contents = sky.read(frame.path(), max_frame_bytes) catch e {
    _ = @state_after(e)
    return none
  }

  if crc.crc32(0, contents) != frame.version.checksum {
    @rewritten.add(frame.name)
    @has_unsaved_changes = true
    return none
  }

  grid.parse(contents) catch _ { return none }
}

// Returns the state of a frame that couldn't be read, and notes it if the system is at fault.
fn Night.state_after(edit self, failure: io.Error) -> State {
  if failure.reason is :too_large { return :damaged }
  if failure.reason is :missing | :changed { return :unfinished }
  @trouble = failure.unquoted()
  :inaccessible
}

// Cameras seldom sync. Others may be deleted because these frames are there, so they have to
// survive a power cut, and so do their names and their folder's.
pub fn Night.sync_frames(edit self, sky: io.Folder) {
  folder = sky.subfolder("{@date}")
  folder.sync_all(@unsynced)
  folder.sync()
  sky.sync()
  @unsynced.clear()
}

// `frames` are all of this night's. They have to be synced first, since a frame that's in the
// ledger is taken to be.
pub fn Night.save_ledger(edit self, sky: io.Folder, frames: [Frame]) {
  proved require @unsynced.is_empty()

  // Such a night's events and verdicts may not be in memory, so saving would lose them.
  proved require not @is_set_aside()

  folder = sky.subfolder("{@date}")
  standing = @entries_in_doubt(folder, frames)
  entries = frames.filter_map(frame => {
    :judged(verdict) = frame.state else return standing.get(frame.name)
    Entry { name: frame.name, version: frame.version, verdict }
  })

  folder.save(ledger.file_name, Ledger { entries, events: @events, gone: @gone }.encode())
  @has_unsaved_changes = false
  @own_bytes = own_bytes(folder)
}

// Returns the saved verdicts of the frames that can't be looked at just now. They may be unchanged,
// and their neighbors may be gone.
fn Night.entries_in_doubt(self, folder: io.Folder, frames: [Frame]) -> Map<Name, Entry> {
  unseen = frames.filter(frame => frame.state is :unfinished | :inaccessible)
  names = Set.of(unseen.map(frame => frame.name)).difference(@rewritten)
  if names.is_empty() { return Map() }
  file = folder.read(ledger.file_name) catch io.Error { reason: :missing, .. } { [] }
  saved = Ledger.decode(file) else return Map()
  Map.of(saved.entries.filter(entry => names.has(entry.name)), entry => (entry.name, entry))
}

pub fn Night.save_index(edit self, sky: io.Folder, page: Str) {
  proved require not @is_set_aside() and not @has_unsaved_changes
  claim before io.Folder.save(_, file) { file == index_file }

  if @index == page { return }
  folder = sky.subfolder("{@date}")
  saved = folder.read(index_file) catch io.Error { reason: :missing, .. } { [] }

  // It needs no sync, since the next run compares it again.
  if saved != page.bytes { folder.save(index_file, page, durable: false) }
  @index = page
  @own_bytes = own_bytes(folder)
}

// Removes a night that has been thinned to nothing, and returns whether it did. An endless stream
// would otherwise fill the budget with empty folders.
pub fn Night.remove_if_spent(self, sky: io.Folder, now: Moment) -> Bool {
  proved require not @is_set_aside()
  claim before io.Folder.remove(_, file, _) { is_own(file) }

  // An event may protect frames in the next folder, and only this night's ledger records it.
  claim if any event in @events { @protects(event) } {
    io.Folder.remove never called and succeeds and not result
  }

  // Nor does an event go that has been restored since the night was read.
  claim before dismissals.edition_in(_) { io.Folder.lock returned _ }
  claim before io.Folder.remove(_, _, _) {
    @events.is_empty()
      or (last dismissals.edition_in returned found and found == @dismissals.edition)
  }

  // A frame that has lost its verdict could be judged again, against neighbors that were thinned.
  claim before io.Folder.remove(_, _, _) {
    last io.Folder.list_names returned files and files.all(file => is_own(file))
  }

  // The camera may still be writing to a recent folder, in whatever time zone it was named.
  is_recent = time.days_between(@date, time.date(now)) <= 2
  has_had_frames = @gone > 0 or not @dismissals.events.is_empty()
  if is_recent or not has_had_frames or @has_protected_events() { return false }
  folder = sky.subfolder("{@date}")
  _lock = folder.lock(lock_wait)
  if not @events.is_empty() and dismissals.edition_in(folder) != @dismissals.edition {
    return false
  }

  left = folder.list_names()
  if not left.all(file => is_own(file)) { return false }
  for file in left {
    if dismissals.is_draft(file) { folder.remove(file) }
  }

  folder.remove(index_file)
  folder.remove(ledger.file_name)

  // This comes after the ledger, or a kill could leave the events protected again.
  folder.remove(dismissals.file_name)
  sky.remove_folder_if_empty("{@date}")
}
