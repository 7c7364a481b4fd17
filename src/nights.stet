// Reads one night's folder.
import crc
import file_details
import io
import time { Date }
import unix { Metadata }
import ./frames { Event, Frame, Name, State, Version }
import ./grid { Grid }

// A larger file is no small grid, and seven of them are held in memory at once.
const max_frame_bytes = 16 << 20

// When nothing else shows whether the camera has finished a file, it has if it's this old.
const settling_time = 10s

pub data Night {
  date: Date,
  events: List<Event> = [],
  // The room that's taken by the folder itself, and by whatever in it isn't a frame.
  other_bytes: Int,
  // What went wrong here, if anything did.
  trouble: Text? = none,
}

// A night's folder is named like 2027-01-07.
pub fn date_of(folder_name: Str) -> Date? {
  date = try Date.parse(folder_name)
  if "{date}" == folder_name { date } else { none }
}

pub fn list(sky: io.Folder) -> List<Date> {
  sky.list().filter(entry => entry.stat.kind is :folder).filter_map(entry => date_of(entry.name))
}

pub fn load(sky: io.Folder, date: Date, now: Moment) -> (Night, List<Frame>) {
  folder = sky.subfolder("{date}")
  var night = Night { date, other_bytes: room_taken(file_details.metadata_of(folder)) }
  var found = List<Frame>()
  files = Set.of(folder.list_names())
  for file in files {
    metadata = file_details.metadata_in(folder, file) else continue
    if metadata.kind is :file and Name.parse(file) is some(name) {
      var frame = Frame {
        night: date,
        name,
        state: :unfinished,
        is_favorite: files.has(name.favorite_mark()),
        version: Version { size: metadata.size, modified: metadata.modified, checksum: 0 },
        bytes: room_taken(metadata),
        arrived: metadata.changed.moment(),
      }

      frame.state = examine(folder, edit frame, now) catch e { night.state_after(e) }
      found.push(frame)
    } else {
      night.other_bytes += room_taken(metadata)
    }
  }

  (night, found)
}

// A small file takes a whole block, so its size would say too little.
fn room_taken(metadata: Metadata) -> Size { metadata.blocks * 512 }

// Finds whether a frame can be judged, and fills in its checksum.
fn examine(folder: io.Folder, edit frame: Frame, now: Moment) -> State {
  file = frame.name.file()
  is_fresh = (now - frame.arrived).abs() < settling_time
  if folder.is_open_for_writing(file) else is_fresh { return :unfinished }

  contents = folder.read(file, max_frame_bytes)
  frame.version.checksum = crc.crc32(0, contents)
  _ = grid.parse(contents) catch flaw {
    return if flaw is :cut_short and is_fresh { :unfinished } else { :damaged }
  }

  :ready
}

// Returns none if the frame can't be read or has changed. The next `load` finds out why.
pub fn read_grid(sky: io.Folder, frame: Frame) -> Grid? {
  contents = sky.read("{frame.night}/{frame.name.file()}", max_frame_bytes) catch _ { return none }
  if crc.crc32(0, contents) != frame.version.checksum { return none }
  grid.parse(contents) catch _ { return none }
}

// Returns the state of a frame that couldn't be read.
fn Night.state_after(edit self, failure: io.Error) -> State {
  if failure.reason is :too_large { return :damaged }
  if failure.reason is :missing | :changed { return :unfinished }
  @trouble = failure.unquoted()
  :inaccessible
}
