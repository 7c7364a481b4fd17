// Decides which nights have to be read again. The rest are taken from memory.
import io
import time { Date }
import ./frames { Timeline }
import ./nights { Night }

pub type StaleNights {
  dates: Set<Date> = Set(),
  // How the nights' folders looked just before they were read.
  folders: Map<Date, io.Stat>,
}

// No night is stale once these folders have been read.
pub fn StaleNights.after_reading(folders: [(Date, io.Stat)]) -> StaleNights {
  StaleNights { folders: Map.of_pairs(folders) }
}

pub fn StaleNights.has(self, date: Date) -> Bool { @dates.has(date) }

pub fn StaleNights.add(edit self, date: Date) { @dates.add(date) }

// Adds the nights that have to be read though no change was reported, since some disks report none.
// `folders` is a new listing, and `known` and `timeline` are what's in memory.
pub fn StaleNights.add_unreported(
  edit self,
  folders: [(Date, io.Stat)],
  known: Map<Date, Night>,
  timeline: Timeline,
) {
  @add_changed_folders(folders)
  for date, night in known {
    if night.trouble is not none { @add(date) }
  }

  for frame in timeline.frames {
    if frame.state is :unfinished { @add(frame.night) }
  }

  // A folder's time may miss a change by a tick. So no night is read without those that the next
  // frames would have gone to.
  if @dates.is_empty() { return }
  newest = timeline.frames.last()?.night
  for (date, _) in folders {
    if newest is not some(night) or date >= night { @add(date) }
  }
}

// Adds the nights whose folders are new, or have gained or lost a file since they were read.
pub fn StaleNights.add_changed_folders(edit self, folders: [(Date, io.Stat)]) {
  for (date, folder) in folders {
    if @folders.get(date) != folder { @add(date) }
  }
}
