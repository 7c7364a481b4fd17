// All the nights in the sky folder.
import io
import time { Date }
import ./frames { Frame, Timeline }
import ./nights { Night }
import ./summary { Summary }

pub data Settings { budget: Int }

pub type Archive {
  sky: io.Folder,
  settings: Settings,
  nights: Map<Date, Night> = Map(),
  timeline: Timeline = Timeline.of([]),
}

pub fn Archive.new(take sky: io.Folder, settings: Settings) -> Archive { Archive { sky, settings } }

// Brings what's in memory up to date with the disk.
pub fn Archive.refresh(edit self, now: Moment) {
  var all = List<Frame>()
  @nights.clear()
  for entry in @sky.list() {
    if entry.stat.kind is :folder and nights.date_of(entry.name) is some(date) {
      (night, found) = nights.load(@sky, date, now)
      @nights[date] = night
      all.append(found)
    }
  }

  @timeline = Timeline.of(all)
}

pub fn Archive.summary(self) -> Summary {
  Summary {
    nights: @nights.size,
    frames: @timeline.frames.size,
    used: @used(),
    budget: @settings.budget,
    troubles: @nights.filter_map((_, night) => night.trouble),
  }
}

fn Archive.used(self) -> Int {
  var total = @timeline.frames.sum(frame => Int(frame.bytes))
  for _, night in @nights { total += night.other_bytes }
  total
}
