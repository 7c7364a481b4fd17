// All the nights in the sky folder.
import io
import time { Date }
import ./frames { Event, Frame, Timeline }
import ./judge { Sensitivity }
import ./keeping
import ./nights { Night }
import ./summary { Summary }
import ./survey

pub data Settings { budget: Int, sensitivity: Sensitivity }

pub type Archive {
  sky: io.Folder,
  settings: Settings,
  nights: Map<Date, Night> = Map(),
  timeline: Timeline = Timeline.of([]),
}

pub fn Archive.new(take sky: io.Folder, settings: Settings) -> Archive { Archive { sky, settings } }

// Brings what's in memory up to date with the disk.
pub fn Archive.refresh(edit self, now: Moment) {
  var all = List<Frame>()
  @nights.clear()
  for date in nights.list(@sky) {
    (night, found) = nights.load(@sky, date, now)
    @nights[date] = night
    all.append(found)
  }

  @timeline = Timeline.of(all)
}

pub fn Archive.judge(edit self, now: Moment) {
  findings = survey.judge_due_frames(edit @timeline, @settings.sensitivity, now, frame => {
    nights.read_grid(@sky, frame)
  })

  for finding in findings {
    edit night = @nights.get(finding.night) else panic("every frame's night is loaded")
    if finding.event is some(event) { night.events.push_unique(event) }
  }
}

pub fn Archive.summary(self) -> Summary {
  events = @events()
  var treasured = 0
  for at, hold in keeping.holds(@timeline, events) {
    if hold is some(:favorite | :protected(_)) { treasured += @timeline.frames[at].bytes }
  }

  Summary {
    nights: @nights.size,
    frames: @timeline.frames.size,
    events: events.size,
    used: @used(),
    treasured,
    budget: @settings.budget,
    troubles: @nights.filter_map((_, night) => night.trouble),
  }
}

fn Archive.events(self) -> List<Event> {
  var all = List<Event>()
  for _, night in @nights { all.extend(night.events) }
  all
}

fn Archive.used(self) -> Int {
  var total = @timeline.frames.sum(frame => Int(frame.bytes))
  for _, night in @nights { total += night.other_bytes }
  total
}
