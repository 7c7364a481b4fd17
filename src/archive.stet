// All the nights in the sky folder.
import io
import time { Date }
import ./frames { Event, Frame, Timeline }
import ./judge { Sensitivity }
import ./keeping
import ./nights { Night }
import ./summary { Summary }
import ./survey

pub data Settings { budget: Int, sensitivity: Sensitivity }

pub type Archive {
  sky: io.Folder,
  settings: Settings,
  nights: Map<Date, Night> = Map(),
  timeline: Timeline = Timeline.of([]),
  is_disk_full: Bool = false,
}

pub fn Archive.new(take sky: io.Folder, settings: Settings) -> Archive { Archive { sky, settings } }

// Brings what's in memory up to date with the disk.
pub fn Archive.refresh(edit self, now: Moment) {
  var all = List<Frame>()
  @nights.clear()
  for date in nights.list(@sky) {
    (night, found) = nights.load(@sky, date, now)
    @nights[date] = night
    all.append(found)
  }

  @timeline = Timeline.of(all)
}

pub fn Archive.judge(edit self, now: Moment) {
  findings = survey.judge_due_frames(edit @timeline, @settings.sensitivity, now, frame => {
    nights.read_grid(@sky, frame)
  })

  for finding in findings {
    edit night = @night(finding.night)
    night.has_unsaved_changes = true
    night.newly_judged.push(finding.name.file())
    if finding.event is some(event) { night.events.push_unique(event) }
  }
}

pub fn Archive.save_ledgers(edit self) {
  @is_disk_full = false
  unsaved = @timeline.frames.filter(frame => @night(frame.night).has_unsaved_changes)
  frames_by_night = unsaved.group_by(frame => frame.night)
  for date in @nights.keys() {
    edit night = @nights[date]
    if night.is_off_limits or not night.has_unsaved_changes { continue }
    night.save_ledger(@sky, frames_by_night.get(date) else []) catch e { @note_failure(date, e) }
  }
}

// A full disk mustn't stop the thinning, which is what makes room. An event that's never saved is
// found again by the next run, since all the frames that it was compared with are kept.
fn Archive.note_failure(edit self, date: Date, failure: io.Error) {
  if failure.reason is :full { @is_disk_full = true } else { @give_up_on(date, failure) }
}

fn Archive.give_up_on(edit self, date: Date, failure: io.Error) {
  @night(date).give_up(failure.unquoted())
  for at in 0..@timeline.frames.size {
    if @timeline.frames[at].night == date { @timeline.set_state(at, :inaccessible) }
  }
}

fn Archive.night(self, date: Date) -> edit Night {
  @nights.get(date) else panic("every frame's night is loaded")
}

pub fn Archive.summary(self) -> Summary {
  events = @events()
  var treasured = 0
  for at, hold in keeping.holds(@timeline, events) {
    if hold is some(:favorite | :protected(_)) { treasured += @timeline.frames[at].bytes }
  }

  Summary {
    nights: @nights.size,
    frames: @timeline.frames.size,
    events: events.size,
    used: @used(),
    treasured,
    budget: @settings.budget,
    troubles: @nights.filter_map((_, night) => night.trouble),
    is_disk_full: @is_disk_full,
  }
}

fn Archive.events(self) -> List<Event> {
  var all = List<Event>()
  for _, night in @nights { all.extend(night.events) }
  all
}

fn Archive.used(self) -> Int {
  var total = @timeline.frames.sum(frame => Int(frame.bytes))
  for _, night in @nights { total += night.own_bytes + night.other_bytes }
  total
}
