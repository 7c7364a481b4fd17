// All the nights in the sky folder.
import io
import time { Date }
import ./deleting
import ./dismissals { Release }
import ./frames { Around, Event, Frame, Timeline }
import ./gaps { GapLimits }
import ./index
import ./judge { Sensitivity }
import ./keeping
import ./moments { Moments }
import ./nights { Night }
import ./room
import ./staleness { StaleNights }
import ./summary { Summary }
import ./survey { Finding }
import ./thinning { Plan, Stretch }

pub data Settings { budget: Int, sensitivity: Sensitivity, gap_limits: GapLimits, around: Around }

pub type Archive {
  sky: io.Folder,
  settings: Settings,
  nights: Map<Date, Night> = Map(),
  timeline: Timeline = Timeline.of([]),
  stale: StaleNights = StaleNights.after_reading([]),
  is_disk_full: Bool = false,
}

pub fn Archive.new(take sky: io.Folder, settings: Settings) -> Archive { Archive { sky, settings } }

// Whether this path still leads to the sky folder.
pub fn Archive.is_at(self, path: Path) -> Bool {
  io.stat(path) is some(named) and @sky.stat() is some(held) and named.is_same_file(held)
}

pub fn Archive.note_changed(edit self, date: Date) { @stale.add(date) }

pub fn Archive.note_all_changed(edit self) {
  for date in @nights.keys() { @stale.add(date) }
}

// Brings what's in memory up to date, by reading the nights that are new or may have changed. If it
// fails, the next call reads them again.
pub fn Archive.refresh(edit self, now: Moment) {
  loop {
    entries = @sky.list_names()
    @read_nights(now) catch e {
      // A night that has gone is no failure. It may only have been renamed, so this starts again.
      if e.reason is :missing and @sky.list_names() != entries { continue }
      fail e
    }

    return
  }
}

// The camera goes on writing, and a listing may miss a new frame or night and show a later one. So
// everything is listed twice, and only what the first look saw may be judged. The second look sees
// every frame that came before those.
fn Archive.read_nights(edit self, now: Moment) {
  first_folders = nights.list(@sky)
  @stale.add_unreported(first_folders, @nights, @timeline)
  var first_look = @files_of_stale_nights(first_folders)

  // A folder that has changed during the first look may have one of those earlier frames.
  folders = nights.list(@sky)
  @stale.add_changed_folders(folders)

  var current = Map<Date, Night>(), unchanged = Set<Date>(), all = List<Frame>()
  for (date, _) in folders.reversed() {
    if @nights.get(date) is some(known) and not @stale.has(date) {
      current[date] = known
      unchanged.add(date)
    } else {
      (night, found) = nights.load(@sky, date, now, first_look.swap_remove(date) else Set())
      current[date] = night
      all.append(found)
    }
  }

  all.append(@timeline.frames.filter(frame => unchanged.has(frame.night)))
  mark_near_unread_events(edit all, current, @sky)
  @timeline = Timeline.of(all)
  @nights = current
  @stale = StaleNights.after_reading(folders)
  @spare_neighbors_of_unknown_events()
}

fn Archive.files_of_stale_nights(self, folders: [(Date, io.Stat)]) -> Map<Date, Set<Text>> {
  var files = Map<Date, Set<Text>>()
  for (date, _) in folders {
    if @stale.has(date) { files[date] = Set.of(@sky.subfolder("{date}").list_names()) }
  }

  files
}

// A night that's off limits as soon as it's loaded has a ledger that can't be read. Any of its
// frames may be an event with the widest span, even one that's gone and is only named in its index.
fn mark_near_unread_events(edit all: List<Frame>, loaded: Map<Date, Night>, sky: io.Folder) {
  unread = loaded.keys().filter(date => loaded[date].is_off_limits)
  var times = all.filter_map(frame => if unread.has(frame.night) { frame.name.time } else { none })
  for date in unread { times.append(loaded[date].times_in_index(sky)) }
  mark_within_widest_span(edit all, times)
}

fn mark_within_widest_span(edit all: List<Frame>, times: [Moment]) {
  claim every frame in all {
    frame.is_near_unread_events == any moment in times { (moment - frame.name.time).abs() <= 15m }
  }

  possible_events = Moments.of(times)
  for at in 0..all.size {
    all[at].is_near_unread_events = possible_events.has_near(all[at].name.time, frames.max_around)
  }
}

// The events in a ledger that can't be read may reach into the next folder. Normally the night's
// own frames hold their neighbors there, but a ranger may have removed them all.
fn Archive.spare_neighbors_of_unknown_events(edit self) {
  for unknown in @nights.keys().filter(date => @nights[date].is_off_limits) {
    if @timeline.frames.any(frame => frame.night == unknown) { continue }
    for date in @nights.keys() {
      if time.days_between(unknown, date).abs() == 1 and not @nights[date].is_off_limits {
        @set_aside(date, "the events of {unknown} may protect some of its frames")
      }
    }
  }
}

// Judges, records and thins until the frames fit the budget or no more may go.
pub fn Archive.tend(edit self, now: Moment) -> Summary {
  claim @is_told_by(result, freed: 0)
  claim last thinning.plan(timeline, _, _, _, _, needed) returned plan
    and timeline == @timeline
    and needed == result.excess
    and plan.stretches.is_empty()

  // Only the frames inside the latest plan's stretches are deleted.
  claim before deleting.delete_unless_wanted(_, frame, _) {
    last thinning.plan(timeline, _, around, limits, moment, _) returned plan
      and around == old @settings.around
      and limits == old @settings.gap_limits
      and moment == now
      and any stretch in plan.stretches { is_inside(frame, timeline.frames, stretch) }
  }

  // No protected event is forgotten on the way to a plan, whether it was known before or has just
  // been found.
  claim before thinning.plan(_, events) {
    every _, night in old @nights {
      every event in night.events { night.is_dismissed(event) or has_like(events, event) }
    }
  }

  claim before thinning.plan(_, events) {
    last survey.judge_due_frames returned findings and every finding in findings {
      if finding.event is some(event) { has_like(events, event) }
    }
  }

  @judge(now)
  spec judged = @nights
  var deleted_count = 0

  // Saving changes how much room is taken, so it's measured again after each save. Every round
  // deletes a frame or finds that one has to stay, so the rounds end.
  loop {
    invariant keeps_events(judged, @nights)

    @update_folders(now)

    // The events that were there after judging, old and new, are all still there.
    prove keeps_events(judged, @nights)
    prove keeps_spans(old @nights, @nights)
    prove last survey.judge_due_frames returned findings and are_recorded(findings, @nights)
    plan = @plan(now)
    if plan.stretches.is_empty() { break }
    deleted_count += @carry_out(plan)
  }

  @summary(deleted_count, freed: 0)
}

// Returns the summary that `tend` would, as nearly as can be told without writing.
pub fn Archive.preview(edit self, now: Moment) -> Summary {
  @judge(now)
  plan = @plan(now)
  @summary(plan.frame_count(), plan.freed)
}

fn Archive.plan(self, now: Moment) -> Plan {
  claim if room.taken(@timeline, @nights) <= @settings.budget { result.stretches.is_empty() }

  thinning.plan(
    @timeline,
    @protected_events(),
    @settings.around,
    @settings.gap_limits,
    now,
    needed: room.used(@timeline, @nights) - @settings.budget,
  )
}

// Returns how many frames it deleted.
fn Archive.carry_out(edit self, plan: Plan) -> Int {
  claim before deleting.delete_unless_wanted(_, frame, _) {
    any stretch in plan.stretches { is_inside(frame, old @timeline.frames, stretch) }
  }

  claim before deleting.delete_unless_wanted(_, _, given) { given == (old self).releases() }
  claim keeps_events(old @nights, @nights)

  releases = @releases()
  var confirmed = Set<Int>(), deleted = Set<Int>(), outdated = Set<Date>()
  for stretch in plan.stretches {
    invariant keeps_events(old @nights, @nights)

    @delete_between(stretch, releases, edit confirmed, edit deleted, edit outdated)
  }

  @timeline = @timeline.without(deleted)
  for date in outdated {
    invariant keeps_events(old @nights, @nights)

    @night(date).note_restored(@sky)
    @stale.add(date)
  }

  deleted.size
}

fn Archive.releases(self) -> List<Release> {
  claim every date, night in @nights {
    every event in night.dismissals.events {
      any release in result {
        release.night == date
          and release.edition == night.dismissals.edition
          and release.first <= event.first
          and event.last <= release.last
      }
    }
  }

  @nights.filter_map((date, night) => night.dismissals.release(date))
}

// Stretches share neighbors, so `confirmed` has those that this plan has already looked at.
// `outdated` gets the nights whose dismissals have changed since they were read.
fn Archive.delete_between(
  edit self,
  stretch: Stretch,
  releases: [Release],
  edit confirmed: Set<Int>,
  edit deleted: Set<Int>,
  edit outdated: Set<Date>,
) {
  claim before deleting.delete_unless_wanted(_, frame, _) {
    is_inside(frame, old @timeline.frames, stretch)
  }

  claim are_same_files(old @timeline.frames, @timeline.frames)

  // Nothing goes until the whole stretch, with its ends and its neighbors, is found as it was
  // judged.
  claim before deleting.delete_unless_wanted(_, _, _) {
    all = old @timeline.frames
    every at in max(stretch.before - 2, 0)..min(stretch.after + 3, all.size) {
      (old confirmed).has(at) or was_confirmed(all[at])
    }
  }

  // The same goes for every frame whose span, as a new event, would cover the deleted one.
  claim before deleting.delete_unless_wanted(_, frame, _) {
    every at, near in old @timeline.frames {
      if (near.name.time - frame.name.time).abs() <= old @settings.around {
        (old confirmed).has(at) or was_confirmed(near)
      }
    }
  }

  claim every at in confirmed {
    (old confirmed).has(at)
      or ((old @timeline.frames).get(at) is some(frame) and was_confirmed(frame))
  }

  claim keeps_events(old @nights, @nights)

  // The gap would be too wide if someone had just removed one of its ends, and a neighbor that has
  // just been rewritten may be an event.
  (start, _) = @timeline.wide_window(stretch.before + 1, @settings.around)
  (_, end) = @timeline.wide_window(stretch.after - 1, @settings.around)
  spec was = old @timeline.frames
  for at in start..end {
    invariant @timeline.frames == was
    invariant every near in start..at { confirmed.has(near) }
    invariant every near in confirmed {
      (old confirmed).has(near) or (was.get(near) is some(frame) and was_confirmed(frame))
    }

    if @timeline.frames[at].state is not :judged(_) { return }
    if not confirmed.has(at) and not @confirm(at) { return }
    confirmed.add(at)
  }

  prove every near in start..end { (old confirmed).has(near) or was_confirmed(was[near]) }
  for at in stretch.before + 1..stretch.after {
    invariant are_same_files(was, @timeline.frames)

    frame = copy @timeline.frames[at]
    fate = deleting.delete_unless_wanted(@sky, frame, releases) catch e {
      return @give_up_on(frame.night, e)
    }

    match fate {
      :deleted => {
        deleted.add(at)
        @night(frame.night).gone += 1
        @night(frame.night).has_unsaved_changes = true
      }
      :favorite => @timeline.mark_favorite(at)
      :dismissals_changed(date) => outdated.add(date)
    }
  }
}

spec fn was_confirmed(frame: Frame) -> Bool { deleting.is_unchanged(_, frame) returned true }

// Returns whether a frame is still as the plan took it to be. If not, it's set aside.
fn Archive.confirm(edit self, at: Int) -> Bool {
  claim keeps_events(old @nights, @nights)

  frame = copy @timeline.frames[at]
  is_unchanged = deleting.is_unchanged(@sky, frame) catch e {
    @give_up_on(frame.night, e)
    return false
  }

  if not is_unchanged { @timeline.set_state(at, :unfinished) }
  is_unchanged
}

fn Archive.judge(edit self, now: Moment) {
  claim keeps_spans(old @nights, @nights)
  claim last survey.judge_due_frames returned findings and are_recorded(findings, @nights)
  claim before Night.record(_, event) { survey.reaches(event, old @settings.around) }

  findings = survey.judge_due_frames(
    edit @timeline,
    @settings.sensitivity,
    @settings.around,
    now,
    frame => { @nights[frame.night].read_grid(@sky, frame) },
  )

  for at, finding in findings {
    invariant keeps_spans(old @nights, @nights)
    invariant are_recorded(findings[..at], @nights)

    edit night = @night(finding.night)
    night.note_judged(finding.name)
    if finding.event is some(event) { night.record(event) }
  }
}

fn Archive.update_folders(edit self, now: Moment) {
  claim keeps_events(old @nights, @nights)

  @remove_spent_nights(now)
  @save_ledgers()
  @save_indexes(now)
}

fn Archive.remove_spent_nights(edit self, now: Moment) {
  claim keeps_events(old @nights, @nights)

  in_use = Set.of(@timeline.frames.map(frame => frame.night))
  for date in @nights.keys() {
    invariant keeps_events(old @nights, @nights)

    if in_use.has(date) or @nights[date].is_off_limits { continue }
    is_removed = @nights[date].remove_if_spent(@sky, now) catch e {
      @give_up_on(date, e)
      continue
    }

    if is_removed { @nights.swap_remove(date) }
  }
}

fn Archive.save_ledgers(edit self) {
  claim keeps_events(old @nights, @nights)

  @is_disk_full = false
  unsaved = @timeline.frames.filter(frame => @night(frame.night).has_unsaved_changes)
  frames_by_night = unsaved.group_by(frame => frame.night)
  for date in @nights.keys() {
    edit night = @nights[date]
    if night.is_off_limits or not night.has_unsaved_changes { continue }

    // Not even a full disk is a reason to rely on frames that may not be on it.
    night.sync_frames(@sky) catch e {
      @give_up_on(date, e)
      continue
    }

    night.save_ledger(@sky, frames_by_night.get(date) else []) catch e { @note_failure(date, e) }
  }
}

// An index calls a frame protected only once that's in the ledger.
fn Archive.save_indexes(edit self, now: Moment) {
  claim keeps_events(old @nights, @nights)

  runs_by_night =
    index.runs_by_night(@timeline, @protected_events(), @settings.around, @settings.gap_limits, now)
  for date in @nights.keys() {
    edit night = @nights[date]
    if night.is_off_limits or night.has_unsaved_changes { continue }
    runs = runs_by_night.get(date) else []
    page = index.page(date, runs, night.events, night.dismissals.events, night.gone)
    night.save_index(@sky, page) catch e { @note_failure(date, e) }
  }
}

// A full disk mustn't stop the thinning, which is what makes room. An event that's never saved is
// found again by the next run, since all the frames that it was compared with are kept.
fn Archive.note_failure(edit self, date: Date, failure: io.Error) {
  if failure.reason is :full { @is_disk_full = true } else { @give_up_on(date, failure) }
}

fn Archive.give_up_on(edit self, date: Date, failure: io.Error) {
  @set_aside(date, failure.unquoted())
}

fn Archive.set_aside(edit self, date: Date, reason: Str) {
  claim keeps_events(old @nights, @nights)
  claim frames.differ_only_in_state(old @timeline.frames, @timeline.frames)

  @night(date).give_up(reason)
  for at in 0..@timeline.frames.size {
    frame = @timeline.frames[at]
    if frame.night != date { continue }
    if frame.is_unjudgeable() { @night(date).unjudgeable_bytes_set_aside += frame.bytes }
    @timeline.set_state(at, :inaccessible)
  }
}

fn Archive.night(self, date: Date) -> edit Night {
  @nights.get(date) else panic("every frame's night is loaded")
}

// `freed` is the room that a plan would free, if it hasn't been carried out.
fn Archive.summary(self, thinned: Int, freed: Int) -> Summary {
  claim @is_told_by(result, freed)

  events = @protected_events()
  Summary {
    nights: @nights.size,
    frames: @timeline.frames.size,
    events: events.size,
    used: room.used(@timeline, @nights),
    treasured: keeping.treasured_bytes(@timeline, events),
    unjudgeable: room.of_unjudgeable_frames(@timeline, @nights),
    excess: room.used(@timeline, @nights) - freed - @settings.budget,
    other_files: room.of_other_files(@nights),
    thinned,
    budget: @settings.budget,
    troubles: @nights.filter_map((_, night) => night.trouble),
    is_disk_full: @is_disk_full,
  }
}

fn Archive.protected_events(self) -> List<Event> {
  claim every _, night in @nights {
    every event in night.events { night.is_dismissed(event) or result.has(event) }
  }

  claim every event in result {
    any _, night in @nights { night.protects(event) }
  }

  var all = List<Event>()
  for _, night in @nights {
    all.append(night.events.filter(event => not night.is_dismissed(event)))
  }

  all
}

// The summary has the totals that the warnings go by.
spec fn Archive.is_told_by(self, outcome: Summary, freed: Int) -> Bool {
  opaque
  outcome.budget == @settings.budget
    and outcome.used == room.taken(@timeline, @nights)
    and outcome.excess == room.taken(@timeline, @nights) - freed - @settings.budget
    and outcome.treasured == keeping.treasured_bytes(@timeline, @protected_events())
    and outcome.unjudgeable == room.of_unjudgeable_frames(@timeline, @nights)
    and outcome.other_files == room.of_other_files(@nights)
    and outcome.is_disk_full == @is_disk_full
    and every _, night in @nights {
      if night.trouble is some(trouble) { outcome.troubles.has(trouble) }
    }
}

spec fn is_recorded(event: Event, date: Date, all: Map<Date, Night>) -> Bool {
  all.get(date) is some(night) and night.protects_like(event)
}

spec fn are_recorded(findings: [Finding], all: Map<Date, Night>) -> Bool {
  every finding in findings {
    if finding.event is some(event) { is_recorded(event, finding.night, all) }
  }
}

// Each event that was protected still is.
spec fn keeps_events(earlier: Map<Date, Night>, later: Map<Date, Night>) -> Bool {
  every date, night in earlier {
    every event in night.events {
      night.is_dismissed(event) or (later.get(date) is some(same) and same.protects(event))
    }
  }
}

// The same, except that it may have been found afresh, and have a new id.
spec fn keeps_spans(earlier: Map<Date, Night>, later: Map<Date, Night>) -> Bool {
  every date, night in earlier {
    every event in night.events { night.is_dismissed(event) or is_recorded(event, date, later) }
  }
}

spec fn has_like(events: [Event], event: Event) -> Bool {
  any known in events { known.is_like(event) }
}

spec fn are_same_files(these: [Frame], those: [Frame]) -> Bool {
  these.size == those.size and every at, frame in these { frame.is_file_of(those[at]) }
}

spec fn is_inside(frame: Frame, all: [Frame], stretch: Stretch) -> Bool {
  any at in stretch.before + 1..min(stretch.after, all.size) { frame.is_file_of(all[at]) }
}
