// All the nights in the sky folder, and the order of the steps in a pass over them.
part archive/reading, archive/saving, archive/carrying_out

import io
import time { Date }
import ./deleting
import ./dismissals { Release }
import ./frames { Around, Event, Frame, Timeline }
import ./gaps { GapLimits }
import ./index
import ./judge { Sensitivity }
import ./keeping
import ./moments { Moments }
import ./nights { Night, SetAsideReason }
import ./room
import ./staleness { StaleNights }
import ./summary { Summary }
import ./survey { Finding }
import ./thinning { Plan, Stretch }

pub data Settings { budget: Int, sensitivity: Sensitivity, gap_limits: GapLimits, around: Around }

pub type Archive {
  sky: io.Folder,
  settings: Settings,
  nights: Map<Date, Night> = Map(),
  timeline: Timeline = Timeline.of([]),
  stale: StaleNights = StaleNights.after_reading([]),
  is_disk_full: Bool = false,
}

pub fn Archive.new(take sky: io.Folder, settings: Settings) -> Archive { Archive { sky, settings } }

// Whether this path still leads to the sky folder.
pub fn Archive.is_at(self, path: Path) -> Bool {
  io.stat(path) is some(named) and @sky.stat() is some(held) and named.is_same_file(held)
}

// Judges, records and thins until the frames fit the budget or no more may go.
pub fn Archive.tend(edit self, now: Moment) -> Summary {
  claim @is_told_by(result, freed: 0)
  claim last thinning.plan(timeline, _, _, _, _, needed) returned plan
    and timeline == @timeline
    and needed == result.excess
    and plan.stretches.is_empty()

  // Only the frames inside the latest plan's stretches are deleted.
  claim before deleting.delete_unless_wanted(_, frame, _) {
    last thinning.plan(timeline, _, around, limits, moment, _) returned plan
      and around == old @settings.around
      and limits == old @settings.gap_limits
      and moment == now
      and any stretch in plan.stretches { is_inside(frame, timeline.frames, stretch) }
  }

  // No protected event is forgotten on the way to a plan, whether it was known before or has just
  // been found.
  claim before thinning.plan(_, events) {
    every _, night in old @nights {
      every event in night.events { night.is_dismissed(event) or has_like(events, event) }
    }
  }

  claim before thinning.plan(_, events) {
    last survey.judge_due_frames returned findings and every finding in findings {
      if finding.event is some(event) { has_like(events, event) }
    }
  }

  @judge(now)
  spec judged = @nights
  var deleted_count = 0

  // Saving changes how much room is taken, so it's measured again after each save. Every round
  // deletes a frame or finds that one has to stay, so the rounds end.
  loop {
    invariant keeps_events(judged, @nights)

    @update_folders(now)

    // The events that were there after judging, old and new, are all still there.
    prove keeps_events(judged, @nights)
    prove keeps_spans(old @nights, @nights)
    prove last survey.judge_due_frames returned findings and are_recorded(findings, @nights)
    plan = @plan(now)
    if plan.stretches.is_empty() { break }
    deleted_count += @carry_out(plan)
  }

  @summary(deleted_count, freed: 0)
}

// Returns the summary that `tend` would, as nearly as can be told without writing.
pub fn Archive.preview(edit self, now: Moment) -> Summary {
  @judge(now)
  plan = @plan(now)
  @summary(plan.frame_count(), plan.freed)
}

fn Archive.plan(self, now: Moment) -> Plan {
  claim if room.taken(@timeline, @nights) <= @settings.budget { result.stretches.is_empty() }

  thinning.plan(
    @timeline,
    @protected_events(),
    @settings.around,
    @settings.gap_limits,
    now,
    needed: room.used(@timeline, @nights) - @settings.budget,
  )
}

fn Archive.judge(edit self, now: Moment) {
  claim keeps_spans(old @nights, @nights)
  claim last survey.judge_due_frames returned findings and are_recorded(findings, @nights)
  claim before Night.record(_, event) { survey.reaches(event, old @settings.around) }

  findings = survey.judge_due_frames(
    edit @timeline,
    @settings.sensitivity,
    @settings.around,
    now,
    frame => { @nights[frame.night].read_grid(@sky, frame) },
  )

  for at, finding in findings {
    invariant keeps_spans(old @nights, @nights)
    invariant are_recorded(findings[..at], @nights)

    edit night = @night(finding.night)
    night.note_judged(finding.name)
    if finding.event is some(event) { night.record(event) }
  }
}

// Its frames no longer count as judged, so they hold their neighbors in other nights too.
fn Archive.set_aside(edit self, date: Date, reason: SetAsideReason) {
  claim keeps_events(old @nights, @nights)
  claim frames.differ_only_in_state(old @timeline.frames, @timeline.frames)

  @night(date).set_aside(reason)
  for at in 0..@timeline.frames.size {
    frame = @timeline.frames[at]
    if frame.night != date { continue }
    @timeline.set_state(at, :set_aside(was_unjudgeable: frame.is_unjudgeable()))
  }
}

fn Archive.night(self, date: Date) -> edit Night {
  @nights.get(date) else panic("every frame's night is loaded")
}

// `freed` is the room that a plan would free, if it hasn't been carried out.
fn Archive.summary(self, thinned: Int, freed: Int) -> Summary {
  claim @is_told_by(result, freed)

  events = @protected_events()
  Summary {
    nights: @nights.size,
    frames: @timeline.frames.size,
    events: events.size,
    used: room.used(@timeline, @nights),
    treasured: keeping.treasured_bytes(@timeline, events),
    unjudgeable: room.of_unjudgeable_frames(@timeline),
    excess: room.used(@timeline, @nights) - freed - @settings.budget,
    other_files: room.of_other_files(@nights),
    thinned,
    budget: @settings.budget,
    troubles: @nights.filter_map((_, night) => night.trouble),
    is_disk_full: @is_disk_full,
  }
}

fn Archive.protected_events(self) -> List<Event> {
  claim every _, night in @nights {
    every event in night.events { night.is_dismissed(event) or result.has(event) }
  }

  claim every event in result {
    any _, night in @nights { night.protects(event) }
  }

  var all = List<Event>()
  for _, night in @nights {
    all.append(night.events.filter(event => not night.is_dismissed(event)))
  }

  all
}

// The summary has the totals that the warnings go by.
spec fn Archive.is_told_by(self, outcome: Summary, freed: Int) -> Bool {
  opaque
  outcome.budget == @settings.budget
    and outcome.used == room.taken(@timeline, @nights)
    and outcome.excess == room.taken(@timeline, @nights) - freed - @settings.budget
    and outcome.treasured == keeping.treasured_bytes(@timeline, @protected_events())
    and outcome.unjudgeable == room.of_unjudgeable_frames(@timeline)
    and outcome.other_files == room.of_other_files(@nights)
    and outcome.is_disk_full == @is_disk_full
    and every _, night in @nights {
      if night.trouble is some(trouble) { outcome.troubles.has(trouble) }
    }
}

spec fn is_recorded(event: Event, date: Date, all: Map<Date, Night>) -> Bool {
  all.get(date) is some(night) and night.protects_like(event)
}

spec fn are_recorded(findings: [Finding], all: Map<Date, Night>) -> Bool {
  every finding in findings {
    if finding.event is some(event) { is_recorded(event, finding.night, all) }
  }
}

// Each event that was protected still is.
spec fn keeps_events(earlier: Map<Date, Night>, later: Map<Date, Night>) -> Bool {
  every date, night in earlier {
    every event in night.events {
      night.is_dismissed(event) or (later.get(date) is some(same) and same.protects(event))
    }
  }
}

// The same, except that it may have been found afresh, and have a new id.
spec fn keeps_spans(earlier: Map<Date, Night>, later: Map<Date, Night>) -> Bool {
  every date, night in earlier {
    every event in night.events { night.is_dismissed(event) or is_recorded(event, date, later) }
  }
}

spec fn has_like(events: [Event], event: Event) -> Bool {
  any known in events { known.is_like(event) }
}
