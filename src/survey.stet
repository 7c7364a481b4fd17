// Goes along the timeline, and judges each frame whose neighbors are there to compare it with.
import time { Date }
import ./frames { Around, Event, Frame, Name, Timeline, are_separate_moments, neighbor_count }
import ./grid { Grid }
import ./judge { Sensitivity, Verdict }

// Frames that are further apart than this, such as those on each side of a day, aren't compared.
const reach = 15m

// `event` is none for a frame that's no event.
pub data Finding { night: Date, name: Name, event: Event? }

// The three following frames are there, and no neighbor may still change. If the last of them was
// taken much later, there has been time for nearer ones to arrive.
pub spec fn can_be_judged(frames: [Frame], at: Int, now: Moment) -> Bool {
  0 <= at
    and at + 3 < frames.size
    and frames[at].state is :ready
    and are_separate_moments(frames, at)
    and (frames[at + 3].name.time - frames[at].name.time <= 15m or now - frames[at].arrived >= 15m)
    and every near in max(at - 3, 0)..at + 4 { is_finished(frames[near]) }
}

spec fn is_finished(frame: Frame) -> Bool { frame.state is :ready | :damaged | :judged(_) }

// The event's span has this frame, and each of the three on either side that's within 15 minutes.
pub spec fn covers(event: Event, frames: [Frame], at: Int) -> Bool {
  0 <= at < frames.size and every near in max(at - 3, 0)..min(at + 4, frames.size) {
    if (frames[near].name.time - frames[at].name.time).abs() <= 15m {
      event.first <= frames[near].name.time <= event.last
    }
  }
}

// The event's span reaches at least this far to each side of its frame.
pub spec fn reaches(event: Event, around: Duration) -> Bool {
  event.first <= event.name.time - around and event.name.time + around <= event.last
}

spec fn reports(
  finding: Finding,
  frames: [Frame],
  at: Int,
  verdict: Verdict,
  around: Duration,
) -> Bool {
  0 <= at < frames.size
    and finding.night == frames[at].night
    and finding.name == frames[at].name
    and if verdict is :streak | :sudden {
      finding.event is some(event)
        and covers(event, frames, at)
        and event.name == finding.name
        and reaches(event, around)
        and min(frames[max(at - 3, 0)].name.time, event.name.time - around) <= event.first
        and event.last
          <= max(frames[min(at + 3, frames.size - 1)].name.time, event.name.time + around)
    } else {
      finding.event is none
    }
}

// `load` returns a frame's grid, or none if it can't be had just now.
pub fn judge_due_frames(
  edit timeline: Timeline,
  sensitivity: Sensitivity,
  around: Around,
  now: Moment,
  load: fn(Frame) -> Grid?,
) -> List<Finding> {
  spec was = old timeline.frames
  claim frames.differ_only_in_state(was, timeline.frames)

  // A verdict is either an earlier one, or came in its turn and is reported.
  claim every at, frame in timeline.frames {
    if frame.state is :judged(verdict) and frame.state != was[at].state {
      can_be_judged(was, at, now)
        and any finding in result { reports(finding, was, at, verdict, around) }
    }
  }

  claim every finding in result {
    if finding.event is some(event) { reaches(event, around) }
  }

  claim every at in 0..timeline.frames.size { not can_be_judged(timeline.frames, at, now) }

  var findings = List<Finding>(), grids = Map<Int, Grid>()
  for at in 0..timeline.frames.size {
    invariant frames.differ_only_in_state(was, timeline.frames)
    invariant every i, frame in timeline.frames {
      frame.state == was[i].state
        or frame.state is :unfinished
        or (i < at and frame.state is :judged(_) and was[i].state is :ready)
    }

    invariant every i, frame in timeline.frames {
      if frame.state is :judged(verdict) and frame.state != was[i].state {
        can_be_judged(was, i, now)
          and any finding in findings { reports(finding, was, i, verdict, around) }
      }
    }

    invariant every i in 0..at { not can_be_judged(timeline.frames, i, now) }

    if not is_due(timeline, at, now) { continue }
    grids.retain((position, _) => position >= at - neighbor_count)
    near = within_reach(timeline, at)
    if not load_grids(edit timeline, near, edit grids, load) { continue }

    verdict = judge_at(at, near, grids, sensitivity)
    timeline.set_state(at, :judged(verdict))
    frame = timeline.frames[at]
    first = min(timeline.frames[near[0]].name.time, frame.name.time - around)
    last = max(timeline.frames[near[near.size - 1]].name.time, frame.name.time + around)
    event: Event? = if verdict.is_event {
      Event { name: frame.name, verdict, first, last }
    } else {
      none
    }

    findings.push(Finding { night: frame.night, name: frame.name, event })
  }

  findings
}

fn is_due(timeline: Timeline, at: Int, now: Moment) -> Bool {
  claim result == can_be_judged(timeline.frames, at, now)

  frame = timeline.frames[at]
  if frame.state is not :ready or timeline.has_twins_in_window(at) { return false }
  last_neighbor = timeline.frames.get(at + neighbor_count) else return false
  (start, end) = timeline.window(at)
  if timeline.frames[start..end].any(
    near => near.state is :unfinished | :inaccessible | :set_aside(_)
  ) {
    return false
  }

  // Much later frames may only mean that a clock was wrong, or that an old night is still being
  // copied in. So the true neighbors get time to arrive.
  last_neighbor.name.time - frame.name.time <= reach or now - frame.arrived >= reach
}

// Returns the positions of a frame and of the neighbors that are close to it in time.
fn within_reach(timeline: Timeline, at: Int) -> List<Int> {
  require 0 <= at < timeline.frames.size
  claim every near in result { max(at - 3, 0) <= near < min(at + 4, timeline.frames.size) }
  claim every near in max(at - 3, 0)..min(at + 4, timeline.frames.size) {
    result.has(near)
      == ((timeline.frames[near].name.time - timeline.frames[at].name.time).abs() <= 15m)
  }

  claim result.is_sorted()

  (start, end) = timeline.window(at)
  taken = timeline.frames[at].name.time
  positions = List.filled_by(end - start, i => start + i)
  prove every near in start..end { positions[near - start] == near }
  positions.filter(near => (timeline.frames[near].name.time - taken).abs() <= reach)
}

// Returns false if one of the frames has to be looked at again before it's used.
fn load_grids(
  edit timeline: Timeline,
  positions: [Int],
  edit grids: Map<Int, Grid>,
  load: fn(Frame) -> Grid?,
) -> Bool {
  spec was = old timeline.frames
  claim frames.differ_only_in_state(was, timeline.frames)
  claim if result {
    timeline.frames == was
  } else {
    any at in positions {
      0 <= at < was.size and timeline.frames[at].state is :unfinished
    }
  }

  claim every at, frame in timeline.frames {
    frame.state == was[at].state or frame.state is :unfinished
  }

  for at in positions {
    if grids.has(at) or timeline.frames[at].state is :damaged { continue }
    grids[at] = load(timeline.frames[at]) else {
      timeline.set_state(at, :unfinished)
      return false
    }
  }

  true
}

fn judge_at(at: Int, near: [Int], grids: Map<Int, Grid>, sensitivity: Sensitivity) -> Verdict {
  frame = grids.get(at) else panic("a frame is within its own reach")
  var before = List<Grid>(), after = List<Grid>()
  for position in near {
    if grids.get(position) is some(other) and other.has_shape_of(frame) {
      if position < at { before.push(other) }
      if position > at { after.push(other) }
    }
  }

  judge.judge(before, frame, after, sensitivity)
}
