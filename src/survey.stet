// Goes along the timeline, and judges each frame whose neighbors are there to compare it with.
import time { Date }
import ./frames { Event, Frame, Name, Timeline, neighbor_count }
import ./grid { Grid }
import ./judge { Sensitivity }

// Frames that are further apart than this, such as those on each side of a day, aren't compared.
const reach = 15m

// `event` is none for a frame that's no event.
pub data Finding { night: Date, name: Name, event: Event? }

// `load` returns a frame's grid, or none if it can't be had just now.
pub fn judge_due_frames(
  edit timeline: Timeline,
  sensitivity: Sensitivity,
  now: Moment,
  load: fn(Frame) -> Grid?,
) -> List<Finding> {
  var findings = List<Finding>(), grids = Map<Int, Grid>()
  for at in 0..timeline.frames.size {
    if not is_due(timeline, at, now) { continue }
    grids.retain((position, _) => position >= at - neighbor_count)
    near = within_reach(timeline, at)
    if not load_grids(edit timeline, near, edit grids, load) { continue }

    verdict = judge_at(at, near, grids, sensitivity)
    timeline.set_state(at, :judged(verdict))
    frame = timeline.frames[at]
    first = timeline.frames[near[0]].name.time
    last = timeline.frames[near[near.size - 1]].name.time
    event: Event? = if verdict.is_event {
      Event { name: frame.name, verdict, first, last }
    } else {
      none
    }

    findings.push(Finding { night: frame.night, name: frame.name, event })
  }

  findings
}

fn is_due(timeline: Timeline, at: Int, now: Moment) -> Bool {
  frame = timeline.frames[at]
  if frame.state is not :ready { return false }
  last_neighbor = timeline.frames.get(at + neighbor_count) else return false
  (start, end) = timeline.window(at)
  if timeline.frames[start..end].any(near => near.state is :unfinished | :inaccessible) {
    return false
  }

  // Much later frames may only mean that a clock was wrong, or that an old night is still being
  // copied in. So the true neighbors get time to arrive.
  last_neighbor.name.time - frame.name.time <= reach or now - frame.arrived >= reach
}

// Returns the positions of a frame and of the neighbors that are close to it in time.
fn within_reach(timeline: Timeline, at: Int) -> List<Int> {
  (start, end) = timeline.window(at)
  taken = timeline.frames[at].name.time
  positions = List.filled_by(end - start, i => start + i)
  positions.filter(near => (timeline.frames[near].name.time - taken).abs() <= reach)
}

// Returns false if one of the frames has to be looked at again before it's used.
fn load_grids(
  edit timeline: Timeline,
  positions: [Int],
  edit grids: Map<Int, Grid>,
  load: fn(Frame) -> Grid?,
) -> Bool {
  for at in positions {
    if grids.has(at) or timeline.frames[at].state is :damaged { continue }
    grids[at] = load(timeline.frames[at]) else {
      timeline.set_state(at, :unfinished)
      return false
    }
  }

  true
}

fn judge_at(
  at: Int,
  near: [Int],
  grids: Map<Int, Grid>,
  sensitivity: Sensitivity,
) -> judge.Verdict {
  frame = grids.get(at) else panic("a frame is within its own reach")
  var before = List<Grid>(), after = List<Grid>()
  for position in near {
    if grids.get(position) is some(other) and other.has_shape_of(frame) {
      if position < at { before.push(other) }
      if position > at { after.push(other) }
    }
  }

  judge.judge(before, frame, after, sensitivity)
}
