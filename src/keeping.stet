// Which frames have to be kept, whatever the budget. The events that are passed in are the
// protected ones.
import ./frames { Event, Frame, Timeline, are_separate_moments, neighbor_count }

pub type Hold =
  | favorite
  | protected(by: Size)  // It holds the position of an event in the list.
  | not_known_dull
  | twin     // Another frame has the same time.
  | waiting  // A neighbor is still to come or to be judged, and may be an event.

// Rules 1 to 3 of NOTES.md.
pub spec fn may_be_thinned(frames: [Frame], events: [Event], at: Int) -> Bool {
  0 <= at
    and at + 3 < frames.size
    and not frames[at].is_favorite
    and not is_near_event(frames[at], events)
    and counts_as_dull(frames[at])
    and are_separate_moments(frames, at)
    and every near in max(at - 3, 0)..at + 4 { frames[near].state is :judged(_) }
}

spec fn counts_as_dull(frame: Frame) -> Bool {
  frame.state is :judged(:quiet | :gradual)
    or (frame.is_dismissed and frame.state is :judged(:streak | :sudden))
}

pub spec fn is_near_event(frame: Frame, events: [Event]) -> Bool {
  any e in 0..events.size { events[e].first <= frame.name.time <= events[e].last }
}

pub spec fn is_treasured(frame: Frame, events: [Event]) -> Bool {
  frame.is_favorite or is_near_event(frame, events)
}

// Returns the room that favorites and protected frames take.
pub fn treasured_bytes(timeline: Timeline, events: [Event]) -> Int {
  claim result
    == timeline.frames.sum(frame => if is_treasured(frame, events) { frame.bytes } else { 0 })

  var total = 0
  for at, reason in holds(timeline, events) {
    if reason is some(:favorite | :protected(_)) { total += timeline.frames[at].bytes }
  }

  total
}

// Returns why each frame has to be kept, or none for one that may be thinned.
pub fn holds(timeline: Timeline, events: [Event]) -> List<Hold?> {
  claim result.size == timeline.frames.size
  claim every at in 0..result.size {
    (result[at] is none) == may_be_thinned(timeline.frames, events, at)
  }

  claim every at, frame in timeline.frames {
    (result[at] is some(:favorite | :protected(_))) == is_treasured(frame, events)
  }

  protectors = find_protectors(timeline, events)
  List.filled_by(timeline.frames.size, at => hold(timeline, at, protectors[at]))
}

fn hold(timeline: Timeline, at: Int, protector: Size?) -> Hold? {
  frame = timeline.frames[at]
  if frame.is_favorite { return :favorite }
  if protector is some(event) { return :protected(event) }
  if frame.state is :unfinished | :inaccessible | :damaged { return :not_known_dull }
  if frame.state is :judged(verdict)
      and not (verdict.is_dull or (verdict.is_event and frame.is_dismissed)) {
    return :not_known_dull
  }

  if timeline.has_twin(at) { return :twin }
  if is_settled(timeline, at) { none } else { :waiting }
}

// The earlier neighbors count too, since one that arrived late still has to be compared with this.
fn is_settled(timeline: Timeline, at: Int) -> Bool {
  (start, end) = timeline.window(at)
  at + neighbor_count < timeline.frames.size
    and not timeline.has_twins_in_window(at)
    and every near in start..end { timeline.frames[near].state is :judged(_) }
}

// Returns an event that protects each frame, if any does.
fn find_protectors(timeline: Timeline, events: [Event]) -> List<Size?> {
  claim result.size == timeline.frames.size
  claim every at in 0..result.size {
    (result[at] is not none) == is_near_event(timeline.frames[at], events)
  }

  var protectors = List<Size?>.filled(timeline.frames.size, none)
  for index, event in events {
    start = timeline.frames.partition_point(frame => frame.name.time < event.first)
    end = timeline.frames.partition_point(frame => frame.name.time <= event.last)
    for at in start..end { protectors[at] = index }
  }

  protectors
}
