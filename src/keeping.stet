// Which frames have to be kept, whatever the budget. The events that are passed in are the
// protected ones.
import ./frames { Around, Event, Frame, Timeline, are_separate_moments, neighbor_count }
import ./moments { Moments }

pub type Hold =
  | favorite
  | protected(by: Size)  // It holds the position of an event in the list.
  | not_known_dull
  | twin     // Another frame has the same time.
  | waiting  // A frame nearby is still to come or to be judged, and may be an event.
  | near_unread_events

// Rules 1 and 3 of NOTES.md.
pub spec fn may_be_thinned(frames: [Frame], events: [Event], around: Duration, at: Int) -> Bool {
  0 <= at
    and at + 3 < frames.size
    and not frames[at].is_favorite
    and not is_near_event(frames[at], events)
    and not frames[at].is_near_unread_events
    and counts_as_dull(frames[at])
    and are_separate_moments(frames, at)
    and every near in max(at - 3, 0)..at + 4 { frames[near].state is :judged(_) }
    and is_judged_around(frames, frames[at].name.time, around)
}

// Every frame within `around` of this moment has arrived, and has been judged.
pub spec fn is_judged_around(frames: [Frame], moment: Moment, around: Duration) -> Bool {
  frames.last() is some(newest) and newest.name.time - moment >= around and every frame in frames {
    if (frame.name.time - moment).abs() <= around { frame.state is :judged(_) }
  }
}

spec fn counts_as_dull(frame: Frame) -> Bool {
  frame.state is :judged(:quiet | :gradual)
    or (frame.is_dismissed and frame.state is :judged(:streak | :sudden))
}

pub spec fn is_near_event(frame: Frame, events: [Event]) -> Bool {
  any e in 0..events.size { events[e].first <= frame.name.time <= events[e].last }
}

pub spec fn is_treasured(frame: Frame, events: [Event]) -> Bool {
  frame.is_favorite or is_near_event(frame, events)
}

// Returns the room that favorites and protected frames take.
pub fn treasured_bytes(timeline: Timeline, events: [Event]) -> Int {
  claim result
    == timeline.frames.sum(frame => if is_treasured(frame, events) { frame.bytes } else { 0 })

  var total = 0
  for at, reason in holds(timeline, events, around: 0s) {
    if reason is some(:favorite | :protected(_)) { total += timeline.frames[at].bytes }
  }

  total
}

// Returns why each frame has to be kept, or none for one that may be thinned.
pub fn holds(timeline: Timeline, events: [Event], around: Around) -> List<Hold?> {
  claim result.size == timeline.frames.size
  claim every at in 0..result.size {
    (result[at] is none) == may_be_thinned(timeline.frames, events, around, at)
  }

  claim every at, frame in timeline.frames {
    (result[at] is some(:favorite | :protected(_))) == is_treasured(frame, events)
  }

  protectors = find_protectors(timeline, events)
  in_doubt = find_frames_in_doubt(timeline, around)
  List.filled_by(timeline.frames.size, at => hold(timeline, at, protectors[at], in_doubt[at]))
}

fn hold(timeline: Timeline, at: Int, protector: Size?, is_in_doubt: Bool) -> Hold? {
  frame = timeline.frames[at]
  if frame.is_favorite { return :favorite }
  if protector is some(event) { return :protected(event) }
  if frame.state is :unfinished | :inaccessible | :set_aside(_) | :damaged {
    return :not_known_dull
  }

  if frame.state is :judged(verdict)
      and not (verdict.is_dull or (verdict.is_event and frame.is_dismissed)) {
    return :not_known_dull
  }

  if timeline.has_twin(at) { return :twin }
  if is_in_doubt or not is_settled(timeline, at) { return :waiting }
  if frame.is_near_unread_events { :near_unread_events } else { none }
}

// The earlier neighbors count too, since one that arrived late still has to be compared with this.
fn is_settled(timeline: Timeline, at: Int) -> Bool {
  (start, end) = timeline.window(at)
  at + neighbor_count < timeline.frames.size
    and not timeline.has_twins_in_window(at)
    and every near in start..end { timeline.frames[near].state is :judged(_) }
}

// Returns whether each frame may be in the span of an event that's still to be found.
fn find_frames_in_doubt(timeline: Timeline, around: Around) -> List<Bool> {
  claim result.size == timeline.frames.size
  claim every at, frame in timeline.frames {
    result[at] == not is_judged_around(timeline.frames, frame.name.time, around)
  }

  newest = timeline.frames.last() else return []
  unjudged = Moments.of(timeline.frames.filter_map(frame => {
    if frame.state is :judged(_) { none } else { frame.name.time }
  }))

  timeline.frames.map(frame => {
    newest.name.time - frame.name.time < around or unjudged.has_near(frame.name.time, around)
  })
}

// Returns an event that protects each frame, if any does.
fn find_protectors(timeline: Timeline, events: [Event]) -> List<Size?> {
  claim result.size == timeline.frames.size
  claim every at in 0..result.size {
    (result[at] is not none) == is_near_event(timeline.frames[at], events)
  }

  var protectors = List<Size?>.filled(timeline.frames.size, none)
  for index, event in events {
    start = timeline.frames.partition_point(frame => frame.name.time < event.first)
    end = timeline.frames.partition_point(frame => frame.name.time <= event.last)
    for at in start..end { protectors[at] = index }
  }

  protectors
}
