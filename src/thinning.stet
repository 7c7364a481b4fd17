// Chooses the frames to delete.
import ./frames { Around, Event, Frame, Timeline }
import ./gaps { GapLimits }
import ./keeping { Hold, may_be_thinned }

// A frame's entry in the ledger goes with it. That's 1% of a small frame, which adds up when most
// of a large backlog is thinned at once.
const ledger_bytes_per_frame = 42

// Two positions in the timeline. These frames stay, and all those between them go.
pub data Stretch { before: Size, after: Size }

pub data Plan { stretches: List<Stretch> = [], freed: Int = 0 }

pub fn Plan.frame_count(self) -> Int { @stretches.sum(s => s.after - s.before - 1) }

// Frees `needed` bytes if the rules allow it, and otherwise all that they do allow. It uses the
// least share of each age's limit that's enough, so old nights are thinned harder than new ones.
pub fn plan(
  timeline: Timeline,
  events: [Event],
  around: Around,
  limits: GapLimits,
  now: Moment,
  needed: Int,
) -> Plan {
  claim if needed <= 0 { result.stretches.is_empty() }
  claim every stretch in result.stretches {
    stretch.before + 1 < stretch.after < timeline.frames.size
      and every at in stretch.before + 1..stretch.after {
        may_be_thinned(timeline.frames, events, around, at)
      }
  }

  // An event that's still to be found, under the same setting, loses nothing from its clip.
  claim every stretch in result.stretches {
    every at in stretch.before + 1..stretch.after {
      every other in timeline.frames {
        other.state is :judged(_)
          or (other.name.time - timeline.frames[at].name.time).abs() > around
      }
    }
  }

  // No stretch deletes a frame that another counts on, so gaps never join up.
  claim are_apart(result.stretches)

  // A gap suits the age of every frame that it touches, and not only the oldest.
  claim every stretch in result.stretches {
    every at in stretch.before..stretch.after + 1 {
      width(timeline.frames, stretch) <= limits.at(now - timeline.frames[at].name.time)
    }
  }

  // It only comes up empty when every frame has to be kept, or would leave too wide a gap.
  claim if needed > 0 and result.stretches.is_empty() {
    every at in 1..timeline.frames.size {
      if may_be_thinned(timeline.frames, events, around, at) {
        is_bridge(timeline.frames, limits, now, at)
      }
    }
  }

  holds = keeping.holds(timeline, events, around)
  var too_light = -1, enough = 100
  while too_light + 1 < enough {
    invariant enough == 100 or sweep(timeline, holds, limits, now, needed, enough).freed >= needed

    percent = (too_light + enough) / 2
    trial = sweep(timeline, holds, limits, now, needed, percent)
    if trial.freed >= needed { enough = percent } else { too_light = percent }
  }

  sweep(timeline, holds, limits, now, needed, enough)
}

// Goes from the oldest frame to the newest, deleting each one whose loss leaves a gap of at most
// `percent` of the limit, until enough is freed.
fn sweep(
  timeline: Timeline,
  holds: [Hold?],
  limits: GapLimits,
  now: Moment,
  needed: Int,
  percent: Int,
) -> Plan {
  require holds.size == timeline.frames.size
  claim if needed <= 0 { result.stretches.is_empty() }
  claim every stretch in result.stretches {
    is_allowed(timeline.frames, holds, limits, now, stretch)
  }

  claim are_apart(result.stretches)
  claim if result.stretches.is_empty() { result.freed == 0 }
  claim if needed > 0 and percent == 100 and result.stretches.is_empty() {
    every at in 1..timeline.frames.size - 1 {
      holds[at] is not none or is_bridge(timeline.frames, limits, now, at)
    }
  }

  var stretches = List<Stretch>(), freed = 0, before = 0
  while before + 2 < timeline.frames.size and freed < needed {
    var after = before + 1
    while after + 1 < timeline.frames.size and holds[after] is none and freed < needed {
      later = timeline.frames[after + 1].name.time
      gap = later - timeline.frames[before].name.time
      limit = limits.at(now - later)
      if gap > limit or gap * 100 > limit * percent { break }
      freed += timeline.frames[after].bytes + ledger_bytes_per_frame
      after += 1
    }

    if after > before + 1 { stretches.push(Stretch { before, after }) }
    before = after
  }

  Plan { stretches, freed }
}

spec fn width(frames: [Frame], stretch: Stretch) -> Duration {
  frames[stretch.after].name.time - frames[stretch.before].name.time
}

// Without this frame, the gap between its neighbors would be over the limit.
spec fn is_bridge(frames: [Frame], limits: GapLimits, now: Moment, at: Int) -> Bool {
  later = frames[at + 1].name.time
  later - frames[at - 1].name.time > limits.at(now - later)
}

spec fn is_allowed(
  frames: [Frame],
  holds: [Hold?],
  limits: GapLimits,
  now: Moment,
  stretch: Stretch,
) -> Bool {
  stretch.before + 1 < stretch.after < frames.size
    and width(frames, stretch) <= limits.at(now - frames[stretch.after].name.time)
    and every at in stretch.before + 1..stretch.after { holds[at] is none }
}

spec fn are_apart(stretches: [Stretch]) -> Bool {
  every later in 0..stretches.size {
    every earlier in 0..later { stretches[earlier].after <= stretches[later].before }
  }
}
