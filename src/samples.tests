// Made-up timelines, for the tests of the rules.
import system { FileTime }
import time
import ./frames { Event, Frame, Name, State, Timeline, Version }

pub fn at_second(second: Int) -> Moment { Moment.from_seconds(1_800_000_000 + second) }

pub fn frame_at(second: Int, state: State = :judged(:quiet), is_favorite: Bool = false) -> Frame {
  taken = at_second(second)
  Frame {
    night: time.date(taken),
    name: Name { time: taken },
    state,
    is_favorite,
    version: Version { size: 100, modified: FileTime.of(taken), checksum: 0 },
    bytes: 100,
    arrived: taken,
  }
}

pub fn event_between(first: Int, last: Int) -> Event {
  name = Name { time: at_second((first + last) / 2) }
  Event { name, verdict: :streak, first: at_second(first), last: at_second(last) }
}

// A frame every ten seconds. `.` is quiet, `*` a favorite, `?` ready, `~` unfinished, `x` damaged
// and `a` alone.
pub fn sketch(picture: Str) -> Timeline {
  Timeline.of(List.filled_by(picture.size, i => {
    state: State = match picture[i] {
      '?' => :ready
      '~' => :unfinished
      'x' => :damaged
      'a' => :judged(:alone)
      else => :judged(:quiet)
    }

    frame_at(10 * i, state, is_favorite: picture[i] == '*')
  }))
}
