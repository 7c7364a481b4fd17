// What's known about each frame, and the order of all of them in time.
import system { FileTime }
import time { Date }
import ./judge { Verdict }

// How many frames on each side a frame is compared with, and an event protects at least.
pub const neighbor_count = 3

pub const max_around = 15m

// How long before and after its frame a new event's span reaches, at least.
pub type Around = Duration where 0s <= it <= max_around

// The name of a frame's file, which is the time when it was taken, in UTC. It's
// 20270107T213005Z.pgm, or with milliseconds 20270107T213005.250Z.pgm.
pub data Name { time: Moment, has_ms: Bool = false }

pub fn Name.parse(text: Str) -> Name? {
  if not text.bytes.is_ascii() or text.size < 20 { return none }
  date = "{text[..4]}-{text[4..6]}-{text[6..8]}"
  clock = "{text[9..11]}:{text[11..13]}:{text[13..text.size - 4]}"
  name = Name { time: try time.parse("{date}T{clock}"), has_ms: text.size > 20 }

  // Any other spelling of the time belongs to some other file.
  if name.file() == text { name } else { none }
}

// Any folders before the name are ignored.
pub fn Name.of_path(path: Str) -> Name? { Name.parse(path.cut_last('/').1 else path) }

pub fn Name.file(self) -> Text {
  stamp = time.Timestamp.of(@time).format_fixed(if @has_ms { 3 } else { 0 })
  "{stamp.replace("-", "").replace(":", "")}.pgm"
}

pub fn Name.favorite_mark(self) -> Text { "{@file()}.favorite" }

pub fn is_favorite_mark(file: Str) -> Bool {
  file.strip_suffix(".favorite") is some(frame) and Name.parse(frame) is not none
}

pub type State =
  // It has to be looked at again. The camera may still be writing it, or it came during this pass,
  // or it has since changed, gone or failed to load.
  | unfinished
  // The system wouldn't let it be read.
  | inaccessible
  | damaged
  | ready
  | judged(Verdict)
  // Its night is set aside, so only the warning about the budget goes by what was known of it.
  | set_aside(was_unjudgeable: Bool)

// Which contents of a file a verdict is about.
pub data Version { size: Int, modified: FileTime, checksum: u32 }

pub fn Version.looks_like(self, size: Int, modified: FileTime) -> Bool {
  @size == size and @modified == modified
}

pub data Frame {
  night: Date,
  name: Name,
  state: State,
  is_favorite: Bool,
  is_dismissed: Bool = false,  // Whether it was read with a dismissed event of its own.
  // Whether it may be in the span of an event whose ledger couldn't be read.
  is_near_unread_events: Bool = false,
  version: Version,
  bytes: Size,      // The room that it takes on the disk.
  arrived: Moment,  // When its file last changed, by this machine's clock.
}

// Returns where the frame is, below the sky folder.
pub fn Frame.path(self) -> Text { "{@night}/{@name.file()}" }

// Whether it's damaged, or was found to have nothing to be compared with.
pub fn Frame.is_unjudgeable(self) -> Bool {
  @state is :damaged | :judged(:alone) | :set_aside(true)
}

pub spec fn Frame.is_file_of(self, other: Frame) -> Bool {
  @night == other.night and @name == other.name
}

// Unless it's dismissed, an event protects every frame from `first` to `last`. They're fixed when
// it's found, so no later change of settings or of neighbors takes that protection away.
//
// `id` is drawn when a night records the event. It tells one that's found afresh from the one that
// a ranger dismissed. It's random, since a counter would start again if the ledger were removed.
pub data Event { name: Name, verdict: Verdict, first: Moment, last: Moment, id: Int = 0 }

// Whether they differ at most in their ids.
pub fn Event.is_like(self, other: Event) -> Bool {
  claim if result { @first == other.first and @last == other.last }

  @name == other.name
    and @verdict == other.verdict
    and @first == other.first
    and @last == other.last
}

pub fn Event.spans(self, moment: Moment) -> Bool { @first <= moment <= @last }

// The frames of all nights, since a camera may change folders in the middle of an event.
pub type Timeline { pub readonly frames: List<Frame> = [] }
  claim every later in 0..@frames.size {
    every earlier in 0..later { @frames[earlier].name.time <= @frames[later].name.time }
  }

pub fn Timeline.of(take frames: List<Frame>) -> Timeline {
  // Frames of the same time get the same order, whichever night was read first.
  frames.sort_by(frame => (frame.name.time.micros(), frame.night.day_number(), frame.name.has_ms))
  Timeline { frames }
}

pub spec fn differ_only_in_state(these: [Frame], those: [Frame]) -> Bool {
  these.size == those.size
    and every at, frame in those { frame == Frame { ..these[at], state: frame.state } }
}

// This frame and its neighbors were all taken at different times, so none is a copy of another.
pub spec fn are_separate_moments(frames: [Frame], at: Int) -> Bool {
  every later in max(at - 3, 0)..min(at + 4, frames.size) {
    every earlier in max(at - 3, 0)..later { frames[earlier].name.time != frames[later].name.time }
  }
}

pub fn Timeline.set_state(edit self, at: Int, state: State) { @frames[at].state = state }

pub fn Timeline.mark_favorite(edit self, at: Int) { @frames[at].is_favorite = true }

pub fn Timeline.without(self, positions: Set<Int>) -> Timeline {
  var kept = List<Frame>()
  for at, frame in @frames {
    if not positions.has(at) { kept.push(frame) }
  }

  Timeline.of(kept)
}

// Returns the positions of a frame and its neighbors, as the first and one past the last.
pub fn Timeline.window(self, at: Int) -> (Int, Int) {
  (max(at - neighbor_count, 0), min(at + neighbor_count + 1, @frames.size))
}

// The same, widened to take in every frame within `around` of this one.
pub fn Timeline.wide_window(self, at: Int, around: Around) -> (Int, Int) {
  require 0 <= at < @frames.size
  claim 0 <= result.0 <= max(at - 3, 0) and min(at + 4, @frames.size) <= result.1 <= @frames.size
  claim every near, frame in @frames {
    if (frame.name.time - @frames[at].name.time).abs() <= around { result.0 <= near < result.1 }
  }

  (start, end) = @window(at)
  taken = @frames[at].name.time
  (
    min(start, @frames.partition_point(frame => taken - frame.name.time > around)),
    max(end, @frames.partition_point(frame => frame.name.time - taken <= around)),
  )
}

// Whether another frame has the same time, as when a night is copied under another date.
pub fn Timeline.has_twin(self, at: Int) -> Bool {
  taken = @frames[at].name.time
  @frames.get(at - 1)?.name.time == taken or @frames.get(at + 1)?.name.time == taken
}

// Twins make a brief streak look longer, and crowd true neighbors out of a frame's window.
pub fn Timeline.has_twins_in_window(self, at: Int) -> Bool {
  require 0 <= at < @frames.size
  claim result == not are_separate_moments(@frames, at)

  (start, end) = @window(at)
  any near in start + 1..end { @frames[near - 1].name.time == @frames[near].name.time }
}
