// What the rangers are told about the whole sky folder.
import system
import time { Date }

// The room that a night's files take, apart from frames, favorite marks and the watcher's own.
pub data OtherFiles { night: Date, bytes: Int }

pub data Summary {
  nights: Int,
  frames: Int,
  events: Int,
  thinned: Int,
  // These are in bytes. `treasured` is what favorites and protected frames take, `unjudgeable` is
  // what frames that can't be judged take, and `excess` is how far over the budget thinning leaves
  // the folder.
  used: Int,
  treasured: Int,
  unjudgeable: Int,
  budget: Int,
  excess: Int,
  other_files: List<OtherFiles>,
  troubles: List<Text>,
  is_disk_full: Bool,
}

// `verb` says whether the frames were thinned, or only would be.
pub fn Summary.print(self, verb: Str) {
  if @thinned > 0 {
    Console.print("{verb} {@thinned.with_noun("frame", "frames")}")
  }

  Console.print(@line())
}

fn Summary.line(self) -> Text {
  counts = "{@frames.with_noun("frame", "frames")} in {@nights.with_noun("night", "nights")}"
  room = "{size_text(@used)} of {size_text(@budget)} used"
  treasures = "{size_text(@treasured)} by favorites and protected frames"
  "{counts}, {@events.with_noun("event", "events")}; {room}, {treasures}"
}

pub fn Summary.warnings(self) -> List<Text> {
  claim result.is_empty()
    == (@excess <= 0 and @treasured <= @budget and @troubles.is_empty() and not @is_disk_full)
  claim every trouble in @troubles { result.has(trouble) }
  claim if @treasured > @budget {
    result.last()
      == "favorites and protected frames alone exceed the budget of {size_text(@budget)}"
  } else if @excess > 0 {
    result.last() == "the budget of {size_text(@budget)} can't be met: {@cause().words()}"
  } else {
    result.size == @troubles.size + if @is_disk_full { 1 } else { 0 }
  }

  var all = copy @troubles
  if @is_disk_full {
    all.push("the disk is full, so the budget may be more than it can hold")
  }

  if @treasured > @budget {
    all.push("favorites and protected frames alone exceed the budget of {size_text(@budget)}")
  } else if @excess > 0 {
    all.push("the budget of {size_text(@budget)} can't be met: {@cause().words()}")
  }

  all
}

// Why the budget can't be met.
type Cause = other_files(mostly_in: Date) | unjudgeable_frames | gap_limits

fn Summary.cause(self) -> Cause {
  require @excess > 0
  claim (result is :other_files(_)) == (@other_files.sum(files => files.bytes) >= @excess)

  // A ranger who hears of the gap limits will widen them, and lose frames.
  claim (result is :gap_limits)
    == (@other_files.sum(files => files.bytes) < @excess and @unjudgeable < @excess)

  claim if result is :other_files(night) {
    any most in @other_files {
      most.night == night and every files in @other_files {
        files.bytes < most.bytes
          or (files.bytes == most.bytes and night.day_number() <= files.night.day_number())
      }
    }
  }

  if @other_files.sum(files => files.bytes) >= @excess {
    most = @other_files.max_by(files => (files.bytes, -files.night.day_number()))
    return :other_files(most?.night else panic("files that take room are in some night"))
  }

  if @unjudgeable >= @excess { :unjudgeable_frames } else { :gap_limits }
}

fn Cause.words(self) -> Text {
  match self {
    :other_files(night) => "other files take the room, most of it in {night}"
    :unjudgeable_frames => "frames that can't be judged take the room"
    :gap_limits => "the gap limits allow no more thinning"
  }
}

pub fn warn(warnings: [Text]) {
  for warning in warnings {
    Log.line("skythin: warning: {system.unquoted_line(warning)}")
  }
}

fn size_text(bytes: Int) -> Text {
  for (unit, name) in [(1 << 40, "TiB"), (1 << 30, "GiB"), (1 << 20, "MiB"), (1 << 10, "KiB")] {
    if bytes >= unit { return "{(F64(bytes) / F64(unit)).to_fixed(1)} {name}" }
  }

  bytes.with_noun("byte", "bytes")
}

expect size_text(1023) == "1,023 bytes" and size_text(1536) == "1.5 KiB"
expect size_text(20 << 30) == "20.0 GiB"
