import ./frames { State }
import ./samples { at_second, event_between, frame_at, sketch }

const everything = 1 << 50

fn limits_of(text: Str) -> GapLimits { GapLimits.read(text) else panic("bad limits in a test") }

fn Plan.deletes(self, at: Int) -> Bool { @stretches.any(s => s.before < at < s.after) }

// Shows each deleted frame as a space.
fn thinned(picture: Str, limits: Str, needed: Int = everything, events: [Event] = []) -> Text {
  chosen =
    plan(sketch(picture), events, 0s, limits_of(limits), at_second(10 * picture.size), needed)
  List
    .filled_by(picture.size, at => if chosen.deletes(at) { " " } else { picture[at..at + 1] })
    .join("")
}

test "gaps open up to exactly the limit" {
  expect thinned("..............", "0s=30s") == ".  .  .  . ..."
  expect thinned("..............", "0s=29s") == ". . . . . ...."
  expect thinned("..............", "0s=19s") == ".............."
}

test "favorites, events and unjudged frames stay" {
  expect thinned("..*........?....", "0s=1h", events: [event_between(40, 50)]) == ". * ..  ...?...."
}

test "older frames are thinned harder" {
  expect thinned("......................", "0s=20s,100s=40s") == ".   .   .   . . . ...."
}

test "only as much goes as is needed, and it's spread out" {
  expect thinned("............", "0s=1m", needed: 0) == "............"
  expect thinned("............", "0s=1m", needed: 2 * 142 + 1) == ". . . ......"
}

test "the day between two nights isn't widened" {
  nights = List.filled_by(12, i => frame_at(i / 6 * 86_400 + i % 6 * 10))
  chosen = plan(Timeline.of(nights), [], 0s, limits_of("0s=1h"), at_second(100_000), everything)
  expect chosen.stretches == [Stretch { before: 0, after: 5 }, Stretch { before: 6, after: 9 }]
}

test "frames from the future, and timelines with too few frames, are left alone" {
  expect plan(sketch(".........."), [], 0s, limits_of("0s=1h"), at_second(-1), everything)
    == Plan {}
  picture = each("", ".", "....")
  expect thinned(picture, "0s=1h") == picture
}

// One frame of a generated timeline. A `pause` of 0 gives two frames the same time.
type Pause = Int where 0 <= it <= 40
type Luck = Int where 0 <= it <= 15

table state_for(luck: Luck) -> State {
  13   => :ready
  14   => :judged(:alone)
  else => :judged(:gradual)
}

test "a plan frees what's needed and no more, or else leaves nothing that could go" (
  steps: List<(Pause, Luck)>,
  needed: u8,
  around: Pause,
) {
  var second = 0, all = List<Frame>()
  for (pause, luck) in steps + steps {
    second += pause
    all.push(frame_at(second, state_for(luck), is_favorite: luck == 15))
  }

  timeline = Timeline.of(all)
  limits = limits_of("0s=30s,100s=1m,300s=3m")
  now = at_second(second)
  events = [event_between(50, 70)]
  chosen = plan(timeline, events, 3s * around, limits, now, 10 * Int(needed))
  expect chosen.freed == 142 * chosen.frame_count()
  expect chosen.freed < 10 * Int(needed) + 142
  if chosen.freed >= 10 * Int(needed) { return }

  holds = keeping.holds(timeline, events, 3s * around)
  kept = List.filled_by(all.size, at => at).filter(at => not chosen.deletes(at))
  for i in 1..kept.size - 1 {
    (earlier, later) = (all[kept[i - 1]].name.time, all[kept[i + 1]].name.time)
    expect holds[kept[i]] is not none or later - earlier > limits.at(now - later)
  }
}
