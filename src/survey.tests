import ./samples { at_second, frame_at, sketch }

const usual = Sensitivity { threshold: 5000, streak_cells: 3 }

fn sky(has_streak: Bool = false, width: Size = 8, level: u16 = 0) -> Grid {
  cells = List.filled_by(64, i => if has_streak and i < 4 { u16(60_000) } else { level })
  Grid { width, cells }
}

fn second_of(frame: Frame) -> Int { (frame.name.time - at_second(0)).seconds() }

// Shows each frame's state, or the first letter of its verdict.
fn states(timeline: Timeline) -> Text {
  letters = timeline.frames.map(frame => match frame.state {
    :ready => "?"
    :unfinished | :inaccessible | :set_aside(_) => "~"
    :damaged => "x"
    :judged(verdict) => verdict.name[..1]
  })

  letters.join("")
}

fn surveyed(picture: Str, load: fn(Frame) -> Grid?) -> Text {
  var timeline = sketch(picture)
  _ = judge_due_frames(edit timeline, usual, 0s, at_second(100_000), load)
  states(timeline)
}

test "a frame is judged once three finished frames follow it" {
  expect surveyed("???", _ => sky()) == "???"
  expect surveyed("??????", _ => sky()) == "qqq???"
  expect surveyed("?????~????????", _ => sky()) == "qq???~???qq???"
}

test "a frame that can't be loaded holds up its neighbors" {
  expect surveyed("??????????????", frame => if second_of(frame) == 50 { none } else { sky() })
    == "qq???~???qq???"
}

test "damaged frames, and those of another shape, are left out of a comparison" {
  expect surveyed("???x??????", frame => sky(second_of(frame) == 40)) == "qqqxsqq???"
  expect surveyed("????????", frame => sky(width: if second_of(frame) == 20 { 16 } else { 8 }))
    == "qqaqq???"
}

test "any one of a frame's six neighbors is enough to show its streak" {
  neighbor = each(0, 1, 2, 4, 5, 6)
  picture = List.filled_by(7, at => if at == 3 or at == neighbor { "?" } else { "x" }).join("")
  expect surveyed(picture, frame => sky(second_of(frame) == 30))[3] == 's'
}

test "an event spans three frames on each side, and each frame is loaded once" {
  var timeline = sketch("????????????"), loads = 0
  findings = judge_due_frames(edit timeline, usual, 0s, at_second(120), frame => {
    loads += 1
    sky(second_of(frame) == 50)
  })

  expect findings.filter_map(finding => finding.event) == [samples.event_between(20, 80)]
  expect loads == 12
}

test "a night's last frames get time for more to arrive, and aren't compared with the next dusk" {
  var timeline = Timeline.of([0, 10, 20, 60_000, 60_010, 60_020].map(t => frame_at(t, :ready)))
  for (now, expected) in [(899, "??????"), (920, "qqs???")] {
    _ = judge_due_frames(edit timeline, usual, 0s, at_second(now), frame => {
      sky(second_of(frame) == 20, level: if second_of(frame) > 20 { 65_000 } else { 0 })
    })

    expect states(timeline) == expected
  }
}

test "an event's span leaves out the neighbors that are over 15 minutes away" {
  seconds = [-901, -900, -10, 0, 10, 900, 901]
  var timeline = Timeline.of(seconds.map(second => frame_at(second, :ready)))
  findings =
    judge_due_frames(edit timeline, usual, 0s, at_second(9000), f => sky(second_of(f) == 0))
  expect findings.filter_map(finding => finding.event) == [samples.event_between(-900, 900)]
}

test "each end of a span is the further of the third neighbor and the time asked for" {
  (around, first, last) =
    each((30s, -30, 300), (31s, -31, 300), (301s, -301, 301), (15m, -900, 900))
  side = each(1, -1)
  seconds = [-30, -20, -10, 0, 100, 200, 300]
  var timeline = Timeline.of(seconds.map(second => frame_at(side * second, :ready)))
  findings =
    judge_due_frames(edit timeline, usual, around, at_second(9000), f => sky(second_of(f) == 0))
  spans = findings.filter_map(finding => finding.event).map(event => (event.first, event.last))
  ends = [side * first, side * last].sorted()
  expect spans == [(at_second(ends[0]), at_second(ends[1]))]
}
