import ./samples { event_between, frame_at, sketch }

fn held(picture: Str, events: [Event] = []) -> Text { held_in(sketch(picture), events) }

fn held_in(timeline: Timeline, events: [Event] = [], around: Around = 0s) -> Text {
  letters = holds(timeline, events, around).map(reason => match reason {
    none => "."
    some(:favorite) => "F"
    some(:protected(_)) => "P"
    some(:not_known_dull) => "N"
    some(:twin) => "T"
    some(:waiting) => "w"
    some(:near_unread_events) => "U"
  })

  letters.join("")
}

test "the newest frames wait for their following neighbors" {
  expect held("") == "" and held("...") == "www"
  expect held(".......") == "....www"
  expect held(".......???") == "....wwwwww"
}

test "a frame that can't be judged holds its neighbors on both sides, and no others" {
  expect held("....?........") == ".wwwwwww..www"
  expect held(each("....~........", "....x........")) == ".wwwNwww..www"
}

test "favorites, and frames that had nothing to be compared with, are held" {
  expect held(".*.a.....") == ".F.N..www"
}

test "events protect both ends of their spans, in any order" {
  events = [event_between(70, 80), event_between(10, 30), event_between(25, 45)]
  expect held(".............", events) == ".PPPP..PP.www"
}

test "two frames of the same time are held, with those that would count both as neighbors" {
  expect held_in(Timeline.of(sketch(".............").frames + [frame_at(50)])) == "...wwTTww..www"
}

test "frames wait for any within the time around that's unjudged, or may still come" {
  expect held_in(sketch("........?.............."), around: 50s) == "...wwwwwwwwwww....wwwww"
  expect held_in(sketch("........?.............."), around: 49s) == "....wwwwwwwww.....wwwww"
  expect held_in(sketch(""), around: 15m) == ""
}
