import ./samples { event_between, sketch }

fn held(picture: Str, events: [Event] = []) -> Text {
  letters = holds(sketch(picture), events).map(reason => match reason {
    none => "."
    some(:favorite) => "F"
    some(:protected(_)) => "P"
    some(:not_known_dull) => "N"
    some(:waiting) => "w"
  })

  letters.join("")
}

test "the newest frames wait for their following neighbors" {
  expect held("") == "" and held("...") == "www"
  expect held(".......") == "....www"
  expect held(".......???") == "....wwwwww"
}

test "a frame that can't be judged holds its neighbors on both sides, and no others" {
  expect held("....?........") == ".wwwwwww..www"
  expect held(each("....~........", "....x........")) == ".wwwNwww..www"
}

test "favorites, and frames that had nothing to be compared with, are held" {
  expect held(".*.a.....") == ".F.N..www"
}

test "events protect both ends of their spans, in any order" {
  events = [event_between(70, 80), event_between(10, 30), event_between(25, 45)]
  expect held(".............", events) == ".PPPP..PP.www"
}
