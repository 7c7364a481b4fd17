import ./samples { event_between, frame_at }

// Returns the seconds after 08:00 of the events that are chosen, of five in one night.
fn chosen(text: Str) -> List<Int>? {
  choice = try Choice.parse(text)
  [0, 10, 20, 30, 40].filter(second => choice.has(frame_at(0).night, event_between(second, second)))
}

test "a frame is chosen by its name or any path" {
  expect chosen("{each("", "../", "../sky/../2027-01-14/", "/a..b/")}20270115T080010Z.pgm") == [10]
  expect chosen("20270115T080011Z.pgm") == []
}

test "a range has both its ends, which needn't be frames" {
  expect chosen("20270115T080010Z.pgm..20270115T080030Z.pgm") == [10, 20, 30]
  expect chosen("20270115T080010.001Z.pgm..20270115T080039.999Z.pgm") == [20, 30]
  expect chosen("../20270115T080010Z.pgm..../20270115T080020Z.pgm") == [10, 20]
  expect chosen("20270115T080030Z.pgm..20270115T080010Z.pgm") == []
}

test "a date chooses its night" {
  expect chosen("2027-01-15") == [0, 10, 20, 30, 40] and chosen("2027-01-14") == []
}

test "half a range is no choice, and nor is anything else" {
  expect chosen(
    each(
      "",
      "..",
      "20270115T080010Z.pgm..",
      "..20270115T080010Z.pgm",
      "2027-1-15",
      "sky/2027-01-15",
    )
  ) is none
}
