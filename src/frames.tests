test "a name gives the time in UTC" {
  expect Name.parse("20270107T213005Z.pgm")?.time == time.parse("2027-01-07T21:30:05Z")
  expect Name.parse("20270107T213005.250Z.pgm")?.time == time.parse("2027-01-07T21:30:05.25Z")
}

test "a name reads back" (seconds: u32, ms: u16?) {
  name = Name {
    time: Moment.from_seconds(seconds) + 1ms * (Int(ms else 0) % 1000),
    has_ms: ms is not none,
  }

  expect Name.parse(name.file()) == name
}

test "no other file is taken for a frame" {
  text = each(
    "index.txt",
    "20270107T213005Z.png",
    "20270107T213005Z.pgm.tmp",
    "20270107T213005Z.pgm.favorite",
    "20270107_213005Z.pgm",
    "20270107T213005z.pgm",
    "20270107T213005.25Z.pgm",
    "20270230T213005Z.pgm",
    "20270107T213060Z.pgm",
    "20270107T213005+01:00.pgm",
    "202é107T213005Z.pgm",
  )
  expect Name.parse(text) is none
}
