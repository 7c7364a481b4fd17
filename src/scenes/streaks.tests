// Which lights are events, and which frames thinning then leaves.
import server/scenarios { run_command, wait }
import ../main { at_dawn }
import ./running { expect_prints, listed }
import ./skies {
  meteor_clip, meteor_light, meteor_sighting, no_clip, one_star, plain, recent, recent_frame,
  recent_meteor, short,
}

// Thins the short sky, which has a streak in frame 10, or else no event.
fn expect_streak(has_streak: Bool) {
  result = run_command("thin sky --budget 0")
  expect result.stdout.contains(if has_streak { " 1 event;" } else { " 0 events;" })
  page = short.index()
  expect page != "" and page.contains("EVENT: a streak at 22:03:20") == has_streak
  for number in 0..21 {
    is_kept = number == 0 or number >= 15 or (has_streak and 7 <= number <= 13)
    expect short.has(number) == is_kept
  }
}

// Returns the frames of the plain sky that were found to be streaks.
fn streaks() -> List<Int> {
  page = plain.index()
  List.filled_by(60, t => t).filter(t => page.contains("{plain.name(t)}  a streak"))
}

// Films a streak that enters row 8 from the left in frame 20, and crosses a wider sky.
fn film_crossing(length: Int, speed: Int) {
  plain.paint(side: 48, light: (t, x, y) => {
    end = speed * (t - 19)
    if y == 8 and end - length <= x < end { 255 } else { none }
  })
}

// A fireball lights columns 2 to `last` in frame 20, and then fades by `rate` in each frame.
fn film_fireball(rate: Int, last: Int = 9) {
  plain.paint((t, x, y) => {
    if t >= 20 and y == 8 and 2 <= x <= last { max(170 - rate * (t - 20), 20) } else { none }
  })
}

test "a meteor that passes a bright star is protected" with scenarios {
  at_dawn(() => {
    for number in 0..40 {
      var file = if number == 20 { recent_meteor() } else { recent_frame() }
      file[1131] = 120  // This cell touches the middle of the meteor.
      recent.write(number, file)
    }

    _ = run_command("thin sky --budget 0")
    expect recent.kept(0, 30) == [0, 6, 12, 17, 18, 19, 20, 21, 22, 23, 29]
  })
}

test "a star that twinkles is no event" with scenarios {
  at_dawn(() => {
    short.paint((t, x, y) => one_star(x, y, twinkles: t == 10))
    expect_streak(false)
  })
}

test "a star that twinkles excuses no streak in its frame, even a smaller one" with scenarios {
  at_dawn(() => {
    (left, top, right, bottom) = each((6, 6, 10, 6), (2, 2, 3, 3))
    short.paint((t, x, y) => {
      is_lit = t == 10 and left <= x <= right and top <= y <= bottom
      if is_lit { 60 } else { one_star(x, y, twinkles: t == 10) }
    })

    expect_streak(true)
  })
}

test "a faint meteor across a star is a streak" with scenarios {
  at_dawn(() => {
    short.paint((t, x, y) => {
      one_star(x, y) + if t == 10 and y == 8 and 6 <= x <= 10 { 40 } else { 0 }
    })

    expect_streak(true)
  })
}

test "on a lit horizon, a streak is over four cells long, or more than doubles the light"
    with scenarios {
  at_dawn(() => {
    (length, level, is_streak) =
      each((5, 160, true), (4, 160, false), (4, 220, false), (4, 221, true))
    short.paint((t, x, y) => {
      if t == 10 and y == 14 and 4 <= x < 4 + length { return level }
      if y >= 13 { 120 } else { one_star(x, y) }
    })

    expect_streak(is_streak)
  })
}

test "a star that dims beside a meteor hides it only if it's up to four cells long" with scenarios {
  at_dawn(() => {
    (last_column, is_found) = each((6, true), (5, false))
    plain.paint((t, x, y) => {
      if (x, y) == (4, 9) {
        return if t == 20 { 65 } else { 100 }
      }

      if x <= last_column { meteor_light(t, x, y) } else { none }
    })

    expect plain.thinning_leaves() == if is_found { meteor_clip } else { no_clip }
    expect listed() == if is_found { [meteor_sighting] } else { [] }
  })
}

test "a streak that flares twice in one place is protected" with scenarios {
  at_dawn(() => {
    recent.film()
    for number in [18, 19, 21, 22] { recent.write(number, recent_meteor()) }
    _ = run_command("thin sky --budget 0")
    expect recent.kept(0, 30) == [0, 6, 12, 15, 16, 17, 18, 19, 20, 21, 22, 23, 24, 25]
  })
}

test "a meteor is kept though a cell beside it comes on, or a lit cloud comes over" with scenarios {
  at_dawn(() => {
    (has_meteor, cell_comes_on) = (each(true, false), each<Int?>(21, 22, none))
    plain.paint((t, x, y) => {
      if has_meteor and meteor_light(t, x, y) is some(level) { return level }
      first = cell_comes_on else return if t >= 15 + y { 70 } else { none }
      if t >= first and (x, y) == (4, 9) { 80 } else { none }
    })

    expect plain.thinning_leaves() == if has_meteor { meteor_clip } else { no_clip }
    expect listed().size == streaks().size and streaks() == if has_meteor { [20] } else { [] }
  })
}

test "a meteor is kept though lightning follows, and when that's dismissed" with scenarios {
  at_dawn(() => {
    plain.paint((t, x, y) => if t is 22 | 23 { 120 } else { meteor_light(t, x, y) })
    expect plain.thinning_leaves() == "0 17-27 54-59" and streaks() == [20]
    expect_prints("dismiss sky {plain.name(22)}..{plain.name(24)}", "dismissed 3 events")
    expect plain.thinning_leaves() == meteor_clip
  })
}

test "a meteor is kept even if lightning outshines it from the very next frame" with scenarios {
  at_dawn(() => {
    plain.paint((t, x, y) => if t is 21 | 22 { 120 } else { meteor_light(t, x, y) })
    expect plain.thinning_leaves() == "0 17-26 54-59" and streaks() == [20]
  })
}

test "a moving streak is kept though each part of it glows for three frames" with scenarios {
  at_dawn(() => {
    columns = [(2, 4), (2, 7), (2, 10), (5, 13), (8, 13), (11, 13)]
    plain.paint((t, x, y) => {
      (first, last) = try columns.get(t - 20)
      if y == 8 and first <= x <= last { 255 } else { none }
    })

    expect plain.thinning_leaves() == "0 18-26 54-59" and streaks() == [21, 22, 23]
  })
}

test "a moving streak that crosses the whole frame is kept" with scenarios {
  at_dawn(() => {
    film_crossing(length: 9, speed: 3)
    expect plain.thinning_leaves() == "0 18-38 54-59"
      and streaks() == List.filled_by(15, i => 21 + i)
  })
}

test "a streak is found though it moves by fewer cells a frame than a streak needs" with scenarios {
  at_dawn(() => {
    film_crossing(length: each(5, 6), speed: 2)
    _ = plain.thinning_leaves()
    expect streaks().any(number => 20 <= number <= 22)
  })
}

test "a light of three cells that moves by one a frame is taken for a drifting star"
    with scenarios {
  at_dawn(() => {
    film_crossing(length: 3, speed: 1)
    expect plain.thinning_leaves() == no_clip and listed().is_empty()
  })
}

test "a fireball is kept with its lasting train" with scenarios {
  at_dawn(() => {
    film_fireball(rate: each(10, 5))
    expect plain.thinning_leaves("--around 5m") == "0 5-35 42-59"
    expect listed() == ["{plain.name(20)} protected streak, 1 event, 31 frames"]
  })
}

test "a light that holds steady is no fireball, and nor is a small one that fades" with scenarios {
  at_dawn(() => {
    (rate, last) = each((0, 9), (10, 5))
    film_fireball(rate, last)
    expect plain.thinning_leaves("--around 5m") == "0 42-59" and listed().is_empty()
  })
}

test "dusk and dawn are no events, though the night begins and ends in them" with scenarios {
  at_dawn(() => {
    for number in 0..30 {
      recent.write(number, recent_frame(u8(10 + 12 * max((number - 15).abs() - 5, 0))))
    }

    recent.film(8640, 8646)
    wait(15m)
    expect run_command("thin sky --budget 1M").stdout.contains("0 events")
    expect not recent.index().contains("waiting")
  })
}

test "a 12-bit camera that declares a white of 65,535 needs a lower threshold" with scenarios {
  at_dawn(() => {
    for number in 0..60 {
      var file = copy "P5 16 16 65535\n".bytes
      for i in 0..256 {
        file.put_be16(if meteor_light(number, i % 16, i / 16) is none { 300 } else { 4095 })
      }

      plain.write(number, file)
    }

    (option, is_found) = each(("", false), ("--threshold 0.5", true))
    expect plain.thinning_leaves(option) == if is_found { meteor_clip } else { no_clip }
    expect listed() == if is_found { [meteor_sighting] } else { [] }
  })
}
