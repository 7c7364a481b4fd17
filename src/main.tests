// A scene runs the real main on a simulated machine. Those in scenes/ have a file for each subject.
import io
import sim
import server/scenarios {
  CommandResult, main_host, read_file_bytes, run_command, start_command, wait, write_file,
}
import ./scenes/machine { has_file, has_folder, hold_lock, link, make_folder, set_clock, set_mode }
import ./scenes/running { after_first_pass, expect_prints }
import ./scenes/skies {
  essentials, film_a_night, flat, meteor_light, meteor_sighting, plain, recent, recent_frame,
  recent_meteor, split_busy, split_long, two_minute_clips,
}

// Runs a scene whose clock starts at 06:00 on the morning after the night of 2027-01-07.
pub fn at_dawn(scene: fn()) {
  scenarios.run(main, autostart: false, () => {
    set_clock(recent.taken(8 * 360))
    scene()
  })
}

test "a verdict stands under other settings, and when its file is copied, but not when it changes"
    with scenarios {
  at_dawn(() => {
    recent.film(0, 20)
    recent.write(8, recent_meteor())
    expect run_command("thin sky --budget 1M --threshold 50").stdout.contains("0 events")
    wait(1m)
    recent.write(8, recent_meteor())
    expect run_command("thin sky --budget 1M").stdout.contains("0 events")
    recent.write(12, recent_meteor())
    expect run_command("thin sky --budget 1M").stdout.contains("1 event;")
    expect run_command("thin sky --budget 1M --threshold 50").stdout.contains("1 event;")
  })
}

test "nothing is thinned while the budget has room, and then only what it needs" with scenarios {
  at_dawn(() => {
    film_a_night()
    expect run_command("thin sky --budget 168K").exit_code == 0 and recent.kept().size == 40
    expect run_command("status sky --budget 160K").stdout.starts_with("would thin 2 frames\n")
    expect recent.kept().size == 40
    result = run_command("thin sky --budget 160K")
    expect result.exit_code == 0 and result.stdout.contains("159.0 KiB of 160.0 KiB used")
    expect recent.kept(0, 6) == [0, 2, 4, 5]
  })
}

test "with no budget at all, what has to be kept is kept" with scenarios {
  at_dawn(() => {
    film_a_night()
    write_file("sky/2027-01-07/log.txt", "clear")
    expect run_command("thin sky --budget 0").exit_code == 3 and recent.kept() == essentials

    // A week on, the gaps may be wider, but a new threshold doesn't undo the event.
    scenarios.move_clock(24h * 7)
    _ = run_command("thin sky --budget 0 --threshold 90")
    expect recent.kept() == [0, 9, 17, 18, 19, 20, 21, 22, 23, 34, 35, 36, 37, 38, 39]
    expect has_file("sky/2027-01-07/log.txt")
  })
}

test "a meteor isn't lost when its night has been copied under another date" with scenarios {
  at_dawn(() => {
    for number in 0..40 {
      file = if number is 20 | 21 { recent_meteor() } else { recent_frame() }
      recent.write(number, file)
      write_file("sky/2027-01-08/{recent.name(number)}", file)
    }

    _ = run_command("thin sky --budget 0")
    expect recent.kept(0, 25).last_items(8) == [17, 18, 19, 20, 21, 22, 23, 24]
    expect recent.index().contains("40  another frame has the same time")

    for number in 0..40 {
      scenarios.remove_file("sky/2027-01-08/{recent.name(number)}")
    }

    _ = run_command("thin sky --budget 0")
    expect recent.kept(0, 25) == [0, 6, 12, 17, 18, 19, 20, 21, 22, 23, 24]
  })
}

test "an old night with no frames stays if its verdicts are damaged, or it never had any"
    with scenarios {
  at_dawn(() => {
    write_file("sky/2027-01-07/verdicts.bin", "rubbish")
    make_folder("sky/2027-01-04")
    scenarios.move_clock(24h * 10)
    _ = run_command("thin sky --budget 0")
    expect read_file_bytes("sky/2027-01-07/verdicts.bin") == "rubbish".bytes
    expect has_folder("sky/2027-01-04")
  })
}

test "a night whose verdicts are damaged is left alone, and the others are thinned" with scenarios {
  at_dawn(() => {
    film_a_night()
    recent.film(-8640, -8620)
    write_file("sky/2027-01-07/verdicts.bin", "rubbish")
    result = run_command("thin sky --budget 200K")
    expect result.exit_code == 3 and result.stderr.contains("verdicts.bin is damaged")
    expect recent.kept().size == 40 and not recent.has(-8639)
    expect read_file_bytes("sky/2027-01-07/verdicts.bin") == "rubbish".bytes
  })
}

test "so is a night whose verdicts can't be read, whatever the threshold now is" with scenarios {
  at_dawn(() => {
    film_a_night()
    _ = run_command("thin sky --budget 1M")
    set_mode("sky/2027-01-07/verdicts.bin", 0o200)
    result = run_command("thin sky --budget 0 --threshold 90")
    expect result.stderr.contains("2027-01-07 isn't being thinned") and recent.kept().size == 40
  })
}

test "a link or a folder with a frame's name is no frame, and a link is no night" with scenarios {
  at_dawn(() => {
    recent.film(0, 20)
    for number in [2, 3] { recent.remove(number) }
    link(recent.name(0), at: recent.path(2))
    write_file("{recent.path(3)}/notes.txt", "hazy")
    link("2027-01-07", at: "sky/2027-01-06")
    write_file("sky/2027-01-05", "not a folder")
    wait(1m)
    expect run_command("thin sky --budget 1M").exit_code == 0

    result = run_command("thin sky --budget 0")
    expect result.stdout.starts_with("thinned 9 frames\n9 frames in 1 night")
    expect result.stderr.lines().size == 1 and result.stderr.contains("can't be met")
    expect recent.kept(0, 20).filter(number => number != 2) == [0, 6, 12, 14, 15, 16, 17, 18, 19]
    expect scenarios.read_file("{recent.path(3)}/notes.txt") == "hazy"
    expect main_host().run_function(() => {
      night = io.Folder.open_to_read("sky/2027-01-07") catch e { panic("{e}") }
      (night.stat(recent.name(2)) catch e { panic("{e}") })?.kind == :link
    })
  })
}

test "a read-only night is reported, and the room is found elsewhere" with scenarios {
  at_dawn(() => {
    recent.film(-8640, -8620)
    film_a_night()
    _ = run_command("thin sky --budget 1M")
    set_mode("sky/2027-01-06", 0o555)
    result = run_command("thin sky --budget 200K")
    expect result.exit_code == 3 and result.stderr.contains("2027-01-06 isn't being thinned")
    expect result.stdout.contains("196.5 KiB of 200.0 KiB used")
  })
}

test "the index follows thinning, favorites and frames that are removed by hand" with scenarios {
  at_dawn(() => {
    film_a_night()
    _ = run_command("thin sky --budget 0")
    expect recent.index().contains("18 frames kept, and 22 thinned or removed.")
    expect recent.index().contains("EVENT: a streak at 22:03:20")
      and recent.index().count("FAVORITE") == 1

    _ = run_command("favorite sky {recent.name(0)}")
    recent.remove(20)
    _ = run_command("thin sky --budget 0")
    expect recent.index().contains("17 frames kept, and 23 thinned or removed.")
    expect recent.index().contains("6  protected: around a streak")
      and recent.index().count("FAVORITE") == 2
  })
}

test "a night that's thinned to nothing is removed, unless someone else's file is in it"
    with scenarios {
  at_dawn(() => {
    for night in 0..4 { recent.film(8640 * night, 8640 * night + 8) }
    write_file("sky/2027-01-09/log.txt", "cloudy")
    make_folder("sky/2028-02-11")
    scenarios.move_clock(24h * 400)
    _ = run_command("thin sky --budget 0")
    is_there = ["2027-01-07", "2027-01-08", "2027-01-09", "2027-01-10", "2028-02-11"].map(night => {
      has_folder("sky/{night}")
    })

    expect is_there == [true, false, true, true, true]
    expect scenarios.read_file("sky/2027-01-09/log.txt") == "cloudy"
  })
}

test "a folder stays two days for the camera, even if a ranger removes all its frames"
    with scenarios {
  at_dawn(() => {
    recent.film(0, 8)
    _ = run_command("thin sky --budget 1M")
    for number in 0..8 { recent.remove(number) }
    for _ in 0..2 {
      _ = run_command("thin sky --budget 1M")
      expect recent.index().contains("0 frames kept")
      scenarios.move_clock(24h)
    }

    _ = run_command("thin sky --budget 1M")
    expect not has_folder("sky/2027-01-07")
  })
}

test "a disk that's already full is thinned" with scenarios {
  at_dawn(() => {
    film_a_night()
    main_host().edit_disk(disk => disk.free_bytes = 0)
    expect run_command("thin sky --budget 1M").stderr.contains("the disk is full")
    expect run_command("thin sky --budget 100K").exit_code == 0
    expect run_command("status sky --budget 100K --threshold 90").stdout.contains("1 event;")
  })
}

test "whatever fails while thinning, what has to be kept is kept" with scenarios {
  at_dawn(() => {
    film_a_night()
    simulate(() => { _ = run_command("thin sky --budget 0") })
    expect run_command("thin sky --budget 0").stdout.contains("1 event;")

    // A frame that's held up by a fault changes which dull frames stay to bridge the gaps.
    left = recent.kept()
    held = essentials.filter(number => number is not 6 | 15 | 29)
    expect held.all(number => left.has(number))
    for i in 1..left.size {
      expect left[i] - left[i - 1] <= 6
      expect held.has(left[i]) or left[i + 1] - left[i - 1] > 6
    }
  })
}

test "a camera that changes folders at any point of a pass loses nothing around a meteor"
    with scenarios {
  at_dawn(() => {
    scenarios.move_clock(7h)
    (event, operation) = (each(5039, 5040), each(1..=200))  // The folders change at frame 5040.
    recent.film(5031, 5039)
    if each(true, false) { make_folder("sky/2027-01-08") }

    (_, filmed) = sim.pause_at_file_operation(
      operation,
      1m,
      () => run_command("thin sky --budget 0"),
      _ => for number in 5039..5052 {
        recent.write(number, if number == event { recent_meteor() } else { recent_frame() })
      },
    )

    if operation == 200 { expect filmed is none }  // So no operation was left out.
    if filmed is none { return }
    for number in event - 3..=event + 3 { expect recent.has(number) }
  })
}

test "the sky folder stays locked until a pass ends" with scenarios {
  at_dawn(() => {
    recent.film(0, 10)
    _lock = hold_lock("sky/2027-01-07")
    _ = start_command("thin sky --budget 0")
    wait(1s)
    expect run_command("thin sky --budget 0").stderr.contains("already thinning")
  })
}

test "the watcher thins nothing while a night can't be listed, and then goes on" with scenarios {
  at_dawn(() => {
    recent.film(-8640, -8630)
    film_a_night()
    wait(15m)  // Until then, more frames of the earlier night might come.
    set_mode("sky/2027-01-06", 0)
    watching = start_command("watch sky --budget 0")
    wait(2m)
    expect watching.stderr().count("nothing is being thinned") == 1 and recent.kept().size == 40
    set_mode("sky/2027-01-06", 0o755)
    wait(1m)
    expect recent.kept() == essentials
  })
}

test "a frame that can't be read gets a warning" with scenarios {
  at_dawn(() => {
    recent.film(0, 3)
    set_mode(recent.path(1), 0)
    wait(1m)
    result = run_command("status sky --budget 1M")
    expect result.exit_code == 3 and result.stderr.contains(recent.name(1))
  })
}

test "a judged frame that can no longer be read as a neighbor gets a warning" with scenarios {
  at_dawn(() => {
    recent.film(0, 8)
    _ = run_command("thin sky --budget 1M")
    set_mode(recent.path(4), 0)
    recent.film(8, 10)
    result = run_command("thin sky --budget 1M")
    expect result.exit_code == 3 and result.stderr.contains(recent.name(4))
  })
}

test "a frame keeps its verdict if it's touched, and can't be read for a while" with scenarios {
  at_dawn(() => {
    for minute in 0..70 { recent.write(6 * minute, recent_frame()) }
    _ = run_command("thin sky --budget 0 --gaps 0s=20m")
    for number in [120, 240] { recent.write(number, recent_frame()) }
    set_mode(recent.path(120), 0)
    _ = run_command("thin sky --budget 1M")
    set_mode(recent.path(120), 0o644)
    wait(15m)
    _ = run_command("thin sky --budget 0 --gaps 0s=1h")
    expect recent.kept(0, 361) == [0, 360]
  })
}

test "a wide span holds in the next folder while its night's verdicts can't be read"
    with scenarios {
  at_dawn(() => {
    scenarios.move_clock(7h)
    side = each(1, -1)
    event = if side == 1 { 5034 } else { 5040 }  // The folders change at frame 5040.
    for minute in -30..=30 { recent.film(event + 6 * minute, event + 6 * minute + 1) }
    recent.write(event, recent_meteor())
    _ = run_command("thin sky --budget 1G --around 15m")

    night = recent.folder(event)
    match each("nothing", "index", "clip") {
      "index" => scenarios.remove_file("{night}/index.txt")
      "clip" => for minute in 0..=15 { recent.remove(event - 6 * side * minute) }
      else => {}
    }

    ledger = "{night}/verdicts.bin"
    if each(true, false) { write_file(ledger, "rubbish") } else { set_mode(ledger, 0o200) }
    _ = run_command("thin sky --budget 0 --gaps 0s=1h")
    for minute in 1..=16 {
      expect recent.has(event + 6 * side * minute) == (minute <= 15)
    }

    page = recent.index(beside: event + 6 * side)
    expect page.contains("12  near a night whose events can't be read")
  })
}

test "the watcher lets those frames go once it can read that they're in no span" with scenarios {
  at_dawn(() => {
    split_long.film()
    _ = run_command("thin sky --budget 1G --around 2m")
    set_mode("sky/2020-01-01/verdicts.bin", 0o200)
    _ = start_command("watch sky --budget 0")
    wait(1m)
    expect split_long.kept_ranges() == "0-66"
    set_mode("sky/2020-01-01/verdicts.bin", 0o644)
    wait(1m)
    expect split_long.kept_ranges() == two_minute_clips
  })
}

test "a PGM file that's only nearly standard is kept as damaged, with its neighbors"
    with scenarios {
  at_dawn(() => {
    plain.film()
    file = each(
      concat([flat(20), "\n"]),
      concat(["P5\n16 16# c\n255\n", List.filled(256, u8(20))]),
      concat(["P2 16 16 255\n", "20 ".repeat(255), "20"]),
    )

    plain.write(30, file)
    wait(11s)
    expect plain.thinning_leaves() == "0 27-33 54-59"
    page = plain.index()
    expect page.contains("not judged: not a whole PGM picture of up to 16 MiB")
  })
}

test "frames that aren't in a night's folder below the sky are ignored, with no warning"
    with scenarios {
  at_dawn(() => {
    (folder, given) = each(("sky/20200101", "sky"), ("sky/2020-01-01", "sky/2020-01-01"))
    for number in 0..60 { write_file("{folder}/{plain.name(number)}", flat(20)) }
    expect_prints(
      "thin {given} --budget 1K",
      "0 frames in 0 nights, 0 events; 0 bytes of 1.0 KiB used, 0 bytes by favorites and protected frames",
    )

    for number in 0..60 { expect has_file("{folder}/{plain.name(number)}") }
  })
}

test "the rangers' commands pass over a file or a link that's named like a night" with scenarios {
  at_dawn(() => {
    plain.paint(meteor_light)
    _ = run_command("thin sky --budget 1G")
    write_file("sky/2020-01-02", "")
    link("2020-01-01", at: "sky/2020-01-03")
    link("nowhere", at: "sky/2020-01-04")
    expect_prints("events sky", meteor_sighting)
    for command in ["favorite", "unfavorite"] {
      expect run_command("{command} sky {plain.name(20)}") == CommandResult {}
    }

    expect_prints("dismiss sky {plain.name(20)}", "dismissed 1 event")
    expect_prints("restore sky {plain.name(20)}", "restored 1 event")
  })
}

test "a night that goes at any point is no failure, for a command that works beside a pass"
    with scenarios {
  after_first_pass(split_busy, sky => {
    for number in 0..9 { sky.remove(number) }
    _ = run_command("favorite sky {sky.name(30)}")
    command = each(
      "favorite sky {sky.name(40)}",
      "unfavorite sky {sky.name(30)}",
      "dismiss sky {sky.name(17)}",
      "events sky",
      "status sky --budget 1G",
    )

    operation = each(1..=120)
    (result, removed) = sim.pause_at_file_operation(
      operation,
      5s,
      () => run_command(command),
      _ => main_host()
        .run_function(() => io.remove_tree("sky/2020-01-01") catch e { panic("{e}") }),
    )

    if operation == 120 { expect removed is none }  // So no operation was left out.
    expect result.exit_code == 0 and result.stderr == ""
    expect has_file(sky.mark(40)) == command.starts_with("favorite")
    expect has_file(sky.mark(30)) != command.starts_with("unfavorite")
  })
}

test "mistakes on the command line are refused" with scenarios {
  at_dawn(() => {
    expect run_command("status nowhere --budget 1M")
      == CommandResult { exit_code: 1, stderr: "skythin: \"nowhere\": no such file or folder\n" }
    expect run_command("status sky").exit_code == 2
    expect run_command("status sky --budget lots").stderr.contains("must be a size")
  })
}
