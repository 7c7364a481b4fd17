// When a saved verdict stands, and which frames can't be given one.
import server/scenarios { run_command, wait, write_file }
import ../main { at_dawn }
import ./machine { set_mode }
import ./skies { flat, plain, recent, recent_frame, recent_meteor }

test "a verdict stands under other settings, and when its file is copied, but not when it changes"
    with scenarios {
  at_dawn(() => {
    recent.film(0, 20)
    recent.write(8, recent_meteor())
    expect run_command("thin sky --budget 1M --threshold 50").stdout.contains("0 events")
    wait(1m)
    recent.write(8, recent_meteor())
    expect run_command("thin sky --budget 1M").stdout.contains("0 events")
    recent.write(12, recent_meteor())
    expect run_command("thin sky --budget 1M").stdout.contains("1 event;")
    expect run_command("thin sky --budget 1M --threshold 50").stdout.contains("1 event;")
  })
}

test "a frame keeps its verdict if it's touched, and can't be read for a while" with scenarios {
  at_dawn(() => {
    for minute in 0..70 { recent.write(6 * minute, recent_frame()) }
    _ = run_command("thin sky --budget 0 --gaps 0s=20m")
    for number in [120, 240] { recent.write(number, recent_frame()) }
    set_mode(recent.path(120), 0)
    _ = run_command("thin sky --budget 1M")
    set_mode(recent.path(120), 0o644)
    wait(15m)
    _ = run_command("thin sky --budget 0 --gaps 0s=1h")
    expect recent.kept(0, 361) == [0, 360]
  })
}

test "a meteor isn't lost when its night has been copied under another date" with scenarios {
  at_dawn(() => {
    for number in 0..40 {
      file = if number is 20 | 21 { recent_meteor() } else { recent_frame() }
      recent.write(number, file)
      write_file("sky/2027-01-08/{recent.name(number)}", file)
    }

    _ = run_command("thin sky --budget 0")
    expect recent.kept(0, 25).last_items(8) == [17, 18, 19, 20, 21, 22, 23, 24]
    expect recent.index().contains("40  another frame has the same time")

    for number in 0..40 {
      scenarios.remove_file("sky/2027-01-08/{recent.name(number)}")
    }

    _ = run_command("thin sky --budget 0")
    expect recent.kept(0, 25) == [0, 6, 12, 17, 18, 19, 20, 21, 22, 23, 24]
  })
}

test "a PGM file that's only nearly standard is kept as damaged, with its neighbors"
    with scenarios {
  at_dawn(() => {
    plain.film()
    file = each(
      concat([flat(20), "\n"]),
      concat(["P5\n16 16# c\n255\n", List.filled(256, u8(20))]),
      concat(["P2 16 16 255\n", "20 ".repeat(255), "20"]),
    )

    plain.write(30, file)
    wait(11s)
    expect plain.thinning_leaves() == "0 27-33 54-59"
    page = plain.index()
    expect page.contains("not judged: not a whole PGM picture of up to 16 MiB")
  })
}

test "a frame that can't be read gets a warning" with scenarios {
  at_dawn(() => {
    recent.film(0, 3)
    set_mode(recent.path(1), 0)
    wait(1m)
    result = run_command("status sky --budget 1M")
    expect result.exit_code == 3 and result.stderr.contains(recent.name(1))
  })
}

test "a judged frame that can no longer be read as a neighbor gets a warning" with scenarios {
  at_dawn(() => {
    recent.film(0, 8)
    _ = run_command("thin sky --budget 1M")
    set_mode(recent.path(4), 0)
    recent.film(8, 10)
    result = run_command("thin sky --budget 1M")
    expect result.exit_code == 3 and result.stderr.contains(recent.name(4))
  })
}
