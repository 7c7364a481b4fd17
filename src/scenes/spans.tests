// How far an event protects frames, with `--around` and across folders.
import server/scenarios { main_host, run_command }
import ../main { at_dawn }
import ./machine { set_mode }
import ./running { expect_prints, listed }
import ./skies {
  flat, line_in, long, meteor_clip, meteor_light, plain, recent, recent_meteor, split_long,
  two_minute_clips,
}

const narrow_clips = "0 17-23 37-43 61-66"

test "an event keeps the time asked for, and never less than three frames a side" with scenarios {
  at_dawn(() => {
    sky = each(long, split_long)
    sky.film()
    (option, clips) = each(
      ("", narrow_clips),
      ("--around 0s", narrow_clips),
      ("--around 30s", narrow_clips),
      ("--around 119s", "0 15-25 35-45 61-66"),
      ("--around 2m", two_minute_clips),
    )

    expect sky.thinning_leaves(option) == clips
  })
}

test "the time around an event is from 0s to 15m" with scenarios {
  at_dawn(() => {
    long.film()
    files = main_host().edit_disk(disk => copy disk.files)
    for command in ["watch", "thin", "status"] {
      for wrong in ["901s", "900001ms", "-1s", "soon"] {
        expect run_command("{command} sky --budget 0 --around {wrong}").exit_code == 2
      }

      expect run_command("{command} --help").stdout.contains("--around TIME")
    }

    expect main_host().edit_disk(disk => disk.files == files)
    result = run_command("thin sky --budget 1G --around 15m")
    expect result.exit_code == 0 and result.stdout.contains(" 2 events;")
  })
}

test "a wide span counts in status, the warning, the index and the sightings" with scenarios {
  at_dawn(() => {
    long.film()
    preview = run_command("status sky --budget 0 --around 2m").stdout
    expect preview.starts_with("would thin 34 frames\n")
      and preview.contains("13.0 KiB by favorites")
    expect run_command("status sky --budget 12K --around 2m").stderr.contains("alone exceed")
    expect not run_command("status sky --budget 12K").stderr.contains("alone exceed")

    expect long.thinning_leaves("--around 2m") == two_minute_clips
    page = long.index()
    expect page.contains(
      "{long.name(14)}     {long.name(19)}          6  protected: around a streak at 22:06:40"
    )

    expect listed() == [
      "20200101T220640Z.pgm protected streak, 1 event, 13 frames",
      "20200101T221320Z.pgm protected sudden, 1 event, 13 frames",
    ]
  })
}

test "a saved span covers frames that arrive later, under a narrower setting" with scenarios {
  at_dawn(() => {
    long.film(0, 25)
    expect run_command("thin sky --budget 1G --around 2m").exit_code == 0
    long.film(25, 67)
    expect long.thinning_leaves() == "0 14-26 37-43 61-66"
  })
}

test "a wider setting doesn't widen a saved span" with scenarios {
  at_dawn(() => {
    long.film()
    expect run_command("thin sky --budget 1G").exit_code == 0
    expect long.thinning_leaves("--around 2m") == narrow_clips
  })
}

test "an event that's found afresh under another setting leaves the saved one as it was"
    with scenarios {
  at_dawn(() => {
    long.film()
    _ = run_command("thin sky --budget 1G --around 2m")
    long.write(20, line_in(9, 2, 6))
    expect long.thinning_leaves() == two_minute_clips
    expect_prints("dismiss sky {long.name(20)}", "dismissed 2 events")
  })
}

test "an event gets the span of the new setting if its night's verdicts are removed"
    with scenarios {
  at_dawn(() => {
    plain.paint(meteor_light)
    expect plain.thinning_leaves("--around 2m") == "0 14-26 51-59"
    scenarios.remove_file("sky/2020-01-01/verdicts.bin")
    expect plain.thinning_leaves() == meteor_clip
  })
}

test "dismiss and restore go by the wide spans" with scenarios {
  at_dawn(() => {
    sky = each(long, split_long)
    sky.film()
    expect run_command("thin sky --budget 1G --around 4m").exit_code == 0
    expect_prints("dismiss sky {sky.name(20)}", "dismissed 1 event")
    expect sky.thinning_leaves("--around 4m") == "0 28-52 61-66"
    expect_prints("restore sky {sky.name(20)}", "restored 1 event")
    expect_prints("dismiss sky {sky.name(40)}", "dismissed 1 event")
    expect sky.thinning_leaves("--around 4m") == "0 28-32 61-66"
  })
}

test "a frame that can't be judged yet has its whole clip once it can" with scenarios {
  at_dawn(() => {
    split_long.film()
    fault = each("cut short", "damaged", "unreadable", "twin")
    match fault {
      "cut short" => split_long.write(20, "P5")
      "damaged" => split_long.write(20, "JPEG")
      "unreadable" => set_mode(split_long.path(20), 0)
      else => split_long.filed_later(1).write(20, flat(20))
    }

    _ = split_long.thinning_leaves("--around 3m")
    if fault == "twin" { split_long.filed_later(1).remove(20) }
    set_mode(split_long.path(20), 0o644)
    split_long.film(20, 21)
    expect split_long.thinning_leaves("--around 3m") == "0 11-29 31-49 61-66"
  })
}

test "an event protects frames in the next folder, even once its own frame is removed"
    with scenarios {
  at_dawn(() => {
    scenarios.move_clock(7h)
    recent.film(5030, 5055)  // The folders change at frame 5040.
    recent.write(5039, recent_meteor())
    _ = run_command("thin sky --budget 1M")
    recent.remove(5039)
    _ = run_command("thin sky --budget 0 --gaps 0s=1h")
    expect recent.kept(0, 5050) == [5030, 5036, 5037, 5038, 5040, 5041, 5042, 5049]
  })
}

test "a night with an event stays when its frames are gone, and still protects the next folder's"
    with scenarios {
  at_dawn(() => {
    scenarios.move_clock(7h)
    recent.film(5030, 5055)
    recent.write(5039, recent_meteor())
    _ = run_command("thin sky --budget 1M")
    for number in 5030..5040 { recent.remove(number) }
    scenarios.move_clock(24h * 10)
    set_mode("sky/2027-01-07/verdicts.bin", each(0o644, 0o200))
    _ = run_command("thin sky --budget 0")
    set_mode("sky/2027-01-07/verdicts.bin", 0o644)
    _ = run_command("thin sky --budget 0")
    expect recent.kept(0, 5050) == [5040, 5041, 5042, 5049]
    expect recent.index().contains("a streak at 11:59:50")
  })
}
