// Which folders are nights, and when a night's folder is removed.
import io
import sim
import server/scenarios { CommandResult, main_host, read_file_bytes, run_command, wait, write_file }
import ../main { at_dawn }
import ./machine { has_file, has_folder, link, make_folder }
import ./running { after_first_pass, expect_prints }
import ./skies { flat, meteor_light, meteor_sighting, plain, recent, split_busy }

test "a link or a folder with a frame's name is no frame, and a link is no night" with scenarios {
  at_dawn(() => {
    recent.film(0, 20)
    for number in [2, 3] { recent.remove(number) }
    link(recent.name(0), at: recent.path(2))
    write_file("{recent.path(3)}/notes.txt", "hazy")
    link("2027-01-07", at: "sky/2027-01-06")
    write_file("sky/2027-01-05", "not a folder")
    wait(1m)
    expect run_command("thin sky --budget 1M").exit_code == 0

    result = run_command("thin sky --budget 0")
    expect result.stdout.starts_with("thinned 9 frames\n9 frames in 1 night")
    expect result.stderr.lines().size == 1 and result.stderr.contains("can't be met")
    expect recent.kept(0, 20).filter(number => number != 2) == [0, 6, 12, 14, 15, 16, 17, 18, 19]
    expect scenarios.read_file("{recent.path(3)}/notes.txt") == "hazy"
    expect main_host().run_function(() => {
      night = io.Folder.open_to_read("sky/2027-01-07") catch e { panic("{e}") }
      (night.stat(recent.name(2)) catch e { panic("{e}") })?.kind == :link
    })
  })
}

test "frames that aren't in a night's folder below the sky are ignored, with no warning"
    with scenarios {
  at_dawn(() => {
    (folder, given) = each(("sky/20200101", "sky"), ("sky/2020-01-01", "sky/2020-01-01"))
    for number in 0..60 { write_file("{folder}/{plain.name(number)}", flat(20)) }
    expect_prints(
      "thin {given} --budget 1K",
      "0 frames in 0 nights, 0 events; 0 bytes of 1.0 KiB used, 0 bytes by favorites and protected frames",
    )

    for number in 0..60 { expect has_file("{folder}/{plain.name(number)}") }
  })
}

test "the rangers' commands pass over a file or a link that's named like a night" with scenarios {
  at_dawn(() => {
    plain.paint(meteor_light)
    _ = run_command("thin sky --budget 1G")
    write_file("sky/2020-01-02", "")
    link("2020-01-01", at: "sky/2020-01-03")
    link("nowhere", at: "sky/2020-01-04")
    expect_prints("events sky", meteor_sighting)
    for command in ["favorite", "unfavorite"] {
      expect run_command("{command} sky {plain.name(20)}") == CommandResult {}
    }

    expect_prints("dismiss sky {plain.name(20)}", "dismissed 1 event")
    expect_prints("restore sky {plain.name(20)}", "restored 1 event")
  })
}

test "a night that's thinned to nothing is removed, unless someone else's file is in it"
    with scenarios {
  at_dawn(() => {
    for night in 0..4 { recent.film(8640 * night, 8640 * night + 8) }
    write_file("sky/2027-01-09/log.txt", "cloudy")
    make_folder("sky/2028-02-11")
    scenarios.move_clock(24h * 400)
    _ = run_command("thin sky --budget 0")
    is_there = ["2027-01-07", "2027-01-08", "2027-01-09", "2027-01-10", "2028-02-11"].map(night => {
      has_folder("sky/{night}")
    })

    expect is_there == [true, false, true, true, true]
    expect scenarios.read_file("sky/2027-01-09/log.txt") == "cloudy"
  })
}

test "a folder stays two days for the camera, even if a ranger removes all its frames"
    with scenarios {
  at_dawn(() => {
    recent.film(0, 8)
    _ = run_command("thin sky --budget 1M")
    for number in 0..8 { recent.remove(number) }
    for _ in 0..2 {
      _ = run_command("thin sky --budget 1M")
      expect recent.index().contains("0 frames kept")
      scenarios.move_clock(24h)
    }

    _ = run_command("thin sky --budget 1M")
    expect not has_folder("sky/2027-01-07")
  })
}

test "an old night with no frames stays if its verdicts are damaged, or it never had any"
    with scenarios {
  at_dawn(() => {
    write_file("sky/2027-01-07/verdicts.bin", "rubbish")
    make_folder("sky/2027-01-04")
    scenarios.move_clock(24h * 10)
    _ = run_command("thin sky --budget 0")
    expect read_file_bytes("sky/2027-01-07/verdicts.bin") == "rubbish".bytes
    expect has_folder("sky/2027-01-04")
  })
}

test "a night that goes at any point is no failure, for a command that works beside a pass"
    with scenarios {
  after_first_pass(split_busy, sky => {
    for number in 0..9 { sky.remove(number) }
    _ = run_command("favorite sky {sky.name(30)}")
    command = each(
      "favorite sky {sky.name(40)}",
      "unfavorite sky {sky.name(30)}",
      "dismiss sky {sky.name(17)}",
      "events sky",
      "status sky --budget 1G",
    )

    operation = each(1..=120)
    (result, removed) = sim.pause_at_file_operation(
      operation,
      5s,
      () => run_command(command),
      _ => main_host()
        .run_function(() => io.remove_tree("sky/2020-01-01") catch e { panic("{e}") }),
    )

    if operation == 120 { expect removed is none }  // So no operation was left out.
    expect result.exit_code == 0 and result.stderr == ""
    expect has_file(sky.mark(40)) == command.starts_with("favorite")
    expect has_file(sky.mark(30)) != command.starts_with("unfavorite")
  })
}
