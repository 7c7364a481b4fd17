// Dismissing and restoring events, and what the passes then thin.
import sim
import server/scenarios { CommandResult, read_file_bytes, run_command, wait, write_file }
import ../main { at_dawn }
import ./machine { has_file, has_folder, hold_lock, move, set_mode }
import ./running { after_first_pass, expect_prints, listed }
import ./skies { aircraft, busy, busy_sightings, line_in, split_busy }

const record = "sky/2020-01-01/dismissed.bin"

const all_protected = "0 7-20 25-31 35-40"

// Returns the first letter of `protected` or `dismissed` for each sighting.
fn standings() -> Text {
  listed().map(line => if line.contains(" dismissed ") { "d" } else { "p" }).join("")
}

test "dismiss and restore count only the events that they change" with scenarios {
  after_first_pass(busy, sky => {
    expect_prints("dismiss sky {aircraft} {sky.name(11)}", "dismissed 3 events")
    expect standings() == "dpp"
    expect_prints("dismiss sky 2020-01-01", "dismissed 2 events")
    expect_prints("restore sky {sky.path(17)}", "restored 1 event")
    expect_prints("restore sky {sky.path(17)}", "restored 0 events")
    expect standings() == "dpd"
    expect_prints("restore sky 2020-01-01", "restored 4 events")
    expect listed() == busy_sightings and not has_file(record)
  })
}

test "what matches no event is named, and the rest is still done" with scenarios {
  after_first_pass(busy, sky => {
    wrong = each(sky.name(5), "{sky.name(0)}..{sky.name(9)}", "2020-01-02", "planes")
    for (command, done) in [("dismiss", "dismissed"), ("restore", "restored")] {
      expect run_command("{command} sky {wrong} {sky.name(17)}") == CommandResult {
        exit_code: 1,
        stdout: "{done} 1 event\n",
        stderr: "skythin: no saved event matches {wrong}\n",
      }
    }
  })
}

test "a kill, a power cut or a failing disk leaves a night's dismissals old or new" with scenarios {
  after_first_pass(busy, _ => {
    _ = run_command("dismiss sky {aircraft}")
    command =
      each("dismiss sky 2020-01-01", "restore sky 2020-01-01", "restore sky 20200101T220340Z.pgm")
    scenarios.check_all_or_nothing(command, reads: ["events sky"], ignored_files: [record])
  })
}

test "two rangers can change one night at the same time" with scenarios {
  after_first_pass(busy, sky => {
    _ = run_command("dismiss sky {sky.name(17)}")
    scenarios.check_concurrent("dismiss sky {aircraft}", "restore sky {sky.name(17)}", reads: [
      "events sky",
    ])
  })
}

test "a damaged record of dismissals is reported and left, and the other nights are done"
    with scenarios {
  after_first_pass(split_busy, sky => {
    write_file("sky/2020-01-02/dismissed.bin", "rubbish")
    result = run_command("dismiss sky {aircraft}")
    expect result.exit_code == 1 and result.stdout == "dismissed 1 event\n"
    expect result.stderr.contains("2020-01-02/dismissed.bin is damaged")
    expect_prints("dismiss sky {sky.name(28)}", "dismissed 1 event")

    listing = run_command("events sky")
    expect listing.exit_code == 3 and listing.stderr.contains("dismissed.bin is damaged")
    expect listing.stdout.starts_with("{sky.name(12)} dismissed streak, 1 event, 7 frames\n")
  })
}

test "a night whose verdicts can't be read is left out, which fails a restore that it matters to"
    with scenarios {
  after_first_pass(split_busy, sky => {
    _ = run_command("dismiss sky {aircraft}")
    set_mode("sky/2020-01-02/verdicts.bin", 0o200)
    expect_prints("dismiss sky 2020-01-03", "dismissed 2 events")
    elsewhere = run_command("restore sky {sky.name(17)}")
    expect elsewhere.exit_code == 0 and elsewhere.stderr.contains("2020-01-02 were left out")
    partly = run_command("restore sky {aircraft}")
    expect partly.exit_code == 1 and partly.stdout == "restored 1 event\n"
  })
}

test "a dismissed aircraft is thinned, and once restored protects what's left" with scenarios {
  after_first_pass(busy, sky => {
    expect_prints("dismiss sky {aircraft}", "dismissed 3 events")
    expect run_command("thin sky --budget 1G").stdout.contains(" 2 events;")
      and sky.kept_ranges() == "0-40"
    expect sky.thinning_leaves() == "0 14-20 25-31 35-40"
    expect listed()[0] == "{aircraft} dismissed streak, 3 events, 2 frames"
    expect_prints("restore sky {aircraft}", "restored 3 events")
    expect_prints("dismiss sky {sky.name(17)}", "dismissed 1 event")
    expect sky.thinning_leaves() == "0 14-15 25-31 35-40"
  })
}

test "other events still protect a dismissed one's frame" with scenarios {
  after_first_pass(busy, sky => {
    expect_prints("dismiss sky ../{sky.path(11)}", "dismissed 1 event")
    expect standings() == "pdppp" and listed().all(line => line.ends_with(" 1 event, 7 frames"))
    expect sky.thinning_leaves() == all_protected
  })
}

test "dismissing a night costs no favorite, and opens no gap beyond the limit" with scenarios {
  after_first_pass(busy, sky => {
    _ = run_command("favorite sky {sky.name(11)}")
    expect_prints("dismiss sky 2020-01-01", "dismissed 5 events")
    expect sky.thinning_leaves("--gaps 0s=2m") == "0 6 11 17 23 29 35-40"
  })
}

test "an event that's found later in a dismissed range or night is protected" with scenarios {
  at_dawn(() => {
    busy.film(0, 20)
    _ = run_command("thin sky --budget 1G")
    what = each("20200101T210000Z.pgm..20200101T230000Z.pgm", "2020-01-01")
    expect_prints("dismiss sky {what}", "dismissed 3 events")
    busy.film(20, 41)
    expect busy.thinning_leaves() == "0 14-20 25-31 35-40"
  })
}

test "a dismissed event that's found afresh is protected" with scenarios {
  after_first_pass(busy, sky => {
    expect_prints("dismiss sky {sky.name(17)}", "dismissed 1 event")
    if each(true, false) {
      sky.write(17, line_in(12, 2, 6))
    } else {
      scenarios.remove_file("sky/2020-01-01/verdicts.bin")
    }

    expect run_command("status sky --budget 1G").stdout.contains(" 5 events;")
    expect sky.thinning_leaves() == all_protected and listed() == busy_sightings
  })
}

test "the index marks dismissed events, and says why their frames are still there" with scenarios {
  after_first_pass(busy, sky => {
    _ = run_command("dismiss sky {sky.name(12)} {sky.name(28)}")
    _ = run_command("thin sky --budget 1G")
    page = sky.index()
    expect page.contains("a streak at 22:04:00 (dismissed)\n") and page.count("(dismissed)") == 2
    expect page.contains("{sky.name(13)}          2  protected: around a streak at 22:03:40")
    expect page.contains("{sky.name(34)}         14  dull") and page.count("EVENT") == 3
  })
}

test "a damaged or unreadable record of dismissals releases no frame" with scenarios {
  after_first_pass(busy, sky => {
    _ = run_command("dismiss sky 2020-01-01")
    file = read_file_bytes(record) else panic("there's no record")
    match each("empty", "cut short", "flipped", "unreadable") {
      "empty" => write_file(record, "")
      "cut short" => write_file(record, file[..file.size - 1])
      "flipped" => write_file(record, file[..20] + [file[20] ^ 1] + file[21..])
      else => set_mode(record, 0o200)
    }

    expect run_command("status sky --budget 1G").stderr.contains("2020-01-01 stay protected")
    expect sky.thinning_leaves() == all_protected
  })
}

test "dismissals travel with a copy of the night" with scenarios {
  after_first_pass(busy, sky => {
    _ = run_command("dismiss sky {aircraft}")
    move("sky/2020-01-01", "card")
    wait(1m)
    for file in List.filled_by(41, number => sky.name(number)) + ["verdicts.bin", "dismissed.bin"] {
      write_file("sky/2020-01-01/{file}", read_file_bytes("card/{file}") else panic("it's gone"))
    }

    expect sky.thinning_leaves() == "0 14-20 25-31 35-40"
  })
}

test "whenever in a pass a restore returns, its frames are safe from then on, in every night"
    with scenarios {
  after_first_pass(split_busy, sky => {
    _ = run_command("dismiss sky {aircraft}")
    write_file("sky/2020-01-02/log.txt", "This keeps the night, and so its events.")
    operation = each(1..=500)
    (_, rescued) = sim.pause_at_file_operation(
      operation,
      5s,
      () => run_command("thin sky --budget 0"),
      _ => {
        expect_prints("restore sky {sky.name(10)}", "restored 1 event")
        sky.kept(7, 14)
      },
    )

    if operation == 500 { expect rescued is none }  // So no operation was left out.
    if rescued is none { return }
    expect sky.kept(7, 14) == rescued and standings() == "pdpp"
  })
}

test "a night whose events are all dismissed is removed with its last frame" with scenarios {
  after_first_pass(split_busy, sky => {
    expect_prints("dismiss sky 2020-01-02", "dismissed 2 events")
    expect sky.thinning_leaves() == "0 9-20 25-31 35-40"
    expect_prints("dismiss sky {sky.name(12)}", "dismissed 1 event")
    expect sky.thinning_leaves() == "0 14-20 25-31 35-40" and not has_folder("sky/2020-01-02")
    expect listed()[0] == "20200101T220400Z.pgm dismissed streak, 1 event, 2 frames"
  })
}

test "no fault in a pass that removes a night brings an event back, or costs a protected frame"
    with scenarios {
  after_first_pass(split_busy, sky => {
    _ = run_command("dismiss sky {aircraft}")
    simulate(() => { _ = run_command("thin sky --budget 0") })
    expect sky.thinning_leaves() == "0 14-20 25-31 35-40" and standings() == "dpp"
  })
}

test "an event that's restored as its night is being removed stays, or the ranger is told"
    with scenarios {
  after_first_pass(split_busy, sky => {
    _ = sky.thinning_leaves()
    for number in 9..12 { sky.remove(number) }
    _ = run_command("dismiss sky 2020-01-02")
    operation = each(1..=250)
    (_, restoring) = sim.pause_at_file_operation(
      operation,
      5s,
      () => run_command("thin sky --budget 1G"),
      _ => run_command("restore sky 2020-01-02"),
    )
    if operation == 250 {
      expect restoring is none and not has_folder("sky/2020-01-02")
    }

    result = restoring else return
    expect (result.exit_code == 0) == listed()[0].starts_with("{aircraft} protected")
  })
}

test "a released frame isn't deleted while its event's night is locked, though it's in another"
    with scenarios {
  after_first_pass(split_busy, sky => {
    _ = run_command("dismiss sky {aircraft}")
    _lock = hold_lock("sky/2020-01-02")
    expect run_command("thin sky --budget 0").stderr.contains("busy")
    expect sky.kept(7, 14).size == 7

    // That lock holds up no command on another night's events.
    expect_prints("restore sky {sky.name(12)}", "restored 1 event")
  })
}
