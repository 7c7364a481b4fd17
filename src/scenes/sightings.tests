// What `events` lists.
import server/scenarios { CommandResult, run_command, write_file }
import ../main { at_dawn }
import ./machine { link, set_mode }
import ./running { after_first_pass, listed }
import ./skies { busy, busy_sightings, flat, split_busy, split_long }

test "events lists the sightings once a pass has saved them" with scenarios {
  at_dawn(() => {
    each(busy, split_busy).film()
    expect run_command("events sky") == CommandResult {}
    _ = run_command("thin sky --budget 1G")
    expect listed() == busy_sightings
  })
}

test "a sighting takes in an event at the end of its span, and counts only the frames that are left"
    with scenarios {
  at_dawn(() => {
    busy.film()
    busy.write(20, flat(120))
    _ = run_command("thin sky --budget 1G")
    for number in [17, 23] { busy.remove(number) }
    link(busy.name(0), at: busy.path(23))
    expect listed()[1] == "{busy.name(17)}..{busy.name(20)} protected mixed, 2 events, 8 frames"
  })
}

test "wide spans join events in two folders into one sighting" with scenarios {
  at_dawn(() => {
    split_long.film()
    expect split_long.thinning_leaves("--around 400s") == "0-66"
    expect listed()
      == ["20200101T220640Z.pgm..20200101T221320Z.pgm protected mixed, 2 events, 61 frames"]
  })
}

test "events warns of a night that it can't read, and lists the others" with scenarios {
  after_first_pass(split_busy, sky => {
    match each("damaged", "unreadable", "closed") {
      "damaged" => write_file("sky/2020-01-02/verdicts.bin", "rubbish")
      "unreadable" => set_mode("sky/2020-01-02/verdicts.bin", 0o200)
      else => set_mode("sky/2020-01-02", 0)
    }

    result = run_command("events sky")
    expect result.exit_code == 3 and result.stdout.lines().size == 3
    expect result.stdout.starts_with("{sky.name(12)} protected streak, 1 event")
    expect result.stderr.starts_with("skythin: warning: the events of 2020-01-02 can't be listed")
  })
}
