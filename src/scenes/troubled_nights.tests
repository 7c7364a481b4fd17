// Passes over a night that can't be read or written.
import server/scenarios { read_file_bytes, run_command, start_command, wait, write_file }
import ../main { at_dawn }
import ./machine { set_mode }
import ./skies { essentials, film_a_night, recent, recent_meteor, split_long, two_minute_clips }

test "a night whose verdicts are damaged is left alone, and the others are thinned" with scenarios {
  at_dawn(() => {
    film_a_night()
    recent.film(-8640, -8620)
    write_file("sky/2027-01-07/verdicts.bin", "rubbish")
    result = run_command("thin sky --budget 200K")
    expect result.exit_code == 3 and result.stderr.contains("verdicts.bin is damaged")
    expect recent.kept().size == 40 and not recent.has(-8639)
    expect read_file_bytes("sky/2027-01-07/verdicts.bin") == "rubbish".bytes
  })
}

test "a night whose verdicts can't be read is left alone, whatever the threshold now is"
    with scenarios {
  at_dawn(() => {
    film_a_night()
    _ = run_command("thin sky --budget 1M")
    set_mode("sky/2027-01-07/verdicts.bin", 0o200)
    result = run_command("thin sky --budget 0 --threshold 90")
    expect result.stderr.contains("2027-01-07 isn't being thinned") and recent.kept().size == 40
  })
}

test "a read-only night is reported, and the room is found elsewhere" with scenarios {
  at_dawn(() => {
    recent.film(-8640, -8620)
    film_a_night()
    _ = run_command("thin sky --budget 1M")
    set_mode("sky/2027-01-06", 0o555)
    result = run_command("thin sky --budget 200K")
    expect result.exit_code == 3 and result.stderr.contains("2027-01-06 isn't being thinned")
    expect result.stdout.contains("196.5 KiB of 200.0 KiB used")
  })
}

test "the watcher thins nothing while a night can't be listed, and then goes on" with scenarios {
  at_dawn(() => {
    recent.film(-8640, -8630)
    film_a_night()
    wait(15m)  // Until then, more frames of the earlier night might come.
    set_mode("sky/2027-01-06", 0)
    watching = start_command("watch sky --budget 0")
    wait(2m)
    expect watching.stderr().count("nothing is being thinned") == 1 and recent.kept().size == 40
    set_mode("sky/2027-01-06", 0o755)
    wait(1m)
    expect recent.kept() == essentials
  })
}

test "a wide span holds in the next folder while its night's verdicts can't be read"
    with scenarios {
  at_dawn(() => {
    scenarios.move_clock(7h)
    side = each(1, -1)
    event = if side == 1 { 5034 } else { 5040 }  // The folders change at frame 5040.
    for minute in -30..=30 { recent.film(event + 6 * minute, event + 6 * minute + 1) }
    recent.write(event, recent_meteor())
    _ = run_command("thin sky --budget 1G --around 15m")

    night = recent.folder(event)
    match each("nothing", "index", "clip") {
      "index" => scenarios.remove_file("{night}/index.txt")
      "clip" => for minute in 0..=15 { recent.remove(event - 6 * side * minute) }
      else => {}
    }

    ledger = "{night}/verdicts.bin"
    if each(true, false) { write_file(ledger, "rubbish") } else { set_mode(ledger, 0o200) }
    _ = run_command("thin sky --budget 0 --gaps 0s=1h")
    for minute in 1..=16 {
      expect recent.has(event + 6 * side * minute) == (minute <= 15)
    }

    page = recent.index(beside: event + 6 * side)
    expect page.contains("12  near a night whose events can't be read")
  })
}

test "the watcher lets frames near an unreadable night go once it can read that they're in no span"
    with scenarios {
  at_dawn(() => {
    split_long.film()
    _ = run_command("thin sky --budget 1G --around 2m")
    set_mode("sky/2020-01-01/verdicts.bin", 0o200)
    _ = start_command("watch sky --budget 0")
    wait(1m)
    expect split_long.kept_ranges() == "0-66"
    set_mode("sky/2020-01-01/verdicts.bin", 0o644)
    wait(1m)
    expect split_long.kept_ranges() == two_minute_clips
  })
}
