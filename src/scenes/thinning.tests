// What one pass deletes and writes, even if the disk fails or the camera goes on.
import sim
import server/scenarios { main_host, run_command, start_command, wait, write_file }
import ../main { at_dawn }
import ./machine { has_file, hold_lock, make_folder }
import ./skies { essentials, film_a_night, recent, recent_frame, recent_meteor }

test "nothing is thinned while the budget has room, and then only what it needs" with scenarios {
  at_dawn(() => {
    film_a_night()
    expect run_command("thin sky --budget 168K").exit_code == 0 and recent.kept().size == 40
    expect run_command("status sky --budget 160K").stdout.starts_with("would thin 2 frames\n")
    expect recent.kept().size == 40
    result = run_command("thin sky --budget 160K")
    expect result.exit_code == 0 and result.stdout.contains("159.0 KiB of 160.0 KiB used")
    expect recent.kept(0, 6) == [0, 2, 4, 5]
  })
}

test "with no budget at all, what has to be kept is kept" with scenarios {
  at_dawn(() => {
    film_a_night()
    write_file("sky/2027-01-07/log.txt", "clear")
    expect run_command("thin sky --budget 0").exit_code == 3 and recent.kept() == essentials

    // A week on, the gaps may be wider, but a new threshold doesn't undo the event.
    scenarios.move_clock(24h * 7)
    _ = run_command("thin sky --budget 0 --threshold 90")
    expect recent.kept() == [0, 9, 17, 18, 19, 20, 21, 22, 23, 34, 35, 36, 37, 38, 39]
    expect has_file("sky/2027-01-07/log.txt")
  })
}

test "the index follows thinning, favorites and frames that are removed by hand" with scenarios {
  at_dawn(() => {
    film_a_night()
    _ = run_command("thin sky --budget 0")
    expect recent.index().contains("18 frames kept, and 22 thinned or removed.")
    expect recent.index().contains("EVENT: a streak at 22:03:20")
      and recent.index().count("FAVORITE") == 1

    _ = run_command("favorite sky {recent.name(0)}")
    recent.remove(20)
    _ = run_command("thin sky --budget 0")
    expect recent.index().contains("17 frames kept, and 23 thinned or removed.")
    expect recent.index().contains("6  protected: around a streak")
      and recent.index().count("FAVORITE") == 2
  })
}

test "a disk that's already full is thinned" with scenarios {
  at_dawn(() => {
    film_a_night()
    main_host().edit_disk(disk => disk.free_bytes = 0)
    expect run_command("thin sky --budget 1M").stderr.contains("the disk is full")
    expect run_command("thin sky --budget 100K").exit_code == 0
    expect run_command("status sky --budget 100K --threshold 90").stdout.contains("1 event;")
  })
}

test "whatever fails while thinning, what has to be kept is kept" with scenarios {
  at_dawn(() => {
    film_a_night()
    simulate(() => { _ = run_command("thin sky --budget 0") })
    expect run_command("thin sky --budget 0").stdout.contains("1 event;")

    // A frame that's held up by a fault changes which dull frames stay to bridge the gaps.
    left = recent.kept()
    held = essentials.filter(number => number is not 6 | 15 | 29)
    expect held.all(number => left.has(number))
    for i in 1..left.size {
      expect left[i] - left[i - 1] <= 6
      expect held.has(left[i]) or left[i + 1] - left[i - 1] > 6
    }
  })
}

test "a camera that changes folders at any point of a pass loses nothing around a meteor"
    with scenarios {
  at_dawn(() => {
    scenarios.move_clock(7h)
    (event, operation) = (each(5039, 5040), each(1..=200))  // The folders change at frame 5040.
    recent.film(5031, 5039)
    if each(true, false) { make_folder("sky/2027-01-08") }

    (_, filmed) = sim.pause_at_file_operation(
      operation,
      1m,
      () => run_command("thin sky --budget 0"),
      _ => for number in 5039..5052 {
        recent.write(number, if number == event { recent_meteor() } else { recent_frame() })
      },
    )

    if operation == 200 { expect filmed is none }  // So no operation was left out.
    if filmed is none { return }
    for number in event - 3..=event + 3 { expect recent.has(number) }
  })
}

test "the sky folder stays locked until a pass ends" with scenarios {
  at_dawn(() => {
    recent.film(0, 10)
    _lock = hold_lock("sky/2027-01-07")
    _ = start_command("thin sky --budget 0")
    wait(1s)
    expect run_command("thin sky --budget 0").stderr.contains("already thinning")
  })
}
