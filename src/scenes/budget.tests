// The room that a pass counts, and the cause that it gives when the budget can't be met.
import server/scenarios { CommandResult, run_command, start_command, wait, write_file }
import ../main { at_dawn }
import ./machine { disk_usage, has_folder, set_mode, zeros }
import ./running { after_first_pass, expect_unmet, gap_cause }
import ./skies {
  Sky, aircraft, busy, film_a_night, one_star, recent, recent_frame, recent_meteor, short,
  split_busy,
}

const unjudged_cause = "frames that can't be judged take the room"

fn files_cause(night: Str) -> Text { "other files take the room, most of it in {night}" }

test "status counts the frames, and all that's in the nights' folders" with scenarios {
  at_dawn(() => {
    recent.film(0, 3)
    recent.film(8640, 8641)
    write_file("sky/2027-01-07/log.txt", recent_frame())
    write_file("sky/best/{recent.name(0)}", recent_frame())
    expect run_command("status sky --budget 1M") == CommandResult {
      stdout: "4 frames in 2 nights, 0 events; 28.0 KiB of 1.0 MiB used, 0 bytes by favorites and protected frames\n",
    }
  })
}

test "status finds events, and warns when their frames alone exceed the budget" with scenarios {
  at_dawn(() => {
    recent.film(0, 20)
    recent.write(8, recent_meteor())
    expect run_command("status sky --budget 28K").stderr.contains("can't be met")
    expect run_command("status sky --budget 27K") == CommandResult {
      exit_code: 3,
      stdout: "would thin 6 frames\n20 frames in 1 night, 1 event; 84.0 KiB of 27.0 KiB used, 28.0 KiB by favorites and protected frames\n",
      stderr: "skythin: warning: favorites and protected frames alone exceed the budget of 27.0 KiB\n",
    }

    for option in ["--threshold 39.5", "--streak-cells 6"] {
      expect run_command("status sky --budget 1M {option}").stdout.contains("0 events")
    }
  })
}

test "the room that a pass reports includes the files that it has written" with scenarios {
  at_dawn(() => {
    film_a_night()
    expect run_command("thin sky --budget 1M").stdout
      == run_command("status sky --budget 1M").stdout
  })
}

test "a video is blamed if the budget would be met without it" with scenarios {
  at_dawn(() => {
    short.paint((_, x, y) => one_star(x, y))
    write_file("sky/2020-01-01/timelapse.mp4", zeros(2 << 20))
    (budget, size, cause) =
      each(("1M", "1.0 MiB", files_cause("2020-01-01")), ("0", "0 bytes", "{gap_cause}"))
    for command in ["status", "thin"] {
      expect_unmet("{command} sky --budget {budget}", size, cause)
    }
  })
}

test "a slow camera's frames all stay, and are blamed" with scenarios {
  at_dawn(() => {
    // A comment pads each frame to 4 KiB, since this disk's blocks are smaller.
    header = "P5 #".pad_end(4096 - 256 - 11) + "\n16 16 255\n"
    file = concat([header, List.filled_by(256, i => u8(one_star(i % 16, i / 16)))])
    slow = Sky { ..short, interval: 20m }
    for number in 0..21 { slow.write(number, file) }
    wait(16m)
    for command in ["status", "thin"] {
      expect_unmet("{command} sky --budget 64K", "64.0 KiB", unjudged_cause)
    }

    expect slow.kept().size == 21
  })
}

test "status gives the cause that will be left after thinning" with scenarios {
  at_dawn(() => {
    recent.film()
    write_file("sky/2027-01-07/timelapse.mp4", zeros(100 << 10))
    for command in ["status", "thin"] {
      expect_unmet("{command} sky --budget 100K", "100.0 KiB", files_cause("2027-01-07"))
    }
  })
}

test "frames that can't be judged are still blamed when their night is set aside" with scenarios {
  at_dawn(() => {
    file = if each(true, false) { recent_frame() } else { zeros(4096) }
    for number in 0..21 { recent.write(120 * number, file) }
    set_mode("sky/2027-01-07", 0o555)
    wait(16m)
    warnings = run_command("thin sky --budget 64K").stderr
    expect warnings.contains("isn't being thinned") and warnings.contains(unjudged_cause)

    // They're counted only once, however many passes set them aside.
    watching = start_command("watch sky --budget 1K")
    wait(2m)
    expect watching.stderr().count("can't be met") == 1 and watching.stderr().contains(gap_cause)
  })
}

test "the summary and the warnings leave dismissed events out" with scenarios {
  after_first_pass(busy, sky => {
    expect run_command("status sky --budget 4K").stderr.contains("alone exceed")
    _ = run_command("dismiss sky {aircraft} {sky.name(17)}")
    result = run_command("{each("status", "thin")} sky --budget 4K")
    expect result.stdout.contains(" 1 event;") and result.stdout.contains("3.5 KiB by favorites")
    expect result.stderr.contains(gap_cause)
  })
}

test "the record of dismissals takes room, but isn't blamed as another file" with scenarios {
  after_first_pass(busy, sky => {
    _ = run_command("dismiss sky 2020-01-01")
    _ = sky.thinning_leaves()
    used = disk_usage(night_count: 1)
    expect run_command("thin sky --budget {used}").exit_code == 0
    expect run_command("thin sky --budget {used - 1}").stderr.contains(gap_cause)
  })
}

test "what a killed dismiss left half saved isn't blamed, and doesn't keep its night"
    with scenarios {
  after_first_pass(split_busy, sky => {
    _ = run_command("dismiss sky 2020-01-02")
    write_file("sky/2020-01-02/.dismissed.bin.0123456789abcdef.saving~", zeros(100 << 10))
    expect_unmet("thin sky --budget 100K", "100.0 KiB", gap_cause)
    _ = run_command("dismiss sky {sky.name(12)}")
    expect run_command("thin sky --budget 100K").exit_code == 0 and not has_folder("sky/2020-01-02")
  })
}

type Clutter = video | damaged_frame | lone_frame | removed_frame
type NightsAgo = Int where 1 <= it <= 3
type Bulk = Int where 1 <= it <= 3

// A mark has a note in it, so it takes room too.
data Item { kind: Clutter, night: NightsAgo, blocks: Bulk, is_marked: Bool }

type Items = List<Item> where it.size <= 8

// The room that each kind of file was given. `others` is by how many nights ago.
data Room { others: [Int; 4] = [0; 4], unjudged: Int = 0, favorites: Int = 0 }

// Puts each item in its night, too far from any other frame to be compared with it.
fn leave_items(items: Items) -> Room {
  var room = Room {}
  for i, item in items {
    frame = recent.path(100 * (i + 2) - 8640 * item.night)
    path = if item.kind is :video { "{frame}.mp4" } else { frame }
    bytes = match item.kind {
      :video | :damaged_frame => 4096 * item.blocks
      :lone_frame => 4096
      :removed_frame => 0
    }

    if bytes > 0 {
      write_file(path, if item.kind is :lone_frame { recent_frame() } else { zeros(bytes) })
    }

    if item.is_marked { write_file("{path}.favorite", "wow!".repeat(256)) }
    if item.kind is :video {
      room.others[item.night] += bytes + if item.is_marked { 1024 } else { 0 }
    } else {
      room.unjudged += bytes
      if item.is_marked { room.favorites += bytes }
    }
  }

  room
}

fn Room.expect_warning(self, budget: Int, stderr: Str) {
  used = disk_usage(night_count: 4)
  expect stderr.lines().size == if used > budget { 1 } else { 0 }
  if used <= budget { return }

  if @favorites > budget {
    expect stderr.contains("favorites and protected frames alone exceed")
  } else if used - @others.sum() <= budget {
    nights_ago = @others.find_last_where(bytes => bytes == @others.max()) else panic("one is most")
    expect stderr.contains(files_cause("2027-01-0{7 - nights_ago}"))
  } else if used - @unjudged <= budget {
    expect stderr.contains(unjudged_cause)
  } else {
    expect stderr.contains(gap_cause)
  }
}

test "whatever takes the room, each command gives the first cause that applies" (items: Items)
    with scenarios {
  at_dawn(() => {
    for night in 0..4 { recent.film(-8640 * night, -8640 * night + 4) }
    room = leave_items(items)
    wait(16m)
    room.expect_warning(0, run_command("thin sky --budget 0").stderr)

    // These are the budgets at which the warning changes, so each is tried with a byte less too.
    used = disk_usage(night_count: 4)
    for edge in Set.of([
      used,
      used - room.others.sum(),
      used - room.unjudged,
      max(room.favorites, 1),
    ]) {
      for budget in [edge, edge - 1] {
        for command in ["status", "thin"] {
          result = run_command("{command} sky --budget {budget}")
          room.expect_warning(budget, result.stderr)
          expect result.exit_code == if used > budget { 3 } else { 0 }
        }

        watching = start_command("watch sky --budget {budget}")
        wait(10s)
        room.expect_warning(budget, watching.stderr())
        watching.signal(:term)
        _ = watching.wait_for_exit(1s)
      }
    }
  })
}
