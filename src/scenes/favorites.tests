// Marking and unmarking favorites, alone, among troubled nights and beside a pass.
import io
import tasks
import server/scenarios { CommandResult, run_command, start_command, wait, write_file }
import ../main { at_dawn }
import ./machine { has_file, hold_lock, is_locked, set_mode }
import ./skies { Sky, flat, plain, recent, recent_frame }

// The plain sky, in the folder for that day of January 2020.
fn on_day(day: Int) -> Sky { plain.filed_later(day - 1) }

fn is_marked(day: Int, number: Int) -> Bool { has_file(on_day(day).mark(number)) }

test "a favorite is marked by its name or its path, and the mark survives a power cut"
    with scenarios {
  at_dawn(() => {
    recent.film(0, 5)
    expect run_command("favorite sky {recent.name(1)} {recent.path(2)} {recent.path(2)}")
      == CommandResult {}
    scenarios.power_loss()
    expect run_command("status sky --budget 1M").stdout.contains("8.0 KiB by favorites")
    expect run_command("unfavorite sky {recent.name(1)} {recent.name(3)}") == CommandResult {}
    expect run_command("status sky --budget 1M").stdout.contains("4.0 KiB by favorites")
  })
}

test "a frame that's in two folders is marked in both" with scenarios {
  at_dawn(() => {
    folders = ["sky/2027-01-06", "sky/2027-01-07"]
    for folder in folders { write_file("{folder}/{recent.name(0)}", recent_frame()) }
    expect run_command("favorite sky {recent.name(0)}") == CommandResult {}
    expect run_command("status sky --budget 1M").stdout.contains("8.0 KiB by favorites")
  })
}

test "unfavorite, given the path of a copy, removes the marks in both nights" with scenarios {
  at_dawn(() => {
    for day in 1..=2 {
      on_day(day).film()
      write_file(on_day(day).mark(30), "")
    }

    expect run_command("unfavorite sky {on_day(2).path(30)}") == CommandResult {}
    expect not is_marked(1, 30) and not is_marked(2, 30)
  })
}

test "a frame that isn't there is reported, and the others are still marked" with scenarios {
  at_dawn(() => {
    recent.film(0, 2)
    expect run_command("favorite sky {recent.name(7)} {recent.name(1)}") == CommandResult {
      exit_code: 1,
      stderr: "skythin: there's no frame named {recent.name(7)}\n",
    }

    expect run_command("status sky --budget 1M").stdout.contains("4.0 KiB by favorites")
  })
}

test "a night that can't be opened is named, and a frame in another is still marked"
    with scenarios {
  at_dawn(() => {
    for number in 0..60 { on_day(1 + number / 30).write(number, flat(20)) }
    set_mode("sky/2020-01-01", 0)
    for command in ["favorite", "unfavorite"] {
      expect run_command("{command} sky {plain.name(40)}")
        == CommandResult { exit_code: 1, stderr: "skythin: \"sky/2020-01-01\": access is denied\n" }
      expect is_marked(2, 40) == (command == "favorite")
    }
  })
}

test "a frame that may be in a night that can't be opened isn't said to be nowhere" with scenarios {
  at_dawn(() => {
    plain.write(0, flat(20))
    set_mode("sky/2020-01-01", 0)
    result = run_command("favorite sky {plain.name(0)}")
    expect result.exit_code == 1
    expect result.stderr.lines()[1..]
      == ["skythin: no other night has a frame named {plain.name(0)}"]
  })
}

type NightTrouble = sound | closed | unsearchable | read_only | locked

// Each of three nights has a frame of its own, numbered for its day, and maybe a copy of frame 0.
test "whatever is wrong with some nights, the frames in the others are marked and unmarked" (
  troubles: [NightTrouble; 3],
  has_copy: [Bool; 3],
  is_favorite: Bool,
) with scenarios {
  at_dawn(() => {
    numbers: List<List<Int>> =
      List.filled_by(3, i => if has_copy[i] { [0, i + 1] } else { [i + 1] })
    var locks = List<io.Lock>()
    for i, trouble in troubles {
      for number in numbers[i] {
        on_day(i + 1).write(number, flat(20))
        if not is_favorite { write_file(on_day(i + 1).mark(number), "") }
      }

      night = "sky/2020-01-0{i + 1}"
      match trouble {
        :sound => {}
        :closed => set_mode(night, 0)
        :unsearchable => set_mode(night, 0o600)
        :read_only => set_mode(night, 0o555)
        :locked => locks.push(hold_lock(night))
      }
    }

    names = Set.of(numbers.flat_map(own => copy own)).map(number => plain.name(number)).join(" ")
    marking = start_command("{if is_favorite { "favorite" } else { "unfavorite" }} sky {names}")

    // The locks are released one at a time, the latest night's first.
    for held in reverse 0..=locks.size {
      locks.truncate(held)
      wait(1m)
      for i, trouble in troubles {
        is_released = troubles[..i].count(other => other is :locked) >= held
        is_done = trouble is :sound or (trouble is :locked and is_released)
        for number in numbers[i] { expect is_marked(i + 1, number) == (is_favorite == is_done) }
      }
    }

    has_failed = troubles.map(trouble => trouble is not :sound | :locked)
    expect marking.exit_code() == if has_failed.has(true) { 1 } else { 0 }

    // A long wait for a lock is logged too, but not as an error.
    errors = marking.stderr().lines().filter(line => line.starts_with("skythin:")).join("\n")
    for i in 0..3 { expect errors.contains("2020-01-0{i + 1}") == has_failed[i] }
  })
}

test "a night that's locked, and doesn't have the frame, holds nothing up" with scenarios {
  at_dawn(() => {
    for day in 1..=2 { on_day(day).write(day, flat(20)) }
    _lock = hold_lock("sky/2020-01-01")
    expect start_command("favorite sky {plain.name(2)}").wait_for_exit(1s) == 0
  })
}

test "while a night's lock is held, marking waits and thinning gives way" with scenarios {
  at_dawn(() => {
    recent.film(0, 10)
    lock = hold_lock("sky/2027-01-07")
    marking = start_command("favorite sky {recent.name(2)}")
    expect run_command("thin sky --budget 0").stderr.contains("busy")
      and recent.kept(0, 10).size == 10
    expect marking.exit_code() is none
    _ = take lock
    expect marking.wait_for_exit(1s) == 0
  })
}

test "a night stays locked until the mark is made" with scenarios {
  at_dawn(() => {
    recent.film(0, 10)
    scenarios.set_disk_fault(:slow(1s))
    marking = start_command("favorite sky {recent.name(2)}")
    wait(500ms)
    expect marking.exit_code() is none and is_locked("sky/2027-01-07")
    expect marking.wait_for_exit(1m) == 0 and not is_locked("sky/2027-01-07")
  })
}

test "a frame that's marked while it's being thinned is kept, or the ranger is told"
    with scenarios {
  at_dawn(() => {
    recent.film(0, 10)
    (_, marking) = simulate(
      only: [],
      () => tasks.all(
        () => run_command("thin sky --budget 0"),
        () => run_command("favorite sky {recent.name(2)}"),
      ),
    )

    expect (marking.exit_code == 0) == recent.kept(0, 10).has(2)
  })
}

test "marking at any point of a pass acts as if it came before or after" with scenarios {
  at_dawn(() => {
    recent.film(0, 10)
    marking = "favorite sky {recent.name(2)}"
    scenarios.check_concurrent("thin sky --budget 0", marking, reads: ["status sky --budget 1M"])
  })
}
