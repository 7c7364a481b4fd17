// The watcher, beside a camera and the rangers.
import server/scenarios { CommandResult, run_command, start_command, wait, write_file }
import ../main { at_dawn }
import ./machine { link, move, set_clock, zeros }
import ./running { after_first_pass, expect_prints }
import ./skies { busy, recent, recent_frame, recent_meteor }

// The camera writes each frame at its time, with a meteor in frame 20.
fn film_live(first: Int, end: Int) {
  set_clock(recent.taken(first))
  for number in first..end {
    recent.write(number, if number == 20 { recent_meteor() } else { recent_frame() })
    wait(10s)
  }
}

// Each name in park/east/sky is a link to a folder beside it.
fn make_linked_path() {
  write_file("park1/east1/sky1/about.txt", "")
  link("park1", at: "park")
  link("east1", at: "park1/east")
  link("sky1", at: "park1/east1/sky")
}

test "the watcher thins frames as they arrive, and follows the camera to the next night"
    with scenarios {
  at_dawn(() => {
    write_file("sky/about.txt", "")
    watching = start_command("watch sky --budget 0 --gaps 0s=1h --every 7s")
    film_live(0, 10)
    expect run_command("favorite sky {recent.name(9)}") == CommandResult {}
    film_live(10, 40)
    expect recent.kept() == [0, 9, 17, 18, 19, 20, 21, 22, 23, 34, 35, 36, 37, 38, 39]
    expect recent.index().contains("6  waiting")

    film_live(8640, 8650)
    expect recent.kept() == [0, 9, 17, 18, 19, 20, 21, 22, 23, 39]
      and not recent.index().contains("waiting")
    expect watching.stderr().count("alone exceed the budget") == 1
    watching.signal(:term)
    expect watching.wait_for_exit(1s) == 143
  })
}

test "a watcher with no room keeps the start of a clip until its event arrives" with scenarios {
  at_dawn(() => {
    write_file("sky/about.txt", "")
    if each(false, true) { recent.film(86_400, 86_406) }  // A wrong clock has left these.
    _ = start_command("watch sky --budget 0 --gaps 0s=1h --every 7s --around 2m")
    film_live(0, 20)
    expect recent.kept(0, 20) == [0] + List.filled_by(15, i => 5 + i)
      and recent.index().contains("15  waiting")
    film_live(20, 60)
    expect recent.kept(0, 45) == [0] + List.filled_by(25, i => 8 + i)
  })
}

test "frames that are dated in the future don't stand in for the next ones" with scenarios {
  at_dawn(() => {
    recent.film(86_400, 86_406)
    _ = start_command("watch sky --budget 0 --every 7s")
    film_live(0, 22)
    expect recent.kept(0, 22).last_items(6) == [16, 17, 18, 19, 20, 21]
    film_live(22, 40)
    expect [17, 18, 19, 20, 21, 22, 23].all(number => recent.kept().has(number))
  })
}

test "the watcher thins what's dismissed while it runs" with scenarios {
  after_first_pass(busy, sky => {
    watching = start_command("watch sky --budget 0 --every 1s")
    wait(3s)
    result = run_command("dismiss sky {sky.name(5)} {sky.name(17)}")
    expect result.exit_code == 1 and result.stdout == "dismissed 1 event\n"
    expect result.stderr.contains(sky.name(5))
    wait(3s)
    expect sky.kept_ranges() == "0 7-15 25-31 35-40"
    watching.signal(:kill)
    _ = watching.wait_for_exit(1s)
    expect_prints("dismiss sky {sky.name(17)}", "dismissed 0 events")
  })
}

test "a warning that has stopped applying is given again when it next does" with scenarios {
  at_dawn(() => {
    recent.film(0, 3)
    watching = start_command("watch sky --budget 20K")
    for count in 1..=2 {
      write_file("sky/2027-01-07/log.txt", zeros(20_000))
      wait(1m)
      expect watching.stderr().count("can't be met") == count
      scenarios.remove_file("sky/2027-01-07/log.txt")
      wait(1m)
    }
  })
}

test "a second skythin won't thin beside the watcher, but status works" with scenarios {
  at_dawn(() => {
    recent.film(0, 3)
    _ = start_command("watch sky --budget 1M")
    wait(1s)
    expect run_command("{each("watch", "thin")} sky --budget 1M") == CommandResult {
      exit_code: 1,
      stderr: "skythin: another skythin is already thinning sky\n",
    }

    expect run_command("status sky --budget 1M").exit_code == 0
  })
}

test "the watcher stops when its path leads to another folder" with scenarios {
  at_dawn(() => {
    write_file("park/sky/about.txt", "")
    watching = start_command("watch park/sky --budget 0")
    wait(1m)
    move("park", "old")
    write_file("park/{recent.path(0)}", recent_frame())
    wait(1m)
    expect watching.exit_code() == 1
    expect watching.stderr()
      == "skythin: \"park/sky\" is no longer the folder that was being watched\n"
  })
}

test "whichever folder or link on its path is replaced, the watcher doesn't go on blindly"
    with scenarios {
  at_dawn(() => {
    make_linked_path()
    watching = start_command("watch park/east/sky --budget 0")
    wait(1m)
    expect watching.exit_code() is none

    (replaced, below) = each(
      ("park", "east/sky/"),
      ("park1", "east/sky/"),
      ("park1/east", "sky/"),
      ("park1/east1", "sky/"),
      ("park1/east1/sky", ""),
      ("park1/east1/sky1", ""),
    )

    move(replaced, "old")
    write_file("{replaced}/{below}2027-01-07/{recent.name(0)}", recent_frame())
    wait(1m)
    expect watching.exit_code() == 1 and watching.stderr().contains("park/east/sky")
  })
}
