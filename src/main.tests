// These tests run the real main on a simulated machine.
import file_details
import system
import time
import server/scenarios { CommandResult, checkpoint, main_host, run_command, wait, write_file }
import ./frames { Name }

// Runs a scene whose clock starts at 06:00 on the morning after the night of 2027-01-07.
fn at_dawn(scene: fn()) {
  scenarios.run(main, autostart: false, () => {
    scenarios.move_clock(taken(8 * 360) - Moment.from_ms(checkpoint().at))
    scene()
  })
}

// The camera takes frame 0 at 22:00, and then one every ten seconds.
fn taken(number: Int) -> Moment {
  (time.parse("2027-01-07T22:00:00Z") else panic("that's a time")) + 10s * number
}

fn file_name(number: Int) -> Text { Name { time: taken(number) }.file() }

fn path_of(number: Int) -> Text { "sky/{time.date(taken(number) - 12h)}/{file_name(number)}" }

// A picture of 64 by 63 cells, which fills one block of the disk.
fn picture(level: u8 = 10) -> List<u8> { concat(["P5 64 63 255\n", List.filled(64 * 63, level)]) }

fn meteor() -> List<u8> {
  var file = picture()
  for i in 0..5 { file[1000 + 65 * i] = 110 }
  file
}

fn film(first: Int, end: Int) {
  for number in first..end { write_file(path_of(number), picture()) }
}

fn set_mode(path: Str, mode: Int) {
  main_host().run_function(() => {
    file_details.chmod(system.any_path(path), mode) catch e { panic("chmod failed: {e}") }
  })
}

test "status counts the frames, and all that's in the nights' folders" with scenarios {
  at_dawn(() => {
    film(0, 3)
    film(8640, 8641)
    write_file("sky/2027-01-07/log.txt", picture())
    write_file("sky/best/{file_name(0)}", picture())
    expect run_command("status sky --budget 1M") == CommandResult {
      stdout: "4 frames in 2 nights, 0 events; 28.0 KiB of 1.0 MiB used, 0 bytes by favorites and protected frames\n",
    }
  })
}

test "status finds events, and warns when their frames alone exceed the budget" with scenarios {
  at_dawn(() => {
    film(0, 20)
    write_file(path_of(8), meteor())
    expect run_command("status sky --budget 28K").exit_code == 0
    expect run_command("status sky --budget 27K") == CommandResult {
      exit_code: 3,
      stdout: "20 frames in 1 night, 1 event; 84.0 KiB of 27.0 KiB used, 28.0 KiB by favorites and protected frames\n",
      stderr: "skythin: warning: favorites and protected frames alone exceed the budget of 27.0 KiB\n",
    }

    for option in ["--threshold 39.5", "--streak-cells 6"] {
      expect run_command("status sky --budget 1M {option}").stdout.contains("0 events")
    }
  })
}

test "a favorite is marked by its name or its path, and the mark survives a power cut"
    with scenarios {
  at_dawn(() => {
    film(0, 5)
    expect run_command("favorite sky {file_name(1)} {path_of(2)} {path_of(2)}") == CommandResult {}
    scenarios.power_loss()
    expect run_command("status sky --budget 1M").stdout.contains("8.0 KiB by favorites")
    expect run_command("unfavorite sky {file_name(1)} {file_name(3)}") == CommandResult {}
    expect run_command("status sky --budget 1M").stdout.contains("4.0 KiB by favorites")
  })
}

test "a frame that isn't there is reported, and the others are still marked" with scenarios {
  at_dawn(() => {
    film(0, 2)
    expect run_command("favorite sky {file_name(7)} {file_name(1)}")
      == CommandResult { exit_code: 1, stderr: "skythin: there's no frame named {file_name(7)}\n" }
    expect run_command("status sky --budget 1M").stdout.contains("4.0 KiB by favorites")
  })
}

test "a verdict stands under other settings, and when its file is copied, but not when it changes"
    with scenarios {
  at_dawn(() => {
    film(0, 20)
    write_file(path_of(8), meteor())
    expect run_command("thin sky --budget 1M --threshold 50").stdout.contains("0 events")
    wait(1m)
    write_file(path_of(8), meteor())
    expect run_command("thin sky --budget 1M").stdout.contains("0 events")
    write_file(path_of(12), meteor())
    expect run_command("thin sky --budget 1M").stdout.contains("1 event;")
    expect run_command("thin sky --budget 1M --threshold 50").stdout.contains("1 event;")
  })
}

test "a frame that can't be read gets a warning" with scenarios {
  at_dawn(() => {
    film(0, 3)
    set_mode(path_of(1), 0)
    wait(1m)
    result = run_command("status sky --budget 1M")
    expect result.exit_code == 3 and result.stderr.contains(file_name(1))
  })
}

test "mistakes on the command line are refused" with scenarios {
  at_dawn(() => {
    expect run_command("status nowhere --budget 1M")
      == CommandResult { exit_code: 1, stderr: "skythin: \"nowhere\": no such file or folder\n" }
    expect run_command("status sky").exit_code == 2
    expect run_command("status sky --budget lots").stderr.contains("must be a size")
  })
}
