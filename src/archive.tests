// These tests change the disk after the archive has read it, and before it thins.
import system { FakeDisk }
import ./samples { at_second, frame_at }

with Fs, Disk, FileInfo, FileControl = FakeDisk.new()

fn path_of(number: Int) -> Text { "sky/{frame_at(10 * number).path()}" }

// Left alone, thinning keeps frames 0 and 4, and all from 8 on.
fn kept_after(meddle: fn()) -> List<Int> {
  for number in 0..14 { Fs.write_file(path_of(number), "P5 2 1 255\nab") }
  settings = Settings {
    budget: 0,
    sensitivity: Sensitivity { threshold: 5000, streak_cells: 3 },
    gap_limits: GapLimits.read("0s=40s") else panic("those limits are valid"),
  }

  var archive = Archive.new(io.Folder.open_to_edit("sky"), settings)
  archive.refresh(at_second(200))
  _ = archive.preview(at_second(200))
  meddle()
  _ = archive.tend(at_second(200))
  List.filled_by(9, number => number).filter(number => Fs.files.has(path_of(number)))
}

test "a frame that has just been marked is kept" {
  expect kept_after(() => Fs.write_file("{path_of(2)}.favorite", "")) == [0, 2, 4, 8]
}

test "a frame that has just been rewritten is kept, with its neighbors" {
  expect kept_after(() => Fs.write_file(path_of(2), "P5 3 1 255\nabc")) == [0, 1, 2, 3, 4, 8]
}

test "no gap is opened up to a frame that has just been removed" {
  kept = kept_after(() => io.remove(system.any_path(path_of(4))) catch e { panic("{e}") })
  expect kept == [0, 1, 2, 3, 5, 6, 7, 8]
}
