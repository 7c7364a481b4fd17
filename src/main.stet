// Thins a sky camera's frames to fit a disk budget. So far it only reads a frame.
import cli
import io
import ./grid

// Prints a frame's size.
data Options { file: cli.File }

Options is cli.Cli { file as "FILE" }

fn main() -> u8 {
  options = cli.read<Options>("skythin") catch e { return cli.report(e) }
  frame = grid.parse(io.read(options.file.path())) catch e { return io.report(1, "skythin: {e}") }
  Console.print("{frame.width} by {frame.height()}")
  0
}
