test "binary, plain and 16-bit files are scaled to the same range" {
  expected = Grid { width: 2, cells: [0, 13_107, 65_535, 0] }
  expect parse(concat(["P5\n2 2\n255\n", [0, 51, 255, 0]])) == expected
  expect parse("P2\n# east camera\n2 2\n10\n0 2\n10 0\n") == expected
  expect parse(concat(["P5 2 2 1000\n", [0, 0, 0, 200, 3, 232, 0, 0]])) == expected
}

test "a first cell that looks like a space or a comment is still a cell" {
  expect parse("P5 2 1 255\n\n#").cells == [10 * 257, 35 * 257]
}

test "every beginning of a file is cut short" {
  file = each("P5\n# note\n2 2\n255\nabcd", "P2 2 1 255 17 200\n", "P5 1 1 65535\nab")
  for size in 0..file.size { expect parse(file.bytes[..size]) fails Flaw.cut_short }
}

test "other files are refused" {
  file = each(
    "P6 1 1 255\nabc",
    "P5 0 1 255\n",
    "P5 1 1 0\na",
    "P5 1 1 65536\nab",
    "P5 -1 -1 255\na",
    "P5 1 1 9\na",
    "P5 1 1 255\nab",
    "P2 1 1 9 1 1\n",
    "P2 1 1 9 x\n",
    "P5 9999999999 9999999999 255\n",
    "P5 99999999999999999999 1 255\n",
  )
  expect parse(file) fails Flaw.not_pgm
}

test "a header that promises a huge grid allocates nothing" {
  expect parse("P5 2000000000 2000000000 65535\nab") fails Flaw.cut_short
}

test "a damaged file is read or refused, without a panic" (position: u8, byte: u8, is_plain: Bool) {
  var file = copy (if is_plain { "P2 2 2 255 1 2 3 4\n" } else { "P5 #c\n2 1 65535\nabcd" }).bytes
  index = Int(position) % file.size
  file[index] = byte
  _ = parse(file) catch _ { return }
}

test "a cell's surroundings stop at the edges" {
  grid = Grid { width: 3, cells: List.filled(9, u16(0)) }
  expect grid.around(0) == [0, 1, 3, 4]
  expect grid.around(5) == [1, 2, 4, 5, 7, 8]
  expect grid.around(4).size == 9
}

test "steps from a cell stop at the edges" {
  grid = Grid { width: 3, cells: List.filled(9, u16(0)) }
  expect directions.filter_map(direction => grid.step(5, direction)) == [1, 2, 4, 7, 8]
  expect directions.filter_map(direction => grid.step(try grid.step(2, direction), direction))
    == [0, 6, 8]
}

test "the median is the middle cell of a sorted frame, or the lower of two" (
  first: u16,
  rest: List<u16>,
) {
  cells = rest + [first]
  expect Grid { width: 1, cells }.median() == cells.sorted()[rest.size / 2]
}

test "a square is measured in rows and columns, on a frame that isn't square" {
  frame = Grid { width: 6, cells: List.filled(60, u16(0)) }
  expect frame.fits_in_square([14, 7, 28], 4)
  expect not frame.fits_in_square([14, 7, each(29, 34)], 4)
  expect not frame.fits_in_square([5, 6], 4)
}
