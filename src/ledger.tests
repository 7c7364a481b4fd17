import codec
import ./samples { event_between, frame_at }

fn example() -> Ledger {
  frame = frame_at(30)
  entry = Entry { name: frame.name, version: frame.version, verdict: :streak }
  Ledger { entries: [entry], events: [event_between(0, 60)], gone: 7 }
}

test "a ledger reads back" { expect Ledger.decode(example().encode()) == example() }

test "a ledger that's cut short or has a flipped bit is refused" {
  file = example().encode()
  for at in 0..file.size {
    expect Ledger.decode(file[..at]) is none
    var flipped = copy file
    flipped[at] ^= 1
    expect Ledger.decode(flipped) is none
  }
}

test "a ledger from before events had ids still opens" {
  hex = [
    "83ccb5abed5cf100a103df30d68be6e8827808d8c6001e0058aa321b9b05c0b7308387ab77defcfa",
    "1bc1038d6c621b3227406b1bd1328604190d01a104df30d68bc090f8bb827808d8c6001e0058aa32",
    "1b9b05c0b7301e0058aa321b9b051ec01ed8321b9b05286ed228",
  ]

  saved =
    Ledger.decode(codec.from_hex(hex.join("")) else panic("that's hex")) else panic("it's refused")
  expect saved.events.map(event => (event.name.file(), event.id)) == [("20200101T220000Z.pgm", 0)]
}
