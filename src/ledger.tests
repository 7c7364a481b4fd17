import ./samples { event_between, frame_at }

fn example() -> Ledger {
  frame = frame_at(30)
  entry = Entry { name: frame.name, version: frame.version, verdict: :streak }
  Ledger { entries: [entry], events: [event_between(0, 60)], gone: 7 }
}

test "a ledger reads back" { expect Ledger.decode(example().encode()) == example() }

test "a ledger that's cut short or has a flipped bit is refused" {
  file = example().encode()
  for at in 0..file.size {
    expect Ledger.decode(file[..at]) is none
    var flipped = copy file
    flipped[at] ^= 1
    expect Ledger.decode(flipped) is none
  }
}
