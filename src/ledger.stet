// The verdicts and events of one night, as they're saved. A frame's neighbors may be thinned, so it
// has to be judged once and for all.
import bytes { Bytes }
import crc
import ./frames { Event, Name, Version }
import ./judge { Verdict }

pub data Entry { name: Name, version: Version, verdict: Verdict }

// `gone` counts the frames that were judged and are no longer there.
pub data Ledger { entries: List<Entry> = [], events: List<Event> = [], gone: Size = 0 }

Ledger is Bytes { is_saved = true }

// A checksum comes last, since one flipped bit could move an event's protection.
pub fn Ledger.encode(self) -> List<u8> {
  var file = bytes.encode(self)
  file.put_be32(crc.crc32(0, file))
  file
}

pub fn Ledger.decode(file: [u8]) -> Ledger? {
  body = try file.slice(0, file.size - 4)
  if file.be32(body.size) != crc.crc32(0, body) { return none }
  bytes.try_decode<Ledger>(body)
}
