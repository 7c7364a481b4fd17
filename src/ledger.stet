// The verdicts and events of one night, as they're saved. A frame's neighbors may be thinned, so it
// has to be judged once and for all.
import bytes { Bytes }
import io
import ./frames { Event, Name, Version }
import ./judge { Verdict }
import ./records

pub const file_name = "verdicts.bin"

pub data Entry { name: Name, version: Version, verdict: Verdict }

// `gone` counts the frames that were judged and are no longer there.
pub data Ledger { entries: List<Entry> = [], events: List<Event> = [], gone: Size = 0 }

Ledger is Bytes { is_saved = true }

pub fn Ledger.encode(self) -> List<u8> { records.seal(bytes.encode(self)) }

pub fn Ledger.decode(file: [u8]) -> Ledger? { bytes.try_decode<Ledger>(try records.unseal(file)) }

// A night that no pass has saved has an empty ledger.
pub fn read(folder: io.Folder) -> Ledger {
  file = records.read(folder, file_name) else return Ledger {}
  Ledger.decode(file) else fail records.damaged(folder, file_name, "judge the night again")
}
