// What the files that record a night's events have in common.
import crc
import io

// A record couldn't be read, or is damaged.
pub data BadRecord { reason: Text }

// A checksum comes last, since one flipped bit could move an event's protection.
pub fn seal(take body: List<u8>) -> List<u8> {
  body.put_be32(crc.crc32(0, body))
  body
}

pub fn unseal(file: [u8]) -> [u8]? {
  body = try file.slice(0, file.size - 4)
  if file.be32(body.size) == crc.crc32(0, body) { body } else { none }
}

// Returns none if there's no such file.
pub fn read(folder: io.Folder, file: Str) -> List<u8>? {
  folder.read(file) catch e {
    if e.reason is :missing { return none }
    fail BadRecord { reason: e.unquoted() }
  }
}

pub fn damaged(folder: io.Folder, file: Str, remedy: Str) -> BadRecord {
  BadRecord { reason: "{folder.name_of(file)} is damaged, and can be removed to {remedy}" }
}
