// Adds up the room that the nights take on the disk, in bytes.
import time { Date }
import ./frames { Timeline }
import ./nights { Night }
import ./summary { OtherFiles }

pub spec fn taken(timeline: Timeline, nights: Map<Date, Night>) -> Int {
  timeline.frames.sum(frame => frame.bytes)
    + nights.values().sum(night => night.own_bytes + night.mark_bytes + night.other_bytes)
}

pub fn used(timeline: Timeline, nights: Map<Date, Night>) -> Int {
  claim result == taken(timeline, nights)

  var total = timeline.frames.sum(frame => Int(frame.bytes))
  for _, night in nights {
    total += night.own_bytes + night.mark_bytes + night.other_bytes
  }

  total
}

pub fn of_unjudgeable_frames(timeline: Timeline) -> Int {
  timeline.frames.sum(frame => if frame.is_unjudgeable() { Int(frame.bytes) } else { 0 })
}

pub fn of_other_files(nights: Map<Date, Night>) -> List<OtherFiles> {
  nights.map((date, night) => OtherFiles { night: date, bytes: night.other_bytes })
}
