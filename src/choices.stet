// The events that a ranger names on the command line.
import time { Date }
import ./frames { Event, Name }
import ./nights

pub type Choice = frame(Name) | between(first: Moment, last: Moment) | night(Date)

pub fn Choice.parse(text: Str) -> Choice? {
  if nights.date_of(text) is some(date) { return :night(date) }

  // Two dots that follow no frame's name are part of a path.
  (first, some(last)) = text.cut_text(".pgm..") else return :frame(try Name.of_path(text))
  :between((try Name.of_path("{first}.pgm")).time, (try Name.of_path(last)).time)
}

pub fn Choice.may_be_in(self, night: Date) -> Bool { self is not :night(date) or date == night }

// `night` is the one whose ledger has the event.
pub fn Choice.has(self, night: Date, event: Event) -> Bool {
  match self {
    :frame(name) => event.name == name
    :between(first, last) => first <= event.name.time <= last
    :night(date) => night == date
  }
}
