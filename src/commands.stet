// What the rangers' commands for favorites and events have in common. They work beside a pass, and
// trouble with one night doesn't keep them from the others.
import io
import time { Date }
import ./nights
import ./records { BadRecord }
import ./summary

// What a command has to tell the ranger.
pub data Outcome { lines: List<Text> = [], warnings: List<Text> = [], failures: List<LogLine> = [] }

// Prints it all, and returns the exit code, which is 1 if there's a failure.
pub fn Outcome.report(self) -> u8 {
  for line in @lines { Console.print(line) }
  summary.warn(@warnings)
  for failure in @failures { Log.line("skythin: {failure}") }
  if @failures.is_empty() { 0 } else { 1 }
}

// Returns none if there's no such night. A pass may have just removed it, and a file or a link is
// no night.
pub fn open_night(sky: io.Folder, date: Date) -> io.Folder? {
  sky.subfolder("{date}") catch io.Error { reason: :missing | :not_folder | :link, .. } { none }
}

// Visits the wanted nights, oldest first. Returns those where that failed, each with the reason.
pub fn visit_nights(
  sky: io.Folder,
  is_wanted: fn(Date) -> Bool,
  visit: fn(Date, io.Folder) fails io.Error | BadRecord,
) -> List<(Date, Text)> {
  var failed = List<(Date, Text)>()
  for (date, _) in nights.list(sky) {
    if not is_wanted(date) { continue }
    {
      folder = open_night(sky, date) else continue
      visit(date, folder)
    } catch e {
      reason = match e {
        io.Error(failure) => failure.unquoted()
        BadRecord(record) => record.reason
      }

      failed.push((date, reason))
    }
  }

  failed
}
