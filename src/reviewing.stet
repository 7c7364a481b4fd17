// The commands that dismiss and restore saved events.
import io
import system
import time { Date }
import ./choices { Choice }
import ./commands { Outcome }
import ./dismissals
import ./frames { Event }
import ./ledger
import ./records { BadRecord }

// What has been done in the nights so far. `changed` counts events.
data Progress { changed: Int = 0, matched: Set<Choice> = Set(), warnings: List<Text> = [] }

// Neither a wrong name nor a fault in one night keeps the rest from being done.
pub fn set_dismissed(sky: io.Folder, names: [Text], is_dismissed: Bool) -> Outcome {
  choices = names.filter_map(name => Choice.parse(name))
  var progress = Progress {}
  failed = commands.visit_nights(
    sky,
    is_wanted: date => choices.any(choice => choice.may_be_in(date)),
    visit: (date, folder) => progress.set_in_night(sky, folder, date, choices, is_dismissed),
  )

  var failures = failed.map(((date, reason)) => "the events of {date} can't be changed: {reason}")
  for name in names {
    if Choice.parse(name) is some(choice) and progress.matched.has(choice) { continue }
    failures.push("no saved event matches {name}")
  }

  verb = if is_dismissed { "dismissed" } else { "restored" }
  Outcome {
    lines: ["{verb} {progress.changed.with_noun("event", "events")}"],
    warnings: progress.warnings,
    failures: failures.map(failure => system.unquoted_line(failure)),
  }
}

fn Progress.set_in_night(
  edit self,
  sky: io.Folder,
  folder: io.Folder,
  date: Date,
  choices: [Choice],
  is_dismissed: Bool,
) {
  listed = ledger.read(folder) catch e {
    // A dismissal would count again as soon as the ledger could be read.
    if not is_dismissed
        and dismissals.read(folder).events.any(event => is_chosen(event, date, choices)) {
      fail e
    }

    return @warnings.push("the events of {date} were left out: {e.reason}")
  }

  matched = choices.filter(choice => listed.events.any(event => choice.has(date, event)))
  if matched.is_empty() { return }
  @matched.extend(matched)
  @changed += update(folder, date, matched, is_dismissed)
  sky.sync()
}

// Returns how many events it changed. A busy pass holds a night's lock most of the time, so it's
// only taken in a night that has a match.
fn update(folder: io.Folder, date: Date, choices: [Choice], is_dismissed: Bool) -> Int {
  claim before dismissals.read(_) { io.Folder.lock returned _ }

  // Only a saved event that's chosen becomes dismissed, and a restore leaves no chosen one
  // dismissed.
  claim before dismissals.save(_, events) {
    last ledger.read returned on_disk
      and last dismissals.read returned had
      and every event in events {
        on_disk.events.has(event)
          and (if is_chosen(event, date, choices) { is_dismissed } else { had.events.has(event) })
      }
  }

  _lock = folder.lock()
  saved = ledger.read(folder)
  if saved.events.is_empty() { fail BadRecord { reason: "they have just been removed" } }

  earlier = dismissals.read(folder).events
  dismissed = dismissed_after(saved.events, earlier, date, choices, is_dismissed)
  changed = (dismissed.size - saved.events.count(event => earlier.has(event))).abs()
  if changed > 0 { dismissals.save(folder, dismissed) }

  // The night may have just been copied in, or an earlier run killed before it could sync.
  folder.sync(ledger.file_name)
  if not dismissed.is_empty() { folder.sync(dismissals.file_name) }
  folder.sync()
  changed
}

// Returns which of a night's saved events are dismissed once the command is done.
fn dismissed_after(
  saved: [Event],
  earlier: Set<Event>,
  date: Date,
  choices: [Choice],
  is_dismissed: Bool,
) -> List<Event> {
  claim every event in saved {
    result.has(event)
      == if any choice in choices { choice.has(date, event) } {
        is_dismissed
      } else {
        earlier.has(event)
      }
  }

  saved.filter(event => if is_chosen(event, date, choices) {
    is_dismissed
  } else {
    earlier.has(event)
  })
}

fn is_chosen(event: Event, date: Date, choices: [Choice]) -> Bool {
  choices.any(choice => choice.has(date, event))
}
