// Lists the saved events for a ranger to look through, with those that belong together on one line.
import io
import ./commands { Outcome }
import ./dismissals
import ./frames { Event, Name }
import ./ledger

data Listed { event: Event, is_dismissed: Bool }

// No frame is opened, and no lock is taken.
pub fn list(sky: io.Folder) -> Outcome {
  var events = List<Listed>(), frame_times = List<Moment>()
  failed = commands.visit_nights(sky, is_wanted: _ => true, visit: (_, folder) => {
    // A pass may remove the night even once it's open.
    entries = folder.list() catch io.Error { reason: :missing, .. } { return }
    files = entries.filter(entry => entry.stat.kind is :file)
    frame_times.append(files.filter_map(entry => Name.parse(entry.name)?.time))
    dismissed = dismissals.read(folder).events
    for event in ledger.read(folder).events {
      events.push(Listed { event, is_dismissed: dismissed.has(event) })
    }
  })

  frame_times.sort_by_int(taken => taken.micros())
  Outcome {
    lines: group(events).map(sighting => sighting.line(frame_times)),
    warnings: failed.map(((date, reason)) => "the events of {date} can't be listed: {reason}"),
  }
}

// Each event is within the span of the one before it, so together they span all of `start` to
// `end`.
data Sighting {
  first: Event,
  last: Event,
  start: Moment,
  end: Moment,
  count: Int,
  is_mixed: Bool,
  is_dismissed: Bool,
}

fn group(events: [Listed]) -> List<Sighting> {
  var all = List<Sighting>()
  for Listed { event, is_dismissed } in events.sorted_by(
    listed => listed.event.name.time.micros()
  ) {
    if all.last() is some(latest)
        and latest.is_dismissed == is_dismissed
        and latest.last.spans(event.name.time) {
      all[all.size - 1].add(event)
    } else {
      all.push(Sighting.of(event, is_dismissed))
    }
  }

  all
}

fn Sighting.of(event: Event, is_dismissed: Bool) -> Sighting {
  Sighting {
    first: event,
    last: event,
    start: event.first,
    end: event.last,
    count: 1,
    is_mixed: false,
    is_dismissed,
  }
}

fn Sighting.add(edit self, event: Event) {
  @last = event
  @start = min(@start, event.first)
  @end = max(@end, event.last)
  @count += 1
  if event.verdict != @first.verdict { @is_mixed = true }
}

// `frame_times` are in order.
fn Sighting.line(self, frame_times: [Moment]) -> Text {
  names = if @count == 1 { @first.name.file() } else { "{@first.name.file()}..{@last.name.file()}" }
  standing = if @is_dismissed { "dismissed" } else { "protected" }
  kind = if @is_mixed { "mixed" } else { @first.verdict.name }
  frame_count = frame_times.partition_point(taken => taken <= @end)
    - frame_times.partition_point(taken => taken < @start)
  counts = "{@count.with_noun("event", "events")}, {frame_count.with_noun("frame", "frames")}"
  "{names} {standing} {kind}, {counts}"
}
