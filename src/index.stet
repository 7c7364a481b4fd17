// The page in each night's folder that says what was kept and why.
import time { Date }
import ./frames { Around, Event, Frame, Name, State, Timeline }
import ./gaps { GapLimits, duration_text }
import ./keeping { Hold }

type Reason =
  | favorite
  | event(Event)
  | near(Event)
  | not_known_dull(State)
  | twin
  | waiting
  | near_unread_events
  | dull(gap_limit: Duration)

// Frames that follow one another, and are kept for the same reason. `spare` counts those that could
// be thinned today.
pub type Run {
  reason: Reason,
  first: Name,
  last: Name,
  count: Int = 0,
  gradual: Int = 0,
  spare: Int = 0,
}

// `events` are the protected ones.
pub fn runs_by_night(
  timeline: Timeline,
  events: [Event],
  around: Around,
  limits: GapLimits,
  now: Moment,
) -> Map<Date, List<Run>> {
  var by_night = Map<Date, List<Run>>()
  events_by_name = Map.of(events, event => (event.name, event))
  for at, hold in keeping.holds(timeline, events, around) {
    frame = timeline.frames[at]
    reason: Reason = match hold {
      some(:favorite) => :favorite
      some(:protected(by)) => {
        if events_by_name.get(frame.name) is some(own) { :event(own) } else { :near(events[by]) }
      }
      some(:not_known_dull) => :not_known_dull(frame.state)
      some(:twin) => :twin
      some(:waiting) => :waiting
      some(:near_unread_events) => :near_unread_events
      none => :dull(limits.at(now - frame.name.time))
    }

    edit runs = by_night.get_or_insert(frame.night, [])
    if runs.last()?.reason != reason {
      runs.push(Run { reason, first: frame.name, last: frame.name })
    }

    edit run = runs[runs.size - 1]
    run.last = frame.name
    run.count += 1
    if frame.state is :judged(:gradual) { run.gradual += 1 }
    if hold is none and is_spare(timeline.frames, at, limits, now) { run.spare += 1 }
  }

  by_night
}

fn is_spare(frames: [Frame], at: Int, limits: GapLimits, now: Moment) -> Bool {
  earlier = frames.get(at - 1) else return false
  later = frames.get(at + 1) else return false
  later.name.time - earlier.name.time <= limits.at(now - later.name.time)
}

pub fn page(date: Date, runs: [Run], events: [Event], dismissed: Set<Event>, gone: Int) -> Text {
  kept = runs.sum(run => run.count)
  var text = "Night of {date}\n\n"
  text.add(
    "{kept.with_noun("frame", "frames")} kept, and {gone.with_commas()} thinned or removed. "
  )
  text.add("Times are in UTC.\n\nEvents\n")
  if events.is_empty() { text.add("  none\n") }
  for event in events.sorted_by(event => event.name.time.micros()) {
    note = if dismissed.has(event) { " (dismissed)" } else { "" }
    text.add("  {event.name.file()}  {what_happened(event)}{note}\n")
  }

  text.add("\n{row("First frame", "Last frame", "Frames", "Why they're kept")}")
  for run in runs {
    last = if run.count == 1 { "" } else { run.last.file() }
    text.add(row(run.first.file(), last, run.count.with_commas(), run.why()))
  }

  text
}

fn row(first: Str, last: Str, count: Str, why: Str) -> Text {
  "{first.pad_end(24)} {last.pad_end(24)} {count.pad_start(6)}  {why}\n"
}

fn what_happened(event: Event) -> Text {
  kind = if event.verdict is :streak { "a streak" } else { "a sudden change of the sky" }
  clock = time.time_of_day(event.name.time)
  "{kind} at {clock.hour.zero_pad(2)}:{clock.minute.zero_pad(2)}:{clock.second.zero_pad(2)}"
}

fn Run.why(self) -> Text {
  match @reason {
    :favorite => "FAVORITE"
    :event(event) => "EVENT: {what_happened(event)}"
    :near(event) => "protected: around {what_happened(event)}"
    :twin => "another frame has the same time, so remove one of them"
    :waiting => "waiting for neighbors to be judged"
    :near_unread_events => "near a night whose events can't be read"
    :not_known_dull(:unfinished) => "still being written"
    :not_known_dull(:damaged) => "not judged: not a whole PGM picture of up to 16 MiB"
    :not_known_dull(:judged(:alone)) => "not judged: no neighbor to compare with"
    :not_known_dull(_) => "not judged: couldn't be read"
    :dull(gap_limit) => {
      sky = if @gradual > 0 { "dull ({@gradual.with_commas()} changing gradually)" } else { "dull" }
      need = if @spare > 0 {
        "until the budget needs the room; gaps may reach"
      } else {
        "so that no gap is opened beyond"
      }

      "{sky}, kept {need} {duration_text(gap_limit)}"
    }
  }
}
