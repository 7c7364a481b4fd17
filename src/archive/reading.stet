// Reads the nights into memory.
part of archive

pub fn Archive.note_changed(edit self, date: Date) { @stale.add(date) }

pub fn Archive.note_all_changed(edit self) {
  for date in @nights.keys() { @stale.add(date) }
}

// Brings what's in memory up to date, by reading the nights that are new or may have changed. If it
// fails, the next call reads them again.
pub fn Archive.refresh(edit self, now: Moment) {
  loop {
    entries = @sky.list_names()
    @read_nights(now) catch e {
      // A night that has gone is no failure. It may only have been renamed, so this starts again.
      if e.reason is :missing and @sky.list_names() != entries { continue }
      fail e
    }

    return
  }
}

// The camera goes on writing, and a listing may miss a new frame or night and show a later one. So
// everything is listed twice, and only what the first look saw may be judged. The second look sees
// every frame that came before those.
fn Archive.read_nights(edit self, now: Moment) {
  first_folders = nights.list(@sky)
  @stale.add_unreported(first_folders, @nights, @timeline)
  var first_look = @files_of_stale_nights(first_folders)

  // A folder that has changed during the first look may have one of those earlier frames.
  folders = nights.list(@sky)
  @stale.add_changed_folders(folders)

  var current = Map<Date, Night>(), unchanged = Set<Date>(), all = List<Frame>()
  for (date, _) in folders.reversed() {
    if @nights.get(date) is some(known) and not @stale.has(date) {
      current[date] = known
      unchanged.add(date)
    } else {
      (night, found) = nights.load(@sky, date, now, first_look.swap_remove(date) else Set())
      current[date] = night
      all.append(found)
    }
  }

  all.append(@timeline.frames.filter(frame => unchanged.has(frame.night)))
  mark_near_unread_events(edit all, current, @sky)
  @timeline = Timeline.of(all)
  @nights = current
  @stale = StaleNights.after_reading(folders)
  @set_aside_near_unread_events()
}

fn Archive.files_of_stale_nights(self, folders: [(Date, io.Stat)]) -> Map<Date, Set<Text>> {
  var files = Map<Date, Set<Text>>()
  for (date, _) in folders {
    if @stale.has(date) { files[date] = Set.of(@sky.subfolder("{date}").list_names()) }
  }

  files
}

// Any frame of a night whose events can't be read may be an event with the widest span, even one
// that's gone and is only named in its index.
fn mark_near_unread_events(edit all: List<Frame>, loaded: Map<Date, Night>, sky: io.Folder) {
  unread = loaded.keys().filter(date => loaded[date].has_unread_events())
  var times = all.filter_map(frame => if unread.has(frame.night) { frame.name.time } else { none })
  for date in unread { times.append(loaded[date].times_in_index(sky)) }
  mark_within_widest_span(edit all, times)
}

fn mark_within_widest_span(edit all: List<Frame>, times: [Moment]) {
  claim every frame in all {
    frame.is_near_unread_events == any moment in times { (moment - frame.name.time).abs() <= 15m }
  }

  possible_events = Moments.of(times)
  for at in 0..all.size {
    all[at].is_near_unread_events = possible_events.has_near(all[at].name.time, frames.max_around)
  }
}

// Unread events may reach into the next folder. Normally the night's own frames hold their
// neighbors there, but a ranger may have removed them all.
fn Archive.set_aside_near_unread_events(edit self) {
  for unread in @nights.keys().filter(date => @nights[date].has_unread_events()) {
    if @timeline.frames.any(frame => frame.night == unread) { continue }
    for date in @nights.keys() {
      if time.days_between(unread, date).abs() == 1 and not @nights[date].is_set_aside() {
        @set_aside(date, :unread_events_nearby(unread))
      }
    }
  }
}
