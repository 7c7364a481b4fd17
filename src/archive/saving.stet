// Saves the nights' ledgers and indexes, and removes the nights that are spent.
part of archive

fn Archive.update_folders(edit self, now: Moment) {
  claim keeps_events(old @nights, @nights)

  @remove_spent_nights(now)
  @save_ledgers()
  @save_indexes(now)
}

fn Archive.remove_spent_nights(edit self, now: Moment) {
  claim keeps_events(old @nights, @nights)

  in_use = Set.of(@timeline.frames.map(frame => frame.night))
  for date in @nights.keys() {
    invariant keeps_events(old @nights, @nights)

    if in_use.has(date) or @nights[date].is_set_aside() { continue }
    is_removed = @nights[date].remove_if_spent(@sky, now) catch e {
      @set_aside(date, :fault(e))
      continue
    }

    if is_removed { @nights.swap_remove(date) }
  }
}

fn Archive.save_ledgers(edit self) {
  claim keeps_events(old @nights, @nights)

  @is_disk_full = false
  unsaved = @timeline.frames.filter(frame => @night(frame.night).has_unsaved_changes)
  frames_by_night = unsaved.group_by(frame => frame.night)
  for date in @nights.keys() {
    edit night = @nights[date]
    if night.is_set_aside() or not night.has_unsaved_changes { continue }

    // Not even a full disk is a reason to rely on frames that may not be on it.
    night.sync_frames(@sky) catch e {
      @set_aside(date, :fault(e))
      continue
    }

    night.save_ledger(@sky, frames_by_night.get(date) else []) catch e {
      @set_aside_unless_full(date, e)
    }
  }
}

// An index calls a frame protected only once that's in the ledger.
fn Archive.save_indexes(edit self, now: Moment) {
  claim keeps_events(old @nights, @nights)

  runs_by_night =
    index.runs_by_night(@timeline, @protected_events(), @settings.around, @settings.gap_limits, now)
  for date in @nights.keys() {
    edit night = @nights[date]
    if night.is_set_aside() or night.has_unsaved_changes { continue }
    runs = runs_by_night.get(date) else []
    page = index.page(date, runs, night.events, night.dismissals.events, night.gone)
    night.save_index(@sky, page) catch e { @set_aside_unless_full(date, e) }
  }
}

// A full disk mustn't stop the thinning, which is what makes room. An event that's never saved is
// found again by the next run, since all the frames that it was compared with are kept.
fn Archive.set_aside_unless_full(edit self, date: Date, failure: io.Error) {
  if failure.reason is :full { @is_disk_full = true } else { @set_aside(date, :fault(failure)) }
}
