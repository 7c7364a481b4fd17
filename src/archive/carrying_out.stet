// Carries out a plan, as far as the disk still agrees with it.
part of archive

// Returns how many frames it deleted.
fn Archive.carry_out(edit self, plan: Plan) -> Int {
  claim before deleting.delete_unless_wanted(_, frame, _) {
    any stretch in plan.stretches { is_inside(frame, old @timeline.frames, stretch) }
  }

  claim before deleting.delete_unless_wanted(_, _, given) { given == (old self).releases() }
  claim keeps_events(old @nights, @nights)

  releases = @releases()
  var confirmed = Set<Int>(), deleted = Set<Int>(), outdated = Set<Date>()
  for stretch in plan.stretches {
    invariant keeps_events(old @nights, @nights)

    @delete_between(stretch, releases, edit confirmed, edit deleted, edit outdated)
  }

  @timeline = @timeline.without(deleted)
  for date in outdated {
    invariant keeps_events(old @nights, @nights)

    @night(date).note_restored(@sky)
    @stale.add(date)
  }

  deleted.size
}

fn Archive.releases(self) -> List<Release> {
  claim every date, night in @nights {
    every event in night.dismissals.events {
      any release in result {
        release.night == date
          and release.edition == night.dismissals.edition
          and release.first <= event.first
          and event.last <= release.last
      }
    }
  }

  @nights.filter_map((date, night) => night.dismissals.release(date))
}

// Stretches share neighbors, so `confirmed` has those that this plan has already looked at.
// `outdated` gets the nights whose dismissals have changed since they were read.
fn Archive.delete_between(
  edit self,
  stretch: Stretch,
  releases: [Release],
  edit confirmed: Set<Int>,
  edit deleted: Set<Int>,
  edit outdated: Set<Date>,
) {
  claim before deleting.delete_unless_wanted(_, frame, _) {
    is_inside(frame, old @timeline.frames, stretch)
  }

  claim are_same_files(old @timeline.frames, @timeline.frames)

  // Nothing goes until the whole stretch, with its ends and its neighbors, is found as it was
  // judged.
  claim before deleting.delete_unless_wanted(_, _, _) {
    all = old @timeline.frames
    every at in max(stretch.before - 2, 0)..min(stretch.after + 3, all.size) {
      (old confirmed).has(at) or was_confirmed(all[at])
    }
  }

  // The same goes for every frame whose span, as a new event, would cover the deleted one.
  claim before deleting.delete_unless_wanted(_, frame, _) {
    every at, near in old @timeline.frames {
      if (near.name.time - frame.name.time).abs() <= old @settings.around {
        (old confirmed).has(at) or was_confirmed(near)
      }
    }
  }

  claim every at in confirmed {
    (old confirmed).has(at)
      or ((old @timeline.frames).get(at) is some(frame) and was_confirmed(frame))
  }

  claim keeps_events(old @nights, @nights)

  // The gap would be too wide if someone had just removed one of its ends, and a neighbor that has
  // just been rewritten may be an event.
  (start, _) = @timeline.wide_window(stretch.before + 1, @settings.around)
  (_, end) = @timeline.wide_window(stretch.after - 1, @settings.around)
  spec was = old @timeline.frames
  for at in start..end {
    invariant @timeline.frames == was
    invariant every near in start..at { confirmed.has(near) }
    invariant every near in confirmed {
      (old confirmed).has(near) or (was.get(near) is some(frame) and was_confirmed(frame))
    }

    if @timeline.frames[at].state is not :judged(_) { return }
    if not confirmed.has(at) and not @confirm(at) { return }
    confirmed.add(at)
  }

  prove every near in start..end { (old confirmed).has(near) or was_confirmed(was[near]) }
  for at in stretch.before + 1..stretch.after {
    invariant are_same_files(was, @timeline.frames)

    frame = copy @timeline.frames[at]
    fate = deleting.delete_unless_wanted(@sky, frame, releases) catch e {
      return @set_aside(frame.night, :fault(e))
    }

    match fate {
      :deleted => {
        deleted.add(at)
        @night(frame.night).gone += 1
        @night(frame.night).has_unsaved_changes = true
      }
      :favorite => @timeline.mark_favorite(at)
      :dismissals_changed(date) => outdated.add(date)
    }
  }
}

spec fn was_confirmed(frame: Frame) -> Bool { deleting.is_unchanged(_, frame) returned true }

// Returns whether a frame is still as the plan took it to be. If not, it's set aside.
fn Archive.confirm(edit self, at: Int) -> Bool {
  claim keeps_events(old @nights, @nights)

  frame = copy @timeline.frames[at]
  is_unchanged = deleting.is_unchanged(@sky, frame) catch e {
    @set_aside(frame.night, :fault(e))
    return false
  }

  if not is_unchanged { @timeline.set_state(at, :unfinished) }
  is_unchanged
}

spec fn are_same_files(these: [Frame], those: [Frame]) -> Bool {
  these.size == those.size and every at, frame in these { frame.is_file_of(those[at]) }
}

spec fn is_inside(frame: Frame, all: [Frame], stretch: Stretch) -> Bool {
  any at in stretch.before + 1..min(stretch.after, all.size) { frame.is_file_of(all[at]) }
}
