import ./samples { at_second, event_between, sketch }

test "each run of frames gets its reason" {
  var timeline = sketch("...*........a....x......~")
  timeline.set_state(1, :judged(:gradual))
  events = [event_between(60, 100)]
  limits = GapLimits.read("0s=15s,200s=90s") else panic("those limits are valid")
  date = timeline.frames[0].night
  runs = runs_by_night(timeline, events, 0s, limits, at_second(250))[date]
  expect page(date, runs, events, Set(), 1200) == """
    Night of 2027-01-15

    25 frames kept, and 1,200 thinned or removed. Times are in UTC.

    Events
      20270115T080120Z.pgm  a streak at 08:01:20

    First frame              Last frame               Frames  Why they're kept
    20270115T080000Z.pgm     20270115T080020Z.pgm          3  dull (1 changing gradually), kept until the budget needs the room; gaps may reach 90s
    20270115T080030Z.pgm                                   1  FAVORITE
    20270115T080040Z.pgm     20270115T080050Z.pgm          2  dull, kept until the budget needs the room; gaps may reach 90s
    20270115T080100Z.pgm     20270115T080110Z.pgm          2  protected: around a streak at 08:01:20
    20270115T080120Z.pgm                                   1  EVENT: a streak at 08:01:20
    20270115T080130Z.pgm     20270115T080140Z.pgm          2  protected: around a streak at 08:01:20
    20270115T080150Z.pgm                                   1  dull, kept so that no gap is opened beyond 15s
    20270115T080200Z.pgm                                   1  not judged: no neighbor to compare with
    20270115T080210Z.pgm                                   1  dull, kept so that no gap is opened beyond 15s
    20270115T080220Z.pgm     20270115T080240Z.pgm          3  waiting for neighbors to be judged
    20270115T080250Z.pgm                                   1  not judged: not a whole PGM picture of up to 16 MiB
    20270115T080300Z.pgm     20270115T080350Z.pgm          6  waiting for neighbors to be judged
    20270115T080400Z.pgm                                   1  still being written

    """
}
