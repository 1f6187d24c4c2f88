part of prices

// Until midnight or a change of the clocks, the time that they show keeps pace with real time.
proof fn clock_runs_on(local: Zone, moment: Moment, later: Moment) {
  spec elapsed = later.micros() - moment.micros()

  require local.offset_at(later).seconds == local.offset_at(moment).seconds
  require 0 <= elapsed < 86_400_000_000 - shown_at(local, moment)

  claim shown_at(local, later) == shown_at(local, moment) + elapsed
}
