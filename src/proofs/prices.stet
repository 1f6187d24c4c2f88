part of prices

// Until midnight or a change of the clocks, the time that they show keeps pace with real time.
proof fn clock_runs_on(local: Zone, moment: Moment, later: Moment) {
  spec elapsed = later.micros() - moment.micros()

  require local.offset_at(later).seconds == local.offset_at(moment).seconds
  require 0 <= elapsed < 86_400_000_000 - shown_at(local, moment)

  claim shown_at(local, later) == shown_at(local, moment) + elapsed

  stays_in_the_day(moment.micros() + local.offset_at(moment).seconds * 1_000_000, elapsed)
}

proof fn stays_in_the_day(micros: Int, elapsed: Int) {
  require 0 <= elapsed < 86_400_000_000 - micros.floor_mod(86_400_000_000)

  claim (micros + elapsed).floor_mod(86_400_000_000) == micros.floor_mod(86_400_000_000) + elapsed
}

proof fn Schedule.holds_through_band(self, local: Zone, moment: Moment, at: Size) {
  require at < @bands.size
  require @bands[at].starts.micros() <= shown_at(local, moment)
  require every later in at + 1..@bands.size {
    shown_at(local, moment) < @bands[later].starts.micros()
  }

  claim @in_force(local, moment) == @bands[at].price
}
