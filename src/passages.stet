// Puts passages into one order, whatever order they arrived in, and drops their repeats.
part proofs/passages

// A gantry's record of a vehicle. Passages sort by these fields in turn.
pub data Passage { vehicle: Text, time: Moment, gantry: Text }

pub Passage is Ordered

// The passages sorted, with one of each.
pub fn in_order(take passages: List<Passage>) -> List<Passage> {
  claim every passage in old passages { result.has(passage) }
  claim every passage in result { (old passages).has(passage) }
  claim result.strictly_sorted((a, b) => a < b)

  passages.sort()
  passages.dedup()
  passages
}

pub proof fn order_and_copies_are_ignored(a: List<Passage>, b: List<Passage>) {
  require every passage in a { b.has(passage) }
  require every passage in b { a.has(passage) }

  claim identical(in_order(a), in_order(b))

  same_members_sorted(in_order(a), in_order(b), (x, y) => x < y)
}

pub spec fn of_vehicle(passages: [Passage], vehicle: Str) -> [Passage] {
  passages.filter(passage => passage.vehicle == vehicle)
}

// Splits passages that are in order into each vehicle's own.
pub fn by_vehicle(ordered: [Passage]) -> List<[Passage]> {
  proved require ordered.strictly_sorted((a, b) => a < b)

  claim every own in result { own.size > 0 and own == of_vehicle(ordered, own[0].vehicle) }
  claim every passage in ordered {
    any own in result { own[0].vehicle == passage.vehicle }
  }

  proof runs_are_whole_vehicles(ordered)
  ordered.chunks_by(passage => passage.vehicle.bytes)
}

// Whether the same gantry had already read this vehicle, no more than `window` earlier.
pub spec fn is_reread(passage: Passage, among: [Passage], window: Duration) -> Bool {
  any earlier in among {
    earlier.vehicle == passage.vehicle
      and earlier.gantry == passage.gantry
      and 0s < passage.time - earlier.time <= window
  }
}

// A gantry may read a vehicle several times as it passes. Given one vehicle's passages in order,
// this drops each that comes within `window` of the same gantry's previous reading.
pub fn without_rereads(passages: [Passage], window: Duration) -> List<Passage> {
  proved require passages.strictly_sorted((a, b) => a < b)
  proved require every passage in passages { passage.vehicle == passages[0].vehicle }

  claim result == passages.filter(passage => not is_reread(passage, passages, window))
  claim every at in 1..result.size { result[at - 1].time <= result[at].time }

  // Nobody is counted twice for passing a gantry once.
  claim every first in result {
    every second in result {
      if first.gantry == second.gantry and first.time < second.time {
        second.time - first.time > window
      }
    }
  }

  var kept = List<Passage>(), last_read = Map<Text, Moment>()
  for at, passage in passages {
    invariant kept == passages[..at].filter(done => not is_reread(done, passages, window))
    invariant every next in 1..kept.size { kept[next - 1].time <= kept[next].time }
    invariant if kept.last() is some(last) { at > 0 and last.time <= passages[at - 1].time }
    invariant every done in 0..at {
      last_read.get(passages[done].gantry) is some(last) and passages[done].time <= last
    }

    invariant every gantry, last in last_read {
      any done in 0..at {
        passages[done].gantry == gantry and passages[done].time == last
      }
    }

    is_repeat = last_read.get(passage.gantry) is some(last) and passage.time - last <= window
    prove is_repeat == is_reread(passage, passages, window)
    if not is_repeat { kept.push(passage) }
    last_read[passage.gantry] = passage.time
  }

  kept
}
