// Puts passages into one order, whatever order they arrived in, and drops their repeats.
part proofs/passages

// A gantry's record of a vehicle. Passages sort by these fields in turn.
pub data Passage { vehicle: Text, time: Moment, gantry: Text }

pub Passage is Ordered

// The passages sorted, with one of each.
pub fn in_order(take passages: List<Passage>) -> List<Passage> {
  claim every passage in old passages { result.has(passage) }
  claim every passage in result { (old passages).has(passage) }
  claim result.strictly_sorted((a, b) => a < b)

  passages.sort()
  passages.dedup()
  passages
}

pub proof fn order_and_copies_are_ignored(a: List<Passage>, b: List<Passage>) {
  require every passage in a { b.has(passage) }
  require every passage in b { a.has(passage) }

  claim identical(in_order(a), in_order(b))

  same_members_sorted(in_order(a), in_order(b), (x, y) => x < y)
}

pub spec fn of_vehicle(passages: [Passage], vehicle: Str) -> [Passage] {
  passages.filter(passage => passage.vehicle == vehicle)
}

// Splits passages that are in order into each vehicle's own.
pub fn by_vehicle(ordered: [Passage]) -> List<[Passage]> {
  proved require ordered.strictly_sorted((a, b) => a < b)

  claim every own in result { own.size > 0 and own == of_vehicle(ordered, own[0].vehicle) }
  claim every passage in ordered {
    any own in result { own[0].vehicle == passage.vehicle }
  }

  proof runs_are_whole_vehicles(ordered)
  ordered.chunks_by(passage => passage.vehicle.bytes)
}

// Whether the same gantry had already read this vehicle, no more than `window` earlier.
pub spec fn is_reread(passage: Passage, among: [Passage], window: Duration) -> Bool {
  any earlier in among {
    earlier.vehicle == passage.vehicle
      and earlier.gantry == passage.gantry
      and 0s < passage.time - earlier.time <= window
  }
}

// A passage that isn't a reread. The vehicle had gone unseen since its previous reading, which may
// have been a reread.
pub data Sighting { time: Moment, gantry: Text, unseen_since: Moment }

// The sightings among the first `count` of a vehicle's passages.
pub spec fn sightings_among(passages: [Passage], count: Int, window: Duration) -> [Sighting] {
  decreases count

  passage = passages.get(count - 1) else return []
  earlier = sightings_among(passages, count - 1, window)
  if is_reread(passage, passages, window) { return earlier }
  unseen_since = passages.get(count - 2)?.time else passage.time
  earlier + [Sighting { time: passage.time, gantry: passage.gantry, unseen_since }]
}

// A gantry may read a vehicle several times as it passes. Given one vehicle's passages in order,
// this drops each that comes within `window` of the same gantry's previous reading.
pub fn without_rereads(passages: [Passage], window: Duration) -> List<Sighting> {
  proved require passages.strictly_sorted((a, b) => a < b)
  proved require every passage in passages { passage.vehicle == passages[0].vehicle }

  claim result == sightings_among(passages, passages.size, window)
  claim every at in 1..result.size { result[at - 1].time <= result[at].time }

  // Nobody is counted twice for passing a gantry once.
  claim every first in result {
    every second in result {
      if first.gantry == second.gantry and first.time < second.time {
        second.time - first.time > window
      }
    }
  }

  // Nothing read the vehicle while it's said to have been unseen.
  claim every sighting in result {
    every passage in passages { not sighting.unseen_since < passage.time < sighting.time }
  }

  var kept = List<Sighting>(), last_read = Map<Text, Moment>()
  for at, passage in passages {
    invariant kept == sightings_among(passages, at, window)
    invariant every next in 1..kept.size { kept[next - 1].time <= kept[next].time }
    invariant if kept.last() is some(last) { at > 0 and last.time <= passages[at - 1].time }
    invariant every done in 0..at {
      last_read.get(passages[done].gantry) is some(last) and passages[done].time <= last
    }

    invariant every gantry, last in last_read {
      any done in 0..at {
        passages[done].gantry == gantry and passages[done].time == last
      }
    }

    is_repeat = last_read.get(passage.gantry) is some(last) and passage.time - last <= window
    prove is_repeat == is_reread(passage, passages, window)
    if not is_repeat {
      unseen_since = passages.get(at - 1)?.time else passage.time
      kept.push(Sighting { time: passage.time, gantry: passage.gantry, unseen_since })
    }

    last_read[passage.gantry] = passage.time
  }

  kept
}
