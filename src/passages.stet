// Puts passages into one order, whatever order they arrived in, and drops their repeats.

// A gantry's record of a vehicle. Passages sort by these fields in turn.
pub data Passage { vehicle: Text, time: Moment, gantry: Text }

pub Passage is Ordered

// The passages sorted, with one of each.
pub fn in_order(take passages: List<Passage>) -> List<Passage> {
  claim every passage in old passages { result.has(passage) }
  claim every passage in result { (old passages).has(passage) }
  claim result.strictly_sorted((a, b) => a < b)

  passages.sort()
  passages.dedup()
  passages
}

pub proof fn order_and_copies_are_ignored(a: List<Passage>, b: List<Passage>) {
  require every passage in a { b.has(passage) }
  require every passage in b { a.has(passage) }

  claim identical(in_order(a), in_order(b))

  same_members_sorted(in_order(a), in_order(b), (x, y) => x < y)
}

// A gantry may read a vehicle several times as it passes. Given one vehicle's passages in order,
// this drops each that comes within `window` of the same gantry's previous reading.
pub fn without_rereads(passages: [Passage], window: Duration) -> List<Passage> {
  var kept = List<Passage>(), last_read = Map<Text, Moment>()
  for passage in passages {
    is_reread = last_read.get(passage.gantry) is some(last) and passage.time - last <= window
    if not is_reread { kept.push(passage) }
    last_read[passage.gantry] = passage.time
  }

  kept
}
