// Adds the flat fee to each trip that drove a link.
import ./money { Price }
import ./trips { Stretch }

pub spec fn without_fees(stretches: [Stretch]) -> [Stretch] {
  stretches.filter(stretch => stretch.kind is not :fee(_))
}

pub spec fn has_link(stretches: [Stretch], trip: Int) -> Bool {
  any stretch in stretches { stretch.trip == trip and trips.is_link(stretch) }
}

pub spec fn count_for(stretches: [Stretch], trip: Int) -> Int {
  stretches.count(stretch => stretch.trip == trip and stretch.kind is :fee(_))
}

// With a fee above zero, a trip has one row for it if it has a link, and otherwise none.
pub spec fn are_once_per_trip(stretches: [Stretch], fee: Price) -> Bool {
  every trip: Int {
    count_for(stretches, trip) == if fee > 0 and has_link(stretches, trip) { 1 } else { 0 }
  }
}

// A fee is its trip's first row, has the right price, and stays where and when the trip begins.
pub spec fn open_their_trips(stretches: [Stretch], fee: Price) -> Bool {
  every at, stretch in stretches {
    if stretch.kind is :fee(price) {
      price == fee
        and (every earlier in 0..at { stretches[earlier].trip != stretch.trip })
        and stretches.get(at + 1) is some(next)
        and next.trip == stretch.trip
        and stretch.from == next.from
        and stretch.to == next.from
        and stretch.entered == next.entered
        and stretch.exited == next.entered
    }
  }
}

// Wherever a new trip begins among `with_fees`, one began at that time among `stretches`.
pub spec fn move_no_start(stretches: [Stretch], with_fees: [Stretch]) -> Bool {
  every at in 1..with_fees.size {
    if with_fees[at].trip != with_fees[at - 1].trip {
      any start in 1..stretches.size {
        stretches[start].trip != stretches[start - 1].trip
          and stretches[start].entered == with_fees[at].entered
      }
    }
  }
}

// `stretches` are one vehicle's, in order. Each fee goes just before its trip's first stretch.
pub fn add(take stretches: List<Stretch>, fee: Price) -> List<Stretch> {
  proved require every stretch in stretches { stretch.kind is not :fee(_) }

  claim identical(without_fees(result), old stretches)
  claim are_once_per_trip(result, fee)
  claim open_their_trips(result, fee)
  claim move_no_start(old stretches, result)
  claim if trips.are_consecutive(old stretches) { trips.are_consecutive(result) }

  if fee == 0 { return stretches }

  var owing = trips_with_links(stretches), all = List<Stretch>()
  for at, stretch in take stretches {
    // Each stretch so far was copied as it was, and a trip stops owing when it gets its fee.
    invariant identical(without_fees(all), (old stretches)[..at])
    invariant every trip: Int {
      count_for(all, trip)
        == if has_link(old stretches, trip) and not owing.has(trip) { 1 } else { 0 }
    }

    invariant every done in all { not owing.has(done.trip) }
    invariant if at == 0 { all.is_empty() } else { all.last() == (old stretches)[at - 1] }

    if owing.swap_remove(stretch.trip) {
      all.push(Stretch { ..stretch, to: stretch.from, exited: stretch.entered, kind: :fee(fee) })
    }

    all.push(stretch)
  }

  all
}

fn trips_with_links(stretches: [Stretch]) -> Set<Int> {
  claim every trip: Int { result.has(trip) == has_link(stretches, trip) }

  var found = Set<Int>()
  for stretch in stretches {
    if stretch.kind is :observed(_) | :inferred(_) { found.add(stretch.trip) }
  }

  found
}
