// Keeps a trip from paying for one link on both sides of a gap for review.
//
// If two gantries' times are the wrong way round, the routes inferred before and after that gap can
// cover the same road. The passages can't say which clock is wrong, so nothing is reordered.
import ./trips { Stretch }

// Whether the stretch is an inferred link that its trip also has in an earlier part, or has
// observed in a later one.
pub spec fn is_overlap(routed: [Stretch], at: Int) -> Bool {
  routed.get(at) is some(stretch)
    and stretch.kind is :inferred(_)
    and any other_at, other in routed {
      trips.is_same_trip_and_link(stretch, other)
        and ((trips.is_link(other) and trips.is_in_earlier_part(routed, other_at, at))
          or (other.kind is :observed(_) and trips.is_in_earlier_part(routed, at, other_at)))
    }
}

// The reviewed stretches are the routed ones, except that each overlap is for review.
pub spec fn are_sent_to_review(routed: [Stretch], reviewed: [Stretch]) -> Bool {
  reviewed.size == routed.size and every at, stretch in routed {
    reviewed[at]
      == if is_overlap(routed, at) {
        Stretch { ..stretch, kind: :review(:overlap) }
      } else {
        stretch
      }
  }
}

// A link, as one trip has it.
data TripLink { trip: Int, from: Text, to: Text }

fn link_of(stretch: Stretch) -> TripLink {
  TripLink { trip: stretch.trip, from: stretch.from, to: stretch.to }
}

// `routed` are one vehicle's stretches, in order.
pub fn send_to_review(take routed: List<Stretch>) -> List<Stretch> {
  proved require every stretch in routed { stretch.kind is not :review(:overlap) }

  claim are_sent_to_review(old routed, result)
  claim trips.charges_no_link_twice(result)
  claim trips.keeps_each_overlap_priced(result)

  // Most vehicles have no gap for review, and needn't have their links looked up.
  if not routed.any(stretch => stretch.is_gap()) { return routed }

  parts = part_numbers(routed)
  var first_priced = Map<TripLink, Int>(), last_observed = Map<TripLink, Int>()
  for at, stretch in routed {
    invariant every done in 0..at {
      if trips.is_link(routed[done]) {
        first_priced.get(link_of(routed[done])) is some(first) and first <= parts[done]
      }
    }

    invariant every link, first in first_priced {
      any done in 0..at {
        trips.is_link(routed[done]) and link_of(routed[done]) == link and parts[done] == first
      }
    }

    invariant every done in 0..at {
      if routed[done].kind is :observed(_) {
        last_observed.get(link_of(routed[done])) is some(last) and last >= parts[done]
      }
    }

    invariant every link, last in last_observed {
      any done in 0..at {
        routed[done].kind is :observed(_) and link_of(routed[done]) == link and parts[done] == last
      }
    }

    if stretch.kind is not :observed(_) | :inferred(_) { continue }
    link = link_of(stretch)
    if not first_priced.has(link) { first_priced[link] = parts[at] }
    if stretch.kind is :observed(_) { last_observed[link] = parts[at] }
  }

  List.filled_by(routed.size, at => {
    (stretch, link) = (routed[at], link_of(routed[at]))
    is_elsewhere = (first_priced.get(link) is some(first) and first < parts[at])
      or (last_observed.get(link) is some(last) and last > parts[at])
    if stretch.kind is :inferred(_) and is_elsewhere {
      Stretch { ..stretch, kind: :review(:overlap) }
    } else {
      stretch
    }
  })
}

// For each stretch, the number of gaps for review before it.
fn part_numbers(routed: [Stretch]) -> List<Int> {
  claim result.size == routed.size
  claim every at in 0..routed.size {
    every other in 0..routed.size {
      (result[at] < result[other]) == trips.is_in_earlier_part(routed, at, other)
    }
  }

  var parts = List<Int>(), gaps = 0
  for at, stretch in routed {
    invariant parts.size == at
    invariant every done in 0..at {
      parts[done] <= gaps and (parts[done] < gaps) == trips.is_in_earlier_part(routed, done, at)
    }

    parts.push(gaps)
    if stretch.is_gap() { gaps += 1 }
  }

  parts
}
