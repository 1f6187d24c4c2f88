part of passages

// Passages sort by vehicle first, so the first run has all of its vehicle's, and the rest have
// none.
proof fn runs_are_whole_vehicles(ordered: [Passage]) {
  require ordered.strictly_sorted((a, b) => a < b)
  decreases ordered.size

  spec runs = ordered.chunks_by(passage => passage.vehicle.bytes)
  claim every own in runs { own.size > 0 and own == of_vehicle(ordered, own[0].vehicle) }
  claim every passage in ordered {
    any own in runs { own[0].vehicle == passage.vehicle }
  }

  if ordered.size > 0 {
    spec end = runs[0].size
    spec first = ordered[..end]
    spec rest = ordered[end..]
    spec vehicle = ordered[0].vehicle
    spec later = rest.chunks_by(passage => passage.vehicle.bytes)
    prove runs == [first] + later
    prove ordered == first + rest
    prove every passage in first { passage.vehicle == vehicle }
    prove if end < ordered.size { ordered[end].vehicle != vehicle }
    prove every passage in rest { passage.vehicle > vehicle }
    runs_are_whole_vehicles(rest)
    prove first == of_vehicle(ordered, vehicle) by {
      filter_join(first, rest, passage => passage.vehicle == vehicle)
      filter_all(first, passage => passage.vehicle == vehicle)
      filter_none(rest, passage => passage.vehicle == vehicle)
    }

    prove every own in later { own == of_vehicle(ordered, own[0].vehicle) } by {
      prove rest.has(own[0])
      filter_join(first, rest, passage => passage.vehicle == own[0].vehicle)
      filter_none(first, passage => passage.vehicle == own[0].vehicle)
    }
  }
}
