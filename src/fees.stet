// Adds the flat fee to each trip that drove a link.
import ./money { Price }
import ./trips { Stretch }

// `stretches` are one vehicle's, in order. Each fee goes just before its trip's first stretch.
pub fn add(take stretches: List<Stretch>, fee: Price) -> List<Stretch> {
  if fee == 0 { return stretches }

  var owing = trips_with_links(stretches), all = List<Stretch>()
  for stretch in take stretches {
    if owing.swap_remove(stretch.trip) {
      all.push(Stretch { ..stretch, to: stretch.from, exited: stretch.entered, kind: :fee(fee) })
    }

    all.push(stretch)
  }

  all
}

fn trips_with_links(stretches: [Stretch]) -> Set<Int> {
  var found = Set<Int>()
  for stretch in stretches {
    if stretch.kind is :observed(_) | :inferred(_) { found.add(stretch.trip) }
  }

  found
}
