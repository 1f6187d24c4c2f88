part of trips

proof fn accounts_for_one_more(
  road: Network,
  sightings: [Sighting],
  pause: Duration,
  at: Int,
  so_far: [Stretch],
  added: [Stretch],
) {
  require at >= 0 and accounts_for(road, sightings, pause, at, so_far)
  require accounts_for_sighting(road, sightings, pause, at, added)

  claim accounts_for(road, sightings, pause, at + 1, so_far + added)
}

proof fn joining_stays_consecutive(so_far: [Stretch], added: [Stretch], trip: Int) {
  require are_consecutive(so_far) and added.size > 0
  require every stretch in added { stretch.trip == trip and stretch.entered <= stretch.exited }
  require every at in 1..added.size { leads_into(added[at - 1], added[at]) }
  require if so_far.last() is some(last) { may_follow(last, added[0]) }

  claim are_consecutive(so_far + added)
}
