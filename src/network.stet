// The road: its gantries, the one-way links between them, and its time zone.
import graph
import zone { Zone }
import ./money { Price }
import ./prices { Schedule }

pub type Seconds = u32 where it >= 1
pub type DrivingTime = Duration where it >= 0s

// A link as staff describe it, by the names of its gantries.
pub data NamedLink { from: Text, to: Text, min_seconds: Seconds, prices: Schedule }

// A gantry's position among the network's names.
pub type Gantry = Size

pub data Link { from: Gantry, to: Gantry, min_time: Duration, prices: Schedule }

pub type Network {
  pub readonly zone: Zone,
  pub readonly links: List<Link>,
  pub readonly names: List<Text>,
  gantries: Map<Text, Gantry>,
  roads: graph.Network,                   // Its edges have the same numbers as `links`.
  fastest_to: List<graph.ShortestPaths>,  // For each gantry, the seconds to it from every other.
}
  claim every link in @links {
    link.from < @names.size and link.to < @names.size and link.min_time >= 1s
  }
  claim are_distinct(@links)
  // The indexes agree with the names and the links.
  claim is_index_of(@gantries, @names)
  claim has_the_links(@roads, @links, @names.size)
  claim @fastest_to.size == @names.size
  claim every goal, seconds in @fastest_to { never_too_slow(seconds, @links, goal) }

spec fn are_distinct(links: [Link]) -> Bool {
  every later, link in links {
    every at in 0..later { links[at].from != link.from or links[at].to != link.to }
  }
}

spec fn is_index_of(gantries: Map<Text, Gantry>, names: [Text]) -> Bool {
  (every gantry, name in names { gantries.get(name) == gantry })
    and every name, gantry in gantries { gantry < names.size and names[gantry] == name }
}

spec fn has_the_links(roads: graph.Network, links: [Link], count: Size) -> Bool {
  roads.graph.node_count == count
    and roads.edge_count == links.size
    and (every gantry in 0..count {
      every edge in roads.out_edges(gantry) { edge < links.size and links[edge].from == gantry }
    })
    and every at, link in links {
      link.from < count and any edge in roads.out_edges(link.from) { edge == at }
    }
}

// No two moments are further apart than this.
const longest_gap_seconds = 1 << 41

// It takes no time to stay at the goal, and no link is a shortcut that these times leave out.
spec fn never_too_slow(seconds: graph.ShortestPaths, links: [Link], goal: Gantry) -> Bool {
  seconds.cost(goal) == 0 and every link in links {
    if seconds.cost(link.to) is some(rest) and rest <= longest_gap_seconds {
      seconds.cost(link.from) is some(whole)
        and whole * 1_000_000 <= rest * 1_000_000 + link.min_time.micros()
    }
  }
}

// Whether this link of the network is the one that staff described.
pub spec fn Network.is_as_listed(self, link: Link, listed: NamedLink) -> Bool {
  @names.get(link.from) == listed.from
    and @names.get(link.to) == listed.to
    and link.min_time.micros() == listed.min_seconds * 1_000_000
    and link.prices == listed.prices
}

// Gantries and links are numbered in order of their names, so that a tie between two routes doesn't
// depend on the order in which the links were listed.
pub fn Network.new(take named: List<NamedLink>, take zone: Zone) -> Network {
  claim identical(result.zone, old zone)
  claim every listed in old named {
    any link in result.links { result.is_as_listed(link, listed) }
  }

  claim every link in result.links {
    any listed in old named { result.is_as_listed(link, listed) }
  }

  named.sort_by(link => (link.from[..], link.to[..]))
  var names = named.map(link => link.from) + named.map(link => link.to)
  names.sort()
  names.dedup()

  var gantries = Map<Text, Gantry>()
  for gantry, name in names {
    invariant is_index_of(gantries, names[..gantry])

    gantries[name] = gantry
  }

  links = named.map(link => Link {
    from: gantries[link.from],
    to: gantries[link.to],
    min_time: Int(link.min_seconds) * 1s,
    prices: link.prices,
  })

  if not are_rising(links) { panic("no link is listed twice") }
  roads = roads_of(links, names.size)
  fastest_to = fastest_times(links, named.map(link => u32(link.min_seconds)), names.size)
  Network { zone, links, names, gantries, roads, fastest_to }
}

fn are_rising(links: [Link]) -> Bool {
  claim if result { are_distinct(links) }

  for at, link in links {
    invariant every done in 0..at {
      (links[done].from, links[done].to) <= (links[at - 1].from, links[at - 1].to)
    }

    if at > 0 and (links[at - 1].from, links[at - 1].to) >= (link.from, link.to) { return false }
  }

  true
}

fn roads_of(links: [Link], count: Size) -> graph.Network {
  claim has_the_links(result, links, count)

  graph.Network.from_edges(count, links.map(link => (Int(link.from), Int(link.to))))
    else panic("there are fewer than 2^30 links")
}

// Searches backward from each gantry. `seconds` has each link's minimum time.
fn fastest_times(links: [Link], seconds: [u32], count: Size) -> List<graph.ShortestPaths> {
  proved require seconds.size == links.size
  proved require every at, link in links { link.min_time.micros() == seconds[at] * 1_000_000 }

  claim result.size == count
  claim every goal, times in result { never_too_slow(times, links, goal) }

  edges = links.map(link => (Int(link.to), Int(link.from)))
  backward = graph.Network.from_edges(count, edges) else panic("there are fewer than 2^30 links")
  List.filled_by(count, goal => backward.shortest_paths([goal], seconds))
}

pub fn Network.gantry(self, name: Str) -> Gantry? {
  claim result == @names.find(name)
  claim every gantry, known in @names { (result == gantry) == (known == name) }

  @gantries.get(name)
}

pub fn Network.name(self, gantry: Gantry) -> Str { @names[gantry] }

// The positions in `links` of those that leave this gantry.
pub fn Network.links_from(self, gantry: Gantry) -> [u32] {
  claim every link in result { link < @links.size and @links[link].from == gantry }
  claim every at, link in @links {
    if link.from == gantry {
      any found in result { found == at }
    }
  }

  @roads.out_edges(gantry)
}

// The position in `links` of the one that joins these gantries directly.
pub fn Network.link_between(self, from: Gantry, to: Gantry) -> Size? {
  claim if result is some(link) { @links[link].from == from and @links[link].to == to }
  claim every at, link in @links {
    if link.from == from and link.to == to { result == at }
  }

  for link in @links_from(from) {
    if @links[link].from == from and @links[link].to == to { return link }
  }

  none
}

// Whether, by the table of fastest times, this many microseconds are enough between two gantries.
pub spec fn Network.is_in_reach(self, from: Int, to: Gantry, micros: Int) -> Bool {
  0 <= from < @names.size
    and to < @names.size
    and @fastest_to[to].cost(from) is some(seconds)
    and seconds * 1_000_000 <= micros
}

// These two say that the table never rules out a route that could be driven.
pub proof fn Network.goal_is_in_reach(self, goal: Gantry, micros: Int) {
  require goal < @names.size and micros >= 0

  claim @is_in_reach(goal, goal, micros)
}

pub proof fn Network.link_stays_in_reach(self, link: Size, goal: Gantry, after: Int, before: Int) {
  require link < @links.size and @is_in_reach(@links[link].to, goal, after)
  require after + @links[link].min_time.micros() <= before <= 1 << 60

  claim @is_in_reach(@links[link].from, goal, before)
}

pub spec fn Network.time_in_table(self, from: Gantry, to: Gantry) -> Duration? {
  if from >= @names.size or to >= @names.size { return none }
  Duration.from_seconds(try @fastest_to[to].cost(from))
}

// The time that the fastest route takes, or none if there's no route.
pub fn Network.fastest_time(self, from: Gantry, to: Gantry) -> DrivingTime? {
  claim if from < @names.size { result == @time_in_table(from, to) }
  claim if from == to { result == 0s }
  claim every micros: Int {
    if micros >= 0 and @is_in_reach(from, to, micros) {
      result is some(time) and time.micros() <= micros
    }
  }

  DrivingTime(Duration.from_seconds(try @fastest_to[to].cost(from)))
}

pub fn Network.price(self, link: Size, entered: Moment) -> Price {
  claim result == @links[link].prices.in_force(@zone, entered)

  @links[link].prices.price_at(@zone, entered)
}
