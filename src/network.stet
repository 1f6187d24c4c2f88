// The road: its gantries, the one-way links between them, and its time zone.
import graph
import zone { Zone }
import ./money { Price }
import ./prices { Schedule }

pub type Seconds = u32 where it >= 1

// A link as staff describe it, by the names of its gantries.
pub data NamedLink { from: Text, to: Text, min_seconds: Seconds, prices: Schedule }

// A gantry's position among the network's names.
pub type Gantry = Size

pub data Link { from: Gantry, to: Gantry, min_time: Duration, prices: Schedule }

pub type Network {
  pub readonly zone: Zone,
  pub readonly links: List<Link>,
  names: List<Text>,
  gantries: Map<Text, Gantry>,
  roads: graph.Network,                   // Its edges have the same numbers as `links`.
  fastest_to: List<graph.ShortestPaths>,  // For each gantry, the seconds to it from every other.
}

// Gantries and links are numbered in order of their names, so that a tie between two routes doesn't
// depend on the order in which the links were listed.
pub fn Network.new(take named: List<NamedLink>, take zone: Zone) -> Network {
  named.sort_by(link => (link.from[..], link.to[..]))
  var names = named.map(link => link.from) + named.map(link => link.to)
  names.sort()
  names.dedup()

  var gantries = Map<Text, Gantry>()
  for gantry, name in names { gantries[name] = gantry }

  links = named.map(link => Link {
    from: gantries[link.from],
    to: gantries[link.to],
    min_time: Int(link.min_seconds) * 1s,
    prices: link.prices,
  })

  roads = graph.Network.from_edges(names.size, links.map(link => (Int(link.from), Int(link.to))))
    else panic("there are fewer than 2^30 links")
  backward = roads.reversed()
  seconds = named.map(link => u32(link.min_seconds))
  fastest_to = List.filled_by(names.size, gantry => backward.shortest_paths([gantry], seconds))
  Network { zone, links, names, gantries, roads, fastest_to }
}

pub fn Network.gantry(self, name: Str) -> Gantry? { @gantries.get(name) }

pub fn Network.name(self, gantry: Gantry) -> Str { @names[gantry] }

// The positions in `links` of those that leave this gantry.
pub fn Network.links_from(self, gantry: Gantry) -> [u32] { @roads.out_edges(gantry) }

// The position in `links` of the one that joins these gantries directly.
pub fn Network.link_between(self, from: Gantry, to: Gantry) -> Size? {
  claim if result is some(link) { @links[link].from == from and @links[link].to == to }

  for link in @links_from(from) {
    if @links[link].from == from and @links[link].to == to { return link }
  }

  none
}

// The time that the fastest route takes, or none if there's no route.
pub fn Network.fastest_time(self, from: Gantry, to: Gantry) -> Duration? {
  Duration.from_seconds(try @fastest_to[to].cost(from))
}

pub fn Network.price(self, link: Size, entered: Moment) -> Price {
  @links[link].prices.price_at(@zone, entered)
}
