// Finds the valves that surround some work, and whether they shut out all pressure.
import ./network { Id, Network, is_piped }
import ./reach { Reach, Route, has_open_route, spread }

pub data Isolation {
  // The items that are being worked on.
  sites: List<Id>,
  // The valves to close, in the network's order.
  valves: List<Id>,
  // The pressure sources that no valve can shut out.
  open_sources: List<Id>,
  // The valves that are out for work, so that the boundary had to go beyond them.
  passed_valves: List<Id>,
}

pub fn Isolation.is_complete(self) -> Bool { @open_sources.is_empty() }

// Whether the work is isolated, and reaches the item without touching a valve that it closes.
pub spec fn Isolation.surrounds(self, network: Network, id: Id) -> Bool {
  @is_complete() and has_open_route(network, :either_way, Set.of(@valves), @sites, id)
}

// The items that could be worked on too with no more closures, even valves that are left open.
pub fn Isolation.inside(self, network: Network) -> Set<Id> {
  claim every id: Id { result.has(id) == @surrounds(network, id) }

  if not @is_complete() { return Set() }
  spread(network, :either_way, Set.of(@valves), @sites).items
}

// Whether every path between `site` and a pressure source crosses one of `valves`.
pub spec fn shuts_out(network: Network, valves: [Id], site: Id) -> Bool {
  every route: Route {
    if route.start() == site
        and route.end() is some(end)
        and network.has_pressure(end)
        and route.follows(network, :either_way) {
      any id in route.items { valves.has(id) }
    }
  }
}

// The valves that can be closed while `worked_on` is being worked on.
pub fn usable_valves(network: Network, worked_on: Set<Id>) -> Set<Id> {
  claim every id: Id {
    result.has(id) == (network.is_valve(id) and not worked_on.has(id))
  }

  Set.of(network.ids_where(kind => kind == :valve).filter(id => not worked_on.has(id)))
}

// Surrounds `sites` with the nearest of the `usable` valves, which shuts in as little as possible.
pub fn surround(network: Network, usable: Set<Id>, sites: [Id]) -> Isolation {
  proved require every id in usable { network.is_valve(id) }
  proved require every site in sites { not usable.has(site) }
  claim result.sites == sites
  claim every id in result.valves { usable.has(id) }
  claim if result.is_complete() {
    every site in sites { shuts_out(network, result.valves, site) }
  }

  reach = spread(network, :either_way, usable, sites)
  inside = reach.items.keys().sorted()
  valves = reach.stops.keys().filter(id => not is_enclosed(network, reach.items, id)).sorted()
  open_sources = inside.filter(id => network.has_pressure(id))

  // A stop that's left open leads only back inside.
  prove every id in reach.stops { valves.has(id) or leads_only_into(network, reach.items, id) }
  prove if open_sources.is_empty() {
    every id: Id { not (reach.touches(id) and network.has_pressure(id)) }
  }

  prove every route: Route {
    if route.start() is some(site) and sites.has(site) and route.follows(network, :either_way) {
      (any id in route.items { valves.has(id) }) or reach.touches(route.items[route.items.size - 1])
    }
  } by {
    seal_holds(network, reach, valves, route)
  }

  Isolation {
    sites,
    valves,
    open_sources,
    passed_valves: inside.filter(id => network.is_valve(id)),
  }
}

// A valve with the work on both sides can stay open. That's what grouping jobs saves.
fn is_enclosed(network: Network, inside: Set<Id>, valve: Id) -> Bool {
  claim result == leads_only_into(network, inside, valve)

  network.neighbors(valve, :either_way).all(id => inside.has(id))
}

spec fn leads_only_into(network: Network, inside: Set<Id>, from: Id) -> Bool {
  every to: Id {
    if is_piped(network.pipes, from, to, :either_way) { inside.has(to) }
  }
}

// Whether the only ways out of what the search touched are through `valves`.
spec fn is_sealed(network: Network, reach: Reach, valves: [Id]) -> Bool {
  every from: Id, to: Id {
    if reach.touches(from) and is_piped(network.pipes, from, to, :either_way) {
      valves.has(from) or reach.touches(to)
    }
  }
}

proof fn seal_holds(network: Network, reach: Reach, valves: [Id], route: Route) {
  require is_sealed(network, reach, valves), route.follows(network, :either_way)
  require route.start() is some(start) and reach.touches(start)
  claim if every id in route.items { not valves.has(id) } {
    every at in 0..route.items.size { reach.touches(route.items[at]) }
  }
}
