// Finds the valves that surround some work, and whether they shut out all pressure.
import ./network { Id, Network, is_piped }
import ./reach { Reach, Route, has_open_route, route_begins, route_grows, spread }

pub data Isolation {
  // The items that are being worked on.
  sites: List<Id>,
  // The valves to close, in the network's order.
  valves: List<Id>,
  // The pressure sources that no valve can shut out.
  open_sources: List<Id>,
  // The valves that are out for work, so that the boundary had to go beyond them.
  passed_valves: List<Id>,
}

pub fn Isolation.is_complete(self) -> Bool { @open_sources.is_empty() }

// Whether the work is isolated, and reaches the item without touching a valve that it closes.
pub spec fn Isolation.surrounds(self, network: Network, id: Id) -> Bool {
  @is_complete() and has_open_route(network, :either_way, Set.of(@valves), @sites, id)
}

// The items that could be worked on too with no more closures, even valves that are left open.
pub fn Isolation.inside(self, network: Network) -> Set<Id> {
  claim every id: Id { result.has(id) == @surrounds(network, id) }

  if not @is_complete() { return Set() }
  spread(network, :either_way, Set.of(@valves), @sites).items
}

// Whether every path between `site` and a pressure source crosses one of `valves`.
pub spec fn shuts_out(network: Network, valves: [Id], site: Id) -> Bool {
  every route: Route {
    if route.start() == site
        and route.end() is some(end)
        and network.has_pressure(end)
        and route.follows(network, :either_way) {
      any id in route.items { valves.has(id) }
    }
  }
}

// The valves that can be closed while `worked_on` is being worked on.
pub fn usable_valves(network: Network, worked_on: Set<Id>) -> Set<Id> {
  claim every id: Id {
    result.has(id) == (network.is_valve(id) and not worked_on.has(id))
  }

  Set.of(network.ids_where(kind => kind == :valve).filter(id => not worked_on.has(id)))
}

// Whether the item can be reached from the work without touching a usable valve.
spec fn is_near(network: Network, usable: Set<Id>, sites: [Id], id: Id) -> Bool {
  has_open_route(network, :either_way, usable, sites, id)
}

// Whether it's a usable valve with the work on just one side.
spec fn is_on_boundary(network: Network, usable: Set<Id>, sites: [Id], valve: Id) -> Bool {
  usable.has(valve)
    and (any side: Id {
      is_piped(network.pipes, valve, side, :either_way) and is_near(network, usable, sites, side)
    })
    and (any side: Id {
      is_piped(network.pipes, valve, side, :either_way)
        and not is_near(network, usable, sites, side)
    })
}

// Surrounds `sites` with the nearest of the `usable` valves, which shuts in as little as possible.
pub fn surround(network: Network, usable: Set<Id>, sites: [Id]) -> Isolation {
  proved require every id in usable { network.is_valve(id) }
  proved require every site in sites { not usable.has(site) }
  claim result.sites == sites
  claim every id in result.valves { usable.has(id) }
  claim every id: Id {
    result.valves.has(id) == is_on_boundary(network, usable, sites, id)
  }

  claim every id: Id {
    result.open_sources.has(id)
      == (network.has_pressure(id) and is_near(network, usable, sites, id))
  }

  claim if result.is_complete() {
    every site in sites { shuts_out(network, result.valves, site) }
  }

  reach = spread(network, :either_way, usable, sites)
  near = reach.items.keys().sorted()
  valves = reach.stops.keys().filter(id => not is_enclosed(network, reach.items, id)).sorted()
  open_sources = near.filter(id => network.has_pressure(id))

  // Without this step, the claim about open sources takes a long search.
  prove every id: Id { near.has(id) == is_near(network, usable, sites, id) }

  // A stop that's left open leads only back inside.
  prove every id in reach.stops { valves.has(id) or leads_only_into(network, reach.items, id) }
  prove if open_sources.is_empty() {
    every id: Id { not (reach.touches(id) and network.has_pressure(id)) }
  }

  prove every route: Route {
    if route.start() is some(site) and sites.has(site) and route.follows(network, :either_way) {
      (any id in route.items { valves.has(id) }) or reach.touches(route.items[route.items.size - 1])
    }
  } by {
    seal_holds(network, reach, valves, route)
  }

  Isolation { sites, valves, open_sources, passed_valves: near.filter(id => network.is_valve(id)) }
}

// A valve with the work on both sides can stay open. That's what grouping jobs saves.
fn is_enclosed(network: Network, near: Set<Id>, valve: Id) -> Bool {
  claim result == leads_only_into(network, near, valve)

  network.neighbors(valve, :either_way).all(id => near.has(id))
}

spec fn leads_only_into(network: Network, near: Set<Id>, from: Id) -> Bool {
  every to: Id {
    if is_piped(network.pipes, from, to, :either_way) { near.has(to) }
  }
}

// Whether the only ways out of what the search touched are through `valves`.
spec fn is_sealed(network: Network, reach: Reach, valves: [Id]) -> Bool {
  every from: Id, to: Id {
    if reach.touches(from) and is_piped(network.pipes, from, to, :either_way) {
      valves.has(from) or reach.touches(to)
    }
  }
}

proof fn seal_holds(network: Network, reach: Reach, valves: [Id], route: Route) {
  require is_sealed(network, reach, valves), route.follows(network, :either_way)
  require route.start() is some(start) and reach.touches(start)
  claim if every id in route.items { not valves.has(id) } {
    every at in 0..route.items.size { reach.touches(route.items[at]) }
  }
}

// ## Changes that leave an isolation as it is

spec fn Isolation.is_like(self, other: Isolation) -> Bool {
  (every id: Id { @valves.has(id) == other.valves.has(id) })
    and @is_complete() == other.is_complete()
}

// Writing a line as `recycle` rather than `flow` changes no valves, nor whether they're enough.
pub proof fn pipe_kinds_make_no_difference(a: Network, b: Network, usable: Set<Id>, sites: [Id]) {
  require a.items == b.items, a.pipes.size == b.pipes.size
  require every at, pipe in a.pipes { b.pipes[at].from == pipe.from and b.pipes[at].to == pipe.to }
  require every id in usable { a.is_valve(id) }
  require every site in sites { not usable.has(site) }
  claim surround(a, usable, sites).is_like(surround(b, usable, sites))

  prove every from: Id, to: Id {
    is_piped(a.pipes, from, to, :either_way) == is_piped(b.pipes, from, to, :either_way)
  }

  prove every route: Route {
    route.follows(a, :either_way) == route.follows(b, :either_way)
  }

  prove every id: Id {
    is_near(a, usable, sites, id) == is_near(b, usable, sites, id)
  }

  prove every id: Id {
    is_on_boundary(a, usable, sites, id) == is_on_boundary(b, usable, sites, id)
  }

  prove every id: Id { a.has_pressure(id) == b.has_pressure(id) }

  (in_a, in_b) = (surround(a, usable, sites).open_sources, surround(b, usable, sites).open_sources)
  prove every id in in_a { in_b.has(id) }
  prove every id in in_b { in_a.has(id) }
}

// Nor does one more job that's inside, even if it's on a valve, which then can't be used.
pub proof fn inside_work_makes_no_difference(
  network: Network,
  usable: Set<Id>,
  sites: [Id],
  item: Id,
  still_usable: Set<Id>,
  more_sites: [Id],
) {
  require every id in usable { network.is_valve(id) }
  require every site in sites { not usable.has(site) }
  require every id: Id { still_usable.has(id) == (usable.has(id) and id != item) }
  require every id: Id { more_sites.has(id) == (sites.has(id) or id == item) }
  claim if surround(network, usable, sites).surrounds(network, item) {
    surround(network, still_usable, more_sites).is_like(surround(network, usable, sites))
  }

  before = surround(network, usable, sites)
  if not before.surrounds(network, item) { return }
  stays_within(network, usable, sites, Set.of(before.valves), item)
  adds_only_itself(network, usable, sites, item, still_usable, more_sites)
  prove every id: Id {
    is_on_boundary(network, still_usable, more_sites, id)
      == is_on_boundary(network, usable, sites, id)
  }
}

// Whether the item is near the work, or is a usable valve with the work on every side.
spec fn is_within(network: Network, usable: Set<Id>, sites: [Id], id: Id) -> Bool {
  is_near(network, usable, sites, id)
    or (usable.has(id) and every side: Id {
      if is_piped(network.pipes, id, side, :either_way) { is_near(network, usable, sites, side) }
    })
}

// Only a usable valve ends what's near the work.
proof fn near_spreads(network: Network, usable: Set<Id>, sites: [Id]) {
  require every site in sites { not usable.has(site) }
  claim every site in sites { is_near(network, usable, sites, site) } by {
    route_begins(network, :either_way, usable, sites, site)
  }

  claim every from: Id, to: Id {
    if is_near(network, usable, sites, from) and is_piped(network.pipes, from, to, :either_way) {
      usable.has(to) or is_near(network, usable, sites, to)
    }
  } by {
    route_grows(network, :either_way, usable, sites, from, to)
  }
}

proof fn stays_within(network: Network, usable: Set<Id>, sites: [Id], closed: Set<Id>, item: Id) {
  require every site in sites { not usable.has(site) }
  require every id: Id { closed.has(id) == is_on_boundary(network, usable, sites, id) }
  require has_open_route(network, :either_way, closed, sites, item)
  claim is_within(network, usable, sites, item)

  near_spreads(network, usable, sites)
  prove every route: Route {
    if route.joins(sites, item) and route.follows(network, :either_way) and route.avoids(closed) {
      every at in 0..route.items.size { is_within(network, usable, sites, route.items[at]) }
    }
  }
}

proof fn adds_only_itself(
  network: Network,
  usable: Set<Id>,
  sites: [Id],
  item: Id,
  still_usable: Set<Id>,
  more_sites: [Id],
) {
  require every site in sites { not usable.has(site) }
  require every id: Id { still_usable.has(id) == (usable.has(id) and id != item) }
  require every id: Id { more_sites.has(id) == (sites.has(id) or id == item) }
  require is_within(network, usable, sites, item)
  claim every id: Id {
    is_near(network, still_usable, more_sites, id)
      == (is_near(network, usable, sites, id) or id == item)
  }

  near_spreads(network, usable, sites)
  route_begins(network, :either_way, still_usable, more_sites, item)
  prove every id: Id, route: Route {
    if route.joins(more_sites, id)
        and route.follows(network, :either_way)
        and route.avoids(still_usable) {
      every at in 0..route.items.size {
        is_near(network, usable, sites, route.items[at]) or route.items[at] == item
      }
    }
  }
}
