// Finds which closed valves can be opened without letting pressure reach work that they shut in.
import ./network { Id, Network }
import ./reach { Route, has_open_route, only_stops_matter, spread, stops_stay_out_of_reach }

// If the closed valves keep pressure from the site, whether every path still crosses one that isn't
// opened.
pub spec fn stays_shut_in(network: Network, closed: Set<Id>, opened: [Id], site: Id) -> Bool {
  sources = network.pressure_sources()
  has_open_route(network, :either_way, closed, sources, site) or every route: Route {
    if route.joins(sources, site) and route.follows(network, :either_way) {
      any id in route.items { closed.has(id) and not opened.has(id) }
    }
  }
}

// Until a package's new valves are closed, others on record may be all that keeps the pressure out.
// So this leaves out of `wanted` the valves around any site that they'd open to pressure.
pub fn safe_to_open(network: Network, closed: Set<Id>, wanted: [Id], sites: Set<Id>) -> List<Id> {
  claim every id in result { wanted.has(id) }
  claim every site in sites { stays_shut_in(network, closed, result, site) }

  sources = network.pressure_sources()
  under_pressure = spread(network, :either_way, closed, sources).items
  if_opened = spread(network, :either_way, closed.difference(Set.of(wanted)), sources).items
  at_risk = sites.intersection(if_opened).difference(under_pressure)
  around = spread(network, :either_way, closed, at_risk.keys())
  safe = wanted.filter(id => not around.stops.has(id))

  prove every site in at_risk {
    not has_open_route(network, :either_way, around.stops, sources, site)
  } by {
    only_stops_matter(
      network, :either_way, :either_way, around, closed, around.stops, sources, site,
    )
  }

  prove every site in at_risk { stays_shut_in(network, closed, safe, site) }
  prove every site in sites {
    if_opened.has(site) or stays_shut_in(network, closed, safe, site)
  }

  safe
}

// ## Jobs on valves that may or may not have begun

// A valve on record that's among `sites` may have been opened for its job. There are too many
// choices to try, but one for each site is enough. Pressure that gets in reaches some job first, so
// it doesn't come by way of a job on one of that job's nearest valves.
pub fn safe_whichever_have_begun(
  network: Network,
  on_record: Set<Id>,
  wanted: [Id],
  sites: Set<Id>,
) -> List<Id> {
  proved require every id in wanted { not sites.has(id) }
  claim every id in result { wanted.has(id) }
  claim every holding: Set<Id>, site: Id {
    if is_choice(on_record, sites, holding) and sites.has(site) {
      stays_shut_in(network, holding, result, site)
    }
  }

  // The other sites have pressure anyway, or can't get any.
  sources = network.pressure_sources()
  still_closed = on_record.difference(sites).difference(Set.of(wanted))
  at_least = spread(network, :either_way, on_record, sources).items
  at_most = spread(network, :either_way, still_closed, sources).items
  in_doubt = sites.intersection(at_most).difference(at_least).keys()

  var safe = copy wanted
  for at, site in in_doubt {
    invariant every id in safe { wanted.has(id) }
    invariant every done in 0..at {
      is_never_first(network, on_record, sites, safe, in_doubt[done])
    }

    safe_here = safe_for_site(network, on_record, wanted, sites, site)
    spec earlier = safe
    safe.retain(id => safe_here.has(id))
    proof fewer_is_safer(network, on_record, sites, safe_here, safe, site)
    prove every done in 0..at {
      is_never_first(network, on_record, sites, safe, in_doubt[done])
    } by {
      fewer_is_safer(network, on_record, sites, earlier, safe, in_doubt[done])
    }
  }

  prove every site in sites { is_never_first(network, on_record, sites, safe, site) } by {
    if not in_doubt.has(site) { unfold is_never_first(network, on_record, sites, safe, site) }
  }

  prove every holding: Set<Id>, site: Id, route: Route {
    if is_choice(on_record, sites, holding)
        and sites.has(site)
        and not has_pressure_at(network, holding, site)
        and route.joins(sources, site)
        and route.follows(network, :either_way) {
      any id in route.items { holding.has(id) and not safe.has(id) }
    }
  } by {
    none_is_reached(network, on_record, sites, safe, holding, site, route)
  }

  safe
}

// Takes the jobs on the site's nearest valves not to have begun, and all the others to have.
fn safe_for_site(
  network: Network,
  on_record: Set<Id>,
  wanted: [Id],
  sites: Set<Id>,
  site: Id,
) -> List<Id> {
  claim is_never_first(network, on_record, sites, result, site)

  others = on_record.difference(Set.of([site]))
  around = spread(network, :either_way, others, [site])
  closed = on_record.difference(sites).union(around.stops)
  safe = safe_to_open(network, closed, wanted, Set.of([site]))
  proof only_stops_matter(
    network,
    :either_way,
    :either_way,
    around,
    others,
    closed,
    network.pressure_sources(),
    site,
  )
  prove every holding: Set<Id>, route: Route {
    if leads_to_shut_in(network, on_record, sites, holding, route, site) {
      is_cut_short(network, sites, safe, holding, route, site)
    }
  } by {
    prove every id in holding { others.has(id) }
    prove any id in route.items { closed.has(id) and not safe.has(id) }
    stops_stay_out_of_reach(network, around, others, holding, network.pressure_sources(), site)
  }

  safe
}

// Whether `holding` is what's on record, less some of the sites.
spec fn is_choice(on_record: Set<Id>, sites: Set<Id>, holding: Set<Id>) -> Bool {
  every id: Id {
    holding.has(id) == on_record.has(id) or (sites.has(id) and not holding.has(id))
  }
}

spec fn has_pressure_at(network: Network, holding: Set<Id>, id: Id) -> Bool {
  has_open_route(network, :either_way, holding, network.pressure_sources(), id)
}

// Whether the route leads from a pressure source to a site that this choice of valves shuts in.
spec fn leads_to_shut_in(
  network: Network,
  on_record: Set<Id>,
  sites: Set<Id>,
  holding: Set<Id>,
  route: Route,
  site: Id,
) -> Bool {
  is_choice(on_record, sites, holding)
    and not holding.has(site)
    and not has_pressure_at(network, holding, site)
    and route.joins(network.pressure_sources(), site)
    and route.follows(network, :either_way)
}

// Whether the route crosses a valve that still holds, or another site that's shut in.
spec fn is_cut_short(
  network: Network,
  sites: Set<Id>,
  opened: [Id],
  holding: Set<Id>,
  route: Route,
  site: Id,
) -> Bool {
  any id in route.items {
    (holding.has(id) and not opened.has(id))
      or (id != site and sites.has(id) and not has_pressure_at(network, holding, id))
  }
}

// Whether the site can't be the first that pressure newly reaches, whichever valves hold.
spec fn is_never_first(
  network: Network,
  on_record: Set<Id>,
  sites: Set<Id>,
  opened: [Id],
  site: Id,
) -> Bool {
  opaque
  every holding: Set<Id>, route: Route {
    if leads_to_shut_in(network, on_record, sites, holding, route, site) {
      is_cut_short(network, sites, opened, holding, route, site)
    }
  }
}

proof fn fewer_is_safer(
  network: Network,
  on_record: Set<Id>,
  sites: Set<Id>,
  opened: [Id],
  fewer: [Id],
  site: Id,
) {
  require is_never_first(network, on_record, sites, opened, site)
  require every id in fewer { opened.has(id) }
  claim is_never_first(network, on_record, sites, fewer, site)
}

// If no site can be the first that pressure newly reaches, it reaches none.
proof fn none_is_reached(
  network: Network,
  on_record: Set<Id>,
  sites: Set<Id>,
  opened: [Id],
  holding: Set<Id>,
  site: Id,
  route: Route,
) {
  require every each in sites { is_never_first(network, on_record, sites, opened, each) }
  require every id in opened { not sites.has(id) }
  require is_choice(on_record, sites, holding)
  require sites.has(site), not has_pressure_at(network, holding, site)
  require route.joins(network.pressure_sources(), site), route.follows(network, :either_way)
  decreases route.items.size
  claim any id in route.items { holding.has(id) and not opened.has(id) }

  if holding.has(site) { return }
  prove is_cut_short(network, sites, opened, holding, route, site)

  prove every at in 0..route.items.size - 1 {
    if sites.has(route.items[at]) and not has_pressure_at(network, holding, route.items[at]) {
      any id in route.items { holding.has(id) and not opened.has(id) }
    }
  } by {
    start = Route { items: route.items[..at + 1] }
    none_is_reached(network, on_record, sites, opened, holding, route.items[at], start)
  }
}
