// Finds how far pressure or flow can get. Isolation and service are both worked out by this search.
import ./network { Direction, Id, Network, is_piped }

// Items that follow each other along pipes. A route may visit an item twice.
pub spec data Route { items: List<Id> }

pub spec fn Route.start(self) -> Id? { @items.first() }
pub spec fn Route.end(self) -> Id? { @items.last() }

pub spec fn Route.follows(self, network: Network, direction: Direction) -> Bool {
  every at in 1..@items.size {
    is_piped(network.pipes, @items[at - 1], @items[at], direction)
  }
}

pub spec fn Route.avoids(self, blocked: Set<Id>) -> Bool {
  every id in @items { not blocked.has(id) }
}

// Whether the route leads from one of `starts` to `end`.
pub spec fn Route.joins(self, starts: [Id], end: Id) -> Bool {
  @start() is some(start) and starts.has(start) and @end() == end
}

pub spec fn has_open_route(
  network: Network,
  direction: Direction,
  blocked: Set<Id>,
  starts: [Id],
  end: Id,
) -> Bool {
  any route: Route {
    route.joins(starts, end) and route.follows(network, direction) and route.avoids(blocked)
  }
}

// The items that were reached, and the blocked ones that stopped the search, each nearest first.
pub data Reach { items: Set<Id> = Set(), stops: Set<Id> = Set() }

pub spec fn Reach.touches(self, id: Id) -> Bool { @items.has(id) or @stops.has(id) }

// Whether every pipe from an item that was reached leads to another, or to a stop.
pub spec fn Reach.is_fenced(self, network: Network, direction: Direction) -> Bool {
  every from: Id, to: Id {
    if @items.has(from) and is_piped(network.pipes, from, to, direction) { @touches(to) }
  }
}

// Whether a pipe leads to the item from one that was reached.
pub spec fn Reach.leads_to(self, network: Network, direction: Direction, to: Id) -> Bool {
  any from in @items { is_piped(network.pipes, from, to, direction) }
}

pub fn spread(network: Network, direction: Direction, blocked: Set<Id>, starts: [Id]) -> Reach {
  claim every start in starts { result.touches(start) }
  claim every id in result.stops { blocked.has(id) }
  claim every id in result.items { not blocked.has(id) }
  claim result.is_fenced(network, direction)
  claim every id in result.stops { starts.has(id) or result.leads_to(network, direction, id) }
  claim every id: Id {
    result.items.has(id) == has_open_route(network, direction, blocked, starts, id)
  }

  var reach = Reach {}, queue = List<Id>(), done = 0
  visit(edit reach, edit queue, blocked, starts)
  prove every id in reach.items { has_open_route(network, direction, blocked, starts, id) } by {
    route_begins(network, direction, blocked, starts, id)
  }

  while done < queue.size {
    invariant 0 <= done <= queue.size
    invariant every id: Id { reach.items.has(id) == queue.has(id) }
    invariant every start in starts { reach.touches(start) }
    invariant every id in reach.stops { blocked.has(id) }
    invariant every id in reach.stops { starts.has(id) or reach.leads_to(network, direction, id) }
    invariant every id in reach.items { not blocked.has(id) }
    invariant every at in 0..done {
      every to: Id {
        if is_piped(network.pipes, queue[at], to, direction) { reach.touches(to) }
      }
    }

    invariant every id in reach.items { has_open_route(network, direction, blocked, starts, id) }

    from = queue[done]
    next = network.neighbors(from, direction)
    prove every to in next {
      blocked.has(to) or has_open_route(network, direction, blocked, starts, to)
    } by {
      route_grows(network, direction, blocked, starts, from, to)
    }

    visit(edit reach, edit queue, blocked, next)
    done += 1
  }

  prove every id: Id, route: Route {
    if route.joins(starts, id) and route.follows(network, direction) and route.avoids(blocked) {
      reach.items.has(id)
    }
  } by {
    route_stays_inside(network, direction, reach, route)
  }

  reach
}

// Records each of `ids` as reached or as a stop, and queues those that are newly reached.
fn visit(edit reach: Reach, edit queue: List<Id>, blocked: Set<Id>, ids: [Id]) {
  proved require every id: Id { reach.items.has(id) == queue.has(id) }
  claim every id: Id { reach.items.has(id) == queue.has(id) }
  claim (old queue).is_prefix_of(queue)
  claim every id: Id {
    reach.items.has(id) == ((old reach).items.has(id) or (ids.has(id) and not blocked.has(id)))
  }

  claim every id: Id {
    reach.stops.has(id) == ((old reach).stops.has(id) or (ids.has(id) and blocked.has(id)))
  }

  for id in ids {
    if blocked.has(id) { reach.stops.add(id) } else if reach.items.add(id) { queue.push(id) }
  }
}

pub proof fn route_begins(
  network: Network,
  direction: Direction,
  blocked: Set<Id>,
  starts: [Id],
  id: Id,
) {
  require starts.has(id), not blocked.has(id)
  claim has_open_route(network, direction, blocked, starts, id)

  route = Route { items: [id] }
  prove route.joins(starts, id) and route.follows(network, direction) and route.avoids(blocked)
}

pub proof fn route_grows(
  network: Network,
  direction: Direction,
  blocked: Set<Id>,
  starts: [Id],
  from: Id,
  to: Id,
) {
  require has_open_route(network, direction, blocked, starts, from)
  require is_piped(network.pipes, from, to, direction)
  claim blocked.has(to) or has_open_route(network, direction, blocked, starts, to)

  prove every route: Route {
    if route.joins(starts, from) and route.follows(network, direction) and route.avoids(blocked) {
      blocked.has(to) or has_open_route(network, direction, blocked, starts, to)
    }
  } by {
    longer = Route { items: route.items + [to] }
    prove longer.joins(starts, to) and longer.follows(network, direction)
    prove blocked.has(to) or longer.avoids(blocked)
  }
}

// A route can't leave a region except by its fence.
pub proof fn route_stays_inside(
  network: Network,
  direction: Direction,
  reach: Reach,
  route: Route,
) {
  require reach.is_fenced(network, direction), route.follows(network, direction)
  require route.avoids(reach.stops), route.start() is some(start) and reach.touches(start)
  claim every at in 0..route.items.size { reach.items.has(route.items[at]) }
}

// A search back from `end` finds the blocked items that matter to it. If there's a route that
// avoids just those, then that route is open.
pub proof fn only_stops_matter(
  network: Network,
  direction: Direction,
  back: Direction,
  reach: Reach,
  blocked: Set<Id>,
  others: Set<Id>,
  starts: [Id],
  end: Id,
) {
  require (direction, back) is (:downstream, :upstream)
    | (:upstream, :downstream)
    | (:either_way, :either_way)
  require reach.is_fenced(network, back), reach.touches(end)
  require every id in reach.items { not blocked.has(id) }
  require every id in reach.stops { others.has(id) }
  claim if has_open_route(network, direction, others, starts, end) {
    has_open_route(network, direction, blocked, starts, end)
  }

  prove every route: Route {
    if route.joins(starts, end) and route.follows(network, direction) and route.avoids(others) {
      route.avoids(blocked)
    }
  } by {
    reversed = Route { items: route.items.reversed() }
    route_stays_inside(network, back, reach, reversed)
  }
}

// If a search gets to the end of an open route, it gets to its start too.
proof fn search_goes_back(network: Network, blocked: Set<Id>, starts: [Id], route: Route) {
  require route.items.size > 0, route.follows(network, :either_way), route.avoids(blocked)
  decreases route.items.size
  claim if has_open_route(
    network,
    :either_way,
    blocked,
    starts,
    route.items[route.items.size - 1],
  ) {
    has_open_route(network, :either_way, blocked, starts, route.items[0])
  }

  if route.items.size == 1 { return }
  search_goes_back(network, blocked, starts, Route { items: route.items[1..] })
  if has_open_route(network, :either_way, blocked, starts, route.items[1]) {
    route_grows(network, :either_way, blocked, starts, route.items[1], route.items[0])
  }
}

// `around` is a search from `center` as far as `edge`. If no open route leads to `center`, none
// leads to that search's stops either.
pub proof fn stops_stay_out_of_reach(
  network: Network,
  around: Reach,
  edge: Set<Id>,
  blocked: Set<Id>,
  starts: [Id],
  center: Id,
) {
  require every id in blocked { edge.has(id) }
  require every id in around.items { has_open_route(network, :either_way, edge, [center], id) }
  require every id in around.stops { around.leads_to(network, :either_way, id) }
  require not has_open_route(network, :either_way, blocked, starts, center)
  claim every id in around.stops {
    not has_open_route(network, :either_way, blocked, starts, id)
  }

  prove every id in around.items, route: Route {
    if route.joins([center], id) and route.follows(network, :either_way) and route.avoids(edge) {
      not has_open_route(network, :either_way, blocked, starts, id)
    }
  } by {
    search_goes_back(network, blocked, starts, route)
  }

  prove every from in around.items, to: Id {
    if is_piped(network.pipes, from, to, :either_way) {
      not has_open_route(network, :either_way, blocked, starts, to)
    }
  } by {
    if has_open_route(network, :either_way, blocked, starts, to) {
      route_grows(network, :either_way, blocked, starts, to, from)
    }
  }
}
