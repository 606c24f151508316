// Works out what stops when some items are closed or being worked on.
import ./network { Direction, Id, Network, PumpPair }
import ./reach { has_open_route, only_stops_matter, spread }

// `blocked` holds the closed valves and the items that are being worked on.
pub data Flow { blocked: Set<Id>, supplied: Set<Id>, drained: Set<Id> }

// Whether product can get from a source to the item, and on from there to an outlet or a drain.
pub spec fn can_run(network: Network, blocked: Set<Id>, id: Id) -> Bool {
  has_open_route(network, :downstream, blocked, network.sources(), id)
    and has_open_route(network, :upstream, blocked, network.exits(), id)
}

pub spec fn Flow.is_for(self, network: Network) -> Bool {
  every id: Id {
    @supplied.has(id) == has_open_route(network, :downstream, @blocked, network.sources(), id)
      and @drained.has(id) == has_open_route(network, :upstream, @blocked, network.exits(), id)
  }
}

pub fn flow(network: Network, blocked: Set<Id>) -> Flow {
  claim identical(result.blocked, blocked), result.is_for(network)
  claim every id: Id { result.runs(id) == can_run(network, blocked, id) }

  Flow {
    blocked,
    supplied: spread(network, :downstream, blocked, network.sources()).items,
    drained: spread(network, :upstream, blocked, network.exits()).items,
  }
}

pub fn Flow.runs(self, id: Id) -> Bool { @supplied.has(id) and @drained.has(id) }

// A turbine or a tank may have a supply and no way out, and still has that to lose.
fn Flow.has_less_than(self, normal: Flow, id: Id) -> Bool {
  (normal.supplied.has(id) and not @supplied.has(id))
    or (normal.drained.has(id) and not @drained.has(id))
}

pub fn Flow.stops_both(self, pair: PumpPair) -> Bool {
  not @runs(pair.duty) and not @runs(pair.standby)
}

pub fn Flow.stops_either(self, pair: PumpPair) -> Bool {
  not @runs(pair.duty) or not @runs(pair.standby)
}

// Blocking more never starts anything.
pub proof fn stays_stopped(network: Network, fewer: Set<Id>, more: Set<Id>, id: Id) {
  require every blocked in fewer { more.has(blocked) }
  claim if can_run(network, more, id) { can_run(network, fewer, id) }
}

// The blocked items that are nearest to a stopped one, on whichever side it has lost.
pub fn Flow.causes(self, network: Network, id: Id) -> Set<Id> {
  proved require @is_for(network)
  claim every cause in result { @blocked.has(cause) }

  // These alone would stop it.
  claim every others: Set<Id> {
    if not @runs(id) and every cause in result { others.has(cause) } {
      not can_run(network, others, id)
    }
  }

  var causes = Set<Id>()
  if not @supplied.has(id) {
    reach = spread(network, :upstream, @blocked, [id])
    prove every others: Set<Id> {
      if every cause in reach.stops { others.has(cause) } { not can_run(network, others, id) }
    } by {
      only_stops_matter(
        network,
        :downstream,
        :upstream,
        reach,
        @blocked,
        others,
        network.sources(),
        id,
      )
    }

    causes.add_all(reach.stops)
  }

  if not @drained.has(id) {
    reach = spread(network, :downstream, @blocked, [id])
    prove every others: Set<Id> {
      if every cause in reach.stops { others.has(cause) } { not can_run(network, others, id) }
    } by {
      only_stops_matter(
        network,
        :upstream,
        :downstream,
        reach,
        @blocked,
        others,
        network.exits(),
        id,
      )
    }

    causes.add_all(reach.stops)
  }

  causes
}

// The stretches of an item's routes that `worse`, which blocks more, has lost. It would run again
// if these were open.
pub fn Flow.lost_routes(self, network: Network, worse: Flow, id: Id) -> List<Id> {
  if not @runs(id) { return [] }
  way_in = spread(network, :upstream, worse.supplied.union(@blocked), [id]).items
  way_out = spread(network, :downstream, worse.drained.union(@blocked), [id]).items
  way_in.intersection(@supplied).keys() + way_out.intersection(@drained).keys()
}

// The equipment that's out of service apart from what's being worked on, in the network's order.
pub data Outage {
  // No open path leads to these from a pressure source.
  cut_off: List<Id> = [],
  // These have lost their supply or their way out, but pressure can still reach them.
  stopped: List<Id> = [],
}

// Whether the item normally has a route from or to one of `ends`, and has none while `blocked` is.
spec fn has_lost(
  network: Network,
  direction: Direction,
  blocked: Set<Id>,
  ends: [Id],
  id: Id,
) -> Bool {
  has_open_route(network, direction, Set(), ends, id)
    and not has_open_route(network, direction, blocked, ends, id)
}

pub fn outage(network: Network, closed: Set<Id>, worked_on: Set<Id>) -> Outage {
  // No other equipment loses its supply or its way out without being listed.
  claim every id, item in network.items {
    blocked = closed.union(worked_on)
    if item.kind is :equipment | :pump
        and not worked_on.has(id)
        and (has_lost(network, :downstream, blocked, network.sources(), id)
          or has_lost(network, :upstream, blocked, network.exits(), id)) {
      result.cut_off.has(id) or result.stopped.has(id)
    }
  }

  claim every id in result.cut_off {
    not has_open_route(network, :either_way, closed, network.pressure_sources(), id)
  }

  normal = flow(network, Set())
  now = flow(network, closed.union(worked_on))
  pressurized = spread(network, :either_way, closed, network.pressure_sources()).items

  others = network.ids_where(kind => kind.is_equipment).filter(id => not worked_on.has(id))
  Outage {
    cut_off: others.filter(id => not pressurized.has(id)),
    stopped: others.filter(id => pressurized.has(id) and now.has_less_than(normal, id)),
  }
}
