// Hands a finished package back to production, without waiting for the handover.
import ./analysis { Analysis }
import ./network { Id, Network, is_piped }
import ./plan { Package, Plan }
import ./reach { Reach, Route, has_open_route, only_stops_matter, route_grows, spread }
import ./refusal { NotReady, Refusal }
import ./schedule { draw_up, is_on_record, isolate_each, valves_on_record }

// Both lists have valves on record that are the package's own or inside it, in the network's order.
pub data HandBack { after: Analysis, to_reopen: List<Id>, to_keep: List<Id> }

pub fn hand_back(before: Analysis, at: Size) -> HandBack {
  spec plant = before.network.value
  spec old_plan = before.plan.value

  require at < before.plan.packages.size
  claim succeeds
    == (old_plan.is_in_progress(at)
      and before.status(at) == :isolated
      and every job in old_plan.packages[at].jobs { job.is_finished })

  // It ends in the current shift and is done, and no other package or job changes.
  claim if succeeds {
    plan_after = result.after.plan.value
    old_plan.now is some(now)
      and plan_after.is_current(now.shift)
      and plan_after.unplanned == old_plan.unplanned
      and plan_after.packages == old_plan.packages.with_item_at(at, Package {
        ..old_plan.packages[at],
        last_shift: now.shift,
        handed_back_in: now.shift,
      })
  }

  claim if succeeds {
    (if old_plan.is_in_order() { result.after.plan.value.is_in_order() })
      and if old_plan.leaves_no_work_behind() { result.after.plan.value.leaves_no_work_behind() }
  }

  // Nothing goes on record, and a valve comes off exactly if it's reopened or the package worked on
  // it.
  claim if succeeds {
    every id in 0..plant.items.size {
      is_on_record(plant, result.after.plan.value, id)
        == (is_on_record(plant, old_plan, id)
          and not result.to_reopen.has(id)
          and not before.schedule.isolations[at].sites.has(id))
    }
  }

  // The harms that must never happen: reopening a valve that any remaining package has, ...
  claim if succeeds {
    every isolation in result.after.schedule.isolations {
      every id in isolation.valves { not result.to_reopen.has(id) }
    }
  }

  // ... or letting pressure reach a job in progress that was shut in, whichever jobs on valves have
  // begun. The package's own have, since they're finished.
  claim if succeeds {
    every holding: Set<Id>, site: Id {
      if may_be_holding(plant, old_plan, holding)
          and (every id in before.schedule.isolations[at].sites { not holding.has(id) })
          and has_job_in_progress(plant, result.after.plan.value, site) {
        stays_shut_in(plant, holding, result.to_reopen, site)
      }
    }
  }

  check_is_ready(before, at)
  network = before.network.value
  own = before.schedule.isolations[at]
  now = before.plan.now else panic("a package is in progress")
  closed = before.schedule.shifts[now.shift].already_closed()
  valves = own.inside(network).union(Set.of(own.valves)).intersection(closed).keys().sorted()

  // Its work will no longer be in the lists, so a valve that it worked on would count as closed.
  var plan = before.plan.value
  plan.hand_back(at)
  plan.take_off_record(network.tags_of(own.sites))

  to_reopen = free_valves(network, plan, valves)
  prove every holding: Set<Id> {
    if may_be_holding(plant, old_plan, holding)
        and (every id in own.sites { not holding.has(id) }) {
      may_be_holding(plant, plan, holding)
    }
  } by {
    prove every id: Id {
      if has_job_in_progress(plant, old_plan, id) {
        own.sites.has(id) or has_job_in_progress(plant, plan, id)
      }
    }
  }

  plan.take_off_record(network.tags_of(to_reopen))
  HandBack {
    after: Analysis.new(before.network, Frozen.of(plan)),
    to_reopen,
    to_keep: valves.filter(id => not to_reopen.has(id)),
  }
}

// Those of `valves` that nothing relies on. `plan` has the package handed back already, since a
// later one that no longer overlaps it may need other valves than it did.
fn free_valves(network: Network, plan: Plan, valves: [Id]) -> List<Id> {
  claim every isolation in isolate_each(network, plan.packages, plan.now?.shift) {
    every id in isolation.valves { not result.has(id) }
  }

  claim every holding: Set<Id>, site: Id {
    if may_be_holding(network, plan, holding) and has_job_in_progress(network, plan, site) {
      stays_shut_in(network, holding, result, site)
    }
  }

  now = plan.now else panic("a package was in progress")
  steps = draw_up(network, plan).shifts[now.shift]
  on_record = valves_on_record(network, plan)
  unneeded = valves.filter(id => steps.unneeded.has(id))

  // Work that has begun on a valve joins the spaces on either side, and they're kept shut as one.
  safe_if_all_begun = safe_to_open(network, steps.already_closed(), unneeded, steps.worked_on)
  free = safe_whichever_have_begun(network, on_record, safe_if_all_begun, steps.worked_on)
  prove every id: Id {
    if has_job_in_progress(network, plan, id) { steps.worked_on.has(id) }
  }

  free
}

fn check_is_ready(analysis: Analysis, at: Size) {
  plan = analysis.plan.value
  reason: NotReady = match analysis.status(at) {
    :done => :done
    _ if not plan.is_in_progress(at) => :not_in_progress
    :empty => :empty
    :not_isolated => :not_isolated
    :close_valves => :valves_to_close
    :isolated if plan.packages[at].has_unfinished_job() => :job_to_finish
    :isolated => return
  }

  fail Refusal.not_ready(at, reason)
}

spec fn has_job_in_progress(network: Network, plan: Plan, id: Id) -> Bool {
  any at, package in plan.packages {
    plan.is_in_progress(at) and any job in package.jobs { network.find(job.tag) == id }
  }
}

// Whether these could be the valves that really hold. They're those on record, apart from any whose
// jobs have begun, and the plan can't tell which have.
spec fn may_be_holding(network: Network, plan: Plan, holding: Set<Id>) -> Bool {
  every id: Id {
    holding.has(id) == is_on_record(network, plan, id)
      or (not holding.has(id) and has_job_in_progress(network, plan, id))
  }
}

// If the closed valves keep pressure from the site, whether every path still crosses one that isn't
// opened.
spec fn stays_shut_in(network: Network, closed: Set<Id>, opened: [Id], site: Id) -> Bool {
  sources = network.pressure_sources()
  has_open_route(network, :either_way, closed, sources, site) or every route: Route {
    if route.joins(sources, site) and route.follows(network, :either_way) {
      any id in route.items { closed.has(id) and not opened.has(id) }
    }
  }
}

// Until a package's new valves are closed, others on record may be all that keeps the pressure out.
// So this leaves out of `wanted` the valves around any site that they'd open to pressure.
fn safe_to_open(network: Network, closed: Set<Id>, wanted: [Id], sites: Set<Id>) -> List<Id> {
  claim every id in result { wanted.has(id) }
  claim every site in sites { stays_shut_in(network, closed, result, site) }

  sources = network.pressure_sources()
  under_pressure = spread(network, :either_way, closed, sources).items
  if_opened = spread(network, :either_way, closed.difference(Set.of(wanted)), sources).items
  at_risk = sites.intersection(if_opened).difference(under_pressure)
  around = spread(network, :either_way, closed, at_risk.keys())
  safe = wanted.filter(id => not around.stops.has(id))

  prove every site in at_risk {
    not has_open_route(network, :either_way, around.stops, sources, site)
  } by {
    only_stops_matter(
      network, :either_way, :either_way, around, closed, around.stops, sources, site,
    )
  }

  prove every site in at_risk { stays_shut_in(network, closed, safe, site) }
  prove every site in sites {
    if_opened.has(site) or stays_shut_in(network, closed, safe, site)
  }

  safe
}

// ## Jobs on valves that may or may not have begun

// A valve on record that's among `sites` may have been opened for its job. There are too many
// choices to try, but one for each site is enough. Pressure that gets in reaches some job first, so
// it doesn't come by way of a job on one of that job's nearest valves.
fn safe_whichever_have_begun(
  network: Network,
  on_record: Set<Id>,
  wanted: [Id],
  sites: Set<Id>,
) -> List<Id> {
  proved require every id in wanted { not sites.has(id) }
  claim every id in result { wanted.has(id) }
  claim every holding: Set<Id>, site: Id {
    if is_choice(on_record, sites, holding) and sites.has(site) {
      stays_shut_in(network, holding, result, site)
    }
  }

  // The other sites have pressure anyway, or can't get any.
  sources = network.pressure_sources()
  still_closed = on_record.difference(sites).difference(Set.of(wanted))
  at_least = spread(network, :either_way, on_record, sources).items
  at_most = spread(network, :either_way, still_closed, sources).items
  in_doubt = sites.intersection(at_most).difference(at_least).keys()

  var safe = copy wanted
  for at, site in in_doubt {
    invariant every id in safe { wanted.has(id) }
    invariant every done in 0..at {
      is_never_first(network, on_record, sites, safe, in_doubt[done])
    }

    safe_here = safe_for_site(network, on_record, wanted, sites, site)
    spec earlier = safe
    safe.retain(id => safe_here.has(id))
    proof fewer_is_safer(network, on_record, sites, safe_here, safe, site)
    prove every done in 0..at {
      is_never_first(network, on_record, sites, safe, in_doubt[done])
    } by {
      fewer_is_safer(network, on_record, sites, earlier, safe, in_doubt[done])
    }
  }

  prove every site in sites { is_never_first(network, on_record, sites, safe, site) } by {
    if not in_doubt.has(site) { unfold is_never_first(network, on_record, sites, safe, site) }
  }

  prove every holding: Set<Id>, site: Id, route: Route {
    if is_choice(on_record, sites, holding)
        and sites.has(site)
        and not has_pressure_at(network, holding, site)
        and route.joins(sources, site)
        and route.follows(network, :either_way) {
      any id in route.items { holding.has(id) and not safe.has(id) }
    }
  } by {
    none_is_reached(network, on_record, sites, safe, holding, site, route)
  }

  safe
}

// Takes the jobs on the site's nearest valves not to have begun, and all the others to have.
fn safe_for_site(
  network: Network,
  on_record: Set<Id>,
  wanted: [Id],
  sites: Set<Id>,
  site: Id,
) -> List<Id> {
  claim is_never_first(network, on_record, sites, result, site)

  others = on_record.difference(Set.of([site]))
  around = spread(network, :either_way, others, [site])
  closed = on_record.difference(sites).union(around.stops)
  safe = safe_to_open(network, closed, wanted, Set.of([site]))
  proof only_stops_matter(
    network,
    :either_way,
    :either_way,
    around,
    others,
    closed,
    network.pressure_sources(),
    site,
  )
  prove every holding: Set<Id>, route: Route {
    if leads_to_shut_in(network, on_record, sites, holding, route, site) {
      is_cut_short(network, sites, safe, holding, route, site)
    }
  } by {
    prove every id in holding { others.has(id) }
    prove any id in route.items { closed.has(id) and not safe.has(id) }
    edge_has_no_pressure(network, around, others, holding, site)
  }

  safe
}

// Whether `holding` is what's on record, less some of the sites.
spec fn is_choice(on_record: Set<Id>, sites: Set<Id>, holding: Set<Id>) -> Bool {
  every id: Id {
    holding.has(id) == on_record.has(id) or (sites.has(id) and not holding.has(id))
  }
}

spec fn has_pressure_at(network: Network, holding: Set<Id>, id: Id) -> Bool {
  has_open_route(network, :either_way, holding, network.pressure_sources(), id)
}

// Whether the route leads from a pressure source to a site that this choice of valves shuts in.
spec fn leads_to_shut_in(
  network: Network,
  on_record: Set<Id>,
  sites: Set<Id>,
  holding: Set<Id>,
  route: Route,
  site: Id,
) -> Bool {
  is_choice(on_record, sites, holding)
    and not holding.has(site)
    and not has_pressure_at(network, holding, site)
    and route.joins(network.pressure_sources(), site)
    and route.follows(network, :either_way)
}

// Whether the route crosses a valve that still holds, or another site that's shut in.
spec fn is_cut_short(
  network: Network,
  sites: Set<Id>,
  opened: [Id],
  holding: Set<Id>,
  route: Route,
  site: Id,
) -> Bool {
  any id in route.items {
    (holding.has(id) and not opened.has(id))
      or (id != site and sites.has(id) and not has_pressure_at(network, holding, id))
  }
}

// Whether the site can't be the first that pressure newly reaches, whichever valves hold.
spec fn is_never_first(
  network: Network,
  on_record: Set<Id>,
  sites: Set<Id>,
  opened: [Id],
  site: Id,
) -> Bool {
  opaque
  every holding: Set<Id>, route: Route {
    if leads_to_shut_in(network, on_record, sites, holding, route, site) {
      is_cut_short(network, sites, opened, holding, route, site)
    }
  }
}

proof fn fewer_is_safer(
  network: Network,
  on_record: Set<Id>,
  sites: Set<Id>,
  opened: [Id],
  fewer: [Id],
  site: Id,
) {
  require is_never_first(network, on_record, sites, opened, site)
  require every id in fewer { opened.has(id) }
  claim is_never_first(network, on_record, sites, fewer, site)
}

// If a site has no pressure, nor has any valve at the edge of the space around it.
proof fn edge_has_no_pressure(
  network: Network,
  around: Reach,
  edge: Set<Id>,
  holding: Set<Id>,
  site: Id,
) {
  require every id in holding { edge.has(id) }
  require every id in around.items { has_open_route(network, :either_way, edge, [site], id) }
  require every id in around.stops { around.leads_to(network, :either_way, id) }
  require not has_pressure_at(network, holding, site)
  claim every id in around.stops { not has_pressure_at(network, holding, id) }

  prove every id in around.items, route: Route {
    if route.joins([site], id) and route.follows(network, :either_way) and route.avoids(edge) {
      not has_pressure_at(network, holding, id)
    }
  } by {
    pressure_goes_back(network, holding, route)
  }

  prove every from in around.items, to: Id {
    if is_piped(network.pipes, from, to, :either_way) { not has_pressure_at(network, holding, to) }
  } by {
    if has_pressure_at(network, holding, to) {
      route_grows(network, :either_way, holding, network.pressure_sources(), to, from)
    }
  }
}

proof fn pressure_goes_back(network: Network, holding: Set<Id>, route: Route) {
  require route.items.size > 0, route.follows(network, :either_way), route.avoids(holding)
  decreases route.items.size
  claim if has_pressure_at(network, holding, route.items[route.items.size - 1]) {
    has_pressure_at(network, holding, route.items[0])
  }

  if route.items.size == 1 { return }
  pressure_goes_back(network, holding, Route { items: route.items[1..] })
  if has_pressure_at(network, holding, route.items[1]) {
    route_grows(
      network,
      :either_way,
      holding,
      network.pressure_sources(),
      route.items[1],
      route.items[0],
    )
  }
}

// If no site can be the first that pressure newly reaches, it reaches none.
proof fn none_is_reached(
  network: Network,
  on_record: Set<Id>,
  sites: Set<Id>,
  opened: [Id],
  holding: Set<Id>,
  site: Id,
  route: Route,
) {
  require every each in sites { is_never_first(network, on_record, sites, opened, each) }
  require every id in opened { not sites.has(id) }
  require is_choice(on_record, sites, holding)
  require sites.has(site), not has_pressure_at(network, holding, site)
  require route.joins(network.pressure_sources(), site), route.follows(network, :either_way)
  decreases route.items.size
  claim any id in route.items { holding.has(id) and not opened.has(id) }

  if holding.has(site) { return }
  prove is_cut_short(network, sites, opened, holding, route, site)

  prove every at in 0..route.items.size - 1 {
    if sites.has(route.items[at]) and not has_pressure_at(network, holding, route.items[at]) {
      any id in route.items { holding.has(id) and not opened.has(id) }
    }
  } by {
    start = Route { items: route.items[..at + 1] }
    none_is_reached(network, on_record, sites, opened, holding, route.items[at], start)
  }
}
