// Hands a finished package back to production, without waiting for the handover.
import ./analysis { Analysis }
import ./handover { Refusal, tags_of }
import ./network { Id, Network }
import ./page { Page }
import ./plan { Package, Plan }
import ./reach { Route, has_open_route, only_stops_matter, spread }
import ./report
import ./schedule { draw_up, is_on_record, isolate_each, valves_on_record }

// Both lists have valves on record that are the package's own or inside it, in the network's order.
pub data HandBack { after: Analysis, to_reopen: List<Id>, to_keep: List<Id> }

pub fn hand_back(before: Analysis, at: Size) -> HandBack {
  spec plant = before.network.value
  spec old_plan = before.plan.value

  require at < before.plan.packages.size
  claim succeeds
    == (old_plan.is_in_progress(at)
      and before.status(at) == :isolated
      and every job in old_plan.packages[at].jobs { job.is_finished })

  // It ends in the current shift and is done, and no other package or job changes.
  claim if succeeds {
    plan_after = result.after.plan.value
    old_plan.now is some(now)
      and plan_after.is_current(now.shift)
      and plan_after.unplanned == old_plan.unplanned
      and plan_after.packages == old_plan.packages.with_item_at(at, Package {
        ..old_plan.packages[at],
        last_shift: now.shift,
        handed_back_in: now.shift,
      })
  }

  claim if succeeds {
    (if old_plan.is_in_order() { result.after.plan.value.is_in_order() })
      and if old_plan.leaves_no_work_behind() { result.after.plan.value.leaves_no_work_behind() }
  }

  // Nothing goes on record, and a valve comes off exactly if it's reopened or the package worked on
  // it.
  claim if succeeds {
    every id in 0..plant.items.size {
      is_on_record(plant, result.after.plan.value, id)
        == (is_on_record(plant, old_plan, id)
          and not result.to_reopen.has(id)
          and not before.schedule.isolations[at].sites.has(id))
    }
  }

  // The harms that must never happen: reopening a valve that any remaining package has, ...
  claim if succeeds {
    every isolation in result.after.schedule.isolations {
      every id in isolation.valves { not result.to_reopen.has(id) }
    }
  }

  // ... or letting pressure reach a job in progress that was shut in, whichever jobs on valves have
  // begun. The package's own have, since they're finished.
  claim if succeeds {
    every holding: Set<Id>, site: Id {
      if may_be_holding(plant, old_plan, holding)
          and (every id in before.schedule.isolations[at].sites { not holding.has(id) })
          and has_job_in_progress(plant, result.after.plan.value, site) {
        stays_shut_in(plant, holding, result.to_reopen, site)
      }
    }
  }

  check_is_ready(before, at)
  network = before.network.value
  own = before.schedule.isolations[at]
  closed = closed_now(before)
  valves = own.inside(network).union(Set.of(own.valves)).intersection(closed).keys().sorted()

  // Its work will no longer be in the lists, so a valve that it worked on would count as closed.
  var plan = before.plan.value
  plan.hand_back(at)
  plan.take_off_record(tags_of(before, own.sites))

  to_reopen = free_valves(network, plan, closed, valves)
  plan.take_off_record(tags_of(before, to_reopen))
  HandBack {
    after: Analysis.new(before.network, Frozen.of(plan)),
    to_reopen,
    to_keep: valves.filter(id => not to_reopen.has(id)),
  }
}

// The valves on record that aren't being worked on.
fn closed_now(analysis: Analysis) -> Set<Id> {
  plan = analysis.plan.value
  worked_on = analysis.schedule.shifts[plan.past_shifts()].worked_on
  valves_on_record(analysis.network.value, plan).difference(worked_on)
}

// Those of `valves` that nothing relies on. `plan` has the package handed back already, since a
// later one that no longer overlaps it may need other valves than it did.
fn free_valves(network: Network, plan: Plan, closed: Set<Id>, valves: [Id]) -> List<Id> {
  claim every isolation in isolate_each(network, plan.packages, plan.past_shifts()) {
    every id in isolation.valves { not result.has(id) }
  }

  claim every at, package in plan.packages {
    every job in package.jobs {
      if plan.is_in_progress(at) and network.find(job.tag) is some(site) {
        stays_shut_in(network, closed, result, site)
      }
    }
  }

  steps = draw_up(network, plan).shifts[plan.past_shifts()]
  unneeded = valves.filter(id => steps.unneeded.has(id))

  // A valve on record that other work is on may have been opened, or that work may not have begun.
  safe_if_begun = safe_to_open(network, closed, unneeded, steps.worked_on)
  free = safe_to_open(network, valves_on_record(network, plan), safe_if_begun, steps.worked_on)
  prove every site in steps.worked_on { stays_shut_in(network, closed, free, site) }
  free
}

fn check_is_ready(analysis: Analysis, at: Size) {
  plan = analysis.plan.value
  reason = match analysis.status(at) {
    :done => "is done, so it can only be renamed."
    _ if not plan.is_in_progress(at) => "isn't in progress, so it can't be handed back."
    :empty => "has no jobs, so it can't be handed back."
    :not_isolated => "is NOT ISOLATED, so it can't be handed back."
    :close_valves => "has valves to close first. Press C once they're closed."
    :isolated if plan.packages[at].has_unfinished_job() => "has a job to finish first."
    :isolated => return
  }

  fail Refusal { message: "{report.package_code(at)} {reason}" }
}

spec fn has_job_in_progress(network: Network, plan: Plan, id: Id) -> Bool {
  any at, package in plan.packages {
    plan.is_in_progress(at) and any job in package.jobs { network.find(job.tag) == id }
  }
}

// Whether these could be the valves that really hold. They're those on record, apart from any whose
// jobs have begun, and the plan can't tell which have.
spec fn may_be_holding(network: Network, plan: Plan, holding: Set<Id>) -> Bool {
  every id: Id {
    holding.has(id) == is_on_record(network, plan, id)
      or (not holding.has(id) and has_job_in_progress(network, plan, id))
  }
}

// If the closed valves keep pressure from the site, whether every path still crosses one that isn't
// opened.
spec fn stays_shut_in(network: Network, closed: Set<Id>, opened: [Id], site: Id) -> Bool {
  sources = network.pressure_sources()
  has_open_route(network, :either_way, closed, sources, site) or every route: Route {
    if route.joins(sources, site) and route.follows(network, :either_way) {
      any id in route.items { closed.has(id) and not opened.has(id) }
    }
  }
}

// Until a package's new valves are closed, others on record may be all that keeps the pressure out.
// So this leaves out of `wanted` the valves around any site that they'd open to pressure.
fn safe_to_open(network: Network, closed: Set<Id>, wanted: [Id], sites: Set<Id>) -> List<Id> {
  claim every id in result { wanted.has(id) }
  claim every site in sites { stays_shut_in(network, closed, result, site) }

  sources = network.pressure_sources()
  under_pressure = spread(network, :either_way, closed, sources).items
  if_opened = spread(network, :either_way, closed.difference(Set.of(wanted)), sources).items
  at_risk = sites.intersection(if_opened).difference(under_pressure)
  around = spread(network, :either_way, closed, at_risk.keys())
  safe = wanted.filter(id => not around.stops.has(id))

  prove every site in at_risk {
    not has_open_route(network, :either_way, around.stops, sources, site)
  } by {
    only_stops_matter(
      network, :either_way, :either_way, around, closed, around.stops, sources, site,
    )
  }

  prove every site in at_risk { stays_shut_in(network, closed, safe, site) }
  prove every site in sites {
    if_opened.has(site) or stays_shut_in(network, closed, safe, site)
  }

  safe
}

// What handing the package back would do, for the planner to confirm.
pub fn sheet(before: Analysis, at: Size) -> Page {
  HandBack { after, to_reopen, to_keep } = hand_back(before, at)
  var page = Page.new()
  page.add(report.package_name(before.plan.value, at), :heading)
  page.add_gap()
  report.add_items(edit page, before.network.value, "Reopen", to_reopen, :good)
  if to_reopen.is_empty() { page.add("Nothing to reopen.", :muted) }
  report.add_kept_valves(edit page, after, to_keep)
  page
}
