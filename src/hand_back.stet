// Hands a finished package back to production, without waiting for the handover.
import ./analysis { Analysis }
import ./network { Id, Network }
import ./plan { Package, Plan }
import ./refusal { NotReady, Refusal }
import ./schedule { draw_up, is_on_record, isolate_each, valves_on_record }
import ./shut_in { safe_to_open, safe_whichever_have_begun, stays_shut_in }

// Both lists have valves on record that are the package's own or inside it, in the network's order.
pub data HandBack { after: Analysis, to_reopen: List<Id>, to_keep: List<Id> }

pub fn hand_back(before: Analysis, at: Size) -> HandBack {
  spec plant = before.network.value
  spec old_plan = before.plan.value

  require at < before.plan.packages.size
  claim succeeds
    == (old_plan.is_in_progress(at)
      and before.status(at) == :isolated
      and every job in old_plan.packages[at].jobs { job.is_finished })

  // It ends in the current shift and is done, and no other package or job changes.
  claim if succeeds {
    plan_after = result.after.plan.value
    old_plan.now is some(now)
      and plan_after.is_current(now.shift)
      and plan_after.unplanned == old_plan.unplanned
      and plan_after.packages == old_plan.packages.with_item_at(at, Package {
        ..old_plan.packages[at],
        last_shift: now.shift,
        handed_back_in: now.shift,
      })
  }

  claim if succeeds {
    (if old_plan.is_in_order() { result.after.plan.value.is_in_order() })
      and if old_plan.leaves_no_work_behind() { result.after.plan.value.leaves_no_work_behind() }
  }

  // Nothing goes on record, and a valve comes off exactly if it's reopened or the package worked on
  // it.
  claim if succeeds {
    every id in 0..plant.items.size {
      is_on_record(plant, result.after.plan.value, id)
        == (is_on_record(plant, old_plan, id)
          and not result.to_reopen.has(id)
          and not before.schedule.isolations[at].sites.has(id))
    }
  }

  // The harms that must never happen: reopening a valve that any remaining package has, ...
  claim if succeeds {
    every isolation in result.after.schedule.isolations {
      every id in isolation.valves { not result.to_reopen.has(id) }
    }
  }

  // ... or letting pressure reach a job in progress that was shut in, whichever jobs on valves have
  // begun. The package's own have, since they're finished.
  claim if succeeds {
    every holding: Set<Id>, site: Id {
      if may_be_holding(plant, old_plan, holding)
          and (every id in before.schedule.isolations[at].sites { not holding.has(id) })
          and has_job_in_progress(plant, result.after.plan.value, site) {
        stays_shut_in(plant, holding, result.to_reopen, site)
      }
    }
  }

  check_is_ready(before, at)
  network = before.network.value
  own = before.schedule.isolations[at]
  now = before.plan.now else panic("a package is in progress")
  closed = before.schedule.shifts[now.shift].already_closed()
  valves = own.inside(network).union(Set.of(own.valves)).intersection(closed).keys().sorted()

  // Its work will no longer be in the lists, so a valve that it worked on would count as closed.
  var plan = before.plan.value
  plan.hand_back(at)
  plan.take_off_record(network.tags_of(own.sites))

  to_reopen = free_valves(network, plan, valves)
  prove every holding: Set<Id> {
    if may_be_holding(plant, old_plan, holding)
        and (every id in own.sites { not holding.has(id) }) {
      may_be_holding(plant, plan, holding)
    }
  } by {
    prove every id: Id {
      if has_job_in_progress(plant, old_plan, id) {
        own.sites.has(id) or has_job_in_progress(plant, plan, id)
      }
    }
  }

  plan.take_off_record(network.tags_of(to_reopen))
  HandBack {
    after: Analysis.new(before.network, Frozen.of(plan)),
    to_reopen,
    to_keep: valves.filter(id => not to_reopen.has(id)),
  }
}

// Those of `valves` that nothing relies on. `plan` has the package handed back already, since a
// later one that no longer overlaps it may need other valves than it did.
fn free_valves(network: Network, plan: Plan, valves: [Id]) -> List<Id> {
  claim every isolation in isolate_each(network, plan.packages, plan.now?.shift) {
    every id in isolation.valves { not result.has(id) }
  }

  claim every holding: Set<Id>, site: Id {
    if may_be_holding(network, plan, holding) and has_job_in_progress(network, plan, site) {
      stays_shut_in(network, holding, result, site)
    }
  }

  now = plan.now else panic("a package was in progress")
  steps = draw_up(network, plan).shifts[now.shift]
  on_record = valves_on_record(network, plan)
  unneeded = valves.filter(id => steps.unneeded.has(id))

  // Both passes are needed. Jobs on valves join the spaces on either side once they've begun, and
  // if pressure could get into such a space, the first keeps every valve around all of it.
  safe_if_all_begun = safe_to_open(network, steps.already_closed(), unneeded, steps.worked_on)

  // The second covers jobs that haven't begun, and is enough to prove that pressure is kept out.
  // But it only keeps the valves nearest to each job, so by itself it could reopen one at the far
  // side of a joined space.
  free = safe_whichever_have_begun(network, on_record, safe_if_all_begun, steps.worked_on)
  prove every id: Id {
    if has_job_in_progress(network, plan, id) { steps.worked_on.has(id) }
  }

  free
}

fn check_is_ready(analysis: Analysis, at: Size) {
  plan = analysis.plan.value
  reason: NotReady = match analysis.status(at) {
    :done => :done
    _ if not plan.is_in_progress(at) => :not_in_progress
    :empty => :empty
    :not_isolated => :not_isolated
    :close_valves => :valves_to_close
    :isolated if plan.packages[at].has_unfinished_job() => :job_to_finish
    :isolated => return
  }

  fail Refusal.not_ready(at, reason)
}

spec fn has_job_in_progress(network: Network, plan: Plan, id: Id) -> Bool {
  any at, package in plan.packages {
    plan.is_in_progress(at) and any job in package.jobs { network.find(job.tag) == id }
  }
}

// Whether these could be the valves that really hold. They're those on record, apart from any whose
// jobs have begun, and the plan can't tell which have.
spec fn may_be_holding(network: Network, plan: Plan, holding: Set<Id>) -> Bool {
  every id: Id {
    holding.has(id) == is_on_record(network, plan, id)
      or (not holding.has(id) and has_job_in_progress(network, plan, id))
  }
}
