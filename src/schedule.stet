// Turns a plan into an isolation for each package, and lists of valves for each shift.
//
// A valve stays closed from the first shift that needs it to the last, so it's closed only once,
// unless it's worked on in between.
// Once the shutdown is under way, the lists start from the valves on record, and the past has none.
import ./isolation { Isolation, shuts_out, surround, usable_valves }
import ./network { Id, Network }
import ./plan { Job, Package, Plan }
import ./reach { Route }

// There's an isolation for each of the plan's packages, and steps for each of its shifts.
pub data Schedule {
  isolations: List<Isolation>,
  shifts: List<Steps>,
  // For each valve that can't be reopened yet, the unfinished packages that it's waiting for.
  holds: Map<Id, List<Size>>,
}

// The lists are in the network's order.
pub data Steps {
  to_close: List<Id> = [],

  // How things stand during the shift.
  closed: Set<Id> = Set(),
  worked_on: Set<Id> = Set(),
  // The closed valves that only a later shift needs.
  kept_for_later: Set<Id> = Set(),
  // The valves on record that no package needs.
  unneeded: Set<Id> = Set(),

  // At the end of the shift, a closed valve is needed later, or else is waiting for work to finish
  // or for the current shift's other valves to be closed, or else is free.
  to_carry: List<Id> = [],
  to_hold: List<Id> = [],
  to_reopen: List<Id> = [],
}

// The closed valves that the shift doesn't have to close. In the current shift, they're those on
// record that aren't being worked on.
pub fn Steps.already_closed(self) -> Set<Id> { @closed.difference(Set.of(@to_close)) }

// Every job's tag has to be in the network, and so does every tag on record.
pub fn draw_up(network: Network, plan: Plan) -> Schedule {
  claim result.isolations.size == plan.packages.size, result.shifts.size == plan.shifts.size

  // The record makes no difference to any package's valves.
  claim result.isolations == isolate_each(network, plan.packages, plan.now?.shift)

  // A package is isolated only if every path from a pressure source crosses one of its valves.
  claim every at, package in plan.packages {
    plan.is_done(at) or protects(network, package, result.isolations[at])
  }

  // Those valves are closed in each of its shifts that isn't past, and nobody is working on them
  // then.
  claim every shift, steps in result.shifts {
    every at, package in plan.packages {
      if package.first_shift <= shift <= package.last_shift and not plan.is_past(shift) {
        steps.covers(result.isolations[at])
      }
    }
  }

  claim every steps in result.shifts { steps.is_consistent() }

  claim every shift, steps in result.shifts {
    if plan.is_past(shift) {
      every id: Id { not steps.blocks(id) }
    }
  }

  // Nothing else is closed or worked on, apart from valves that are kept for a later package, and
  // those on record in the current shift.
  claim every shift, steps in result.shifts {
    steps.is_needed(plan.packages, result.isolations, shift)
      and every id in steps.unneeded { plan.is_current(shift) and is_on_record(network, plan, id) }
  }

  // The crew is told to close a valve only in a shift whose own work needs it.
  claim every shift, steps in result.shifts {
    every id in steps.to_close { is_needed_in(plan.packages, result.isolations, shift, id) }
  }

  // A valve that's carried over stays closed, even through an idle shift, until it's worked on.
  claim every shift in 1..result.shifts.size {
    every id in result.shifts[shift - 1].to_carry { result.shifts[shift].blocks(id) }
  }

  // A valve is called unneeded only if no package has it.
  claim every steps in result.shifts {
    every isolation in result.isolations {
      every id in isolation.valves { not steps.unneeded.has(id) }
    }
  }

  // A valve counts as closed only if the crew is told to close it, or was told to leave it closed.
  // In the current shift, only the record can say that it's closed already.
  claim every shift, steps in result.shifts {
    every id in steps.closed {
      steps.to_close.has(id)
        or if plan.is_current(shift) {
          is_on_record(network, plan, id)
        } else {
          shift > 0 and result.shifts[shift - 1].to_carry.has(id)
        }
    }
  }

  // The current shift forgets no valve on record, and reopens none while it has others to close.
  claim every shift, steps in result.shifts {
    if plan.is_current(shift) {
      every id: Id {
        if is_on_record(network, plan, id) {
          steps.blocks(id)
            and not steps.to_close.has(id)
            and (steps.to_close.size == 0 or not steps.to_reopen.has(id))
        }
      }
    }
  }

  // No shift lists a valve for reopening while an unfinished job relies on it.
  claim every at, package in plan.packages {
    if any job in package.jobs { not job.is_finished } {
      every steps in result.shifts {
        every id in result.isolations[at].valves { not steps.to_reopen.has(id) }
      }
    }
  }

  // If a later package works on one of those valves, its own valves aren't reopened either.
  claim every earlier in 0..plan.packages.size, later in earlier + 1..plan.packages.size {
    if plan.packages[earlier].has_unfinished_job()
        and works_on_valve(result.isolations[later], result.isolations[earlier]) {
      every steps in result.shifts {
        every id in result.isolations[later].valves { not steps.to_reopen.has(id) }
      }
    }
  }

  isolations = isolate_each(network, plan.packages, plan.now?.shift)
  holds = find_holds(plan.packages, isolations)
  var shifts = List<Steps>()
  for shift in 0..plan.shifts.size {
    invariant shifts.size == shift
    invariant if shift > 0 {
      every id in shifts[shift - 1].to_carry {
        is_needed_after(plan.packages, isolations, shift - 1, id)
      }
    }

    carried_in = if plan.is_current(shift) {
      valves_on_record(network, plan)
    } else if shift > 0 {
      Set.of(shifts[shift - 1].to_carry)
    } else {
      Set<Id>()
    }

    shifts.push(
      if plan.is_past(shift) {
        Steps {}
      } else {
        steps_for(plan, isolations, holds, shift, carried_in)
      }
    )
  }

  Schedule { isolations, shifts, holds }
}

pub spec fn is_on_record(network: Network, plan: Plan, id: Id) -> Bool {
  id < network.items.size and plan.record().has(network.items[id].tag)
}

pub fn valves_on_record(network: Network, plan: Plan) -> Set<Id> {
  claim every id: Id { result.has(id) == is_on_record(network, plan, id) }

  Set.of(
    plan.record().map(tag => network.find(tag) else panic("the record is checked as it's loaded"))
  )
}

// The valves that the shifts before this one kept closed at their ends. Those in `holds` wait for
// unfinished work, and the rest only for the current shift's other valves to be put on record.
pub fn Schedule.left_closed(self, shift: Size) -> Set<Id> {
  require shift <= @shifts.size
  claim every id: Id {
    result.has(id) == any past in 0..shift { @shifts[past].to_hold.has(id) }
  }

  var valves = Set<Id>()
  for past in 0..shift { valves.extend(@shifts[past].to_hold) }
  valves
}

// The harm that must never happen, from the crew's side: pressure reaching a job that was called
// isolated. Every path has a closed valve that nobody is working on, and while the job is
// unfinished, no shift says to reopen it.
pub proof fn pressure_is_kept_out(
  network: Network,
  plan: Plan,
  at: Size,
  job: Job,
  shift: Size,
  route: Route,
) {
  require at < plan.packages.size, plan.packages[at].jobs.has(job), plan.packages[at].is_in(shift)
  require not plan.is_past(shift), not plan.is_done(at), route.follows(network, :either_way)
  require route.start() is some(site) and network.find(job.tag) == site
  require route.end() is some(source) and network.has_pressure(source)
  claim if draw_up(network, plan) returns schedule {
    if schedule.isolations[at].is_complete() {
      any id in route.items {
        network.is_valve(id)
          and schedule.shifts[shift].closed.has(id)
          and not schedule.shifts[shift].worked_on.has(id)
          and (job.is_finished or every steps in schedule.shifts { not steps.to_reopen.has(id) })
      }
    }
  }
}

spec fn protects(network: Network, package: Package, isolation: Isolation) -> Bool {
  (every id in isolation.valves { network.is_valve(id) })
    and every job in package.jobs {
      network.find(job.tag) is some(site) and isolation.sites.has(site)
    }
    and if isolation.is_complete() {
      every site in isolation.sites { shuts_out(network, isolation.valves, site) }
    }
}

spec fn Steps.covers(self, isolation: Isolation) -> Bool {
  (every id in isolation.valves { @closed.has(id) })
    and every id in isolation.sites { @worked_on.has(id) }
}

pub spec fn Steps.blocks(self, id: Id) -> Bool { @closed.has(id) or @worked_on.has(id) }

// Whether the package is a reason why the item is closed or worked on in this shift.
pub spec fn Steps.blocks_for(
  self,
  package: Package,
  isolation: Isolation,
  shift: Int,
  id: Id,
) -> Bool {
  if package.first_shift > shift { return isolation.valves.has(id) and @kept_for_later.has(id) }
  shift <= package.last_shift and (isolation.valves.has(id) or isolation.sites.has(id))
}

pub spec fn Steps.is_needed(
  self,
  packages: [Package],
  isolations: [Isolation],
  shift: Int,
) -> Bool {
  isolations.size == packages.size and every id: Id {
    if @blocks(id) and not @unneeded.has(id) {
      any at in 0..packages.size { @blocks_for(packages[at], isolations[at], shift, id) }
    }
  }
}

spec fn is_needed_in(packages: [Package], isolations: [Isolation], shift: Int, valve: Id) -> Bool {
  isolations.size == packages.size
    and any at, package in packages { package.is_in(shift) and isolations[at].valves.has(valve) }
}

spec fn is_needed_after(
  packages: [Package],
  isolations: [Isolation],
  shift: Int,
  valve: Id,
) -> Bool {
  isolations.size == packages.size and any at, package in packages {
    package.last_shift > shift and isolations[at].valves.has(valve)
  }
}

// Each closed valve is listed at the shift's end, either to stay closed or to reopen, and none is
// being worked on.
spec fn Steps.is_consistent(self) -> Bool {
  every id: Id {
    @closed.has(id) == (@to_carry.has(id) or @to_hold.has(id) or @to_reopen.has(id))
      and not (@to_reopen.has(id) and (@to_carry.has(id) or @to_hold.has(id)))
      and not ((@closed.has(id) or @unneeded.has(id)) and @worked_on.has(id))
  }
}

spec fn works_on_valve(work: Isolation, other: Isolation) -> Bool {
  any id in work.sites { other.valves.has(id) }
}

// Whether no package works on another's valves while they're in use.
spec fn leave_valves_alone(packages: [Package], isolations: [Isolation]) -> Bool {
  every a in 0..isolations.size, b in 0..isolations.size {
    if packages[a].overlaps(packages[b]) {
      every id in isolations[a].valves { not isolations[b].sites.has(id) }
    }
  }
}

pub fn site_of(network: Network, job: Job) -> Id {
  claim network.find(job.tag) == result

  network.find(job.tag) else panic("a job's tag is checked when it's added or loaded")
}

// A package keeps the same valves from start to end, so it does without any valve that's worked on
// in one of its shifts, even a past one. A done package has no valves or sites.
pub fn isolate_each(
  network: Network,
  packages: [Package],
  current_shift: Size?,
) -> List<Isolation> {
  claim result.size == packages.size
  claim every at, package in packages {
    if package.is_done_as_of(current_shift) {
      result[at].valves.size == 0
    } else {
      protects(network, package, result[at])
    }
  }

  claim leave_valves_alone(packages, result)

  sites = packages.map(package => package.jobs.map(job => site_of(network, job)))
  var isolations = List<Isolation>()
  for at, package in packages {
    invariant isolations.size == at
    invariant every a in 0..at {
      if packages[a].is_done_as_of(current_shift) {
        isolations[a].sites.size == 0 and isolations[a].valves.size == 0
      } else {
        isolations[a].sites == sites[a] and protects(network, packages[a], isolations[a])
      }
    }

    invariant every a in 0..at, b in 0..packages.size {
      if packages[a].overlaps(packages[b]) {
        every id in isolations[a].valves { not sites[b].has(id) }
      }
    }

    if package.is_done_as_of(current_shift) {
      isolations.push(Isolation { sites: [], valves: [], open_sources: [], passed_valves: [] })
      continue
    }

    worked_on = union_of(sites, other => other == at or package.overlaps(packages[other]))
    isolations.push(surround(network, usable_valves(network, worked_on), sites[at]))
  }

  isolations
}

// The union of the lists whose positions are wanted.
fn union_of(lists: [List<Id>], is_wanted: fn(Size) -> Bool) -> Set<Id> {
  claim every id: Id {
    result.has(id) == any at in 0..lists.size { is_wanted(at) and lists[at].has(id) }
  }

  var ids = Set<Id>()
  for at, list in lists {
    if is_wanted(at) { ids.extend(list) }
  }

  ids
}

// If a package overruns and a later one works on one of its valves, that valve may be left open.
// Only the later package's valves keep the pressure out then, so they wait for the first one too.
fn find_holds(packages: [Package], isolations: [Isolation]) -> Map<Id, List<Size>> {
  require isolations.size == packages.size
  claim every at, package in packages {
    if package.has_unfinished_job() {
      every id in isolations[at].valves { result.has(id) }
    }
  }

  claim every earlier in 0..packages.size, later in earlier + 1..packages.size {
    if packages[earlier].has_unfinished_job()
        and works_on_valve(isolations[later], isolations[earlier]) {
      every id in isolations[later].valves { result.has(id) }
    }
  }

  var holds = Map<Id, List<Size>>()
  for at, package in packages {
    invariant every _, waiting in holds { waiting.size > 0 }
    invariant every done in 0..at {
      if packages[done].has_unfinished_job() {
        every id in isolations[done].valves { holds.has(id) }
      }
    }

    invariant every earlier in 0..at, later in earlier + 1..at {
      if packages[earlier].has_unfinished_job()
          and works_on_valve(isolations[later], isolations[earlier]) {
        every id in isolations[later].valves { holds.has(id) }
      }
    }

    var awaited = List<Size>()
    for site in isolations[at].sites { awaited.extend(holds.get(site) else []) }
    prove every site in isolations[at].sites {
      if holds.has(site) { awaited.size > 0 }
    }

    if package.has_unfinished_job() { awaited.push(at) }
    if not awaited.is_empty() { hold(edit holds, isolations[at].valves, awaited) }
  }

  holds
}

fn hold(edit holds: Map<Id, List<Size>>, valves: [Id], awaited: [Size]) {
  require not awaited.is_empty()
  proved require every _, waiting in holds { waiting.size > 0 }
  claim every _, waiting in holds { waiting.size > 0 }
  claim every id: Id { holds.has(id) == ((old holds).has(id) or valves.has(id)) }

  for id in valves {
    edit packages = holds.get_or_insert(id, [])
    for package in awaited { packages.push_unique(package) }
  }
}

// `carried_in` has the valves that are closed as the shift starts, which for the current shift are
// those on record. One that the shift works on no longer counts as closed.
fn steps_for(
  plan: Plan,
  isolations: [Isolation],
  holds: Map<Id, List<Size>>,
  shift: Size,
  carried_in: Set<Id>,
) -> Steps {
  require isolations.size == plan.packages.size
  proved require leave_valves_alone(plan.packages, isolations)
  proved require plan.is_current(shift)
    or every id in carried_in { is_needed_after(plan.packages, isolations, shift - 1, id) }

  claim every id in result.to_carry { is_needed_after(plan.packages, isolations, shift, id) }
  claim every id in result.to_close { is_needed_in(plan.packages, isolations, shift, id) }
  claim every id in carried_in { result.blocks(id) }
  claim every at, package in plan.packages {
    if package.is_in(shift) { result.covers(isolations[at]) }
  }

  claim result.is_consistent(), result.is_needed(plan.packages, isolations, shift)
  claim every id in result.unneeded { plan.is_current(shift) and carried_in.has(id) }
  claim every at, package in plan.packages {
    if package.last_shift >= shift {
      every id in isolations[at].valves { not result.unneeded.has(id) }
    }
  }

  claim every id: Id {
    result.to_close.has(id) == (result.closed.has(id) and not carried_in.has(id))
  }

  claim every id in result.to_reopen { not holds.has(id) }
  claim if plan.is_current(shift) {
    every id in carried_in { result.to_close.size == 0 or not result.to_reopen.has(id) }
  }

  packages = plan.packages
  valves = isolations.map(isolation => isolation.valves)
  needed_now = union_of(valves, at => packages[at].is_in(shift))
  needed_later = union_of(valves, at => packages[at].last_shift > shift)
  worked_on =
    union_of(isolations.map(isolation => isolation.sites), at => packages[at].is_in(shift))
  prove every id in needed_now { not worked_on.has(id) }
  prove every id in needed_now { is_needed_in(packages, isolations, shift, id) }
  prove every id in needed_later { is_needed_after(packages, isolations, shift, id) }
  prove every id: Id {
    if is_needed_after(packages, isolations, shift - 1, id) {
      needed_now.has(id) or needed_later.has(id)
    }
  } by {
    prove every at, package in packages {
      if package.last_shift >= shift and isolations[at].valves.has(id) {
        valves[at].has(id) and (package.is_in(shift) or package.last_shift > shift)
      }
    }
  }

  is_current = plan.is_current(shift)
  kept = carried_in.difference(worked_on)
  closed = kept.union(needed_now)
  in_order = closed.keys().sorted()
  prove every id: Id { in_order.has(id) == closed.has(id) }
  to_close = in_order.filter(id => not carried_in.has(id))
  only_kept = kept.difference(needed_now)
  unneeded = only_kept.difference(needed_later)
  kept_for_later = only_kept.intersection(needed_later)
  prove every id in unneeded { is_current and carried_in.has(id) }
  prove every id in closed {
    needed_now.has(id) or kept_for_later.has(id) or unneeded.has(id)
  }

  prove every id in kept_for_later {
    any at in 0..packages.size {
      packages[at].first_shift > shift and isolations[at].valves.has(id)
    }
  }

  // Until the new valves are closed, those on record may be all that keeps the pressure out.
  pinned = if is_current and not to_close.is_empty() { carried_in } else { Set<Id>() }
  Steps {
    to_close,
    closed,
    worked_on,
    kept_for_later,
    unneeded,
    to_carry: in_order.filter(id => needed_later.has(id)),
    to_hold: in_order.filter(id => not needed_later.has(id) and (holds.has(id) or pinned.has(id))),
    to_reopen: in_order.filter(
      id => not needed_later.has(id) and not holds.has(id) and not pinned.has(id)
    ),
  }
}
