// A plan with all that follows from it. It's made again after each edit, so no part is ever stale.
import ./grouping { Grouping }
import ./network { Id, Network, PumpPair }
import ./plan { Job, Plan }
import ./reach { Route }
import ./schedule { Schedule, draw_up, is_on_record, pressure_is_kept_out }
import ./service { can_run, stays_stopped }
import ./standby { PumpWarnings, blocked_in, check_shift, names_enough }

pub type Analysis {
  pub readonly network: Frozen<Network>,
  pub readonly plan: Frozen<Plan>,
  pub readonly schedule: Schedule,
  // These are by shift.
  pub readonly pump_warnings: List<PumpWarnings>,
  pub readonly grouping: Grouping,
}
  claim @schedule.isolations.size == @plan.packages.size
  claim @schedule.shifts.size == @plan.shifts.size, @pump_warnings.size == @plan.shifts.size

  // What's proved of `draw_up` and `check_shift` holds for this analysis's own plan.
  claim draw_up(@network.value, @plan.value) returns _
  claim identical(@schedule, draw_up(@network.value, @plan.value))
  claim every shift, warnings in @pump_warnings {
    check_shift(@network.value, @plan.value, @schedule, shift) returns _
      and warnings == check_shift(@network.value, @plan.value, @schedule, shift)
  }

pub fn Analysis.new(take network: Frozen<Network>, take plan: Frozen<Plan>) -> Analysis {
  claim identical(result.network, old network), identical(result.plan, old plan)

  schedule = draw_up(network.value, plan.value)
  pump_warnings = List.filled_by(
    plan.shifts.size,
    shift => check_shift(network.value, plan.value, schedule, shift),
  )
  grouping = Grouping.new(network.value, plan.value)
  Analysis { network, plan, schedule, pump_warnings, grouping }
}

pub type Status = done | empty | isolated | close_valves | not_isolated

// Whether the package isn't done, and has jobs and a pressure source that no valve shuts out.
pub spec fn Analysis.is_open_to_pressure(self, package: Size) -> Bool {
  package < @plan.packages.size
    and not @plan.value.is_done(package)
    and @plan.packages[package].jobs.size > 0
    and @schedule.isolations[package].open_sources.size > 0
}

// Whether no package is open to pressure, and no shift stops both pumps of a pair.
pub spec fn Analysis.has_no_flags(self) -> Bool {
  (every package in 0..@plan.packages.size { not @is_open_to_pressure(package) })
    and every warnings in @pump_warnings { warnings.clashes.size == 0 }
}

// Whether all of the package's valves are on record as closed, and none is being worked on now.
pub spec fn Analysis.has_valves_closed(self, package: Size) -> Bool {
  package < @plan.packages.size and every id in @schedule.isolations[package].valves {
    is_on_record(@network.value, @plan.value, id) and every shift, steps in @schedule.shifts {
      if @plan.value.is_current(shift) { not steps.worked_on.has(id) }
    }
  }
}

// Whether the package is in progress and could be isolated, but isn't yet.
pub spec fn Analysis.has_valves_to_close(self, package: Size) -> Bool {
  package < @plan.packages.size
    and @plan.value.is_in_progress(package)
    and @plan.packages[package].jobs.size > 0
    and not @is_open_to_pressure(package)
    and not @has_valves_closed(package)
}

pub spec fn Analysis.is_all_clear(self) -> Bool {
  @has_no_flags() and every package in 0..@plan.packages.size { not @has_valves_to_close(package) }
}

// The valves that the current shift needs, and that aren't on record.
pub fn Analysis.close_now(self) -> [Id] {
  if @plan.now is some(now) { @schedule.shifts[now.shift].to_close } else { [] }
}

pub fn Analysis.status(self, package: Size) -> Status {
  claim (result == :isolated)
    == (@plan.packages[package].jobs.size > 0
      and not @plan.value.is_done(package)
      and not @is_open_to_pressure(package)
      and if @plan.value.is_in_progress(package) { @has_valves_closed(package) })
  claim (result == :not_isolated) == @is_open_to_pressure(package)
  claim (result == :close_valves) == @has_valves_to_close(package)

  isolation = @schedule.isolations[package]
  if @plan.value.is_done(package) { return :done }
  if @plan.packages[package].jobs.is_empty() { return :empty }
  if not isolation.is_complete() { return :not_isolated }
  is_still_to_close =
    @plan.value.is_in_progress(package) and isolation.valves.any(id => @close_now().has(id))
  if is_still_to_close { :close_valves } else { :isolated }
}

// The packages that are marked NOT ISOLATED.
pub fn Analysis.packages_open_to_pressure(self) -> List<Size> {
  claim every package: Size { result.has(package) == @is_open_to_pressure(package) }

  var found = List<Size>()
  for package in 0..@plan.packages.size {
    if @status(package) == :not_isolated { found.push(package) }
  }

  found
}

// The packages that are marked CLOSE VALVES.
pub fn Analysis.packages_with_valves_to_close(self) -> List<Size> {
  claim every package: Size { result.has(package) == @has_valves_to_close(package) }

  var found = List<Size>()
  for package in 0..@plan.packages.size {
    if @status(package) == :close_valves { found.push(package) }
  }

  found
}

pub spec fn Analysis.is_open_to_pressure_now(self, package: Size) -> Bool {
  @is_open_to_pressure(package) and @plan.value.is_in_progress(package)
}

pub fn Analysis.packages_open_to_pressure_now(self) -> List<Size> {
  claim every package: Size { result.has(package) == @is_open_to_pressure_now(package) }

  @packages_open_to_pressure().filter(package => @plan.value.is_in_progress(package))
}

pub fn Analysis.flag_count(self) -> Int {
  claim (result == 0) == @has_no_flags()

  @packages_open_to_pressure().size + @pump_warnings.sum(warnings => warnings.clashes.size)
}

pub fn Analysis.is_flagged(self, package: Size) -> Bool {
  claim result == any warnings in @pump_warnings {
    any clash in warnings.clashes { clash.packages.has(package) }
  }

  @pump_warnings.any(warnings => warnings.clashes.any(clash => clash.packages.has(package)))
}

pub fn Analysis.closures(self) -> Int { @schedule.shifts.sum(steps => steps.to_close.size) }
pub fn Analysis.closures_apart(self) -> Int { @grouping.closures_apart(@plan.planned_jobs()) }

// The harm that must never happen, for any analysis that the screen or the draft can be given:
// pressure reaching a job of a package that it calls isolated.
pub proof fn isolated_means_safe(
  analysis: Analysis,
  at: Size,
  job: Job,
  shift: Size,
  route: Route,
) {
  spec network = analysis.network.value
  spec plan = analysis.plan.value

  require at < plan.packages.size, plan.packages[at].jobs.has(job), plan.packages[at].is_in(shift)
  require not plan.is_past(shift), not plan.is_done(at), not analysis.is_open_to_pressure(at)
  require route.follows(network, :either_way)
  require route.start() is some(site) and network.find(job.tag) == site
  require route.end() is some(source) and network.has_pressure(source)

  claim any id in route.items {
    network.is_valve(id)
      and analysis.schedule.shifts[shift].closed.has(id)
      and not analysis.schedule.shifts[shift].worked_on.has(id)
      and (job.is_finished
        or every steps in analysis.schedule.shifts { not steps.to_reopen.has(id) })
  }

  // This applies because the analysis holds the schedule of its own plan.
  pressure_is_kept_out(network, plan, at, job, shift, route)
}

// The other harm: a shift's packages stopping both pumps of a pair without a flag. `blocked` is any
// of their valves and sites.
pub proof fn stopped_pumps_are_flagged(
  analysis: Analysis,
  shift: Size,
  pair: PumpPair,
  blocked: Set<Id>,
) {
  spec network = analysis.network.value
  spec plan = analysis.plan.value

  require shift < plan.shifts.size, not plan.is_past(shift), network.pump_pairs.has(pair)
  require every id in blocked {
    any at, package in plan.packages {
      package.is_in(shift)
        and not plan.is_done(at)
        and (analysis.schedule.isolations[at].valves.has(id)
          or any job in package.jobs { network.find(job.tag) == id })
    }
  }

  require not can_run(network, blocked, pair.duty), not can_run(network, blocked, pair.standby)

  claim any clash in analysis.pump_warnings[shift].clashes {
    clash.pair == pair and names_enough(network, plan, analysis.schedule, shift, clash)
  }

  all = blocked_in(analysis.schedule.shifts[shift])
  stays_stopped(network, blocked, all, pair.duty)
  stays_stopped(network, blocked, all, pair.standby)
}
