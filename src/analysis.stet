// A plan with all that follows from it. It's made again after each edit, so no part is ever stale.
import ./grouping { Grouping }
import ./network { Network }
import ./plan { Plan }
import ./schedule { Schedule, draw_up }
import ./standby { Flags, check_shift }

pub type Analysis {
  pub readonly network: Frozen<Network>,
  pub readonly plan: Frozen<Plan>,
  pub readonly schedule: Schedule,
  // These are by shift.
  pub readonly flags: List<Flags>,
  pub readonly grouping: Grouping,
}

pub fn Analysis.new(take network: Frozen<Network>, take plan: Frozen<Plan>) -> Analysis {
  schedule = draw_up(network.value, plan.value)
  flags = List.filled_by(
    plan.shifts.size,
    shift => check_shift(network.value, plan.value, schedule, shift),
  )
  grouping = Grouping.new(network.value, plan.value)
  Analysis { network, plan, schedule, flags, grouping }
}

pub type Status = empty | isolated | not_isolated

pub fn Analysis.status(self, package: Size) -> Status {
  claim if result == :isolated { @schedule.isolations[package].is_complete() }

  if @plan.packages[package].jobs.is_empty() { return :empty }
  if @schedule.isolations[package].is_complete() { :isolated } else { :not_isolated }
}

// The packages that can't be isolated.
pub fn Analysis.open_packages(self) -> List<Size> {
  var open = List<Size>()
  for package in 0..@plan.packages.size {
    if @status(package) == :not_isolated { open.push(package) }
  }

  open
}

pub fn Analysis.problem_count(self) -> Int {
  @open_packages().size + @flags.sum(flags => flags.clashes.size)
}

pub fn Analysis.is_flagged(self, package: Size) -> Bool {
  @flags.any(flags => flags.clashes.any(clash => clash.packages.has(package)))
}

pub fn Analysis.closures(self) -> Int { @schedule.shifts.sum(steps => steps.to_close.size) }
pub fn Analysis.closures_apart(self) -> Int { @grouping.closures_apart(@plan.planned_jobs()) }
