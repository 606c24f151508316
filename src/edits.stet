// What the planner can do to the selected row.
import ./outline { Row }
import ./plan { Job, Plan, Slot, has_same_jobs }

pub type Edit =
  | move_up
  | move_down
  | start_earlier
  | start_later
  | lengthen
  | shorten
  | toggle_finished
  | unplan
  | add_shift
  | delete
  | add_job(Job)
  | rename(Text)
  | nest_in(package: Size)
  | nest_in_new_package
  | gather(unplanned: List<Size>)

pub table Refusal | message: Str {
  blank_name      | "A job or a package needs a name."
  needs_job       | "Select a job first."
  needs_package   | "Select a package first."
  no_companions   | "No unplanned job shares a valve with this package, or is inside it."
  cannot_move     | "That can't move any further."
  too_short       | "A package takes at least one shift."
  shift_in_use    | "Only an empty shift can be deleted, and not the only one."
  needs_item      | "Select a job, a package or a shift first."
}

// Whether the edit is one of those that may not add, remove or change a job.
pub spec fn only_rearranges(change: Edit, row: Row) -> Bool {
  match change {
    :add_job(_) | :toggle_finished => false
    :delete | :rename(_) => row is not :job(_)
    else => true
  }
}

// Whether the job in `slot` has become `job`, and every other job is as it was.
spec fn replaces_job(before: Plan, after: Plan, slot: Slot, job: Job) -> Bool {
  after.packages.size == before.packages.size and every package: Size? {
    if (package else -1) < before.packages.size {
      jobs = before.jobs_in(package)
      after.jobs_in(package)
        == if package == slot.package { jobs.with_item_at(slot.at, job) } else { jobs }
    }
  }
}

// Makes the edit, and returns the row to select next.
pub fn apply(edit plan: Plan, row: Row, change: Edit) -> Row {
  claim if only_rearranges(change, row) { has_same_jobs(plan, old plan) }
  claim if (old plan).is_in_order() { plan.is_in_order() }

  // If the wrong job were marked finished, its valves could be listed for reopening.
  claim if succeeds and row is :job(slot) and change is :toggle_finished | :rename(_) {
    job = (old plan).job(slot)
    changed = if change is :rename(title) {
      Job { ..job, title }
    } else {
      Job { ..job, is_finished: not job.is_finished }
    }

    replaces_job(old plan, plan, slot, changed)
  }

  match change {
    :move_up => if row is :job(slot) {
      move_job_up(edit plan, slot)
    } else {
      move_package_up(edit plan, package_of(row))
    }
    :move_down => if row is :job(slot) {
      move_job_down(edit plan, slot)
    } else {
      move_package_down(edit plan, package_of(row))
    }
    :start_earlier => :package(start_earlier(edit plan, package_of(row)))
    :start_later => :package(start_later(edit plan, package_of(row)))
    :lengthen => change_length(edit plan, row, 1)
    :shorten => change_length(edit plan, row, -1)
    :toggle_finished => {
      plan.change_job(slot_of(row), (edit job) => job.is_finished = not job.is_finished)
      row
    }
    :unplan => if slot_of(row).package is none {
      row
    } else {
      move_to_end(edit plan, slot_of(row), none)
    }
    :add_shift => {
      at = shift_of(plan, row) + 1
      plan.insert_shift(at)
      :shift(at)
    }
    :delete => delete(edit plan, row)
    :add_job(job) => add_job(edit plan, row, job)
    :rename(name) => rename(edit plan, row, name)
    :nest_in(package) => move_to_end(edit plan, slot_of(row), package)
    :nest_in_new_package => :package(start_package(edit plan, slot_of(row)))
    :gather(unplanned) => gather(edit plan, row, unplanned)
  }
}

pub fn slot_of(row: Row) -> Slot {
  :job(slot) = row else fail Refusal.needs_job
  slot
}

// A job stands for its package.
fn package_of(row: Row) -> Size { row.owner() else fail Refusal.needs_package }

// Unplanned jobs come after the last shift.
fn shift_of(plan: Plan, row: Row) -> Size {
  if row is :shift(shift) { return shift }
  if row.owner() is some(at) { plan.packages[at].first_shift } else { plan.shifts.size - 1 }
}

// ## Jobs

// It goes below the selected job, or else at the end of the selected package or the unplanned jobs.
fn add_job(edit plan: Plan, row: Row, job: Job) -> Row {
  if job.title.is_empty() { fail Refusal.blank_name }
  package = row.owner()
  slot = Slot {
    package,
    at: if row is :job(above) { above.at + 1 } else { plan.jobs_in(package).size },
  }

  plan.insert_job(slot, job)
  :job(slot)
}

fn move_job(edit plan: Plan, from: Slot, to: Slot) -> Row {
  plan.move_job(from, to)
  :job(to)
}

fn move_to_end(edit plan: Plan, from: Slot, package: Size?) -> Row {
  others = plan.jobs_in(package).size - if from.package == package { 1 } else { 0 }
  move_job(edit plan, from, Slot { package, at: others })
}

// The first job of a list goes to the end of the one above.
fn move_job_up(edit plan: Plan, slot: Slot) -> Row {
  if slot.at > 0 {
    return move_job(edit plan, slot, Slot { ..slot, at: slot.at - 1 })
  }

  packages_above = slot.package else plan.packages.size
  if packages_above == 0 { fail Refusal.cannot_move }
  move_to_end(edit plan, slot, packages_above - 1)
}

fn move_job_down(edit plan: Plan, slot: Slot) -> Row {
  if slot.at + 1 < plan.jobs_in(slot.package).size {
    return move_job(edit plan, slot, Slot { ..slot, at: slot.at + 1 })
  }

  next = (slot.package else fail Refusal.cannot_move) + 1
  move_job(edit plan, slot, Slot {
    package: if next < plan.packages.size { next } else { none },
    at: 0,
  })
}

// ## Packages

// Makes a package of one job. It starts in the job's shift, or in the last if the job is unplanned.
fn start_package(edit plan: Plan, slot: Slot) -> Size {
  // The new package comes after the job's own, so `slot` still finds the job.
  package = plan.add_package("Around {plan.job(slot).tag}", shift_of(plan, :job(slot)))
  plan.move_job(slot, Slot { package, at: 0 })
  package
}

// Moves these unplanned jobs into the row's package, or into a new one with the row's own job.
fn gather(edit plan: Plan, row: Row, unplanned: [Size]) -> Row {
  if row.owner() is some(package) {
    if unplanned.is_empty() { fail Refusal.no_companions }
    return pull_in(edit plan, package, unplanned)
  }

  own = slot_of(row)
  others =
    unplanned.filter(at => at != own.at).map(at => Size(if at > own.at { at - 1 } else { at }))
  package = start_package(edit plan, own)
  pull_in(edit plan, package, others)
}

// `unplanned` is in ascending order.
fn pull_in(edit plan: Plan, package: Size, unplanned: [Size]) -> Row {
  claim has_same_jobs(plan, old plan)
  claim if (old plan).is_in_order() { plan.is_in_order() }

  end = plan.packages[package].jobs.size
  for at in reverse unplanned {
    plan.move_job(Slot { package: none, at }, Slot { package, at: end })
  }

  :package(package)
}

// The first package of a shift goes to the end of the shift before.
fn move_package_up(edit plan: Plan, at: Size) -> Row {
  if at == 0 or not start_together(plan, at - 1, at) {
    return :package(start_earlier(edit plan, at))
  }

  plan.swap_packages(at - 1, at)
  :package(at - 1)
}

fn move_package_down(edit plan: Plan, at: Size) -> Row {
  if at + 1 == plan.packages.size or not start_together(plan, at, at + 1) {
    return :package(start_later(edit plan, at))
  }

  plan.swap_packages(at, at + 1)
  :package(at + 1)
}

fn start_together(plan: Plan, a: Size, b: Size) -> Bool {
  plan.packages[a].first_shift == plan.packages[b].first_shift
}

fn start_earlier(edit plan: Plan, at: Size) -> Size {
  shift = Size.of(plan.packages[at].first_shift - 1) else fail Refusal.cannot_move
  plan.start_package_in(at, shift)
}

fn start_later(edit plan: Plan, at: Size) -> Size {
  plan.start_package_in(at, plan.packages[at].first_shift + 1)
}

fn change_length(edit plan: Plan, row: Row, shifts: Int) -> Row {
  at = package_of(row)
  last_shift = plan.packages[at].last_shift + shifts
  if last_shift < plan.packages[at].first_shift { fail Refusal.too_short }
  plan.set_last_shift(at, last_shift)
  row
}

// ## Any row

pub fn name_of(plan: Plan, row: Row) -> Text {
  match row {
    :shift(shift) => plan.shifts[shift]
    :package(at) => plan.packages[at].name
    :job(slot) => plan.job(slot).title
    :unplanned => fail Refusal.needs_item
  }
}

fn rename(edit plan: Plan, row: Row, name: Str) -> Row {
  match row {
    :shift(shift) => plan.label_shift(shift, name)
    _ if name.is_empty() => fail Refusal.blank_name
    :package(at) => plan.rename_package(at, name)
    :job(slot) => plan.change_job(slot, (edit job) => job.title = name)
    :unplanned => fail Refusal.needs_item
  }

  row
}

fn delete(edit plan: Plan, row: Row) -> Row {
  match row {
    :shift(shift) => {
      if not plan.remove_shift(shift) { fail Refusal.shift_in_use }
      :shift(min(shift, plan.shifts.size - 1))
    }
    :package(at) => {
      shift = plan.packages[at].first_shift
      plan.dissolve_package(at)
      :shift(shift)
    }
    :job(slot) => {
      _ = plan.remove_job(slot)
      if slot.at < plan.jobs_in(slot.package).size { return row }
      if slot.at > 0 { return :job(Slot { ..slot, at: slot.at - 1 }) }
      if slot.package is some(at) { :package(at) } else { :unplanned }
    }
    :unplanned => fail Refusal.needs_item
  }
}
