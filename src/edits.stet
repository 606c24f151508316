// What the planner can do to the selected row.
import ./outline { Row }
import ./plan { Job, Plan, Slot, has_same_jobs }
import ./refusal { Refusal }

pub type Edit =
  | move_up
  | move_down
  | start_earlier
  | start_later
  | lengthen
  | shorten
  | toggle_finished
  | unplan
  | add_shift
  | delete
  | add_job(Job)
  | rename(Text)
  | nest_in(package: Size)
  | nest_in_new_package
  | group(unplanned: List<Size>)

// Whether the edit is one of those that may not add, remove or change a job.
pub spec fn only_rearranges(change: Edit, row: Row) -> Bool {
  match change {
    :add_job(_) | :toggle_finished => false
    :delete | :rename(_) => row is not :job(_)
    else => true
  }
}

// Whether the job in `slot` has become `job`, and every other job is as it was.
spec fn replaces_job(before: Plan, after: Plan, slot: Slot, job: Job) -> Bool {
  after.packages.size == before.packages.size and every package: Size? {
    if (package else -1) < before.packages.size {
      jobs = before.jobs_in(package)
      after.jobs_in(package)
        == if package == slot.package { jobs.with_item_at(slot.at, job) } else { jobs }
    }
  }
}

// Makes the edit, and returns the row to select next.
pub fn apply(edit plan: Plan, row: Row, change: Edit) -> Row {
  claim if only_rearranges(change, row) { has_same_jobs(plan, old plan) }
  claim if (old plan).is_in_order() { plan.is_in_order() }

  // No edit changes the current shift or the record, or puts an unfinished job in the past.
  claim plan.now == (old plan).now
  claim if (old plan).leaves_no_work_behind() { plan.leaves_no_work_behind() }

  // If the wrong job were marked finished, its valves could be listed for reopening.
  claim if succeeds and row is :job(slot) and change is :toggle_finished | :rename(_) {
    job = (old plan).job(slot)
    changed = if change is :rename(title) {
      Job { ..job, title }
    } else {
      Job { ..job, is_finished: not job.is_finished }
    }

    replaces_job(old plan, plan, slot, changed)
  }

  if change is not :rename(_) { check_not_done(plan, row.owner()) }
  match change {
    :move_up => if row is :job(slot) {
      move_job_up(edit plan, slot)
    } else {
      move_package_up(edit plan, package_of(row))
    }
    :move_down => if row is :job(slot) {
      move_job_down(edit plan, slot)
    } else {
      move_package_down(edit plan, package_of(row))
    }
    :start_earlier => :package(start_earlier(edit plan, package_of(row)))
    :start_later => :package(start_later(edit plan, package_of(row)))
    :lengthen => change_length(edit plan, row, 1)
    :shorten => change_length(edit plan, row, -1)
    :toggle_finished => {
      plan.change_job(slot_of(row), (edit job) => job.is_finished = not job.is_finished)
      row
    }
    :unplan => if slot_of(row).package is none {
      row
    } else {
      move_to_end(edit plan, slot_of(row), none)
    }
    :add_shift => {
      at = shift_of(plan, row) + 1
      if at < plan.next_shift() { fail Refusal.before_now }
      plan.insert_shift(at)
      :shift(at)
    }
    :delete => delete(edit plan, row)
    :add_job(job) => add_job(edit plan, row, job)
    :rename(name) => rename(edit plan, row, name)
    :nest_in(package) => move_to_end(edit plan, slot_of(row), package)
    :nest_in_new_package => :package(start_package(edit plan, slot_of(row)))
    :group(unplanned) => group(edit plan, row, unplanned)
  }
}

pub fn slot_of(row: Row) -> Slot {
  :job(slot) = row else fail Refusal.needs_job
  slot
}

// A job stands for its package.
pub fn package_of(row: Row) -> Size { row.owner() else fail Refusal.needs_package }

// Unplanned jobs come after the last shift.
fn shift_of(plan: Plan, row: Row) -> Size {
  if row is :shift(shift) { return shift }
  if row.owner() is some(at) { plan.shown_in(at) } else { plan.shifts.size - 1 }
}

// ## What can't change once under way

pub fn check_not_done(plan: Plan, package: Size?) {
  if package is some(at) and plan.is_done(at) { fail Refusal.done }
}

pub fn check_can_leave(plan: Plan, slot: Slot) {
  check_not_done(plan, slot.package)
  if slot.package is some(at) and plan.is_in_progress(at) { fail Refusal.job_in_progress }
}

fn check_not_in_progress(plan: Plan, at: Size) {
  if plan.is_in_progress(at) { fail Refusal.in_progress }
}

// Where a package in progress was before an edit, given the rows that were selected before and
// after. It only gets a new number by being the one that's moved, or by changing places with that.
pub fn position_before(at: Size, row: Row, next_row: Row) -> Size {
  (some(from), :package(to)) = (row.owner(), next_row) else return at
  if at == to { from } else if at == from { to } else { at }
}

// A done package can lie between two that are in progress, though it's shown in an earlier shift.
fn package_above(plan: Plan, at: Size) -> Size? {
  for above in reverse 0..at {
    if not plan.is_done(above) { return above }
  }

  none
}

fn package_below(plan: Plan, at: Size) -> Size? {
  for below in at + 1..plan.packages.size {
    if not plan.is_done(below) { return below }
  }

  none
}

// ## Jobs

// It goes below the selected job, or else at the end of the selected package or the unplanned jobs.
fn add_job(edit plan: Plan, row: Row, job: Job) -> Row {
  if job.title.is_empty() { fail Refusal.blank_name }
  package = row.owner()
  slot = Slot {
    package,
    at: if row is :job(above) { above.at + 1 } else { plan.jobs_in(package).size },
  }

  plan.insert_job(slot, job)
  :job(slot)
}

fn move_job(edit plan: Plan, from: Slot, to: Slot) -> Row {
  claim if (old plan).leaves_no_work_behind() { plan.leaves_no_work_behind() }

  if to.package != from.package { check_can_leave(plan, from) }
  check_not_done(plan, to.package)
  plan.move_job(from, to)
  :job(to)
}

fn move_to_end(edit plan: Plan, from: Slot, package: Size?) -> Row {
  others = plan.jobs_in(package).size - if from.package == package { 1 } else { 0 }
  move_job(edit plan, from, Slot { package, at: others })
}

// The first job of a list goes to the end of the one above.
fn move_job_up(edit plan: Plan, slot: Slot) -> Row {
  claim if (old plan).leaves_no_work_behind() { plan.leaves_no_work_behind() }

  if slot.at > 0 {
    return move_job(edit plan, slot, Slot { ..slot, at: slot.at - 1 })
  }

  above = package_above(plan, slot.package else plan.packages.size) else fail Refusal.cannot_move
  move_to_end(edit plan, slot, above)
}

fn move_job_down(edit plan: Plan, slot: Slot) -> Row {
  claim if (old plan).leaves_no_work_behind() { plan.leaves_no_work_behind() }

  if slot.at + 1 < plan.jobs_in(slot.package).size {
    return move_job(edit plan, slot, Slot { ..slot, at: slot.at + 1 })
  }

  below = package_below(plan, slot.package else fail Refusal.cannot_move)
  move_job(edit plan, slot, Slot { package: below, at: 0 })
}

// ## Packages

// Makes a package of one job. It starts in the job's shift, or in the last if the job is unplanned,
// but never in one that has started.
fn start_package(edit plan: Plan, slot: Slot) -> Size {
  claim if (old plan).leaves_no_work_behind() { plan.leaves_no_work_behind() }
  claim if succeeds { not plan.is_done(result) }

  check_can_leave(plan, slot)
  shift = max(shift_of(plan, :job(slot)), plan.next_shift())
  if shift == plan.shifts.size { plan.insert_shift(shift) }

  // The new package comes after the job's own, so `slot` still finds the job.
  package = plan.add_package("Around {plan.job(slot).tag}", shift)
  plan.move_job(slot, Slot { package, at: 0 })
  package
}

// Moves these unplanned jobs into the row's package, or into a new one with the row's own job.
fn group(edit plan: Plan, row: Row, unplanned: [Size]) -> Row {
  if row.owner() is some(package) {
    if unplanned.is_empty() { fail Refusal.no_companions }
    return pull_in(edit plan, package, unplanned)
  }

  own = slot_of(row)
  others =
    unplanned.filter(at => at != own.at).map(at => Size(if at > own.at { at - 1 } else { at }))
  package = start_package(edit plan, own)
  pull_in(edit plan, package, others)
}

// `unplanned` is in ascending order.
fn pull_in(edit plan: Plan, package: Size, unplanned: [Size]) -> Row {
  claim has_same_jobs(plan, old plan)
  claim if (old plan).is_in_order() { plan.is_in_order() }
  claim if (old plan).leaves_no_work_behind() and not (old plan).is_done(package) {
    plan.leaves_no_work_behind()
  }

  end = plan.packages[package].jobs.size
  for at in reverse unplanned {
    plan.move_job(Slot { package: none, at }, Slot { package, at: end })
  }

  :package(package)
}

// The first package of a shift goes to the end of the shift before.
fn move_package_up(edit plan: Plan, at: Size) -> Row {
  claim if (old plan).leaves_no_work_behind() { plan.leaves_no_work_behind() }

  if package_above(plan, at) is some(above) and start_together(plan, above, at) {
    plan.swap_packages(above, at)
    return :package(above)
  }

  :package(start_earlier(edit plan, at))
}

fn move_package_down(edit plan: Plan, at: Size) -> Row {
  claim if (old plan).leaves_no_work_behind() { plan.leaves_no_work_behind() }

  if package_below(plan, at) is some(below) and start_together(plan, at, below) {
    plan.swap_packages(at, below)
    return :package(below)
  }

  :package(start_later(edit plan, at))
}

fn start_together(plan: Plan, a: Size, b: Size) -> Bool {
  plan.packages[a].first_shift == plan.packages[b].first_shift
}

fn start_earlier(edit plan: Plan, at: Size) -> Size {
  check_not_in_progress(plan, at)
  shift = Size.of(plan.packages[at].first_shift - 1) else fail Refusal.cannot_move
  plan.start_package_in(at, shift)
}

fn start_later(edit plan: Plan, at: Size) -> Size {
  check_not_in_progress(plan, at)
  plan.start_package_in(at, plan.packages[at].first_shift + 1)
}

fn change_length(edit plan: Plan, row: Row, shifts: Int) -> Row {
  at = package_of(row)
  last_shift = plan.packages[at].last_shift + shifts
  if last_shift < plan.packages[at].first_shift { fail Refusal.too_short }
  if plan.is_past(last_shift) { fail Refusal.ends_in_past }
  plan.set_last_shift(at, last_shift)
  row
}

// ## Any row

pub fn name_of(plan: Plan, row: Row) -> Text {
  match row {
    :shift(shift) => plan.shifts[shift]
    :package(at) => plan.packages[at].name
    :job(slot) => plan.job(slot).title
    :unplanned => fail Refusal.needs_item
  }
}

fn rename(edit plan: Plan, row: Row, name: Str) -> Row {
  claim if (old plan).leaves_no_work_behind() { plan.leaves_no_work_behind() }

  match row {
    :shift(shift) => plan.label_shift(shift, name)
    _ if name.is_empty() => fail Refusal.blank_name
    :package(at) => plan.rename_package(at, name)
    :job(slot) => plan.change_job(slot, (edit job) => job.title = name)
    :unplanned => fail Refusal.needs_item
  }

  row
}

fn delete(edit plan: Plan, row: Row) -> Row {
  claim if (old plan).leaves_no_work_behind() { plan.leaves_no_work_behind() }

  match row {
    :shift(shift) => {
      if plan.is_past(shift) { fail Refusal.done }
      if plan.is_current(shift) { fail Refusal.shift_is_current }
      if not plan.remove_shift(shift) { fail Refusal.shift_in_use }
      :shift(min(shift, plan.shifts.size - 1))
    }
    :package(at) => {
      check_not_in_progress(plan, at)
      shift = plan.packages[at].first_shift
      plan.dissolve_package(at)
      :shift(shift)
    }
    :job(slot) => {
      check_can_leave(plan, slot)
      _ = plan.remove_job(slot)
      if slot.at < plan.jobs_in(slot.package).size { return row }
      if slot.at > 0 { return :job(Slot { ..slot, at: slot.at - 1 }) }
      if slot.package is some(at) { :package(at) } else { :unplanned }
    }
    :unplanned => fail Refusal.needs_item
  }
}
