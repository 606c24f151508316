// The planner's outline: shifts, the work packages in them, and the jobs in those.
//
// It knows valves only by the tags on its record. Shifts, packages and jobs are all counted from 0.
import json { Json }

pub data Job { tag: Text, title: Text, is_finished: Bool = false }

pub data Package {
  name: Text,
  first_shift: Size,
  last_shift: Size,
  // The shift that it was to end in, if it has overrun.
  due_shift: Size? = none,
  // Its last shift, if it was handed back without waiting for a handover.
  handed_back_in: Size? = none,
  jobs: List<Job> = [],
}

pub fn Package.is_in(self, shift: Int) -> Bool { @first_shift <= shift <= @last_shift }
pub fn Package.has_unfinished_job(self) -> Bool { @jobs.any(job => not job.is_finished) }
pub fn Package.is_late(self) -> Bool { @due_shift is not none and @has_unfinished_job() }

// There's no current shift until the first handover.
pub fn Package.is_done_as_of(self, current_shift: Size?) -> Bool {
  @handed_back_in is not none or (current_shift is some(shift) and @last_shift < shift)
}

pub fn Package.overlaps(self, other: Package) -> Bool {
  @first_shift <= other.last_shift and other.first_shift <= @last_shift
}

// Where a job is. It's unplanned if `package` is none.
pub data Slot { package: Size?, at: Size }

// The current shift, and the tags of the valves that are on record as closed.
pub data Now { shift: Size, record: List<Text> = [] }

pub type Plan {
  // Each shift's label, such as "Monday night", which may be empty.
  pub readonly shifts: List<Text> = [""],
  // These are kept in order of their first shifts.
  pub readonly packages: List<Package> = [],
  pub readonly unplanned: List<Job> = [],
  // This is none until the first handover.
  pub readonly now: Now? = none,
}
  claim @shifts.size > 0, "a plan needs at least one shift"
  claim every package in @packages { package.first_shift <= package.last_shift < @shifts.size },
    "a package's shifts have to be in order, and among the plan's, which are counted from 0"

pub Plan is Json { is_saved = true }

pub fn Plan.new() -> Plan { Plan {} }

pub spec fn Plan.copies_of(self, job: Job) -> Int {
  @unplanned.count_of(job) + @packages.sum(package => package.jobs.count_of(job))
}

pub spec fn has_same_jobs(a: Plan, b: Plan) -> Bool {
  every job: Job { a.copies_of(job) == b.copies_of(job) }
}

// This can't be a claim on Plan, since a file that was edited by hand may be out of order.
pub spec fn Plan.is_in_order(self) -> Bool {
  every a in 0..@packages.size, b in a..@packages.size {
    @packages[a].first_shift <= @packages[b].first_shift
  }
}

// ## Following the shutdown

pub fn Plan.is_past(self, shift: Int) -> Bool { @now is some(now) and shift < now.shift }
pub fn Plan.is_current(self, shift: Int) -> Bool { @now is some(now) and shift == now.shift }

// The earliest shift that hasn't started. The plan may not have it yet.
pub fn Plan.next_shift(self) -> Size {
  if @now is some(now) { now.shift + 1 } else { 0 }
}

pub fn Plan.is_done(self, at: Size) -> Bool { @packages[at].is_done_as_of(@now?.shift) }

pub fn Plan.is_in_progress(self, at: Size) -> Bool {
  @now is some(now) and @packages[at].is_in(now.shift) and not @is_done(at)
}

// The shift that a package is shown under, which is the current one while it's in progress.
pub fn Plan.shown_in(self, at: Size) -> Size {
  if @now is some(now) and @is_in_progress(at) { now.shift } else { @packages[at].first_shift }
}

// A done package keeps no valve closed, so this is what stops an unfinished job losing its valves.
// It covers those that have been handed back.
pub spec fn Plan.leaves_no_work_behind(self) -> Bool {
  every package in @packages {
    if package.is_done_as_of(@now?.shift) {
      every job in package.jobs { job.is_finished }
    }
  }
}

pub spec fn Plan.hands_back_only_finished_work(self) -> Bool {
  every package in @packages {
    if package.handed_back_in is not none {
      every job in package.jobs { job.is_finished }
    }
  }
}

pub fn Plan.record(self) -> [Text] {
  if @now is some(now) { now.record } else { [] }
}

pub fn Plan.put_on_record(edit self, tags: [Text]) {
  claim every tag: Text {
    @record().has(tag) == ((old self).record().has(tag) or tags.has(tag))
  }

  edit now = @now else panic("there's no record until the first handover")
  now.record.extend(tags)
}

pub fn Plan.take_off_record(edit self, tags: [Text]) {
  claim every tag: Text {
    @record().has(tag) == ((old self).record().has(tag) and not tags.has(tag))
  }

  edit now = @now else panic("there's no record until the first handover")
  now.record.retain(tag => not tags.has(tag))
}

// Starts the next shift, with the `opened` valves off the record. Unfinished work runs on into it.
pub fn Plan.start_next_shift(edit self, opened: [Text]) {
  claim @is_current((old self).next_shift())
  claim if (old self).hands_back_only_finished_work() { @leaves_no_work_behind() }
  claim every tag: Text {
    @record().has(tag) == ((old self).record().has(tag) and not opened.has(tag))
  }

  claim has_same_jobs(self, old self)
  claim if (old self).is_in_order() { @is_in_order() }

  shift = @next_shift()
  record = @record().filter(tag => not opened.has(tag))
  @shifts.grow_to(shift + 1, "")
  for edit package in @packages {
    if package.last_shift < shift and package.has_unfinished_job() {
      package.due_shift = package.due_shift else package.last_shift
      package.last_shift = shift
    }
  }

  @now = Now { shift, record }
}

// Ends a package in the current shift, and makes it done.
pub fn Plan.hand_back(edit self, at: Size) {
  require @is_in_progress(at)
  proved require not @packages[at].has_unfinished_job()
  claim has_same_jobs(self, old self)
  claim if (old self).is_in_order() { @is_in_order() }
  claim if (old self).leaves_no_work_behind() { @leaves_no_work_behind() }

  now = @now else panic("no package is in progress until the first handover")
  @packages[at].last_shift = now.shift
  @packages[at].handed_back_in = now.shift
}

// ## Jobs

pub fn Plan.jobs_in(self, package: Size?) -> [Job] {
  if package is some(at) { @packages[at].jobs } else { @unplanned }
}

pub fn Plan.planned_jobs(self) -> List<Job> { @packages.flat_map(package => package.jobs) }

pub fn Plan.job(self, slot: Slot) -> read Job { @jobs_in(slot.package)[slot.at] }

pub fn Plan.insert_job(edit self, slot: Slot, take job: Job) {
  claim every other: Job {
    @copies_of(other) == (old self).copies_of(other) + if other == old job { 1 } else { 0 }
  }

  claim if (old self).is_in_order() { @is_in_order() }

  claim if (old self).leaves_no_work_behind()
      and ((old job).is_finished or not (slot.package is some(at) and (old self).is_done(at))) {
    @leaves_no_work_behind()
  }

  if slot.package is some(at) {
    @packages[at].jobs.insert(slot.at, job)
  } else {
    @unplanned.insert(slot.at, job)
  }
}

pub fn Plan.remove_job(edit self, slot: Slot) -> Job {
  claim every other: Job {
    @copies_of(other) == (old self).copies_of(other) - if other == result { 1 } else { 0 }
  }

  claim if (old self).is_in_order() { @is_in_order() }
  claim if (old self).leaves_no_work_behind() { @leaves_no_work_behind() }

  if slot.package is some(at) {
    @packages[at].jobs.remove(slot.at)
  } else {
    @unplanned.remove(slot.at)
  }
}

// `to` is where the job ends up.
pub fn Plan.move_job(edit self, from: Slot, to: Slot) {
  claim has_same_jobs(self, old self)
  claim if (old self).is_in_order() { @is_in_order() }

  job = @remove_job(from)
  @insert_job(to, job)
}

pub fn Plan.change_job(edit self, slot: Slot, change: fn(edit Job)) {
  var job = @remove_job(slot)
  change(edit job)
  @insert_job(slot, job)
}

// ## Packages

// Adds an empty package at the end of a shift, and returns its position.
pub fn Plan.add_package(edit self, name: Str, shift: Size) -> Size {
  require shift < @shifts.size
  claim has_same_jobs(self, old self)
  claim if (old self).is_in_order() { @is_in_order() }
  claim if (old self).leaves_no_work_behind() { @leaves_no_work_behind() }

  at = @packages.count(package => package.first_shift <= shift)
  @packages.insert(at, Package { name, first_shift: shift, last_shift: shift })
  at
}

// Its jobs become unplanned.
pub fn Plan.dissolve_package(edit self, at: Size) {
  claim has_same_jobs(self, old self)
  claim if (old self).is_in_order() { @is_in_order() }
  claim if (old self).leaves_no_work_behind() { @leaves_no_work_behind() }

  package = @packages.remove(at)
  @unplanned.append(package.jobs)
}

pub fn Plan.rename_package(edit self, at: Size, name: Str) { @packages[at].name = name }

// Adds shifts to the plan if it needs more.
pub fn Plan.set_last_shift(edit self, at: Size, shift: Size) {
  require shift >= @packages[at].first_shift, not @is_past(shift)
  claim has_same_jobs(self, old self)
  claim if (old self).is_in_order() { @is_in_order() }
  claim if (old self).leaves_no_work_behind() { @leaves_no_work_behind() }

  @shifts.grow_to(shift + 1, "")
  @packages[at].last_shift = shift
}

// Moves a package to another shift, keeping its length, and returns its new position. It goes to
// the end of that shift that's nearer to where it was.
pub fn Plan.start_package_in(edit self, at: Size, shift: Size) -> Size {
  require not @is_past(shift)
  claim has_same_jobs(self, old self)
  claim if (old self).is_in_order() { @is_in_order() }
  claim if (old self).leaves_no_work_behind() { @leaves_no_work_behind() }

  var package = @packages.remove(at)
  is_later = shift > package.first_shift
  to = @packages.count(
    other => other.first_shift < shift or (other.first_shift == shift and not is_later)
  )
  package.last_shift = shift + (package.last_shift - package.first_shift)
  package.first_shift = shift
  @shifts.grow_to(package.last_shift + 1, "")
  @packages.insert(to, package)
  to
}

pub fn Plan.swap_packages(edit self, a: Size, b: Size) {
  require @packages[a].first_shift == @packages[b].first_shift
  claim has_same_jobs(self, old self)
  claim if (old self).is_in_order() { @is_in_order() }
  claim if (old self).leaves_no_work_behind() { @leaves_no_work_behind() }

  @packages.swap(a, b)
}

// Puts the packages of a file that was edited by hand back in order.
pub fn Plan.sort_packages(edit self) {
  claim has_same_jobs(self, old self), @is_in_order()

  @packages.sort_by(package => package.first_shift)
}

// ## Shifts

// Later packages move along, and one that spans the new shift gets longer.
pub fn Plan.insert_shift(edit self, at: Size) {
  require at >= @next_shift()
  claim has_same_jobs(self, old self)
  claim if (old self).is_in_order() { @is_in_order() }
  claim if (old self).leaves_no_work_behind() { @leaves_no_work_behind() }

  @shifts.insert(at, "")
  for edit package in @packages {
    if package.first_shift >= at { package.first_shift += 1 }
    if package.last_shift >= at { package.last_shift += 1 }
  }
}

// Returns false, and changes nothing, if the shift has work in it or is the only one.
pub fn Plan.remove_shift(edit self, at: Size) -> Bool {
  require at >= @next_shift()
  claim has_same_jobs(self, old self)
  claim if (old self).is_in_order() { @is_in_order() }
  claim if (old self).leaves_no_work_behind() { @leaves_no_work_behind() }

  if @shifts.size == 1 or @packages.any(package => package.is_in(at)) { return false }
  _ = @shifts.remove(at)
  for edit package in @packages {
    if package.first_shift > at {
      package.first_shift -= 1
      package.last_shift -= 1
    }
  }

  true
}

pub fn Plan.label_shift(edit self, at: Size, label: Str) { @shifts[at] = label }
