import ./plants { plan_of, under_way }

test "a job moves between packages, and out of them" {
  var plan = plan_of("0 A B; 0 C")
  plan.move_job(Slot { package: 0, at: 0 }, Slot { package: 1, at: 1 })
  plan.move_job(Slot { package: 0, at: 0 }, Slot { package: none, at: 0 })
  expect plan.packages.map(package => package.jobs.map(job => job.tag).join("")) == ["", "CA"]
  expect plan.job(Slot { package: none, at: 0 }).tag == "B"
}

test "a package keeps its length as it moves, and the plan grows to hold it" {
  var plan = plan_of("0-1 A; 0 B; 1 C")
  expect plan.start_package_in(0, 1) == 1 and plan == plan_of("0 B; 1-2 A; 1 C")
  expect plan.start_package_in(2, 0) == 1 and plan == plan_of("0 B; 0 C; 1-2 A")
}

test "the jobs of a package that's dissolved become unplanned" {
  var plan = plan_of("0 A B*")
  jobs = plan.packages[0].jobs
  plan.dissolve_package(0)
  expect plan.packages.is_empty() and plan.unplanned == jobs
}

test "a new shift moves later work along" {
  var plan = plan_of("0 A; 0-1 B; 1 C")
  plan.insert_shift(1)
  expect plan == plan_of("0 A; 0-2 B; 2 C")
}

test "only an empty shift can be removed, and never the only one" {
  var plan = plan_of("0-1 A; 3 B"), empty = Plan.new()
  expect not plan.remove_shift(1) and not empty.remove_shift(0)
  expect plan.remove_shift(2) and plan == plan_of("0-1 A; 2 B")
}

test "the first handover starts the first shift, with nothing on record" {
  var plan = plan_of("0 A; 1 B")
  expect plan.now is none and not plan.is_in_progress(0)
  plan.start_next_shift([])
  expect plan.now == Now { shift: 0 } and plan.packages == plan_of("0 A; 1 B").packages
  expect plan.is_in_progress(0) and not plan.is_in_progress(1)
}

test "a handover adds a shift if need be, and takes the opened valves off the record" {
  var plan = under_way("0 A*", 0, "V1 V2 V3")
  plan.start_next_shift(["V2", "V9"])
  expect plan.now == Now { shift: 1, record: ["V1", "V3"] } and plan.shifts.size == 2
}

test "only a package that ends with an unfinished job is lengthened, and is late while it has one" {
  var plan = under_way("0 A* B; 0 C*; 0; 0-2 D; 1 E", 2)
  expect plan.packages.map(package => package.last_shift) == [2, 0, 0, 2, 2]
  expect plan.packages.map(package => package.is_late()) == [true, false, false, false, true]
  expect plan.packages[0].due_shift == 0 and plan.is_done(1) and plan.is_done(2)

  plan.change_job(Slot { package: 0, at: 1 }, (edit job) => job.is_finished = true)
  expect not plan.packages[0].is_late() and plan.is_in_progress(0)
}

test "a package that's handed back ends in the current shift, and is done from then on" {
  var plan = under_way("0-3 A*; 1 B*", 1)
  plan.hand_back(0)
  expect plan.packages[0].last_shift == 1 and plan.is_current(1) and plan.shifts.size == 4
  expect plan.is_done(0) and not plan.is_in_progress(0) and plan.is_in_progress(1)

  plan.start_next_shift([])
  expect plan.is_done(0) and plan.packages[0].last_shift == 1
}
