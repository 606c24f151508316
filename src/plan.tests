import ./plants { plan_of }

test "a job moves between packages, and out of them" {
  var plan = plan_of("0 A B; 0 C")
  plan.move_job(Slot { package: 0, at: 0 }, Slot { package: 1, at: 1 })
  plan.move_job(Slot { package: 0, at: 0 }, Slot { package: none, at: 0 })
  expect plan.packages.map(package => package.jobs.map(job => job.tag).join("")) == ["", "CA"]
  expect plan.job(Slot { package: none, at: 0 }).tag == "B"
}

test "a package keeps its length as it moves, and the plan grows to hold it" {
  var plan = plan_of("0-1 A; 0 B; 1 C")
  expect plan.start_package_in(0, 1) == 1 and plan == plan_of("0 B; 1-2 A; 1 C")
  expect plan.start_package_in(2, 0) == 1 and plan == plan_of("0 B; 0 C; 1-2 A")
}

test "the jobs of a package that's dissolved become unplanned" {
  var plan = plan_of("0 A B*")
  jobs = plan.packages[0].jobs
  plan.dissolve_package(0)
  expect plan.packages.is_empty() and plan.unplanned == jobs
}

test "a new shift moves later work along" {
  var plan = plan_of("0 A; 0-1 B; 1 C")
  plan.insert_shift(1)
  expect plan == plan_of("0 A; 0-2 B; 2 C")
}

test "only an empty shift can be removed, and never the only one" {
  var plan = plan_of("0-1 A; 3 B"), empty = Plan.new()
  expect not plan.remove_shift(1) and not empty.remove_shift(0)
  expect plan.remove_shift(2) and plan == plan_of("0-1 A; 2 B")
}
