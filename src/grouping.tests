import ./plants { plan_of, platform }

test "jobs that are done apart each need their own closures" {
  plan = plan_of("0 P-120A F-120A; 1 HV-122A V-100")
  expect Grouping.new(platform(), plan).closures_apart(plan.planned_jobs()) == 2 + 2 + 2 + 4
}

test "companions share a valve, aren't finished and can be isolated" {
  var plan = plan_of("0 P-120A K-210 E-120A F-120A* CH-100 V-100")
  plan.dissolve_package(0)
  network = platform()
  grouping = Grouping.new(network, plan)
  expect grouping.companions(network, plan, grouping.isolation_of(plan.unplanned[0])) == [0, 2]
  expect grouping.companions(network, plan, grouping.isolation_of(plan.unplanned[5])) == [5]
  expect grouping.companions(network, plan, grouping.isolation_of(plan.unplanned[4])).is_empty()
}
