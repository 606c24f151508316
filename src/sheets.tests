// What the sheets of a handover and a hand-back say about valves that aren't to be reopened.
import ./planner { planner_of, start_shift }
import ./plants { plan_of }

test "a hand-back's sheet says which valves stay closed, and why" {
  var planner = planner_of(plan_of("0 P-120A*; 0 F-120A"))
  planner.press("{start_shift}C")
  planner.press_on("WP2", "aOIL-IN\rInspect\r")
  planner.press_on("WP1", "O")
  expect planner.rows()[1..5] == [
    "Nothing to reopen.",
    "Keep closed",
    "HV-121A Train A suction (until the handover)",
    "HV-122A Pump A discharge (for WP2)",
  ]

  planner.press("\rC")
  expect planner.listed(1, "At the end, reopen") == "HV-121A"
}

const worked_on = "Worked on, and taken to be open"

test "a closed valve that's then worked on is on the sheet that ends its package" {
  var planner = planner_of(plan_of("0 P-120A; 1 P-120B"))
  planner.press("{start_shift}C")
  planner.press_on("WP1", "aHV-122A\rFix\rC k ")
  key = each("O", "H")
  planner.press(key)
  expect planner.on_sheet("Reopen") == "HV-121A HV-123A"
  expect planner.on_sheet(worked_on) == "HV-122A"
  expect planner.on_sheet("Close now") == if key == "H" { "HV-121B HV-122B" } else { "" }

  planner.press("\r")
  expect planner.plan().record().is_empty()
  planner.press("CH")
  expect planner.screen.contains("hand over") and not planner.screen.contains("Worked on")
}

test "a handover doesn't list a valve as worked on if its package overruns, or it's to be closed" {
  var planner = planner_of(plan_of("0 HV-123A; 1 E-120A"))
  planner.press("{start_shift}CH")
  expect planner.rows().has("WP1 HV-123A (shifts 1-2)")
  expect not planner.screen.contains("Worked on")

  planner.press("\x1b")
  planner.press_on("] HV-123A", " H")
  expect planner.on_sheet("Reopen") == "HV-123B HV-130"
  expect planner.on_sheet("Close now") == "HV-123A" and not planner.screen.contains("Worked on")

  planner.press("\x1b")
  planner.press("O")
  expect planner.on_sheet(worked_on) == "HV-123A"
}

test "each valve that's been worked on comes once, in the network's order, and on one sheet" {
  var planner = planner_of(plan_of("0 HV-122A* P-120A* HV-121A* HV-122A*; 0 HV-312A* HV-311A*"))
  planner.press("{start_shift}CH")
  expect planner.on_sheet(worked_on) == "HV-121A HV-122A HV-311A HV-312A"

  planner.press("\x1b")
  planner.press_on("WP1", "O")
  expect planner.on_sheet(worked_on) == "HV-121A HV-122A"
  planner.press("\rH")
  expect planner.on_sheet(worked_on) == "HV-311A HV-312A"
}
