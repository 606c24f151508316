// Follows the examples in README.md.
import json
import ./plan { Plan }
import ./planner { planner_of, start_shift }

const example_plan: [u8] = embed "../examples/plan.json"

test "the README's handovers go as it says" {
  var planner = planner_of(json.decode_saved<Plan>(example_plan))
  planner.press_on("Oil pump B", ">>g{start_shift}C")
  expect planner.listed(1, "Closed") == "HV-121A HV-122A"
  planner.press_on("] P-120A", " j H")
  expect planner.rows()[..3] == ["Reopen", "HV-121A Train A suction", "Nothing overruns."]

  planner.press("\rCH")
  expect planner.screen.contains("WP2 Oil cooler A (shifts 2-3)")
    and planner.screen.contains("BOTH PUMPS")
  planner.press("\x1b")
  planner.press_on("Oil pump B", ">{start_shift}")
  expect planner.row("Oil cooler A").ends_with("2-3 LATE isolated")
  expect planner.screen.starts_with(" DRAFT No flags")

  planner.press_on("] E-120A", " O")
  expect planner.rows()[1..4] == ["Reopen", "HV-122A Pump A discharge", "HV-123A Train A outlet"]
  planner.press("\r")
  expect planner.row("Oil cooler A").ends_with("done") and planner.row("Shift 3").contains("NOW")
  planner.press_on("Oil pump B", "<")
  expect planner.row("Oil pump B").ends_with("CLOSE VALVES")
  expect planner.screen.starts_with(" DRAFT No flags")
}
