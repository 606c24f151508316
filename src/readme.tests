// Follows the examples in README.md.
import json
import ./draft
import ./plan { Plan }
import ./planner { planner_of, start_shift }

const example_plan: [u8] = embed "../examples/plan.json"
const readme: [u8] = embed "../README.md"

// The indented block that follows these words in the README, moved to the margin.
fn shown_after(words: Str) -> Text {
  rest = readme.utf8_lossy().cut_text(words).1 else panic("the README doesn't say {words}")
  lines = rest.lines()
  start = lines.find_where(line => line.starts_with("    ")) else panic("no block follows {words}")
  block = lines[start..]
  end = block.find_where(line => not line.is_empty() and not line.starts_with("    "))
  block[..end else block.size].map(line => copy line.trim_prefix("    ")).join("\n")
}

test "the README's drafts are as it shows, before and after the flag is cleared" {
  var planner = planner_of(json.decode_saved<Plan>(example_plan))
  expect draft.write(planner.app.analysis.value).printed().contains(shown_after("begins like this"))

  planner.press_on("Oil pump B", ">>g")
  expect draft.write(planner.app.analysis.value)
    .printed()
    .contains(shown_after("has the all-clear"))
}

test "the plan's file that the README shows opens, with its package isolated" {
  planner = planner_of(json.decode_saved<Plan>(shown_after("writes the plan as JSON")))
  expect planner.row("Shift 1") == "Shift 1: Mon day NOW 2 closed"
  expect planner.row("WP1") == "WP1 Oil pump A isolated"
}

test "the README's handovers go as it says" {
  var planner = planner_of(json.decode_saved<Plan>(example_plan))
  planner.press_on("Oil pump B", ">>g{start_shift}C")
  expect planner.listed(1, "Closed") == "HV-121A HV-122A"
  planner.press_on("] P-120A", " j H")
  expect planner.rows()[..3] == ["Reopen", "HV-121A Train A suction", "Nothing overruns."]

  planner.press("\rCH")
  expect planner.screen.contains("WP2 Oil cooler A (shifts 2-3)")
    and planner.screen.contains("BOTH PUMPS")
  planner.press("\x1b")
  planner.press_on("Oil pump B", ">{start_shift}")
  expect planner.row("Oil cooler A").ends_with("2-3 LATE isolated")
  expect planner.screen.starts_with(" DRAFT No flags")

  planner.press_on("] E-120A", " O")
  expect planner.rows()[1..4] == ["Reopen", "HV-122A Pump A discharge", "HV-123A Train A outlet"]
  planner.press("\r")
  expect planner.row("Oil cooler A").ends_with("done") and planner.row("Shift 3").contains("NOW")
  planner.press_on("Oil pump B", "<")
  expect planner.row("Oil pump B").ends_with("CLOSE VALVES")
  expect planner.screen.starts_with(" DRAFT No flags")
}
