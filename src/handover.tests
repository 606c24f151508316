// Follows shutdowns on the example platform, by keys and by what the screen shows.
import json
import ./plan { Job, Plan, Slot }
import ./planner { Planner, planner_of, start_shift }
import ./plants { plan_of, under_way }

const held = "At the end, keep closed for unfinished work"

test "an overrun is lengthened, marked late and flagged, and can be undone" {
  var planner = planner_of(plan_of("0 P-120A; 1 P-120B"))
  planner.press(start_shift)
  expect planner.row("Shift 1") == "Shift 1 NOW 2 to close"
  expect planner.listed(1, "Close now") == "HV-121A HV-122A" and planner.listed(1, "Closed") == ""
  expect planner.row("WP1") == "WP1 P-120A CLOSE VALVES"
  expect planner.screen.starts_with(" DRAFT No flags")
  planner.expect_refusal("Shift 1", "H", "valves to close first")

  planner.press("C")
  expect planner.listed(1, "Closed") == "HV-121A HV-122A" and planner.listed(1, "Close now") == ""
  expect planner.row("WP1") == "WP1 P-120A isolated"

  (plan, screen) = (planner.plan(), planner.screen)
  planner.press("H")
  expect planner.rows() == [
    "Nothing to reopen.",
    "Overrunning",
    "WP1 P-120A (shifts 1-2)",
    "== Shift 2 ==",
    "BOTH PUMPS STOPPED in shift 2: P-120A and its standby P-120B, by WP1, WP2.",
    "Close now",
    "HV-121B Train B suction",
    "HV-122B Pump B discharge",
    "enter hand over escape back",
  ]
  planner.press("\x1b")
  expect planner.plan() == plan and planner.screen == screen

  planner.press(start_shift)
  expect planner.rows() == [
    "Shift 1 done",
    "Shift 2 NOW BOTH PUMPS",
    "WP1 P-120A 1-2 PUMPS LATE isolated",
    "[ ] P-120A Overhaul",
    "WP2 P-120B PUMPS CLOSE VALVES",
    "[ ] P-120B Overhaul",
    "Unplanned",
  ]
  expect planner.screen.starts_with(" DRAFT 1 flag ·") and planner.app.cursor() == :shift(1)

  planner.press("u")
  expect planner.plan() == plan and planner.screen == screen
}

test "finished work has its valves reopened, and is then done" {
  var planner = planner_of(plan_of("0 P-120A; 1 P-120B"))
  planner.press_on("] P-120A", " {start_shift}CH")
  expect planner.rows()[..6] == [
    "Reopen",
    "HV-121A Train A suction",
    "HV-122A Pump A discharge",
    "Nothing overruns.",
    "== Shift 2 ==",
    "Close now",
  ]

  planner.press("\r")
  expect planner.row("WP1") == "WP1 P-120A done" and planner.plan().record().is_empty()
  planner.expect_refusal("] P-120A", " ", "That's done")
}

test "C is refused unless there's something to close" {
  var planner = planner_of(plan_of("0 P-120A"))
  planner.expect_refusal("Shift 1", "C", "hasn't started")
  planner.press("{start_shift}C")
  planner.expect_refusal("Shift 1", "C", "no valves to close")
}

test "no handover or move starts a package that isn't isolated" {
  var planner = planner_of(plan_of("0 M-130; 1 XV-140"))
  expect planner.row("WP2").ends_with("NOT ISOLATED")
  planner.press("{start_shift}C")

  // WP1 would overrun, and lose the valve that WP2 works on.
  planner.expect_refusal("Shift 1", "H", "would leave WP1, WP2 in progress and NOT ISOLATED")
  planner.press_on("WP2", ">{start_shift}")
  expect planner.row("Shift 2").contains("NOW")
  planner.expect_refusal("WP2", "<", "WP2 in progress and NOT ISOLATED")
}

test "nor does the first handover, and a refusal uses the numbers on the screen" {
  var planner = planner_of(plan_of("0 XV-220; 1 P-120A"))
  planner.expect_refusal("Shift 1", "H", "would leave WP1 in progress")
  planner.press_on("WP1", ">J{start_shift}")
  expect planner.row("WP2") == "WP2 XV-220 NOT ISOLATED"
  planner.expect_refusal("WP2", "<", "would leave WP2 in progress")
}

test "no edit opens a package in progress to pressure, even by way of a later shift" {
  (row, keys) = each(
    ("WP1", "aXV-220\rFix\r"),
    ("WP2", "aXV-220\rFix\r"),
    ("] XV-220", "K"),
    ("WP3", "<"),
    ("WP1", "+"),
  )
  var planner = planner_of(plan_of("0-1 K-210; 1 P-310A; 2 XV-220"))
  planner.press("{start_shift}C")
  planner.expect_refusal(row, keys, "would leave WP1 in progress and NOT ISOLATED")
}

test "a package that the network has opened is flagged, and doesn't stop the work" {
  var planner = planner_of(under_way("0 P-120A; 0 K-210", 0), "flow WELLS > P-120A")
  planner.press_on("WP1", "JC{start_shift}")
  expect planner.row("WP2") == "WP2 P-120A 1-2 PUMPS LATE NOT ISOLATED"
  planner.expect_refusal("WP1", "aXV-220\rFix\r", "would leave WP1 in progress")
}

test "a valve that's been reopened is closed again for new work, and isn't carried over" {
  var plan = plan_of("0 P-120A")
  plan.insert_job(Slot { package: none, at: 0 }, Job { tag: "F-120A", title: "Clean" })
  var planner = planner_of(plan)
  planner.press("{start_shift}C")
  planner.press_on("] P-120A", " {start_shift}")
  planner.press_on("] F-120A", "n")
  expect planner.screen.contains("A new package") and not planner.screen.contains("(shift")

  planner.press("\r")
  expect planner.plan().packages[1].first_shift == 2
  expect planner.listed(3, "Close at the start") == "HV-121A HV-122A"
  planner.press_on("Shift 2", "")
  expect planner.details().has("Nothing is closed or worked on.")
}

test "deleting the package that valves were kept for leaves them closed, and in the flag" {
  var planner = planner_of(plan_of("0 P-120A; 1 P-120B; 2 F-120A"))
  planner.press("{start_shift}C")
  planner.press_on("] P-120A", " H")
  expect planner.rows()[0] == "Nothing to reopen."
  planner.press("\rC")
  expect planner.details().any(line => line.ends_with("P-120B, by WP2, WP3."))

  planner.press_on("WP3", "x")
  expect planner.listed(2, "Closed") == "HV-121A HV-122A HV-121B HV-122B"
  expect planner.listed(2, "At the end, reopen") == "HV-121A HV-122A"
  expect planner.details().any(line => line.ends_with("P-120B, by WP2, HV-121A, HV-122A."))
}

test "an overrun does without a valve that the new shift works on" {
  var planner = planner_of(plan_of("0 P-120A; 1 HV-122A"))
  planner.press("{start_shift}C{start_shift}")
  expect planner.listed(2, "Closed") == "HV-121A" and planner.listed(2, "Close now") == "HV-123A"
  expect ["WP1", "WP2"].all(code => planner.row(code).ends_with(" CLOSE VALVES"))
  planner.press("C")
  expect ["WP1", "WP2"].all(code => planner.row(code).ends_with(" isolated"))

  planner.press(start_shift)
  expect planner.plan().record() == ["HV-121A", "HV-123A"]
}

test "a package in progress can gain jobs, and keeps its old valves until the new are closed" {
  var planner = planner_of(plan_of("0 P-120A"))
  planner.press("{start_shift}C")
  for key in ["\x1b[D", "x"] { planner.expect_refusal("] P-120A", key, "No job can leave") }
  for key in [">", "x"] {
    planner.expect_refusal("WP1", key, "can't be deleted or moved")
  }

  planner.press_on("WP1", "aF-120A\rClean\r")
  expect planner.row("WP1") == "WP1 P-120A isolated" and planner.row("Clean") == "[ ] F-120A Clean"

  planner.press_on("WP1", "aE-120A\rClean\r")
  expect planner.row("WP1") == "WP1 P-120A CLOSE VALVES"
  expect planner.listed(1, "Close now") == "HV-123A"
    and planner.listed(1, "Closed") == "HV-121A HV-122A"
  expect planner.listed(1, held) == "HV-121A HV-122A HV-123A"
  expect planner.listed(1, "At the end, reopen") == ""

  planner.press("C")
  expect planner.row("WP1") == "WP1 P-120A isolated"
  expect planner.listed(1, "At the end, reopen") == "HV-122A"
}

test "a line that's added to the network has to be closed too" {
  var planner = planner_of(plan_of("0 P-120A"))
  planner.press("{start_shift}C")
  planner = planner_of(planner.plan(), "valve FV-125A\nrecycle P-120A > FV-125A > V-100")
  expect planner.row("WP1") == "WP1 P-120A CLOSE VALVES"
  expect planner.listed(1, "Close now") == "FV-125A"
}

const scroll_bar = "┃"

// What the draft says between its totals and its first shift.
fn Planner.top_of_draft(edit self) -> List<Text> {
  @press("d")
  lines = @rows().map(line => copy line.trim_suffix(scroll_bar).trim()).filter(line => line != "")
  @press("\x1b")
  totals = lines.find_where(line => line.contains("Now in shift")) else panic("it has no totals")
  copy lines[totals + 1..lines.find("== Shift 1 ==") else panic("it has no shift")]
}

const waiting = "CLOSE VALVES. Don't work until these are closed and on record:"

test "the draft gives no all-clear until the valves are closed, though that isn't a flag" {
  var planner = planner_of(plan_of("0 P-120A"))
  planner.press(start_shift)
  expect planner.top_of_draft() == ["Needs attention", "WP1 {waiting} HV-121A, HV-122A."]
  expect planner.screen.starts_with(" DRAFT No flags")

  planner.press("C")
  expect planner.top_of_draft()
    == ["No package is open to pressure, and no pair of pumps is stopped."]
}

test "it names each package that's waiting, along with any flags" {
  var planner = planner_of(plan_of("0 P-120A; 0 P-120B"))
  flag = "BOTH PUMPS STOPPED in shift 1: P-120A and its standby P-120B, by WP1, WP2."
  planner.press(start_shift)
  expect planner.top_of_draft() == [
    "Needs attention",
    "WP1 {waiting} HV-121A, HV-122A.",
    "WP2 {waiting} HV-121B, HV-122B.",
    flag,
  ]
  expect planner.screen.starts_with(" DRAFT 1 flag ·")

  planner.press("C")
  expect planner.top_of_draft() == ["Needs attention", flag]
}

// ## Handing back

const hand_back_keys = "O\r"

test "a finished package is handed back within its shift, and that can be undone" {
  var planner = planner_of(plan_of("0 P-120A; 1 P-120B"))
  planner.press("{start_shift}C")
  planner.press_on("] P-120A", " k")
  (plan, screen) = (planner.plan(), planner.screen)
  planner.press("O")
  expect planner.rows() == [
    "WP1 P-120A",
    "Reopen",
    "HV-121A Train A suction",
    "HV-122A Pump A discharge",
    "enter hand back escape back",
  ]
  planner.press("\x1b")
  expect planner.plan() == plan and planner.screen == screen
  expect planner.listed(1, "Closed") == "HV-121A HV-122A"

  planner.press_on("WP1", hand_back_keys)
  expect planner.row("WP1") == "WP1 P-120A done" and planner.row("Shift 1") == "Shift 1 NOW"
  planner.press_on("Shift 1", "")
  expect planner.details()
    == ["Shift 1", "NOW. This is the current shift.", "Nothing is closed or worked on."]

  planner.press("u")
  expect planner.plan() == plan and planner.screen == screen
  expect planner.row("WP1") == "WP1 P-120A isolated"
  expect planner.listed(1, "Closed") == "HV-121A HV-122A"
}

test "the standby can then go out in the same shift, with no flag" {
  var planner = planner_of(plan_of("0 P-120A; 1 P-120B"))
  planner.press("{start_shift}C")
  planner.press_on("] P-120A", " k{hand_back_keys}")
  planner.press_on("WP2", "<")
  expect planner.plan().is_in_progress(1) and planner.row("WP2") == "WP2 P-120B CLOSE VALVES"
  expect planner.listed(1, "Close now") == "HV-121B HV-122B"
  expect planner.screen.starts_with(" DRAFT No flags")
}

test "handing back an overrun clears the flag, while the standby is still waiting for C" {
  var planner = planner_of(plan_of("0 P-120A; 1 P-120B"))
  planner.press("{start_shift}C{start_shift}")
  expect planner.row("Shift 2") == "Shift 2 NOW BOTH PUMPS"
  planner.press_on("] P-120A", " kO")
  expect planner.rows()[1..4] == ["Reopen", "HV-121A Train A suction", "HV-122A Pump A discharge"]

  planner.press("\r")
  expect planner.app.cursor() == :package(0)
  if each(false, true) {
    planner = planner_of(json.decode_saved<Plan>(json.encode(planner.plan())))
  }

  expect planner.screen.starts_with(" DRAFT No flags")
  expect planner.row("WP1") == "WP1 P-120A 1-2 done"
  expect planner.listed(2, "Closed") == "" and planner.listed(2, "Close now") == "HV-121B HV-122B"
}

test "a long package ends as it's handed back, and can then only be renamed" {
  var plan = plan_of("0-2 K-210")
  plan.insert_job(Slot { package: none, at: 0 }, Job { tag: "V-200", title: "Clean" })
  var planner = planner_of(plan)
  planner.press("{start_shift}C")
  planner.press_on("] K-210", " O")
  expect planner.rows()[1..4] == ["Reopen", "HV-210 Compressor suction", "XV-220 Gas export riser"]

  planner.press("\r")
  for shift in 1..=3 {
    planner.press_on("Shift {shift}", "")
    expect planner.details().has("Nothing is closed or worked on.")
  }

  for row in ["WP1", "] K-210"] {
    for key in " +-<>JKOxags".chars {
      planner.expect_refusal(row, "{key}", "it can only be renamed")
    }
  }

  planner.press_on("WP1", "r!\r")
  expect planner.row("WP1") == "WP1 K-210! done"
  planner.press_on("] V-200", "n")
  expect planner.screen.contains("A new package") and not planner.screen.contains("(shift")
  planner.press("\x1b")
  planner.press("H")
  expect planner.rows()[..2] == ["Nothing to reopen.", "Nothing overruns."]
}

test "O is refused until the package is in progress, isolated and finished" {
  var planner = planner_of(plan_of("0 P-120A* F-120A*; 1 K-210*"))
  planner.expect_refusal("WP1", "O", "WP1 isn't in progress")
  planner.press(start_shift)
  planner.expect_refusal("WP1", "O", "WP1 has valves to close first")
  planner.press_on("] F-120A", "C ")
  planner.expect_refusal("WP1", "O", "WP1 has a job to finish first")
  planner.expect_refusal("WP2", "O", "WP2 isn't in progress")
  planner.expect_refusal("Shift 1", "O", "Select a package first")
  planner.press_on("] F-120A", " {hand_back_keys}")
  expect planner.row("WP1") == "WP1 P-120A+F-120A done"
}

test "the sheet says which valves stay closed, and why" {
  var planner = planner_of(plan_of("0 P-120A*; 0 F-120A"))
  planner.press("{start_shift}C")
  planner.press_on("WP2", "aOIL-IN\rInspect\r")
  planner.press_on("WP1", "O")
  expect planner.rows()[1..5] == [
    "Nothing to reopen.",
    "Keep closed",
    "HV-121A Train A suction (until the handover)",
    "HV-122A Pump A discharge (for WP2)",
  ]

  planner.press("\rC")
  expect planner.listed(1, "At the end, reopen") == "HV-121A"
}

test "a valve stays closed for work that has begun on one valve on record, and not on another" {
  var planner = planner_of(plan_of("0 P-120A; 0 OIL-OUT M-130; 1 HV-123A"))
  planner.press("{start_shift}C")
  planner.press_on("WP1", "aHV-122A\rFix\r+{each("aHV-121A\rFix\r", "")}")
  planner.press_on("] OIL-OUT", " j O")
  expect planner.on_sheet("Reopen") == "XV-140"
  expect planner.on_sheet("Keep closed") == "HV-123A HV-123B"
  expect planner.row("HV-123A") == "HV-123A Train A outlet (until the handover)"
  expect planner.row("HV-123B") == "HV-123B Train B outlet (for WP1, WP3)"

  planner.press("\r")
  expect planner.plan().record() == ["HV-121A", "HV-122A", "HV-123A", "HV-123B"]
}

const worked_on = "Worked on, and taken to be open"

test "a closed valve that's then worked on is on the sheet that ends its package" {
  var planner = planner_of(plan_of("0 P-120A; 1 P-120B"))
  planner.press("{start_shift}C")
  planner.press_on("WP1", "aHV-122A\rFix\rC k ")
  key = each("O", "H")
  planner.press(key)
  expect planner.on_sheet("Reopen") == "HV-121A HV-123A"
  expect planner.on_sheet(worked_on) == "HV-122A"
  expect planner.on_sheet("Close now") == if key == "H" { "HV-121B HV-122B" } else { "" }

  planner.press("\r")
  expect planner.plan().record().is_empty()
  planner.press("CH")
  expect planner.screen.contains("hand over") and not planner.screen.contains("Worked on")
}

test "a handover leaves it out while its package overruns, or if it's to be closed now" {
  var planner = planner_of(plan_of("0 HV-123A; 1 E-120A"))
  planner.press("{start_shift}CH")
  expect planner.rows().has("WP1 HV-123A (shifts 1-2)")
  expect not planner.screen.contains("Worked on")

  planner.press("\x1b")
  planner.press_on("] HV-123A", " H")
  expect planner.on_sheet("Reopen") == "HV-123B HV-130"
  expect planner.on_sheet("Close now") == "HV-123A" and not planner.screen.contains("Worked on")

  planner.press("\x1b")
  planner.press("O")
  expect planner.on_sheet(worked_on) == "HV-123A"
}

test "each valve that's been worked on comes once, in the network's order, and on one sheet" {
  var planner = planner_of(plan_of("0 HV-122A* P-120A* HV-121A* HV-122A*; 0 HV-312A* HV-311A*"))
  planner.press("{start_shift}CH")
  expect planner.on_sheet(worked_on) == "HV-121A HV-122A HV-311A HV-312A"

  planner.press("\x1b")
  planner.press_on("WP1", "O")
  expect planner.on_sheet(worked_on) == "HV-121A HV-122A"
  planner.press("\rH")
  expect planner.on_sheet(worked_on) == "HV-311A HV-312A"
}

const example_plan: [u8] = embed "../examples/plan.json"

test "the README's handovers go as it says" {
  var planner = planner_of(json.decode_saved<Plan>(example_plan))
  planner.press_on("Oil pump B", ">>g{start_shift}C")
  expect planner.listed(1, "Closed") == "HV-121A HV-122A"
  planner.press_on("] P-120A", " j H")
  expect planner.rows()[..3] == ["Reopen", "HV-121A Train A suction", "Nothing overruns."]

  planner.press("\rCH")
  expect planner.screen.contains("WP2 Oil cooler A (shifts 2-3)")
    and planner.screen.contains("BOTH PUMPS")
  planner.press("\x1b")
  planner.press_on("Oil pump B", ">{start_shift}")
  expect planner.row("Oil cooler A").ends_with("2-3 LATE isolated")
  expect planner.screen.starts_with(" DRAFT No flags")

  planner.press_on("] E-120A", " O")
  expect planner.rows()[1..4] == ["Reopen", "HV-122A Pump A discharge", "HV-123A Train A outlet"]
  planner.press("\r")
  expect planner.row("Oil cooler A").ends_with("done") and planner.row("Shift 3").contains("NOW")
  planner.press_on("Oil pump B", "<")
  expect planner.row("Oil pump B").ends_with("CLOSE VALVES")
  expect planner.screen.starts_with(" DRAFT No flags")
}
