// Follows shutdowns on the example platform, by keys and by what the screen shows.
import ./plan { Job, Slot }
import ./planner { planner_of, start_shift }
import ./plants { plan_of, under_way }

const held = "At the end, keep closed for unfinished work"

test "an overrun is lengthened, marked late and flagged, and can be undone" {
  var planner = planner_of(plan_of("0 P-120A; 1 P-120B"))
  planner.press(start_shift)
  expect planner.row("Shift 1") == "Shift 1 NOW 2 to close"
  expect planner.listed(1, "Close now") == "HV-121A HV-122A" and planner.listed(1, "Closed") == ""
  expect planner.row("WP1") == "WP1 P-120A CLOSE VALVES"
  expect planner.screen.starts_with(" DRAFT No flags")
  planner.expect_refusal("Shift 1", "H", "valves to close first")

  planner.press("C")
  expect planner.listed(1, "Closed") == "HV-121A HV-122A" and planner.listed(1, "Close now") == ""
  expect planner.row("WP1") == "WP1 P-120A isolated"

  (plan, screen) = (planner.plan(), planner.screen)
  planner.press("H")
  expect planner.rows() == [
    "Nothing to reopen.",
    "Overrunning",
    "WP1 P-120A (shifts 1-2)",
    "== Shift 2 ==",
    "BOTH PUMPS STOPPED in shift 2: P-120A and its standby P-120B, by WP1, WP2.",
    "Close now",
    "HV-121B Train B suction",
    "HV-122B Pump B discharge",
    "enter hand over escape back",
  ]
  planner.press("\x1b")
  expect planner.plan() == plan and planner.screen == screen

  planner.press(start_shift)
  expect planner.rows() == [
    "Shift 1 done",
    "Shift 2 NOW BOTH PUMPS",
    "WP1 P-120A 1-2 PUMPS LATE isolated",
    "[ ] P-120A Overhaul",
    "WP2 P-120B PUMPS CLOSE VALVES",
    "[ ] P-120B Overhaul",
    "Unplanned",
  ]
  expect planner.screen.starts_with(" DRAFT 1 flag ·") and planner.app.cursor() == :shift(1)

  planner.press("u")
  expect planner.plan() == plan and planner.screen == screen
}

test "finished work has its valves reopened, and is then done" {
  var planner = planner_of(plan_of("0 P-120A; 1 P-120B"))
  planner.press_on("] P-120A", " {start_shift}CH")
  expect planner.rows()[..6] == [
    "Reopen",
    "HV-121A Train A suction",
    "HV-122A Pump A discharge",
    "Nothing overruns.",
    "== Shift 2 ==",
    "Close now",
  ]

  planner.press("\r")
  expect planner.row("WP1") == "WP1 P-120A done" and planner.plan().record().is_empty()
  planner.expect_refusal("] P-120A", " ", "That's done")
}

test "C is refused unless there's something to close" {
  var planner = planner_of(plan_of("0 P-120A"))
  planner.expect_refusal("Shift 1", "C", "hasn't started")
  planner.press("{start_shift}C")
  planner.expect_refusal("Shift 1", "C", "no valves to close")
}

test "no handover or move starts a package that isn't isolated" {
  var planner = planner_of(plan_of("0 M-130; 1 XV-140"))
  expect planner.row("WP2").ends_with("NOT ISOLATED")
  planner.press("{start_shift}C")

  // WP1 would overrun, and lose the valve that WP2 works on.
  planner.expect_refusal("Shift 1", "H", "would leave WP1, WP2 in progress and NOT ISOLATED")
  planner.press_on("WP2", ">{start_shift}")
  expect planner.row("Shift 2").contains("NOW")
  planner.expect_refusal("WP2", "<", "WP2 in progress and NOT ISOLATED")
}

test "the first handover starts no package that isn't isolated, and refusals use the shown numbers" {
  var planner = planner_of(plan_of("0 XV-220; 1 P-120A"))
  planner.expect_refusal("Shift 1", "H", "would leave WP1 in progress")
  planner.press_on("WP1", ">J{start_shift}")
  expect planner.row("WP2") == "WP2 XV-220 NOT ISOLATED"
  planner.expect_refusal("WP2", "<", "would leave WP2 in progress")
}

test "no edit opens a package in progress to pressure, even by way of a later shift" {
  (row, keys) = each(
    ("WP1", "aXV-220\rFix\r"),
    ("WP2", "aXV-220\rFix\r"),
    ("] XV-220", "K"),
    ("WP3", "<"),
    ("WP1", "+"),
  )
  var planner = planner_of(plan_of("0-1 K-210; 1 P-310A; 2 XV-220"))
  planner.press("{start_shift}C")
  planner.expect_refusal(row, keys, "would leave WP1 in progress and NOT ISOLATED")
}

test "a package that the network has opened is flagged, and doesn't stop the work" {
  var planner = planner_of(under_way("0 P-120A; 0 K-210", 0), "flow WELLS > P-120A")
  planner.press_on("WP1", "JC{start_shift}")
  expect planner.row("WP2") == "WP2 P-120A 1-2 PUMPS LATE NOT ISOLATED"
  planner.expect_refusal("WP1", "aXV-220\rFix\r", "would leave WP1 in progress")
}

test "a valve that's been reopened is closed again for new work, and isn't carried over" {
  var plan = plan_of("0 P-120A")
  plan.insert_job(Slot { package: none, at: 0 }, Job { tag: "F-120A", title: "Clean" })
  var planner = planner_of(plan)
  planner.press("{start_shift}C")
  planner.press_on("] P-120A", " {start_shift}")
  planner.press_on("] F-120A", "n")
  expect planner.screen.contains("A new package") and not planner.screen.contains("(shift")

  planner.press("\r")
  expect planner.plan().packages[1].first_shift == 2
  expect planner.listed(3, "Close at the start") == "HV-121A HV-122A"
  planner.press_on("Shift 2", "")
  expect planner.details().has("Nothing is closed or worked on.")
}

test "deleting the package that valves were kept for leaves them closed, and in the flag" {
  var planner = planner_of(plan_of("0 P-120A; 1 P-120B; 2 F-120A"))
  planner.press("{start_shift}C")
  planner.press_on("] P-120A", " H")
  expect planner.rows()[0] == "Nothing to reopen."
  planner.press("\rC")
  expect planner.details().any(line => line.ends_with("P-120B, by WP2, WP3."))

  planner.press_on("WP3", "x")
  expect planner.listed(2, "Closed") == "HV-121A HV-122A HV-121B HV-122B"
  expect planner.listed(2, "At the end, reopen") == "HV-121A HV-122A"
  expect planner.details().any(line => line.ends_with("P-120B, by WP2, HV-121A, HV-122A."))
}

test "an overrun does without a valve that the new shift works on" {
  var planner = planner_of(plan_of("0 P-120A; 1 HV-122A"))
  planner.press("{start_shift}C{start_shift}")
  expect planner.listed(2, "Closed") == "HV-121A" and planner.listed(2, "Close now") == "HV-123A"
  expect ["WP1", "WP2"].all(code => planner.row(code).ends_with(" CLOSE VALVES"))
  planner.press("C")
  expect ["WP1", "WP2"].all(code => planner.row(code).ends_with(" isolated"))

  planner.press(start_shift)
  expect planner.plan().record() == ["HV-121A", "HV-123A"]
}

test "a package in progress can gain jobs, and keeps its old valves until the new are closed" {
  var planner = planner_of(plan_of("0 P-120A"))
  planner.press("{start_shift}C")
  for key in ["\x1b[D", "x"] { planner.expect_refusal("] P-120A", key, "No job can leave") }
  for key in [">", "x"] {
    planner.expect_refusal("WP1", key, "can't be deleted or moved")
  }

  planner.press_on("WP1", "aF-120A\rClean\r")
  expect planner.row("WP1") == "WP1 P-120A isolated" and planner.row("Clean") == "[ ] F-120A Clean"

  planner.press_on("WP1", "aE-120A\rClean\r")
  expect planner.row("WP1") == "WP1 P-120A CLOSE VALVES"
  expect planner.listed(1, "Close now") == "HV-123A"
    and planner.listed(1, "Closed") == "HV-121A HV-122A"
  expect planner.listed(1, held) == "HV-121A HV-122A HV-123A"
  expect planner.listed(1, "At the end, reopen") == ""

  planner.press("C")
  expect planner.row("WP1") == "WP1 P-120A isolated"
  expect planner.listed(1, "At the end, reopen") == "HV-122A"
}

test "a line that's added to the network has to be closed too" {
  var planner = planner_of(plan_of("0 P-120A"))
  planner.press("{start_shift}C")
  planner = planner_of(planner.plan(), "valve FV-125A\nrecycle P-120A > FV-125A > V-100")
  expect planner.row("WP1") == "WP1 P-120A CLOSE VALVES"
  expect planner.listed(1, "Close now") == "FV-125A"
}

test "a valve that an overrun newly needs is both reopened and closed, and comes off the record" {
  var planner = planner_of(plan_of("0 P-120A; 0 E-120A*; 1 HV-122A OIL-OUT"))
  planner.press("{start_shift}CH")
  expect planner.on_sheet("Reopen") == "HV-123A" and planner.rows().has("WP1 P-120A (shifts 1-2)")
  expect planner.on_sheet("Close now") == "HV-123A HV-123B HV-130"

  planner.press("\r")
  expect planner.plan().record() == ["HV-121A", "HV-122A"]
}

test "a package that has overrun is LATE whenever it has an unfinished job, even after +" {
  var planner = planner_of(plan_of("0 P-120A"))
  planner.press("{start_shift}C{start_shift}")
  planner.press_on("WP1", "+")
  expect planner.row("WP1") == "WP1 P-120A 1-3 LATE isolated"
  expect planner.details().has("LATE. It was to end in shift 1.")

  planner.press_on("] P-120A", " ")
  expect planner.row("WP1") == "WP1 P-120A 1-3 isolated"
  planner.press(" ")
  expect planner.row("WP1") == "WP1 P-120A 1-3 LATE isolated"
}

test "a job that's added on a past shift is unplanned" {
  var planner = planner_of(plan_of("0 P-120A"))
  planner.press("{start_shift}C{start_shift}")
  planner.press_on("Shift 1", "aK-210\rFix\r")
  expect planner.rows().last_items(2) == ["Unplanned", "[ ] K-210 Fix"]
}
