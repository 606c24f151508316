// Hands packages back, mostly on the example platform.
import json
import random
import ./plan { Job, Slot }
import ./planner { planner_of, start_shift }
import ./plants { analysis_of, may_let_pressure_in, plan_of, platform, tags_of, under_way }
import ./random_plants { random_plant }

// ## Which valves are reopened

// Hands back the first package in the first shift, and returns the tags that are reopened, kept
// closed and left on record.
fn outcome(outline: Str, record: Str) -> (Text, Text, Text) {
  before = analysis_of(under_way(outline, 0, record))
  HandBack { after, to_reopen, to_keep } = hand_back(before, 0)
  (
    tags_of(before.network.value, to_reopen),
    tags_of(before.network.value, to_keep),
    after.plan.value.record().join(" "),
  )
}

test "a hand-back reopens the package's valves, and leaves an unneeded one that's elsewhere" {
  expect outcome("0 P-120A*", "HV-122A HV-210 HV-121A") == ("HV-121A HV-122A", "", "HV-210")
}

test "a hand-back reopens a valve inside the package, which it needed before it gained a job" {
  expect outcome("0 P-120A* E-120A*", "HV-121A HV-122A HV-123A")
    == ("HV-121A HV-122A HV-123A", "", "")
}

test "a hand-back keeps a valve closed for another package, now or later, finished or not" {
  other = "{each("0", "1", "3")} E-120A{each("", "*")}"
  last = each("", " HV-123A")
  expect outcome("0-1 P-120A*; {other}", "HV-121A HV-122A{last}")
    == ("HV-121A", "HV-122A", "HV-122A{last}")
}

test "a hand-back goes by the valves that a later package needs once the two no longer overlap" {
  // While the two overlap, the second does without HV-122A and uses HV-123A.
  expect outcome("0-1 HV-122A*; 1 P-120A", "HV-121A HV-123A") == ("HV-123A", "HV-121A", "HV-121A")
}

test "a hand-back takes a valve that was worked on off the record, and that shift does without it" {
  expect outcome("0 HV-122A*", "HV-121A HV-122A HV-123A") == ("HV-121A HV-123A", "", "")

  before = analysis_of(under_way("0 HV-122A*; 0 P-120A", 0, "HV-121A HV-122A HV-123A"))
  after = hand_back(before, 0).after
  expect tags_of(after.network.value, after.schedule.isolations[1].valves) == "HV-121A HV-123A"
  expect after.plan.value.record() == ["HV-121A", "HV-123A"] and after.status(1) == :isolated
}

test "a hand-back doesn't list a valve that another package is working on" {
  expect outcome("0 P-120A*; 0 HV-122A", "HV-121A HV-122A HV-123A")
    == ("", "HV-121A HV-123A", "HV-121A HV-122A HV-123A")
}

test "a hand-back keeps the old valves that shut in a package with new ones to close" {
  // The second package was on F-120A alone. It now needs XV-110, HV-121B and HV-122A.
  outline = "0 P-120A*; 0 F-120A OIL-IN"
  expect outcome(outline, "HV-121A HV-122A") == ("", "HV-121A HV-122A", "HV-121A HV-122A")
  expect outcome(outline, "HV-121A HV-122A XV-110 HV-121B")
    == ("HV-121A", "HV-122A", "HV-122A XV-110 HV-121B")
}

test "a hand-back keeps work shut in when a job on its other valve may not have begun" {
  expect outcome("0 P-120A*; 0 E-120A HV-123A P-120A OIL-IN", "HV-121A HV-122A HV-123A")
    == ("", "HV-121A HV-122A", "HV-121A HV-122A HV-123A")
}

test "a hand-back keeps only the valves around work at risk, and none if it stays shut in anyway" {
  expect outcome("0 V-300* K-210*; 0 P-310A", "HV-210 XV-220 XV-300 HV-301")
    == ("HV-210 XV-220 XV-300", "HV-301", "HV-301")
  expect outcome("0 P-310A*; 0 P-310B; 0 V-300", "XV-300 HV-301 HV-311A HV-312A")
    == ("HV-311A HV-312A", "", "XV-300 HV-301")
}

test "only a finished package that's in progress and isolated is handed back" {
  (outline, added_lines, reason) = each(
    ("0 P-120A*", "", "is done, so it can only be renamed."),
    ("2 P-120A*", "", "isn't in progress, so it can't be handed back."),
    ("1", "", "has no jobs, so it can't be handed back."),
    ("1 P-120A*", "flow WELLS > P-120A", "is NOT ISOLATED, so it can't be handed back."),
    ("1 E-120A*", "", "has valves to close first. Press C once they're closed."),
    ("1 P-120A* F-120A", "", "has a job to finish first."),
  )
  before = analysis_of(under_way(outline, 1, "HV-121A HV-122A"), platform(added_lines))
  message = {
    _ = hand_back(before, 0)
    ""
  } catch refusal {
    refusal.message()
  }

  expect message == "WP1 {reason}"
}

// The second package has jobs on a few of the valves on record. It does without those that the
// third works on, so it has no need of them, though they may be all that shuts it in.
test "whichever jobs on valves have begun, pressure is kept out, and nothing else keeps a valve" (
  seed: u64,
) {
  set_time_limit(120s)
  var rng = random.new(seed)
  network = random_plant(edit rng)
  valves = network.ids_where(kind => kind == :valve)
  for own in "A B C H1 H2 E1 E2".words() {
    for _ in 0..10 {
      record = valves.filter(_ => rng.below(10) > 0)
      sites = record.filter(_ => rng.below(4) == 0).first_items(4) + [rng.below(network.items.size)]
      later = valves.filter(_ => rng.below(4) > 0)
      outline = "0 {own}*; 0-1 {tags_of(network, sites)}; 1 {tags_of(network, later)}"
      plan = under_way(outline, 0, tags_of(network, record))
      before = analysis_of(plan, network)
      if before.status(0) != :isolated { continue }

      HandBack { after, to_reopen, to_keep } = hand_back(before, 0)
      expect not may_let_pressure_in(network, sites, record, to_reopen)
      needed = after.schedule.isolations.flat_map(isolation => isolation.valves)
      free = (to_reopen + to_keep).filter(id => not needed.has(id)).sorted()
      if not may_let_pressure_in(network, sites, record, free) { expect to_reopen == free }
    }
  }
}

// ## By keys, and by what the screen shows

const hand_back_keys = "O\r"

test "a finished package is handed back within its shift, and that can be undone" {
  var planner = planner_of(plan_of("0 P-120A; 1 P-120B"))
  planner.press("{start_shift}C")
  planner.press_on("] P-120A", " k")
  (plan, screen) = (planner.plan(), planner.screen)
  planner.press("O")
  expect planner.rows() == [
    "WP1 P-120A",
    "Reopen",
    "HV-121A Train A suction",
    "HV-122A Pump A discharge",
    "enter hand back escape back",
  ]
  planner.press("\x1b")
  expect planner.plan() == plan and planner.screen == screen
  expect planner.listed(1, "Closed") == "HV-121A HV-122A"

  planner.press_on("WP1", hand_back_keys)
  expect planner.row("WP1") == "WP1 P-120A done" and planner.row("Shift 1") == "Shift 1 NOW"
  planner.press_on("Shift 1", "")
  expect planner.details()
    == ["Shift 1", "NOW. This is the current shift.", "Nothing is closed or worked on."]

  planner.press("u")
  expect planner.plan() == plan and planner.screen == screen
  expect planner.row("WP1") == "WP1 P-120A isolated"
  expect planner.listed(1, "Closed") == "HV-121A HV-122A"
}

test "once a pump is handed back, its standby can go out in the same shift with no flag" {
  var planner = planner_of(plan_of("0 P-120A; 1 P-120B"))
  planner.press("{start_shift}C")
  planner.press_on("] P-120A", " k{hand_back_keys}")
  planner.press_on("WP2", "<")
  expect planner.plan().is_in_progress(1) and planner.row("WP2") == "WP2 P-120B CLOSE VALVES"
  expect planner.listed(1, "Close now") == "HV-121B HV-122B"
  expect planner.screen.starts_with(" DRAFT No flags")
}

test "handing back an overrun clears the flag, while the standby is still waiting for C" {
  var planner = planner_of(plan_of("0 P-120A; 1 P-120B"))
  planner.press("{start_shift}C{start_shift}")
  expect planner.row("Shift 2") == "Shift 2 NOW BOTH PUMPS"
  planner.press_on("] P-120A", " kO")
  expect planner.rows()[1..4] == ["Reopen", "HV-121A Train A suction", "HV-122A Pump A discharge"]

  planner.press("\r")
  expect planner.app.cursor() == :package(0)
  if each(false, true) {
    planner = planner_of(json.decode_saved<Plan>(json.encode(planner.plan())))
  }

  expect planner.screen.starts_with(" DRAFT No flags")
  expect planner.row("WP1") == "WP1 P-120A 1-2 done"
  expect planner.listed(2, "Closed") == "" and planner.listed(2, "Close now") == "HV-121B HV-122B"
}

test "a long package ends as it's handed back, and can then only be renamed" {
  var plan = plan_of("0-2 K-210")
  plan.insert_job(Slot { package: none, at: 0 }, Job { tag: "V-200", title: "Clean" })
  var planner = planner_of(plan)
  planner.press("{start_shift}C")
  planner.press_on("] K-210", " O")
  expect planner.rows()[1..4] == ["Reopen", "HV-210 Compressor suction", "XV-220 Gas export riser"]

  planner.press("\r")
  for shift in 1..=3 {
    planner.press_on("Shift {shift}", "")
    expect planner.details().has("Nothing is closed or worked on.")
  }

  for row in ["WP1", "] K-210"] {
    for key in " +-<>JKOxags".chars {
      planner.expect_refusal(row, "{key}", "it can only be renamed")
    }
  }

  planner.press_on("WP1", "r!\r")
  expect planner.row("WP1") == "WP1 K-210! done"
  planner.press_on("] V-200", "n")
  expect planner.screen.contains("A new package") and not planner.screen.contains("(shift")
  planner.press("\x1b")
  planner.press("H")
  expect planner.rows()[..2] == ["Nothing to reopen.", "Nothing overruns."]
}

test "O is refused until the package is in progress, isolated and finished" {
  var planner = planner_of(plan_of("0 P-120A* F-120A*; 1 K-210*"))
  planner.expect_refusal("WP1", "O", "WP1 isn't in progress")
  planner.press(start_shift)
  planner.expect_refusal("WP1", "O", "WP1 has valves to close first")
  planner.press_on("] F-120A", "C ")
  planner.expect_refusal("WP1", "O", "WP1 has a job to finish first")
  planner.expect_refusal("WP2", "O", "WP2 isn't in progress")
  planner.expect_refusal("Shift 1", "O", "Select a package first")
  planner.press_on("] F-120A", " {hand_back_keys}")
  expect planner.row("WP1") == "WP1 P-120A+F-120A done"
}

test "a valve stays closed for work that has begun on one valve on record, and not on another" {
  var planner = planner_of(plan_of("0 P-120A; 0 OIL-OUT M-130; 1 HV-123A"))
  planner.press("{start_shift}C")
  planner.press_on("WP1", "aHV-122A\rFix\r+{each("aHV-121A\rFix\r", "")}")
  planner.press_on("] OIL-OUT", " j O")
  expect planner.on_sheet("Reopen") == "XV-140"
  expect planner.on_sheet("Keep closed") == "HV-123A HV-123B"
  expect planner.row("HV-123A") == "HV-123A Train A outlet (until the handover)"
  expect planner.row("HV-123B") == "HV-123B Train B outlet (for WP1, WP3)"

  planner.press("\r")
  expect planner.plan().record() == ["HV-121A", "HV-122A", "HV-123A", "HV-123B"]
}

test "a hand-back keeps every valve around the spaces that jobs on valves would join" {
  record = "XV-110 HV-122A HV-123A HV-121B HV-123B HV-130"
  var planner = planner_of(under_way("0 F-120A* HV-122B*; 0 HV-121B HV-123B M-130", 0, record))
  planner.press_on("WP1", "O")
  expect planner.rows()[1..9] == [
    "Nothing to reopen.",
    "Keep closed",
    "XV-110 Separator oil outlet (for WP2)",
    "HV-122A Pump A discharge (until the handover)",
    "HV-123A Train A outlet (for WP2)",
    "HV-130 Meter inlet (until the handover)",
    "Worked on, and taken to be open",
    "HV-122B Pump B discharge",
  ]

  planner.press("\r")
  expect planner.plan().is_done(0) and planner.plan().record().join(" ") == record
}

test "a valve that's been worked on and handed back can't be used for the rest of the shift" {
  var planner = planner_of(plan_of("0 HV-123A; 1 E-120A"))
  planner.press("{start_shift}C")
  planner.press_on("] HV-123A", " {hand_back_keys}")
  planner.press_on("WP2", "<")
  expect planner.plan().record() == ["HV-122A"]
  expect planner.row("WP2") == "WP2 E-120A PUMPS CLOSE VALVES"
  expect planner.details().any(line => line.ends_with("closed and on record: HV-123B, HV-130."))
  expect planner.in_details("Valves that can't be used, as they're being worked on") == "HV-123A"
}
