// What the outline shows, and what each key does to the plan.
import ./plan { Job, Plan, Slot }
import ./planner { Planner, planner_of }
import ./plants { plan_of, tags_of, under_way }

// Names are cut short on a screen of this size.
fn opened(plan: Plan) -> Planner { planner_of(plan, size: (100, 30)) }

fn after(outline: Str, keys: Str) -> Planner { opened(plan_of(outline)).after(keys) }
fn screen_after(outline: Str, keys: Str) -> Text { after(outline, keys).screen }
fn plan_after(outline: Str, keys: Str) -> Plan { after(outline, keys).plan() }

test "the outline marks each package and shift" {
  planner = opened(plan_of("0 P-120A; 0 P-120B*; 0-1 CH-100; 1"))
  expect planner.screen.contains("flags · 1 of 3 jobs finished")
  expect planner.row("Shift 1") == "Shift 1 BOTH PUMPS"
  expect planner.row("WP1") == "WP1 P-120A PUMPS isolated"
  expect planner.row("WP3") == "WP3 CH-100 1-2 PUMPS NOT ISOLATED"
  expect planner.row("WP4") == "WP4 empty"
  expect planner.row("[x]") == "[x] P-120B Overhaul"
}

test "a long package is marked for pumps that it stops in any of its shifts" {
  shift = each(0, 1, 2)
  planner = opened(plan_of("0-2 P-120A; {shift} P-120B; 2 K-210"))
  expect planner.row("WP1") == "WP1 P-120A 1-3 PUMPS isolated"
  expect planner.row("WP2") == "WP2 P-120B PUMPS isolated"
  expect planner.row("WP3") == "WP3 K-210 isolated"
  expect planner.row("BOTH PUMPS") == "Shift {shift + 1} BOTH PUMPS"
}

test "the header counts packages that are open to pressure as well as stopped pumps" {
  (outline, count) = each(
    ("0 P-120A; 0", "No flags"),
    ("0 XV-220", "1 flag"),
    ("0 P-120A; 0 P-120B", "1 flag"),
    ("0-1 P-120A P-120B; 1 XV-220", "3 flags"),
  )
  expect screen_after(outline, "").starts_with(" DRAFT {count} ·")
}

test "once under way, the outline has the packages in progress under the current shift" {
  plan = under_way("0 P-120A; 0 XV-220*; 1 P-310A; 2 P-310A", 1, "HV-121A HV-122A HV-311A")
  planner = opened(plan)
  expect planner.screen.starts_with(" DRAFT No flags · 1 of 4 jobs finished · Now in shift 2")
  rows = planner.rows().filter(row => row.contains("Shift") or row.contains("WP"))
  expect rows == [
    "Shift 1 done",
    "WP2 XV-220 done",
    "Shift 2 NOW 1 to close",
    "WP1 P-120A 1-2 LATE isolated",
    "WP3 P-310A CLOSE VALVES",
    "Shift 3 2 closed",
    "WP4 P-310A isolated",
  ]
}

test "a flag hides neither the current shift nor a package that's open to pressure" {
  planner = opened(under_way("0 CH-100", 0))
  expect planner.row("Shift 1") == "Shift 1 NOW BOTH PUMPS"
  expect planner.row("WP1") == "WP1 CH-100 PUMPS NOT ISOLATED"
}

test "a long name doesn't hide a warning" {
  expect opened(plan_of("0 {"XV-220 ".repeat(12)}")).row("WP1").ends_with("NOT ISOLATED")
}

test "a control character in a name never reaches the screen" {
  var plan = plan_of("0 V-100")
  plan.rename_package(0, "a\x1b[2Jb")
  expect not opened(plan).after(each("j", "jr", "d")).screen.contains("\x1b")
}

test "the details follow the selection, which stops at each end" {
  expect screen_after("0 P-120A", "k").contains("Close at the start")
  expect screen_after("0 P-120A", "j").contains("Cut off with it")
  expect screen_after("0 P-120A", "\x1b[B\x1b[B").contains("Part of WP1")
  expect screen_after("0 P-120A", "jjjjj").contains("No valve is closed for a job")
}

// Each package's shifts and jobs, in the form that `plan_of` reads, and then the unplanned jobs.
fn outline_after(outline: Str, keys: Str) -> Text { outline_of(plan_after(outline, keys)) }

fn outline_of(plan: Plan) -> Text {
  parts =
    plan.packages.map(package => "{package.first_shift}-{package.last_shift}{tags(package.jobs)}")
  "{parts.join("; ")} |{tags(plan.unplanned)}"
}

fn tags(jobs: [Job]) -> Text {
  jobs.map(job => if job.is_finished { " {job.tag}*" } else { " {job.tag}" }).join("")
}

test "each key makes its edit, and the selection follows what moved" {
  (keys, outline) = each(
    ("jj ", "0-0 V-100* V-200; 0-0 V-300 |"),
    ("jj  ", "0-0 V-100 V-200; 0-0 V-300 |"),
    ("jjJ", "0-0 V-200 V-100; 0-0 V-300 |"),
    ("jjJJ", "0-0 V-200; 0-0 V-100 V-300 |"),
    ("jjJJJJ", "0-0 V-200; 0-0 V-300 | V-100"),
    ("jjJJJJK", "0-0 V-200; 0-0 V-300 V-100 |"),
    ("jjj\x1b[1;2A", "0-0 V-200 V-100; 0-0 V-300 |"),
    ("jj\x1b[D", "0-0 V-200; 0-0 V-300 | V-100"),
    ("jJ", "0-0 V-300; 0-0 V-100 V-200 |"),
    ("jJJ", "0-0 V-300; 1-1 V-100 V-200 |"),
    ("jJJKK", "0-0 V-100 V-200; 0-0 V-300 |"),
    ("jj>><", "0-0 V-300; 1-1 V-100 V-200 |"),
    ("j++-", "0-1 V-100 V-200; 0-0 V-300 |"),
    ("jjxx", "0-0; 0-0 V-300 |"),
    ("jx", "0-0 V-300 | V-100 V-200"),
  )
  expect outline_after("0 V-100 V-200; 0 V-300", keys) == outline
}

test "Shift and down moves a job, right offers to nest it, and the Delete key removes it" {
  var planner = opened(plan_of("0 P-120A F-120A; 1 K-210"))
  planner.press_on("] P-120A", "\x1b[1;2B")
  expect outline_of(planner.plan()) == "0-0 F-120A P-120A; 1-1 K-210 |"

  planner.press("\x1b[C")
  expect planner.offers() == ["A new package", "WP2 K-210 (shift 2)"]

  planner.press("\x1b")
  planner.press("\x1b[3~")
  expect outline_of(planner.plan()) == "0-0 F-120A; 1-1 K-210 |"
  expect planner.screen.contains("Deleted. Press u to undo.")
}

test "a key that makes no sense for the selected row says what to select" {
  var planner = opened(plan_of("0 P-120A F-120A; 1 K-210"))
  (row, key, reason) = each(
    ("Unplanned", "r", "Select a job, a package or a shift first."),
    ("Unplanned", "x", "Select a job, a package or a shift first."),
    ("Shift 1", "g", "Select a job first."),
  )
  planner.expect_refusal(row, key, reason)
}

test "a shift is added after the selected one, and can be deleted" {
  expect outline_after("0 V-100; 1 V-200", "s") == "0-0 V-100; 2-2 V-200 |"
  expect plan_after("0 V-100; 1 V-200", "sx") == plan_of("0 V-100; 1 V-200")
}

test "an edit that's refused says why, until the selection moves" {
  (keys, reason) = each(
    (" ", "Select a job"),
    (">", "Select a package"),
    ("j<", "can't move"),
    ("jjK", "can't move"),
    ("j-", "at least one shift"),
    ("x", "Only an empty shift"),
    ("u", "nothing to undo"),
  )
  expect screen_after("0 V-100", keys).contains(reason)
  expect not screen_after("0 V-100", "{keys}j").contains(reason)
  expect plan_after("0 V-100", keys) == plan_of("0 V-100")
}

// Shift 2 is current. WP2 is done, WP1, WP3 and WP4 are in progress, and WP5 is to come.
fn halfway() -> Plan {
  var plan = under_way("0 P-120A; 0 V-200*; 0 K-210; 1 P-310A V-305; 2 E-120B", 1)
  plan.insert_job(Slot { package: none, at: 0 }, Job { tag: "F-120A", title: "Clean" })
  plan
}

test "once under way, an edit to the past or to work in progress is refused, and says why" {
  (row, keys, reason) = each(
    ("Shift 1", "x", "only be renamed"),
    ("Shift 1", "s", "before the current shift"),
    ("Shift 2", "x", "current shift can't be deleted"),
    ("WP2", "x a g s < > + - J K", "only be renamed"),
    ("[x] V-200", "x a g s < > + - J K n _ \x1b[D", "only be renamed"),
    ("WP1", "x < > K", "can't be deleted or moved"),
    ("WP3", "J", "can't be deleted or moved"),
    ("WP4", "x < > J K", "can't be deleted or moved"),
    ("WP1", "-", "into the past"),
    ("] P-310A", "x n K \x1b[D", "No job can leave"),
    ("] V-305", "J", "No job can leave"),
  )
  for key in keys.split(' ') {
    var planner = opened(halfway())
    planner.expect_refusal(row, key.replace("_", " "), reason)
  }
}

test "once under way, the edits that are allowed are made, and pass over what's done" {
  (row, keys, outline) = each(
    ("WP1", "J", "0-1 K-210; 0-0 V-200*; 0-1 P-120A; 1-1 P-310A V-305; 2-2 E-120B | F-120A"),
    ("WP3", "K", "0-1 K-210; 0-0 V-200*; 0-1 P-120A; 1-1 P-310A V-305; 2-2 E-120B | F-120A"),
    ("WP1", "g++-", "0-2 P-120A F-120A; 0-0 V-200*; 0-1 K-210; 1-1 P-310A V-305; 2-2 E-120B |"),
    ("WP1", "s", "0-1 P-120A; 0-0 V-200*; 0-1 K-210; 1-1 P-310A V-305; 3-3 E-120B | F-120A"),
    ("] P-310A", "J ", "0-1 P-120A; 0-0 V-200*; 0-1 K-210; 1-1 V-305 P-310A*; 2-2 E-120B | F-120A"),
    ("] E-120B", "K", "0-1 P-120A; 0-0 V-200*; 0-1 K-210; 1-1 P-310A V-305 E-120B; 2-2 | F-120A"),
    ("WP5", "<", "0-1 P-120A; 0-0 V-200*; 0-1 K-210; 1-1 P-310A V-305; 1-1 E-120B | F-120A"),
    ("WP5", "x", "0-1 P-120A; 0-0 V-200*; 0-1 K-210; 1-1 P-310A V-305 | F-120A E-120B"),
  )
  var planner = opened(halfway())
  planner.press_on(row, keys)
  expect outline_of(planner.plan()) == outline
}

test "a package that's been handed back is passed over, and left out of the lists and the draft" {
  var plan = under_way("0 P-120A; 0-1 P-120B*; 0 K-210; 1 V-200", 0)
  plan.hand_back(1)
  planner = opened(plan)
  expect planner.screen.starts_with(" DRAFT No flags") and planner.row("WP2") == "WP2 P-120B done"
  expect planner.row("Shift 1") == "Shift 1 NOW 4 to close"

  moved = planner.after("jJ")
  expect outline_of(moved.plan()) == "0-0 K-210; 0-0 P-120B*; 0-0 P-120A; 1-1 V-200 |"
  expect opened(moved.plan()).after("jjjjjK").plan() == plan
  expect not draft.write(moved.app.analysis.value).printed().contains("WP2")
}

test "what's done can be renamed" {
  plan = opened(halfway()).after("rMon\rjr!\rjr!\r").plan()
  expect plan.shifts[0] == "Mon" and plan.packages[1].name == "V-200!"
  expect plan.packages[1].jobs == [Job { tag: "V-200", title: "Overhaul!", is_finished: true }]
}

test "a new package starts no earlier than the next shift, and < brings it into the current one" {
  var plan = under_way("0 P-120A*", 1)
  plan.insert_job(Slot { package: none, at: 0 }, Job { tag: "F-120A", title: "Clean" })
  (keys, outline) = each(("n\r", "2-2"), ("g", "2-2"), ("g<", "1-1"))
  expect outline_of(opened(plan).after("\x1b[F{keys}").plan()) == "0-0 P-120A*; {outline} F-120A |"
}

test "moving a package clears its flag, and undo brings it back" {
  expect screen_after("0 P-120A; 0 P-120B", "j>").contains("No flags")
  expect screen_after("0 P-120A; 0 P-120B", "j>u").contains("BOTH PUMPS")
}

test "valves are listed for reopening only while the job is marked finished" {
  expect screen_after("0 P-120A", "jj kk").contains("At the end, reopen")
  expect not screen_after("0 P-120A", each("", "jj  kk")).contains("reopen")
}

test "a job is added by its tag or description, where the selection is" {
  (keys, outline) = each(
    ("ap-120b\rFix\r", "0-0 V-100 V-200 | P-120B"),
    ("jastrainer\x1b[B\rFix\r", "0-0 V-100 V-200 F-120B |"),
    ("jjak-2\rFix\r", "0-0 V-100 K-210 V-200 |"),
    ("av-100\rFix\r", "0-0 V-100 V-200 | V-100"),
  )
  expect outline_after("0 V-100 V-200", keys) == outline
}

test "no job is added without an item and a title" {
  keys = each("anothing\r\r", "aV-100\r  \r", "aV-100\rFix\x1b")
  expect plan_after("0 V-100", keys) == plan_of("0 V-100")
}

test "a shift, a package and a job can be renamed, and keys typed there aren't commands" {
  plan = plan_after("0 V-100", "r Tue \rjr\x15xqs\rjr it\r")
  expect plan.shifts == ["Tue"] and plan.packages[0].name == "xqs"
  expect plan.packages[0].jobs[0].title == "Overhaul it"
  expect screen_after("0 V-100", "jr\x15\r").contains("needs a name")
}

test "nesting offers the packages that save the most closures first" {
  outline = "0 F-120A; 0 K-210; 1 E-120A; 1 P-120A"
  screen = screen_after(outline, "jjn")
  expect screen.contains("no more closures") and screen.contains("shares 1 of 2 valves")
  expect outline_after(outline, "jjn\r") == "0-0; 0-0 K-210; 1-1 E-120A; 1-1 P-120A F-120A |"
  expect outline_after(outline, "jjnj\r") == "0-0; 0-0 K-210; 1-1 E-120A F-120A; 1-1 P-120A |"
  expect outline_after(outline, "jjnjj\r") == "0-0; 0-0 K-210; 0-0 F-120A; 1-1 E-120A; 1-1 P-120A |"
  expect screen_after(outline, "jn").contains("Select a job")
}

test "g makes a package of an unplanned job and those that share its valves" {
  expect outline_after("0 E-120A K-210 P-120A V-300 F-120A; 1", "jx\x1b[Fkkg")
    == "1-1; 1-1 P-120A E-120A F-120A | K-210 V-300"
}

test "g on a package pulls in the unplanned jobs that share its valves" {
  expect outline_after("0 E-120A K-210 F-120A; 0 P-120A", "jxjg")
    == "0-0 P-120A E-120A F-120A | K-210"
  expect screen_after("0 K-210; 0 P-120A", "jxjg").contains("No unplanned job shares")
}

// The keys jx leave the first package's jobs unplanned.
const water_train = "0 V-305 K-210; 0 P-310A; 1 V-300 V-305 P-310A P-310B"

fn valves_after(outline: Str, keys: Str, package: Size) -> Text {
  analysis = after(outline, keys).app.analysis
  tags_of(analysis.network.value, analysis.schedule.isolations[package].valves)
}

test "nesting offers a package that the job is inside before any other" {
  offers = after(water_train, "jx\x1b[Fkn").offers()
  expect offers.size == 3
  expect offers[0].contains("WP2") and offers[0].contains("no more closures")
  expect offers[1].contains("WP1") and offers[1].contains("shares 1 of 3 valves")
  expect offers[2].contains("A new package")
  expect outline_after(water_train, "jx\x1b[Fkn\r")
    == "0-0 P-310A; 1-1 V-300 V-305 P-310A P-310B V-305 | K-210"
}

test "g brings in a job that's inside the package, though it shares no valve" {
  expect outline_after(water_train, "jxjjjjg")
    == "0-0 P-310A; 1-1 V-300 V-305 P-310A P-310B V-305 | K-210"
  expect valves_after(water_train, each("jx", "jxjjjjg"), 1) == "XV-300 HV-312A HV-312B"
}

test "g brings in a job on a valve that's left open, but no finished job" {
  outline = "0 F-120A HV-122B K-210 F-120B*; 0 OIL-IN P-120A E-120A P-120B E-120B OIL-OUT"
  expect outline_after(outline, "jxjg")
    == "0-0 OIL-IN P-120A E-120A P-120B E-120B OIL-OUT F-120A HV-122B | K-210 F-120B*"
  expect valves_after(outline, each("jx", "jxjg"), 0) == "XV-110 HV-130"
}

test "the draft and the help open and close" {
  expect screen_after("0 V-100", "d").contains("FORMAL SAFETY REVIEW")
  expect screen_after("0 V-100", "d\x1b[F").contains("Reviewed by")
  expect screen_after("0 V-100", "?").contains("Add a shift after this one")
  expect screen_after("0 V-100", "?").contains("inside it or sharing a valve.")
  expect screen_after("0 V-100", "?").contains("O         Hand a finished package back")
  expect screen_after("0 V-100", each("d\x1b", "?\x1b")) == screen_after("0 V-100", "")
}

// The draft is written as it opens, so an edit behind it would leave it out of date.
test "no key changes the plan while the draft is open" {
  key = each(commands)
  expect plan_after("0 P-120A F-120A; 1 V-100", "jj jd{key}")
    == plan_of("0 P-120A* F-120A; 1 V-100")
}

test "only Enter changes the plan while the handover sheet is open" {
  key = each(commands).replace("\r", "")
  expect plan_after("0 P-120A; 1 V-100", "jjH{key}") == plan_of("0 P-120A; 1 V-100")
}

test "only Enter changes the plan while the hand-back sheet is open" {
  key = each(commands).replace("\r", "")
  plan = under_way("0 P-120A*; 1 V-100", 0, "HV-121A HV-122A")
  expect opened(plan).after("jO{key}").plan() == plan
}

const commands = [
  "j", "jj", "jjj", "k", "J", "K", "<", ">", "+", "-", " ", "s", "x", "u", "g", "\x1b[D", "\x1b[F",
  "n\r", "nj\r", "r!\r", "aHV-122A\rFix\r", "aP-310A\rFix\r", "H\r", "C", "O\r",
]

fn job_tags(plan: Plan) -> List<Text> {
  (plan.planned_jobs() + plan.unplanned).map(job => job.tag).sorted()
}

test "whatever is typed, no job is lost and all can be undone" (choices: List<u8>) {
  start = plan_of("0 P-120A F-120A; 0-1 P-120B; 1 E-120A CH-100")
  var planner = planner_of(start, size: (60, 12))
  steps = choices.first_items(20)
  for choice in steps {
    keys = commands[choice % commands.size]
    before = job_tags(planner.plan())
    planner.press(keys)

    plan = planner.plan()
    expect plan.packages.map(package => package.first_shift).is_sorted()
    if keys == "x" {
      expect before.size - job_tags(plan).size is 0 | 1
    } else if keys.starts_with("a") {
      expect job_tags(plan).size == before.size + 1
    } else if keys != "u" {
      expect job_tags(plan) == before
    }
  }

  for _ in steps { planner.app.undo() }
  expect planner.plan() == start
}
