// These tests run the real main on a fake terminal. Time is simulated, so waiting takes no time.
import sockets { FakeSignals }
import system { FakeDisk, FakeEnv, FakeLog, FakeStdin, FakeStdout }
import unix { FakeTerminal }
import ./plan { Job, Plan, Slot }
import ./plants { analysis_of, plan_of, platform, platform_text, under_way }

const example_plan: [u8] = embed "../examples/plan.json"

fn disk_with_examples() -> FakeDisk {
  var disk = FakeDisk.new()
  disk.files["platform.txt"] = copy platform_text
  disk.files["plan.json"] = copy example_plan
  disk
}

with Env = FakeEnv { vars: Map(), arguments: ["platform.txt", "plan.json"] },
  Fs, Disk, FileInfo, FileControl = disk_with_examples(),
  Log = FakeLog.new(),
  Signals = FakeSignals.new(),
  Stdin = FakeStdin { input: [], stays_open: true },
  Stdout, Console = FakeStdout.new(),
  Terminal = FakeTerminal.new()

test "q quits, and the terminal is put back" {
  // If the q were lost, the program would rightly keep running.
  run_as_written()
  Stdin.after(1s, "j")
  Stdin.after(2s, "q")
  expect main() == 0 and Terminal.mode is :normal
  expect Stdout.out.contains("Oil pump A")
}

test "Ctrl-C isn't a success" {
  run_as_written()
  Stdin.after(1s, "\x03")
  expect main() == 130
}

test "the terminal is put back after SIGTERM" {
  run_as_written()  // If the signal were lost, the program would rightly keep running.
  Signals.after(1s, :term)
  _ = main()
  expect Terminal.mode is :normal and Signals.exit_signal == :term
}

test "with no terminal, the program says so and fails" {
  Terminal.attached = false
  expect main() == 1 and Log.lines.any(line => line.contains("can't use the terminal"))
}

fn logged() -> Text { Log.lines.join("\n") }

test "--print needs no terminal, and changes nothing" {
  Terminal.attached = false
  Env.arguments.push("--print")
  expect main() == 0 and Stdout.out.starts_with("SHUTDOWN PLAN: DRAFT FOR FORMAL SAFETY REVIEW\n")
  expect Fs.files["plan.json"] == example_plan
}

test "--print doesn't take a missing plan for an empty one" {
  Env.arguments = ["platform.txt", "typo.json", "--print"]
  expect main() == 1 and logged() == "grouper: there's no such plan to print"
}

test "a mistake in the network is reported with its line" {
  Fs.files["platform.txt"] = copy "source S\nflow S > X".bytes
  expect main() == 1 and logged() == "grouper: can't load the network: line 2: X isn't declared"
}

test "a plan that can't be used is refused, and left alone" {
  (contents, reason) = each(
    ("shopping list", "can't load the plan"),
    (`{"shifts": []}`, "at least one shift"),
    (`{"packages": [{"name": "A", "first_shift": 0, "last_shift": 1}]}`, "among the plan's"),
    (`{"unplanned": [{"tag": "P-9", "title": "Paint"}]}`, "P-9, which isn't in the network"),
    (`{"unplanned": [{"tag": "V-100", "title": "Paint", "done": true}]}`, "isn't known"),
    (`{"now": {"shift": 1}}`, "the current shift has to be among"),
    (`{"now": {"shift": 0, "record": ["HV-9"]}}`, "HV-9, which isn't a valve"),
    (`{"now": {"shift": 0, "record": ["V-100"]}}`, "V-100, which isn't a valve"),
    (
      """
        \{"shifts": ["", ""], "now": \{"shift": 1}, "packages": [\{"name": "A", "first_shift": 0,
          "last_shift": 0, "jobs": [\{"tag": "V-100", "title": "Paint"}]}]}
        """,
      "V-100 is unfinished, but its package's shifts are past",
    ),
    (
      """
        \{"now": \{"shift": 0}, "packages": [\{"name": "A", "first_shift": 0, "last_shift": 0,
          "handed_back_in": 0, "jobs": [\{"tag": "V-100", "title": "Paint"}]}]}
        """,
      "V-100 is unfinished, but its package has been handed back",
    ),
    (
      `{"packages": [{"name": "A", "first_shift": 0, "last_shift": 0, "handed_back_in": 0}]}`,
      "handed back in its last shift, once that has started",
    ),
    (
      """
        \{"shifts": ["", ""], "now": \{"shift": 0}, "packages": [\{"name": "A", "first_shift": 0,
          "last_shift": 1, "handed_back_in": 0}]}
        """,
      "handed back in its last shift, once that has started",
    ),
  )
  Fs.files["plan.json"] = copy contents.bytes
  expect main() == 1 and logged().contains(reason) and Fs.files["plan.json"] == contents
}

fn saved_plan() -> Plan { plan_file.load("plan.json", platform()).saved.value }

test "a change is saved however the program ends" {
  run_as_written()
  Stdin.after(1s, "jj ")
  match each("quit", "interrupt", "signal") {
    "quit" => Stdin.after(1010ms, "q")
    "interrupt" => Stdin.after(1010ms, "\x03")
    else => Signals.after(1010ms, :term)
  }

  _ = main()
  expect saved_plan().packages[0].jobs[0].is_finished
}

test "a missing plan is created at the first change, and not before" {
  run_as_written()
  Env.arguments = ["platform.txt", "new.json"]
  keys = each("q", "sq")
  Stdin.after(1s, keys)
  expect main() == 0 and Fs.files.has("new.json") == (keys == "sq")
}

test "a plan that can't be saved is printed at the end" {
  run_as_written()
  Fs.free_bytes = 0
  Stdin.after(1s, "jj ")
  Stdin.after(2s, "q")
  expect main() == 1 and Fs.files["plan.json"] == example_plan
  expect Stdout.out.contains("NOT SAVED") and Stdout.out.contains(`"is_finished": true`)
}

test "p in the draft prints the plan as it was edited" {
  run_as_written()
  Stdin.after(1s, "j>dp")
  expect main() == 0 and Terminal.mode is :normal
  printed = draft.write(analysis_of(saved_plan())).printed()
  expect Stdout.out.ends_with(printed) and not printed.contains("BOTH PUMPS")
}

test "the current shift and the record are there at the next start" {
  run_as_written()
  Fs.files["plan.json"] = plan_file.encode(plan_of("0 P-120A; 1 P-120B")).into_bytes()
  Stdin.after(1s, "H\rCjj H\rq")
  expect main() == 0 and saved_plan().is_current(1)

  Stdout.out.clear()
  Env.arguments.push("--print")
  expect main() == 0
    and Stdout.out.utf8_lossy().cut_text("\n== ").1 is some(shifts)
    and shifts.starts_with("""
      Shift 2 ==
        NOW. This is the current shift.
        Close now
          HV-121B  Train B suction
          HV-122B  Pump B discharge
        Cut off in this shift
      """)
}

test "a hand-back is there at the next start, and the draft leaves that package out" {
  run_as_written()
  Fs.files["plan.json"] = plan_file.encode(plan_of("0 P-120A; 1 P-120B")).into_bytes()
  Stdin.after(1s, "H\rCH\rjj O\rq")
  expect main() == 0 and saved_plan().is_done(0) and saved_plan().record().is_empty()

  Stdout.out.clear()
  Env.arguments.push("--print")
  expect main() == 0 and Stdout.out.contains("Needs attention\n  WP2 CLOSE VALVES.")
  expect not Stdout.out.contains("BOTH PUMPS") and not Stdout.out.contains("NOT ISOLATED")
  expect Stdout.out.contains("WP2") and not Stdout.out.contains("WP1")
}

// Runs the program on this plan, and returns the one that it saves. The keys of each burst arrive
// together.
fn after_typing(plan: Plan, bursts: [Text]) -> Plan {
  run_as_written()
  Fs.files["plan.json"] = plan_file.encode(plan).into_bytes()
  for at, keys in bursts + ["\x03"] { Stdin.after(1s * (at + 1), keys) }
  expect main() == 130
  saved_plan()
}

fn two_finished() -> Plan {
  under_way("0 P-120A*; 0 K-210*", 0, "HV-121A HV-122A HV-210 XV-220")
}

test "Escape closes a hand-back's sheet when the next keys arrive with it" {
  plan = after_typing(two_finished(), ["jO", "\x1bjjO\r"])
  expect plan.is_in_progress(0) and plan.is_done(1) and plan.record() == ["HV-121A", "HV-122A"]
}

test "Escape closes a handover's sheet when the next keys arrive with it" {
  plan = after_typing(plan_of("0 P-120A"), ["H", "\x1brMon\r"])
  expect plan.shifts == ["Mon"] and plan.now is none
}

test "Escape closes a sheet when O arrives with it, though a terminal's own codes begin that way" {
  plan = after_typing(two_finished(), ["jH", "\x1bO\r"])
  expect plan.is_current(0) and plan.is_done(0) and plan.is_in_progress(1)
}

test "Escape, O and a third key still close the sheet, if they make no key's code" {
  keys = "\x1bO{each("j", "k", "u", "q", " ", "O")}\r"
  expect after_typing(two_finished(), ["jH", keys]) == two_finished()
}

test "Escape, O and C at once are the right arrow's code, so the sheet stays open" {
  plan = plan_of("0 P-120A")
  expect after_typing(plan, ["H", "\x1bOC"]) == plan
  expect after_typing(plan, ["H", "\x1bOC", "\r"]) == under_way("0 P-120A", 0)
}

// Pressing s and Enter afterwards shows in the plan which row is selected, or which dialog is open.
test "Escape closes any dialog, and whichever key arrives with it then acts as if none had opened" {
  set_time_limit(120s)
  var plan = under_way("0 P-120A*; 1 K-210", 0, "HV-121A HV-122A")
  plan.insert_job(Slot { package: none, at: 0 }, Job { tag: "F-120A", title: "Clean" })
  (row, opening) = each(
    ("jj", "H"),
    ("jj", "O"),
    ("jj", "d"),
    ("jj", "?"),
    ("jj", "r"),
    ("jj", "a"),
    ("jj", "a\r"),
    ("jjjjj", "n"),
    ("jj", ""),
  )
  letters = "?angr <>KJ+-sxHCOudjkpP[]_^X\r\t\x1b".char_list().map(key => "{key}")
  key = each(letters + ["\x1b[B", "\x1bOB", "\x1b[3~"])
  expect after_typing(plan, [row, opening, "\x1b{key}\r", "s\r"])
    == after_typing(plan, [row, key, "\r", "s\r"])
}

test "the arrows move the selection, and scroll a sheet without closing it" {
  (up, down) = each(("\x1b[A", "\x1b[B"), ("\x1bOA", "\x1bOB"))
  plan = after_typing(two_finished(), ["{down.repeat(4)}{up}", "O", "{down}{down}{up}", "\r"])
  expect plan.is_in_progress(0) and plan.is_done(1)

  Stdout.out.clear()
  _ = after_typing(two_finished(), ["d", down.repeat(100)])
  expect Stdout.out.contains("Reviewed by")
}

test "--print gives no all-clear while there are valves to close" {
  Fs.files["plan.json"] = plan_file.encode(under_way("0 P-120A", 0)).into_bytes()
  Env.arguments.push("--print")
  expect main() == 0 and not Stdout.out.contains("No package is open")
  expect Stdout.out.contains("""
    Needs attention
      WP1 CLOSE VALVES. Don't work until these are closed and on record: HV-121A,
          HV-122A.
    """)
}

test "a plan is refused once a valve on its record is renamed" {
  run_as_written()
  Fs.files["plan.json"] = plan_file.encode(plan_of("0 P-120A")).into_bytes()
  Stdin.after(1s, "H\rCq")
  expect main() == 0

  Fs.files["platform.txt"] = platform_text.replace("HV-121A", "HV-121C")
  expect main() == 1 and logged().contains("HV-121A, which isn't a valve in the network")
}
