// Runs two copies of the real program on one simulated machine.
import tasks
import extra/tui
import server/scenarios { HostProcess, becomes_true, read_file, start_command, write_file }
import ./main
import ./plan_file
import ./plants { plan_of, platform_text, under_way }

fn shows(program: HostProcess, text: Str) -> Bool {
  var pane = tui.Pane.new(80, 24, 0)
  _ = pane.push(program.terminal_output().bytes)
  pane.frame(0).text().contains(text)
}

test "of two planners who edit at once, one is saved and the other is told" with scenarios {
  scenarios.run(main.main, autostart: false, () => {
    write_file("platform.txt", platform_text)
    first = start_command("platform.txt plan.json", has_terminal: true)
    second = start_command("platform.txt plan.json", has_terminal: true)
    expect becomes_true(1s, () => shows(first, "Shift 1") and shows(second, "Shift 1"))

    first.type_text("s")
    second.type_text("ss")
    expect becomes_true(3s, () => shows(first, "NOT SAVED") or shows(second, "NOT SAVED"))
    first.type_text("q")
    second.type_text("q")

    exits = (first.wait_for_exit(3s), second.wait_for_exit(3s))
    shifts = (read_file("plan.json") else "").count(`""`)
    expect (exits == (0, 1) and shifts == 2) or (exits == (1, 0) and shifts == 3)
  })
}

const finished_plan = plan_file.encode(plan_of("0 P-120A*"))

test "a planner who only reads is told of another's change, and can't print" with scenarios {
  scenarios.run(main.main, autostart: false, () => {
    write_file("platform.txt", platform_text)
    write_file("plan.json", finished_plan)
    first = start_command("platform.txt plan.json", has_terminal: true)
    second = start_command("platform.txt plan.json", has_terminal: true)
    expect becomes_true(1s, () => shows(first, "At the end, reopen") and shows(second, "Shift 1"))

    second.type_text("jj q")
    expect second.wait_for_exit(3s) == 0
    expect becomes_true(3s, () => shows(first, "someone else has changed the plan's file"))
    first.type_text("dp")
    expect first.wait_for_exit(3s) == 1
  })
}

test "a draft that the files no longer give is marked, and isn't printed" with scenarios {
  changed = each("nothing", "plan", "network")
  (keys_before, keys_after) = each(("", "d"), ("d", ""), ("s", "d"), ("", "sd"))
  is_hasty = each(false, true)
  scenarios.run(main.main, autostart: false, () => {
    write_file("platform.txt", platform_text)
    write_file("plan.json", finished_plan)
    planner = start_command("platform.txt plan.json", has_terminal: true)
    expect becomes_true(1s, () => shows(planner, "Shift 1"))
    planner.type_text(keys_before)
    _ = tasks.sleep(1s)

    if changed == "plan" {
      write_file("plan.json", plan_file.encode(plan_of("0 P-120A")))
    }

    if changed == "network" {
      write_file("platform.txt", concat([platform_text, "flow WELLS > P-120A\n"]))
    }

    planner.type_text(keys_after)
    if not is_hasty {
      _ = tasks.sleep(2s)
      expect shows(planner, "SAFETY REVIEW")
      expect shows(planner, "has changed") == (changed != "nothing")
    }

    planner.type_text("p")
    exit_code = planner.wait_for_exit(3s)
    fresh = start_command("platform.txt plan.json --print")
    expect fresh.wait_for_exit(3s) == 0

    // The screen never shows the end of the draft.
    output = planner.terminal_output().replace("\r\n", "\n")
    if changed == "nothing" {
      expect exit_code == 0 and output.ends_with(fresh.stdout())
    } else {
      expect exit_code == 1 and not output.contains("Reviewed by")
    }
  })
}

test "of two planners who hand over at once, one is told, even behind the sheet" with scenarios {
  scenarios.run(main.main, autostart: false, () => {
    write_file("platform.txt", platform_text)
    write_file("plan.json", finished_plan)
    first = start_command("platform.txt plan.json", has_terminal: true)
    second = start_command("platform.txt plan.json", has_terminal: true)
    expect becomes_true(1s, () => shows(first, "Shift 1") and shows(second, "Shift 1"))

    first.type_text("H")
    second.type_text("H\rCq")
    expect second.wait_for_exit(3s) == 0
    saved = read_file("plan.json")
    expect becomes_true(3s, () => shows(first, "Handover") and shows(first, "has changed"))
    first.type_text("\rq")
    expect first.wait_for_exit(3s) == 1 and read_file("plan.json") == saved
  })
}

test "a planner who's handing back is told that another has unticked the job" with scenarios {
  scenarios.run(main.main, autostart: false, () => {
    write_file("platform.txt", platform_text)
    write_file("plan.json", plan_file.encode(under_way("0 P-120A*", 0, "HV-121A HV-122A")))
    first = start_command("platform.txt plan.json", has_terminal: true)
    second = start_command("platform.txt plan.json", has_terminal: true)
    expect becomes_true(1s, () => shows(first, "Shift 1") and shows(second, "Shift 1"))

    first.type_text("jO")
    second.type_text("jj q")
    expect second.wait_for_exit(3s) == 0
    saved = read_file("plan.json")
    expect becomes_true(3s, () => shows(first, "Hand back") and shows(first, "has changed"))
    first.type_text("\rq")
    expect first.wait_for_exit(3s) == 1 and read_file("plan.json") == saved
  })
}

test "a save doesn't clear the warning that the network has changed" with scenarios {
  scenarios.run(main.main, autostart: false, () => {
    write_file("platform.txt", platform_text)
    planner = start_command("platform.txt plan.json", has_terminal: true)
    expect becomes_true(1s, () => shows(planner, "Shift 1"))
    write_file("platform.txt", "")
    expect becomes_true(2s, () => shows(planner, "has changed"))

    planner.type_text("s")
    expect becomes_true(1s, () => read_file("plan.json") is not none)
    _ = tasks.sleep(100ms)
    expect shows(planner, "has changed")
    planner.type_text("q")
    expect planner.wait_for_exit(3s) == 0
  })
}
