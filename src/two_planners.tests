// Runs two copies of the real program on one simulated machine.
import extra/tui
import server/scenarios { HostProcess, becomes_true, read_file, start_command, write_file }
import ./main
import ./plan_file
import ./plants { plan_of, platform_text }

fn shows(program: HostProcess, text: Str) -> Bool {
  var pane = tui.Pane.new(80, 24, 0)
  _ = pane.push(program.terminal_output().bytes)
  pane.frame(0).text().contains(text)
}

test "of two planners who edit at once, one is saved and the other is told" with scenarios {
  scenarios.run(main.main, autostart: false, () => {
    write_file("platform.txt", platform_text)
    first = start_command("platform.txt plan.json", has_terminal: true)
    second = start_command("platform.txt plan.json", has_terminal: true)
    expect becomes_true(1s, () => shows(first, "Shift 1") and shows(second, "Shift 1"))

    first.type_text("s")
    second.type_text("ss")
    expect becomes_true(3s, () => shows(first, "NOT SAVED") or shows(second, "NOT SAVED"))
    first.type_text("q")
    second.type_text("q")

    exits = (first.wait_for_exit(3s), second.wait_for_exit(3s))
    shifts = (read_file("plan.json") else "").count(`""`)
    expect (exits == (0, 1) and shifts == 2) or (exits == (1, 0) and shifts == 3)
  })
}

const finished_plan = plan_file.encode(plan_of("0 P-120A*"))

test "a planner who only reads is told of another's change, and can't print" with scenarios {
  scenarios.run(main.main, autostart: false, () => {
    write_file("platform.txt", platform_text)
    write_file("plan.json", finished_plan)
    first = start_command("platform.txt plan.json", has_terminal: true)
    second = start_command("platform.txt plan.json", has_terminal: true)
    expect becomes_true(1s, () => shows(first, "At the end, reopen") and shows(second, "Shift 1"))

    second.type_text("jj q")
    expect second.wait_for_exit(3s) == 0
    expect becomes_true(3s, () => shows(first, "someone else has changed the plan's file"))
    first.type_text("dp")
    expect first.wait_for_exit(3s) == 1
  })
}
