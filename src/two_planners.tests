// Runs two copies of the real program on one simulated machine.
import extra/tui
import server/scenarios { HostProcess, becomes_true, read_file, start_command, write_file }
import ./main
import ./plants { platform_text }

fn shows(program: HostProcess, text: Str) -> Bool {
  var pane = tui.Pane.new(80, 24, 0)
  _ = pane.push(program.terminal_output().bytes)
  pane.frame(0).text().contains(text)
}

test "of two planners who edit at once, one is saved and the other is told" with scenarios {
  scenarios.run(main.main, autostart: false, () => {
    write_file("platform.txt", platform_text)
    first = start_command("platform.txt plan.json", has_terminal: true)
    second = start_command("platform.txt plan.json", has_terminal: true)
    expect becomes_true(1s, () => shows(first, "Shift 1") and shows(second, "Shift 1"))

    first.type_text("s")
    second.type_text("ss")
    expect becomes_true(3s, () => shows(first, "NOT SAVED") or shows(second, "NOT SAVED"))
    first.type_text("q")
    second.type_text("q")

    exits = (first.wait_for_exit(3s), second.wait_for_exit(3s))
    shifts = (read_file("plan.json") else "").count(`""`)
    expect (exits == (0, 1) and shifts == 2) or (exits == (1, 0) and shifts == 3)
  })
}
