// grouper NETWORK PLAN [--print]
//
// Shows a shutdown plan on the terminal, or prints its draft.
import cli
import io
import screen_io { ScreenIo }
import terminal
import extra/term_ui as ui
import ./analysis { Analysis }
import ./app { App }
import ./draft
import ./network { Network }
import ./network_file
import ./plan_file { PlanFile }
import ./styles
import ./view

// Groups maintenance jobs under shared valve closures. NETWORK describes the plant. PLAN holds the
// jobs, and is created at the first change if it's missing.
data Options {
  network: cli.File,
  plan: cli.File,
  print: Bool,  // print the draft, without opening the screen
}

Options is cli.Cli { network as "NETWORK", plan as "PLAN", print as "-p --print" }

type Failure { message: LogLine }

// How long the program has to finish after a signal such as SIGTERM.
const time_to_stop = 5s

const save_interval = 250ms

type State { app: App, file: PlanFile, save_problem: Text? = none }

// The planner can go on working after a failure, and the save is tried again.
fn autosave(path: Path, edit state: State) {
  if not state.file.holds(state.app.analysis.plan.value) and ui.every("save", save_interval) {
    state.save_problem = none
    state.file.save(path, state.app.analysis.plan) catch e { state.save_problem = "NOT SAVED: {e}" }
  }

  if state.save_problem is some(problem) { ui.label(problem, style: styles.style(:danger)) }
}

// Takes over the terminal, runs the view until it ends, and then puts the terminal back.
fn run_on_screen(path: Path, edit state: State) -> ui.Ending {
  (ending, received) = terminal.full_screen(time_to_stop, screen => with ScreenIo = screen.io() {
    ui.run(edit state, (edit current, edit provider) => with ui.View = edit provider {
      view.show(edit current.app)
      autosave(path, edit current)
    })
  })

  // If a signal stopped the program, it exits by that signal once main has returned.
  if received is some(signal) { Signals.exit_with_signal(signal) }
  ending
}

fn edit_plan(path: Path, take state: State) -> u8 {
  ending = run_on_screen(path, edit state) catch e {
    save_or_print(path, edit state)
    fail Failure { message: "can't use the terminal: {e}" }
  }

  save_or_print(path, edit state)
  if state.app.wants_print { print_draft(state.app.analysis.value) }
  match ending {
    :quit => 0
    :interrupted => 130  // as a shell reports Ctrl-C
  }
}

fn save_or_print(path: Path, edit state: State) {
  state.file.save(path, state.app.analysis.plan) catch e {
    Console.print(plan_file.encode(state.app.analysis.plan.value))
    fail Failure { message: "can't save the plan, so it's printed above: {e}" }
  }
}

fn load_network(path: Path) -> Network {
  network_file.parse(io.read_text(path)) catch e {
    fail Failure { message: "can't load the network: {e}" }
  }
}

fn run(options: Options) -> u8 {
  network = load_network(options.network.path())
  file = plan_file.load(options.plan.path(), network) catch e {
    fail Failure { message: "can't load the plan: {e}" }
  }

  if not options.print {
    return edit_plan(options.plan.path(), State { app: App.new(network, file.saved.value), file })
  }

  if file.was_missing() { fail Failure { message: "there's no such plan to print" } }
  print_draft(Analysis.new(Frozen.of(network), file.saved))
  0
}

fn print_draft(analysis: Analysis) {
  io.write_stdout(draft.write(analysis).printed()) catch e {
    fail Failure { message: "can't print the draft: {e}" }
  }
}

fn main() -> u8 {
  options = cli.read<Options>("grouper") catch e { return cli.report(e) }
  run(options) catch failure { io.report(1, "grouper: {failure.message}") }
}
