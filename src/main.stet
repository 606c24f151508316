// grouper NETWORK PLAN [--print]
//
// Shows a shutdown plan on the terminal, or prints its draft.
import cli
import io
import screen_io { ScreenIo }
import terminal
import extra/term_ui as ui
import ./analysis { Analysis }
import ./app { App }
import ./draft
import ./escape
import ./network { Network }
import ./network_file
import ./plan_file { PlanFile }
import ./styles
import ./view

// Groups maintenance jobs under shared valve closures. NETWORK describes the plant. PLAN holds the
// jobs, and is created at the first change if it's missing.
data Options {
  network: cli.File,
  plan: cli.File,
  print: Bool,  // print the draft, without opening the screen
}

Options is cli.Cli { network as "NETWORK", plan as "PLAN", print as "-p --print" }

type Failure { message: LogLine }

// How long the program has to finish after a signal such as SIGTERM.
const time_to_stop = 5s

const save_interval = 250ms

const check_interval = 1s

// `network_text` is what the network's file held at the start.
type Files { network: Path, network_text: Text, plan: Path }

type State { app: App, file: PlanFile, file_problem: Text? = none }

type NetworkChanged {}

NetworkChanged is Shown {
  fn text(self) -> LogLine { "someone has changed the network's file" }
}

// A pipe can only be read once.
fn can_read_again(path: Path) -> Bool { (io.stat(path)?.kind else :file) == :file }

// Fails if the files no longer hold what's on the screen. The plan has to have been saved.
fn check_files(files: Files, file: PlanFile) {
  if can_read_again(files.plan) { file.check(files.plan) }
  if can_read_again(files.network) and io.read_text(files.network) != files.network_text {
    fail NetworkChanged {}
  }
}

// The planner can go on working after a failure, and the save is tried again.
fn save_and_check(files: Files, edit state: State) {
  is_saved = state.file.holds(state.app.analysis.plan.value)
  is_due = if is_saved {
    ui.every("check", check_interval)
  } else {
    ui.every("save", save_interval)
  }

  if not is_due { return }

  state.file.save(files.plan, state.app.analysis.plan) catch e {
    state.file_problem = "NOT SAVED: {e}"
    return
  }

  state.file_problem = none
  check_files(files, state.file) catch e { state.file_problem = "MAY BE OUT OF DATE: {e}" }
}

fn show_file_problem(state: State) {
  problem = state.file_problem else return
  if state.app.dialog is some(:draft(_) | :handover(_) | :hand_back(_, _)) {
    // These cover the whole screen.
    ui.overlay(:bottom_left, () => ui.label(problem, style: styles.style(:danger)))
  } else {
    ui.label(problem, style: styles.style(:danger))
  }
}

// Takes over the terminal, runs the view until it ends, and then puts the terminal back.
fn run_on_screen(files: Files, edit state: State) -> ui.Ending {
  options = ui.Options { uses_alt: escape.uses_alt }
  (ending, received) = terminal.full_screen(time_to_stop, screen => with ScreenIo = screen.io() {
    ui.run(edit state, options, (edit current, edit provider) => with ui.View = edit provider {
      view.show(edit current.app)
      save_and_check(files, edit current)
      show_file_problem(current)
    })
  })

  // If a signal stopped the program, it exits by that signal once main has returned.
  if received is some(signal) { Signals.exit_with_signal(signal) }
  ending
}

fn edit_plan(files: Files, take state: State) -> u8 {
  ending = run_on_screen(files, edit state) catch e {
    save_or_print(files.plan, edit state)
    fail Failure { message: "can't use the terminal: {e}" }
  }

  save_or_print(files.plan, edit state)
  if state.app.wants_print {
    check_files(files, state.file) catch e {
      fail Failure { message: "the draft isn't printed, as it may be out of date: {e}" }
    }

    print_draft(state.app.analysis.value)
  }

  match ending {
    :quit => 0
    :interrupted => 130  // as a shell reports Ctrl-C
  }
}

fn save_or_print(path: Path, edit state: State) {
  state.file.save(path, state.app.analysis.plan) catch e {
    Console.print(plan_file.encode(state.app.analysis.plan.value))
    fail Failure { message: "can't save the plan, so it's printed above: {e}" }
  }
}

// Returns the file's text too.
fn load_network(path: Path) -> (Network, Text) {
  {
    text = io.read_text(path)
    (network_file.parse(text), text)
  } catch e {
    fail Failure { message: "can't load the network: {e}" }
  }
}

fn run(options: Options) -> u8 {
  (network, network_text) = load_network(options.network.path())
  file = plan_file.load(options.plan.path(), network) catch e {
    fail Failure { message: "can't load the plan: {e}" }
  }

  if not options.print {
    files = Files { network: options.network.path(), network_text, plan: options.plan.path() }
    return edit_plan(files, State { app: App.new(network, file.saved.value), file })
  }

  if file.was_missing() { fail Failure { message: "there's no such plan to print" } }
  print_draft(Analysis.new(Frozen.of(network), file.saved))
  0
}

fn print_draft(analysis: Analysis) {
  io.write_stdout(draft.write(analysis).printed()) catch e {
    fail Failure { message: "can't print the draft: {e}" }
  }
}

fn main() -> u8 {
  options = cli.read<Options>("grouper") catch e { return cli.report(e) }
  run(options) catch failure { io.report(1, "grouper: {failure.message}") }
}
