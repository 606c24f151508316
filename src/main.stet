// grouper NETWORK PLAN [--print]
//
// Shows a shutdown plan on the terminal, or prints its draft.
import cli
import io
import screen_io { ScreenIo }
import terminal
import extra/term_ui as ui
import ./analysis { Analysis }
import ./app { App }
import ./draft
import ./network { Network }
import ./network_file
import ./plan { Plan }
import ./plan_file
import ./view

// Groups maintenance jobs under shared valve closures. NETWORK describes the plant. PLAN holds the
// jobs, and is created at the first change if it's missing.
data Options {
  network: cli.File,
  plan: cli.File,
  print: Bool,  // print the draft, without opening the screen
}

Options is cli.Cli { network as "NETWORK", plan as "PLAN", print as "-p --print" }

type Failure { message: LogLine }

// How long the program has to finish after a signal such as SIGTERM.
const time_to_stop = 5s

// Takes over the terminal, runs the view until it ends, and then puts the terminal back.
fn run_on_screen(edit app: App) -> ui.Ending {
  (ending, received) = terminal.full_screen(time_to_stop, screen => with ScreenIo = screen.io() {
    ui.run(edit app, (edit state, edit provider) => with ui.View = edit provider {
      view.show(edit state)
    })
  })

  // If a signal stopped the program, it exits by that signal once main has returned.
  if received is some(signal) { Signals.exit_with_signal(signal) }
  ending
}

fn load_network(path: Path) -> Network {
  network_file.parse(io.read_text(path)) catch e {
    fail Failure { message: "can't load the network: {e}" }
  }
}

fn run(options: Options) -> u8 {
  network = load_network(options.network.path())
  saved = plan_file.load(options.plan.path(), network) catch e {
    fail Failure { message: "can't load the plan: {e}" }
  }

  if options.print {
    plan = saved else fail Failure { message: "there's no such plan to print" }
    print_draft(Analysis.new(Frozen.of(network), Frozen.of(plan)))
    return 0
  }

  var app = App.new(network, saved else Plan.new())
  ending = run_on_screen(edit app) catch e {
    fail Failure { message: "can't use the terminal: {e}" }
  }

  match ending {
    :quit => 0
    :interrupted => 130  // as a shell reports Ctrl-C
  }
}

fn print_draft(analysis: Analysis) {
  io.write_stdout(draft.write(analysis).printed()) catch e {
    fail Failure { message: "can't print the draft: {e}" }
  }
}

fn main() -> u8 {
  options = cli.read<Options>("grouper") catch e { return cli.report(e) }
  run(options) catch failure { io.report(1, "grouper: {failure.message}") }
}
