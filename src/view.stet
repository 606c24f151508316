// The main screen, and what each key does on it.
import extra/term_ui as ui
import extra/tui { Run }
import ./analysis { Analysis }
import ./app { App }
import ./details
import ./dialogs
import ./draft
import ./escape
import ./outline { Row }
import ./report
import ./styles { run }

// This runs again after every key, so the state may only change inside a handler.
pub fn show(edit app: App) {
  header(app.analysis.value)
  ui.row(height: :fill, () => {
    ui.panel("Plan", width: :percent(48), () => outline_list(edit app))
    ui.panel("Details", width: :fill, padding: (1, 0), () => ui.component("{app.selected}", () => {
      styles.scrolling_page("details", details.describe(app.analysis.value, app.cursor()))
    }))
  })

  ui.label(app.notice, style: styles.style(:caution))
  ui.key_help()
  handle_keys(edit app)
  dialogs.show(edit app)
}

fn handle_keys(edit app: App) {
  key_after_escape = escape.split_off_next_key(edit app)
  if ui.is_pressed(:char('?'), help: "keys") { app.open(:help) }
  if ui.is_pressed(:char('a'), help: "add") { app.open(:job_site) }
  if ui.is_pressed(:char('n'), help: "nest") or ui.is_pressed(:right) { app.open(:nest) }
  if ui.is_pressed(:char('g'), help: "group") { app.group() }
  if ui.is_pressed(:char('r')) { app.open(:rename) }
  if ui.is_pressed(:char(' '), help: "finish") { app.apply(:toggle_finished) }
  if ui.is_pressed(:char('<')) { app.apply(:start_earlier) }
  if ui.is_pressed(:char('>'), help: "later") { app.apply(:start_later) }
  if ui.is_pressed(:char('K')) or ui.is_pressed(:up, mods: :shift) { app.apply(:move_up) }
  if ui.is_pressed(:char('J')) or ui.is_pressed(:down, mods: :shift) { app.apply(:move_down) }
  if ui.is_pressed(:char('+')) { app.apply(:lengthen) }
  if ui.is_pressed(:char('-')) { app.apply(:shorten) }
  if ui.is_pressed(:left) { app.apply(:unplan) }
  if ui.is_pressed(:char('s')) { app.apply(:add_shift) }
  if ui.is_pressed(:char('x')) or ui.is_pressed(:delete) { app.apply(:delete) }
  if ui.is_pressed(:char('H')) { app.open_handover() }
  if ui.is_pressed(:char('C')) { app.close_valves() }
  if ui.is_pressed(:char('O')) or key_after_escape == 'O' { app.open_hand_back() }
  if ui.is_pressed(:char('u')) { app.undo() }
  if ui.is_pressed(:char('d'), help: "draft") {
    app.open(:draft(Frozen.of(draft.write(app.analysis.value))))
  }

  if ui.is_pressed(:char('q'), help: "quit") { ui.quit() }
}

fn verdict(analysis: Analysis) -> Run {
  claim (result.text == "No flags") == analysis.has_no_flags()

  flags = analysis.flag_count()
  if flags == 0 { return run("No flags", :good) }
  run(flags.with_noun("flag", "flags"), :danger)
}

fn header(analysis: Analysis) {
  totals = " · {report.progress(analysis.plan.value)} · {report.standing(analysis)}"
  ui.styled_text([run(" DRAFT ", :heading), verdict(analysis), run(totals)], wraps: false)
}

fn outline_list(edit app: App) {
  selected = ui.list("outline", app.rows.value.size, app.selected, at => {
    (text, marks) = row_runs(app.analysis.value, app.rows.value[at])

    // The marks get their room first, so that a long name can't push a warning out of sight.
    ui.row(() => {
      ui.styled_text([text], wraps: false, width: :fill)
      ui.styled_text(marks, wraps: false, width: :fixed(tui.row_width(marks)))
    })
  })

  app.select(selected)
  if ui.is_pressed(:char('j')) { app.select(selected + 1) }
  if ui.is_pressed(:char('k')) { app.select(selected - 1) }
}

fn row_runs(analysis: Analysis, row: Row) -> (Run, List<Run>) {
  plan = analysis.plan.value
  match row {
    :shift(shift) => (run(report.shift_name(plan, shift), :heading), shift_marks(analysis, shift))
    :package(package) =>
      (run("  {report.package_name(plan, package)}"), package_marks(analysis, package))
    :job(slot) => {
      job = plan.job(slot)
      text = "    {report.checkbox(job)} {job.tag} {job.title}"
      (run(text, if job.is_finished { :muted } else { :plain }), [])
    }
    :unplanned => (run("Unplanned", :heading), [])
  }
}

spec fn says(marks: [Run], words: Str) -> Bool {
  any mark in marks { mark.text == words }
}

fn shift_marks(analysis: Analysis, shift: Size) -> List<Run> {
  claim if analysis.pump_warnings[shift].clashes.size > 0 { says(result, " BOTH PUMPS") }

  plan = analysis.plan.value
  steps = analysis.schedule.shifts[shift]
  var marks = List<Run>()
  if plan.is_past(shift) { marks.push(run(" done", :muted)) }
  if plan.is_current(shift) { marks.push(run(" NOW", :heading)) }
  if not analysis.pump_warnings[shift].clashes.is_empty() {
    marks.push(run(" BOTH PUMPS", :danger))
  } else if plan.is_current(shift) and not steps.to_close.is_empty() {
    marks.push(run(" {steps.to_close.size} to close", :caution))
  } else if not steps.closed.is_empty() {
    marks.push(run(" {steps.closed.size} closed", :muted))
  }

  marks
}

fn package_marks(analysis: Analysis, at: Size) -> List<Run> {
  claim if analysis.is_open_to_pressure(at) {
    says(result, " NOT ISOLATED") and not says(result, " isolated")
  }

  claim if analysis.plan.value.is_in_progress(at) and says(result, " isolated") {
    analysis.has_valves_closed(at)
  }

  claim every warnings in analysis.pump_warnings {
    every clash in warnings.clashes {
      if clash.packages.has(at) { says(result, " PUMPS") }
    }
  }

  package = analysis.plan.packages[at]
  var marks = List<Run>()
  if package.last_shift > package.first_shift {
    marks.push(run(" {package.first_shift + 1}-{package.last_shift + 1}", :muted))
  }

  if analysis.is_flagged(at) { marks.push(run(" PUMPS", :danger)) }
  if package.is_late() { marks.push(run(" LATE", :caution)) }
  marks.push(match analysis.status(at) {
    :done => run(" done", :muted)
    :empty => run(" empty", :muted)
    :isolated => run(" isolated", :good)
    :close_valves => run(" CLOSE VALVES", :caution)
    :not_isolated => run(" NOT ISOLATED", :danger)
  })

  marks
}
