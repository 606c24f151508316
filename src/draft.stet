// The whole plan, as a draft for the crew's formal safety review.
import ./analysis { Analysis }
import ./page { Page }
import ./report

const all_clear = "No package is open to pressure, and no pair of pumps is stopped."

pub fn write(analysis: Analysis) -> Page {
  // A job's title could have the same words, but not the tone.
  claim before Page.add(_, text, tone, _) {
    if text == all_clear and tone == :good { analysis.is_all_clear() }
  }

  claim add_problems called
  claim every shift in 0..analysis.plan.shifts.size {
    if not analysis.plan.value.is_past(shift) { add_shift(shift: shift) called }
  }

  var page = Page.new()
  page.add("SHUTDOWN PLAN: DRAFT FOR FORMAL SAFETY REVIEW", :heading)
  page.add(
    "This isn't a permit or an isolation certificate. It comes from a simplified network, and takes "
      + "every valve to hold and to start open. It doesn't cover trapped pressure, draining, purging "
      + "or electrical isolation. Each shift takes the earlier work to have finished on time."
  )
  page.add_gap()
  page.add("{report.progress(analysis.plan.value)}. {report.standing(analysis)}.")
  page.add_gap()
  add_problems(edit page, analysis)
  for shift in 0..analysis.plan.shifts.size {
    if not analysis.plan.value.is_past(shift) { add_shift(edit page, analysis, shift) }
  }

  if not analysis.plan.unplanned.is_empty() {
    page.add_gap()
    report.add_jobs(edit page, "Unplanned jobs, which have no isolation", analysis.plan.unplanned)
  }

  page.add_gap()
  page.add("Reviewed by ______________________   Date ____________")
  page
}

fn add_problems(edit page: Page, analysis: Analysis) {
  claim every package: Size {
    if analysis.is_open_to_pressure(package) {
      report.add_not_isolated_warning(package: package) called
    }
  }

  claim every package: Size {
    if analysis.has_valves_to_close(package) {
      report.add_close_valves_warning(package: package) called
    }
  }

  claim every shift, warnings in analysis.pump_warnings {
    every clash in warnings.clashes {
      Page.add(text: report.clash_warning(analysis, shift, clash)) called
    }
  }

  to_close = analysis.packages_with_valves_to_close()
  if analysis.flag_count() == 0 and to_close.is_empty() { return page.add(all_clear, :good) }

  page.section("Needs attention", :danger, (edit list) => {
    for package in analysis.packages_open_to_pressure() {
      report.add_not_isolated_warning(edit list, analysis, package)
    }

    for package in to_close {
      report.add_close_valves_warning(edit list, analysis, package)
    }

    for shift, warnings in analysis.pump_warnings {
      for clash in warnings.clashes {
        list.add(report.clash_warning(analysis, shift, clash), :danger)
      }
    }
  })
}

// A package is described in full in its first shift that isn't past.
fn add_shift(edit page: Page, analysis: Analysis, shift: Size) {
  claim report.add_shift_start(shift: shift) called, report.add_shift_end(shift: shift) called

  plan = analysis.plan.value
  page.add_gap()
  page.section("== {report.shift_name(plan, shift)} ==", (edit body) => {
    report.add_shift_start(edit body, analysis, shift)
    for at, package in plan.packages {
      if not package.is_in(shift) or plan.is_done(at) { continue }
      body.add_gap()
      title = "{report.package_name(plan, at)} ({report.span(plan, at)})"
      body.section(title, (edit details) => if plan.shown_in(at) == shift {
        report.add_package(edit details, analysis, at)
      } else {
        details.add("Continues, as described in shift {plan.shown_in(at) + 1}.")
      })
    }

    if not analysis.schedule.shifts[shift].closed.is_empty() { body.add_gap() }
    report.add_shift_end(edit body, analysis, shift)
  })
}
