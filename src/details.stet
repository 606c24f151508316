// What the panel beside the outline says about the selected row.
import ./analysis { Analysis }
import ./isolation { Isolation }
import ./outline { Row }
import ./page { Page }
import ./plan { Slot }
import ./report

pub fn describe(analysis: Analysis, row: Row) -> Page {
  plan = analysis.plan.value
  var page = Page.new()
  match row {
    :shift(shift) => {
      page.add(report.shift_name(plan, shift), :heading)
      report.add_shift_start(edit page, analysis, shift)
      report.add_shift_end(edit page, analysis, shift)
    }
    :package(package) => {
      page.add("{report.package_name(plan, package)} ({report.span(plan, package)})", :heading)
      report.add_package(edit page, analysis, package)
      add_companions(edit page, analysis, analysis.schedule.isolations[package], except: none)
    }
    :job(slot) => add_job(edit page, analysis, slot)
    :unplanned => {
      page.add("Unplanned jobs", :heading)
      page.add("No valve is closed for a job until it's in a package.")
    }
  }

  page
}

// A job in a package is covered by the package's valves, so only an unplanned one shows its own.
fn add_job(edit page: Page, analysis: Analysis, slot: Slot) {
  network = analysis.network.value
  job = analysis.plan.value.job(slot)
  page.add("{job.tag} {job.title}", :heading)
  if slot.package is some(package) {
    page.add("Part of {report.package_name(analysis.plan.value, package)}", :muted)
    return report.add_package(edit page, analysis, package)
  }

  alone = analysis.grouping.isolation_of(job)
  if alone.is_complete() {
    page.add("Unplanned. By itself, it would need:", :muted)
  } else {
    page.add(report.not_isolated_warning(network, alone), :danger)
  }

  report.add_boundary(edit page, network, alone)
  add_companions(edit page, analysis, alone, except: slot.at)
}

fn add_companions(edit page: Page, analysis: Analysis, isolation: Isolation, except: Size?) {
  companions = analysis.grouping.companions(analysis.network.value, analysis.plan.value, isolation)
  jobs = companions.filter(at => at != except).map(at => analysis.plan.unplanned[at])
  report.add_jobs(edit page, "Unplanned jobs that are inside or share a valve", jobs)
}
