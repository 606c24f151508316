// Describes packages and shifts in words. The screen and the printed draft both use these, so they
// can't disagree.
import printf
import ./analysis { Analysis }
import ./isolation { Isolation }
import ./network { Id, Network, PumpPair }
import ./page { Page, Tone }
import ./plan { Job, Plan }
import ./schedule { site_of }
import ./service
import ./standby { Clash }

// ## Names

pub fn shift_name(plan: Plan, shift: Size) -> Text {
  label = plan.shifts[shift]
  if label.is_empty() { "Shift {shift + 1}" } else { "Shift {shift + 1}: {label}" }
}

pub fn package_code(package: Size) -> Text { "WP{package + 1}" }

pub fn package_name(plan: Plan, package: Size) -> Text {
  "{package_code(package)} {plan.packages[package].name}"
}

pub fn span(plan: Plan, package: Size) -> Text {
  (first, last) = (plan.packages[package].first_shift + 1, plan.packages[package].last_shift + 1)
  if first == last { "shift {first}" } else { "shifts {first}-{last}" }
}

pub fn checkbox(job: Job) -> Str {
  if job.is_finished { "[x]" } else { "[ ]" }
}

pub fn codes(packages: [Size]) -> Text { packages.map(package_code).join(", ") }
fn tags(network: Network, ids: [Id]) -> Text { network.tags_of(ids).join(", ") }

// Most tags fit in this, so that what follows them lines up.
fn tag_column(tag: Str) -> Text { tag.pad_end(8) + " " }

// ## Totals

pub fn progress(plan: Plan) -> Text {
  jobs = plan.planned_jobs() + plan.unplanned
  finished = jobs.count(job => job.is_finished)
  "{finished.with_commas()} of {jobs.size.with_noun("job", "jobs")} finished"
}

// The closures that grouping saves, or once under way, the current shift.
pub fn standing(analysis: Analysis) -> Text {
  if analysis.plan.now is some(now) { return "Now in shift {now.shift + 1}" }
  closures = analysis.closures().with_noun("closure", "closures")
  "{closures}, against {analysis.closures_apart().with_commas()} job by job"
}

// ## Packages

pub fn add_package(edit page: Page, analysis: Analysis, package: Size) {
  // The line that calls it isolated is the only one with this tone.
  claim before Page.add(_, _, tone, _) {
    if tone == :good {
      not analysis.is_open_to_pressure(package)
        and if analysis.plan.value.is_in_progress(package) { analysis.has_valves_closed(package) }
    }
  }

  plan = analysis.plan.value
  isolation = analysis.schedule.isolations[package]
  match analysis.status(package) {
    :done => {
      page.add("This package is done.", :muted)
      return add_jobs(edit page, "Jobs", plan.packages[package].jobs)
    }
    :empty => return page.add("It has no jobs yet.", :muted)
    :close_valves => page.add(close_valves_warning(analysis, isolation), :caution)
    :isolated if plan.is_in_progress(package) =>
      page.add("Isolated. The valves below are on record as closed.", :good)
    :isolated => page.add("Isolated once the valves below are closed.", :good)
    :not_isolated => page.add(not_isolated_warning(analysis.network.value, isolation), :danger)
  }

  if plan.packages[package].is_late() and plan.packages[package].due_shift is some(due) {
    page.add("LATE. It was to end in shift {due + 1}.", :caution)
  }

  for shift, warnings in analysis.pump_warnings {
    for clash in warnings.clashes {
      if clash.packages.has(package) { page.add(clash_warning(analysis, shift, clash), :danger) }
    }
  }

  add_jobs(edit page, "Jobs", plan.packages[package].jobs)
  add_boundary(edit page, analysis.network.value, isolation)
}

fn close_valves_warning(analysis: Analysis, isolation: Isolation) -> Text {
  open = tags(analysis.network.value, isolation.valves.filter(id => analysis.close_now().has(id)))
  "CLOSE VALVES. Don't work until these are closed and on record: {open}."
}

pub fn not_isolated_warning(network: Network, isolation: Isolation) -> Text {
  sources = tags(network, isolation.open_sources)
  "NOT ISOLATED. No usable valve shuts out pressure from {sources}. Don't start this work."
}

pub fn add_not_isolated_warning(edit page: Page, analysis: Analysis, package: Size) {
  claim Page.add(
    text: not_isolated_warning(analysis.network.value, analysis.schedule.isolations[package])
  ) called

  warning = not_isolated_warning(analysis.network.value, analysis.schedule.isolations[package])
  page.add(warning, :danger, lead: "{package_code(package)} ")
}

pub fn add_close_valves_warning(edit page: Page, analysis: Analysis, package: Size) {
  claim Page.add(text: close_valves_warning(analysis, analysis.schedule.isolations[package])) called

  warning = close_valves_warning(analysis, analysis.schedule.isolations[package])
  page.add(warning, :caution, lead: "{package_code(package)} ")
}

pub fn add_jobs(edit page: Page, title: Str, jobs: [Job]) {
  if jobs.is_empty() { return }
  page.section(title, (edit list) => {
    for job in jobs {
      list.add(job.title, lead: "{checkbox(job)} {tag_column(job.tag)}")
    }
  })
}

// Adds the valves around some work, and what else they put out of service.
pub fn add_boundary(edit page: Page, network: Network, isolation: Isolation) {
  add_items(edit page, network, "Surrounding valves", isolation.valves)
  add_items(
    edit page,
    network,
    "Valves that can't be used, as they're being worked on",
    isolation.passed_valves,
  )
  add_outage(
    edit page,
    network,
    "Cut off with it",
    Set.of(isolation.valves),
    Set.of(isolation.sites),
  )
}

fn add_outage(edit page: Page, network: Network, title: Str, closed: Set<Id>, worked_on: Set<Id>) {
  outage = service.outage(network, closed, worked_on)
  add_items(edit page, network, title, outage.cut_off)
  add_items(edit page, network, "Stopped, but still under pressure", outage.stopped)
  if outage == service.Outage {} { page.add("No other equipment goes out of service.", :muted) }
}

pub fn add_items(edit page: Page, network: Network, title: Str, ids: [Id], tone: Tone = :heading) {
  claim add_noted_items(title: title, ids: ids) called

  add_noted_items(edit page, network, title, ids, tone, _ => "")
}

pub fn add_noted_items(
  edit page: Page,
  network: Network,
  title: Str,
  ids: [Id],
  tone: Tone,
  note: fn(Id) -> Text,
) {
  // Below the title, there's a line for each item, which is led by its tag.
  claim page.lines.size == (old page).lines.size + if ids.size == 0 { 0 } else { 1 + ids.size }
  claim (old page).lines.is_prefix_of(page.lines)
  claim every at, id in ids {
    page.lines[(old page).lines.size + 1 + at].lead.ends_with(
      printf.replace_control_chars(tag_column(network.items[id].tag))
    )
  }

  if ids.is_empty() { return }
  page.section(title, tone, (edit list) => {
    for id in ids {
      item = network.items[id]
      list.add("{item.description} {note(id)}".trim(), lead: tag_column(item.tag))
    }
  })
}

// ## Shifts

pub fn clash_warning(analysis: Analysis, shift: Size, clash: Clash) -> Text {
  pumps = pair_name(analysis.network.value, clash.pair)
  names = clash.packages.map(package_code) + analysis.network.value.tags_of(clash.valves)
  "BOTH PUMPS STOPPED in shift {shift + 1}: {pumps}, by {names.join(", ")}."
}

fn pair_name(network: Network, pair: PumpPair) -> Text {
  "{network.items[pair.duty].tag} and its standby {network.items[pair.standby].tag}"
}

pub fn add_shift_start(edit page: Page, analysis: Analysis, shift: Size) {
  // The crew is told of every valve that the shift counts as closed.
  claim every id in analysis.schedule.shifts[shift].closed {
    any add_items(_, _, title, ids, _) returned _ {
      ids.has(id)
        and title
          == match (
            analysis.plan.value.is_current(shift),
            analysis.schedule.shifts[shift].to_close.has(id),
          ) {
            (true, true) => "Close now"
            (true, false) => "Closed"
            (false, true) => "Close at the start"
            (false, false) => "Carried over, so check that they're closed"
          }
    }
  }

  network = analysis.network.value
  steps = analysis.schedule.shifts[shift]
  is_current = analysis.plan.value.is_current(shift)
  if analysis.plan.value.is_past(shift) { return page.add("This shift is done.", :muted) }
  if is_current { page.add("NOW. This is the current shift.") }
  add_shift_warnings(edit page, analysis, shift)
  if steps.closed.is_empty() and steps.worked_on.is_empty() {
    idle = if analysis.schedule.left_closed(shift).is_empty() {
      "Nothing is closed or worked on."
    } else {
      "Nothing is worked on. Earlier valves stay closed until their work is finished."
    }

    return page.add(idle, :muted)
  }

  already_closed = steps.already_closed().keys().sorted()
  if is_current {
    add_items(edit page, network, "Closed", already_closed)
    add_items(edit page, network, "Close now", steps.to_close, :caution)
  } else {
    add_items(edit page, network, "Carried over, so check that they're closed", already_closed)
    add_items(edit page, network, "Close at the start", steps.to_close)
  }

  add_outage(edit page, network, "Cut off in this shift", steps.closed, steps.worked_on)
}

pub fn add_shift_warnings(edit page: Page, analysis: Analysis, shift: Size) {
  for at in analysis.packages_open_to_pressure() {
    if analysis.plan.packages[at].is_in(shift) { add_not_isolated_warning(edit page, analysis, at) }
  }

  for clash in analysis.pump_warnings[shift].clashes {
    page.add(clash_warning(analysis, shift, clash), :danger)
  }

  add_pump_cautions(edit page, analysis, shift)
  add_valve_cautions(edit page, analysis, shift)
}

// An earlier package that overruns may still need a valve that this shift works on, or still be
// working on one that this shift needs.
fn add_valve_cautions(edit page: Page, analysis: Analysis, shift: Size) {
  network = analysis.network.value
  steps = analysis.schedule.shifts[shift]
  for id in steps.worked_on {
    awaited = analysis.schedule.holds.get(id) else continue
    earlier = awaited.filter(at => analysis.plan.packages[at].last_shift < shift)
    if not earlier.is_empty() {
      page.add(
        "Finish {codes(earlier)} before working on {network.items[id].tag}, which isolates it.",
        :caution,
      )
    }
  }

  for at, package in analysis.plan.packages {
    if package.last_shift >= shift { continue }
    unfinished = package.jobs.filter(job => not job.is_finished).map(job => site_of(network, job))
    for id in Set.of(unfinished).intersection(steps.closed) {
      page.add(
        "Finish {package_code(at)}'s work on {network.items[id].tag} before relying on it.",
        :caution,
      )
    }
  }
}

fn add_pump_cautions(edit page: Page, analysis: Analysis, shift: Size) {
  network = analysis.network.value
  warnings = analysis.pump_warnings[shift]
  for pair in warnings.changeovers {
    page.add(pump_caution(network, pair, "shift {shift} and reopen its valves"), :caution)
  }

  for overrun in warnings.overruns {
    if not overrun.to_reopen.is_empty() {
      pumps = pair_name(network, overrun.pair)
      page.add("Reopen {tags(network, overrun.to_reopen)} first, or {pumps} both stop.", :caution)
    }

    is_said = warnings.changeovers.has(overrun.pair)
      and overrun.to_finish.all(at => analysis.plan.packages[at].last_shift == shift - 1)
    if is_said or overrun.to_finish.is_empty() { continue }
    whose = if overrun.to_finish.size == 1 { "its" } else { "their" }
    work = "{codes(overrun.to_finish)} and reopen {whose} valves"
    page.add(pump_caution(network, overrun.pair, work), :caution)
  }
}

fn pump_caution(network: Network, pair: PumpPair, work: Str) -> Text {
  "Finish {work} first, or {pair_name(network, pair)} both stop."
}

pub fn add_shift_end(edit page: Page, analysis: Analysis, shift: Size) {
  claim before add_noted_items(_, _, title, ids, _, _) {
    match title {
      "At the end, carry over closed" => ids == analysis.schedule.shifts[shift].to_carry
      "At the end, keep closed for unfinished work" =>
        ids == analysis.schedule.shifts[shift].to_hold
      "At the end, reopen" => ids == analysis.schedule.shifts[shift].to_reopen
      else => false
    }
  }

  // None of the three is left out.
  claim add_noted_items(ids: analysis.schedule.shifts[shift].to_carry) called
  claim add_noted_items(ids: analysis.schedule.shifts[shift].to_hold) called
  claim add_noted_items(ids: analysis.schedule.shifts[shift].to_reopen) called

  network = analysis.network.value
  steps = analysis.schedule.shifts[shift]
  add_noted_items(
    edit page,
    network,
    "At the end, carry over closed",
    steps.to_carry,
    :heading,
    id => { "(for {codes(users_from(analysis, id, shift + 1))})" },
  )
  add_noted_items(
    edit page,
    network,
    "At the end, keep closed for unfinished work",
    steps.to_hold,
    :caution,
    id => if analysis.schedule.holds.get(id) is some(awaited) {
      "(waiting for {codes(awaited)})"
    } else {
      "(until the other valves are closed)"
    },
  )
  add_items(edit page, network, "At the end, reopen", steps.to_reopen, :good)
}

// The packages that need the valve, and end in this shift or later.
pub fn users_from(analysis: Analysis, valve: Id, shift: Size) -> List<Size> {
  var users = List<Size>()
  for at, package in analysis.plan.packages {
    if package.last_shift >= shift and analysis.schedule.isolations[at].valves.has(valve) {
      users.push(at)
    }
  }

  users
}
