// Says what a handover or a hand-back would do, for the planner to confirm.
import ./analysis { Analysis }
import ./hand_back { HandBack, hand_back }
import ./handover { hand_over }
import ./network { Id, Network }
import ./page { Page }
import ./plan { Plan }
import ./report

pub fn for_handover(before: Analysis) -> Page {
  after = hand_over(before)
  network = before.network.value
  plan = after.plan.value
  shift = before.plan.value.next_shift()
  to_reopen = if before.plan.now is some(now) {
    before.schedule.shifts[now.shift].to_reopen[..]
  } else {
    []
  }

  // A package that was done already has no sites.
  var sites = Set<Id>()
  for at, isolation in before.schedule.isolations {
    if plan.is_done(at) { sites.extend(isolation.sites) }
  }

  var page = Page.new()
  add_valves_to_reopen(edit page, network, to_reopen)
  add_worked_valves(edit page, network, sites.difference(Set.of(after.close_now())))
  add_overruns(edit page, before.plan.value, plan)
  page.add_gap()
  page.section("== {report.shift_name(plan, shift)} ==", (edit body) => {
    report.add_shift_warnings(edit body, after, shift)
    report.add_items(edit body, network, "Close now", after.close_now(), :caution)
    if after.close_now().is_empty() { body.add("Nothing to close.", :muted) }
  })

  page
}

pub fn for_hand_back(before: Analysis, at: Size) -> Page {
  HandBack { after, to_reopen, to_keep } = hand_back(before, at)
  network = before.network.value

  var page = Page.new()
  page.add(report.package_name(before.plan.value, at), :heading)
  page.add_gap()
  add_valves_to_reopen(edit page, network, to_reopen)
  add_kept_valves(edit page, after, to_keep)
  add_worked_valves(edit page, network, Set.of(before.schedule.isolations[at].sites))
  page
}

fn add_valves_to_reopen(edit page: Page, network: Network, valves: [Id]) {
  report.add_items(edit page, network, "Reopen", valves, :good)
  if valves.is_empty() { page.add("Nothing to reopen.", :muted) }
}

// Adds the valves that a hand-back leaves closed.
fn add_kept_valves(edit page: Page, after: Analysis, valves: [Id]) {
  report.add_noted_items(edit page, after.network.value, "Keep closed", valves, :caution, id => {
    users = report.users_from(after, id, 0)
    if users.is_empty() { "(until the handover)" } else { "(for {report.codes(users)})" }
  })
}

// Adds the valves among the sites of work that's ending. Nothing says how they were left.
fn add_worked_valves(edit page: Page, network: Network, sites: Set<Id>) {
  valves = sites.keys().filter(id => network.is_valve(id)).sorted()
  report.add_items(edit page, network, "Worked on, and taken to be open", valves, :caution)
}

// Adds the packages that a handover lengthens.
fn add_overruns(edit page: Page, before: Plan, after: Plan) {
  var overruns = List<Size>()
  for at, package in after.packages {
    if package.last_shift > before.packages[at].last_shift { overruns.push(at) }
  }

  if overruns.is_empty() { return page.add("Nothing overruns.", :muted) }
  page.section("Overrunning", :caution, (edit list) => {
    for at in overruns {
      list.add("{report.package_name(after, at)} ({report.span(after, at)})")
    }
  })
}
