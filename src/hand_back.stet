// Hands a finished package back to production, without waiting for the handover.
import ./analysis { Analysis }
import ./handover { Refusal, tags_of }
import ./network { Id, Network }
import ./page { Page }
import ./reach { spread }
import ./report
import ./schedule { draw_up, valves_on_record }

// Both lists have valves on record that are the package's own or inside it, in the network's order.
pub data HandBack { after: Analysis, to_reopen: List<Id>, to_keep: List<Id> }

pub fn hand_back(before: Analysis, at: Size) -> HandBack {
  check_is_ready(before, at)
  network = before.network.value
  own = before.schedule.isolations[at]

  // Its work will no longer be in the lists, so a valve that it worked on would count as closed.
  var plan = before.plan.value
  plan.hand_back(at)
  plan.take_off_record(tags_of(before, own.sites))

  // A later package that no longer overlaps this one may need other valves than it did.
  steps = draw_up(network, plan).shifts[plan.next_shift() - 1]
  on_record = valves_on_record(network, plan)
  closed = on_record.difference(steps.worked_on)
  valves = own.inside(network).union(Set.of(own.valves)).intersection(closed)

  // A valve on record that other work is on may have been opened, or that work may not have begun.
  var free = valves.intersection(steps.unneeded)
  free = safe_to_open(network, closed, free, steps.worked_on)
  free = safe_to_open(network, on_record, free, steps.worked_on)

  to_reopen = free.keys().sorted()
  plan.take_off_record(tags_of(before, to_reopen))
  HandBack {
    after: Analysis.new(before.network, Frozen.of(plan)),
    to_reopen,
    to_keep: valves.difference(free).keys().sorted(),
  }
}

fn check_is_ready(analysis: Analysis, at: Size) {
  plan = analysis.plan.value
  reason = match analysis.status(at) {
    :done => "is done, so it can only be renamed."
    _ if not plan.is_in_progress(at) => "isn't in progress, so it can't be handed back."
    :empty => "has no jobs, so it can't be handed back."
    :not_isolated => "is NOT ISOLATED, so it can't be handed back."
    :close_valves => "has valves to close first. Press C once they're closed."
    :isolated if plan.packages[at].has_unfinished_job() => "has a job to finish first."
    :isolated => return
  }

  fail Refusal { message: "{report.package_code(at)} {reason}" }
}

// Until a package's new valves are closed, others on record may be all that keeps the pressure out.
// So this leaves out of `wanted` the valves around any site that they'd open to pressure.
fn safe_to_open(network: Network, closed: Set<Id>, wanted: Set<Id>, sites: Set<Id>) -> Set<Id> {
  sources = network.pressure_sources()
  under_pressure = spread(network, :either_way, closed, sources).items
  if_opened = spread(network, :either_way, closed.difference(wanted), sources).items
  at_risk = sites.intersection(if_opened).difference(under_pressure)
  wanted.difference(spread(network, :either_way, closed, at_risk.keys()).stops)
}

// What handing the package back would do, for the planner to confirm.
pub fn sheet(before: Analysis, at: Size) -> Page {
  HandBack { after, to_reopen, to_keep } = hand_back(before, at)
  var page = Page.new()
  page.add(report.package_name(before.plan.value, at), :heading)
  page.add_gap()
  report.add_items(edit page, before.network.value, "Reopen", to_reopen, :good)
  if to_reopen.is_empty() { page.add("Nothing to reopen.", :muted) }
  report.add_kept_valves(edit page, after, to_keep)
  page
}
