// Puts closed valves on record, and hands over from one shift to the next.
import ./analysis { Analysis }
import ./network { Id }
import ./plan { Plan, has_same_jobs }
import ./refusal { Refusal }
import ./safeguard { check_isolation }
import ./schedule { is_on_record }

// The plan with the current shift's "Close now" valves on record.
pub fn close_valves(analysis: Analysis) -> Plan {
  spec network = analysis.network.value

  claim if succeeds {
    every id in 0..network.items.size {
      is_on_record(network, result, id)
        == (is_on_record(network, analysis.plan.value, id) or analysis.close_now().has(id))
    }
  }

  claim if succeeds {
    result.packages == analysis.plan.packages
      and result.unplanned == analysis.plan.unplanned
      and result.next_shift() == analysis.plan.value.next_shift()
  }

  if analysis.plan.now is none { fail Refusal.not_started }
  if analysis.close_now().is_empty() { fail Refusal.nothing_to_close }

  var plan = analysis.plan.value
  plan.put_on_record(analysis.network.value.tags_of(analysis.close_now()))
  plan
}

// How things will stand once the next shift has started.
pub fn hand_over(analysis: Analysis) -> Analysis {
  spec network = analysis.network.value
  spec before = analysis.plan.value

  claim if analysis.close_now().size > 0 { fails }
  claim if succeeds {
    has_same_jobs(result.plan.value, before)
      and (if before.hands_back_only_finished_work() { result.plan.value.leaves_no_work_behind() })
      and if before.is_in_order() { result.plan.value.is_in_order() }
  }

  claim if succeeds {
    every at in 0..before.packages.size {
      if result.is_open_to_pressure_now(at) { analysis.is_open_to_pressure_now(at) }
    }
  }

  // Nothing goes on record, and a valve comes off exactly if it's reopened or was worked on.
  claim if succeeds {
    every id in 0..network.items.size {
      is_on_record(network, result.plan.value, id)
        == (before.now is some(now)
          and is_on_record(network, before, id)
          and not analysis.schedule.shifts[now.shift].to_reopen.has(id)
          and not analysis.schedule.shifts[now.shift].worked_on.has(id))
    }
  }

  // The harm that must never happen: unfinished work losing a valve that it had closed.
  claim if succeeds {
    every at, package in before.packages {
      if before.is_in_progress(at) and package.has_unfinished_job() {
        every id in analysis.schedule.isolations[at].valves {
          is_on_record(network, result.plan.value, id)
        }
      }
    }
  }

  if not analysis.close_now().is_empty() { fail Refusal.valves_to_close }

  prove every at, package in before.packages {
    if before.now is some(now) and package.is_in(now.shift) {
      every id in analysis.schedule.isolations[at].valves {
        analysis.schedule.shifts[now.shift].closed.has(id)
          and is_on_record(network, before, id)
          and not analysis.schedule.shifts[now.shift].worked_on.has(id)
          and (not package.has_unfinished_job()
            or not analysis.schedule.shifts[now.shift].to_reopen.has(id))
      }
    }
  }

  var plan = analysis.plan.value
  opened: List<Id> = if plan.now is some(now) {
    steps = analysis.schedule.shifts[now.shift]
    steps.to_reopen + steps.worked_on.keys()
  } else {
    []
  }

  plan.start_next_shift(analysis.network.value.tags_of(opened))
  after = Analysis.new(analysis.network, Frozen.of(plan))
  check_isolation(analysis, after, at => at)
  after
}
